// The two kinds of game, and the rooms that they're played in.
import json { Json }

// `runs` is how many the door needs. `place` counts from 1 in the order that the rooms are played.
pub table Room | runs: Int | place: Int | title: Str {
  single       | 8         | 1          | "Single room"
  cellar       | 3         | 1          | "Cellar"
  kitchen      | 5         | 2          | "Kitchen"
  hall         | 7         | 3          | "Hall"
}

pub const rooms_in_a_house = 3

pub table room_after(room: Room) -> Room? {
  :cellar  => :kitchen
  :kitchen => :hall
  else     => none
}

// `noun` and `heading` are the word that goes with a game's number, as in "house 12" or "Deal 12".
pub table Kind | first_room: Room | noun: Str | heading: Str {
  house        | :cellar          | "house"   | "House"
  single       | :single          | "deal"    | "Deal"
}

pub Kind is Json
