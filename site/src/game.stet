// The rules of play: the deal, the moves, and what the water does after each.
import json { Json }
import random
import ./card { Card, Face, Wetness, pack_size, wetter }
import ./floor { Floor, Tile, moves_per_tile, tile_count, tiles }
import ./outcome { room_score }
import ./rooms { Kind, Room, room_after }
import ./rulebook {
  copies_of, follows, is_legal, is_true_of, leads_on, may_lay, places_in, points,
  points_follow_the_line, runs_from, without_runs,
}
import ./tableau { Tableau, hand_size, new_pack, run_length }

const piles_dealt = 12
const cards_in_a_dealt_pile = 3

pub type Move = draw | lay(card: Card, tile: Tile)
pub Move is Json

pub table Refusal | reason: Str {
  escaped         | "You're out already."
  door_open       | "The door is open, so this room is over."
  empty_deck      | "The deck is empty."
  full_hand       | "Your hand is full. Lay a card before you draw."
  out_of_reach    | "That card can't be lifted."
  same_tile       | "It's there already."
  open_water      | "Cards can't be laid on open water."
  not_a_run       | "Only a run can go on another pile. A mixed pile needs a bare tile."
  no_fit          | "That doesn't fit. Go down by one, in the other color."
  wrong_rank      | "That doesn't fit. Go down by one, in either color."
}

// What a room of a house came to.
pub data RoomScore { room: Room, points: Int }

// A game is played in one room at a time. `earlier` has the rooms that it has gone on from.
pub type Game {
  pub readonly number: Int,
  pub readonly earlier: List<RoomScore> = [],
  pub readonly room: Room,
  pub readonly floor: Floor,
  pub readonly tableau: Tableau,
  pub readonly wetness: [Wetness; pack_size] = [:dry; pack_size],
}
  // Each card that isn't pulp is in the deck or the hand, on the floor or on the line, just once.
  // No pulp is in any of those places.
  claim every card in 0..pack_size { copies_of(card, @tableau) == Int(@wetness[card] != :pulp) }
  // Nothing hangs on the line but true runs, and they stay that way.
  claim every i in 1..@tableau.line.size {
    i % run_length == 0 or follows(@wetness, @tableau.line[i], @tableau.line[i - 1])
  }

// The same number always gives the same floor and the same cards, in either kind of game.
pub fn Game.deal(number: Int, kind: Kind = :single) -> Game {
  claim result.number == number and result.earlier.is_empty()
  claim result.room == if kind == :house { Room.cellar } else { Room.single }
  claim every card: Card { result.wetness[card] == :dry }
  claim result.floor.puddle.size == 1 and result.floor.creep == 0

  lay_out(number, kind.first_room, [:dry; pack_size], [])
}

// The room that the door leads to, if it's open and there are enough cards for the one after it.
pub fn Game.next_room(self) -> Room? {
  claim (result is not none) == leads_on(self)

  next = try room_after(@room)
  has_the_cards = pack_size - @cards_lost() >= next.runs * run_length
  if @is_door_open() and has_the_cards { next } else { none }
}

// The game once the player has gone on, or none if they can't.
pub fn Game.in_next_room(self) -> Game? {
  claim (result is not none) == leads_on(self)
  claim if result is some(next) {
    next.number == @number and next.room == if @room == :cellar { Room.kitchen } else { Room.hall }
  }

  // The pack that enters a room is just the one that left the last, and exactly as wet.
  claim if result is some(next) {
    next.wetness == @wetness and every card: Card {
      copies_of(card, next.tableau) == if @wetness[card] == :pulp { 0 } else { 1 }
    }
  }

  claim if result is some(next) {
    every card: Card { copies_of(card, next.tableau) == copies_of(card, @tableau) }
  }

  claim if result is some(next) {
    next.floor.puddle.size == 1 and next.floor.creep == 0 and next.tableau.line.is_empty()
  }

  // Going on neither adds to the score nor takes from it.
  claim if result is some(next) { points(next) == points(self) }

  room = try @next_room()
  var earlier = copy @earlier
  earlier.push(RoomScore { room: @room, points: room_score(self) })
  lay_out(@number, room, @wetness, earlier)
}

// Deals every card that isn't pulp.
fn lay_out(
  number: Int,
  room: Room,
  wetness: [Wetness; pack_size],
  take earlier: List<RoomScore>,
) -> Game {
  claim result.number == number and result.earlier == old earlier and result.room == room
  claim result.wetness == wetness and result.tableau.line.is_empty()
  claim result.floor.puddle.size == 1 and result.floor.creep == 0

  // Each room has its own stream of random numbers, and a single room shares the cellar's.
  var rng = random.stream(number, room.place - 1)
  floor = Floor.uneven(edit rng)
  var deck = new_pack.filter(card => wetness[card] != :pulp)
  rng.shuffle(edit deck)

  // A short pack shortens the deck first, and then the last piles to be dealt, by a card each.
  for_piles = min(deck.size - hand_size, piles_dealt * cards_in_a_dealt_pile)
  var tableau = Tableau(deck, left_behind: new_pack.filter(card => wetness[card] == :pulp))
  for order, tile in rng.sample(tiles.filter(tile => tile != floor.leak()), piles_dealt) {
    for _ in 0..(for_piles - order).ceil_div(piles_dealt) { tableau.deal_to(tile) }
  }

  tableau.fill_hand()
  Game { number, earlier, room, floor, tableau, wetness }
}

pub fn Game.face(self, card: Card) -> Face { Face.of(card, @wetness[card]) }
pub fn Game.pile(self, tile: Tile) -> [Card] { @tableau.piles[tile] }
pub fn Game.runs_rescued(self) -> Int { @tableau.line.size / run_length }
pub fn Game.is_door_open(self) -> Bool { @runs_rescued() >= @room.runs }

pub fn Game.count_that_are(self, wetness: Wetness) -> Int { @wetness.count(it => it == wetness) }

// This counts the pulp of a house's earlier rooms too.
pub fn Game.cards_lost(self) -> Int { @count_that_are(:pulp) }

pub fn Game.is_run(self, cards: [Card]) -> Bool {
  claim result == every i in 1..cards.size { @face(cards[i]).fits_on(@face(cards[i - 1])) }

  for i in 1..cards.size {
    if not @face(cards[i]).fits_on(@face(cards[i - 1])) { return false }
  }

  true
}

// Why a move can't be made, or none if it can.
pub fn Game.refusal(self, move: Move) -> Refusal? {
  claim (result is none) == is_legal(self, move)
  claim if result is some(refusal) { is_true_of(refusal, self, move) }

  if @is_door_open() {
    return if room_after(@room) is none { :escaped } else { :door_open }
  }

  match move {
    :draw if @tableau.deck.is_empty() => :empty_deck
    :draw if @tableau.hand.size == hand_size => :full_hand
    :draw => none
    :lay(card, tile) => @refusal_to_lay(card, tile)
  }
}

fn Game.refusal_to_lay(self, card: Card, tile: Tile) -> Refusal? {
  claim (result is none) == may_lay(self, card, tile)
  claim if result is some(refusal) { is_true_of(refusal, self, :lay(card, tile)) }

  // The rulebook looks in every pile, but the card is only where place_of finds it.
  proof @tableau.is_in_one_place()
  prove every from: Tile { @tableau.piles[from].count_of(card) <= 1 }
  prove if @tableau.place_of(card) is some(:pile(from, index)) {
    every other: Tile {
      every i in 0..@tableau.piles[other].size {
        (@tableau.piles[other][i] == card) == (other == from and i == index)
      }
    }
  }

  place = @tableau.place_of(card) else return :out_of_reach
  if place is :pile(from, _) and from == tile { return :same_tile }
  top = @pile(tile).last() else return if @floor.is_flooded(tile) { :open_water } else { none }
  if place is :pile(from, index) and not @is_run(@pile(from)[index..]) { return :not_a_run }
  if @face(card).fits_on(@face(top)) { return none }
  if @wetness[card] == :dry and @wetness[top] == :dry { :no_fit } else { :wrong_rank }
}

pub fn Game.allows(self, move: Move) -> Bool {
  claim result == is_legal(self, move)

  @refusal(move) is none
}

pub fn Game.legal_moves(self) -> List<Move> {
  claim every move: Move { result.has(move) == is_legal(self, move) }

  var moves = List<Move>()
  if @allows(:draw) { moves.push(:draw) }
  in_reach = @tableau.hand + @tableau.piles.flat_map(pile => pile)
  for done, card in in_reach {
    invariant every move: Move {
      moves.has(move)
        == (@allows(move) and not (move is :lay(other, _) and not in_reach[..done].has(other)))
    }

    spec earlier = moves
    for tile in 0..tile_count {
      invariant every move: Move {
        moves.has(move)
          == (earlier.has(move)
            or (@allows(move) and move is :lay(other, to) and other == card and to < tile))
      }

      if @allows(:lay(card, tile)) { moves.push(:lay(card, tile)) }
    }
  }

  moves
}

pub fn Game.play(edit self, move: Move) {
  // When a move is made, and what it leaves alone.
  claim succeeds == is_legal(old self, move)
  claim if fails { identical(self, old self) }
  claim @number == old @number and @room == old @room and @earlier == old @earlier

  // Exactly what it does. The cards are put down, and the runs that they complete are rescued. The
  // water spreads, and each card that lies in it gets one stage wetter. Then the pulp drops out,
  // and the runs that the water completed are rescued.
  spec exposed = places_in(old @tableau).after(move).after_rescues(old @wetness)
  claim fails or @floor.is_one_move_after(old @floor)
  claim fails or every card: Card {
    @wetness[card]
      == if exposed.is_under(@floor.puddle, card) {
        wetter(old @wetness[card])
      } else {
        old @wetness[card]
      }
  }

  claim fails or places_in(@tableau) == exposed.after_pulp_drops(@wetness).after_rescues(@wetness)

  // Two of SPEC.md's rules, in plain terms. No card recovers or skips a stage, and the water takes
  // nothing but the lowest tile that touches the puddle. The third, on being stuck, is `outcome`'s.
  claim every card: Card { Int(@wetness[card]) - Int(old @wetness[card]) is 0 | 1 }
  claim every tile: Tile {
    @floor.is_flooded(tile) == (old @floor).is_flooded(tile) or (old @floor).next_tile() == tile
  }

  // Points. The water never harms a rescued card, which the proof of `prospects` leans on. So the
  // score never falls. It rises when a run is rescued, and at no other time.
  claim every card in old @tableau.line { @wetness[card] == old @wetness[card] }
  claim if @tableau.line == old @tableau.line {
    points(self) == points(old self)
  } else {
    points(self) >= points(old self) + 40
  }

  if @refusal(move) is some(refusal) { fail refusal }
  @shift_cards(move)

  // A run that the move completes is snatched up before the water gets to it.
  @rescue_runs()
  @floor.spread()
  @wet_to(@wetness_after_soaking())
  @rescue_runs()
  proof points_follow_the_line(old self, self)
}

// The game that a move would leave, or none if it's refused.
pub fn Game.after(self, move: Move) -> Game? {
  claim (result is not none) == is_legal(self, move)

  var game = self
  game.play(move) catch _ { return none }
  game
}

// The game when a move's cards have been put down, but before anything has come of it.
pub fn Game.halfway_through(self, move: Move) -> Game {
  claim result.floor == @floor and result.wetness == @wetness
  claim if is_legal(self, move) { places_in(result.tableau) == places_in(@tableau).after(move) }

  var game = self
  if @allows(move) { game.shift_cards(move) }
  game
}

fn Game.shift_cards(edit self, move: Move) {
  proved require is_legal(self, move)
  claim places_in(@tableau) == places_in(old @tableau).after(move)

  proof @tableau.is_in_one_place()
  match move {
    :draw => @tableau.fill_hand()
    :lay(card, tile) => @tableau.lay(card, tile)
  }
}

fn Game.rescue_runs(edit self) {
  claim places_in(@tableau) == places_in(old @tableau).after_rescues(@wetness)
  claim @tableau.hand == old @tableau.hand
  claim every tile: Tile {
    every card in @pile(tile) { (old self).pile(tile).has(card) }
  }

  spec before = places_in(@tableau)
  for tile in 0..tile_count {
    invariant @tableau.deck == before.deck
      and @tableau.hand == before.hand
      and @tableau.pulp == before.pulp
    invariant every done in 0..tile {
      @tableau.piles[done] == without_runs(@wetness, before.piles[done])
    }

    invariant every later in tile..tile_count { @tableau.piles[later] == before.piles[later] }
    invariant @tableau.line
      == before.line + before.piles[..tile].flat_map(pile => runs_from(@wetness, pile))

    @rescue_runs_on(tile)
  }
}

fn Game.rescue_runs_on(edit self, tile: Tile) {
  claim @tableau.piles[tile] == without_runs(@wetness, old @tableau.piles[tile])
  claim @tableau.line == old @tableau.line + runs_from(@wetness, old @tableau.piles[tile])
  claim every other: Tile {
    other == tile or @tableau.piles[other] == old @tableau.piles[other]
  }

  while @pile(tile).size >= run_length and @is_run(@pile(tile)[@pile(tile).size - run_length..]) {
    invariant without_runs(@wetness, @tableau.piles[tile])
      == without_runs(@wetness, old @tableau.piles[tile])
    invariant @tableau.line + runs_from(@wetness, @tableau.piles[tile])
      == old @tableau.line + runs_from(@wetness, old @tableau.piles[tile])

    @tableau.hang_run(tile)
  }
}

pub fn Game.lies_in_water(self, card: Card) -> Bool {
  @floor.puddle.any(tile => @pile(tile).has(card))
}

// Whether the next move will pulp a card that's left where it is.
pub fn Game.is_doomed(self, card: Card) -> Bool {
  :pile(tile, _) = (@tableau.place_of(card) else return false) else return false
  goes_under = @floor.next_tile() == tile and @floor.creep == moves_per_tile - 1
  @wetness[card] == :soaked and (@floor.is_flooded(tile) or goes_under)
}

fn Game.wetness_after_soaking(self) -> [Wetness; pack_size] {
  claim every card: Card {
    result[card] == if @lies_in_water(card) { wetter(@wetness[card]) } else { @wetness[card] }
  }

  claim every card in @tableau.deck { result[card] == @wetness[card] }
  claim every card in @tableau.hand { result[card] == @wetness[card] }
  claim every card in @tableau.line { result[card] == @wetness[card] }
  claim every tile: Tile {
    @floor.is_flooded(tile) or every card in @pile(tile) { result[card] == @wetness[card] }
  }

  proof @tableau.is_in_one_place()
  var after = @wetness
  for card in 0..pack_size {
    if @lies_in_water(card) { after[card] = wetter(@wetness[card]) }
  }

  after
}

// The cards take on their new wetness, and those that it makes pulp drop out of their piles.
fn Game.wet_to(edit self, wetness: [Wetness; pack_size]) {
  proved require every card: Card {
    wetness[card] == @wetness[card] or any pile in @tableau.piles { pile.has(card) }
  }

  claim @wetness == wetness
  claim places_in(@tableau) == places_in(old @tableau).after_pulp_drops(@wetness)
  claim @tableau.hand == old @tableau.hand
  claim every tile: Tile {
    every card in @pile(tile) { (old self).pile(tile).has(card) and @wetness[card] != :pulp }
  }

  proof @tableau.is_in_one_place()
  prove every card in @tableau.line { wetness[card] == @wetness[card] }
  spec before = @tableau
  spec goal = places_in(@tableau).after_pulp_drops(wetness)
  for tile in 0..tile_count {
    invariant every done in 0..tile {
      @tableau.piles[done] == goal.piles[done] and @tableau.pulp[done] == goal.pulp[done]
    }

    invariant every later in tile..tile_count {
      @tableau.piles[later] == before.piles[later] and @tableau.pulp[later] == before.pulp[later]
    }

    @tableau.dissolve(tile, wetness)
  }

  prove every card: Card {
    every tile: Tile {
      @tableau.piles[tile].count_of(card)
        == if wetness[card] == :pulp { 0 } else { before.piles[tile].count_of(card) }
    }
  }

  prove every card: Card {
    @tableau.piles.sum(pile => pile.count_of(card))
      == if wetness[card] == :pulp { 0 } else { before.piles.sum(pile => pile.count_of(card)) }
  }

  prove @tableau.deck == before.deck and @tableau.line == before.line
  prove every card: Card {
    wetness[card] != :pulp
      or not (before.deck.has(card) or before.hand.has(card) or before.line.has(card))
  }

  @wetness = wetness
}
