// Plays the real game beside a slow, plain one that's written from the rules in README.md. The two
// share nothing but each room's floor, and where its cards are dealt.
import random
import ./advisor { advice }
import ./game { Game, Move }
import ./outcome { outcome, score }
import ./playthrough { Playthrough }
import ./rooms { Kind }

data Paper { id: Int, wettings: Int = 0 }

data Model {
  heights: List<Int>,
  is_wet: List<Bool>,
  piles: List<List<Paper>>,
  hand: List<Paper>,
  deck: List<Paper>,
  door: Int,
  line: List<Paper>,
  moves: Int = 0,
  points: Int = 0,
}

fn papers(game: Game, cards: [Int]) -> List<Paper> {
  cards.map(id => Paper { id, wettings: Int(game.wetness[id]) })
}

fn follows(upper: Paper, under: Paper) -> Bool {
  if upper.wettings == 2 or under.wettings == 2 { return true }
  colors_differ = upper.id / 13 % 2 != under.id / 13 % 2
  under.id % 13 - upper.id % 13 == 1 and (colors_differ or upper.wettings + under.wettings > 0)
}

fn in_sequence(cards: [Paper]) -> Bool {
  cards.size < 2 or (follows(cards[1], cards[0]) and in_sequence(cards[1..]))
}

fn Model.is_open(self) -> Bool { @line.size / 6 >= @door }

fn Model.takes(self, tile: Int, cards: [Paper]) -> Bool {
  top = @piles[tile].last() else return not @is_wet[tile]
  follows(cards[0], top) and in_sequence(cards)
}

fn Model.legal_moves(self) -> Set<Move> {
  var moves = Set<Move>()
  if @is_open() { return moves }
  if @hand.size < 4 and @deck.size > 0 { moves.add(:draw) }
  for to in 0..20 {
    for card in @hand {
      if @takes(to, [card]) { moves.add(:lay(card.id, to)) }
    }

    for from, pile in @piles {
      for i, card in pile {
        if from != to and @takes(to, pile[i..]) { moves.add(:lay(card.id, to)) }
      }
    }
  }

  moves
}

fn Model.lift(edit self, id: Int) -> List<Paper> {
  for edit pile in @piles {
    if pile.find_where(card => card.id == id) is some(i) { return pile.split_off(i) }
  }

  [@hand.remove(@hand.find_where(card => card.id == id) else panic("That card is nowhere."))]
}

fn Model.play(edit self, move: Move) {
  if move is :lay(id, to) {
    lifted = @lift(id)
    @piles[to].append(lifted)
  } else {
    while @hand.size < 4 { @hand.push(@deck.pop() else break) }
  }

  @rescue()
  @moves += 1
  if @moves % 3 == 0 { @flood() }
  for tile in 0..20 {
    if not @is_wet[tile] { continue }
    for edit card in @piles[tile] { card.wettings += 1 }
    @piles[tile].retain(card => card.wettings < 3)
  }

  @rescue()
  if @is_open() { @points += 25 * @is_wet.count(is_wet => not is_wet) }
}

fn Model.flood(edit self) {
  for height in 0..=9 {
    for tile in 0..20 {
      touches = (tile >= 5 and @is_wet[tile - 5])
        or (tile < 15 and @is_wet[tile + 5])
        or (tile % 5 > 0 and @is_wet[tile - 1])
        or (tile % 5 < 4 and @is_wet[tile + 1])
      if touches and not @is_wet[tile] and @heights[tile] == height {
        @is_wet[tile] = true
        return
      }
    }
  }
}

fn Model.rescue(edit self) {
  for edit pile in @piles {
    while pile.size >= 6 and in_sequence(pile[pile.size - 6..]) {
      run = pile.split_off(pile.size - 6)
      @points += 100 - 5 * run.sum(card => card.wettings)
      @line.append(run)
    }
  }
}

fn Model.pack(self) -> List<Paper> {
  (@line + @piles.flat_map(pile => pile) + @hand + @deck).sorted_by(card => card.id)
}

fn snapshot(game: Game, door: Int, moves: Int) -> Model {
  Model {
    heights: List.filled_by(20, tile => game.floor.heights[tile]),
    is_wet: List.filled_by(20, tile => game.floor.puddle.has(tile)),
    piles: game.tableau.piles.map(pile => papers(game, pile.map(card => Int(card)))),
    hand: papers(game, game.tableau.hand.map(card => Int(card))),
    deck: papers(game, game.tableau.deck.map(card => Int(card))),
    door,
    line: papers(game, game.tableau.line.map(card => Int(card))),
    moves,
    points: score(game),
  }
}

// Plays one room, and returns the model as that leaves it.
fn compare_room(edit game: Game, door: Int, choose: fn(Game) -> Move?) -> Model {
  var model = snapshot(game, door, 0)
  loop {
    legal = model.legal_moves()
    expect game.legal_moves().size == legal.size and game.legal_moves().all(move => legal.has(move))
    expect (outcome(game) == :stuck) == (legal.size == 0 and not model.is_open())
    move = choose(game) else return model
    game.play(move)
    model.play(move)
    expect snapshot(game, door, model.moves) == model
    expect game.cards_lost() == 52 - model.pack().size
  }
}

// Returns whether the game was won.
fn compare(number: Int, kind: Kind, choose: fn(Game) -> Move?) -> Bool {
  doors: List<Int> = if kind == :house { [3, 5, 7] } else { [8] }
  var game = Game.deal(number, kind: kind)
  for place, door in doors {
    left = compare_room(edit game, door, choose)
    leads_on =
      left.is_open() and doors.get(place + 1) is some(next) and left.pack().size >= next * 6
    expect (game.in_next_room() is not none) == leads_on
    expect (outcome(game) == :escaped) == (left.is_open() and door >= 7)
    game = game.in_next_room() else break

    entered = snapshot(game, 0, 0)
    expect entered.pack() == left.pack() and entered.points == left.points
    expect entered.line.is_empty() and entered.is_wet.count(it => it) == 1
  }

  outcome(game) == :escaped
}

test "a careless player's game matches the model" (number: u32) {
  set_time_limit(120s)
  var rng = random.new(number)
  for kind in Kind.all {
    _ = compare(number, kind, game => {
      moves = game.legal_moves()
      building = moves.filter(move => move is :lay(_, tile) and not game.pile(tile).is_empty())
      rng.choice(if building.is_empty() or rng.chance(0.4) { moves } else { building })
    })
  }
}

test "a winning game matches the model" {
  set_time_limit(120s)
  expect compare(each(1, 2, 3), each(Kind.single, Kind.house), game => advice(game))
}

// Whether a move that led from one position to the other can be taken back.
fn is_a_slip(move: Move, before: Model, after: Model) -> Bool {
  move != :draw and after.line.size == before.line.size and after.pack() == before.pack()
}

test "a player who slips, and tries to take it back, matches the model" (number: u16) {
  set_time_limit(120s)
  var played = Playthrough(each(Kind.single, Kind.house), Int(number) + 1), rng = random.new(number)
  door = played.game.room.runs
  var model = snapshot(played.game, door, 0)
  var way_back: Model? = none
  loop {
    expect (played.obstacle() is none) == (way_back is not none)
    if rng.chance(0.3) {
      if way_back.take() is some(before) {
        played.take_back()
        model = before
      } else {
        expect played.take_back() fails _
      }
    } else {
      move = rng.choice(played.game.legal_moves()) else break
      before = copy model
      played.play(move)
      model.play(move)
      way_back = if is_a_slip(move, before, model) { before } else { none }
    }

    expect snapshot(played.game, door, played.save.move_count()) == model
  }
}

test "each move of a winning house can be taken back just when the model says" {
  set_time_limit(120s)
  var played = Playthrough(:house, each(1, 2, 3)), slips = 0
  for door in [3, 5, 7] {
    var model = snapshot(played.game, door, 0)
    while advice(played.game) is some(move) {
      before = copy model
      played.play(move)
      model.play(move)
      expect (played.obstacle() is none) == is_a_slip(move, before, model)
      if played.obstacle() is not none { continue }
      played.take_back()
      expect snapshot(played.game, door, played.save.moves.size) == before
      played.play(move)
      slips += 1
    }

    _ = played.go_on()
  }

  expect outcome(played.game) == :escaped and slips > 0
}
