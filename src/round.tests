import ./grid { Spot }

fn dealt(players: Int, seed: Int = 1) -> Round {
  var rng = random.new(seed)
  Round.deal(edit rng, List.filled_by(players, seat => "p{seat}"), none)
}

fn Round.wrong_name(self, seat: Seat) -> Text {
  (@view(seat).remaining.first_where(face => face != @truth) else panic("one face is left")).name
}

// Wipes one new tile after another, for whoever has the turn.
fn Round.wipe_each(edit self, spots: [Spot]) {
  for spot in spots {
    :turn(seat) = @phase else panic("the round is over")
    @wipe(seat, Path([spot]))
  }
}

test "turns go around, and each has to show a new tile" {
  var round = dealt(2)
  expect round.wipe(1, Path([0])) fails :not_your_turn
  round.wipe(0, Path([0]))
  expect round.wipe(1, Path([0])) fails :nothing_new
  round.wipe(1, Path([0, 1]))
  expect round.phase == :turn(0)
}

test "the true face wins on anyone's turn, and that ends the round" {
  var round = dealt(3)
  seat = each(0..3)
  expect round.ending() is none
  round.name_face(seat, round.truth.name.upper_ascii())
  expect round.phase == :won(seat)
  expect round.ending()?.truth == round.truth
  expect round.name_face(0, round.truth.name) fails :round_over
  expect round.wipe(0, Path([0])) fails :round_over
}

test "a wrong name puts a player out, and crosses nothing off" {
  var round = dealt(3)
  round.name_face(1, round.wrong_name(1))
  expect round.view(1).crossed_off == []
  expect round.name_face(1, round.truth.name) fails :out_of_round
  round.wipe(0, Path([0]))
  expect round.phase == :turn(2)
}

test "the last player in still has to name the face" {
  var round = dealt(2)
  round.withdraw(0)
  round.wipe(1, Path([0]))
  expect round.phase == :turn(1)
  round.name_face(1, round.wrong_name(1))
  expect round.phase == :abandoned
}

test "a bare wall leaves just the true face, and naming another is refused" (seed: u32) {
  var round = dealt(6, seed)
  round.wipe_each(List.filled_by(grid.tile_count, spot => Spot(spot)))
  for seat in 0..6 { expect round.view(seat).remaining == [round.truth] }
  expect round.name_face(0, round.view(0).crossed_off[0].name) fails :crossed_off
  expect round.name_face(0, round.view(1).crossed_off[0].name) fails :not_on_list
  expect round.is_playing(0)
}

type Three = Int where 0 <= it < 3
type Pick = Int where 0 <= it < 8
type Direction = right | down

type Step =
  | wipe(from: Spot, Direction, length: Pick)
  | wipe_as(Three, Spot)
  | name(Three, Pick)
  | leave(Three)
  | miss_turn

// The game as the spec and the help tell it. It calls nothing of the real code.
data Model {
  truth: Face,
  shortlists: List<List<Face>>,
  grout: List<Int>,
  shown: Set<Int> = Set(),
  in_round: List<Bool> = [true, true, true],
  misses: List<Int> = [0, 0, 0],
  turn: Int = 0,
  winner: Int? = none,
  wipes: List<ModelWipe> = [],
}

// `crossed_off` has a count for each player who was in.
data ModelWipe { seat: Int, uncovered: List<Spot>, smeared: List<Spot>, crossed_off: List<Int> }

fn as_told(wipe: Wipe) -> ModelWipe {
  ModelWipe {
    seat: wipe.seat,
    uncovered: wipe.path.spots[..wipe.reach],
    smeared: wipe.path.spots[wipe.reach..],
    crossed_off: wipe.help.filter_map(it => it.map(help => help.before - help.after)),
  }
}

fn Model.is_over(self) -> Bool { @winner is not none or not @in_round.has(true) }

fn Model.remaining(self, seat: Int) -> List<Face> {
  @shortlists[seat].filter(face => @shown.all(spot => face.portrait[spot] == @truth.portrait[spot]))
}

fn Model.pass_turn(edit self) {
  @turn = [1, 2, 3].map(step => (@turn + step) % 3).first_where(seat => @in_round[seat]) else @turn
}

fn Model.drop(edit self, seat: Int) {
  @in_round[seat] = false
  if @turn == seat { @pass_turn() }
}

// Returns whether the move is allowed.
fn Model.wipe(edit self, seat: Int, spots: [Spot]) -> Bool {
  if @is_over() or seat != @turn { return false }
  var next = copy self, room = 4
  for spot in spots {
    room -= @grout[spot]
    next.grout[spot] = if room >= 0 { 0 } else { min(@grout[spot] + 1, 4) }
    if room >= 0 { next.shown.add(spot) }
  }

  if next.shown == @shown { return false }
  still_in = [0, 1, 2].filter(each => @in_round[each])
  next.wipes.push(ModelWipe {
    seat,
    uncovered: spots.filter(spot => next.grout[spot] == 0),
    smeared: spots.filter(spot => next.grout[spot] > 0),
    crossed_off: still_in.map(each => @remaining(each).size - next.remaining(each).size),
  })

  next.pass_turn()
  self = next
  true
}

fn Model.name(edit self, seat: Int, face: Face) -> Bool {
  if @is_over() or not @in_round[seat] or not @remaining(seat).has(face) { return false }
  if face.portrait == @truth.portrait { @winner = seat } else { @drop(seat) }
  true
}

fn is_allowed(move: fn() fails Refusal) -> Bool {
  move() catch _ { return false }
  true
}

// Runs straight until it's long enough or meets the edge.
fn straight_path(from: Spot, direction: Direction, length: Int) -> List<Spot> {
  (step, room) = if direction == :right { (1, 7 - from % 7) } else { (7, 10 - from / 7) }
  List.filled_by(min(length, room), at => Spot(from + at * step))
}

fn take_step(edit round: Round, edit model: Model, step: Step) {
  match step {
    :wipe(from, direction, length) => {
      seat = model.turn
      spots = straight_path(from, direction, 1 + length % 6)
      path = Path(spots)
      expect is_allowed(() => round.wipe(seat, path)) == model.wipe(seat, spots)
    }
    :wipe_as(seat, spot) => {
      path = Path([spot])
      expect is_allowed(() => round.wipe(seat, path)) == model.wipe(seat, [spot])
    }
    :name(seat, pick) => {
      face = model.shortlists[seat][pick]
      expect is_allowed(() => round.name_face(seat, face.name)) == model.name(seat, face)
    }
    :leave(seat) => {
      round.withdraw(seat)
      if not model.is_over() { model.drop(seat) }
    }
    :miss_turn => {
      if model.is_over() { return }
      round.miss_turn(model.turn)
      model.misses[model.turn] += 1
      if model.misses[model.turn] == 2 { model.drop(model.turn) } else { model.pass_turn() }
    }
  }
}

// The opening is all wipes, since random steps alone soon put everyone out.
test "a round agrees with a plain model" (
  seed: u32,
  opening: List<(Spot, Direction, Pick)>,
  steps: List<Step>,
) {
  var round = dealt(3, seed)
  var model = Model {
    truth: round.truth,
    shortlists: round.players.map(player => player.shortlist),
    grout: round.wall.grout.map(depth => Int(depth)),
  }

  for step in opening.map(((from, way, length)) => Step.wipe(from, way, length)) + steps {
    take_step(edit round, edit model, step)

    expect round.wall.grout.map(depth => Int(depth)) == model.grout
    for spot, tile in round.wall.shown {
      expect tile == if model.shown.has(spot) { model.truth.portrait[spot] } else { none }
    }

    for seat in 0..3 { expect round.view(seat).remaining == model.remaining(seat) }
    expect round.wipes.map(as_told) == model.wipes
    match round.phase {
      :turn(seat) => expect not model.is_over() and seat == model.turn
      :won(seat) => expect model.winner == seat
      :abandoned => expect model.is_over() and model.winner is none
    }
  }
}
