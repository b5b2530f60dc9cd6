import ./grid { Spot }

fn dealt(players: Int, seed: Int = 1) -> Round {
  var rng = random.new(seed)
  Round.deal(edit rng, List.filled_by(players, seat => "p{seat}"))
}

fn Round.wrong_name(self, seat: Seat) -> Text {
  (@view(seat).remaining.first_where(face => face != @truth) else panic("one face is left")).name
}

// Wipes one new tile after another, for whoever has the turn.
fn Round.wipe_each(edit self, spots: [Spot]) {
  for spot in spots {
    :turn(seat) = @phase else panic("the round is over")
    @wipe(seat, Path([spot]))
  }
}

test "turns go around, and each has to show a new tile" {
  var round = dealt(2)
  expect round.wipe(1, Path([0])) fails :not_your_turn
  round.wipe(0, Path([0]))
  expect round.wipe(1, Path([0])) fails :nothing_new
  round.wipe(1, Path([0, 1]))
  expect round.phase == :turn(0)
}

test "the true face wins on anyone's turn, and that ends the round" {
  var round = dealt(3)
  seat = each(0..3)
  expect round.ending() is none
  round.name_face(seat, round.truth.name.upper_ascii())
  expect round.phase == :won(seat)
  expect round.ending()?.truth == round.truth
  expect round.name_face(0, round.truth.name) fails :round_over
  expect round.wipe(0, Path([0])) fails :round_over
}

test "a wrong name puts a player out, and crosses nothing off" {
  var round = dealt(3)
  round.name_face(1, round.wrong_name(1))
  expect round.view(1).crossed_off == []
  expect round.name_face(1, round.truth.name) fails :out_of_round
  round.wipe(0, Path([0]))
  expect round.phase == :turn(2)
}

test "the last player in still has to name the face" {
  var round = dealt(2)
  round.withdraw(0)
  round.wipe(1, Path([0]))
  expect round.phase == :turn(1)
  round.name_face(1, round.wrong_name(1))
  expect round.phase == :abandoned
}

test "a bare wall leaves just the true face, and naming another is refused" (seed: u32) {
  var round = dealt(6, seed)
  round.wipe_each(List.filled_by(grid.tile_count, spot => Spot(spot)))
  for seat in 0..6 { expect round.view(seat).remaining == [round.truth] }
  expect round.name_face(0, round.view(0).crossed_off[0].name) fails :crossed_off
  expect round.name_face(0, round.view(1).crossed_off[0].name) fails :not_on_list
  expect round.is_playing(0)
}
