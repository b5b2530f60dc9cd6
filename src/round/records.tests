test "a wipe's faces are in a tally once the round is over, or at once if it had no rival" {
  var round = dealt(2)
  round.wipe_each(List.filled_by(42, spot => Spot(spot)))
  (own, rivals) = (round.view(0).crossed_off.size, round.view(1).crossed_off.size)
  for seat in 0..2 {
    for viewer in [none, some(Seat(0)), some(Seat(1))] {
      expect round.tally(seat, viewer) == Tally { rounds: 1, wipes: 21 }
    }
  }

  round.withdraw(1)
  round.wipe_each(List.filled_by(28, at => Spot(42 + at)))
  expect 0 < own < 7 and rivals > 0
  expect round.tally(0, 0) == Tally { rounds: 1, wipes: 49, for_themselves: 7 - own }
  for viewer in [none, some(Seat(1))] {
    expect round.tally(0, viewer) == Tally { rounds: 1, wipes: 49 }
  }

  round.name_face(0, round.truth.name)
  (first, second) = (round.tally(0, none), round.tally(1, none))
  expect (first.wipes, second.wipes) == (49, 21)
  expect first.for_themselves + second.for_rivals == 7
  expect second.for_themselves + first.for_rivals == rivals
}
