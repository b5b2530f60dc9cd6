import ../grid { Spot }

const d1: Spot = 3
const d9: Spot = 59

// A practice round in which Opal is on ann's list, and differs from the true face at D1 and D9.
fn dealt_with_opal() -> Room {
  for seed in 0..1000 {
    room = room_of(["ann"]).started(Clock.monotonic(), u64(seed))
    opal = room.faces_left(0).first_where(face => face.name == "Opal") else continue
    truth = room.true_face()
    if [d1, d9].all(spot => opal.portrait[spot] != truth.portrait[spot]) { return room }
  }

  panic("no deal had such an Opal")
}

test "the board keeps to the tile that crossed a face off, as the review does" {
  var room = dealt_with_opal()
  for spot in [d9, d1] {
    expect room.ann_does(:wipe(Path([spot]))).contains("Opal by D9")
  }

  expect room.ann_does(:look).contains("Opal by D9")
  _ = room.ann_does(:name_face(room.true_face().name))
  expect room.ann_does(:review_player("ann")).contains("Opal by D9")
}

// Each is like "Opal by D9".
fn reasons_on(text: Str) -> List<Text> {
  list = text.cut_text("Crossed off: ").1 else return []
  list.cut('.').0.split(',').map(reason => Text(reason.trim()))
}

type Sweeps = List<(Spot, Bool)> where it.size <= 20

test "every tile that a board ever gives is the one that the review gives" (
  seed: u64,
  sweeps: Sweeps,
) {
  var room = room_of(["ann"]).started(Clock.monotonic(), seed), given = Set<Text>()
  for (from, is_upward) in sweeps {
    // Up to three tiles of a column, so that the order of the path isn't always reading order.
    column = [0, 7, 14].filter_map(step => Spot.of(from + if is_upward { -step } else { step }))
    given.extend(reasons_on(room.ann_does(:wipe(Path(column)))))
  }

  _ = room.ann_does(:name_face(room.true_face().name))
  expect given == Set.of(reasons_on(room.ann_does(:review_player("ann"))))
}
