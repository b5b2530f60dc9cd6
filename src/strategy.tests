import random
import ./gallery { Gallery }
import ./grid { Portrait }

const blank: Portrait = [[' '; grid.tile_width]; tile_count]

fn spot_at(name: Str) -> Spot { grid.parse_spot(name) else panic("that's on the grid") }

fn face_marked_at(names: [Str]) -> Face {
  var portrait = blank
  for name in names { portrait[spot_at(name)][0] = '#' }
  Face { name: names.join(""), portrait }
}

fn wall_where(is_wanted: fn(Wall) -> Bool) -> Wall {
  var rng = random.new(1)
  loop {
    mosaic = Wall.plaster(edit rng)
    if is_wanted(mosaic) { return mosaic }
  }
}

fn chosen(skill: Skill, mosaic: Wall, faces: [Face]) -> Text {
  path = choose_wipe(skill, mosaic, faces) else return "nothing"
  path.spots.map(spot => grid.spot_name(spot)).join(" ")
}

test "a sharp bot splits its faces as well as the sponge allows, and an easy one doesn't try" {
  (depth, sharpest) = each((2, "F8 F9"), (3, "F8"))
  faces = [
    face_marked_at(["B2"]),
    face_marked_at(["F8"]),
    face_marked_at(["F9"]),
    face_marked_at(["F8", "F9"]),
  ]

  mosaic = wall_where(it => it.grout[spot_at("F8")] == depth and it.grout[spot_at("F9")] == depth)
  expect chosen(:sharp, mosaic, faces) == sharpest
  expect chosen(:easy, mosaic, faces) == "B2"
}

test "a sharp bot crosses clean tiles, by the first route in reading order, up to six tiles" {
  (far, sharpest) = each(("D3", "A1 B1 C1 D1 D2 D3"), ("E3", "A1"))
  marks: List<List<Str>> = [[], ["A1"], [far], ["A1", far]]
  faces = marks.map(names => face_marked_at(names))
  var mosaic = wall_where(it => it.grout[0] + it.grout[spot_at(far)] <= 4)
  for spot in 1..tile_count {
    if spot != spot_at(far) { mosaic.wipe(one_tile(spot), blank) }
  }

  expect chosen(:sharp, mosaic, faces) == sharpest
}

test "with one face left, a bot wipes the first tile that hasn't been shown, and then waits" {
  skill = each(Skill.all)
  faces = [face_marked_at([])]
  var mosaic = wall_where(it => it.grout[..3].sum() > 4)
  mosaic.wipe(one_tile(3), blank)
  mosaic.wipe(Path([0, 1, 2, 3]), blank)
  expect mosaic.grout[3] == 1  // D1 is smeared over, but it has been shown.

  for spot in 0..tile_count {
    if mosaic.shown[spot] is not none { continue }
    expect chosen(skill, mosaic, faces) == grid.spot_name(spot)
    mosaic.wipe(one_tile(spot), blank)
  }

  expect chosen(skill, mosaic, faces) == "nothing"
}

// Every path that a person could type, shortest first and then in reading order.
fn list_every_path() -> List<Path> {
  var paths = List.filled_by(tile_count, spot => one_tile(spot)), at = 0
  while at < paths.size {
    for next in 0..tile_count {
      if not grid.are_neighbors(paths[at].spots[paths[at].spots.size - 1], next) { continue }
      paths.push(Path(paths[at].spots + [Spot(next)]) catch _ { continue })
    }

    at += 1
  }

  paths
}

// The rule in NOTES.md, with nothing left out of the search.
fn slow_sharpest(mosaic: Wall, faces: [Face]) -> Path? {
  var best: Path? = none, fewest = Int.max_value()
  for path in list_every_path() {
    uncovered = path.spots[..mosaic.reach(path)]
    if uncovered.all(spot => mosaic.shown[spot] is not none) { continue }

    var total = 0
    for truth in faces {
      for face in faces {
        if uncovered.all(spot => face.portrait[spot] == truth.portrait[spot]) { total += 1 }
      }
    }

    if total < fewest { (best, fewest) = (path, total) }
  }

  best
}

test "a sharp bot's wipe is the best of all legal wipes, on fresh, smeared and clean walls" {
  seed = each(0..12)
  wipe_count = each(0, 15, 60, 200)
  var rng = random.new(seed * 1000 + wipe_count)
  dealt = Gallery.invent(edit rng, 1, [])
  var mosaic = Wall.plaster(edit rng), faces = copy dealt.shortlists[0]

  // Rivals wipe at random, but never settle the round for the bot.
  paths = list_every_path()
  for _ in 0..wipe_count {
    var next = copy mosaic
    path = if rng.below(2) == 0 { rng.below(tile_count) } else { rng.below(paths.size) }
    next.wipe(paths[path], dealt.truth.portrait)
    if faces.all(face => not next.contradicts(face.portrait)) { mosaic = copy next }
  }

  while faces.size > 1 {
    path = choose_wipe(:sharp, mosaic, faces) else panic("a tile tells the faces apart")
    expect path == slow_sharpest(mosaic, faces)
    mosaic.wipe(path, dealt.truth.portrait)
    faces.retain(face => not mosaic.contradicts(face.portrait))
  }
}
