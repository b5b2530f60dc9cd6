// How a bot chooses its wipe. It's given just what a player sees on their screen: the wall, and the
// faces that they have left.
import ./gallery { Face }
import ./grid { Spot, columns, tile_count }
import ./wall { Path, Wall, agrees }

// `naming_delay` is how long a bot waits to name its last face.
pub table Skill | naming_delay: Duration {
  easy          | 20s
  sharp         | 5s
}

// Returns none if every tile has been shown, since no wipe is legal then.
pub fn choose_wipe(skill: Skill, mosaic: Wall, faces: [Face]) -> Path? {
  proved require every face in faces { agrees(mosaic, face.portrait) }
  claim (result is none) == mosaic.is_all_shown()
  claim if result is some(path) { mosaic.shown[path.spots[0]] is none }

  telling = telling_spots(faces)
  if telling.is_empty() {
    return mosaic.shown.find_where(tile => tile is none).map(one_tile)
  }

  match skill {
    :easy => one_tile(telling[0])
    :sharp => sharpest_wipe(mosaic, faces, telling)
  }
}

// Where the faces differ, in reading order.
fn telling_spots(faces: [Face]) -> List<Spot> {
  List
    .filled_by(tile_count, spot => Spot(spot))
    .filter(spot => faces.any(face => face.portrait[spot] != faces[0].portrait[spot]))
}

fn one_tile(spot: Int) -> Path {
  Path([Spot(spot)]) catch _ { panic("one tile is a path") }
}

// A path that smears, or that starts where the faces agree, leaves as many faces as a shorter one
// does. It would lose the tie, so the search leaves it out.
fn sharpest_wipe(mosaic: Wall, faces: [Face], telling: [Spot]) -> Path {
  claim telling.has(result.spots[0])

  var paths = telling.map(spot => one_tile(spot)), extended = 0
  while extended < paths.size {
    invariant every path in paths { telling.has(path.spots[0]) }

    paths.append(extensions(mosaic, paths[extended]))
    extended += 1
  }

  paths.min_by(path => (total_left(faces, path), path.spots.size, path.spots[..]))
    else panic("the faces differ somewhere")
}

// The ways to go one tile further without clogging the sponge.
fn extensions(mosaic: Wall, path: Path) -> List<Path> {
  claim every longer in result { longer.spots[0] == path.spots[0] }

  var found = List<Path>()
  for step in [-columns, -1, 1, columns] {
    next = Spot.of(path.spots[path.spots.size - 1] + step) else continue
    longer = Path(copy path.spots + [next]) catch _ { continue }
    if mosaic.reach(longer) == longer.spots.size { found.push(longer) }
  }

  found
}

// How many faces uncovering the path would leave, added up over each face being the true one.
fn total_left(faces: [Face], path: Path) -> Int {
  faces.sum(truth => faces.count(face => {
    path.spots.all(spot => face.portrait[spot] == truth.portrait[spot])
  }))
}
