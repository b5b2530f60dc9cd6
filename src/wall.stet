// The mosaic as everyone sees it, and the sponge. A Wall holds only the tiles that have been shown,
// so nothing that's drawn from it can give away a hidden one.
import random { Rng }
import ./grid { Portrait, Spot, Tile, tile_count }

pub const sponge_size = 4  // in layers of grout
pub const max_path_size = 6

// Layers of grout on a tile. At most a spongeful, so that no smear can seal a tile for good.
pub type Depth = Int where 0 <= it <= sponge_size

pub type PathError = wrong_length | has_gap | crosses_itself

// Where a sponge is dragged: a few different spots, each beside the one before.
pub type Path { pub readonly spots: List<Spot> }
  claim is_path(@spots)

spec fn is_path(spots: [Spot]) -> Bool {
  1 <= spots.size <= 6
    and every i in 0..spots.size, j in 0..i { spots[i] != spots[j] }
    and every i in 1..spots.size {
      (low, high) = (min(spots[i - 1], spots[i]), max(spots[i - 1], spots[i]))
      high == low + 7 or (high == low + 1 and high % 7 != 0)
    }
}

pub fn Path.new(spots: [Spot]) -> Path fails PathError {
  claim succeeds == is_path(spots)
  claim if succeeds { result.spots == spots }

  if not (1 <= spots.size <= max_path_size) { fail PathError.wrong_length }
  for at in 1..spots.size {
    if spots[..at].has(spots[at]) { fail PathError.crosses_itself }
    if not grid.are_neighbors(spots[at - 1], spots[at]) { fail PathError.has_gap }
  }

  Path { spots: copy spots }
}

// A tile that has been shown stays in `shown`, even if it's smeared over later.
pub type Wall { pub readonly grout: [Depth; tile_count], pub readonly shown: [Tile?; tile_count] }
  claim every spot in 0..tile_count {
    if @grout[spot] == 0 { @shown[spot] is not none }
  }

// Covers each tile with one to three layers.
pub fn Wall.plaster(edit rng: Rng) -> Wall {
  claim every spot in 0..tile_count { result.shown[spot] is none and 1 <= result.grout[spot] <= 3 }

  var grout: [Depth; tile_count] = [1; tile_count]
  for spot in 0..tile_count { grout[spot] = rng.between(1, 3) }
  Wall { grout, shown: [none; tile_count] }
}

pub fn Wall.is_all_shown(self) -> Bool { @shown.all(tile => tile is not none) }

// How many spots of the path the sponge cleans. It clogs at the first whose grout doesn't fit.
pub fn Wall.reach(self, path: Path) -> Size {
  claim result <= path.spots.size
  claim path.spots[..result].sum(spot => @grout[spot]) <= 4
  claim result == path.spots.size or path.spots[..result + 1].sum(spot => @grout[spot]) > 4

  var load = 0
  for at, spot in path.spots {
    load += @grout[spot]
    if load > sponge_size { return at }
  }

  path.spots.size
}

// Uncovers the path up to where the sponge clogs, and adds a layer to the rest of it.
pub fn Wall.wipe(edit self, path: Path, hidden: Portrait) {
  claim is_wiped(old self, self, path, hidden)

  reach = @reach(path)
  for at, spot in path.spots {
    if at < reach {
      @shown[spot] = hidden[spot]
      @grout[spot] = 0
    } else {
      @grout[spot] = min(@grout[spot] + 1, sponge_size)
    }
  }
}

// The sponge's rule.
pub spec fn is_wiped(before: Wall, after: Wall, path: Path, hidden: Portrait) -> Bool {
  every spot in 0..tile_count {
    if path.spots[..before.reach(path)].has(spot) {
      after.grout[spot] == 0 and after.shown[spot] == hidden[spot]
    } else if path.spots.has(spot) {
      after.grout[spot] == min(before.grout[spot] + 1, 4)
        and after.shown[spot] == before.shown[spot]
    } else {
      after.grout[spot] == before.grout[spot] and after.shown[spot] == before.shown[spot]
    }
  }
}

// Whether a tile has been shown that this portrait doesn't have. This alone crosses a face off.
pub fn Wall.contradicts(self, portrait: Portrait) -> Bool {
  claim result == not agrees(self, portrait)

  for spot, shown in @shown {
    if shown is some(tile) and tile != portrait[spot] { return true }
  }

  false
}

// Every tile that has been shown is this portrait's.
pub spec fn agrees(wall: Wall, portrait: Portrait) -> Bool {
  every spot in 0..tile_count {
    if wall.shown[spot] is some(tile) { tile == portrait[spot] }
  }
}
