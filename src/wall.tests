const dots: Portrait = [['.'; grid.tile_width]; tile_count]

// A clean tile has to have been shown, so only a wipe can make one.
type Covered = Int where 1 <= it <= sponge_size

// A wall whose top row has these depths, with one layer everywhere else.
fn wall_with(top_row: [Covered]) -> Wall {
  var grout: [Depth; tile_count] = [1; tile_count]
  for spot, depth in top_row { grout[spot] = depth }
  Wall { grout, shown: [none; tile_count] }
}

expect Path([]) fails :wrong_length
expect Path([0, 1, 2, 3, 4, 5, 6]) fails :wrong_length
expect Path([0, 1, 0]) fails :crosses_itself
expect Path([0, 8]) fails :has_gap
expect Path([6, 7]) fails :has_gap

test "a sponge uncovers four layers, and smears the rest of its path" {
  var wall = wall_with([1, 3, 1, 4, 2, 2])
  wall.wipe(Path([0, 1, 2, 3, 4]), dots)
  expect wall.grout[..6] == [0, 0, 2, 4, 3, 2]
  expect wall.shown.count(tile => tile is not none) == 2
}

test "a clogged sponge stays clogged, even where the grout is thin" {
  var wall = wall_with([3, 2, 1])
  wall.wipe(Path([0, 1, 2]), dots)
  expect wall.grout[..3] == [0, 3, 2]
}

test "clean tiles are free to cross" {
  var wall = wall_with([2, 2, 2, 2])
  wall.wipe(Path([1, 2]), dots)
  wall.wipe(Path([0, 1, 2, 3]), dots)
  expect wall.grout[..4] == [0, 0, 0, 0]
}

test "a tile contradicts a face once it's shown, and still does under a smear" {
  var other = copy dots
  other[2] = ['(', 'o', ')']
  var wall = wall_with([4, 1, 1])
  expect not wall.contradicts(other)

  wall.wipe(Path([2]), dots)
  expect wall.contradicts(other)

  wall.wipe(Path([0, 1, 2]), dots)
  expect wall.grout[2] == 1
  expect wall.contradicts(other) and not wall.contradicts(dots)
}
