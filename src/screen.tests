type NameSize = Int where 1 <= it <= 28  // with room for a count of wins
type NameSizes = List<NameSize> where 1 <= it.size <= 6

test "a list of players fits 80 columns, and wraps between them only when it has to" (
  sizes: NameSizes,
) {
  players = sizes.map(size => "x".repeat(size))
  text = list_players("Round 1. The order is", players, ". A turn lasts 120s.")
  lines = text.lines()
  expect lines.join(" ") == "Round 1. The order is {players.join(", ")}. A turn lasts 120s."
  expect lines.all(line => line.size <= 80) and text.ends_with(".\n")
  for at in 1..lines.size {
    expect lines[at - 1].ends_with("x,")
    next_player = if lines[at].cut(',') is (name, some(_)) { "{name}," } else { lines[at] }
    expect "{lines[at - 1]} {next_player}".size > 80
  }
}

expect list_players("a".repeat(74), ["b", "c"], ".").lines().map(line => line.size) == [80]
expect list_players("a".repeat(75), ["b", "c"], ".").lines().map(line => line.size) == [78, 2]
