fn row(name: Str, rounds: Int, wins: Int, wipes: Int, for_themselves: Int, for_rivals: Int) -> Row {
  Row { name, wins, tally: Tally { rounds, wipes, for_themselves, for_rivals } }
}

expect text([row("bot1", 3, 1, 6, 15, 9), row("ann", 3, 2, 7, 18, 4)]) == """
  Player  rounds  wins  wipes  for themselves  for rivals
  ann          3     2      7              18           4
  bot1         3     1      6              15           9

  """

test "wins come first, then help to oneself less help to rivals, and then the roll call" {
  rows = [
    row("giver", 9, 0, 9, 20, 21),
    row("zed", 1, 0, 1, 1, 1),
    row("abe", 9, 0, 9, 30, 30),
    row("keeper", 1, 0, 1, 3, 0),
    row("winner", 9, 1, 9, 0, 40),
  ]

  expect ranked(rows).map(it => it.name) == ["winner", "keeper", "zed", "abe", "giver"]
}

test "the longest name fits in 80 columns, even after a billion rounds" {
  rounds = 1_000_000_000
  longest = row("a".repeat(12), rounds, rounds, 70 * rounds, 7 * rounds, 35 * rounds)
  expect text([longest]).lines().all(line => line.size <= 80)
}
