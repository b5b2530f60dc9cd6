// The table of how each player in a room has done since they joined.
import unicode
import ./round { Tally }

pub data Row { name: Text, wins: Int, tally: Tally }

// `rows` are in the order of the roll call.
pub fn text(rows: [Row]) -> Text {
  heading: List<Text> = ["Player", "rounds", "wins", "wipes", "for themselves", "for rivals"]
  lines = [heading] + ranked(rows).map(row => row.cells())
  unicode.format_table(lines, [:left, :right, :right, :right, :right, :right])
}

// Goes below the table.
pub fn caveat(is_in_round: Bool) -> Str {
  if is_in_round { "This round's faces may not be counted until it's over.\n" } else { "" }
}

// The sort is stable, so rows that tie on both counts keep their order.
fn ranked(rows: [Row]) -> List<Row> {
  claim is_permutation(result, rows)
  claim every j in 0..result.size, i in 0..j { not beats(result[j], result[i]) }
  claim keeps_ties(result, rows, beats)

  rows.sorted_by(row => (-row.wins, row.tally.for_rivals - row.tally.for_themselves))
}

spec fn beats(a: Row, b: Row) -> Bool {
  if a.wins != b.wins { return a.wins > b.wins }
  a.tally.for_themselves - a.tally.for_rivals > b.tally.for_themselves - b.tally.for_rivals
}

fn Row.cells(self) -> List<Text> {
  Tally { rounds, wipes, for_themselves, for_rivals } = @tally
  [@name, "{rounds}", "{@wins}", "{wipes}", "{for_themselves}", "{for_rivals}"]
}
