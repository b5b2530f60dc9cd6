// Helpers that read faces and the wall off a screen, as a player would. They use none of the
// program's own code.

// A titled picture, as a player reads it off the screen: ten rows of 21 characters.
pub data Drawing { title: Text, rows: List<Text> }

pub fn Drawing.tile(self, spot: Int) -> Text {
  @rows[spot / 7].char_list()[spot % 7 * 3..][..3].map(c => "{c}").join("")
}

// The layers of grout on a tile of the wall, as a player reads them.
pub fn Drawing.depth(self, spot: Int) -> Int {
  ["░1░", "▒2▒", "▓3▓", "█4█"].find(@tile(spot)).map(at => at + 1) else 0
}

pub fn drawings(screen: Str) -> List<Drawing> {
  lines = screen.lines().map(line => line.pad_end(80).char_list())
  var found = List<Drawing>()
  for at, line in lines {
    for left in [3, 30, 57] {
      if cut(line, left) != " A  B  C  D  E  F  G " { continue }
      rows = lines[at + 1..at + 11].map(row => cut(row, left))
      found.push(Drawing { title: cut(lines[at - 1], left).trim(), rows })
    }
  }

  found
}

fn cut(line: [Char], left: Int) -> Text { line[left..left + 21].map(c => "{c}").join("") }

pub fn faces(screen: Str) -> List<Drawing> { drawings(screen).filter(it => it.title != "THE WALL") }

pub fn wall_on(screen: Str) -> Drawing {
  drawings(screen).last_where(it => it.title == "THE WALL") else panic("no wall was drawn")
}

// Players who compare their lists can tell.
pub fn true_face(shortlists: [List<Drawing>]) -> Drawing {
  shared = shortlists[0].filter(face => shortlists[1].has(face))
  expect shared.size == 1
  shared[0]
}

pub fn wrong_face(shortlists: [List<Drawing>], seat: Int) -> Drawing {
  shortlists[seat].filter(face => face != true_face(shortlists))[0]
}

// The first spot in reading order where the faces differ.
pub fn first_difference(list: [Drawing]) -> Int {
  List.filled_by(70, i => i).find_where(i => list.any(face => face.tile(i) != list[0].tile(i)))
    else panic("two faces look the same")
}

pub type Spot = Int where 0 <= it < 70

pub fn spot_name(spot: Int) -> Text { "{"ABCDEFG"[spot % 7..][..1]}{spot / 7 + 1}" }
