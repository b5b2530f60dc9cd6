// Draws portraits and the wall as text, with the letters and numbers that name their tiles.
import ./grid { Portrait, Spot, columns, rows, tile_width }
import ./wall { Wall }

const margin = 3  // for the row numbers
const panel_width = margin + columns * tile_width
const panels_across = 3  // so that a line fits in 80 columns

// A titled picture, to be set beside others.
pub type Panel { lines: List<Text> }

pub fn of_portrait(title: Str, portrait: Portrait) -> Panel {
  panel(title, spot => portrait[spot].utf8_lossy())
}

pub fn of_wall(wall: Wall) -> Panel { panel("THE WALL", spot => wall_tile(wall, spot)) }

// The digit marks where each tile is, and saves a player from telling the shades apart.
fn wall_tile(wall: Wall, spot: Spot) -> Text {
  match wall.grout[spot] {
    0 => (wall.shown[spot] else panic("a clean tile has been shown")).utf8_lossy()
    1 => "░1░"
    2 => "▒2▒"
    3 => "▓3▓"
    4 => "█4█"
  }
}

fn panel(title: Str, draw_tile: fn(Spot) -> Text) -> Panel {
  indent = " ".repeat(margin)
  letters = List.filled_by(columns, column => " {grid.column_letter(column)} ").join("")
  var lines: List<Text> = ["{indent} {title}", "{indent}{letters}"]
  for row in 0..rows {
    var line = "{row + 1} ".pad_start(margin)
    for column in 0..columns { line.add(draw_tile(row * columns + column)) }
    lines.push(line)
  }

  Panel { lines }
}

// Lays panels out in bands, with a blank line above each band and below the last.
pub fn arrange(panels: [Panel]) -> Text {
  var text = "\n"
  for band in panels.chunks(panels_across) {
    for at in 0..band[0].lines.size {
      line = band.map(each => each.lines[at].pad_end(panel_width)).join("   ")
      text.add("{line.trim_end()}\n")
    }

    text.add("\n")
  }

  text
}
