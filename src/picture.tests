import random
import ./art { Sketch }
import ./wall { Path }

test "panels go three to a band, within 80 columns" {
  var portrait: Portrait = [['.'; tile_width]; grid.tile_count]
  portrait[1] = ['(', 'o', ')']
  lines = arrange(["Ada", "Bea", "Cal", "Dot"].map(name => of_portrait(name, portrait))).lines()
  expect lines[1] == "    Ada                        Bea                        Cal"
  expect lines[14] == "    Dot"
  expect lines[15] == "    A  B  C  D  E  F  G"
  expect lines[16] == " 1 ...(o)..............."
  expect lines[25] == "10 ....................."
  expect lines.all(line => line.size <= 80)
}

test "an invented portrait is printable ASCII" (seed: u32) {
  var rng = random.new(seed)
  text = arrange([of_portrait("Ada", Sketch.invent(edit rng).paint())])
  expect text.bytes.all(byte => byte is '\n' | ' '..='~')
}

test "the wall shows a clean tile, and the depth of the grout on any other" (seed: u32) {
  var rng = random.new(seed)
  var mosaic = Wall.plaster(edit rng)
  hidden: Portrait = [['a', 'b', 'c']; grid.tile_count]
  mosaic.wipe(Path([5]), hidden)
  mosaic.wipe(Path([0, 1, 2, 3, 4, 5]), hidden)

  shades = mosaic.grout[..columns].map(depth => ["abc", "░1░", "▒2▒", "▓3▓", "█4█"][depth])
  expect arrange([of_wall(mosaic)]).lines()[3] == " 1 {shades.join("")}"
}
