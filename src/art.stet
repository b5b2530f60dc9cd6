// Paints portraits. A portrait is an outline, which a whole gallery shares, with one look of each
// feature painted over it.
import random { Rng }
import ./grid { Portrait, Spot, columns, tile_count, tile_width }

// A look is painted rightward from `spot`, and its spaces let the outline show through. No two
// features paint the same tile.
data Feature { spot: Spot, looks: List<Text> }

fn feature(spot: Str, take looks: List<Text>) -> Feature {
  Feature { spot: grid.parse_spot(spot) else panic("a feature is on the grid"), looks }
}

const features: List<Feature> = [
  feature("D1", ["", "(*)", "_!_", `\V/`]),  // topknot
  feature("B2", ["", "(*)", ">o<", "<+>"]),  // left hairpin
  feature("F2", ["", "(*)", ">o<", "<+>"]),  // right hairpin
  feature("D3", ["", "===", " 6", " +"]),  // forehead
  feature("C4", ["~~~   ~~~", "___   ___", "###   ###", ".-.   .-.", "'-.   .-'"]),  // brows
  feature("C5", ["(o)   (o)", "<*>   <*>", "-=-   -=-", "[O]   [O]", "(@)   (@)"]),  // eyes
  feature("A5", [" (                 )", " <                 >", "((                 ))"]),  // ears
  feature("A6", ["", " o", " *", " 8"]),  // left earring
  feature("G6", ["", " o", " *", " 8"]),  // right earring
  feature("D6", [" L", "(_)", " V", `/_\`]),  // nose
  feature("B7", ["", " ::", " #", " ++"]),  // left cheek
  feature("F7", ["", "::", " #", "++"]),  // right cheek
  feature("C7", ["", " ,=====,", "o~~~^~~~o", ` ///|\\\`]),  // mustache
  feature("C8", [` \_____/`, "  -----", "  (___)", "  .---.", " <+++++>"]),  // mouth
  feature("D9", ["", "WWW", `\_/`, "vYv"]),  // chin
  feature("B10", ["", "[#]", "(*)", "<3"]),  // left badge
  feature("D10", [">o<", `\V/`, "ooo", "|:|"]),  // tie
  feature("F10", ["", "[#]", "(*)", "<3"]),  // right badge
]

pub const feature_count = features.size

// Rows 1 to 3.
const hairstyles: List<List<Text>> = [
  [`     @@@@@@@@@@@`, `  @@@@@@@@@@@@@@@@@`, ` @@@             @@@`],
  [`     .-"""""""-.`, `  .////////^\\\\\\.`, `  //             \\`],
  [`    .-----------.`, `____|___________|____`, `  |               |`],
  [`    \\\\\|||/////`, `  \\\\\\\|||///////`, `  |               |`],
  [`    .-~~~~~~~~~-.`, `  /===============\`, `  |               |`],
]

// Rows 4 to 10.
const jaws: List<List<Text>> = [
  [
    `  |               |`,
    `  |               |`,
    `  |               |`,
    `  |               |`,
    `   \             /`,
    `    '-._______.-'`,
    ` .-----/     \-----.`,
  ],
  [
    `  |               |`,
    `  |               |`,
    `  |               |`,
    `  |               |`,
    `  |               |`,
    `  '._____________.'`,
    ` /~~~~~|     |~~~~~\`,
  ],
  [
    `  )               (`,
    `  |               |`,
    `  |               |`,
    `  (               )`,
    `  )).           .((`,
    ` ((( '-._____.-' )))`,
    ` ,=====(     )=====,`,
  ],
]

// All that decides a portrait. `looks` has an index for each feature.
pub type Sketch { hairstyle: Int, jaw: Int, looks: List<Int> }

pub fn Sketch.invent(edit rng: Rng) -> Sketch {
  var looks = List<Int>()
  for part in features { looks.push(rng.below(part.looks.size)) }
  Sketch { hairstyle: rng.below(hairstyles.size), jaw: rng.below(jaws.size), looks }
}

// One feature, and a look for it.
pub type Alteration { feature: Int, look: Int }

// Picks `count` features, and for each a look that this sketch doesn't have.
pub fn Sketch.pick_alterations(self, edit rng: Rng, count: Size) -> List<Alteration> {
  var alterations = List<Alteration>()
  for at in rng.sample(List.filled_by(feature_count, at => at), count) {
    look_count = features[at].looks.size
    look = (@looks[at] + rng.between(1, look_count - 1)) % look_count
    alterations.push(Alteration { feature: at, look })
  }

  alterations
}

pub fn Sketch.alter(edit self, alteration: Alteration) {
  @looks[alteration.feature] = alteration.look
}

pub fn Sketch.paint(self) -> Portrait {
  var portrait: Portrait = [[' '; tile_width]; tile_count]
  for row, line in hairstyles[@hairstyle] + jaws[@jaw] { stamp(edit portrait, row * columns, line) }
  for at, part in features { stamp(edit portrait, part.spot, part.looks[@looks[at]]) }
  portrait
}

fn stamp(edit portrait: Portrait, from: Spot, text: Str) {
  for at, byte in text.bytes {
    if byte != ' ' { portrait[from + at / tile_width][at % tile_width] = byte }
  }
}
