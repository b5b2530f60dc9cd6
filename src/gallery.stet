// Invents the faces of one round: a true one, and a shortlist of look-alikes for each player.
import random { Rng }
import ./art { Sketch }
import ./grid { Portrait }

pub const max_players = 6
pub const shortlist_size = 8

// How many features vary within one shortlist. With more, one wipe too often settles a round.
const features_in_doubt = 4

// A full gallery takes 43. They're short, since players race to type them.
const names: List<Text> = [
  "Ada", "Alma", "Ari", "Bea", "Bram", "Cal", "Cleo", "Dara", "Dov", "Edda", "Emil", "Fay",
  "Finn", "Gia", "Gus", "Hal", "Hugo", "Ida", "Ivo", "Jas", "Juno", "Kai", "Kit", "Lev",
  "Lux", "Mira", "Moss", "Ned", "Nia", "Odo", "Opal", "Pax", "Pia", "Quin", "Rex", "Rue",
  "Sol", "Suki", "Tam", "Teo", "Una", "Uri", "Val", "Wren", "Xan", "Yara", "Zed", "Zoe",
]

pub data Face { name: Text, portrait: Portrait }

pub type Gallery { pub readonly truth: Face, pub readonly shortlists: List<List<Face>> }
  claim every shortlist in @shortlists { is_fair(shortlist, @truth) }

// The true face is there exactly once, and no face has all the same tiles as another.
pub spec fn is_fair(shortlist: [Face], truth: Face) -> Bool {
  shortlist.size == 8 and shortlist.has(truth) and every face in shortlist {
    shortlist.count(other => other.portrait == face.portrait) == 1
  }
}

pub fn Gallery.invent(edit rng: Rng, players: Int) -> Gallery {
  require 1 <= players <= max_players
  claim result.shortlists.size == players

  var unused_names = copy names
  rng.shuffle(edit unused_names)
  sketch = Sketch.invent(edit rng)
  truth = Face { name: take_name(edit unused_names), portrait: sketch.paint() }

  var shortlists = List<List<Face>>()
  for _ in 0..players {
    shortlists.push(invent_shortlist(edit rng, edit unused_names, sketch, truth))
  }

  Gallery { truth, shortlists }
}

// Gives a few features a second look each, and picks among the combinations evenly. The true face
// is then just one more combination. If each look-alike were a small step from it, it would stand
// out as the most average face on the list.
fn invent_shortlist(
  edit rng: Rng,
  edit unused_names: List<Text>,
  true_sketch: Sketch,
  truth: Face,
) -> List<Face> {
  claim is_fair(result, truth)

  alterations = true_sketch.pick_alterations(edit rng, features_in_doubt)
  var faces: List<Face> = [truth]
  while faces.size < shortlist_size {
    var sketch = copy true_sketch
    for alteration in alterations {
      if rng.below(2) == 0 { sketch.alter(alteration) }
    }

    portrait = sketch.paint()
    if faces.all(face => face.portrait != portrait) {
      faces.push(Face { name: take_name(edit unused_names), portrait })
    }
  }

  // The names are random, so this hides the true face's place.
  faces.sort_by(face => face.name[..])
  faces
}

fn take_name(edit unused_names: List<Text>) -> Text {
  unused_names.pop() else panic("there's a name for each face of a full gallery")
}
