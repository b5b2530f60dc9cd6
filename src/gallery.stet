// Invents the faces of one round: a true one, and a shortlist of look-alikes for each player.
import random { Rng }
import ./art { Sketch }
import ./grid { Portrait }

pub const max_players = 6
pub const shortlist_size = 8

// How many features vary within one shortlist. With more, one wipe too often settles a round.
const features_in_doubt = 4

// A full gallery takes 43, and the next needs 43 others. They're short, since players race to type
// them.
const names: List<Text> = [
  "Abe", "Ada", "Alma", "Anya", "Ari", "Asa", "Bea", "Bess", "Bram", "Cal", "Cato", "Cleo",
  "Cora", "Cyd", "Dara", "Dex", "Dina", "Dov", "Edda", "Emil", "Enzo", "Eve", "Fay", "Fern",
  "Finn", "Fox", "Gia", "Gil", "Gus", "Gwen", "Hal", "Hana", "Hugo", "Huw", "Ida", "Ike",
  "Inez", "Ivo", "Jas", "Jem", "Joy", "Jude", "Juno", "Kai", "Kira", "Kit", "Knox", "Lars",
  "Lev", "Lia", "Lou", "Lux", "Mae", "Max", "Milo", "Mira", "Moss", "Ned", "Nell", "Nia",
  "Noor", "Odo", "Olga", "Opal", "Otto", "Pax", "Peg", "Pia", "Pip", "Quin", "Rafa", "Rex",
  "Rue", "Sid", "Sol", "Suki", "Sven", "Tam", "Teo", "Tess", "Tova", "Ugo", "Una", "Uri",
  "Val", "Vera", "Vic", "Walt", "Wren", "Wyn", "Xan", "Yara", "Yves", "Zed", "Zia", "Zoe",
]

// The build works this out, so that proofs can rely on it.
const are_names_distinct: Bool =
  names.all(name => names.count(other => other.lower_ascii() == name.lower_ascii()) == 1)

pub data Face { name: Text, portrait: Portrait }

pub type Gallery { pub readonly truth: Face, pub readonly shortlists: List<List<Face>> }
  claim every shortlist in @shortlists {
    is_fair(shortlist, @truth) and has_distinct_names(shortlist)
  }

// The true face is there exactly once, and no face has all the same tiles as another.
pub spec fn is_fair(shortlist: [Face], truth: Face) -> Bool {
  shortlist.size == 8 and shortlist.has(truth) and every face in shortlist {
    shortlist.count(other => other.portrait == face.portrait) == 1
  }
}

// A name picks out one face, whatever case it's typed in.
pub spec fn has_distinct_names(shortlist: [Face]) -> Bool {
  every face in shortlist, other in shortlist {
    if face.name.lower_ascii() == other.name.lower_ascii() { face == other }
  }
}

pub spec fn is_new(name: Str, previous: [Face]) -> Bool {
  every face in previous { face.name.lower_ascii() != name.lower_ascii() }
}

spec fn are_distinct(pool: [Text]) -> Bool {
  every name in pool {
    pool.count(other => other.lower_ascii() == name.lower_ascii()) == 1
  }
}

spec fn is_taken(name: Str, unused_names: [Text]) -> Bool {
  every other in unused_names { other.lower_ascii() != name.lower_ascii() }
}

// `previous` is the faces of the round before, whose names aren't used again.
pub fn Gallery.invent(edit rng: Rng, players: Int, previous: [Face]) -> Gallery {
  require 1 <= players <= max_players
  claim result.shortlists.size == players
  claim every shortlist in result.shortlists, face in shortlist { is_new(face.name, previous) }

  prove are_names_distinct
  var unused_names = new_names(names, previous)
  rng.shuffle(edit unused_names)
  sketch = Sketch.invent(edit rng)
  truth = Face { name: take_name(edit unused_names), portrait: sketch.paint() }

  var shortlists = List<List<Face>>()
  for _ in 0..players {
    invariant every name in unused_names { is_new(name, previous) }

    shortlists.push(invent_shortlist(edit rng, edit unused_names, sketch, truth))
  }

  Gallery { truth, shortlists }
}

fn new_names(pool: [Text], previous: [Face]) -> List<Text> {
  proved require are_distinct(pool)
  claim are_distinct(result) and every name in result { is_new(name, previous) }

  stale = Set.of(previous.map(face => face.name.lower_ascii()))
  pool.filter(name => not stale.has(name.lower_ascii()))
}

// Gives a few features a second look each, and picks among the combinations evenly. The true face
// is then just one more combination. If each look-alike were a small step from it, it would stand
// out as the most average face on the list.
fn invent_shortlist(
  edit rng: Rng,
  edit unused_names: List<Text>,
  true_sketch: Sketch,
  truth: Face,
) -> List<Face> {
  proved require are_distinct(unused_names) and is_taken(truth.name, unused_names)
  claim are_distinct(unused_names) and is_taken(truth.name, unused_names)
  claim is_fair(result, truth)
  claim has_distinct_names(result)
  claim every face in result { face == truth or (old unused_names).has(face.name) }
  claim every name in unused_names { (old unused_names).has(name) }

  alterations = true_sketch.pick_alterations(edit rng, features_in_doubt)
  var faces: List<Face> = [truth]
  while faces.size < shortlist_size {
    invariant every face in faces { is_taken(face.name, unused_names) }

    var sketch = copy true_sketch
    for alteration in alterations {
      if rng.below(2) == 0 { sketch.alter(alteration) }
    }

    portrait = sketch.paint()
    if faces.all(face => face.portrait != portrait) {
      faces.push(Face { name: take_name(edit unused_names), portrait })
    }
  }

  // The names are random, so this hides the true face's place.
  faces.sort_by(face => face.name[..])
  faces
}

fn take_name(edit unused_names: List<Text>) -> Text {
  proved require are_distinct(unused_names)
  claim old unused_names == unused_names + [result]
  claim are_distinct(unused_names) and is_taken(result, unused_names)

  unused_names.pop() else panic("there's a name for each face of two full galleries")
}
