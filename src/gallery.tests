import ./command

fn distance(a: Face, b: Face) -> Int {
  List.filled_by(grid.tile_count, spot => a.portrait[spot] != b.portrait[spot]).count(it => it)
}

test "a full gallery has fair shortlists of similar faces, and no two are alike" (seed: u32) {
  var rng = random.new(seed)
  gallery = Gallery.invent(edit rng, max_players, [])
  for at, shortlist in gallery.shortlists {
    expect shortlist.count(face => face.portrait == gallery.truth.portrait) == 1
    expect Set.of(shortlist.map(face => face.name.lower_ascii())).size == 8
    for face in shortlist {
      expect shortlist.count(other => distance(face, other) == 0) == 1
      expect distance(face, gallery.truth) <= 12
    }

    for earlier in gallery.shortlists[..at] {
      expect shortlist.any(face => earlier.all(other => distance(face, other) > 0))
    }
  }
}

test "every face's name is 3 or 4 letters, and can be typed" {
  for name in names {
    expect 3 <= name.size <= 4 and name.bytes.all(b => b.is_letter())
    expect command.parse("name {name}") == :act(:name_face(name.lower_ascii()))
  }
}

// A blind guess is right 100 times in 800, give or take 10.
test "a shortlist doesn't give the true face away by its place, or as the most or least average" {
  var rng = random.new(1)
  var by_place = List.filled(shortlist_size, 0), most_average = 0, least_average = 0
  var faces = List<Face>()
  for _ in 0..800 {
    gallery = Gallery.invent(edit rng, 1, previous: faces)
    faces = gallery.shortlists[0]
    by_place[faces.find(gallery.truth) else panic("it's on the list")] += 1
    ranked = faces.sorted_by(face => faces.sum(other => distance(face, other)))
    if ranked[0] == gallery.truth { most_average += 1 }
    if ranked[7] == gallery.truth { least_average += 1 }
  }

  for hits in by_place + [most_average, least_average] { expect 70 <= hits <= 130 }
}

// Full galleries leave the fewest names to choose from. Each should be true 50 times in 4,800, give
// or take 7.
test "no name is likelier than another to be the true face's" {
  var rng = random.new(1), previous = List<Face>(), times_true = Map<Text, Int>()
  for _ in 0..4800 {
    gallery = Gallery.invent(edit rng, max_players, previous)
    previous = gallery.shortlists.flat_map(shortlist => shortlist)
    times_true.increment(gallery.truth.name)
  }

  for name in names { expect 25 <= (times_true.get(name) else 0) <= 75 }
}
