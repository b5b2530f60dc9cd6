fn changed_spots(a: Portrait, b: Portrait) -> List<Int> {
  List.filled_by(tile_count, spot => spot).filter(spot => a[spot] != b[spot])
}

// The gallery relies on this, to find enough faces that differ.
test "on any outline, a feature's looks all differ, in tiles that no other feature changes" {
  plain = Sketch {
    hairstyle: each(0..hairstyles.size),
    jaw: each(0..jaws.size),
    looks: List.filled(feature_count, 0),
  }

  var owners = Map<Int, Int>()
  for at, part in features {
    var painted = List<Portrait>()
    for look in 0..part.looks.size {
      var sketch = copy plain
      sketch.alter(Alteration { feature: at, look })
      portrait = sketch.paint()
      expect not painted.has(portrait)
      painted.push(portrait)
      for spot in changed_spots(portrait, plain.paint()) {
        expect owners.get_or_insert(spot, at) == at
        expect spot / columns == part.spot / columns
      }
    }
  }
}

test "each alteration changes the portrait further" (seed: u32) {
  var rng = random.new(seed)
  var sketch = Sketch.invent(edit rng)
  original = sketch.paint()
  var changed = 0
  for alteration in sketch.pick_alterations(edit rng, 4) {
    sketch.alter(alteration)
    expect changed_spots(original, sketch.paint()).size > changed
    changed = changed_spots(original, sketch.paint()).size
  }
}
