// Only for proofs. These are the facts about a round that the room's proofs need, and can't reach
// for themselves, since a round's faces are private.
part of round

// All that someone in `seat`, or a watcher, may know of a round that's under way. Two such rounds
// can differ in the true face, in every rival's shortlist, and in how much a wipe helped a rival.
pub spec fn Round.looks_like(self, other: Round, seat: Seat?) -> Bool {
  identical(@wall, other.wall)
    and @phase == other.phase
    and @players.size == other.players.size
    and every at, player in @players {
      twin = other.players[at]
      player.name == twin.name
        and player.missed_turns == twin.missed_turns
        and (player.standing is :playing) == (twin.standing is :playing)
        and if seat == at { player.shortlist == twin.shortlist }
    }
    and wipes_look_alike(@wipes, other.wipes, seat)
}

spec fn wipes_look_alike(a: [Wipe], b: [Wipe], seat: Seat?) -> Bool {
  opaque
  a.size == b.size and every at, wipe in a { wipe.looks_like(b[at], seat) }
}

// Everyone hears who wiped where, and knows who was still in.
spec fn Wipe.looks_like(self, other: Wipe, seat: Seat?) -> Bool {
  @seat == other.seat
    and @path == other.path
    and @reach == other.reach
    and @help.size == other.help.size
    and every at, help in @help {
      (help is none) == (other.help[at] is none) and if seat == at { help == other.help[at] }
    }
}

// Whether this round's true face has every tile that `mosaic` has shown.
pub spec fn Round.could_show(self, mosaic: Wall) -> Bool { agrees(mosaic, @truth.portrait) }

// The tile that's given for a face doesn't depend on any that hasn't been shown.
pub proof fn crossings_match(a: Round, b: Round) {
  require a.looks_like(b, none)
  claim every face: Face { a.crossed_off_by(face) == b.crossed_off_by(face) }

  prove every wipe in a.wipes, at, spot in wipe.path.spots {
    if at < wipe.reach { a.truth.portrait[spot] == b.truth.portrait[spot] }
  }

  prove every face: Face, at, wipe in a.wipes {
    contradicts(wipe, face, a.truth) == contradicts(b.wipes[at], face, b.truth)
  }
}

// A wipe that uncovers the same tiles in two rounds leaves them looking alike, from any seat.
pub proof fn wipes_match(was_a: Round, was_b: Round, a: Round, b: Round, seat: Seat, path: Path) {
  require was_a.looks_like(was_b, none), b.could_show(a.wall)
  require a.follows_wipe(was_a, seat, path), b.follows_wipe(was_b, seat, path)
  claim a.looks_like(b, none)
  claim every viewer: Seat {
    if was_a.looks_like(was_b, viewer) { a.looks_like(b, viewer) }
  }

  // The same sponge leaves the same grout, and the two faces agree wherever it has been.
  prove every spot in 0..tile_count {
    a.wall.grout[spot] == b.wall.grout[spot] and a.wall.shown[spot] == b.wall.shown[spot]
  }
}

pub spec fn Round.follows_win(self, before: Round, seat: Seat) -> Bool {
  @phase == :won(seat)
    and @players == before.players
    and identical(@wall, before.wall)
    and @wipes == before.wipes
}

// A wrong name leaves them looking alike too, whichever it was.
pub proof fn wrong_names_match(was_a: Round, was_b: Round, a: Round, b: Round, seat: Seat) {
  require was_a.looks_like(was_b, none)
  require a.follows_wrong_name(was_a, seat), b.follows_wrong_name(was_b, seat)
  claim a.looks_like(b, none)
  claim every viewer: Seat {
    if was_a.looks_like(was_b, viewer) { a.looks_like(b, viewer) }
  }
}

// A tally tells its viewer nothing of a rival's faces while the round is under way.
pub proof fn tallies_match(a: Round, b: Round, seat: Seat, viewer: Seat?) {
  require a.looks_like(b, viewer), a.phase is :turn(_)
  claim if a.tally(seat, viewer) returns x and b.tally(seat, viewer) returns y { x == y }

  prove every at, wipe in a.wipes {
    a.credits(wipe, seat, viewer) == b.credits(b.wipes[at], seat, viewer)
      and if a.credits(wipe, seat, viewer) { wipe.help == b.wipes[at].help }
  }

  prove a.wipes.count(wipe => wipe.seat == seat) == b.wipes.count(wipe => wipe.seat == seat)

  // Each of the two sums is over the same numbers.
  prove a.wipes.map(wipe => if a.credits(wipe, seat, viewer) { wipe.own_faces() } else { 0 })
    == b.wipes.map(wipe => if b.credits(wipe, seat, viewer) { wipe.own_faces() } else { 0 })
  prove a.wipes.map(wipe => if a.credits(wipe, seat, viewer) { wipe.rivals_faces() } else { 0 })
    == b.wipes.map(wipe => if b.credits(wipe, seat, viewer) { wipe.rivals_faces() } else { 0 })
}

// Records are only ever added to, so the tile that a board gives is the one that the review will.
pub proof fn crossing_tile_is_final(game: Round, ending: Ending, face: Face) {
  require ending.truth == game.truth, game.wipes.size <= ending.wipes.size
  require every at, wipe in game.wipes { ending.wipes[at] == wipe }
  claim if game.crossed_off_by(face) is some(spot)
      and crossing_tile(ending.wipes, face, ending.truth) returns reviewed {
    reviewed == spot
  }
}

// No two faces on a list have all the same tiles, so showing them all settles it.
pub proof fn bare_wall_leaves_only_truth(game: Round) {
  require game.wall.shown.all(tile => tile is not none)
  claim every seat in 0..game.seat_count() { game.has_only_truth(seat) }

  prove every player in game.players, face in player.shortlist {
    if agrees(game.wall, face.portrait) { face.portrait == game.truth.portrait }
  }
}
