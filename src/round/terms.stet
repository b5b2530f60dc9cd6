// The terms that claims about a round are written in. None of this runs. Each states a rule apart
// from the code that it checks, so don't merge the two.
part of round

pub spec fn Round.seat_count(self) -> Int { @players.size }

pub spec fn Round.records(self) -> [Wipe] { @wipes }

// Whether the player in this seat goes by this name.
pub spec fn Round.is_seat_of(self, seat: Seat, name: Str) -> Bool {
  seat < @players.size and @players[seat].name == name
}

spec fn is_same_deal(a: Round, b: Round) -> Bool {
  a.truth == b.truth and a.players.size == b.players.size and every seat, player in a.players {
    player.name == b.players[seat].name and player.shortlist == b.players[seat].shortlist
  }
}

// Whether a face on anyone's list has this name, whatever case it's typed in.
pub spec fn Round.has_face_called(self, name: Str) -> Bool {
  any player in @players, face in player.shortlist { face.name.lower_ascii() == name.lower_ascii() }
}

// Every other face on this player's list has been crossed off.
pub spec fn Round.has_only_truth(self, seat: Int) -> Bool {
  0 <= seat < @players.size and every face in @players[seat].shortlist {
    if agrees(@wall, face.portrait) { face == @truth }
  }
}

// The sponge has done its work, the wipe is recorded, and the turn has passed on.
pub spec fn Round.follows_wipe(self, before: Round, seat: Seat, path: Path) -> Bool {
  @players == before.players
    and passes_turn(@players, seat, @phase)
    and is_wiped(before.wall, @wall, path, @truth.portrait)
    and @wipes.last() is some(record)
    and @wipes == before.wipes + [record]
    and record.seat == seat
    and record.path == path
    and record.reach == before.wall.reach(path)
    and records_help(record, @players, before.wall, @wall)
}

spec fn records_help(wipe: Wipe, players: [Player], before: Wall, after: Wall) -> Bool {
  wipe.help.size == players.size and every seat, player in players {
    match wipe.help[seat] {
      none => player.standing is not :playing
      some(help) => player.standing is :playing
        and help.before == player.shortlist.count(face => agrees(before, face.portrait))
        and help.after == player.shortlist.count(face => agrees(after, face.portrait))
    }
  }
}

spec fn contradicts(wipe: Wipe, face: Face, truth: Face) -> Bool {
  any at, spot in wipe.path.spots {
    at < wipe.reach and face.portrait[spot] != truth.portrait[spot]
  }
}

// Only a face that remains on the player's own list can be named.
pub spec fn Round.may_name(self, seat: Seat, name: Str) -> Bool {
  @phase is :turn(_)
    and seat < @players.size
    and @players[seat].standing is :playing
    and any face in @players[seat].shortlist {
      face.name.lower_ascii() == name.lower_ascii() and agrees(@wall, face.portrait)
    }
}

// Whether the player in this seat would win by giving this name now.
pub spec fn Round.would_win(self, seat: Seat, name: Str) -> Bool {
  @phase is :turn(_)
    and seat < @players.size
    and @players[seat].standing is :playing
    and name.lower_ascii() == @truth.name.lower_ascii()
}

pub spec fn Round.follows_wrong_name(self, before: Round, seat: Seat) -> Bool {
  opaque
  is_same_deal(before, self)
    and identical(@wall, before.wall)
    and @wipes == before.wipes
    and puts_out(before, self, seat)
    and @players[seat].standing is :named_wrong(_)
}

// No other player is affected, and the turn only moves if it was this one's.
spec fn puts_out(before: Round, after: Round, seat: Int) -> Bool {
  0 <= seat < before.players.size == after.players.size
    and after.players == before.players.with_item_at(seat, after.players[seat])
    and after.players[seat].missed_turns == before.players[seat].missed_turns
    and if before.phase is :turn(wiper) and wiper == seat {
      passes_turn(after.players, seat, after.phase)
    } else {
      after.phase == before.phase
    }
}

// Nobody who is still in is skipped, and the round is only abandoned when everyone is out.
spec fn passes_turn(players: [Player], from: Int, phase: Phase) -> Bool {
  match phase {
    :turn(to) => every seat, player in players {
      is_skipped = if from < to { from < seat < to } else { from < seat or seat < to }
      if is_skipped { player.standing is not :playing }
    }
    :abandoned => every player in players { player.standing is not :playing }
    :won(_) => false
  }
}

pub spec fn Wipe.own_faces(self) -> Int { @help.get(@seat).map(help => faces_gone(help)) else 0 }

pub spec fn Wipe.rivals_faces(self) -> Int { @help.sum(help => faces_gone(help)) - @own_faces() }

spec fn faces_gone(help: Help?) -> Int { (help?.before else 0) - (help?.after else 0) }

spec fn Round.credits(self, wipe: Wipe, seat: Seat, viewer: Seat?) -> Bool {
  wipe.seat == seat and (@phase is not :turn(_) or (viewer == seat and wipe.was_alone()))
}

spec fn Wipe.was_alone(self) -> Bool {
  every seat, help in @help { seat == @seat or help is none }
}
