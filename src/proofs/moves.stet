// Only for proofs. Says which moves a room accepts, and wraps three of them so that a proof can
// take each in one step.
part of room

spec fn Room.may_wipe(self, member: Member, path: Path) -> Bool {
  @latest is some(game)
    and member.seat is some(seat)
    and game.phase == :turn(seat)
    and any at in 0..game.wall.reach(path) { game.wall.shown[path.spots[at]] is none }
}

spec fn Room.may_name(self, id: ClientId, name: Str) -> Bool {
  @latest is some(game) and any member in @members {
    member.id == id and member.seat is some(seat) and game.may_name(seat, name)
  }
}

spec fn Room.would_win(self, id: ClientId, name: Str) -> Bool {
  @latest is some(game) and any member in @members {
    member.id == id and member.seat is some(seat) and game.would_win(seat, name)
  }
}

fn join_in_proof(
  edit room: Room,
  id: ClientId,
  name: Name,
  now: MonotonicTime,
) -> (List<Message>, JoinRefusal?) {
  (room.join(id, name, now) catch refusal { return ([], refusal) }, none)
}

// All that an accepted wipe does to one room, so that a proof needn't search through two.
fn wipe_in_proof(
  edit room: Room,
  wiper: Member,
  path: Path,
  now: MonotonicTime,
  seed: u64,
) -> List<Message> {
  proved require room.members.has(wiper) and room.may_wipe(wiper, path)
  claim room.members == with_present(old room.members, wiper.id)
  claim identical(room, Room {
    ..old room,
    members: room.members,
    latest: room.latest,
    sure_since: room.sure_since,
    turn_began: now,
  })

  claim (old room.latest, room.latest, wiper.seat) is (some(was), some(game), some(seat))
    and game.follows_wipe(was, seat, path)
  claim room.is_in_round()
  claim keeps_waits(old room.sure_since, room.sure_since, now)
  claim if old room.latest is some(was)
      and screen.wipe_news(wiper.name, path, was.wall.reach(path)) returns news
      and room.show_boards(news) returns shown {
    result == shown
  }

  room.act(wiper.id, :wipe(path), now, seed)
}

// All that an accepted name does to one room.
fn name_in_proof(
  edit room: Room,
  namer: Member,
  name: Text,
  now: MonotonicTime,
  seed: u64,
) -> List<Message> {
  proved require room.members.has(namer) and room.may_name(namer.id, name)
  spec is_right = (old room).would_win(namer.id, name)
  claim room.members.size == old room.members.size and every at, was in old room.members {
    room.members[at]
      == if was.id == namer.id {
        Member { ..was, is_away: false, wins: was.wins + Int(is_right) }
      } else {
        was
      }
  }

  claim (old room.latest, room.latest, namer.seat) is (some(was), some(game), some(seat))
    and if is_right { game.follows_win(was, seat) } else { game.follows_wrong_name(was, seat) }
    and identical(room, Room {
      ..old room,
      members: room.members,
      latest: room.latest,
      turn_began: if was.phase == :turn(seat) { now } else { old room.turn_began },
      round_ended: if room.is_in_round() { old room.round_ended } else { now },
    })

  claim if room.is_in_round() and room.announce(screen.wrong_name_news(namer.name)) returns told {
    result == told
  }

  prove room.members[room.position(namer.id)] == namer
  room.act(namer.id, :name_face(name), now, seed)
}
