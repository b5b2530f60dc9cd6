// Only for proofs. Shows that what a room tells someone during a round doesn't depend on the hidden
// tiles or on a rival's shortlist. Each proof takes two rooms that may differ in those, and does
// the same in both. The viewer is sent the same text, and the rooms still look alike, so the next
// proof applies in turn. A new public method of Room that returns messages needs a proof here.
part of room

// Two rooms that `viewer`, a person or a bot, must not be able to tell apart.
spec fn look_alike(a: Room, b: Room, viewer: ClientId) -> Bool {
  identical(a, Room { ..b, latest: a.latest, sure_since: a.sure_since })
    and a.latest is some(game)
    and b.latest is some(twin)
    and game.looks_like(twin, none)
    and every member in a.members {
      if member.id == viewer {
        game.looks_like(twin, member.seat)
          and if member.seat is some(seat) { a.sure_since[seat] == b.sure_since[seat] }
      }
    }
}

// The end of a round reveals the true face, but it has to come at the same time in both rooms.
spec fn still_alike(
  a: Room,
  b: Room,
  sent_a: [Message],
  sent_b: [Message],
  viewer: ClientId,
) -> Bool {
  look_alike(a, b, viewer) and if a.is_in_round() { read_alike(sent_a, sent_b, viewer) }
}

spec fn read_alike(a: [Message], b: [Message], viewer: ClientId) -> Bool {
  a.size == b.size and every at, message in a {
    message.to == b[at].to and if message.to == viewer { message.text == b[at].text }
  }
}

pub fn joining_keeps_secrets(
  edit a: Room,
  edit b: Room,
  viewer: ClientId,
  id: ClientId,
  name: Name,
  now: MonotonicTime,
) -> ProofOnly<Bool> fails nothing {
  proved require look_alike(a, b, viewer) and a.is_in_round()
  claim result

  // A join that isn't refused makes way if it has to, and then welcomes the newcomer.
  (ready_a, news_a) = a.after_making_way(now)
  (ready_b, news_b) = b.after_making_way(now)

  // The search runs out unless it's told to split on whether a bot leaves.
  prove look_alike(ready_a, ready_b, viewer) by {
    cases a.members.size == 6 and a.newest_bot() is not none
  }

  prove if ready_a.is_in_round() { read_alike(news_a, news_b, viewer) } by {
    news_matches(ready_a, ready_b, viewer)
  }

  (sent_a, refusal_a) = join_in_proof(edit a, id, name, now)
  (sent_b, refusal_b) = join_in_proof(edit b, id, name, now)
  prove refusal_a == refusal_b
  if refusal_a is none {
    prove identical(a, Room { ..ready_a, members: a.members })
      and identical(b, Room { ..ready_b, members: a.members })
    prove look_alike(a, b, viewer)
    (told_a, told_b) = (ready_a.tell_all("{name} joined.\n"), ready_b.tell_all("{name} joined.\n"))
    welcome_a = screen.welcome(name, a.name, a.labels(), a.latest)
    welcome_b = screen.welcome(name, b.name, b.labels(), b.latest)
    prove told_a == told_b
    prove if a.is_in_round() and id == viewer { welcome_a == welcome_b } by {
      welcomes_match(a, b, viewer, name)
    }

    prove sent_a == news_a + told_a + [Message { to: id, text: welcome_a }]
    prove sent_b == news_b + told_b + [Message { to: id, text: welcome_b }]
    prove if a.is_in_round() { read_alike(sent_a, sent_b, viewer) }
  }

  proof_only(refusal_a == refusal_b and still_alike(a, b, sent_a, sent_b, viewer))
}

pub fn leaving_keeps_secrets(
  edit a: Room,
  edit b: Room,
  viewer: ClientId,
  id: ClientId,
  now: MonotonicTime,
) -> ProofOnly<Bool> fails nothing {
  proved require look_alike(a, b, viewer) and a.is_in_round()
  claim result

  (sent_a, sent_b) = (a.leave(id, now), b.leave(id, now))
  prove look_alike(a, b, viewer)
  prove if a.is_in_round() { read_alike(sent_a, sent_b, viewer) } by { news_matches(a, b, viewer) }
  proof_only(still_alike(a, b, sent_a, sent_b, viewer))
}

pub fn seating_keeps_secrets(
  edit a: Room,
  edit b: Room,
  viewer: ClientId,
  asker: ClientId,
  id: ClientId,
  skill: Skill,
) -> ProofOnly<Bool> fails nothing {
  proved require look_alike(a, b, viewer) and a.is_in_round()
  claim result

  (sent_a, sent_b) = (a.seat_bot(asker, id, skill), b.seat_bot(asker, id, skill))
  proof_only(still_alike(a, b, sent_a, sent_b, viewer))
}

pub fn dismissing_keeps_secrets(
  edit a: Room,
  edit b: Room,
  viewer: ClientId,
  asker: ClientId,
  name: Name,
  now: MonotonicTime,
) -> ProofOnly<Bool> fails nothing {
  proved require look_alike(a, b, viewer) and a.is_in_round()
  claim result

  (sent_a, sent_b) = (a.dismiss(asker, name, now), b.dismiss(asker, name, now))
  proof_only(still_alike(a, b, sent_a, sent_b, viewer))
}

// Take two rooms that look alike from a bot's seat. Whenever it moves in one, it makes that move in
// the other, unless another bot moves first. Its moves go through Room.act, so the proofs below
// cover what they tell everyone else.
pub fn bots_dont_cheat(a: Room, b: Room, bot: ClientId, now: MonotonicTime) -> ProofOnly<Bool>
    fails nothing {
  proved require look_alike(a, b, bot) and a.is_in_round()
  claim result

  (plan_a, plan_b) = (a.next_plan(), b.next_plan())

  // The bot has the same plans in both rooms, though another bot's may come first.
  prove every member in a.members, plan: Plan {
    if member.id == bot { a.has_plan(member, plan) == b.has_plan(member, plan) }
  }

  prove if plan_a is some(x) and x.bot == bot {
    plan_b is some(y) and y.due <= x.due and (y.bot != bot or y == x)
  }

  (move_a, move_b) = (a.due_move(now), b.due_move(now))
  proof_only(
    if move_a is some(x) and x.bot == bot { move_b is some(y) and (y.bot != bot or y == x) }
  )
}

pub fn clock_keeps_secrets(
  edit a: Room,
  edit b: Room,
  viewer: ClientId,
  now: MonotonicTime,
) -> ProofOnly<Bool> fails nothing {
  proved require look_alike(a, b, viewer) and a.is_in_round()
  claim result

  (sent_a, sent_b) = (a.end_overdue_turn(now), b.end_overdue_turn(now))
  prove look_alike(a, b, viewer)
  prove if a.is_in_round() { read_alike(sent_a, sent_b, viewer) } by { news_matches(a, b, viewer) }
  proof_only(still_alike(a, b, sent_a, sent_b, viewer))
}

// Every command but a wipe or a name, including any that's added later.
pub fn commands_keep_secrets(
  edit a: Room,
  edit b: Room,
  viewer: ClientId,
  id: ClientId,
  action: Action,
  now: MonotonicTime,
  seed: u64,
) -> ProofOnly<Bool> fails nothing {
  proved require look_alike(a, b, viewer) and a.is_in_round()
  proved require action is not (:wipe(_) | :name_face(_))
  claim result

  (sent_a, sent_b) = (a.act(id, action, now, seed), b.act(id, action, now, seed))

  // Only `back` changes the room, and it leaves the round alone.
  prove if action is not :back { identical(a, old a) and identical(b, old b) }
  proof screens_match(a, b, viewer)
  prove if action is :score { read_alike(sent_a, sent_b, viewer) } by { scores_match(a, b, viewer) }

  // The rest show nothing of the round but the viewer's own screen.
  prove if action is not :score { read_alike(sent_a, sent_b, viewer) }
  proof_only(still_alike(a, b, sent_a, sent_b, viewer))
}

// Any wipe that the next proof leaves out is refused in both rooms, and for the same reason.
pub fn refused_wipes_keep_secrets(
  edit a: Room,
  edit b: Room,
  viewer: ClientId,
  wiper: Member,
  path: Path,
  now: MonotonicTime,
  seed: u64,
) -> ProofOnly<Bool> fails nothing {
  proved require look_alike(a, b, viewer) and a.is_in_round()
  proved require a.members.has(wiper) and not a.may_wipe(wiper, path)
  claim result

  sent_a = a.act(wiper.id, :wipe(path), now, seed)
  sent_b = b.act(wiper.id, :wipe(path), now, seed)
  prove identical(a, old a) and identical(b, old b)
  proof_only(still_alike(a, b, sent_a, sent_b, viewer))
}

// A wipe tells the tiles that it uncovers, and nothing of those that it smears. So `b` may have any
// true face that agrees with what `a` shows.
pub fn wiping_keeps_secrets(
  edit a: Room,
  edit b: Room,
  viewer: ClientId,
  wiper: Member,
  path: Path,
  now: MonotonicTime,
  seed: u64,
) -> ProofOnly<Bool> fails nothing {
  proved require look_alike(a, b, viewer) and a.is_in_round()
  proved require a.members.has(wiper) and a.may_wipe(wiper, path)
  claim result

  news = screen.wipe_news(wiper.name, path, a.game().wall.reach(path))
  sent_a = wipe_in_proof(edit a, wiper, path, now, seed)
  sent_b = wipe_in_proof(edit b, wiper, path, now, seed)
  proof {
    if is_same_reveal(a, b)
        and (old a.latest, old b.latest, a.latest, b.latest, wiper.seat)
          is (some(was_a), some(was_b), some(game), some(twin), some(seat)) {
      round.wipes_match(was_a, was_b, game, twin, seat, path)
    }
  }

  // The viewer has the same faces left in both rooms, so they become sure in both or in neither.
  prove if is_same_reveal(a, b) and a.latest is some(game) and b.latest is some(twin) {
    every member in a.members {
      if member.id == viewer and member.seat is some(seat) {
        game.looks_like(twin, seat) and game.has_only_truth(seat) == twin.has_only_truth(seat)
      }
    }
  }

  (shown_a, shown_b) = (a.show_boards(news), b.show_boards(news))
  prove if is_same_reveal(a, b) { read_alike(shown_a, shown_b, viewer) } by {
    news_matches(a, b, viewer)
  }

  proof_only(if is_same_reveal(a, b) { still_alike(a, b, sent_a, sent_b, viewer) })
}

spec fn is_same_reveal(a: Room, b: Room) -> Bool {
  a.latest is some(game) and b.latest is some(twin) and twin.could_show(game.wall)
}

// The viewer doesn't learn from a refusal of their own whose list has that name.
pub fn refused_names_keep_secrets(
  edit a: Room,
  edit b: Room,
  viewer: ClientId,
  id: ClientId,
  name_a: Text,
  name_b: Text,
  now: MonotonicTime,
  seed: u64,
) -> ProofOnly<Bool> fails nothing {
  proved require look_alike(a, b, viewer) and a.is_in_round()
  proved require not a.may_name(id, name_a)
  proved require if id == viewer { name_a == name_b } else { not b.may_name(id, name_b) }
  claim result

  prove not b.may_name(id, name_b)
  sent_a = a.act(id, :name_face(name_a), now, seed)
  sent_b = b.act(id, :name_face(name_b), now, seed)
  prove identical(a, old a) and identical(b, old b)
  proof_only(still_alike(a, b, sent_a, sent_b, viewer))
}

// The viewer learns whether any other guess was right, but not which face a rival named.
pub fn naming_keeps_secrets(
  edit a: Room,
  edit b: Room,
  viewer: ClientId,
  id: ClientId,
  name_a: Text,
  name_b: Text,
  now: MonotonicTime,
  seed: u64,
) -> ProofOnly<Bool> fails nothing {
  proved require look_alike(a, b, viewer) and a.is_in_round()
  proved require a.may_name(id, name_a)
  proved require if id == viewer { name_a == name_b } else { b.may_name(id, name_b) }
  proved require a.would_win(id, name_a) == b.would_win(id, name_b)
  claim result

  prove b.may_name(id, name_b)
  namer = a.members[a.position(id)]
  spec is_wrong = not a.would_win(id, name_a)
  sent_a = name_in_proof(edit a, namer, name_a, now, seed)
  sent_b = name_in_proof(edit b, namer, name_b, now, seed)
  proof {
    if is_wrong
        and (old a.latest, old b.latest, a.latest, b.latest, namer.seat)
          is (some(was_a), some(was_b), some(game), some(twin), some(seat)) {
      round.wrong_names_match(was_a, was_b, game, twin, seat)
    }
  }

  prove a.members == b.members
  prove if (old a).would_win(id, name_a) { look_alike(a, b, viewer) }

  // The news of a wrong name doesn't say which it was.
  if a.is_in_round() {
    news = screen.wrong_name_news(namer.name)
    (told_a, told_b) = (a.announce(news), b.announce(news))
    prove read_alike(told_a, told_b, viewer) by { news_matches(a, b, viewer) }
  }

  proof_only(still_alike(a, b, sent_a, sent_b, viewer))
}

// Any two deals that give the viewer the same wall and shortlist are announced in the same way. The
// room keeps nothing of a deal outside the round, or the other proofs would take it to be public.
pub fn dealing_keeps_secrets(
  room: Room,
  viewer: ClientId,
  id: ClientId,
  now: MonotonicTime,
  seed_a: u64,
  seed_b: u64,
) -> ProofOnly<Bool> fails nothing {
  proved require not room.is_in_round()
  claim result

  var a = copy room, b = copy room
  (sent_a, sent_b) = (a.act(id, :start, now, seed_a), b.act(id, :start, now, seed_b))
  prove if look_alike(a, b, viewer) { read_alike(sent_a, sent_b, viewer) } by {
    news_matches(a, b, viewer)
  }

  proof_only(
    identical(a, Room { ..b, latest: a.latest })
      and if look_alike(a, b, viewer) { read_alike(sent_a, sent_b, viewer) }
  )
}

// The viewer's own board and prompt are the same in both rooms.
proof fn screens_match(a: Room, b: Room, viewer: ClientId) {
  require look_alike(a, b, viewer), a.is_in_round()
  claim every member in a.members {
    if member.id == viewer
        and screen.board(a.game(), member.seat) returns x
        and screen.board(b.game(), member.seat) returns y {
      x == y
    }
  }

  claim every member in a.members {
    if member.id == viewer
        and screen.prompt(a.game(), member.seat, member.is_away) returns x
        and screen.prompt(b.game(), member.seat, member.is_away) returns y {
      x == y
    }
  }

  round.crossings_match(a.game(), b.game())
}

// So is the score that they're shown.
proof fn scores_match(a: Room, b: Room, viewer: ClientId) {
  require look_alike(a, b, viewer), a.is_in_round()
  claim every member in a.members {
    if member.id == viewer
        and a.score_rows(member.seat) returns x
        and b.score_rows(member.seat) returns y {
      identical(x, y)
    }
  }

  if a.latest is some(game) and b.latest is some(twin) {
    prove every member in a.members, seat: Seat {
      if member.id == viewer
          and game.tally(seat, member.seat) returns x
          and twin.tally(seat, member.seat) returns y {
        x == y
      }
    } by {
      if member.id == viewer { round.tallies_match(game, twin, seat, member.seat) }
    }
  }
}

// So is what they're sent along with any news.
proof fn news_matches(a: Room, b: Room, viewer: ClientId) {
  require look_alike(a, b, viewer), a.is_in_round()
  claim every news: Text {
    if a.announce(news) returns x and b.announce(news) returns y { read_alike(x, y, viewer) }
  }

  claim every news: Text {
    if a.show_boards(news) returns x and b.show_boards(news) returns y { read_alike(x, y, viewer) }
  }

  screens_match(a, b, viewer)
}

// A newcomer is welcomed with what any watcher sees.
proof fn welcomes_match(a: Room, b: Room, viewer: ClientId, name: Name) {
  require look_alike(a, b, viewer), a.is_in_round()
  require any member in a.members { member.id == viewer and member.seat is none }
  claim if screen.welcome(name, a.name, a.labels(), a.latest) returns x
      and screen.welcome(name, b.name, b.labels(), b.latest) returns y {
    x == y
  }

  screens_match(a, b, viewer)
  prove if a.labels() returns x and b.labels() returns y { x == y }
  prove if screen.look(a.latest, none, false) returns x
      and screen.look(b.latest, none, false) returns y {
    x == y
  }
}
