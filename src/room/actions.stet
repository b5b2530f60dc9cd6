// What a member can do in a room. People's commands and bots' moves both come through Room.act.
part of room

// `seed` decides the round, if the action deals one.
pub fn Room.act(
  edit self,
  id: ClientId,
  action: Action,
  now: MonotonicTime,
  seed: u64,
) -> List<Message> {
  // What changes nothing: a question, or a refusal, which doesn't even restart the clock. Nobody
  // else hears of a refusal or a request for the score.
  claim if action is :who | :score | :look | :review | :review_player(_) {
    identical(self, old self)
  }

  claim if action is :score { result is [only] and only.to == id }
  claim if refuse called {
    identical(self, old self) and result is [only] and only.to == id
  }

  // Dealing: anyone can start a round, but nobody can deal away one that's under way. Everyone who
  // isn't away is dealt in, in the order of the line, and no name of the last round comes back.
  spec is_deal = action is :start and not (old self).is_in_round()
  claim if action is :start { @is_in_round() }
  claim if action is :start and not is_deal { identical(self, old self) }
  claim before Round.deal(_, _, _) { is_deal }
  claim if is_deal {
    moves_line_along(old @members, @members) and seats_in_order(@members)
  }

  claim if is_deal {
    @latest is some(game) and deals_in_those_present(@members, game)
  }

  claim if is_deal and old @latest is some(previous) {
    @latest is some(game) and shares_no_name(previous, game)
  }

  // Wiping and naming: a member moves only for their own seat, and as they asked. A win is counted
  // for the first to name the true face, and for nobody else.
  claim before Round.wipe(_, seat, path) { (old self).sits_in(id, seat) and action == :wipe(path) }
  claim before Round.name_face(_, seat, name) {
    (old self).sits_in(id, seat) and action is :name_face(typed) and typed == name
  }

  claim @members.size == old @members.size and every member in old @members {
    has_won = member.id == id
      and action is :name_face(name)
      and member.seat is some(seat)
      and old @latest is some(game)
      and game.would_win(seat, name)
    any after in @members {
      after.id == member.id and after.wins == member.wins + Int(has_won)
    }
  }

  // Being away: no command makes anyone away, and only these bring them back, if not refused.
  claim every was in old @members, member in @members {
    is_back =
      was.id == id and action is :back | :start | :wipe(_) | :name_face(_) and refuse never called
    if member.id == was.id { member.is_away == (was.is_away and not is_back) }
  }

  claim every was in old @members {
    if action is :back and was.id == id { (refuse never called) == was.is_away }
  }

  // The clocks: the grace period and a wait to name the face each run from the move that began
  // them, and only a deal cancels a wait.
  claim notes_ending(old self, self, now)
  claim if action is not :start { keeps_waits(old @sure_since, @sure_since, now) }

  member = @members[@position(id)]
  match action {
    :who => tell(id, screen.roll_call(@name, @labels()))
    :score => tell(id, score.text(@score_rows(member.seat)) + score.caveat(@is_in_round()))
    :look => tell(id, screen.look(@latest, member.seat, member.is_away))
    :review => @review(id, none)
    :review_player(name) => @review(id, name)
    :start if @is_in_round() => refuse(id, "A round is already under way.")
    :start => {
      @note_present(id)
      @deal(now, seed)
    }
    :back if not member.is_away => refuse(id, "You aren't away.")
    :back => {
      @note_present(id)
      @tell_all(screen.back_news(member.name))
    }
    :wipe(path) => @wipe(member, path, now) catch e { refuse(id, screen.explain(e)) }
    :name_face(name) => @name_face(member, name, now) catch e { refuse(id, screen.explain(e)) }
  }
}

fn Room.deal(edit self, now: MonotonicTime, seed: u64) -> List<Message> {
  carry_forward(edit @members, @latest)
  names = assign_seats(edit @members)
  var rng = random.new(seed)
  @latest = Round.deal(edit rng, names, @latest)
  @sure_since = List.filled(names.size, none)
  @rounds_dealt += 1
  @turn_began = now
  @show_boards(screen.opening(@rounds_dealt, names, @turn_time))
}

fn Room.wipe(edit self, member: Member, path: Path, now: MonotonicTime) -> List<Message>
    fails Refusal {
  claim if succeeds
      and old @latest is some(was)
      and screen.wipe_news(member.name, path, was.wall.reach(path)) returns news
      and @show_boards(news) returns shown {
    result == shown
  }

  claim keeps_waits(old @sure_since, @sure_since, now)

  seat = @seat_of(member)
  edit game = @latest else panic("a round is under way")
  news = screen.wipe_news(member.name, path, game.wall.reach(path))
  game.wipe(seat, path)
  note_who_is_sure(edit @sure_since, game, now)
  @turn_began = now
  @note_present(member.id)
  @show_boards(news)
}

fn Room.name_face(edit self, member: Member, name: Str, now: MonotonicTime) -> List<Message>
    fails Refusal {
  seat = @seat_of(member)
  had_turn = @game().phase == :turn(seat)
  @game().name_face(seat, name)
  if had_turn { @turn_began = now }
  @note_if_ended(now)
  @note_present(member.id)
  if @game().phase != :won(seat) { return @report(screen.wrong_name_news(member.name)) }

  @members[@position(member.id)].wins += 1
  @report("")
}

// Reviews the finished round, or just the shortlist that was dealt to `name`.
fn Room.review(self, id: ClientId, name: Name?) -> List<Message> {
  ending = @latest?.ending() else return refuse(id, "There's a review once a round is over.")
  wanted = name else return tell(id, review.text(ending))
  player = ending.players.first_where(each => each.name == wanted)
    else return refuse(id, "Nobody of that name was dealt into the round.")
  tell(id, review.shortlist(ending, player))
}

fn Room.seat_of(self, member: Member) -> Seat fails Refusal {
  if not @is_in_round() { fail Refusal.round_over }
  member.seat else fail Refusal.out_of_round
}

fn Room.note_present(edit self, id: ClientId) {
  claim identical(self, Room { ..old self, members: @members })
  claim @members == with_present(old @members, id)

  @members[@position(id)].is_away = false
}
