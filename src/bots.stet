// A room's computer players. A bot is a member like any other, but it's sent no messages.
part of room

// `id` is for the bot, and `asker` is the person who wants one.
pub fn Room.seat_bot(edit self, asker: ClientId, id: ClientId, skill: Skill) -> List<Message> {
  require @members.all(member => member.id != id)
  claim identical(@latest, old @latest)
  claim if old @members.size < 6 {
    @members.last() is some(bot)
      and @members == old @members + [Member { id, name: bot.name, skill, seat: none, wins: 0 }]
  } else {
    identical(self, old self) and result is [only] and only.to == asker
  }

  if @members.size >= max_players { return refuse(asker, "This room is full.") }

  name = @free_bot_name()
  @members.push(Member { id, name, skill })
  @tell_all("{name} joined.\n")
}

fn Room.free_bot_name(self) -> Name {
  for number in 1..=max_players {
    name = Name.of("bot{number}") else panic("a bot's name is valid")
    if @members.all(member => member.name != name) { return name }
  }

  panic("there are more names than members")
}

pub fn Room.dismiss(edit self, asker: ClientId, name: Name, now: MonotonicTime) -> List<Message> {
  claim identical(@latest, old @latest)
  claim if not (old self).is_in_round() and (old @members).any(it => it.is_bot_called(name)) {
    @members == (old @members).filter(member => member.name != name)
  } else {
    identical(self, old self) and result is [only] and only.to == asker
  }

  if @is_in_round() {
    return refuse(asker, "A bot can't be dismissed during a round.")
  }

  bot = @members.first_where(member => member.is_bot_called(name))
    else return refuse(asker, "No bot in this room has that name.")
  @leave(bot.id, now)
}

fn Member.is_bot_called(self, name: Name) -> Bool { @skill is not none and @name == name }
