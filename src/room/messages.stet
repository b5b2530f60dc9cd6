// Addresses what screen.stet has put into words. Only people are sent anything.
part of room

pub data Message { to: ClientId, text: Text }

fn tell(id: ClientId, text: Str) -> List<Message> { [Message { to: id, text }] }

fn refuse(id: ClientId, reason: Str) -> List<Message> { tell(id, "! {reason}\n") }

fn Room.tell_all(self, text: Str) -> List<Message> {
  @people().map(member => Message { to: member.id, text })
}

// Tells everyone the news, and what happens next.
fn Room.announce(self, news: Str) -> List<Message> {
  @people().map(member => Message {
    to: member.id,
    text: news + screen.prompt(@game(), member.seat, member.is_away),
  })
}

// The same, below each member's own board.
fn Room.show_boards(self, news: Str) -> List<Message> {
  @people().map(member => Message { to: member.id, text: screen.board(@game(), member.seat) })
    + @announce(news)
}

// Announces the news, or if the round is over, sends it with the review and the outcome.
fn Room.report(self, news: Str) -> List<Message> {
  ending = @game().ending() else return @announce(news)
  outcome = "{news}{screen.outcome(@game())}{screen.roll_call(@name, @labels())}"
  @tell_all(review.text(ending)) + @show_boards(outcome)
}

fn Room.labels(self) -> List<Text> {
  @members.map(member => screen.label(member.name, member.skill, member.is_away, member.wins))
}
