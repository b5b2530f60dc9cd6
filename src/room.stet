// The players who sit together, and what each of them is told. A method returns its messages, and
// the hall delivers them.
import ./command { Action, Name }
import ./gallery { max_players }

// Stands for one connection, and is never used again, as a name may be.
pub type ClientId = distinct Int

pub data Message { to: ClientId, text: Text }

pub type JoinRefusal = name_taken | room_full

data Member { id: ClientId, name: Name }

pub type Room { name: Name, members: List<Member> = [] }

pub fn Room.new(name: Name) -> Room { Room { name } }

pub fn Room.is_empty(self) -> Bool { @members.is_empty() }

pub fn Room.join(edit self, id: ClientId, name: Name) -> List<Message> fails JoinRefusal {
  if @members.any(member => member.name == name) { fail JoinRefusal.name_taken }
  if @members.size >= max_players { fail JoinRefusal.room_full }

  news = @tell_all("{name} joined.\n")
  @members.push(Member { id, name })
  news + tell(id, "Welcome, {name}. {@roll_call()}")
}

pub fn Room.leave(edit self, id: ClientId) -> List<Message> {
  member = @members.remove(@position(id))
  @tell_all("{member.name} left.\n")
}

pub fn Room.act(edit self, id: ClientId, action: Action) -> List<Message> {
  match action {
    :who => tell(id, @roll_call())
  }
}

fn Room.roll_call(self) -> Text {
  "In room {@name}: {@members.map(member => member.name).join(", ")}.\n"
}

fn Room.position(self, id: ClientId) -> Int {
  @members.find_where(member => member.id == id) else panic("only a member acts in a room")
}

fn tell(id: ClientId, text: Str) -> List<Message> { [Message { to: id, text }] }

fn Room.tell_all(self, text: Str) -> List<Message> {
  @members.map(member => Message { to: member.id, text })
}
