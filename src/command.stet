// What a player can type. Case doesn't matter.

const default_room = "main"

// The name of a player or a room. Others see it, so it can't hold anything that a terminal acts on.
pub type Name = Text where 1 <= it.size <= 12 and it.bytes.all(b => b is 'a'..='z' | '0'..='9')

// A command for the room that the player is in.
pub type Action = who | start | look

pub type Command = join(player: Name, room: Name) | act(Action) | help | quit | blank

// A line that isn't a command. The hint never repeats what was typed.
pub data Misread { hint: Text }

pub const help = """
  join NAME [ROOM]  take a seat, in the room "main" unless you give another
  start             deal a round to everyone in your room
  look              show your shortlist and the wall again
  who               list the players in your room
  help              show this
  quit              leave

  """

pub fn parse(line: [u8]) -> Command fails Misread {
  text = line.utf8_lossy().lower_ascii()
  match text.words().list() {
    [] => :blank
    ["join", player] => :join(parse_name(player), parse_name(default_room))
    ["join", player, room] => :join(parse_name(player), parse_name(room))
    ["join", ..] => fail Misread { hint: "Type join NAME, or join NAME ROOM." }
    ["start"] => :act(:start)
    ["look"] => :act(:look)
    ["who"] => :act(:who)
    ["help"] => :help
    ["quit"] => :quit
    else => fail Misread { hint: "That isn't a command. Type help for the list." }
  }
}

fn parse_name(word: Str) -> Name fails Misread {
  Name.of(word) else fail Misread { hint: "A name is 1 to 12 letters or digits." }
}
