// What a player can type. Case doesn't matter.
import ./grid { Spot }
import ./strategy { Skill }
import ./wall { Path, max_path_size, sponge_size }

const default_room = "main"

// The name of a player or a room. Others see it, so it can't hold anything that a terminal acts on.
pub type Name = Text where 1 <= it.size <= 12 and it.bytes.all(b => b is 'a'..='z' | '0'..='9')

// A command for the room that the player is in.
pub type Action =
  | who
  | score
  | start
  | back
  | look
  | review
  | review_player(Name)
  | wipe(Path)
  | name_face(Text)

pub type Command =
  | join(player: Name, room: Name)
  | seat_bot(Skill)
  | dismiss(Name)
  | act(Action)
  | help
  | quit
  | blank

// A line that isn't a command. The hint never repeats what was typed.
pub data Misread { hint: Text }

pub const help = """

  A portrait is hidden under the grout. It's one of the faces on your shortlist.
  Your rivals have other lists. The first to name it wins.

  Find the tiles where your faces differ, and wipe those. Everyone sees what you
  uncover, and any face that doesn't match is crossed off.

  A tile such as ▒2▒ is under two layers of grout. The sponge holds {sponge_size} layers.
  It clogs at the first tile that doesn't fit, and smears a layer onto that tile
  and the rest of its path, in your rivals' way. Clean tiles are free to cross.

  A bot sees only what you would in its seat. It wipes 3 seconds into its turn:
  one tile if it's easy, or its best path if it's sharp. It never guesses, and
  names its last face after 20 seconds if easy, or 5 if sharp. In a full room,
  the newest bot gives up its seat to a person.

    join NAME [ROOM]  take a seat, in the room "main" unless you give another
    bot easy          seat a computer player, or a better one with bot sharp
    dismiss NAME      make a bot leave, between rounds
    start             deal a round to everyone in your room who isn't away
    back              be dealt in again. If your turn runs out, you're away
    wipe C4 C5 D5     on your turn, drag the sponge over 1 to {max_path_size} tiles in a chain
    name FACE         on anyone's turn, name the face. If you're wrong, you're out
    look              show your shortlist and the wall again
    review            show how much each wipe of the last round helped each player
    review NAME       show the faces that NAME held, and what crossed each one off
    who               list the players in your room, and their wins
    score             show everyone's wins and wipes, and the faces that those
                      crossed off. In a race, faces are added as each round ends
    help              show this
    quit              leave


  """

pub fn parse(line: [u8]) -> Command fails Misread {
  text = line.utf8_lossy().lower_ascii()
  words = text.words().list()
  match words {
    [] => :blank
    ["join", player] => :join(parse_name(player), parse_name(default_room))
    ["join", player, room] => :join(parse_name(player), parse_name(room))
    ["join", ..] => fail Misread { hint: "Type join NAME, or join NAME ROOM." }
    ["bot", word] if Skill.from_name(word) is some(skill) => :seat_bot(skill)
    ["bot", ..] => fail Misread { hint: "Type bot easy, or bot sharp." }
    ["dismiss", bot] => :dismiss(parse_name(bot))
    ["dismiss", ..] => fail Misread { hint: "Type dismiss, and then the name of a bot." }
    ["start"] => :act(:start)
    ["back"] => :act(:back)
    ["wipe", ..] => :act(:wipe(parse_path(words[1..])))
    ["name", face] => :act(:name_face(face))
    ["name", ..] => fail Misread { hint: "Type name, and then the name above one of your faces." }
    ["look"] => :act(:look)
    ["review"] => :act(:review)
    ["review", player] => :act(:review_player(parse_name(player)))
    ["review", ..] => fail Misread { hint: "Type review, or review NAME." }
    ["who"] => :act(:who)
    ["score"] => :act(:score)
    ["help"] => :help
    ["quit"] => :quit
    else => fail Misread { hint: "That isn't a command. Type help for the list." }
  }
}

fn parse_path(words: [Str]) -> Path fails Misread {
  spots = words.map(word => parse_spot(word))
  Path(spots) catch e {
    fail Misread {
      hint: match e {
        :wrong_length => "A wipe covers 1 to {max_path_size} tiles, as in wipe C4 C5 D5."
        :has_gap => "Each tile has to share a side with the one before it."
        :crosses_itself => "A wipe can't go over a tile twice."
      },
    }
  }
}

fn parse_spot(word: Str) -> Spot fails Misread {
  grid.parse_spot(word) else fail Misread { hint: "The tiles run from A1 to G10." }
}

fn parse_name(word: Str) -> Name fails Misread {
  Name.of(word) else fail Misread { hint: "A name is 1 to 12 letters or digits." }
}
