// The line that a room's members stand in for the first wipe, and how a deal seats them from it.
part of room

// Returns the names in the order of their seats. The first wipe is an advantage, so whoever had it
// goes to the back of the line. Whoever is away keeps their place in it, but gets no seat.
fn assign_seats(edit members: List<Member>) -> List<Text> {
  proved require every i in 0..members.size, j in 0..i {
    members[i].seat != 0 or members[j].seat != 0
  }

  claim members.size == old members.size and every at, was in old members {
    member = members[next_place(old members, at)]
    member == Member { ..was, seat: member.seat }
  }

  // The same, from the other side, so that no two members can come to share a name or an id.
  claim every at, member in members {
    any from, was in old members {
      member == Member { ..was, seat: member.seat } and at == next_place(old members, from)
    }
  }

  claim seats_in_order(members) and result.size == members.count(member => not member.is_away)
  claim every member in members {
    if member.seat is some(seat) { seat < result.size and result[seat] == member.name }
  }

  claim every i in 0..members.size, j in 0..i {
    if members[j].seat is some(ahead) and members[i].seat is some(behind) { ahead < behind }
  }

  if members.find_where(member => member.seat == 0) is some(at) { members.push(members.remove(at)) }

  spec line = members
  var names = List<Text>()
  for at in 0..members.size {
    invariant names.size == line[..at].count(member => not member.is_away)
    invariant every i in 0..at {
      if members[i].is_away {
        members[i].seat is none
      } else {
        members[i].seat is some(seat)
          and seat == line[..i].count(ahead => not ahead.is_away)
          and seat < names.size
          and names[seat] == members[i].name
      }
    }

    edit member = members[at]
    member.seat = if member.is_away { none } else { names.size }
    if not member.is_away { names.push(member.name) }
  }

  names
}
