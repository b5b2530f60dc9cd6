// How long a turn lasts, and when it passes on.
import server/scenarios { close, wait }
import ../main { with_server }
import ./client { receive, seat, send, start }
import ./drawings { drawings, faces, wrong_face }

test "a turn lasts two minutes, and missing a second puts a player out" with scenarios {
  with_server(() => {
    seat(["ann", "bob"])
    wait(5m)
    _ = start(["ann", "bob"])
    wait(115s)
    expect receive("bob") == ""
    wait(5s)
    expect receive("bob") == "ann ran out of time.\nYour turn. You have 8 faces left.\n"

    wait(100s)
    _ = send("bob", "wipe a1\n")
    wait(115s)
    expect receive("bob") == ""
    wait(5s)
    expect receive("bob").starts_with("ann ran out of time again, and is out.\nYour turn.")

    wait(245s)
    expect receive("bob").contains("Nobody is left in the round.")
  })
}

test "a leaver's turn passes on, and a newcomer with their name only watches" with scenarios {
  with_server(() => {
    seat(["ann", "bob"])
    _ = start(["ann", "bob"])
    close("ann")
    expect receive("bob") == "ann left.\nYour turn. You have 8 faces left.\n"

    screen = send("ann", "join ann\nlook\n")
    expect drawings(screen).map(it => it.title) == ["THE WALL", "THE WALL"]
    expect screen.ends_with("You'll be dealt into the next round.\n")

    close("bob")
    expect receive("ann").ends_with("Type start for another round.\n")
    expect faces(send("ann", "start\n")).size == 8
  })
}

test "when a player drops out, the clock starts again only if the turn was theirs" with scenarios {
  (dropper, wiper, left) = each(("ann", "bob", 115s), ("bob", "ann", 15s))
  is_by_leaving = each(true, false)
  with_server(() => {
    players: List<Str> = ["ann", "bob", "cy"]
    seat(players)
    lists = start(players)
    wrong = wrong_face(lists, if dropper == "ann" { 0 } else { 1 }).title

    wait(100s)
    _ = send(dropper, if is_by_leaving { "quit\n" } else { "name {wrong}\n" })
    wait(left)
    expect not receive("cy").contains("ran out of time")
    wait(6s)
    expect receive("cy").starts_with("{wiper} ran out of time.\n")
  })
}
