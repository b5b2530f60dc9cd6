// Taking a seat in a room, and the roll call.
import tasks
import server/scenarios { close, write_bytes }
import ../command
import ../main { with_server }
import ./client { receive, seat, send, skip_unread, start }
import ./drawings { drawings, faces, true_face, wall_on }

test "players in a room see each other come and go, and other rooms don't" with scenarios {
  with_server(() => {
    expect receive("ann").starts_with("FACES UNDER THE GROUT\n")
    expect send("ann", "who\n") == "! Take a seat first, with join NAME.\n"
    seat(["ann"])
    expect send("cy", "join cy attic\r\n").contains("In room attic: cy")
    expect send("bob", "join Ann\n").ends_with("! Someone in that room has that name.\n")
    expect send("bob", "join bob\n").contains("In room main: ann, bob")
    expect receive("ann") == "bob joined.\n"
    expect send("bob", "join bea\n") == "! You already have a seat.\n"

    close("bob")
    expect receive("ann") == "bob left.\n"
    expect receive("cy") == ""
    expect send("bob", "join bob\n").contains("Welcome, bob.")
  })
}

test "of eight who join at once, six get a seat" with scenarios {
  with_server(() => {
    replies = simulate(only: [], () => tasks.map_index(8, i => send("p{i}", "join p{i}\n")))
    expect replies.count(reply => reply.contains("Welcome")) == 6
    expect replies.count(reply => reply.contains("That room is full")) == 2
  })
}

test "a welcome, the roll call and the opening wrap between players" with scenarios {
  with_server(() => {
    players = ["a", "b", "c", "d", "e"].map(letter => letter.repeat(12))
    seat(players.map(player => player[..]))
    expect send("flo", "join ffffffffffff\n").contains("""
      Welcome, ffffffffffff. In room main: aaaaaaaaaaaa, bbbbbbbbbbbb, cccccccccccc,
      dddddddddddd, eeeeeeeeeeee, ffffffffffff.
      Type start
      """)
    expect send("flo", "who\n") == """
      In room main: aaaaaaaaaaaa, bbbbbbbbbbbb, cccccccccccc, dddddddddddd,
      eeeeeeeeeeee, ffffffffffff.

      """
    expect send("flo", "start\n").contains("""
      Round 1. The order is aaaaaaaaaaaa, bbbbbbbbbbbb, cccccccccccc, dddddddddddd,
      eeeeeeeeeeee, ffffffffffff. A turn lasts 120s.
      Wipe where
      """)
  })
}

test "before joining, someone can only read the rules, join or quit" with scenarios {
  with_server(() => {
    skip_unread(["ann"])
    expect send("ann", "help\n") == command.help
    expect send("ann", "\n") == ""
    for line in ["back\n", "look\n"] {
      expect send("ann", line) == "! Take a seat first, with join NAME.\n"
    }

    for line in ["join\n", "join a b c\n"] {
      expect send("ann", line) == "! Type join NAME, or join NAME ROOM.\n"
    }

    expect send("ann", "join ann-b\n") == "! A name is 1 to 12 letters or digits.\n"
    reply = write_bytes("ann", "quit\n", 1s)
    expect reply.is_closed() and reply.bytes().utf8_lossy() == "Bye.\n"
  })
}

test "there's nothing to look at before the first round" with scenarios {
  with_server(() => {
    seat(["ann"])
    expect send("ann", "look\n") == "Type start when everyone is here.\n"
  })
}

test "someone who joins after a round sees how it ended, and can review it" with scenarios {
  with_server(() => {
    seat(["ann", "bob"])
    lists = start(["ann", "bob"])
    truth = true_face(lists)
    _ = send("ann", "name {truth.title}\n")

    skip_unread(["cy"])
    (greeting, some(screen)) = send("cy", "join cy\n").cut('\n') else panic("a line was sent")
    expect greeting == "Welcome, cy. In room main: ann (1 win), bob, cy."
    expect faces(screen) == [truth] and drawings(screen)[1..] == [wall_on(screen)]
    expect screen.ends_with("\nType start for another round.\n")
    expect send("cy", "look\n") == screen
    expect send("cy", "review\n") == "\nREVIEW\nNobody wiped.\n"
    expect faces(send("cy", "review bob\n")) == lists[1]
  })
}
