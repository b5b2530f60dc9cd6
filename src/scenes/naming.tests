// Naming the face: wrongly, at the same time as a rival, or too late.
import tasks
import server/scenarios
import ../main { with_server }
import ./client { receive, seat, send, skip_unread, start }
import ./drawings { faces, true_face, wrong_face }

test "a wrong name is kept from rivals, and the face is revealed when all are out" with scenarios {
  with_server(() => {
    seat(["ann", "bob"])
    lists = start(["ann", "bob"])
    truth = true_face(lists)
    wrong = [0, 1].map(seat => wrong_face(lists, seat).title)

    expect send("ann", "name {wrong[0]}\n").ends_with("You're out of this round.\n")
    expect receive("bob")
      == "ann named the wrong face, and is out.\nYour turn. You have 8 faces left.\n"
    expect send("ann", "name {truth.title}\n") == "! You aren't in this round.\n"
    expect send("bob", "name {wrong[1]}\n").contains("It was {truth.title}.\n")
  })
}

test "of players who name the face at once, just one wins" with scenarios {
  with_server(() => {
    players: List<Str> = ["ann", "bob", "cy"]
    seat(players)
    truth = true_face(start(players))
    screens = simulate(only: [], () => tasks.map(players, it => send(it, "name {truth.title}\n")))
    expect screens.all(screen => screen.count("and wins!") == 1)
    expect screens.count(screen => screen.contains("! No round is under way.")) == 2
    expect send("ann", "who\n").count("(1 win)") == 1
  })
}

test "a name that arrives just after the next deal is refused" with scenarios {
  with_server(() => {
    seat(["ann", "bob"])
    var lists = start(["ann", "bob"])
    for _ in 0..5 {
      dealt = send("ann", "name {true_face(lists).title}\nstart\n")
      skip_unread(["bob"])
      for face in lists[1] {
        expect send("bob", "name {face.title}\n") == "! No face on your shortlist has that name.\n"
      }

      expect receive("ann") == ""
      screen = send("bob", "look\n")
      expect screen.ends_with("You have 8 faces left.\n")
      lists = [faces(dealt).last_items(8), faces(screen)]
    }
  })
}
