// What a wipe shows, smears and crosses off, and how the review tells it.
import server/scenarios { close }
import ../main { with_server }
import ./client { receive, seat, send, skip_unread, start }
import ./drawings { drawings, faces, first_difference, spot_name, true_face, wall_on }

fn review_line(player: Str, before: Int, after: Int) -> Text {
  bar = "o".repeat(after).pad_end(before, 'x').pad_end(8, '.')
  amount = if before == after { "no help" } else { "{before - after} crossed off" }
  "     {player}  {bar}  {amount}, {after} left\n"
}

test "on screen, wipes show the true tiles and cross off just the faces that differ"
    with scenarios {
  with_server(() => {
    players: List<Str> = ["ann", "bob"]
    seat(players)
    var lists = start(players), shown = List<Int>(), helped = List<Text>()
    truth = true_face(lists)

    // Each wipes one tile where their own faces differ, until one of them is sure.
    while lists.all(list => list.size > 1) {
      wiper = shown.size % 2
      spot = first_difference(lists[wiper])
      shown.push(spot)

      var entry = "{shown.size}. {players[wiper]} uncovered {spot_name(spot)}.\n"
      own_screen = send(players[wiper], "wipe {spot_name(spot)}\n")
      for at, player in players {
        screen = if at == wiper { own_screen } else { receive(player) }
        expect screen.contains("{players[wiper]} uncovered {spot_name(spot)}.\n")
        for face in lists[at] {
          is_crossed_off = screen.contains("{face.title} by {spot_name(spot)}")
          expect is_crossed_off == (face.tile(spot) != truth.tile(spot))
        }

        before = lists[at].size
        lists[at].retain(face => face.tile(spot) == truth.tile(spot))
        entry.add(review_line(player, before, lists[at].size))
        expect faces(screen) == lists[at]
        wall = drawings(screen)[lists[at].size]
        for i in 0..70 { expect (wall.tile(i) == truth.tile(i)) == shown.has(i) }
      }

      helped.push(entry)
    }

    winner = players[if lists[0].size == 1 { 0 } else { 1 }]
    expect send(winner, "look\n").ends_with("Only {truth.title} is left!\n")
    screen = send(winner, "name {truth.title}\n")
    expect faces(screen) == [truth]
    expect screen.contains("{winner} named {truth.title}, and wins!")
    expect screen.contains("{winner} (1 win)")

    review = send(winner, "review\n")
    expect screen.starts_with(review)
    expect review.count(" uncovered ") == shown.size
    for expected in helped { expect review.contains(expected) }
    expect send("ann", "start\n").contains("Round 2. The order is bob, ann.")
  })
}

test "a refused move is private, and a long wipe clogs" with scenarios {
  with_server(() => {
    seat(["ann", "bob"])
    expect send("ann", "wipe a1\n") == "! No round is under way. Type start to deal one.\n"
    _ = start(["ann", "bob"])
    expect send("bob", "wipe a1\n") == "! It isn't your turn to wipe.\n"
    expect send("bob", "name nobody\n") == "! No face on your shortlist has that name.\n"
    expect send("bob", "review\n") == "! There's a review once a round is over.\n"
    expect receive("ann") == ""
    expect send("ann", "wipe a1 b1 c1 d1 e1 f1\n").contains(" and smeared ")
    skip_unread(["bob"])
    expect send("bob", "wipe a1\n")
      == "! The sponge has to uncover a tile that hasn't been shown yet.\n"
    expect receive("ann") == ""
    expect send("cy", "join cy\nname ada\n").ends_with("! You aren't in this round.\n")
  })
}

test "the wall, the news and the review agree on what each long wipe uncovered and smeared"
    with scenarios {
  with_server(() => {
    players: List<Str> = ["ann", "bob"]
    seat(players)
    truth = true_face(start(players))
    var wall = wall_on(send("ann", "look\n")), strokes = List<Text>()
    for row in 0..10 {
      (wiper, rival) = (players[row % 2], players[1 - row % 2])
      path = List.filled_by(6, at => row * 7 + at)
      reach = path.count(spot => path.filter(it => it <= spot).sum(it => wall.depth(it)) <= 4)
      names = path.map(spot_name)
      stroke =
        "{wiper} uncovered {names[..reach].join(" ")} and smeared {names[reach..].join(" ")}.\n"
      strokes.push("{row + 1}. {stroke}")

      screen = send(wiper, "wipe {names.join(" ")}\n")
      expect screen.contains(stroke) and receive(rival).contains(stroke)
      before = replace(edit wall, wall_on(screen))
      for spot in 0..70 {
        if path[..reach].has(spot) {
          expect wall.tile(spot) == truth.tile(spot)
        } else {
          expect wall.depth(spot) == before.depth(spot) + Int(path.has(spot))
        }
      }
    }

    review = send("ann", "name {truth.title}\n")
    for stroke in strokes { expect review.contains(stroke) }
  })
}

test "after a round, the asker alone is shown anyone's shortlist, even a leaver's" with scenarios {
  with_server(() => {
    too_soon = "! There's a review once a round is over.\n"
    seat(["ann", "bob", "cy"])
    expect send("ann", "review ann\n") == too_soon
    lists = start(["ann", "bob", "cy"])
    truth = true_face(lists)
    for name in ["ann", "bob", "zed"] { expect send("ann", "review {name}\n") == too_soon }

    spot = first_difference(lists[1])
    _ = send("ann", "wipe {spot_name(spot)}\n")
    close("bob")
    seat(["di"])
    _ = send("ann", "name {truth.title}\n")
    seat(["bob"])
    skip_unread(["ann", "di"])

    screen = send("di", "review BOB\n")
    expect faces(screen) == lists[1] and screen.lines().all(line => line.char_count() <= 80)
    expect screen.contains("bob held these faces. The true one was {truth.title}.\n")
    for face in lists[1] {
      is_crossed_off = screen.contains("{face.title} by {spot_name(spot)}")
      expect is_crossed_off == (face.tile(spot) != truth.tile(spot))
    }

    expect receive("ann") == ""
    expect send("ann", "review di\n") == "! Nobody of that name was dealt into the round.\n"
    expect send("ann", "start\nreview bob\n").ends_with(too_soon)
  })
}
