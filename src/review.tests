import ./gallery { Face }
import ./grid { Spot }
import ./wall { Path }

fn help(before: Size, after: Size) -> Help? { Help { before, after } }

test "the review has each wipe's help to each player, and the totals" {
  ending = Ending {
    truth: Face { name: "Opal", portrait: [[' '; grid.tile_width]; grid.tile_count] },
    players: [
      Player { name: "ann", shortlist: [] },
      Player { name: "bob", shortlist: [], standing: :named_wrong("Gus") },
      Player { name: "cyril", shortlist: [] },
    ],
    wipes: [
      Wipe { seat: 0, path: Path([0, 1, 2]), reach: 2, help: [help(8, 4), help(8, 5), help(8, 7)] },
      Wipe { seat: 2, path: Path([9]), reach: 1, help: [help(4, 2), none, help(7, 7)] },
      Wipe { seat: 0, path: Path([69]), reach: 1, help: [help(2, 1), none, help(7, 6)] },
    ],
  }

  expect text(ending) == """

    REVIEW
    1. ann uncovered A1 B1 and smeared C1.
         ann    ooooxxxx  4 crossed off, 4 left
         bob    oooooxxx  3 crossed off, 5 left
         cyril  ooooooox  1 crossed off, 7 left
    2. cyril uncovered C2.
         ann    ooxx....  2 crossed off, 2 left
         bob    was out
         cyril  ooooooo.  no help, 7 left
    3. ann uncovered G10.
         ann    ox......  1 crossed off, 1 left
         bob    was out
         cyril  oooooox.  1 crossed off, 6 left

    Faces crossed off by  for themselves  for rivals
         ann                           5           5
         bob                           0           0
         cyril                         0           2
    bob wrongly named Gus.

    """
}

fn face_marked_at(name: Str, spots: [Spot]) -> Face {
  var portrait: grid.Portrait = [[' '; grid.tile_width]; grid.tile_count]
  for spot in spots { portrait[spot][0] = '#' }
  Face { name, portrait }
}

test "a face went by the first wipe that contradicted it, and never by a smear" {
  truth = face_marked_at("Opal", [])
  faces = [
    face_marked_at("Ada", [0, 30]),
    face_marked_at("Bea", [30, 31]),
    face_marked_at("Cal", [29]),
    face_marked_at("Dov", [0, 29]),
    truth,
  ]

  player = Player { name: "ann", shortlist: faces, standing: :left }
  wipes = [
    Wipe { seat: 0, path: Path([31, 30, 29]), reach: 2, help: [help(5, 3)] },
    Wipe { seat: 0, path: Path([0]), reach: 1, help: [none] },
  ]

  expect shortlist(Ending { truth, players: [player], wipes }, player).ends_with("""
    ann held these faces. The true one was Opal.
    Crossed off: Ada by C5, Bea by C5, Dov by A1.
    Left at the end: Cal, Opal.

    """)
}
