// What a round keeps of each wipe, and what the board, the review and the score work out from that.
part of round

// How many of a player's faces remained, on either side of a wipe.
pub data Help { before: Size, after: Size }

// `help` has an item for each seat, which is none if that player was already out.
pub data Wipe { seat: Seat, path: Path, reach: Size, help: List<Help?> }

fn measure_help(player: Player, before: Wall, after: Wall) -> Help? {
  if player.standing is not :playing { return none }
  Help { before: count_remaining(player, before), after: count_remaining(player, after) }
}

pub data Ending { truth: Face, players: List<Player>, wipes: List<Wipe> }

pub fn Round.ending(self) -> Ending? {
  claim (result is none) == (@phase is :turn(_))
  claim if result is some(ending) {
    ending.truth == @truth and ending.players == @players and ending.wipes == @wipes
  }

  if @is_over() { Ending { truth: @truth, players: @players, wipes: @wipes } } else { none }
}

// The tile that crossed this face off, if one has.
pub fn Round.crossed_off_by(self, face: Face) -> Spot? {
  claim (result is none) == agrees(@wall, face.portrait)

  crossing_tile(@wipes, face, @truth)
}

// Later wipes may have contradicted the face too, but by then it had already gone.
pub fn crossing_tile(wipes: [Wipe], face: Face, truth: Face) -> Spot? {
  claim (result is none) == wipes.all(wipe => not contradicts(wipe, face, truth))
  claim if result is some(spot) {
    face.portrait[spot] != truth.portrait[spot] and any at, wipe in wipes {
      wipe.path.spots.first_items(wipe.reach).has(spot)
        and wipe.path.spots.first_items(wipe.reach).all(other => {
          other >= spot or face.portrait[other] == truth.portrait[other]
        })
        and wipes[..at].all(earlier => not contradicts(earlier, face, truth))
    }
  }

  for wipe in wipes {
    uncovered = wipe.path.spots[..wipe.reach]
    differing = uncovered.filter(spot => face.portrait[spot] != truth.portrait[spot])
    if differing.min() is some(spot) { return spot }
  }

  none
}

// What one player has done, in one round or in several. The last two are faces crossed off.
pub data Tally { rounds: Int = 0, wipes: Int = 0, for_themselves: Int = 0, for_rivals: Int = 0 }

pub fn Tally.plus(self, other: Tally) -> Tally {
  Tally {
    rounds: @rounds + other.rounds,
    wipes: @wipes + other.wipes,
    for_themselves: @for_themselves + other.for_themselves,
    for_rivals: @for_rivals + other.for_rivals,
  }
}

// What this round adds to the score of the player in `seat`, as far as `viewer` may know. Until
// it's over, the faces that a wipe crossed off would tell them how many a rival has left.
pub fn Round.tally(self, seat: Seat, viewer: Seat?) -> Tally {
  claim result.rounds == 1 and result.wipes == @wipes.count(wipe => wipe.seat == seat)
  claim result.for_themselves
    == @wipes.sum(wipe => if @credits(wipe, seat, viewer) { wipe.own_faces() } else { 0 })
  claim result.for_rivals
    == @wipes.sum(wipe => if @credits(wipe, seat, viewer) { wipe.rivals_faces() } else { 0 })

  add_up(@wipes, seat, wipe => @is_over() or (viewer == seat and wipe.had_no_rival()))
}

// The same for a finished round, which has no secrets.
pub fn Ending.tally(self, seat: Seat) -> Tally { add_up(@wipes, seat, _ => true) }

// Counts all of this seat's wipes, and the faces of those that are known.
fn add_up(wipes: [Wipe], seat: Seat, is_known: fn(Wipe) -> Bool) -> Tally {
  made = wipes.filter(wipe => wipe.seat == seat)
  known = made.filter(wipe => is_known(wipe))
  Tally {
    rounds: 1,
    wipes: made.size,
    for_themselves: known.sum(wipe => wipe.for_themselves()),
    for_rivals: known.sum(wipe => wipe.for_rivals()),
  }
}

// How many faces this wipe crossed off for the player who made it.
fn Wipe.for_themselves(self) -> Int {
  claim result == @own_faces()

  count_crossed_off(@help[@seat])
}

fn Wipe.for_rivals(self) -> Int {
  claim result == @rivals_faces()

  @help.sum(help => count_crossed_off(help)) - @for_themselves()
}

fn count_crossed_off(help: Help?) -> Int {
  if help is some(it) { it.before - it.after } else { 0 }
}

fn Wipe.had_no_rival(self) -> Bool {
  claim result == @was_alone()

  for seat, help in @help {
    if seat != @seat and help is not none { return false }
  }

  true
}
