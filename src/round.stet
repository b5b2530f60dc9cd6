// The rules of one round. The true face and the shortlists are private to this module: the rest of
// the program gets a player's own View, and the Ending once the round is over.
part round/terms, proofs/round_lemmas

import random { Rng }
import ./gallery { Face, Gallery, has_distinct_names, is_fair }
import ./grid { Spot, tile_count }
import ./wall { Path, Wall, agrees, is_wiped }

const max_missed_turns = 2

// A player's position in the order of turns.
pub type Seat = Size

pub type Phase = turn(Seat) | won(Seat) | abandoned

pub type Standing = playing | named_wrong(face: Text) | left | too_slow

pub data Player {
  name: Text,
  shortlist: List<Face>,
  standing: Standing = :playing,
  missed_turns: Int = 0,
}

// How many of a player's faces remained, on either side of a wipe.
pub data Help { before: Size, after: Size }

// `help` has an item for each seat, which is none if that player was already out.
pub data Wipe { seat: Seat, path: Path, reach: Size, help: List<Help?> }

// How many faces this wipe crossed off for the player who made it.
fn Wipe.for_themselves(self) -> Int {
  claim result == @own_faces()

  count_crossed_off(@help[@seat])
}

fn Wipe.for_rivals(self) -> Int {
  claim result == @rivals_faces()

  @help.sum(help => count_crossed_off(help)) - @for_themselves()
}

fn count_crossed_off(help: Help?) -> Int {
  if help is some(it) { it.before - it.after } else { 0 }
}

// What one player has done, in one round or in several. The last two are faces crossed off.
pub data Tally { rounds: Int = 0, wipes: Int = 0, for_themselves: Int = 0, for_rivals: Int = 0 }

pub fn Tally.plus(self, other: Tally) -> Tally {
  Tally {
    rounds: @rounds + other.rounds,
    wipes: @wipes + other.wipes,
    for_themselves: @for_themselves + other.for_themselves,
    for_rivals: @for_rivals + other.for_rivals,
  }
}

pub type Refusal =
  | round_over
  | out_of_round
  | not_your_turn
  | nothing_new
  | not_on_list
  | crossed_off

pub type Round {
  truth: Face,
  players: List<Player>,
  wipes: List<Wipe> = [],
  pub readonly wall: Wall,
  pub readonly phase: Phase = :turn(0),
}
  claim every player in @players { is_fair(player.shortlist, @truth) }
  claim every player in @players { has_distinct_names(player.shortlist) }
  claim agrees(@wall, @truth.portrait)

  // The review calls a tile uncovered exactly if it has been shown.
  claim every wipe in @wipes {
    wipe.seat < @players.size and wipe.reach <= wipe.path.spots.size
  }
  claim every spot in 0..tile_count {
    (@wall.shown[spot] is not none) == @wipes.any(wipe => wipe.path.spots[..wipe.reach].has(spot))
  }

  // The round never waits for a player who is out of it.
  claim if @phase is :turn(seat) { seat < @players.size and @players[seat].standing is :playing }

  // The true face, the players and their shortlists stay as they were dealt.
  claim every method { is_same_deal(old self, self) }

  // Only a wipe changes the wall or what the review tells of it.
  claim every method except [wipe] { identical(@wall, old @wall) and @wipes == old @wipes }

  // A result is final, and a player who is out stays out.
  claim every pub method {
    if old @phase is not :turn(_) { identical(self, old self) }
  }
  claim every pub method {
    every seat, player in old @players {
      if player.standing is not :playing { @players[seat] == player }
    }
  }

  // There's no way to win but by naming the face.
  claim every method except [name_face] { @phase is not :won(_) or @phase == old @phase }

// A name that was meant for the `previous` round may arrive in this one, so they share none.
pub fn Round.deal(edit rng: Rng, names: [Text], previous: Round?) -> Round {
  require 1 <= names.size <= gallery.max_players
  claim result.phase == :turn(0) and result.wall.shown.all(tile => tile is none)
  claim every seat in 0..names.size { not result.has_only_truth(seat) }
  claim result.wipes == [] and result.players.size == names.size
  claim every seat, player in result.players {
    player.name == names[seat] and player.standing is :playing and player.missed_turns == 0
  }

  claim every name: Text {
    if previous is some(last) and last.has_face_called(name) { not result.has_face_called(name) }
  }

  faces = Gallery.invent(edit rng, names.size, previous?.faces() else [])
  players = List.filled_by(names.size, seat => Player {
    name: names[seat],
    shortlist: faces.shortlists[seat],
  })

  Round { truth: faces.truth, players, wall: Wall.plaster(edit rng) }
}

fn Round.faces(self) -> List<Face> { @players.flat_map(player => player.shortlist) }

pub fn Round.is_over(self) -> Bool { @phase is not :turn(_) }

pub fn Round.is_playing(self, seat: Seat) -> Bool { @players[seat].standing is :playing }

pub fn Round.player_name(self, seat: Seat) -> Str { @players[seat].name }

// A player's shortlist, split by what the wall has shown.
pub data View { remaining: List<Face>, crossed_off: List<Face> }

pub fn Round.view(self, seat: Seat) -> View {
  require seat < @players.size
  claim result.remaining == @players[seat].shortlist.filter(face => agrees(@wall, face.portrait))
  claim result.crossed_off
    == @players[seat].shortlist.filter(face => not agrees(@wall, face.portrait))

  // Whatever has been wiped or smeared, the player can still win.
  claim result.remaining.has(@truth) and not result.crossed_off.has(@truth)

  shortlist = @players[seat].shortlist
  View {
    remaining: shortlist.filter(face => not @wall.contradicts(face.portrait)),
    crossed_off: shortlist.filter(face => @wall.contradicts(face.portrait)),
  }
}

// The tile that crossed this face off, if one has.
pub fn Round.crossed_off_by(self, face: Face) -> Spot? {
  claim (result is none) == agrees(@wall, face.portrait)

  crossing_tile(@wipes, face, @truth)
}

// Later wipes may have contradicted the face too, but by then it had already gone.
pub fn crossing_tile(wipes: [Wipe], face: Face, truth: Face) -> Spot? {
  claim (result is none) == wipes.all(wipe => not contradicts(wipe, face, truth))
  claim if result is some(spot) {
    face.portrait[spot] != truth.portrait[spot] and any at, wipe in wipes {
      wipe.path.spots.first_items(wipe.reach).has(spot)
        and wipe.path.spots.first_items(wipe.reach).all(other => {
          other >= spot or face.portrait[other] == truth.portrait[other]
        })
        and wipes[..at].all(earlier => not contradicts(earlier, face, truth))
    }
  }

  for wipe in wipes {
    uncovered = wipe.path.spots[..wipe.reach]
    differing = uncovered.filter(spot => face.portrait[spot] != truth.portrait[spot])
    if differing.min() is some(spot) { return spot }
  }

  none
}

// Whether this player has just one face left.
pub fn Round.is_sure(self, seat: Seat) -> Bool {
  require seat < @players.size
  claim result == @has_only_truth(seat)

  count_remaining(@players[seat], @wall) == 1
}

// What this round adds to the score of the player in `seat`, as far as `viewer` may know. Until
// it's over, the faces that a wipe crossed off would tell them how many a rival has left.
pub fn Round.tally(self, seat: Seat, viewer: Seat?) -> Tally {
  claim result.rounds == 1 and result.wipes == @wipes.count(wipe => wipe.seat == seat)
  claim result.for_themselves
    == @wipes.sum(wipe => if @credits(wipe, seat, viewer) { wipe.own_faces() } else { 0 })
  claim result.for_rivals
    == @wipes.sum(wipe => if @credits(wipe, seat, viewer) { wipe.rivals_faces() } else { 0 })

  add_up(@wipes, seat, wipe => @is_over() or (viewer == seat and wipe.had_no_rival()))
}

// The same for a finished round, which has no secrets.
pub fn Ending.tally(self, seat: Seat) -> Tally { add_up(@wipes, seat, _ => true) }

// Counts all of this seat's wipes, and the faces of those that are known.
fn add_up(wipes: [Wipe], seat: Seat, is_known: fn(Wipe) -> Bool) -> Tally {
  made = wipes.filter(wipe => wipe.seat == seat)
  known = made.filter(wipe => is_known(wipe))
  Tally {
    rounds: 1,
    wipes: made.size,
    for_themselves: known.sum(wipe => wipe.for_themselves()),
    for_rivals: known.sum(wipe => wipe.for_rivals()),
  }
}

fn Wipe.had_no_rival(self) -> Bool {
  claim result == @was_alone()

  for seat, help in @help {
    if seat != @seat and help is not none { return false }
  }

  true
}

pub data Ending { truth: Face, players: List<Player>, wipes: List<Wipe> }

pub fn Round.ending(self) -> Ending? {
  claim (result is none) == (@phase is :turn(_))
  claim if result is some(ending) {
    ending.truth == @truth and ending.players == @players and ending.wipes == @wipes
  }

  if @is_over() { Ending { truth: @truth, players: @players, wipes: @wipes } } else { none }
}

// A wipe has to show a new tile, so nobody can stall a round for ever.
pub fn Round.wipe(edit self, seat: Seat, path: Path) fails Refusal {
  require seat < @players.size
  claim succeeds
    == (old @phase == :turn(seat)
      and any at in 0..(old @wall).reach(path) { (old @wall).shown[path.spots[at]] is none })
  claim if fails { identical(self, old self) }
  claim if succeeds { @follows_wipe(old self, seat, path) }

  @check_playing(seat)
  if @phase != :turn(seat) { fail Refusal.not_your_turn }
  if not shows_new_tile(@wall, path) { fail Refusal.nothing_new }

  before = @wall
  @wall.wipe(path, @truth.portrait)
  help = @players.map(player => measure_help(player, before, @wall))
  @wipes.push(Wipe { seat, path, reach: before.reach(path), help })
  @phase = next_turn(@players, seat)
}

fn measure_help(player: Player, before: Wall, after: Wall) -> Help? {
  if player.standing is not :playing { return none }
  Help { before: count_remaining(player, before), after: count_remaining(player, after) }
}

fn count_remaining(player: Player, mosaic: Wall) -> Size {
  player.shortlist.count(face => not mosaic.contradicts(face.portrait))
}

fn shows_new_tile(mosaic: Wall, path: Path) -> Bool {
  path.spots[..mosaic.reach(path)].any(spot => mosaic.shown[spot] is none)
}

// On anyone's turn. The true face wins, and any other that remains puts the player out.
pub fn Round.name_face(edit self, seat: Seat, name: Str) fails Refusal {
  require seat < @players.size
  claim if fails { identical(self, old self) }
  claim if old @phase is :turn(_) and old @players[seat].standing is :playing {
    (@phase == :won(seat)) == (name.lower_ascii() == @truth.name.lower_ascii())
  } else {
    fails
  }

  claim if @phase is :won(winner) { winner == seat or @phase == old @phase }

  claim succeeds == (old self).may_name(seat, name)
  claim if not (old self).has_face_called(name) { fails }
  claim if @phase == :won(seat) { @players == old @players }
  claim if succeeds and @phase != :won(seat) {
    @players[seat].standing is :named_wrong(face)
      and face.lower_ascii() == name.lower_ascii()
      and @follows_wrong_name(old self, seat)
  }

  @check_playing(seat)
  face = find_face(@players[seat].shortlist, name) else fail Refusal.not_on_list
  if @wall.contradicts(face.portrait) { fail Refusal.crossed_off }

  if face == @truth { @phase = :won(seat) } else { @put_out(seat, :named_wrong(face.name)) }
}

fn find_face(shortlist: [Face], name: Str) -> Face? {
  claim (result is none) == shortlist.all(face => face.name.lower_ascii() != name.lower_ascii())
  claim if result is some(face) {
    shortlist.has(face) and face.name.lower_ascii() == name.lower_ascii()
  }

  shortlist.first_where(face => face.name.lower_ascii() == name.lower_ascii())
}

pub fn Round.withdraw(edit self, seat: Seat) {
  require seat < @players.size
  claim if old @phase is :turn(_) and old @players[seat].standing is :playing {
    @players[seat].standing is :left and puts_out(old self, self, seat)
  } else {
    identical(self, old self)
  }

  if not @is_over() and @is_playing(seat) { @put_out(seat, :left) }
}

// Passes the turn on. A player who keeps missing turns is put out, so a deserted round ends.
pub fn Round.miss_turn(edit self, seat: Seat) {
  require @phase == :turn(seat)
  claim @players[seat].missed_turns == old @players[seat].missed_turns + 1
  claim @players[seat].standing
    == if @players[seat].missed_turns < 2 { :playing } else { :too_slow }
  claim @players == (old @players).with_item_at(seat, @players[seat])
  claim passes_turn(@players, seat, @phase)

  @players[seat].missed_turns += 1
  if @players[seat].missed_turns < max_missed_turns {
    @phase = next_turn(@players, seat)
  } else {
    @put_out(seat, :too_slow)
  }
}

fn Round.check_playing(self, seat: Seat) fails Refusal {
  if @is_over() { fail Refusal.round_over }
  if not @is_playing(seat) { fail Refusal.out_of_round }
}

fn Round.put_out(edit self, seat: Seat, take standing: Standing) {
  @players[seat].standing = standing
  if @phase == :turn(seat) { @phase = next_turn(@players, seat) }
}

// Goes around to the next player who is still in, which may be the same one.
fn next_turn(players: [Player], after: Seat) -> Phase {
  require after < players.size
  claim passes_turn(players, after, result)

  for step in 1..=players.size {
    seat = (after + step) % players.size
    if players[seat].standing is :playing { return :turn(seat) }
  }

  :abandoned
}
