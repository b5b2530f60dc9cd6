// The rules of one round. The true face and the shortlists are private to this module: the rest of
// the program gets a player's own View, and the Ending once the round is over.
part round/records, round/terms, proofs/round_lemmas

import random { Rng }
import ./gallery { Face, Gallery, has_distinct_names, is_fair }
import ./grid { Spot, tile_count }
import ./wall { Path, Wall, agrees, is_wiped }

const max_missed_turns = 2

// A player's position in the order of turns.
pub type Seat = Size

pub type Phase = turn(Seat) | won(Seat) | abandoned

pub type Standing = playing | named_wrong(face: Text) | left | too_slow

pub data Player {
  name: Text,
  shortlist: List<Face>,
  standing: Standing = :playing,
  missed_turns: Int = 0,
}

pub type Refusal =
  | round_over
  | out_of_round
  | not_your_turn
  | nothing_new
  | not_on_list
  | crossed_off

pub type Round {
  truth: Face,
  players: List<Player>,
  wipes: List<Wipe> = [],
  pub readonly wall: Wall,
  pub readonly phase: Phase = :turn(0),
}
  claim every player in @players { is_fair(player.shortlist, @truth) }
  claim every player in @players { has_distinct_names(player.shortlist) }
  claim agrees(@wall, @truth.portrait)

  // The review calls a tile uncovered exactly if it has been shown.
  claim every wipe in @wipes {
    wipe.seat < @players.size and wipe.reach <= wipe.path.spots.size
  }
  claim every spot in 0..tile_count {
    (@wall.shown[spot] is not none) == @wipes.any(wipe => wipe.path.spots[..wipe.reach].has(spot))
  }

  // The round never waits for a player who is out of it.
  claim if @phase is :turn(seat) { seat < @players.size and @players[seat].standing is :playing }

  // The true face, the players and their shortlists stay as they were dealt.
  claim every method { is_same_deal(old self, self) }

  // Only a wipe changes the wall or what the review tells of it.
  claim every method except [wipe] { identical(@wall, old @wall) and @wipes == old @wipes }

  // A result is final, and a player who is out stays out.
  claim every pub method {
    if old @phase is not :turn(_) { identical(self, old self) }
  }
  claim every pub method {
    every seat, player in old @players {
      if player.standing is not :playing { @players[seat] == player }
    }
  }

  // There's no way to win but by naming the face.
  claim every method except [name_face] { @phase is not :won(_) or @phase == old @phase }

// A name that was meant for the `previous` round may arrive in this one, so they share none.
pub fn Round.deal(edit rng: Rng, names: [Text], previous: Round?) -> Round {
  require 1 <= names.size <= gallery.max_players
  claim result.phase == :turn(0) and result.wall.shown.all(tile => tile is none)
  claim every seat in 0..names.size { not result.has_only_truth(seat) }
  claim result.wipes == [] and result.players.size == names.size
  claim every seat, player in result.players {
    player.name == names[seat] and player.standing is :playing and player.missed_turns == 0
  }

  claim every name: Text {
    if previous is some(last) and last.has_face_called(name) { not result.has_face_called(name) }
  }

  faces = Gallery.invent(edit rng, names.size, previous?.faces() else [])
  players = List.filled_by(names.size, seat => Player {
    name: names[seat],
    shortlist: faces.shortlists[seat],
  })

  Round { truth: faces.truth, players, wall: Wall.plaster(edit rng) }
}

fn Round.faces(self) -> List<Face> { @players.flat_map(player => player.shortlist) }

// A wipe has to show a new tile, so nobody can stall a round for ever.
pub fn Round.wipe(edit self, seat: Seat, path: Path) fails Refusal {
  require seat < @players.size
  claim succeeds
    == (old @phase == :turn(seat)
      and any at in 0..(old @wall).reach(path) { (old @wall).shown[path.spots[at]] is none })
  claim if fails { identical(self, old self) }
  claim if succeeds { @follows_wipe(old self, seat, path) }

  @check_playing(seat)
  if @phase != :turn(seat) { fail Refusal.not_your_turn }
  if not shows_new_tile(@wall, path) { fail Refusal.nothing_new }

  before = @wall
  @wall.wipe(path, @truth.portrait)
  help = @players.map(player => measure_help(player, before, @wall))
  @wipes.push(Wipe { seat, path, reach: before.reach(path), help })
  @phase = next_turn(@players, seat)
}

fn shows_new_tile(mosaic: Wall, path: Path) -> Bool {
  path.spots[..mosaic.reach(path)].any(spot => mosaic.shown[spot] is none)
}

// On anyone's turn. The true face wins, and any other that remains puts the player out.
pub fn Round.name_face(edit self, seat: Seat, name: Str) fails Refusal {
  require seat < @players.size
  claim if fails { identical(self, old self) }
  claim if old @phase is :turn(_) and old @players[seat].standing is :playing {
    (@phase == :won(seat)) == (name.lower_ascii() == @truth.name.lower_ascii())
  } else {
    fails
  }

  claim if @phase is :won(winner) { winner == seat or @phase == old @phase }

  claim succeeds == (old self).may_name(seat, name)
  claim if not (old self).has_face_called(name) { fails }
  claim if @phase == :won(seat) { @players == old @players }
  claim if succeeds and @phase != :won(seat) {
    @players[seat].standing is :named_wrong(face)
      and face.lower_ascii() == name.lower_ascii()
      and @follows_wrong_name(old self, seat)
  }

  @check_playing(seat)
  face = find_face(@players[seat].shortlist, name) else fail Refusal.not_on_list
  if @wall.contradicts(face.portrait) { fail Refusal.crossed_off }

  if face == @truth { @phase = :won(seat) } else { @put_out(seat, :named_wrong(face.name)) }
}

fn find_face(shortlist: [Face], name: Str) -> Face? {
  claim (result is none) == shortlist.all(face => face.name.lower_ascii() != name.lower_ascii())
  claim if result is some(face) {
    shortlist.has(face) and face.name.lower_ascii() == name.lower_ascii()
  }

  shortlist.first_where(face => face.name.lower_ascii() == name.lower_ascii())
}

pub fn Round.withdraw(edit self, seat: Seat) {
  require seat < @players.size
  claim if old @phase is :turn(_) and old @players[seat].standing is :playing {
    @players[seat].standing is :left and puts_out(old self, self, seat)
  } else {
    identical(self, old self)
  }

  if not @is_over() and @is_playing(seat) { @put_out(seat, :left) }
}

// Passes the turn on. A player who keeps missing turns is put out, so a deserted round ends.
pub fn Round.miss_turn(edit self, seat: Seat) {
  require @phase == :turn(seat)
  claim @players[seat].missed_turns == old @players[seat].missed_turns + 1
  claim @players[seat].standing
    == if @players[seat].missed_turns < 2 { :playing } else { :too_slow }
  claim @players == (old @players).with_item_at(seat, @players[seat])
  claim passes_turn(@players, seat, @phase)

  @players[seat].missed_turns += 1
  if @players[seat].missed_turns < max_missed_turns {
    @phase = next_turn(@players, seat)
  } else {
    @put_out(seat, :too_slow)
  }
}

fn Round.check_playing(self, seat: Seat) fails Refusal {
  if @is_over() { fail Refusal.round_over }
  if not @is_playing(seat) { fail Refusal.out_of_round }
}

fn Round.put_out(edit self, seat: Seat, take standing: Standing) {
  @players[seat].standing = standing
  if @phase == :turn(seat) { @phase = next_turn(@players, seat) }
}

// Goes around to the next player who is still in, which may be the same one.
fn next_turn(players: [Player], after: Seat) -> Phase {
  require after < players.size
  claim passes_turn(players, after, result)

  for step in 1..=players.size {
    seat = (after + step) % players.size
    if players[seat].standing is :playing { return :turn(seat) }
  }

  :abandoned
}

pub fn Round.is_over(self) -> Bool { @phase is not :turn(_) }

pub fn Round.is_playing(self, seat: Seat) -> Bool { @players[seat].standing is :playing }

pub fn Round.player_name(self, seat: Seat) -> Str { @players[seat].name }

// A player's shortlist, split by what the wall has shown.
pub data View { remaining: List<Face>, crossed_off: List<Face> }

pub fn Round.view(self, seat: Seat) -> View {
  require seat < @players.size
  claim result.remaining == @players[seat].shortlist.filter(face => agrees(@wall, face.portrait))
  claim result.crossed_off
    == @players[seat].shortlist.filter(face => not agrees(@wall, face.portrait))

  // Whatever has been wiped or smeared, the player can still win.
  claim result.remaining.has(@truth) and not result.crossed_off.has(@truth)

  shortlist = @players[seat].shortlist
  View {
    remaining: shortlist.filter(face => not @wall.contradicts(face.portrait)),
    crossed_off: shortlist.filter(face => @wall.contradicts(face.portrait)),
  }
}

// Whether this player has just one face left.
pub fn Round.is_sure(self, seat: Seat) -> Bool {
  require seat < @players.size
  claim result == @has_only_truth(seat)

  count_remaining(@players[seat], @wall) == 1
}

fn count_remaining(player: Player, mosaic: Wall) -> Size {
  player.shortlist.count(face => not mosaic.contradicts(face.portrait))
}
