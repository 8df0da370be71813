// The whole toy: a carving, the motor that rocks it, and its marbles.
import shading { Rgb, Vec2 }
import ./beads { Bead, Beads }
import ./carving { Carving }
import ./chart { Chart }
import ./ghost { Ghost, Whereabouts }
import ./hollows
import ./lattice { Tilt }
import ./layout { Layout }
import ./marbles { MarbleId, Marbles }
import ./names { Name }
import ./patterns { Pattern }
import ./plane
import ./rocking { Beat, Rocking, beats_per_lap }
import ./route { Route }
import ./saved { SavedTable }
import ./track { SeatId }

pub const marble_count = 2400

// All that a beat changes, as it was before one.
data Earlier { spots: List<SeatId?>, beads: List<Bead>, ghost: Whereabouts? }

spec fn Earlier.fits(self, crowd: Marbles, ghost: Ghost?) -> Bool {
  crowd.can_seat(@spots)
    and @spots.count(spot => spot is none) == crowd.in_cup
    and (every marble, spot in @spots { (spot is none) == (crowd.spots[marble] is none) })
    and (@ghost is none) == (ghost is none)
    and if @ghost is some(was) { was.seat < crowd.track.seats.size }
}

spec fn Earlier.describes(self, shown: Toy) -> Bool {
  shown.marbles.spots == @spots
    and shown.beads.lie_like(@beads)
    and shown.ghost?.seat() == @ghost?.seat
}

// `beat` is the next one to be played, and `share` is how much of the last one has been shown.
// While someone holds the table by `hand`, that lean takes the place of the motor's.
// `pattern` is the ready-made table that it began as, unless it was opened from the shelf or a
// file. `past` has what came before each beat that can be taken back, with the latest last.
pub type Toy {
  pub readonly pattern: Pattern?,
  pub readonly name: Name? = none,
  pub readonly carving: Carving,
  pub readonly rocking: Rocking,
  pub readonly marbles: Marbles,
  pub readonly chart: Chart,
  pub readonly beads: Beads,
  pub readonly ghost: Ghost? = none,
  pub readonly beat: Beat = 0,
  pub readonly share: F32 = 0,
  pub readonly hand: Vec2? = none,
  past: List<Frozen<Earlier>> = [],
}
  claim @marbles.spots.size == marble_count
  // The marbles roll on the present carving, and that's what is drawn.
  claim @marbles.track == @carving.track() and identical(@chart.hollows, hollows.of(@carving))
  // The ghost always has a seat, on the same track as the crowd.
  claim if @ghost is some(ghost) {
    ghost.marbles.track == @marbles.track and ghost.seat() is not none
  }
  // The overlay is never out of date.
  claim @chart.overlay.survey.track == @marbles.track and @chart.overlay.survey.rocking == @rocking
  // A remembered beat has the marbles that are on the table now, in seats that are still there.
  claim @past.size <= beats_per_lap and every earlier in @past { earlier.fits(@marbles, @ghost) }
  // No beat can be taken back past a change.
  claim every pub method except [advance, step, back] {
    @past.is_empty() or @is_unchanged_since(old self)
  }
  // Nothing but a beat, played or taken back, takes a marble from one seat to another.
  claim every pub method except [advance, step, back] { @marbles.have_stayed_since(old @marbles) }
  // Nothing but these tools takes one off the table, or puts one on.
  claim every pub method except [pour, scoop, recarve] { @marbles.in_cup == old @marbles.in_cup }
  claim every pub method except [pour, scoop, recarve, advance, step, back] {
    @marbles.spots == old @marbles.spots
  }

spec fn Toy.is_unchanged_since(self, before: Toy) -> Bool {
  identical(@past, before.past)
    and @marbles.spots == before.marbles.spots
    and @ghost?.seat() == before.ghost?.seat()
    and @carving == before.carving
    and @rocking == before.rocking
    and @beat == before.beat
}

spec fn Toy.is_at_rest(self) -> Bool {
  (every bead in @beads.all { bead.is_at_rest() })
    and if @ghost is some(ghost) { ghost.bead.is_at_rest() }
}

// ## Setting out

pub fn Toy.new(pattern: Pattern, seed: Int = 0) -> Toy {
  layout = Layout.of(pattern.pieces(seed))
  (track, tilts) = (layout.carving.track(), pattern.motion.rocking())
  var toy = Toy {
    pattern,
    carving: layout.carving,
    rocking: tilts,
    marbles: Marbles(track, marble_count),
    chart: Chart(layout.carving, track, tilts),
    beads: Beads(marble_count),
  }

  toy.stock(layout)
  toy
}

// Fails with a Refusal if that's not something that the toy could have.
pub fn Toy.opened(written: SavedTable, pattern: Pattern? = none) -> Toy {
  claim if succeeds { written.describes(result) }

  (carved, tilts, (beat, share)) = (written.carving(), written.rocking(), written.moment())
  track = carved.track()
  seated = written.seated(track)
  Toy {
    pattern,
    name: written.checked_name(),
    carving: carved,
    rocking: tilts,
    marbles: seated,
    beads: Beads.restored(written.resting(), seated),
    ghost: written.ghost_seat(track).map(seat => Ghost(track, seat)),
    chart: Chart(carved, track, tilts),
    beat,
    share,
  }
}

fn Toy.stock(edit self, layout: Layout) {
  seats = @marbles.track.seats_by_place()
  for marble, stocked in layout.stock[..min(layout.stock.size, marble_count)] {
    @set_down(marble, seats.get(stocked.place) else continue, stocked.color)
  }

  @beads.spread(@marbles, _ => true)
}

// ## Changes

pub fn Toy.rename(edit self, take name: Name) { @name = name }

fn Toy.set_down(edit self, marble: MarbleId, seat: SeatId, color: Rgb) {
  @forget_beats()
  if @marbles.put(marble, seat) { @beads.set_down(marble, @marbles.track.seats[seat], color) }
}

// Takes one marble from the cup, and sets it in the nearest seat that has room.
pub fn Toy.pour(edit self, point: Vec2, reach: F32, color: Rgb) {
  claim every marble, spot in old @marbles.spots { spot is none or @marbles.spots[marble] == spot }

  marble = @marbles.spots.find_where(spot => spot is none) else return
  nearby = plane.seats_near(point, reach, @marbles.track)
  chosen = nearby.first_where(seat => @marbles.has_room(seat)) else return
  @set_down(marble, chosen, color)
  @beads.spread(@marbles, seat => seat == chosen)
}

pub fn Toy.scoop(edit self, point: Vec2, reach: F32) {
  nearby = Set.of(plane.seats_near(point, reach, @marbles.track))
  for marble in 0..marble_count {
    if @marbles.spots[marble] is some(seat) and nearby.has(seat) {
      @forget_beats()
      @marbles.put_in_cup(marble)
    }
  }
}

// Moves the ghost to the nearest seat, or takes it away if there's none in reach.
pub fn Toy.drop_ghost(edit self, point: Vec2, reach: F32) {
  nearest = plane.seats_near(point, reach, @marbles.track).first()
  if @ghost?.seat() != nearest { @forget_beats() }
  @ghost = nearest.map(seat => Ghost(@marbles.track, seat))
}

// Marbles that lose their seats go to the cup.
pub fn Toy.recarve(edit self, take carving: Carving) {
  claim @carving == carving and @marbles.have_kept_what_fits(old @marbles)

  if carving == @carving { return }
  @forget_beats()
  track = carving.track()
  @marbles.recarve(track)
  @beads.refit(@marbles)
  if edit @ghost is some(ghost) { ghost.recarve(track) }
  if @ghost?.seat() is none { @ghost = none }
  @chart = Chart(carving, track, @rocking)
  @carving = carving
  prove @past.is_empty()
}

pub fn Toy.hold_at(edit self, lean: Vec2) {
  if @hand != lean { @forget_beats() }
  @hand = lean
  @stop_climbing()
}

pub fn Toy.let_go(edit self) {
  if @hand is none { return }
  @forget_beats()
  @hand = none
  @stop_climbing()
}

// Hands the table back to the motor, which begins this loop from its start.
pub fn Toy.rock(edit self, take loop_of_tilts: Rocking) {
  claim @rocking == loop_of_tilts and @beat == 0 and @hand is none

  @forget_beats()
  @chart.rock(loop_of_tilts)
  (@rocking, @beat, @hand) = (loop_of_tilts, 0, none)
  @stop_climbing()
}

// The tilt has changed in the middle of a beat. The marbles are in their new seats already, so any
// bead that would now have to roll uphill to catch up is put straight there.
fn Toy.stop_climbing(edit self) {
  lean = @lean()
  @beads.stop_climbing(@share, lean)
  if edit @ghost is some(ghost) { ghost.stop_climbing(@share, lean) }
}

// ## Beats

// Lets some time pass, in which the motor plays some beats.
pub fn Toy.advance(edit self, seconds: F32, beats: F32) {
  claim @beat == (old @beat + Toy.play_beat.calls.size) % beats_per_lap
  claim @rocking == old @rocking and identical(@hand, old @hand)
  claim @past.size == min(old @past.size + Toy.play_beat.calls.size, beats_per_lap)
  claim never uses Marbles.put except [Toy.play_beat]
  claim never uses Marbles.put_in_cup

  @beads.fade(@marbles, seconds)
  @share += beats
  while @share >= 1 {
    @share -= 1
    @play_beat()
  }
}

// Plays the next beat, and shows the end of it at once. `share` stays as it is, so the lean moves
// on by just one beat.
pub fn Toy.step(edit self) {
  claim Toy.play_beat.calls.size == 1
  claim @marbles.have_rolled_from(old @marbles, @shown_tilt())
  claim @ghost?.seat()
    == (old @ghost)?.seat().map(seat => @marbles.track.lone_step(seat, @shown_tilt()))
  claim @beat == (old @beat + 1) % beats_per_lap and identical(@share, old @share)
  claim @rocking == old @rocking and identical(@hand, old @hand)
  claim @is_at_rest() and @past.size == min(old @past.size + 1, beats_per_lap)

  @play_beat()
  @beads.settle(@marbles)
  if edit @ghost is some(ghost) { ghost.finish_glide() }
}

pub fn Toy.can_go_back(self) -> Bool { not @past.is_empty() }

// Takes back the latest beat, if it's remembered.
pub fn Toy.back(edit self) {
  claim if (old @past).last() is some(latest) {
    latest.describes(self)
      and @is_at_rest()
      and (@beat + 1) % beats_per_lap == old @beat
      and identical(@past, (old @past)[..old @past.size - 1])
  } else {
    identical(self, old self)
  }

  claim @carving == old @carving and @rocking == old @rocking and identical(@share, old @share)
  claim every marble, spot in @marbles.spots {
    (spot is none) == ((old @marbles.spots)[marble] is none)
  }

  earlier = @past.pop() else return
  @marbles.put_back(earlier.spots)
  @beads.put_back(earlier.beads)
  @beads.settle(@marbles)
  if edit @ghost is some(ghost) and earlier.ghost is some(was) { ghost.put_back(was) }
  @beat = rocking.previous_beat(@beat)
}

// Going back past a change would either undo it, or lead to a table that doesn't step on to this
// one.
pub fn Toy.forget_beats(edit self) { @past.clear() }

// The tilt that the table is seen at halfway through the latest beat, as `Toy.lean` claims.
spec fn Toy.shown_tilt(self) -> Tilt {
  if @hand is some(lean) {
    plane.tilt_of(lean)
  } else {
    @rocking.tilts[(@beat + beats_per_lap - 1) % beats_per_lap]
  }
}

fn Toy.play_beat(edit self) {
  // The crowd and the ghost both roll by the tilt that's shown.
  claim @marbles.have_rolled_from(old @marbles, @shown_tilt())
  claim @ghost?.seat()
    == (old @ghost)?.seat().map(seat => @marbles.track.lone_step(seat, @shown_tilt()))
  claim @beat == (old @beat + 1) % beats_per_lap
    and @rocking == old @rocking
    and identical(@hand, old @hand)

  // It's remembered, and only the oldest of a whole lap is forgotten for it.
  claim @past.size == min(old @past.size + 1, beats_per_lap)
  claim @past[@past.size - 1].describes(old self)
  claim every age in 1..@past.size {
    identical(@past[@past.size - 1 - age], (old @past)[old @past.size - age])
  }

  tilt = if @hand is some(lean) { plane.tilt_of(lean) } else { @rocking.tilts[@beat] }
  before = Earlier { spots: @marbles.spots, beads: @beads.all, ghost: @ghost?.whereabouts() }
  @marbles.roll(tilt)
  @beads.follow(before.spots, @marbles, plane.lean_of(tilt))
  if edit @ghost is some(ghost) { ghost.roll(tilt) }
  @beat = rocking.next_beat(@beat)
  if @past.size == beats_per_lap { _ = @past.remove(0) }
  @past.push(Frozen.of(before))
}

// The lean that the beads are seen to be rolling down. It passes through each beat's own tilt when
// they're halfway through that beat's roll.
pub fn Toy.lean(self) -> Vec2 {
  claim if @hand is not none { plane.tilt_of(result) == @shown_tilt() }
  claim if @hand is none and @share == 0.5 { result == plane.lean_of(@shown_tilt()) }

  if @hand is some(lean) { return lean }
  (beats_back, share) = if @share < 0.5 { (2, @share + 0.5) } else { (1, @share - 0.5) }
  @rocking.lean((@beat + beats_per_lap - beats_back) % beats_per_lap, share)
}

// The route that the ghost will end up on. The survey is of the motor's loop, so it says nothing of
// a table that's held by hand.
pub fn Toy.ghost_route(self) -> read Route? {
  claim (result is none) == (@ghost is none or @hand is not none)
  claim if result is some(route) and @ghost?.seat() is some(seat) {
    route.is_reached_from(seat, @beat, @marbles.track, @rocking)
  }

  if @hand is not none { return none }
  @chart.overlay.survey.route_from(try @ghost?.seat(), @beat)
}
