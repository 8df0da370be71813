// Where each marble is shown. The rules only say which seat it's in, so this glides it from one to
// the next, and lets it jostle with the others in a pocket.
import shading { Rgb, Vec2, saturate, white }
import ./carving { spacing }
import ./hollows
import ./marbles { MarbleId, Marbles }
import ./plane
import ./track { Seat, SeatId, Track }

pub const radius: F32 = 0.5

// How near a bead's middle comes to a wall between pockets. There's little room to spare there.
const wall_gap: F32 = radius + 0.01

// A bead takes this many seconds to appear, or to be lifted off.
const fade_seconds: F32 = 0.18

// It glides from `from` to `to` during a beat, and halfway there it's `swerve` off the straight
// line. `size` runs from 0 in the cup to 1 on the table. `aside` only shifts where it's drawn.
pub data Bead {
  from: Vec2 = Vec2.zero(),
  to: Vec2 = Vec2.zero(),
  swerve: Vec2 = Vec2.zero(),
  aside: Vec2 = Vec2.zero(),
  color: Rgb = white,
  size: F32 = 0,
  seed: F32,
}

pub fn Bead.point(self, share: F32) -> Vec2 {
  @from.mix(@to, share) + @swerve * (4 * share * (1 - share)) + @aside
}

pub fn Bead.finish_glide(edit self) { (@from, @swerve, @aside) = (@to, Vec2.zero(), Vec2.zero()) }

// Ends its glide at once, if the rest of that would be uphill.
pub fn Bead.stop_climbing(edit self, share: F32, lean: Vec2) {
  if (@to - @point(share)).dot(lean) < 0 { @finish_glide() }
}

// There's one for each marble.
pub type Beads { pub readonly all: List<Bead> }

pub fn Beads.new(count: Size) -> Beads {
  Beads { all: List.filled_by(count, k => Bead { seed: shading.random(k) }) }
}

// All that's saved of a bead. Where it lies in a pocket decides which bead goes when a marble
// leaves, so without `point` the colors would soon differ from the original's.
pub data Resting { color: Rgb, seed: F32, point: Vec2? }

// Puts each bead back just where it lay. In a file that's been edited, one may be away from its
// seat or be a copy of another, and is then set down afresh.
pub fn Beads.restored(resting: [Resting], marbles: Marbles) -> Beads {
  require resting.size == marbles.spots.size

  var beads = Beads { all: resting.map(it => Bead { color: it.color, seed: it.seed }) }
  var seen = Set<(u32, u32, u32)>(), disturbed = Set<SeatId>()
  for marble, it in resting {
    id = marbles.spots[marble] else continue
    seat = marbles.track.seats[id]
    if it.point is some(point)
        and is_on_floor(point, seat)
        and seen.add((it.seed.bits(), point.x.bits(), point.y.bits())) {
      beads.all[marble] = Bead { from: point, to: point, color: it.color, seed: it.seed }
    } else {
      beads.set_down(marble, seat, it.color)
      disturbed.add(id)
    }
  }

  beads.spread(marbles, seat => disturbed.has(seat))
  beads
}

// Has a bead appear in a seat. It's nudged a little, so that two in one pocket can be told apart.
pub fn Beads.set_down(edit self, marble: MarbleId, seat: Seat, color: Rgb) {
  seed = @all[marble].seed
  nudge = shading.direction(seed * 100) * reach_in(seat)
  point = plane.point_of(seat.place) + hollows.off_walls(nudge * seed, seat.walls, wall_gap)
  @all[marble] = Bead { from: point, to: point, color, seed }
}

pub fn Beads.fade(edit self, marbles: Marbles, seconds: F32) {
  for marble, spot in marbles.spots {
    change = (if spot is none { -seconds } else { seconds }) / fade_seconds
    @all[marble].size = saturate(@all[marble].size + change)
  }
}

pub fn Beads.stop_climbing(edit self, share: F32, lean: Vec2) {
  for edit bead in @all { bead.stop_climbing(share, lean) }
}

pub spec fn Bead.is_at_rest(self) -> Bool {
  identical(@from, @to) and identical(@swerve, Vec2.zero())
}

// Whether each has the same glass as one of those, and ends its glide at the same point.
pub spec fn Beads.lie_like(self, others: [Bead]) -> Bool {
  @all.size == others.size and every marble, bead in @all {
    identical(bead.to, others[marble].to)
      and identical(bead.color, others[marble].color)
      and identical(bead.seed, others[marble].seed)
  }
}

// Ends every glide at once. Beads that have just crowded into a pocket may lie under each other, so
// they're drawn apart. Really moving them would change which color leaves next.
pub fn Beads.settle(edit self, marbles: Marbles) {
  claim @lie_like(old @all) and every bead in @all { bead.is_at_rest() }

  var apart = copy self
  apart.spread(marbles, _ => true)
  for marble, edit bead in @all {
    bead.finish_glide()
    bead.aside = apart.all[marble].to - bead.to
  }
}

// Lays each bead where it once lay. One that has faded in or out since doesn't do so again.
pub fn Beads.put_back(edit self, earlier: [Bead]) {
  require earlier.size == @all.size
  claim @lie_like(earlier)

  for marble, bead in earlier { @all[marble] = Bead { ..bead, size: @all[marble].size } }
}

// Starts each bead toward the seat that its marble has just rolled to. `before` has the seats that
// they were in.
pub fn Beads.follow(edit self, before: [SeatId?], marbles: Marbles, lean: Vec2) {
  seats = marbles.track.seats
  var pocketed = Map<SeatId, List<MarbleId>>(), leavers = List<(MarbleId, SeatId, SeatId)>()
  for marble, spot in marbles.spots {
    @all[marble].finish_glide()
    seat = spot else continue
    if seats[seat].capacity == 1 {
      @all[marble].to = plane.point_of(seats[seat].place)
    } else {
      pocketed.get_or_insert(seat, []).push(marble)
    }

    if before[marble] is some(left) and left != seat and seats[left].capacity > 1 {
      leavers.push((marble, left, seat))
    }
  }

  for (marble, left, seat) in leavers {
    would_climb = (plane.point_of(seats[seat].place) - @all[marble].from).dot(lean) < 0
    if would_climb and pocketed.get(left) is some(members) {
      @take_highest(marble, members.filter(member => before[member] == left), seats[seat], lean)
    }
  }

  for seat, members in pocketed {
    @jostle(members, member => before[member] != seat, seats[seat], lean)
    @steer(members, seats[seat], marbles.track)
  }
}

// The rules don't know where a marble lies in its pocket. So if one that's leaving would have to
// climb out from under the others, it trades beads with the highest of those that stay.
fn Beads.take_highest(edit self, marble: MarbleId, staying: [MarbleId], goal: Seat, lean: Vec2) {
  highest = ([marble] + staying).min_by(other => @all[other].from.dot(lean)) else marble
  @all.swap(marble, highest)
  @all[highest].to = @all[highest].from
  if goal.capacity == 1 { @all[marble].to = plane.point_of(goal.place) }
}

// Carving can take the floor from under either end of a bead's glide, or raise a wall across it,
// and the table may be paused. So any such bead is put straight in its place.
pub fn Beads.refit(edit self, marbles: Marbles) {
  seats = marbles.track.seats
  var disturbed = Set<SeatId>()
  for marble, spot in marbles.spots {
    seat = spot else continue
    pocket = seats[seat]
    middle = plane.point_of(pocket.place)
    edit bead = @all[marble]
    has_way_in = is_on_floor(bead.from, pocket)
      or pocket.exits.any(exit => is_on_floor(bead.from, seats[exit.to]))
    if not has_way_in or not [bead.to, bead.to + bead.aside].all(at => is_on_floor(at, pocket)) {
      bead.to = middle
        + hollows.off_walls(within(bead.to - middle, reach_in(pocket)), pocket.walls, wall_gap)
      bead.finish_glide()
      disturbed.add(seat)
    }
  }

  @spread(marbles, seat => disturbed.has(seat))
}

// Pushes the beads in some pockets off each other at once, since the next beat may be a long way
// off.
pub fn Beads.spread(edit self, marbles: Marbles, is_chosen: fn(SeatId) -> Bool) {
  var pocketed = Map<SeatId, List<MarbleId>>()
  for marble, spot in marbles.spots {
    if spot is some(seat) and marbles.counts[seat] > 1 and is_chosen(seat) {
      pocketed.get_or_insert(seat, []).push(marble)
    }
  }

  for seat, members in pocketed {
    // A full pocket with walls takes a few shakes to settle.
    for _ in 0..4 {
      @jostle(members, _ => false, marbles.track.seats[seat], Vec2.zero())
    }

    for marble in members { @all[marble].finish_glide() }
  }
}

fn is_on_floor(point: Vec2, seat: Seat) -> Bool {
  offset = point - plane.point_of(seat.place)
  offset.length() <= reach_in(seat) + 0.001 and hollows.inside_walls(offset, seat.walls) >= radius
}

// Slides a pocket's beads downhill, and then pushes them off each other and off its wall.
fn Beads.jostle(
  edit self,
  members: [MarbleId],
  is_new: fn(MarbleId) -> Bool,
  pocket: Seat,
  lean: Vec2,
) {
  (middle, reach, up) = (plane.point_of(pocket.place), reach_in(pocket), -lean.normalize_or_zero())

  // A newcomer goes no higher than it came from, or than the middle if it came from below that.
  var ceilings = List<(Int, F32)>()
  for k, marble in members {
    if is_new(marble) {
      ceilings.push((k, max((@all[marble].from - middle).dot(up), 0)))
    }
  }

  // A full pocket leaves little room to slide in.
  slide = lean * (0.5 - 0.4 * F32(members.size) / F32(pocket.capacity))
  var offsets = members.map(marble => within(@all[marble].to - middle, reach) + slide)
  for _ in 0..6 {
    push_apart(edit offsets)
    for (k, ceiling) in ceilings { offsets[k] -= up * max(offsets[k].dot(up) - ceiling, 0) }
    for edit offset in offsets {
      offset = hollows.off_walls(within(offset, reach), pocket.walls, wall_gap)
    }
  }

  // A wall may have lifted one again. Drawing it toward the middle keeps it off all the walls.
  for (k, ceiling) in ceilings {
    height = offsets[k].dot(up)
    if height > ceiling + 0.001 { offsets[k] *= ceiling / height }
  }

  for k, marble in members { @all[marble].to = middle + offsets[k] }
}

// A bead that comes straight from the next pocket has to pass through the groove, and not over the
// wall beside it.
fn Beads.steer(edit self, members: [MarbleId], pocket: Seat, track: Track) {
  for exit in pocket.exits {
    next = track.seats[exit.to]
    if next.capacity == 1 { continue }
    (start, along) = (plane.point_of(next.place), plane.step_toward(exit.direction))
    for marble in members {
      edit bead = @all[marble]
      if (bead.from - start).length() < spacing / 2 {
        halfway = bead.from.mix(bead.to, 0.5) - start
        bead.swerve = along * halfway.dot(along) - halfway
      }
    }
  }
}

// How far from a seat's middle a bead may lie.
fn reach_in(seat: Seat) -> F32 {
  if seat.capacity == 1 { 0 } else { hollows.radius_for(seat.capacity) - radius - 0.06 }
}

fn within(offset: Vec2, reach: F32) -> Vec2 {
  length = offset.length()
  if length > reach { offset * (reach / length) } else { offset }
}

fn push_apart(edit points: List<Vec2>) {
  for later in 1..points.size {
    for earlier in 0..later {
      apart = points[later] - points[earlier]
      distance = apart.length()
      if distance >= 2 * radius { continue }

      // Two that came in by the same groove may be at the very same point.
      away = if distance > 0.01 { apart / distance } else { shading.direction(F32(later)) }
      push = away * (radius - distance / 2)
      points[later] += push
      points[earlier] -= push
    }
  }
}
