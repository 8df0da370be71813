// A table as it's written down, for a file or the browser's storage. README.md has the format.
// Anything may be written there, so each part is checked as it's turned into the toy's own types.
import json { Json }
import shading { rgb, vec2 }
import ./beads { Resting }
import ./carving { Carving, Dot, Groove, rings }
import ./lattice { Direction, Place, Slope, Tilt, full_slope }
import ./marbles { Marbles }
import ./names { Name }
import ./rocking { Beat, Rocking, beats_per_lap }
import ./toy { Toy, marble_count }
import ./track { Capacity, SeatId, Track }

const format_name = "rocking marble table 1"
pub type Format = Text where it == format_name

// Steps east and southeast from the middle. They count dots for a carving, and beads for a seat.
pub type Pair = (Int, Int)

pub data SavedGroove { from: Pair, to: Pair }
pub data SavedPocket { at: Pair, holds: Int }

// One with no seat is in the cup.
pub data SavedMarble {
  seat: Pair? = none,
  color: (F32, F32, F32),
  grain: F32? = none,
  bead: (F32, F32)? = none,
}

pub data SavedTable {
  format: Format,
  name: Text? = none,
  grooves: List<SavedGroove>,
  pockets: List<SavedPocket>,
  tilts: List<Pair>,
  beat: Int,
  share: F32,
  ghost: Pair? = none,
  marbles: List<SavedMarble>,
}

pub SavedTable is Json { is_saved = true }

pub table Refusal | reason: Str {
  not_a_table     | "It isn't a marble table, or it's damaged."
  bad_name        | "Its name doesn't have 1 to 40 characters."
  off_the_table   | "Some of its carving is off the table."
  bad_groove      | "A groove doesn't join two neighboring dots."
  bad_pocket      | "A pocket doesn't hold from 2 to 12 marbles."
  double_pocket   | "It has two pockets at one dot."
  tilt_count      | "Its loop doesn't have 72 tilts."
  too_steep       | "A tilt is beyond the dial's reach."
  bad_beat        | "Its beat isn't one of the loop's."
  marble_count    | "It doesn't have exactly 2,400 marbles."
  bare_wood       | "A marble is on bare wood, or between two seats."
  overfull        | "A seat has more marbles than it can hold."
  bad_color       | "A marble's color or grain is out of range."
}

// ## What a saved table says

// Whether it has this toy's carving, loop and beat, and each marble and the ghost in its seat.
pub spec fn SavedTable.describes(self, shown: Toy) -> Bool {
  @has_carving(shown.carving)
    and @has_loop(shown.rocking)
    and @beat == shown.beat
    and identical(@share, shown.share)
    and @has_seats(shown.marbles)
    and is_at(@ghost, shown.ghost?.marbles.place_of(0))
}

spec fn SavedTable.has_carving(self, carved: Carving) -> Bool {
  (every groove in carved.grooves {
    any it in @grooves { it.joins(groove) }
  })
    and (every it in @grooves {
      any groove in carved.grooves { it.joins(groove) }
    })
    and (every dot, holds in carved.pockets {
      @pockets.has(SavedPocket { at: (dot.q, dot.r), holds })
    })
    and every it in @pockets {
      carved.pockets.get(Dot { q: it.at.0, r: it.at.1 }) == it.holds
    }
}

spec fn SavedGroove.joins(self, groove: Groove) -> Bool {
  (q, r, way) = (groove.from.q, groove.from.r, groove.direction)
  (@from == (q, r) and @to.0 == q + way.q and @to.1 == r + way.r)
    or (@to == (q, r) and @from.0 == q + way.q and @from.1 == r + way.r)
}

spec fn SavedTable.has_loop(self, motor: Rocking) -> Bool {
  @tilts.size == motor.tilts.size and every beat, tilt in motor.tilts {
    @tilts[beat].0 == tilt.east and @tilts[beat].1 == tilt.southeast
  }
}

spec fn SavedTable.has_seats(self, crowd: Marbles) -> Bool {
  @marbles.size == crowd.spots.size
    and every marble, it in @marbles { is_at(it.seat, crowd.place_of(marble)) }
}

spec fn is_at(pair: Pair?, place: Place?) -> Bool {
  if place is some(it) { pair == some((Int(it.q), Int(it.r))) } else { pair is none }
}

// ## Writing

pub fn SavedTable.of(original: Toy) -> SavedTable {
  claim result.describes(original)

  carved = original.carving
  SavedTable {
    format: format_name,
    name: original.name?.text,
    grooves: carved.grooves.map(it => SavedGroove {
      from: dot_pair(it.from),
      to: dot_pair(it.to()),
    }),
    pockets: carved.pockets.map((dot, holds) => SavedPocket { at: dot_pair(dot), holds }),
    tilts: original.rocking.tilts.map(tilt => (Int(tilt.east), Int(tilt.southeast))),
    beat: original.beat,
    share: original.share,
    ghost: original.ghost?.marbles.place_of(0).map(seat_pair),
    marbles: List.filled_by(marble_count, marble => {
      (place, bead) = (original.marbles.place_of(marble), original.beads.all[marble])
      SavedMarble {
        seat: place.map(seat_pair),
        color: (bead.color.r, bead.color.g, bead.color.b),
        grain: bead.seed,
        bead: place.map(_ => (bead.to.x, bead.to.y)),
      }
    }),
  }
}

fn dot_pair(dot: Dot) -> Pair { (dot.q, dot.r) }

fn seat_pair(place: Place) -> Pair { (place.q, place.r) }

pub fn SavedTable.text(self) -> Text { json.pretty(json.encode(self)) }

// ## Reading

pub fn SavedTable.read(text: Str) -> SavedTable {
  json.decode_strict<SavedTable>(text) catch _ { fail Refusal.not_a_table }
}

pub fn SavedTable.checked_name(self) -> Name? {
  Name(try @name) catch _ { fail Refusal.bad_name }
}

pub fn SavedTable.carving(self) -> Carving {
  claim if succeeds { @has_carving(result) }

  var carved = Carving()
  for done, groove in @grooves {
    invariant carved.pockets.is_empty()
    invariant every cut in carved.grooves {
      any it in @grooves { it.joins(cut) }
    }

    invariant every it in @grooves[..done] {
      any cut in carved.grooves { it.joins(cut) }
    }

    (from, to) = (dot_at(groove.from), dot_at(groove.to))
    way = Direction.all.first_where(way => from.moved(way) == to) else fail Refusal.bad_groove
    carved.cut(Groove(from, way))
  }

  for done, pocket in @pockets {
    invariant every it in @pockets[..done] {
      carved.pockets.get(Dot { q: it.at.0, r: it.at.1 }) == it.holds
    }

    dot = dot_at(pocket.at)
    if not (2 <= pocket.holds <= track.largest_pocket) { fail Refusal.bad_pocket }
    if carved.pockets.has(dot) { fail Refusal.double_pocket }
    carved.dig(dot, pocket.holds)
  }

  carved
}

fn dot_at(pair: Pair) -> Dot {
  (q, r) = pair
  if -rings <= q <= rings and -rings <= r <= rings and (q + r).abs() <= rings {
    return Dot { q, r }
  }

  fail Refusal.off_the_table
}

pub fn SavedTable.rocking(self) -> Rocking {
  claim if succeeds { @has_loop(result) }

  if @tilts.size != beats_per_lap { fail Refusal.tilt_count }
  Rocking { tilts: @tilts.map(pair => tilt_within_reach(pair) else fail Refusal.too_steep) }
}

// The dial is round, so a tilt can be too steep even if both of its slopes are in range. Rounding
// them takes a lean on the rim a little past it.
fn tilt_within_reach(pair: Pair) -> Tilt? {
  (east, southeast) = (try Slope.of(pair.0), try Slope.of(pair.1))
  reach = full_slope + 2
  if 4 * (east * east - east * southeast + southeast * southeast) > 3 * reach * reach {
    return none
  }

  Tilt { east, southeast }
}

// The next beat, and how much of the last one has been shown.
pub fn SavedTable.moment(self) -> (Beat, F32) {
  if not (0 <= @beat < beats_per_lap and 0 <= @share < 1) { fail Refusal.bad_beat }
  (@beat, @share)
}

pub fn SavedTable.seated(self, laid: Track) -> Marbles {
  claim if succeeds {
    @has_seats(result) and result.track == laid and result.spots.size == marble_count
  }

  if @marbles.size != marble_count { fail Refusal.marble_count }
  seats = laid.seats_by_place()
  var seated = Marbles(laid, marble_count)
  for marble, saved in @marbles {
    if saved.seat is some(pair) and not seated.put(marble, seat_at(pair, seats)) {
      fail Refusal.overfull
    }
  }

  seated
}

pub fn SavedTable.ghost_seat(self, laid: Track) -> SeatId? {
  seat_at(try @ghost, laid.seats_by_place())
}

fn seat_at(pair: Pair, seats: Map<Place, SeatId>) -> SeatId {
  (some(q), some(r)) =
    (lattice.Coordinate.of(pair.0), lattice.Coordinate.of(pair.1)) else fail Refusal.bare_wood
  seats.get(Place { q, r }) else fail Refusal.bare_wood
}

pub fn SavedTable.resting(self) -> List<Resting> {
  List.filled_by(@marbles.size, marble => {
    saved = @marbles[marble]
    ((r, g, b), seed) = (saved.color, saved.grain else shading.random(marble))
    if not [r, g, b, seed].all(share => 0 <= share <= 1) { fail Refusal.bad_color }
    Resting { color: rgb(r, g, b), seed, point: saved.bead.map(((x, y)) => vec2(x, y)) }
  })
}
