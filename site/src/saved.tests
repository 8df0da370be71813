import math
import shading { Vec2, white }
import ./glass { Glass }
import ./patterns { Pattern }
import ./plane
import ./rocking { Motion }
import ./words
import ./helpers/carvings { Cut, cluster }
import ./helpers/toys { Deed, Deeds, edited_mill, fill_pocket, largest, mill }

fn open(text: Str) -> Toy { Toy.opened(SavedTable.read(text)) }

fn reopened(toy: Toy) -> Toy { open(SavedTable.of(toy).text()) }

// This looks at the toys themselves, and not at what's written of them.
fn expect_alike(toy: Toy, other: Toy) {
  expect toy.carving == other.carving and toy.rocking == other.rocking and toy.name == other.name
  expect toy.beat == other.beat and toy.lean() == other.lean()
  expect toy.marbles.track == other.marbles.track and toy.marbles.spots == other.marbles.spots
  expect toy.ghost?.seat() == other.ghost?.seat() and words.forecast(toy) == words.forecast(other)
  expect toy.beads.all.map(bead => (bead.color, bead.seed))
    == other.beads.all.map(bead => (bead.color, bead.seed))
}

fn expect_same_future(take toy: Toy, beats: Int) {
  var twin = reopened(toy)
  expect_alike(toy, twin)
  for _ in 0..beats {
    toy.advance(1, 1)
    twin.advance(1, 1)
    expect_alike(toy, twin)
  }
}

test "Pumps at 100 goes on as the original does, in every seat and color, for 500 beats" {
  set_time_limit(2m)
  var toy = Toy(:pumps)
  toy.advance(1, 100)
  toy.rename(Name("Pumps at 100"))
  expect reopened(toy).marbles.in_cup == 316 and words.caption(reopened(toy)) == "Pumps at 100"
  expect_same_future(toy, 500)
}

test "a Surprise under a drawn loop goes on as the original does, if it's saved in mid-beat" {
  set_time_limit(2m)
  var toy = Toy(:surprise, 7)
  toy.rock(Rocking.drawn([vec2(0.9, 0.1), vec2(-3, 3), vec2(-0.2, -0.7)]) else panic("it's drawn"))
  toy.drop_ghost(vec2(20, 0), 9)
  toy.advance(1, 100.3)
  expect_same_future(toy, 500)
}

test "each ready-made table, the mill and the largest table go on as the originals do" {
  set_time_limit(2m)
  for pattern in Pattern.all { expect_same_future(Toy(pattern), 20) }
  expect_same_future(mill(), 72)
  toy = largest()
  expect toy.carving.grooves.size == 2352 and toy.carving.pockets.size == 817
  expect toy.marbles.in_cup == 0
  expect_same_future(toy, 20)
}

test "any table opens with its beads just where they lay, however it was carved and rocked" (
  cuts: List<Cut>,
  deeds: Deeds,
  last: Cut,
) {
  set_time_limit(2m)
  var toy = Toy(:blank)
  toy.recarve(cluster([Cut.groove(0, :east), :groove(0, :southwest)] + cuts))
  toy.drop_ghost(Vec2.zero(), 9)
  for deed in [Deed.pour(0)] + deeds + [Deed.cut(last)] { deed.apply(edit toy) }
  toy.let_go()
  twin = Toy.opened(SavedTable.of(toy))
  expect_alike(toy, twin)
  expect every marble, spot in toy.marbles.spots {
    spot is none or toy.beads.all[marble].to == twin.beads.all[marble].to
  }
}

test "a table that's held by hand is saved with the motor's loop" {
  var toy = mill()
  toy.hold_at(vec2(1, 0))
  expect reopened(toy).hand is none and reopened(toy).rocking == Motion.eight.rocking()
}

test "every tilt on the dial's rim is within reach" {
  for k in 0..100_000 {
    tilt = plane.tilt_of(shading.direction(F32(k) * math.tau / 100_000))
    expect tilt_within_reach((tilt.east, tilt.southeast)) == tilt
  }
}

test "every color that a bead can have opens" {
  var written = SavedTable.of(Toy(:blank))
  for k, edit marble in written.marbles {
    (glass, band) = (Glass.ruby.shifted(k), F32(k / 9 % 200) / 199)
    color = if k == 0 { white } else { glass.color().mix(glass.shifted(1).color(), band) }
    marble.color = (color.r, color.g, color.b)
  }

  expect written.resting().size == marble_count
}

// ## Files that have been edited

fn refusal_of(change: fn(edit SavedTable)) -> Refusal? {
  _ = open(edited_mill(change)) catch refusal { return refusal }
  none
}

test "what isn't a whole table is refused" {
  set_time_limit(2m)
  text = SavedTable.of(mill()).text()
  for other in [
    "",
    "\{}",
    "[1]",
    text[..text.size / 2],
    text + text,
    text.replace("table 1", "table 2"),
    text.replace(`"seat"`, `"saet"`),
    text.replace(`"holds": 5`, `"holds": 5.5`),
    text.replace(`"holds": 5`, `"holds": 99999999999999999999`),
  ] {
    expect open(other) fails Refusal.not_a_table
  }
}

test "marbles that the toy could never have are refused" {
  set_time_limit(2m)
  expect refusal_of(it => fill_pocket(edit it, 6)) == :overfull
  expect refusal_of(it => for k in 0..2 { it.marbles[k].seat = (14, 0) }) == :overfull
  expect refusal_of(it => it.marbles.push(copy it.marbles[9])) == :marble_count
  expect refusal_of(it => it.marbles.truncate(2399)) == :marble_count

  // The pocket covers the place that's one bead east of it.
  for seat in [(0, 0), (13, 0), (Int.max_value(), Int.min_value())] {
    expect refusal_of(it => it.marbles[9].seat = seat) == :bare_wood
    expect refusal_of(it => it.ghost = seat) == :bare_wood
  }

  for share in [F32(-0.1), 1.1, F32.nan()] {
    expect refusal_of(it => it.marbles[9].color.1 = share) == :bad_color
    expect refusal_of(it => it.marbles[9].grain = share) == :bad_color
  }
}

test "a carving that the toy could never have is refused" {
  set_time_limit(2m)
  for (holds, refusal) in [
    (13, some(Refusal.bad_pocket)),
    (1, :bad_pocket),
    (12, none),
    (2, none),
  ] {
    expect refusal_of(it => it.pockets.push(SavedPocket { at: (0, -16), holds })) == refusal
  }

  for at in [(9, 8), (-17, 1), (Int.min_value(), -1)] {
    expect refusal_of(it => it.pockets.push(SavedPocket { at, holds: 2 })) == :off_the_table
  }

  expect refusal_of(it => it.pockets.push(SavedPocket { at: (3, 0), holds: 4 })) == :double_pocket
  for (to, refusal) in [
    ((17, 0), some(Refusal.off_the_table)),
    ((14, 0), :bad_groove),
    ((16, 0), :bad_groove),
    ((15, 0), none),
  ] {
    expect refusal_of(it => it.grooves.push(SavedGroove { from: (16, 0), to })) == refusal
  }
}

test "a loop, a beat or a name that the toy could never have is refused" {
  set_time_limit(2m)
  expect refusal_of(it => it.tilts.truncate(71)) == :tilt_count
  expect refusal_of(it => it.tilts.push((0, 0))) == :tilt_count
  for tilt in [(39_000_000, 57_000_000), (1000, -1000), (0, 870), (1001, 500)] {
    expect refusal_of(it => it.tilts[71] = tilt) == :too_steep
  }

  for beat in [-1, 72] { expect refusal_of(it => it.beat = beat) == :bad_beat }
  for share in [F32(-0.1), 1, F32.nan()] { expect refusal_of(it => it.share = share) == :bad_beat }
  for name in [" ", "a".repeat(41)] { expect refusal_of(it => it.name = name) == :bad_name }
}

test "marbles that are added to a pocket by hand are all seen in it" {
  for text in [
    edited_mill(it => fill_pocket(edit it, 5)),
    edited_mill(it => for k in 3..5 { it.marbles[k] = copy it.marbles[0] }),
    edited_mill(it => {
      fill_pocket(edit it, 5)
      (it.marbles[3].bead, it.marbles[4].bead) = ((F32.nan(), 0), (0, 1e30))
    }),
  ] {
    toy = open(text)
    expect toy.marbles.counts.sum() == 5 and toy.marbles.in_cup == 2395
    points = toy.beads.all[..5].map(bead => bead.to)
    for k, point in points {
      expect (point - vec2(12, 0)).length() < 1.1
      expect points[..k].all(other => (other - point).length() > 0.5)
    }
  }
}

test "whatever is added to a table, it's either refused or plays and can be saved again" (
  groove: SavedGroove?,
  pocket: SavedPocket?,
  marble: SavedMarble?,
  tilt: Pair?,
  ghost: Pair?,
) {
  set_time_limit(2m)
  var written = SavedTable.of(mill())
  if groove is some(it) { written.grooves.push(it) }
  if pocket is some(it) { written.pockets.push(it) }
  if marble is some(it) { written.marbles[3] = it }
  if tilt is some(it) { written.tilts[0] = it }
  written.ghost = ghost
  var toy = Toy.opened(written) catch _ { return }
  toy.advance(1, 2)
  expect_alike(toy, Toy.opened(SavedTable.of(toy)))
}
