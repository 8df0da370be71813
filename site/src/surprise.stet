// A random carving of closed loops, which is the same in each sixth of the table.
import random
import ./carving { Carving, Dot, Groove, dots }
import ./chisel { Chisel }
import ./lattice { Direction }
import ./track { Capacity }

// Each is six copies of one loop, and no two touch. The large ones are tried first, and smaller
// ones then fill the gaps.
pub fn loops(seed: Int) -> List<Carving> {
  var rng = random.new(u64(seed)), kept = List<Carving>(), taken = Set<Dot>()
  for longest_side in reverse 1..=6 {
    for _ in 0..250 {
      start = dots[rng.below(dots.size)]
      sides = random_sides(edit rng, longest_side)
      passed = six_copies(outline(start, sides))
      if not passed.all(at => at.is_on_table() and not taken.has(at)) { continue }
      if Set.of(passed).size < passed.size { continue }
      for dot in passed { taken.add(dot) }
      kept.push(cut_loop(start, sides, 3 + 2 * rng.below(3)).repeated(6))
    }
  }

  kept
}

// The lengths of a hexagon's sides, in the order of the directions. Opposite sides all differ by
// the same amount, or it wouldn't close.
fn random_sides(edit rng: random.Rng, longest: Int) -> List<Int> {
  (a, b, c) = (longest, rng.below(longest + 1), 1 + rng.below(longest))
  skew = rng.below(min(a, c) + 1)
  sides = [a, b, c, a - skew, b + skew, c - skew]
  turn = rng.below(6)
  sides[turn..] + sides[..turn]
}

fn outline(start: Dot, sides: [Int]) -> List<Dot> {
  var passed = List<Dot>(), at = start
  for k, direction in Direction.all {
    for _ in 0..sides[k] {
      at = at.moved(direction)
      passed.push(at)
    }
  }

  passed
}

fn six_copies(passed: [Dot]) -> List<Dot> {
  passed.flat_map(dot => List.filled_by(6, sixths => dot.turned(sixths)))
}

fn cut_loop(start: Dot, sides: [Int], capacity: Capacity) -> Carving {
  var chisel = Chisel(start.q, start.r)
  for k, direction in Direction.all {
    chisel.go(direction, sides[k])
    chisel.pocket(capacity)
  }

  chisel.carving
}

// A few grooves from one loop to another, which let marbles stray.
pub fn bridges(loops: [Carving], seed: Int) -> Carving {
  var rng = random.new(u64(seed)), cut = Carving()
  for _ in 0..60 {
    groove = Groove(dots[rng.below(dots.size)], Direction.all[rng.below(6)])
    here = loops.find_where(it => not it.ways_out(groove.from).is_empty()) else continue
    there = loops.find_where(it => not it.ways_out(groove.to()).is_empty()) else continue
    if here != there and cut.grooves.size < 4 { cut.cut(groove) }
  }

  cut.repeated(6)
}

test "each seed gives its own loops, which are closed, and have bridges between them" {
  seed = each(0..5)
  made = loops(seed)
  expect made.size >= 5 and made != loops(seed + 1) and not bridges(made, seed).grooves.is_empty()
  expect made.all(it => dots.all(dot => it.ways_out(dot).size is 0 | 2))
}
