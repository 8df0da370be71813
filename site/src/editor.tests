import shading { vec2 }
import ./carving { Carving }
import ./leaving
import ./rocking { Motion }
import ./tools { Tool }
import ./toy
import ./helpers/carvings { cluster }
import ./helpers/toys { is_at_rest, seen }

// What a hand can do. With two hands, or a key, these come in any order.
type Act =
  | press(Tool, Spot)
  | drag(Spot)
  | lift(Spot, has_moved: Bool)
  | interrupt
  | frame
  | hold(Spot)
  | choose(Motion)
  | reverse
  | set_out

type Along = Int where -6 <= it <= 6
type Spot = (Along, Along)

// Each act makes at most two steps, and Undo keeps twenty.
type Acts = List<Act> where it.size <= 9

fn point_of(spot: Spot) -> Vec2 { vec2(F32(spot.0), F32(spot.1)) }

fn small_table() -> Toy {
  var toy = Toy(:blank)
  toy.recarve(cluster([:groove(0, :east), :groove(1, :southwest)]))
  for x in [F32(0), 4] { toy.pour(vec2(x, 0), 1, shading.white) }
  toy
}

fn Act.apply(self, edit editor: Editor, edit toy: Toy) {
  match self {
    :press(tool, spot) => if not editor.is_stroking() {
      editor.begin_stroke(toy, Brush { tool }, point_of(spot))
    }
    :drag(spot) => editor.move_stroke(edit toy, point_of(spot))
    :lift(spot, has_moved) => editor.lift_stroke(edit toy, point_of(spot), has_moved)
    :interrupt => editor.interrupt_stroke(edit toy)
    :frame => {
      editor.hold_stroke(edit toy, 0.1)
      toy.advance(0.1, 1.5)
    }
    :hold(spot) => editor.hold_at(edit toy, point_of(spot) / 9)
    :choose(motion) => editor.choose_loop(edit toy, motion.rocking())
    :reverse => editor.choose_loop(edit toy, toy.rocking.reversed())
    :set_out => editor.set_out(edit toy, small_table())
  }
}

// What a person has made of the toy.
data Made { carving: Carving, rocking: Rocking, in_cup: Size }

fn made_of(toy: Toy) -> Made {
  Made { carving: toy.carving, rocking: toy.rocking, in_cup: toy.marbles.in_cup }
}

test "undoing only goes back in time, as far as the start, and redoing retraces it" (
  tool: Tool,
  acts: Acts,
  end: Spot,
  has_moved: Bool,
) {
  var editor = Editor(), toy = small_table(), past: List<Made> = [made_of(toy)]
  for act in [Act.press(tool, (0, 0)), :drag((4, 0)), :frame] + acts + [Act.lift(end, has_moved)] {
    act.apply(edit editor, edit toy)
    past.push(made_of(toy))
  }

  var undone = List<Made>()
  while editor.timeline.can_go(:undo) {
    undone.push(made_of(toy))
    editor.go(edit toy, :undo)
    expect past.has(made_of(toy))
    past.truncate((past.find_last_where(made => made == made_of(toy)) else 0) + 1)
  }

  expect made_of(toy) == past[0]
  for made in undone.reversed() {
    editor.go(edit toy, :redo)
    expect made_of(toy) == made
  }
}

test "a stray finger doesn't take back a stroke that's well under way" {
  var editor = Editor(), toy = Toy(:blank)
  for act in [Act.press(:carve, (-4, 0)), :drag((4, 0))]
      + List.filled(4, Act.frame)
      + [Act.interrupt] {
    act.apply(edit editor, edit toy)
  }

  expect toy.carving.grooves.size == 6 and not editor.is_stroking()
  editor.go(edit toy, :undo)
  expect toy.carving.grooves.is_empty()
}

// The page saves whenever the latest change's number goes up.
test "once the hands are off the table, any change to it has been counted" (
  tool: Tool,
  acts: Acts,
  end: Spot,
  has_moved: Bool,
) {
  var editor = Editor(), toy = small_table(), counted = (0, made_of(toy), toy.ghost?.seat())
  for act in [Act.press(tool, (0, 0)), :drag((4, 0))] + acts + [Act.lift(end, has_moved)] {
    act.apply(edit editor, edit toy)
    now = (editor.ledger.latest_change, made_of(toy), toy.ghost?.seat())
    if editor.ledger.latest_change != counted.0 { counted = copy now }

    // The ghost's own rolling isn't a change.
    if act is :frame { counted.2 = now.2 }
    expect editor.is_stroking() or now == counted
  }
}

fn latest(editor: Editor) -> (Int, Int) { (editor.ledger.latest_change, editor.ledger.latest_work) }

test "undoing and redoing are work if that step was, and nothing without a step" {
  var editor = Editor(), toy = small_table()
  editor.go(edit toy, :undo)
  expect editor.ledger.latest_change == 0
  Act.reverse.apply(edit editor, edit toy)
  editor.go(edit toy, :undo)
  expect latest(editor) == (2, 0)

  for act in [Act.press(:scoop, (0, 0)), :lift((0, 0), false), :set_out] {
    act.apply(edit editor, edit toy)
  }

  expect latest(editor) == (4, 3)
  editor.go(edit toy, :undo)
  expect latest(editor) == (5, 3)
  editor.go(edit toy, :undo)
  expect latest(editor) == (6, 6)
  for _ in 0..2 { editor.go(edit toy, :redo) }
  expect latest(editor) == (8, 7)
}

fn unkept_tables(editor: Editor) -> List<Bool> { editor.ledger.entries.map(it => it.is_unkept) }

test "a stroke or a drawn loop is work on each table that it changes" {
  var editor = Editor(), toy = small_table()
  for act in [
    Act.press(:carve, (0, 0)), :drag((-4, 0)), :set_out, :set_out, :drag((-6, 4)),
    :lift((-6, 4), true),
  ] {
    act.apply(edit editor, edit toy)
  }

  for act in [Act.set_out, :hold((0, 6)), :set_out] { act.apply(edit editor, edit toy) }
  editor.draw_loop(edit toy, Rocking.drawn([vec2(0, 1)]) else panic("it has a lean"))
  expect unkept_tables(editor) == [true, false, true, false, true]
}

test "a loop that's chosen while the table is held ends the hold's step, and is work" {
  var editor = Editor(), toy = small_table()
  for act in [Act.hold((0, 6)), :choose(:orbit)] { act.apply(edit editor, edit toy) }
  expect unkept_tables(editor) == [true]
  editor.go(edit toy, :undo)
  expect made_of(toy) == made_of(small_table()) and not editor.timeline.can_go(:undo)
}

test "another tab can carry on with work by adding to it, but not by taking some away" {
  var author = Editor("author"), toy = small_table()
  for act in [Act.press(:pocket, (4, 0)), :drag((4, 0)), :lift((4, 0), true)] {
    act.apply(edit author, edit toy)
  }

  expect latest(author) == (1, 1)
  onlooker = Editor("onlooker", author.ledger.entries[0])
  way = each(Tool.carve, :pocket, :pour, :fill, :scoop, none)
  if way is some(tool) {
    for act in [Act.press(tool, (0, 0)), :drag((-4, 0)), :drag((4, 0)), :lift((4, 0), true)] {
      act.apply(edit author, edit toy)
    }
  } else {
    author.go(edit toy, :undo)
  }

  expect latest(author) == (2, 2)
  expect leaving.would_lose_work(onlooker.ledger, author.ledger.entries[0].version)
    == (way is none | some(:fill) | some(:scoop))
}

// ## Going back

type Move = act(Act) | step | back | undo | redo
type Moves = List<Move> where it.size <= 16

test "whatever has been done, Back changes no work, and Step then gives the same table again" (
  tool: Tool,
  moves: Moves,
  end: Spot,
  has_moved: Bool,
) {
  set_time_limit(2m)
  var editor = Editor(), toy = small_table()
  toy.drop_ghost(Vec2.zero(), 1)
  for move in [Move.step, :act(:press(tool, (0, 0))), :step]
      + moves
      + [Move.act(:lift(end, has_moved))] {
    match move {
      :act(act) => act.apply(edit editor, edit toy)
      :step => toy.step()
      :back => toy.back()
      :undo => editor.go(edit toy, :undo)
      :redo => editor.go(edit toy, :redo)
    }

    var twin = copy toy, beats = 0
    while twin.can_go_back() {
      twin.back()
      beats += 1
      expect made_of(twin) == made_of(toy) and is_at_rest(twin)
    }

    for _ in 0..beats { twin.step() }
    expect seen(twin) == seen(toy) and twin.lean() == toy.lean()
  }
}

test "Undo and Redo bring back a table with no beats, and cost none if there's no step" {
  var editor = Editor(), toy = small_table()
  toy.step()
  editor.go(edit toy, :undo)
  editor.go(edit toy, :redo)
  expect toy.can_go_back()
  for act in each(
    [Act.reverse, :frame, :frame],
    [Act.press(:scoop, (0, 0)), :lift((0, 0), false), :frame],
  ) {
    act.apply(edit editor, edit toy)
  }

  editor.go(edit toy, :undo)
  expect not toy.can_go_back()
  toy.step()
  editor.go(edit toy, :redo)
  expect not toy.can_go_back()
}

test "a pinch gives Back the beats that its first finger cost" {
  var editor = Editor(), toy = small_table()
  toy.step()
  for act in [Act.press(:carve, (-4, 0)), :drag((4, 0))] { act.apply(edit editor, edit toy) }
  expect not toy.can_go_back()
  editor.interrupt_stroke(edit toy)
  toy.back()
  expect seen(toy) == seen(small_table())
}
