// The toy on the page, and all that changes it.
import page
import shading { Vec2 }
import ./editor { Editor }
import ./left
import ./names { Name }
import ./patterns { Pattern }
import ./rocking { Rocking }
import ./tools { Brush }
import ./toy { Toy }

pub var found = left.find()
pub var toy = if @found is :table(it, _, _) { it } else { Toy(:pumps) }
pub var beats_per_second = 15

pub var is_paused =
  @found is :table(_, true, _) or Window.matches_media("(prefers-reduced-motion: reduce)")

var editor = Editor(page.uuid(), if @found is :table(_, _, entry) { entry } else { none })
pub live is_stroking = @editor.is_stroking()
pub live can_undo = @editor.timeline.can_go(:undo)
pub live can_redo = @editor.timeline.can_go(:redo)
pub live can_go_back = @toy.can_go_back()
pub live ledger = @editor.ledger

pub fn advance(seconds: F32) {
  @editor.hold_stroke(edit @toy, seconds)
  @toy.advance(seconds, if @is_paused { 0 } else { seconds * F32(@beats_per_second) })
}

pub fn set_out(pattern: Pattern) {
  @editor.set_out(edit @toy, Toy(pattern, Random.below(1_000_000)))
}

pub fn open(opened: Toy) { @editor.set_out(edit @toy, opened) }

pub fn rename(name: Name) { @toy.rename(name) }

pub fn mark_kept() { @editor.mark_kept() }

pub fn set_speed(beats: Int) { @beats_per_second = beats }

pub fn toggle_pause() { @is_paused = not @is_paused }

pub fn step() {
  @is_paused = true
  @toy.step()
}

pub fn back() {
  if not @can_go_back { return }
  @is_paused = true
  @toy.back()
}

pub fn hold_at(lean: Vec2) { @editor.hold_at(edit @toy, lean) }

pub fn choose_loop(chosen: Rocking) { @editor.choose_loop(edit @toy, chosen) }

pub fn draw_loop(drawn: Rocking) { @editor.draw_loop(edit @toy, drawn) }

pub fn reverse() { choose_loop(@toy.rocking.reversed()) }

pub fn undo() { @editor.go(edit @toy, :undo) }

pub fn redo() { @editor.go(edit @toy, :redo) }

pub fn begin_stroke(brush: Brush, point: Vec2) { @editor.begin_stroke(@toy, brush, point) }

pub fn move_stroke(point: Vec2) { @editor.move_stroke(edit @toy, point) }

pub fn lift_stroke(point: Vec2, has_moved: Bool) {
  @editor.lift_stroke(edit @toy, point, has_moved)
}

pub fn interrupt_stroke() { @editor.interrupt_stroke(edit @toy) }
