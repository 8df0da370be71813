// A stroke that hasn't been let go of, and what it has done so far.
import ./ledger { Change }
import ./tools { Stroke }
import ./toy { Toy }

// The two fingers of a pinch land within this many seconds of each other.
const pinch_seconds: F32 = 0.3

// `before` is the toy that undoing it would bring back.
pub data Underway { stroke: Stroke, before: Toy, seconds: F32 = 0 }

pub fn Underway.hold(edit self, edit toy: Toy, seconds: F32) {
  @seconds += seconds
  @stroke.hold(edit toy, seconds)
}

pub fn Underway.may_be_pinch(self) -> Bool { @seconds < pinch_seconds }

// It's none if the stroke has left the carving and the cup as they were.
pub fn Underway.work_on(self, toy: Toy) -> Change? {
  if toy.carving == @before.carving and toy.marbles.in_cup == @before.marbles.in_cup { return none }
  has_taken_away = toy.carving.grooves.size < @before.carving.grooves.size
    or toy.carving.pockets.size < @before.carving.pockets.size
    or toy.marbles.in_cup > @before.marbles.in_cup
  if has_taken_away { Change.removal } else { Change.addition }
}
