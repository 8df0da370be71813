// Two tabs are used at random, and each reload is judged by README.md's rule for asking.
import random
import shading { vec2 }
import test_tabs { BrowserTab, open_tab }
import ./helpers/readings { asks_on_reload, downloaded_text }
import ./helpers/tabs { draw_loop }

with test_tabs

type Act = draw | reverse | set_out | undo | redo | download | reload

// A table is the numbers of the acts that made it, beginning with the one that set it out. `work`
// has just those that are work.
data Table { acts: List<Int>, work: List<Int>, is_unkept: Bool = false }

// Where Undo or Redo can stop. `table` is a place in the tab's tables, and `is_work` is whether
// work led here.
data Stop { table: Int, is_work: Bool = false }

// It's `is_current` if no other tab has made a change since it was opened or last made one.
data Visit { tables: List<Table>, stops: List<Stop>, at: Int = 0, is_current: Bool = true }

fn Visit.new(take first: Table) -> Visit { Visit { tables: [first], stops: [Stop { table: 0 }] } }

fn Visit.shown(self) -> edit Table { @tables[@stops[@at].table] }

fn Visit.add_stop(edit self, stop: Stop) {
  @stops.truncate(@at + 1)
  @stops.push(stop)
  @at += 1
}

// Returns whether the act changed anything.
fn Visit.change(edit self, act: Act, number: Int) -> Bool {
  (before, was_at) = (copy @stops[@at], @at)
  match act {
    :draw | :reverse => @add_stop(Stop { table: before.table, is_work: act == :draw })
    :set_out => {
      @tables.push(Table { acts: [number], work: [number] })
      @add_stop(Stop { table: @tables.size - 1 })
    }
    :undo => @at = max(@at - 1, 0)
    :redo => @at = min(@at + 1, @stops.size - 1)
    :download | :reload => {}
  }

  if @at == was_at { return false }
  if @stops[@at].table == before.table { @shown().acts.push(number) }
  if @stops[max(@at, was_at)].is_work {
    @shown().work.push(number)
    @shown().is_unkept = true
  }

  true
}

fn has_work_of(later: Table, earlier: Table) -> Bool { earlier.work.all(it => later.work.has(it)) }

fn Act.perform(self, tab: BrowserTab) {
  match self {
    :draw => draw_loop(tab, [vec2(0, 1)])
    :reverse => tab.click("Reverse")
    :set_out => tab.click("Blank")
    :undo => tab.press("ctrl+z")
    :redo => tab.press("ctrl+shift+z")
    :download => _ = downloaded_text(tab)
    :reload => {}
  }
}

// Each says whether it's in the second tab. Neither tab gets as far as Undo's twenty steps.
fn session(seed: Int) -> List<(Bool, Act)> {
  var rng = random.new(seed)
  List.filled_by(30, _ => (rng.below(2) == 1, Act.all[rng.below(Act.all.size)]))
}

// A session takes seconds in the browser, so there are only a few.
test "whatever two tabs do, leaving one asks if it would cost unkept work, and not if it's all saved" {
  set_time_limit(10m)
  acts = session(each(0..8))
  first = open_tab("/")
  for act in [Act.set_out, :draw] { act.perform(first) }
  expect not asks_on_reload(first)
  tabs = [first, open_tab("/")]
  var saved = Table { acts: [-1], work: [-1], is_unkept: true }
  var visits = List.filled(2, Visit(saved))
  for number, (is_second, act) in acts + [(false, Act.reload), (true, Act.reload)] {
    k = if is_second { 1 } else { 0 }
    act.perform(tabs[k])
    if visits[k].change(act, number) {
      saved = visits[k].shown()
      (visits[k].is_current, visits[1 - k].is_current) = (true, false)
    } else if act == :download {
      visits[k].shown().is_unkept = false
      if visits[k].is_current { saved.is_unkept = false }
    } else if act == :reload {
      (visit, asks) = (copy visits[k], asks_on_reload(tabs[k]))
      in_reach = visit.stops.map(stop => visit.tables[stop.table])
      if in_reach.any(it => it.is_unkept and not has_work_of(saved, it)) { expect asks }
      if visit.tables.all(it => not it.is_unkept or it.acts == saved.acts) { expect not asks }
      visits[k] = Visit(saved)
    }
  }
}
