// When the browser asks before you leave. leaving_model.tests tries it at random too.
import shading { vec2 }
import test_tabs { BrowserTab, open_blank_tab, open_tab, wait }
import ./left
import ./tools { Tool }
import ./helpers/mills { carve_fifth_groove, shows_mill, tab_with_handmade_mill }
import ./helpers/readings {
  asks_on_reload, caption, downloaded_grooves, downloaded_text, empty_tally, is_pressed,
  pumps_tally, stored, tally,
}
import ./helpers/tabs {
  begin_keeping, click_all, desk, draw_loop, keep_as, open_kept, open_on, stroke,
}

with test_tabs

// A drawn loop is work, and takes no GPU to make.
fn tab_with_drawn_loop() -> BrowserTab {
  tab = open_tab("/")
  draw_loop(tab, [vec2(0, 1)])
  tab
}

fn choose_wheels_elsewhere() { open_tab("/").click("Wheels") }

// ## Work that another tab has displaced

test "once another tab has chosen Wheels, leaving the mill asks, unless it's kept or downloaded" {
  set_time_limit(10m)
  tab = tab_with_handmade_mill()
  way = each("neither", "kept", "downloaded")
  if way == "kept" { keep_as(tab, "Mill") }
  if way == "downloaded" { _ = downloaded_text(tab) }
  choose_wheels_elsewhere()
  expect asks_on_reload(tab) == (way == "neither")
}

test "a tab that only chose Streets doesn't ask, and nor does one whose work was only looked at" {
  set_time_limit(2m)
  tab = open_tab("/")
  tab.click("Streets")
  choose_wheels_elsewhere()
  expect not asks_on_reload(tab)

  draw_loop(tab, [vec2(0, 1)])
  onlooker = open_tab("/")
  click_all(onlooker, ["Pause", "Step"])
  expect not asks_on_reload(tab)
}

test "work can still be kept once it's displaced, and stepping it isn't a change" {
  set_time_limit(2m)
  tab = tab_with_drawn_loop()
  choose_wheels_elsewhere()
  keep_as(tab, "Loop")
  click_all(tab, ["Step", "Step", "Back"])
  expect not asks_on_reload(tab)
}

test "work that's added after keeping is asked about" {
  set_time_limit(2m)
  tab = tab_with_drawn_loop()
  keep_as(tab, "Loop")
  draw_loop(tab, [vec2(1, 0)])
  choose_wheels_elsewhere()
  expect asks_on_reload(tab)
}

test "a keep that's declined, that fails or that's of another table doesn't count" {
  set_time_limit(5m)
  tab = open_tab("/")
  keep_as(tab, "Taken")
  draw_loop(tab, [vec2(0, 1)])
  choose_wheels_elsewhere()
  way = each("declined", "failed", "another")
  if way == "failed" { tab.set_storage_full(true) }
  if way == "another" { tab.click("Streets") }
  begin_keeping(tab, if way == "declined" { "Taken" } else { "Free" })
  if way == "declined" { tab.click("Cancel") }
  if way == "another" { choose_wheels_elsewhere() }
  expect asks_on_reload(tab)
}

test "a tab that has taken over again doesn't ask, unless it couldn't save" {
  set_time_limit(2m)
  tab = tab_with_drawn_loop()
  choose_wheels_elsewhere()
  is_full = each(false, true)
  tab.set_storage_full(is_full)
  tab.click("Reverse")
  expect asks_on_reload(tab) == is_full
}

test "work that the page has reopened with is still asked about, unless it was kept" {
  set_time_limit(5m)
  earlier = tab_with_drawn_loop()
  way = each("unkept", "downloaded before", "kept since")
  if way == "downloaded before" { _ = downloaded_text(earlier) }
  earlier.close()
  tab = open_tab("/")
  expect not asks_on_reload(tab)
  if way == "kept since" { keep_as(tab, "Loop") }
  choose_wheels_elsewhere()
  expect asks_on_reload(tab) == (way == "unkept")
}

test "a tab that sets aside the work that it opened with asks, whether or not it brings that back" {
  set_time_limit(2m)
  tab_with_drawn_loop().close()
  tab = open_tab("/")
  tab.click("Streets")
  if each(false, true) { tab.click("Undo") }
  choose_wheels_elsewhere()
  expect asks_on_reload(tab)
}

test "a tab that only looked at some work doesn't ask while its author carries on with it" {
  set_time_limit(2m)
  author = tab_with_drawn_loop()
  onlooker = open_tab("/")
  author.click("Pause")
  draw_loop(author, [vec2(1, 0)])
  expect not asks_on_reload(onlooker) and not asks_on_reload(author)
}

test "a tab that only shows the mill asks once its author scoops, but not if they carve" {
  set_time_limit(10m)
  first = tab_with_handmade_mill()
  second = open_tab("/")
  expect shows_mill(second)
  is_scooped = each(false, true)
  if is_scooped {
    first.click("Scoop")
    stroke(first, [vec2(12, 0)])
    expect tally(first) == empty_tally
  } else {
    carve_fifth_groove(first)
  }

  expect asks_on_reload(second) == is_scooped and not asks_on_reload(first)
  expect downloaded_grooves(second).size == if is_scooped { 4 } else { 5 }
}

test "a change to an older copy of the same work doesn't count as carrying on with it" {
  set_time_limit(2m)
  author = tab_with_drawn_loop()
  stale = open_tab("/")
  draw_loop(author, [vec2(1, 0)])
  expect not asks_on_reload(author)
  stale.click("Reverse")
  expect asks_on_reload(author)
}

test "a tab asks once another has put a ready-made loop in place of the one that it drew" {
  set_time_limit(2m)
  author = tab_with_drawn_loop()
  open_tab("/").click("Orbit")
  expect asks_on_reload(author)
}

test "unkept work that an early release stored, with only an origin, is asked about" {
  set_time_limit(2m)
  tab = tab_with_drawn_loop()
  text = stored(tab) else panic("it's saved")
  tab.close()
  table = text[(text.find_bytes(`"left"`) else panic("it has a table"))..]
  again = open_blank_tab()
  again.store(:local, left.key, `{"stamp":"old","origin":"` + each("", "old") + `",` + table)
  again.visit("/")
  expect not asks_on_reload(again)
  again.click("Blank")
  expect asks_on_reload(again)
}

// ## Work that's behind Undo or Redo

test "keeping a table that Undo or Redo led to doesn't keep the mill" {
  set_time_limit(10m)
  tab = tab_with_handmade_mill()
  way = each("redone", "undone", "downloaded")
  click_all(tab, ["Streets", if way == "undone" { "Dividers" } else { "Undo" }])
  tab.click(if way == "undone" { "Undo" } else { "Redo" })
  if way == "downloaded" { _ = downloaded_text(tab) } else { keep_as(tab, "Streets") }
  choose_wheels_elsewhere()
  expect asks_on_reload(tab)
}

test "a second tab that opened with the mill asks once it has chosen Wheels, unless it undoes that" {
  set_time_limit(10m)
  tab_with_handmade_mill().reload()
  second = open_on(desk)
  second.click("Wheels")
  is_undone = each(false, true)
  if is_undone { second.click("Undo") }
  expect shows_mill(second) == is_undone
  expect asks_on_reload(second) == not is_undone and shows_mill(second) == is_undone
}

test "a single tab asks while the mill is unkept and behind Undo" {
  set_time_limit(10m)
  tab = tab_with_handmade_mill()
  way = each("set aside", "later work kept", "brought back", "kept")
  if way == "kept" { keep_as(tab, "Mill") }
  tab.click("Wheels")
  if way == "brought back" { tab.click("Undo") }
  if way == "later work kept" {
    draw_loop(tab, [vec2(0, 1)])
    keep_as(tab, "Loop")
  }

  expect asks_on_reload(tab) == (way is "set aside" | "later work kept")
}

test "opening the kept mill over one that has another groove asks, and the kept one comes back" {
  set_time_limit(5m)
  tab = tab_with_handmade_mill()
  keep_as(tab, "Mill")
  wait(1s)
  carve_fifth_groove(tab)
  open_kept(tab, "Mill")
  expect downloaded_grooves(tab).size == 4
  expect asks_on_reload(tab)
  expect caption(tab) == "Mill" and downloaded_grooves(tab).size == 4
}

test "a tab that only chose tables and ready-made loops doesn't ask" {
  set_time_limit(2m)
  tab = open_tab("/")
  click_all(tab, ["Blank", "Eight", "Reverse", "Wheels", "Undo", "Undo", "Redo"])
  expect not asks_on_reload(tab)
}

test "once Redo has taken the mill's author to Wheels, both tabs that have the mill ask" {
  set_time_limit(5m)
  first = tab_with_handmade_mill()
  click_all(first, ["Wheels", "Undo"])
  second = open_on(desk)
  second.click("Overlay")
  expect shows_mill(second)
  first.click("Redo")
  expect asks_on_reload(first) and asks_on_reload(second)
}

test "going back to the kept mill by Undo isn't work, but one more groove is" {
  set_time_limit(10m)
  tab = tab_with_handmade_mill()
  keep_as(tab, "Mill")
  click_all(tab, ["Streets", "Undo", "Carve"])
  is_carved = each(false, true)
  if is_carved { stroke(tab, [vec2(0, 0), vec2(4, 0)]) }
  choose_wheels_elsewhere()
  expect asks_on_reload(tab) == is_carved
}

// ## Work that couldn't be saved

test "with no room to save, the page asks exactly if the person has done some work" {
  set_time_limit(5m)
  tab = open_on(desk)
  tab.set_storage_full(true)
  click_all(tab, ["Wheels", "Eight", "Reverse", "Trace"])
  stroke(tab, [vec2(4, 0)])
  tab.reload()
  expect tab.browser_messages().is_empty()

  draw_loop(tab, [vec2(0, 1)])
  tab.reload()
  expect tab.browser_messages().size == 1

  // Choosing another table only puts their work behind Undo.
  for done, tool in Tool.all.filter(tool => tool != :trace) {
    wait(100ms)
    tab.click(tool.label)
    stroke(tab, [vec2(0, -20.78), vec2(0, -10)])
    tab.click("Blank")
    tab.reload()
    expect tab.browser_messages().size == done + 2
  }
}

test "work that's only still saved because a later save failed isn't saved over on leaving" {
  set_time_limit(2m)
  tab = tab_with_drawn_loop()
  tab.set_storage_full(true)
  tab.click("Reverse")
  tab.click("Blank")
  tab.set_storage_full(false)
  expect not asks_on_reload(tab) and tally(tab) == pumps_tally and not is_pressed(tab, "Clover")
}
