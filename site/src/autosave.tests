import shading { vec2 }
import test_tabs { BrowserTab, css, open_blank_tab, open_tab, role, wait }
import ./helpers/mills { shows_mill, tab_with_handmade_mill }
import ./helpers/pixels { color_near, look }
import ./helpers/readings {
  asks_on_reload, bob, downloaded_text, is_pressed, not_saved, pumps_tally, stored, tally,
}
import ./helpers/tabs { begin_keeping, click_all, desk, draw_loop, keep_as, open_on, stroke }

with test_tabs

test "the mill comes back after a reload, and again after Wheels is undone" {
  set_time_limit(5m)
  tab = tab_with_handmade_mill()
  before = bob(tab)
  tab.reload()
  wait(250ms)
  expect tab.browser_messages().is_empty() and shows_mill(tab) and bob(tab) == before
  expect tab.is_visible("Play") and tab.is_disabled("Undo") and is_pressed(tab, "Blank")

  look(tab)
  in_pocket =
    List.filled_by(12, k => color_near(tab, vec2(12, 0) + shading.direction(F32(k)) * 0.7))
  expect in_pocket.any(color => color.g > color.r + 50 and color.g > color.b + 30)
  tab.click("Overlay")
  look(tab)
  side = color_near(tab, vec2(16, 3.46))
  expect side.b > side.g + 20

  click_all(tab, ["Wheels", "Undo"])
  tab.reload()
  expect shows_mill(tab)
}

test "each kind of change is saved without waiting for the page to be left" {
  set_time_limit(5m)
  tab = open_on(desk)
  expect stored(tab) is none
  var before = stored(tab)
  for label in ["Pause", "Wheels", "Eight", "Reverse", "Undo", "Redo"] {
    tab.click(label)
    expect stored(tab) != before
    before = stored(tab)
  }

  for label in ["Scoop", "Pour", "Trace", "Carve", "Pocket", "Fill"] {
    tab.click(label)
    stroke(tab, [vec2(8, 0), vec2(10, 3.46)])
    expect stored(tab) != before
    before = stored(tab)
  }

  draw_loop(tab, [vec2(0, 1)])
  expect stored(tab) != before
}

test "the beats that have been played are saved on pausing, hiding and leaving" {
  set_time_limit(5m)
  tab = open_on(desk)
  tab.click("Orbit")
  wait(500ms)
  way = each("pause", "hide", "leave")
  if way == "pause" { tab.click("Pause") }
  if way == "hide" { tab.hide() }
  before = bob(tab)
  if way == "leave" { tab.close() }
  :table(found, is_paused, _) =
    left.found_in(stored(open_blank_tab()) else "") else panic("it's saved")
  expect found.beat >= 7 and is_paused == (way == "pause")
  expect (F64(found.lean().y * 100) - before.1).abs() < 0.001
}

test "the page reopens with the table that was changed last, whichever tab is left last" {
  set_time_limit(2m)
  (first, second) = (open_tab("/"), open_tab("/"))
  first.click("Streets")
  second.click("Wheels")
  expect is_pressed(first, "Streets") and is_pressed(second, "Wheels")

  // None of these is a change.
  first.click("Pause")
  first.press("ctrl+shift+z")
  first.hide()
  for tab in each([first, second], [second, first]) { tab.close() }
  again = open_tab("/")
  expect is_pressed(again, "Wheels") and again.is_visible("Pause")
}

test "a tab takes over again with its next change, even if that's an Undo" {
  set_time_limit(2m)
  (first, second) = (open_tab("/"), open_tab("/"))
  click_all(first, ["Streets", "Blank"])
  second.click("Wheels")
  first.click("Undo")
  second.click("Pause")
  expect is_pressed(open_tab("/"), "Streets")
}

test "a tab that was only looked at doesn't undo what the one that made the change has saved" {
  set_time_limit(2m)
  author = open_tab("/")
  author.click("Streets")
  onlooker = open_tab("/")
  onlooker.click("Pause")
  author.click("Pause")
  onlooker.click("Play")
  for tab in [author, onlooker] { tab.close() }
  expect open_tab("/").is_visible("Play")
}

test "a table that has come back is still saved on pausing, whatever other tabs have looked at it" {
  set_time_limit(2m)
  tab = open_tab("/")
  tab.click("Streets")
  tab.reload()
  onlooker = open_tab("/")
  click_all(onlooker, ["Pause", "Play"])
  tab.click("Pause")
  onlooker.close()
  tab.reload()
  expect tab.is_visible("Play") and is_pressed(tab, "Streets")
}

test "a save that fails is reported until one works, and loses nothing that was saved" {
  set_time_limit(5m)
  tab = tab_with_handmade_mill()
  tab.set_storage_full(true)

  // The person's own work is saved, so there's nothing to ask about.
  tab.click("Wheels")
  expect tab.texts(role(:alert)).has(not_saved)
  tab.reload()
  expect shows_mill(tab) and tab.browser_messages().is_empty() and not tab.is_visible(not_saved)

  wait(250ms)
  stroke(tab, [vec2(0, 0), vec2(4, 0)])
  expect tab.is_visible(not_saved)
  tab.set_storage_full(false)
  tab.click("Play")
  expect not tab.is_visible(not_saved)
  tab.reload()
  expect tab.browser_messages().is_empty()
}

test "a table that can't be read is reported, and Pumps is shown" {
  set_time_limit(2m)
  tab = open_tab("/")
  tab.click("Streets")
  text = stored(tab) else panic("it's saved")
  tab.close()
  again = open_blank_tab()
  again.store(
    :local,
    left.key,
    each("", text[..text.size / 2], text.replace(`"holds":7`, `"holds":2`)),
  )
  again.visit("/")
  message = "The table that you left couldn't be read, so here is Pumps."
  expect again.is_visible(message) and tally(again) == pumps_tally
  again.click("Wheels")
  again.reload()
  expect not again.is_visible(message) and is_pressed(again, "Wheels")
}

test "someone who wants less motion finds the table paused, even if they left it playing" {
  set_time_limit(2m)
  tab = open_blank_tab()
  tab.set_reduced_motion(true)
  tab.visit("/")
  click_all(tab, ["Streets", "Play"])
  tab.reload()
  expect is_pressed(tab, "Streets") and tab.is_visible("Play")
}

// ## Work that another tab has displaced

// A drawn loop is work of one's own, and takes no GPU to make.
fn tab_with_drawn_loop() -> BrowserTab {
  tab = open_tab("/")
  draw_loop(tab, [vec2(0, 1)])
  tab
}

fn choose_wheels_elsewhere() { open_tab("/").click("Wheels") }

test "once another tab has chosen Wheels, leaving the mill asks, unless it's kept or downloaded" {
  set_time_limit(10m)
  tab = tab_with_handmade_mill()
  way = each("neither", "kept", "downloaded")
  if way == "kept" { keep_as(tab, "Mill") }
  if way == "downloaded" { _ = downloaded_text(tab) }
  choose_wheels_elsewhere()
  expect asks_on_reload(tab) == (way == "neither")
}

test "a tab that only chose Streets doesn't ask, and nor does one whose work was only looked at" {
  set_time_limit(2m)
  tab = open_tab("/")
  tab.click("Streets")
  choose_wheels_elsewhere()
  expect not asks_on_reload(tab)

  draw_loop(tab, [vec2(0, 1)])
  onlooker = open_tab("/")
  click_all(onlooker, ["Pause", "Step"])
  expect not asks_on_reload(tab)
}

test "work can still be kept once it's displaced, and stepping it isn't a change" {
  set_time_limit(2m)
  tab = tab_with_drawn_loop()
  choose_wheels_elsewhere()
  keep_as(tab, "Loop")
  click_all(tab, ["Step", "Step", "Back"])
  expect not asks_on_reload(tab)
}

test "work that's added after keeping is asked about" {
  set_time_limit(2m)
  tab = tab_with_drawn_loop()
  keep_as(tab, "Loop")
  draw_loop(tab, [vec2(1, 0)])
  choose_wheels_elsewhere()
  expect asks_on_reload(tab)
}

test "a keep that's declined, that fails or that's of another table doesn't count" {
  set_time_limit(5m)
  tab = open_tab("/")
  keep_as(tab, "Taken")
  draw_loop(tab, [vec2(0, 1)])
  choose_wheels_elsewhere()
  way = each("declined", "failed", "another")
  if way == "failed" { tab.set_storage_full(true) }
  if way == "another" { tab.click("Streets") }
  begin_keeping(tab, if way == "declined" { "Taken" } else { "Free" })
  if way == "declined" { tab.click("Cancel") }
  if way == "another" { choose_wheels_elsewhere() }
  expect asks_on_reload(tab)
}

test "a tab that has taken over again doesn't ask, unless it couldn't save" {
  set_time_limit(2m)
  tab = tab_with_drawn_loop()
  choose_wheels_elsewhere()
  is_full = each(false, true)
  tab.set_storage_full(is_full)
  tab.click("Reverse")
  expect asks_on_reload(tab) == is_full
}

test "work that the page has reopened with is still asked about, unless it was kept" {
  set_time_limit(5m)
  earlier = tab_with_drawn_loop()
  way = each("unkept", "downloaded before", "kept since")
  if way == "downloaded before" { _ = downloaded_text(earlier) }
  earlier.close()
  tab = open_tab("/")
  expect not asks_on_reload(tab)
  if way == "kept since" { keep_as(tab, "Loop") }
  choose_wheels_elsewhere()
  expect asks_on_reload(tab) == (way == "unkept")
}

test "a tab that sets aside the work that it opened with asks, whether or not it brings that back" {
  set_time_limit(2m)
  tab_with_drawn_loop().close()
  tab = open_tab("/")
  tab.click("Streets")
  if each(false, true) { tab.click("Undo") }
  choose_wheels_elsewhere()
  expect asks_on_reload(tab)
}

test "a tab that only looked at some work doesn't ask while its author carries on with it" {
  set_time_limit(2m)
  author = tab_with_drawn_loop()
  onlooker = open_tab("/")
  author.click("Pause")
  draw_loop(author, [vec2(1, 0)])
  expect not asks_on_reload(onlooker) and not asks_on_reload(author)
}

test "a change to an older copy of the same work doesn't count as carrying on with it" {
  set_time_limit(2m)
  author = tab_with_drawn_loop()
  stale = open_tab("/")
  draw_loop(author, [vec2(1, 0)])
  expect not asks_on_reload(author)
  stale.click("Reverse")
  expect asks_on_reload(author)
}

test "a tab asks once another has put a ready-made loop in place of the one that it drew" {
  set_time_limit(2m)
  author = tab_with_drawn_loop()
  open_tab("/").click("Orbit")
  expect asks_on_reload(author)
}

test "unkept work that was left before its changes were counted is still asked about" {
  set_time_limit(2m)
  tab = tab_with_drawn_loop()
  text = stored(tab) else panic("it's saved")
  tab.close()
  table = text[(text.find_bytes(`"left"`) else panic("it has a table"))..]
  again = open_blank_tab()
  again.store(:local, left.key, `{"stamp":"old","origin":"` + each("", "old") + `",` + table)
  again.visit("/")
  expect not asks_on_reload(again)
  again.click("Blank")
  expect asks_on_reload(again)
}

test "a table that was left before unkept work was marked still comes back" {
  set_time_limit(2m)
  tab = open_tab("/")
  tab.click("Streets")
  text = stored(tab) else panic("it's saved")
  tab.close()
  written = text[(text.find_bytes(`"written"`) else panic("it has a table"))..].replace(
    `,"is_unkept":false`,
    "",
  )
  expect not written.contains("unkept")
  again = open_blank_tab()
  again.store(:local, left.key, `{"stamp":"old","left":{` + written)
  again.visit("/")
  expect is_pressed(again, "Streets")
  again.click("Pause")
  expect not asks_on_reload(again) and again.is_visible("Play")
}

// ## Work that's behind Undo or Redo

test "keeping a table that Undo or Redo led to doesn't keep the mill" {
  set_time_limit(10m)
  tab = tab_with_handmade_mill()
  way = each("redone", "undone", "downloaded")
  click_all(tab, ["Streets", if way == "undone" { "Dividers" } else { "Undo" }])
  tab.click(if way == "undone" { "Undo" } else { "Redo" })
  if way == "downloaded" { _ = downloaded_text(tab) } else { keep_as(tab, "Streets") }
  choose_wheels_elsewhere()
  expect asks_on_reload(tab)
}

test "a second tab that opened with the mill asks once it has chosen Wheels, unless it undoes that" {
  set_time_limit(10m)
  tab_with_handmade_mill().reload()
  second = open_on(desk)
  second.click("Wheels")
  is_undone = each(false, true)
  if is_undone { second.click("Undo") }
  expect shows_mill(second) == is_undone
  expect asks_on_reload(second) == not is_undone and shows_mill(second) == is_undone
}

test "a single tab asks while the mill is unkept and behind Undo" {
  set_time_limit(10m)
  tab = tab_with_handmade_mill()
  way = each("set aside", "later work kept", "brought back", "kept")
  if way == "kept" { keep_as(tab, "Mill") }
  tab.click("Wheels")
  if way == "brought back" { tab.click("Undo") }
  if way == "later work kept" {
    draw_loop(tab, [vec2(0, 1)])
    keep_as(tab, "Loop")
  }

  expect asks_on_reload(tab) == (way is "set aside" | "later work kept")
}

test "a tab that only chose tables and ready-made loops doesn't ask" {
  set_time_limit(2m)
  tab = open_tab("/")
  click_all(tab, ["Blank", "Eight", "Reverse", "Wheels", "Undo", "Undo", "Redo"])
  expect not asks_on_reload(tab)
}

test "once Redo has taken the mill's author to Wheels, both tabs that have the mill ask" {
  set_time_limit(5m)
  first = tab_with_handmade_mill()
  click_all(first, ["Wheels", "Undo"])
  second = open_on(desk)
  second.click("Overlay")
  expect shows_mill(second)
  first.click("Redo")
  expect asks_on_reload(first) and asks_on_reload(second)
}

test "going back to the kept mill by Undo isn't work, but one more groove is" {
  set_time_limit(10m)
  tab = tab_with_handmade_mill()
  keep_as(tab, "Mill")
  click_all(tab, ["Streets", "Undo", "Carve"])
  is_carved = each(false, true)
  if is_carved { stroke(tab, [vec2(0, 0), vec2(4, 0)]) }
  choose_wheels_elsewhere()
  expect asks_on_reload(tab) == is_carved
}

test "work that's only still saved because a later save failed isn't saved over on leaving" {
  set_time_limit(2m)
  tab = tab_with_drawn_loop()
  tab.set_storage_full(true)
  tab.click("Reverse")
  tab.click("Blank")
  tab.set_storage_full(false)
  expect not asks_on_reload(tab) and tally(tab) == pumps_tally and not is_pressed(tab, "Clover")
}
