import json
import shading { vec2 }
import test_tabs { css, open_blank_tab, open_tab, role, wait }
import ./helpers/mills { shows_mill, tab_with_handmade_mill }
import ./helpers/pixels { color_near, is_hollow, look }
import ./helpers/readings { asks_on_reload, bob, is_pressed, not_saved, pumps_tally, stored, tally }
import ./helpers/tabs { carve_ring, click_all, desk, draw_loop, open_on, stroke }

with test_tabs

test "a reload keeps a carving, and doesn't ask" {
  set_time_limit(5m)
  tab = open_on(desk)
  carve_ring(tab)
  tab.reload()
  wait(250ms)
  expect tab.browser_messages().is_empty() and is_hollow(tab, vec2(0, -6.93))
}

test "the mill comes back after a reload, and again after Wheels is undone" {
  set_time_limit(5m)
  tab = tab_with_handmade_mill()
  before = bob(tab)
  tab.reload()
  wait(250ms)
  expect tab.browser_messages().is_empty() and shows_mill(tab) and bob(tab) == before
  expect tab.is_visible("Play") and tab.is_disabled("Undo") and is_pressed(tab, "Blank")

  look(tab)
  in_pocket =
    List.filled_by(12, k => color_near(tab, vec2(12, 0) + shading.direction(F32(k)) * 0.7))
  expect in_pocket.any(color => color.g > color.r + 50 and color.g > color.b + 30)
  tab.click("Overlay")
  look(tab)
  side = color_near(tab, vec2(16, 3.46))
  expect side.b > side.g + 20

  click_all(tab, ["Wheels", "Undo"])
  tab.reload()
  expect shows_mill(tab)
}

test "the table comes back without the tools, the overlay setting, the speed, the zoom or Undo" {
  set_time_limit(5m)
  tab = tab_with_handmade_mill()
  tab.type("Speed", "40")
  click_all(tab, ["Overlay", "×6", "Zoom in"])
  expect tab.value("Speed") == "40" and tab.is_enabled("Zoom out")
  expect not asks_on_reload(tab)
  wait(250ms)
  expect shows_mill(tab) and ["Carve", "×3", "Both"].all(label => is_pressed(tab, label))
  expect tab.has_text(css(".toolbox"), "Pockets of 7") and tab.value("Speed") == "15"
  expect tab.is_disabled("Zoom out") and tab.is_disabled("Undo")
}

test "each kind of change is saved without waiting for the page to be left" {
  set_time_limit(5m)
  tab = open_on(desk)
  expect stored(tab) is none
  var before = stored(tab)
  for label in ["Pause", "Wheels", "Eight", "Reverse", "Undo", "Redo"] {
    tab.click(label)
    expect stored(tab) != before
    before = stored(tab)
  }

  for label in ["Scoop", "Pour", "Trace", "Carve", "Pocket", "Fill"] {
    tab.click(label)
    stroke(tab, [vec2(8, 0), vec2(10, 3.46)])
    expect stored(tab) != before
    before = stored(tab)
  }

  draw_loop(tab, [vec2(0, 1)])
  expect stored(tab) != before
}

test "the beats that have been played are saved on pausing, hiding and leaving" {
  set_time_limit(5m)
  tab = open_on(desk)
  tab.click("Orbit")
  wait(500ms)
  way = each("pause", "hide", "leave")
  if way == "pause" { tab.click("Pause") }
  if way == "hide" { tab.hide() }
  before = bob(tab)
  if way == "leave" { tab.close() }
  :table(found, is_paused, _) =
    left.found_in(stored(open_blank_tab()) else "") else panic("it's saved")
  expect found.beat >= 7 and is_paused == (way == "pause")
  expect (F64(found.lean().y * 100) - before.1).abs() < 0.001
}

test "the page reopens with the table that was changed last, whichever tab is left last" {
  set_time_limit(2m)
  (first, second) = (open_tab("/"), open_tab("/"))
  first.click("Streets")
  second.click("Wheels")
  expect is_pressed(first, "Streets") and is_pressed(second, "Wheels")

  // None of these is a change.
  first.click("Pause")
  first.press("ctrl+shift+z")
  first.hide()
  for tab in each([first, second], [second, first]) { tab.close() }
  again = open_tab("/")
  expect is_pressed(again, "Wheels") and again.is_visible("Pause")
}

test "a tab takes over again with its next change, even if that's an Undo" {
  set_time_limit(2m)
  (first, second) = (open_tab("/"), open_tab("/"))
  click_all(first, ["Streets", "Blank"])
  second.click("Wheels")
  first.click("Undo")
  second.click("Pause")
  expect is_pressed(open_tab("/"), "Streets")
}

test "a tab that was only looked at doesn't undo what the one that made the change has saved" {
  set_time_limit(2m)
  author = open_tab("/")
  author.click("Streets")
  onlooker = open_tab("/")
  onlooker.click("Pause")
  author.click("Pause")
  onlooker.click("Play")
  for tab in [author, onlooker] { tab.close() }
  expect open_tab("/").is_visible("Play")
}

test "a table that has come back is still saved on pausing, whatever other tabs have looked at it" {
  set_time_limit(2m)
  tab = open_tab("/")
  tab.click("Streets")
  tab.reload()
  onlooker = open_tab("/")
  click_all(onlooker, ["Pause", "Play"])
  tab.click("Pause")
  onlooker.close()
  tab.reload()
  expect tab.is_visible("Play") and is_pressed(tab, "Streets")
}

test "neither Step nor Back makes a tab's table the one that the page reopens with" {
  set_time_limit(2m)
  (first, second) = (open_tab("/"), open_tab("/"))
  first.click("Streets")
  second.click("Wheels")
  wheels = stored(second)
  for key in [".", ".", ","] { first.press(key) }
  first.close()
  expect stored(second) == wheels
}

test "a save that fails is reported until one works, and loses nothing that was saved" {
  set_time_limit(5m)
  tab = tab_with_handmade_mill()
  tab.set_storage_full(true)

  // The work is saved, so there's nothing to ask about.
  tab.click("Wheels")
  expect tab.texts(role(:alert)).has(not_saved)
  tab.reload()
  expect shows_mill(tab) and tab.browser_messages().is_empty() and not tab.is_visible(not_saved)

  wait(250ms)
  stroke(tab, [vec2(0, 0), vec2(4, 0)])
  expect tab.is_visible(not_saved)
  tab.set_storage_full(false)
  tab.click("Play")
  expect not tab.is_visible(not_saved)
  tab.reload()
  expect tab.browser_messages().is_empty()
}

test "a table that can't be read is reported, and Pumps is shown" {
  set_time_limit(2m)
  tab = open_tab("/")
  tab.click("Streets")
  text = stored(tab) else panic("it's saved")
  tab.close()
  again = open_blank_tab()
  again.store(
    :local,
    left.key,
    each("", text[..text.size / 2], text.replace(`"holds":7`, `"holds":2`)),
  )
  again.visit("/")
  message = "The table that you left couldn't be read, so here is Pumps."
  expect again.is_visible(message) and tally(again) == pumps_tally
  again.click("Wheels")
  again.reload()
  expect not again.is_visible(message) and is_pressed(again, "Wheels")
}

test "someone who wants less motion finds the table paused" {
  tab = open_blank_tab()
  tab.set_reduced_motion(true)
  tab.visit("/")
  expect tab.is_visible("Play")
}

test "someone who wants less motion finds the table paused, even if they left it playing" {
  set_time_limit(2m)
  tab = open_blank_tab()
  tab.set_reduced_motion(true)
  tab.visit("/")
  click_all(tab, ["Streets", "Play"])
  tab.reload()
  expect is_pressed(tab, "Streets") and tab.is_visible("Play")
}

// A tab that's still open from an earlier release reads and writes these too.
test "the stored table's members keep their names, and a visit that only chose a loop has a 0" {
  set_time_limit(2m)
  (first, second) = (open_tab("/"), open_blank_tab())
  for _ in 0..2 { draw_loop(first, [vec2(0, 1)]) }
  first.click("Orbit")
  second.visit("/")
  second.click("Reverse")
  text = stored(second) else panic("it's saved")
  document = json.parse(text)
  expect document.root().entries().map(it => it.name) == ["stamp", "origin", "changes", "left"]
  expect document.at("changes").entries().map(it => it.value.int()) == [2, 0]
}

test "a table that an early release stored, with no version or mark of unkept work, comes back" {
  set_time_limit(2m)
  tab = open_tab("/")
  tab.click("Streets")
  text = stored(tab) else panic("it's saved")
  tab.close()
  written = text[(text.find_bytes(`"written"`) else panic("it has a table"))..].replace(
    `,"is_unkept":false`,
    "",
  )
  expect not written.contains("unkept")
  again = open_blank_tab()
  again.store(:local, left.key, `{"stamp":"old","left":{` + written)
  again.visit("/")
  expect is_pressed(again, "Streets")
  again.click("Pause")
  expect not asks_on_reload(again) and again.is_visible("Play")
}
