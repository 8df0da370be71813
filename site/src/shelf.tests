import shading { vec2 }
import test_tabs { BrowserTab, becomes_true, css, open_blank_tab, open_tab, wait }
import ./left
import ./names { BadName }
import ./saved { Refusal }
import ./helpers/mills {
  carve_fifth_groove, mill_tally, open_mill_file, shows_mill, tab_with_handmade_mill,
}
import ./helpers/readings {
  caption, downloaded, downloaded_grooves, downloaded_text, empty_tally, is_pressed, not_saved,
  pumps_tally, stored, tally, toast,
}
import ./helpers/tabs {
  begin_keeping, click_all, desk, draw_loop, keep_as, open_file, open_kept, open_on, show_shelf,
  stroke,
}
import ./helpers/toys { edited_mill, largest }

with test_tabs

fn names_in(tab: BrowserTab) -> List<Text> {
  show_shelf(tab)
  tab.texts(css(".shelf .name"))
}

// A tab with no GPU, whose table stays as it is. It shows the mill, which is kept as "Mill".
fn tab_with_kept_mill() -> BrowserTab {
  tab = open_tab("/")
  open_mill_file(tab)
  keep_as(tab, "  Mill  ")
  tab
}

test "typing a name works no shortcut, and the latest table is listed first" {
  set_time_limit(2m)
  tab = tab_with_kept_mill()
  expect names_in(tab) == ["Mill"]
  click_all(tab, ["Close", "Streets", "Pour", "Shelf"])
  for key in ["shift+r", "o", "p", "e", "space", "1", "enter"] { tab.press(key) }
  expect names_in(tab) == ["Rope 1", "Mill"]
  tab.press("escape")
  expect ["Streets", "Orbit", "Both", "Pour"].all(label => is_pressed(tab, label))
  expect tab.is_visible("Pause")
}

test "a name that's taken is only replaced if the person agrees" {
  set_time_limit(2m)
  tab = tab_with_kept_mill()
  tab.click("Streets")
  keep_as(tab, "Rope 1")
  tab.click("Wheels")
  wheels = tally(tab)
  begin_keeping(tab, "mill")
  tab.click("Cancel")
  expect names_in(tab) == ["Rope 1", "Mill"]
  open_kept(tab, "Mill")
  expect shows_mill(tab)

  tab.click("Wheels")
  begin_keeping(tab, "mill")
  tab.click("Replace")
  expect names_in(tab) == ["mill", "Rope 1"]
  open_kept(tab, "mill")
  expect tally(tab) == wheels and caption(tab) == "mill"
}

test "a name is refused with a reason, unless it has 1 to 40 characters" {
  set_time_limit(2m)
  tab = open_tab("/")
  for (name, bad) in [(" ".repeat(3), BadName.blank), ("a".repeat(41), BadName.too_long)] {
    begin_keeping(tab, name)
    expect tab.is_visible(bad.reason) and names_in(tab).is_empty()
  }

  expect tab.is_visible("Tables that you keep will be here.")
  for name in ["a".repeat(40), "1/2 %2F ../水"] {
    begin_keeping(tab, name)
    expect names_in(tab).first() == name and not tab.is_visible(BadName.too_long.reason)
  }
}

test "opening is one step, and nothing that's done to the table changes the kept one" {
  set_time_limit(5m)
  tab = tab_with_handmade_mill()
  keep_as(tab, "Mill")
  click_all(tab, ["Dividers", "Play"])
  open_kept(tab, "Mill")
  expect tab.is_visible("Pause") and caption(tab) == "Mill" and shows_mill(tab)
  expect tab.count(css(".gallery [aria-pressed=true]")) == 0

  tab.click("Scoop")
  stroke(tab, [vec2(14, 1)])
  expect tally(tab) == empty_tally
  open_kept(tab, "Mill")
  expect tally(tab) == mill_tally
  for expected in [empty_tally, mill_tally] {
    tab.click("Undo")
    expect tally(tab) == expected and caption(tab) == "Mill"
  }

  tab.click("Undo")
  expect is_pressed(tab, "Dividers") and names_in(tab) == ["Mill"]
}

test "keeping names the table, and neither that nor downloading or deleting is a step" {
  set_time_limit(2m)
  tab = open_tab("/")
  keep_as(tab, "Pumps at 0")
  expect is_pressed(tab, "Pumps") and tab.is_disabled("Undo")
  tab.reload()
  expect downloaded(tab).name == "Pumps at 0"
  expect tab.downloads()[0].name == "Pumps at 0.json"

  click_all(tab, ["Shelf", "Delete Pumps at 0", "Cancel"])
  expect names_in(tab) == ["Pumps at 0"]
  click_all(tab, ["Delete Pumps at 0", "Delete"])
  expect names_in(tab).is_empty() and tally(tab) == pumps_tally and tab.is_disabled("Undo")
}

test "each table's picture has its own grooves and pockets" {
  set_time_limit(2m)
  tab = tab_with_kept_mill()
  tab.click("Blank")
  begin_keeping(tab, "Bare")
  expect tab.attribute(css("li:first-child .grooves"), "d") == ""
  expect tab.attribute(css("li:last-child .grooves"), "d")
    == "M12.0 0.0L16.0 0.0M16.0 0.0L18.0 3.5M14.0 3.5L18.0 3.5M12.0 0.0L14.0 3.5"
  expect tab.attribute(css("li:last-child .pockets"), "d")
    == "M10.5 0.0A1 1 0 0 0 13.5 0.0A1 1 0 0 0 10.5 0.0"
  expect tab.attribute(css("li:last-child .thumbnail"), "viewBox") == "0.0 -13.3 30.0 30.0"
}

// ## Several tabs

test "two tabs share the shelf, but not the table" {
  set_time_limit(5m)
  (first, second) = (open_tab("/"), open_tab("/"))
  first.click("Streets")
  streets = tally(first)
  begin_keeping(first, "A")
  open_mill_file(second)
  begin_keeping(second, "B")
  for tab in [first, second] { expect becomes_true(1s, () => names_in(tab) == ["B", "A"]) }
  expect is_pressed(first, "Streets") and tally(first) == streets
  for tab in [second, first] { tab.close() }
  expect shows_mill(open_tab("/"))
}

test "a table that another tab keeps while a question is being asked isn't lost by the answer" {
  set_time_limit(2m)
  (tab, other) = (tab_with_kept_mill(), open_tab("/"))
  is_deleting = each(false, true)
  if is_deleting { click_all(tab, ["Shelf", "Delete Mill"]) } else { begin_keeping(tab, "mill") }

  other.click("Pumps")
  begin_keeping(other, "MILL")
  other.click("Replace")
  if is_deleting { tab.click("Delete") } else { click_all(tab, ["Replace", "Cancel"]) }
  expect names_in(tab) == ["MILL"]
  open_kept(tab, "MILL")
  expect tally(tab) == pumps_tally
}

// ## Storage that fails

test "when storage is full, nothing that was kept is lost, and a table can still be downloaded" {
  set_time_limit(5m)
  tab = tab_with_handmade_mill()
  keep_as(tab, "Mill")
  tab.set_storage_full(true)
  tab.click("Pumps")
  begin_keeping(tab, "Mill")
  tab.click("Replace")
  expect toast(tab) == "“Mill” couldn't be kept, because the browser's storage is full or refused."
  expect names_in(tab) == ["Mill"]
  open_kept(tab, "Mill")
  expect shows_mill(tab)

  carve_fifth_groove(tab)
  expect tab.is_visible(not_saved) and downloaded_grooves(tab).size == 5
  tab.reload()
  expect tab.browser_messages() == ["Leave site?"] and shows_mill(tab)
}

test "a damaged table costs none of the others, and can be deleted" {
  set_time_limit(2m)
  tab = tab_with_kept_mill()
  text = edited_mill(_ => {})
  tab.store_file("{folder}2/id/Torn", text[..text.size / 2])
  tab.store_file("{folder}junk", "junk")
  tab.click("Pumps")
  keep_as(tab, "Pumps")
  tab.store(:local, left.key, "damaged")
  tab.reload()
  expect toast(tab) == "The table that you left couldn't be read, so here is Pumps."
  expect names_in(tab) == ["Pumps", "Torn", "Mill"]
  expect tab.texts(css(".shelf li")) == ["Pumps", "Damaged Torn", "Mill"]
  open_kept(tab, "Torn")
  expect toast(tab) == "“Torn” couldn't be opened. {Refusal.not_a_table.reason}"
  open_kept(tab, "Mill")
  expect shows_mill(tab)
  open_kept(tab, "Pumps")
  expect tally(tab) == pumps_tally
  click_all(tab, ["Shelf", "Delete Torn", "Delete"])
  expect names_in(tab) == ["Pumps", "Mill"]
}

// ## Many tables, and keys

test "twenty of the largest tables are kept, and each can be opened and deleted on a phone" {
  set_time_limit(10m)
  tab = open_blank_tab()
  tab.resize(390, 800)
  tab.visit("/")
  open_file(tab, "largest.json", SavedTable.of(largest()).text())
  names = List.filled_by(20, k => "{k}".pad_end(40, fill: 'W'))
  for name in names { begin_keeping(tab, name) }
  tab.reload()
  expect names_in(tab) == names.reversed() and tab.count(css("svg.thumbnail")) == 20
  box = tab.bounding_box(css(".drawer"))
  expect box.x >= 0.0 and box.x + box.width <= 390.0 and box.y + box.height <= 800.0
  for name in names {
    expect not tab.overflows_horizontally(css("html, main, .drawer, .shelf li"))
    open_kept(tab, name)
    expect caption(tab) == name and tally(tab) == "2,400 on the table, 0 in the cup"
    click_all(tab, ["Blank", "Shelf", "Delete {name}"])
    expect not tab.overflows_horizontally(css("dialog.confirm"))
    tab.click("Delete")
  }

  expect names_in(tab).is_empty()
}

// Presses Tab until the focus is on a control, and then Enter.
fn work_by_keys(tab: BrowserTab, label: Str) {
  for _ in 0..40 {
    if not tab.is_focused(label) { tab.press("tab") }
  }

  expect tab.is_focused(label)
  tab.press("enter")
}

test "a table can be kept, downloaded, opened and deleted by keyboard" {
  set_time_limit(5m)
  tab = open_tab("/")
  work_by_keys(tab, "Shelf")
  for key in ["a", "enter"] { tab.press(key) }
  work_by_keys(tab, "Download")
  expect becomes_true(1s, () => tab.downloads().size == 1)
  tab.press("tab")
  expect tab.is_focused("Open file")
  work_by_keys(tab, "Open a")
  expect caption(tab) == "a" and tab.is_focused("Shelf")

  for label in ["Shelf", "Delete a", "Delete"] { work_by_keys(tab, label) }
  expect names_in(tab).is_empty()
  tab.press("escape")
  expect tab.is_focused("Shelf")
}

// ## Going on exactly

// Plays for a second or so, and gives the file for what it has come to.
fn after_playing(tab: BrowserTab) -> SavedTable {
  tab.type("Speed", "60")
  tab.click("Play")
  wait(1s)
  tab.click("Pause")
  downloaded(tab)
}

test "in the browser, a table goes on the same way from the shelf, a file or a reload" {
  set_time_limit(10m)
  tab = open_on(desk)
  if each(false, true) {
    tab.click("Surprise")
    draw_loop(tab, [vec2(0.9, 0.1), vec2(-0.7, 0.7), vec2(-0.2, -0.7)])
  }

  wait(1s)
  tab.click("Pause")
  keep_as(tab, "Here")
  (text, left_here) = (downloaded_text(tab), stored(tab))
  original = after_playing(tab)
  expect original.marbles != SavedTable.read(text).marbles

  open_kept(tab, "Here")
  expect after_playing(tab).marbles == original.marbles
  tab.close()

  friend = open_on(desk, browser: "friend")
  friend.click("Pause")
  open_file(friend, "Here.json", text)
  expect after_playing(friend).marbles == original.marbles
  expect names_in(friend).is_empty()

  friend.store(:local, left.key, left_here)
  friend.reload()
  wait(250ms)
  expect after_playing(friend).marbles == original.marbles
}
