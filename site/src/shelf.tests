import shading { vec2 }
import test_tabs { BrowserTab, becomes_true, css, open_tab, wait }
import ./app { open_table, stroke }
import ./autosave { is_lit, make_mill, mill_tally, pumps_tally, shows_mill, tally }
import ./drawer { caption, downloaded, open_file, show_shelf, toast }
import ./names { BadName }
import ./saved { edited_mill }

with test_tabs

fn names_in(tab: BrowserTab) -> List<Text> {
  show_shelf(tab)
  tab.texts(css(".shelf .name"))
}

fn begin_keeping(tab: BrowserTab, name: Str) {
  show_shelf(tab)
  tab.type("Name", name)
  tab.click("Keep")
}

fn keep_as(tab: BrowserTab, name: Str) {
  begin_keeping(tab, name)
  tab.click("Close")
}

fn open_kept(tab: BrowserTab, name: Str) {
  show_shelf(tab)
  tab.click("Open {name}")
}

// A tab with no GPU, whose table stays as it is. It shows the mill, which is kept as "Mill".
fn with_mill() -> BrowserTab {
  tab = open_tab("/")
  open_file(tab, "mill.json", edited_mill(_ => {}))
  keep_as(tab, "  Mill  ")
  tab
}

test "typing a name works no shortcut, and the latest table is listed first" {
  set_time_limit(2m)
  tab = with_mill()
  expect names_in(tab) == ["Mill"]
  for label in ["Close", "Streets", "Pour", "Shelf"] { tab.click(label) }
  for key in ["shift+r", "o", "p", "e", "space", "1", "enter"] { tab.press(key) }
  expect names_in(tab) == ["Rope 1", "Mill"]
  tab.press("escape")
  expect ["Streets", "Orbit", "Both", "Pour"].all(label => is_lit(tab, label))
  expect tab.is_visible("Pause")
}

test "a name that's taken is only replaced if the person agrees" {
  set_time_limit(2m)
  tab = with_mill()
  tab.click("Streets")
  keep_as(tab, "Rope 1")
  tab.click("Wheels")
  wheels = tally(tab)
  begin_keeping(tab, "mill")
  tab.click("Cancel")
  expect names_in(tab) == ["Rope 1", "Mill"]
  open_kept(tab, "Mill")
  expect shows_mill(tab)

  tab.click("Wheels")
  begin_keeping(tab, "mill")
  tab.click("Replace")
  expect names_in(tab) == ["mill", "Rope 1"]
  open_kept(tab, "mill")
  expect tally(tab) == wheels and caption(tab) == "mill"
}

test "a name is refused with a reason, unless it has 1 to 40 characters" {
  set_time_limit(2m)
  tab = open_tab("/")
  for (name, bad) in [("   ".repeat(1), BadName.blank), ("a".repeat(41), BadName.too_long)] {
    begin_keeping(tab, name)
    expect tab.is_visible(bad.reason) and names_in(tab).is_empty()
  }

  expect tab.is_visible("Tables that you keep will be here.")
  for name in ["a".repeat(40), "1/2 %2F ../水"] {
    begin_keeping(tab, name)
    expect names_in(tab).first() == name and not tab.is_visible(BadName.too_long.reason)
  }
}

test "opening is one step, and nothing that's done to the table changes the kept one" {
  set_time_limit(5m)
  tab = open_table()
  make_mill(tab)
  keep_as(tab, "Mill")
  for label in ["Dividers", "Play"] { tab.click(label) }
  open_kept(tab, "Mill")
  expect tab.is_visible("Pause") and caption(tab) == "Mill" and shows_mill(tab)
  expect tab.count(css(".gallery [aria-pressed=true]")) == 0

  tab.click("Scoop")
  stroke(tab, [vec2(14, 1)])
  scooped = "0 on the table, 2,400 in the cup"
  expect tally(tab) == scooped
  open_kept(tab, "Mill")
  expect tally(tab) == mill_tally
  for expected in [scooped, mill_tally] {
    tab.click("Undo")
    expect tally(tab) == expected and caption(tab) == "Mill"
  }

  tab.click("Undo")
  expect is_lit(tab, "Dividers") and names_in(tab) == ["Mill"]
}

test "keeping names the table, and neither that nor downloading or deleting is a step" {
  set_time_limit(2m)
  tab = open_tab("/")
  keep_as(tab, "Pumps at 0")
  expect is_lit(tab, "Pumps") and tab.is_disabled("Undo")
  tab.reload()
  expect SavedTable.read(downloaded(tab)).name == "Pumps at 0"
  expect tab.downloads()[0].name == "Pumps at 0.json"

  for label in ["Shelf", "Delete Pumps at 0", "Cancel"] { tab.click(label) }
  expect names_in(tab) == ["Pumps at 0"]
  for label in ["Delete Pumps at 0", "Delete"] { tab.click(label) }
  expect names_in(tab).is_empty() and tally(tab) == pumps_tally and tab.is_disabled("Undo")
}

test "each table's picture has its own grooves and pockets" {
  set_time_limit(2m)
  tab = with_mill()
  tab.click("Blank")
  begin_keeping(tab, "Bare")
  expect tab.attribute(css("li:first-child .grooves"), "d") == ""
  expect tab.attribute(css("li:last-child .grooves"), "d")
    == "M12.0 0.0L16.0 0.0M16.0 0.0L18.0 3.5M14.0 3.5L18.0 3.5M12.0 0.0L14.0 3.5"
  expect tab.attribute(css("li:last-child .pockets"), "d")
    == "M10.5 0.0A1 1 0 0 0 13.5 0.0A1 1 0 0 0 10.5 0.0"
  expect tab.attribute(css("li:last-child .thumbnail"), "viewBox") == "0.0 -13.3 30.0 30.0"
}
