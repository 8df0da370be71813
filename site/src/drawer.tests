import test_tabs { css, open_tab, wait }
import ./saved { Refusal, SavedGroove }
import ./helpers/mills { mill_tally, shows_mill, tab_with_handmade_mill }
import ./helpers/readings {
  caption, downloaded, downloaded_text, is_pressed, pumps_tally, tally, toast,
}
import ./helpers/tabs { open_file }
import ./helpers/toys { edited_mill, fill_pocket }

with test_tabs

test "a downloaded table opens in another browser as one step, with the motor as it was" {
  set_time_limit(5m)
  tab = tab_with_handmade_mill()
  text = downloaded_text(tab)
  expect tab.downloads()[0].name == "Untitled.json"

  other = open_tab("/", browser: "friend")
  open_file(other, "mill.json", text)
  expect shows_mill(other) and caption(other) == "Untitled" and other.is_visible("Pause")
  expect other.count(css(".gallery [aria-pressed=true]")) == 0 and downloaded_text(other) == text
  other.click("Undo")
  expect is_pressed(other, "Pumps") and other.is_disabled("Undo")
  other.click("Redo")
  other.reload()
  expect shows_mill(other) and caption(other) == "Untitled"
}

test "a file that's refused gets its reason, and changes nothing" {
  set_time_limit(5m)
  tab = open_tab("/")
  text = edited_mill(_ => {})
  for k, (contents, refusal) in [
    (concat([""]), Refusal.not_a_table),
    (concat([[u8(0x89)], "PNG\r\n", [u8(0x1a), 0x0a, 0, 0, 0, 0x0d], "IHDR"]), Refusal.not_a_table),
    (concat([text[..text.size / 2]]), Refusal.not_a_table),
    (concat([edited_mill(it => fill_pocket(edit it, 6))]), Refusal.overfull),
    (concat([edited_mill(it => it.marbles[3].seat = (0, 0))]), Refusal.bare_wood),
    (concat([edited_mill(it => it.marbles.push(copy it.marbles[9]))]), Refusal.marble_count),
    (concat([edited_mill(it => it.pockets[0].holds = 13)]), Refusal.bad_pocket),
    (
      concat([edited_mill(it => it.grooves.push(SavedGroove { from: (16, 0), to: (17, 0) }))]),
      Refusal.off_the_table,
    ),
    (concat([edited_mill(it => it.tilts.truncate(71))]), Refusal.tilt_count),
    (concat([edited_mill(it => it.tilts[0].0 *= 1_000_000)]), Refusal.too_steep),
  ] {
    open_file(tab, "file {k}", contents)
    expect toast(tab) == "“file {k}” couldn't be opened. {refusal.reason}"
    expect tally(tab) == pumps_tally and is_pressed(tab, "Pumps") and tab.is_disabled("Undo")
    wait(11s)
  }

  open_file(tab, "five", edited_mill(it => fill_pocket(edit it, 5)))
  expect tally(tab) == "5 on the table, 2,395 in the cup"
}

test "a file's name for its table is the caption, and is downloaded with it" {
  set_time_limit(2m)
  tab = open_tab("/")
  tab.click("Pause")
  open_file(tab, "other.json", edited_mill(it => it.name = "<b>Mill</b> \"2\""))
  expect caption(tab) == `<b>Mill</b> "2"` and tally(tab) == mill_tally and tab.is_visible("Play")
  expect downloaded(tab).name == `<b>Mill</b> "2"`
}
