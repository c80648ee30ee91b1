import test_tabs { BrowserTab, css, open_tab }
import ../helpers { bills, open_small, provider_bill, remove_division }

with test_tabs

fn cell(row: Int, column: Int) -> Text {
  css("dialog tbody tr[aria-rowindex='{row + 1}'] td:nth-child({column + 1})")
}

fn paste(tab: BrowserTab, block: Str) { tab.paste(css("dialog [role=grid]"), block) }

test "a typed number changes that hour of that division" {
  tab = open_small()
  tab.click("Enter usage")
  expect tab.texts(css("dialog th")) == ["Hour, UTC", "Day", "Night", "Core"]
  expect tab.texts(css("dialog td")) == ["00:00", "30", "0", "10", "01:00", "0", "20", "10"]
  tab.click(cell(2, 2))
  for key in ["3", "0", "enter"] { tab.press(key) }
  tab.click("Done")

  // The usage is now a steady 40, which costs $480.
  expect bills(tab) == ["$180.00", "$180.00", "$120.00"]
}

test "a sheet that's long enough to scroll takes keys as soon as it opens" {
  tab = open_tab("/")
  tab.click("Enter usage")
  expect tab.bounding_box(css("dialog [role=grid]")).height > 600.0
  for key in ["5", "enter"] { tab.press(key) }
  expect tab.texts(cell(1, 1)) == ["5"]
}

test "a number that's still being typed is kept by Done" {
  tab = open_small()
  tab.click("Enter usage")
  tab.click(cell(2, 2))
  for key in ["3", "0"] { tab.press(key) }
  tab.click("Done")
  expect bills(tab) == ["$180.00", "$180.00", "$120.00"]
}

test "Done doesn't drop a number that's mistyped" {
  tab = open_small()
  tab.click("Enter usage")
  tab.click(cell(2, 2))
  for key in ["1", ",", "2", "0", "0"] { tab.press(key) }
  tab.click("Done")
  expect tab.count(css("dialog input")) == 1 and tab.value(css("dialog input")) == "1,200"
}

test "however the sheet is left, what was typed is saved or is still there to mend" {
  set_time_limit(120s)
  (way, mistake) = (each("Done", "outside", "escape"), each("x", "0000"))
  tab = open_small()
  tab.click("Enter usage")
  tab.click(cell(2, 2))
  for key in "30{mistake}".chars { tab.press("{key}") }
  leave(tab, way)
  expect tab.count(css("dialog input")) == 1 and tab.is_focused(css("dialog input"))
  expect tab.value(css("dialog input")) == "30{mistake}"
  expect tab.has_text(css("dialog"), "Night: ")
  tab.type(css("dialog input"), "30")
  leave(tab, way)
  expect tab.count(css("dialog")) == 0 and bills(tab) == ["$180.00", "$180.00", "$120.00"]
}

fn leave(tab: BrowserTab, way: Str) {
  match way {
    "outside" => {
      tab.point_at(css("dialog"), -30.0, 10.0)
      tab.pointer_down()
      tab.pointer_up()
    }
    // In the cell itself, Escape abandons the edit.
    "escape" => tab.press_in("Done", "escape")
    else => tab.click(way)
  }
}

test "a mistyped number can be abandoned with Escape" {
  tab = open_small()
  tab.click("Enter usage")
  tab.click(cell(2, 2))
  for key in ["x", "escape"] { tab.press(key) }
  tab.click("Done")
  expect tab.count(css("dialog")) == 0 and tab.is_disabled("Undo")
}

test "a block can be pasted, cleared and undone" {
  tab = open_small()
  tab.click("Enter usage")
  tab.click(cell(1, 2))
  paste(tab, "1\t2\n3\t4\n")
  expect tab.texts(css("dialog td")) == ["00:00", "30", "1", "2", "01:00", "0", "3", "4"]
  tab.click(cell(1, 1))
  tab.press("delete")
  expect tab.texts(cell(1, 1)) == ["0"]
  tab.click(css("dialog [aria-label=Undo]"))
  tab.press("ctrl+z")
  expect tab.texts(css("dialog td")) == ["00:00", "30", "0", "10", "01:00", "0", "20", "10"]
}

test "a paste with a bad cell changes nothing" {
  tab = open_small()
  tab.click("Enter usage")
  tab.click(cell(1, 1))
  for mistake in ["-1", "2.5", "lots", "100001"] {
    paste(tab, "7\t{mistake}")
    expect tab.texts(css("dialog td"))[..4] == ["00:00", "30", "0", "10"]
  }
}

test "each of eight columns belongs to its own division" {
  tab = open_small()
  for _ in 0..5 { tab.click("Add a division") }
  tab.click("Enter usage")
  tab.click(cell(1, 1))
  paste(tab, "41\t42\t43\t44\t45\t46\t47\t48")
  expect tab.texts(css("dialog td"))[1..9] == List.filled_by(8, at => "{41 + at}")
  tab.click("Done")
  expect tab.texts(css(".division .muted")) == List.filled_by(8, at => "Peak {41 + at}")
}

test "a half-typed cell is dropped if another tab removes its division" {
  tab = open_small()
  other = open_tab("/")
  tab.click("Enter usage")
  tab.click(cell(1, 1))
  tab.press("7")
  remove_division(other, "Day")
  tab.click("Done")
  expect bills(tab) == ["$160.00", "$160.00"]
}

const where_to_paste = "Nothing was pasted. The hour column only takes a block with one column for the times and one for each division. Paste a block with no times on its first division's column."

test "a paste goes to the first division, and only a block with times goes on the hour column" {
  pasted_cells: List<Text> = ["00:00", "1", "2", "3", "01:00", "4", "5", "6"]
  pasted_bills: List<Text> = ["$38.57", "$54.00", "$69.43"]
  tab = open_small()
  tab.click("Enter usage")
  paste(tab, "1\t2\t3\n4\t5\t6")
  expect tab.texts(css("dialog td")) == pasted_cells
  expect provider_bill(tab) == "$162.00" and bills(tab) == pasted_bills
  expect tab.has_text(css("dialog"), "Changed 6 cells")
  expect tab.has_text(css("dialog hgroup"), "A block with times goes on the hour column.")

  tab.click(css("dialog [aria-label=Undo]"))
  tab.click(cell(1, 0))
  paste(tab, "1\t2\t3\n4\t5\t6")
  expect tab.is_visible(where_to_paste) and provider_bill(tab) == "$460.00"
  expect not tab.has_text(css("dialog"), "Changed")

  paste(tab, "00:00\t1\t2\t3\n01:00\t4\t5\t6")
  expect tab.texts(css("dialog td")) == pasted_cells and not tab.is_visible(where_to_paste)
  expect provider_bill(tab) == "$162.00" and bills(tab) == pasted_bills
}

test "the message about a misplaced paste stays until an edit is entered" {
  tab = open_small()
  tab.click("Enter usage")
  tab.press("left")
  paste(tab, "1\t2\t3\n4\t5\t6")
  expect tab.is_visible(where_to_paste) and provider_bill(tab) == "$460.00"
  for key in ["right", "5"] { tab.press(key) }
  expect tab.is_visible(where_to_paste)
  tab.press("enter")
  expect not tab.is_visible(where_to_paste) and provider_bill(tab) == "$330.00"
  expect tab.texts(css("dialog td")) == ["00:00", "5", "0", "10", "01:00", "0", "20", "10"]
}

// A block is given by how many cells each of its rows has. Every cell is a different number, and
// none is in the small company, so a time can't be told from usage by its looks.
const shapes: List<List<Int>> = [
  [1],
  [2],
  [3],
  [4],
  [5],
  [1, 1],
  [2, 2],
  [3, 3],
  [4, 4],
  [5, 5],
  [4, 3],
  [3, 4],
  [4, 4, 4],
]

test "wherever a block is pasted, all its usage goes to the right divisions, or none of it does" {
  set_time_limit(180s)
  (top, left) = (each(0..2), each(0..4))
  tab = open_small()
  tab.click("Enter usage")
  before = tab.texts(css("dialog td"))
  for widths in shapes {
    block = List.filled_by(
      widths.size,
      row => List.filled_by(widths[row], column => "{41 + 10 * row + column}"),
    )
    fits = top + widths.size <= 2 and widths.all(width => left + width <= 4)
    is_misplaced = left == 0 and widths.any(width => width != 4)
    var expected = copy before
    if fits and not is_misplaced {
      for row, texts in block {
        for column, text in texts {
          if left + column > 0 { expected[(top + row) * 4 + left + column] = text }
        }
      }
    }

    tab.click(cell(top + 1, left))
    paste(tab, block.map(texts => texts.join("\t")).join("\r\n") + "\r\n")
    expect tab.texts(css("dialog td")) == expected
    expect tab.is_visible(where_to_paste) == is_misplaced
    if expected != before { tab.press("ctrl+z") }
    expect tab.is_disabled(css("dialog [aria-label=Undo]"))
  }
}

test "a paste starts at the left of the selected cells, whichever of them has the cursor" {
  (from, key) = each((0, "shift+right"), (1, "shift+left"))
  tab = open_small()
  tab.click("Enter usage")
  tab.click(cell(1, from))
  tab.press(key)
  paste(tab, each("7", "1\t2\t3"))
  expect provider_bill(tab) == "$460.00" and tab.is_visible(where_to_paste)
}
