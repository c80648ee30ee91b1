import json
import test_tabs { css, open_tab }
import ../helpers {
  a_and_b_bills, bills, choose_example, choose_file, enter, is_asking, long_file, long_file_message,
  messages, open_example, open_file, open_small, shifts, shifts_bills,
}
import ../rules/companies { small_bills, small_company }

with test_tabs

test "a look at an example or a file doesn't cost the work" {
  tab = open_small()
  if each(true, false) { choose_example(tab, shifts) } else { choose_file(tab, long_file) }
  tab.reload()
  expect bills(tab) == small_bills
}

test "the question names the example or the file, warns of a reload, and starts at Cancel" {
  tab = open_small()
  name = each(shifts, "usage.csv")
  if name == shifts { choose_example(tab, shifts) } else { choose_file(tab, long_file) }
  expect is_asking(tab) and tab.is_visible("Replace your work with “{name}”?")
  expect tab.is_visible("Your present work can't be brought back after a reload.")
  expect tab.texts(css("dialog button")).sorted() == ["Cancel", "Replace"]
  expect tab.is_focused("Cancel")
}

test "Escape keeps the work, and replacing it is one step to undo" {
  tab = open_small()
  choose_example(tab, shifts)
  tab.press("escape")
  expect not is_asking(tab) and tab.is_focused("Examples")
  tab.reload()
  expect bills(tab) == small_bills
  open_example(tab, shifts)
  expect bills(tab) == shifts_bills
  tab.click("Undo")
  expect bills(tab) == small_bills and tab.is_disabled("Undo")
}

test "cancelling leaves what's saved, and what Undo and Redo would do" {
  set_time_limit(120s)
  tab = open_small()
  for repeats in ["5", "10", "20"] { enter(tab, "Repeats per bill", repeats) }
  tab.click("Undo")
  saved = tab.stored(:local, "scenario")
  if each(true, false) { choose_example(tab, shifts) } else { choose_file(tab, long_file) }

  // The page's shortcuts mustn't act behind the question.
  tab.press("ctrl+z")
  if each(true, false) { tab.click("Cancel") } else { tab.press(each("escape", "enter")) }
  expect not is_asking(tab) and messages(tab).is_empty()
  expect bills(tab) == small_bills and tab.stored(:local, "scenario") == saved
  tab.click("Redo")
  expect tab.value("Repeats per bill") == "20" and tab.is_disabled("Redo")
  for _ in 0..2 { tab.click("Undo") }
  expect tab.value("Repeats per bill") == "5"
}

// A browser sends no event for the file that its field already holds.
test "a file can be chosen again after Cancel" {
  tab = open_small()
  choose_file(tab, long_file)
  tab.click("Cancel")
  expect tab.value(css("input[type=file]")) == ""
  open_file(tab, long_file)
  expect bills(tab) == a_and_b_bills and tab.value("Repeats per bill") == "240"
  tab.click("Undo")
  expect bills(tab) == small_bills and tab.is_disabled("Undo")
}

test "an example is replaced with no question, but a file's usage is the analyst's work" {
  tab = open_tab("/")
  choose_example(tab, shifts)
  expect not is_asking(tab) and bills(tab) == shifts_bills
  choose_file(tab, long_file)
  expect not is_asking(tab) and bills(tab) == ["$1,444.97", "$883.03"]
  choose_example(tab, shifts)
  expect tab.is_focused("Cancel") and tab.is_visible(long_file_message)
  tab.click("Replace")
  expect bills(tab) == shifts_bills and not tab.is_visible(long_file_message)
}

test "a changed example is work after a reload too, until it's changed back" {
  tab = open_tab("/")
  choose_example(tab, shifts)
  enter(tab, "Repeats per bill", "10")
  expect bills(tab) == ["$4,400.00", "$4,400.00", "$4,400.00"]
  tab.reload()
  choose_example(tab, shifts)
  tab.click("Cancel")
  enter(tab, "Repeats per bill", "30")
  choose_example(tab, "Follow the sun")
  expect not is_asking(tab) and bills(tab).size == 5
}

test "a change that's still being typed counts as work" {
  tab = open_tab("/")
  tab.type("Repeats per bill", "10")
  choose_example(tab, shifts)
  expect is_asking(tab)
}

test "a stroke that's still being drawn when a file arrives counts as work" {
  tab = open_tab("/")
  tab.point_at(css(".ink-0 .sketch"), 0.5, -10.0)
  tab.pointer_down()
  choose_file(tab, long_file)
  expect is_asking(tab)
  tab.pointer_up()
  tab.click("Cancel")
  shown = bills(tab)
  tab.reload()
  expect bills(tab) == shown and shown.size == 5
}

test "a file that's refused raises no question" {
  tab = open_small()
  choose_file(tab, "Hour,A,B\n0,10,x")
  expect tab.is_visible(
    "usage.csv wasn't opened. On line 2, “B” needs a whole number from 0 to 100000."
  )
  expect not is_asking(tab) and bills(tab) == small_bills
}

test "another tab's work is asked about, even if this tab hasn't heard of it yet" {
  tab = open_tab("/")
  tab.store(:local, "scenario", json.encode(small_company()), is_heard: each(true, false))
  if each(true, false) { choose_example(tab, shifts) } else { choose_file(tab, long_file) }
  tab.click("Cancel")
  tab.reload()
  expect bills(tab) == small_bills
}

test "what another tab does during the question is kept by Cancel, and undone to after Replace" {
  first = open_small()
  second = open_tab("/")
  choose_file(first, long_file)
  enter(second, "Repeats per bill", "20")
  if each(true, false) {
    first.click("Cancel")
  } else {
    first.click("Replace")
    expect bills(second) == a_and_b_bills
    first.click("Undo")
  }

  expect first.value("Repeats per bill") == "20" and second.value("Repeats per bill") == "20"
}

test "a long file name isn't cut off in the question" {
  tab = open_small()
  tab.resize(360, 640)
  choose_file(tab, long_file, name: "{"usage_export_".repeat(8)}.csv")
  expect is_asking(tab) and not tab.overflows_horizontally(css("dialog, dialog h2"))
}
