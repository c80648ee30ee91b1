import json
import test_tabs { BrowserTab, css, open_tab, wait }
import ../helpers {
  a_and_b_bills, bills, cheapest_switch, choose_example, choose_file, enter, is_asking, messages,
  open_example, open_file, open_small, provider_bill, shifts, shifts_bills,
}
import ../rules/companies { small_bills, small_company }
import ../rules/examples { Example }

with test_tabs

const long_file = "Hour,A,B,Total\n0,10,3,13\n,,,\n1,4,4,8\n2,4,4,8\nTotal,18,11,29"

test "a look at an example or a file doesn't cost the work" {
  tab = open_small()
  if each(true, false) { choose_example(tab, shifts) } else { choose_file(tab, long_file) }
  tab.reload()
  expect bills(tab) == small_bills
}

test "the question names the example or the file, warns of a reload, and starts at Cancel" {
  tab = open_small()
  name = each(shifts, "usage.csv")
  if name == shifts { choose_example(tab, shifts) } else { choose_file(tab, long_file) }
  expect is_asking(tab) and tab.is_visible("Replace your work with “{name}”?")
  expect tab.is_visible("Your present work can't be brought back after a reload.")
  expect tab.texts(css("dialog button")).sorted() == ["Cancel", "Replace"]
  expect tab.is_focused("Cancel")
}

test "Escape keeps the work, and replacing it is one step to undo" {
  tab = open_small()
  choose_example(tab, shifts)
  tab.press("escape")
  expect not is_asking(tab) and tab.is_focused("Examples")
  tab.reload()
  expect bills(tab) == small_bills
  open_example(tab, shifts)
  expect bills(tab) == shifts_bills
  tab.click("Undo")
  expect bills(tab) == small_bills and tab.is_disabled("Undo")
}

test "cancelling leaves what's saved, and what Undo and Redo would do" {
  set_time_limit(120s)
  tab = open_small()
  for repeats in ["5", "10", "20"] { enter(tab, "Repeats per bill", repeats) }
  tab.click("Undo")
  saved = tab.stored(:local, "scenario")
  if each(true, false) { choose_example(tab, shifts) } else { choose_file(tab, long_file) }

  // The page's shortcuts mustn't act behind the question.
  tab.press("ctrl+z")
  if each(true, false) { tab.click("Cancel") } else { tab.press(each("escape", "enter")) }
  expect not is_asking(tab) and messages(tab).is_empty()
  expect bills(tab) == small_bills and tab.stored(:local, "scenario") == saved
  tab.click("Redo")
  expect tab.value("Repeats per bill") == "20" and tab.is_disabled("Redo")
  for _ in 0..2 { tab.click("Undo") }
  expect tab.value("Repeats per bill") == "5"
}

// A browser sends no event for the file that its field already holds.
test "a file can be chosen again after Cancel" {
  tab = open_small()
  choose_file(tab, long_file)
  tab.click("Cancel")
  expect tab.value(css("input[type=file]")) == ""
  open_file(tab, long_file)
  expect bills(tab) == a_and_b_bills and tab.value("Repeats per bill") == "240"
  tab.click("Undo")
  expect bills(tab) == small_bills and tab.is_disabled("Undo")
}

test "an example is replaced with no question, but a file's usage is the analyst's work" {
  tab = open_tab("/")
  choose_example(tab, shifts)
  expect not is_asking(tab) and bills(tab) == shifts_bills
  choose_file(tab, long_file)
  expect not is_asking(tab) and bills(tab) == ["$1,444.97", "$883.03"]
  choose_example(tab, shifts)
  expect tab.is_focused("Cancel") and tab.is_visible(long_file_message)
  tab.click("Replace")
  expect bills(tab) == shifts_bills and not tab.is_visible(long_file_message)
}

test "a changed example is work after a reload too, until it's changed back" {
  tab = open_tab("/")
  choose_example(tab, shifts)
  enter(tab, "Repeats per bill", "10")
  expect bills(tab) == ["$4,400.00", "$4,400.00", "$4,400.00"]
  tab.reload()
  choose_example(tab, shifts)
  tab.click("Cancel")
  enter(tab, "Repeats per bill", "30")
  choose_example(tab, "Follow the sun")
  expect not is_asking(tab) and bills(tab).size == 5
}

test "a change that's still being typed counts as work" {
  tab = open_tab("/")
  tab.type("Repeats per bill", "10")
  choose_example(tab, shifts)
  expect is_asking(tab)
}

test "a stroke that's still being drawn when a file arrives counts as work" {
  tab = open_tab("/")
  tab.point_at(css(".ink-0 .sketch"), 0.5, -10.0)
  tab.pointer_down()
  choose_file(tab, long_file)
  expect is_asking(tab)
  tab.pointer_up()
  tab.click("Cancel")
  shown = bills(tab)
  tab.reload()
  expect bills(tab) == shown and shown.size == 5
}

test "a file that's refused raises no question" {
  tab = open_small()
  choose_file(tab, "Hour,A,B\n0,10,x")
  expect tab.is_visible(
    "usage.csv wasn't opened. On line 2, “B” needs a whole number from 0 to 100000."
  )
  expect not is_asking(tab) and bills(tab) == small_bills
}

test "another tab's work is asked about, even if this tab hasn't heard of it yet" {
  tab = open_tab("/")
  tab.store(:local, "scenario", json.encode(small_company()), is_heard: each(true, false))
  if each(true, false) { choose_example(tab, shifts) } else { choose_file(tab, long_file) }
  tab.click("Cancel")
  tab.reload()
  expect bills(tab) == small_bills
}

test "what another tab does during the question is kept by Cancel, and undone to after Replace" {
  first = open_small()
  second = open_tab("/")
  choose_file(first, long_file)
  enter(second, "Repeats per bill", "20")
  if each(true, false) {
    first.click("Cancel")
  } else {
    first.click("Replace")
    expect bills(second) == a_and_b_bills
    first.click("Undo")
  }

  expect first.value("Repeats per bill") == "20" and second.value("Repeats per bill") == "20"
}

test "a long file name isn't cut off in the question" {
  tab = open_small()
  tab.resize(360, 640)
  choose_file(tab, long_file, name: "{"usage_export_".repeat(8)}.csv")
  expect is_asking(tab) and not tab.overflows_horizontally(css("dialog, dialog h2"))
}

const long_file_message = "Opened 2 divisions and 3 hours. Repeats per bill is 240. Left out 2 columns: “Hour”, “Total”. Left out 1 total row. Left out 1 blank row. An idle hour needs a 0 for each division."

test "the word of what was left out stays until it's dismissed" {
  tab = open_small()
  choose_file(tab, long_file)
  tab.click("Cancel")
  open_file(tab, long_file)
  expect tab.is_visible(long_file_message)
  wait(10m)
  expect tab.is_visible(long_file_message)
  tab.click(each("Dismiss", "OK"))
  expect messages(tab).is_empty() and bills(tab) == a_and_b_bills
}

test "the next file takes that message down, and its own goes by itself if nothing was left out" {
  tab = open_small()
  for text in [long_file, "A,B\n10,3\n4,4"] { open_file(tab, text) }

  expect messages(tab) == ["Opened 2 divisions and 2 hours. Repeats per bill is 360."]
  wait(10s)
  expect messages(tab).is_empty()
}

test "that message outlasts the sheet, and another tab's edit" {
  tab = open_tab("/")
  choose_file(tab, long_file)
  tab.click("Enter usage")
  tab.press("escape")
  enter(open_tab("/"), "Repeats per bill", "20")
  wait(10m)
  expect tab.count(css("dialog")) == 0 and messages(tab) == [long_file_message]
}

test "a message that names very many columns fits a phone, so that it can be dismissed" {
  tab = open_tab("/")
  tab.resize(360, 640)
  choose_file(tab, "A{",Total".repeat(300)},Total ({"x".repeat(200)})\n1{",1".repeat(301)}")
  wait(1s)
  box = tab.bounding_box(css(".toast"))
  expect box.x >= 0.0 and box.x + box.width <= 360.0
  expect box.y >= 0.0 and box.y + box.height <= 640.0
  tab.click("Dismiss")
  expect messages(tab).is_empty()
}

// Each of these files has one hour, and `ending` is what its message says was left out.
table Sheet   | text: Str          | ending: Str {
  whole       | "A\n1"             | ""
  time_column | "Hour,A\n0,2"      | " Left out 1 column: “Hour”."
  sum_column  | "A,Total\n3,3"     | " Left out 1 column: “Total”."
  total_row   | ",A\n0,4\nTotal,4" | " Left out 1 column: the unnamed first one. Left out 1 total row."
  blank_row   | "A,B\n,\n5,5"      | " Left out 1 blank row. An idle hour needs a 0 for each division."
}

type Step = open(Sheet) | example | cancel_file | cancel_example | refuse | rename | undo | dismiss

const every_step: List<Step> = Sheet.all.map(sheet => Step.open(sheet))
  + [:example, :cancel_file, :cancel_example, :refuse, :rename, :undo, :dismiss]

fn agree(tab: BrowserTab) {
  if is_asking(tab) { tab.click("Replace") }
}

test "whatever is done, the message that lasts is the latest opening's, if it left something out" {
  set_time_limit(180s)
  sheet_before = each(Sheet.all)
  tab = open_small()
  var lasting = ""
  for step in every_step.flat_map(next => [Step.open(sheet_before), next]) {
    match step {
      :open(sheet) => {
        choose_file(tab, sheet.text)
        agree(tab)
        summary = messages(tab).last() else ""
        expect summary.starts_with("Opened") and summary.ends_with("366.{sheet.ending}")
        lasting = if sheet.ending.is_empty() { "" } else { summary }
      }
      :example => {
        choose_example(tab, shifts)
        agree(tab)
        lasting = ""
      }
      :cancel_file | :cancel_example => {
        enter(tab, "Committed price", "0.10")
        if step == :cancel_file { choose_file(tab, long_file) } else { choose_example(tab, shifts) }
        tab.click("Cancel")
      }
      :refuse => choose_file(tab, "Hour,A,B\n0,10,x")
      :rename => enter(tab, css(".division:first-child input"), "Renamed")
      :undo => if tab.is_enabled("Undo") { tab.click("Undo") }
      :dismiss => {
        if not lasting.is_empty() { tab.click("Dismiss") }
        lasting = ""
      }
    }

    wait(1m)
    expect messages(tab).join(" / ") == lasting
  }
}

const five_servers = "A,B\n3,0\n0,2"

test "a file isn't billed for the commitment of the example that it replaces" {
  tab = open_tab("/")
  choose_example(tab, "Someone promised too much")
  wait(1m)
  choose_file(tab, five_servers)
  expect tab.is_checked(cheapest_switch) and tab.value("Commitment") == "2"
  expect bills(tab) == ["$372.96", "$239.04"]
  expect messages(tab) == ["Opened 2 divisions and 2 hours. Repeats per bill is 360."]
  tab.click("Undo")
  expect tab.value("Commitment") == "490" and provider_bill(tab) == "$107,955.00"
}

test "a file keeps the analyst's own commitment, and says so until that's dismissed" {
  tab = open_small()
  enter(tab, "Commitment", "35")
  open_file(tab, five_servers)
  expect bills(tab) == ["$252.00", "$168.00"]
  wait(1m)
  expect messages(tab) == [
    "Opened 2 divisions and 2 hours. Repeats per bill is 10. The commitment is still 35 servers.",
  ]
  tab.click("Dismiss")
  expect messages(tab).is_empty()
}

// What the analyst does to an example, and the commitment that a file is then opened with.
table Work     | field: Str   | text: Str | kept: Str? {
  nothing      | ""           | ""        | none
  one_server   | "Commitment" | "1"       | "1 server"
  no_servers   | "Commitment" | "0"       | "0 servers"
  many_servers | "Commitment" | "1200"    | "1,200 servers"
  tax_rate     | "Tax rate"   | "20"      | none
}

test "a file gets a fixed commitment only from the analyst's work, and a lasting message says so" {
  set_time_limit(180s)
  (example, work) = (each(Example.all), each(Work.all))
  tab = open_tab("/")
  choose_example(tab, example.title)
  if work != :nothing { enter(tab, work.field, work.text) }
  before = provider_bill(tab)
  is_asked = work != :nothing
  kept = if example == :overcommitted and work == :tax_rate {
    some("490 servers")
  } else {
    work.kept
  }

  for sheet in [Sheet.whole, Sheet.time_column] {
    choose_file(tab, sheet.text)
    expect is_asking(tab) == is_asked
    agree(tab)
    expect tab.is_checked(cheapest_switch) == (kept is none)
    wait(1m)
    ending = if kept is some(servers) {
      " The commitment is still {servers}.{sheet.ending}"
    } else {
      "{sheet.ending}"
    }

    summary = "Opened 1 division and 1 hour. Repeats per bill is 366."
    expect messages(tab).join(" / ") == if ending.is_empty() { "" } else { summary + ending }
    tab.click("Undo")
    expect provider_bill(tab) == before
  }
}
