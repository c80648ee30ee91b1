import test_tabs { BrowserTab, css, open_tab, wait }
import ../helpers {
  a_and_b_bills, billed_names, bills, cheapest_switch, choose_example, choose_file, downloaded,
  enter, is_asking, long_file, long_file_message, messages, open_file, open_small, open_with,
  provider_bill, shifts,
}
import ../rules/companies { small_company }
import ../rules/examples { Example }
import ../rules/scenario { Division }

with test_tabs

test "a file replaces the divisions, and is repeated to make a month" {
  tab = open_small()
  open_file(tab, "Hour,East,West\n0,3,1\n1,3,1\n2,3,1\n")
  expect tab.is_visible(
    "Opened 2 divisions and 3 hours. Repeats per bill is 240. Left out 1 column: “Hour”."
  )

  // Four servers for 720 hours cost $1,728.
  expect bills(tab) == ["$1,296.00", "$432.00"]
  tab.click("Undo")
  expect bills(tab).size == 3 and tab.value("Repeats per bill") == "10"
}

test "a file with as many hours as before keeps the repeats" {
  tab = open_small()
  open_file(tab, "East\n5\n5\n")
  expect bills(tab) == ["$60.00"]
}

test "a bad file changes nothing, and the page says why" {
  tab = open_small()
  choose_file(tab, "East,West\n3,1\n3,x\n")
  expect tab.is_visible(
    "usage.csv wasn't opened. On line 3, “West” needs a whole number from 0 to 100000."
  )
  choose_file(tab, [0xc3, 0x28])
  expect tab.is_visible("usage.csv wasn't opened. It isn't UTF-8 text.")
  expect bills(tab).size == 3 and tab.is_disabled("Undo")
}

test "a file of the wrong shape is refused with the reason, and no question" {
  (text, reason) = each(
    ("A,a\n1,2", "Two of its columns are called “a”."),
    ("A,B\n1,2\n3", "Line 3 doesn't have one cell for each column."),
    ("A,B\n1,\"2", "Line 2 isn't valid CSV."),
    ("1,2\n3,4", "Its first row has to have a name for each division."),
    ("A,B,C,D,E,F,G,H,I\n1,1,1,1,1,1,1,1,1", "It has more than 8 divisions."),
  )
  tab = open_small()
  choose_file(tab, text)
  expect messages(tab) == ["usage.csv wasn't opened. {reason}"] and not is_asking(tab)
  expect provider_bill(tab) == "$460.00" and tab.is_disabled("Undo")
}

test "the largest company's bills are exact in the page too" {
  set_time_limit(120s)
  tab = open_small()
  enter(tab, "On-demand price", "500")
  enter(tab, "Committed price", "499.99")
  open_file(tab, "Hour,A,B,C,D,E,F,G,H" + "\n0{",99999".repeat(8)}".repeat(744))
  enter(tab, "Repeats per bill", "366")
  expect bills(tab) == List.filled(8, "$13,614,791,546,723.04")
}

fn open_whole_day() -> BrowserTab {
  var company = small_company()
  company.divisions = company.divisions.map(it => Division { ..it, usage: List.filled(24, 5) })
  open_with(company)
}

test "a spreadsheet's times and totals aren't billed" {
  tab = open_whole_day()
  open_file(
    tab,
    each(
      "Hour,A,B\n0,10,3\n1,4,4\n2,4,4",
      "Hour,A,B\n0,10,3\n1,4,4\n2,4,4\nTotal,18,11",
      "Hour,A,B,Total\n0,10,3,13\n1,4,4,8\n2,4,4,8",
      "Date,Hour (UTC),A,B\n2027-01-01,0,10,3\n2027-01-01,1,4,4\n2027-01-01,2,4,4",
      "A,HOUR OF DAY,B\n10,0,3\n4,1,4\n4,2,4",
    ),
  )
  expect bills(tab) == a_and_b_bills
  expect billed_names(tab) == ["A", "B"] and tab.value("Repeats per bill") == "240"
}

test "the message says what was left out" {
  (text, ending) = each(
    ("A,B\n10,3\n4,4\n4,4", ""),
    (
      "Hour,A,B\n0,10,3\n1,4,4\n2,4,4\nTotal,18,11",
      " Left out 1 column: “Hour”. Left out 1 total row.",
    ),
    ("Hour,A,B,Total\n0,10,3,13\n1,4,4,8\n2,4,4,8", " Left out 2 columns: “Hour”, “Total”."),
    (
      ",A,B\n0,10,3\nTotal,10,3\n1,4,4\n2,4,4\nGrand Total,18,11",
      " Left out 1 column: the unnamed first one. Left out 2 total rows.",
    ),
  )
  tab = open_whole_day()
  open_file(tab, text)
  expect tab.is_visible("Opened 2 divisions and 3 hours. Repeats per bill is 240.{ending}")
}

// A spreadsheet may leave an idle hour's cells empty, and without that hour the bill is different.
test "the message says that blank rows weren't taken for hours" {
  tab = open_whole_day()
  open_file(tab, each("A,B\n10,3\n,\n4,4\n4,4\n,\n", "\u{feff}A\r\n10\r\n\r\n\r\n4\r\n4\r\n"))
  expect tab.has_text(
    css("[data-kind=success]"),
    "3 hours. Repeats per bill is 240. Left out 2 blank rows. An idle hour needs a 0 for each division.",
  )
}

test "a heading that only starts like a time or a total is a division" {
  tab = open_whole_day()
  open_file(tab, "Hour,Time Tracking,Total Rewards\n0,10,3\n1,4,4\n2,4,4")
  expect bills(tab) == a_and_b_bills and billed_names(tab) == ["Time Tracking", "Total Rewards"]
}

test "times and totals don't count toward the limits" {
  set_time_limit(120s)
  var text = "Date,Hour,A,B,C,D,E,F,G,H,Grand Total\n"
  for hour in 0..744 {
    text.add("2027-01-{(hour / 24 + 1).zero_pad(2)},{hour % 24}{",20000".repeat(8)},160000\n")
  }

  tab = open_whole_day()
  open_file(tab, "{text}Grand Total,{",14880000".repeat(8)},119040000\n")
  expect bills(tab) == List.filled(8, "$8,928,000.00")
  expect provider_bill(tab) == "$71,424,000.00"
  expect tab.value("Repeats per bill") == "1"
  expect tab.is_visible(
    "Opened 8 divisions and 744 hours. Repeats per bill is 1. Left out 3 columns: “Date”, “Hour”, “Grand Total”. Left out 1 total row."
  )
}

test "a file with only times and totals, or a bad hour among them, changes nothing" {
  (text, reason) = each(
    ("Date,Hour,Total\n2027-01-01,0,5", "It has only time and total columns, and no divisions."),
    ("Hour,A,B\nTotal,18,11", "It has only total rows, and no hours."),
    (
      "Hour,A,B\n0,10,3\nTotal,10,3\n1,4,x",
      "On line 4, “B” needs a whole number from 0 to 100000.",
    ),
  )
  tab = open_whole_day()
  before = bills(tab)
  choose_file(tab, text)
  expect bills(tab) == before and tab.is_disabled("Undo")
  expect tab.is_visible("usage.csv wasn't opened. {reason}")
}

test "a division can't take a name that a file would leave out" {
  tab = open_whole_day()
  open_file(tab, "Hour,A,B\n0,10,3\n1,4,4\n2,4,4")
  enter(tab, "Name of A", each("grand total", "Hour (UTC)"))
  expect tab.value("Name of A") == "A"
  expect tab.is_visible("That name is a time or total heading, which is left out of a CSV file.")
  enter(tab, "Name of A", "Day")
  usage = downloaded(tab, "The usage, to edit and open again")
  for _ in 0..2 { tab.click("Undo") }
  expect tab.is_disabled("Undo")
  open_file(tab, usage.join("\n"))
  expect bills(tab) == a_and_b_bills and billed_names(tab) == ["Day", "B"]
}

test "the word of what was left out stays until it's dismissed" {
  tab = open_small()
  choose_file(tab, long_file)
  tab.click("Cancel")
  open_file(tab, long_file)
  expect tab.is_visible(long_file_message)
  wait(10m)
  expect tab.is_visible(long_file_message)
  tab.click(each("Dismiss", "OK"))
  expect messages(tab).is_empty() and bills(tab) == a_and_b_bills
}

test "the next file takes that message down, and its own goes by itself if nothing was left out" {
  tab = open_small()
  for text in [long_file, "A,B\n10,3\n4,4"] { open_file(tab, text) }

  expect messages(tab) == ["Opened 2 divisions and 2 hours. Repeats per bill is 360."]
  wait(10s)
  expect messages(tab).is_empty()
}

test "that message outlasts the sheet, and another tab's edit" {
  tab = open_tab("/")
  choose_file(tab, long_file)
  tab.click("Enter usage")
  tab.press("escape")
  enter(open_tab("/"), "Repeats per bill", "20")
  wait(10m)
  expect tab.count(css("dialog")) == 0 and messages(tab) == [long_file_message]
}

test "a message that names very many columns fits a phone, so that it can be dismissed" {
  tab = open_tab("/")
  tab.resize(360, 640)
  choose_file(tab, "A{",Total".repeat(300)},Total ({"x".repeat(200)})\n1{",1".repeat(301)}")
  wait(1s)
  box = tab.bounding_box(css(".toast"))
  expect box.x >= 0.0 and box.x + box.width <= 360.0
  expect box.y >= 0.0 and box.y + box.height <= 640.0
  tab.click("Dismiss")
  expect messages(tab).is_empty()
}

// Each of these files has one hour, and `ending` is what its message says was left out.
table Sheet   | text: Str          | ending: Str {
  whole       | "A\n1"             | ""
  time_column | "Hour,A\n0,2"      | " Left out 1 column: “Hour”."
  sum_column  | "A,Total\n3,3"     | " Left out 1 column: “Total”."
  total_row   | ",A\n0,4\nTotal,4" | " Left out 1 column: the unnamed first one. Left out 1 total row."
  blank_row   | "A,B\n,\n5,5"      | " Left out 1 blank row. An idle hour needs a 0 for each division."
}

type Step = open(Sheet) | example | cancel_file | cancel_example | refuse | rename | undo | dismiss

const every_step: List<Step> = Sheet.all.map(sheet => Step.open(sheet))
  + [:example, :cancel_file, :cancel_example, :refuse, :rename, :undo, :dismiss]

fn agree(tab: BrowserTab) {
  if is_asking(tab) { tab.click("Replace") }
}

test "whatever is done, the message that lasts is the latest opening's, if it left something out" {
  set_time_limit(180s)
  sheet_before = each(Sheet.all)
  tab = open_small()
  var lasting = ""
  for step in every_step.flat_map(next => [Step.open(sheet_before), next]) {
    match step {
      :open(sheet) => {
        choose_file(tab, sheet.text)
        agree(tab)
        summary = messages(tab).last() else ""
        expect summary.starts_with("Opened") and summary.ends_with("366.{sheet.ending}")
        lasting = if sheet.ending.is_empty() { "" } else { summary }
      }
      :example => {
        choose_example(tab, shifts)
        agree(tab)
        lasting = ""
      }
      :cancel_file | :cancel_example => {
        enter(tab, "Committed price", "0.10")
        if step == :cancel_file { choose_file(tab, long_file) } else { choose_example(tab, shifts) }
        tab.click("Cancel")
      }
      :refuse => choose_file(tab, "Hour,A,B\n0,10,x")
      :rename => enter(tab, css(".division:first-child input"), "Renamed")
      :undo => if tab.is_enabled("Undo") { tab.click("Undo") }
      :dismiss => {
        if not lasting.is_empty() { tab.click("Dismiss") }
        lasting = ""
      }
    }

    wait(1m)
    expect messages(tab).join(" / ") == lasting
  }
}

const five_servers = "A,B\n3,0\n0,2"

test "a file isn't billed for the commitment of the example that it replaces" {
  tab = open_tab("/")
  choose_example(tab, "Someone promised too much")
  wait(1m)
  choose_file(tab, five_servers)
  expect tab.is_checked(cheapest_switch) and tab.value("Commitment") == "2"
  expect bills(tab) == ["$372.96", "$239.04"]
  expect messages(tab) == ["Opened 2 divisions and 2 hours. Repeats per bill is 360."]
  tab.click("Undo")
  expect tab.value("Commitment") == "490" and provider_bill(tab) == "$107,955.00"
}

test "a file keeps the analyst's own commitment, and says so until that's dismissed" {
  tab = open_small()
  enter(tab, "Commitment", "35")
  open_file(tab, five_servers)
  expect bills(tab) == ["$252.00", "$168.00"]
  wait(1m)
  expect messages(tab) == [
    "Opened 2 divisions and 2 hours. Repeats per bill is 10. The commitment is still 35 servers.",
  ]
  tab.click("Dismiss")
  expect messages(tab).is_empty()
}

// What the analyst does to an example, and the commitment that a file is then opened with.
table Work     | field: Str   | text: Str | kept: Str? {
  nothing      | ""           | ""        | none
  one_server   | "Commitment" | "1"       | "1 server"
  no_servers   | "Commitment" | "0"       | "0 servers"
  many_servers | "Commitment" | "1200"    | "1,200 servers"
  tax_rate     | "Tax rate"   | "20"      | none
}

test "a file gets a fixed commitment only from the analyst's work, and a lasting message says so" {
  set_time_limit(180s)
  (example, work) = (each(Example.all), each(Work.all))
  tab = open_tab("/")
  choose_example(tab, example.title)
  if work != :nothing { enter(tab, work.field, work.text) }
  before = provider_bill(tab)
  is_asked = work != :nothing
  kept = if example == :overcommitted and work == :tax_rate {
    some("490 servers")
  } else {
    work.kept
  }

  for sheet in [Sheet.whole, Sheet.time_column] {
    choose_file(tab, sheet.text)
    expect is_asking(tab) == is_asked
    agree(tab)
    expect tab.is_checked(cheapest_switch) == (kept is none)
    wait(1m)
    ending = if kept is some(servers) {
      " The commitment is still {servers}.{sheet.ending}"
    } else {
      "{sheet.ending}"
    }

    summary = "Opened 1 division and 1 hour. Repeats per bill is 366."
    expect messages(tab).join(" / ") == if ending.is_empty() { "" } else { summary + ending }
    tab.click("Undo")
    expect provider_bill(tab) == before
  }
}
