import test_tabs { BrowserTab, css }
import ../helpers {
  a_and_b_bills, bills, choose_file, downloaded, enter, open_file, open_small, open_with,
  provider_bill,
}
import ../rules/companies {
  doubling_company, names_running, small_bills, small_company, three_offices,
}
import ../rules/scenario { Division }

with test_tabs

test "a file replaces the divisions, and is repeated to make a month" {
  tab = open_small()
  open_file(tab, "Hour,East,West\n0,3,1\n1,3,1\n2,3,1\n")
  expect tab.is_visible(
    "Opened 2 divisions and 3 hours. Repeats per bill is 240. Left out 1 column: “Hour”."
  )

  // Four servers for 720 hours cost $1,728.
  expect bills(tab) == ["$1,296.00", "$432.00"]
  tab.click("Undo")
  expect bills(tab).size == 3 and tab.value("Repeats per bill") == "10"
}

test "a file with as many hours as before keeps the repeats" {
  tab = open_small()
  open_file(tab, "East\n5\n5\n")
  expect bills(tab) == ["$60.00"]
}

test "a bad file changes nothing, and the page says why" {
  tab = open_small()
  choose_file(tab, "East,West\n3,1\n3,x\n")
  expect tab.is_visible(
    "usage.csv wasn't opened. On line 3, “West” needs a whole number from 0 to 100000."
  )
  choose_file(tab, [0xc3, 0x28])
  expect tab.is_visible("usage.csv wasn't opened. It isn't UTF-8 text.")
  expect bills(tab).size == 3 and tab.is_disabled("Undo")
}

test "the downloads have what the page shows" {
  tab = open_small()
  enter(tab, "Commitment", "35")
  expect downloaded(tab, "The bills") == [
    "Division,Bill,Of which waste,At full price,Discount,On its own,By total use,By peak use,By Shapley value",
    "Day,201.43,12.86,300.00,98.57,300.00,201.43,235.00,224.78",
    "Night,134.29,8.57,200.00,65.71,200.00,134.29,156.67,122.61",
    "Core,134.28,8.57,200.00,65.72,120.00,134.28,78.33,122.61",
  ]
  expect downloaded(tab, "The groups that would leave") == [
    "Group,Billed now,On its own,Would save",
    "Core,134.28,120.00,14.28",
    // The writer quotes a row that has a plus sign.
    `"Day + Night + Core","470.00","460.00","10.00"`,
  ]
  expect downloaded(tab, "The usage, to edit and open again")
    == ["Hour,Day,Night,Core", "0,30,0,10", "1,0,20,10"]
}

test "the download has all 255 groups, each with its own members and figures" {
  rows = downloaded(open_with(doubling_company()), "The groups that would leave")[1..]
  expect rows.map(row => row.replace("\"", "")) == List.filled_by(255, rank => {
    servers = 255 - rank
    "{names_running(servers).join(" + ")},{12 * servers}.00,{6 * servers}.00,{6 * servers}.00"
  })
}

test "the downloaded bills follow the blend" {
  tab = open_small()
  tab.click("Keep everyone")
  expect downloaded(tab, "The bills")[1]
    == "Day,220.00,0.00,300.00,80.00,300.00,197.14,230.00,220.00"
}

test "the hourly prices go by the cheapest commitment, whichever one is set" {
  tab = open_with(three_offices())
  enter(tab, "Commitment", each("30", "0", "45"))
  expect downloaded(tab, "The hourly prices")
    == ["Hour,Servers,Price", "0,30,0.67", "1,11,0.00", "2,45,1.00", "3,30,0.67", "4,30,0.66"]
}

test "the largest company's bills are exact in the page too" {
  set_time_limit(120s)
  tab = open_small()
  enter(tab, "On-demand price", "500")
  enter(tab, "Committed price", "499.99")
  open_file(tab, "Hour,A,B,C,D,E,F,G,H" + "\n0{",99999".repeat(8)}".repeat(744))
  enter(tab, "Repeats per bill", "366")
  expect bills(tab) == List.filled(8, "$13,614,791,546,723.04")
}

fn open_whole_day() -> BrowserTab {
  var company = small_company()
  company.divisions = company.divisions.map(it => Division { ..it, usage: List.filled(24, 5) })
  open_with(company)
}

fn names(tab: BrowserTab) -> List<Text> { tab.texts(css("#bills .name")) }

test "a spreadsheet's times and totals aren't billed" {
  tab = open_whole_day()
  open_file(
    tab,
    each(
      "Hour,A,B\n0,10,3\n1,4,4\n2,4,4",
      "Hour,A,B\n0,10,3\n1,4,4\n2,4,4\nTotal,18,11",
      "Hour,A,B,Total\n0,10,3,13\n1,4,4,8\n2,4,4,8",
      "Date,Hour (UTC),A,B\n2027-01-01,0,10,3\n2027-01-01,1,4,4\n2027-01-01,2,4,4",
      "A,HOUR OF DAY,B\n10,0,3\n4,1,4\n4,2,4",
    ),
  )
  expect bills(tab) == a_and_b_bills
  expect names(tab) == ["A", "B"] and tab.value("Repeats per bill") == "240"
}

test "the message says what was left out" {
  (text, ending) = each(
    ("A,B\n10,3\n4,4\n4,4", ""),
    (
      "Hour,A,B\n0,10,3\n1,4,4\n2,4,4\nTotal,18,11",
      " Left out 1 column: “Hour”. Left out 1 total row.",
    ),
    ("Hour,A,B,Total\n0,10,3,13\n1,4,4,8\n2,4,4,8", " Left out 2 columns: “Hour”, “Total”."),
    (
      ",A,B\n0,10,3\nTotal,10,3\n1,4,4\n2,4,4\nGrand Total,18,11",
      " Left out 1 column: the unnamed first one. Left out 2 total rows.",
    ),
  )
  tab = open_whole_day()
  open_file(tab, text)
  expect tab.is_visible("Opened 2 divisions and 3 hours. Repeats per bill is 240.{ending}")
}

// A spreadsheet may leave an idle hour's cells empty, and without that hour the bill is different.
test "the message says that blank rows weren't taken for hours" {
  tab = open_whole_day()
  open_file(tab, each("A,B\n10,3\n,\n4,4\n4,4\n,\n", "\u{feff}A\r\n10\r\n\r\n\r\n4\r\n4\r\n"))
  expect tab.has_text(
    css("[data-kind=success]"),
    "3 hours. Repeats per bill is 240. Left out 2 blank rows. An idle hour needs a 0 for each division.",
  )
}

test "a heading that only starts like a time or a total is a division" {
  tab = open_whole_day()
  open_file(tab, "Hour,Time Tracking,Total Rewards\n0,10,3\n1,4,4\n2,4,4")
  expect bills(tab) == a_and_b_bills and names(tab) == ["Time Tracking", "Total Rewards"]
}

test "times and totals don't count toward the limits" {
  set_time_limit(120s)
  var text = "Date,Hour,A,B,C,D,E,F,G,H,Grand Total\n"
  for hour in 0..744 {
    text.add("2027-01-{(hour / 24 + 1).zero_pad(2)},{hour % 24}{",20000".repeat(8)},160000\n")
  }

  tab = open_whole_day()
  open_file(tab, "{text}Grand Total,{",14880000".repeat(8)},119040000\n")
  expect bills(tab) == List.filled(8, "$8,928,000.00")
  expect provider_bill(tab) == "$71,424,000.00"
  expect tab.value("Repeats per bill") == "1"
  expect tab.is_visible(
    "Opened 8 divisions and 744 hours. Repeats per bill is 1. Left out 3 columns: “Date”, “Hour”, “Grand Total”. Left out 1 total row."
  )
}

test "a file with only times and totals, or a bad hour among them, changes nothing" {
  (text, reason) = each(
    ("Date,Hour,Total\n2027-01-01,0,5", "It has only time and total columns, and no divisions."),
    ("Hour,A,B\nTotal,18,11", "It has only total rows, and no hours."),
    (
      "Hour,A,B\n0,10,3\nTotal,10,3\n1,4,x",
      "On line 4, “B” needs a whole number from 0 to 100000.",
    ),
  )
  tab = open_whole_day()
  before = bills(tab)
  choose_file(tab, text)
  expect bills(tab) == before and tab.is_disabled("Undo")
  expect tab.is_visible("usage.csv wasn't opened. {reason}")
}

test "a division can't take a name that a file would leave out" {
  tab = open_whole_day()
  open_file(tab, "Hour,A,B\n0,10,3\n1,4,4\n2,4,4")
  enter(tab, "Name of A", each("grand total", "Hour (UTC)"))
  expect tab.value("Name of A") == "A"
  expect tab.is_visible("That name is a time or total heading, which is left out of a CSV file.")
  enter(tab, "Name of A", "Day")
  usage = downloaded(tab, "The usage, to edit and open again")
  for _ in 0..2 { tab.click("Undo") }
  expect tab.is_disabled("Undo")
  open_file(tab, usage.join("\n"))
  expect bills(tab) == a_and_b_bills and names(tab) == ["Day", "B"]
}

fn open_saved_with(name: Str) -> BrowserTab {
  var company = small_company()
  company.divisions[0].name = name
  tab = open_with(company)
  tab.reload()
  tab
}

test "saved work keeps a division that's named like a time or a total" {
  name = each("Total", "Hour (UTC)")
  tab = open_saved_with(name)
  expect names(tab) == [name, "Night", "Core"] and bills(tab) == small_bills
}

test "downloading such a division warns that it won't open again" {
  warning = "“Total” will be left out if this file is opened. Rename it, and download again."
  tab = open_saved_with("Total")
  expect downloaded(tab, "The usage, to edit and open again")[0] == "Hour,Total,Night,Core"
  expect tab.is_visible(warning) and tab.count(css("[data-kind=warning]")) == 1
}
