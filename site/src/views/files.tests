import test_tabs { BrowserTab, css }
import ../helpers { bills, enter, open_small }

with test_tabs

fn open_file(tab: BrowserTab, contents: [u8]) {
  tab.add_file("usage.csv", "text/csv", contents)
  tab.type(css("input[type=file]"), "usage.csv")
}

fn downloaded(tab: BrowserTab, item: Str) -> List<Text> {
  tab.click("Download")
  tab.click(item)
  text = tab.downloads().last()?.text() else ""
  text.replace("\u{feff}", "").lines().map(line => "{line}")
}

test "a file replaces the divisions, and is repeated to make a month" {
  tab = open_small()
  open_file(tab, "Hour,East,West\n0,3,1\n1,3,1\n2,3,1\n")
  expect tab.is_visible("Opened 2 divisions and 3 hours. Repeats per bill is 240.")

  // Four servers for 720 hours cost $1,728.
  expect bills(tab) == ["$1,296.00", "$432.00"]
  tab.click("Undo")
  expect bills(tab).size == 3 and tab.value("Repeats per bill") == "10"
}

test "a file with as many hours as before keeps the repeats" {
  tab = open_small()
  open_file(tab, "East\n5\n5\n")
  expect bills(tab) == ["$60.00"]
}

test "a bad file changes nothing, and the page says why" {
  tab = open_small()
  open_file(tab, "East,West\n3,1\n3,x\n")
  expect tab.is_visible(
    "usage.csv wasn't opened. On line 3, “West” needs a whole number from 0 to 100000."
  )
  open_file(tab, [0xc3, 0x28])
  expect tab.is_visible("usage.csv wasn't opened. It isn't UTF-8 text.")
  expect bills(tab).size == 3 and tab.is_disabled("Undo")
}

test "the downloads have what the page shows" {
  tab = open_small()
  enter(tab, "Commitment", "35")
  expect downloaded(tab, "The bills") == [
    "Division,Bill,Of which waste,At full price,Discount,On its own,By total use,By peak use,By Shapley value",
    "Day,201.43,12.86,300.00,98.57,300.00,201.43,235.00,224.78",
    "Night,134.29,8.57,200.00,65.71,200.00,134.29,156.67,122.61",
    "Core,134.28,8.57,200.00,65.72,120.00,134.28,78.33,122.61",
  ]
  expect downloaded(tab, "The groups that would leave") == [
    "Group,Billed now,On its own,Would save",
    "Core,134.28,120.00,14.28",
    // The writer quotes a row that has a plus sign.
    `"Day + Night + Core","470.00","460.00","10.00"`,
  ]
  expect downloaded(tab, "The usage, to edit and open again")
    == ["Hour,Day,Night,Core", "0,30,0,10", "1,0,20,10"]
}

test "the downloaded bills follow the blend" {
  tab = open_small()
  tab.click("Keep everyone")
  expect downloaded(tab, "The bills")[1]
    == "Day,220.00,0.00,300.00,80.00,300.00,197.14,230.00,220.00"
}

test "the largest company's bills are exact in the page too" {
  set_time_limit(120s)
  tab = open_small()
  enter(tab, "On-demand price", "500")
  enter(tab, "Committed price", "499.99")
  open_file(tab, "Hour,A,B,C,D,E,F,G,H" + "\n0{",99999".repeat(8)}".repeat(744))
  enter(tab, "Repeats per bill", "366")
  expect bills(tab) == List.filled(8, "$13,614,791,546,723.04")
}
