import test_tabs { BrowserTab, css }
import ../helpers { billed_names, bills, downloaded, enter, open_small, open_with }
import ../rules/companies {
  doubling_company, names_running, small_bills, small_company, three_offices,
}

with test_tabs

test "the downloads have what the page shows" {
  tab = open_small()
  enter(tab, "Commitment", "35")
  expect downloaded(tab, "The bills") == [
    "Division,Bill,Of which waste,At full price,Discount,On its own,By total use,By peak use,By Shapley value",
    "Day,201.43,12.86,300.00,98.57,300.00,201.43,235.00,224.78",
    "Night,134.29,8.57,200.00,65.71,200.00,134.29,156.67,122.61",
    "Core,134.28,8.57,200.00,65.72,120.00,134.28,78.33,122.61",
  ]
  expect downloaded(tab, "The groups that would leave") == [
    "Group,Billed now,On its own,Would save",
    "Core,134.28,120.00,14.28",
    // The writer quotes a row that has a plus sign.
    `"Day + Night + Core","470.00","460.00","10.00"`,
  ]
  expect downloaded(tab, "The usage, to edit and open again")
    == ["Hour,Day,Night,Core", "0,30,0,10", "1,0,20,10"]
}

test "the download has all 255 groups, each with its own members and figures" {
  rows = downloaded(open_with(doubling_company()), "The groups that would leave")[1..]
  expect rows.map(row => row.replace("\"", "")) == List.filled_by(255, rank => {
    servers = 255 - rank
    "{names_running(servers).join(" + ")},{12 * servers}.00,{6 * servers}.00,{6 * servers}.00"
  })
}

test "the downloaded bills follow the blend" {
  tab = open_small()
  tab.click("Keep everyone")
  expect downloaded(tab, "The bills")[1]
    == "Day,220.00,0.00,300.00,80.00,300.00,197.14,230.00,220.00"
}

test "the hourly prices go by the cheapest commitment, whichever one is set" {
  tab = open_with(three_offices())
  enter(tab, "Commitment", each("30", "0", "45"))
  expect downloaded(tab, "The hourly prices")
    == ["Hour,Servers,Price", "0,30,0.67", "1,11,0.00", "2,45,1.00", "3,30,0.67", "4,30,0.66"]
}

fn open_saved_with(name: Str) -> BrowserTab {
  var company = small_company()
  company.divisions[0].name = name
  tab = open_with(company)
  tab.reload()
  tab
}

test "saved work keeps a division that's named like a time or a total" {
  name = each("Total", "Hour (UTC)")
  tab = open_saved_with(name)
  expect billed_names(tab) == [name, "Night", "Core"] and bills(tab) == small_bills
}

test "downloading such a division warns that it won't open again" {
  warning = "“Total” will be left out if this file is opened. Rename it, and download again."
  tab = open_saved_with("Total")
  expect downloaded(tab, "The usage, to edit and open again")[0] == "Hour,Total,Night,Core"
  expect tab.is_visible(warning) and tab.count(css("[data-kind=warning]")) == 1
}
