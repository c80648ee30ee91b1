import test_tabs { BrowserTab, css }
import ../helpers {
  adjustment_switch, billed_names, bills, downloaded, enter, open_small, open_with,
}
import ../rules/companies {
  doubling_company, names_running, small_bills, small_company, three_offices,
}

with test_tabs

test "the downloads have what the page shows" {
  tab = open_small()
  enter(tab, "Commitment", "35")
  expect downloaded(tab, "The bills") == [
    "Division,Bill,Of which waste,At full price,Discount,On its own,By total use,By peak use,By Shapley value",
    "Day,201.43,12.86,300.00,98.57,300.00,201.43,235.00,224.78",
    "Night,134.29,8.57,200.00,65.71,200.00,134.29,156.67,122.61",
    "Core,134.28,8.57,200.00,65.72,120.00,134.28,78.33,122.61",
  ]
  expect downloaded(tab, "The groups that would leave") == [
    "Group,Billed now,On its own,Would save",
    "Core,134.28,120.00,14.28",
    // The writer quotes a row that has a plus sign.
    `"Day + Night + Core","470.00","460.00","10.00"`,
  ]
  expect downloaded(tab, "The usage, to edit and open again")
    == ["Hour,Day,Night,Core", "0,30,0,10", "1,0,20,10"]
}

fn open_adjusted_and_taxed() -> BrowserTab {
  tab = open_small()
  enter(tab, "Commitment", "35")
  tab.click(adjustment_switch)
  enter(tab, "Tax rate", "20")
  tab
}

const adjusted_and_taxed_rows: List<Text> = [
  "Division,Bill,Of which waste,At full price,Discount,On its own,By total use,By peak use,By Shapley value,By the blend,By hourly prices,Tax,With tax",
  "Day,240.31,15.34,300.00,59.69,300.00,201.43,235.00,224.78,201.43,306.52,48.06,288.37",
  "Night,99.72,6.36,200.00,100.28,200.00,134.29,156.67,122.61,134.29,40.87,19.95,119.67",
  "Core,129.97,8.30,200.00,70.03,120.00,134.28,78.33,122.61,134.28,122.61,25.99,155.96",
]

test "with the adjustment and tax, each amount of the bills is under its own label" {
  expect downloaded(open_adjusted_and_taxed(), "The bills") == adjusted_and_taxed_rows
}

fn names_and_last_column(tab: BrowserTab, table: Str) -> Text {
  tab.texts(css("#{table} td:is(:first-child, :last-child)")).join(" ")
}

test "the tables of taxes and of the adjustment can be sorted, and the download keeps its order" {
  tab = open_adjusted_and_taxed()
  tab.click(css("#taxes th button", text: "With tax"))
  expect names_and_last_column(tab, "taxes") == "Night $119.67 Core $155.96 Day $288.37"
  tab.click(css("#taxes th button", text: "With tax"))
  expect names_and_last_column(tab, "taxes") == "Day $288.37 Core $155.96 Night $119.67"
  tab.click(css("#adjustment th button", text: "By hourly prices"))
  expect names_and_last_column(tab, "adjustment") == "Night $40.87 Core $122.61 Day $306.52"
  expect downloaded(tab, "The bills") == adjusted_and_taxed_rows
}

test "the download has all 255 groups, each with its own members and figures" {
  rows = downloaded(open_with(doubling_company()), "The groups that would leave")[1..]
  expect rows.map(row => row.replace("\"", "")) == List.filled_by(255, rank => {
    servers = 255 - rank
    "{names_running(servers).join(" + ")},{12 * servers}.00,{6 * servers}.00,{6 * servers}.00"
  })
}

test "the downloaded bills follow the blend" {
  tab = open_small()
  tab.click("Keep everyone")
  expect downloaded(tab, "The bills")[1]
    == "Day,220.00,0.00,300.00,80.00,300.00,197.14,230.00,220.00"
}

test "the hourly prices go by the cheapest commitment, whichever one is set" {
  tab = open_with(three_offices())
  enter(tab, "Commitment", each("30", "0", "45"))
  expect downloaded(tab, "The hourly prices")
    == ["Hour,Servers,Price", "0,30,0.67", "1,11,0.00", "2,45,1.00", "3,30,0.67", "4,30,0.66"]
}

fn open_saved_with(name: Str) -> BrowserTab {
  var company = small_company()
  company.divisions[0].name = name
  tab = open_with(company)
  tab.reload()
  tab
}

test "saved work keeps a division that's named like a time or a total" {
  name = each("Total", "Hour (UTC)")
  tab = open_saved_with(name)
  expect billed_names(tab) == [name, "Night", "Core"] and bills(tab) == small_bills
}

test "downloading such a division warns that it won't open again" {
  warning = "“Total” will be left out if this file is opened. Rename it, and download again."
  tab = open_saved_with("Total")
  expect downloaded(tab, "The usage, to edit and open again")[0] == "Hour,Total,Night,Core"
  expect tab.is_visible(warning) and tab.count(css("[data-kind=warning]")) == 1
}
