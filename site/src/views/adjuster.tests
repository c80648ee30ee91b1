import test_tabs { BrowserTab, css, open_tab }
import ../helpers {
  adjustment_switch, bills, choose_example, downloaded, enter, open_example, open_file, open_small,
  open_with, readout, shifts, shifts_bills,
}
import ../rules/companies { company_of_trillions, small_bills, three_offices }
import ../rules/examples { Example }
import ../rules/scenario { Scenario }

with test_tabs

fn percent(tab: BrowserTab) -> Text { tab.texts(css(".adjuster b")).join(" ") }

fn keeps_everyone(tab: BrowserTab) -> Bool {
  tab.is_visible("No group would pay less alone") and tab.count(css("#breakaways td")) == 0
}

test "the switch moves the bills until nobody would leave, and back" {
  tab = open_with(three_offices())
  expect bills(tab) == ["$402.74", "$395.55", "$251.71"] and percent(tab) == ""
  expect tab.texts(css("#breakaways td .name")) == ["Lab"]
  tab.click(adjustment_switch)
  expect percent(tab) == "5%" and keeps_everyone(tab)
  expect bills(tab) == ["$405.98", "$394.04", "$249.98"]
  tab.click(adjustment_switch)
  expect bills(tab) == ["$402.74", "$395.55", "$251.71"] and percent(tab) == ""
}

test "the page and the download gain the two bills that each one lies between" {
  tab = open_with(three_offices())
  unadjusted = (tab.texts(css("#bills :is(th, td)")), downloaded(tab, "The bills"))
  tab.click(adjustment_switch)
  expect tab.texts(css("#bills td"))[..18] == [
    "East", "$560.00", "$550.00", "$405.98", "$44.08", "$154.02",
    "West", "$550.00", "$450.00", "$394.04", "$42.78", "$155.96",
    "Lab", "$350.00", "$250.00", "$249.98", "$27.14", "$100.02",
  ]
  expect tab.texts(css("#adjustment :is(th, td)")) == [
    "Division", "By the blend", "Adjusted", "By hourly prices",
    "East", "$402.74", "$405.98", "$467.50",
    "West", "$395.55", "$394.04", "$365.50",
    "Lab", "$251.71", "$249.98", "$217.00",
  ]
  rows = downloaded(tab, "The bills")
  expect rows[0] == unadjusted.1[0] + ",By the blend,By hourly prices"
  expect rows[1].starts_with("East,405.98,44.08,560.00,154.02,550.00,402.74,450.00,")
  expect rows[1].ends_with(",402.74,467.50") and rows[3].ends_with(",251.71,217.00")
  expect downloaded(tab, "The groups that would leave").size == 1
  tab.click(adjustment_switch)
  expect (tab.texts(css("#bills :is(th, td)")), downloaded(tab, "The bills")) == unadjusted
}

test "nothing that the adjustment shows is cut off" {
  set_time_limit(120s)
  tab = open_with(Scenario { ..Example.overcommitted.scenario(), is_adjusted: true })
  for width in [1280, 800, 360] {
    tab.resize(width, 800)
    expect not tab.overflows_horizontally(css("html, #bills :is(b, p, small, div:has(> table))"))
  }
}

test "the readout gives the hour's price, while the switch is on" {
  tab = open_with(three_offices())
  tab.press_in(css("#commitment .plot"), "end")
  expect readout(tab) == "04:00 UTC: 30 servers running, 0 paid for and unused."
  tab.click(adjustment_switch)
  tab.press_in(css("#commitment .plot"), "end")
  expect readout(tab)
    == "04:00 UTC: 30 servers running, 0 paid for and unused. This hour's price is $0.66."
}

test "where no blend keeps everyone, the page offers to adjust" {
  tab = open_tab("/")
  expect not tab.is_visible("Adjust the bills")
  choose_example(tab, shifts)
  expect tab.is_visible("No blend on the map keeps everyone.")
  tab.click("Adjust the bills")
  expect tab.is_checked(adjustment_switch) and percent(tab) == "100%" and keeps_everyone(tab)
  expect tab.is_focused(css(".verdict")) and tab.count(css(".blend-map circle.stable")) == 0
  expect bills(tab) == ["$18,000.00", "$18,000.00", "$3,600.00"]
  expect downloaded(tab, "The hourly prices")[1..] == List.filled_by(24, hour => {
    if 6 <= hour <= 17 { "{hour},200,0.50" } else { "{hour},100,0.10" }
  })

  tab.click("Undo")
  expect bills(tab) == shifts_bills
  tab.click("Redo")
  tab.reload()
  expect tab.is_checked(adjustment_switch)
  open_example(tab, shifts)
  expect not tab.is_checked(adjustment_switch)
}

test "with an excess, the groups that remain are reported until the commitment is resized" {
  hopeless = "No bills can keep everyone until the commitment is resized."
  tab = open_small()
  enter(tab, "Commitment", "35")
  expect not tab.is_visible(hopeless)
  tab.click(adjustment_switch)
  expect percent(tab) == "37%" and bills(tab) == ["$240.31", "$99.72", "$129.97"]
  expect tab.is_visible(hopeless) and tab.is_visible("The whole company would save $10.00.")
  expect downloaded(tab, "The groups that would leave")[1..].map(row => row.replace("\"", "")) == [
    "Day + Night + Core,470.00,460.00,10.00",
    "Core,129.97,120.00,9.97",
    "Day + Night,340.03,340.00,0.03",
  ]

  tab.click("Resize the commitment")
  expect percent(tab) == "100%" and bills(tab) == ["$300.00", "$40.00", "$120.00"]
  expect keeps_everyone(tab) and not tab.is_visible(hopeless)
}

test "the percent follows the blend" {
  tab = open_with(Scenario { ..three_offices(), is_adjusted: true })
  tab.type("Weight of Peak use", "100")
  expect percent(tab) == "0%" and bills(tab) == ["$450.00", "$375.00", "$225.00"]
}

test "the headline and the group being tried follow the adjusted bills" {
  tab = open_small()
  tab.click(adjustment_switch)

  // Day's Shapley value is $220, and its hourly bill $300.
  expect tab.texts(css(".findings b")) == ["40.0% · Night + Core", "$80.00", "Nobody"]
  expect tab.texts(css("#earned .gap")) == ["$80.00 more", "$80.00 less", "The same"]
  expect tab.is_visible("Adjusted bill, against Shapley")
  tab.click("Include Night")
  expect tab.texts(css("#trial p")) == [
    "Alone, it would commit to 20 servers and pay $340.00. It's billed $340.00, so it makes no difference.",
  ]
}

test "the examples start unadjusted, and can be adjusted" {
  tab = open_tab("/")
  expect not tab.is_checked(adjustment_switch)
  tab.click(adjustment_switch)
  expect percent(tab) == "7%" and keeps_everyone(tab)
  expect bills(tab) == ["$21,944.10", "$17,793.32", "$30,705.21", "$22,521.54", "$8,774.83"]

  open_example(tab, "Someone promised too much")
  expect not tab.is_checked(adjustment_switch) and tab.is_visible("8 groups would pay less alone")
  before = (bills(tab), tab.texts(css("#breakaways td")))
  tab.click(adjustment_switch)
  expect percent(tab) == "0%" and (bills(tab), tab.texts(css("#breakaways td"))) == before
}

test "the switch is saved, is one step to undo, and is shared with other tabs" {
  tab = open_small()
  other = open_tab("/")
  tab.click(adjustment_switch)
  expect other.is_checked(adjustment_switch) and percent(other) == "100%"
  tab.press("ctrl+z")
  expect not tab.is_checked(adjustment_switch)
    and bills(tab) == small_bills
    and tab.is_disabled("Undo")
  tab.click("Redo")
  tab.reload()
  expect tab.is_checked(adjustment_switch) and bills(tab) == ["$300.00", "$40.00", "$120.00"]
}

test "work that was saved before there was a switch opens with it off" {
  tab = open_tab("/")
  tab.store(
    :local,
    "scenario",
    `{"divisions":[{"id":5,"name":"Day","usage":[30,0]},{"id":0,"name":"Night","usage":[0,20]},{"id":1,"name":"Core","usage":[10,10]}],"tariff":{"on_demand":1.00,"committed":0.60,"repeats":10},"blend":{"total_use":100,"peak_use":0,"shapley":0}}`,
  )
  tab.reload()
  expect bills(tab) == small_bills and not tab.is_checked(adjustment_switch)
}

test "opening a file leaves the switch on, even for a company that runs nothing" {
  tab = open_small()
  enter(tab, "Committed price", "1.20")
  tab.type("Weight of Peak use", "100")
  tab.click(adjustment_switch)
  expect downloaded(tab, "The hourly prices")[1..] == ["0,40,1.00", "1,30,1.00"]
  expect percent(tab) == "100%" and bills(tab) == ["$300.00", "$200.00", "$200.00"]

  open_file(tab, "A,B\n0,0\n0,0")
  enter(tab, "Committed price", "0.60")
  enter(tab, "Commitment", "5")
  expect tab.is_checked(adjustment_switch)
    and percent(tab) == "0%"
    and bills(tab) == ["$30.00", "$30.00"]
}

test "a bill of trillions keeps everyone in the page too" {
  set_time_limit(120s)
  tab = open_with(company_of_trillions())
  tab.click(adjustment_switch)
  expect percent(tab) == "100%" and keeps_everyone(tab)
  expect bills(tab)
    == ["$8,505,058,084,568.64"]
      + List<Text>.filled(4, "$5,489,835,300,000.00")
      + List<Text>.filled(3, "$3,014,811,470,255.04")
}
