import json
import test_tabs { BrowserTab, css, open_tab }
import ../helpers {
  bills, cheapest_switch, enter, open_example, open_file, open_small, open_with, provider_bill,
  receipt,
}
import ../rules/companies { small_bills, small_company }
import ../rules/scenario { Scenario }

with test_tabs

test "the receipt has the tax on the whole bill, while there's a rate" {
  tab = open_small()
  untaxed = receipt(tab)
  enter(tab, "Tax rate", "20")
  expect receipt(tab).labels == untaxed.labels[..4] + ["Tax", "With tax"] + untaxed.labels[4..]
  expect receipt(tab).amounts == untaxed.amounts[..4] + ["$92.00", "$552.00"] + untaxed.amounts[4..]
  enter(tab, "Tax rate", "0")
  expect receipt(tab) == untaxed

  enter(tab, "Tax rate", "20")
  enter(tab, "Commitment", "35")
  expect receipt(tab).amounts
    == ["$390.00", "$30.00", "$50.00", "$470.00", "$94.00", "$564.00", "$700.00", "$230.00"]
}

test "an entry that isn't a rate is refused with the limits, and isn't a step to undo" {
  tab = open_small()
  enter(tab, "Tax rate", "8.875")
  enter(tab, "Tax rate", each("-1", "50.001", "8.8755", "abc", ""))
  expect tab.is_visible("A tax rate is a percent from 0 to 50, with up to three decimals.")
  expect tab.value("Tax rate") == "8.875" and receipt(tab).amount("With tax") == "$500.83"
  tab.click("Undo")
  expect tab.value("Tax rate") == "0" and tab.is_disabled("Undo")
}

test "the rate is undone and saved, outlasts a file, and is 0 in an example" {
  tab = open_tab("/")
  expect tab.value("Tax rate") == "0"
  enter(tab, "Tax rate", "20")
  tab.click("Undo")
  expect tab.value("Tax rate") == "0" and tab.is_disabled("Undo")
  tab.click("Redo")
  expect tab.value("Tax rate") == "20"
  tab.reload()
  expect tab.value("Tax rate") == "20" and open_tab("/").value("Tax rate") == "20"

  open_file(tab, "A,B\n1,2\n3,4")
  expect bills(tab).size == 2 and tab.value("Tax rate") == "20"
  open_example(tab, "Follow the sun")
  expect tab.value("Tax rate") == "0"
}

test "work that was saved before there was a rate opens at 0" {
  tab = open_tab("/")
  tab.store(
    :local,
    "scenario",
    `{"divisions":[{"id":5,"name":"Day","usage":[30,0]},{"id":0,"name":"Night","usage":[0,20]},{"id":1,"name":"Core","usage":[10,10]}],"tariff":{"on_demand":1.00,"committed":0.60,"repeats":10},"blend":{"total_use":100,"peak_use":0,"shapley":0},"is_adjusted":false}`,
  )
  tab.reload()
  expect bills(tab) == small_bills and tab.value("Tax rate") == "0"
}

test "a saved rate that's out of bounds is never charged" {
  tab = open_small()
  enter(tab, "Tax rate", "8.875")
  saved = tab.stored(:local, "scenario") else panic("it was just stored")
  tab.store(:local, "scenario", saved.replace("8.875", each("-1", "50.001")))
  tab.reload()
  expect tab.value("Tax rate") == "0" and tab.has_text(css("main > .alert"), "couldn't be read")
}

test "a click on the switch keeps a commitment that's being typed, unless the switch was off" {
  tab = open_tab("/")
  tab.type("Commitment", "300")
  tab.click(cheapest_switch)
  expect not tab.is_checked(cheapest_switch) and provider_bill(tab) == "$112,455.00"
  tab.click("Undo")
  expect tab.is_checked(cheapest_switch)
    and tab.value("Commitment") == "404"
    and tab.is_disabled("Undo")
  tab.click("Redo")
  tab.type("Commitment", "350")
  tab.click(cheapest_switch)
  expect tab.is_checked(cheapest_switch) and tab.value("Commitment") == "404"
}

test "entering the commitment that's already shown fixes it, and passing through doesn't" {
  tab = open_tab("/")
  tab.press_in("Repeats per bill", "tab")
  expect tab.is_focused("Commitment")
  tab.press("tab")
  expect tab.is_checked(cheapest_switch) and tab.is_disabled("Undo")
  enter(tab, "Commitment", "404")
  expect not tab.is_checked(cheapest_switch)
  enter(tab, "Committed price", "0.10")
  expect tab.value("Commitment") == "404" and provider_bill(tab) == "$43,563.00"
}

// Ways to finish with the field.
type Way = enter | tab_away | click_away | click_switch | click_label | tap_switch | enter_and_click

fn Way.finish(self, tab: BrowserTab) {
  match self {
    :enter => tab.press("enter")
    :tab_away => tab.press("tab")
    :click_away => tab.click(css("#commitment h2"))
    :click_switch => tab.click(css(".follow input"))
    :click_label => tab.click(css(".follow"))
    :tap_switch => tab.tap(css(".follow input"))
    :enter_and_click => {
      tab.press("enter")
      tab.click(css(".follow input"))
    }
  }
}

fn saved_commitment(tab: BrowserTab) -> Int? {
  saved = tab.stored(:local, "scenario") else panic("it was stored when the test began")
  json.decode<Scenario>(saved).commitment
}

test "a commitment that's entered holds, and a click turns the switch from what it showed" {
  set_time_limit(180s)
  (way, was_on) = (each(Way.all), each(true, false))
  start: Int? = if was_on { none } else { some(30) }
  tab = open_with(Scenario { ..small_company(), commitment: start })
  for typed in ["", "30", "35", "lots"] {
    if typed.is_empty() { tab.focus("Commitment") } else { tab.type("Commitment", typed) }
    way.finish(tab)
    entered = if typed.to_int() is some(servers) { some(servers) } else { start }
    showed_on = if way == :enter_and_click { entered is none } else { was_on }
    expected = match way {
      :enter | :tab_away | :click_away => entered
      else => if showed_on { some(entered else 30) } else { none }
    }

    expect saved_commitment(tab) == expected
      and tab.is_checked(cheapest_switch) == (expected is none)

    // Turning the switch on is a step of its own, after that of a new figure.
    if expected != entered and entered != start {
      tab.click("Undo")
      expect saved_commitment(tab) == entered
    }

    if saved_commitment(tab) != start { tab.click("Undo") }
    expect saved_commitment(tab) == start and tab.is_disabled("Undo")
  }
}

test "a commitment that was typed and then dropped isn't entered" {
  tab = open_small()
  tab.type("Commitment", each("30", "35"))
  tab.press("ctrl+z")
  tab.press(each("enter", "tab"))
  expect tab.is_checked(cheapest_switch) and tab.is_disabled("Undo")
}

test "each field is under its label, and leaves it room" {
  tab = open_small()
  labels = tab.bounding_boxes(css(".term label"))
  for at, field in tab.bounding_boxes(css(".term input")) {
    expect field.x == labels[at].x and field.y > labels[at].y + 10.0
  }
}
