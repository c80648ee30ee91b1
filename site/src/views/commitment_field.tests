import json
import test_tabs { BrowserTab, css, open_tab }
import ../helpers {
  bills, cheapest_switch, choose_file, enter, open_small, open_with, provider_bill,
}
import ../rules/companies { small_company }
import ../rules/scenario { Scenario }

with test_tabs

test "a commitment stays put once it has stopped following the cheapest" {
  tab = open_small()
  tab.click(cheapest_switch)
  enter(tab, "Committed price", "1.50")
  expect tab.value("Commitment") == "30" and tab.is_visible("Discount, −42.9%")
  expect tab.has_text(css("#commitment .alert"), "there's no discount to earn")
}

test "a click on the switch keeps a commitment that's being typed, unless the switch was off" {
  tab = open_tab("/")
  tab.type("Commitment", "300")
  tab.click(cheapest_switch)
  expect not tab.is_checked(cheapest_switch) and provider_bill(tab) == "$112,455.00"
  tab.click("Undo")
  expect tab.is_checked(cheapest_switch)
    and tab.value("Commitment") == "404"
    and tab.is_disabled("Undo")
  tab.click("Redo")
  tab.type("Commitment", "350")
  tab.click(cheapest_switch)
  expect tab.is_checked(cheapest_switch) and tab.value("Commitment") == "404"
}

test "entering the commitment that's already shown fixes it, and passing through doesn't" {
  tab = open_tab("/")
  tab.press_in("Repeats per bill", "tab")
  expect tab.is_focused("Commitment")
  tab.press("tab")
  expect tab.is_checked(cheapest_switch) and tab.is_disabled("Undo")
  enter(tab, "Commitment", "404")
  expect not tab.is_checked(cheapest_switch)
  enter(tab, "Committed price", "0.10")
  expect tab.value("Commitment") == "404" and provider_bill(tab) == "$43,563.00"
}

test "Shift+Enter enters the commitment that's already shown" {
  tab = open_tab("/")
  tab.type("Commitment", "404")
  tab.press("shift+enter")
  expect not tab.is_checked(cheapest_switch) and provider_bill(tab) == "$101,739.00"
}

test "the figure that's typed again holds, though another tab has changed the commitment meanwhile" {
  tab = open_small()
  tab.type("Commitment", "30")
  tab.store(:local, "scenario", json.encode(Scenario { ..small_company(), commitment: 35 }))
  tab.press(each("enter", "tab"))
  expect tab.value("Commitment") == "30" and saved_commitment(tab) == 30
}

test "a commitment may have a thousands separator" {
  tab = open_tab("/")
  enter(tab, "Commitment", "1,200")
  expect not tab.is_checked(cheapest_switch) and provider_bill(tab) == "$259,200.00"
}

test "a commitment that's typed a second time holds, though it isn't spelled plainly" {
  key = each("enter", "tab")
  tab = open_tab("/")
  tab.type("Commitment", "0404")
  tab.press(key)
  tab.click(cheapest_switch)
  expect tab.is_checked(cheapest_switch)
  tab.type("Commitment", "0404")
  tab.press(key)
  expect not tab.is_checked(cheapest_switch) and provider_bill(tab) == "$101,739.00"
  enter(tab, "Committed price", "0.10")
  expect tab.is_visible("404 servers") and provider_bill(tab) == "$43,563.00"
}

test "a commitment that's typed again after Undo is one step to undo" {
  tab = open_tab("/")
  enter(tab, "Commitment", "+404")
  tab.click("Undo")
  tab.type("Commitment", "+404")
  tab.press("shift+enter")
  expect not tab.is_checked(cheapest_switch)
  tab.click("Undo")
  expect tab.is_checked(cheapest_switch) and tab.is_disabled("Undo")
}

test "a commitment with a thousands separator holds when it's typed again" {
  tab = open_tab("/")
  choose_file(tab, "A,B\n1000,200\n1000,200\n1000,200\n1000,800")
  expect tab.value("Commitment") == "1200" and provider_bill(tab) == "$313,200.00"
  enter(tab, "Commitment", "1,200")
  tab.click("Undo")
  enter(tab, "Commitment", "1,200")
  expect not tab.is_checked(cheapest_switch)
  enter(tab, "Committed price", "0.10")
  expect tab.is_visible("1,200 servers") and provider_bill(tab) == "$140,400.00"
  expect bills(tab) == ["$91,000.00", "$49,400.00"]
}

test "passing through a commitment that was typed earlier doesn't fix it again" {
  tab = open_tab("/")
  enter(tab, "Commitment", "0404")
  tab.click(cheapest_switch)
  tab.click("Commitment")
  tab.press("enter")
  tab.press("tab")
  expect tab.is_checked(cheapest_switch)
}

test "the figure that's shown is refused with a decimal point, however often it's typed" {
  tab = open_tab("/")
  for _ in 0..2 { enter(tab, "Commitment", "404.0") }
  expect tab.value("Commitment") == "404.0" and tab.is_checked(cheapest_switch)
  expect provider_bill(tab) == "$101,739.00" and tab.is_disabled("Undo")
}

test "a commitment that's too large stays in the field, and changes nothing" {
  tab = open_tab("/")
  enter(tab, "Commitment", "800001")
  expect tab.value("Commitment") == "800001" and tab.is_checked(cheapest_switch)
  expect provider_bill(tab) == "$101,739.00" and tab.is_disabled("Undo")
}

test "a mistake that's typed again doesn't fix the commitment" {
  tab = open_small()
  mistake = each("800001", "")
  for key in ["enter", "enter", "tab"] {
    tab.type("Commitment", mistake)
    tab.press(key)
    expect tab.is_checked(cheapest_switch) and tab.is_disabled("Undo")
  }
}

// Ways to finish with the field.
type Way = enter | tab_away | click_away | click_switch | click_label | tap_switch | enter_and_click

fn Way.finish(self, tab: BrowserTab) {
  match self {
    :enter => tab.press("enter")
    :tab_away => tab.press("tab")
    :click_away => tab.click(css("#commitment h2"))
    :click_switch => tab.click(css(".follow input"))
    :click_label => tab.click(css(".follow"))
    :tap_switch => tab.tap(css(".follow input"))
    :enter_and_click => {
      tab.press("enter")
      tab.click(css(".follow input"))
    }
  }
}

fn saved_commitment(tab: BrowserTab) -> Int? {
  saved = tab.stored(:local, "scenario") else panic("it was stored when the test began")
  json.decode<Scenario>(saved).commitment
}

test "a commitment that's entered holds, and a click turns the switch from what it showed" {
  set_time_limit(180s)
  (way, was_on) = (each(Way.all), each(true, false))
  start: Int? = if was_on { none } else { some(30) }
  tab = open_with(Scenario { ..small_company(), commitment: start })
  for typed in ["", "30", "35", "lots"] {
    if typed.is_empty() { tab.focus("Commitment") } else { tab.type("Commitment", typed) }
    way.finish(tab)
    entered = if typed.to_int() is some(servers) { some(servers) } else { start }
    showed_on = if way == :enter_and_click { entered is none } else { was_on }
    expected = match way {
      :enter | :tab_away | :click_away => entered
      else => if showed_on { some(entered else 30) } else { none }
    }

    expect saved_commitment(tab) == expected
      and tab.is_checked(cheapest_switch) == (expected is none)

    // Turning the switch on is a step of its own, after that of a new figure.
    if expected != entered and entered != start {
      tab.click("Undo")
      expect saved_commitment(tab) == entered
    }

    if saved_commitment(tab) != start { tab.click("Undo") }
    expect saved_commitment(tab) == start and tab.is_disabled("Undo")
  }
}

test "a commitment that was typed and then dropped isn't entered" {
  tab = open_small()
  tab.type("Commitment", each("30", "35"))
  tab.press("ctrl+z")
  tab.press(each("enter", "tab"))
  expect tab.is_checked(cheapest_switch) and tab.is_disabled("Undo")
}
