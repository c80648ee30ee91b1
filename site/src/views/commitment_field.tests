import json
import random
import test_tabs { BrowserTab, css, open_tab }
import ../helpers {
  bills, cheapest_switch, choose_file, enter, open_small, open_with, provider_bill,
}
import ../rules/companies { company_of, small_company }
import ../rules/scenario { Scenario }

with test_tabs

test "a commitment stays put once it has stopped following the cheapest" {
  tab = open_small()
  tab.click(cheapest_switch)
  enter(tab, "Committed price", "1.50")
  expect tab.value("Commitment") == "30" and tab.is_visible("Discount, −42.9%")
  expect tab.has_text(css("#commitment .alert"), "there's no discount to earn")
}

test "a click on the switch keeps a commitment that's being typed, unless the switch was off" {
  tab = open_tab("/")
  tab.type("Commitment", "300")
  tab.click(cheapest_switch)
  expect not tab.is_checked(cheapest_switch) and provider_bill(tab) == "$112,455.00"
  tab.click("Undo")
  expect tab.is_checked(cheapest_switch)
    and tab.value("Commitment") == "404"
    and tab.is_disabled("Undo")
  tab.click("Redo")
  tab.type("Commitment", "350")
  tab.click(cheapest_switch)
  expect tab.is_checked(cheapest_switch) and tab.value("Commitment") == "404"
}

test "entering the commitment that's already shown fixes it, and passing through doesn't" {
  tab = open_tab("/")
  tab.press_in("Repeats per bill", "tab")
  expect tab.is_focused("Commitment")
  tab.press("tab")
  expect tab.is_checked(cheapest_switch) and tab.is_disabled("Undo")
  enter(tab, "Commitment", "404")
  expect not tab.is_checked(cheapest_switch)
  enter(tab, "Committed price", "0.10")
  expect tab.value("Commitment") == "404" and provider_bill(tab) == "$43,563.00"
}

test "Shift+Enter enters the commitment that's already shown" {
  tab = open_tab("/")
  tab.type("Commitment", "404")
  tab.press("shift+enter")
  expect not tab.is_checked(cheapest_switch) and provider_bill(tab) == "$101,739.00"
}

test "the figure that's typed again holds, though another tab has changed the commitment meanwhile" {
  tab = open_small()
  tab.type("Commitment", "30")
  tab.store(:local, "scenario", json.encode(Scenario { ..small_company(), commitment: 35 }))
  tab.press(each("enter", "tab"))
  expect tab.value("Commitment") == "30" and saved_commitment(tab) == 30
}

test "a figure that's typed again holds, though another tab changed it after it was last entered" {
  tab = open_small()
  enter(tab, "Commitment", "30")
  tab.store(:local, "scenario", json.encode(Scenario { ..small_company(), commitment: 35 }))
  enter(tab, "Commitment", "30")
  expect tab.value("Commitment") == "30" and saved_commitment(tab) == 30
}

test "a commitment may have a thousands separator" {
  tab = open_tab("/")
  enter(tab, "Commitment", "1,200")
  expect not tab.is_checked(cheapest_switch) and provider_bill(tab) == "$259,200.00"
}

test "a commitment that's typed a second time holds, though it isn't spelled plainly" {
  key = each("enter", "tab")
  tab = open_tab("/")
  tab.type("Commitment", "0404")
  tab.press(key)
  tab.click(cheapest_switch)
  expect tab.is_checked(cheapest_switch)
  tab.type("Commitment", "0404")
  tab.press(key)
  expect not tab.is_checked(cheapest_switch) and provider_bill(tab) == "$101,739.00"
  enter(tab, "Committed price", "0.10")
  expect tab.is_visible("404 servers") and provider_bill(tab) == "$43,563.00"
}

test "a commitment that's typed again after Undo is one step to undo" {
  tab = open_tab("/")
  enter(tab, "Commitment", "+404")
  tab.click("Undo")
  tab.type("Commitment", "+404")
  tab.press("shift+enter")
  expect not tab.is_checked(cheapest_switch)
  tab.click("Undo")
  expect tab.is_checked(cheapest_switch) and tab.is_disabled("Undo")
}

test "a commitment with a thousands separator holds when it's typed again" {
  tab = open_tab("/")
  choose_file(tab, "A,B\n1000,200\n1000,200\n1000,200\n1000,800")
  expect tab.value("Commitment") == "1200" and provider_bill(tab) == "$313,200.00"
  enter(tab, "Commitment", "1,200")
  tab.click("Undo")
  enter(tab, "Commitment", "1,200")
  expect not tab.is_checked(cheapest_switch)
  enter(tab, "Committed price", "0.10")
  expect tab.is_visible("1,200 servers") and provider_bill(tab) == "$140,400.00"
  expect bills(tab) == ["$91,000.00", "$49,400.00"]
}

test "passing through a commitment that was typed earlier doesn't fix it again" {
  tab = open_tab("/")
  enter(tab, "Commitment", "0404")
  tab.click(cheapest_switch)
  tab.click("Commitment")
  tab.press("enter")
  tab.press("tab")
  expect tab.is_checked(cheapest_switch)
}

test "the figure that's shown is refused with a decimal point, however often it's typed" {
  tab = open_tab("/")
  for _ in 0..2 { enter(tab, "Commitment", "404.0") }
  expect tab.value("Commitment") == "404.0" and tab.is_checked(cheapest_switch)
  expect provider_bill(tab) == "$101,739.00" and tab.is_disabled("Undo")
}

test "a commitment that's too large stays in the field, and changes nothing" {
  tab = open_tab("/")
  enter(tab, "Commitment", "800001")
  expect tab.value("Commitment") == "800001" and tab.is_checked(cheapest_switch)
  expect provider_bill(tab) == "$101,739.00" and tab.is_disabled("Undo")
}

test "a mistake that's typed again doesn't fix the commitment" {
  tab = open_small()
  mistake = each("800001", "")
  for key in ["enter", "enter", "tab"] {
    tab.type("Commitment", mistake)
    tab.press(key)
    expect tab.is_checked(cheapest_switch) and tab.is_disabled("Undo")
  }
}

// Ways to finish with the field.
type Way = enter | tab_away | click_away | click_switch | click_label | tap_switch | enter_and_click

fn Way.finish(self, tab: BrowserTab) {
  match self {
    :enter => tab.press("enter")
    :tab_away => tab.press("tab")
    :click_away => tab.click(css("#commitment h2"))
    :click_switch => tab.click(css(".follow input"))
    :click_label => tab.click(css(".follow"))
    :tap_switch => tab.tap(css(".follow input"))
    :enter_and_click => {
      tab.press("enter")
      tab.click(css(".follow input"))
    }
  }
}

fn saved_commitment(tab: BrowserTab) -> Int? {
  saved = tab.stored(:local, "scenario") else panic("it was stored when the test began")
  json.decode<Scenario>(saved).commitment
}

test "a commitment that's entered holds, and a click turns the switch from what it showed" {
  set_time_limit(180s)
  (way, was_on) = (each(Way.all), each(true, false))
  start: Int? = if was_on { none } else { some(30) }
  tab = open_with(Scenario { ..small_company(), commitment: start })
  for typed in ["", "30", "35", "lots"] {
    if typed.is_empty() { tab.focus("Commitment") } else { tab.type("Commitment", typed) }
    way.finish(tab)
    entered = if typed.to_int() is some(servers) { some(servers) } else { start }
    showed_on = if way == :enter_and_click { entered is none } else { was_on }
    expected = match way {
      :enter | :tab_away | :click_away => entered
      else => if showed_on { some(entered else 30) } else { none }
    }

    expect saved_commitment(tab) == expected
      and tab.is_checked(cheapest_switch) == (expected is none)

    // Turning the switch on is a step of its own, after that of a new figure.
    if expected != entered and entered != start {
      tab.click("Undo")
      expect saved_commitment(tab) == entered
    }

    if saved_commitment(tab) != start { tab.click("Undo") }
    expect saved_commitment(tab) == start and tab.is_disabled("Undo")
  }
}

test "a commitment that was typed and then dropped isn't entered" {
  tab = open_small()
  tab.type("Commitment", each("30", "35"))
  tab.press("ctrl+z")
  tab.press(each("enter", "tab"))
  expect tab.is_checked(cheapest_switch) and tab.is_disabled("Undo")
}

// The runs below take many steps, and these are quicker to find than labels.
const field = ".term:nth-child(5) input"
const switch = ".follow input"

// A text, and the figure that the field takes it for. One with no figure is refused.
type Typing { text: Text, figure: Int? = none }

// Each figure is the cheapest at one of the prices that the runs use, so that the field often shows
// it while the switch is on.
const typings: List<Typing> = [
  Typing { text: "1200", figure: 1200 },
  Typing { text: "1,200", figure: 1200 },
  Typing { text: "01200", figure: 1200 },
  Typing { text: "+1200", figure: 1200 },
  Typing { text: " 1200 ", figure: 1200 },
  Typing { text: "1800", figure: 1800 },
  Typing { text: "1,800", figure: 1800 },
  Typing { text: "1200.0" },
  Typing { text: "800001" },
  Typing { text: "" },
]

// What the page should hold: the scenario, those that Undo reaches, and any typing that hasn't been
// entered. It knows nothing of what the field showed before, since that mustn't matter.
type Model { past: List<Scenario>, now: Scenario, typing: Typing? }

fn Model.save(edit self, changed: Scenario) {
  if changed != @now { @past.push(replace(edit @now, changed)) }
}

fn Model.enter_typing(edit self) {
  figure = @typing.take()?.figure else return
  @save(Scenario { ..@now, commitment: figure })
}

fn Model.commitment(self) -> Int {
  @now.commitment else (if @now.tariff.committed == 0.10 { 1800 } else { 1200 })
}

type Step =
  | write(Typing)
  | press(Text)
  | drop_typing
  | turn_switch
  | change_price
  | undo
  | other_tab_sets(Int?)

// Each step begins and ends with the cursor in the field.
fn Model.follow(edit self, tab: BrowserTab, step: Step) {
  match step {
    :write(typing) => {
      tab.type(css(field), typing.text)
      @typing = typing
    }
    :press(key) => {
      tab.press(key)
      @enter_typing()
    }
    :drop_typing => if @typing.take() is not none { tab.press("ctrl+z") }
    :turn_switch => {
      tab.press_in(css(switch), "space")
      @enter_typing()
      commitment = if @now.commitment is none { some(@commitment()) } else { none }
      @save(Scenario { ..@now, commitment })
    }
    :change_price => {
      @enter_typing()
      var changed = copy @now
      changed.tariff.committed = if changed.tariff.committed == 0.10 { 0.60 } else { 0.10 }
      enter(tab, "Committed price", "{changed.tariff.committed}")
      @save(changed)
    }
    :undo => {
      tab.press_in(css(switch), "ctrl+z")
      @enter_typing()
      if @past.pop() is some(earlier) { @now = earlier }
    }
    :other_tab_sets(commitment) => if commitment != @now.commitment {
      @now.commitment = commitment
      @past.clear()
      tab.store(:local, "scenario", json.encode(@now))
    }
  }

  tab.focus(css(field))
}

fn check_steps(steps: [Step]) {
  company = company_of([("A", [1200, 1200, 1200, 1800])])
  tab = open_with(company)
  tab.focus(css(field))
  var model = Model { past: [], now: company, typing: none }
  for step in steps {
    model.follow(tab, step)
    expect saved_commitment(tab) == model.now.commitment
    expect tab.is_checked(css(switch)) == (model.now.commitment is none)
    expect tab.texts(css(".grip")) == ["{model.commitment().with_commas()} servers"]
    expect tab.is_disabled(css("[aria-label=Undo]")) == model.past.is_empty()
  }
}

test "only typing that's accepted and entered fixes the commitment, whatever the field showed" {
  set_time_limit(180s)
  var rng = random.new(each(0..10)), steps = List<Step>(), typing = typings[0]
  keys: List<Text> = ["enter", "shift+enter", "tab"]
  commitments: List<Int?> = [none, 1200, 1800]
  for _ in 0..30 {
    // A browser treats text that ends as it began differently, so half of it is typed again.
    if rng.below(2) == 0 { typing = typings[rng.below(typings.size)] }
    press = Step.press(keys[rng.below(keys.size)])
    others: List<Step> = [
      press,
      :write(typings[rng.below(typings.size)]),
      :drop_typing,
      :turn_switch,
      :change_price,
      :undo,
      :other_tab_sets(commitments[rng.below(commitments.size)]),
    ]
    for step in [Step.write(typing), press] {
      if rng.below(3) == 0 { steps.push(others[rng.below(others.size)]) }
      steps.push(step)
    }
  }

  check_steps(steps)
}

test "any text that's entered again does what it did the first time" {
  set_time_limit(180s)
  (typing, key) = (each(typings), each("enter", "shift+enter", "tab"))
  (write, press) = (Step.write(typing), Step.press(key))
  check_steps([
    write, press, :undo,
    write, press, :undo,
    write, :other_tab_sets(1800), press,
    :write(typings[0]), write, press, :other_tab_sets(none),
    write, press, :change_price,
  ])
}
