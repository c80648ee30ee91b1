import json
import random
import test_tabs { BrowserTab, css, open_tab }
import ../helpers { adjustment_switch, enter, open_small, provider_bill, receipt, remove_division }
import ../rules/companies { small_company }
import ../rules/sales_tax
import ../rules/scenario { Scenario }

with test_tabs

test "Ctrl+Z in a name takes back the last change, and not an older price" {
  tab = open_tab("/")
  enter(tab, "On-demand price", "0.90")
  expect provider_bill(tab) == "$109,323.00"
  remove_division(tab, "Nightly Batch")
  expect provider_bill(tab) == "$107,001.00"
  tab.click("Name of Tokyo Retail")
  tab.press("ctrl+z")
  expect tab.count(css(".division")) == 5 and tab.is_visible("Name of Nightly Batch")
  expect tab.value("On-demand price") == "0.90" and provider_bill(tab) == "$109,323.00"
  tab.click(css("h1"))
  expect tab.value("On-demand price") == "0.90" and provider_bill(tab) == "$109,323.00"
  tab.click("Name of Tokyo Retail")
  tab.press("ctrl+shift+z")
  expect provider_bill(tab) == "$107,001.00"
}

test "Ctrl+Z drops what's being typed, and then undoes the rate that was entered" {
  tab = open_tab("/")
  enter(tab, "Tax rate", "20")
  expect receipt(tab).amount("Tax") == "$20,347.80"
  tab.press("ctrl+z")
  expect tab.value("Tax rate") == "0"
    and receipt(tab).amount("Tax") is none
    and tab.is_disabled("Undo")
  tab.press("ctrl+shift+z")
  expect tab.value("Tax rate") == "20" and receipt(tab).amount("Tax") == "$20,347.80"
  tab.type("Tax rate", "15")
  tab.press("ctrl+z")
  expect tab.value("Tax rate") == "20" and receipt(tab).amount("Tax") == "$20,347.80"
  tab.press("ctrl+z")
  expect tab.value("Tax rate") == "0" and receipt(tab).amount("Tax") is none
  tab.reload()
  expect tab.value("Tax rate") == "0" and receipt(tab).amount("Tax") is none
}

test "Ctrl+Z goes on undoing after it has removed the division whose name had the cursor" {
  tab = open_small()
  enter(tab, "Tax rate", "20")
  tab.click("Add a division")
  tab.click("Name of New division")
  for _ in 0..2 { tab.press("ctrl+z") }
  expect tab.count(css(".division")) == 3 and receipt(tab).amount("Tax") is none
}

test "dropped typing gives way to what another tab has saved meanwhile" {
  tab = open_small()
  tab.type("Commitment", "12")
  tab.store(:local, "scenario", json.encode(Scenario { ..small_company(), commitment: 35 }))
  tab.press("ctrl+z")
  expect tab.value("Commitment") == "35"
  tab.press("tab")
  expect tab.value("Commitment") == "35" and provider_bill(tab) == "$470.00"
}

// Each field has two texts that it takes, and one that it refuses.
table Field  | target: Str                    | one: Str | other: Str | mistake: Str {
  first_name | ".division:nth-child(1) input" | "Dawn"   | "Noon"     | "Total"
  last_name  | ".division:nth-child(3) input" | "Base"   | "Hub"      | "night"
  on_demand  | ".term:nth-child(1) input"     | "0.90"   | "2.00"     | "cheap"
  committed  | ".term:nth-child(2) input"     | "0.10"   | "0.75"     | "501"
  tax_rate   | ".term:nth-child(3) input"     | "20"     | "8.875"    | "51"
  repeats    | ".term:nth-child(4) input"     | "5"      | "30"       | "0"
  commitment | ".term:nth-child(5) input"     | "35"     | "12"       | "-1"
}

fn Field.shown(self, company: Scenario) -> Text {
  usage = company.usage()
  cheapest = company.tariff.best_commitment(usage.load(usage.everyone()))
  match self {
    :first_name => company.divisions[0].name
    :last_name => company.divisions[2].name
    :on_demand => "{company.tariff.on_demand}"
    :committed => "{company.tariff.committed}"
    :tax_rate => sales_tax.write_rate(company.tax_rate)
    :repeats => "{company.tariff.repeats}"
    :commitment => "{company.commitment else cheapest}"
  }
}

type Choice = one | other | mistake

fn Field.text(self, choice: Choice) -> Str {
  match choice {
    :one => @one
    :other => @other
    :mistake => @mistake
  }
}

fn Field.set(self, edit company: Scenario, is_one: Bool) {
  match self {
    :first_name => company.divisions[0].name = if is_one { "Dawn" } else { "Noon" }
    :last_name => company.divisions[2].name = if is_one { "Base" } else { "Hub" }
    :on_demand => company.tariff.on_demand = if is_one { 0.90 } else { 2.00 }
    :committed => company.tariff.committed = if is_one { 0.10 } else { 0.75 }
    :tax_rate => company.tax_rate = if is_one { 20 } else { 8.875 }
    :repeats => company.tariff.repeats = if is_one { 5 } else { 30 }
    :commitment => company.commitment = if is_one { 35 } else { 12 }
  }
}

// What the page should hold: every scenario that Undo and Redo reach, and any typing that it hasn't
// taken, which is in the field with the cursor.
type Model {
  past: List<Scenario>,
  now: Scenario,
  future: List<Scenario>,
  cursor: Field,
  typing: Choice?,
}

fn Model.save(edit self, changed: Scenario) {
  if changed == @now { return }
  @past.push(@now)
  @now = changed
  @future.clear()
}

fn Model.take_typing(edit self) {
  choice = @typing.take() else return
  var changed = copy @now
  if choice != :mistake { @cursor.set(edit changed, choice == :one) }
  @save(changed)
}

fn Model.go_to(edit self, field: Field) {
  if field != @cursor { @take_typing() }
  @cursor = field
}

type Step = write(Field, Choice) | go_to(Field) | enter | switch_adjustment | undo | redo

fn Model.follow(edit self, tab: BrowserTab, step: Step) {
  match step {
    :write(field, choice) => {
      tab.type(css(field.target), field.text(choice))
      @go_to(field)
      @typing = choice
    }
    :go_to(field) => {
      tab.focus(css(field.target))
      @go_to(field)
    }
    :enter => {
      tab.press("enter")

      // A field of numbers keeps a mistake, to be mended.
      holds_text = @cursor is :first_name | :last_name | :tax_rate
      if holds_text or @typing != :mistake { @take_typing() }
    }
    :switch_adjustment => {
      tab.press_in(adjustment_switch, "space")
      tab.focus(css(@cursor.target))
      @take_typing()
      @save(Scenario { ..@now, is_adjusted: not @now.is_adjusted })
    }
    :undo => {
      tab.press("ctrl+z")
      if @typing.take() is none and @past.pop() is some(earlier) {
        @future.push(replace(edit @now, earlier))
      }
    }
    :redo => {
      tab.press("ctrl+shift+z")
      if @typing is none and @future.pop() is some(later) { @past.push(replace(edit @now, later)) }
    }
  }
}

fn check_steps(steps: [Step]) {
  tab = open_small()
  tab.focus(css(Field.first_name.target))
  var model = Model {
    past: [],
    now: small_company(),
    future: [],
    cursor: :first_name,
    typing: none,
  }

  for step in steps {
    model.follow(tab, step)
    expect tab.stored(:local, "scenario") == json.encode(model.now)
    expect tab.is_focused(css(model.cursor.target))
    for field in Field.all {
      typing = if field == model.cursor { model.typing } else { none }
      expected = if typing is some(choice) {
        "{field.text(choice)}"
      } else {
        field.shown(model.now)
      }

      expect tab.value(css(field.target)) == expected
    }
  }

  expect tab.is_disabled("Undo") == model.past.is_empty()
  expect tab.is_disabled("Redo") == model.future.is_empty()
}

test "every field shows what the bills go by, but for typing that hasn't been taken" {
  set_time_limit(180s)
  var rng = random.new(each(0..6)), steps = List<Step>()
  for _ in 0..40 {
    field = Field.all[rng.below(Field.all.size)]
    write = Step.write(field, Choice.all[rng.below(Choice.all.size)])
    kinds: List<Step> = [
      write,
      write,
      :go_to(field),
      :enter,
      :switch_adjustment,
      :undo,
      :undo,
      :redo,
    ]
    steps.push(kinds[rng.below(kinds.size)])
  }

  check_steps(steps)
}

test "in each field, Ctrl+Z drops any typing, and otherwise the keys are Undo and Redo" {
  set_time_limit(180s)
  field = each(Field.all)
  check_steps([
    :write(field, :one), :enter, :switch_adjustment, :undo,
    :write(field, :one), :enter, :undo, :redo,
    :write(field, :other), :redo, :undo, :redo,
    :write(field, :mistake), :undo, :write(field, :mistake), :enter, :undo, :undo,
  ])
}
