// The scenario, which is saved in the browser, and all that follows from it.
import storage
import extra/undo
import ./drag
import ./rules/contribution
import ./rules/examples { Example }
import ./rules/hourly
import ./rules/market { Market }
import ./rules/scenario { Scenario }
import ./rules/settlement
import ./rules/statement

const first_visit = Example.follow_the_sun.scenario()

live store = storage.slot("scenario", first_visit, on.outside_change: start_afresh())

var history = undo.History<Scenario>.new(max_steps: 200)

pub live is_unreadable = @store.is_unreadable
pub live can_undo = @history.can_undo()
pub live can_redo = @history.can_redo()

pub live saved = @store.value
pub live current = drag.draft else @saved

// Pricing every group is the slow part. These steps keep a new blend or commitment from redoing it.
pub live divisions = @current.divisions
pub live tariff = @current.tariff
live usage = @current.usage()
pub live priced = Market(@usage, @tariff)

pub live everyone = @usage.everyone()
pub live load = @usage.load(@everyone)
pub live hourly_prices = hourly.prices(@tariff, @load)
pub live cheapest = @priced.deals[@everyone]
pub live commitment = @current.commitment else @cheapest.commitment

pub live settled = settlement.settle(
  @priced,
  @commitment,
  @current.blend,
  is_adjusted: @current.is_adjusted,
  tax_rate: @current.tax_rate,
)

pub live excess = @settled.invoice.total - @cheapest.cost
pub live contributions = contribution.contributions(@priced)
pub live lines = statement.lines(@divisions, @priced, @settled)

pub fn has_own_work() -> Bool {
  // Another tab may have saved some that this one hasn't heard of yet.
  @store.read_again()
  not (examples.is_example(@saved) and examples.is_example(@current))
}

pub fn change(make_change: fn(edit Scenario)) {
  var changed = copy @current
  make_change(edit changed)
  save(changed)
}

pub fn save(changed: Scenario) { take_step(:save(changed)) }
pub fn undo_change() { take_step(:undo) }
pub fn redo_change() { take_step(:redo) }

type Step = save(Scenario) | undo | redo

// Nothing else writes the saved scenario, so none of its changes can happen during a pinch.
fn take_step(step: Step) {
  drag.drop()
  if drag.is_pinching { return }
  var next = copy @saved
  match step {
    :save(changed) => @history.change(edit next, it => it = changed)
    :undo => @history.undo(edit next)
    :redo => @history.redo(edit next)
  }

  if next != @saved { @store.set(next) }
}

// Another tab has saved, so finishing a drag or undoing here would erase its work.
fn start_afresh() {
  drag.drop()
  @history.clear()
}
