// The scenario, which is saved in the browser, and all that follows from it.
import storage
import extra/undo
import ./fingers
import ./rules/contribution
import ./rules/examples { Example }
import ./rules/hourly
import ./rules/market { Market }
import ./rules/scenario { Scenario }
import ./rules/settlement
import ./rules/statement

const first_visit = Example.follow_the_sun.scenario()

live store = storage.slot("scenario", first_visit, on.outside_change: start_afresh())

// The scenario as it stands in the middle of a drag, which isn't saved until that ends.
var draft: Scenario? = none

var history = undo.History<Scenario>.new(max_steps: 200)

// A pinch drops what its first finger had dragged, and nothing changes until it's over.
live hand = fingers.watch(on.pinch: cancel())
pub live is_pinching = @hand.is_pinching

tested claim if @is_pinching { @draft is none }

pub live is_unreadable = @store.is_unreadable
pub live is_previewing = @draft is not none
pub live can_undo = @history.can_undo()
pub live can_redo = @history.can_redo()

pub live saved = @store.value
pub live current = @draft else @saved

// Pricing every group is the slow part. These steps keep a new blend or commitment from redoing it.
pub live divisions = @current.divisions
pub live tariff = @current.tariff
live usage = @current.usage()
pub live priced = Market(@usage, @tariff)

pub live everyone = @usage.everyone()
pub live load = @usage.load(@everyone)
pub live hourly_prices = hourly.prices(@tariff, @load)
pub live cheapest = @priced.deals[@everyone]
pub live commitment = @current.commitment else @cheapest.commitment

pub live settled = settlement.settle(
  @priced,
  @commitment,
  @current.blend,
  is_adjusted: @current.is_adjusted,
  tax_rate: @current.tax_rate,
)

pub live excess = @settled.invoice.total - @cheapest.cost
pub live contributions = contribution.contributions(@priced)
pub live lines = statement.lines(@divisions, @priced, @settled)

pub fn has_own_work() -> Bool {
  // Another tab may have saved some that this one hasn't heard of yet.
  @store.read_again()
  not (examples.is_example(@saved) and examples.is_example(@current))
}

pub fn change(make_change: fn(edit Scenario)) {
  var changed = copy @current
  make_change(edit changed)
  save(changed)
}

pub fn save(changed: Scenario) {
  @draft = none
  if @is_pinching or changed == @saved { return }
  @history.record(@saved)
  @store.set(changed)
}

pub fn begin_preview() {
  preview(_ => {})
}

// Shows a change without saving it, until `keep` or `cancel` is called.
pub fn preview(make_change: fn(edit Scenario)) {
  if @is_pinching { return }
  var changed = copy @current
  make_change(edit changed)
  @draft = changed
}

pub fn keep() { save(@current) }

pub fn cancel() { @draft = none }

pub fn undo_change() {
  if @is_pinching { return }
  cancel()
  var restored = copy @saved
  if @history.undo(edit restored) { @store.set(restored) }
}

pub fn redo_change() {
  if @is_pinching { return }
  cancel()
  var restored = copy @saved
  if @history.redo(edit restored) { @store.set(restored) }
}

// Another tab has saved, so finishing a drag or undoing here would erase its work.
fn start_afresh() {
  cancel()
  @history.clear()
}
