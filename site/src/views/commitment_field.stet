// The commitment's field and its switch. Entering a figure fixes the commitment, which turns the
// switch off.
import browser
import ../rules/tariff { Commitment }
import ../state
import ./entry { Entry }

live shown: Commitment = state.commitment
live is_cheapest = state.current.commitment is none

fn fix_at(servers: Commitment) { state.change(it => it.commitment = servers) }

fn use_cheapest() { state.change(it => it.commitment = none) }

pub view CommitmentField() {
  <div class="term">
    <Entry figure={@shown} on.retype={fix_at(value)}>
      <label>
        "Commitment"
        <input inputmode="decimal" value={@shown} on.change={fix_at(value)}/>
      </label>
      <small class="muted">"servers, every hour"</small>
    </Entry>
  </div>
  <CheapestSwitch/>
}

// A browser moves the focus as soon as the switch is pressed, which would enter a figure that's
// being typed. That turns the switch off, so the click would turn it back on. It can also make the
// receipt taller, and move the switch from under the pointer. So the focus stays where it is until
// the click, and `turn` moves it.
view CheapestSwitch() {
  action turn() {
    queue if running

    was_on = @is_cheapest

    // The typing has to be entered during this wait, and `Window.focus` would only act after it.
    document.get_element_by_id("follow-cheapest")?.focus()
    await next_draw()
    if was_on { fix_at(@shown) } else { use_cheapest() }
  }

  // Left to the browser, a click on the words would move the focus before it reached the box.
  fn click_words(event: PointerEvent) {
    if not event.target_is_self { return }
    event.prevent_default()
    turn()
  }

  // allow(a11y): The keys work the box itself.
  <label class="follow" on.mousedown={event.prevent_default()} on.click={click_words(event)}>
    <input
      id="follow-cheapest"
      type="checkbox"
      role="switch"
      checked={@is_cheapest}
      on.change={turn()}
    />
    "Use the cheapest commitment"
  </label>
}
