// Says in a sentence whether the bills keep everyone in the company's contract.
import ../rules/words { dollars }
import ../state
import ./blend_map { Remedy }
import ./names

pub view Verdict() {
  live found = state.settled.breakaways

  <div class="verdict" class.unstable={not @found.is_empty()} tabindex="-1">
    <p role="status">
      if @found.first() is some(worst) {
        <a href="#breakaways">"{@found.size.with_noun("group", "groups")} would pay less alone"</a>
        <span>"{names.of(worst.group)} would save {dollars(worst.saving())}."</span>
      } else {
        <strong>"No group would pay less alone"</strong>
        <span>
          "{state.everyone.with_noun("possible group was", "possible groups were")} checked."
        </span>
      }
    </p>
    if not @found.is_empty() { <Remedy/> }
  </div>
}
