// The page's three answers, in brief.
import ../rules/contribution
import ../rules/groups
import ../rules/words { dollars, percent }
import ../state
import ./names

pub view Findings() {
  live leaders = contribution.deepest(state.contributions)
  live moved = state.lines.sum(line => max(line.overpayment, 0))
  live leaving = state.settled.breakaways.size

  <div class="findings">
    <a href="#earned">
      <small>"Earned the deepest discount"</small>
      if groups.members(@leaders).first() is some(leader) {
        brought = state.contributions[leader]
        <b>"{percent(brought.earned, brought.full_price)} · {names.of(@leaders)}"</b>
      } else {
        <b>"Nobody"</b>
      }
    </a>
    <a href="#earned">
      <small>"Discount given to those who didn't earn it"</small>
      <b>{dollars(@moved)}</b>
    </a>
    <a href="#breakaways">
      <small>"Would pay less alone"</small>
      if @leaving == 0 {
        <b class="gain">"Nobody"</b>
      } else {
        <b class="loss">"{@leaving} of {state.everyone.with_noun("group", "groups")}"</b>
      }
    </a>
  </div>
}
