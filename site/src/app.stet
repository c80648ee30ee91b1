import widgets/dialog
import widgets/toasts
import widgets/tooltips
import ./rules/examples { Example }
import ./rules/opening
import ./state
import ./views/bills { BillsSection }
import ./views/breakaways { BreakawaysSection }
import ./views/commitment { CommitmentSection }
import ./views/divisions { Divisions }
import ./views/earned { EarnedSection }
import ./views/findings { Findings }
import ./views/small_print { SmallPrint }
import ./views/toolbar { Toolbar }

// No example or file replaces the analyst's own work, unless they've agreed.
claim before Example.scenario(_) { is_free_to_replace() }
claim before opening.open(_, _, _) { is_free_to_replace() }

spec fn is_free_to_replace() -> Bool {
  dialog.confirm returned true or state.has_own_work returned false
}

view Page() {
  <div class="page" on.keydown={toolbar.run_shortcut(event)}>
    <header class="masthead">
      <hgroup>
        <h1>"Who Earned the Discount"</h1>
        <p>
          "Divisions that work at different hours fill each other's gaps in a cloud commitment. Share out the savings, and the waste."
        </p>
      </hgroup>
      <Toolbar/>
    </header>
    <Divisions/>
    <main>
      if state.is_unreadable {
        <p class="alert warning" role="alert">
          "What was saved in this browser couldn't be read, so this is an example."
        </p>
      }
      <Findings/>
      <CommitmentSection/>
      <BillsSection/>
      <BreakawaysSection/>
      <EarnedSection/>
      <SmallPrint/>
    </main>
    <dialog.ConfirmDialog/>
    <toasts.ToastList/>
    <tooltips.Tooltips/>
  </div>
}
