import widgets/toasts
import ./views/bills { BillsSection }
import ./views/breakaways { BreakawaysSection }
import ./views/commitment { CommitmentSection }
import ./views/divisions { Divisions }

view Page() {
  <div class="page">
    <header class="masthead">
      <hgroup>
        <h1>"Who Earned the Discount"</h1>
        <p>
          "Divisions that work at different hours fill each other's gaps. Share out the savings, and the waste."
        </p>
      </hgroup>
    </header>
    <Divisions/>
    <main>
      <CommitmentSection/>
      <BillsSection/>
      <BreakawaysSection/>
    </main>
    <toasts.ToastList/>
  </div>
}
