import ./views/bills { BillsSection }
import ./views/breakaways { BreakawaysSection }
import ./views/commitment { CommitmentSection }

view Page() {
  <div class="page">
    <header class="masthead">
      <hgroup>
        <h1>"Who Earned the Discount"</h1>
        <p>
          "Divisions that work at different hours fill each other's gaps. Share out the savings, and the waste."
        </p>
      </hgroup>
    </header>
    <main>
      <CommitmentSection/>
      <BillsSection/>
      <BreakawaysSection/>
    </main>
  </div>
}
