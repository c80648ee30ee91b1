// What the figures take for granted.

pub view SmallPrint() {
  <footer class="small-print">
    <p>
      <strong>"On its own. "</strong>
      "A group that leaves gets the same two prices, and commits to whatever suits it best. It owes nothing for the commitment that it leaves behind."
    </p>
    <p>
      <strong>"To the cent. "</strong>
      "The methods are blended first and rounded once, so the bills add up exactly, and identical divisions differ by a cent at most. Waste is shared in proportion to the bills."
    </p>
    <p>
      <strong>"Hourly prices. "</strong>
      "An hour above the cheapest commitment costs the on-demand price, and one below it is free. The hours exactly at it pay for the rest of that commitment."
    </p>
    <p>
      <strong>"Your own numbers. "</strong>
      "Open a CSV with a named column for each division and a row for each hour, for up to 31 days. Everything stays in this browser."
    </p>
  </footer>
}
