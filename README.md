# Who Earned the Discount

A company gets cheaper cloud computing by promising to pay for a fixed number of servers every hour.
This page shares that bill, with its savings and its waste, among up to eight divisions. It sets
simple usage shares beside each division's real contribution, and shows every group of divisions
that would do better alone. It runs in the browser, with no server, and saves your work there.

It's written in Stet, whose pages are experimental. This one has only been tried in Chromium.

    stet run --watch                  # serves the page, and needs Node 22.15 or later
    stet prove --thorough
    stet test --thorough --scripts    # some tests need Chromium
    stet release                      # writes the site to site/dist

## Using it

1. **Enter usage.** Draw on a division's chart, type or paste under *Enter usage*, or open a CSV with
   a named column for each division and a row for each hour. *Download* has one to start from.
2. **Set the contract.** Enter the two prices and any tax rate, and drag the commitment or leave it at
   the cheapest.
3. **Blend** total use, peak use and Shapley value, on the triangle or with the sliders. A green dot
   is a blend that no group would leave, and *Keep everyone* goes to the nearest one. If there's none,
   turn on *Adjust toward hourly prices*.
4. **Read the bills,** see who would leave, try any group on its own, and download the results.

Ctrl+Z undoes a change, and Escape abandons a drag on a chart or the triangle. On the company's
chart, ← and → read out the hours, and Page Up and Page Down skip 24 of them.

Every name and field shows what the bills go by, except for typing that the page hasn't taken. It takes
that at Enter, or when you leave the field. In a name or a field of the contract, Ctrl+Z and
Ctrl+Shift+Z are Undo and Redo, unless there's such typing. Then Ctrl+Z drops all of it and nothing
else, and Ctrl+Shift+Z does nothing. Undo and Redo in the browser's own menus only drop that typing.

One finger draws, drags or scrolls. Once a second is down, anywhere on the page, whatever the first had
drawn or dragged is dropped. Nothing then changes, even by a key, until every finger has lifted. A
pinch doesn't zoom on a division's chart, the triangle, a slider or the commitment's line.

*Busiest first* orders the company's chart, and that of the group being tried, each by its own load,
with the earlier hour first in a tie. Their axes then count hours. The readout and its keys follow
that order, and name the real hour. It starts off, isn't saved or undone, and changes no figure.

## Fixing the commitment

- Typing a commitment and entering it, by Enter or by leaving the field, turns off *Use the cheapest
  commitment*, even if it's the figure already shown. Passing through the field changes nothing.
- A click on that switch enters what's being typed, and then turns the switch from what it showed. If
  it was on, it goes off at the typed figure, as one step to undo. If it was off, it goes on, and Undo
  goes back to the typed figure first.

## Pasting into the sheet

- The sheet opens on the first division's first hour. A paste starts at the top left of the selected
  cells, and one that doesn't fit from there is refused.
- A block with times goes on the hour column. A paste that starts there is taken only if each of its
  rows has one cell for the time and one for each division. Any other is refused whole, with a message
  that says where to paste it. That stays until the next paste or edit.

**The limit:** the page never guesses from the numbers whether a block has times. On the hour column,
the first column is dropped unread, even if it's usage. On a division's column, times such as 0, 1, 2
are billed as servers if the block fits.

## Hourly prices

Each hour has a price for a server, in whole cents. It goes by the company's cheapest commitment (the
smallest, if several tie), whichever one is set. *Download* always offers these prices.

- An hour whose load is above that commitment costs the on-demand price, and one below it is free.
- The hours exactly at it share what remains, so that all the prices add up to the committed price
  times the number of hours. They share equally, with an odd cent each to the earliest.
- If that commitment is 0, every hour costs the on-demand price.

A division's **hourly bill** is its servers times the price, summed over the hours, times the repeats.
These add up to the cheapest cost. If the provider's bill is higher, by an **excess**, they're scaled
up to meet it. If nobody runs anything, it's split evenly.

While *Adjust toward hourly prices* is on:

- Each division's exact share by the blend moves the same whole percent of the way to its exact hourly
  bill, and is then rounded once, by largest remainders. The earlier division wins a tie.
- The percent is the smallest whose rounded bills let no group save more than the excess. At 0% the
  bills are just those that the switch gives when it's off, down to who pays an odd cent.
- The page shows the percent, and each bill *By the blend* and *By hourly prices*, each rounded by
  itself. The bills' download gains those two columns, and the readout gives the hour's price.
- The waste, discounts, headline, groups and downloads follow the adjusted bills. The triangle's dots
  go on showing unadjusted blends.
- With an excess, no bills can keep everyone until the commitment is resized, and the page says so.

The switch is part of the scenario, so it's saved, and is one step to undo. It's off in the examples
and in work saved before it existed. Opening a file leaves it alone.

## Sales tax

*Tax rate* is a percent from 0 to 50, with up to three decimals after a point. Anything else, even a
blank, is refused with a message that gives those limits, and the rate stays as it was.

While it's above 0:

- The provider's tax is that percent of its whole bill, to the nearest cent, and half a cent rounds
  up. The receipt shows *Tax* and *With tax*.
- Each division is taxed at that rate on its own bill, adjusted or not. A table shows its *Tax* and its
  bill *With tax*, and its card says that it *Pays* the latter. The bills' download ends with those two
  columns, after all the others.
- Every other figure is before tax, and groups are compared before tax.

What a division pays with tax keeps the brief's rules, so the taxes aren't rounded one by one:

- They add up to the provider's tax. Each is rounded down, and the odd cents go one at a time to the
  largest remainders, with the earlier division first in a tie.
- No division pays over a cent more than one that runs at least as much in every hour, such as its
  twin. An odd cent passes over a division that it would take further than that, and the
  other is rounded up ahead of its turn if it has to be.
- **The limit:** sometimes no way of rounding each tax up or down does both. Only then is a tax a cent
  or more from exact, and it's always less than a cent and a half. Say that eight twins are billed
  $0.17 in all, at 40%. Each has to pay $0.03, so the one that was billed $0.03 has no tax, and not
  1.2 cents.

The rate is part of the scenario, so it's saved, and is one step to undo. It's 0 in the examples and in
work saved before it existed. Opening a file leaves it alone.

## Opening an example or a file

- The page asks before either replaces your work. Cancel or Escape leaves everything as it was, and
  Replace is one step to undo. A file that's refused raises no question.
- It doesn't ask when the scenario is one of the examples. Any difference in the names, their order,
  the usage, prices, repeats, commitment, blend, adjustment or tax rate makes it your work. The colors
  don't count.
- A file that replaces an example, with no question asked, gets the cheapest commitment. Over your own
  work a fixed commitment stays, and the message on opening says so, straight after the repeats. It
  then lasts as one about what was left out does.

**The limit:** there's one saved scenario. Undo brings back the one that was replaced, but not after a
reload, 200 more changes or a change in another tab. A browser that's killed can lose the last minute
of saves.

## Times and totals in a CSV

The page goes by a file's words, and never guesses what a column means from its numbers.

- Headings and row labels are compared without their case, the spaces around them, and anything from
  an opening round bracket or a comma onward.
- The **time headings** are Hour, Hours, Hour of day, Time, Date, Datetime and Timestamp. The **total
  headings** are Total and Grand Total.
- A column with one of those is left out, wherever it stands. So is a first column with a blank
  heading, which counts as a time column. A blank heading anywhere else is refused, and one such as
  (Shared) isn't blank.
- A row is left out, wherever it stands, if one of its time columns says Total or Grand Total.
- So is a row with nothing in it. An idle hour needs a 0 for each division.
- The other rows are the hours. Their times aren't read, so the first is shown as 00:00 UTC, and an
  hour that has no row isn't billed.
- What's left out needn't hold valid numbers, and doesn't count toward the eight divisions or the 744
  hours. A total row needn't have a cell for each column. If no division or no hour remains, the file
  is refused.
- The message on opening names the columns that were left out, and counts the total rows and the
  blank ones. If anything was left out, it stays until you dismiss it, reload, or open another file or
  an example in that tab. An edit, Undo, or a file that's refused or cancelled leaves it there.
- A division can't be renamed to a time or total heading. Nor does a duplicate get one: that of a
  saved Hour (UTC) is called Copy 2 of Hour (UTC).
- A download never renames a division. If saved work has one with such a name, the download warns
  that it will be left out when the file is opened.

**The limit:** any other heading is taken for a division, and any other row for an hour. So a column
called Day, Sum or Total Rewards is billed, and so is a row called Subtotal or Average. A row of sums
with a blank time, or labeled Totals or Total:, is billed as an hour, with no warning. If two
separators both fit a file, one that leaves the headings' brackets whole is taken, and after that a
tab, a semicolon, a bar and a comma, in that order.

## The rules that it keeps

These are **proved** for any usage, prices, commitment, blend and tax rate, with the adjustment on or
off. Most are claims on `settle`, in [settlement.stet](site/src/rules/settlement.stet), and the first
three are the brief's. Every figure is before tax, except under *Tax*.

- The divisions' bills add up to the provider's bill to the cent, including unused commitment.
- Divisions with identical usage pay within a cent of each other.
- Every group of divisions that would pay less on its own, with any commitment at all, is reported.
- A group that's reported really would pay less, and the amount that's given is the most that it
  could save. It's reported once, and the largest savings come first.
- No bill is negative. A division that runs nothing pays nothing, unless nobody runs anything.
- A division that runs no more than another in every hour pays at most a cent more than it.
- The waste is the price of the committed servers that stood idle, hour by hour. Each division's part
  of it is in proportion to its bill, to within a cent, and is never more than that bill.
- *Busiest first* has every hour once, by falling load, with the earlier first in a tie.

*The methods*

- Each unadjusted bill is within a cent of its [exact share](site/src/rules/exact_shares.stet) by the
  blend, and so is the bill that each method would give by itself. The page works to 16 digits, so the
  proof allows a further cent for each $10 trillion of the provider's bill.
- A division's Shapley value is what it adds on joining, averaged over every order. The values add up
  to the company's cheapest cost. The discount that it earned is its full price less its value, to
  the nearest cent.
- The deepest discount goes to the division that earned the largest part of its full price, going by
  those rounded figures. All who tie are named, and nobody is if nothing was earned.
- The triangle has every blend in steps of 5%. One counts as stable exactly when its unadjusted bills
  would get no group reported. *Keep everyone* is given the nearest stable one, if there is one.

*Hourly prices and the adjustment*

- The prices follow the three rules under [Hourly prices](#hourly-prices), and none is negative or over
  the on-demand price.
- The hourly bills add up to the cheapest cost, and charge no group more than it would pay alone. With
  an excess, the column *By hourly prices* has them scaled up, so it can charge a group more.
- With the adjustment on, no group could save more than the excess by leaving. So at the cheapest
  commitment no group would pay less alone.
- At 0% the adjusted bills are the unadjusted ones. At any other percent, each is less than a cent from
  its exact share moved that far.
- The percent is the smallest that works: the page's rounded bills for any smaller one would let some
  group save more than the excess.

*Tax*

- The provider's tax is that percent of its whole bill, to the nearest cent, with half a cent rounded
  up. The divisions' taxes add up to it, so their bills with tax add up to the provider's.
- With tax too, identical divisions pay within a cent of each other, and one that runs no more than
  another in every hour pays at most a cent more. One that runs nothing pays nothing, unless nobody
  runs anything.
- Each division's tax is that percent of its own bill, rounded up or down. If no such rounding can keep
  the two rules above, a tax may be further out, but by less than a cent and a half. None is negative.
- The tax rate changes no bill before tax, no waste or adjustment, and no group that's reported.

What's proved of groups holds only before tax. With the odd cents of tax, a group that isn't reported
can pay slightly more than it would alone, even with the adjustment on.

**The proofs stop** at the calculation, and hold whenever it finishes. They don't cover how usage is
read from a file or the sheet, how what you entered is passed to the calculation, or how a figure is
drawn or downloaded. They rely on Stet's library for sorting, and for splitting an amount into cents.

One more rule is **proved of the whole page,** in [app.stet](site/src/app.stet): an example or a file
is only opened after you've answered yes, or after the page has checked and found no work of yours.
That the check is right, what the question says, and what Replace and Cancel then do are only tested.

These are **checked at run time:** the limits on usage, prices and the tax rate, when those are
entered, opened or restored, and that no arithmetic overflows. An overflow would be an error, and never
a wrong bill.

These are **only tested**:

- That nothing overflows at the largest size that the page accepts.
- That the odd cents go to the largest remainders, and what a division earns by joining first, second
  and so on. [A slow, exact model](site/src/rules/full_size.tests) checks those, with the bills, the
  groups, the hourly prices, the adjustment's percent and who pays an odd cent of tax, for up to eight
  divisions and 744 hours.
- How a tax rate is read from what's typed.
- That a company that runs nothing has its bill *By hourly prices* split evenly.
- How a slider moves the other two, and which group is being tried.
- That adding time columns, total columns or total rows to a file never changes a bill. Generated
  sheets have to give the same usage with them as without.
- That whatever names the page lets you give, downloaded usage opens again as the same divisions with
  the same usage. This is tried on generated names.
- That every name and field shows what the bills go by. Random runs of typing, Enter, Ctrl+Z and
  Ctrl+Shift+Z are compared with a model after each step.
- That two fingers never change the scenario. Seven gestures are tried on each thing that can be
  dragged, in Chromium's touch emulation and not on a real phone.
- Where a paste lands, that a typed commitment holds, and which commitment a file gets.
- The rest of CSV, how long its message stays, saving, undo, and all that the page draws. Page tests
  read the figures and charts back, and compare them with companies that were worked out by hand. One
  reads the names and figures of all 255 groups.

## Where the brief was silent

- **On its own,** a group gets the same prices and its own cheapest commitment, and owes nothing for
  the one that it leaves. The whole company counts as a group, so it's reported if another
  commitment would be cheaper. No blend can keep everyone then.
- **Peak use** is a division's own busiest hour, and not its use at the company's peak.
- **The Shapley value** goes by what each group would pay on its own. If the real commitment costs
  more than the cheapest, the values are scaled up to meet the bill.
- **Rounding** happens once, after blending. Odd cents go to the largest remainders, even if that gets
  a group reported for a cent when its exact share is no more than it would pay alone. The remainders
  are worked out to 16 digits, so on a bill of trillions an odd cent can pass over a larger one. Once
  the adjustment is above 0%, they're exact.
- **Waste** is shared in proportion to the bills. If nobody runs anything, the bill is split evenly.
- **The triangle** tries blends 5% apart, and *Keep everyone* looks only at those dots, so both can
  miss a stable blend between them. Some companies have none, and even the Shapley value can tempt a
  group to leave. The adjustment keeps those together too.
- **Usage** is in whole servers, up to 100,000 a division, for 1 to 744 hours that repeat up to 366
  times in a bill. Prices are whole cents, up to $500. For finer prices, count servers in blocks.
- **A CSV** with a new number of hours resets the repeats to as many as fit in 30 days, from 1 to 366.
- **Two tabs** share one scenario, and a change in one clears the other's undo history.

Each change of usage prices every group again, so drawing on a full month of eight divisions is jerky,
at about six moves a second.

## The code

site/src/rules has the calculation, with no vars or views, and most of its lemmas are in
rules/proofs. proofs/found has the proofs that took a long search, which `stet prove` looks after.
site/src/state.stet holds the scenario and its history, and site/src/views draws it.

The page uses Stet's look, data table and grid, undo, dialog, menus, toasts, tooltips, shortcuts,
icons and file button. The charts are drawn by hand, since there's no part for them. It leaves out:

- tabs, since the point is to watch the results move together;
- the range slider, since its two thumbs can't give each of three methods a labeled control;
- MultiSelect, since eight toggles that are always in view make a group quicker to try than typing;
- the upload queue, since no file is sent anywhere.
