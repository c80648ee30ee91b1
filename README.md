# Who Earned the Discount

A company gets cheaper cloud computing by promising to pay for a fixed number of servers every hour.
That promise is its **commitment**. Divisions that work at different times fill each other's gaps, so
they all claim the savings, and none wants to pay for the servers that stood idle.

This page helps an analyst to share that bill among up to eight divisions. You give it each division's
hourly usage, and blend three ways of sharing. It shows what each division pays, and every group of
divisions that would pay less with a contract of its own. It runs in your browser, with no server, and
saves your work there.

To start it, you need Stet and Node 22.15 or later. Run this command in the project's folder, and open
the address that it prints.

    stet run --watch

The page opens on an example, and *Examples* has three more. Stet's pages are experimental, and this
one has only been tried in Chromium.

## Sharing one bill

1. **Open the usage.** Save these lines as usage.csv, and choose the file with *Open CSV*. Each column
   is a division, and each row says how many servers they run in one hour.

       Day,Night,Core
       30,0,10
       0,20,10

   The page says "Opened 3 divisions and 2 hours. Repeats per bill is 360." You can also draw on a
   division's chart, or type and paste under *Enter usage*. *Download* has a file to start from.

2. **Set the contract.** Enter 1.00 as *On-demand price*, 0.60 as *Committed price* and 10 as *Repeats
   per bill*, so that the bill covers those two hours ten times. The page picks the cheapest
   commitment, which is 30 servers, though you can type another or drag its line. The provider's bill
   is $460.00, where full price would be $700.00.

3. **Read the bills.** There are three methods. *Total use* goes by a division's server-hours, and *Peak
   use* by its busiest hour. *Shapley value* goes by what it adds to the cost by joining, on average.
   On a first visit the page blends them at 50%, 30% and 20%, which gives the last column here.

   | Division | On its own | By total use | By peak use | By Shapley value | Its bill |
   |-|-|-|-|-|-|
   | Day | $300.00 | $197.14 | $230.00 | $220.00 | $211.57 |
   | Night | $200.00 | $131.43 | $153.33 | $120.00 | $135.72 |
   | Core | $120.00 | $131.43 | $76.67 | $120.00 | $112.71 |

4. **See who would leave.** No division would do better by itself, but the page says "Day + Night would
   save $7.29." Those two are billed $347.29, and their own contract would cost $340.00. You can try
   any other group under *Try any group on its own*.

5. **Change the blend,** on the triangle or with the sliders. A green dot is a blend that no group would
   leave, and *Keep everyone* goes to the nearest one. Here that's 100% Shapley value, so Day pays
   $220.00, and Night and Core pay $120.00 each. If a company has no green dot, turn on *Adjust toward
   hourly prices*, which is called the **adjustment** below.

6. **Download the results.** *Download* has the bills, the groups that would leave and the hourly prices.

## What's proved, and what's only tested

Stet's compiler proves the three rules of [the brief](SPEC.md) for any usage, prices, commitment, blend
and tax rate, with the adjustment on or off:

1. The divisions' bills add up to the provider's bill to the cent, including unused commitment.
2. Divisions with identical usage pay within a cent of each other.
3. Every group of divisions that would pay less on its own, with any commitment at all, is reported.

They're the first claims on `settle`, in [settlement.stet](site/src/rules/settlement.stet). The lists
below are proved in the same way. Every figure is before tax, except under *Tax*.

*The bills, the waste and the groups*

- No bill is negative. A division that runs nothing pays nothing, unless nobody runs anything.
- A division that runs no more than another in every hour pays at most a cent more than it.
- The waste is the price of the committed servers that stood idle, hour by hour. Each division's part
  of it is in proportion to its bill, to within a cent, and is never more than that bill.
- A group that's reported really would pay less, and the amount that's given is the most that it
  could save. It's reported once, and the largest savings come first.
- *Busiest first* has every hour once, by falling load, with the earlier first in a tie.

*The methods*

- Each unadjusted bill is within a cent of its [exact share](site/src/rules/exact_shares.stet) by the
  blend, and so is the bill that each method would give by itself. The page works to 16 digits, so the
  proof allows a further cent for each $10 trillion of the provider's bill.
- A division's Shapley value is what it adds on joining, averaged over every order. The values add up
  to the company's cheapest cost. The discount that it earned is its full price less its value, to
  the nearest cent.
- The deepest discount goes to the division that earned the largest part of its full price, going by
  those rounded figures. All who tie are named, and nobody is if nothing was earned.
- The triangle has every blend in steps of 5%. One counts as stable exactly when its unadjusted bills
  would get no group reported. *Keep everyone* is given the nearest stable one, if there is one.

*Hourly prices and the adjustment*

Here the excess is how far the provider's bill is above what the cheapest commitment would cost.

- The prices follow the three rules under [Hourly prices](#hourly-prices), and none is negative or over
  the on-demand price.
- The hourly bills add up to the cheapest cost, and charge no group more than it would pay alone. With
  an excess, the column *By hourly prices* has them scaled up, so it can charge a group more.
- With the adjustment on, no group could save more than the excess by leaving. So at the cheapest
  commitment no group would pay less alone.
- At 0% the adjusted bills are the unadjusted ones. At any other percent, each is less than a cent from
  its exact share moved that far.
- The percent is the smallest that works: the page's rounded bills for any smaller one would let some
  group save more than the excess.

*Tax*

- The provider's tax is that percent of its whole bill, to the nearest cent, with half a cent rounded
  up. The divisions' taxes add up to it, so their bills with tax add up to the provider's.
- With tax too, identical divisions pay within a cent of each other, and one that runs no more than
  another in every hour pays at most a cent more. One that runs nothing pays nothing, unless nobody
  runs anything.
- Each division's tax is that percent of its own bill, rounded up or down. If no such rounding can keep
  the two rules above, a tax may be further out, but by less than a cent and a half. None is negative.
- The tax rate changes no bill before tax, no waste or adjustment, and no group that's reported.

What's proved of groups holds only before tax. With the odd cents of tax, a group that isn't reported
can pay slightly more than it would alone, even with the adjustment on.

**The proofs stop** at the calculation, and hold whenever it finishes. They don't cover how usage is
read from a file or the sheet, how what you entered is passed to the calculation, or how a figure is
drawn or downloaded. They rely on Stet's library for sorting, and for splitting an amount into cents.

One more rule is **proved of the whole page,** in [app.stet](site/src/app.stet): an example or a file
is only opened after you've answered yes, or after the page has checked and found no work of yours.
That the check is right, what the question says, and what Replace and Cancel then do are only tested.

The limits on usage, prices and the tax rate are **checked at run time,** when those are entered,
opened or restored. So is all arithmetic, so an overflow would be an error, and never a wrong bill.

These are **only tested**:

- That nothing overflows at the largest size that the page accepts.
- That the odd cents go to the largest remainders, and what a division earns by joining first, second
  and so on. [A slow, exact model](site/src/rules/full_size.tests) checks those, with the bills, the
  groups, the hourly prices, the adjustment's percent and who pays an odd cent of tax, for up to eight
  divisions and 744 hours.
- How a tax rate is read from what's typed.
- That a company that runs nothing has its bill *By hourly prices* split evenly.
- How a slider moves the other two, and which group is being tried.
- That adding time columns, total columns or total rows to a file never changes a bill. Generated
  sheets have to give the same usage with them as without.
- That whatever names the page lets you give, downloaded usage opens again as the same divisions with
  the same usage. This is tried on generated names.
- That every name and field shows what the bills go by. Random runs of typing, Enter, Ctrl+Z and
  Ctrl+Shift+Z are compared with a model after each step.
- That two fingers never change the scenario. Seven gestures are tried on each thing that can be
  dragged, in Chromium's touch emulation and not on a real phone.
- That a typed commitment holds, and a refused one changes nothing. Random runs of spellings, mistakes,
  the switch, Undo and changes in another tab are compared with a model after each step.
- How a drag is kept or dropped, where a paste lands, and which repeats and commitment a file gets.
- The rest of CSV, how long its message stays, saving, undo, and all that the page draws. Page tests
  read the figures and charts back, and compare them with companies that were worked out by hand. One
  reads the names and figures of all 255 groups, and another follows
  [Sharing one bill](#sharing-one-bill).

## The rules in detail

The **scenario** is all that you enter: the divisions and their usage, the prices, the repeats, the
commitment, the blend, the adjustment's switch and the tax rate.

### Usage and prices

- Usage is in whole servers, up to 100,000 a division, for 1 to 744 hours that repeat up to 366 times
  in a bill.
- Prices are whole cents, up to $500. For finer prices, count servers in blocks.
- A price such as 501 or 0.096 is refused with only "This isn't valid", which doesn't give the limits.

### Sharing the bill

The brief was silent on these.

- **On its own,** a group gets the same prices and its own cheapest commitment, and owes nothing for
  the one that it leaves. The whole company counts as a group, so it's reported if another
  commitment would be cheaper. No blend can keep everyone then.
- **Peak use** is a division's own busiest hour, and not its use at the company's peak.
- **The Shapley value** goes by what each group would pay on its own. If the real commitment costs
  more than the cheapest, the values are scaled up to meet the bill.
- **Waste** is shared in proportion to the bills. If nobody runs anything, the bill is split evenly.
- **Rounding** happens once, after blending. Odd cents go to the largest remainders, even if that gets
  a group reported for a cent when its exact share is no more than it would pay alone.
- **The triangle** tries blends 5% apart, and *Keep everyone* looks only at those dots, so both can
  miss a stable blend between them. Some companies have none, and even the Shapley value can tempt a
  group to leave. The adjustment keeps those together too.

**The limit:** an unadjusted bill's remainder is worked out to 16 digits. So an exact tie for an odd
cent may go to either division, and on a bill of trillions an odd cent can pass over a larger
remainder. Once the adjustment is above 0%, the remainders are exact.

### Hourly prices

Each hour has a price for a server, in whole cents. It goes by the company's cheapest commitment (the
smallest, if several tie), whichever one is set. *Download* always offers these prices.

- An hour whose load is above that commitment costs the on-demand price, and one below it is free.
- The hours exactly at it share what remains, so that all the prices add up to the committed price
  times the number of hours. They share equally, with an odd cent each to the earliest.
- If that commitment is 0, every hour costs the on-demand price.

A division's **hourly bill** is its servers times the price, summed over the hours, times the repeats.
These add up to the cheapest cost. If the provider's bill is higher, by an **excess**, they're scaled
up to meet it. If nobody runs anything, it's split evenly.

### The adjustment

While *Adjust toward hourly prices* is on:

- Each division's exact share by the blend moves the same whole percent of the way to its exact hourly
  bill, and is then rounded once, by largest remainders. The earlier division wins a tie.
- The percent is the smallest whose rounded bills let no group save more than the excess. At 0% the
  bills are just those that the switch gives when it's off, down to who pays an odd cent.
- The page shows the percent, and each bill *By the blend* and *By hourly prices*, each rounded by
  itself. The bills' download gains those two columns, and the readout gives the hour's price.
- The waste, discounts, headline, groups and downloads follow the adjusted bills. The triangle's dots
  go on showing unadjusted blends.
- With an excess, no bills can keep everyone until the commitment is resized, and the page says so.

### Sales tax

*Tax rate* is a percent from 0 to 50, with up to three decimals after a point. Anything else, even a
blank, is refused with a message that gives those limits, and the rate stays as it was. The field
does take `1e1`, as 10.

While it's above 0:

- The provider's tax is that percent of its whole bill, to the nearest cent, and half a cent rounds
  up. The receipt shows *Tax* and *With tax*.
- Each division is taxed at that rate on its own bill, adjusted or not. A table shows its *Tax* and its
  bill *With tax*, and its card says that it *Pays* the latter. The bills' download ends with those two
  columns, after all the others.
- Every other figure is before tax, and groups are compared before tax.

What a division pays with tax keeps the brief's rules, so the taxes aren't rounded one by one:

- They add up to the provider's tax. Each is rounded down, and the odd cents go one at a time to the
  largest remainders, with the earlier division first in a tie.
- No division pays over a cent more than one that runs at least as much in every hour, such as its
  twin. An odd cent passes over a division that it would take further than that, and the
  other is rounded up ahead of its turn if it has to be.
- **The limit:** sometimes no way of rounding each tax up or down does both. Only then is a tax a cent
  or more from exact, and it's always less than a cent and a half. Say that eight twins are billed
  $0.17 in all, at 40%. Each has to pay $0.03, so the one that was billed $0.03 has no tax, and not
  1.2 cents. It can happen on a large bill too, which matters if each division's invoice has to check
  out by itself.

### Saving and undoing

- The whole scenario is saved, and each change to it is one step to undo, with Ctrl+Z or the Undo
  button. Ctrl+Shift+Z is Redo.
- The adjustment is off and the tax rate is 0 in the examples, and in work saved before they existed.
- Two tabs share one scenario, and a change in one clears the other's undo history.

**The limit:** there's one saved scenario. Undo brings back one that was replaced, but not after a
reload, 200 more changes or a change in another tab. A browser that's killed can lose the last minute
of saves.

### Typing in a name or a field

- Every name and field shows what the bills go by, except for typing that the page hasn't taken. It
  takes that at Enter, or when you leave the field.
- In a name or a field of the contract, Ctrl+Z and Ctrl+Shift+Z are Undo and Redo, unless there's such
  typing. Then Ctrl+Z drops all of it and nothing else, and Ctrl+Shift+Z does nothing. Undo and Redo in
  the browser's own menus only drop that typing.
- Entering a commitment that you've typed, by Enter, Shift+Enter or leaving the field, fixes it at that
  figure and turns off *Use the cheapest commitment*. That's so whatever the field showed before, and
  however you spell it, as 1200, 1,200, 01200 or +1200. The field may keep your spelling.
- That commitment holds until you change it, turn the switch on, undo it or replace your work. Passing
  through the field changes nothing, and nor does an entry that it refuses, such as 1200.0.
- A click on that switch enters what's being typed, and then turns the switch from what it showed. If
  it was on, it goes off at the typed figure, as one step to undo. If it was off, it goes on, and Undo
  goes back to the typed figure first.

**The limits:**

- A click elsewhere enters the typing first. If that makes the receipt taller, the controls below it
  move, and the click can miss. Only that switch is protected from this.
- After you retype a field's own text and press Enter, a change from another tab may not show in that
  field until you leave it. The bills follow that change at once.

### Dragging and touch

- A whole drag is one step to undo. Escape abandons one on a chart or the triangle. So does Ctrl+Z,
  which also undoes the change before it.
- One finger draws, drags or scrolls. Once a second is down, anywhere on the page, whatever the first
  had drawn or dragged is dropped. Nothing then changes, even by a key, until every finger has lifted,
  and a file or an example waits until then.
- A pinch doesn't zoom on a division's chart, the triangle, a slider or the commitment's line.

**The limit:** each change of usage prices every group again, so drawing on a full month of eight
divisions is jerky, at about six moves a second.

### Reading the charts

- On the company's chart, ← and → read out the hours, and Page Up and Page Down skip 24 of them.
- *Busiest first* orders the company's chart, and that of the group being tried, each by its own load,
  with the earlier hour first in a tie. Their axes then count hours. The readout and its keys follow
  that order, and name the real hour. It starts off, isn't saved or undone, and changes no figure.

### The sheet

- *Enter usage* opens the sheet on the first division's first hour. A paste starts at the top left of
  the selected cells, and one that doesn't fit from there is refused.
- A block with times goes on the hour column. A paste that starts there is taken only if each of its
  rows has one cell for the time and one for each division. Any other is refused whole, with a message
  that says where to paste it. That stays until the next paste or edit.

**The limits:**

- The sheet can't gain hours, so a week can't be pasted over a day. Open it as a file instead.
- The page never guesses from the numbers whether a block has times. On the hour column, the first
  column is dropped unread, even if it's usage. On a division's column, times such as 0, 1, 2 are
  billed as servers if the block fits.
- The sheet refuses `1,200`, though *Commitment* takes it. When it refuses a pasted cell, it names the
  row by its number, as in "In 0" for 00:00.

### Opening an example or a file

- The page asks before either replaces your work. Cancel or Escape leaves everything as it was, and
  Replace is one step to undo. A file that's refused raises no question.
- It doesn't ask when the scenario is one of the examples. Any difference makes it your work, even in
  the divisions' names or their order. Only the colors don't count.
- A file replaces the divisions, and leaves the prices, the blend, the adjustment and the tax rate
  alone. If it has a new number of hours, the repeats become as many as fit in 30 days, from 1 to 366.
- A file that replaces an example, with no question asked, gets the cheapest commitment. Over your own
  work a fixed commitment stays.
- The message on opening a file gives the repeats, and straight after them any fixed commitment that
  stayed. It then names the columns that were left out, and counts the total rows and the blank ones.
- If a commitment stayed or anything was left out, that message stays until you dismiss it, reload, or
  open another file or an example in that tab. An edit, Undo, or a file that's refused or cancelled
  leaves it there.

### What's read from a CSV file

A file has a named column for each division, and a row for each hour. The page goes by its words, and
never guesses what a column means from its numbers.

- Headings and row labels are compared without their case, the spaces around them, and anything from
  an opening round bracket or a comma onward.
- The **time headings** are Hour, Hours, Hour of day, Time, Date, Datetime and Timestamp. The **total
  headings** are Total and Grand Total.
- A column with one of those is left out, wherever it stands. So is a first column with a blank
  heading, which counts as a time column. A blank heading anywhere else is refused, and one such as
  (Shared) isn't blank.
- A row is left out, wherever it stands, if one of its time columns says Total or Grand Total.
- So is a row with nothing in it. An idle hour needs a 0 for each division.
- The other rows are the hours. Their times aren't read, so the first is shown as 00:00 UTC, and an
  hour that has no row isn't billed.
- What's left out needn't hold valid numbers, and doesn't count toward the eight divisions or the 744
  hours. A total row needn't have a cell for each column. If no division or no hour remains, the file
  is refused.
- If two separators both fit a file, one that leaves the headings' brackets whole is taken, and after
  that a tab, a semicolon, a bar and a comma, in that order.
- A division can't be renamed to a time or total heading. Nor does a duplicate get one: that of a
  saved Hour (UTC) is called Copy 2 of Hour (UTC).
- A download never renames a division. If saved work has one with such a name, the download warns
  that it will be left out when the file is opened.

**The limits:**

- Any other heading is taken for a division. So a column called Day, Sum or Total Rewards is billed,
  and so is the `Unnamed: 0` that pandas gives to row numbers.
- Any other row is taken for an hour, with no warning. That includes one called Subtotal, Average, Mon
  Total, Totals or Total:, a row of sums with a blank time, and a second row of headings that has
  numbers, such as cost centers. The message may still count another total row that was left out.
- Since times aren't read, a repeated hour, or a row for a quarter of one, is billed as a whole hour.
- Two headings that differ only by a line break get cards with the same name.

## The code

    stet prove --thorough             # proves the claims
    stet test --thorough --scripts    # runs the tests, some of which need Chromium
    stet release                      # writes the site to site/dist

The program is in site/src.

| Where | What it has |
|-|-|
| app.stet | The page, and its claim about replacing work |
| state.stet | The saved scenario, its history, and the figures that follow from it |
| drag.stet | How a drag begins, is kept and is dropped. fingers.stet tells it of a pinch |
| rules/ | The calculation, with no vars or views. Start at settlement.stet |
| rules/usage_file.stet | Reading and writing usage as CSV. result_files.stet writes the other downloads |
| rules/opening.stet | What opening a file does to the scenario, and its message |
| rules/proofs/ | Most of the lemmas |
| views/ | A file for each part of the page, such as commitment_field.stet for that field and its switch |

A file's tests are beside it, in the .tests file of the same name, and the results' downloads are read
back in views/downloads.tests. The steps that page tests share are in helpers.tests, and the prices and
companies are in rules/companies.tests.

There are two slow models, in rules/settlement.tests and rules/full_size.tests. Keep them and the spec
functions apart from each other and from the code, even where they look like copies, so that one slip
can't change both.

At the top of the project, proofs/found has the proofs that took a long search, which `stet prove`
looks after, and saved/ records the layout of saved work.

The page uses Stet's look, data table and grid, undo, dialog, menus, toasts, tooltips, shortcuts,
icons and file button. The charts are drawn by hand, since there's no part for them. It leaves out:

- tabs, since the point is to watch the results move together;
- the range slider, since its two thumbs can't give each of three methods a labeled control;
- MultiSelect, since eight toggles that are always in view make a group quicker to try than typing;
- the upload queue, since no file is sent anywhere.
