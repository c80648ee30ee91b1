# Reviews

## 2027-01-08, after sales tax (6263bca)

**No bug found.** In the files below, a slash separates lines.

### What I tried

All of it was on the built page, in Chromium.

- 900 generated companies against an exact model of my own, with twins, idle divisions, extreme prices,
  the adjustment and tax. Fifteen had eight divisions and 744 hours. The totals, the adjustment's percent
  and the count of groups all agreed, and the rules for twins held with tax. Bills differed only in who
  paid an odd cent, on an exact tie (7, below) or on a bill of trillions, as README.md warns.
- Some 55 odd files: other separators and encodings, repeated headings, totals, times, awkward names,
  and up to 8 million rows. None took over a second. A downloaded month opened with the same bills.
- Odd entries in the contract's fields, in English and German, and an entry left half typed while
  another control was used. Pastes that were ragged, too large, or a whole month.
- Undo, Redo, Replace and reload; a second tab, a frozen one and one brought back by Back; full storage;
  drags that end off their chart; sorted and paged tables; and a phone's width.

### For the owner to decide

These could hurt a user, worst first. README.md already names 1, 2, 4 and 6.

1. **A subtotal, or a sum under another name, is billed with no warning.** On a first visit, open
   `Date,Hour,A,B / Mon,0,30,0 / Mon,1,0,20 / Mon Total,,30,20 / Grand Total,,30,20`, which is how a
   spreadsheet labels its subtotals. The bill is $8,880.00, and $6,120.00 without the Mon Total row. The
   message says "Left out 1 total row", which sounds as if the totals were dealt with. A row of sums
   with a blank time does the same, and a column called Sum doubles the bill. Should the page warn of these?
2. **A file's times aren't checked.** `Hour,A,B / 0,30,0 / 5,0,20` is billed as two hours, at $6,120.00
   for the month. With its four idle hours written out, it's $3,000.00. A repeated hour, or a row for
   each quarter of an hour, counts as a whole hour too. Should uneven times get a warning?
3. **A paste straight after *Enter usage* lands one division to the left.** The cursor starts in the
   hour column. With three divisions, paste the rows `1 2 3` and `4 5 6` from a spreadsheet. The first
   division's numbers are dropped, A gets B's, B gets C's, and C keeps its old ones. The only warning is
   "Changed 4 cells. 2 cells can't be edited." A block that has its times pastes correctly there, and
   gets the same warning. Should the cursor start on the first division?
4. **Replaced work is gone after a reload.** The question does say so. Should the last one be kept?
5. **With tax, a division can pay a cent more than it would alone, and not be reported.** Three
   divisions each run 1 server for one hour, at $1.00 and $0.60, with 1 repeat and a rate of 8.875. The
   first pays $0.66, and would pay $0.65 alone. The page says "No group would pay less alone". The ticket
   asks for groups to be compared before tax, but the brief says that every such group is reported.
6. **A tax can be a whole cent from its own bill's, to keep twins together.** Eight twins billed $0.17
   at 40% gave one of them no tax. It happens on large bills too: at 50%, a twin billed $650,666.66 was
   taxed $325,333.34. That could matter if each division's invoice has to check out by itself.
7. **An exact tie for an unadjusted odd cent doesn't always go to the earlier division.** A runs
   0, 0, 1, 1, 0 and B runs 1, 0, 0, 0, 0, at $1.00 and $0.01 with 366 repeats, by half total use and half
   Shapley value. The exact shares are $10.675 and $7.625, and B pays the odd cent. README.md gives
   ties to the earlier division for adjusted bills and for tax, and has no rule for these.

Smaller things: a price of 501 or 0.096 is refused with only "This isn't valid", and no limits. The
sheet can't gain hours, so a week can't be pasted over a day. *Tax rate* takes `1e1` as 10.
