# Reviews

## 2027-01-08, after sales tax (6263bca)

**No bug found.** In the files below, a slash separates lines.

### What I tried

All of it was on the built page, in Chromium.

- 900 generated companies against an exact model of my own, with twins, idle divisions, extreme prices,
  the adjustment and tax. Fifteen had eight divisions and 744 hours. The totals, the adjustment's percent
  and the count of groups all agreed, and the rules for twins held with tax. Bills differed only in who
  paid an odd cent, on an exact tie (7, below) or on a bill of trillions, as README.md warns.
- Some 55 odd files: other separators and encodings, repeated headings, totals, times, awkward names,
  and up to 8 million rows. None took over a second. A downloaded month opened with the same bills.
- Odd entries in the contract's fields, in English and German, and an entry left half typed while
  another control was used. Pastes that were ragged, too large, or a whole month.
- Undo, Redo, Replace and reload; a second tab, a frozen one and one brought back by Back; full storage;
  drags that end off their chart; sorted and paged tables; and a phone's width.

### For the owner to decide

These could hurt a user, worst first. README.md already names 1, 2, 4 and 6.

1. **A subtotal, or a sum under another name, is billed with no warning.** On a first visit, open
   `Date,Hour,A,B / Mon,0,30,0 / Mon,1,0,20 / Mon Total,,30,20 / Grand Total,,30,20`, which is how a
   spreadsheet labels its subtotals. The bill is $8,880.00, and $6,120.00 without the Mon Total row. The
   message says "Left out 1 total row", which sounds as if the totals were dealt with. A row of sums
   with a blank time does the same, and a column called Sum doubles the bill. Should the page warn of these?
2. **A file's times aren't checked.** `Hour,A,B / 0,30,0 / 5,0,20` is billed as two hours, at $6,120.00
   for the month. With its four idle hours written out, it's $3,000.00. A repeated hour, or a row for
   each quarter of an hour, counts as a whole hour too. Should uneven times get a warning?
3. **A paste straight after *Enter usage* lands one division to the left.** The cursor starts in the
   hour column. With three divisions, paste the rows `1 2 3` and `4 5 6` from a spreadsheet. The first
   division's numbers are dropped, A gets B's, B gets C's, and C keeps its old ones. The only warning is
   "Changed 4 cells. 2 cells can't be edited." A block that has its times pastes correctly there, and
   gets the same warning. Should the cursor start on the first division?
4. **Replaced work is gone after a reload.** The question does say so. Should the last one be kept?
5. **With tax, a division can pay a cent more than it would alone, and not be reported.** Three
   divisions each run 1 server for one hour, at $1.00 and $0.60, with 1 repeat and a rate of 8.875. The
   first pays $0.66, and would pay $0.65 alone. The page says "No group would pay less alone". The ticket
   asks for groups to be compared before tax, but the brief says that every such group is reported.
6. **A tax can be a whole cent from its own bill's, to keep twins together.** Eight twins billed $0.17
   at 40% gave one of them no tax. It happens on large bills too: at 50%, a twin billed $650,666.66 was
   taxed $325,333.34. That could matter if each division's invoice has to check out by itself.
7. **An exact tie for an unadjusted odd cent doesn't always go to the earlier division.** A runs
   0, 0, 1, 1, 0 and B runs 1, 0, 0, 0, 0, at $1.00 and $0.01 with 366 repeats, by half total use and half
   Shapley value. The exact shares are $10.675 and $7.625, and B pays the odd cent. README.md gives
   ties to the earlier division for adjusted bills and for tax, and has no rule for these.

Smaller things: a price of 501 or 0.096 is refused with only "This isn't valid", and no limits. The
sheet can't gain hours, so a week can't be pasted over a day. *Tax rate* takes `1e1` as 10.

## 2027-01-08, a second look (863d247)

**Two bugs found,** both in the controls. I found none in the calculation.

### Bugs

Each starts from a first visit.

1. **Pinching to zoom on a division's chart overwrites its usage.** On a phone, put two fingers on the
   middle of Tokyo Retail's chart, and spread them to near its ends. I used Chromium's touch emulation,
   390 pixels wide, with the fingers going from 30 to 130 pixels apart.
   - **Right:** the usage stays as it was, as it does when a finger scrolls from there. Nobody who
     pinches means to draw, and these charts fill much of a phone's first screen.
   - **Seen:** the page didn't zoom. It set 20 of the 24 hours to 160 servers, including those between
     the fingers, and saved that with no message. Tokyo Retail went from $22,050.16 to $33,035.31, and
     the provider's bill from $101,739.00 to $119,403.00. Slanted and upright pinches changed it too.
     Only Undo, before a reload, brings the hours back. A pinch on the triangle changes the blend.
2. **With the cursor in a field, Ctrl+Z doesn't undo the last change, and can take back an older one.**
   README.md says "Ctrl+Z undoes a change", and makes no exception. Nothing is half typed in either case.
   - Enter 0.90 as *On-demand price*. Remove Nightly Batch, click in Tokyo Retail's name, and press
     Ctrl+Z. **Right:** Nightly Batch comes back, and the price stays. **Seen:** Nightly Batch stayed
     removed, and the price's field went back to 0.50. The next click elsewhere saved that price, which
     took the bill from $107,001.00 to $98,031.00.
   - Type 20 as *Tax rate*, and press Enter and then Ctrl+Z. **Right:** the rate is 0 and the tax goes,
     since the rate "is one step to undo". **Seen:** the field said 0, but the receipt kept *Tax*
     $20,347.80, and Tokyo Retail's card $26,460.19. A reload then gave 20. Leaving the field instead
     saved 0 as a new change, so the next Ctrl+Z put the tax back on. Prices behave in the same way.

### What I tried

All of it was on the built page, in Chromium, and nothing else went wrong.

- 390 generated companies against an exact model of my own, for figures that the last review didn't
  list: the waste, each method's column, each group's amounts and their order, the group being tried,
  the discounts at each turn, the headlines, the triangle's dots, *Keep everyone*, and the downloads of
  bills, groups and prices. Thirty had bills of over 2^53 cents. I skipped a dot that could turn on a
  tied cent.
- 91 random runs of 30 actions with the mouse and keys, including Escape and Ctrl+Z in mid-drag. After
  each, I compared the page with itself after undoing everything, redoing it, and reloading.
- Work saved by the builds from before the adjustment and before tax, which opened with the same bills.
  A tab still running the older page can't erase the rate, and says that it couldn't save.
- The sheet: thousands separators in four languages, copying it and pasting it back, scrolling a month
  in mid-edit, and Undo past a file. Also the print layout, a damaged save, and names that read right
  to left or look like formulas.

### For the owner to decide

The seven above still stand. README.md names neither 8 nor 9.

8. **A typed commitment is dropped by the click that's meant to keep it.** On a first visit, type 300 as
   *Commitment*, and without pressing Enter, click *Use the cheapest commitment* to turn it off. It ends
   up on, at 404 servers and $101,739.00, where 300 costs $112,455.00. There's no message, though Undo
   gives 300. And entering 404 leaves the switch on, so a committed price of 0.10 then moves it to 504.
   Should a commitment that was typed always hold?
9. **A file inherits an example's commitment.** Choose *Someone promised too much*, and open
   `A,B / 3,0 / 0,2`. It's billed for that example's 490 servers, at $105,840.00 and not $612.00. The
   receipt shows the excess in red, but the message on opening doesn't mention the commitment. Should it?
10. **Two more ordinary files are billed for what isn't usage,** under the limit that README.md gives. A
    second row of headings with cost centers, as in `Hour,A,B / ,4100,4200 / 0,30,0 / 1,0,20`, becomes an
    hour of 8,300 servers. The column `Unnamed: 0`, which pandas gives to row numbers, becomes a division.

Smaller things: the sheet refuses a pasted `1,200`, though *Commitment* takes it. A refused paste names
the row as "In 0", where the sheet shows 00:00. Headings that differ only by a line break, such as Tokyo
and Retail on two lines and TokyoRetail, get cards with the same name.
