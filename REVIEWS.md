# Reviews

## 2027-01-06, of commit 0cec971
I read the spec, the notes, the code and its claims, and ran the built program on:
- odd headers, line endings, quotes, encodings, names, dates, amounts, line numbers and lifespans, up to
  the largest that are allowed
- rows and files entered twice, text that looks like the statement, files cut short, a broken link and
  a full disk
- each slip that README.md lists, and 8,000 shares in 400 jobs, which took 1.4 seconds
- 1,500 random sets of invoices with blank lines, jobs, tax and fees. Each printed just what it did with
  its numbers written in by a separate counter, and its summary added up. No two rows had one amount.

Nothing panicked, and I found no wrong arithmetic. Both bugs need unusual text.

### Bug 1: an invisible character in the heading `line` discards every written line number
**Input.** The example, with only F3, F4, F5 and F8 in move-out.csv, and this invoices.csv. `<ZWSP>` is
U+200B, as left by pasting, so a spreadsheet shows the heading as `line`. U+200E or U+FEFF before the
word also discards the numbers.

    invoice,line<ZWSP>,vendor,date,finding,work,amount,description
    88,3,Ortiz,2027-01-05,F3,repair,145,Patch
    88,3,Ortiz,2027-01-05,F3,repair,154,Patch

**Right answer.** Both rows are flagged as copies of line 3, and the total is $0.00, as without that
character. Or the header is refused, as it is if `vendor` has that character. A written line number is
never changed (NOTES.md, rule 14), and no line is paid for twice (rule 5).

**It did.** It printed the rows as lines 1 and 2, charged $299.00, flagged nothing and exited with 0.
Rows that aren't copies are renumbered too: lines 7 and 4 are printed as 1 and 2.

### Bug 2: `2½` and `2 1/2` are different names
**Input.** `2½ in blinds,good,` in move-in.csv, `F1,2 1/2 in blinds,damage,Bent slats` in move-out.csv,
and a complete invoice line for a $145 repair of F1.

**Right answer.** $145.00 is charged, since README.md says that the style of a fraction doesn't matter.

**It did.** It flagged the repair, saying that the item isn't in move-in.csv. If the move-in row is
`damage`, it refuses the folder. `2½` does match `21/2`, which is another number.

With both spellings in both inspections, it charges for old damage, against rule 1. Here a $145 repair
of F2 is charged, with no flag and exit code 0:

    move-in.csv                        move-out.csv
    2½ in blinds,damage,Bent slats     F1,2½ in blinds,wear,Faded
    2 1/2 in blinds,wear,Faded         F2,2 1/2 in blinds,damage,Bent slats

### For the owner to decide
These follow the rules as they're written, but could hurt someone. I ran each. Only the last is flagged.

1. **A line that's entered once for each of two findings is charged twice, if `line` is blank.** A carpet
   has a stain (F1) and a burn (F2), and its one $1,200 line is entered for each. The tenant pays $649.68,
   not $324.84, and is shown a line 2 that isn't on the paper. With `1` written on both, they're flagged.
   A blank copy with another date is charged too ($290.00 for a $145 repair), though an invoice has only
   one date. So is a tax that's entered again as a fee.
2. **A column headed `Line #`, `line no` or `lines` is ignored,** as any extra column is. The numbers in it
   are replaced by counted ones, and the result is that of bug 1.
3. **Waived work with a blank or misspelled vendor or number moves its tax to the tenant.** On an invoice
   with $100 of damage, $900 of wear and $80 of tax, the tenant pays $80.00 of the tax, not $8.00.
   A room that's left out of a job, or whose job is misspelled, raises the tenant's share in the same way.
4. **Waived work that's entered twice counts twice, even with the same written line number.** On that
   invoice, the statement says "this invoice's $1,900.00 of work", and the owner gets $4.21 of the tax,
   not $8.00. README.md doesn't list this slip.
5. **A copy with another written line number is charged again.** That goes for a tax, and for work, as
   when the $145 repair is entered as invoice `88`, line 1, and as `0088`, line 2.
6. **Any note with a digit is an invoice number.** A repair on `N/A invoice pending 1/5` is charged.
7. **A wrong date or name that's plausible is believed.** The example's $324.84 carpet costs $750.30 if it's
   given the day of move-in, and $1,195.48 with the new carpet's date and `yes`. Old damage that's entered
   under another listed item is charged. So is an invoice that's dated 2207, or on the day of move-in.
8. **Real twins with blank lines are held back,** such as $50 of parts and $50 of labor, or $25 fees for
   delivery and for disposal. The ticket doesn't ask for that. It's the open question in NOTES.md.

## 2027-01-06, of commit 3d9271e
The code is that of the review above, so its bugs and cases still stand. I looked where it didn't:
- 20,000 random folders, against a separate program that I wrote from README.md and NOTES.md. They had
  equal amounts, copies, missing evidence, overlapping jobs and dates at each rule's edge. Every deduction,
  line number, flagged row, balance and exit code agreed.
- 7,057 of those had every line number written, and got the same output as before the ticket (c351552).
- arguments, odd folder names, links, a folder inside another, closed outputs, a slow reader of 20,000
  flags or mistakes, and the statement fed back in as input
- items with several findings, invoices from during the tenancy, more styles of quote, a 10 MB note,
  and two jobs of 3,000 shares with one date and amount. None of these took a second.

Nothing panicked, and I found no wrong arithmetic. The one bug is small, and is like bug 2.

### Bug 3: some styles of quote make a different name
**Input.** `Door` and `Paint` are `good` at move-in. At move-out, F1 is the door's `damage`, and F2 is the
paint's `wear`.

    invoice,line,vendor,date,finding,work,amount,description
    88,1,“Ace” Floors,2027-01-05,F1,repair,100,
    88,2,«Ace» Floors,2027-01-05,F2,repair,900,
    88,3,“Ace” Floors,2027-01-05,,tax,80,

**Right answer.** $108.00, of which $8.00 is tax. README.md says that the style of a quote doesn't matter,
so this is one invoice, and the tenant pays a tenth of its work (NOTES.md, rule 13).

**It did.** It charged $180.00, with all of the tax, flagged nothing and exited with 0. `O´Neil` (U+00B4,
which some keyboards give for an apostrophe) beside `O'Neil` does the same, though `O’Neil` matches.

In an item's name, the result is a false flag. I saw that with those two, with `‹Blue›` for `'Blue'`, with
a backtick or `ʻ` for an apostrophe, and with `Door—hall` for `Door--hall`.

### More for the owner to decide
These follow the rules as they're written, and I ran each. The first six exit with 0 and flag nothing.

9. **A room with two findings counts twice in a job.** A $2,060 carpet covers a room of 240 sq ft, with a
   stain (F1) and a burn (F2), and a worn one of 380. With F1 alone in the job, the tenant pays the right
   $215.86, but F2 is flagged as having no invoice. If the manager then lists both at the room's 240,
   the flag goes and the tenant pays $311.24. Giving each 120 works, but README.md doesn't say to. The
   same flag, on a line with no job, tells the manager to add the row that causes case 1.
10. **An item that's replaced twice has only one installation date.** The example's carpet is ruined (F1),
    replaced on 2025-06-01 and billed two days later. The new one is ruined too (F2), so the manager gives
    that date and `yes`. Each costs $1,200. F1 is charged $962.62, for the life of the carpet that replaced
    it. By its own date it's $324.84. A second row in installed.csv is refused.
11. **The same work in two forms is charged twice.** `Quote 12` and then the invoice, a week apart, cost
    $649.68 for a $324.84 carpet. A job's line, and a row for one room's share that's left from splitting
    it by hand, cost $431.72 for a $215.86 share.
12. **Two invoices with one vendor and number are merged, whatever their dates.** Invoice 1 of 2025 has $900
    of wear and a $200 fee, and invoice 1 of 2027 has a $100 repair. With `line` blank, the tenant pays
    $20.00 of the old fee, and the repair is shown as line 3. Before the ticket, both were flagged.
13. **A stray quote in a file that's typed by hand can swallow a row.** With a ditto mark (`"`) as the
    description of both work rows of case 3, the second row becomes the first one's description, and the
    tenant pays $80.00 of the tax, not $8.00. In move-in.csv, `Door,good,"Painted` above
    `Door,damage,Hole of 2"` hides the old damage, and it's charged. Both are valid CSV.
14. **A fee on work that cost nothing is dropped.** A $0 warranty repair of new damage has a $75 trip fee.
    The owner pays the fee, and neither the statement nor the flags mention it.
15. **Two vendors' equal lines can only be charged under a false line number.** $50 of parts and $50 of
    labor, for one finding on one day, are each line 1 of their own invoice. Both are flagged until one is
    given a number that isn't on its paper.
16. **A file that's a link out of the folder is refused,** such as a lifespans.csv that tenancies share. The
    exit code is 2, and the message tells the manager to edit package.stet. `--lifespans` does work.
