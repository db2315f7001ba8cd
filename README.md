# deposit

`deposit` is a command for property managers. When a tenant moves out, it reads the move-in and move-out
inspections and the repair invoices, and prints an itemized statement of the tenant's deposit. It charges
only for new damage, and for a replaced item, only for the life that the old one had left. Checking local
deposit law is up to you.

## Making a statement
Build the program, and give it a folder that holds one tenancy's CSV files. [example/](example) is such a
folder, so you can run this from the top of the project:

    stet build
    tmp/main example

The statement ties each deduction to a finding of the move-out inspection and to an invoice, and shows the
arithmetic. This is its first deduction:

    1. Living room carpet, replacement                                     $324.84
       Move-in:   good: Clean
       Move-out:  damage (finding F1): Pet stains through to the pad
       Invoice:   Ace Floors invoice 2207, line 1, dated 2027-01-04, for
                  $1,200.00: Carpet and pad
       Life:      The old one was installed on 2021-03-01 and expected to last 8
                  years, until 2029-03-01. At move-out it had 791 of its 2,922
                  days left. You pay that share, rounded down to the cent.
       Charge:    $1,200.00 x 791 / 2,922 days = $324.84

[The whole statement](example/statement.txt) goes on to list what isn't charged and why, and ends like this:

    Total deductions                                                       $469.84
    Deposit held                                                         $1,500.00
    ------------------------------------------------------------------------------
    REFUND DUE TO TENANT                                                 $1,030.16

A deduction that lacks evidence is left out of the statement, and flagged for you. The example has
[two flags](example/flags.txt), and this is the first:

    !  Kitchen blinds, finding F7; replacement for $95.00 (invoices.csv:7)
       The replaced item's age is unknown. Give its date in installed.csv.

To make your own statement, copy example/ and edit [its six CSV files](#the-files) in a spreadsheet. The
statement goes to standard output and the flags go to standard error, so the first command below saves just
the tenant's copy. The second takes the table of lifespans from a file that several tenancies can share.

    tmp/main example > tmp/statement.txt
    tmp/main example --lifespans example/lifespans.csv

The exit code is 0 if nothing is flagged, 1 if something is (as in the example), 2 for a mistake in
the input, which prints no statement, and 3 if the statement couldn't be written.

## What's charged
Each finding is charged or not according to what the two inspections say of its item.

| At move-out | If the item was undamaged at move-in | If it was damaged at move-in |
|-|-|-|
| `good` or `wear` | not charged | not charged |
| `damage` | **charged** | not charged: it's taken to be the old damage |
| `worse`: old damage got worse | flagged: the inspections disagree | not charged: an invoice can't separate the old from the new |
| `separate`: new damage, unrelated to the old | **charged** | a repair is **charged**, and a replacement isn't |

A repair is charged in full. A replacement is charged at cost × days of life left at move-out ÷ days
of expected life, rounded down to the cent. Enter repainting as a replacement, so that it's prorated.

## What's proved, and what's only tested
Stet's prover shows that these rules hold for any records, once they've been read:
- The tenant is never charged for what the inspector marked as ordinary wear. If an item was damaged at
  move-in, they pay only to repair damage that the inspector marked as separate.
- Every deduction for work has a finding and a complete invoice line. Work that the table calls charged is
  charged if it has its evidence, and is flagged if it doesn't.
- A replacement costs the tenant only the share of life that the old item had left, by its recorded age.
- The tenant never pays more from an invoice line than it says. A line that you enter twice under two
  numbers [may still be charged twice](#slips-that-go-unnoticed).
- The refund or balance is the deposit less the deductions, to the cent.

Reading the files, deciding that two spellings are the same name, and the words and figures that are
printed are only tested. [The full lists](#whats-proved-in-full) come after the finer rules below.

## The files
A tenancy's folder has the first six of these files, and may have jobs.csv. Save them as CSV UTF-8.

| File | Columns | A row is |
|-|-|-|
| tenancy.csv | tenant, address, moved_in, moved_out, deposit | the one tenancy |
| move-in.csv | item, condition, notes | what was seen of an item: `good`, `wear` or `damage` |
| move-out.csv | finding, item, condition, notes | a finding, with an id of your choice and a condition from the table below |
| invoices.csv | invoice, line, vendor, date, finding, work, amount, description | one line of an invoice: the `repair` or `replacement` of one finding or job, or a `tax` or `fee`, whose `finding` has to be blank. A blank `line` is [counted](#line-numbers), and the column may be left out |
| installed.csv | item, kind, installed, renewed | when the *old* item was put in. `renewed` is `yes`, `no` or blank, and the column may be left out |
| lifespans.csv | kind, life | how long a kind should last, as `8 years` or `30 months` |
| jobs.csv | job, finding, size, unit | a finding's part of a [job](#jobs-tax-and-fees) that's billed as a whole |

Write dates as 2026-12-31, and amounts as 1200.50 or $1,200.50. Give an item the same name on every
row, since that's how old damage is found. Case, extra spaces, invisible characters and the style of
a quote, a dash or a fraction don't matter. Headings match as names do.
- `2½`, `2 ½` and `2 1/2` match, and `21/2` is another name. So are `2-1/2` and `2.5`.
- Curly double quotes, `«` and `»` match `"`. Curly single quotes, `‹`, `›`, `´`, `ʻ` and the backtick
  match `'`. Other marks, such as `「`, don't, and a space inside the quotes counts.
- Every dash matches one hyphen, and not `--`.

An item with a `damage` row in move-in.csv has to be named by some row of move-out.csv, in any
condition. Otherwise it's a mistake in the input, and every such row is listed: correct its spelling,
or add the item to move-out.csv. An item with only `good` or `wear` rows may be left out.

## Line numbers
If a vendor didn't number an invoice's lines, leave `line` blank. **Enter the rows in the order that
they're on the paper,** so that the tenant can find them. The statement prints a counted number just as
it prints a written one.

A blank `line` takes the lowest number from 1 that isn't written on any row of its invoice, and that no
earlier blank row of that invoice has taken. So rows with blank, 1, blank and 3 are lines 2, 1, 4 and 3.
A number that you write has to be a whole number from 1, and is never changed.

An invoice is the rows with the same vendor and number, which needn't be together. Every row counts,
whether it's work, tax or a fee, and whether it's charged, waived, flagged or left off. A row that cites
a job has one number for all its shares. On a row with no vendor or no invoice number, a blank `line` is 1.

If invoices.csv has no `line` column, a heading that begins with `line`, such as `Line #`, is a mistake in
the input. Rename it, or if it holds something else, add a blank `line` column.

A row that's entered twice would be counted as two lines, so a counted number never shows that two rows
are different. If two real lines have the same item, date and amount, write both their numbers.

## What's flagged
A deduction is flagged if:
- it has no finding, or its item isn't in the move-in inspection
- its invoice lacks a number, vendor, date or amount. A number has to have a digit, so `pending` isn't one
- its invoice is dated before move-in
- another row has the same vendor, invoice number and line number
- another row has the same finding, line number, date and amount, whatever its vendor, invoice number,
  work or description. Any finding in common counts, directly or through a job, and the amount is the
  whole row's. `$145` is `145.00`, and a blank finding, date or amount matches nothing. If two such
  rows really are different lines, give each its own line number
- another row has the same finding, date and amount in that way, and either row's line number is counted.
  For a tax or fee, that's another of its kind on the same invoice, with the same date and amount
- another row has the same date and amount and reaches the same item, by any finding, directly or through
  a job, and either row's line number is counted. If one line covers two findings on an item, merge them
  into one finding, and enter the line once
- its line number is counted, and its invoice's rows have more than one date. A blank date isn't one.
  Remove the copies, correct the date, or write the line numbers
- another share of its line has the same item and size, and the inspections call for charging both.
  Merge them into one finding, with the item's true size
- a replaced item's age or lifespan is unknown
- a replaced item was installed on or after the day of move-out, or the day that its replacement was billed
- a replaced item was installed after the day of move-in, and `renewed` isn't `yes`

A `yes` under `renewed` confirms that the item which the tenant damaged was itself put in during the
tenancy. The other flags come first, and it lifts none of them. It isn't printed, it doesn't clear
damage that was recorded at move-in, and a repair doesn't need it.

## Jobs, tax and fees
If one line covers several findings, list them all as a job in jobs.csv, even those that the tenant
won't pay for:

    job,finding,size,unit
    Carpet,F1,240,sq ft
    Carpet,F2,160,sq ft
    Carpet,F3,220,sq ft

Then enter the invoice as it's written, and cite the job under `finding`:

    invoice,line,vendor,date,finding,work,amount,description
    2207,1,Ace Floors,2027-01-04,Carpet,replacement,2060.00,Carpet and pad
    2207,2,Ace Floors,2027-01-04,,tax,169.95,Sales tax

If F1 is stained, F2 had no life left and F3 is only worn, the statement has these, among other lines:

    1. Living room carpet, replacement                                     $215.86
       Share:     240 of 620 sq ft: $2,060.00 x 240 / 620 = $797.41
       Charge:    $797.41 x 791 / 2,922 days = $215.86

    3. Ace Floors invoice 2207, tax                                         $17.80
       Share:     You pay $215.86 of this invoice's $2,060.00 of work (deductions
                  1, 2).
       Charge:    $169.95 x $215.86 / $2,060.00 = $17.80

**A job's line** is split in jobs.csv's order. A share is amount × size ÷ the job's total size, rounded
down to the cent, and leftover cents are the owner's. Every size counts, even an unknown finding's or a
flagged share's. Each share is then charged, waived or flagged as a line for its own finding would be,
except that equal shares of one item aren't both charged. Its flag names the job. A finding may be in
several jobs, and a job that no line cites does nothing.

In jobs.csv, these are mistakes: a blank cell, a size that isn't a whole number from 1 to 999999, and a
job that has a finding's id, the same finding twice or two different units.

**A tax or fee** is charged at amount × the tenant's deductions for its invoice's work ÷ that work,
rounded down to the cent. The work is every repair and replacement row with the same vendor and
number, whether it's charged, waived or flagged. Tax and fees follow the other deductions.

One is flagged if its number, vendor, date or amount fails the checks above, if it's a copy, if it's
counted on an invoice with two dates, if its invoice has no work, or if a row of that work has no amount.
Otherwise it's left off the statement if the tenant pays nothing for that work. A sum that's too large
to hold is a mistake in the input.

## Slips that go unnoticed
The program doesn't catch these mistakes, so check for them yourself.

**Entered twice**
- A copy of work, a tax or a fee, if you wrote a different line number on each, whatever their dates.
- One line that's entered for each of an item's findings, if you numbered both rows differently, or put
  them on two invoices and numbered both.
- A copy of a row whose `line` is counted, if it differs in its item or amount, or is a tax that's
  entered again as a fee or the reverse. It's taken for another line.
- A copy with its vendor or number respelled, if it also differs in its item, date or amount.
- The same work in two forms: a quote and then its invoice, or a job's line and a row for one room's share.
- Waived work that's entered twice, even with one line number. It counts twice in its invoice's work,
  which lowers the tenant's share of the tax.
- A room that's twice in a job with two different sizes, which raises the tenant's share. If only one of
  the two is charged, the extra size lowers that share and all the others.

**Left out**
- A room that's left out of a job, or whose job is misspelled, or a line of work that's left out of an
  invoice. Any of these can raise the tenant's share. A line whose vendor or number is misspelled or
  blank is left out of its invoice.
- A row that's swallowed by a stray `"`, such as a ditto mark, in a file that's typed by hand. All that's
  between two such quotes is one cell. That can hide old damage, or raise the tenant's share of a tax.
- A tax or fee on work that cost nothing, such as a trip fee for a warranty repair. The owner pays it.

**Numbers, dates and names**
- Rows with a blank `line` that are out of the paper's order, or follow one that was left out. Their
  numbers won't match the paper.
- Line numbers under a heading that doesn't begin with `line`, such as `No.`, or in another column beside
  a blank `line`. They're ignored, and the rows are counted.
- Two invoices with one vendor and number, if they have one date or you numbered their rows differently.
  They're taken for one invoice, and share their tax and fees.
- A note with a digit, such as `pending 1/5`. It's taken for an invoice number.
- A wrong invoice date from the day of move-in on, even in 2207, unless it's a second date on an invoice
  with a counted line.
- A wrong installation date that's on or before move-in, or is confirmed by `yes`.
- An item that's replaced twice. It has one installation date, so both replacements are prorated by it.
- A slip in an item's name that spells another listed item's name. One item that's listed under two
  names is two items to every check.

## What's proved, in full
These hold for any records, once they're read. The proofs can't see the paper, so "a line" here is a
vendor, invoice number and line number, as entered or counted. A line that's entered twice and gets two
numbers is two lines to them, and [may be charged twice](#slips-that-go-unnoticed).

**What's charged**
- No statement is printed while damage recorded at move-in matches no item of the move-out
  inspection. That check refuses nothing else.
- No finding that's marked `good`, `wear` or `worse` is charged. On an item that was damaged at move-in,
  only a repair of what the inspector marked `separate` is.
- Each deduction for work has a complete invoice line, and a finding which that line cites, directly or
  through a job.
- Work that [the table](#whats-charged) calls charged is charged if it has its evidence, and is flagged
  if it doesn't.
- All other work, and every finding with no invoice line, is either waived or flagged, once. A waiver's
  reason is true of the inspections, and a flag's problem is really there.

**How much**
- A repair is charged in full. A replacement is prorated as above, to the cent, and costs nothing once
  its life has ended.
- The installation date that's used is before move-out, and before that replacement was billed. It's
  after move-in only if the item is marked as renewed. Nothing else shows that it's the old item's date.
- A job's line is split as above, to the cent, and each share follows the rules for a line. A share never
  grows because another is waived or flagged.
- A tax or fee is flagged, left off or charged as above, to the cent. The tenant never pays a larger
  part of it than of the work that's entered for its invoice.
- The total is the sum of the deductions, and the refund or balance is its difference from the deposit.

**Lines and copies**
- The tenant never pays more from a line than it says, over all its shares or as a tax or fee. No two
  rows for the same line of work are charged.
- No two deductions for work have the same finding, invoice date and invoice amount, unless you wrote a
  different line number on each. The same goes for two taxes, or two fees, on one invoice.
- No two rows with the same item, date and amount are both charged, unless you wrote a number on each.
- No row with a counted line, whether work, tax or fee, is charged while its invoice has two dates.
- No line is charged for two equal-sized shares of one item.
- Counting gives a row the lowest free number of its invoice, and changes nothing else. So a number that
  was read as written stays as it is. Telling written numbers from blanks is only tested.

**What's printed**
- The statement has an entry for every deduction, and for everything that's waived, except a `good` item
  with no invoice line. An item's entry quotes all of its move-in rows. The statement gives the total,
  and ends with the refund or balance.
- A run that finishes prints that statement and nothing else on standard output, and reports every flag.
  It reports success exactly when nothing is flagged. A run that refuses its input prints no statement.

## What's only tested, in full
- Reading the files. That includes gathering a job's rows, finding the job that a line cites, and having
  the blank lines counted, and only those. It also includes matching headings, and refusing one that
  begins with `line`.
- Deciding that two spellings are the same name. A misspelled name is another name.
- That an invoice number with a digit is accepted, and not flagged as a note.
- What a mistake's message says, and that it lists every row of unmatched damage.
- The words and figures inside each entry, including each reason, each piece of advice and the
  deductions that a tax lists, the printing of amounts, and the layout. The proofs say that the entries
  are there, and not what they say, what order they're in, or that nothing else is in the statement.
- Which problem a flag names when there are several, and the number of each exit code.

The tests compare every word of the statement and the flags with a separate model, which has its own
calendar, on generated tenancies that reach every kind of deduction, reason and advice.

That the total, and the work that a tax or fee is on, fit in 64 bits of cents is checked on every run.

## Finding your way in the code
src/main.stet reads the files with reading.stet, and passes the records to `settle` in settlement.stet. That
decides the work with deductions.stet, and then the tax and fees with surcharges.stet. Their rules are in
liability.stet, evidence.stet, copies.stet and ages.stet. statement.stet words the statement, and
review.stet words the flags.

A module's tests are beside it. The tests of the whole command are in src/command/, with a file for each
subject, and they all set up their folder with src/command/folder.tests. The model is src/model.tests.
`sh .ci/run` runs all of the proofs and tests.
