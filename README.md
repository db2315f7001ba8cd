# deposit

Turns rental inspections and repair invoices into an itemized deposit statement. It charges only for
new damage, and only for the life that a replaced item had left. Checking local deposit law is up
to you.

    stet build
    tmp/main example > tmp/statement.txt
    tmp/main example --lifespans example/lifespans.csv

The tenant's statement goes to standard output ([a sample](example/statement.txt)). Deductions that
lack evidence are left out of it, and flagged for you on standard error
([a sample](example/flags.txt)). `--lifespans` lets several tenancies share one table.

The exit code is 0 if nothing is flagged, 1 if something is (as in the example), 2 for a mistake in
the input, which prints no statement, and 3 if the statement couldn't be written.

## The files
Copy [example/](example), and edit its six files in a spreadsheet. Save them as CSV UTF-8.

| File | Columns | A row is |
|-|-|-|
| tenancy.csv | tenant, address, moved_in, moved_out, deposit | the one tenancy |
| move-in.csv | item, condition, notes | what was seen of an item: `good`, `wear` or `damage` |
| move-out.csv | finding, item, condition, notes | a finding, with an id of your choice and a condition from the table below |
| invoices.csv | invoice, line, vendor, date, finding, work, amount, description | one line of an invoice, for the `repair` or `replacement` of one finding. A blank `line` is 1 |
| installed.csv | item, kind, installed, renewed | when the *old* item was put in. `renewed` is `yes`, `no` or blank, and the column may be left out |
| lifespans.csv | kind, life | how long a kind should last, as `8 years` or `30 months` |

Write dates as 2026-12-31, and amounts as 1200.50 or $1,200.50. Give an item the same name on every
row, since that's how old damage is found. Case, extra spaces, invisible characters and the style of
a quote, a dash or a fraction don't matter.

An item with a `damage` row in move-in.csv has to be named by some row of move-out.csv, in any
condition. Otherwise it's a mistake in the input, and every such row is listed: correct its spelling,
or add the item to move-out.csv. An item with only `good` or `wear` rows may be left out.

## What's charged
| At move-out | If the item was undamaged at move-in | If it was damaged at move-in |
|-|-|-|
| `good` or `wear` | not charged | not charged |
| `damage` | **charged** | not charged: it's taken to be the old damage |
| `worse`: old damage got worse | flagged: the inspections disagree | not charged: an invoice can't separate the old from the new |
| `separate`: new damage, unrelated to the old | **charged** | a repair is **charged**, and a replacement isn't |

A repair is charged in full. A replacement is charged at cost × days of life left at move-out ÷ days
of expected life, rounded down to the cent. Enter repainting as a replacement, so that it's prorated.

A deduction is flagged if:
- it has no finding, or its item isn't in the move-in inspection
- its invoice lacks a number, vendor, date or amount. A number has to have a digit, so `pending` isn't one
- its invoice is dated before move-in
- another row has the same vendor, invoice number and line number
- another row has the same finding, line number, date and amount, whatever its vendor, invoice number,
  work or description. `$145` is `145.00`, and a blank finding, date or amount matches nothing. If two
  such rows really are different lines, give each its own line number
- a replaced item's age or lifespan is unknown
- a replaced item was installed on or after the day of move-out, or the day that its replacement was billed
- a replaced item was installed after the day of move-in, and `renewed` isn't `yes`

A `yes` under `renewed` confirms that the item which the tenant damaged was itself put in during the
tenancy. The other flags come first, and it lifts none of them. It isn't printed, it doesn't clear
damage that was recorded at move-in, and a repair doesn't need it.

## Slips that go unnoticed
- A slip in an item's name that spells another listed item's name.
- A wrong installation date that's on or before move-in, or is confirmed by `yes`.
- A copy of an invoice line with its vendor or number respelled, if it also differs in its finding,
  line number, date or amount.

## What's proved
For any records, once they're read:
- No statement is printed while damage recorded at move-in matches no item of the move-out
  inspection. That check refuses nothing else.
- Nothing marked `good`, `wear` or `worse` is charged. On an item that was damaged at move-in, only
  a repair of what the inspector marked `separate` is.
- A replacement costs the share above, to the cent, and nothing once its life has ended. The
  installation date that's used is before move-out, and before that replacement was billed. It's
  after move-in only if the item is marked as renewed. Nothing else shows that it's the old item's date.
- Each deduction has a complete invoice line and the finding which that line cites. It's never above
  the line's amount, and no line (the same vendor, number and line) is charged twice.
- No two deductions have the same finding, line number, invoice date and invoice amount.
- What the table calls charged is charged if it has its evidence, and is flagged if it doesn't.
- Every other invoice line, and every finding with no invoice line, is waived or flagged, once. The
  reason picked for a waiver is true of the inspections, and what a flag finds wrong really is.
- The total is the sum of the deductions, and the refund or balance is its difference from the deposit.
- The statement has an entry for every deduction, and for every waiver but that of a `good` item with
  no invoice line. Each entry quotes all of its item's move-in rows. The statement gives the total,
  and ends with the refund or balance.
- A run that finishes has printed that statement and nothing else on standard output, and has
  reported every flag. It counts as complete exactly when nothing is flagged. A run that refuses its
  input prints no statement.

## What's only tested
- Reading the files, and deciding that two spellings are the same name. A misspelled name is another
  name.
- What a mistake's message says, and that it lists every row of unmatched damage.
- The words and figures inside each entry, including each reason and each piece of advice, the
  printing of amounts, and the layout. The proofs say that the entries are there, and not what they
  say, what order they're in, or that nothing else is in the statement.
- Which problem a flag names when there are several, and the number of each exit code.

The tests compare every word of the statement and the flags with a separate model, which has its own
calendar, on generated tenancies that reach every kind of deduction, reason and advice.

That the total fits in 64 bits of cents is checked on every run.
