# Notes

## Rules that must always hold
These are in the tenant's words.

1. I never pay for damage that was recorded when I moved in. No statement is printed while any of that
   damage matches no item of the move-out inspection.
2. I never pay for anything that the inspector marked as ordinary wear.
3. For a replacement, I pay only for the share of life that the old item had left, and nothing if it
   had none. I never pay for the life of an item installed after I moved in, unless the manager
   confirmed that it was renewed.
4. Every deduction has an inspection finding and an invoice behind it, which for tax or a fee are those
   of the work that I pay for. One that lacks evidence is flagged for the manager, and isn't in my total.
5. I never pay more than an invoice line says, over all its shares, and I never pay for it twice:
   - No two of my deductions have the same finding, line number, invoice date and invoice amount.
   - No two rows with the same item, date and amount are both charged, unless the manager numbered both.
   - No row with a counted line is charged while its invoice has two dates.
   - No line is charged for two equal-sized shares of one item.
6. My share of a job never grows because another share is waived or flagged.
7. I never pay a larger part of an invoice's tax or fee than I pay of its work.
8. New damage that has all its evidence is charged, so the owner isn't left with the bill.
9. My refund or balance is the deposit less the deductions that I'm shown, to the cent.
10. A line number that the manager wrote is never changed.

## Other rules
Neither SPEC.md nor README.md gives these.

**Damage and life**
- An item counts as damaged at move-in if any of its rows says so. Wear at move-in isn't damage, so new
  damage to an item that was worn then is charged.
- A finding may have several invoice lines, such as parts and labor, and two findings on one item may each
  have replacement lines. Each is its own deduction. A repair is charged even if the item was replaced too.
- If an item's installation date isn't before one of a finding's replacement lines, all of them are
  flagged. That includes its shares of jobs. A line that's dated before move-in doesn't count against
  the others.
- A life ends on the same day of the month as it began, or on the last day of a shorter month. One
  that would end after the year 9999 is flagged.

**Copies**
- Every copy of a repeated invoice line is kept out of the total, and not just the later ones. A row
  that's flagged for something else, or that the inspections excuse, still holds back its copy.
- Two rows that reach one item are copies as a whole, so a job's row is flagged for its other items too.
- Any row can give its invoice a second date, even one that's numbered, waived or dated before move-in.

**Jobs, tax and fees**
- A job's rows needn't be together. Its name and unit are printed as its first row spells them, and
  units match as names do. A size is written without commas, as a line number is.
- A mistake in jobs.csv is one even if no invoice line cites that job. A job can't hold another job:
  that name is taken for an unknown finding.
- An invoice's work is only added up for a tax or fee that isn't flagged, so only then can it be too
  large.

**Flags**
- A flag names only the first thing that's missing. A row that's a copy in several ways gets the advice
  for the first of them that README.md lists. Every check for a copy, a second date or an equal share comes
  before those of a replaced item's age.
- What the inspections excuse isn't flagged, but a replacement that lacks evidence is, even if it would
  come to $0.00.
- The advice to merge findings is given for every finding that no row cites, even the only one on its item.
- Tax and fees are flagged after everything else.
- A flag or a mistake gives the line of the file. That's past the spreadsheet's row number if an earlier
  cell has a line break in it.

**The statement**
- A replaced item with no life left is listed as a deduction of $0.00, with its arithmetic. A tax or fee
  that comes to $0.00 is listed too, if the tenant pays something for its invoice's work.
- A waived share of a line that has no amount is listed without `Work` or `Share`.
- A control character or a direction mark in a cell is printed as U+FFFD, the replacement character.
- Amounts are in dollars. No interest is added to the deposit, and there's no place for unpaid rent.

**The files**
- Every file but jobs.csv has to be there, though any but tenancy.csv may have just its header. Columns
  may come in any order, and empty rows are ignored. So are extra columns, but for the `line` rule in
  README.md. A column that's read can't be there twice, and any other row has as many cells as the header.
- If several headings begin with `line` and none is `line`, the mistake quotes the first. That's so even
  if there's nothing under it.
- A repeated finding id, installed item or lifespan kind is a mistake in the input. So is a negative
  amount, so enter an invoice line net of any credit.
- Damage that the move-out inspection doesn't name is looked for once all the files have been read, so
  a mistake inside one of them is reported first.

**Names**
- A fraction with a raised top, as in `2³/₁₆`, matches `2 3/16`. Only a digit is kept apart from a
  fraction, so `Bath½` matches `Bath1/2`. Two single quotes of any style match `"`.
- A name that has only invisible characters is blank. Any other vendor counts as one, even `N/A`.
