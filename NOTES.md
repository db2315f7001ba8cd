# Notes

## Open questions
None.

## Rules that must always hold
1. I never pay for damage that was recorded when I moved in.
2. I never pay for anything that the inspector marked as ordinary wear.
3. For a replacement, I pay only for the share of life that the old item had left, and nothing if it
   had none.
4. Every deduction has an inspection finding and an invoice behind it, which for tax or a fee are those
   of the work that I pay for. One that lacks evidence is flagged for the manager, and isn't in my total.
5. I never pay more than an invoice line says, or pay for it twice.
6. New damage that has all its evidence is charged, so the owner isn't left with the bill.
7. My refund or balance is the deposit less the deductions that I'm shown, to the cent.
8. No statement is printed while damage recorded at move-in matches no item of the move-out inspection.
9. I never pay for the life of an item installed after I moved in, unless the manager confirmed that it
   was renewed.
10. No two of my deductions have the same finding, line number, invoice date and invoice amount.
11. What I pay from one invoice line, over all its shares, is never more than the line says.
12. My share of a job never grows because another share is waived or flagged.
13. I never pay a larger part of an invoice's tax or fee than I pay of its work.
14. A line number that the manager wrote is never changed.
15. Counting lines changes nothing for a folder in which every row has its line number.
16. No two rows with the same item, date and amount are both charged, unless the manager numbered both.
17. No row with a counted line is charged while its invoice has two dates.
18. No line is charged for two equal-sized shares of one item.

## Other rules
The first five were open questions, and the owner has settled them.
- A repair is charged in full, however old the item is, and even if it was replaced too.
- An item that was damaged at move-in is never replaced at the tenant's cost.
- Two findings on one item may each have replacement lines, since they may be parts and labor, unless
  the rows are copies.
- Any invoice date from the day of move-in on is accepted. The statement shows it.
- Twins that only a counted number tells apart are both flagged, even if they're real lines, such as $50
  of parts and $50 of labor.
- Wear at move-in isn't damage, so new damage to an item that was worn then is charged.
- An item counts as damaged at move-in if any of its rows says so.
- A finding may have several invoice lines, such as parts and labor. Each is its own deduction.
- If an item's installation date isn't before one of a finding's replacement lines, all of them are
  flagged. That includes its shares of jobs. A line that's dated before move-in doesn't count against
  the others.
- Every copy of a repeated invoice line is kept out of the total, and not just the later ones. A row
  that's flagged for something else, or that the inspections excuse, still makes a copy of its twin.
- A row that's a copy in several ways gets the advice for the first of them that README.md lists.
- Two rows that reach one item are copies as a whole, so a job's row is flagged for its other items too.
- Any row can give its invoice a second date, even one that's numbered, waived or dated before move-in.
- Every check for a copy, a second date or an equal share comes before those of a replaced item's age.
- The advice to merge findings is given for every finding that no row cites, even the only one on its item.
- A row that's flagged as a copy still takes its counted number. A note with no digit, such as `pending`,
  is no invoice number, so a blank `line` beside it is 1.
- A job's rows needn't be together. Its name and unit are printed as its first row spells them, and
  units match as names do. A size is written without commas, as a line number is.
- A mistake in jobs.csv is one even if no invoice line cites that job. A job can't hold another job:
  that name is taken for an unknown finding.
- A waived share of a line that has no amount is listed without `Work` or `Share`.
- Tax and fees are flagged after everything else. One that comes to $0.00 is still listed, if the
  tenant pays something for its invoice's work.
- An invoice's work is only added up for a tax or fee that isn't flagged, so only then can it be too
  large.
- A flag names only the first thing that's missing. What the inspections excuse isn't flagged, but a
  replacement that lacks evidence is, even if it would come to $0.00.
- The tenant's statement doesn't mention flagged items, or items in good order with no work done.
- A replaced item with no life left is listed as a deduction of $0.00, with its arithmetic.
- A life ends on the same day of the month as it began, or on the last day of a shorter month. One
  that would end after the year 9999 is flagged.
- Every file but jobs.csv has to be there, though any but tenancy.csv may have just its header. Columns
  may come in any order, and empty rows are ignored. So are extra columns, but for the `line` rule in
  README.md. A column that's read can't be there twice, and any other row has as many cells as the header.
- If several headings begin with `line` and none is `line`, the mistake quotes the first. That's so even
  if there's nothing under it.
- A repeated finding id, installed item or lifespan kind is a mistake in the input. So is a negative
  amount, so enter an invoice line net of any credit.
- Damage that the move-out inspection doesn't name is looked for once all the files have been read, so
  a mistake inside one of them is reported first.
- A fraction with a raised top, as in `2³/₁₆`, matches `2 3/16`. Only a digit is kept apart from a
  fraction, so `Bath½` matches `Bath1/2`. Two single quotes of any style match `"`.
- A name that has only invisible characters is blank. Any other vendor counts as one, even `N/A`.
- A control character or a direction mark in a cell is printed as U+FFFD, the replacement character.
- A flag or a mistake gives the line of the file. That's past the spreadsheet's row number if an earlier
  cell has a line break in it.
- Amounts are in dollars. No interest is added to the deposit, and there's no place for unpaid rent.
