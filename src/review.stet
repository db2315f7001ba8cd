// Tells the manager what was kept out of the total, and how to supply what's missing.
import ./deductions { Flag }
import ./evidence { Gap }
import ./layout
import ./money { dollars }
import ./records { Bill }

pub fn text(flags: [Flag]) -> Text {
  // Every flag is listed, with its own advice beneath it.
  claim every flag in flags { result.contains(entry(flag)) }

  count = flags.size.with_noun("item is", "items are")
  var report = "FOR THE MANAGER: {count} left out of the statement and its total.\n"
  for flag in flags { report += entry(flag) }

  report
}

fn entry(flag: Flag) -> Text {
  "\n" + layout.paragraph("!  ", subject(flag)) + layout.paragraph("   ", advice(flag.gap))
}

fn subject(flag: Flag) -> Text {
  var parts = List<Text>()
  if flag.finding is some(finding) { parts.push("{finding.item.text}, finding {finding.id.text}") }
  if flag.share is some(share) and flag.bill?.job is some(job) {
    parts.push("{share.finding.text}'s share of job {job.name.text}")
  }

  if flag.bill is some(bill) { parts.push(bill_summary(bill)) }
  parts.join("; ")
}

fn bill_summary(bill: Bill) -> Text {
  cost = if bill.amount is some(amount) { " for {dollars(amount)}" } else { "" }
  "{bill.work.name}{cost} (invoices.csv:{bill.row})"
}

fn advice(gap: Gap) -> Text {
  match gap {
    :no_finding => "It doesn't cite any finding that's in move-out.csv."
    :inspections(:not_inspected_at_move_in) => "The item isn't in move-in.csv, "
      + "so nothing shows that the damage is new. Check how its name is spelled there."
    :inspections(:no_old_damage) => "It's marked as worse, "
      + "but move-in.csv has no damage for the item. Check both inspections."
    :not_billed =>
      "There's no invoice for it. It needs a row in invoices.csv with an invoice number. "
        + "If one line covers both this and another finding on its item, merge the two findings."
    :no_invoice_number =>
      "There's no invoice for it. " + "It needs a row in invoices.csv with an invoice number."
    :not_an_invoice_number => "The invoice number has no digit, so it's taken for a note."
    :no_vendor => "The invoice has no vendor."
    :no_invoice_date => "The invoice has no date."
    :no_amount => "The invoice has no amount."
    :invoiced_before_move_in => "The invoice is dated before the tenant moved in."
    :entered_twice(:same_line) => "This invoice line is entered more than once. "
      + "Remove the copies, or if they're different lines, give each its own line number."
    :entered_twice(:retyped_line) =>
      "Another row has the same finding, line number, date and amount. "
        + "Remove the copies, or if they're different lines, give each its own line number."
    :entered_twice(:counted_copy) =>
      "Another row looks like this one, and a blank line number can't tell them apart. "
        + "Remove the copies, or if they're different lines, give each its own line number."
    :entered_twice(:item_copy) =>
      "Another row has the same item, date and amount, and one of them has no line number. "
        + "If one line covers both findings, merge them and remove the copy. "
        + "If they're different lines, write both their line numbers."
    :entered_twice(:second_date) =>
      "This row has no line number, and its invoice's rows have more than one date. "
        + "Remove the copies, correct the date, or write the line numbers."
    :equal_share => "Another share of this line has the same item and size. "
      + "In move-out.csv and jobs.csv, merge them into one finding, with the item's true size."
    :no_installation_date => "The replaced item's age is unknown. Give its date in installed.csv."
    :installed_after_move_out => "The date in installed.csv isn't before move-out. "
      + "It has to be the old item's date, and not the new one's."
    :installed_after_invoice =>
      "The date in installed.csv isn't before the replacement was billed. "
        + "It has to be the old item's date, and not the new one's."
    :no_lifespan(none) => "The item has no kind in installed.csv, so its expected life is unknown."
    :no_lifespan(some(kind)) => "The table of lifespans has no row for \"{kind.text}\"."
    :life_past_calendar => "The item's expected life would end after the year 9999. "
      + "Check its date and its lifespan."
    :renewal_unconfirmed => "The date in installed.csv is after move-in. Give the old item's date, "
      + `or put "yes" under "renewed" if the damaged item was itself put in during the tenancy.`
    :no_work => "No repair or replacement has this vendor and invoice number, "
      + "so the tenant's share of it is unknown. Check both, or add the invoice's work."
    :work_without_amount => "A repair or replacement on this invoice has no amount, "
      + "so the tenant's share of it is unknown. Give every row its amount."
  }
}
