// Writes the tenant's statement. It leaves out what's flagged, which is for the manager.
import ./deductions { Charge, Waiver }
import ./evidence { InvoiceLine }
import ./jobs { Share }
import ./layout { field, with_figure }
import ./liability { Excuse }
import ./life { Life, Months }
import ./money { Amount, dollars }
import ./records { Finding, Observation, Records, Tenancy }
import ./settlement { Settlement }
import ./surcharges { Surcharge }

pub fn text(case: Records, settled: Settlement) -> Text {
  // The tenant is shown every deduction, and every waiver but that of a good item with no work
  // done.
  claim every index, charge in settled.charges {
    result.contains(deduction(case, index + 1, charge))
  }

  claim every index, surcharge in settled.surcharges {
    result.contains(tax_or_fee(settled.charges.size + index + 1, surcharge))
  }

  claim every waiver in settled.waivers {
    if waiver.excuse is not :no_damage or waiver.bill is not none {
      result.contains(not_charged(case, waiver))
    }
  }

  claim result.ends_with(summary(case.tenancy, settled))

  var blocks: List<Text> = ["SECURITY DEPOSIT STATEMENT\n", heading(case.tenancy), "DEDUCTIONS\n"]
  if settled.charges.is_empty() { blocks.push("None.\n") }
  for index, charge in settled.charges {
    invariant every at, earlier in settled.charges[..index] {
      blocks.has(deduction(case, at + 1, earlier))
    }

    blocks.push(deduction(case, index + 1, charge))
  }

  for index, surcharge in settled.surcharges {
    invariant every at, charge in settled.charges { blocks.has(deduction(case, at + 1, charge)) }
    invariant every at, earlier in settled.surcharges[..index] {
      blocks.has(tax_or_fee(settled.charges.size + at + 1, earlier))
    }

    blocks.push(tax_or_fee(settled.charges.size + index + 1, surcharge))
  }

  waivers = settled.waivers.filter(waiver => is_worth_listing(waiver))
  if not waivers.is_empty() { blocks.push("NOT CHARGED\n") }
  for index, waiver in waivers {
    invariant every at, charge in settled.charges { blocks.has(deduction(case, at + 1, charge)) }
    invariant every at, surcharge in settled.surcharges {
      blocks.has(tax_or_fee(settled.charges.size + at + 1, surcharge))
    }

    invariant every earlier in waivers[..index] { blocks.has(not_charged(case, earlier)) }

    blocks.push(not_charged(case, waiver))
  }

  blocks.push("SUMMARY\n")
  blocks.push(summary(case.tenancy, settled))
  prove every at, charge in settled.charges { blocks.has(deduction(case, at + 1, charge)) }
  prove every at, surcharge in settled.surcharges {
    blocks.has(tax_or_fee(settled.charges.size + at + 1, surcharge))
  }

  prove every waiver in waivers { blocks.has(not_charged(case, waiver)) }
  prove every block in blocks { blocks.join("\n").contains(block) }
  blocks.join("\n")
}

fn heading(tenancy: Tenancy) -> Text {
  field(0, "Tenant", tenancy.tenant)
    + field(0, "Address", tenancy.address)
    + field(0, "Tenancy", "{tenancy.moved_in} to {tenancy.moved_out}")
}

fn deduction(case: Records, number: Int, charge: Charge) -> Text {
  claim result.contains(inspections(case, charge.finding))

  line = charge.line
  var block = deduction_title(number, charge)
    + inspections(case, charge.finding)
    + invoice_row(line, charge.description)
    + share_row(charge.share, line.amount)

  if charge.life is some(life) {
    cost = dollars(jobs.cost_of(charge.share, line.amount))
    share = "{life.days_left.with_commas()} / {life.days.with_commas()}"
    block += field(3, "Life", life_story(life))
    block += field(3, "Charge", "{cost} x {share} days = {dollars(charge.amount)}")
  } else {
    block += field(3, "Charge", "The cost of the repair = {dollars(charge.amount)}")
  }

  block
}

fn invoice_row(line: InvoiceLine, description: Str) -> Text {
  source = "{line.vendor.text} invoice {line.invoice.text}, line {line.number}"
  billed = "{source}, dated {line.date}, for {dollars(line.amount)}"
  field(3, "Invoice", with_notes(billed, description))
}

// This is empty for a line that isn't split.
fn share_row(share: Share?, amount: Amount) -> Text {
  part = share else return ""
  (size, total) = (part.size.with_commas(), part.total_size.with_commas())
  arithmetic = "{dollars(amount)} x {size} / {total} = {dollars(jobs.cost_of(part, amount))}"
  field(3, "Share", "{size} of {total} {part.unit.text}: {arithmetic}")
}

fn deduction_title(number: Int, charge: Charge) -> Text {
  work = if charge.life is none { "repair" } else { "replacement" }
  with_figure("{number}. ", "{charge.finding.item.text}, {work}", dollars(charge.amount))
}

fn tax_or_fee(number: Int, surcharge: Surcharge) -> Text {
  (paid, billed) = (dollars(surcharge.work_paid), dollars(surcharge.work_billed))
  noun = if surcharge.deduction_numbers.size == 1 { "deduction" } else { "deductions" }
  numbers = surcharge.deduction_numbers.map(each => "{each}").join(", ")
  arithmetic = "{dollars(surcharge.line.amount)} x {paid} / {billed}"
  surcharge_title(number, surcharge)
    + invoice_row(surcharge.line, surcharge.description)
    + field(3, "Share", "You pay {paid} of this invoice's {billed} of work ({noun} {numbers}).")
    + field(3, "Charge", "{arithmetic} = {dollars(surcharge.amount)}")
}

fn surcharge_title(number: Int, surcharge: Surcharge) -> Text {
  line = surcharge.line
  title = "{line.vendor.text} invoice {line.invoice.text}, {surcharge.kind.name}"
  with_figure("{number}. ", title, dollars(surcharge.amount))
}

// Quotes both inspections, so that the tenant can see what's new.
fn inspections(case: Records, finding: Finding) -> Text {
  // No move-in row of the item is hidden from the tenant.
  claim every seen in case.move_in {
    if seen.item.key == finding.item.key { result.contains(move_in_row(seen)) }
  }

  var lines = ""
  for at, seen in case.move_in {
    invariant every earlier in case.move_in[..at] {
      if earlier.item.key == finding.item.key { lines.contains(move_in_row(earlier)) }
    }

    if seen.item.key != finding.item.key { continue }
    lines += move_in_row(seen)
  }

  found = "{finding.condition.label} (finding {finding.id.text})"
  lines + field(3, "Move-out", with_notes(found, finding.notes))
}

fn move_in_row(seen: Observation) -> Text {
  field(3, "Move-in", with_notes(seen.condition.label, seen.notes))
}

fn with_notes(fact: Str, notes: Str) -> Text {
  if notes.is_empty() { fact } else { "{fact}: {notes}" }
}

fn life_story(life: Life) -> Text {
  expected = "The old one was installed on {life.installed} and expected to last "
    + "{span(life.months)}, until {life.ends}."
  if life.days_left == 0 {
    return "{expected} It had no life left at move-out, so you pay nothing."
  }

  "{expected} At move-out it had {life.days_left.with_commas()} of its {life.days.with_commas()} "
    + "days left. You pay that share, rounded down to the cent."
}

fn span(months: Months) -> Text {
  if months % 12 == 0 {
    (months / 12).with_noun("year", "years")
  } else {
    months.with_noun("month", "months")
  }
}

// An item that's in good order is only of interest if work was done on it.
fn is_worth_listing(waiver: Waiver) -> Bool {
  waiver.excuse is not :no_damage or waiver.bill is not none
}

fn not_charged(case: Records, waiver: Waiver) -> Text {
  claim result.contains(inspections(case, waiver.finding))

  var block = layout.paragraph("-  ", waiver.finding.item.text) + inspections(case, waiver.finding)
  if waiver.bill is some(bill) and bill.amount is some(amount) {
    block += field(
      3,
      "Work",
      with_notes("{bill.work.name} for {dollars(amount)}", bill.description),
    )
    block += share_row(waiver.share, amount)
  }

  block + field(3, "Reason", reason(waiver.excuse))
}

table reason(excuse: Excuse) -> Str {
  :no_damage           => "The move-out inspection found no damage."
  :ordinary_wear       => "Ordinary wear is never charged."
  :old_damage          => "Damage that was recorded at move-in is never charged."
  :old_damage_worse    => "Damage that was recorded at move-in isn't charged, even if it got worse."
  :replaces_old_damage => "The replacement also mends damage that was recorded at move-in."
}

fn summary(tenancy: Tenancy, settled: Settlement) -> Text {
  claim result.contains(with_figure("", "Total deductions", dollars(settled.total)))
  claim result.ends_with(match settled.balance {
    :refund(refund) => with_figure("", "REFUND DUE TO TENANT", dollars(refund))
    :owed(owed) => with_figure("", "BALANCE OWED BY TENANT", dollars(owed))
  })

  var block = ""
  for index, charge in settled.charges { block += deduction_title(index + 1, charge) }
  for index, surcharge in settled.surcharges {
    block += surcharge_title(settled.charges.size + index + 1, surcharge)
  }

  if not settled.charges.is_empty() { block += layout.rule() }

  block
    + with_figure("", "Total deductions", dollars(settled.total))
    + with_figure("", "Deposit held", dollars(tenancy.deposit))
    + layout.rule()
    + match settled.balance {
      :refund(refund) => with_figure("", "REFUND DUE TO TENANT", dollars(refund))
      :owed(owed) => with_figure("", "BALANCE OWED BY TENANT", dollars(owed))
    }
}
