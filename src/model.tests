// Compares the whole command with a plain model that's written from README.md. The model calls none
// of the program's code, or its calendar: it reads what's printed for the files of a made-up world.
import server/scenarios { CommandResult, run_command }
import ./command/folder { with_folder, words }
import ./worlds { Found, JobRow, Line, World, plain, some_worlds, write_world }

fn month_length(year: Int, month: Int) -> Int {
  is_leap = year % 4 == 0 and (year % 100 != 0 or year % 400 == 0)
  [31, if is_leap { 29 } else { 28 }, 31, 30, 31, 30, 31, 31, 30, 31, 30, 31][month - 1]
}

fn date_parts(date: Str) -> (Int, Int, Int) {
  parts = date.split('-').map(part => part.to_int() else panic("a world's dates are valid"))
  (parts[0], parts[1], parts[2])
}

fn day_number(date: Str) -> Int {
  (year, month, day) = date_parts(date)
  var days = day
  for earlier in 2000..year { days += 337 + month_length(earlier, 2) }
  for earlier in 1..month { days += month_length(year, earlier) }
  days
}

data Age { installed: Text, months: Int, ends: Text, days: Int, days_left: Int }

fn age_at(moved_out: Str, installed: Str, months: Int) -> Age? {
  (year, month, day) = date_parts(installed)
  end_year = year + (month - 1 + months) / 12
  end_month = (month - 1 + months) % 12 + 1
  if end_year > 9999 { return none }

  end_day = min(day, month_length(end_year, end_month))
  ends = "{end_year}-{end_month.zero_pad(2)}-{end_day.zero_pad(2)}"
  days = day_number(ends) - day_number(installed)
  Age { installed, months, ends, days, days_left: max(day_number(ends) - day_number(moved_out), 0) }
}

fn two_year_life(installed: Str) -> (Int, Int)? {
  age_at("2026-12-31", installed, 24).map(age => (age.days_left, age.days))
}

// Each is worked out by hand, to check the model's own calendar.
test two_year_life {
  "2024-01-01" => (0, 731)
  "2024-12-31" => (0, 730)
  "2025-01-01" => (1, 730)
  "2026-07-01" => (548, 731)
  "2026-12-30" => (730, 731)
}

// A waiver and a flag hold the words that explain them.
type Verdict = pay(cents: Int, age: Age?) | free(Text) | flag(Text)

const no_damage = "The move-out inspection found no damage."
const old_damage = "Damage that was recorded at move-in"

const no_invoice =
  "There's no invoice for it. It needs a row in invoices.csv with an invoice number."

const or_merge =
  "If one line covers both this and another finding on its item, merge the two findings."

fn is_same(a: Str, b: Str) -> Bool { a.lower_ascii() == b.lower_ascii() }

// The rows of the job that a line cites, if it cites one.
fn job_rows(world: World, line: Line) -> List<JobRow> {
  world.jobs.filter(row => is_same(row.job, line.finding))
}

fn is_line_for(world: World, line: Line, finding: Str) -> Bool {
  rows = job_rows(world, line)
  if rows.is_empty() { return finding != "" and is_same(line.finding, finding) }
  rows.any(row => is_same(row.finding, finding))
}

// A row of a job, with the job's name and unit as its first row has them.
data Split { row: JobRow, total: Int }

fn split_cents(split: Split?, cents: Int) -> Int {
  split.map(each => cents * each.row.size / each.total) else cents
}

fn is_counted(line: Line) -> Bool {
  line.number is none and line.vendor != "" and line.invoice.bytes.any(byte => byte.is_digit())
}

// The nth blank row of an invoice has the nth number that isn't written on that invoice.
fn line_number(world: World, line: Line) -> Int {
  if not is_counted(line) { return line.number else 1 }

  rows = world.lines.filter(other => is_same_invoice(other, line))
  free = List
    .filled_by(rows.size, at => at + 1)
    .filter(number => rows.all(other => other.number != number))
  free[rows.count(other => other.number is none and other.row < line.row)]
}

// The other rows with this one's date and amount, unless written numbers tell them from it.
fn unnumbered_twins(world: World, line: Line) -> List<Line> {
  world.lines.filter(
    other => other.row != line.row
      and (is_counted(line) or is_counted(other))
      and other.date == line.date
      and other.cents == line.cents
  )
}

const looks_alike =
  "Another row looks like this one, and a blank line number can't tell them apart. "
    + "Remove the copies, or if they're different lines, give each its own line number."

// The items that a line reaches, by any finding.
fn items_of(world: World, line: Line) -> List<Text> {
  world.move_out
    .filter(found => is_line_for(world, line, found.id))
    .map(found => found.item.lower_ascii())
}

const same_item =
  "Another row has the same item, date and amount, and one of them has no line number. "
    + "If one line covers both findings, merge them and remove the copy. "
    + "If they're different lines, write both their line numbers."

fn is_counted_on_two_dates(world: World, line: Line) -> Bool {
  rows = world.lines.filter(other => is_same_invoice(other, line) and other.date != "")
  is_counted(line) and Set.of(rows.map(row => row.date)).size > 1
}

const two_dates = "This row has no line number, and its invoice's rows have more than one date. "
  + "Remove the copies, correct the date, or write the line numbers."

// The whole amount of a line, if it passes the checks that any line has to.
fn in_full(world: World, line: Line) -> Verdict {
  if line.invoice == "" { return :flag(no_invoice) }
  if not line.invoice.bytes.any(byte => byte.is_digit()) {
    return :flag("The invoice number has no digit, so it's taken for a note.")
  }

  if line.vendor == "" { return :flag("The invoice has no vendor.") }
  if line.date == "" { return :flag("The invoice has no date.") }
  cents = line.cents else return :flag("The invoice has no amount.")
  if line.date < world.moved_in {
    return :flag("The invoice is dated before the tenant moved in.")
  }

  copies = world.lines.count(
    other => is_same(other.vendor, line.vendor)
      and is_same(other.invoice, line.invoice)
      and line_number(world, other) == line_number(world, line)
  )
  if copies > 1 {
    return :flag(
      "This invoice line is entered more than once. "
        + "Remove the copies, or if they're different lines, give each its own line number."
    )
  }

  :pay(cents, none)
}

// This is none if the inspections call for charging the finding.
fn by_inspections(world: World, found: Found, billed: Line?) -> Verdict? {
  if found.condition == "good" { return :free(no_damage) }
  if found.condition == "wear" { return :free("Ordinary wear is never charged.") }

  before = world.move_in.filter(seen => is_same(seen.item, found.item))
  if before.is_empty() {
    return :flag(
      "The item isn't in move-in.csv, so nothing shows that the damage is new. "
        + "Check how its name is spelled there."
    )
  }

  if before.any(seen => seen.condition == "damage") {
    if found.condition == "damage" { return :free("{old_damage} is never charged.") }
    if found.condition == "worse" {
      return :free("{old_damage} isn't charged, even if it got worse.")
    }

    if billed is some(line) and line.work == "replacement" {
      return :free("The replacement also mends damage that was recorded at move-in.")
    }
  } else if found.condition == "worse" {
    return :flag(
      "It's marked as worse, but move-in.csv has no damage for the item. "
        + "Check both inspections."
    )
  }

  none
}

// How many shares of this line the inspections call for charging, with this item and size.
fn shares_like(world: World, line: Line, item: Str, size: Int) -> Int {
  job_rows(world, line).count(
    row => row.size == size
      and world.move_out.first_where(each => is_same(each.id, row.finding)) is some(found)
      and is_same(found.item, item)
      and by_inspections(world, found, line) is none
  )
}

fn verdict(world: World, found: Found, billed: Line?, split: Split? = none) -> Verdict {
  if by_inspections(world, found, billed) is some(settled) { return settled }

  line = billed else return :flag("{no_invoice} {or_merge}")
  checked = in_full(world, line)
  :pay(cents, _) = checked else return checked

  findings = job_rows(world, line).map(row => row.finding) + [found.id]
  is_retyped = world.lines.any(
    other => other.row != line.row
      and findings.any(finding => is_line_for(world, other, finding))
      and line_number(world, other) == line_number(world, line)
      and other.date == line.date
      and other.cents == cents
  )
  if is_retyped {
    return :flag(
      "Another row has the same finding, line number, date and amount. "
        + "Remove the copies, or if they're different lines, give each its own line number."
    )
  }

  for twin in unnumbered_twins(world, line) {
    if findings.any(finding => is_line_for(world, twin, finding)) { return :flag(looks_alike) }
  }

  for twin in unnumbered_twins(world, line) {
    if items_of(world, twin).any(item => items_of(world, line).has(item)) {
      return :flag(same_item)
    }
  }

  if is_counted_on_two_dates(world, line) { return :flag(two_dates) }

  if split is some(own) and shares_like(world, line, found.item, own.row.size) > 1 {
    return :flag(
      "Another share of this line has the same item and size. "
        + "In move-out.csv and jobs.csv, merge them into one finding, with the item's true size."
    )
  }

  cost = split_cents(split, cents)
  if line.work == "repair" { :pay(cost, none) } else { prorated(world, found, cost) }
}

fn prorated(world: World, found: Found, cents: Int) -> Verdict {
  installed = world.installed.first_where(
    each => is_same(each.item, found.item) and each.date != ""
  ) else return :flag("The replaced item's age is unknown. Give its date in installed.csv.")
  if installed.date >= world.moved_out {
    return :flag(
      "The date in installed.csv isn't before move-out. "
        + "It has to be the old item's date, and not the new one's."
    )
  }

  first_billed = world.lines
      .filter(line => is_line_for(world, line, found.id) and line.work == "replacement")
      .map(line => line.date)
      .filter(date => date >= world.moved_in)
      .min()
    else panic("the line that's being prorated is one of them")
  if installed.date >= first_billed {
    return :flag(
      "The date in installed.csv isn't before the replacement was billed. "
        + "It has to be the old item's date, and not the new one's."
    )
  }

  if installed.kind == "" {
    return :flag("The item has no kind in installed.csv, so its expected life is unknown.")
  }

  span = world.spans.first_where(each => is_same(each.kind, installed.kind))
    else return :flag("The table of lifespans has no row for \"{installed.kind}\".")
  age = age_at(world.moved_out, installed.date, span.months) else return :flag(
    "The item's expected life would end after the year 9999. " + "Check its date and its lifespan."
  )
  if installed.date > world.moved_in and not is_same(installed.renewed, "yes") {
    return :flag(
      "The date in installed.csv is after move-in. Give the old item's date, or put \"yes\" "
        + "under \"renewed\" if the damaged item was itself put in during the tenancy."
    )
  }

  :pay(cents * age.days_left / age.days, age)
}

data Ruling { found: Found?, line: Line?, split: Split? = none, verdict: Verdict }

fn line_ruling(world: World, line: Line, finding: Str, split: Split?) -> Ruling {
  if world.move_out.first_where(each => is_same(each.id, finding)) is some(found) {
    return Ruling { found, line, split, verdict: verdict(world, found, line, split) }
  }

  uncited: Verdict = :flag("It doesn't cite any finding that's in move-out.csv.")
  Ruling { found: none, line, split, verdict: uncited }
}

fn is_tax_or_fee(line: Line) -> Bool { line.work == "tax" or line.work == "fee" }

// There's one for each line of work or share of one, and then one for each finding that no line
// cites.
fn rulings(world: World) -> List<Ruling> {
  var all = List<Ruling>()
  for line in world.lines {
    if is_tax_or_fee(line) { continue }
    rows = job_rows(world, line)
    if rows.is_empty() { all.push(line_ruling(world, line, line.finding, none)) }
    for row in rows {
      split = Split {
        row: JobRow { ..row, job: rows[0].job, unit: rows[0].unit },
        total: rows.sum(each => each.size),
      }

      all.push(line_ruling(world, line, row.finding, split))
    }
  }

  for found in world.move_out {
    if world.lines.any(line => is_line_for(world, line, found.id)) { continue }
    all.push(Ruling { found, line: none, verdict: verdict(world, found, none) })
  }

  all
}

fn is_same_invoice(a: Line, b: Line) -> Bool {
  is_same(a.vendor, b.vendor) and is_same(a.invoice, b.invoice)
}

// `arithmetic` is the words that follow the invoice line, if the tenant pays.
data TaxRuling { line: Line, verdict: Verdict, arithmetic: Text = "" }

fn tax_ruling(world: World, line: Line) -> TaxRuling {
  checked = in_full(world, line)
  :pay(tax, _) = checked else return TaxRuling { line, verdict: checked }

  if unnumbered_twins(world, line)
      .any(twin => twin.work == line.work and is_same_invoice(twin, line)) {
    return TaxRuling { line, verdict: :flag(looks_alike) }
  }

  if is_counted_on_two_dates(world, line) { return TaxRuling { line, verdict: :flag(two_dates) } }

  unknown = "so the tenant's share of it is unknown."
  work = world.lines.filter(other => not is_tax_or_fee(other) and is_same_invoice(other, line))
  if work.is_empty() {
    advice = "No repair or replacement has this vendor and invoice number, {unknown} "
      + "Check both, or add the invoice's work."
    return TaxRuling { line, verdict: :flag(advice) }
  }

  if work.any(other => other.cents is none) {
    advice = "A repair or replacement on this invoice has no amount, {unknown} "
      + "Give every row its amount."
    return TaxRuling { line, verdict: :flag(advice) }
  }

  var number = 0, numbers = List<Text>(), paid = 0
  for ruling in rulings(world) {
    (some(source), :pay(cents, _)) = (ruling.line, ruling.verdict) else continue
    number += 1
    if not work.has(source) { continue }
    numbers.push("{number}")
    paid += cents
  }

  if paid == 0 { return TaxRuling { line, verdict: :free("") } }

  billed = work.filter_map(other => other.cents).sum()
  share = tax * paid / billed
  plural = if numbers.size > 1 { "s" } else { "" }
  arithmetic = "Share: You pay {dollars(paid)} of this invoice's {dollars(billed)} of work "
    + "(deduction{plural} {numbers.join(", ")}). "
    + "Charge: {dollars(tax)} x {dollars(paid)} / {dollars(billed)} = {dollars(share)} "
  TaxRuling { line, verdict: :pay(share, none), arithmetic }
}

fn tax_rulings(world: World) -> List<TaxRuling> {
  world.lines.filter(line => is_tax_or_fee(line)).map(line => tax_ruling(world, line))
}

fn all_rulings(world: World) -> List<Ruling> {
  rulings(world)
    + tax_rulings(world).map(tax => Ruling { found: none, line: tax.line, verdict: tax.verdict })
}

fn dollars(cents: Int) -> Text { "${(cents / 100).with_commas()}.{(cents % 100).zero_pad(2)}" }

fn noted(notes: Str) -> Text {
  if notes == "" { "" } else { ": {notes}" }
}

table label(condition: Str) -> Str {
  "wear"     => "ordinary wear"
  "worse"    => "old damage, now worse"
  "separate" => "new, separate damage"
  "damage"   => "damage"
  else       => "good"
}

fn inspections(world: World, found: Found) -> Text {
  before = world.move_in.filter(seen => is_same(seen.item, found.item))
  before.map(seen => "Move-in: {label(seen.condition)}{noted(seen.notes)} ").join("")
    + "Move-out: {label(found.condition)} (finding {found.id}){noted(found.notes)} "
}

fn share_words(known_split: Split?, cents: Int) -> Text {
  split = known_split else return ""
  (size, total) = (split.row.size.with_commas(), split.total.with_commas())
  "Share: {size} of {total} {split.row.unit}: "
    + "{dollars(cents)} x {size} / {total} = {dollars(split_cents(split, cents))} "
}

fn invoice_words(world: World, line: Line, billed: Int) -> Text {
  "Invoice: {line.vendor} invoice {line.invoice}, line {line_number(world, line)}, "
    + "dated {line.date}, for {dollars(billed)}{noted(line.description)} "
}

fn invoice_and_arithmetic(
  world: World,
  line: Line,
  split: Split?,
  cents: Int,
  known_age: Age?,
) -> Text {
  billed = line.cents else panic("a line that's paid has an amount")
  cost = dollars(split_cents(split, billed))
  invoice = invoice_words(world, line, billed) + share_words(split, billed)
  age = known_age else return "{invoice}Charge: The cost of the repair = {dollars(cents)} "

  (count, unit) = if age.months % 12 == 0 {
    (age.months / 12, "year")
  } else {
    (age.months, "month")
  }

  span = if count == 1 { "1 {unit}" } else { "{count.with_commas()} {unit}s" }
  (days_left, days) = (age.days_left.with_commas(), age.days.with_commas())
  share = if age.days_left == 0 {
    "It had no life left at move-out, so you pay nothing."
  } else {
    "At move-out it had {days_left} of its {days} days left. "
      + "You pay that share, rounded down to the cent."
  }

  "{invoice}Life: The old one was installed on {age.installed} and expected to last {span}, "
    + "until {age.ends}. {share} Charge: {cost} x {days_left} / {days} days = {dollars(cents)} "
}

fn not_charged(world: World, ruling: Ruling) -> Text {
  (some(found), :free(reason)) = (ruling.found, ruling.verdict) else return ""
  if found.condition == "good" and ruling.line is none { return "" }

  work = if ruling.line is some(line) and line.cents is some(cents) {
    "Work: {line.work} for {dollars(cents)}{noted(line.description)} "
      + share_words(ruling.split, cents)
  } else {
    ""
  }

  "- {found.item} {inspections(world, found)}{work}Reason: {reason} "
}

fn statement(world: World) -> Text {
  var titles = List<Text>(), deductions = "", total = 0
  for ruling in rulings(world) {
    Ruling { found: some(found), line: some(line), split, verdict: :pay(cents, age) } =
      ruling else continue
    title = "{titles.size + 1}. {found.item}, {line.work} {dollars(cents)} "
    deductions += title
      + inspections(world, found)
      + invoice_and_arithmetic(world, line, split, cents, age)
    titles.push(title)
    total += cents
  }

  for tax in tax_rulings(world) {
    (:pay(cents, _), some(billed)) = (tax.verdict, tax.line.cents) else continue
    title = "{titles.size + 1}. {tax.line.vendor} invoice {tax.line.invoice}, {tax.line.work} "
      + "{dollars(cents)} "
    deductions += title + invoice_words(world, tax.line, billed) + tax.arithmetic
    titles.push(title)
    total += cents
  }

  waivers = rulings(world).map(ruling => not_charged(world, ruling)).join("")
  "SECURITY DEPOSIT STATEMENT Tenant: Ann Address: Elm St "
    + "Tenancy: {world.moved_in} to {world.moved_out} "
    + (if titles.is_empty() { "DEDUCTIONS None. " } else { "DEDUCTIONS {deductions}" })
    + (if waivers == "" { "" } else { "NOT CHARGED {waivers}" })
    + "SUMMARY {titles.join("")}"
    + "Total deductions {dollars(total)} Deposit held {dollars(world.deposit)} "
    + if total > world.deposit {
      "BALANCE OWED BY TENANT {dollars(total - world.deposit)}"
    } else {
      "REFUND DUE TO TENANT {dollars(world.deposit - total)}"
    }
}

fn flag_entry(ruling: Ruling) -> Text? {
  :flag(advice) = ruling.verdict else return none
  var subjects = List<Text>()
  if ruling.found is some(found) { subjects.push("{found.item}, finding {found.id}") }
  if ruling.split is some(split) {
    subjects.push("{split.row.finding}'s share of job {split.row.job}")
  }

  if ruling.line is some(line) {
    cost = line.cents.map(cents => " for {dollars(cents)}") else ""
    subjects.push("{line.work}{cost} (invoices.csv:{line.row})")
  }

  "! {subjects.join("; ")} {advice}"
}

fn manager_report(world: World) -> Text {
  entries = all_rulings(world).filter_map(ruling => flag_entry(ruling))
  if entries.is_empty() { return "" }

  count = if entries.size == 1 { "1 item is" } else { "{entries.size} items are" }
  "FOR THE MANAGER: {count} left out of the statement and its total. {entries.join(" ")}"
}

// What's said in place of a statement, or "" if the input has no mistake.
fn mistakes(world: World) -> Text {
  var said = ""
  for at, seen in world.move_in {
    if seen.condition != "damage" { continue }
    if world.move_out.any(found => is_same(found.item, seen.item)) { continue }
    said += "deposit: unit/move-in.csv:{at + 2}: \"{seen.item}\" has damage, but no row of "
      + "move-out.csv names it. Correct the spelling, or add the item to move-out.csv.\n"
  }

  said
}

fn everything_printed(world: World) -> Text {
  if mistakes(world) != "" { mistakes(world) } else { statement(world) + manager_report(world) }
}

// The amounts at the ends of the lines that have one, without their commas.
fn figures(text: Str) -> List<Text> {
  text.lines().filter_map(line => line.cut_last('$').1.map(figure => figure.replace(",", "")))
}

fn check(world: World) {
  expected = all_rulings(world)
  payments = expected.filter_map(each => if each.verdict is :pay(cents, _) { cents } else { none })
  flags = expected.count(each => each.verdict is :flag(_))
  total = payments.sum()

  write_world(world)
  ran = run_command("unit")
  if mistakes(world) != "" {
    expect ran == CommandResult { exit_code: 2, stderr: mistakes(world) }
    return
  }

  expect words(ran.stdout) == statement(world)
  expect words(ran.stderr) == manager_report(world)

  // The figures and the flags also have to be on lines of their own.
  (body, some(summary)) = ran.stdout.cut_text("\nSUMMARY\n") else panic("it has a summary")
  arithmetic = body.lines().filter(line => line.starts_with("   Charge:")).join("\n")
  expect figures(arithmetic) == payments.map(cents => plain(cents))
  expect figures(summary)
    == (payments + [total, world.deposit, (world.deposit - total).abs()]).map(cents => plain(cents))
  expect summary.contains("BALANCE OWED") == (total > world.deposit)
  expect summary.contains("REFUND DUE") == (total <= world.deposit)
  expect ran.stderr.count("\n!  ") == flags
  expect ran.exit_code == if flags > 0 { 1 } else { 0 }
}

test "every word that's printed agrees with a plain model" (seed: Int) with scenarios {
  with_folder(() => {
    for world in some_worlds(seed, 25) { check(world) }
  })
}

// A comparison only counts if the worlds reach what it compares.
test "the worlds reach every kind of deduction, reason and advice" {
  printed = some_worlds(1, 1000).map(world => everything_printed(world)).join(" ")
  for phrase in [
    "cost of the repair",
    "You pay that share",
    "you pay nothing",
    "REFUND",
    "OWED",
    "found no damage",
    "Ordinary wear is",
    "move-in is never",
    "got worse",
    "also mends",
    "doesn't cite",
    "isn't in move-in.csv",
    "marked as worse",
    "no invoice",
    "no digit",
    "no vendor",
    "no date",
    "no amount",
    "dated before",
    "more than once",
    "same finding, line number",
    "Another row looks",
    "same item, date and amount",
    "merge the two findings",
    "more than one date",
    "same item and size",
    "age is unknown",
    "isn't before move-out",
    "replacement was billed",
    "no kind",
    "no row for",
    "year 9999",
    "is after move-in",
    "Correct the spelling",
    "sq ft: $",
    "share of job",
    ", tax $",
    ", fee $",
    "(deduction ",
    "(deductions ",
    "No repair or replacement",
    "on this invoice has no amount",
  ] {
    expect printed.contains(phrase)
  }
}

test "the worlds charge counted lines past the first, and hold back counted copies of each kind" {
  var reached = Set<Text>()
  for world in some_worlds(1, 1000) {
    for ruling in all_rulings(world) {
      line = ruling.line else continue
      if not is_counted(line) or line_number(world, line) == 1 { continue }
      if ruling.verdict is :pay(_, _) { reached.add("paid {line.work}") }
      if ruling.verdict == :flag(looks_alike) { reached.add("held {line.work}") }
      if ruling.verdict == :flag(two_dates) { reached.add("misdated {line.work}") }
    }
  }

  for work in ["repair", "replacement", "tax", "fee"] {
    expect reached.has("paid {work}") and reached.has("held {work}")
    expect reached.has("misdated {work}")
  }
}
