// Compares the whole command with a plain model that's written from README.md. The model calls none
// of the program's code, or its calendar: it reads what's printed for the files of a made-up world.
import server/scenarios { run_command }
import ./main
import ./worlds { Found, Line, World, plain, some_worlds, write_world }

fn month_length(year: Int, month: Int) -> Int {
  is_leap = year % 4 == 0 and (year % 100 != 0 or year % 400 == 0)
  [31, if is_leap { 29 } else { 28 }, 31, 30, 31, 30, 31, 31, 30, 31, 30, 31][month - 1]
}

fn date_parts(date: Str) -> (Int, Int, Int) {
  parts = date.split('-').map(part => part.to_int() else panic("a world's dates are valid"))
  (parts[0], parts[1], parts[2])
}

fn day_number(date: Str) -> Int {
  (year, month, day) = date_parts(date)
  var days = day
  for earlier in 2000..year { days += 337 + month_length(earlier, 2) }
  for earlier in 1..month { days += month_length(year, earlier) }
  days
}

data Age { installed: Text, months: Int, ends: Text, days: Int, days_left: Int }

fn age_at(moved_out: Str, installed: Str, months: Int) -> Age? {
  (year, month, day) = date_parts(installed)
  end_year = year + (month - 1 + months) / 12
  end_month = (month - 1 + months) % 12 + 1
  if end_year > 9999 { return none }

  end_day = min(day, month_length(end_year, end_month))
  ends = "{end_year}-{end_month.zero_pad(2)}-{end_day.zero_pad(2)}"
  days = day_number(ends) - day_number(installed)
  Age { installed, months, ends, days, days_left: max(day_number(ends) - day_number(moved_out), 0) }
}

fn two_year_life(installed: Str) -> (Int, Int)? {
  age_at("2026-12-31", installed, 24).map(age => (age.days_left, age.days))
}

// Each is worked out by hand, to check the model's own calendar.
test two_year_life {
  "2024-01-01" => (0, 731)
  "2024-12-31" => (0, 730)
  "2025-01-01" => (1, 730)
  "2026-07-01" => (548, 731)
  "2026-12-30" => (730, 731)
}

type Verdict = pay(cents: Int, age: Age?) | free | flag

fn is_same(a: Str, b: Str) -> Bool { a.lower_ascii() == b.lower_ascii() }

fn verdict(world: World, found: Found, billed: Line?) -> Verdict {
  if found.condition == "good" { return :free }
  if found.condition == "wear" { return :free }

  before = world.move_in.filter(seen => is_same(seen.item, found.item))
  if before.is_empty() { return :flag }
  if before.any(seen => seen.condition == "damage") {
    if found.condition == "damage" { return :free }
    if found.condition == "worse" { return :free }
    if billed is some(line) and line.work == "replacement" { return :free }
  } else if found.condition == "worse" {
    return :flag
  }

  line = billed else return :flag
  if line.invoice == "" { return :flag }
  if line.vendor == "" { return :flag }
  if line.date == "" { return :flag }
  cents = line.cents else return :flag
  if line.date < world.moved_in { return :flag }

  copies = world.lines.count(
    other => is_same(other.vendor, line.vendor)
      and is_same(other.invoice, line.invoice)
      and (other.number else 1) == (line.number else 1)
  )
  if copies > 1 { return :flag }

  if line.work == "repair" { :pay(cents, none) } else { prorated(world, found.item, cents) }
}

fn prorated(world: World, item: Str, cents: Int) -> Verdict {
  installed = world.installed.first_where(each => is_same(each.item, item) and each.date != "")
    else return :flag
  if installed.date >= world.moved_out { return :flag }
  if installed.kind == "" { return :flag }

  span = world.spans.first_where(each => is_same(each.kind, installed.kind)) else return :flag
  age = age_at(world.moved_out, installed.date, span.months) else return :flag
  :pay(cents * age.days_left / age.days, age)
}

data Ruling { found: Found?, line: Line?, verdict: Verdict }

// There's one for each invoice line, and then one for each finding that no line cites.
fn rulings(world: World) -> List<Ruling> {
  var all = List<Ruling>()
  for line in world.lines {
    if world.move_out.first_where(each => is_same(each.id, line.finding)) is some(found) {
      all.push(Ruling { found, line, verdict: verdict(world, found, line) })
    } else {
      all.push(Ruling { found: none, line, verdict: :flag })
    }
  }

  for found in world.move_out {
    if world.lines.any(line => is_same(line.finding, found.id)) { continue }
    all.push(Ruling { found, line: none, verdict: verdict(world, found, none) })
  }

  all
}

// The amounts at the ends of the lines that have one, without their commas.
fn figures(text: Str) -> List<Text> {
  text.lines().filter_map(line => line.cut_last('$').1.map(figure => figure.replace(",", "")))
}

fn check(world: World) {
  expected = rulings(world)
  payments = expected.filter_map(each => if each.verdict is :pay(cents, _) { cents } else { none })
  flags = expected.count(each => each.verdict is :flag)
  total = payments.sum()

  write_world(world)
  ran = run_command("unit")
  (body, some(summary)) = ran.stdout.cut_text("\nSUMMARY\n") else panic("it has a summary")
  arithmetic = body.lines().filter(line => line.starts_with("   Charge:")).join("\n")
  expect figures(arithmetic) == payments.map(cents => plain(cents))
  expect figures(summary)
    == (payments + [total, world.deposit, (world.deposit - total).abs()]).map(cents => plain(cents))
  expect summary.contains("BALANCE OWED") == (total > world.deposit)
  expect summary.contains("REFUND DUE") == (total <= world.deposit)
  expect ran.stderr.count("\n!  ") == flags
  expect ran.exit_code == if flags > 0 { 1 } else { 0 }
}

test "the printed figures and flags agree with a plain model" (seed: Int) with scenarios {
  scenarios.run(main.main, autostart: false, () => {
    for world in some_worlds(seed, 5) { check(world) }
  })
}
