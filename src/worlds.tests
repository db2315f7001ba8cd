// Makes up tenancies for the model, and writes their files. It calls none of the program's
// code.
import random
import ./command/folder { write_rows }

// A cell that's blank in the files is "" or none here.
pub data Seen { item: Text, condition: Text, notes: Text }
pub data Found { id: Text, item: Text, condition: Text, notes: Text }
pub data Installed { item: Text, kind: Text, date: Text, renewed: Text }
pub data Span { kind: Text, text: Text, months: Int }
pub data JobRow { job: Text, finding: Text, size: Int, unit: Text }

pub data Line {
  row: Int,
  invoice: Text,
  number: Int?,
  vendor: Text,
  date: Text,
  finding: Text,
  work: Text,
  cents: Int?,
  description: Text,
}

pub data World {
  moved_in: Text,
  moved_out: Text,
  deposit: Int,
  move_in: List<Seen>,
  move_out: List<Found>,
  lines: List<Line>,
  installed: List<Installed>,
  spans: List<Span>,
  jobs: List<JobRow>,
}

// There are few of each, so that rows often refer to the same thing.
const items: List<Text> = ["Rug", "Wall", "Back door"]
const kinds: List<Text> = ["Floor", "Paint", "Wood"]
const vendors: List<Text> = ["Ace", "Bolt, Inc."]
const job_names: List<Text> = ["Floors", "Whole flat"]
const move_in_words: List<Text> = ["good", "good", "wear", "damage"]
const renewed_words: List<Text> = ["Yes", "Yes", "Yes", "No", ""]

const move_out_words: List<Text> = [
  "good", "wear", "damage", "damage", "damage", "worse", "separate", "separate",
]

// These fall on and beside the tenancy's dates, or begin lives that end there or in a short month.
const move_in_dates: List<Text> = ["2024-01-01", "2024-01-02"]
const move_out_dates: List<Text> = ["2026-12-31", "2026-12-31", "2026-02-27"]

const invoice_dates: List<Text> = [
  "2024-01-01", "2024-01-02", "2025-01-01", "2026-12-31", "2027-01-04", "2027-01-05", "2031-06-30",
]

const installation_dates: List<Text> = [
  "2023-12-31", "2024-01-01", "2024-01-02", "2024-02-29", "2024-08-31", "2024-12-31", "2025-01-01",
  "2026-02-27", "2026-07-01", "2026-12-30", "2026-12-31", "2027-01-04",
]

const lifespans: List<(Text, Int)> = [
  ("1 month", 1),
  ("18 months", 18),
  ("12 months", 12),
  ("2 years", 24),
  ("2 years", 24),
  ("8 years", 96),
  ("100 years", 1200),
  ("8000 years", 96_000),
]

// A careful manager leaves nothing out, so their rows get as far as the later checks.
type Dice { rng: random.Rng, is_careful: Bool = false }

fn Dice.below(edit self, count: Int) -> Int { @rng.below(count) }
fn Dice.pick<T: Copy + Owned>(edit self, choices: [T]) -> T { choices[@below(choices.size)] }
fn Dice.is_missing(edit self) -> Bool { not @is_careful and @below(12) == 0 }

fn Dice.or_blank(edit self, cell: Str) -> Text {
  if @is_missing() { "" } else { cell }
}

fn Dice.respell(edit self, name: Str) -> Text {
  @pick(["{name}", name.lower_ascii(), name.upper_ascii()])
}

fn Dice.name(edit self, names: [Text]) -> Text { @respell(@pick(names)) }

// Each row has notes of its own, so that it shows which row is quoted.
fn Dice.notes(edit self, notes: Str) -> Text {
  if @below(3) == 0 { "" } else { notes }
}

fn Dice.size(edit self) -> Int { @pick([1, 1 + @below(9), 1 + @below(2000), 999_999]) }

// The jobs' rows are mixed together, and the last finding is unknown. Many have one size.
fn Dice.jobs(edit self, findings: Int) -> List<JobRow> {
  var rows = List<JobRow>()
  if @below(3) == 0 { return rows }

  for job in job_names {
    usual_size = @size()
    for finding in 0..=findings {
      if @below(2) == 0 { continue }
      row = JobRow {
        job: @respell(job),
        finding: @respell("F{finding}"),
        size: if @below(2) == 0 { usual_size } else { @size() },
        unit: @respell("Sq ft"),
      }

      rows.insert(@below(rows.size + 1), row)
    }
  }

  rows
}

fn Dice.line(edit self, row: Int, findings: Int, jobs: [JobRow]) -> Line {
  finding = if findings == 0 or @is_missing() { findings } else { @below(findings) }
  cited = if not jobs.is_empty() and @below(3) == 0 { @pick(jobs).job } else { "F{finding}" }
  cents = @pick([0, 1, @below(1000), @below(150_000), @below(150_000), @below(1_000_000_000)])
  Line {
    row,
    invoice: @or_blank(@respell(if @is_missing() { "Pending" } else { "N{@below(4)}" })),
    number: @pick<Int?>([none, 1, 2, 3]),
    vendor: @or_blank(@name(vendors)),
    // Most are after move-out, or few replacements would get as far as being prorated.
    date: @or_blank(if @below(3) == 0 { @pick(invoice_dates) } else { "2027-01-05" }),
    finding: @or_blank(@respell(cited)),
    work: if @below(3) == 0 { "repair" } else { "replacement" },
    cents: if @is_missing() { none } else { cents },
    description: @notes("Job {row}"),
  }
}

// Most are on the invoice of one of these lines, and have a line number of their own.
fn Dice.tax_or_fee(edit self, lines: [Line]) -> Line {
  line = Line {
    ..@line(lines.size + 2, 0, []),
    finding: "",
    work: if @below(2) == 0 { "tax" } else { "fee" },
  }

  if @below(6) == 0 { return line }

  other = @pick(lines)
  Line {
    ..line,
    vendor: @respell(other.vendor),
    invoice: @respell(other.invoice),
    number: 3 + @below(9),
  }
}

// The same row with no line number, and often with one other cell changed.
fn Dice.entered_again(edit self, line: Line) -> Line {
  var again = Line { ..line, number: none, vendor: @respell(line.vendor) }
  match @below(8) {
    0 => again.invoice = "N{@below(4)}"
    1 => again.date = "2027-01-04"
    2 => again.cents = @below(1000)
    3 => again.work = if line.work is "tax" | "fee" {
      @pick<Text>(["tax", "fee"])
    } else {
      "repair"
    }
    else => {}
  }

  again
}

// The same row with no line number, for another finding on its item if there is one.
fn Dice.entered_for_item(edit self, line: Line, move_out: [Found]) -> Line? {
  cited = try move_out.first_where(found => found.id == line.finding.upper_ascii())
  others = move_out.filter(
    found => found.id != cited.id and found.item.lower_ascii() == cited.item.lower_ascii()
  )
  if others.is_empty() { return none }
  Line { ..line, number: none, finding: @pick(others).id }
}

// Some lines take an earlier one's finding, number, date and amount, or three of the four. Some are
// on an earlier one's invoice. In some worlds, no line has a number.
fn Dice.lines(edit self, move_out: [Found], jobs: [JobRow]) -> List<Line> {
  var lines = List<Line>()
  for at in 0..@below(9) {
    var line = @line(at + 2, move_out.size, jobs)
    if at > 0 and @below(5) == 0 {
      earlier = @pick(lines)
      kept = @below(8)
      if kept != 0 { line.finding = @respell(earlier.finding) }
      if kept != 1 { line.number = earlier.number }
      if kept != 2 { line.date = earlier.date }
      if kept != 3 { line.cents = earlier.cents }
    }

    if at > 0 and @below(4) == 0 {
      earlier = @pick(lines)
      line.vendor = @respell(earlier.vendor)
      line.invoice = @respell(earlier.invoice)
    }

    lines.push(line)
  }

  for _ in 0..@below(4) {
    if not lines.is_empty() { lines.insert(@below(lines.size + 1), @tax_or_fee(lines)) }
  }

  // In half of the worlds an invoice has one date, or few counted lines would be charged.
  if @below(2) == 0 {
    var dates = Map<Text, Text>()
    for edit line in lines {
      line.date = dates.get_or_insert("{line.vendor} {line.invoice}".lower_ascii(), line.date)
    }
  }

  if not lines.is_empty() and @below(3) == 0 {
    lines.insert(@below(lines.size + 1), @entered_again(@pick(lines)))
  }

  if not lines.is_empty()
      and @below(2) == 0
      and @entered_for_item(@pick(lines), move_out) is some(again) {
    lines.insert(@below(lines.size + 1), again)
  }

  is_unnumbered = @below(5) == 0
  for at, edit line in lines {
    line.row = at + 2
    if is_unnumbered { line.number = none }
  }

  lines
}

pub fn some_worlds(seed: Int, count: Size) -> List<World> {
  var dice = Dice { rng: random.new(seed) }
  List.filled_by(count, _ => dice.world())
}

fn Dice.world(edit self) -> World {
  @is_careful = @below(3) == 0
  move_in = List.filled_by(if @is_careful { items.size } else { @below(9) }, at => Seen {
    item: if @is_careful { @respell(items[at]) } else { @name(items) },
    condition: @pick(move_in_words),
    notes: @notes("Seen {at}"),
  })

  // Most inspections go back to all of the old damage, or few worlds would get a statement.
  var inspected = List.filled_by(@below(6), _ => @name(items))
  for seen in move_in {
    is_left_out = inspected.all(item => item.lower_ascii() != seen.item.lower_ascii())
    if seen.condition == "damage" and is_left_out and @below(4) > 0 {
      inspected.push(@respell(seen.item))
    }
  }

  move_out = List.filled_by(inspected.size, at => Found {
    id: "F{at}",
    item: inspected[at],
    condition: @pick(move_out_words),
    notes: @notes("Found {at}"),
  })

  jobs = @jobs(move_out.size)
  World {
    moved_in: @pick(move_in_dates),
    moved_out: @pick(move_out_dates),
    deposit: @pick([0, @below(60_000), @below(300_000)]),
    move_in,
    move_out,
    lines: @lines(move_out, jobs),
    installed: items.filter(_ => not @is_missing()).map(item => Installed {
      item: @respell(item),
      kind: @or_blank(@name(kinds)),
      date: @or_blank(@pick(installation_dates)),
      renewed: @name(renewed_words),
    }),
    spans: kinds.filter(_ => not @is_missing()).map(kind => {
      (text, months) = @pick(lifespans)
      Span { kind: @respell(kind), text, months }
    }),
    jobs,
  }
}

pub fn plain(cents: Int) -> Text { "{cents / 100}.{(cents % 100).zero_pad(2)}" }

fn invoice_row(line: Line) -> Text {
  number = line.number.map(number => "{number}") else ""
  amount = line.cents.map(cents => plain(cents)) else ""
  "{line.invoice},{number},\"{line.vendor}\",{line.date},{line.finding},{line.work},{amount},"
    + line.description
}

pub fn write_world(world: World) {
  write_rows(:tenancy, "Ann,Elm St,{world.moved_in},{world.moved_out},{plain(world.deposit)}")
  write_rows(
    :move_in,
    world.move_in.map(seen => "{seen.item},{seen.condition},{seen.notes}").join("\n"),
  )
  write_rows(
    :move_out,
    world.move_out
      .map(found => "{found.id},{found.item},{found.condition},{found.notes}")
      .join("\n"),
  )
  write_rows(:invoices, world.lines.map(line => invoice_row(line)).join("\n"))
  write_rows(
    :installed,
    world.installed.map(each => "{each.item},{each.kind},{each.date},{each.renewed}").join("\n"),
    header: "item,kind,installed,renewed",
  )
  write_rows(:lifespans, world.spans.map(span => "{span.kind},{span.text}").join("\n"))
  write_rows(
    :jobs,
    world.jobs.map(row => "{row.job},{row.finding},{row.size},{row.unit}").join("\n"),
  )
}
