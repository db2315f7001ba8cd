// The formats of the input files.
import ./jobs { Job, Part, PartSize }
import ./life { Months }
import ./numbering
import ./records {
  Bill, Finding, Installation, Lifespan, MoveInCondition, MoveOutCondition, Observation, Tenancy,
  Work,
}
import ./sheet { Mistake, OptionalColumn, Row }

pub fn tenancy(text: Str) -> Tenancy {
  rows = sheet.rows(text, ["tenant", "address", "moved_in", "moved_out", "deposit"])
  row = rows.first() else fail Mistake { line: 1, message: "a row has to follow the header" }
  if rows.get(1) is some(extra) { fail extra.mistake("a statement is for just one tenancy") }

  moved_in = row.date("moved_in")
  moved_out = row.date("moved_out")
  if moved_out < moved_in { fail row.mistake("moved_out is before moved_in") }

  Tenancy {
    tenant: row.name("tenant").text,
    address: row.name("address").text,
    moved_in,
    moved_out,
    deposit: row.amount("deposit"),
  }
}

pub fn move_in(text: Str) -> List<Observation> {
  sheet.rows(text, ["item", "condition", "notes"]).map(row => Observation {
    row: row.line,
    item: row.name("item"),
    condition: row.required(
      "condition",
      "good, wear or damage",
      cell => MoveInCondition.from_name(cell.lower_ascii()),
    ),
    notes: row.text("notes"),
  })
}

pub fn move_out(text: Str) -> List<Finding> {
  conditions = "good, wear, damage, worse or separate"
  rows = sheet.rows(text, ["finding", "item", "condition", "notes"])
  check_unique(rows, "finding")
  rows.map(row => Finding {
    id: row.name("finding"),
    item: row.name("item"),
    condition: row.required(
      "condition",
      conditions,
      cell => MoveOutCondition.from_name(cell.lower_ascii()),
    ),
    notes: row.text("notes"),
  })
}

// Returns each job under the key of its name. A job's rows needn't be together.
pub fn jobs_by_key(text: Str, findings: [Finding]) -> Map<Text, Frozen<Job>> {
  finding_ids = Set.of(findings.map(finding => finding.id.key))
  var found = Map<Text, Job>()
  for row in sheet.rows(text, ["job", "finding", "size", "unit"]) {
    name = row.name("job")
    finding = row.name("finding")
    size = row.required("size", "a whole number from 1 to 999999", cell => parse_size(cell))
    unit = row.name("unit")
    if finding_ids.has(name.key) {
      fail row.mistake("job \"{name.text}\" is also the id of a finding in move-out.csv")
    }

    edit job = found.get_or_insert(name.key, Job(name, unit))
    if job.has(finding) {
      fail row.mistake("finding \"{finding.text}\" is already in job \"{job.name.text}\"")
    }

    if unit.key != job.unit.key {
      fail row.mistake(
        "job \"{job.name.text}\" has two units, \"{job.unit.text}\" and \"{unit.text}\""
      )
    }

    job.add(Part { finding, size })
  }

  Map.of_pairs(found.map((key, job) => (key, Frozen.of(job))))
}

// A blank cell here is missing evidence, which is flagged later, and not a mistake in the file.
pub fn bills(text: Str, known_jobs: Map<Text, Frozen<Job>>) -> List<Bill> {
  columns = ["invoice", "vendor", "date", "finding", "work", "amount", "description"]
  line = OptionalColumn { name: "line", refuses_near_miss: true }
  rows = sheet.rows(text, columns, optional: [line])
  numbering.count_lines(rows.map(row => bill(row, known_jobs)))
}

fn bill(row: Row, known_jobs: Map<Text, Frozen<Job>>) -> Bill {
  line = row.optional("line", "a whole number from 1", cell => parse_count(cell))
  date = row.optional_date("date")
  finding = row.optional_name("finding")
  kinds = "repair, replacement, tax or fee"
  work = row.required("work", kinds, cell => Work.from_name(cell.lower_ascii()))
  if work.is_surcharge and finding is some(cited) {
    fail row.mistake("finding must be blank for a {work.name}, but is \"{cited.text}\"")
  }

  Bill {
    row: row.line,
    invoice: row.optional_name("invoice"),
    line: if line is some(number) { :written(number) } else { :blank },
    vendor: row.optional_name("vendor"),
    date,
    finding,
    job: if finding is some(name) { known_jobs.get(name.key) } else { none },
    work,
    amount: row.optional_amount("amount"),
    description: row.text("description"),
  }
}

pub fn installations(text: Str) -> List<Installation> {
  rows =
    sheet.rows(text, ["item", "kind", "installed"], optional: [OptionalColumn { name: "renewed" }])
  check_unique(rows, "item")
  rows.map(row => Installation {
    item: row.name("item"),
    kind: row.optional_name("kind"),
    date: row.optional_date("installed"),
    is_renewed: row.optional("renewed", "yes or no", cell => parse_yes_or_no(cell)) else false,
  })
}

pub fn lifespans(text: Str) -> List<Lifespan> {
  rows = sheet.rows(text, ["kind", "life"])
  check_unique(rows, "kind")
  rows.map(row => Lifespan {
    kind: row.name("kind"),
    months: row.required("life", "a span such as 8 years or 30 months", cell => parse_span(cell)),
  })
}

// The rules look these rows up by name, so a second row of the same name would be ignored.
fn check_unique(rows: [Row], column: Str) {
  var first_lines = Map<Text, Int>()
  for row in rows {
    name = row.name(column)
    if first_lines.get(name.key) is some(line) {
      fail row.mistake("{column} \"{name.text}\" is already on line {line}")
    }

    first_lines[name.key] = row.line
  }
}

fn parse_count(text: Str) -> Int? {
  count = try text.to_int()
  if count >= 1 { count } else { none }
}

fn parse_size(text: Str) -> PartSize? { PartSize.of(try parse_count(text)) }

fn parse_yes_or_no(text: Str) -> Bool? {
  match text.lower_ascii() {
    "yes" => true
    "no" => false
    else => none
  }
}

fn parse_span(text: Str) -> Months? {
  (number, unit) = text.cut(' ')
  count = try parse_count(number)
  match (try unit).lower_ascii() {
    "month" | "months" => Months.of(count)
    "year" | "years" => Months.of(try count.checked_mul(12))
    else => none
  }
}
