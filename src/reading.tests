import ./records { Name, Records }
import ./samples { burned_carpet }

const tenancy_header = "tenant,address,moved_in,moved_out,deposit\n"
const bills_header = "invoice,line,vendor,date,finding,work,amount,description\n"

// Reads invoices.csv for a folder that has no jobs.
fn read_bills(text: Str) -> List<Bill> { bills(text, Map()) }

test "the six files make up a tenancy's records" {
  var expected = burned_carpet()
  expected.bills[0].line = :counted(1)
  expect expected == Records {
    tenancy: tenancy(tenancy_header + "Ann Lee,1 Elm St,2024-01-01,2026-12-31,\"$1,000\"\n"),
    move_in: move_in("item,condition,notes\nHall carpet,Good,\n"),
    move_out: move_out("finding,item,condition,notes\nF1,Hall carpet,DAMAGE,Burned\n"),
    bills: read_bills(bills_header + "A-7,,Ace Floors,2027-01-04,f1,Replacement,1200,New carpet\n"),
    installations: installations("item,kind,installed\nHall carpet,Carpet,2021-03-01\n"),
    lifespans: lifespans("kind,life\npaint,36 months\ncarpet,8 Years\n"),
  }
}

test "there is one tenancy, and it ends no earlier than it starts" {
  row = "Ann,1 Elm St,2024-01-01,2024-01-01,0\n"
  expect tenancy(tenancy_header + row) succeeds
  expect tenancy(tenancy_header) fails Mistake { line: 1, .. }
  expect tenancy(tenancy_header + row + row) fails Mistake { line: 3, .. }
  expect tenancy(tenancy_header + "Ann,1 Elm St,2024-01-02,2024-01-01,0\n") fails Mistake {
    line: 2,
    message: "moved_out is before moved_in",
  }
}

test "a tenancy needs its dates and its deposit" {
  expect tenancy(tenancy_header + "Ann,1 Elm St,2024-01-01,,0\n") fails Mistake {
    line: 2,
    message: "moved_out can't be blank",
  }

  expect tenancy(tenancy_header + "Ann,1 Elm St,2024-01-01,2026-12-31,\n") fails Mistake {
    line: 2,
    message: "deposit can't be blank",
  }
}

test "a condition or a kind of work is never guessed" {
  word = each("", "ok", "damaged")
  expect move_in("item,condition,notes\nRug,{word},\n") fails Mistake { line: 2, .. }
  expect move_out("finding,item,condition,notes\n1,Rug,{word},\n") fails Mistake { line: 2, .. }
  expect read_bills(bills_header + "1,1,Ace,2027-01-04,F1,{word},5,\n") fails Mistake {
    line: 2,
    ..,
  }
}

test "a tax or a fee cites no finding" {
  work = each("Tax", "fee")
  expect read_bills(bills_header + "1,2,Ace,2027-01-04,,{work},5,\n")[0].work.name
    == work.lower_ascii()
  expect read_bills(bills_header + "1,2,Ace,2027-01-04,F1,{work},5,\n") fails Mistake {
    line: 2,
    ..,
  }
}

test "missing evidence isn't a mistake in the file" {
  expect read_bills(bills_header + ",,,,,repair,,\n")[0] is Bill {
    invoice: none,
    line: :blank,
    vendor: none,
    date: none,
    finding: none,
    amount: none,
    ..,
  }

  expect installations("item,kind,installed\nRug,,\n")
    == [Installation { item: Name("Rug"), kind: none, date: none }]
}

test "a blank line is only counted on a row that has a vendor and an invoice number" {
  rows = ["7,,Ace", "8,1,Ace", "9,,", ",,Ace", "pending,,Ace"]
  found = read_bills(bills_header + rows.map(row => "{row},,,repair,,\n").join(""))
  expect found.map(bill => bill.line.is_counted()) == [true, false, false, false, false]
}

test "leaving out the line column is the same as leaving it blank" {
  rows = "7,,Ace,,F1,repair,5,\n7,,Ace,,,tax,1,\n7,,,,F1,repair,5,\n"
  without = read_bills(bills_header.replace("line,", "") + rows.replace("7,,", "7,"))
  expect without == read_bills(bills_header + rows)
  expect without.map(bill => bill.line.number()) == [1, 2, 1]
  expect read_bills("line," + bills_header) fails Mistake { line: 1, .. }
}

test "with no line column, a heading that begins with line is quoted, and others are ignored" {
  header = bills_header.replace("line,", "")
  heading = each("Line #", "LINES", "line no", "Line total", "\u{200b}Linen")
  expect read_bills("\nPhoto,{heading},Line 2,{header}") fails Mistake {
    line: 2,
    message: "the header has \"{heading}\", but no column named \"line\". "
      + `Rename it, or if it holds something else, add a blank "line" column.`,
  }

  expect read_bills("{heading},{bills_header}") succeeds
  expect read_bills("Deadline,Invoice line,lin,{header}") succeeds
  expect installations("item,kind,installed,{heading},Renewed on\n") succeeds
}

// What a person can't see in a heading, or would take for the same letter.
type Disguise =
  | upper_case
  | full_width
  | zero_width
  | soft_hyphen
  | byte_order
  | direction
  | control

// Disguises one character of the header, which is the one at `place` if it has that many.
fn disguised(sheet: Str, place: u8, disguise: Disguise) -> Text {
  at = Int(place) % sheet.find_or_end('\n')
  old_char = sheet[at..at + 1]
  new_char = match disguise {
    :upper_case => old_char.upper_ascii()
    :full_width if old_char == "," => ","
    :full_width => "{Char.of(u32(sheet[at]) + 0xfee0) else never}"
    :zero_width => "\u{200b}{old_char}"
    :soft_hyphen => "{old_char}\u{ad}"
    :byte_order => "\u{feff}{old_char}"
    :direction => "{old_char}\u{200e}"
    :control => "\u{7f}{old_char}"
  }

  "{sheet[..at]}{new_char}{sheet[at + 1..]}"
}

const numbered_bills = bills_header + "88,3,Ortiz,2027-01-05,F1,repair,145,Patch\n"

test "every file reads the same, however its headings are disguised" (
  place: u8,
  disguise: Disguise,
) {
  lease = tenancy_header + "Ann,1 Elm St,2024-01-01,2026-12-31,0\n"
  seen = "item,condition,notes\nRug,damage,Burn\n"
  found = "finding,item,condition,notes\nF1,Rug,damage,Burn\n"
  installed = "item,kind,installed,renewed\nRug,carpet,2025-01-01,yes\n"
  spans = "kind,life\ncarpet,8 years\n"
  parts = "job,finding,size,unit\nCarpet,F1,240,sq ft\n"

  expect read_bills(disguised(numbered_bills, place, disguise)) == read_bills(numbered_bills)
  expect tenancy(disguised(lease, place, disguise)) == tenancy(lease)
  expect move_in(disguised(seen, place, disguise)) == move_in(seen)
  expect move_out(disguised(found, place, disguise)) == move_out(found)
  expect installations(disguised(installed, place, disguise)) == installations(installed)
  expect lifespans(disguised(spans, place, disguise)) == lifespans(spans)
  expect jobs_by_key(disguised(parts, place, disguise), []) == jobs_by_key(parts, [])
}

// An accent straight after "line" would spell another word, so a plain character comes first.
type Keystroke = u8 where ' ' <= it <= '~'

test "numbers under any heading that begins with line are kept or refused" (
  next: Keystroke,
  rest: Text,
  place: u8,
  disguise: Disguise,
) {
  ending = "{Char(next)}{rest}".replace(`"`, `""`)
  heading = disguised("line\n", place, disguise).trim() + ending
  found = read_bills(numbered_bills.replace("line", "\"{heading}\"")) catch mistake {
    expect mistake.line == 1
    return
  }

  expect found == read_bills(numbered_bills)
}

test "a cell that can't be read is a mistake, and isn't taken for a blank one" {
  row = each(
    "1,0,Ace,2027-01-04,F1,repair,5,",
    "1,-1,Ace,2027-01-04,F1,repair,5,",
    "1,one,Ace,2027-01-04,F1,repair,5,",
    "1,1,Ace,1/4/27,F1,repair,5,",
    "1,1,Ace,2027-01-04,F1,repair,-5,",
  )
  expect read_bills("{bills_header}{row}\n") fails Mistake { line: 2, .. }
  expect installations("item,kind,installed\nRug,carpet,2021\n") fails Mistake { line: 2, .. }
  expect lifespans("kind,life\ncarpet,{each("", "8")}\n") fails Mistake { line: 2, .. }
}

fn is_renewed(cell: Str) -> Bool {
  installations("item,kind,installed,renewed\nRug,carpet,2025-01-01,{cell}\n")[0].is_renewed
}

test "renewed is yes, no or blank, and is no if the column is left out" {
  expect is_renewed(each("yes", "Yes", " YES "))
  expect not is_renewed(each("no", "NO", ""))
  expect not installations("item,kind,installed\nRug,carpet,2025-01-01\n")[0].is_renewed
}

test "any other word under renewed is a mistake" {
  word = each("maybe", "y", "true", "1", "yes?")
  expect is_renewed(word) fails Mistake { line: 2, .. }
}

test "a row has to say whom or what it's about" {
  who = each(",1 Elm St", "Ann,")
  expect tenancy("{tenancy_header}{who},2024-01-01,2026-12-31,0\n") fails Mistake { line: 2, .. }

  // Damage that named no item would be lost, and the tenant could be charged for it.
  expect move_in("item,condition,notes\nRug,good,\n,damage,Burn\n") fails Mistake { line: 3, .. }
  expect move_out("finding,item,condition,notes\n{each(",Rug", "F1,")},damage,\n") fails Mistake {
    line: 2,
    ..,
  }
}

test "a name that's looked up can't be on two rows" {
  expect move_out("finding,item,condition,notes\nF1,Rug,wear,\nf1,Rug,damage,\n") fails Mistake {
    line: 3,
    message: `finding "f1" is already on line 2`,
  }

  expect installations("item,kind,installed\nRug,,\nRUG,,\n") fails Mistake { line: 3, .. }
  expect lifespans("kind,life\nrug,1 year\nRug,2 years\n") fails Mistake { line: 3, .. }
}

fn read_jobs(rows: Str) -> Map<Text, Frozen<Job>> {
  jobs_by_key("job,finding,size,unit\n{rows}", burned_carpet().move_out)
}

test "a job gathers its rows in order, and a finding may be in several jobs" {
  found = read_jobs("Carpet,F2,999999,sq ft\nPaint,F1,4,walls\nCARPET,F1,1,Sq  Ft\n")
  expect found.keys() == ["carpet", "paint"]
  expect found.get("carpet") is some(job)
    and (job.name.text, job.unit.text) == ("Carpet", "sq ft")
    and job.parts
      == [Part { finding: Name("F2"), size: 999_999 }, Part { finding: Name("F1"), size: 1 }]
  expect read_jobs("").is_empty()
}

test "an invoice line has the job that it cites, however that's spelled" {
  rows = ["CARPET", "F1", ""].map(cited => "1,1,Ace,2027-01-04,{cited},repair,5,\n").join("")
  found = bills(bills_header + rows, read_jobs("Carpet,F1,5,m"))
  expect found.map(bill => bill.job?.name.text else "none") == ["Carpet", "none", "none"]
}

test "a job's row has no blank cell, and a size from 1 to 999999" {
  row = each(",F1,5,m", "Carpet,,5,m", "Carpet,F1,,m", "Carpet,F1,5,", "Carpet,F1,5,\u{200b}")
  expect read_jobs(row) fails Mistake { line: 2, .. }

  size = each("0", "-1", "1000000", "2.5", "ten", "1,000", "99999999999999999999")
  expect read_jobs("Carpet,F1,\"{size}\",m") fails Mistake { line: 2, .. }
}

test "a job can't have a finding's id, the same finding twice, or two units" {
  expect read_jobs("f1,F2,5,m") fails Mistake {
    line: 2,
    message: `job "f1" is also the id of a finding in move-out.csv`,
  }

  expect read_jobs("Carpet,F9,5,m\ncarpet,f9,6,m") fails Mistake {
    line: 3,
    message: `finding "f9" is already in job "Carpet"`,
  }

  expect read_jobs("Carpet,F1,5,sq ft\nCarpet,F2,6,sq yd") fails Mistake {
    line: 3,
    message: `job "Carpet" has two units, "sq ft" and "sq yd"`,
  }
}

test parse_span {
  "1 year"                    => 12
  "30 Months"                 => 30
  "8"                         => none
  "0 years"                   => none
  "-1 years"                  => none
  "2.5 years"                 => none
  "1 year 6 months"           => none
  "9223372036854775807 years" => none
}
