// Records for tests to start from.
import time { Date }
import ./jobs { Job, Part, PartSize }
import ./records { Bill, Finding, Installation, Lifespan, Name, Observation, Records, Tenancy }

pub fn date(text: Str) -> Date { Date.read(text) else panic("a test's date is valid") }

// A carpet was burned, and replaced for $1,200 with 791 of its 2,922 days left. Nothing is missing.
pub fn burned_carpet() -> Records {
  item = Name("Hall carpet")
  Records {
    tenancy: Tenancy {
      tenant: "Ann Lee",
      address: "1 Elm St",
      moved_in: date("2024-01-01"),
      moved_out: date("2026-12-31"),
      deposit: 1000,
    },
    move_in: [Observation { row: 2, item, condition: :good, notes: "" }],
    move_out: [Finding { id: Name("F1"), item, condition: :damage, notes: "Burned" }],
    bills: [
      Bill {
        row: 2,
        invoice: Name("A-7"),
        line: :written(1),
        vendor: Name("Ace Floors"),
        date: date("2027-01-04"),
        finding: Name("f1"),
        work: :replacement,
        amount: 1200,
        description: "New carpet",
      },
    ],
    installations: [Installation { item, kind: Name("Carpet"), date: date("2021-03-01") }],
    lifespans: [
      Lifespan { kind: Name("paint"), months: 36 },
      Lifespan { kind: Name("carpet"), months: 96 },
    ],
  }
}

// The same line, but for a job that has these findings and sizes.
pub fn for_job(bill: Bill, name: Str, parts: [(Str, PartSize)]) -> Bill {
  var job = Job(Name(name), Name("sq ft"))
  for (finding, size) in parts { job.add(Part { finding: Name(finding), size }) }
  Bill { ..bill, finding: Name(name), job: Frozen.of(job) }
}
