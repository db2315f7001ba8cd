// Compares the whole command with a plain model that's written from README.md. The model calls none
// of the program's code: it writes the six files, and reads the figures that are printed.
import random
import server/scenarios { run_command, write_file }
import ./main

// There are few of each, so that rows often refer to the same thing.
const items: List<Text> = ["Rug", "Wall", "Door"]
const move_in_words: List<Text> = ["good", "good", "wear", "damage"]

const move_out_words: List<Text> = [
  "good", "wear", "damage", "damage", "damage", "worse", "separate",
]

// Each is worked out by hand, for a life of two years and a move-out on 2026-12-31.
data Age { installed: Text, days_left: Int?, days: Int = 730 }

const ages: List<Age> = [
  Age { installed: "2024-01-01", days_left: 0, days: 731 },
  Age { installed: "2024-12-31", days_left: 0 },
  Age { installed: "2025-01-01", days_left: 1 },
  Age { installed: "2026-07-01", days_left: 548, days: 731 },
  Age { installed: "2026-12-30", days_left: 730, days: 731 },
  Age { installed: "2027-01-04", days_left: none },
  Age { installed: "", days_left: none },
]

data Seen { item: Text, condition: Text }
data Line { invoice: Text, finding: Int, is_replacement: Bool, cents: Int }

data World {
  deposit: Int,
  move_in: List<Seen>,
  move_out: List<Seen>,  // A finding's id is its position.
  lines: List<Line>,
  ages: Map<Text, Age>,
}

fn pick<T: Copy + Owned>(edit rng: random.Rng, choices: [T]) -> T {
  choices[rng.below(choices.size)]
}

fn some_world(edit rng: random.Rng) -> World {
  var world = World {
    deposit: rng.below(60_000),
    move_in: [],
    move_out: [],
    lines: [],
    ages: Map(),
  }

  for _ in 0..rng.below(7) {
    world.move_in.push(Seen {
      item: pick(edit rng, items),
      condition: pick(edit rng, move_in_words),
    })
  }

  for _ in 0..rng.below(6) {
    world.move_out.push(Seen {
      item: pick(edit rng, items),
      condition: pick(edit rng, move_out_words),
    })
  }

  for _ in 0..rng.below(8) {
    world.lines.push(Line {
      invoice: if rng.below(8) == 0 { "" } else { "N{rng.below(20)}" },
      finding: rng.below(world.move_out.size + 1),
      is_replacement: rng.below(2) == 0,
      cents: rng.below(150_000),
    })
  }

  for item in items { world.ages[item] = pick(edit rng, ages) }
  world
}

fn plain(cents: Int) -> Text { "{cents / 100}.{(cents % 100).zero_pad(2)}" }

fn write_sheet(name: Str, header: Str, rows: [Text]) {
  write_file("unit/{name}", header + "\n" + rows.join("\n"))
}

fn write_world(world: World) {
  write_sheet("tenancy.csv", "tenant,address,moved_in,moved_out,deposit", [
    "Ann,Elm St,2024-01-01,2026-12-31,{plain(world.deposit)}",
  ])
  write_sheet(
    "move-in.csv",
    "item,condition,notes",
    world.move_in.map(seen => "{seen.item.upper_ascii()},{seen.condition},"),
  )
  write_sheet(
    "move-out.csv",
    "finding,item,condition,notes",
    List.filled_by(
      world.move_out.size,
      id => "F{id},{world.move_out[id].item},{world.move_out[id].condition},",
    ),
  )
  write_sheet(
    "invoices.csv",
    "invoice,line,vendor,date,finding,work,amount,description",
    world.lines.map(line => {
      work = if line.is_replacement { "replacement" } else { "repair" }
      "{line.invoice},1,Ace,2027-01-04,F{line.finding},{work},{plain(line.cents)},"
    }),
  )
  write_sheet(
    "installed.csv",
    "item,kind,installed",
    world.ages.map((item, age) => "{item},any,{age.installed}"),
  )
  write_sheet("lifespans.csv", "kind,life", ["any,2 years"])
}

type Verdict = pay(Int) | free | flag

fn verdict(world: World, found: Seen, billed: Line?) -> Verdict {
  if found.condition == "good" or found.condition == "wear" { return :free }

  before = world.move_in.filter(seen => seen.item == found.item)
  if before.is_empty() { return :flag }
  if before.any(seen => seen.condition == "damage") {
    if found.condition != "separate" or billed?.is_replacement == true { return :free }
  } else if found.condition == "worse" {
    return :flag
  }

  line = billed else return :flag
  if line.invoice == "" or world.lines.count(other => other.invoice == line.invoice) > 1 {
    return :flag
  }

  if not line.is_replacement { return :pay(line.cents) }

  age = world.ages.get(found.item) else panic("every item has an age")
  days_left = age.days_left else return :flag
  :pay(line.cents * days_left / age.days)
}

fn verdicts(world: World) -> List<Verdict> {
  var all = List<Verdict>()
  for line in world.lines {
    all.push(
      if world.move_out.get(line.finding) is some(found) {
        verdict(world, found, line)
      } else {
        :flag
      }
    )
  }

  for id, found in world.move_out {
    if not world.lines.any(line => line.finding == id) { all.push(verdict(world, found, none)) }
  }

  all
}

// The amounts at the ends of the lines that have one, without their commas.
fn figures(text: Str) -> List<Text> {
  text.lines().filter_map(line => line.cut_last('$').1.map(figure => figure.replace(",", "")))
}

fn check(world: World) {
  expected = verdicts(world)
  payments = expected.filter_map(each => if each is :pay(cents) { cents } else { none })
  flags = expected.count(each => each is :flag)
  total = payments.sum()

  write_world(world)
  ran = run_command("unit")
  (body, some(summary)) = ran.stdout.cut_text("\nSUMMARY\n") else panic("it has a summary")
  arithmetic = body.lines().filter(line => line.starts_with("   Charge:")).join("\n")
  expect figures(arithmetic) == payments.map(cents => plain(cents))
  expect figures(summary)
    == (payments + [total, world.deposit, (world.deposit - total).abs()]).map(cents => plain(cents))
  expect summary.contains("BALANCE OWED") == (total > world.deposit)
  expect summary.contains("REFUND DUE") == (total <= world.deposit)
  expect ran.stderr.count("\n!  ") == flags
  expect ran.exit_code == if flags > 0 { 1 } else { 0 }
}

test "the printed figures and flags agree with a plain model" (seed: Int) with scenarios {
  var rng = random.new(seed)
  worlds = List.filled_by(5, _ => some_world(edit rng))
  scenarios.run(main.main, autostart: false, () => {
    for world in worlds { check(world) }
  })
}
