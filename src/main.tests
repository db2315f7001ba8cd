// These tests run the real main on a simulated machine, whose folder `unit` holds the example.
import server/scenarios { CommandResult, remove_file, run_command, start_command, write_file }
import ./command/folder {
  door_repair, example_text, refusal, with_folder, words, write_example, write_rows,
}

test "the example prints its statement and its flags" with scenarios {
  with_folder(() => {
    write_example()
    expect run_command("unit") == CommandResult {
      exit_code: 1,
      stdout: example_text("statement.txt"),
      stderr: example_text("flags.txt"),
    }
  })
}

test "once the evidence is supplied, the deductions count and nothing is flagged" with scenarios {
  with_folder(() => {
    write_example()
    mirror = "G-1,,City Glass,2027-01-05,F6,repair,\"$1,100.00\",\n"
    write_file("unit/invoices.csv", example_text("invoices.csv") + mirror)
    write_file(
      "unit/installed.csv",
      example_text("installed.csv").replace("blinds,,\n", "blinds,2023-12-31,\n"),
    )

    // The blinds add $95 x 731 / 1,827 = $38.01, so the total is $1,607.85.
    ran = run_command("unit")
    expect ran.exit_code == 0 and ran.stderr == ""
    expect ran.stdout.ends_with("\nBALANCE OWED BY TENANT".pad_end(72) + "$107.85\n")
  })
}

// These are a zero-width space, a soft hyphen, a direction mark and a control character.
fn invisible_character() -> Text { each("\u{200b}", "\u{ad}", "\u{200e}", "\u{7f}") }

test "an invisible character doesn't hide damage that was recorded at move-in" with scenarios {
  row = "Bedroom door{invisible_character()},damage,Hole\n"
  with_folder(() => {
    write_example()
    write_file("unit/move-in.csv", example_text("move-in.csv") + row)
    expect run_command("unit").stdout.ends_with(" $1,175.16\n")  // The door's $145 isn't charged.
  })
}

test "an invisible character doesn't make a second invoice line, or a vendor" with scenarios {
  mark = invisible_character()
  with_folder(() => {
    write_example()
    repeated = "88{mark},1,Ortiz Repairs,2027-01-05,F3,repair,145.00,\n"
    no_vendor = "G-1,1,{mark},2027-01-05,F6,repair,60.00,\n"
    write_file("unit/invoices.csv", example_text("invoices.csv") + repeated + no_vendor)
    ran = run_command("unit")
    expect ran.stdout.ends_with(" $1,175.16\n")
    expect ran.stderr.count("entered more than once") == 2 and ran.stderr.contains("has no vendor")
  })
}

test "a hyphen pasted from a PDF doesn't get an invoice line charged twice" with scenarios {
  with_folder(() => {
    write_example()
    typed = "G-1,1,City Glass,2027-01-05,F6,repair,60.00,\n"
    pasted = typed.replace("G-1", "G\u{2011}1")
    write_file("unit/invoices.csv", example_text("invoices.csv") + typed + pasted)
    ran = run_command("unit")
    expect ran.stdout.ends_with(" $1,030.16\n")  // Neither copy is charged.
    expect ran.stderr.count("entered more than once") == 2
  })
}

test "autocorrect doesn't hide damage that was recorded at move-in" with scenarios {
  (typed, corrected) =
    each(("Door - hall", "Door \u{2013} hall"), (`"30"" door"`, "30\u{201d} door"))
  with_folder(() => {
    write_example()
    write_file("unit/move-out.csv", example_text("move-out.csv").replace("Bedroom door", typed))
    move_in = example_text("move-in.csv").replace("Bedroom door", typed)
    write_file("unit/move-in.csv", "{move_in}{corrected},damage,Hole\n")
    expect run_command("unit").stdout.ends_with(" $1,175.16\n")  // The door's $145 isn't charged.
  })
}

test "a note in place of an invoice number isn't taken for an invoice" with scenarios {
  note = each("pending", "N/A", "none", "-", "?", "#REF!")
  with_folder(() => {
    write_example()
    quote = "{note},,City Glass,2027-01-05,F6,repair,60.00,\n"
    write_file("unit/invoices.csv", example_text("invoices.csv") + quote)
    ran = run_command("unit")
    expect ran.stdout == example_text("statement.txt")
    expect ran.stderr.contains("Bathroom mirror, finding F6; repair for $60.00 (invoices.csv:8)")
  })
}

test "the new carpet's date isn't taken for the old one's, even before move-out" with scenarios {
  with_folder(() => {
    write_example()

    // The carpet was bought, laid two days later, and the labor was billed two days after that.
    labor = "31,1,Lay It,2026-12-22,F1,replacement,400.00,Labor\n"
    invoices = example_text("invoices.csv").replace("2027-01-04,F1", "2026-12-18,F1")
    write_file("unit/invoices.csv", invoices + labor)
    installed = example_text("installed.csv").replace("2021-03-01", "2026-12-20")
    write_file("unit/installed.csv", installed)

    ran = run_command("unit")
    expect ran.stdout.ends_with(" $1,355.00\n")  // Only the door is charged.
    expect ran.stderr.count("Living room carpet, finding F1") == 2
    expect ran.stderr.count("isn't before the replacement was billed") == 2
  })
}

fn unmatched(line: Int, item: Str) -> Text {
  "deposit: unit/move-in.csv:{line}: \"{item}\" has damage, but no row of move-out.csv names it. "
    + "Correct the spelling, or add the item to move-out.csv.\n"
}

test "misspelled damage at move-in stops the statement" with scenarios {
  with_folder(() => {
    write_example()
    write_file("unit/move-in.csv", example_text("move-in.csv") + "Bedrom door,damage,hole\n")
    expect run_command("unit")
      == CommandResult { exit_code: 2, stderr: unmatched(10, "Bedrom door") }
  })
}

test "every damage row that move-out doesn't name is reported in one run" with scenarios {
  with_folder(() => {
    write_rows(
      :move_in,
      "Bedroom door,good,\nCounter,damage,Chip\nBedrom door,damage,Hole\n\ncounter,damage,Burn\n",
    )
    write_rows(:move_out, "F1,Bedroom door,damage,Hole\n")
    write_rows(:invoices, door_repair)

    ran = run_command("unit")
    expect ran == CommandResult {
      exit_code: 2,
      stderr: unmatched(3, "Counter") + unmatched(4, "Bedrom door") + unmatched(6, "counter"),
    }
  })
}

test "move-out may name old damage in any condition, and leave out other items" with scenarios {
  condition = each("good", "wear", "damage", "worse")
  with_folder(() => {
    write_rows(
      :move_in,
      "Bedroom door,good,\nbedroom  DOOR,damage,Hole\nCounter,damage,Chip\nOven,good,\n"
        + "Hall paint,wear,Scuffs\n",
    )
    write_rows(:move_out, "F1,Bedroom door,damage,Hole\nF2,Counter,{condition},\n")
    write_rows(:invoices, door_repair)

    ran = run_command("unit")
    expect ran.exit_code == 0 and ran.stderr == ""
    expect ran.stdout.contains("DEDUCTIONS\n\nNone.\n\nNOT CHARGED\n\n-  Bedroom door\n")
    expect ran.stdout.ends_with(" $1,500.00\n")
  })
}

const unconfirmed = "The date in installed.csv is after move-in. Give the old item's date, or put "
  + "\"yes\" under \"renewed\" if the damaged item was itself put in during the tenancy."

test "the new carpet's date isn't taken for the old one's, even before its invoice" with scenarios {
  with_folder(() => {
    write_example()
    installed = example_text("installed.csv").replace("2021-03-01", "2026-12-20")
    write_file("unit/installed.csv", installed)

    ran = run_command("unit")
    expect ran.exit_code == 1
    expect words(ran.stdout)
      .ends_with("Total deductions $145.00 Deposit held $1,500.00 REFUND DUE TO TENANT $1,355.00")
    expect words(ran.stderr)
      .contains("finding F1; replacement for $1,200.00 (invoices.csv:2) {unconfirmed}")
  })
}

test "a file with no renewed column confirms nothing" with scenarios {
  with_folder(() => {
    write_rows(:move_in, "Carpet,good,\nDoor,good,\n")
    write_rows(:move_out, "F1,Carpet,damage,Stains\nF2,Door,damage,Hole\n")
    write_rows(
      :invoices,
      "2207,1,Ace Floors,2027-01-04,F1,replacement,1200.00,Carpet\n"
        + "88,1,Ortiz Repairs,2027-01-05,F2,repair,145.00,Patch\n",
    )
    write_rows(:installed, "Carpet,carpet,2026-12-20\n")

    ran = run_command("unit")
    expect ran.exit_code == 1 and ran.stdout.ends_with(" $1,355.00\n")
    expect words(ran.stderr).ends_with("(invoices.csv:2) {unconfirmed}")
  })
}

test "an item that was renewed, or put in on the day of move-in, is prorated" with scenarios {
  with_folder(() => {
    write_rows(:move_in, "Carpet,good,\nHall paint,good,\n")
    write_rows(:move_out, "F1,Carpet,damage,Stains\nF2,Hall paint,damage,Crayon\n")
    write_rows(
      :invoices,
      "2207,1,Ace Floors,2027-01-04,F1,replacement,1200.00,Carpet\n"
        + "88,1,Ortiz Repairs,2027-01-05,F2,replacement,310.00,Repaint\n",
    )
    write_rows(
      :installed,
      "Carpet,carpet,2025-01-01,Yes\nHall paint,paint,2024-01-01,\n",
      header: "item,kind,installed,renewed",
    )
    write_rows(:lifespans, "carpet,8 years\npaint,5 years\n")

    ran = run_command("unit")
    expect ran.exit_code == 0 and ran.stderr == ""
    expect ran.stdout.contains("$1,200.00 x 2,193 / 2,922 days = $900.61\n")
    expect ran.stdout.contains("$310.00 x 732 / 1,827 days = $124.20\n")
    expect ran.stdout.ends_with(" $475.19\n")
  })
}

test "yes lifts no other flag, no doesn't confirm, and a repair needs neither" with scenarios {
  with_folder(() => {
    write_rows(:move_in, "Carpet,good,\nHall paint,good,\nDoor,good,\n")
    write_rows(
      :move_out,
      "F1,Carpet,damage,Stains\nF2,Hall paint,damage,Crayon\nF3,Door,damage,Hole\n",
    )
    write_rows(
      :invoices,
      "2207,1,Ace Floors,2026-12-18,F1,replacement,1200.00,Carpet\n"
        + "88,2,Ortiz Repairs,2027-01-05,F2,replacement,310.00,Repaint\n"
        + "88,1,Ortiz Repairs,2027-01-05,F3,repair,145.00,Patch\n",
    )
    write_rows(
      :installed,
      "Carpet,carpet,2026-12-20,yes\nHall paint,paint,2024-01-02,no\nDoor,door,2025-06-01,\n",
      header: "item,kind,installed,renewed",
    )
    write_rows(:lifespans, "carpet,8 years\npaint,5 years\n")

    ran = run_command("unit")
    expect ran.exit_code == 1
    expect words(ran.stdout).contains("SUMMARY 1. Door, repair $145.00 Total deductions $145.00")
    expect words(ran.stderr)
      .contains("(invoices.csv:2) The date in installed.csv isn't before the replacement was")
    expect words(ran.stderr).ends_with("(invoices.csv:3) {unconfirmed}")
  })
}

test "--lifespans replaces the folder's table" with scenarios {
  with_folder(() => {
    write_example()
    write_file("unit/lifespans.csv", "unreadable")
    write_file("shared.csv", "kind,life\ncarpet,5 years\n")
    expect run_command("unit --lifespans shared.csv").stdout.ends_with(" $1,355.00\n")
  })
}

test "bad input prints no statement" with scenarios {
  with_folder(() => {
    write_example()
    expect run_command("other") == refusal("other/tenancy.csv: no such file or folder")
    expect run_command("").exit_code == 2

    huge = "9,1,Ace,2027-01-05,F3,repair,92233720368547758.07,\n"
    write_file("unit/invoices.csv", example_text("invoices.csv") + huge)
    expect run_command("unit") == refusal("the deductions are too large to add up")

    tax = "9,2,Ace,2027-01-05,F3,repair,0.01,\n9,3,Ace,2027-01-05,,tax,1,\n"
    write_file("unit/invoices.csv", example_text("invoices.csv") + huge.replace("F3", "F4") + tax)
    expect run_command("unit")
      == refusal("unit/invoices.csv:10: this invoice's work is too large to add up")

    write_file(
      "unit/installed.csv",
      "item,kind,installed,renewed\nCarpet,carpet,2025-01-01,maybe\n",
    )
    expect run_command("unit")
      == refusal(`unit/installed.csv:2: renewed must be yes or no, but is "maybe"`)

    write_file("unit/move-in.csv", "item,condition,notes\nOven,fine,\n")
    expect run_command("unit")
      == refusal(`unit/move-in.csv:2: condition must be good, wear or damage, but is "fine"`)

    write_file("unit/move-in.csv", [u8(0xe9)])
    expect run_command("unit").stderr.ends_with(" (save it as CSV UTF-8)\n")
  })
}

test "a missing file isn't taken for an empty one" with scenarios {
  missing = each("tenancy", "move-in", "move-out", "invoices", "installed", "lifespans")
  with_folder(() => {
    write_example()
    remove_file("unit/{missing}.csv")
    expect run_command("unit") == refusal("unit/{missing}.csv: no such file or folder")
  })
}

test "a statement that can't be written is reported" with scenarios {
  with_folder(() => {
    write_example()
    process = start_command("unit")
    process.close_output()
    expect process.wait_for_exit(1m) == 3
  })
}
