// Damage that was recorded at move-in isn't charged, and the move-out inspection has to name it.
import server/scenarios { CommandResult, run_command, write_file }
import ./folder { door_repair, example_text, with_folder, write_example, write_rows }

fn unmatched(line: Int, item: Str) -> Text {
  "deposit: unit/move-in.csv:{line}: \"{item}\" has damage, but no row of move-out.csv names it. "
    + "Correct the spelling, or add the item to move-out.csv.\n"
}

test "misspelled damage at move-in stops the statement" with scenarios {
  with_folder(() => {
    write_example()
    write_file("unit/move-in.csv", example_text("move-in.csv") + "Bedrom door,damage,hole\n")
    expect run_command("unit")
      == CommandResult { exit_code: 2, stderr: unmatched(10, "Bedrom door") }
  })
}

test "every damage row that move-out doesn't name is reported in one run" with scenarios {
  with_folder(() => {
    write_rows(
      :move_in,
      "Bedroom door,good,\nCounter,damage,Chip\nBedrom door,damage,Hole\n\ncounter,damage,Burn\n",
    )
    write_rows(:move_out, "F1,Bedroom door,damage,Hole\n")
    write_rows(:invoices, door_repair)

    ran = run_command("unit")
    expect ran == CommandResult {
      exit_code: 2,
      stderr: unmatched(3, "Counter") + unmatched(4, "Bedrom door") + unmatched(6, "counter"),
    }
  })
}

test "move-out may name old damage in any condition, and leave out other items" with scenarios {
  condition = each("good", "wear", "damage", "worse")
  with_folder(() => {
    write_rows(
      :move_in,
      "Bedroom door,good,\nbedroom  DOOR,damage,Hole\nCounter,damage,Chip\nOven,good,\n"
        + "Hall paint,wear,Scuffs\n",
    )
    write_rows(:move_out, "F1,Bedroom door,damage,Hole\nF2,Counter,{condition},\n")
    write_rows(:invoices, door_repair)

    ran = run_command("unit")
    expect ran.exit_code == 0 and ran.stderr == ""
    expect ran.stdout.contains("DEDUCTIONS\n\nNone.\n\nNOT CHARGED\n\n-  Bedroom door\n")
    expect ran.stdout.ends_with(" $1,500.00\n")
  })
}
