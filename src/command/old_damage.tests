// Damage that was recorded at move-in isn't charged, and the move-out inspection has to name it.
import server/scenarios { CommandResult, run_command, write_file }
import ./folder {
  door_repair, example_text, heading, with_folder, words, write_example, write_rows,
}

fn unmatched(line: Int, item: Str) -> Text {
  "deposit: unit/move-in.csv:{line}: \"{item}\" has damage, but no row of move-out.csv names it. "
    + "Correct the spelling, or add the item to move-out.csv.\n"
}

test "misspelled damage at move-in stops the statement" with scenarios {
  with_folder(() => {
    write_example()
    write_file("unit/move-in.csv", example_text("move-in.csv") + "Bedrom door,damage,hole\n")
    expect run_command("unit")
      == CommandResult { exit_code: 2, stderr: unmatched(10, "Bedrom door") }
  })
}

test "every damage row that move-out doesn't name is reported in one run" with scenarios {
  with_folder(() => {
    write_rows(
      :move_in,
      "Bedroom door,good,\nCounter,damage,Chip\nBedrom door,damage,Hole\n\ncounter,damage,Burn\n",
    )
    write_rows(:move_out, "F1,Bedroom door,damage,Hole\n")
    write_rows(:invoices, door_repair)

    ran = run_command("unit")
    expect ran == CommandResult {
      exit_code: 2,
      stderr: unmatched(3, "Counter") + unmatched(4, "Bedrom door") + unmatched(6, "counter"),
    }
  })
}

test "move-out may name old damage in any condition, and leave out other items" with scenarios {
  condition = each("good", "wear", "damage", "worse")
  with_folder(() => {
    write_rows(
      :move_in,
      "Bedroom door,good,\nbedroom  DOOR,damage,Hole\nCounter,damage,Chip\nOven,good,\n"
        + "Hall paint,wear,Scuffs\n",
    )
    write_rows(:move_out, "F1,Bedroom door,damage,Hole\nF2,Counter,{condition},\n")
    write_rows(:invoices, door_repair)

    ran = run_command("unit")
    expect ran.exit_code == 0 and ran.stderr == ""
    expect ran.stdout.contains("DEDUCTIONS\n\nNone.\n\nNOT CHARGED\n\n-  Bedroom door\n")
    expect ran.stdout.ends_with(" $1,500.00\n")
  })
}

test "damage that got worse is waived, or flagged if there was none at move-in" with scenarios {
  with_folder(() => {
    write_rows(:move_in, "Counter,damage,Chip\nMirror,good,\nDoor,wear,Scuffed")
    write_rows(:move_out, """
      F1,Counter,worse,Cracked through
      F2,Mirror,worse,Cracked
      F3,Door,damage,Hole
      """)
    write_rows(:invoices, """
      88,1,Ortiz,2027-01-05,F1,repair,220.00,Fill
      88,2,Ortiz,2027-01-05,F2,repair,60.00,Glass
      88,3,Ortiz,2027-01-05,F3,repair,145.00,Patch
      """)

    ran = run_command("unit")
    expect ran.exit_code == 1
    expect words(ran.stderr).contains("(invoices.csv:3) It's marked as worse")
    expect ran.stdout == heading + """
      1. Door, repair                                                        $145.00
         Move-in:   ordinary wear: Scuffed
         Move-out:  damage (finding F3): Hole
         Invoice:   Ortiz invoice 88, line 3, dated 2027-01-05, for $145.00: Patch
         Charge:    The cost of the repair = $145.00

      NOT CHARGED

      -  Counter
         Move-in:   damage: Chip
         Move-out:  old damage, now worse (finding F1): Cracked through
         Work:      repair for $220.00: Fill
         Reason:    Damage that was recorded at move-in isn't charged, even if it
                    got worse.

      SUMMARY

      1. Door, repair                                                        $145.00
      ------------------------------------------------------------------------------
      Total deductions                                                       $145.00
      Deposit held                                                         $1,500.00
      ------------------------------------------------------------------------------
      REFUND DUE TO TENANT                                                 $1,355.00

      """
  })
}
