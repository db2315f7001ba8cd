// Tests the command's example, options, files and failures. Each rule's tests are in command/.
import server/scenarios { CommandResult, remove_file, run_command, start_command, write_file }
import ./command/folder {
  example_text, heading, refusal, with_folder, write_example, write_rows, write_tenancy,
}

test "the example prints its statement and its flags" with scenarios {
  with_folder(() => {
    write_example()
    expect run_command("unit") == CommandResult {
      exit_code: 1,
      stdout: example_text("statement.txt"),
      stderr: example_text("flags.txt"),
    }
  })
}

test "a spreadsheet's export is read, and deductions may equal the deposit" with scenarios {
  with_folder(() => {
    write_tenancy(deposit: "1200.5")
    write_rows(:move_in, "Floor,good,")
    write_file(
      "unit/move-out.csv",
      "\u{feff}Photo,Notes,Condition,Item,Finding\r\n"
        + ",,,,\r\n1.jpg,\"Deep gouges,\nby the  stove\",Damage, Floor ,F1\r\n\r\n",
    )
    write_file(
      "unit/invoices.csv",
      "\u{feff}Vendor,Invoice,Date,Line,Amount,Work,Finding,Description,Paid\r\n"
        + "Ortiz,88,2027-01-05,1,\"$1,200.50\",Repair,f1,Sand,yes\r\n",
    )

    ran = run_command("unit")
    expect ran.exit_code == 0 and ran.stderr == ""
    expect ran.stdout == heading + """
      1. Floor, repair                                                     $1,200.50
         Move-in:   good
         Move-out:  damage (finding F1): Deep gouges, by the stove
         Invoice:   Ortiz invoice 88, line 1, dated 2027-01-05, for $1,200.50: Sand
         Charge:    The cost of the repair = $1,200.50

      SUMMARY

      1. Floor, repair                                                     $1,200.50
      ------------------------------------------------------------------------------
      Total deductions                                                     $1,200.50
      Deposit held                                                         $1,200.50
      ------------------------------------------------------------------------------
      REFUND DUE TO TENANT                                                     $0.00

      """
  })
}

test "--lifespans replaces the folder's table" with scenarios {
  with_folder(() => {
    write_example()
    write_file("unit/lifespans.csv", "unreadable")
    write_file("shared.csv", "kind,life\ncarpet,5 years\n")
    expect run_command("unit --lifespans shared.csv").stdout.ends_with(" $1,355.00\n")
  })
}

test "a replacement is prorated by the life that --lifespans gives" with scenarios {
  with_folder(() => {
    write_rows(:move_in, "Carpet,good,")
    write_rows(:move_out, "F1,Carpet,damage,Stains")
    write_rows(:invoices, "2207,1,Ace Floors,2027-01-04,F1,replacement,1200.00,Carpet")
    write_rows(:installed, "Carpet,carpet,2021-03-01")
    write_file("shared.csv", "kind,life\ncarpet,10 years\n")

    ran = run_command("unit --lifespans shared.csv")
    expect ran.exit_code == 0 and ran.stderr == ""
    expect ran.stdout == heading + """
      1. Carpet, replacement                                                 $499.78
         Move-in:   good
         Move-out:  damage (finding F1): Stains
         Invoice:   Ace Floors invoice 2207, line 1, dated 2027-01-04, for
                    $1,200.00: Carpet
         Life:      The old one was installed on 2021-03-01 and expected to last 10
                    years, until 2031-03-01. At move-out it had 1,521 of its 3,652
                    days left. You pay that share, rounded down to the cent.
         Charge:    $1,200.00 x 1,521 / 3,652 days = $499.78

      SUMMARY

      1. Carpet, replacement                                                 $499.78
      ------------------------------------------------------------------------------
      Total deductions                                                       $499.78
      Deposit held                                                         $1,500.00
      ------------------------------------------------------------------------------
      REFUND DUE TO TENANT                                                 $1,000.22

      """
  })
}

test "bad input prints no statement" with scenarios {
  with_folder(() => {
    write_example()
    expect run_command("other") == refusal("other/tenancy.csv: no such file or folder")
    expect run_command("").exit_code == 2

    huge = "9,1,Ace,2027-01-05,F3,repair,92233720368547758.07,\n"
    write_file("unit/invoices.csv", example_text("invoices.csv") + huge)
    expect run_command("unit") == refusal("the deductions are too large to add up")

    tax = "9,2,Ace,2027-01-05,F3,repair,0.01,\n9,3,Ace,2027-01-05,,tax,1,\n"
    write_file("unit/invoices.csv", example_text("invoices.csv") + huge.replace("F3", "F4") + tax)
    expect run_command("unit")
      == refusal("unit/invoices.csv:10: this invoice's work is too large to add up")

    write_file(
      "unit/installed.csv",
      "item,kind,installed,renewed\nCarpet,carpet,2025-01-01,maybe\n",
    )
    expect run_command("unit")
      == refusal(`unit/installed.csv:2: renewed must be yes or no, but is "maybe"`)

    write_file("unit/move-in.csv", "item,condition,notes\nOven,fine,\n")
    expect run_command("unit")
      == refusal(`unit/move-in.csv:2: condition must be good, wear or damage, but is "fine"`)

    write_file("unit/move-in.csv", [u8(0xe9)])
    expect run_command("unit").stderr.ends_with(" (save it as CSV UTF-8)\n")
  })
}

test "a negative amount is a mistake" with scenarios {
  with_folder(() => {
    write_rows(:move_in, "Door,good,")
    write_rows(:move_out, "F1,Door,damage,Hole")
    write_rows(:invoices, """
      88,1,Ortiz,2027-01-05,F1,repair,145.00,Patch
      88,2,Ortiz,2027-01-05,F1,repair,-20.00,Discount
      """)
    expect run_command("unit") == refusal(
      "unit/invoices.csv:3: amount must be an amount such as 1200.50, and not negative, "
        + `but is "-20.00"`
    )
  })
}

test "a missing file isn't taken for an empty one" with scenarios {
  missing = each("tenancy", "move-in", "move-out", "invoices", "installed", "lifespans")
  with_folder(() => {
    write_example()
    remove_file("unit/{missing}.csv")
    expect run_command("unit") == refusal("unit/{missing}.csv: no such file or folder")
  })
}

test "a statement that can't be written is reported" with scenarios {
  with_folder(() => {
    write_example()
    process = start_command("unit")
    process.close_output()
    expect process.wait_for_exit(1m) == 3
  })
}
