// A replacement is prorated by the old item's age, and never by the new one's.
import server/scenarios { run_command, write_file }
import ./folder {
  example_text, heading, with_folder, words, write_example, write_rows, write_tenancy,
}

test "the new carpet's date isn't taken for the old one's, even before move-out" with scenarios {
  with_folder(() => {
    write_example()

    // The carpet was bought, laid two days later, and the labor was billed two days after that.
    labor = "31,1,Lay It,2026-12-22,F1,replacement,400.00,Labor\n"
    invoices = example_text("invoices.csv").replace("2027-01-04,F1", "2026-12-18,F1")
    write_file("unit/invoices.csv", invoices + labor)
    installed = example_text("installed.csv").replace("2021-03-01", "2026-12-20")
    write_file("unit/installed.csv", installed)

    ran = run_command("unit")
    expect ran.stdout.ends_with(" $1,355.00\n")  // Only the door is charged.
    expect ran.stderr.count("Living room carpet, finding F1") == 2
    expect ran.stderr.count("isn't before the replacement was billed") == 2
  })
}

const unconfirmed = "The date in installed.csv is after move-in. Give the old item's date, or put "
  + "\"yes\" under \"renewed\" if the damaged item was itself put in during the tenancy."

test "the new carpet's date isn't taken for the old one's, even before its invoice" with scenarios {
  with_folder(() => {
    write_example()
    installed = example_text("installed.csv").replace("2021-03-01", "2026-12-20")
    write_file("unit/installed.csv", installed)

    ran = run_command("unit")
    expect ran.exit_code == 1
    expect words(ran.stdout)
      .ends_with("Total deductions $145.00 Deposit held $1,500.00 REFUND DUE TO TENANT $1,355.00")
    expect words(ran.stderr)
      .contains("finding F1; replacement for $1,200.00 (invoices.csv:2) {unconfirmed}")
  })
}

test "a file with no renewed column confirms nothing" with scenarios {
  with_folder(() => {
    write_rows(:move_in, "Carpet,good,\nDoor,good,\n")
    write_rows(:move_out, "F1,Carpet,damage,Stains\nF2,Door,damage,Hole\n")
    write_rows(
      :invoices,
      "2207,1,Ace Floors,2027-01-04,F1,replacement,1200.00,Carpet\n"
        + "88,1,Ortiz Repairs,2027-01-05,F2,repair,145.00,Patch\n",
    )
    write_rows(:installed, "Carpet,carpet,2026-12-20\n")

    ran = run_command("unit")
    expect ran.exit_code == 1 and ran.stdout.ends_with(" $1,355.00\n")
    expect words(ran.stderr).ends_with("(invoices.csv:2) {unconfirmed}")
  })
}

test "an item that was renewed, or put in on the day of move-in, is prorated" with scenarios {
  with_folder(() => {
    write_rows(:move_in, "Carpet,good,\nHall paint,good,\n")
    write_rows(:move_out, "F1,Carpet,damage,Stains\nF2,Hall paint,damage,Crayon\n")
    write_rows(
      :invoices,
      "2207,1,Ace Floors,2027-01-04,F1,replacement,1200.00,Carpet\n"
        + "88,1,Ortiz Repairs,2027-01-05,F2,replacement,310.00,Repaint\n",
    )
    write_rows(
      :installed,
      "Carpet,carpet,2025-01-01,Yes\nHall paint,paint,2024-01-01,\n",
      header: "item,kind,installed,renewed",
    )
    write_rows(:lifespans, "carpet,8 years\npaint,5 years\n")

    ran = run_command("unit")
    expect ran.exit_code == 0 and ran.stderr == ""
    expect ran.stdout.contains("$1,200.00 x 2,193 / 2,922 days = $900.61\n")
    expect ran.stdout.contains("$310.00 x 732 / 1,827 days = $124.20\n")
    expect ran.stdout.ends_with(" $475.19\n")
  })
}

test "yes lifts no other flag, no doesn't confirm, and a repair needs neither" with scenarios {
  with_folder(() => {
    write_rows(:move_in, "Carpet,good,\nHall paint,good,\nDoor,good,\n")
    write_rows(
      :move_out,
      "F1,Carpet,damage,Stains\nF2,Hall paint,damage,Crayon\nF3,Door,damage,Hole\n",
    )
    write_rows(
      :invoices,
      "2207,1,Ace Floors,2026-12-18,F1,replacement,1200.00,Carpet\n"
        + "88,2,Ortiz Repairs,2027-01-05,F2,replacement,310.00,Repaint\n"
        + "88,1,Ortiz Repairs,2027-01-05,F3,repair,145.00,Patch\n",
    )
    write_rows(
      :installed,
      "Carpet,carpet,2026-12-20,yes\nHall paint,paint,2024-01-02,no\nDoor,door,2025-06-01,\n",
      header: "item,kind,installed,renewed",
    )
    write_rows(:lifespans, "carpet,8 years\npaint,5 years\n")

    ran = run_command("unit")
    expect ran.exit_code == 1
    expect words(ran.stdout).contains("SUMMARY 1. Door, repair $145.00 Total deductions $145.00")
    expect words(ran.stderr)
      .contains("(invoices.csv:2) The date in installed.csv isn't before the replacement was")
    expect words(ran.stderr).ends_with("(invoices.csv:3) {unconfirmed}")
  })
}

test "a life may end in a short month, or on the day of move-out" with scenarios {
  with_folder(() => {
    write_tenancy(moved_in: "2024-03-01", moved_out: "2026-02-27")
    write_rows(:move_in, "Hall paint,good,\nBlinds,good,\nCarpet,good,")
    write_rows(:move_out, """
      F1,Hall paint,damage,Crayon
      F2,Blinds,damage,Bent
      F3,Carpet,damage,Burn
      """)
    write_rows(:invoices, """
      40,1,Lee,2026-03-02,F1,replacement,730.00,Repaint
      40,2,Lee,2026-03-02,F2,replacement,95.00,Blinds
      40,3,Lee,2026-03-02,F3,replacement,1200.00,Carpet
      """)
    write_rows(:installed, """
      Hall paint,paint,2024-02-29
      Blinds,blinds,2023-08-31
      Carpet,carpet,2018-02-27
      """)
    write_rows(:lifespans, "paint,2 years\nblinds,30 months\ncarpet,8 years")

    ran = run_command("unit")
    expect ran.exit_code == 0 and ran.stderr == ""
    expect ran.stdout
      == heading.replace("2024-01-01 to 2026-12-31", "2024-03-01 to 2026-02-27") + """
        1. Hall paint, replacement                                               $1.00
           Move-in:   good
           Move-out:  damage (finding F1): Crayon
           Invoice:   Lee invoice 40, line 1, dated 2026-03-02, for $730.00: Repaint
           Life:      The old one was installed on 2024-02-29 and expected to last 2
                      years, until 2026-02-28. At move-out it had 1 of its 730 days
                      left. You pay that share, rounded down to the cent.
           Charge:    $730.00 x 1 / 730 days = $1.00

        2. Blinds, replacement                                                   $0.10
           Move-in:   good
           Move-out:  damage (finding F2): Bent
           Invoice:   Lee invoice 40, line 2, dated 2026-03-02, for $95.00: Blinds
           Life:      The old one was installed on 2023-08-31 and expected to last 30
                      months, until 2026-02-28. At move-out it had 1 of its 912 days
                      left. You pay that share, rounded down to the cent.
           Charge:    $95.00 x 1 / 912 days = $0.10

        3. Carpet, replacement                                                   $0.00
           Move-in:   good
           Move-out:  damage (finding F3): Burn
           Invoice:   Lee invoice 40, line 3, dated 2026-03-02, for $1,200.00: Carpet
           Life:      The old one was installed on 2018-02-27 and expected to last 8
                      years, until 2026-02-27. It had no life left at move-out, so you
                      pay nothing.
           Charge:    $1,200.00 x 0 / 2,922 days = $0.00

        SUMMARY

        1. Hall paint, replacement                                               $1.00
        2. Blinds, replacement                                                   $0.10
        3. Carpet, replacement                                                   $0.00
        ------------------------------------------------------------------------------
        Total deductions                                                         $1.10
        Deposit held                                                         $1,500.00
        ------------------------------------------------------------------------------
        REFUND DUE TO TENANT                                                 $1,498.90

        """
  })
}
