// A line that covers several findings is split between them.
import server/scenarios { run_command, write_file }
import ./folder {
  heading, refusal, with_folder, words, write_carpets, write_doors, write_example, write_rows,
  write_tenancy,
}

test "a job that no invoice line cites does nothing" with scenarios {
  with_folder(() => {
    write_example()
    without = run_command("unit")
    write_rows(:jobs, each("", "Glass,F6,1,panes\nGlass,F99,1,panes\n"))
    expect run_command("unit") == without
  })
}

test "a line that cites a job is split, and each share is charged, waived or flagged"
    with scenarios {
  with_folder(() => {
    write_rows(
      :jobs,
      "Carpet,F1,1000,sq ft\nCarpet,F2,400,sq ft\nCarpet,F9,50,sq ft\nCarpet,F3,150,sq ft\n",
    )
    write_rows(:move_in, "Den,good,\nBedroom,good,\nHall,good,\n")
    write_rows(:move_out, "F1,Den,damage,\nF2,Bedroom,damage,\nF3,Hall,wear,\n")
    write_rows(:invoices, "2207,1,Ace,2027-01-04,carpet,replacement,4800.00,Pad\n")
    write_rows(:installed, "Den,carpet,2021-03-01\n")

    ran = run_command("unit")
    expect ran.exit_code == 1 and ran.stdout.ends_with(" $687.89\n")
    expect words(ran.stdout).contains(
      "for $4,800.00: Pad Share: 1,000 of 1,600 sq ft: $4,800.00 x 1,000 / 1,600 = $3,000.00 Life:"
    )
    expect words(ran.stdout).contains("Charge: $3,000.00 x 791 / 2,922 days = $812.11")
    expect words(ran.stdout).contains(
      "Work: replacement for $4,800.00: Pad "
        + "Share: 150 of 1,600 sq ft: $4,800.00 x 150 / 1,600 = $450.00 Reason:"
    )
    expect words(ran.stderr)
      == "FOR THE MANAGER: 2 items are left out of the statement and its total. "
        + "! Bedroom, finding F2; F2's share of job Carpet; replacement for $4,800.00 "
        + "(invoices.csv:2) The replaced item's age is unknown. Give its date in installed.csv. "
        + "! F9's share of job Carpet; replacement for $4,800.00 (invoices.csv:2) "
        + "It doesn't cite any finding that's in move-out.csv."
  })
}

test "one carpet for three rooms, with tax" with scenarios {
  with_folder(() => {
    write_carpets()

    ran = run_command("unit")
    expect ran.exit_code == 0 and ran.stderr == ""
    expect ran.stdout == heading + """
      1. Living room carpet, replacement                                     $215.86
         Move-in:   good
         Move-out:  damage (finding F1): Pet stains
         Invoice:   Ace Floors invoice 2207, line 1, dated 2027-01-04, for
                    $2,060.00: Carpet and pad
         Share:     240 of 620 sq ft: $2,060.00 x 240 / 620 = $797.41
         Life:      The old one was installed on 2021-03-01 and expected to last 8
                    years, until 2029-03-01. At move-out it had 791 of its 2,922
                    days left. You pay that share, rounded down to the cent.
         Charge:    $797.41 x 791 / 2,922 days = $215.86

      2. Bedroom carpet, replacement                                           $0.00
         Move-in:   good
         Move-out:  damage (finding F2): Iron burn
         Invoice:   Ace Floors invoice 2207, line 1, dated 2027-01-04, for
                    $2,060.00: Carpet and pad
         Share:     160 of 620 sq ft: $2,060.00 x 160 / 620 = $531.61
         Life:      The old one was installed on 2016-06-15 and expected to last 8
                    years, until 2024-06-15. It had no life left at move-out, so you
                    pay nothing.
         Charge:    $531.61 x 0 / 2,922 days = $0.00

      3. Ace Floors invoice 2207, tax                                         $17.80
         Invoice:   Ace Floors invoice 2207, line 2, dated 2027-01-04, for $169.95:
                    Sales tax
         Share:     You pay $215.86 of this invoice's $2,060.00 of work (deductions
                    1, 2).
         Charge:    $169.95 x $215.86 / $2,060.00 = $17.80

      NOT CHARGED

      -  Hall carpet
         Move-in:   good
         Move-out:  ordinary wear (finding F3): Flattened
         Work:      replacement for $2,060.00: Carpet and pad
         Share:     220 of 620 sq ft: $2,060.00 x 220 / 620 = $730.96
         Reason:    Ordinary wear is never charged.

      SUMMARY

      1. Living room carpet, replacement                                     $215.86
      2. Bedroom carpet, replacement                                           $0.00
      3. Ace Floors invoice 2207, tax                                         $17.80
      ------------------------------------------------------------------------------
      Total deductions                                                       $233.66
      Deposit held                                                         $1,500.00
      ------------------------------------------------------------------------------
      REFUND DUE TO TENANT                                                 $1,266.34

      """
  })
}

test "parts and labor for three doors, with a fee and tax" with scenarios {
  with_folder(() => {
    write_tenancy(deposit: "250.00")
    write_doors()
    write_rows(:jobs, """
      Doors,F3,1,doors
      Doors,F2,1,doors
      Doors,F1,1,doors
      """)
    write_rows(:invoices, """
      88,1,Ortiz Repairs,2027-01-05,,fee,60.00,Call-out
      88,2,Ortiz Repairs,2027-01-05,doors,repair,100.00,Parts
      88,3,Ortiz Repairs,2027-01-05,DOORS,repair,200.00,Labor
      88,4,Ortiz Repairs,2027-01-05,,Tax,29.70,
      """)

    ran = run_command("unit")
    expect ran.exit_code == 0 and ran.stderr == ""
    expect ran.stdout == heading + """
      1. Closet door, repair                                                  $33.33
         Move-in:   good
         Move-out:  damage (finding F3): Gouge
         Invoice:   Ortiz Repairs invoice 88, line 2, dated 2027-01-05, for $100.00:
                    Parts
         Share:     1 of 3 doors: $100.00 x 1 / 3 = $33.33
         Charge:    The cost of the repair = $33.33

      2. Bedroom door, repair                                                 $33.33
         Move-in:   good
         Move-out:  damage (finding F1): Hole
         Invoice:   Ortiz Repairs invoice 88, line 2, dated 2027-01-05, for $100.00:
                    Parts
         Share:     1 of 3 doors: $100.00 x 1 / 3 = $33.33
         Charge:    The cost of the repair = $33.33

      3. Closet door, repair                                                  $66.66
         Move-in:   good
         Move-out:  damage (finding F3): Gouge
         Invoice:   Ortiz Repairs invoice 88, line 3, dated 2027-01-05, for $200.00:
                    Labor
         Share:     1 of 3 doors: $200.00 x 1 / 3 = $66.66
         Charge:    The cost of the repair = $66.66

      4. Bedroom door, repair                                                 $66.66
         Move-in:   good
         Move-out:  damage (finding F1): Hole
         Invoice:   Ortiz Repairs invoice 88, line 3, dated 2027-01-05, for $200.00:
                    Labor
         Share:     1 of 3 doors: $200.00 x 1 / 3 = $66.66
         Charge:    The cost of the repair = $66.66

      5. Ortiz Repairs invoice 88, fee                                        $39.99
         Invoice:   Ortiz Repairs invoice 88, line 1, dated 2027-01-05, for $60.00:
                    Call-out
         Share:     You pay $199.98 of this invoice's $300.00 of work (deductions 1,
                    2, 3, 4).
         Charge:    $60.00 x $199.98 / $300.00 = $39.99

      6. Ortiz Repairs invoice 88, tax                                        $19.79
         Invoice:   Ortiz Repairs invoice 88, line 4, dated 2027-01-05, for $29.70
         Share:     You pay $199.98 of this invoice's $300.00 of work (deductions 1,
                    2, 3, 4).
         Charge:    $29.70 x $199.98 / $300.00 = $19.79

      NOT CHARGED

      -  Bathroom door
         Move-in:   damage: Split panel
         Move-out:  damage (finding F2): Split panel
         Work:      repair for $100.00: Parts
         Share:     1 of 3 doors: $100.00 x 1 / 3 = $33.33
         Reason:    Damage that was recorded at move-in is never charged.

      -  Bathroom door
         Move-in:   damage: Split panel
         Move-out:  damage (finding F2): Split panel
         Work:      repair for $200.00: Labor
         Share:     1 of 3 doors: $200.00 x 1 / 3 = $66.66
         Reason:    Damage that was recorded at move-in is never charged.

      SUMMARY

      1. Closet door, repair                                                  $33.33
      2. Bedroom door, repair                                                 $33.33
      3. Closet door, repair                                                  $66.66
      4. Bedroom door, repair                                                 $66.66
      5. Ortiz Repairs invoice 88, fee                                        $39.99
      6. Ortiz Repairs invoice 88, tax                                        $19.79
      ------------------------------------------------------------------------------
      Total deductions                                                       $259.76
      Deposit held                                                           $250.00
      ------------------------------------------------------------------------------
      BALANCE OWED BY TENANT                                                   $9.76

      """
  })
}

test "flagged shares don't raise the tenant's share, or their tax" with scenarios {
  with_folder(() => {
    write_carpets()
    write_rows(:installed, "Living room carpet,carpet,2021-03-01")
    write_rows(:jobs, """
      Carpet,F1,1000,sq ft
      Carpet,F2,400,sq ft
      Carpet,F9,200,sq ft
      """)
    write_rows(:invoices, """
      2207,1,Ace Floors,2027-01-04,Carpet,replacement,4800.00,Carpet and pad
      2207,2,Ace Floors,2027-01-04,,tax,396.00,Sales tax
      """)

    ran = run_command("unit")
    expect ran.exit_code == 1 and ran.stderr.contains("F2")
    expect ran.stdout == heading + """
      1. Living room carpet, replacement                                     $812.11
         Move-in:   good
         Move-out:  damage (finding F1): Pet stains
         Invoice:   Ace Floors invoice 2207, line 1, dated 2027-01-04, for
                    $4,800.00: Carpet and pad
         Share:     1,000 of 1,600 sq ft: $4,800.00 x 1,000 / 1,600 = $3,000.00
         Life:      The old one was installed on 2021-03-01 and expected to last 8
                    years, until 2029-03-01. At move-out it had 791 of its 2,922
                    days left. You pay that share, rounded down to the cent.
         Charge:    $3,000.00 x 791 / 2,922 days = $812.11

      2. Ace Floors invoice 2207, tax                                         $66.99
         Invoice:   Ace Floors invoice 2207, line 2, dated 2027-01-04, for $396.00:
                    Sales tax
         Share:     You pay $812.11 of this invoice's $4,800.00 of work (deduction
                    1).
         Charge:    $396.00 x $812.11 / $4,800.00 = $66.99

      NOT CHARGED

      -  Hall carpet
         Move-in:   good
         Move-out:  ordinary wear (finding F3): Flattened
         Reason:    Ordinary wear is never charged.

      SUMMARY

      1. Living room carpet, replacement                                     $812.11
      2. Ace Floors invoice 2207, tax                                         $66.99
      ------------------------------------------------------------------------------
      Total deductions                                                       $879.10
      Deposit held                                                         $1,500.00
      ------------------------------------------------------------------------------
      REFUND DUE TO TENANT                                                   $620.90

      """
  })
}

test "a job with two units is a mistake" with scenarios {
  with_folder(() => {
    write_carpets()
    write_rows(:jobs, """
      Carpet,F1,240,sq ft
      Carpet,F2,160,sq ft
      Carpet,F3,24,sq yd
      """)

    ran = run_command("unit")
    expect ran.exit_code == 2 and ran.stderr.contains("jobs.csv")
    expect ran.stdout == ""
  })
}

test "a mistake in jobs.csv prints no statement" with scenarios {
  with_folder(() => {
    write_example()
    write_rows(:jobs, "Carpet,F1,240,sq ft\nCarpet,F2,160,sq ft\nCarpet,F3,24,sq yd\n")
    expect run_command("unit")
      == refusal(`unit/jobs.csv:4: job "Carpet" has two units, "sq ft" and "sq yd"`)

    write_file("unit/jobs.csv", [u8(0xe9)])
    expect run_command("unit").stderr.ends_with(" (save it as CSV UTF-8)\n")
  })
}
