// Whole statements for flats whose invoices have jobs, tax and fees, as the owner worked them out.
import server/scenarios { run_command }
import ./command/folder { heading, with_folder, write_doors, write_rows, write_tenancy }

fn write_carpets() {
  write_rows(:move_in, """
    Living room carpet,good,
    Bedroom carpet,good,
    Hall carpet,good,
    """)
  write_rows(:move_out, """
    F1,Living room carpet,damage,Pet stains
    F2,Bedroom carpet,damage,Iron burn
    F3,Hall carpet,wear,Flattened
    """)
  write_rows(:installed, """
    Living room carpet,carpet,2021-03-01
    Bedroom carpet,carpet,2016-06-15
    """)
  write_rows(:jobs, """
    Carpet,F1,240,sq ft
    Carpet,F2,160,sq ft
    Carpet,F3,220,sq ft
    """)
  write_rows(:invoices, """
    2207,1,Ace Floors,2027-01-04,Carpet,replacement,2060.00,Carpet and pad
    2207,2,Ace Floors,2027-01-04,,tax,169.95,Sales tax
    """)
}

test "one carpet for three rooms, with tax" with scenarios {
  with_folder(() => {
    write_carpets()

    ran = run_command("unit")
    expect ran.exit_code == 0 and ran.stderr == ""
    expect ran.stdout == heading + """
      1. Living room carpet, replacement                                     $215.86
         Move-in:   good
         Move-out:  damage (finding F1): Pet stains
         Invoice:   Ace Floors invoice 2207, line 1, dated 2027-01-04, for
                    $2,060.00: Carpet and pad
         Share:     240 of 620 sq ft: $2,060.00 x 240 / 620 = $797.41
         Life:      The old one was installed on 2021-03-01 and expected to last 8
                    years, until 2029-03-01. At move-out it had 791 of its 2,922
                    days left. You pay that share, rounded down to the cent.
         Charge:    $797.41 x 791 / 2,922 days = $215.86

      2. Bedroom carpet, replacement                                           $0.00
         Move-in:   good
         Move-out:  damage (finding F2): Iron burn
         Invoice:   Ace Floors invoice 2207, line 1, dated 2027-01-04, for
                    $2,060.00: Carpet and pad
         Share:     160 of 620 sq ft: $2,060.00 x 160 / 620 = $531.61
         Life:      The old one was installed on 2016-06-15 and expected to last 8
                    years, until 2024-06-15. It had no life left at move-out, so you
                    pay nothing.
         Charge:    $531.61 x 0 / 2,922 days = $0.00

      3. Ace Floors invoice 2207, tax                                         $17.80
         Invoice:   Ace Floors invoice 2207, line 2, dated 2027-01-04, for $169.95:
                    Sales tax
         Share:     You pay $215.86 of this invoice's $2,060.00 of work (deductions
                    1, 2).
         Charge:    $169.95 x $215.86 / $2,060.00 = $17.80

      NOT CHARGED

      -  Hall carpet
         Move-in:   good
         Move-out:  ordinary wear (finding F3): Flattened
         Work:      replacement for $2,060.00: Carpet and pad
         Share:     220 of 620 sq ft: $2,060.00 x 220 / 620 = $730.96
         Reason:    Ordinary wear is never charged.

      SUMMARY

      1. Living room carpet, replacement                                     $215.86
      2. Bedroom carpet, replacement                                           $0.00
      3. Ace Floors invoice 2207, tax                                         $17.80
      ------------------------------------------------------------------------------
      Total deductions                                                       $233.66
      Deposit held                                                         $1,500.00
      ------------------------------------------------------------------------------
      REFUND DUE TO TENANT                                                 $1,266.34

      """
  })
}

test "parts and labor for three doors, with a fee and tax" with scenarios {
  with_folder(() => {
    write_tenancy(deposit: "250.00")
    write_doors()
    write_rows(:jobs, """
      Doors,F3,1,doors
      Doors,F2,1,doors
      Doors,F1,1,doors
      """)
    write_rows(:invoices, """
      88,1,Ortiz Repairs,2027-01-05,,fee,60.00,Call-out
      88,2,Ortiz Repairs,2027-01-05,doors,repair,100.00,Parts
      88,3,Ortiz Repairs,2027-01-05,DOORS,repair,200.00,Labor
      88,4,Ortiz Repairs,2027-01-05,,Tax,29.70,
      """)

    ran = run_command("unit")
    expect ran.exit_code == 0 and ran.stderr == ""
    expect ran.stdout == heading + """
      1. Closet door, repair                                                  $33.33
         Move-in:   good
         Move-out:  damage (finding F3): Gouge
         Invoice:   Ortiz Repairs invoice 88, line 2, dated 2027-01-05, for $100.00:
                    Parts
         Share:     1 of 3 doors: $100.00 x 1 / 3 = $33.33
         Charge:    The cost of the repair = $33.33

      2. Bedroom door, repair                                                 $33.33
         Move-in:   good
         Move-out:  damage (finding F1): Hole
         Invoice:   Ortiz Repairs invoice 88, line 2, dated 2027-01-05, for $100.00:
                    Parts
         Share:     1 of 3 doors: $100.00 x 1 / 3 = $33.33
         Charge:    The cost of the repair = $33.33

      3. Closet door, repair                                                  $66.66
         Move-in:   good
         Move-out:  damage (finding F3): Gouge
         Invoice:   Ortiz Repairs invoice 88, line 3, dated 2027-01-05, for $200.00:
                    Labor
         Share:     1 of 3 doors: $200.00 x 1 / 3 = $66.66
         Charge:    The cost of the repair = $66.66

      4. Bedroom door, repair                                                 $66.66
         Move-in:   good
         Move-out:  damage (finding F1): Hole
         Invoice:   Ortiz Repairs invoice 88, line 3, dated 2027-01-05, for $200.00:
                    Labor
         Share:     1 of 3 doors: $200.00 x 1 / 3 = $66.66
         Charge:    The cost of the repair = $66.66

      5. Ortiz Repairs invoice 88, fee                                        $39.99
         Invoice:   Ortiz Repairs invoice 88, line 1, dated 2027-01-05, for $60.00:
                    Call-out
         Share:     You pay $199.98 of this invoice's $300.00 of work (deductions 1,
                    2, 3, 4).
         Charge:    $60.00 x $199.98 / $300.00 = $39.99

      6. Ortiz Repairs invoice 88, tax                                        $19.79
         Invoice:   Ortiz Repairs invoice 88, line 4, dated 2027-01-05, for $29.70
         Share:     You pay $199.98 of this invoice's $300.00 of work (deductions 1,
                    2, 3, 4).
         Charge:    $29.70 x $199.98 / $300.00 = $19.79

      NOT CHARGED

      -  Bathroom door
         Move-in:   damage: Split panel
         Move-out:  damage (finding F2): Split panel
         Work:      repair for $100.00: Parts
         Share:     1 of 3 doors: $100.00 x 1 / 3 = $33.33
         Reason:    Damage that was recorded at move-in is never charged.

      -  Bathroom door
         Move-in:   damage: Split panel
         Move-out:  damage (finding F2): Split panel
         Work:      repair for $200.00: Labor
         Share:     1 of 3 doors: $200.00 x 1 / 3 = $66.66
         Reason:    Damage that was recorded at move-in is never charged.

      SUMMARY

      1. Closet door, repair                                                  $33.33
      2. Bedroom door, repair                                                 $33.33
      3. Closet door, repair                                                  $66.66
      4. Bedroom door, repair                                                 $66.66
      5. Ortiz Repairs invoice 88, fee                                        $39.99
      6. Ortiz Repairs invoice 88, tax                                        $19.79
      ------------------------------------------------------------------------------
      Total deductions                                                       $259.76
      Deposit held                                                           $250.00
      ------------------------------------------------------------------------------
      BALANCE OWED BY TENANT                                                   $9.76

      """
  })
}

test "flagged shares don't raise the tenant's share, or their tax" with scenarios {
  with_folder(() => {
    write_carpets()
    write_rows(:installed, "Living room carpet,carpet,2021-03-01")
    write_rows(:jobs, """
      Carpet,F1,1000,sq ft
      Carpet,F2,400,sq ft
      Carpet,F9,200,sq ft
      """)
    write_rows(:invoices, """
      2207,1,Ace Floors,2027-01-04,Carpet,replacement,4800.00,Carpet and pad
      2207,2,Ace Floors,2027-01-04,,tax,396.00,Sales tax
      """)

    ran = run_command("unit")
    expect ran.exit_code == 1 and ran.stderr.contains("F2")
    expect ran.stdout == heading + """
      1. Living room carpet, replacement                                     $812.11
         Move-in:   good
         Move-out:  damage (finding F1): Pet stains
         Invoice:   Ace Floors invoice 2207, line 1, dated 2027-01-04, for
                    $4,800.00: Carpet and pad
         Share:     1,000 of 1,600 sq ft: $4,800.00 x 1,000 / 1,600 = $3,000.00
         Life:      The old one was installed on 2021-03-01 and expected to last 8
                    years, until 2029-03-01. At move-out it had 791 of its 2,922
                    days left. You pay that share, rounded down to the cent.
         Charge:    $3,000.00 x 791 / 2,922 days = $812.11

      2. Ace Floors invoice 2207, tax                                         $66.99
         Invoice:   Ace Floors invoice 2207, line 2, dated 2027-01-04, for $396.00:
                    Sales tax
         Share:     You pay $812.11 of this invoice's $4,800.00 of work (deduction
                    1).
         Charge:    $396.00 x $812.11 / $4,800.00 = $66.99

      NOT CHARGED

      -  Hall carpet
         Move-in:   good
         Move-out:  ordinary wear (finding F3): Flattened
         Reason:    Ordinary wear is never charged.

      SUMMARY

      1. Living room carpet, replacement                                     $812.11
      2. Ace Floors invoice 2207, tax                                         $66.99
      ------------------------------------------------------------------------------
      Total deductions                                                       $879.10
      Deposit held                                                         $1,500.00
      ------------------------------------------------------------------------------
      REFUND DUE TO TENANT                                                   $620.90

      """
  })
}

test "two vendors' invoices have one number, and a finding is in two jobs" with scenarios {
  with_folder(() => {
    write_rows(:move_in, """
      Kitchen paint,damage,Grease stain
      Hall paint,good,
      """)
    write_rows(:move_out, """
      F1,Kitchen paint,separate,Hole by the door
      F2,Hall paint,good,
      """)
    write_rows(:jobs, """
      Paint,F1,2,walls
      Paint,F2,4,walls
      Patching,F1,1,holes
      """)
    write_rows(:invoices, """
      40,1,Lee Painting,2027-01-04,Paint,replacement,900.00,Repaint
      40,2,Lee Painting,2027-01-04,,tax,72.00,Sales tax
      40,1,Ortiz Repairs,2027-01-05,F1,repair,80.00,Fill the hole
      40,2,Ortiz Repairs,2027-01-05,,fee,10.00,Call-out
      """)

    ran = run_command("unit")
    expect ran.exit_code == 0 and ran.stderr == ""
    expect ran.stdout == heading + """
      1. Kitchen paint, repair                                                $80.00
         Move-in:   damage: Grease stain
         Move-out:  new, separate damage (finding F1): Hole by the door
         Invoice:   Ortiz Repairs invoice 40, line 1, dated 2027-01-05, for $80.00:
                    Fill the hole
         Charge:    The cost of the repair = $80.00

      2. Ortiz Repairs invoice 40, fee                                        $10.00
         Invoice:   Ortiz Repairs invoice 40, line 2, dated 2027-01-05, for $10.00:
                    Call-out
         Share:     You pay $80.00 of this invoice's $80.00 of work (deduction 1).
         Charge:    $10.00 x $80.00 / $80.00 = $10.00

      NOT CHARGED

      -  Kitchen paint
         Move-in:   damage: Grease stain
         Move-out:  new, separate damage (finding F1): Hole by the door
         Work:      replacement for $900.00: Repaint
         Share:     2 of 6 walls: $900.00 x 2 / 6 = $300.00
         Reason:    The replacement also mends damage that was recorded at move-in.

      -  Hall paint
         Move-in:   good
         Move-out:  good (finding F2)
         Work:      replacement for $900.00: Repaint
         Share:     4 of 6 walls: $900.00 x 4 / 6 = $600.00
         Reason:    The move-out inspection found no damage.

      SUMMARY

      1. Kitchen paint, repair                                                $80.00
      2. Ortiz Repairs invoice 40, fee                                        $10.00
      ------------------------------------------------------------------------------
      Total deductions                                                        $90.00
      Deposit held                                                         $1,500.00
      ------------------------------------------------------------------------------
      REFUND DUE TO TENANT                                                 $1,410.00

      """
  })
}

test "tax is flagged if its work has no amount, and a fee if it has no work" with scenarios {
  with_folder(() => {
    write_doors()
    write_rows(:move_out, """
      F1,Bedroom door,damage,Hole
      F2,Bathroom door,damage,Split panel
      """)
    write_rows(:invoices, """
      88,1,Ortiz Repairs,2027-01-05,F1,repair,145.00,Patch
      88,2,Ortiz Repairs,2027-01-05,F2,repair,,Glue
      88,3,Ortiz Repairs,2027-01-05,,tax,20.00,Sales tax
      89,1,Ortiz Repairs,2027-01-05,,fee,60.00,Call-out
      """)

    ran = run_command("unit")
    expect ran.exit_code == 1 and ran.stderr.contains("invoices.csv:4")
    expect ran.stdout == heading + """
      1. Bedroom door, repair                                                $145.00
         Move-in:   good
         Move-out:  damage (finding F1): Hole
         Invoice:   Ortiz Repairs invoice 88, line 1, dated 2027-01-05, for $145.00:
                    Patch
         Charge:    The cost of the repair = $145.00

      NOT CHARGED

      -  Bathroom door
         Move-in:   damage: Split panel
         Move-out:  damage (finding F2): Split panel
         Reason:    Damage that was recorded at move-in is never charged.

      SUMMARY

      1. Bedroom door, repair                                                $145.00
      ------------------------------------------------------------------------------
      Total deductions                                                       $145.00
      Deposit held                                                         $1,500.00
      ------------------------------------------------------------------------------
      REFUND DUE TO TENANT                                                 $1,355.00

      """
  })
}

test "a job with two units is a mistake" with scenarios {
  with_folder(() => {
    write_carpets()
    write_rows(:jobs, """
      Carpet,F1,240,sq ft
      Carpet,F2,160,sq ft
      Carpet,F3,24,sq yd
      """)

    ran = run_command("unit")
    expect ran.exit_code == 2 and ran.stderr.contains("jobs.csv")
    expect ran.stdout == ""
  })
}

test "tax that cites a finding is a mistake" with scenarios {
  with_folder(() => {
    write_carpets()
    write_rows(:invoices, """
      2207,1,Ace Floors,2027-01-04,Carpet,replacement,2060.00,Carpet and pad
      2207,2,Ace Floors,2027-01-04,F1,tax,169.95,Sales tax
      """)

    ran = run_command("unit")
    expect ran.exit_code == 2 and ran.stderr.contains("invoices.csv:3")
    expect ran.stdout == ""
  })
}
