// Blank lines are counted, and the numbers that the manager wrote are kept.
import server/scenarios { run_command }
import ./folder { heading, with_folder, write_rows, write_tenancy }

test "two repairs and their tax are lines 1, 2 and 3" with scenarios {
  with_folder(() => {
    write_tenancy(deposit: "1800.00")
    write_rows(:move_in, "Bedroom door,good,\nWindow,good,")
    write_rows(:move_out, "F1,Bedroom door,damage,hole\nF2,Window,damage,cracked")
    write_rows(:invoices, """
      88,,Ortiz,2027-01-05,F1,repair,145.00,Patch
      88,,Ortiz,2027-01-05,F2,repair,60.00,Glass
      88,,Ortiz,2027-01-05,,tax,16.40,Sales tax
      """)

    ran = run_command("unit")
    expect ran.exit_code == 0 and ran.stderr == ""
    expect ran.stdout == heading + """
      1. Bedroom door, repair                                                $145.00
         Move-in:   good
         Move-out:  damage (finding F1): hole
         Invoice:   Ortiz invoice 88, line 1, dated 2027-01-05, for $145.00: Patch
         Charge:    The cost of the repair = $145.00

      2. Window, repair                                                       $60.00
         Move-in:   good
         Move-out:  damage (finding F2): cracked
         Invoice:   Ortiz invoice 88, line 2, dated 2027-01-05, for $60.00: Glass
         Charge:    The cost of the repair = $60.00

      3. Ortiz invoice 88, tax                                                $16.40
         Invoice:   Ortiz invoice 88, line 3, dated 2027-01-05, for $16.40: Sales
                    tax
         Share:     You pay $205.00 of this invoice's $205.00 of work (deductions 1,
                    2).
         Charge:    $16.40 x $205.00 / $205.00 = $16.40

      SUMMARY

      1. Bedroom door, repair                                                $145.00
      2. Window, repair                                                       $60.00
      3. Ortiz invoice 88, tax                                                $16.40
      ------------------------------------------------------------------------------
      Total deductions                                                       $221.40
      Deposit held                                                         $1,800.00
      ------------------------------------------------------------------------------
      REFUND DUE TO TENANT                                                 $1,578.60

      """
  })
}

test "counting goes around the numbers that are written" with scenarios {
  with_folder(() => {
    write_tenancy(deposit: "1800.00")
    write_rows(:move_in, "Bedroom door,good,\nWindow,good,\nBlinds,good,\nTub,good,")
    write_rows(:move_out, """
      F1,Bedroom door,damage,hole
      F2,Window,damage,cracked
      F3,Blinds,damage,broken slats
      F4,Tub,damage,chipped
      """)
    write_rows(:invoices, """
      88,,Ortiz,2027-01-05,F1,repair,145.00,Patch
      88,1,Ortiz,2027-01-05,F2,repair,60.00,Glass
      88,,Ortiz,2027-01-05,F3,repair,35.00,Slats
      88,3,Ortiz,2027-01-05,F4,repair,220.00,Refinish
      """)

    ran = run_command("unit")
    expect ran.exit_code == 0 and ran.stderr == ""
    expect ran.stdout == heading + """
      1. Bedroom door, repair                                                $145.00
         Move-in:   good
         Move-out:  damage (finding F1): hole
         Invoice:   Ortiz invoice 88, line 2, dated 2027-01-05, for $145.00: Patch
         Charge:    The cost of the repair = $145.00

      2. Window, repair                                                       $60.00
         Move-in:   good
         Move-out:  damage (finding F2): cracked
         Invoice:   Ortiz invoice 88, line 1, dated 2027-01-05, for $60.00: Glass
         Charge:    The cost of the repair = $60.00

      3. Blinds, repair                                                       $35.00
         Move-in:   good
         Move-out:  damage (finding F3): broken slats
         Invoice:   Ortiz invoice 88, line 4, dated 2027-01-05, for $35.00: Slats
         Charge:    The cost of the repair = $35.00

      4. Tub, repair                                                         $220.00
         Move-in:   good
         Move-out:  damage (finding F4): chipped
         Invoice:   Ortiz invoice 88, line 3, dated 2027-01-05, for $220.00:
                    Refinish
         Charge:    The cost of the repair = $220.00

      SUMMARY

      1. Bedroom door, repair                                                $145.00
      2. Window, repair                                                       $60.00
      3. Blinds, repair                                                       $35.00
      4. Tub, repair                                                         $220.00
      ------------------------------------------------------------------------------
      Total deductions                                                       $460.00
      Deposit held                                                         $1,800.00
      ------------------------------------------------------------------------------
      REFUND DUE TO TENANT                                                 $1,340.00

      """
  })
}

test "each invoice is counted apart, and its rows needn't be together" with scenarios {
  with_folder(() => {
    write_tenancy(deposit: "1800.00")
    write_rows(:move_in, "Bedroom door,good,\nWindow,good,\nBlinds,good,\nTub,good,")
    write_rows(:move_out, """
      F1,Bedroom door,damage,hole
      F2,Window,damage,cracked
      F3,Blinds,damage,broken slats
      F4,Tub,damage,chipped
      """)
    write_rows(:invoices, """
      88,,Ortiz,2027-01-05,F1,repair,145.00,Patch
      88,,Ace Glass,2027-01-04,F2,repair,60.00,Glass
      89,,Ortiz,2027-01-06,F3,repair,35.00,Slats
      88,,ORTIZ,2027-01-05,F4,repair,220.00,Refinish
      """)

    ran = run_command("unit")
    expect ran.exit_code == 0 and ran.stderr == ""
    expect ran.stdout == heading + """
      1. Bedroom door, repair                                                $145.00
         Move-in:   good
         Move-out:  damage (finding F1): hole
         Invoice:   Ortiz invoice 88, line 1, dated 2027-01-05, for $145.00: Patch
         Charge:    The cost of the repair = $145.00

      2. Window, repair                                                       $60.00
         Move-in:   good
         Move-out:  damage (finding F2): cracked
         Invoice:   Ace Glass invoice 88, line 1, dated 2027-01-04, for $60.00:
                    Glass
         Charge:    The cost of the repair = $60.00

      3. Blinds, repair                                                       $35.00
         Move-in:   good
         Move-out:  damage (finding F3): broken slats
         Invoice:   Ortiz invoice 89, line 1, dated 2027-01-06, for $35.00: Slats
         Charge:    The cost of the repair = $35.00

      4. Tub, repair                                                         $220.00
         Move-in:   good
         Move-out:  damage (finding F4): chipped
         Invoice:   ORTIZ invoice 88, line 2, dated 2027-01-05, for $220.00:
                    Refinish
         Charge:    The cost of the repair = $220.00

      SUMMARY

      1. Bedroom door, repair                                                $145.00
      2. Window, repair                                                       $60.00
      3. Blinds, repair                                                       $35.00
      4. Tub, repair                                                         $220.00
      ------------------------------------------------------------------------------
      Total deductions                                                       $460.00
      Deposit held                                                         $1,800.00
      ------------------------------------------------------------------------------
      REFUND DUE TO TENANT                                                 $1,340.00

      """
  })
}

test "with no line column, a fee, a job and waived work each take one number" with scenarios {
  with_folder(() => {
    write_tenancy(deposit: "1800.00")
    write_rows(:move_in, """
      Living room carpet,good,
      Hall carpet,good,
      Kitchen floor,good,
      Threshold,good,
      """)
    write_rows(:move_out, """
      F1,Living room carpet,damage,pet stains
      F2,Hall carpet,wear,
      F3,Kitchen floor,wear,scuffs
      F4,Threshold,damage,split
      """)
    write_rows(:installed, "Living room carpet,carpet,2021-03-01")
    write_rows(:jobs, "Carpet,F1,300,sq ft\nCarpet,F2,100,sq ft")
    write_rows(
      :invoices,
      """
        2207,Ace Floors,2027-01-04,,fee,90.00,Haul away
        2207,Ace Floors,2027-01-04,Carpet,replacement,1200.00,Carpet and pad
        2207,Ace Floors,2027-01-04,F3,repair,80.00,Buff
        2207,Ace Floors,2027-01-04,F4,repair,50.00,Glue
        """,
      header: "invoice,vendor,date,finding,work,amount,description",
    )

    ran = run_command("unit")
    expect ran.exit_code == 0 and ran.stderr == ""
    expect ran.stdout == heading + """
      1. Living room carpet, replacement                                     $243.63
         Move-in:   good
         Move-out:  damage (finding F1): pet stains
         Invoice:   Ace Floors invoice 2207, line 2, dated 2027-01-04, for
                    $1,200.00: Carpet and pad
         Share:     300 of 400 sq ft: $1,200.00 x 300 / 400 = $900.00
         Life:      The old one was installed on 2021-03-01 and expected to last 8
                    years, until 2029-03-01. At move-out it had 791 of its 2,922
                    days left. You pay that share, rounded down to the cent.
         Charge:    $900.00 x 791 / 2,922 days = $243.63

      2. Threshold, repair                                                    $50.00
         Move-in:   good
         Move-out:  damage (finding F4): split
         Invoice:   Ace Floors invoice 2207, line 4, dated 2027-01-04, for $50.00:
                    Glue
         Charge:    The cost of the repair = $50.00

      3. Ace Floors invoice 2207, fee                                         $19.86
         Invoice:   Ace Floors invoice 2207, line 1, dated 2027-01-04, for $90.00:
                    Haul away
         Share:     You pay $293.63 of this invoice's $1,330.00 of work (deductions
                    1, 2).
         Charge:    $90.00 x $293.63 / $1,330.00 = $19.86

      NOT CHARGED

      -  Hall carpet
         Move-in:   good
         Move-out:  ordinary wear (finding F2)
         Work:      replacement for $1,200.00: Carpet and pad
         Share:     100 of 400 sq ft: $1,200.00 x 100 / 400 = $300.00
         Reason:    Ordinary wear is never charged.

      -  Kitchen floor
         Move-in:   good
         Move-out:  ordinary wear (finding F3): scuffs
         Work:      repair for $80.00: Buff
         Reason:    Ordinary wear is never charged.

      SUMMARY

      1. Living room carpet, replacement                                     $243.63
      2. Threshold, repair                                                    $50.00
      3. Ace Floors invoice 2207, fee                                         $19.86
      ------------------------------------------------------------------------------
      Total deductions                                                       $313.49
      Deposit held                                                         $1,800.00
      ------------------------------------------------------------------------------
      REFUND DUE TO TENANT                                                 $1,486.51

      """
  })
}

test "a flagged row takes its number, and two findings may cost the same" with scenarios {
  with_folder(() => {
    write_tenancy(deposit: "1800.00")
    write_rows(:move_in, "Kitchen blinds,good,\nBedroom blinds,good,")
    write_rows(:move_out, "F1,Kitchen blinds,damage,broken slats\nF2,Bedroom blinds,damage,bent")
    write_rows(:invoices, """
      88,,Ortiz,2027-01-05,F9,repair,70.00,Screen
      88,,Ortiz,2027-01-05,F1,repair,35.00,Slats
      88,,Ortiz,2027-01-05,F2,repair,35.00,Slats
      """)

    ran = run_command("unit")
    expect ran.exit_code == 1 and ran.stderr.contains("invoices.csv:2")
    expect ran.stdout == heading + """
      1. Kitchen blinds, repair                                               $35.00
         Move-in:   good
         Move-out:  damage (finding F1): broken slats
         Invoice:   Ortiz invoice 88, line 2, dated 2027-01-05, for $35.00: Slats
         Charge:    The cost of the repair = $35.00

      2. Bedroom blinds, repair                                               $35.00
         Move-in:   good
         Move-out:  damage (finding F2): bent
         Invoice:   Ortiz invoice 88, line 3, dated 2027-01-05, for $35.00: Slats
         Charge:    The cost of the repair = $35.00

      SUMMARY

      1. Kitchen blinds, repair                                               $35.00
      2. Bedroom blinds, repair                                               $35.00
      ------------------------------------------------------------------------------
      Total deductions                                                        $70.00
      Deposit held                                                         $1,800.00
      ------------------------------------------------------------------------------
      REFUND DUE TO TENANT                                                 $1,730.00

      """
  })
}

test "an invisible character in the heading doesn't lose the line numbers" with scenarios {
  with_folder(() => {
    write_rows(:move_in, "Door,good,\nWindow,good,\nBlinds,good,")
    write_rows(:move_out, """
      F1,Door,damage,Hole
      F2,Window,damage,Cracked
      F3,Blinds,damage,Bent
      """)
    write_rows(
      :invoices,
      """
        88,3,Ortiz,2027-01-05,F1,repair,145.00,Patch,145.00
        88,3,Ortiz,2027-01-05,F1,repair,154.00,Patch,154.00
        88,7,Ortiz,2027-01-05,F2,repair,60.00,Glass,60.00
        88,4,Ortiz,2027-01-05,F3,repair,35.00,Slats,35.00
        """,
      header: "invoice,line\u{200b},vendor,date,finding,work,amount,description,Line total",
    )

    ran = run_command("unit")
    expect ran.exit_code == 1 and ran.stderr.contains("invoices.csv:3")
    expect ran.stderr.count("entered more than once") == 2
    expect ran.stdout == heading + """
      1. Window, repair                                                       $60.00
         Move-in:   good
         Move-out:  damage (finding F2): Cracked
         Invoice:   Ortiz invoice 88, line 7, dated 2027-01-05, for $60.00: Glass
         Charge:    The cost of the repair = $60.00

      2. Blinds, repair                                                       $35.00
         Move-in:   good
         Move-out:  damage (finding F3): Bent
         Invoice:   Ortiz invoice 88, line 4, dated 2027-01-05, for $35.00: Slats
         Charge:    The cost of the repair = $35.00

      SUMMARY

      1. Window, repair                                                       $60.00
      2. Blinds, repair                                                       $35.00
      ------------------------------------------------------------------------------
      Total deductions                                                        $95.00
      Deposit held                                                         $1,500.00
      ------------------------------------------------------------------------------
      REFUND DUE TO TENANT                                                 $1,405.00

      """
  })
}

test "a heading that may mean the line numbers is a mistake" with scenarios {
  with_folder(() => {
    write_rows(:move_in, "Door,good,\nWindow,good,\nBlinds,good,")
    write_rows(:move_out, """
      F1,Door,damage,Hole
      F2,Window,damage,Cracked
      F3,Blinds,damage,Bent
      """)
    write_rows(
      :invoices,
      """
        88,3,Ortiz,2027-01-05,F1,repair,145.00,Patch
        88,3,Ortiz,2027-01-05,F1,repair,154.00,Patch
        88,7,Ortiz,2027-01-05,F2,repair,60.00,Glass
        88,4,Ortiz,2027-01-05,F3,repair,35.00,Slats
        """,
      header: "invoice,Line #,vendor,date,finding,work,amount,description",
    )

    ran = run_command("unit")
    expect ran.exit_code == 2 and ran.stderr.contains("Line #")
    expect ran.stdout == ""
  })
}
