// Slips of entry that could overcharge the tenant, and the statements that the owner expects.
import server/scenarios { run_command }
import ./command/folder { heading, with_folder, write_rows }

test "one line that's entered for each of an item's findings is flagged twice" with scenarios {
  with_folder(() => {
    write_rows(:move_in, "Living room carpet,good,\nDoor,good,")
    write_rows(:move_out, """
      F1,Living room carpet,damage,Pet stains
      F2,Living room carpet,damage,Iron burn
      F3,Door,damage,Hole
      """)
    write_rows(:installed, "Living room carpet,carpet,2021-03-01")
    write_rows(:invoices, """
      2207,,Ace Floors,2027-01-04,F1,replacement,1200.00,Carpet
      2207,,Ace Floors,2027-01-04,F2,replacement,1200.00,Carpet
      88,,Ortiz,2027-01-05,F3,repair,145.00,Patch
      """)

    ran = run_command("unit")
    expect ran.exit_code == 1 and ran.stderr.contains("invoices.csv:3")
    expect ran.stderr.contains("invoices.csv:2")
    expect ran.stdout == heading + """
      1. Door, repair                                                        $145.00
         Move-in:   good
         Move-out:  damage (finding F3): Hole
         Invoice:   Ortiz invoice 88, line 1, dated 2027-01-05, for $145.00: Patch
         Charge:    The cost of the repair = $145.00

      SUMMARY

      1. Door, repair                                                        $145.00
      ------------------------------------------------------------------------------
      Total deductions                                                       $145.00
      Deposit held                                                         $1,500.00
      ------------------------------------------------------------------------------
      REFUND DUE TO TENANT                                                 $1,355.00

      """
  })
}

test "an item's findings may each have a line, and one with none may be merged" with scenarios {
  with_folder(() => {
    write_rows(:move_in, "Door,good,\nHall wall,good,\nLiving room carpet,good,")
    write_rows(:move_out, """
      F1,Door,damage,Hole
      F2,Door,damage,Split frame
      F3,Hall wall,damage,Dent
      F4,Hall wall,damage,Gouge
      F5,Living room carpet,damage,Pet stains
      F6,Living room carpet,damage,Iron burn
      """)
    write_rows(:installed, "Living room carpet,carpet,2021-03-01")
    write_rows(:invoices, """
      88,1,Ortiz,2027-01-05,F1,repair,50.00,Patch
      88,2,Ortiz,2027-01-05,F2,repair,50.00,Glue
      88,,Ortiz,2027-01-05,F3,repair,30.00,Fill
      88,,Ortiz,2027-01-05,F4,repair,45.00,Plaster
      2207,,Ace Floors,2027-01-04,F5,replacement,1200.00,Carpet
      """)

    ran = run_command("unit")
    expect ran.exit_code == 1 and ran.stderr.contains("merge")
    expect ran.stdout == heading + """
      1. Door, repair                                                         $50.00
         Move-in:   good
         Move-out:  damage (finding F1): Hole
         Invoice:   Ortiz invoice 88, line 1, dated 2027-01-05, for $50.00: Patch
         Charge:    The cost of the repair = $50.00

      2. Door, repair                                                         $50.00
         Move-in:   good
         Move-out:  damage (finding F2): Split frame
         Invoice:   Ortiz invoice 88, line 2, dated 2027-01-05, for $50.00: Glue
         Charge:    The cost of the repair = $50.00

      3. Hall wall, repair                                                    $30.00
         Move-in:   good
         Move-out:  damage (finding F3): Dent
         Invoice:   Ortiz invoice 88, line 3, dated 2027-01-05, for $30.00: Fill
         Charge:    The cost of the repair = $30.00

      4. Hall wall, repair                                                    $45.00
         Move-in:   good
         Move-out:  damage (finding F4): Gouge
         Invoice:   Ortiz invoice 88, line 4, dated 2027-01-05, for $45.00: Plaster
         Charge:    The cost of the repair = $45.00

      5. Living room carpet, replacement                                     $324.84
         Move-in:   good
         Move-out:  damage (finding F5): Pet stains
         Invoice:   Ace Floors invoice 2207, line 1, dated 2027-01-04, for
                    $1,200.00: Carpet
         Life:      The old one was installed on 2021-03-01 and expected to last 8
                    years, until 2029-03-01. At move-out it had 791 of its 2,922
                    days left. You pay that share, rounded down to the cent.
         Charge:    $1,200.00 x 791 / 2,922 days = $324.84

      SUMMARY

      1. Door, repair                                                         $50.00
      2. Door, repair                                                         $50.00
      3. Hall wall, repair                                                    $30.00
      4. Hall wall, repair                                                    $45.00
      5. Living room carpet, replacement                                     $324.84
      ------------------------------------------------------------------------------
      Total deductions                                                       $499.84
      Deposit held                                                         $1,500.00
      ------------------------------------------------------------------------------
      REFUND DUE TO TENANT                                                 $1,000.16

      """
  })
}

test "an unnumbered invoice that's entered again with another date is flagged" with scenarios {
  with_folder(() => {
    write_rows(:move_in, """
      Door,good,
      Blinds,good,
      Window,good,
      Mirror,good,
      Counter,good,
      """)
    write_rows(:move_out, """
      F1,Door,damage,Hole
      F2,Blinds,damage,Bent
      F3,Window,damage,Cracked
      F4,Mirror,damage,Chipped
      F5,Counter,damage,Burn
      """)
    write_rows(:invoices, """
      88,,Ortiz,2027-01-02,F1,repair,100.00,Patch
      88,,Ortiz,2027-01-02,F2,repair,40.00,Slats
      88,,Ortiz,2027-01-02,,tax,11.20,Sales tax
      88,,Ortiz,2027-01-05,F1,repair,100.00,Patch
      88,,Ortiz,2027-01-05,F2,repair,40.00,Slats
      88,,Ortiz,2027-01-05,,tax,11.20,Sales tax
      31,1,Ace Glass,2027-01-03,F3,repair,60.00,Glass
      31,2,Ace Glass,2027-01-04,F4,repair,35.00,Polish
      40,1,Lee,2027-01-04,F5,repair,220.00,Refinish
      40,,Lee,2027-01-06,F5,repair,220.00,Refinish
      """)

    ran = run_command("unit")
    expect ran.exit_code == 1 and ran.stderr.contains("invoices.csv:7")
    for row in [2, 3, 4, 5, 6, 11] { expect ran.stderr.contains("(invoices.csv:{row})") }
    expect ran.stdout == heading + """
      1. Window, repair                                                       $60.00
         Move-in:   good
         Move-out:  damage (finding F3): Cracked
         Invoice:   Ace Glass invoice 31, line 1, dated 2027-01-03, for $60.00:
                    Glass
         Charge:    The cost of the repair = $60.00

      2. Mirror, repair                                                       $35.00
         Move-in:   good
         Move-out:  damage (finding F4): Chipped
         Invoice:   Ace Glass invoice 31, line 2, dated 2027-01-04, for $35.00:
                    Polish
         Charge:    The cost of the repair = $35.00

      3. Counter, repair                                                     $220.00
         Move-in:   good
         Move-out:  damage (finding F5): Burn
         Invoice:   Lee invoice 40, line 1, dated 2027-01-04, for $220.00: Refinish
         Charge:    The cost of the repair = $220.00

      SUMMARY

      1. Window, repair                                                       $60.00
      2. Mirror, repair                                                       $35.00
      3. Counter, repair                                                     $220.00
      ------------------------------------------------------------------------------
      Total deductions                                                       $315.00
      Deposit held                                                         $1,500.00
      ------------------------------------------------------------------------------
      REFUND DUE TO TENANT                                                 $1,185.00

      """
  })
}

test "a room that's twice in a job is flagged, and both sizes count in the total" with scenarios {
  with_folder(() => {
    write_rows(:move_in, "Living room carpet,good,\nHall carpet,good,\nThreshold,good,")
    write_rows(:move_out, """
      F1,Living room carpet,damage,Pet stains
      F2,Living room carpet,damage,Iron burn
      F3,Hall carpet,wear,Flattened
      F4,Threshold,damage,Split
      """)
    write_rows(:installed, "Living room carpet,carpet,2021-03-01")
    write_rows(:jobs, "Carpet,F1,240,sq ft\nCarpet,F2,240,sq ft\nCarpet,F3,380,sq ft")
    write_rows(:invoices, """
      2207,1,Ace Floors,2027-01-04,Carpet,replacement,2060.00,Carpet and pad
      2207,2,Ace Floors,2027-01-04,F4,repair,145.00,Glue
      2207,3,Ace Floors,2027-01-04,,tax,176.40,Sales tax
      """)

    ran = run_command("unit")
    expect ran.exit_code == 1 and ran.stderr.contains("merge")
    expect ran.stderr.contains("F1's share") and ran.stderr.contains("F2's share")
    expect ran.stdout == heading + """
      1. Threshold, repair                                                   $145.00
         Move-in:   good
         Move-out:  damage (finding F4): Split
         Invoice:   Ace Floors invoice 2207, line 2, dated 2027-01-04, for $145.00:
                    Glue
         Charge:    The cost of the repair = $145.00

      2. Ace Floors invoice 2207, tax                                         $11.60
         Invoice:   Ace Floors invoice 2207, line 3, dated 2027-01-04, for $176.40:
                    Sales tax
         Share:     You pay $145.00 of this invoice's $2,205.00 of work (deduction
                    1).
         Charge:    $176.40 x $145.00 / $2,205.00 = $11.60

      NOT CHARGED

      -  Hall carpet
         Move-in:   good
         Move-out:  ordinary wear (finding F3): Flattened
         Work:      replacement for $2,060.00: Carpet and pad
         Share:     380 of 860 sq ft: $2,060.00 x 380 / 860 = $910.23
         Reason:    Ordinary wear is never charged.

      SUMMARY

      1. Threshold, repair                                                   $145.00
      2. Ace Floors invoice 2207, tax                                         $11.60
      ------------------------------------------------------------------------------
      Total deductions                                                       $156.60
      Deposit held                                                         $1,500.00
      ------------------------------------------------------------------------------
      REFUND DUE TO TENANT                                                 $1,343.40

      """
  })
}

test "two shares of one item are charged if their sizes differ, or one is waived" with scenarios {
  with_folder(() => {
    write_rows(:move_in, "Hall walls,good,\nBedroom walls,good,\nKitchen walls,good,")
    write_rows(:move_out, """
      F1,Hall walls,damage,Gouges
      F2,Hall walls,wear,Pinholes
      F3,Bedroom walls,damage,Dent
      F4,Bedroom walls,damage,Anchors
      F5,Kitchen walls,damage,Holes
      """)
    write_rows(:jobs, """
      Patching,F1,2,walls
      Patching,F2,2,walls
      Patching,F3,1,walls
      Patching,F4,3,walls
      Patching,F5,2,walls
      """)
    write_rows(:invoices, "40,1,Lee,2027-01-04,Patching,repair,600.00,Patch walls")

    ran = run_command("unit")
    expect ran.exit_code == 0 and ran.stderr == ""
    expect ran.stdout == heading + """
      1. Hall walls, repair                                                  $120.00
         Move-in:   good
         Move-out:  damage (finding F1): Gouges
         Invoice:   Lee invoice 40, line 1, dated 2027-01-04, for $600.00: Patch
                    walls
         Share:     2 of 10 walls: $600.00 x 2 / 10 = $120.00
         Charge:    The cost of the repair = $120.00

      2. Bedroom walls, repair                                                $60.00
         Move-in:   good
         Move-out:  damage (finding F3): Dent
         Invoice:   Lee invoice 40, line 1, dated 2027-01-04, for $600.00: Patch
                    walls
         Share:     1 of 10 walls: $600.00 x 1 / 10 = $60.00
         Charge:    The cost of the repair = $60.00

      3. Bedroom walls, repair                                               $180.00
         Move-in:   good
         Move-out:  damage (finding F4): Anchors
         Invoice:   Lee invoice 40, line 1, dated 2027-01-04, for $600.00: Patch
                    walls
         Share:     3 of 10 walls: $600.00 x 3 / 10 = $180.00
         Charge:    The cost of the repair = $180.00

      4. Kitchen walls, repair                                               $120.00
         Move-in:   good
         Move-out:  damage (finding F5): Holes
         Invoice:   Lee invoice 40, line 1, dated 2027-01-04, for $600.00: Patch
                    walls
         Share:     2 of 10 walls: $600.00 x 2 / 10 = $120.00
         Charge:    The cost of the repair = $120.00

      NOT CHARGED

      -  Hall walls
         Move-in:   good
         Move-out:  ordinary wear (finding F2): Pinholes
         Work:      repair for $600.00: Patch walls
         Share:     2 of 10 walls: $600.00 x 2 / 10 = $120.00
         Reason:    Ordinary wear is never charged.

      SUMMARY

      1. Hall walls, repair                                                  $120.00
      2. Bedroom walls, repair                                                $60.00
      3. Bedroom walls, repair                                               $180.00
      4. Kitchen walls, repair                                               $120.00
      ------------------------------------------------------------------------------
      Total deductions                                                       $480.00
      Deposit held                                                         $1,500.00
      ------------------------------------------------------------------------------
      REFUND DUE TO TENANT                                                 $1,020.00

      """
  })
}

test "an invisible character in the heading doesn't lose the line numbers" with scenarios {
  with_folder(() => {
    write_rows(:move_in, "Door,good,\nWindow,good,\nBlinds,good,")
    write_rows(:move_out, """
      F1,Door,damage,Hole
      F2,Window,damage,Cracked
      F3,Blinds,damage,Bent
      """)
    write_rows(
      :invoices,
      """
        88,3,Ortiz,2027-01-05,F1,repair,145.00,Patch,145.00
        88,3,Ortiz,2027-01-05,F1,repair,154.00,Patch,154.00
        88,7,Ortiz,2027-01-05,F2,repair,60.00,Glass,60.00
        88,4,Ortiz,2027-01-05,F3,repair,35.00,Slats,35.00
        """,
      header: "invoice,line\u{200b},vendor,date,finding,work,amount,description,Line total",
    )

    ran = run_command("unit")
    expect ran.exit_code == 1 and ran.stderr.contains("invoices.csv:3")
    expect ran.stderr.count("entered more than once") == 2
    expect ran.stdout == heading + """
      1. Window, repair                                                       $60.00
         Move-in:   good
         Move-out:  damage (finding F2): Cracked
         Invoice:   Ortiz invoice 88, line 7, dated 2027-01-05, for $60.00: Glass
         Charge:    The cost of the repair = $60.00

      2. Blinds, repair                                                       $35.00
         Move-in:   good
         Move-out:  damage (finding F3): Bent
         Invoice:   Ortiz invoice 88, line 4, dated 2027-01-05, for $35.00: Slats
         Charge:    The cost of the repair = $35.00

      SUMMARY

      1. Window, repair                                                       $60.00
      2. Blinds, repair                                                       $35.00
      ------------------------------------------------------------------------------
      Total deductions                                                        $95.00
      Deposit held                                                         $1,500.00
      ------------------------------------------------------------------------------
      REFUND DUE TO TENANT                                                 $1,405.00

      """
  })
}

test "a heading that may mean the line numbers is a mistake" with scenarios {
  with_folder(() => {
    write_rows(:move_in, "Door,good,\nWindow,good,\nBlinds,good,")
    write_rows(:move_out, """
      F1,Door,damage,Hole
      F2,Window,damage,Cracked
      F3,Blinds,damage,Bent
      """)
    write_rows(
      :invoices,
      """
        88,3,Ortiz,2027-01-05,F1,repair,145.00,Patch
        88,3,Ortiz,2027-01-05,F1,repair,154.00,Patch
        88,7,Ortiz,2027-01-05,F2,repair,60.00,Glass
        88,4,Ortiz,2027-01-05,F3,repair,35.00,Slats
        """,
      header: "invoice,Line #,vendor,date,finding,work,amount,description",
    )

    ran = run_command("unit")
    expect ran.exit_code == 2 and ran.stderr.contains("Line #")
    expect ran.stdout == ""
  })
}

test "the style of a fraction or a quote doesn't make another name" with scenarios {
  with_folder(() => {
    write_rows(:move_in, """
      2½ in blinds,good,
      1¼ in rod,damage,Bent
      1 1/4 in rod,wear,Dull
      Hall paint,good,
      2½ in pipe,good,
      """)
    write_rows(:move_out, """
      F1,2 1/2 in blinds,damage,Broken slats
      F2,1 1/4 in rod,damage,Bent
      F3,Hall paint,wear,Scuffed
      F4,21/2 in pipe,damage,Dented
      """)
    write_rows(:invoices, """
      88,1,O'Neil “Ace”,2027-01-05,F1,repair,100.00,Slats
      88,2,O`Neil “Ace”,2027-01-05,F2,repair,200.00,Straighten
      88,3,O´Neil «Ace»,2027-01-05,F3,repair,700.00,Touch up
      88,4,O'Neil “Ace”,2027-01-05,,tax,80.00,Sales tax
      31,1,Lee,2027-01-04,F4,repair,50.00,Reshape
      """)

    ran = run_command("unit")
    expect ran.exit_code == 1 and ran.stderr.contains("21/2 in pipe")
    expect ran.stdout == heading + """
      1. 2 1/2 in blinds, repair                                             $100.00
         Move-in:   good
         Move-out:  damage (finding F1): Broken slats
         Invoice:   O'Neil “Ace” invoice 88, line 1, dated 2027-01-05, for $100.00:
                    Slats
         Charge:    The cost of the repair = $100.00

      2. O'Neil “Ace” invoice 88, tax                                          $8.00
         Invoice:   O'Neil “Ace” invoice 88, line 4, dated 2027-01-05, for $80.00:
                    Sales tax
         Share:     You pay $100.00 of this invoice's $1,000.00 of work (deduction
                    1).
         Charge:    $80.00 x $100.00 / $1,000.00 = $8.00

      NOT CHARGED

      -  1 1/4 in rod
         Move-in:   damage: Bent
         Move-in:   ordinary wear: Dull
         Move-out:  damage (finding F2): Bent
         Work:      repair for $200.00: Straighten
         Reason:    Damage that was recorded at move-in is never charged.

      -  Hall paint
         Move-in:   good
         Move-out:  ordinary wear (finding F3): Scuffed
         Work:      repair for $700.00: Touch up
         Reason:    Ordinary wear is never charged.

      SUMMARY

      1. 2 1/2 in blinds, repair                                             $100.00
      2. O'Neil “Ace” invoice 88, tax                                          $8.00
      ------------------------------------------------------------------------------
      Total deductions                                                       $108.00
      Deposit held                                                         $1,500.00
      ------------------------------------------------------------------------------
      REFUND DUE TO TENANT                                                 $1,392.00

      """
  })
}
