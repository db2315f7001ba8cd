// A line, an invoice or a share that's entered twice isn't charged twice.
import server/scenarios { run_command, write_file }
import ./folder {
  door_repair, example_text, heading, with_folder, words, write_doors, write_example, write_rows,
  write_tenancy,
}

test "a number that's written twice is still a copy, and isn't counted again" with scenarios {
  with_folder(() => {
    write_tenancy(deposit: "1800.00")
    write_rows(:move_in, "Bedroom door,good,\nWindow,good,\nBlinds,good,")
    write_rows(:move_out, """
      F1,Bedroom door,damage,hole
      F2,Window,damage,cracked
      F3,Blinds,damage,broken slats
      """)
    write_rows(:invoices, """
      88,1,Ortiz,2027-01-05,F1,repair,145.00,Patch
      88,1,Ortiz,2027-01-05,F2,repair,60.00,Glass
      88,,Ortiz,2027-01-05,F3,repair,35.00,Slats
      """)

    ran = run_command("unit")
    expect ran.exit_code == 1 and ran.stderr.contains("invoices.csv:3")
    expect ran.stdout == heading + """
      1. Blinds, repair                                                       $35.00
         Move-in:   good
         Move-out:  damage (finding F3): broken slats
         Invoice:   Ortiz invoice 88, line 2, dated 2027-01-05, for $35.00: Slats
         Charge:    The cost of the repair = $35.00

      SUMMARY

      1. Blinds, repair                                                       $35.00
      ------------------------------------------------------------------------------
      Total deductions                                                        $35.00
      Deposit held                                                         $1,800.00
      ------------------------------------------------------------------------------
      REFUND DUE TO TENANT                                                 $1,765.00

      """
  })
}

const retyped = "Another row has the same finding, line number, date and amount. "
  + "Remove the copies, or if they're different lines, give each its own line number."

test "a line that's retyped under another number or vendor isn't charged twice" with scenarios {
  source = each("0088,1,Ortiz Repairs", "88,1,Ortiz Repairs Inc.")
  with_folder(() => {
    write_example()
    again = "{source},2027-01-05,F3,repair,145.00,Patch and refinish\n"
    write_file("unit/invoices.csv", example_text("invoices.csv") + again)

    ran = run_command("unit")
    expect ran.stdout.ends_with(" $1,175.16\n")  // Neither copy is charged.
    for row in [4, 8] {
      expect words(ran.stderr).contains("(invoices.csv:{row}) {retyped}")
    }
  })
}

fn write_door_and_mirror() {
  write_rows(:move_in, "Door,good,\nMirror,good,\n")
  write_rows(:move_out, "F1,Door,damage,Hole\nF2,Mirror,damage,Cracked\n")
}

test "copies are found by their values, however those are written" with scenarios {
  with_folder(() => {
    write_door_and_mirror()
    write_rows(
      :invoices,
      door_repair
        + "0088,,Ortiz Repairs,2027-01-05,F1,repair,$145,Patch\n"
        + "31,1,Ace Inc,2027-01-05,F2,repair,60.00,Glass\n"
        + "31,1,Ace Inc.,2027-01-05,F2,repair,60.00,New glass\n",
    )

    ran = run_command("unit")
    expect ran.exit_code == 1 and ran.stdout.ends_with(" $1,500.00\n")
    for row in 2..=5 {
      expect words(ran.stderr).contains("(invoices.csv:{row}) {retyped}")
    }
  })
}

test "lines that differ in finding, line number, date or amount are each charged" with scenarios {
  with_folder(() => {
    write_door_and_mirror()
    write_rows(
      :invoices,
      door_repair
        + "88,2,Ortiz Repairs,2027-01-05,F1,repair,145.00,Refinish\n"
        + "89,1,Ortiz Repairs,2027-01-06,F1,repair,145.00,Rehang\n"
        + "90,1,Ortiz Repairs,2027-01-05,F2,repair,145.00,Glass\n"
        + "91,1,Ortiz Repairs,2027-01-05,F1,repair,145.01,Lock\n",
    )

    ran = run_command("unit")
    expect ran.exit_code == 0 and ran.stderr == ""
    expect words(ran.stdout)
      .ends_with("Total deductions $725.01 Deposit held $1,500.00 REFUND DUE TO TENANT $774.99")
  })
}

test "a job's line is a copy of one for any of its findings" with scenarios {
  with_folder(() => {
    write_doors()
    write_rows(:jobs, """
      Doors,F1,1,doors
      Doors,F2,1,doors
      Doors,F3,1,doors
      """)
    write_rows(:invoices, """
      88,1,Ortiz Repairs,2027-01-05,Doors,repair,300.00,Patch
      0088,1,Ortiz Repairs,2027-01-05,F1,repair,$300,Patch
      88,2,Ortiz Repairs,2027-01-05,F3,repair,50.00,Hinge
      88,3,Ortiz Repairs,2027-01-05,,tax,28.00,Sales tax
      """)

    ran = run_command("unit")
    expect ran.exit_code == 1 and ran.stderr.contains("invoices.csv:3")
    expect ran.stdout == heading + """
      1. Closet door, repair                                                  $50.00
         Move-in:   good
         Move-out:  damage (finding F3): Gouge
         Invoice:   Ortiz Repairs invoice 88, line 2, dated 2027-01-05, for $50.00:
                    Hinge
         Charge:    The cost of the repair = $50.00

      2. Ortiz Repairs invoice 88, tax                                         $4.00
         Invoice:   Ortiz Repairs invoice 88, line 3, dated 2027-01-05, for $28.00:
                    Sales tax
         Share:     You pay $50.00 of this invoice's $350.00 of work (deduction 1).
         Charge:    $28.00 x $50.00 / $350.00 = $4.00

      NOT CHARGED

      -  Bathroom door
         Move-in:   damage: Split panel
         Move-out:  damage (finding F2): Split panel
         Work:      repair for $300.00: Patch
         Share:     1 of 3 doors: $300.00 x 1 / 3 = $100.00
         Reason:    Damage that was recorded at move-in is never charged.

      SUMMARY

      1. Closet door, repair                                                  $50.00
      2. Ortiz Repairs invoice 88, tax                                         $4.00
      ------------------------------------------------------------------------------
      Total deductions                                                        $54.00
      Deposit held                                                         $1,500.00
      ------------------------------------------------------------------------------
      REFUND DUE TO TENANT                                                 $1,446.00

      """
  })
}

test "a job's line that's retyped for one finding is held back for all of them" with scenarios {
  with_folder(() => {
    write_rows(:jobs, "Doors,F1,1,doors\nDoors,F2,1,doors\n")
    write_rows(:move_in, "Door,good,\nGate,good,\n")
    write_rows(:move_out, "F1,Door,damage,\nF2,Gate,damage,\n")
    write_rows(:invoices, door_repair.replace("F1", "Doors") + "00{door_repair}")

    ran = run_command("unit")
    expect ran.exit_code == 1 and ran.stdout.ends_with(" $1,500.00\n")
    expect words(ran.stderr).count("(invoices.csv:2) {retyped}") == 2
    expect words(ran.stderr).count("(invoices.csv:3) {retyped}") == 1
  })
}

const looks_alike =
  "Another row looks like this one, and a blank line number can't tell them apart. "
    + "Remove the copies, or if they're different lines, give each its own line number."

test "counting doesn't get a row that's entered twice charged twice" with scenarios {
  (first, second) = each(
    ("88,,Ortiz", "88,,Ortiz"),
    ("88,2,Ortiz", "88,,Ortiz"),
    ("88,,Ortiz", "88,3,Ortiz"),
    ("88,,Ortiz", "0088,,Ortiz"),
    ("88,,Ortiz", "88,1,Ortiz Inc."),
  )
  with_folder(() => {
    write_door_and_mirror()
    write_rows(
      :invoices,
      "88,,Ortiz,2027-01-05,F1,repair,145.00,Patch\n"
        + "{first},2027-01-05,F2,repair,60.00,Glass\n"
        + "{second},2027-01-05,F2,repair,$60,New glass\n",
    )
    ran = run_command("unit")
    expect ran.exit_code == 1 and ran.stdout.ends_with(" $1,355.00\n")  // Only the door is charged.
    for row in [3, 4] {
      expect words(ran.stderr).contains("(invoices.csv:{row}) {looks_alike}")
    }
  })
}

test "counting doesn't get a tax, a fee or a whole invoice charged twice" with scenarios {
  work = "88,,Ortiz,2027-01-05,F1,repair,145.00,Patch\n88,,Ortiz,2027-01-05,F2,repair,60.00,Glass\n"
  extra = "88,,Ortiz,2027-01-05,,{each("tax", "fee")},16.40,\n"
  with_folder(() => {
    write_door_and_mirror()
    write_rows(:invoices, work + extra + extra)
    ran = run_command("unit")
    expect ran.exit_code == 1 and ran.stdout.ends_with(" $1,295.00\n")  // Only the work is charged.
    expect words(ran.stderr).count(looks_alike) == 2

    write_rows(:invoices, (work + extra).repeat(2))
    pasted = run_command("unit")
    expect pasted.exit_code == 1 and pasted.stdout.ends_with(" $1,500.00\n")
    expect words(pasted.stderr).count(looks_alike) == 6
  })
}

test "parts and labor for one finding are both charged" with scenarios {
  with_folder(() => {
    write_tenancy(deposit: "1800.00")
    write_rows(:move_in, "Bedroom door,good,\nWindow,good,")
    write_rows(:move_out, "F1,Bedroom door,damage,hole\nF2,Window,damage,cracked")
    write_rows(:invoices, """
      88,,Ortiz,2027-01-05,F1,repair,40.00,Parts
      88,,Ortiz,2027-01-05,F1,repair,105.00,Labor
      88,,Ortiz,2027-01-05,F2,repair,60.00,Glass
      """)

    ran = run_command("unit")
    expect ran.exit_code == 0 and ran.stderr == ""
    expect ran.stdout == heading + """
      1. Bedroom door, repair                                                 $40.00
         Move-in:   good
         Move-out:  damage (finding F1): hole
         Invoice:   Ortiz invoice 88, line 1, dated 2027-01-05, for $40.00: Parts
         Charge:    The cost of the repair = $40.00

      2. Bedroom door, repair                                                $105.00
         Move-in:   good
         Move-out:  damage (finding F1): hole
         Invoice:   Ortiz invoice 88, line 2, dated 2027-01-05, for $105.00: Labor
         Charge:    The cost of the repair = $105.00

      3. Window, repair                                                       $60.00
         Move-in:   good
         Move-out:  damage (finding F2): cracked
         Invoice:   Ortiz invoice 88, line 3, dated 2027-01-05, for $60.00: Glass
         Charge:    The cost of the repair = $60.00

      SUMMARY

      1. Bedroom door, repair                                                 $40.00
      2. Bedroom door, repair                                                $105.00
      3. Window, repair                                                       $60.00
      ------------------------------------------------------------------------------
      Total deductions                                                       $205.00
      Deposit held                                                         $1,800.00
      ------------------------------------------------------------------------------
      REFUND DUE TO TENANT                                                 $1,595.00

      """
  })
}

test "counted parts and labor of one price are copies, but a tax and a fee aren't" with scenarios {
  with_folder(() => {
    write_rows(:move_in, "Door,good,\nWindow,good,")
    write_rows(:move_out, "F1,Door,damage,Hole\nF2,Window,damage,Cracked")
    write_rows(:invoices, """
      88,,Ortiz,2027-01-05,F1,repair,50.00,Parts
      88,,Ortiz,2027-01-05,F1,repair,50.00,Labor
      88,,Ortiz,2027-01-05,F2,repair,60.00,Glass
      88,,Ortiz,2027-01-05,,tax,12.80,Sales tax
      88,,Ortiz,2027-01-05,,fee,12.80,Disposal
      """)

    ran = run_command("unit")
    expect ran.exit_code == 1
    expect words(ran.stderr).contains("(invoices.csv:2) {looks_alike}")
    expect words(ran.stderr).contains("(invoices.csv:3) {looks_alike}")
    expect ran.stdout == heading + """
      1. Window, repair                                                       $60.00
         Move-in:   good
         Move-out:  damage (finding F2): Cracked
         Invoice:   Ortiz invoice 88, line 3, dated 2027-01-05, for $60.00: Glass
         Charge:    The cost of the repair = $60.00

      2. Ortiz invoice 88, tax                                                 $4.80
         Invoice:   Ortiz invoice 88, line 4, dated 2027-01-05, for $12.80: Sales
                    tax
         Share:     You pay $60.00 of this invoice's $160.00 of work (deduction 1).
         Charge:    $12.80 x $60.00 / $160.00 = $4.80

      3. Ortiz invoice 88, fee                                                 $4.80
         Invoice:   Ortiz invoice 88, line 5, dated 2027-01-05, for $12.80: Disposal
         Share:     You pay $60.00 of this invoice's $160.00 of work (deduction 1).
         Charge:    $12.80 x $60.00 / $160.00 = $4.80

      SUMMARY

      1. Window, repair                                                       $60.00
      2. Ortiz invoice 88, tax                                                 $4.80
      3. Ortiz invoice 88, fee                                                 $4.80
      ------------------------------------------------------------------------------
      Total deductions                                                        $69.60
      Deposit held                                                         $1,500.00
      ------------------------------------------------------------------------------
      REFUND DUE TO TENANT                                                 $1,430.40

      """
  })
}

test "one line that's entered for each of an item's findings is flagged twice" with scenarios {
  with_folder(() => {
    write_rows(:move_in, "Living room carpet,good,\nDoor,good,")
    write_rows(:move_out, """
      F1,Living room carpet,damage,Pet stains
      F2,Living room carpet,damage,Iron burn
      F3,Door,damage,Hole
      """)
    write_rows(:installed, "Living room carpet,carpet,2021-03-01")
    write_rows(:invoices, """
      2207,,Ace Floors,2027-01-04,F1,replacement,1200.00,Carpet
      2207,,Ace Floors,2027-01-04,F2,replacement,1200.00,Carpet
      88,,Ortiz,2027-01-05,F3,repair,145.00,Patch
      """)

    ran = run_command("unit")
    expect ran.exit_code == 1 and ran.stderr.contains("invoices.csv:3")
    expect ran.stderr.contains("invoices.csv:2")
    expect ran.stdout == heading + """
      1. Door, repair                                                        $145.00
         Move-in:   good
         Move-out:  damage (finding F3): Hole
         Invoice:   Ortiz invoice 88, line 1, dated 2027-01-05, for $145.00: Patch
         Charge:    The cost of the repair = $145.00

      SUMMARY

      1. Door, repair                                                        $145.00
      ------------------------------------------------------------------------------
      Total deductions                                                       $145.00
      Deposit held                                                         $1,500.00
      ------------------------------------------------------------------------------
      REFUND DUE TO TENANT                                                 $1,355.00

      """
  })
}

test "a job's row that copies waived work on one item is flagged for all its items" with scenarios {
  with_folder(() => {
    write_rows(:move_in, "Door,good,\nGate,good,\nWindow,good,")
    write_rows(:move_out, """
      F1,Door,damage,Hole
      F2,Door,wear,Faded
      F3,Gate,damage,Split
      F4,Window,damage,Cracked
      """)
    write_rows(:invoices, """
      88,,Ortiz,2027-01-05,Doors,repair,300.00,Patch
      88,,Ortiz,2027-01-05,F2,repair,300.00,Refinish
      88,3,Ortiz,2027-01-06,F4,repair,60.00,Glass
      """)
    write_rows(:jobs, "Doors,F1,1,doors\nDoors,F3,1,doors")

    ran = run_command("unit")
    expect ran.exit_code == 1
    expect words(ran.stderr)
        .count("(invoices.csv:2) Another row has the same item, date and amount")
      == 2
    expect ran.stdout == heading + """
      1. Window, repair                                                       $60.00
         Move-in:   good
         Move-out:  damage (finding F4): Cracked
         Invoice:   Ortiz invoice 88, line 3, dated 2027-01-06, for $60.00: Glass
         Charge:    The cost of the repair = $60.00

      NOT CHARGED

      -  Door
         Move-in:   good
         Move-out:  ordinary wear (finding F2): Faded
         Work:      repair for $300.00: Refinish
         Reason:    Ordinary wear is never charged.

      SUMMARY

      1. Window, repair                                                       $60.00
      ------------------------------------------------------------------------------
      Total deductions                                                        $60.00
      Deposit held                                                         $1,500.00
      ------------------------------------------------------------------------------
      REFUND DUE TO TENANT                                                 $1,440.00

      """
  })
}

test "an item's findings may each have a line, and one with none may be merged" with scenarios {
  with_folder(() => {
    write_rows(:move_in, "Door,good,\nHall wall,good,\nLiving room carpet,good,")
    write_rows(:move_out, """
      F1,Door,damage,Hole
      F2,Door,damage,Split frame
      F3,Hall wall,damage,Dent
      F4,Hall wall,damage,Gouge
      F5,Living room carpet,damage,Pet stains
      F6,Living room carpet,damage,Iron burn
      """)
    write_rows(:installed, "Living room carpet,carpet,2021-03-01")
    write_rows(:invoices, """
      88,1,Ortiz,2027-01-05,F1,repair,50.00,Patch
      88,2,Ortiz,2027-01-05,F2,repair,50.00,Glue
      88,,Ortiz,2027-01-05,F3,repair,30.00,Fill
      88,,Ortiz,2027-01-05,F4,repair,45.00,Plaster
      2207,,Ace Floors,2027-01-04,F5,replacement,1200.00,Carpet
      """)

    ran = run_command("unit")
    expect ran.exit_code == 1 and ran.stderr.contains("merge")
    expect ran.stdout == heading + """
      1. Door, repair                                                         $50.00
         Move-in:   good
         Move-out:  damage (finding F1): Hole
         Invoice:   Ortiz invoice 88, line 1, dated 2027-01-05, for $50.00: Patch
         Charge:    The cost of the repair = $50.00

      2. Door, repair                                                         $50.00
         Move-in:   good
         Move-out:  damage (finding F2): Split frame
         Invoice:   Ortiz invoice 88, line 2, dated 2027-01-05, for $50.00: Glue
         Charge:    The cost of the repair = $50.00

      3. Hall wall, repair                                                    $30.00
         Move-in:   good
         Move-out:  damage (finding F3): Dent
         Invoice:   Ortiz invoice 88, line 3, dated 2027-01-05, for $30.00: Fill
         Charge:    The cost of the repair = $30.00

      4. Hall wall, repair                                                    $45.00
         Move-in:   good
         Move-out:  damage (finding F4): Gouge
         Invoice:   Ortiz invoice 88, line 4, dated 2027-01-05, for $45.00: Plaster
         Charge:    The cost of the repair = $45.00

      5. Living room carpet, replacement                                     $324.84
         Move-in:   good
         Move-out:  damage (finding F5): Pet stains
         Invoice:   Ace Floors invoice 2207, line 1, dated 2027-01-04, for
                    $1,200.00: Carpet
         Life:      The old one was installed on 2021-03-01 and expected to last 8
                    years, until 2029-03-01. At move-out it had 791 of its 2,922
                    days left. You pay that share, rounded down to the cent.
         Charge:    $1,200.00 x 791 / 2,922 days = $324.84

      SUMMARY

      1. Door, repair                                                         $50.00
      2. Door, repair                                                         $50.00
      3. Hall wall, repair                                                    $30.00
      4. Hall wall, repair                                                    $45.00
      5. Living room carpet, replacement                                     $324.84
      ------------------------------------------------------------------------------
      Total deductions                                                       $499.84
      Deposit held                                                         $1,500.00
      ------------------------------------------------------------------------------
      REFUND DUE TO TENANT                                                 $1,000.16

      """
  })
}

test "an unnumbered invoice that's entered again with another date is flagged" with scenarios {
  with_folder(() => {
    write_rows(:move_in, """
      Door,good,
      Blinds,good,
      Window,good,
      Mirror,good,
      Counter,good,
      """)
    write_rows(:move_out, """
      F1,Door,damage,Hole
      F2,Blinds,damage,Bent
      F3,Window,damage,Cracked
      F4,Mirror,damage,Chipped
      F5,Counter,damage,Burn
      """)
    write_rows(:invoices, """
      88,,Ortiz,2027-01-02,F1,repair,100.00,Patch
      88,,Ortiz,2027-01-02,F2,repair,40.00,Slats
      88,,Ortiz,2027-01-02,,tax,11.20,Sales tax
      88,,Ortiz,2027-01-05,F1,repair,100.00,Patch
      88,,Ortiz,2027-01-05,F2,repair,40.00,Slats
      88,,Ortiz,2027-01-05,,tax,11.20,Sales tax
      31,1,Ace Glass,2027-01-03,F3,repair,60.00,Glass
      31,2,Ace Glass,2027-01-04,F4,repair,35.00,Polish
      40,1,Lee,2027-01-04,F5,repair,220.00,Refinish
      40,,Lee,2027-01-06,F5,repair,220.00,Refinish
      """)

    ran = run_command("unit")
    expect ran.exit_code == 1 and ran.stderr.contains("invoices.csv:7")
    for row in [2, 3, 4, 5, 6, 11] { expect ran.stderr.contains("(invoices.csv:{row})") }
    expect ran.stdout == heading + """
      1. Window, repair                                                       $60.00
         Move-in:   good
         Move-out:  damage (finding F3): Cracked
         Invoice:   Ace Glass invoice 31, line 1, dated 2027-01-03, for $60.00:
                    Glass
         Charge:    The cost of the repair = $60.00

      2. Mirror, repair                                                       $35.00
         Move-in:   good
         Move-out:  damage (finding F4): Chipped
         Invoice:   Ace Glass invoice 31, line 2, dated 2027-01-04, for $35.00:
                    Polish
         Charge:    The cost of the repair = $35.00

      3. Counter, repair                                                     $220.00
         Move-in:   good
         Move-out:  damage (finding F5): Burn
         Invoice:   Lee invoice 40, line 1, dated 2027-01-04, for $220.00: Refinish
         Charge:    The cost of the repair = $220.00

      SUMMARY

      1. Window, repair                                                       $60.00
      2. Mirror, repair                                                       $35.00
      3. Counter, repair                                                     $220.00
      ------------------------------------------------------------------------------
      Total deductions                                                       $315.00
      Deposit held                                                         $1,500.00
      ------------------------------------------------------------------------------
      REFUND DUE TO TENANT                                                 $1,185.00

      """
  })
}

test "a room that's twice in a job is flagged, and both sizes count in the total" with scenarios {
  with_folder(() => {
    write_rows(:move_in, "Living room carpet,good,\nHall carpet,good,\nThreshold,good,")
    write_rows(:move_out, """
      F1,Living room carpet,damage,Pet stains
      F2,Living room carpet,damage,Iron burn
      F3,Hall carpet,wear,Flattened
      F4,Threshold,damage,Split
      """)
    write_rows(:installed, "Living room carpet,carpet,2021-03-01")
    write_rows(:jobs, "Carpet,F1,240,sq ft\nCarpet,F2,240,sq ft\nCarpet,F3,380,sq ft")
    write_rows(:invoices, """
      2207,1,Ace Floors,2027-01-04,Carpet,replacement,2060.00,Carpet and pad
      2207,2,Ace Floors,2027-01-04,F4,repair,145.00,Glue
      2207,3,Ace Floors,2027-01-04,,tax,176.40,Sales tax
      """)

    ran = run_command("unit")
    expect ran.exit_code == 1 and ran.stderr.contains("merge")
    expect ran.stderr.contains("F1's share") and ran.stderr.contains("F2's share")
    expect ran.stdout == heading + """
      1. Threshold, repair                                                   $145.00
         Move-in:   good
         Move-out:  damage (finding F4): Split
         Invoice:   Ace Floors invoice 2207, line 2, dated 2027-01-04, for $145.00:
                    Glue
         Charge:    The cost of the repair = $145.00

      2. Ace Floors invoice 2207, tax                                         $11.60
         Invoice:   Ace Floors invoice 2207, line 3, dated 2027-01-04, for $176.40:
                    Sales tax
         Share:     You pay $145.00 of this invoice's $2,205.00 of work (deduction
                    1).
         Charge:    $176.40 x $145.00 / $2,205.00 = $11.60

      NOT CHARGED

      -  Hall carpet
         Move-in:   good
         Move-out:  ordinary wear (finding F3): Flattened
         Work:      replacement for $2,060.00: Carpet and pad
         Share:     380 of 860 sq ft: $2,060.00 x 380 / 860 = $910.23
         Reason:    Ordinary wear is never charged.

      SUMMARY

      1. Threshold, repair                                                   $145.00
      2. Ace Floors invoice 2207, tax                                         $11.60
      ------------------------------------------------------------------------------
      Total deductions                                                       $156.60
      Deposit held                                                         $1,500.00
      ------------------------------------------------------------------------------
      REFUND DUE TO TENANT                                                 $1,343.40

      """
  })
}

test "two shares of one item are charged if their sizes differ, or one is waived" with scenarios {
  with_folder(() => {
    write_rows(:move_in, "Hall walls,good,\nBedroom walls,good,\nKitchen walls,good,")
    write_rows(:move_out, """
      F1,Hall walls,damage,Gouges
      F2,Hall walls,wear,Pinholes
      F3,Bedroom walls,damage,Dent
      F4,Bedroom walls,damage,Anchors
      F5,Kitchen walls,damage,Holes
      """)
    write_rows(:jobs, """
      Patching,F1,2,walls
      Patching,F2,2,walls
      Patching,F3,1,walls
      Patching,F4,3,walls
      Patching,F5,2,walls
      """)
    write_rows(:invoices, "40,1,Lee,2027-01-04,Patching,repair,600.00,Patch walls")

    ran = run_command("unit")
    expect ran.exit_code == 0 and ran.stderr == ""
    expect ran.stdout == heading + """
      1. Hall walls, repair                                                  $120.00
         Move-in:   good
         Move-out:  damage (finding F1): Gouges
         Invoice:   Lee invoice 40, line 1, dated 2027-01-04, for $600.00: Patch
                    walls
         Share:     2 of 10 walls: $600.00 x 2 / 10 = $120.00
         Charge:    The cost of the repair = $120.00

      2. Bedroom walls, repair                                                $60.00
         Move-in:   good
         Move-out:  damage (finding F3): Dent
         Invoice:   Lee invoice 40, line 1, dated 2027-01-04, for $600.00: Patch
                    walls
         Share:     1 of 10 walls: $600.00 x 1 / 10 = $60.00
         Charge:    The cost of the repair = $60.00

      3. Bedroom walls, repair                                               $180.00
         Move-in:   good
         Move-out:  damage (finding F4): Anchors
         Invoice:   Lee invoice 40, line 1, dated 2027-01-04, for $600.00: Patch
                    walls
         Share:     3 of 10 walls: $600.00 x 3 / 10 = $180.00
         Charge:    The cost of the repair = $180.00

      4. Kitchen walls, repair                                               $120.00
         Move-in:   good
         Move-out:  damage (finding F5): Holes
         Invoice:   Lee invoice 40, line 1, dated 2027-01-04, for $600.00: Patch
                    walls
         Share:     2 of 10 walls: $600.00 x 2 / 10 = $120.00
         Charge:    The cost of the repair = $120.00

      NOT CHARGED

      -  Hall walls
         Move-in:   good
         Move-out:  ordinary wear (finding F2): Pinholes
         Work:      repair for $600.00: Patch walls
         Share:     2 of 10 walls: $600.00 x 2 / 10 = $120.00
         Reason:    Ordinary wear is never charged.

      SUMMARY

      1. Hall walls, repair                                                  $120.00
      2. Bedroom walls, repair                                                $60.00
      3. Bedroom walls, repair                                               $180.00
      4. Kitchen walls, repair                                               $120.00
      ------------------------------------------------------------------------------
      Total deductions                                                       $480.00
      Deposit held                                                         $1,500.00
      ------------------------------------------------------------------------------
      REFUND DUE TO TENANT                                                 $1,020.00

      """
  })
}
