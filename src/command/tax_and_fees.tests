// The tenant pays the same part of a tax or a fee as of its invoice's work.
import server/scenarios { run_command }
import ./folder { heading, with_folder, write_carpets, write_doors, write_rows }

test "two vendors' invoices have one number, and a finding is in two jobs" with scenarios {
  with_folder(() => {
    write_rows(:move_in, """
      Kitchen paint,damage,Grease stain
      Hall paint,good,
      """)
    write_rows(:move_out, """
      F1,Kitchen paint,separate,Hole by the door
      F2,Hall paint,good,
      """)
    write_rows(:jobs, """
      Paint,F1,2,walls
      Paint,F2,4,walls
      Patching,F1,1,holes
      """)
    write_rows(:invoices, """
      40,1,Lee Painting,2027-01-04,Paint,replacement,900.00,Repaint
      40,2,Lee Painting,2027-01-04,,tax,72.00,Sales tax
      40,1,Ortiz Repairs,2027-01-05,F1,repair,80.00,Fill the hole
      40,2,Ortiz Repairs,2027-01-05,,fee,10.00,Call-out
      """)

    ran = run_command("unit")
    expect ran.exit_code == 0 and ran.stderr == ""
    expect ran.stdout == heading + """
      1. Kitchen paint, repair                                                $80.00
         Move-in:   damage: Grease stain
         Move-out:  new, separate damage (finding F1): Hole by the door
         Invoice:   Ortiz Repairs invoice 40, line 1, dated 2027-01-05, for $80.00:
                    Fill the hole
         Charge:    The cost of the repair = $80.00

      2. Ortiz Repairs invoice 40, fee                                        $10.00
         Invoice:   Ortiz Repairs invoice 40, line 2, dated 2027-01-05, for $10.00:
                    Call-out
         Share:     You pay $80.00 of this invoice's $80.00 of work (deduction 1).
         Charge:    $10.00 x $80.00 / $80.00 = $10.00

      NOT CHARGED

      -  Kitchen paint
         Move-in:   damage: Grease stain
         Move-out:  new, separate damage (finding F1): Hole by the door
         Work:      replacement for $900.00: Repaint
         Share:     2 of 6 walls: $900.00 x 2 / 6 = $300.00
         Reason:    The replacement also mends damage that was recorded at move-in.

      -  Hall paint
         Move-in:   good
         Move-out:  good (finding F2)
         Work:      replacement for $900.00: Repaint
         Share:     4 of 6 walls: $900.00 x 4 / 6 = $600.00
         Reason:    The move-out inspection found no damage.

      SUMMARY

      1. Kitchen paint, repair                                                $80.00
      2. Ortiz Repairs invoice 40, fee                                        $10.00
      ------------------------------------------------------------------------------
      Total deductions                                                        $90.00
      Deposit held                                                         $1,500.00
      ------------------------------------------------------------------------------
      REFUND DUE TO TENANT                                                 $1,410.00

      """
  })
}

test "tax is flagged if its work has no amount, and a fee if it has no work" with scenarios {
  with_folder(() => {
    write_doors()
    write_rows(:move_out, """
      F1,Bedroom door,damage,Hole
      F2,Bathroom door,damage,Split panel
      """)
    write_rows(:invoices, """
      88,1,Ortiz Repairs,2027-01-05,F1,repair,145.00,Patch
      88,2,Ortiz Repairs,2027-01-05,F2,repair,,Glue
      88,3,Ortiz Repairs,2027-01-05,,tax,20.00,Sales tax
      89,1,Ortiz Repairs,2027-01-05,,fee,60.00,Call-out
      """)

    ran = run_command("unit")
    expect ran.exit_code == 1 and ran.stderr.contains("invoices.csv:4")
    expect ran.stdout == heading + """
      1. Bedroom door, repair                                                $145.00
         Move-in:   good
         Move-out:  damage (finding F1): Hole
         Invoice:   Ortiz Repairs invoice 88, line 1, dated 2027-01-05, for $145.00:
                    Patch
         Charge:    The cost of the repair = $145.00

      NOT CHARGED

      -  Bathroom door
         Move-in:   damage: Split panel
         Move-out:  damage (finding F2): Split panel
         Reason:    Damage that was recorded at move-in is never charged.

      SUMMARY

      1. Bedroom door, repair                                                $145.00
      ------------------------------------------------------------------------------
      Total deductions                                                       $145.00
      Deposit held                                                         $1,500.00
      ------------------------------------------------------------------------------
      REFUND DUE TO TENANT                                                 $1,355.00

      """
  })
}

test "tax that cites a finding is a mistake" with scenarios {
  with_folder(() => {
    write_carpets()
    write_rows(:invoices, """
      2207,1,Ace Floors,2027-01-04,Carpet,replacement,2060.00,Carpet and pad
      2207,2,Ace Floors,2027-01-04,F1,tax,169.95,Sales tax
      """)

    ran = run_command("unit")
    expect ran.exit_code == 2 and ran.stderr.contains("invoices.csv:3")
    expect ran.stdout == ""
  })
}
