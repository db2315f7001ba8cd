// A deduction is flagged until it has all of its evidence.
import server/scenarios { run_command, write_file }
import ./folder { example_text, heading, with_folder, words, write_example, write_rows }

test "once the evidence is supplied, the deductions count and nothing is flagged" with scenarios {
  with_folder(() => {
    write_example()
    mirror = "G-1,,City Glass,2027-01-05,F6,repair,\"$1,100.00\",\n"
    write_file("unit/invoices.csv", example_text("invoices.csv") + mirror)
    write_file(
      "unit/installed.csv",
      example_text("installed.csv").replace("blinds,,\n", "blinds,2023-12-31,\n"),
    )

    // The blinds add $95 x 731 / 1,827 = $38.01, so the total is $1,607.85.
    ran = run_command("unit")
    expect ran.exit_code == 0 and ran.stderr == ""
    expect ran.stdout.ends_with("\nBALANCE OWED BY TENANT".pad_end(72) + "$107.85\n")
  })
}

test "a note in place of an invoice number isn't taken for an invoice" with scenarios {
  note = each("pending", "N/A", "none", "-", "?", "#REF!")
  with_folder(() => {
    write_example()
    quote = "{note},,City Glass,2027-01-05,F6,repair,60.00,\n"
    write_file("unit/invoices.csv", example_text("invoices.csv") + quote)
    ran = run_command("unit")
    expect ran.stdout == example_text("statement.txt")
    expect ran.stderr.contains("Bathroom mirror, finding F6; repair for $60.00 (invoices.csv:8)")
  })
}

test "an invoice needs a number, a vendor and a date from the day of move-in on" with scenarios {
  with_folder(() => {
    write_rows(:move_in, "Door,good,")
    write_rows(:move_out, "F1,Door,damage,Hole")
    write_rows(:invoices, """
      pending,,Ortiz,2027-01-05,F1,repair,10.00,Sand
      ,,Ortiz,2027-01-05,F1,repair,15.00,Prime
      81,,,2027-01-05,F1,repair,20.00,Stain
      82,,Ortiz,,F1,repair,30.00,Hinge
      83,,Ortiz,2023-12-31,F1,repair,40.00,Lock
      84,,Ortiz,2024-01-01,F1,repair,145.00,Patch
      """)

    ran = run_command("unit")
    expect ran.exit_code == 1
    expect words(ran.stderr).contains("(invoices.csv:2) The invoice number has no digit")
    expect words(ran.stderr).contains("(invoices.csv:3) There's no invoice for it.")
    expect words(ran.stderr).contains("(invoices.csv:4) The invoice has no vendor.")
    expect words(ran.stderr).contains("(invoices.csv:5) The invoice has no date.")
    expect words(ran.stderr).contains("(invoices.csv:6) The invoice is dated before")
    expect ran.stdout == heading + """
      1. Door, repair                                                        $145.00
         Move-in:   good
         Move-out:  damage (finding F1): Hole
         Invoice:   Ortiz invoice 84, line 1, dated 2024-01-01, for $145.00: Patch
         Charge:    The cost of the repair = $145.00

      SUMMARY

      1. Door, repair                                                        $145.00
      ------------------------------------------------------------------------------
      Total deductions                                                       $145.00
      Deposit held                                                         $1,500.00
      ------------------------------------------------------------------------------
      REFUND DUE TO TENANT                                                 $1,355.00

      """
  })
}
