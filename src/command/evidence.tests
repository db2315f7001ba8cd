// A deduction is flagged until it has all of its evidence.
import server/scenarios { run_command, write_file }
import ./folder { example_text, with_folder, write_example }

test "once the evidence is supplied, the deductions count and nothing is flagged" with scenarios {
  with_folder(() => {
    write_example()
    mirror = "G-1,,City Glass,2027-01-05,F6,repair,\"$1,100.00\",\n"
    write_file("unit/invoices.csv", example_text("invoices.csv") + mirror)
    write_file(
      "unit/installed.csv",
      example_text("installed.csv").replace("blinds,,\n", "blinds,2023-12-31,\n"),
    )

    // The blinds add $95 x 731 / 1,827 = $38.01, so the total is $1,607.85.
    ran = run_command("unit")
    expect ran.exit_code == 0 and ran.stderr == ""
    expect ran.stdout.ends_with("\nBALANCE OWED BY TENANT".pad_end(72) + "$107.85\n")
  })
}

test "a note in place of an invoice number isn't taken for an invoice" with scenarios {
  note = each("pending", "N/A", "none", "-", "?", "#REF!")
  with_folder(() => {
    write_example()
    quote = "{note},,City Glass,2027-01-05,F6,repair,60.00,\n"
    write_file("unit/invoices.csv", example_text("invoices.csv") + quote)
    ran = run_command("unit")
    expect ran.stdout == example_text("statement.txt")
    expect ran.stderr.contains("Bathroom mirror, finding F6; repair for $60.00 (invoices.csv:8)")
  })
}
