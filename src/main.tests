// Tests the command's example, its options and its failures. Those of each rule are in command/.
import server/scenarios { CommandResult, remove_file, run_command, start_command, write_file }
import ./command/folder { example_text, refusal, with_folder, write_example }

test "the example prints its statement and its flags" with scenarios {
  with_folder(() => {
    write_example()
    expect run_command("unit") == CommandResult {
      exit_code: 1,
      stdout: example_text("statement.txt"),
      stderr: example_text("flags.txt"),
    }
  })
}

test "--lifespans replaces the folder's table" with scenarios {
  with_folder(() => {
    write_example()
    write_file("unit/lifespans.csv", "unreadable")
    write_file("shared.csv", "kind,life\ncarpet,5 years\n")
    expect run_command("unit --lifespans shared.csv").stdout.ends_with(" $1,355.00\n")
  })
}

test "bad input prints no statement" with scenarios {
  with_folder(() => {
    write_example()
    expect run_command("other") == refusal("other/tenancy.csv: no such file or folder")
    expect run_command("").exit_code == 2

    huge = "9,1,Ace,2027-01-05,F3,repair,92233720368547758.07,\n"
    write_file("unit/invoices.csv", example_text("invoices.csv") + huge)
    expect run_command("unit") == refusal("the deductions are too large to add up")

    tax = "9,2,Ace,2027-01-05,F3,repair,0.01,\n9,3,Ace,2027-01-05,,tax,1,\n"
    write_file("unit/invoices.csv", example_text("invoices.csv") + huge.replace("F3", "F4") + tax)
    expect run_command("unit")
      == refusal("unit/invoices.csv:10: this invoice's work is too large to add up")

    write_file(
      "unit/installed.csv",
      "item,kind,installed,renewed\nCarpet,carpet,2025-01-01,maybe\n",
    )
    expect run_command("unit")
      == refusal(`unit/installed.csv:2: renewed must be yes or no, but is "maybe"`)

    write_file("unit/move-in.csv", "item,condition,notes\nOven,fine,\n")
    expect run_command("unit")
      == refusal(`unit/move-in.csv:2: condition must be good, wear or damage, but is "fine"`)

    write_file("unit/move-in.csv", [u8(0xe9)])
    expect run_command("unit").stderr.ends_with(" (save it as CSV UTF-8)\n")
  })
}

test "a missing file isn't taken for an empty one" with scenarios {
  missing = each("tenancy", "move-in", "move-out", "invoices", "installed", "lifespans")
  with_folder(() => {
    write_example()
    remove_file("unit/{missing}.csv")
    expect run_command("unit") == refusal("unit/{missing}.csv: no such file or folder")
  })
}

test "a statement that can't be written is reported" with scenarios {
  with_folder(() => {
    write_example()
    process = start_command("unit")
    process.close_output()
    expect process.wait_for_exit(1m) == 3
  })
}
