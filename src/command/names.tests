// A difference that a person can't see, or one of style, doesn't make another name.
import server/scenarios { run_command, write_file }
import ./folder { example_text, heading, with_folder, write_example, write_rows }

// These are a zero-width space, a soft hyphen, a direction mark and a control character.
fn invisible_character() -> Text { each("\u{200b}", "\u{ad}", "\u{200e}", "\u{7f}") }

test "an invisible character doesn't hide damage that was recorded at move-in" with scenarios {
  row = "Bedroom door{invisible_character()},damage,Hole\n"
  with_folder(() => {
    write_example()
    write_file("unit/move-in.csv", example_text("move-in.csv") + row)
    expect run_command("unit").stdout.ends_with(" $1,175.16\n")  // The door's $145 isn't charged.
  })
}

test "an invisible character doesn't make a second invoice line, or a vendor" with scenarios {
  mark = invisible_character()
  with_folder(() => {
    write_example()
    repeated = "88{mark},1,Ortiz Repairs,2027-01-05,F3,repair,145.00,\n"
    no_vendor = "G-1,1,{mark},2027-01-05,F6,repair,60.00,\n"
    write_file("unit/invoices.csv", example_text("invoices.csv") + repeated + no_vendor)
    ran = run_command("unit")
    expect ran.stdout.ends_with(" $1,175.16\n")
    expect ran.stderr.count("entered more than once") == 2 and ran.stderr.contains("has no vendor")
  })
}

test "a hyphen pasted from a PDF doesn't get an invoice line charged twice" with scenarios {
  with_folder(() => {
    write_example()
    typed = "G-1,1,City Glass,2027-01-05,F6,repair,60.00,\n"
    pasted = typed.replace("G-1", "G\u{2011}1")
    write_file("unit/invoices.csv", example_text("invoices.csv") + typed + pasted)
    ran = run_command("unit")
    expect ran.stdout.ends_with(" $1,030.16\n")  // Neither copy is charged.
    expect ran.stderr.count("entered more than once") == 2
  })
}

test "autocorrect doesn't hide damage that was recorded at move-in" with scenarios {
  (typed, corrected) =
    each(("Door - hall", "Door \u{2013} hall"), (`"30"" door"`, "30\u{201d} door"))
  with_folder(() => {
    write_example()
    write_file("unit/move-out.csv", example_text("move-out.csv").replace("Bedroom door", typed))
    move_in = example_text("move-in.csv").replace("Bedroom door", typed)
    write_file("unit/move-in.csv", "{move_in}{corrected},damage,Hole\n")
    expect run_command("unit").stdout.ends_with(" $1,175.16\n")  // The door's $145 isn't charged.
  })
}

test "the style of a fraction or a quote doesn't make another name" with scenarios {
  with_folder(() => {
    write_rows(:move_in, """
      2½ in blinds,good,
      1¼ in rod,damage,Bent
      1 1/4 in rod,wear,Dull
      Hall paint,good,
      2½ in pipe,good,
      """)
    write_rows(:move_out, """
      F1,2 1/2 in blinds,damage,Broken slats
      F2,1 1/4 in rod,damage,Bent
      F3,Hall paint,wear,Scuffed
      F4,21/2 in pipe,damage,Dented
      """)
    write_rows(:invoices, """
      88,1,O'Neil “Ace”,2027-01-05,F1,repair,100.00,Slats
      88,2,O`Neil “Ace”,2027-01-05,F2,repair,200.00,Straighten
      88,3,O´Neil «Ace»,2027-01-05,F3,repair,700.00,Touch up
      88,4,O'Neil “Ace”,2027-01-05,,tax,80.00,Sales tax
      31,1,Lee,2027-01-04,F4,repair,50.00,Reshape
      """)

    ran = run_command("unit")
    expect ran.exit_code == 1 and ran.stderr.contains("21/2 in pipe")
    expect ran.stdout == heading + """
      1. 2 1/2 in blinds, repair                                             $100.00
         Move-in:   good
         Move-out:  damage (finding F1): Broken slats
         Invoice:   O'Neil “Ace” invoice 88, line 1, dated 2027-01-05, for $100.00:
                    Slats
         Charge:    The cost of the repair = $100.00

      2. O'Neil “Ace” invoice 88, tax                                          $8.00
         Invoice:   O'Neil “Ace” invoice 88, line 4, dated 2027-01-05, for $80.00:
                    Sales tax
         Share:     You pay $100.00 of this invoice's $1,000.00 of work (deduction
                    1).
         Charge:    $80.00 x $100.00 / $1,000.00 = $8.00

      NOT CHARGED

      -  1 1/4 in rod
         Move-in:   damage: Bent
         Move-in:   ordinary wear: Dull
         Move-out:  damage (finding F2): Bent
         Work:      repair for $200.00: Straighten
         Reason:    Damage that was recorded at move-in is never charged.

      -  Hall paint
         Move-in:   good
         Move-out:  ordinary wear (finding F3): Scuffed
         Work:      repair for $700.00: Touch up
         Reason:    Ordinary wear is never charged.

      SUMMARY

      1. 2 1/2 in blinds, repair                                             $100.00
      2. O'Neil “Ace” invoice 88, tax                                          $8.00
      ------------------------------------------------------------------------------
      Total deductions                                                       $108.00
      Deposit held                                                         $1,500.00
      ------------------------------------------------------------------------------
      REFUND DUE TO TENANT                                                 $1,392.00

      """
  })
}
