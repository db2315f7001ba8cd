// Sets up the tests of the whole command. They run the real main on a simulated machine, whose
// folder `unit` holds one tenancy's files.
import server/scenarios { CommandResult, write_file }
import /src/main

pub table Sheet | file: Str       | header: Str {
  tenancy       | "tenancy.csv"   | "tenant,address,moved_in,moved_out,deposit"
  move_in       | "move-in.csv"   | "item,condition,notes"
  move_out      | "move-out.csv"  | "finding,item,condition,notes"
  invoices      | "invoices.csv"  | "invoice,line,vendor,date,finding,work,amount,description"
  installed     | "installed.csv" | "item,kind,installed"
  lifespans     | "lifespans.csv" | "kind,life"
  jobs          | "jobs.csv"      | "job,finding,size,unit"
}

// The folder starts with a deposit of $1,500 and two lifespans. It has no jobs.csv, and its other
// files have only their headers.
pub fn with_folder(scene: fn()) {
  scenarios.run(main.main, autostart: false, () => {
    write_tenancy()
    write_rows(:lifespans, "carpet,8 years\npaint,36 months")
    for sheet in [Sheet.move_in, :move_out, :invoices, :installed] { write_rows(sheet, "") }
    scene()
  })
}

// `header` replaces the sheet's usual one.
pub fn write_rows(sheet: Sheet, rows: Str, header: Str? = none) {
  write_file("unit/{sheet.file}", "{header else sheet.header}\n{rows}")
}

pub fn write_tenancy(
  deposit: Str = "1500.00",
  moved_in: Str = "2024-01-01",
  moved_out: Str = "2026-12-31",
) {
  write_rows(:tenancy, "Dana Whitfield,418 Alder Street,{moved_in},{moved_out},{deposit}")
}

// How the statement begins, for the tenancy that the folder starts with.
pub const heading = """
  SECURITY DEPOSIT STATEMENT

  Tenant:    Dana Whitfield
  Address:   418 Alder Street
  Tenancy:   2024-01-01 to 2026-12-31

  DEDUCTIONS


  """

const example = embed "../../example/"

// Puts the files of example/ in place of the folder's own.
pub fn write_example() {
  for (name, bytes) in example { write_file("unit/{name}", bytes) }
}

pub fn example_text(name: Str) -> Text {
  (_, bytes) = example.first_where(file => file.0 == name) else panic("the example has that file")
  bytes.utf8() else panic("the example is UTF-8")
}

// F1 and F3 are new damage to two doors, and F2 is old damage to a third.
pub fn write_doors() {
  write_rows(:move_in, """
    Bedroom door,good,
    Bathroom door,damage,Split panel
    Closet door,good,
    """)
  write_rows(:move_out, """
    F1,Bedroom door,damage,Hole
    F2,Bathroom door,damage,Split panel
    F3,Closet door,damage,Gouge
    """)
}

// A row of invoices.csv that has all its evidence.
pub const door_repair = "88,1,Ortiz Repairs,2027-01-05,F1,repair,145.00,Patch\n"

// One taxed line replaces three carpets. F1 is stained, F2 had no life left and F3 is only worn.
pub fn write_carpets() {
  write_rows(:move_in, """
    Living room carpet,good,
    Bedroom carpet,good,
    Hall carpet,good,
    """)
  write_rows(:move_out, """
    F1,Living room carpet,damage,Pet stains
    F2,Bedroom carpet,damage,Iron burn
    F3,Hall carpet,wear,Flattened
    """)
  write_rows(:installed, """
    Living room carpet,carpet,2021-03-01
    Bedroom carpet,carpet,2016-06-15
    """)
  write_rows(:jobs, """
    Carpet,F1,240,sq ft
    Carpet,F2,160,sq ft
    Carpet,F3,220,sq ft
    """)
  write_rows(:invoices, """
    2207,1,Ace Floors,2027-01-04,Carpet,replacement,2060.00,Carpet and pad
    2207,2,Ace Floors,2027-01-04,,tax,169.95,Sales tax
    """)
}

pub fn refusal(message: Str) -> CommandResult {
  CommandResult { exit_code: 2, stderr: "deposit: {message}\n" }
}

// The text with its layout taken out.
pub fn words(text: Str) -> Text {
  text.words().filter(word => not word.starts_with("---")).join(" ")
}
