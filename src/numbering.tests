import ./reading

// `rows` has the invoice, line and vendor of each row, with semicolons between the rows.
fn lines_of(rows: Str) -> Text {
  header = "invoice,line,vendor,date,finding,work,amount,description\n"
  bills = reading.bills(header + rows.split(';').map(row => "{row},,,repair,,\n").join(""), Map())
  bills.map(bill => "{bill.line.number()}").join(" ")
}

test "a blank line takes the lowest number that's neither written nor taken" {
  expect lines_of("8,,A; 8,,A; 8,,A") == "1 2 3"
  expect lines_of("8,,A; 8,1,A; 8,,A; 8,3,A") == "2 1 4 3"
  expect lines_of("8,,A; 8,,A; 8,,A; 8,3,A; 8,2,A") == "1 4 5 3 2"
  expect lines_of("8,9223372036854775807,A; 8,,A") == "9223372036854775807 1"
}

test "a written number stays, even if it's repeated" {
  expect lines_of("8,1,A; 8,1,A; 8,,A") == "1 1 2"
}

test "each invoice is counted apart, wherever its rows are and however its names are spelled" {
  expect lines_of("n8,,Al Co; n8,,B; n9,,Al Co; N8,,AL  CO") == "1 1 1 2"
  expect lines_of("8,1,B; 9,1,A; 8,,A") == "1 1 1"
  expect lines_of("11,,A; 1,,A1; 1,,1A") == "1 1 1"
}

test "a blank line is 1 on a row with no vendor or no invoice number" {
  row = each("8,,", ",,A", ",,", "pending,,A", "8,,\u{200b}")
  expect lines_of("{row};{row}") == "1 1"
}
