test "a spreadsheet's export is read as it comes" {
  found = rows("\u{feff}Photo, NOTES ,Item\r\n1.jpg, Big  stain ,Rug\r\n,,\r\n\r\n,,Door\r\n", [
    "item", "notes",
  ])
  expect found.map(row => "{row.line}|{row.text("item")}|{row.text("notes")}").join(" ")
    == "2|Rug|Big stain 5|Door|"
}

fn items(text: Str) -> Text {
  rows(text, ["item"]).map(row => "{row.line}|{row.text("item")}").join(" ")
}

test "extra columns are ignored even if they share a name, but one that's read can't" {
  expect items(each("Photo,item,Photo\na,Rug,b\n", " ,item, \na,Rug,b\n")) == "2|Rug"
  expect items("item,{each("Item", "item\u{200b}")}\nRug,Door\n") fails Mistake { line: 1, .. }
}

fn notes(text: Str) -> Text {
  rows(text, ["item"], optional: [OptionalColumn { name: "notes" }])[0].text("notes")
}

test "an optional column is blank if it's left out, and can't be there twice" {
  expect notes("Notes,item\nStain,Rug\n") == "Stain"
  expect notes("item\nRug\n") == ""
  expect notes("notes,item,notes\nStain,Rug,Burn\n") fails Mistake { line: 1, .. }
}

test "an empty row is ignored whatever its length, even above the header" {
  empty = each("", " ", ",", ",,,,")
  expect items("{empty}\nitem,notes\n{empty}\nRug,\n{empty}\n") == "4|Rug"
  expect items("{empty}\nnotes\n") fails Mistake { line: 2, .. }
}

test "any other row has a cell for each column" {
  expect items("item,notes\n{each("Rug", "Rug,a,", "Rug,a,b")}\n") fails Mistake {
    line: 2,
    message: "a row has a different number of cells than the header",
  }
}

test "a row's line counts the line breaks in earlier cells" {
  expect items("item,notes\nRug,\"a\nb\"\nDoor,\n") == "2|Rug 4|Door"
}

test "a cell can't add a line or a terminal escape" {
  found = rows("notes\n\"a\nREFUND DUE\t\u{1b}[2J\"\n", ["notes"])
  expect found[0].text("notes") == "a REFUND DUE \u{fffd}[2J"
}

fn mistake_in(text: Str) -> Text {
  {
    for row in rows(text, ["item", "date", "amount"]) {
      _ = (row.name("item"), row.date("date"), row.optional_amount("amount"))
    }

    "none"
  } catch e {
    "{e.line}: {e.message}"
  }
}

test "a mistake says where it is" {
  header = "item,date,amount\n"
  expect mistake_in(header + "Rug,2026-01-31,\n") == "none"
  expect mistake_in(each("", "date,amount\n")) == `1: the header has no column named "item"`
  expect mistake_in(header + " ,2026-01-31,5\n") == "2: item can't be blank"
  expect mistake_in(header + "Rug,2026-02-30,5\n")
    == `2: date must be a date such as 2026-12-31, but is "2026-02-30"`
  expect mistake_in(header + "Rug,2026-01-31,-5\n")
    == `2: amount must be an amount such as 1200.50, and not negative, but is "-5"`
  expect mistake_in(header + "\n\"Rug,2026-01-31,5\n") == "3: a quote isn't closed"
}

test "an unquoted comma in an amount isn't read as a smaller amount" {
  expect rows("item,amount\nRug,1,200.00\n", ["amount"]) fails Mistake { line: 2, .. }
}
