test "names match whatever their case and spacing" {
  expect Name(each("Hall Carpet", " hall  carpet ", "HALL\u{a0}CARPET")).key == "hall carpet"
  expect Name("Cafe\u{301} door").key == Name("CAF\u{c9} DOOR").key
  expect Name("Bedroom 1").key != Name("Bedroom 2").key
}

test "names match whatever their apostrophes and invisible characters" {
  typed = each("Kid\u{2019}s door", "Kid\u{2018}s door", "\u{feff}Kid's \u{200b} do\u{ad}or")
  expect Name(typed).key == "kid's door" and Name(typed).text == typed
}

// Every character that Unicode gives this category or property.
fn chars_with(property: Str) -> List<Char> {
  ranges = unicode.property_ranges(property) else panic("Unicode has that property")
  var chars = List<Char>()
  for range in ranges.chunks(2) {
    for code in range[0]..=range[1] {
      if Char.of(u32(code)) is some(char) { chars.push(char) }
    }
  }

  chars
}

fn key_around(middle: Str) -> Text { Name("A{middle}7").key }

test "every dash is a hyphen" {
  for dash in chars_with("Dash_Punctuation") + ['\u{2212}'] { expect key_around("{dash}") == "a-7" }
}

test "every curly quote or prime is a straight quote" {
  for mark in "\u{2018}\u{2019}\u{201a}\u{201b}\u{2032}\u{2bc}".chars {
    expect key_around("{mark}") == "a'7"
  }

  for mark in "\u{201c}\u{201d}\u{201e}\u{201f}\u{2033}".chars {
    expect key_around("{mark}") == `a"7`
  }
}

test "every other mark that's typed for a quote matches it, and so does any form of that mark" {
  (marks, quote) = each(("«»", `"`), ("‹›´ʻ`", "'"))
  plain_forms = marks.char_list().map(mark => unicode.nfkc("{mark}"))
  for char in marks.char_list() + chars_with("Changes_When_NFKC_Casefolded") {
    if not plain_forms.has(unicode.nfkc("{char}")) { continue }
    for text in ["O#Neil", "#Ace#", "6# rod", "6 # rod", "30## door"] {
      expect Name(text.replace("#", "{char}")).key == Name(text.replace("#", quote)).key
    }
  }
}

// Checks a whole number and a fraction against the way that they're typed on a keyboard.
fn check_mixed_number(whole: u16, styled: Str, typed: Str) {
  for gap in ["", " ", "\u{2009}", "\u{200b}"] {
    expect Name("{whole}{gap}{styled} in").key == "{whole} {typed} in"
  }

  expect Name("{whole}{typed} in").key == "{whole}{typed} in"
  expect Name("Bath{styled}").key == "bath{typed}"
}

test "no fraction that Unicode has runs into its whole number" (whole: u16) {
  for char in chars_with("Other_Number") {
    plain = unicode.nfkc("{char}")
    if plain.contains("\u{2044}") {
      check_mixed_number(whole, "{char}", plain.replace("\u{2044}", "/"))
    }
  }
}

fn in_digits(number: u8, digits: Str) -> Text {
  "{number}".bytes.map(digit => "{digits.char_list()[digit - '0']}").join("")
}

test "no fraction with a raised top runs into its whole number" (whole: u16, top: u8, bottom: u8) {
  raised = in_digits(top, "⁰¹²³⁴⁵⁶⁷⁸⁹")
  for lowered in [in_digits(bottom, "₀₁₂₃₄₅₆₇₈₉"), "{bottom}"] {
    for slash in ["/", "\u{2044}"] {
      check_mixed_number(whole, "{raised}{slash}{lowered}", "{top}/{bottom}")
    }
  }

  // A power isn't a fraction.
  expect Name("{whole}{raised}/day").key == "{whole}{top}/day"
}

test "every character matches the plain form that Unicode gives it" {
  for char in chars_with("Changes_When_NFKC_Casefolded") {
    expect key_around("{char}") == key_around(unicode.nfkc("{char}"))
  }

  expect Name("\u{bd} bath").key == "1/2 bath"
}

test "a character that's on the keyboard is never dropped, and only ` is taken for another" {
  for byte in u8('!')..=u8('~') {
    expected = if byte == '`' { '\'' } else { Char(byte).lower_ascii() }
    expect key_around("{Char(byte)}") == "a{expected}7"
  }
}
