// What the property manager knows about one tenancy.
import time { Date }
import unicode
import ./jobs { Job }
import ./life { Months }
import ./money { Amount }

// A name that's typed in more than one place. Compare names by their keys, and show their text.
pub type Name { pub readonly text: Text, pub readonly key: Text }

pub fn Name.new(text: Str) -> Name {
  Name { text, key: unicode.name_key(unicode.words(as_seen(text)).join(" ")) }
}

// Takes out the differences that a person can't see in a spreadsheet, which come from pasting and
// from autocorrect. U+FFFD is what the reader puts in place of a control character.
fn as_seen(text: Str) -> Text {
  visible =
    text.char_list().filter(char => not unicode.is_default_ignorable(char) and char != '\u{fffd}')
  var seen = ""
  for char in unicode.nfkc(with_fractions_apart(visible)).chars { seen.push_char(as_typed(char)) }

  // NFKC makes ´ a space and an accent. An inch mark may be two apostrophes, or two primes.
  seen.replace(" \u{301}", "'").replace("''", `"`)
}

// Puts a space between a whole number and its fraction, or NFKC would turn 2½ into 21/2.
fn with_fractions_apart(chars: [Char]) -> Text {
  var apart = ""
  for at, char in chars {
    if at > 0 and unicode.is_digit(chars[at - 1]) and starts_with_fraction(chars[at..]) {
      apart.push(' ')
    }

    apart.push_char(char)
  }

  apart
}

// A fraction is one character, as ½ is, or has a raised top, as ³/₁₆ does.
fn starts_with_fraction(chars: [Char]) -> Bool {
  if chars is ['¼'..='¾' | '⅐'..='⅟' | '↉', ..] { return true }

  top_size =
    chars.find_where(char => char is not '⁰' | '¹' | '²' | '³' | '⁴'..='⁹') else return false
  top_size > 0 and chars[top_size..] is ['/' | '\u{2044}', '0'..='9' | '₀'..='₉', ..]
}

// Returns the key that a person would press for this character.
fn as_typed(char: Char) -> Char {
  match char {
    '\u{2018}'..='\u{201b}' | '\u{2032}' | '\u{2bc}' => '\''  // curly quotes, prime, apostrophe
    '‹' | '›' | '\u{2bb}' | '`' => '\''                       // U+02BB is the Hawaiian okina.
    '\u{201c}'..='\u{201f}' | '«' | '»' => '"'
    '\u{2044}' => '/'  // the slash of a fraction
    '\u{2212}' => '-'  // minus
    else => if unicode.category(char) is :dash_punctuation { '-' } else { char }
  }
}

pub data Tenancy { tenant: Text, address: Text, moved_in: Date, moved_out: Date, deposit: Amount }

pub table MoveInCondition | label: Str {
  good                    | "good"
  wear                    | "ordinary wear"
  damage                  | "damage"
}

// `worse` and `separate` compare the finding with damage that the item had at move-in.
pub table MoveOutCondition | label: Str {
  good                     | "good"
  wear                     | "ordinary wear"
  damage                   | "damage"
  worse                    | "old damage, now worse"
  separate                 | "new, separate damage"
}

// A line of the move-in inspection. An item may have several. `row` is its line in the file.
pub data Observation { row: Int, item: Name, condition: MoveInCondition, notes: Text }

// A line of the move-out inspection. An item may have several, each with its own id.
pub data Finding { id: Name, item: Name, condition: MoveOutCondition, notes: Text }

// A surcharge is on its invoice's work as a whole, and not for any one finding.
pub table Work | is_surcharge: Bool {
  repair       | false
  replacement  | false
  tax          | true
  fee          | true
}

// A line is `written` or `blank` as it's read. Counting leaves it blank only on a row that has no
// vendor or no invoice number.
pub type LineNumber = written(Int) | counted(Int) | blank

pub fn LineNumber.number(self) -> Int {
  claim self == :written(result) or self == :counted(result) or (self is :blank and result == 1)

  match self {
    :written(number) | :counted(number) => number
    :blank => 1
  }
}

pub fn LineNumber.is_counted(self) -> Bool { self is :counted(_) }

// One line of an invoice, as the manager entered it, so some of its evidence may be missing.
pub data Bill {
  row: Int,  // This is its line in the manager's file, and `line` is its line on the invoice.
  invoice: Name?,
  line: LineNumber,
  vendor: Name?,
  date: Date?,
  finding: Name?,
  job: Frozen<Job>? = none,  // This is the job that `finding` names, if it names one.
  work: Work,
  amount: Amount?,
  description: Text,
} where not work.is_surcharge or (finding is none and job is none)

// Whether the bill is for the finding with this id, directly or through a job.
pub fn cites(bill: Bill, id: Name) -> Bool {
  claim result == is_for(bill, id)

  if bill.job is some(job) { job.has(id) } else { bill.finding is some(own) and own.key == id.key }
}

// The keys of the ids of all the findings that the bill is for.
pub fn cited_keys(bill: Bill) -> List<Text> {
  claim every id: Name { result.has(id.key) == is_for(bill, id) }

  if bill.job is some(job) { return job.parts.map(part => part.finding.key) }
  if bill.finding is some(id) { [id.key] } else { [] }
}

pub spec fn is_for(bill: Bill, id: Name) -> Bool {
  job = bill.job else return bill.finding?.key == id.key
  any part in job.parts { part.finding.key == id.key }
}

// Two lines are on the same invoice exactly when their keys are equal. The vendor is part of it,
// since two vendors may use the same number.
pub type InvoiceKey { pub readonly number: Str, pub readonly vendor: Str }

pub fn InvoiceKey.new(number: Name, vendor: Name) -> InvoiceKey {
  InvoiceKey { number: number.key, vendor: vendor.key }
}

// Returns none if the invoice's number or vendor is blank.
pub fn Bill.invoice_key(self) -> InvoiceKey? {
  claim (result is none) == (@invoice is none or @vendor is none)
  claim if result is some(key) { @invoice?.key == key.number and @vendor?.key == key.vendor }

  InvoiceKey(try @invoice, try @vendor)
}

// `is_renewed` is the manager's word that the damaged item was itself put in during the tenancy.
pub data Installation { item: Name, kind: Name?, date: Date?, is_renewed: Bool = false }

pub data Lifespan { kind: Name, months: Months }

pub data Records {
  tenancy: Tenancy,
  move_in: List<Observation>,
  move_out: List<Finding>,
  bills: List<Bill>,
  installations: List<Installation>,
  lifespans: List<Lifespan>,
}
