// What the text in the register's cells means.
import time { Date }
import unicode
import ./schedule { Filter, Scope }
import ./sheet { AmendmentRow, HoldRow, RetentionRow }
import ./terms { AmendmentKind, Months, Retention, first_real_year }

fn parse_retention(text: Str) -> Retention? {
  if text == "permanent" { return :permanent }
  (digits, unit) = text.cut(' ')
  count = try digits.parse_digits(10)
  months = match try unit {
    "year" | "years" => try count.checked_mul(12)
    "month" | "months" => count
    else => return none
  }

  :months(try Months.of(months))
}

pub fn period_of(row: RetentionRow) -> Retention? { parse_retention(row.keep.lower_ascii()) }

pub fn kind_of(row: AmendmentRow) -> AmendmentKind? {
  AmendmentKind.from_name(row.kind.lower_ascii())
}

// Exports often write an empty date as 1900-01-01, 1899-12-30, 1970-01-01 or 0001-01-01.
pub fn is_placeholder(cell: Str) -> Bool {
  Date.parse(cell) is some(date) and date.year < first_real_year
}

pub fn real_date(cell: Str) -> Date? {
  if is_placeholder(cell) { none } else { Date.parse(cell) }
}

fn unless_blank(cell: Str) -> Text? {
  if cell.is_empty() { none } else { cell }
}

// These can't be seen, and come along when a name is pasted from a web page or a document.
const zero_width_space = "\u{200b}"
const byte_order_mark = "\u{feff}"
const soft_hyphen = "\u{ad}"

// The form in which counterparties are matched, so that neither case nor spacing counts.
pub fn counterparty_in(cell: Str) -> Text? {
  visible = cell.replace(zero_width_space, "").replace(byte_order_mark, "").replace(soft_hyphen, "")
  unless_blank(unicode.name_key(unicode.words(visible).join(" ")))
}

pub fn is_below_archive(folder: Str) -> Bool {
  not folder.has('\0') and folder.split('/').all(name => name is not "" | "." | "..")
}

// Returns none unless the row gives either a contract, or a counterparty, a category or both.
pub fn scope_of(row: HoldRow) -> Scope? {
  filter = Filter {
    counterparty: counterparty_in(row.counterparty),
    category: unless_blank(row.category),
  }

  match (row.contract.is_empty(), filter.counterparty is none and filter.category is none) {
    (false, true) => :named(row.contract)
    (true, false) => :matching(filter)
    else => none
  }
}
