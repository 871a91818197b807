// White space and invisible characters in a counterparty's name.
import server/scenarios
import ./helpers { day, wide_sheets }
import ./office { add_files, output_of, set_up_wide, with_tool }
import ./register
import ./schedule { Schedule }

test "a hold covers a contract however the words of its counterparty are spaced" with scenarios {
  contracts = """
    A,a,sales,,,2010-01-31,Acme\u{a0}Ltd
    B,b,sales,,,2010-01-31,Acme Ltd
    C,c,sales,,,2010-01-31,Beta and ACME  LTD
    D,d,sales,,,2010-01-31,"Acme \r\nLtd"
    E,e,sales,,,2010-01-31,Acme\tLtd
    F,f,sales,,,2010-01-31,Ac\u{ad}me \u{200b} Ltd
    G,g,sales,,,2010-01-31,AcmeLtd
    I,i,sales,,,2010-01-31,Acme\u{200b}Ltd
    """

  with_tool(() => {
    set_up_wide(contracts, "H1,,,dispute,Acme Ltd,")
    add_files(["a/1", "b/1", "c/1", "d/1", "e/1", "f/1", "g/1", "i/1"])
    expect output_of("holds") == """
      Holds in force: 1

      Hold "H1" covers (6):
        "A" in "a": found
        "B" in "b": found
        "C" in "c": found
        "D" in "d": found
        "E" in "e": found
        "F" in "f": found

      """
  })
}

test "a hold's own spacing doesn't count, but the gap between two words does" with scenarios {
  with_tool(() => {
    set_up_wide(
      "A,a,sales,,,2010-01-31,Acme Ltd\nB,b,sales,,,2010-01-31,Isaac Meyer",
      "H1,,,dispute,\u{200b} acme \u{a0}ltd\u{feff},\nH2,,,audit,acme,",
    )
    add_files(["a/1", "b/1"])
    expect output_of("review --on 2091-01-07") == """
      Review of 2091-01-07

      Due (1):
        "B" in "b": disposal date 2017-02-01 (end date 2010-01-31, retention 7 years)

      Staying (1):
        "A" in "a": disposal date 2017-02-01, on hold

      Not in the archive (0):

      Kept, though they look overdue (1):
        "A" in "a": it's under hold "H1" ("dispute") and hold "H2" ("audit")

      """
  })
}

test "a counterparty with nothing to see is blank" with scenarios {
  with_tool(() => {
    set_up_wide(
      "A,a,sales,,,2010-01-31,\u{200b}\nB,b,sales,,,2010-01-31,Acme Ltd",
      "H1,,,dispute,Acme Ltd,",
    )
    add_files(["a/1", "b/1"])
    expect output_of("propose") == """
      There's nothing to propose.

      Kept, though they look overdue (2):
        "A" in "a": it's under hold "H1" ("dispute") since the counterparty is blank
        "B" in "b": it's under hold "H1" ("dispute")

      """
  })
}

// A piece of a name, and what a person reads there.
table Piece       | written: Str     | read: Str {
  letter          | "a"              | "a"
  capital         | "B"              | "b"
  accented        | "é"              | "é"
  accent_apart    | "E\u{ad}\u{301}" | "é"
  space           | " "              | " "
  no_break_space  | "\u{a0}"         | " "
  narrow_space    | "\u{202f}"       | " "
  wide_space      | "\u{3000}"       | " "
  tab             | "\t"             | " "
  line_break      | "\r\n"           | " "
  line_separator  | "\u{2028}"       | " "
  zero_width      | "\u{200b}"       | ""
  byte_order_mark | "\u{feff}"       | ""
  soft_hyphen     | "\u{ad}"         | ""
}

type Name = List<Piece> where it.size <= 6

fn cell(name: [Piece]) -> Text { "\"{name.map(piece => piece.written).join("")}\"" }

fn as_read(name: [Piece]) -> Text {
  name.map(piece => piece.read).join("").words().list().join(" ")
}

fn expect_match_as_read(in_contract: [Piece], in_hold: [Piece]) {
  // The second contract makes the hold's counterparty a known one.
  contracts = "A,a,sales,,,2010-01-31,{cell(in_contract)}\nB,b,sales,,,,{as_read(in_hold)}"
  given = wide_sheets(contracts, "H1,,,,{cell(in_hold)},sales")
  is_held = as_read(in_contract).is_empty() or as_read(in_contract).contains(as_read(in_hold))
  expect Schedule.new(register.parse(given), day("2027-01-07")).is_due(0) == not is_held
}

test "a hold keeps a contract exactly if their counterparties read as a match" (
  in_contract: Name,
  in_hold: Name,
) {
  expect_match_as_read(in_contract, in_hold)
}

test "two spacings of two words are one name, unless just one of them leaves a gap" {
  gaps = Piece.all.filter(piece => piece.read.is_blank())
  (first, second, third) = (each(gaps), each(gaps), each(gaps))
  (twice, once) = ([Piece.letter, first, second, :capital], [Piece.letter, third, :capital])
  expect_match_as_read(twice, once)
  expect_match_as_read(once, twice)
}
