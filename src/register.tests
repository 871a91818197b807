import server/scenarios { remove_file }
import ./helpers { day, mistakes, sheets, wide_sheets }
import ./office { add_files, add_row, has_file, refusal_of, set_up, with_approved_batch, with_tool }

const one = "A,a,sales,,,2010-01-01\n"

test "each sheet adds to its contract" {
  register = parse(
    sheets(
      "A, a/ ,sales,,2001-01-01,2010-01-01\n,,,,,\n",
      amendments: "A,Renewal,2009-01-01,2012-01-01\n",
      holds: "H1,A,,Smith v. Us\n",
    )
  )

  renewal = Amendment { kind: :renewal, signed: day("2009-01-01"), ends: day("2012-01-01") }
  terms = Terms {
    retention: :months(84),
    starts: day("2001-01-01"),
    ends: [day("2010-01-01")],
    amendments: [renewal],
  }

  hold = Hold { id: "H1", scope: :named("A"), released: none, reason: "Smith v. Us" }
  expect register.contracts
    == [Contract { id: "A", order: 0, folder: "a", category: "sales", terms }]
  expect register.holds == [hold]
}

test "a spreadsheet's export is read" {
  holds = "\u{feff}Reason, Contract ,Lawyer,Released,Hold\r\n\"a, b\",A,Ann,2020-01-01,H1\r\n"
  expect parse(Sheets { ..sheets(one), holds }).holds
    == [Hold { id: "H1", scope: :named("A"), released: day("2020-01-01"), reason: "a, b" }]
}

test "a bad end date is left for its own contract to explain" {
  (bad, has_placeholder) = each(
    ("", false),
    ("31/12/2010", false),
    ("2010-02-30", false),
    ("1900-02-30", false),
    ("0001-01-01", true),
    ("1970-12-31", true),
  )
  register = parse(
    sheets(one + "A,a,sales,,,{bad}\n", "A,renewal,{bad},2012-01-01\nA,renewal,2009-01-01,{bad}")
  )
  places: List<Text> = ["contracts.csv line 3", "amendments.csv line 2", "amendments.csv line 3"]
  expect register.contracts[0].terms.missing_dates
    == places.map(place => MissingDate { place, has_placeholder })
}

test "a row that has both a blank and a placeholder is known by its placeholder" {
  register = parse(sheets(one, "A,renewal,{each(",1900-01-01", "1900-01-01,")}"))
  expect register.contracts[0].terms.missing_dates
    == [MissingDate { place: "amendments.csv line 2", has_placeholder: true }]
}

test "a start before 1971 is read as it's written" {
  expect parse(sheets("A,a,sales,,1900-01-01,")).contracts[0].terms.starts == day("1900-01-01")
}

test "a name that may be a typo refuses the register" {
  expect mistakes(sheets(one + "B,b,sales,Z,,", "X,renewal,,", "H,a,,")) == """
    amendments.csv line 2: "X" isn't in contracts.csv
    holds.csv line 2: "a" isn't in contracts.csv
    contracts.csv line 3: the parent "Z" isn't in contracts.csv
    """
}

fn hold_mistakes(row: Str) -> Text {
  contracts = "A,a,sales,,,,Acme\nA,a,sales,,,,Beta\nB,b,nda,,,,"
  mistakes(wide_sheets(contracts, "H0,A,,,,\n{row}"))
}

test "a hold that could protect nothing refuses the register, even if it's released" {
  either = "give either a contract, or a counterparty, a category or both"
  (contract, rest, mistake) = each(
    ("", ",", either),
    ("", "\u{a0},", either),
    ("A", ",sales", either),
    ("A", "Acme,", either),
    ("A", "Acme,sales", either),
    ("", ",Sales", `the category "Sales" isn't in retention.csv`),
    ("", "Acme,nda", `the category "nda" isn't in retention.csv`),
    ("", "Amce,", `no counterparty in contracts.csv contains "Amce"`),
    ("", "Acme Ltd,sales", `no counterparty in contracts.csv contains "Acme Ltd"`),
    ("", "AcmeBeta,", `no counterparty in contracts.csv contains "AcmeBeta"`),
  )

  expect hold_mistakes("H1,{contract},{each("", "2020-01-01")},,{rest}")
    == "holds.csv line 3: {mistake}"
}

test "a hold needn't match a contract yet, so long as its names are known" {
  expect hold_mistakes("H1,,,,{each("", "ACM", "beta")},property") == ""
}

test "a hold on a counterparty is refused if contracts.csv has no such column" {
  expect mistakes(Sheets { ..sheets(one), holds: wide_sheets("", "H1,,,,Acme,").holds })
    == `holds.csv line 2: no counterparty in contracts.csv contains "Acme"`
}

test "a sheet that's emptied or cut short is refused" {
  expect mistakes(Sheets { ..sheets(one), holds: "" }) == `holds.csv: there's no column "hold"`
  expect mistakes(sheets(one, holds: "H1,A")).starts_with("holds.csv: ")
}

test "a folder has to be below the archive" {
  folder = each("", "/", ".", "..", "/etc", "a/../b", "a//b")
  expect mistakes(sheets("A,{folder},sales,,,")).contains("isn't a path below the archive")
}

test "other mistakes" {
  expect mistakes(sheets(one, retention: "nda,soon")).contains("line 3: write a period as")
  expect mistakes(sheets("A,a,sales,B,,\nB,b,sales,A,,")).ends_with("runs in a circle")
  expect mistakes(sheets("A,a,sales,A,,")).ends_with("runs in a circle")
  expect mistakes(sheets(one + "A,b,sales,,,")).ends_with("other details on contracts.csv line 2")
  expect mistakes(sheets(",a,sales,,,")).ends_with("the contract is blank")
  expect mistakes(sheets("A,a,sales,,soon,")).contains("the start date")
  expect mistakes(sheets(one, holds: "H,A,no,")).contains("the release date")
  expect mistakes(sheets(one, "A,extension,,")).contains("the kind")
  expect mistakes(sheets(one, retention: "sales,1 year")).ends_with("already has another period")
  expect mistakes(sheets(one, retention: ",1 year")).ends_with("the category is blank")
}

test "a damaged sheet is read or refused, with no panic" (position: u16, byte: Ascii) {
  whole = sheets(one + "B,a/b,sales,A,2001-01-01,2011-01-01\n", holds: "H,B,,x\n")
  var bytes = copy whole.contracts.bytes
  bytes[Int(position) % bytes.size] = byte
  _ = mistakes(Sheets { ..whole, contracts: bytes.utf8_lossy() })
}

test "a missing list of holds isn't taken for an empty one" with scenarios {
  with_tool(() => {
    set_up("A,a,sales,,,2010-01-31")
    add_files(["a/1"])
    remove_file("register/holds.csv")
    expect refusal_of("review") == "dispose: \"register/holds.csv\": no such file or folder\n"
  })
}

test "a mistyped hold stops the whole run" with scenarios {
  with_approved_batch(() => {
    add_row("holds.csv", "H1,LAESE,,")
    expect refusal_of("run 1") == """
      dispose: batch 1 stopped early, and `show 1` lists what has gone
      dispose: the register has to be mended first:
        holds.csv line 3: "LAESE" isn't in contracts.csv

      """
    expect has_file("lease/1")
  })
}
