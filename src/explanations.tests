import ./helpers { day, sheets, wide_sheets }
import ./register
import ./sheet { Sheets }

fn reasons(contracts: Str, amendments: Str = "", holds: Str = "") -> List<Text> {
  reasons_in(sheets(contracts, amendments, holds, retention: "deeds,permanent\nnda,18 months"))
}

fn reasons_in(given: Sheets) -> List<Text> {
  schedule = Schedule.new(register.parse(given), day("2027-01-07"))
  List.filled_by(schedule.reasons.size, at => why_kept(schedule, at) else "due")
}

test "a hold is named wherever it keeps a folder" {
  contracts = "A,a,sales,,,2010-01-01\nB,b,sales,A,,2010-01-01\nC,c,sales,B,,2010-01-01"
  expect reasons(contracts, holds: "H0,B,2020-01-01,\nH1,B,,audit\nH2,B,2030-01-01,") == [
    `"B" is under it and must stay: it's under hold "H1" ("audit") and hold "H2"`,
    `it's under hold "H1" ("audit") and hold "H2"`,
    `it's under hold "H1" ("audit") and hold "H2" on the agreement "B" above it`,
  ]
}

test "a hold's exact repeats are left out" {
  holds = "H2,A,2020-01-01,\nH1,A,,audit\nH2,A,,\nH1,A,2030-01-01,audit\nH1,A,,tax"
  expect reasons("A,a,sales,,,2010-01-01", holds: holds)
    == [`it's under hold "H1" ("audit") and hold "H2" and hold "H1" ("tax")`]
}

test "a counterparty matches whatever its case, but not in another spelling" {
  (written, wanted, is_match) = each(
    ("Beta and ACME Ltd", "acme", true),
    ("Acme", "ACME", true),
    ("MÜLLER", "müller", true),
    ("Mu\u{308}ller", "MÜLLER", true),
    ("Straße", "STRASSE", true),
    ("ΟΔΟΣΤΡΩΜΑ", "οδος", true),
    ("Acme", "Acme Ltd", false),
    ("Müller", "Muller", false),
    ("Café", "cafe", false),
    ("İPEK", "ipek", false),
  )

  contracts = "A,a,sales,,,2010-01-01,{written}\nB,b,sales,,,2010-01-01,{wanted}"
  expect reasons_in(wide_sheets(contracts, "H,,,,{wanted},"))[0]
    == if is_match { `it's under hold "H"` } else { "due" }
}

test "only a hold that goes by a counterparty says that it's blank" {
  contracts = "X,x,sales,,,2010-01-01,{each("", "\u{a0}")}\nA,a,sales,,,2010-01-01,Acme"
  holds = "H1,,,,Acme,sales\nH1,X,,,,\nH2,,,,,sales\nH3,,,,Acme,property\nH1,,,,acm,"
  expect reasons_in(wide_sheets(contracts, holds)) == [
    `it's under hold "H1" since the counterparty is blank and hold "H1" and hold "H2"`,
    `it's under hold "H1" and hold "H2"`,
  ]
}

test "a period that's still running is explained by its dates" {
  contracts = "A,a,nda,,,2010-01-01\nB,b,deeds,,,2010-01-01\nC,c,sales,,,2010-01-01"
  expect reasons(contracts, "A,renewal,2009-12-01,2026-01-31") == [
    "it isn't due until 2027-08-01 (end date 2026-01-31 by the renewal signed on 2009-12-01, "
      + "retention 18 months)",
    "its period never ends (end date 2010-01-01, retention permanent)",
    "due",
  ]
}

test "a doubt says what to mend" {
  contracts = "A,a,sales,,,2010-01-01\nB,b,sales,A,,\nC,c,sale,,,2010-01-01\nD,d,sales,,,2012-01-01"
  expect reasons(contracts, "D,renewal,2009-12-01,2011-01-01") == [
    `"B" is under it and must stay: a date on contracts.csv line 3 is blank or isn't YYYY-MM-DD`,
    "a date on contracts.csv line 3 is blank or isn't YYYY-MM-DD",
    "its category isn't in retention.csv",
    "the renewal signed on 2009-12-01 moves its end back to 2011-01-01",
  ]
}

test "each contradiction is named, with its dates" {
  (amendments, reason) = each(
    ("A,amendment,2000-01-01,2004-12-31", "its end date of 2004-12-31 is before its start"),
    ("A,renewal,2027-01-08,2030-01-01", "the renewal signed on 2027-01-08 is dated in the future"),
    (
      "A,amendment,2009-01-01,2008-12-31",
      "the amendment signed on 2009-01-01 ends it before that, on 2008-12-31",
    ),
    (
      "A,renewal,2009-01-01,2011-01-01\nA,renewal,2009-01-01,2012-01-01",
      "changes signed on 2009-01-01 give different end dates",
    ),
  )

  expect reasons("A,a,sales,,2005-01-01,2010-01-01", amendments) == [reason]
}
