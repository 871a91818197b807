// Exports write an empty date as 1900-01-01 or the like, so a date before 1971 counts as blank.
import server/scenarios
import ./office { add_files, add_row, output_of, set_up, with_tool }

test "a placeholder doesn't release a hold" with scenarios {
  with_tool(() => {
    set_up(
      "A,a,sales,,,2010-01-01\nB,b,sales,,,2010-01-01",
      holds: "H1,A,1900-01-01,dispute\nH2,B,1970-12-31,",
    )
    add_files(["a/1", "b/1"])
    expect output_of("propose") == """
      There's nothing to propose.

      Kept, though they look overdue (2):
        "A" in "a": it's under hold "H1" ("dispute")
        "B" in "b": it's under hold "H2"

      """
  })
}

test "a placeholder for an end date keeps the contract and its parent" with scenarios {
  with_tool(() => {
    set_up("""
      A,a,sales,,,2010-01-01
      B,b,sales,A,,1899-12-30
      C,c,sales,,,0015-03-31
      D,d,sales,,,1970-12-31
      E,e,sales,,,
      """)
    add_files(["a/1", "b/1", "c/1", "d/1", "e/1"])
    expect output_of("propose") == """
      There's nothing to propose.

      Kept, though they look overdue (5):
        "A" in "a": "B" is under it and must stay: a date on contracts.csv line 3 is before 1971, so it counts as blank
        "B" in "b": a date on contracts.csv line 3 is before 1971, so it counts as blank
        "C" in "c": a date on contracts.csv line 4 is before 1971, so it counts as blank
        "D" in "d": a date on contracts.csv line 5 is before 1971, so it counts as blank
        "E" in "e": a date on contracts.csv line 6 is blank or isn't YYYY-MM-DD

      """
  })
}

test "a placeholder in an amendment keeps the contract" with scenarios {
  with_tool(() => {
    amendments = """
      A,amendment,2009-06-01,2012-01-01
      A,amendment,1900-01-01,2040-01-01
      B,amendment,1900-01-01,1900-01-01
      """

    set_up("A,a,sales,,,2010-01-01\nB,b,sales,,,2010-01-01", amendments)
    add_files(["a/1", "b/1"])
    expect output_of("propose") == """
      There's nothing to propose.

      Kept, though they look overdue (2):
        "A" in "a": a date on amendments.csv line 3 is before 1971, so it counts as blank
        "B" in "b": a date on amendments.csv line 4 is before 1971, so it counts as blank

      """
  })
}

test "the first day of 1971 is a real date, and so is an earlier start" with scenarios {
  with_tool(() => {
    contracts = """
      A,a,deeds,,1955-06-01,1971-01-01
      B,b,deeds,,1900-01-01,1980-01-01
      C,c,sales,,,2010-01-01
      """

    set_up(contracts, "B,renewal,1971-01-01,1990-01-01", "H1,C,1971-01-01,settled")
    add_row("retention.csv", "deeds,200 years")
    add_files(["a/1", "b/1"])
    expect output_of("propose")
      == "There's nothing to propose.\n\nKept, though they look overdue (0):\n"
  })
}
