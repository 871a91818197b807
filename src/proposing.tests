// `dispose propose`, on a simulated machine.
import server/scenarios
import ./office { add_files, output_of, refusal_of, set_up, with_tool }

test "a proposal lists what's due, and why the rest is kept" with scenarios {
  with_tool(() => {
    set_up("A,a,sales,,,2010-01-31\nB,b,sales,,,")
    add_files(["a/1", "b/1"])
    expect output_of("propose").starts_with("Batch 1 is waiting for approval.\n")
    expect output_of("show 1").ends_with("""
      To destroy (1):
        "A" in "a": 1 file, 3 bytes (end date 2010-01-31, retention 7 years)
          "a": folder
          "a/1": 3 bytes, SHA-256 773232abe9343f0e102f8248423fc6ceec7d0ac3f4f0144ab3bd88a0611be529

      Kept, though they look overdue (1):
        "B" in "b": a date on contracts.csv line 3 is blank or isn't YYYY-MM-DD

      """)

    expect output_of("propose").starts_with("Batch 2 ")
    expect refusal_of("show 3") == "dispose: there's no batch 3\n"
  })
}

test "a parent isn't proposed while a folder under it can't be" with scenarios {
  with_tool(() => {
    set_up(
      each("", "NEW,new,sales,,,2026-01-31\n") + "A,a,sales,,,2010-01-31\nB,b,sales,A,,2010-01-31"
    )
    add_files(["a/1", "b"])
    expect output_of("propose") == """
      There's nothing to propose.

      Kept, though they look overdue (2):
        "A" in "a": "B" is under it and stays: "b" isn't a folder
        "B" in "b": "b" isn't a folder

      """
  })
}

test "nothing is proposed that has a contradictory date or no period" with scenarios {
  contracts = """
    A,a,sales,,,2010-01-31
    A,a,sales,,,2011-01-31
    B,b,sales,,2011-01-01,2010-01-31
    C,c,sales,,,2012-01-31
    D,d,sales,,,2010-01-31
    E,e,sales,,,2010-01-31
    F,f,sales,,,2010-01-31
    G,g,Sales,,,2010-01-31
    """

  amendments = """
    C,renewal,2009-01-01,2011-01-31
    D,renewal,2009-01-01,2011-01-31
    D,renewal,2009-01-01,2012-01-31
    E,amendment,2009-01-01,2008-12-31
    F,renewal,2999-01-01,2999-12-31
    """

  with_tool(() => {
    set_up(contracts, amendments)
    add_files(["a/1", "b/1", "c/1", "d/1", "e/1", "f/1", "g/1"])
    expect output_of("propose") == """
      There's nothing to propose.

      Kept, though they look overdue (7):
        "A" in "a": it's listed as ending on both 2010-01-31 and 2011-01-31
        "B" in "b": its end date of 2010-01-31 is before its start
        "C" in "c": the renewal signed on 2009-01-01 moves its end back to 2011-01-31
        "D" in "d": changes signed on 2009-01-01 give different end dates
        "E" in "e": the amendment signed on 2009-01-01 ends it before that, on 2008-12-31
        "F" in "f": the renewal signed on 2999-01-01 is dated in the future
        "G" in "g": its category isn't in retention.csv

      """
  })
}
