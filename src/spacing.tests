// White space and invisible characters in a counterparty's name.
import server/scenarios
import ./main
import ./office { add_files, output_of, set_up_wide }

fn with_tool(scene: fn()) { scenarios.run(main.main, autostart: false, scene) }

test "a hold covers a contract however the words of its counterparty are spaced" with scenarios {
  contracts = """
    A,a,sales,,,2010-01-31,Acme\u{a0}Ltd
    B,b,sales,,,2010-01-31,Acme Ltd
    C,c,sales,,,2010-01-31,Beta and ACME  LTD
    D,d,sales,,,2010-01-31,"Acme \r\nLtd"
    E,e,sales,,,2010-01-31,Acme\tLtd
    F,f,sales,,,2010-01-31,Ac\u{ad}me \u{200b} Ltd
    G,g,sales,,,2010-01-31,AcmeLtd
    I,i,sales,,,2010-01-31,Acme\u{200b}Ltd
    """

  with_tool(() => {
    set_up_wide(contracts, "H1,,,dispute,Acme Ltd,")
    add_files(["a/1", "b/1", "c/1", "d/1", "e/1", "f/1", "g/1", "i/1"])
    expect output_of("holds") == """
      Holds in force: 1

      Hold "H1" covers (6):
        "A" in "a": found
        "B" in "b": found
        "C" in "c": found
        "D" in "d": found
        "E" in "e": found
        "F" in "f": found

      """
  })
}

test "a hold's own spacing doesn't count, but the gap between two words does" with scenarios {
  with_tool(() => {
    set_up_wide(
      "A,a,sales,,,2010-01-31,Acme Ltd\nB,b,sales,,,2010-01-31,Isaac Meyer",
      "H1,,,dispute,\u{200b} acme \u{a0}ltd\u{feff},\nH2,,,audit,acme,",
    )
    add_files(["a/1", "b/1"])
    expect output_of("review --on 2091-01-07") == """
      Review of 2091-01-07

      Due (1):
        "B" in "b": disposal date 2017-02-01 (end date 2010-01-31, retention 7 years)

      Staying (1):
        "A" in "a": disposal date 2017-02-01, on hold

      Not in the archive (0):

      Kept, though they look overdue (1):
        "A" in "a": it's under hold "H1" ("dispute") and hold "H2" ("audit")

      """
  })
}

test "a counterparty with nothing to see is blank" with scenarios {
  with_tool(() => {
    set_up_wide(
      "A,a,sales,,,2010-01-31,\u{200b}\nB,b,sales,,,2010-01-31,Acme Ltd",
      "H1,,,dispute,Acme Ltd,",
    )
    add_files(["a/1", "b/1"])
    expect output_of("propose") == """
      There's nothing to propose.

      Kept, though they look overdue (2):
        "A" in "a": it's under hold "H1" ("dispute") since the counterparty is blank
        "B" in "b": it's under hold "H1" ("dispute")

      """
  })
}
