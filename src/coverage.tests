// `dispose holds`, on a simulated machine.
import file_details
import io
import server/scenarios { write_file }
import ./office { add_files, on_disk, output_of, refusal_of, set_up, set_up_wide, with_tool }

test "each hold in force lists what it names or matches, and all that's under that" with scenarios {
  contracts = """
    B1,b1,sales,B,,2010-01-01,
    A,a,sales,,,2090-01-01,Acme
    AL,al,property,A,,2010-01-01,
    B,b,sales,,,2010-01-01,Beta
    BL,bl,property,B,,2010-01-01,Beta
    G,g,sales,,,2010-01-01,Gamma
    G,g,sales,,,2010-01-01,Acme
    X,x,sales,,,2010-01-01,
    """

  holds = """
    H9,,,leases,acme,property
    H1,,,dispute,Acme,
    H2,,2020-01-01,settled,Beta,
    H9,BL,,leases,,
    H1,A,,dispute,,
    H9,B,2020-01-01,leases,,
    H4,,,probe,Gamma,property
    """

  with_tool(() => {
    set_up_wide(contracts, holds)
    add_files(["b1/1", "a/1", "al/1", "b/1", "g/1", "x/1"])
    expect output_of("holds") == """
      Holds in force: 3

      Hold "H9" covers (2):
        "AL" in "al": found
        "BL" in "bl": not found

      Hold "H1" covers (4):
        "A" in "a": found
        "AL" in "al": found
        "G" in "g": found
        "X" in "x": found

      Hold "H4" covers (0):

      """
  })
}

test "with no hold in force there's just one line, and no records folder is made" with scenarios {
  with_tool(() => {
    set_up("A,a,sales,,,2010-01-01", holds: "H1,A,2020-01-01,settled")
    add_files(["a/1"])
    expect output_of("holds") == "Holds in force: 0\n"
    expect not on_disk(() => io.exists("records"))
  })
}

test "a hold's place is that of its first row in force" with scenarios {
  with_tool(() => {
    set_up("A,a,sales,,,", holds: "H1,A,2020-01-01,\n\"H\n2\",A,,\nH1,A,,")
    add_files(["a"])  // A file isn't a folder.
    expect output_of("holds") == """
      Holds in force: 2

      Hold "H\\x0a2" covers (1):
        "A" in "a": not found

      Hold "H1" covers (1):
        "A" in "a": not found

      """
  })
}

test "a mistake in the register refuses the report" with scenarios {
  with_tool(() => {
    set_up_wide(
      "A,a,sales,,,2010-01-01,Acme\nX,x,sales,,,2010-01-01,",
      "H1,,,audit,,sales\nH2,,2020-01-01,audit,,Sales",
    )
    add_files(["a/1", "x/1"])
    expect refusal_of("holds").contains("holds.csv line 3: ")
  })
}

test "a folder that's reached by a link refuses the report" with scenarios {
  with_tool(() => {
    set_up("A,a,sales,,,\nB,b,sales,,,", holds: "H1,B,,")
    add_files(["a/1"])
    on_disk(() => file_details.make_symlink("a", "archive/b"))
    expect refusal_of("holds").contains(`"B" reaches its folder by a symbolic link`)
  })
}

test "it reads a spreadsheet's export from the folders that the options name" with scenarios {
  with_tool(() => {
    set_up("A,a/,sales,,,2010-01-31\nB,b,sales,A,,2010-01-31")
    on_disk(() => io.rename("register", "lists"))
    write_file(
      "lists/holds.csv",
      "\u{feff}Reason, Contract ,Lawyer,Released,Hold\r\n\"Smith, Jones\",A,Ann,,H1\r\n,,,,\r\n",
    )
    write_file("files/a/1", "")
    expect output_of("--register lists --archive files holds") == """
      Holds in force: 1

      Hold "H1" covers (2):
        "A" in "a": found
        "B" in "b": not found

      """
  })
}
