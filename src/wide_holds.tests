// Holds that are on a counterparty or a category, and not on one contract.
import server/scenarios { run_command }
import ./office {
  add_files, add_row, approve_batch, destroyed_in, has_file, output_of, refusal_of, set_up_wide,
  with_tool,
}
import ./pauses { pause_anywhere }

fn with_register(contracts: Str, holds: Str, scene: fn()) {
  with_tool(() => {
    set_up_wide(contracts, holds)
    scene()
  })
}

test "a hold on a category is a hold on each contract in it" with scenarios {
  contracts = """
    MSA,msa,sales,,,2010-01-01,
    LEASE,lease,property,MSA,,2010-01-01,
    REPAIR,repair,sales,LEASE,,2010-01-01,
    LOST,lost,property,,,2090-01-01,
    """

  holds = "H1,,,audit,,property\nH2,LEASE,,,,\nH3,,2027-01-06,,,sales\nH4,,2027-01-07,,,property"
  with_register(contracts, holds, () => {
    add_files(["msa/1", "lease/1", "repair/1"])
    expect output_of("propose") == """
      There's nothing to propose.

      Kept, though they look overdue (3):
        "MSA" in "msa": "LEASE" is under it and must stay: it's under hold "H1" ("audit") and hold "H2" and hold "H4"
        "LEASE" in "lease": it's under hold "H1" ("audit") and hold "H2" and hold "H4"
        "REPAIR" in "repair": it's under hold "H1" ("audit") and hold "H2" and hold "H4" on the agreement "LEASE" above it

      On hold, but not found (1):
        "LOST" in "lost": it's under hold "H1" ("audit") and hold "H4"

      """
  })
}

test "a hold on a category that's placed after approval keeps just that category" with scenarios {
  with_register("A,a,sales,,,2010-01-01,\nL,l,property,,,2010-01-01,", "", () => {
    add_files(["a/1", "l/1"])
    approve_batch()
    add_row("holds.csv", "H1,,,,,property")
    result = run_command("run 1")
    expect result.exit_code == 1 and destroyed_in(result.stdout) == ["a", "a/1"] and has_file("l/1")
  })
}

test "a hold on a counterparty keeps its contracts, and those above and under them" with scenarios {
  contracts = """
    MSA,msa,sales,,,2010-01-01,ACME Ltd
    SUB,sub,sales,MSA,,2010-01-01,Beta
    FRAME,frame,sales,,,2010-01-01,Beta
    JV,jv,sales,FRAME,,2010-01-01,Beta and Acme Limited
    NDA,nda,sales,,,2090-01-01,Acme
    """

  with_register(contracts, "H1,,,dispute,acme,\nH2,MSA,,audit,,\nH1,,,dispute,Acme L,", () => {
    add_files(["msa/1", "sub/1", "frame/1", "jv/1"])
    expect output_of("propose") == """
      There's nothing to propose.

      Kept, though they look overdue (4):
        "MSA" in "msa": it's under hold "H1" ("dispute") and hold "H2" ("audit")
        "SUB" in "sub": it's under hold "H1" ("dispute") and hold "H2" ("audit") on the agreement "MSA" above it
        "FRAME" in "frame": "JV" is under it and must stay: it's under hold "H1" ("dispute")
        "JV" in "jv": it's under hold "H1" ("dispute")

      On hold, but not found (1):
        "NDA" in "nda": it's under hold "H1" ("dispute")

      """
  })
}

test "a blank counterparty is that of the agreement above, or else anyone's" with scenarios {
  contracts = """
    A,a,sales,,,2010-01-01,Acme
    A1,a1,sales,A,,2010-01-01,
    X,x,sales,,,2010-01-01,
    X1,x1,sales,X,,2010-01-01,Beta
    L,l,property,,,2010-01-01,Beta
    """

  holds = "H1,,,dispute,Acme,\nH2,,1900-01-01,,,property\nH3,,2020-01-01,settled,Beta,"
  with_register(contracts, holds, () => {
    add_files(["a/1", "a1/1", "x/1", "x1/1", "l/1"])
    expect output_of("propose") == """
      There's nothing to propose.

      Kept, though they look overdue (5):
        "A" in "a": it's under hold "H1" ("dispute")
        "A1" in "a1": it's under hold "H1" ("dispute")
        "X" in "x": it's under hold "H1" ("dispute") since the counterparty is blank
        "X1" in "x1": it's under hold "H1" ("dispute") since the counterparty is blank on the agreement "X" above it
        "L" in "l": it's under hold "H2"

      """
  })
}

test "a mistyped hold is named by its line" with scenarios {
  (holds, line) = each(
    ("H1,,,dispute,Acme,\nH2,,,dispute,Amce,", 3),
    ("H1,X,,dispute,Acme,", 2),
    ("H1,,,audit,,sales\nH2,,2020-01-01,audit,,Sales", 3),
  )

  with_register("A,a,sales,,,2010-01-01,Acme\nX,x,sales,,,2010-01-01,", holds, () => {
    add_files(["a/1", "x/1"])
    expect refusal_of(each("propose", "review")).contains("holds.csv line {line}: ")
  })
}

// Each of these rows brings B under a hold on a counterparty or a category.
table LateRow              | file_name: Str  | row: Str {
  on_its_counterparty      | "holds.csv"     | "H2,,,,beta,"
  on_its_category          | "holds.csv"     | "H2,,,,,property"
  its_new_counterparty     | "contracts.csv" | "B,b,property,P,,2010-01-01,Acme"
  its_parents_counterparty | "contracts.csv" | "P,p,sales,,,2090-01-01,Acme"
}

test "a hold or a counterparty that's saved during the run stops it at the next file"
    with scenarios {
  set_time_limit(300s)
  late = each(LateRow.all)
  contracts = """
    A,a,sales,,,2090-01-01,Acme
    P,p,sales,,,2090-01-01,Beta
    B,b,property,P,,2010-01-01,
    """

  files: List<Text> = ["b/1", "b/2", "b/3"]
  with_register(contracts, "H1,,,,acme,", () => {
    add_files(files.map(path => path[..]))
    approve_batch()
    (result, held) = pause_anywhere(
      () => run_command("run 1"),
      () => {
        add_row(late.file_name, late.row)
        files.filter(path => has_file(path))
      },
    )

    // Only a removal that had already passed its check can still happen.
    there = held else []
    expect there.count(path => not has_file(path)) <= 1
    if there.size > 1 {
      expect result.exit_code == 1 and result.stdout.contains(`"B" in "b": it's under hold`)
    }

    expect destroyed_in(result.stdout).filter(path => path != "b")
      == files.filter(path => not has_file(path))
  })
}
