// Holds that are on a category, and not on one contract.
import server/scenarios { run_command, write_file }
import ./main
import ./office { add_files, add_row, approve_batch, destroyed_in, has_file, output_of, set_up }

fn with_register(contracts: Str, holds: Str, scene: fn()) {
  scenarios.run(main.main, autostart: false, () => {
    set_up(contracts)
    add_row("retention.csv", "property,18 months")
    write_file("register/holds.csv", "hold,contract,released,reason,category\n{holds}")
    scene()
  })
}

test "a hold on a category is a hold on each contract in it" with scenarios {
  contracts = """
    MSA,msa,sales,,,2010-01-01
    LEASE,lease,property,MSA,,2010-01-01
    REPAIR,repair,sales,LEASE,,2010-01-01
    LOST,lost,property,,,2090-01-01
    """

  holds = "H1,,,audit,property\nH2,LEASE,,,\nH3,,2027-01-06,,sales\nH4,,2027-01-07,,property"
  with_register(contracts, holds, () => {
    add_files(["msa/1", "lease/1", "repair/1"])
    expect output_of("propose") == """
      There's nothing to propose.

      Kept, though they look overdue (3):
        "MSA" in "msa": "LEASE" is under it and must stay: it's under hold "H1" ("audit") and hold "H2" and hold "H4"
        "LEASE" in "lease": it's under hold "H1" ("audit") and hold "H2" and hold "H4"
        "REPAIR" in "repair": it's under hold "H1" ("audit") and hold "H2" and hold "H4" on the agreement "LEASE" above it

      On hold, but not found (1):
        "LOST" in "lost": it's under hold "H1" ("audit") and hold "H4"

      """
  })
}

test "a hold on a category that's placed after approval keeps just that category" with scenarios {
  with_register("A,a,sales,,,2010-01-01\nL,l,property,,,2010-01-01", "", () => {
    add_files(["a/1", "l/1"])
    approve_batch()
    add_row("holds.csv", "H1,,,,property")
    result = run_command("run 1")
    expect result.exit_code == 1 and destroyed_in(result.stdout) == ["a", "a/1"] and has_file("l/1")
  })
}
