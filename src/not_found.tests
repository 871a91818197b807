// A hold can't protect a folder that isn't where the register says, so people are warned of it.
import server/scenarios { kill, read_file, run_command, start_command }
import ./office {
  add_files, add_row, approve_batch, destroyed_in, has_file, output_of, set_up, with_tool,
}
import ./pauses { pause_anywhere }

const warning = """

  On hold, but not found (1):
    "C" in "a-c": it's under hold "H1" ("dispute")

  """

// C is on hold. The register has it in a-c, but it's really inside the folder of A.
fn with_misspelled_folder(a_ends: Str, scene: fn()) {
  with_tool(() => {
    set_up("A,a,sales,,,{a_ends}\nC,a-c,sales,,,2130-01-01", holds: "H1,C,,dispute")
    add_files(["a/1", "a/c/1"])
    scene()
  })
}

test "a held folder that's missing is named at each step, and stops nothing" with scenarios {
  with_misspelled_folder("2010-01-01", () => {
    for command in ["review", "propose", "show 1", "approve 1 --by Ann", "run 1", "show 1"] {
      expect output_of(command).ends_with(warning)
    }

    record = read_file("records/batch-1/record.txt") else panic("it was saved")
    expect record.ends_with(warning) and destroyed_in(record) == ["a", "a/1", "a/c", "a/c/1"]
    expect (read_file("records/batch-1/closing.json") else panic("it was saved")).contains(
      `"not_found":[{"contract":"C","folder":"a-c","reason":"it's under hold \"H1\" (\"dispute\")"}]`
    )
  })
}

test "it's named even if there's nothing to propose" with scenarios {
  with_misspelled_folder("2140-01-01", () => {
    expect output_of("propose")
      == "There's nothing to propose.\n\nKept, though they look overdue (0):\n" + warning
  })
}

test "every hold in force counts, even one on an agreement above" with scenarios {
  with_tool(() => {
    contracts = """
      MSA,msa,sales,,,2010-01-01
      Z,z,sales,MSA,,2010-01-01
      Y,y,sales,,,2010-01-01
      X,x,sales,,,2010-01-01
      W,w,sales,,,2010-01-01
      V,v,sales,,,2010-01-01
      """

    holds = "H1,MSA,,dispute\nH2,Y,2020-01-01,settled\nH3,W,2999-01-01,audit\nH4,X,1899-12-30,"
    set_up(contracts, holds: holds)
    add_files(["msa/1"])
    expect output_of("propose") == """
      There's nothing to propose.

      Kept, though they look overdue (1):
        "MSA" in "msa": it's under hold "H1" ("dispute")

      On hold, but not found (3):
        "Z" in "z": it's under hold "H1" ("dispute") on the agreement "MSA" above it
        "X" in "x": it's under hold "H4"
        "W" in "w": it's under hold "H3" ("audit")

      """
  })
}

test "a batch keeps the list as it was proposed, but a run makes its own" with scenarios {
  with_misspelled_folder("2010-01-01", () => {
    _ = output_of("propose")
    add_files(["a-c/1"])
    add_row("contracts.csv", "D,d,sales,,,2010-01-01")
    add_row("holds.csv", "H2,D,,")
    expect output_of("approve 1 --by Ann").ends_with(warning)
    expect output_of("show 1").ends_with(warning)

    (command, ending) = each(
      ("cancel 1", warning),
      ("run 1", "\nOn hold, but not found (1):\n  \"D\" in \"d\": it's under hold \"H2\"\n"),
    )

    record = output_of(command)
    expect record.ends_with(ending)

    // Nothing that happens later changes the record.
    add_files(["d/1"])
    expect output_of("show 1") == record and run_command("run 1").stdout == record
  })
}

test "wherever a run is stopped, `show` and the record have the same list" with scenarios {
  set_time_limit(120s)
  is_killed = each(false, true)
  with_misspelled_folder("2010-01-01", () => {
    add_row("contracts.csv", "B,b,sales,C,,2010-01-01")  // This one is held too, but is there.
    add_files(["b/1"])
    approve_batch()
    process = start_command("run 1")
    _ = pause_anywhere(
      () => process.wait_for_exit(5m),
      () => if is_killed { kill() } else { process.signal(:term) },
    )

    expect output_of("show 1").ends_with(warning) and output_of("run 1").ends_with(warning)
  })
}

test "a hold that arrives while files are still going is in the record" with scenarios {
  set_time_limit(120s)
  with_tool(() => {
    set_up("A,a,sales,,,2010-01-01\nC,a-c,sales,,,2130-01-01")
    add_files(["a/c/1"])
    approve_batch()
    (record, was_in_time) = pause_anywhere(
      () => output_of("run 1"),
      () => {
        add_row("holds.csv", "H1,C,,dispute")
        has_file("a/c/1")
      },
    )

    if was_in_time == true { expect record.ends_with(warning) }
  })
}
