// What a run makes of the changes since its batch was proposed.
import server/scenarios { run_command, write_file }
import ./office {
  add_files, add_row, approve_batch, destroyed_in, has_file, output_of, set_up, with_approved_batch,
  with_tool,
}

// What can happen to the order between its approval and the run.
table LateChange | reason: Str {
  held           | `it's under hold "H1"`
  renewed        | "it isn't due until 2037-01-02"
  contradicted   | "it's listed as ending on both 2011-01-31 and 2011-02-28"
  file_added     | `"msa/order/2" was added after the proposal`
  file_edited    | `"msa/order/1" was changed after the proposal`
}

test "a change after approval keeps the folder and its parent" with scenarios {
  change = each(LateChange.all)
  with_approved_batch(() => {
    match change {
      :held => add_row("holds.csv", "H1,ORDER,,")
      :renewed => add_row("amendments.csv", "ORDER,renewal,2011-01-01,2030-01-01")
      :contradicted => add_row("contracts.csv", "ORDER,msa/order,sales,MSA,,2011-02-28")
      :file_added => add_files(["msa/order/2"])
      :file_edited => write_file("archive/msa/order/1", "msa/order/X")
    }

    result = run_command("run 1")
    expect result.exit_code == 1 and destroyed_in(result.stdout) == ["lease", "lease/1"]
    expect result.stdout.contains(`"ORDER" in "msa/order": ` + change.reason)
    expect result.stdout.contains(`"MSA" in "msa": "ORDER" is under it`)
    expect has_file("msa/1") and has_file("msa/order/1")
  })
}

test "an approval doesn't outlast the hold that stopped it" with scenarios {
  with_approved_batch(() => {
    add_row("holds.csv", "H1,LEASE,,")
    expect run_command("run 1").exit_code == 1
    write_file("register/holds.csv", "hold,contract,released,reason\nH1,LEASE,2027-01-01,\n")
    expect run_command("run 1").exit_code == 1 and has_file("lease/1")
  })
}

test "the record accounts for folders that came or went after the proposal" with scenarios {
  with_approved_batch(() => {
    add_row("contracts.csv", "LATE,late,sales,,,2010-01-31")
    add_files(["late/1"])
    _ = output_of("propose")
    add_row("contracts.csv", "LATER,later,sales,,,2010-01-31")
    add_files(["later/1"])
    _ = output_of("approve 2 --by Ann")
    expect output_of("run 2").ends_with(`"LATER" in "later": it isn't in this batch` + "\n")

    again = run_command("run 1")
    expect again.exit_code == 1 and destroyed_in(again.stdout).is_empty()
    expect again.stdout.contains(`"LEASE" in "lease": it's no longer in the archive`)
  })
}

test "what a proposal left out is still explained in its record" with scenarios {
  with_tool(() => {
    set_up("A,a,sales,,,2010-01-31\nB,b,sales,,,2010-01-31", holds: "H1,B,,")
    add_files(["a/1", "b/1"])
    approve_batch()
    write_file("register/holds.csv", "hold,contract,released,reason\n")
    expect output_of(each("run 1", "cancel 1")).ends_with("""
      Kept, though they look overdue (1):
        "B" in "b": it was left out of this batch, because at that time it's under hold "H1"

      """)
  })
}
