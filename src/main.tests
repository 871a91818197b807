// These tests run the real main on a simulated machine.
import file_details
import io
import server/scenarios { move_clock, read_file, run_command, write_file }
import ./office {
  add_files, add_row, approve_batch, destroyed_in, has_file, on_disk, output_of, refusal_of, set_up,
  with_approved_batch, with_tool,
}

test "a review dates every folder, and explains those that look overdue" with scenarios {
  with_tool(() => {
    contracts = """
      OLD,acme/old,sales,,,2010-01-31
      RENEWED,acme/renewed,sales,,,2010-01-31
      HELD,held,sales,,,2010-01-31
      NEW,new,sales,,,2026-01-31
      GONE,gone,sales,,,2001-01-31
      """

    set_up(contracts, "RENEWED,renewal,2010-01-01,2025-01-31", "H1,HELD,,")
    add_files(["acme/old/a", "acme/renewed/a", "acme/stray/a", "held/a", "new/a"])
    expect output_of("review") == """
      Review of 2027-01-07

      Due (1):
        "OLD" in "acme/old": disposal date 2017-02-01 (end date 2010-01-31, retention 7 years)

      Staying (3):
        "RENEWED" in "acme/renewed": disposal date 2032-02-01
        "HELD" in "held": disposal date 2017-02-01, on hold
        "NEW" in "new": disposal date 2033-02-01

      Not in the archive (1):
        "GONE" in "gone": disposal date 2008-02-01

      Kept, though they look overdue (3):
        "RENEWED" in "acme/renewed": it isn't due until 2032-02-01 (end date 2025-01-31 by the renewal signed on 2010-01-01, retention 7 years)
        "HELD" in "held": it's under hold "H1"
        "acme/stray": it isn't in the register

      """
  })
}

test "a contract can't reach into another's folder by a link" with scenarios {
  with_tool(() => {
    set_up("A,a,sales,,,2010-01-31\nB,{each("b", "b/annex")},sales,,,2010-01-31", holds: "H,B,,")
    add_files(["a/annex/1"])
    on_disk(() => file_details.make_symlink("a", "archive/b"))
    expect refusal_of("review").contains(`"B" reaches its folder by a symbolic link`)
  })
}

test "a proposal lists what's due, and why the rest is kept" with scenarios {
  with_tool(() => {
    set_up("A,a,sales,,,2010-01-31\nB,b,sales,,,")
    add_files(["a/1", "b/1"])
    expect output_of("propose").starts_with("Batch 1 is waiting for approval.\n")
    expect output_of("show 1").ends_with("""
      To destroy (1):
        "A" in "a": 1 file, 3 bytes (end date 2010-01-31, retention 7 years)
          "a": folder
          "a/1": 3 bytes, SHA-256 773232abe9343f0e102f8248423fc6ceec7d0ac3f4f0144ab3bd88a0611be529

      Kept, though they look overdue (1):
        "B" in "b": a date on contracts.csv line 3 is blank or isn't YYYY-MM-DD

      """)

    expect output_of("propose").starts_with("Batch 2 ")
    expect refusal_of("show 3") == "dispose: there's no batch 3\n"
  })
}

test "a parent isn't proposed while a folder under it can't be" with scenarios {
  with_tool(() => {
    set_up(
      each("", "NEW,new,sales,,,2026-01-31\n") + "A,a,sales,,,2010-01-31\nB,b,sales,A,,2010-01-31"
    )
    add_files(["a/1", "b"])
    expect output_of("propose") == """
      There's nothing to propose.

      Kept, though they look overdue (2):
        "A" in "a": "B" is under it and stays: "b" isn't a folder
        "B" in "b": "b" isn't a folder

      """
  })
}

test "the records and the register can't be kept in the archive" with scenarios {
  with_tool(() => {
    set_up("A,a,sales,,,2010-01-31")
    add_files(["a/1"])
    expect refusal_of("{each("--records", "--register")} archive/a/x {each("propose", "run 1")}")
      .contains("outside the archive")
  })
}

test "an approval is given once, by name, to one exact proposal" with scenarios {
  with_tool(() => {
    set_up("A,a,sales,,,2010-01-31")
    add_files(["a/1"])
    _ = output_of("propose")
    expect refusal_of("approve 1 --by ' '").contains("can't be blank")
    expect output_of("approve 1 --by Ann").starts_with("Batch 1 is approved.")
    expect refusal_of("approve 1 --by Bo") == "dispose: batch 1 is already approved\n"
    expect output_of("show 1").contains(`(user 0), by "Ann"`)

    proposal = read_file("records/batch-1/proposal.json") else panic("it was saved")
    write_file("records/batch-1/proposal.json", proposal.replace("a/1", "a/2"))
    expect refusal_of("show 1").contains("has changed since it was approved")
  })
}

test "a run destroys the batch, and writes its record" with scenarios {
  with_approved_batch(() => {
    record = output_of("run 1")
    expect destroyed_in(record) == ["lease", "lease/1", "msa", "msa/1", "msa/order", "msa/order/1"]
    expect not has_file(each("msa/1", "msa/order/1", "lease/1"))
    expect read_file("records/batch-1/record.txt") == record
    expect output_of("show 1") == record and output_of("run 1") == record
  })
}

test "nothing goes without approval, or by another register" with scenarios {
  with_approved_batch(() => {
    _ = output_of("propose")
    expect refusal_of("run 2") == "dispose: batch 2 isn't approved\n"
    write_file("other/holds.csv", "")
    expect refusal_of("{each("--register", "--archive")} other run 1").contains("was proposed for")
    expect has_file("lease/1")
  })
}

// What can happen to the order between its approval and the run.
table LateChange | reason: Str {
  held           | `it's under hold "H1"`
  renewed        | "it isn't due until 2037-01-02"
  contradicted   | "it's listed as ending on both 2011-01-31 and 2011-02-28"
  file_added     | `"msa/order/2" was added after the proposal`
  file_edited    | `"msa/order/1" was changed after the proposal`
}

test "a change after approval keeps the folder and its parent" with scenarios {
  change = each(LateChange.all)
  with_approved_batch(() => {
    match change {
      :held => add_row("holds.csv", "H1,ORDER,,")
      :renewed => add_row("amendments.csv", "ORDER,renewal,2011-01-01,2030-01-01")
      :contradicted => add_row("contracts.csv", "ORDER,msa/order,sales,MSA,,2011-02-28")
      :file_added => add_files(["msa/order/2"])
      :file_edited => write_file("archive/msa/order/1", "msa/order/X")
    }

    result = run_command("run 1")
    expect result.exit_code == 1 and destroyed_in(result.stdout) == ["lease", "lease/1"]
    expect result.stdout.contains(`"ORDER" in "msa/order": ` + change.reason)
    expect result.stdout.contains(`"MSA" in "msa": "ORDER" is under it`)
    expect has_file("msa/1") and has_file("msa/order/1")
  })
}

fn set_mode(path: Str, mode: Int) {
  on_disk(() => file_details.set_metadata(io.Folder.open_to_edit("archive"), path, mode: mode))
}

test "a contract in a folder that can't be listed doesn't stop its batch" with scenarios {
  with_tool(() => {
    set_up("A,a,sales,,,2010-01-31\nB,legal/b,sales,,,2010-01-31")
    add_files(["a/1", "legal/b/1"])
    set_mode("legal", 0o111)
    approve_batch()
    result = run_command("run 1")
    expect result.exit_code == 1 and destroyed_in(result.stdout) == ["a", "a/1"]
    expect result.stdout.contains(`"B" in "legal/b": "legal" can't be emptied: access is denied`)
  })
}

test "whatever a folder's mode, a contract goes or stays whole and its batch ends" with scenarios {
  folders: List<Text> = ["eu/de/b", "eu/de/b/annex", "eu/de/b/empty"]
  files: List<Text> = ["eu/de/b/1", "eu/de/b/annex/1"]
  (path, mode) = (each(folders + ["eu", "eu/de"]), each(0..=7) * 0o111)
  is_set_late = each(false, true)
  with_tool(() => {
    set_up("A,a,sales,,,2010-01-31\nB,eu/de/b,sales,,,2010-01-31")
    add_files(["a/1", "eu/de/b/1", "eu/de/b/annex/1"])
    on_disk(() => io.make_folders("archive/eu/de/b/empty"))
    if not is_set_late { set_mode(path, mode) }
    approve_batch()
    if is_set_late { set_mode(path, mode) }

    record = run_command("run 1").stdout
    expect not record.contains("isn't in the register")
    if destroyed_in(record) == (folders + files + ["a", "a/1"]).sorted() { return }
    expect mode is not 0o555 | 0o777
    expect destroyed_in(record) == ["a", "a/1"] and record.contains(`"B" in "eu/de/b": `)
    set_mode(path, 0o755)
    expect files.all(file => has_file(file))
  })
}

test "a link that's made after approval can't lead a held contract into the batch" with scenarios {
  with_approved_batch(() => {
    add_row("contracts.csv", "HELD,{each("held", "held/order")},sales,,,2010-01-31")
    add_row("holds.csv", "H1,HELD,,")
    on_disk(() => file_details.make_symlink("msa", "archive/held"))
    expect refusal_of("run 1").contains(`"HELD" reaches its folder by a symbolic link`)
    expect has_file("msa/1") and has_file("msa/order/1") and has_file("lease/1")
  })
}

test "an approval doesn't outlast the hold that stopped it" with scenarios {
  with_approved_batch(() => {
    add_row("holds.csv", "H1,LEASE,,")
    expect run_command("run 1").exit_code == 1
    write_file("register/holds.csv", "hold,contract,released,reason\nH1,LEASE,2027-01-01,\n")
    expect run_command("run 1").exit_code == 1 and has_file("lease/1")
  })
}

test "the record accounts for folders that came or went after the proposal" with scenarios {
  with_approved_batch(() => {
    add_row("contracts.csv", "LATE,late,sales,,,2010-01-31")
    add_files(["late/1"])
    _ = output_of("propose")
    add_row("contracts.csv", "LATER,later,sales,,,2010-01-31")
    add_files(["later/1"])
    _ = output_of("approve 2 --by Ann")
    expect output_of("run 2").ends_with(`"LATER" in "later": it isn't in this batch` + "\n")

    again = run_command("run 1")
    expect again.exit_code == 1 and destroyed_in(again.stdout).is_empty()
    expect again.stdout.contains(`"LEASE" in "lease": it's no longer in the archive`)
  })
}

test "a batch that's canceled can't be approved or run" with scenarios {
  with_approved_batch(() => {
    expect output_of("cancel 1").contains(`"LEASE" in "lease": the batch was canceled`)
    expect run_command("run 1").exit_code == 1 and has_file("lease/1")
    expect refusal_of(each("cancel 1", "approve 1 --by Bo"))
      == "dispose: batch 1 is already closed\n"
  })
}

test "what a proposal left out is still explained in its record" with scenarios {
  with_tool(() => {
    set_up("A,a,sales,,,2010-01-31\nB,b,sales,,,2010-01-31", holds: "H1,B,,")
    add_files(["a/1", "b/1"])
    approve_batch()
    write_file("register/holds.csv", "hold,contract,released,reason\n")
    expect output_of(each("run 1", "cancel 1")).ends_with("""
      Kept, though they look overdue (1):
        "B" in "b": it was left out of this batch, because at that time it's under hold "H1"

      """)
  })
}

test "a record says who approved, and when each step was taken" with scenarios {
  with_tool(() => {
    set_up("A,a,sales,,,2010-01-31")
    add_files(["a/1"])
    _ = output_of("propose")
    move_clock(24h)
    _ = output_of("approve 1 --by Ann")
    move_clock(24h)
    lines = output_of("run 1").lines()
    expect lines[3].starts_with("Proposed: 2027-01-07T09:00")
    expect lines[4].starts_with("Approved: 2027-01-08T09:00") and lines[4].ends_with(`by "Ann"`)
    expect lines[5].starts_with("Closed:   2027-01-09T09:00")
    expect lines[8].starts_with(`  "A" in "a": 1 file, 3 bytes, at 2027-01-09T09:00`)
  })
}

test "a stray folder is named at any depth, or else the one that can't be listed" with scenarios {
  with_tool(() => {
    set_up("A,eu/de/acme/a,sales,,,2026-01-31\nB,us/b,sales,,,2026-01-31")
    add_files(["eu/de/acme/a/1", "eu/de/acme/stray/1", "eu/fr/1", "us/b/1"])
    on_disk(() => file_details.chmod("archive/us", 0))
    expect output_of("review").ends_with("""
      Kept, though they look overdue (3):
        "eu/de/acme/stray": it isn't in the register
        "eu/fr": it isn't in the register
        "us": it can't be listed: access is denied

      """)
  })
}
