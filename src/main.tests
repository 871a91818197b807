// A batch's steps from proposal to record, and the commands that are refused on the way.
import server/scenarios { move_clock, read_file, run_command, write_file }
import ./office {
  add_files, destroyed_in, has_file, output_of, refusal_of, set_up, with_approved_batch, with_tool,
}

test "the records and the register can't be kept in the archive" with scenarios {
  with_tool(() => {
    set_up("A,a,sales,,,2010-01-31")
    add_files(["a/1"])
    expect refusal_of("{each("--records", "--register")} archive/a/x {each("propose", "run 1")}")
      .contains("outside the archive")
  })
}

test "an approval is given once, by name, to one exact proposal" with scenarios {
  with_tool(() => {
    set_up("A,a,sales,,,2010-01-31")
    add_files(["a/1"])
    _ = output_of("propose")
    expect refusal_of("approve 1 --by ' '").contains("can't be blank")
    expect output_of("approve 1 --by Ann").starts_with("Batch 1 is approved.")
    expect refusal_of("approve 1 --by Bo") == "dispose: batch 1 is already approved\n"
    expect output_of("show 1").contains(`(user 0), by "Ann"`)

    proposal = read_file("records/batch-1/proposal.json") else panic("it was saved")
    write_file("records/batch-1/proposal.json", proposal.replace("a/1", "a/2"))
    expect refusal_of("show 1").contains("has changed since it was approved")
  })
}

test "a run destroys the batch, and writes its record" with scenarios {
  with_approved_batch(() => {
    record = output_of("run 1")
    expect destroyed_in(record) == ["lease", "lease/1", "msa", "msa/1", "msa/order", "msa/order/1"]
    expect not has_file(each("msa/1", "msa/order/1", "lease/1"))
    expect read_file("records/batch-1/record.txt") == record
    expect output_of("show 1") == record and output_of("run 1") == record
  })
}

test "nothing goes without approval, or by another register" with scenarios {
  with_approved_batch(() => {
    _ = output_of("propose")
    expect refusal_of("run 2") == "dispose: batch 2 isn't approved\n"
    write_file("other/holds.csv", "")
    expect refusal_of("{each("--register", "--archive")} other run 1").contains("was proposed for")
    expect has_file("lease/1")
  })
}

test "a batch that's canceled can't be approved or run" with scenarios {
  with_approved_batch(() => {
    expect output_of("cancel 1").contains(`"LEASE" in "lease": the batch was canceled`)
    expect run_command("run 1").exit_code == 1 and has_file("lease/1")
    expect refusal_of(each("cancel 1", "approve 1 --by Bo"))
      == "dispose: batch 1 is already closed\n"
  })
}

test "a record says who approved, and when each step was taken" with scenarios {
  with_tool(() => {
    set_up("A,a,sales,,,2010-01-31")
    add_files(["a/1"])
    _ = output_of("propose")
    move_clock(24h)
    _ = output_of("approve 1 --by Ann")
    move_clock(24h)
    lines = output_of("run 1").lines()
    expect lines[3].starts_with("Proposed: 2027-01-07T09:00")
    expect lines[4].starts_with("Approved: 2027-01-08T09:00") and lines[4].ends_with(`by "Ann"`)
    expect lines[5].starts_with("Closed:   2027-01-09T09:00")
    expect lines[8].starts_with(`  "A" in "a": 1 file, 3 bytes, at 2027-01-09T09:00`)
  })
}
