// Opens a batch that was saved before placeholder dates counted as blank, and before batches listed
// the holds that weren't found. Its files are exactly as that program wrote them.
import server/scenarios { read_file, remove_file, run_command, write_file }
import ./office { add_files, destroyed_in, has_file, output_of, set_up, with_tool }

const item = `{"contract":"A","folder":"a","basis":"end date 1899-12-30, retention 7 years",`
  + `"entries":[{"path":"a","content":"folder","has_other_links":false},`
  + `{"path":"a/1","content":{"file":{"size":3,`
  + `"sha256":"773232abe9343f0e102f8248423fc6ceec7d0ac3f4f0144ab3bd88a0611be529"}},`
  + `"has_other_links":false}]}`

const proposal = `{"signature":{"at":"2027-01-07T09:00:00.023482Z","user":0},`
  + `"register":"/here/register","archive":"/here/archive","items":[`
  + item
  + `],"kept":[]}`

const approval = `{"by":"Ann","signature":{"at":"2027-01-07T09:00:00.049742Z","user":0},`
  + `"fingerprint":"4aa7e0fa507e708388a2ad3249cafa64944e3ac99b4fc1e0abaa3bcf53508897"}`

const removal = `{"done":{"item":`
  + item
  + `,"started":{"at":"2027-01-07T09:00:02.089142Z","user":0},`
  + `"finished":{"at":"2027-01-07T09:00:02.113382Z","user":0},"was_interrupted":false}}`

const closing = `{"signature":{"at":"2027-01-07T09:00:02.123482Z","user":0},`
  + `"stayed":[],"kept":[],"was_canceled":false}`

const record = """
  Disposal record of batch 1
  Archive:  "/here/archive"
  Register: "/here/register"
  Proposed: 2027-01-07T09:00:00.023482Z (user 0), SHA-256 4aa7e0fa507e708388a2ad3249cafa64944e3ac99b4fc1e0abaa3bcf53508897
  Approved: 2027-01-07T09:00:00.049742Z (user 0), by "Ann"
  Closed:   2027-01-07T09:00:02.123482Z (user 0)

  Destroyed (1):
    "A" in "a": 1 file, 3 bytes, at 2027-01-07T09:00:02.113382Z (user 0) (end date 1899-12-30, retention 7 years)
      "a": folder
      "a/1": 3 bytes, SHA-256 773232abe9343f0e102f8248423fc6ceec7d0ac3f4f0144ab3bd88a0611be529

  In the batch, but not destroyed (0):

  Kept, though they look overdue (0):

  """

// A is in the batch, and the register now says that it `ends` on this date. C is held and missing.
fn with_old_approval(ends: Str, scene: fn()) {
  with_tool(() => {
    set_up("A,a,sales,,,{ends}\nC,a-c,sales,,,2010-01-31", holds: "H1,C,,dispute")
    write_file("records/batch-1/proposal.json", proposal)
    write_file("records/batch-1/approval.json", approval)
    add_files(["a/1"])
    scene()
  })
}

test "an old record reads exactly as it did, and is written again the same" with scenarios {
  with_old_approval("1899-12-30", () => {
    write_file("records/batch-1/removals/1.json", removal)
    write_file("records/batch-1/closing.json", closing)
    write_file("records/batch-1/record.txt", record)
    expect output_of("show 1") == record and output_of("run 1") == record

    remove_file("records/batch-1/record.txt")
    expect output_of("run 1") == record and read_file("records/batch-1/record.txt") == record
  })
}

test "an old batch is shown and canceled as it was proposed" with scenarios {
  with_old_approval("1899-12-30", () => {
    expect output_of(each("show 1", "cancel 1")).ends_with("Kept, though they look overdue (0):\n")
  })
}

test "an old approval still runs, and its record has the holds that weren't found" with scenarios {
  with_old_approval("2010-01-31", () => {
    text = output_of("run 1")
    expect destroyed_in(text) == ["a", "a/1"]
    expect text.contains("On hold, but not found (1):\n  \"C\" in \"a-c\": ")
  })
}

test "an old approval doesn't destroy a folder that was due by a placeholder" with scenarios {
  with_old_approval("1899-12-30", () => {
    result = run_command("run 1")
    expect has_file("a/1") and result.exit_code == 1
    expect result.stdout.contains(
      `"A" in "a": a date on contracts.csv line 2 is before 1971, so it counts as blank`
    )
  })
}
