// Opens a batch whose files are written out here, so that what's printed of it can be known
// exactly.
import server/scenarios { run_command, write_file }
import ./office { has_file, output_of, refusal_of, set_up, with_tool }

const signed = `{"file":{"size":7,`
  + `"sha256":"ad093de033f89b590459503f94d25ea4a36fd044f7ce6d674f43e0d8412161f9"}}`

const item_a = `{"contract":"A","folder":"a","basis":"end date 2010-01-31, retention 7 years",`
  + `"entries":[{"path":"a","content":"folder","has_other_links":false},`
  + `{"path":"a/signed.txt","content":`
  + signed
  + `,"has_other_links":false}]}`

const folder_b = `{"path":"b","content":"folder","has_other_links":false},`

const item_b = `{"contract":"B","folder":"b","basis":"end date 2010-01-31, retention 7 years",`
  + `"entries":[`
  + folder_b
  + `{"path":"b/signed.txt","content":`
  + signed
  + `,"has_other_links":false}]}`

const proposal = `{"signature":{"at":"2027-01-04T09:00:00Z","user":1000},`
  + `"register":"/office/register","archive":"/office/archive","items":[`
  + item_a
  + ","
  + item_b
  + `],"kept":[],"not_found":[]}`

const approval = `{"by":"Ann","signature":{"at":"2027-01-04T10:00:00Z","user":1000},`
  + `"fingerprint":"642f6fa9fc203f29235e12aa23f1f10003b4ffa74c48c90eaab9440a8e53a7f3"}`

const plan_for_a = `{"planned":{"item":`
  + item_a
  + `,"started":{"at":"2027-01-04T11:06:00Z","user":1000},"archive_inode":2,"read_only":[]}}`

const canceled = `{"signature":{"at":"2027-01-04T12:00:00Z","user":1000},"stayed":[`
  + `{"contract":"A","folder":"a","reason":"the batch was canceled"},`
  + `{"contract":"B","folder":"b","reason":"the batch was canceled"}],`
  + `"kept":[],"not_found":[],"was_canceled":true}`

fn done(item: Str, was_interrupted: Bool) -> Text {
  `{"done":{"item":`
    + item
    + `,"started":{"at":"2027-01-04T11:00:00Z","user":1000},`
    + `"finished":{"at":"2027-01-04T11:05:00Z","user":1000},"was_interrupted":`
    + "{was_interrupted}"
    + `}}`
}

// Batch 1 has A and B, and was approved for another register and another archive.
fn with_saved_batch(scene: fn()) {
  with_tool(() => {
    set_up("A,a,sales,,,2010-01-31\nB,b,sales,,,2010-01-31")
    write_file("archive/a/signed.txt", "signed\n")
    write_file("records/batch-1/proposal.json", proposal)
    write_file("records/batch-1/approval.json", approval)
    scene()
  })
}

test "a batch that has begun shows what has gone, and what may have" with scenarios {
  with_saved_batch(() => {
    write_file("records/batch-1/removals/1.json", done(item_b, was_interrupted: false))
    write_file("records/batch-1/removals/2.json", plan_for_a)
    expect output_of("show 1") == """
      Batch 1 has begun. If it isn't running now, run it again or cancel it.
      Archive:  "/office/archive"
      Register: "/office/register"
      Proposed: 2027-01-04T09:00:00.000Z (user 1000), SHA-256 642f6fa9fc203f29235e12aa23f1f10003b4ffa74c48c90eaab9440a8e53a7f3
      Approved: 2027-01-04T10:00:00.000Z (user 1000), by "Ann"

      Destroyed (1):
        "B" in "b": 1 file, 7 bytes, at 2027-01-04T11:05:00.000Z (user 1000) (end date 2010-01-31, retention 7 years)
          "b": folder
          "b/signed.txt": 7 bytes, SHA-256 ad093de033f89b590459503f94d25ea4a36fd044f7ce6d674f43e0d8412161f9

      Begun, and perhaps partly destroyed (1):
        "A" in "a"

      """
  })
}

test "a canceled batch's record has the part of a folder that was found gone" with scenarios {
  with_saved_batch(() => {
    part = item_b.replace(folder_b, "")
    write_file("records/batch-1/removals/1.json", done(part, was_interrupted: true))
    write_file("records/batch-1/closing.json", canceled)
    record = """
      Disposal record of batch 1
      Archive:  "/office/archive"
      Register: "/office/register"
      Proposed: 2027-01-04T09:00:00.000Z (user 1000), SHA-256 642f6fa9fc203f29235e12aa23f1f10003b4ffa74c48c90eaab9440a8e53a7f3
      Approved: 2027-01-04T10:00:00.000Z (user 1000), by "Ann"
      Canceled: 2027-01-04T12:00:00.000Z (user 1000)

      Destroyed (1):
        "B" in "b": IN PART, 1 file, 7 bytes, begun at 2027-01-04T11:00:00.000Z (user 1000), interrupted, and found gone at 2027-01-04T11:05:00.000Z (end date 2010-01-31, retention 7 years)
          "b/signed.txt": 7 bytes, SHA-256 ad093de033f89b590459503f94d25ea4a36fd044f7ce6d674f43e0d8412161f9

      In the batch, but not destroyed (2):
        "A" in "a": the batch was canceled
        "B" in "b": the batch was canceled

      Kept, though they look overdue (0):

      """

    expect run_command("run 1") == scenarios.CommandResult { exit_code: 1, stdout: record }
  })
}

test "a proposal that was edited after its approval isn't run" with scenarios {
  with_saved_batch(() => {
    write_file("records/batch-1/proposal.json", proposal.replace("a/signed.txt", "a/letter.txt"))
    expect refusal_of("run 1").contains("has changed since it was approved")
  })
}

test "a run by another register names the one that its batch was proposed for" with scenarios {
  with_saved_batch(() => {
    expect refusal_of("run 1").contains("/office/register") and has_file("a/signed.txt")
  })
}
