// The notes in `dispose holds` on what the batches have destroyed.
import codec
import file_details
import sha256
import server/scenarios { remove_file, write_file }
import ./office { add_files, on_disk, output_of, refusal_of, set_up_wide, with_tool }

// A to E are all under one hold, and only the folders of C and D are there.
fn with_hold(scene: fn()) {
  with_tool(() => {
    contracts =
      ["A", "B", "C", "D", "E"].map(id => "{id},{id.lower_ascii()},sales,,,2010-01-01,Acme")
    set_up_wide(contracts.join("\n"), "H1,,,dispute,Acme,")
    add_files(["c/signed.txt", "d/signed.txt"])
    scene()
  })
}

const signature = `{"at":"2026-03-02T11:00:00Z","user":1000}`

const file = `{"file":{"size":7,`
  + `"sha256":"ad093de033f89b590459503f94d25ea4a36fd044f7ce6d674f43e0d8412161f9"}}`

fn item(contract: Str, paths: [Str]) -> Text {
  entries = paths.map(path => {
    content = if path.has('/') { file[..] } else { `"folder"` }
    `{"path":"` + path + `","content":` + content + `,"has_other_links":false}`
  })

  `{"contract":"`
    + contract
    + `","folder":"`
    + contract.lower_ascii()
    + `","basis":"due","entries":[`
    + entries.join(",")
    + "]}"
}

fn done(item: Str) -> Text {
  `{"done":{"item":`
    + item
    + `,"started":`
    + signature
    + `,"finished":`
    + signature
    + `,"was_interrupted":false}}`
}

fn planned(item: Str) -> Text {
  `{"planned":{"item":` + item + `,"started":` + signature + `,"archive_inode":2,"read_only":[]}}`
}

// Saves an approved batch that was proposed for another archive.
fn save_batch(number: Int, items: [Text], removals: [Text]) {
  proposal = `{"signature":`
    + signature
    + `,"register":"/office/register","archive":"/office/archive","items":[`
    + items.join(",")
    + `],"kept":[]}`
  fingerprint = codec.hex(sha256.sha256(proposal))
  write_file("records/batch-{number}/proposal.json", proposal)
  write_file(
    "records/batch-{number}/approval.json",
    `{"by":"Ann","signature":` + signature + `,"fingerprint":"` + fingerprint + `"}`,
  )
  for at, removal in removals {
    write_file("records/batch-{number}/removals/{at + 1}.json", removal)
  }
}

fn line_of_a() -> Text { output_of("holds").lines()[3] }

test "each batch that removed anything has a note, whether it's open or closed" with scenarios {
  with_hold(() => {
    a = item("A", ["a", "a/signed.txt"])
    b = item("B", ["b", "b/scan.txt", "b/signed.txt"])
    save_batch(
      1,
      [item("C", ["c", "c/signed.txt"]), b, a],
      [done(a), done(item("B", ["b/signed.txt"]))],
    )
    _ = output_of("cancel 1")

    (d, rest_of_b) = (item("D", ["d", "d/signed.txt"]), item("B", ["b", "b/scan.txt"]))
    save_batch(2, [d, rest_of_b], [done(rest_of_b), planned(d)])
    expect output_of("holds") == """
      Holds in force: 1

      Hold "H1" covers (5):
        "A" in "a": not found, destroyed in batch 1
        "B" in "b": not found, destroyed in part in batch 1, destroyed in batch 2
        "C" in "c": found
        "D" in "d": found, perhaps destroyed in batch 2
        "E" in "e": not found

      """
  })
}

test "a batch that took several tries at a folder has one note" with scenarios {
  (nothing, part, rest) = (item("A", []), item("A", ["a/2"]), item("A", ["a", "a/1"]))
  (first, second, note) = each(
    (nothing, done(nothing), ""),
    (nothing, done(part), ", destroyed in part in batch 1"),
    (part, done(nothing), ", destroyed in part in batch 1"),
    (part, done(item("A", ["a/1"])), ", destroyed in part in batch 1"),
    (part, done(rest), ", destroyed in batch 1"),
    (part, planned(rest), ", perhaps destroyed in batch 1"),
  )

  with_hold(() => {
    save_batch(1, [item("A", ["a", "a/1", "a/2"])], [done(first), second])
    expect line_of_a() == `  "A" in "a": not found` + note
  })
}

test "the notes are oldest first, and go by the contract's name" with scenarios {
  with_hold(() => {
    (a, other) = (item("A", ["a"]), item("a", ["a"]))
    moved = a.replace(`"a"`, `"old"`)
    for (number, one) in [(10, a), (9, moved), (2, other)] {
      save_batch(number, [one], [done(one)])
    }

    expect line_of_a() == `  "A" in "a": not found, destroyed in batch 9, destroyed in batch 10`
  })
}

test "what isn't a batch in the records is passed over" with scenarios {
  with_hold(() => {
    save_batch(1, [item("A", ["a"])], [done(item("A", ["a"]))])
    write_file("records/{each("batch-01/notes", "batch-2/.proposal.tmp", "batch-2", "notes")}", "")
    expect line_of_a() == `  "A" in "a": not found, destroyed in batch 1`
  })
}

test "an open batch that's damaged or can't be read refuses the report" with scenarios {
  with_hold(() => {
    (a, b) = (item("A", ["a"]), item("B", ["b"]))
    save_batch(1, [a, b], [done(a), done(b)])
    match each(0..5) {
      0 => remove_file("records/batch-1/proposal.json")
      1 => remove_file("records/batch-1/removals/1.json")
      2 => write_file("records/batch-1/removals/2.json", "")
      3 => write_file("records/batch-1/approval.json", "")
      else => on_disk(() => file_details.chmod("records/batch-1", 0))
    }

    _ = refusal_of(each("show 1", "holds"))
  })
}
