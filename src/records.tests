// What `propose` does to the batches that are already in the records.
import io
import server/scenarios { main_host, remove_file }
import ./office {
  add_files, approve_batch, destroyed_in, on_disk, output_of, refusal_of, set_up, with_tool,
}

fn with_contract(scene: fn()) {
  with_tool(() => {
    set_up("A,a,sales,,,2010-01-31")
    add_files(["a/1"])
    scene()
  })
}

fn files_of(batch: Int) -> List<(Text, List<u8>)> {
  main_host().edit_disk(disk => {
    disk.files
      .map((path, bytes) => (copy path, copy bytes))
      .filter(file => file.0.starts_with("records/batch-{batch}/"))
      .sorted()
  })
}

test "a batch that has lost its proposal keeps its number, and stays damaged" with scenarios {
  with_contract(() => {
    approve_batch()
    if each(false, true) { _ = output_of("cancel 1") }
    remove_file("records/batch-1/proposal.json")
    before = files_of(1)
    expect output_of("propose").starts_with("Batch 2 is waiting for approval.\n")
    _ = output_of("approve 2 --by Ann")
    expect destroyed_in(output_of("run 2")) == ["a", "a/1"]
    expect files_of(1) == before and not before.is_empty()
    expect refusal_of("holds") == "dispose: batch 1 is damaged: its proposal.json is missing\n"
  })
}

test "whichever files a batch has lost, a proposal changes none, and can be run" with scenarios {
  names: List<Text> = ["proposal.json", "approval.json", "removals", "closing.json", "record.txt"]
  var lost = List<Text>()
  for name in names {
    if each(false, true) { lost.push(name) }
  }

  with_contract(() => {
    _ = output_of("propose")
    _ = output_of("propose")
    _ = output_of("approve 2 --by Ann")
    _ = output_of("run 2")
    for name in lost {
      if name == "removals" { remove_file("records/batch-2/removals/1.json") }
      on_disk(() => io.remove("records/batch-2/{name}"))
    }

    // An empty folder isn't a batch. A crash leaves one if it comes before the proposal is saved.
    number = if lost == names { 2 } else { 3 }
    before = files_of(1) + files_of(2)
    add_files(["a/2"])
    expect output_of("propose").starts_with("Batch {number} ")
    _ = output_of("approve {number} --by Ann")
    expect destroyed_in(output_of("run {number}")) == ["a", "a/2"]
    expect List.filled_by(number - 1, at => files_of(at + 1)).flat_map(files => files) == before
  })
}
