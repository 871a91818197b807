// How batches are numbered, and what the commands make of one that's damaged.
import io
import server/scenarios { main_host, read_file, remove_file, run_command, write_file }
import ./office {
  add_files, add_row, approve_batch, destroyed_in, has_file, on_disk, output_of, refusal_of, set_up,
  with_approved_batch, with_tool,
}

fn with_contract(scene: fn()) {
  with_tool(() => {
    set_up("A,a,sales,,,2010-01-31")
    add_files(["a/1"])
    scene()
  })
}

fn files_of(batch: Int) -> List<(Text, List<u8>)> {
  main_host().edit_disk(disk => {
    disk.files
      .map((path, bytes) => (copy path, copy bytes))
      .filter(file => file.0.starts_with("records/batch-{batch}/"))
      .sorted()
  })
}

test "a batch that has lost its proposal keeps its number, and stays damaged" with scenarios {
  with_contract(() => {
    approve_batch()
    if each(false, true) { _ = output_of("cancel 1") }
    remove_file("records/batch-1/proposal.json")
    before = files_of(1)
    expect output_of("propose").starts_with("Batch 2 is waiting for approval.\n")
    _ = output_of("approve 2 --by Ann")
    expect destroyed_in(output_of("run 2")) == ["a", "a/1"]
    expect files_of(1) == before and not before.is_empty()
    expect refusal_of("holds") == "dispose: batch 1 is damaged: its proposal.json is missing\n"
  })
}

test "whichever files a batch has lost, a proposal changes none, and can be run" with scenarios {
  names: List<Text> = ["proposal.json", "approval.json", "removals", "closing.json", "record.txt"]
  var lost = List<Text>()
  for name in names {
    if each(false, true) { lost.push(name) }
  }

  with_contract(() => {
    _ = output_of("propose")
    _ = output_of("propose")
    _ = output_of("approve 2 --by Ann")
    _ = output_of("run 2")
    for name in lost {
      if name == "removals" { remove_file("records/batch-2/removals/1.json") }
      on_disk(() => io.remove("records/batch-2/{name}"))
    }

    // An empty folder isn't a batch. A crash leaves one if it comes before the proposal is saved.
    number = if lost == names { 2 } else { 3 }
    before = files_of(1) + files_of(2)
    add_files(["a/2"])
    expect output_of("propose").starts_with("Batch {number} ")
    _ = output_of("approve {number} --by Ann")
    expect destroyed_in(output_of("run {number}")) == ["a", "a/2"]
    expect List.filled_by(number - 1, at => files_of(at + 1)).flat_map(files => files) == before
  })
}

test "the tenth batch and the tenth folder come after the ninth" with scenarios {
  with_tool(() => {
    folders = List.filled_by(11, at => "c{at}")
    set_up(folders.map(folder => "{folder},{folder},sales,,,2010-01-31").join("\n"))
    for folder in folders { add_files(["{folder}/1"]) }
    for number in 1..=11 { expect output_of("propose").starts_with("Batch {number} ") }

    _ = output_of("approve 11 --by Ann")
    expect destroyed_in(output_of("run 11"))
      == folders.flat_map(folder => [folder, "{folder}/1"]).sorted()
  })
}

test "a record isn't replaced by one that leaves out a lost removal" with scenarios {
  with_approved_batch(() => {
    record = output_of("run 1")
    remove_file("records/batch-1/removals/3.json")
    expect refusal_of(each("run 1", "show 1", "holds")).contains("doesn't match")
    expect read_file("records/batch-1/record.txt") == record
  })
}

type Damage = lost | emptied | cut_short

test "damage to any file of a closed batch can't change its record or reopen it" with scenarios {
  name = each("proposal", "approval", "closing", "removals/1")
  (path, damage) = ("records/batch-1/{name}.json", each(Damage.all))
  with_approved_batch(() => {
    add_row("holds.csv", "H1,ORDER,,")
    record = run_command("run 1").stdout
    write_file("register/holds.csv", "hold,contract,released,reason\n")

    saved = read_file(path) else panic("it was saved")
    match damage {
      :lost => remove_file(path)
      :emptied => write_file(path, "")
      :cut_short => write_file(path, saved.first_bytes(saved.size / 2))
    }

    _ = refusal_of(each("show 1", "run 1", "cancel 1", "approve 1 --by Bo", "holds"))
    expect read_file("records/batch-1/record.txt") == record and has_file("msa/order/1")
  })
}

test "a closed batch that's damaged doesn't stop the next" with scenarios {
  with_approved_batch(() => {
    _ = output_of("cancel 1")
    remove_file("records/batch-1/closing.json")
    _ = output_of("propose")
    _ = output_of("approve 2 --by Ann")
    expect destroyed_in(output_of("run 2")).size == 6
  })
}

test "a record that's lost is written again, and one that's altered is noticed" with scenarios {
  with_approved_batch(() => {
    record = output_of("run 1")
    write_file("records/batch-1/record.txt", record.replace("Ann", "Bo"))
    expect refusal_of(each("run 1", "show 1", "holds")).contains("doesn't match")

    remove_file("records/batch-1/record.txt")
    expect output_of("run 1") == record and read_file("records/batch-1/record.txt") == record
  })
}
