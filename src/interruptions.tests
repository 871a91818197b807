// What a run does when something happens in the middle of it.
import file_details
import io
import server/scenarios {
  kill, power_loss, read_file, remove_file, run_command, start_command, write_file,
}
import ./office {
  add_files, add_row, approve_batch, destroyed_in, has_file, on_disk, output_of, refusal_of, set_up,
  with_tool,
}
import ./pauses { pause_anywhere, pause_at }

const files: List<Text> = ["lease/1", "msa/1", "msa/order/1", "msa/order/2"]
const folders: List<Text> = ["lease", "msa", "msa/order"]

fn make_read_only() {
  top = io.Folder.open_to_edit("archive")
  for path in folders { file_details.set_metadata(top, path, mode: 0o555) }
  top.sync_tree()
}

fn with_read_only_batch(scene: fn()) {
  with_tool(() => {
    set_up("""
      MSA,msa,sales,,,2010-01-31
      ORDER,msa/order,sales,MSA,,2011-01-31
      LEASE,lease,sales,,,2009-01-31
      """)
    add_files(files.map(path => path[..]))
    on_disk(make_read_only)

    approve_batch()
    scene()
  })
}

fn mode_of(path: Str) -> Int? {
  on_disk(() => file_details.metadata_in(io.Folder.open_to_read("archive"), path)?.mode)
}

fn gone() -> List<Text> {
  (files + folders).filter(path => mode_of(path) is none).sorted()
}

// The record names each thing that's gone, once, and what's left is read-only as it was.
fn expect_exact(record: Str) {
  expect destroyed_in(record) == gone()
  expect folders.all(path => mode_of(path) is none | some(0o555))
}

// Runs the batch, and calls `meanwhile` just before one of the run's file operations, each in turn.
fn run_with(meanwhile: concurrent fn()) -> scenarios.CommandResult {
  pause_anywhere(() => run_command("run 1"), meanwhile).0
}

test "whatever fails, running again finishes the batch, and the record is exact" with scenarios {
  set_time_limit(300s)
  with_read_only_batch(() => {
    simulate(() => { _ = run_command("run 1") })
    result = run_command("run 1")
    power_loss()
    expect_exact(result.stdout)
    expect output_of("show 1") == result.stdout

    // A disk that failed may have kept a folder, and then the record says so.
    expect result.exit_code == if gone().size == files.size + folders.size { 0 } else { 1 }
  })
}

test "a hold that's placed after a crash keeps what's left" with scenarios {
  set_time_limit(300s)
  with_read_only_batch(() => {
    _ = run_with(kill)
    before = gone()
    add_row("holds.csv", "H1,MSA,,\nH2,LEASE,,")
    expect_exact(run_command("run 1").stdout)
    expect gone() == before
  })
}

test "a later batch doesn't share an interrupted one's removals" with scenarios {
  set_time_limit(300s)
  with_read_only_batch(() => {
    _ = output_of("propose")
    _ = output_of("approve 2 --by Ann")
    _ = run_with(kill)
    second = run_command("run 2").stdout
    expect_exact(second + run_command("run 1").stdout)
    expect not files.any(path => has_file(path))
  })
}

test "canceling after a crash records what went, and removes no more" with scenarios {
  set_time_limit(300s)
  with_read_only_batch(() => {
    _ = run_with(kill)
    before = gone()
    shown = output_of("show 1")
    if not shown.starts_with("Disposal record") {
      expect before.is_empty() or shown.starts_with("Batch 1 has begun.")
      _ = output_of("cancel 1")
    }

    expect_exact(output_of("show 1"))
    expect gone() == before
  })
}

// By this operation, a run has locked the archive, saved the plan for its first folder and made
// that folder writable, but has removed nothing. By trial, that's so from about 155 to 175. If the
// program drifts out of that range, `crash_in_a_folder` fails, and this needs a new number.
const in_first_folder = 160

fn crash_in_a_folder() {
  _ = pause_at(in_first_folder, () => run_command("run 1"), kill)
  expect output_of("show 1").contains("perhaps partly destroyed (1)")
  expect mode_of("lease") == 0o755 and gone() == []
}

test "a canceled batch's record is still exact after a power cut" with scenarios {
  set_time_limit(300s)
  with_read_only_batch(() => {
    _ = run_with(kill)
    _ = run_command("cancel 1")
    record = output_of("show 1")
    power_loss()
    expect output_of("show 1") == record
    expect destroyed_in(record) == gone()
  })
}

test "a folder that's put back after it was destroyed stays, and is explained" with scenarios {
  set_time_limit(300s)
  with_read_only_batch(() => {
    _ = run_with(kill)
    if output_of("show 1").contains("Begun, and perhaps partly destroyed (0)")
        and not has_file("lease/1") {
      add_files(["lease/1"])
      expect output_of("run 1")
        .ends_with(`"lease": it has reappeared since it was destroyed` + "\n")
      expect has_file("lease/1")
    }
  })
}

fn put_empty_folder_for_archive() {
  io.rename("archive", "unmounted")
  io.make_folders("archive")
}

test "an archive that isn't mounted isn't recorded as destroyed" with scenarios {
  with_read_only_batch(() => {
    crash_in_a_folder()
    on_disk(put_empty_folder_for_archive)
    expect refusal_of(each("run 1", "cancel 1")).contains("is it mounted?")
  })
}

test "a file left in the mount point doesn't make it the archive" with scenarios {
  with_read_only_batch(() => {
    crash_in_a_folder()
    on_disk(put_empty_folder_for_archive)
    add_files(["NOT_MOUNTED"])
    expect refusal_of(each("run 1", "cancel 1")).contains("is it mounted?")
  })
}

fn put_archive_back() {
  io.remove_tree("archive")
  io.rename("unmounted", "archive")
}

test "whatever stands in for the archive after a crash, the record stays exact" with scenarios {
  set_time_limit(300s)
  stray = each("NOT_MOUNTED", "lost+found/1", "new/contract/1")
  with_read_only_batch(() => {
    _ = run_with(kill)
    on_disk(put_empty_folder_for_archive)
    add_files([stray])
    _ = run_command("cancel 1")
    on_disk(put_archive_back)
    expect_exact(run_command("run 1").stdout)
  })
}

// The archive's own folder is a new one afterward, as it is on a new disk.
fn move_archive() {
  put_empty_folder_for_archive()
  for name in io.list_names("unmounted") {
    file_details.chmod("unmounted/{name}", 0o755)
    io.rename("unmounted/{name}", "archive/{name}")
  }
}

test "a batch can be finished after its archive has moved to a new disk" with scenarios {
  set_time_limit(300s)
  with_read_only_batch(() => {
    _ = run_with(kill)
    on_disk(move_archive)
    if run_command("run 1").stderr.cut_text("make an empty folder \"") is (_, some(rest)) {
      folder = rest.cut('"').0
      expect mode_of(folder) is none
      on_disk(() => io.Folder.open_to_edit("archive").make_folders(folder))
    }

    expect destroyed_in(output_of("run 1")) == (files + folders).sorted()
  })
}

test "a signal stops the run with its record up to date" with scenarios {
  set_time_limit(300s)
  with_read_only_batch(() => {
    process = start_command("run 1")
    (exit_code, _) = pause_anywhere(() => process.wait_for_exit(5m), () => process.signal(:term))

    shown = output_of("show 1")
    expect exit_code is 0 | 143 and not shown.contains("perhaps partly destroyed (1)")
    if shown.starts_with("Batch 1 is approved.") {
      expect gone() == []
    } else {
      expect_exact(shown)
    }

    expect_exact(output_of("run 1"))
  })
}

// Each of these is in another of the register's four files.
type LateEdit = hold | renewal | second_end_date | longer_period

// Keeps the order, and so its parent. Returns the files that have to stay from now on.
fn keep_order(late: LateEdit) -> List<Text> {
  match late {
    :hold => add_row("holds.csv", "H1,ORDER,,")
    :renewal => add_row("amendments.csv", "ORDER,renewal,2011-01-01,2030-01-01")
    :second_end_date => add_row("contracts.csv", "ORDER,msa/order,sales,MSA,,2011-02-28")
    :longer_period => write_file("register/retention.csv", "category,keep\nsales,16 years\n")
  }

  files.filter(path => path.starts_with("msa/") and has_file(path))
}

test "a hold or another edit that arrives during the run stops it at the next file" with scenarios {
  set_time_limit(300s)
  late = each(LateEdit.all)
  with_read_only_batch(() => {
    (result, held) = pause_anywhere(() => run_command("run 1"), () => keep_order(late))

    // Only a removal that had already passed its check can still happen.
    there = held else []
    expect there.count(path => not has_file(path)) <= 1
    if there.size > 1 { expect result.exit_code == 1 and has_file("msa/1") }
    expect not has_file("lease/1")
    expect_exact(result.stdout)

    is_half_gone = not has_file("msa/order/2") and mode_of("msa/order") is not none
    expect result.stdout.contains(`"ORDER" in "msa/order": IN PART`) == is_half_gone
  })
}

test "a cancel that arrives during the run is refused, or has the last word" with scenarios {
  set_time_limit(300s)
  with_read_only_batch(() => {
    _ = run_with(() => {
      cancel = run_command("cancel 1")
      if cancel.exit_code == 0 { expect gone() == [] }
    })

    record = output_of("show 1")
    expect_exact(record)
    expect gone().size == if record.contains("Canceled:") { 0 } else { files.size + folders.size }
  })
}

test "two offices with their own records don't destroy one archive at once" with scenarios {
  set_time_limit(300s)
  with_read_only_batch(() => {
    _ = output_of("--records other propose")
    _ = output_of("--records other approve 1 --by Bo")
    _ = run_with(() => {
      had_begun = 0 < gone().size < files.size + folders.size
      other = run_command("--records other run 1")
      if had_begun { expect other.stderr.contains("it's busy") }
    })

    expect_exact(run_command("run 1").stdout + run_command("--records other run 1").stdout)
  })
}

test "a cancel doesn't take the removals of another office's run for its own" with scenarios {
  with_read_only_batch(() => {
    _ = output_of("--records other propose")
    _ = output_of("--records other approve 1 --by Bo")
    crash_in_a_folder()
    (_, message) = pause_at(
      in_first_folder,
      () => run_command("--records other run 1"),
      () => refusal_of("cancel 1"),
    )

    expect message == "dispose: it's busy: another command is at work in archive\n"
  })
}

test "a run on one archive leaves another's interrupted removal alone" with scenarios {
  with_read_only_batch(() => {
    crash_in_a_folder()
    write_file("annex/lease/2", "")
    _ = output_of("--archive annex propose")
    _ = output_of("approve 2 --by Ann")
    expect destroyed_in(output_of("--archive annex run 2")) == ["lease", "lease/2"]
    expect_exact(output_of("cancel 1"))
  })
}

test "two runs at once destroy and record each thing once" with scenarios {
  set_time_limit(300s)
  with_read_only_batch(() => {
    _ = output_of("propose")
    _ = output_of("approve 2 --by Ann")
    _ = run_with(() => {
      other = run_command("run 2")
      expect other.exit_code is 0 | 1 or other.stderr.contains("it's busy")
    })

    expect_exact(run_command("run 1").stdout + run_command("run 2").stdout)
    expect not files.any(path => has_file(path))
  })
}

// Makes a copy of the register in which all is on hold. The run doesn't see that, and so goes on
// destroying what `holds` lists.
fn copy_register_with_hold() {
  for name in ["retention.csv", "contracts.csv", "amendments.csv"] {
    write_file("copy/{name}", read_file("register/{name}") else panic("the register is set up"))
  }

  write_file("copy/holds.csv", "hold,contract,released,reason,category\nH1,,,,sales\n")
}

// What the report says about this folder.
fn state_in(report: Str, folder: Str) -> Text {
  rest = report.cut_text(" in \"{folder}\": ").1 else panic("the hold covers it")
  rest.cut('\n').0
}

// The report agrees with what `show` prints, and with what's on the disk.
fn expect_holds_as_recorded() {
  (report, shown) = (output_of("--register copy holds"), output_of("show 1"))
  under_way = shown.cut_text("Begun, and perhaps partly destroyed").1 else ""
  for folder in folders {
    note = if under_way.contains(" in \"{folder}\"") {
      ", perhaps destroyed in batch 1"
    } else if shown.starts_with("Batch 1 is approved.") {
      ""
    } else if destroyed_in(shown).has(folder) {
      ", destroyed in batch 1"
    } else if shown.contains(" in \"{folder}\": IN PART") {
      ", destroyed in part in batch 1"
    } else {
      ""
    }

    expect state_in(report, folder)
      == (if mode_of(folder) is none { "not found" } else { "found" }) + note
    if note.is_empty() {
      expect files.all(path => path.cut_last('/').0 != folder or has_file(path))
    }
  }
}

test "`holds` agrees with the records at every step of a run" with scenarios {
  set_time_limit(300s)
  with_read_only_batch(() => {
    copy_register_with_hold()
    expect run_with(expect_holds_as_recorded).exit_code == 0
  })
}

test "`holds` agrees with the records after a crash, and once the batch is closed" with scenarios {
  set_time_limit(300s)
  with_read_only_batch(() => {
    copy_register_with_hold()
    _ = run_with(kill)
    expect_holds_as_recorded()
    _ = run_command(each("cancel 1", "run 1"))
    expect_holds_as_recorded()
  })
}

test "a run that ends while `holds` is at work doesn't make a folder look lost" with scenarios {
  set_time_limit(300s)
  has_crashed = each(false, true)
  with_read_only_batch(() => {
    copy_register_with_hold()
    if has_crashed {
      crash_in_a_folder()
      remove_file("archive/lease/1")  // As if the crash had come just after this went.
    }

    (report, _) = pause_anywhere(() => output_of("--register copy holds"), () => output_of("run 1"))

    for folder in folders { expect state_in(report, folder) != "not found" }
    if has_crashed { expect state_in(report, "lease").ends_with(" in batch 1") }
  })
}
