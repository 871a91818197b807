import system { FakeDisk }
import ./helpers { day, disk_with_register }
import ./records { Proposal }

fn disk() -> FakeDisk {
  disk_with_register("A,acme/a,sales,,,2010-01-31", ["acme/a/1", "acme/a/annex/2", "acme/b/1"])
}

with Fs, Disk, FileInfo, FileControl = disk(), Process = unix.FakeProcess.new()

fn make_read_only() {
  for path in ["acme/a/annex", "acme/a", "acme"] {
    file_details.set_metadata(io.Folder.open_to_edit("archive"), path, mode: 0o555)
  }
}

fn mode_of(path: Str) -> Int? { folder_mode(io.Folder.open_to_read("archive"), path) }

fn new_journal() -> Journal {
  records.create("records")
  proposal = Proposal { signature: records.sign(), register: "", archive: "", items: [], kept: [] }
  Journal.open(records.add_batch("records", proposal))
}

data Outcome { obstacle: Text? = none, recorded: List<Text> }

// Destroys the folder acme/a, and calls `meanwhile` between its inventory and its removal.
fn destroy_after<E>(meanwhile: fn() fails E) -> Outcome {
  top = io.Folder.open_to_edit("archive")
  item = Item { contract: "A", folder: "acme/a", basis: "", entries: [] }
  var journal = new_journal()
  var recheck = Recheck.new("register", top, day("2027-01-07")), obstacle: Text? = none
  found = inventory.list(top, item.folder, Set())
  meanwhile()
  destroy(top, item, found, edit recheck, edit journal) catch Obstacle(e) { obstacle = e.reason }
  recorded = journal.destructions().flat_map(one => one.item.entries.map(entry => entry.path))
  Outcome { obstacle, recorded }
}

test "a read-only tree goes, and what's around it stays as it was" {
  file_details.make_symlink("../b", "archive/acme/a/link")
  make_read_only()
  expect destroy_after(() => {})
    == Outcome { recorded: ["acme/a", "acme/a/1", "acme/a/annex", "acme/a/annex/2", "acme/a/link"] }

  expect io.list_names("archive/acme") == ["b"] and io.exists("archive/acme/b/1")
  expect mode_of("acme") == 0o555
}

test "a file that's edited at the last moment stays, in a folder that's read-only again" {
  make_read_only()
  expect destroy_after(() => io.open_to_write("archive/acme/a/1").add("more")) == Outcome {
    obstacle: `"acme/a/1" changed during the removal`,
    recorded: ["acme/a/annex", "acme/a/annex/2"],
  }

  expect io.exists("archive/acme/a/1") and mode_of("acme/a") == 0o555
}

test "a file that's added at the last moment stays" {
  outcome = destroy_after(() => io.save("archive/acme/a/annex/3", "new"))
  expect outcome.recorded == ["acme/a/annex/2"] and io.exists("archive/acme/a/annex/3")
}

test "a folder that's swapped for another at the last moment leads nowhere" {
  outcome = destroy_after(() => {
    io.rename("archive/acme/a/annex", "archive/acme/moved")
    io.save("archive/acme/b/2", "someone else's")
    if each(true, false) {
      file_details.make_symlink("../b", "archive/acme/a/annex")
    } else {
      io.rename("archive/acme/b", "archive/acme/a/annex")
    }
  })

  expect outcome.obstacle is not none and outcome.recorded.is_empty()
  expect io.exists("archive/acme/a/annex/2")
}

test "a folder that this user can't empty is left whole" {
  outcome = destroy_after(() => FileControl.check_write_access_in.answer_next(:failed(:denied)))
  expect outcome == Outcome { obstacle: `"acme" can't be emptied: access is denied`, recorded: [] }
}

type Tampering = overwritten | overwritten_and_backdated | replaced

// Changes the file without changing its size.
fn tamper_with(path: Path, how: Tampering) {
  before = file_details.metadata_of(io.open(path))
  _ = tasks.sleep(1s)
  if how is :replaced {
    io.save(path, "X".repeat(before.size))
  } else {
    io.open_to_write(path).write_at(0, "X")
  }

  if how is not :overwritten {
    file_details.set_times(path, before.modified, before.accessed)
  }
}

test "a last-moment edit is seen even if it keeps the file's size and date" {
  expect destroy_after(() => tamper_with("archive/acme/a/annex/2", each(Tampering.all)))
    == Outcome { obstacle: `"acme/a/annex/2" changed during the removal`, recorded: [] }
}

test "a last-moment edit is seen in a file that has other names" {
  file_details.make_hard_link("archive/acme/a/annex/2", "archive/acme/b/2")
  expect destroy_after(() => tamper_with("archive/acme/a/annex/2", each(Tampering.all)))
    == Outcome { obstacle: `"acme/a/annex/2" changed during the removal`, recorded: [] }
}

test "a file with two names in the folder loses both, and keeps the one outside" {
  file_details.make_hard_link("archive/acme/a/1", "archive/acme/a/3")
  file_details.make_hard_link("archive/acme/a/1", "archive/acme/b/3")
  expect destroy_after(() => { _ = tasks.sleep(1s) })
    == Outcome { recorded: ["acme/a", "acme/a/1", "acme/a/3", "acme/a/annex", "acme/a/annex/2"] }
  expect io.read_text("archive/acme/b/3") == "acme/a/1"
}

// A file server that removes a file, but whose reply is lost. It may miss the next question too.
type LostReply { misses_next_question: Bool }

LostReply is FileControl {
  fn remove_in(self, folder: system.OpenFile, name: [u8]) -> FileControl.remove_in {
    _ = FileControl.remove_in(folder, name)
    if @misses_next_question { FileInfo.stat.answer_next(:failed(:other)) }
    :failed(:other)
  }

  forward reopen, check_write_access_in, open_append, append, set_crash_log, set_crash_file
  forward make_pipe_in, remove_folder_in, rename_new_in, swap_in, link_in, symlink_in, any_link_in
  forward chmod_in, chown_in, set_times_in, flock, sync_filesystem, send_to_drive, set_attribute
  forward clone_file
}

test "a removal that's reported as failed is recorded if it took effect" {
  with FileControl = LostReply { misses_next_question: false } {
    expect destroy_after(() => {}).recorded == ["acme/a/annex/2"]
  }
}

test "a removal whose outcome can't be learned is left for the next command to record" {
  make_read_only()
  with FileControl = LostReply { misses_next_question: true } {
    expect destroy_after(() => {}) fails UnknownOutcome { path: "acme/a/annex/2" }
  }

  journal = Journal.open(records.load_batch("records", 1))
  recover(io.Folder.open_to_edit("archive"), journal)
  expect not io.exists("archive/acme/a/annex/2") and mode_of("acme/a") == 0o555
  expect journal.destructions().flat_map(one => one.item.entries.map(entry => entry.path))
    == ["acme/a/annex/2"]
}

test "a mode that someone else sets meanwhile isn't undone" {
  make_read_only()
  top = io.Folder.open_to_edit("archive")
  item = Item { contract: "A", folder: "acme/a", basis: "", entries: [] }
  plan = make_plan(top, item, inventory.list(top, item.folder, Set()))
  var journal = new_journal()
  journal.begin(plan)
  make_writable(top, plan)
  file_details.set_metadata(top, "acme/a", mode: 0o700)
  recover(top, journal)
  expect mode_of("acme/a") == 0o700 and mode_of("acme/a/annex") == 0o555
}
