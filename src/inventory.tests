import system { FakeDisk }

fn disk_with_archive() -> FakeDisk {
  var disk = FakeDisk.new()
  for path in ["a/deed", "a/annex/plan", "b/deed"] { disk.write_file("archive/{path}", "abc") }
  disk
}

with Fs, Disk, FileInfo, FileControl = disk_with_archive()

fn entries(folder: Str, registered: [Text] = []) -> List<Entry> {
  list(io.Folder.open_to_read("archive"), folder, Set.of(registered)).map(found => found.entry)
}

const abc: Content = :file(FileContent {
  size: 3,
  sha256: "ba7816bf8f01cfea414140de5dae2223b00361a396177a9cb410ff61f20015ad",
})

test "each folder comes before its contents, and a link isn't followed" {
  file_details.make_symlink("../b", "archive/a/other")
  file_details.make_hard_link("archive/a/deed", "archive/b/copy")
  expect entries("a") == [
    Entry { path: "a", content: :folder },
    Entry { path: "a/annex", content: :folder },
    Entry { path: "a/annex/plan", content: abc },
    Entry { path: "a/deed", content: abc, has_other_links: true },
    Entry { path: "a/other", content: :link("../b") },
  ]
}

test "another contract's folder is left out" {
  expect entries("a", ["a", "a/annex"]).map(entry => entry.path) == ["a", "a/deed"]
}

test "a mount keeps the folder" {
  Fs.mount("archive/a/annex")
  expect entries("a") fails Obstacle { reason: `"a/annex" is on another mount than the archive` }
}

test "a bind mount of the same disk keeps the folder" {
  for mount in [1, 2] {
    FileInfo.id_of.answer_next(:ok(unix.FileIdentity { mount, created: none }))
  }

  expect entries("a") fails Obstacle { reason: `"a" is on another mount than the archive` }
}

test "what can't be recorded keeps the folder" {
  expect entries("a/deed") fails Obstacle { reason: `"a/deed" isn't a folder` }
  file_details.make_pipe("archive/b/pipe", 0o600)
  expect entries("b") fails Obstacle { reason: `"b/pipe" isn't a file, a folder or a link` }
  file_details.chmod("archive/a/deed", 0)
  expect entries("a") fails Obstacle { reason: `"a/deed" can't be read: access is denied` }
}

test "a large file is hashed to its last byte" {
  io.save("archive/b/deed", "a".repeat(1_000_000))
  expect entries("b")[1].content == :file(FileContent {
    size: 1_000_000,
    sha256: "cdc76e5c9914fb9281a1c7e284d73e67f1809a48a497200e046d39ccc7112cd0",  // from FIPS 180-2
  })
}

test "a link's own target is listed, even if it leads nowhere" {
  file_details.make_symlink("lost", "archive/b/other")
  expect entries("b")[2] == Entry { path: "b/other", content: :link("lost") }
}

test "a file that's open for writing keeps the folder" {
  _file = io.open_to_write("archive/b/deed")
  expect entries("b") fails Obstacle { reason: `"b/deed" is open for writing` }
}

test "a file that's edited after it's first looked at has no hash" {
  top = io.Folder.open_to_read("archive")
  before = file_details.metadata_in(top, "b/deed") else panic("it's there")
  io.open_to_write("archive/b/deed").add("d")
  expect read_file(top, "b/deed", before) fails Obstacle {
    reason: `"b/deed" changed while it was being read`,
  }
}

test "a file that's bind-mounted keeps the folder" {
  for mount in [1, 1, 2, 1] {
    FileInfo.id_of.answer_next(:ok(unix.FileIdentity { mount, created: none }))
  }

  expect entries("b") fails Obstacle { reason: `"b/deed" is on another mount than the archive` }
}
