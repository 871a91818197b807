import system { FakeDisk }
import unix
import ./helpers { disk_with_register }

with Fs, Disk, FileInfo, FileControl = disk_with_register("A,a,sales,,,2010-01-31\n", [])

// Written out, so that a file can't drop out of the program and its tests together.
fn each_file() -> Path {
  "register/{each("retention.csv", "contracts.csv", "amendments.csv", "holds.csv")}"
}

type Edit = appended | replaced | removed | overwritten | overwritten_and_backdated

test "any edit to any of the four files is noticed" {
  (path, how) = (each_file(), each(Edit.all))
  (_, version) = read_settled("register")
  expect version.is_current("register")

  before = file_details.metadata_of(io.open(path))
  match how {
    :appended => io.append_lines(path, "\n")
    :replaced => io.save(path, io.read(path))
    :removed => io.remove(path)
    :overwritten | :overwritten_and_backdated => io.open_to_write(path).write_at(0, "X")
  }

  if how is :overwritten_and_backdated {
    file_details.set_times(path, before.modified, before.accessed)
  }

  expect not version.is_current("register")
}

test "the register isn't read while any of its files is open for writing" {
  _file = io.open_to_write(each_file())
  started = Clock.now()
  expect read_settled("register") fails Mistakes {
    lines: ["a program has kept changing it, or has it open for writing"],
  }

  expect 1m <= Clock.now() - started < 61s
}

test "a save that's made in several goes is waited out" {
  ((read, _), _) = tasks.all(
    () => read_settled("register"),
    () => {
      for number in 1..=5 {
        _ = tasks.sleep(1.9s)
        io.append_lines("register/holds.csv", "H{number},A,,\n")
      }
    },
  )

  expect read.holds.size == 5
}

test "a file that's swapped for one of the same size and times is noticed" {
  (_, version) = read_settled("register")
  first = file_details.metadata_of(io.open("register/retention.csv"))
  other = each(
    unix.Metadata { ..first, inode: first.inode + 1 },
    unix.Metadata { ..first, device: first.device + 1 },
  )

  FileInfo.stat_of.answer_next(:ok(other))
  expect not version.is_current("register")
}
