// Lists exactly what's in a contract's folder, for approval and for the record.
import codec
import file_details
import io
import sha256
import system
import unix { FileInfo, Metadata }
import ./display { quoted }

pub data FileContent { size: Int, sha256: Text }
pub type Content = folder | file(FileContent) | link(target: Text)

// `path` is relative to the archive. A file's bytes outlive it if it has other hard links.
pub data Entry { path: Text, content: Content, has_other_links: Bool = false }

// An entry, and what the system said about it when it was read.
pub data Found { entry: Entry, metadata: Metadata }

// The failure for something on disk that keeps one folder, while the others may still go.
pub data Obstacle { reason: Text }

pub fn Obstacle.at(path: Str, problem: Str) -> Obstacle {
  Obstacle { reason: "{quoted(path)} {problem}" }
}

pub fn is_untouched(before: Metadata, now: Metadata) -> Bool {
  // No write escapes, since each one sets `changed`, and no program can put that back.
  claim if result and before.kind is not :folder {
    now.is_same_file(before) and now.changed == before.changed
  }

  if not now.is_same_file(before) or now.kind != before.kind { return false }
  if before.kind is :folder { return true }
  now.size == before.size and now.modified == before.modified and now.changed == before.changed
}

// Removing one of a file's names sets `changed` for the others, just as an edit would. So such a
// file is read again, and gets its new times only if its contents are the same.
pub fn refreshed(top: io.Folder, found: Found) -> Found {
  claim if succeeds { result.entry == found.entry }
  claim if succeeds {
    result.metadata == found.metadata or any examine(_, path) returned again {
      path == found.entry.path
        and again.entry.content == found.entry.content
        and again.metadata == result.metadata
    }
  }

  Found { entry, metadata } = found
  if metadata.kind is :folder or metadata.links <= 1 { return found }
  {
    now = file_details.metadata_in(top, entry.path) else return found
    if is_untouched(metadata, now) or not now.is_same_file(metadata) { return found }
    again = examine(top, entry.path)
    if again.entry.content == entry.content {
      Found { entry, metadata: again.metadata }
    } else {
      found
    }
  } catch io.Error(error) {
    fail Obstacle.at(entry.path, "can't be read: {error.reason}")
  }
}

pub spec fn is_inside(folder: Str, path: Str) -> Bool {
  path.starts_with(folder) and path.bytes.get(folder.size) is none | some('/')
}

// Lists `folder` and all that's in it, with each folder before its contents. It leaves out any of
// the `registered` folders that are inside it, since they belong to other contracts.
pub fn list(top: io.Folder, folder: Str, registered: Set<Text>) -> List<Found> {
  claim if succeeds {
    every one in result { is_inside(folder, one.entry.path) }
  }

  var found = List<Found>(), pending: List<Text> = [folder]
  while pending.pop() is some(path) {
    invariant every waiting in pending { is_inside(folder, waiting) }
    invariant every one in found { is_inside(folder, one.entry.path) }

    {
      one = examine(top, path)
      if one.entry.content is :folder {
        for name in reverse top.list_names(path) {
          invariant every waiting in pending { is_inside(folder, waiting) }

          inner = "{path}/{name}"
          if not registered.has(inner) { pending.push(inner) }
        }
      } else if path == folder {
        fail Obstacle.at(path, "isn't a folder")
      }

      found.push(one)
    } catch io.Error(error) {
      fail Obstacle.at(path, "can't be read: {error.reason}")
    }
  }

  found
}

fn examine(top: io.Folder, path: Str) -> Found {
  claim if succeeds { result.entry.path == path }

  metadata = file_details.metadata_in(top, path) else fail top.error(path, :missing)
  content: Content = match metadata.kind {
    :folder => {
      is_on_same_disk = metadata.device == file_details.metadata_of(top).device
      if not is_on_same_disk or not is_in_mount(top, top.subfolder(path).handle) {
        fail Obstacle.at(path, "is on another mount than the archive")
      }

      :folder
    }
    :file => :file(read_file(top, path, metadata))
    :link => :link(system.decode_file_name(file_details.link_target_in(top, path)))
    :pipe | :socket | :char_device | :block_device | :unknown =>
      fail Obstacle.at(path, "isn't a file, a folder or a link")
  }

  has_other_links = metadata.kind is :file and metadata.links > 1
  Found { entry: Entry { path, content, has_other_links }, metadata }
}

fn read_file(top: io.Folder, path: Str, metadata: Metadata) -> FileContent {
  if top.is_open_for_writing(path) == true { fail Obstacle.at(path, "is open for writing") }
  file = top.open(path)
  if not is_in_mount(top, file.handle) {
    fail Obstacle.at(path, "is on another mount than the archive")
  }

  var hash = sha256.Sha256.new()
  file.read_with(chunk => hash.add(chunk))
  if not is_untouched(metadata, file_details.metadata_of(file)) {
    fail Obstacle.at(path, "changed while it was being read")
  }

  FileContent { size: metadata.size, sha256: codec.hex(hash.digest()) }
}

// A bind mount can show another contract's files, and has the same device number as they do.
fn is_in_mount(top: io.Folder, handle: system.OpenFile) -> Bool {
  mount_of(top, handle) == mount_of(top, top.handle)
}

// Returns none on Linux before 5.8, which can't tell.
fn mount_of(top: io.Folder, handle: system.OpenFile) -> Int? {
  match FileInfo.id_of(handle) {
    :ok(identity) => identity.mount
    :unsupported => none
    :failed(reason) => fail top.error("", reason)
  }
}
