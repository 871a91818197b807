// Looks at the archive, which is the folder that holds the contracts' folders. It changes nothing
// and follows no link.
import io
import ./display { quoted }
import ./failures { Mistakes }
import ./schedule { Contract, Register }

// What can't be examined counts as being there, so that it keeps its parent.
pub fn may_have_folder(archive: io.Folder, contract: Contract) -> Bool {
  archive.exists(contract.folder) catch _ { true }
}

// What can't be examined counts as not seen, so that it's warned of if it's held.
pub fn is_folder_seen(archive: io.Folder, contract: Contract) -> Bool {
  (archive.stat(contract.folder)?.kind == :folder) catch _ { false }
}

// A link could lead a held contract into the folder of one that's due, and the register wouldn't
// show it. So a register that reaches a folder by a link is refused.
pub fn refuse_links(archive: io.Folder, register: Register) {
  claim if succeeds {
    every contract in register.contracts { is_linked(folder: contract.folder) returned false }
  }

  var lines = List<Text>()
  for contract in register.contracts {
    if is_linked(archive, contract.folder) {
      lines.push(
        "{quoted(contract.id)} reaches its folder by a symbolic link: list the real folder"
      )
    }
  }

  if not lines.is_empty() { fail Mistakes { lines } }
}

// A path that this user may not follow, or that's too long, is no reason to stop all disposal. A
// failing disk is, since it could hide a link.
fn is_linked(archive: io.Folder, folder: Str) -> Bool {
  stat = archive.stat(folder) catch e {
    if e.reason is not :link | :denied | :invalid { fail e }
    return e.reason is :link
  }

  stat?.kind == :link
}

// Returns the paths that belong to no contract and lead to none, each with its reason. A folder
// that can't be listed is returned in place of what's in it.
pub fn unregistered(archive: io.Folder, register: Register) -> List<(Text, Text)> {
  registered = Set.of(register.contracts.map(contract => contract.folder))
  var on_the_way = Set<Text>()
  for folder in registered {
    var path = folder[..]
    while path.cut_last('/') is (outer, some(_)) and on_the_way.add(outer) { path = outer }
  }

  var found = List<(Text, Text)>(), pending = archive.list_names()
  while pending.pop() is some(path) {
    if registered.has(path) { continue }
    if not on_the_way.has(path) {
      found.push((path, "it isn't in the register"))
      continue
    }

    names = archive.list_names(path) catch e {
      found.push((path, "it can't be listed: {e.reason}"))
      continue
    }

    for name in names { pending.push("{path}/{name}") }
  }

  found.sorted()
}
