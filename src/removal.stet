// The only code that changes the archive.
import file_details
import io
import tasks
import unix { FileControl }
import ./display { quoted }
import ./failures { Refusal }
import ./inventory { Entry, Found, Obstacle, is_untouched }
import ./journal { Destruction, Journal, Plan, ReadOnlyFolder }
import ./recheck { Recheck }
import ./records { Item }

const owner_may_write = 0o200

// The failure for a removal that may or may not have taken effect.
pub data UnknownOutcome { path: Text }

// Destroys what was found in the item's folder, from the bottom up, and records what went. Fails
// with an Obstacle if the folder has to stay after all, which may be when part of it is gone.
pub fn destroy(
  top: io.Folder,
  item: Item,
  found: [Found],
  edit recheck: Recheck,
  edit journal: Journal,
) {
  // Nothing goes until its plan is saved, and then only what was found, under this item's name.
  claim before unlink(parent, name, entry) {
    (any Journal.begin(_, plan) returned _ { plan.item.entries.has(entry) })
      and (any one in found { one.entry == entry })
      and is_place_of(top, entry.path, parent, name)
      and is_cleared(item)
  }

  // The journal is told of all that was unlinked, and of nothing that was never tried.
  claim before Journal.finish(_, destruction) {
    destruction.item.contract == item.contract
      and destruction.item.folder == item.folder
      and are_unlinked(destruction.item.entries)
  }

  claim if succeeds { Journal.finish returned _ }

  claim never uses io.Folder.remove except [unlink]
  claim never uses io.Folder.remove_folder_if_empty except [unlink]
  claim never uses unlink except [remove_entry]
  claim never uses remove_entry except [remove_if_cleared]

  plan = make_plan(top, item, found)
  journal.begin(plan)
  var removed: Size = 0
  remove_all(top, plan, found, edit recheck, edit removed) catch e {
    // An unfinished plan has the next command look at what has gone, as it does after a crash.
    if e is not UnknownOutcome(_) { record_removed(top, plan, removed, journal) }
    fail e
  }

  record_removed(top, plan, removed, journal)
}

// Whether the register's latest answer about this item was that it may go.
pub spec fn is_cleared(item: Item) -> Bool {
  last Recheck.objection(contract: item.contract, folder: item.folder) returned none
}

spec fn are_unlinked(entries: [Entry]) -> Bool {
  (every unlink(_, _, gone) returned _ { entries.has(gone) })
    and every listed in entries { unlink(entry: listed) called }
}

fn record_removed(top: io.Folder, plan: Plan, removed: Size, journal: Journal) {
  claim before Journal.finish(_, destruction) {
    destruction.item.contract == plan.item.contract
      and destruction.item.folder == plan.item.folder
      and destruction.item.entries == plan.item.entries.last_items(removed)
  }

  destroyed = plan.item.entries.last_items(removed)
  as_cleanup(() => finish(top, plan, destroyed, journal, was_interrupted: false))
}

// Fails once a signal has asked the program to stop.
pub fn stop_if_signaled() {
  if not tasks.yield_now() { fail Refusal { message: "a signal arrived" } }
}

// Records a removal that was cut off, if there is one. It removes nothing more.
pub fn recover(top: io.Folder, journal: Journal) {
  claim remove_entry never called

  plan = journal.unfinished() else return journal.sync()

  // Everything would seem destroyed if the archive's disk weren't mounted. But an archive that has
  // moved to a new disk is another folder too, and is known by what's left of the item.
  folder = plan.item.folder
  if file_details.metadata_of(top).inode != plan.archive_inode and not top.exists(folder) {
    fail Refusal {
      message: "a removal was interrupted, and this doesn't look like its archive: is it mounted? "
        + "If the archive has moved to a new disk, make an empty folder {quoted(folder)} in it",
    }
  }

  gone = plan.item.entries.filter(entry => not top.exists(entry.path))
  finish(top, plan, gone, journal, was_interrupted: true)
}

// The folder that holds the item's folder. The archive itself is "".
fn holder_of(item: Item) -> Text {
  (before, after) = item.folder.cut_last('/')
  if after is none { "" } else { before }
}

// The folders whose contents change: the one that holds the item's folder, and all those in it.
fn folders_to_change(item: Item) -> List<Text> {
  var folders: List<Text> = [holder_of(item)]
  for entry in item.entries {
    if entry.content is :folder { folders.push(entry.path) }
  }

  folders
}

fn make_plan(top: io.Folder, item: Item, found: [Found]) -> Plan {
  claim if succeeds {
    result.item.contract == item.contract
      and result.item.folder == item.folder
      and result.item.entries == found.map(one => one.entry)
  }

  // A plan can't be finished unless its folders can be opened. The others have just been listed.
  holder = holder_of(item)
  if not holder.is_empty() {
    _ = top.subfolder(holder) catch e { fail Obstacle.at(holder, "can't be emptied: {e.reason}") }
  }

  present = Item { ..item, entries: found.map(one => one.entry) }
  var read_only = List<ReadOnlyFolder>()
  for path in folders_to_change(present) {
    mode = folder_mode(top, path) else fail Obstacle.at(path, "has been moved")
    if mode & owner_may_write == 0 { read_only.push(ReadOnlyFolder { path, mode }) }
  }

  archive_inode = file_details.metadata_of(top).inode
  Plan { item: present, started: records.sign(), archive_inode, read_only }
}

// Returns none if there's no folder there any more.
fn folder_mode(top: io.Folder, path: Str) -> Int? {
  metadata = try (file_details.metadata_in(top, path) catch io.Error { reason: :link, .. } { none })
  if metadata.kind is :folder { metadata.mode } else { none }
}

fn remove_all(
  top: io.Folder,
  plan: Plan,
  found: [Found],
  edit recheck: Recheck,
  edit removed: Size,
) {
  proved require removed == 0
  claim removed <= found.size
  claim every unlink(_, _, gone) returned _ {
    any at in found.size - removed..found.size { found[at].entry == gone }
  }

  claim every at in found.size - removed..found.size { unlink(entry: found[at].entry) called }
  claim if succeeds { removed == found.size }

  make_writable(top, plan)
  for next, one in reverse found {
    invariant removed == found.size - next
    invariant every unlink(_, _, gone) returned _ {
      any at in next..found.size { found[at].entry == gone }
    }

    invariant every at in next..found.size { unlink(entry: found[at].entry) called }

    stop_if_signaled()
    remove_if_cleared(top, plan.item, one, edit recheck, edit removed)
  }
}

fn remove_if_cleared(
  top: io.Folder,
  item: Item,
  found: Found,
  edit recheck: Recheck,
  edit removed: Size,
) {
  // Each entry needs its own answer from the register, and no other entry goes on that answer.
  claim before unlink(parent, name, entry) {
    entry == found.entry and is_place_of(top, entry.path, parent, name) and is_cleared(item)
  }

  claim unlink.calls.size <= 1
  claim is_counted(found.entry, removed - old removed)
  claim if succeeds { removed == old removed + 1 }

  // This may be slow, so it comes before the register is asked.
  current = inventory.refreshed(top, found)
  if recheck.objection(top, item.contract, item.folder) is some(reason) { fail Obstacle { reason } }
  remove_entry(top, current, edit removed)
}

// This comes first, so that a folder that this user can't empty is left whole. A file's mode
// doesn't matter to its removal, and is left alone because a hard link elsewhere would share the
// change.
fn make_writable(top: io.Folder, plan: Plan) {
  for folder in plan.read_only {
    file_details.set_metadata(top, folder.path, mode: folder.mode | owner_may_write) catch e {
      fail Obstacle.at(folder.path, "can't be made writable: {e.reason}")
    }
  }

  for path in folders_to_change(plan.item) {
    {
      answer = if path.is_empty() {
        FileControl.check_write_access_in(top.handle, [], false)
      } else {
        FileControl.check_write_access_in(top.subfolder(path).handle, [], false)
      }

      if answer is :failed(reason) { fail top.error(path, reason) }
    } catch e {
      fail Obstacle.at(path, "can't be emptied: {e.reason}")
    }
  }
}

// Removes one entry if it's still the one that was read, and counts it if it's gone.
fn remove_entry(top: io.Folder, found: Found, edit removed: Size) {
  // What's unlinked is this entry, and it has just been looked at by that same name.
  claim before unlink(parent, name, entry) {
    entry == found.entry
      and is_place_of(top, entry.path, parent, name)
      and last file_details.metadata_in(looked_in, looked_at) returned some(now)
      and identical(looked_in, parent)
      and looked_at == name
      and is_untouched(found.metadata, now)
  }

  claim is_counted(found.entry, removed - old removed)
  claim if succeeds { removed == old removed + 1 }

  path = found.entry.path
  top.with_parent(path, (parent, name) => {
    now = file_details.metadata_in(parent, name) else fail Obstacle.at(path, "has been moved")
    if not is_untouched(found.metadata, now) {
      fail Obstacle.at(path, "changed during the removal")
    }

    unlink(parent, name, found.entry) catch e {
      // A failing disk can report an error for a removal that took effect.
      is_there = parent.exists(name) catch _ { fail UnknownOutcome { path } }
      if not is_there { removed += 1 }
      fail e
    }

    removed += 1
  }) catch io.Error(error) {
    fail Obstacle.at(path, "can't be removed: {error.reason}")
  }
}

spec fn is_counted(entry: Entry, count: Int) -> Bool {
  (count == 0 or (count == 1 and unlink(entry: entry) called))
    and every unlink(_, _, gone) returned _ { gone == entry and count == 1 }
}

// Whether `name` in `parent` is what `path` leads to from `top`. Folders are known by their names.
pub spec fn is_place_of(top: io.Folder, path: Str, parent: io.Folder, name: Str) -> Bool {
  match path.cut_last('/') {
    (outer, some(last)) => name == last and parent.name == top.name_of(outer)
    (_, none) => name == path and parent.name == top.name
  }
}

fn unlink(parent: io.Folder, name: Str, entry: Entry) {
  claim before io.Folder.remove(from, gone, _) { identical(from, parent) and gone == name }
  claim before io.Folder.remove_folder_if_empty(from, gone, _) {
    identical(from, parent) and gone == name
  }

  if entry.content is not :folder { return parent.remove(name, durable: false) }
  if not parent.remove_folder_if_empty(name, durable: false) { fail parent.error(name, :not_empty) }
}

// Makes what's left read-only again. The removals are synced before they're recorded, or a power
// cut could bring back a file that the record calls destroyed.
fn finish(top: io.Folder, plan: Plan, destroyed: [Entry], journal: Journal, was_interrupted: Bool) {
  for folder in plan.read_only {
    if folder_mode(top, folder.path) == folder.mode | owner_may_write {
      file_details.set_metadata(top, folder.path, mode: folder.mode)
    }
  }

  for path in folders_to_change(plan.item) {
    if folder_mode(top, path) is not none { top.sync(path) }
  }

  item = Item { ..plan.item, entries: destroyed }
  journal.finish(Destruction {
    item,
    started: plan.started,
    finished: records.sign(),
    was_interrupted,
  })
}
