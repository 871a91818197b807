// Carries out an approved batch, checking each folder again as its turn comes.
import io
import ./archive
import ./explanations { basis }
import ./inventory { Content, Entry, Found, Obstacle }
import ./journal { Journal }
import ./recheck { Recheck }
import ./records { Batch, Closing, Item }
import ./removal
import ./schedule { Schedule }
import ./survey { Finding }

pub fn carry_out(batch: Batch, top: io.Folder, edit recheck: Recheck) -> Closing {
  proved require batch.approval is not none and batch.closing is none

  // The proposal's warnings only hold from its own day on.
  proved require if batch.proposal.as_of is some(day) { day <= recheck.schedule.day }
  claim before dispose_of(item, _, _, _) { batch.proposal.items.has(item) }
  claim never uses removal.destroy except [dispose_of]

  // Each name that's unlinked is that of an entry in the batch, inside the folder that the register
  // has just cleared.
  claim before removal.unlink(parent, name, entry) {
    removal.is_place_of(top, entry.path, parent, name)
  }

  claim before removal.unlink(_, _, entry) {
    last Recheck.objection(_, _, contract, folder) returned none
      and inventory.is_inside(folder, entry.path)
      and any item in batch.proposal.items {
        item.contract == contract and item.folder == folder and is_approved(item, entry)
      }
  }

  var journal = Journal.open(batch), stayed = List<Finding>()
  for item in reverse unfinished_items(batch, journal) {
    dispose_of(item, top, edit recheck, edit journal) catch Obstacle(obstacle) {
      removal.stop_if_signaled()  // A read that was cut short is no reason to keep a folder.
      stayed.push(Finding { contract: item.contract, folder: item.folder, reason: obstacle.reason })
    }
  }

  stayed.reverse()
  Closing {
    signature: records.sign(),
    stayed,
    kept: other_kept(batch, recheck.schedule, top, stayed),
    not_found: survey.held_but_not_found(recheck.schedule, top),
  }
}

// Gives up on what's left of the batch. It needs no register, so that a mistake there can't stop
// it.
pub fn cancel(batch: Batch) -> Closing {
  stayed = unfinished_items(batch, Journal.open(batch)).map(item => {
    Finding { contract: item.contract, folder: item.folder, reason: "the batch was canceled" }
  })

  kept = batch.proposal.kept.map(one => Finding { ..one, reason: left_out(one.reason) })
  Closing {
    signature: records.sign(),
    stayed,
    kept,
    not_found: batch.proposal.not_found,
    was_canceled: true,
  }
}

// Leaves out the folders that an earlier run of this batch has destroyed.
fn unfinished_items(batch: Batch, journal: Journal) -> List<Item> {
  gone = Set.of(journal.destructions().filter(one => one.is_whole()).map(one => one.item.folder))
  batch.proposal.items.filter(item => not gone.has(item.folder))
}

fn dispose_of(item: Item, top: io.Folder, edit recheck: Recheck, edit journal: Journal) {
  // All that's destroyed was approved, with the same path and the same contents.
  claim before removal.destroy(_, current, found, _, _) {
    current.contract == item.contract
      and current.folder == item.folder
      and every one in found { is_approved(item, one.entry) }
  }

  claim before removal.unlink(parent, name, entry) {
    may_unlink(item, entry) and removal.is_place_of(top, entry.path, parent, name)
  }

  if recheck.objection(top, item.contract, item.folder) is some(reason) { fail Obstacle { reason } }
  at = recheck.position(item.contract) else panic("a contract that's cleared is in the register")
  if not archive.may_have_folder(top, recheck.schedule.register.contracts[at]) {
    fail Obstacle { reason: "it's no longer in the archive" }
  }

  found = inventory.list(top, item.folder, Set())
  refuse_unapproved(item, found)
  current = Item {
    contract: item.contract,
    folder: item.folder,
    basis: basis(recheck.schedule, at),
    entries: [],
  }

  removal.destroy(top, current, found, edit recheck, edit journal)
}

spec fn is_approved(item: Item, entry: Entry) -> Bool {
  any listed in item.entries {
    listed.path == entry.path and listed.content == entry.content
  }
}

spec fn may_unlink(item: Item, entry: Entry) -> Bool {
  is_approved(item, entry)
    and inventory.is_inside(item.folder, entry.path)
    and removal.is_cleared(item)
}

// An approved entry may be missing, as it is after an interrupted run, but none may be new.
fn refuse_unapproved(item: Item, found: [Found]) {
  claim if succeeds {
    every one in found { is_approved(item, one.entry) }
  }

  var approved = Map<Text, Content>()
  for entry in item.entries { approved[entry.path] = entry.content }
  for one in found {
    path = one.entry.path
    content = approved.get(path) else fail Obstacle.at(path, "was added after the proposal")
    if content != one.entry.content { fail Obstacle.at(path, "was changed after the proposal") }
  }
}

fn left_out(reason: Str) -> Text {
  "it was left out of this batch, because at that time {reason}"
}

// Accounts for the overdue-looking folders that aren't among those that `stayed`.
fn other_kept(
  batch: Batch,
  schedule: Schedule,
  top: io.Folder,
  stayed: [Finding],
) -> List<Finding> {
  earlier = Map.of(batch.proposal.kept, one => (one.folder, one.reason))
  explained = Set.of(stayed.map(one => one.folder))
  approved = Set.of(batch.proposal.items.map(item => item.folder))
  kept = survey.kept_folders(schedule, top, at => {
    folder = schedule.register.contracts[at].folder
    if approved.has(folder) { return "it has reappeared since it was destroyed" }
    reason = earlier.get(folder) else return "it isn't in this batch"
    left_out(reason)
  })

  kept.filter(one => not explained.has(one.folder))
}
