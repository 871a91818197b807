// Chooses the folders for a batch.
import io
import ./archive
import ./display { quoted }
import ./explanations { basis }
import ./inventory { Obstacle }
import ./records { Item }
import ./schedule { Schedule }
import ./survey { Finding }

pub data Choice { items: List<Item>, kept: List<Finding>, not_found: List<Finding> }

// Takes every folder that's due, except one with an obstacle on disk, and the parents above that.
pub fn choose(schedule: Schedule, top: io.Folder) -> Choice {
  // It only knows the day from the schedule, so it's the same on whichever day it's asked.
  claim never uses Clock

  contracts = schedule.register.contracts
  registered = Set.of(contracts.map(contract => contract.folder))
  var ready = List<(Size, Item)>(), obstacles = Map<Size, Text>()
  for at, contract in contracts {
    if not schedule.is_due(at) or not archive.may_have_folder(top, contract) { continue }
    found = inventory.list(top, contract.folder, registered) catch Obstacle(obstacle) {
      obstacles[at] = obstacle.reason
      continue
    }

    entries = found.map(one => one.entry)
    item = Item {
      contract: contract.id,
      folder: contract.folder,
      basis: basis(schedule, at),
      entries,
    }

    ready.push((at, item))
  }

  has_obstacle = List.filled_by(contracts.size, at => obstacles.has(at))
  blocked_by = schedule.register.family.marked_below(has_obstacle)
  kept = survey.kept_folders(schedule, top, at => {
    under = try blocked_by[at]
    reason = obstacles.get(under) else panic("a marked contract has an obstacle")
    if under == at {
      reason
    } else {
      "{quoted(contracts[under].id)} is under it and stays: {reason}"
    }
  })

  var items = List<Item>()
  for (at, item) in take ready {
    if blocked_by[at] is none { items.push(item) }
  }

  Choice { items, kept, not_found: survey.held_but_not_found(schedule, top) }
}
