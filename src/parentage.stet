// Puts the register's contracts into families, and checks their parents and their folders.
import unicode
import ./display { quoted }
import ./failures { Mistakes }
import ./family { Family }
import ./schedule { Contract, Register }

// A contract whose parent is still only a name. `place` is where it was first listed.
pub data Draft { contract: Contract, parent: Text, place: Text }

pub fn not_listed(id: Str) -> Text { "{quoted(id)} isn't in contracts.csv" }

pub fn unknown_parents(drafts: Map<Text, Draft>) -> List<Text> {
  claim if result.is_empty() { are_parents_listed(drafts) }

  var mistakes = List<Text>()
  for _, draft in drafts {
    if not draft.parent.is_empty() and not drafts.has(draft.parent) {
      mistakes.push("{draft.place}: the parent {not_listed(draft.parent)}")
    }
  }

  mistakes
}

spec fn are_parents_listed(drafts: Map<Text, Draft>) -> Bool {
  every _, draft in drafts { draft.parent.is_empty() or drafts.has(draft.parent) }
}

// Keeps the register's order, except that a parent is moved ahead of the contracts under it.
pub fn parents_first(drafts: Map<Text, Draft>) -> Register {
  proved require every id, draft in drafts { draft.contract.id == id and not id.is_empty() }
  proved require are_parents_listed(drafts)
  claim if succeeds {
    are_from(drafts, result.contracts, result.family)
      and every id, _ in drafts { is_listed(result, id) }
  }

  var contracts = List<Contract>(), family = Family.new(), positions = Map<Text, Size>()
  for id, draft in drafts {
    invariant are_from(drafts, contracts, family) and leads_to(positions, contracts)
    invariant every done, _ in drafts { _rest.has(done) or positions.has(done) }

    var chain = Set<Text>(), next = id
    while not positions.has(next) and drafts.get(next) is some(above) {
      invariant next == id or chain.has(id)
      invariant every step, link in chain.keys() {
        drafts.get(link)?.parent == (chain.keys().get(step + 1) else next)
      }

      if not chain.add(next) {
        fail Mistakes { lines: ["{draft.place}: its chain of parents runs in a circle"] }
      }

      next = above.parent
    }

    links = chain.keys()
    spec before = positions
    for step, link in reverse links {
      invariant are_from(drafts, contracts, family) and leads_to(positions, contracts)
      invariant every known, _ in before { positions.has(known) }
      invariant every added in links[step..] { positions.has(added) }

      linked = drafts.get(link) else panic("a chain has only listed contracts")
      family.add(positions.get(linked.parent))
      positions[link] = contracts.size
      contracts.push(linked.contract)
    }
  }

  Register { contracts, family }
}

// Whether each contract is as it was drafted, and is under the parent that its draft names.
spec fn are_from(drafts: Map<Text, Draft>, contracts: [Contract], family: Family) -> Bool {
  family.parents.size == contracts.size and every at, contract in contracts {
    drafts.get(contract.id) is some(draft)
      and draft.contract == contract
      and has_parent(contracts, family, at, draft.parent)
  }
}

// A parent that isn't its own could lend a contract a counterparty, and so take it out of a hold.
pub spec fn has_parent(contracts: [Contract], family: Family, at: Int, parent: Str) -> Bool {
  if parent.is_empty() { return family.parents.get(at) is some(none) }
  family.parents.get(at) is some(some(above)) and contracts.get(above)?.id == parent
}

pub spec fn is_listed(register: Register, id: Str) -> Bool {
  any contract in register.contracts { contract.id == id }
}

spec fn leads_to(positions: Map<Text, Size>, contracts: [Contract]) -> Bool {
  every id, at in positions { contracts.get(at)?.id == id }
}

// Removing a folder removes what's inside it, so that may only hold the folders of contracts under
// it, which go first. Case is ignored, since the archive's disk may ignore it.
pub fn overlapping_folders(register: Register) -> List<Text> {
  var owners = Map<Text, Size>(), mistakes = List<Text>()
  for at, contract in register.contracts {
    owner = owners.get_or_insert(unicode.name_key(contract.folder), at)
    if owner != at {
      other = register.contracts[owner]
      mistakes.push("{quoted(other.id)} and {quoted(contract.id)} have the same folder")
    }
  }

  for at, contract in register.contracts {
    var folder = contract.folder[..]
    while folder.cut_last('/') is (outer, some(_)) {
      if owners.get(unicode.name_key(outer)) is some(owner)
          and not register.family.is_under(at, owner) {
        (inside, around) = (quoted(contract.id), quoted(register.contracts[owner].id))
        mistakes.push("{inside} has its folder inside that of {around}, but isn't under it")
      }

      folder = outer
    }
  }

  mistakes
}
