// Reads the register's four CSV files. A doubtful end date only keeps its own contract, but any
// other mistake refuses the whole register, since there's no telling which folder it was to keep.
import time { Date }
import unicode
import ./cells {
  counterparty_in, is_below_archive, is_placeholder, kind_of, period_of, real_date, scope_of,
}
import ./display { quoted }
import ./failures { Mistakes }
import ./family { Family }
import ./schedule { Contract, Hold, Register }
import ./sheet { AmendmentRow, ContractRow, HoldRow, RetentionRow, Sheets, rows }
import ./terms { Amendment, MissingDate, Retention, Terms }

// A contract whose parent is still only a name. `place` is where it was first listed.
data Draft { contract: Contract, parent: Text, place: Text }

type Reader {
  periods: Map<Text, Retention> = Map(),
  drafts: Map<Text, Draft> = Map(),
  holds: List<Hold> = [],
  mistakes: List<Text> = [],
}
  claim every id, draft in @drafts { draft.contract.id == id and not id.is_empty() }

pub fn parse(sheets: Sheets) -> Register {
  // No row is lost or altered on the way from its sheet to its contract.
  claim if succeeds {
    any rows<ContractRow>(_, text) returned lines {
      text == sheets.contracts and every line in lines {
        is_listed(result, line.1.contract) and every at, contract in result.contracts {
          if contract.id == line.1.contract {
            has_details(contract, line.1)
              and has_parent(result.contracts, result.family, at, line.1.parent)
          }
        }
      }
    }
  }

  // No contract gets a counterparty that isn't its own, as that could take it out of a hold.
  claim if succeeds {
    any rows<ContractRow>(_, text) returned lines {
      text == sheets.contracts
        and every contract in result.contracts { has_own_counterparties(contract, lines) }
    }
  }

  claim if succeeds {
    any rows<AmendmentRow>(_, text) returned lines {
      text == sheets.amendments and every line in lines {
        is_listed(result, line.1.contract) and every contract in result.contracts {
          if contract.id == line.1.contract { has_amendment(contract, line.1) }
        }
      }
    }
  }

  claim if succeeds {
    any rows<HoldRow>(_, text) returned lines {
      text == sheets.holds and result.holds.size == lines.size and every at, line in lines {
        (line.1.contract.is_empty() or is_listed(result, line.1.contract))
          and is_hold_of(result.holds[at], line.1)
      }
    }
  }

  // A contract has the period of every row of retention.csv that names its category.
  claim if succeeds {
    any rows<RetentionRow>(_, text) returned kept {
      text == sheets.retention and every rows<ContractRow>(_, _) returned lines {
        every line in lines {
          every contract in result.contracts {
            if contract.id == line.1.contract {
              has_period(contract.terms.retention, line.1.category, kept)
            }
          }
        }
      }
    }
  }

  var reader = Reader {}
  periods = rows<RetentionRow>(:retention, sheets.retention)
  for at, (place, row) in periods {
    invariant reader.drafts.is_empty() and reader.has_periods(periods[..at])

    reader.add_period(place, row)
  }

  contracts = rows<ContractRow>(:contracts, sheets.contracts)
  for at, (place, row) in contracts {
    invariant reader.has_periods(periods) and reader.has_contracts(contracts[..at])
    invariant reader.has_own_counterparties(contracts)

    reader.add_contract(place, row)
  }

  amendments = rows<AmendmentRow>(:amendments, sheets.amendments)
  for at, (place, row) in amendments {
    invariant reader.has_periods(periods) and reader.has_contracts(contracts)
    invariant reader.has_own_counterparties(contracts) and reader.has_amendments(amendments[..at])

    reader.add_amendment(place, row)
  }

  holds = rows<HoldRow>(:holds, sheets.holds)
  for at, (place, row) in holds {
    invariant reader.has_periods(periods) and reader.has_contracts(contracts)
    invariant reader.has_own_counterparties(contracts)
    invariant reader.has_amendments(amendments) and reader.has_holds(holds[..at])

    reader.add_hold(place, row)
  }

  mistakes = reader.mistakes + unknown_parents(reader.drafts)
  if not mistakes.is_empty() { fail Mistakes { lines: mistakes } }
  register = Register { ..parents_first(reader.drafts), holds: reader.holds }
  overlaps = overlapping_folders(register)
  if not overlaps.is_empty() { fail Mistakes { lines: overlaps } }
  register
}

spec fn is_listed(register: Register, id: Str) -> Bool {
  any contract in register.contracts { contract.id == id }
}

// What a cell means, in any column but `starts`. It's blank unless it has a date from 1971 on.
spec fn date_meant(cell: Str) -> Date? {
  if Date.parse(cell) is some(date) and date >= Date { year: 1971, month: 1, day: 1 } {
    date
  } else {
    none
  }
}

spec fn has_details(contract: Contract, row: ContractRow) -> Bool {
  contract.folder == row.folder.trim_suffix("/")
    and contract.category == row.category
    and (if counterparty_in(row.counterparty) is some(name) { contract.counterparties.has(name) })
    and contract.terms.starts == Date.parse(row.starts)
    and match date_meant(row.ends) {
      some(end) => contract.terms.ends.has(end)
      none => not contract.terms.missing_dates.is_empty()
    }
}

spec fn has_own_counterparties(contract: Contract, lines: [(Text, ContractRow)]) -> Bool {
  every name in contract.counterparties {
    any line in lines {
      line.1.contract == contract.id and counterparty_in(line.1.counterparty) == name
    }
  }
}

// A parent that isn't its own could lend a contract a counterparty, and so take it out of a hold.
spec fn has_parent(contracts: [Contract], family: Family, at: Int, parent: Str) -> Bool {
  if parent.is_empty() { return family.parents.get(at) is some(none) }
  family.parents.get(at) is some(some(above)) and contracts.get(above)?.id == parent
}

spec fn has_amendment(contract: Contract, row: AmendmentRow) -> Bool {
  (some(signed), some(ends)) = (date_meant(row.signed), date_meant(row.ends))
    else return not contract.terms.missing_dates.is_empty()
  any change in contract.terms.amendments {
    change.signed == signed and change.ends == ends and change.kind == kind_of(row)
  }
}

spec fn is_hold_of(hold: Hold, row: HoldRow) -> Bool {
  hold.id == row.hold and hold.released == date_meant(row.released) and match hold.scope {
    :named(id) =>
      id == row.contract and row.category.is_empty() and counterparty_in(row.counterparty) is none
    :matching(filter) => row.contract.is_empty()
      and filter.counterparty == counterparty_in(row.counterparty)
      and if row.category.is_empty() {
        filter.category is none
      } else {
        filter.category == row.category
      }
  }
}

spec fn has_period(retention: Retention?, category: Str, lines: [(Text, RetentionRow)]) -> Bool {
  every line in lines {
    if line.1.category == category { retention == period_of(line.1) }
  }
}

spec fn Reader.has_own_counterparties(self, lines: [(Text, ContractRow)]) -> Bool {
  opaque
  every _, draft in @drafts { has_own_counterparties(draft.contract, lines) }
}

spec fn Reader.has_contract(self, row: ContractRow) -> Bool {
  opaque
  not @mistakes.is_empty()
    or (@drafts.get(row.contract) is some(draft)
      and has_details(draft.contract, row)
      and draft.parent == row.parent)
}

// These four say that the reader has taken in each of the lines, unless it has found a mistake.
spec fn Reader.has_periods(self, lines: [(Text, RetentionRow)]) -> Bool {
  are_copied = every _, draft in @drafts {
    draft.contract.terms.retention == @periods.get(draft.contract.category)
  }

  are_copied
    and (not @mistakes.is_empty() or every line in lines {
      @periods.has(line.1.category) and @periods.get(line.1.category) == period_of(line.1)
    })
}

spec fn Reader.has_contracts(self, lines: [(Text, ContractRow)]) -> Bool {
  every line in lines { @has_contract(line.1) }
}

spec fn Reader.has_amendments(self, lines: [(Text, AmendmentRow)]) -> Bool {
  not @mistakes.is_empty() or every line in lines {
    @drafts.get(line.1.contract) is some(draft) and has_amendment(draft.contract, line.1)
  }
}

spec fn Reader.has_holds(self, lines: [(Text, HoldRow)]) -> Bool {
  not @mistakes.is_empty()
    or (@holds.size == lines.size and every at, line in lines {
      (line.1.contract.is_empty() or @drafts.has(line.1.contract))
        and is_hold_of(@holds[at], line.1)
    })
}

fn Reader.refuse(edit self, place: Str, mistake: Str) { @mistakes.push("{place}: {mistake}") }

fn Reader.add_period(edit self, place: Str, row: RetentionRow) {
  period = period_of(row)
    else return @refuse(place, "write a period as \"7 years\", \"18 months\" or \"permanent\"")
  if row.category.is_empty() { return @refuse(place, "the category is blank") }
  if @periods.get_or_insert(row.category, period) != period {
    @refuse(place, "{quoted(row.category)} already has another period")
  }
}

fn Reader.add_contract(edit self, place: Str, row: ContractRow) {
  claim @has_contract(row)
  claim every earlier: ContractRow {
    if (old self).has_contract(earlier) { @has_contract(earlier) }
  }

  if row.contract.is_empty() { return @refuse(place, "the contract is blank") }
  folder = row.folder.trim_suffix("/")
  if not is_below_archive(folder) {
    @refuse(place, "{quoted(row.folder)} isn't a path below the archive, such as acme/2015")
  }

  starts = Date.parse(row.starts)
  if starts is none and not row.starts.is_empty() {
    @refuse(place, "the start date is neither blank nor YYYY-MM-DD")
  }

  terms = Terms { retention: @periods.get(row.category), starts }
  contract = Contract {
    id: row.contract,
    order: @drafts.size,
    folder,
    category: row.category,
    terms,
  }

  first = Draft { contract, parent: row.parent, place }
  edit draft = @drafts.get_or_insert(row.contract, first)
  if counterparty_in(row.counterparty) is some(name) { draft.contract.counterparties.push(name) }
  match real_date(row.ends) {
    some(end) => draft.contract.terms.ends.push(end)
    none => {
      missing = MissingDate { place, has_placeholder: is_placeholder(row.ends) }
      draft.contract.terms.missing_dates.push(missing)
    }
  }

  is_same = draft.contract.folder == folder
    and draft.contract.terms.starts == starts
    and draft.contract.category == row.category
    and draft.parent == row.parent
  if not is_same {
    @refuse(place, "{quoted(row.contract)} has other details on {draft.place}")
  }
}

fn not_listed(id: Str) -> Text { "{quoted(id)} isn't in contracts.csv" }

fn Reader.add_amendment(edit self, place: Str, row: AmendmentRow) {
  claim every earlier: ContractRow {
    if (old self).has_contract(earlier) { @has_contract(earlier) }
  }

  claim every lines: List<(Text, ContractRow)> {
    if (old self).has_own_counterparties(lines) { @has_own_counterparties(lines) }
  }

  kind = kind_of(row) else return @refuse(place, "the kind is neither renewal nor amendment")
  edit draft = @drafts.get(row.contract) else return @refuse(place, not_listed(row.contract))
  match (real_date(row.signed), real_date(row.ends)) {
    (some(signed), some(ends)) =>
      draft.contract.terms.amendments.push(Amendment { kind, signed, ends })
    else => {
      has_placeholder = is_placeholder(row.signed) or is_placeholder(row.ends)
      draft.contract.terms.missing_dates.push(MissingDate { place, has_placeholder })
    }
  }
}

fn Reader.add_hold(edit self, place: Str, row: HoldRow) {
  if Date.parse(row.released) is none and not row.released.is_empty() {
    return @refuse(place, "the release date is neither blank nor YYYY-MM-DD")
  }

  scope = scope_of(row)
    else return @refuse(place, "give either a contract, or a counterparty, a category or both")
  if @unknown_name(row) is some(mistake) { return @refuse(place, mistake) }
  @holds.push(Hold { id: row.hold, scope, released: real_date(row.released), reason: row.reason })
}

// A mistyped hold would protect nothing.
fn Reader.unknown_name(self, row: HoldRow) -> Text? {
  if not row.contract.is_empty() and not @drafts.has(row.contract) {
    return not_listed(row.contract)
  }

  if not row.category.is_empty() and not @periods.has(row.category) {
    return "the category {quoted(row.category)} isn't in retention.csv"
  }

  name = try counterparty_in(row.counterparty)
  if @drafts.any((_, draft) => draft.contract.has_counterparty(name)) { return none }
  "no counterparty in contracts.csv contains {quoted(row.counterparty)}"
}

fn unknown_parents(drafts: Map<Text, Draft>) -> List<Text> {
  claim if result.is_empty() { are_parents_listed(drafts) }

  var mistakes = List<Text>()
  for _, draft in drafts {
    if not draft.parent.is_empty() and not drafts.has(draft.parent) {
      mistakes.push("{draft.place}: the parent {not_listed(draft.parent)}")
    }
  }

  mistakes
}

spec fn are_parents_listed(drafts: Map<Text, Draft>) -> Bool {
  every _, draft in drafts { draft.parent.is_empty() or drafts.has(draft.parent) }
}

// Keeps the register's order, except that a parent is moved ahead of the contracts under it.
fn parents_first(drafts: Map<Text, Draft>) -> Register {
  proved require every id, draft in drafts { draft.contract.id == id and not id.is_empty() }
  proved require are_parents_listed(drafts)
  claim if succeeds {
    are_from(drafts, result.contracts, result.family)
      and every id, _ in drafts { is_listed(result, id) }
  }

  var contracts = List<Contract>(), family = Family.new(), positions = Map<Text, Size>()
  for id, draft in drafts {
    invariant are_from(drafts, contracts, family) and leads_to(positions, contracts)
    invariant every done, _ in drafts { _rest.has(done) or positions.has(done) }

    var chain = Set<Text>(), next = id
    while not positions.has(next) and drafts.get(next) is some(above) {
      invariant next == id or chain.has(id)
      invariant every step, link in chain.keys() {
        drafts.get(link)?.parent == (chain.keys().get(step + 1) else next)
      }

      if not chain.add(next) {
        fail Mistakes { lines: ["{draft.place}: its chain of parents runs in a circle"] }
      }

      next = above.parent
    }

    links = chain.keys()
    spec before = positions
    for step, link in reverse links {
      invariant are_from(drafts, contracts, family) and leads_to(positions, contracts)
      invariant every known, _ in before { positions.has(known) }
      invariant every added in links[step..] { positions.has(added) }

      linked = drafts.get(link) else panic("a chain has only listed contracts")
      family.add(positions.get(linked.parent))
      positions[link] = contracts.size
      contracts.push(linked.contract)
    }
  }

  Register { contracts, family }
}

// Whether each contract is as it was drafted, and is under the parent that its draft names.
spec fn are_from(drafts: Map<Text, Draft>, contracts: [Contract], family: Family) -> Bool {
  family.parents.size == contracts.size and every at, contract in contracts {
    drafts.get(contract.id) is some(draft)
      and draft.contract == contract
      and has_parent(contracts, family, at, draft.parent)
  }
}

spec fn leads_to(positions: Map<Text, Size>, contracts: [Contract]) -> Bool {
  every id, at in positions { contracts.get(at)?.id == id }
}

// Removing a folder removes what's inside it, so that may only hold the folders of contracts under
// it, which go first. Case is ignored, since the archive's disk may ignore it.
fn overlapping_folders(register: Register) -> List<Text> {
  var owners = Map<Text, Size>(), mistakes = List<Text>()
  for at, contract in register.contracts {
    owner = owners.get_or_insert(unicode.name_key(contract.folder), at)
    if owner != at {
      other = register.contracts[owner]
      mistakes.push("{quoted(other.id)} and {quoted(contract.id)} have the same folder")
    }
  }

  for at, contract in register.contracts {
    var folder = contract.folder[..]
    while folder.cut_last('/') is (outer, some(_)) {
      if owners.get(unicode.name_key(outer)) is some(owner)
          and not register.family.is_under(at, owner) {
        (inside, around) = (quoted(contract.id), quoted(register.contracts[owner].id))
        mistakes.push("{inside} has its folder inside that of {around}, but isn't under it")
      }

      folder = outer
    }
  }

  mistakes
}
