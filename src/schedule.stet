// Which folders may go on a given day, according to the register alone.
import time { Date }
import ./family { Family }
import ./terms { Disposal, Terms }

// What a hold is on: the contract that it names, or each one that matches.
pub type Scope = named(Text) | matching(Filter)

// A contract has to match each part that's given. Here and in a Contract, a counterparty is kept as
// `cells.counterparty_in` gives it, so that case and spacing don't count.
pub data Filter { counterparty: Text?, category: Text? }

// A row of holds.csv.
pub data Hold { id: Text, scope: Scope, released: Date?, reason: Text }

// `order` counts the contracts that come before it in contracts.csv.
pub data Contract {
  id: Text,
  order: Size,
  folder: Text,
  category: Text,
  counterparties: List<Text> = [],  // one for each of its rows that gives one
  terms: Terms,
}

// The holds are in the order of holds.csv.
pub data Register { contracts: List<Contract>, family: Family, holds: List<Hold> = [] }
  where contracts.size == family.parents.size

// Why a folder has to stay. The numbers are positions in the register.
pub type Reason =
  | held(Size)  // There's a hold on that contract, which is this one or an agreement above it.
  | not_expired
  | needed_by(Size)  // That contract is under this one, and is held or hasn't expired.

// A hold lasts through the day of its release.
pub fn Hold.is_in_force(self, day: Date) -> Bool {
  claim result == not (@released is some(date) and date < day)

  @released is none or (@released is some(date) and day <= date)
}

// Whether the hold is on this very contract, and not just on an agreement above it.
pub spec fn Register.is_on(self, hold: Hold, at: Int) -> Bool {
  match hold.scope {
    :named(id) => @contracts.get(at)?.id == id
    :matching(filter) => @is_match(filter, at)
  }
}

spec fn Register.is_match(self, filter: Filter, at: Int) -> Bool {
  contract = @contracts.get(at) else return false
  (if filter.category is some(category) { contract.category == category })
    and if filter.counterparty is some(name) { @may_be_with(at, name) }
}

// A contract that has no counterparty, and takes none from above, could be anyone's.
spec fn Register.may_be_with(self, at: Int, name: Str) -> Bool {
  source = @counterparty_source(at) else return true
  @contracts.get(source) is some(contract)
    and any written in contract.counterparties { written.contains(name) }
}

// The contract itself if it has a counterparty, or else the nearest agreement above it that does.
spec fn Register.counterparty_source(self, at: Int) -> Int? {
  decreases max(at, 0)

  if @contracts.get(at) is some(contract) and not contract.counterparties.is_empty() { return at }
  some(some(parent)) = @family.parents.get(at) else return none
  if parent < at { @counterparty_source(parent) } else { none }
}

spec fn Register.are_sources(self, sources: [Size?]) -> Bool {
  sources.size == @contracts.size and every at, source in sources { @is_source(source, at) }
}

spec fn Register.is_source(self, source: Size?, at: Int) -> Bool {
  match source {
    some(above) => above < @contracts.size and @counterparty_source(at) == above
    none => @counterparty_source(at) is none
  }
}

fn Register.counterparty_sources(self) -> List<Size?> {
  claim @are_sources(result)

  has_own = @contracts.map(contract => not contract.counterparties.is_empty())
  @family.marked_above(has_own)
}

pub spec fn Register.is_held(self, at: Int, day: Date) -> Bool {
  any above in 0..@contracts.size { @family.is_within(at, above) and @has_hold(above, day) }
}

spec fn Register.has_hold(self, at: Int, day: Date) -> Bool {
  opaque
  any hold in @holds { hold.is_in_force(day) and @is_on(hold, at) }
}

// Whether these are the positions of all the holds in force on the contract, and of no others.
pub spec fn Register.are_hold_rows(self, rows: [Size], at: Int, day: Date) -> Bool {
  opaque
  (every row in rows { row < @holds.size }) and every row, hold in @holds {
    rows.has(row) == (hold.is_in_force(day) and @is_on(hold, at))
  }
}

// For each contract, finds the holds in force that are on it.
fn Register.hold_rows_of_each(self, counterparty_from: [Size?], day: Date) -> List<List<Size>> {
  proved require @are_sources(counterparty_from)
  claim result.size == @contracts.size
  claim every at, rows in result { @are_hold_rows(rows, at, day) }

  index = index_of(@holds, day)
  List.filled_by(@contracts.size, at => @find_hold_rows(at, counterparty_from[at], index, day))
}

// The positions of the holds in force: by the contract that they name, or else with their filters.
data HoldIndex { named: Map<Text, List<Size>> = Map(), filters: List<(Size, Filter)> = [] }

fn index_of(holds: [Hold], day: Date) -> HoldIndex {
  claim result.is_of(holds, day)

  var index = HoldIndex {}
  for row, hold in holds {
    invariant index.is_of(holds[..row], day)

    if not hold.is_in_force(day) { continue }
    match hold.scope {
      :named(id) => index.named.get_or_insert(id, []).push(row)
      :matching(filter) => index.filters.push((row, filter))
    }
  }

  index
}

spec fn HoldIndex.is_of(self, holds: [Hold], day: Date) -> Bool {
  (every id, rows in @named {
    every row in rows {
      row < holds.size and holds[row].is_in_force(day) and holds[row].scope == :named(id)
    }
  })
    and (every one in @filters {
      one.0 < holds.size
        and holds[one.0].is_in_force(day)
        and holds[one.0].scope == :matching(one.1)
    })
    and every row, hold in holds {
      if hold.is_in_force(day) {
        match hold.scope {
          :named(id) => @named.get(id) is some(rows) and rows.has(row)
          :matching(_) => any one in @filters { one.0 == row }
        }
      }
    }
}

fn Register.find_hold_rows(
  self,
  at: Size,
  counterparty_from: Size?,
  index: HoldIndex,
  day: Date,
) -> List<Size> {
  proved require at < @contracts.size
    and @is_source(counterparty_from, at)
    and index.is_of(@holds, day)
  claim @are_hold_rows(result, at, day)

  var rows: List<Size> = index.named.get(@contracts[at].id) else []
  for step, (row, filter) in index.filters {
    invariant every found in rows {
      found < @holds.size and @holds[found].is_in_force(day) and @is_on(@holds[found], at)
    }

    invariant every one in index.filters[..step] {
      if @is_match(one.1, at) { rows.has(one.0) }
    }

    if @matches(filter, at, counterparty_from) { rows.push(row) }
  }

  rows.sorted()
}

fn Register.matches(self, filter: Filter, at: Size, counterparty_from: Size?) -> Bool {
  proved require at < @contracts.size and @is_source(counterparty_from, at)
  claim result == @is_match(filter, at)

  if filter.category is some(category) and category != @contracts[at].category { return false }
  name = filter.counterparty else return true
  source = counterparty_from else return true
  @contracts[source].has_counterparty(name)
}

pub fn Contract.has_counterparty(self, name: Str) -> Bool {
  @counterparties.any(written => written.contains(name))
}

spec fn Register.may_go(self, at: Int, day: Date) -> Bool {
  every under in 0..@contracts.size {
    if @family.is_within(under, at) {
      @contracts[under].terms.is_expired(day) and not @is_held(under, day)
    }
  }
}

pub type Schedule {
  pub readonly register: Register,
  pub readonly day: Date,  // what it's judged by: today, or with `--on`, perhaps years ahead
  counterparty_from: List<Size?>,  // the nearest contract that has one, from each contract upward
  pub readonly hold_rows: List<List<Size>>,  // each contract's holds in force, by position, sorted
  pub readonly reasons: List<Reason?>,  // none for each folder that's due
}
  claim @reasons.size == @register.contracts.size
  claim @hold_rows.size == @register.contracts.size
  claim every at, rows in @hold_rows { @register.are_hold_rows(rows, at, @day) }
  // A folder is due exactly when its contract and all those under it have expired and aren't held.
  claim every at, reason in @reasons { (reason is none) == @register.may_go(at, @day) }
  // A hold comes before any other reason.
  claim every at, reason in @reasons { (reason is some(:held(_))) == @register.is_held(at, @day) }

pub fn Schedule.new(take register: Register, day: Date) -> Schedule {
  claim result.register == old register and result.day == day

  counterparty_from = register.counterparty_sources()
  hold_rows = register.hold_rows_of_each(counterparty_from, day)
  has_hold = hold_rows.map(rows => not rows.is_empty())
  prove every at, is_marked in has_hold { is_marked == register.has_hold(at, day) } by {
    prove if is_marked { hold_rows[at].has(hold_rows[at][0]) }
  }

  held_by = register.family.marked_above(has_hold)
  is_expired = register.contracts.map(contract => contract.terms.is_expired(day))
  must_stay = List.filled_by(held_by.size, at => held_by[at] is not none or not is_expired[at])
  needed_by = register.family.marked_below(must_stay)
  reasons = List.filled_by(held_by.size, at => reason(held_by[at], is_expired[at], needed_by[at]))
  Schedule { register, day, counterparty_from, hold_rows, reasons }
}

fn reason(held_by: Size?, is_expired: Bool, needed_by: Size?) -> Reason? {
  if held_by is some(above) { return :held(above) }
  if not is_expired { return :not_expired }
  :needed_by(try needed_by)
}

// Whether a hold that's on this contract only matches it for want of a counterparty.
pub fn Schedule.is_presumed(self, hold: Hold, at: Size) -> Bool {
  hold.scope is :matching(filter)
    and filter.counterparty is not none
    and @counterparty_from[at] is none
}

// Whether there's a hold on this contract, or on an agreement above it.
pub fn Schedule.is_held(self, at: Size) -> Bool {
  require at < @reasons.size
  claim result == @register.is_held(at, @day)

  @reasons[at] is some(:held(_))
}

pub fn Schedule.is_due(self, at: Size) -> Bool {
  require at < @reasons.size
  claim result == @register.may_go(at, @day)

  // Nothing under a hold is due.
  claim if result {
    every hold in @register.holds {
      if @register.is_on(hold, at) { not hold.is_in_force(@day) }
    }
  }

  // Nor is a contract whose own counterparty is on hold, whatever the agreements above it say.
  claim every hold in @register.holds {
    if hold.is_in_force(@day)
        and hold.scope is :matching(Filter { counterparty: some(name), category: none }) {
      if @register.contracts[at].counterparties.any(written => written.contains(name)) {
        not result
      }
    }
  }

  // No parent is due while a contract under it isn't.
  claim if result {
    every child, parent in @register.family.parents {
      if parent == at { @reasons[child] is none }
    }
  }

  prove every child, parent in @register.family.parents {
    if parent == at and @reasons[at] is none { @reasons[child] is none }
  } by {
    @register.goes_with_its_parent(child, at, @day)
  }

  @reasons[at] is none
}

proof fn Register.goes_with_its_parent(self, child: Size, parent: Size, day: Date) {
  claim if @family.parents.get(child) == some(some(parent)) and @may_go(parent, day) {
    @may_go(child, day)
  }

  if @family.parents.get(child) == some(some(parent)) {
    prove every under in 0..@contracts.size {
      if @family.is_within(under, child) { @family.is_within(under, parent) }
    }
  }
}

// Returns each folder's disposal date, holds aside: the latest of its own and those under it.
pub fn Schedule.disposal_dates(self) -> List<Disposal> {
  var dates = @register.contracts.map(contract => contract.terms.disposal(@day))
  for at, parent in reverse @register.family.parents {
    if parent is some(above) { dates[above] = later(dates[above], dates[at]) }
  }

  dates
}

fn later(first: Disposal, second: Disposal) -> Disposal {
  match (first, second) {
    (:from(a), :from(b)) => :from(max(a, b))
    (:permanent, _) | (_, :permanent) => :permanent
    (:unknown(_), _) => first
    (_, :unknown(_)) => second
  }
}
