// Which folders may go today, according to the register alone.
import time { Date }
import ./family { Family }
import ./terms { Disposal, Terms }

// What a hold is on: the contract that it names, or each one that matches.
pub type Scope = named(Text) | matching(Filter)

// A contract has to match each part that's given. Here and in a Contract, a counterparty is kept as
// its `unicode.name_key`, so that case doesn't count.
pub data Filter { counterparty: Text?, category: Text? }

// A row of holds.csv.
pub data Hold { id: Text, scope: Scope, released: Date?, reason: Text }

// `order` counts the contracts that come before it in contracts.csv.
pub data Contract {
  id: Text,
  order: Size,
  folder: Text,
  category: Text,
  counterparties: List<Text> = [],  // one for each of its rows that gives one
  terms: Terms,
}

// The holds are in the order of holds.csv.
pub data Register { contracts: List<Contract>, family: Family, holds: List<Hold> = [] }
  where contracts.size == family.parents.size

// Why a folder has to stay. The numbers are positions in the register.
pub type Reason =
  | held(Size)  // There's a hold on that contract, which is this one or an agreement above it.
  | not_expired
  | needed_by(Size)  // That contract is under this one, and is held or hasn't expired.

// A hold lasts through the day of its release.
pub fn Hold.is_in_force(self, today: Date) -> Bool {
  claim result == not (@released is some(date) and date < today)

  @released is none or (@released is some(date) and today <= date)
}

// Whether the hold is on this very contract, and not just on an agreement above it.
pub spec fn Register.is_on(self, hold: Hold, at: Int) -> Bool {
  contract = @contracts.get(at) else return false
  match hold.scope {
    :named(id) => contract.id == id
    :matching(filter) => (if filter.category is some(category) { contract.category == category })
      and if filter.counterparty is some(name) { @may_be_with(at, name) }
  }
}

// A contract with no counterparty takes its parent's, and with no parent it could be anyone's.
spec fn Register.may_be_with(self, at: Int, name: Str) -> Bool {
  decreases max(at, 0)

  contract = @contracts.get(at) else return false
  if not contract.counterparties.is_empty() {
    return any written in contract.counterparties { written.contains(name) }
  }

  some(some(parent)) = @family.parents.get(at) else return true
  parent < at and @may_be_with(parent, name)
}

pub spec fn Register.is_held(self, at: Int, today: Date) -> Bool {
  any above in 0..@contracts.size {
    @family.is_within(at, above)
      and any hold in @holds { hold.is_in_force(today) and @is_on(hold, above) }
  }
}

// For each contract, finds the holds in force that are on it.
fn Register.holds_on_each(self, counterparty_from: [Size?], today: Date) -> List<List<Size>> {
  var named = Map<Text, List<Size>>(), filters = List<(Size, Filter)>()
  for row, hold in @holds {
    if not hold.is_in_force(today) { continue }
    match hold.scope {
      :named(id) => named.get_or_insert(id, []).push(row)
      :matching(filter) => filters.push((row, filter))
    }
  }

  List.filled_by(@contracts.size, at => {
    contract = @contracts[at]
    var rows: List<Size> = named.get(contract.id) else []
    for (row, filter) in filters {
      if @matches(filter, at, counterparty_from[at]) { rows.push(row) }
    }

    rows.sorted()
  })
}

fn Register.matches(self, filter: Filter, at: Size, counterparty_from: Size?) -> Bool {
  if filter.category is some(category) and category != @contracts[at].category { return false }
  name = filter.counterparty else return true
  source = counterparty_from else return true
  @contracts[source].has_counterparty(name)
}

pub fn Contract.has_counterparty(self, name: Str) -> Bool {
  @counterparties.any(written => written.contains(name))
}

spec fn Register.may_go(self, at: Int, today: Date) -> Bool {
  every under in 0..@contracts.size {
    if @family.is_within(under, at) {
      @contracts[under].terms.is_expired(today) and not @is_held(under, today)
    }
  }
}

pub type Schedule {
  pub readonly register: Register,
  pub readonly today: Date,
  counterparty_from: List<Size?>,  // the nearest contract that has one, from each contract upward
  pub readonly holds_on: List<List<Size>>,  // each contract's holds in force, as positions in order
  pub readonly reasons: List<Reason?>,  // none for each folder that's due
}
  claim @reasons.size == @register.contracts.size
  // A folder is due exactly when its contract and all those under it have expired and aren't held.
  claim every at, reason in @reasons { (reason is none) == @register.may_go(at, @today) }
  // A hold comes before any other reason.
  claim every at, reason in @reasons { (reason is some(:held(_))) == @register.is_held(at, @today) }

pub fn Schedule.new(take register: Register, today: Date) -> Schedule {
  claim result.register == old register and result.today == today

  has_counterparty = register.contracts.map(contract => not contract.counterparties.is_empty())
  counterparty_from = register.family.marked_above(has_counterparty)
  holds_on = register.holds_on_each(counterparty_from, today)
  held_by = register.family.marked_above(holds_on.map(rows => not rows.is_empty()))
  is_expired = register.contracts.map(contract => contract.terms.is_expired(today))
  must_stay = List.filled_by(held_by.size, at => held_by[at] is not none or not is_expired[at])
  needed_by = register.family.marked_below(must_stay)
  reasons = List.filled_by(held_by.size, at => reason(held_by[at], is_expired[at], needed_by[at]))
  Schedule { register, today, counterparty_from, holds_on, reasons }
}

fn reason(held_by: Size?, is_expired: Bool, needed_by: Size?) -> Reason? {
  if held_by is some(above) { return :held(above) }
  if not is_expired { return :not_expired }
  :needed_by(try needed_by)
}

// Whether a hold that's on this contract only matches it for want of a counterparty.
pub fn Schedule.is_presumed(self, hold: Hold, at: Size) -> Bool {
  hold.scope is :matching(filter)
    and filter.counterparty is not none
    and @counterparty_from[at] is none
}

pub fn Schedule.is_due(self, at: Size) -> Bool {
  require at < @reasons.size
  claim result == @register.may_go(at, @today)

  // Nothing under a hold is due.
  claim if result {
    every hold in @register.holds {
      if @register.is_on(hold, at) { not hold.is_in_force(@today) }
    }
  }

  // No parent is due while a contract under it isn't.
  claim if result {
    every child, parent in @register.family.parents {
      if parent == at { @reasons[child] is none }
    }
  }

  prove every child, parent in @register.family.parents {
    if parent == at and @reasons[at] is none { @reasons[child] is none }
  } by {
    @register.goes_with_its_parent(child, at, @today)
  }

  @reasons[at] is none
}

proof fn Register.goes_with_its_parent(self, child: Size, parent: Size, today: Date) {
  claim if @family.parents.get(child) == some(some(parent)) and @may_go(parent, today) {
    @may_go(child, today)
  }

  if @family.parents.get(child) == some(some(parent)) {
    prove every under in 0..@contracts.size {
      if @family.is_within(under, child) { @family.is_within(under, parent) }
    }
  }
}

// Returns each folder's disposal date, holds aside: the latest of its own and those under it.
pub fn Schedule.disposal_dates(self) -> List<Disposal> {
  var dates = @register.contracts.map(contract => contract.terms.disposal(@today))
  for at, parent in reverse @register.family.parents {
    if parent is some(above) { dates[above] = later(dates[above], dates[at]) }
  }

  dates
}

fn later(first: Disposal, second: Disposal) -> Disposal {
  match (first, second) {
    (:from(a), :from(b)) => :from(max(a, b))
    (:permanent, _) | (_, :permanent) => :permanent
    (:unknown(_), _) => first
    (_, :unknown(_)) => second
  }
}
