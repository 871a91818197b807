// A batch's removals, each in a numbered file. The file is saved as a plan before anything is
// touched, and is replaced by what was destroyed once that's known.
import io
import json { Json }
import ./records { Batch, Item, Signature, decode }

pub type Mode = Int where 0 <= it <= 0o7777

// A folder that has to be made writable for a while. The archive itself has the path "".
pub data ReadOnlyFolder { path: Text, mode: Mode }

pub data Plan {
  item: Item,
  started: Signature,
  archive_inode: Int,
  read_only: List<ReadOnlyFolder>,
}

// `item` has just the entries that were destroyed. After a crash, those are the ones that a later
// command found to be gone, and `was_interrupted` is true.
pub data Destruction { item: Item, started: Signature, finished: Signature, was_interrupted: Bool }

// The folder itself is the last thing to go.
pub fn Destruction.is_whole(self) -> Bool { @item.entries.first()?.path == @item.folder }

pub type Removal = planned(Plan) | done(Destruction)
Removal is Json { is_saved = true }

pub type Journal { folder: Path, count: Int }

pub fn Journal.open(batch: Batch) -> Journal {
  folder = batch.folder.path_of(:removals)
  names = io.list_names(folder) catch io.Error { reason: :missing, .. } { [] }
  numbers = names.filter_map(name => name.strip_suffix(".json")?.parse_digits(10))
  Journal { folder, count: numbers.max() else 0 }
}

pub fn Journal.is_empty(self) -> Bool { @count == 0 }

fn Journal.path_of(self, number: Int) -> Path { "{@folder}/{number}.json" }

fn Journal.load(self, number: Int) -> Removal {
  decode<Removal>(@path_of(number), io.read(@path_of(number)))
}

// Returns the plan that a crash or a failing disk left without its outcome. Only the last can be.
pub fn Journal.unfinished(self) -> Plan? {
  if @is_empty() { return none }
  :planned(plan) = take @load(@count) else return none
  plan
}

// Whoever saved the last outcome may have been killed before it was durable.
pub fn Journal.sync(self) { io.sync(@folder) }

pub fn Journal.begin(edit self, plan: Plan) {
  claim if succeeds { io.save_new returned _ }

  if @is_empty() { io.make_folders(@folder) }
  io.save_new(@path_of(@count + 1), json.encode(Removal.planned(plan)))
  @count += 1
}

pub fn Journal.finish(self, take destruction: Destruction) {
  io.save(@path_of(@count), json.encode(Removal.done(destruction)))
}

pub fn Journal.removals(self) -> List<Removal> {
  var all = List<Removal>()
  for number in 1..=@count { all.push(@load(number)) }
  all
}

pub fn Journal.destructions(self) -> List<Destruction> { destructions_in(@removals()) }

pub fn destructions_in(take removals: List<Removal>) -> List<Destruction> {
  var all = List<Destruction>()
  for removal in take removals {
    if take removal is :done(destruction) { all.push(destruction) }
  }

  all
}
