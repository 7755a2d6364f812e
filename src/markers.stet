// An index of the markers that a node holds, which survives a crash as they do. It lets a restart
// pick up their erasure without going through them, since they pile up when outages are frequent.
import ./protocol { Ballot }
import ./quote { Number }

// A marker's latest round, and the count of changes when the node heard of that.
data Entry { ballot: Ballot, change: Int }

pub type Markers {
  // Those whose latest round was this node's own are swept much sooner than the others.
  own: Map<Number, Entry> = Map(),
  others: Map<Number, Entry> = Map(),
  pub readonly change_count: Int = 0,
}

pub fn Markers.new() -> Markers { Markers {} }

// The latest round of this quote's marker, if there is one.
pub fn Markers.ballot(self, number: Number) -> Ballot? {
  (@own.get(number) else @others.get(number))?.ballot
}

pub fn Markers.has_any(self, is_own: Bool) -> Bool {
  not if is_own { @own.is_empty() } else { @others.is_empty() }
}

pub fn Markers.put(edit self, number: Number, ballot: Ballot, is_own: Bool) {
  if @ballot(number) == ballot { return }
  @remove(number)
  @change_count += 1
  edit entries = if is_own { @own } else { @others }
  entries[number] = Entry { ballot, change: @change_count }
}

pub fn Markers.remove(edit self, number: Number) {
  _ = @own.swap_remove(number)
  _ = @others.swap_remove(number)
}

// Those that have had no new round since `change_count` had this value.
pub fn Markers.quiet_since(self, change_count: Int, is_own: Bool) -> List<(Number, Ballot)> {
  entries = if is_own { @own } else { @others }
  entries.filter_map((number, entry) => {
    if entry.change <= change_count { (number, entry.ballot) } else { none }
  })
}
