// When a node sweeps the markers that it holds, which is what erases a withdrawn quote. It keeps
// trying for as long as it holds one, so any node can finish an erasure that another one began.
//
// - Whenever it obeys an order or ends a job for that quote, it sets a timer, which names the
//   marker's latest round. Its `Duty` says how long that timer is.
// - When the timer rings, it sweeps, unless there has been a round since or it's busy with that
//   quote. Either of those sets another timer.
// - A crash cancels the timers. Markers pile up when outages are frequent, so a restart doesn't go
//   through them. It sets one timer for each duty, which names a `Backlog`.
import ./protocol { Ballot }
import ./quote { Number }

// The node that ran a marker's latest round erases it soon. The others wait for longer than a task
// can last, since a sweep needs every node's vote, and each new sweep would outrank it.
pub table Duty | wait_ms: Int {
  own          | 50
  backup       | 8000
}

// All the markers that had this duty when the node restarted. One that has a round after that gets
// a timer of its own, and so leaves the backlog. To tell which those are, the index counts the
// rounds that it notes, and each entry and each backlog has the count at the time that it was made.
pub type Backlog { pub readonly duty: Duty, made_at: Int }

// A marker's latest round.
data Entry { ballot: Ballot, made_at: Int }

// An index of the markers that a node holds, by its duty. It survives a crash, as they do.
pub type Markers {
  own: Map<Number, Entry> = Map(),
  backup: Map<Number, Entry> = Map(),
  rounds_noted: Int = 0,
}

pub fn Markers.new() -> Markers { Markers {} }

// The latest round of this quote's marker, if there is one.
pub fn Markers.ballot(self, number: Number) -> Ballot? {
  (@own.get(number) else @backup.get(number))?.ballot
}

// The same round, with the duty that it gives this node.
pub fn Markers.latest_round(self, number: Number) -> (Ballot, Duty)? {
  if @own.get(number) is some(entry) { return (entry.ballot, :own) }
  ((try @backup.get(number)).ballot, :backup)
}

fn Markers.entries(self, duty: Duty) -> edit Map<Number, Entry> {
  if duty is :own { @own } else { @backup }
}

pub fn Markers.note_round(edit self, number: Number, ballot: Ballot, duty: Duty) {
  if @ballot(number) == ballot { return }
  @remove(number)
  @rounds_noted += 1
  entry = Entry { ballot, made_at: @rounds_noted }
  @entries(duty)[number] = entry
}

pub fn Markers.remove(edit self, number: Number) {
  _ = @own.swap_remove(number)
  _ = @backup.swap_remove(number)
}

// None if no marker has this duty.
pub fn Markers.backlog(self, duty: Duty) -> Backlog? {
  if @entries(duty).is_empty() { none } else { Backlog { duty, made_at: @rounds_noted } }
}

// The markers that are still in the backlog, each with its latest round.
pub fn Markers.left_in(self, backlog: Backlog) -> List<(Number, Ballot)> {
  @entries(backlog.duty).filter_map((number, entry) => {
    if entry.made_at <= backlog.made_at { (number, entry.ballot) } else { none }
  })
}
