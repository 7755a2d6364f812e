// What a node is working on, what's waiting, and how long its timers are. A crash loses it all.
import ./markers { Backlog, Duty }
import ./protocol { Ballot }
import ./quote { Number }
import ./request { Request, Ticket }

// A retry names its task, so that it does nothing once that has ended. A limit names its request,
// so that it does nothing once that has been answered. markers.stet explains the other two.
pub type Alarm =
  | retry(Number, task_id: Int)
  | limit(Number, Ticket)
  | sweep(Number, Ballot)
  | sweep_backlog(Backlog)

// The alarm should ring after a random time between `min_ms` and twice that. The randomness is what
// stops two nodes from outranking each other forever. An exact one rings after just `min_ms`.
pub data Timer { min_ms: Int, alarm: Alarm, is_exact: Bool = false }

data Task { id: Int, retries: Int = 0 }

pub type Retry = too_late | again(Timer) | give_up

const retry_step_ms = 40
const max_retries = 12

// Every request that was queued, and those that have left their queue. Only proofs keep it.
pub spec data Inbox { asked: SpecMap<Ticket, Request>, served: SpecSet<Ticket> }

pub type Agenda {
  tasks: Map<Number, Task> = Map(),
  waiting: Map<Number, Deque<Request>> = Map(),
  // The waiting requests that have a limit. One whose time is up leaves this, and is skipped when
  // its turn comes, since taking it from the middle of a long queue would be slow.
  timed: Map<Ticket, Request> = Map(),
  tasks_started: Int = 0,
  pub readonly inbox: ProofOnly<Inbox> = proof_only(Inbox { asked: SpecMap(), served: SpecSet() }),
}
  claim every ticket in @inbox.served.keys() { @inbox.asked.has(ticket) }
  claim every number, queue in @waiting { @inbox.is_queue_for(number, queue.items()) }
  claim every ticket, request in @timed {
    request.ticket == ticket
      and request.limit is not none
      and @inbox.asked.get(ticket) == request
      and not @inbox.served.has(ticket)
  }
  claim every ticket: Ticket {
    @inbox.asked.get(ticket)?.limit is none or @inbox.served.has(ticket) or @timed.has(ticket)
  }

// Each of these was asked about this quote, and is only here once. If it has no limit, it hasn't
// been served.
spec fn Inbox.is_queue_for(self, number: Number, queue: [Request]) -> Bool {
  every at in 0..queue.size {
    queue[at].number == number
      and @asked.get(queue[at].ticket) == queue[at]
      and (queue[at].limit is not none or not @served.has(queue[at].ticket))
      and every before in 0..at { queue[before].ticket != queue[at].ticket }
  }
}

pub fn Agenda.new() -> Agenda { Agenda {} }

pub fn Agenda.crash(edit self) {
  self = Agenda { inbox: proof_only(Inbox { ..@inbox, served: SpecSet.of(@inbox.asked.keys()) }) }
}

pub fn Agenda.enqueue(edit self, request: Request) {
  proved require not @inbox.asked.has(request.ticket)

  @inbox = proof_only(Inbox { ..@inbox, asked: @inbox.asked.with_entry(request.ticket, request) })
  @waiting.get_or_insert(request.number, Deque()).push_back(request)
  if request.limit is not none { @timed[request.ticket] = request }
}

pub fn Agenda.next_request(edit self, number: Number) -> Request? {
  // A request is served as it was asked, and only once.
  claim if result is some(request) {
    request.number == number
      and @inbox.asked.get(request.ticket) == request
      and not (old @inbox).served.has(request.ticket)
      and @inbox.served.has(request.ticket)
  }

  claim identical(@inbox.asked, (old @inbox).asked)
  claim every ticket: Ticket {
    @inbox.served.has(ticket) == ((old @inbox).served.has(ticket) or result?.ticket == ticket)
  }

  loop {
    edit queue = @waiting.get(number) else return none
    request = try queue.pop_front()
    if queue.is_empty() { _ = @waiting.swap_remove(number) }
    if request.limit is none or @timed.swap_remove(request.ticket) is not none {
      @inbox = proof_only(Inbox { ..@inbox, served: @inbox.served.with_key(request.ticket) })
      return request
    }
  }
}

// Takes a request that has a limit out of its turn, if it's still waiting.
pub fn Agenda.take_timed(edit self, ticket: Ticket) -> Request? {
  request = try @timed.swap_remove(ticket)
  @inbox = proof_only(Inbox { ..@inbox, served: @inbox.served.with_key(ticket) })
  request
}

pub fn Agenda.begin(edit self, number: Number) -> Timer {
  @tasks_started += 1
  task = Task { id: @tasks_started }
  @tasks[number] = task
  retry_timer(number, task)
}

pub fn Agenda.end(edit self, number: Number) {
  _ = @tasks.swap_remove(number) else panic("only a task that's running can end")
}

pub fn Agenda.retry(edit self, number: Number, task_id: Int) -> Retry {
  edit task = @tasks.get(number) else return :too_late
  if task.id != task_id { return :too_late }
  if task.retries == max_retries { return :give_up }
  task.retries += 1
  :again(retry_timer(number, task))
}

fn retry_timer(number: Number, task: Task) -> Timer {
  Timer { min_ms: retry_step_ms * (task.retries + 1), alarm: :retry(number, task.id) }
}

pub fn sweep_timer(number: Number, ballot: Ballot, duty: Duty) -> Timer {
  Timer { min_ms: duty.wait_ms, alarm: :sweep(number, ballot) }
}

pub fn backlog_timer(backlog: Backlog) -> Timer {
  Timer { min_ms: backlog.duty.wait_ms, alarm: :sweep_backlog(backlog) }
}

pub fn limit_timer(request: Request) -> Timer? {
  Timer { min_ms: try request.limit, alarm: :limit(request.number, request.ticket), is_exact: true }
}
