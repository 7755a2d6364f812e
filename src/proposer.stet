// The half of a node that runs rounds, at most one for each quote. It's safe whenever its methods
// are called, so it knows nothing of time.
import ./history { History, is_latest, stays_filed, still_decides_once }
import ./job { Job, Timeout, Work }
import ./protocol { Ballot, NodeId, Order, Reply }
import ./quote { Number }
import ./request { Outcome, Request, Ticket }
import ./round { Round }

pub type Proposer {
  pub readonly id: NodeId,
  pub readonly node_count: Size,
  // The highest ballot used or heard of, for each quote that it has run a round for. They survive a
  // crash, so that none is used twice. With one count for all quotes, a rival's other work would
  // use up a retry's head start.
  highest_ballots: Map<Number, Ballot> = Map(),
  rounds: Map<Number, Round> = Map(),
  pub readonly history: ProofOnly<History> = proof_only(
    History {
      replies: SpecSet(),
      rounds: SpecSet(),
      cases: SpecMap(),
      floors: SpecMap(),
      discarded_ballots: SpecMap(),
      turned_away: SpecSet(),
      dropped: SpecSet(),
    }
  ),
} where id < node_count
  claim every number, running in @rounds {
    running.job.number() == number
      and @owns(running)
      and (running.decision is none or @history.rounds.has(running))
      and @history.is_working_on(running.job)
      and not @history.discarded_ballots.has(number)
  }
  claim every past in @history.rounds.keys() { @owns(past) and @history.has_filed(past) }
  // One ballot never has two decisions, even if the node crashes.
  claim every past in @history.rounds.keys() {
    if @rounds.get(past.job.number()) is some(running) { is_latest(running, past) }
  }
  claim @history.decides_once()
  claim every ticket: Ticket { @history.floors.has(ticket) == @history.cases.has(ticket) }
  // A case's attempts and its outcome come from its own rounds.
  claim every ticket: Ticket {
    if @history.cases.get(ticket) is some(case) {
      case.job.ticket() == ticket
        and every attempt in case.job.attempts { @history.has_made(ticket, attempt) }
    }
  }
  claim every ticket: Ticket {
    if @history.cases.get(ticket) is some(case) and case.outcome is some(outcome) {
      @history.explains(case.job, outcome)
    }
  }

pub spec fn Proposer.owns(self, round: Round) -> Bool {
  round.job.node == @id
    and round.promises.size == @node_count
    and @has_reached(round.job.number(), round.ballot)
    and round.rests_on(@history.replies)
    and @history.is_above_floor(round)
}

// The highest ballot that it has ever had for a quote, even one that it has since discarded.
pub spec fn Proposer.peak(self, number: Number) -> Ballot {
  @history.discarded_ballots.get(number) else @highest_ballot(number)
}

// It's one of this node's ballots, and no new round for this quote will have it.
pub spec fn Proposer.has_reached(self, number: Number, ballot: Ballot) -> Bool {
  0 < ballot <= @peak(number) and owner(ballot, @node_count) == @id
}

pub spec fn Proposer.backs(self, order: Order) -> Bool {
  if order is :prepare(number, ballot) { return @has_reached(number, ballot) }
  any past in @history.rounds.keys() { past.may_send(order) }
}

// It's the same proposer at a later time, and any job that has begun since has only new ballots.
pub spec fn Proposer.extends(self, earlier: Proposer) -> Bool {
  @id == earlier.id
    and @node_count == earlier.node_count
    and (every number: Number { @peak(number) >= earlier.peak(number) })
    and @history.extends(earlier.history)
    and every ticket: Ticket {
      if @history.floors.get(ticket) is some((number, floor)) {
        earlier.history.floors.get(ticket) == (number, floor) or floor >= earlier.peak(number)
      }
    }
}

// It's the same proposer at a later time, and has only worked on jobs that it already had. A node's
// own claims read these parts of the history, so a method that leaves them alone has to say so.
pub spec fn Proposer.only_moves_jobs_on(self, earlier: Proposer) -> Bool {
  @extends(earlier)
    and (every ticket: Ticket { @history.request(ticket) == earlier.history.request(ticket) })
    and identical(@history.turned_away, earlier.history.turned_away)
    and identical(@history.discarded_ballots, earlier.history.discarded_ballots)
    and identical(@history.dropped, earlier.history.dropped)
}

// How a job ended, and whose it was.
pub data Ending { ticket: Ticket?, outcome: Outcome }

pub type Progress = unchanged | advanced | finished(Ending)

pub fn Proposer.new(id: NodeId, node_count: Size) -> Proposer { Proposer { id, node_count } }

// The node that a ballot belongs to.
pub spec fn owner(ballot: Int, node_count: Int) -> Int {
  if node_count > 0 { ballot % node_count } else { 0 }
}

fn ballot_after(ballot: Ballot, id: NodeId, node_count: Size) -> Ballot {
  require id < node_count
  claim result > ballot and owner(result, node_count) == id

  (ballot / node_count + 1) * node_count + id
}

fn Proposer.highest_ballot(self, number: Number) -> Ballot { @highest_ballots.get(number) else 0 }

// Later rounds for this quote will outrank this ballot.
pub fn Proposer.note_ballot(edit self, number: Number, ballot: Ballot) {
  @highest_ballots[number] = max(@highest_ballot(number), ballot)
}

// This is only for a quote that it will never run another round for.
pub fn Proposer.discard_ballot(edit self, number: Number) {
  proved require @is_idle(number)
  claim @extends(old self) and @keeps_clients(old self)
  claim identical(@history, History {
    ..old @history,
    discarded_ballots: (old @history).discarded_ballots.with_entry(number, (old self).peak(number)),
  })

  spec discarded_ballots = @history.discarded_ballots.with_entry(number, @peak(number))
  @history = proof_only(History { ..@history, discarded_ballots })
  _ = @highest_ballots.swap_remove(number)
}

pub fn Proposer.is_own(self, ballot: Ballot) -> Bool { ballot % @node_count == @id }

pub fn Proposer.is_idle(self, number: Number) -> Bool { not @rounds.has(number) }

// The quotes that have a job running.
pub fn Proposer.busy_numbers(self) -> List<Number> { @rounds.keys() }

// The request that's waiting for the job that's running for this quote, if any.
pub fn Proposer.client(self, number: Number) -> Ticket? { (try @rounds.get(number)).job.ticket() }

pub fn Proposer.is_serving(self, number: Number) -> Bool { @client(number) is not none }

// It still serves each client that it did.
pub spec fn Proposer.keeps_clients(self, earlier: Proposer) -> Bool {
  every number: Number {
    earlier.client(number) is none or @client(number) == earlier.client(number)
  }
}

// The same, except for the client whose job had this ending.
pub spec fn Proposer.keeps_clients_except(self, ending: Ending, earlier: Proposer) -> Bool {
  every number: Number {
    earlier.client(number) is none
      or earlier.client(number) == ending.ticket
      or @client(number) == earlier.client(number)
  }
}

// This may replace a sweep, but never a client's job, whose edit may have been sent out.
pub fn Proposer.start(edit self, work: Work) {
  proved require not @is_serving(work.number())
    and not @history.discarded_ballots.has(work.number())
  proved require if work is :request(request) { @history.is_new(request.ticket) }

  job = Job { node: @id, work }
  @history = proof_only(@history.with_new_case(job, none, @peak(job.number())))
  @begin_round(job)
}

// Why a request needs no round: this node has erased its quote, or its time was up before its turn.
pub type Dismissal = erased | out_of_time

// Answers a request with no round.
pub fn Proposer.dismiss(edit self, request: Request, cause: Dismissal) -> Outcome {
  proved require @history.is_new(request.ticket)

  job = Job { node: @id, work: :request(request) }
  outcome = match cause {
    :erased => {
      spec turned_away = @history.turned_away.with_key(request.number)
      @history = proof_only(History { ..@history, turned_away })
      request.goal.too_late()
    }
    :out_of_time => job.timed_out(:limit)
  }

  @history = proof_only(@history.with_new_case(job, outcome, @peak(request.number)))
  outcome
}

// A retry skips this many of the node's ballots. The very next one would often be out of date by
// the time it arrived, so a rival that runs one round after another could starve it.
const head_start = 4

pub fn Proposer.retry_if_outranked(edit self, number: Number) {
  // A retry is the same job, so it remembers every attempt.
  claim @rounds.get(number)?.job == (old @rounds).get(number)?.job

  running = @rounds.get(number) else return
  if not running.needs_retry() { return }
  @note_ballot(number, @highest_ballot(number) + head_start * @node_count)
  @begin_round(running.job)
}

fn Proposer.begin_round(edit self, job: Job) {
  proved require job.node == @id
    and @history.is_working_on(job)
    and not @history.discarded_ballots.has(job.number())
    and every attempt in job.attempts { attempt.ballot <= @peak(job.number()) }
  proved require if job.ticket() is some(ticket) {
    @history.floors.get(ticket) is some((number, floor))
      and number == job.number()
      and floor <= @peak(number)
  }

  ballot = ballot_after(@highest_ballot(job.number()), @id, @node_count)
  @highest_ballots[job.number()] = ballot
  @rounds[job.number()] = Round(job, ballot, @node_count)
}

// The order about this quote that a node has yet to answer, if any.
pub fn Proposer.order_for(self, number: Number, node: NodeId) -> Order? {
  claim if result is some(order) { @backs(order) }

  (try @rounds.get(number)).order_for(node)
}

pub fn Proposer.hear(edit self, reply: Reply) -> Progress {
  claim @only_moves_jobs_on(old self)
  claim @history.replies == (old @history).replies.with_key(reply)
  claim if result is :finished(ending) and ending.ticket is some(ticket) {
    @history.has_ended(ticket, ending.outcome)
  }

  claim if result is :finished(ending) {
    @keeps_clients_except(ending, old self) and ending.outcome.limit_reached() is none
  } else {
    @keeps_clients(old self)
  }

  // A late reply mustn't bring back a ballot that it has discarded.
  if reply.answer is :outranked(ballot) and @highest_ballots.has(reply.number) {
    @note_ballot(reply.number, ballot)
  }

  if not @pass_on(reply) { return :unchanged }
  :finished(outcome) = @rounds[reply.number].phase() else return :advanced
  :finished(@end(reply.number, outcome))
}

// Gives a reply to its quote's round, and returns whether that began the next phase.
fn Proposer.pass_on(edit self, reply: Reply) -> Bool {
  claim @only_moves_jobs_on(old self)
  claim @history.replies == (old @history).replies.with_key(reply)
  claim @keeps_clients(old self)

  @history = proof_only(History { ..@history, replies: @history.replies.with_key(reply) })
  edit running = @rounds.get(reply.number) else return false
  spec was = running
  spec before = @history
  has_advanced = running.hear(reply)
  prove running.job.work == was.job.work
  @history = proof_only(History { ..@history, rounds: @history.rounds.with_key(running) })
  @history = proof_only(@history.with_case(running.job, none))
  prove every past in @history.rounds.keys() { @history.has_filed(past) } by {
    stays_filed(before, @history, was, running, past)
  }

  proof still_decides_once(before, @history, was, running)
  has_advanced
}

fn Proposer.end(edit self, number: Number, outcome: Outcome) -> Ending {
  proved require @rounds.get(number) is some(last) and @history.explains(last.job, outcome)
  claim @extends(old self)
  claim (old @rounds).get(number) is some(last)
    and result == Ending { ticket: last.job.ticket(), outcome }
    and identical(@history, (old @history).with_case(last.job, outcome))
  claim @keeps_clients_except(result, old self)

  running = @rounds.swap_remove(number) else panic("only a job that's running can end")
  @history = proof_only(@history.with_case(running.job, outcome))
  Ending { ticket: running.job.ticket(), outcome }
}

pub fn Proposer.give_up(edit self, number: Number, cause: Timeout) -> Ending {
  claim @only_moves_jobs_on(old self)
  claim result.outcome is :uncertain(_)
    or (result.outcome is :refused(_)
      and (old @rounds).get(number) is some(last)
      and last.job.attempts.is_empty())
  claim identical(@history.replies, (old @history).replies)
  claim if result.ticket is some(ticket) { @history.has_ended(ticket, result.outcome) }
  claim result.ticket == (old self).client(number) and @keeps_clients_except(result, old self)
  claim cause is :limit or result.outcome.limit_reached() is none

  running = @rounds.get(number) else panic("only a job that's running is given up")
  @end(number, running.job.timed_out(cause))
}

// `given` has every request that the node has been given, including those that were still queued.
pub fn Proposer.crash(edit self, given: ProofOnly<SpecSet<Ticket>>) {
  @rounds.clear()
  @history = proof_only(History { ..@history, dropped: @history.dropped.union(given) })
}
