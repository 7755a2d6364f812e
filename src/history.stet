// What a proposer has done, which only proofs keep. It follows each client's request from its first
// round to its answer, across any number of retries.
import ./job { Attempt, Job }
import ./protocol { Ballot, Reply }
import ./quote { Number }
import ./request { Outcome, Request, Ticket }
import ./round { Round }

// A client's job as it last stood, and how it ended. One that was lost in a crash has no outcome.
pub data Case { job: Job, outcome: Outcome? = none }

// Every reply that was heard, the state that each left its round in, and every job of a client's.
pub spec data History {
  replies: SpecSet<Reply>,
  rounds: SpecSet<Round>,
  cases: SpecMap<Ticket, Case>,
  // Each ticket's quote, and the node's highest ballot for it just before that ticket's job began.
  floors: SpecMap<Ticket, (Number, Ballot)>,
  // The erased quotes that it keeps no ballot for, and the highest that it had reached for each.
  discarded_ballots: SpecMap<Number, Ballot>,
  // The quotes for which it has refused a request with no round, since they were erased.
  turned_away: SpecSet<Number>,
  // The requests that it had been given when it last crashed. No job begins or goes on for them.
  dropped: SpecSet<Ticket>,
}

// The request that a ticket's job is for, if it has begun.
pub spec fn History.request(self, ticket: Ticket) -> Request? {
  :request(request) = (try @cases.get(ticket)).job.work else return none
  request
}

pub spec fn History.is_new(self, ticket: Ticket) -> Bool {
  not @cases.has(ticket) and not @dropped.has(ticket)
}

pub spec fn History.has_ended(self, ticket: Ticket, outcome: Outcome) -> Bool {
  @cases.get(ticket) is some(case) and case.outcome == outcome
}

// Nothing is lost, and a case that has ended or been dropped never changes.
pub spec fn History.extends(self, earlier: History) -> Bool {
  (every past in earlier.rounds.keys() { @rounds.has(past) })
    and every ticket: Ticket {
      if earlier.cases.get(ticket) is some(was) {
        @cases.get(ticket) is some(now) and (was.outcome is none or now == was)
      }
    }
    and every ticket in earlier.dropped.keys() {
      @dropped.has(ticket) and @cases.get(ticket) == earlier.cases.get(ticket)
    }
}

// Two states of one round never have different decisions, or make them for different jobs.
pub spec fn History.decides_once(self) -> Bool {
  every one in @rounds.keys() {
    every other in @rounds.keys() {
      if one.job.number() == other.job.number() and one.ballot == other.ballot {
        one.decision is none or other.decision is none or agree(one, other)
      }
    }
  }
}

spec fn agree(one: Round, other: Round) -> Bool {
  one.decision == other.decision and one.job == other.job
}

// `past` is an earlier round, or an earlier state of this one.
pub spec fn is_latest(running: Round, past: Round) -> Bool {
  past.ballot < running.ballot
    or (past.ballot == running.ballot and (past.decision is none or agree(past, running)))
}

// If it's a client's job, then its case is up to date and hasn't ended.
pub spec fn History.is_working_on(self, job: Job) -> Bool {
  ticket = job.ticket() else return true
  @cases.get(ticket) is some(case)
    and case.job == job
    and case.outcome is none
    and not @dropped.has(ticket)
}

// The round's case has every attempt that the round knew of, and the round knew of all before it.
pub spec fn History.has_filed(self, round: Round) -> Bool {
  ticket = round.job.ticket() else return true
  case = @cases.get(ticket) else return false
  case.job.work == round.job.work
    and (every attempt in round.job.attempts { case.job.attempts.has(attempt) })
    and every attempt in case.job.attempts {
      attempt.ballot >= round.ballot or round.job.attempts.has(attempt)
    }
}

pub spec fn History.is_above_floor(self, round: Round) -> Bool {
  ticket = round.job.ticket() else return true
  @floors.get(ticket) is some((number, floor))
    and number == round.job.number()
    and floor < round.ballot
}

// One of this ticket's rounds made the attempt.
pub spec fn History.has_made(self, ticket: Ticket, attempt: Attempt) -> Bool {
  any past in @rounds.keys() { past.job.ticket() == ticket and past.attempt() == attempt }
}

pub spec fn History.has_turned_away(self, job: Job, outcome: Outcome) -> Bool {
  @turned_away.has(job.number()) and job.attempts.is_empty() and outcome == job.goal().too_late()
}

// The job was turned away or ran out of time, or a round that knew all of its attempts gave this
// outcome.
pub spec fn History.explains(self, job: Job, outcome: Outcome) -> Bool {
  if @has_turned_away(job, outcome) { return true }
  match outcome {
    :refused(:no_majority) | :uncertain(:earlier_sending(:no_majority)) =>
      job.attempts.is_empty() and outcome == job.goal().refusing(:no_majority)
    :uncertain(:no_majority) => not job.attempts.is_empty()
    :refused(:out_of_time(limit)) | :uncertain(:earlier_sending(:out_of_time(limit))) => {
      refused = job.goal().refusing(:out_of_time(limit))
      job.has_limit(limit) and job.attempts.is_empty() and outcome == refused
    }
    :uncertain(:out_of_time(limit)) => job.has_limit(limit) and not job.attempts.is_empty()
    else => any past in @rounds.keys() { past.job == job and past.may_report(outcome) }
  }
}

pub proof fn still_decides_once(before: History, after: History, was: Round, now: Round) {
  require before.decides_once(), now.continues(was)
  require every past in before.rounds.keys() {
    past.job.number() != was.job.number() or is_latest(was, past)
  }

  require every past in after.rounds.keys() { past == now or before.rounds.has(past) }
  claim after.decides_once()
}

// A round that moves on keeps its own place in its case, and that of every round before it.
pub proof fn stays_filed(before: History, after: History, was: Round, now: Round, past: Round) {
  require before.is_working_on(was.job), now.continues(was)
  require past == now or before.has_filed(past)
  require past.job.number() != was.job.number() or past.ballot <= was.ballot
  require identical(after.cases, before.with_case(now.job, none).cases)
  claim after.has_filed(past)
}

// Brings a job's case up to date. A sweep has none.
pub spec fn History.with_case(self, job: Job, outcome: Outcome?) -> History {
  ticket = job.ticket() else return self
  History { ..self, cases: @cases.with_entry(ticket, Case { job, outcome }) }
}

// Records a job that's new, and its floor. A sweep has neither.
pub spec fn History.with_new_case(self, job: Job, outcome: Outcome?, floor: Ballot) -> History {
  ticket = job.ticket() else return self
  History { ..@with_case(job, outcome), floors: @floors.with_entry(ticket, (job.number(), floor)) }
}
