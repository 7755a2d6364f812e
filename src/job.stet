// A piece of work on one quote, which a node carries from one round to the next.
import ./protocol { Ballot, NodeId }
import ./quote { Number, Revision }
import ./request { Doubt, Goal, Limit, Outcome, Refusal, Ticket }

// A round in which the edit was applied and sent out. From then on it may land, even if that round
// fails, since another node can find it and carry it forward.
pub data Attempt { ballot: Ballot, revision: Revision }

// A request, as it's carried from one round to the next.
pub data Job {
  node: NodeId,
  number: Number,
  goal: Goal,
  ticket: Ticket? = none,  // A sweep has none, since no client asked for it.
  limit: Limit? = none,
  attempts: List<Attempt> = [],
} where attempts.is_empty() or goal is :change(_, _)

// All that a node does unasked is to sweep.
pub spec fn Job.is_authorized(self) -> Bool { @ticket is not none or @goal is :erase }

// What a job has run out of: the node's retries, or the time that its client would wait.
pub type Timeout = retries | limit

// What to report when a job runs out of time.
pub fn Job.timed_out(self, cause: Timeout) -> Outcome {
  // It's only a refusal if the edit was never sent out.
  claim if result.refusal() is none { result is :uncertain(_) } else { @attempts.is_empty() }

  (refusal, doubt) = match cause {
    :retries => (Refusal.no_majority, Doubt.no_majority)
    :limit => {
      limit = @limit else panic("only a job that has a limit can reach it")
      (Refusal.out_of_time(limit), Doubt.out_of_time(limit))
    }
  }

  if @attempts.is_empty() { @goal.refusing(refusal) } else { :uncertain(doubt) }
}
