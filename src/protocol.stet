// The messages that nodes exchange, and the ballots that put their rounds in order.
import ./quote { Number, Quote, may_become }
import ./receipts { Receipt, Receipts, Reference }

// Nodes are numbered from 0.
pub type NodeId = Size

// A ballot names one round. Each node uses only its own, and 0 comes before them all.
pub type Ballot = Int where it >= 0

// A value that one round asks the nodes to store.
pub data Proposal {
  number: Number,
  ballot: Ballot,
  quote: Quote,
  // For each node, the ballot in which it last changed this quote. A node that has to retry reads
  // its own stamp to learn whether its edit is already part of the value.
  stamps: List<Ballot> = [],
  receipts: Receipts = Receipts(),
} where every stamp in stamps { stamp <= ballot }

pub fn Proposal.stamp_of(self, node: NodeId) -> Ballot { @stamps.get(node) else 0 }

// Whether `later` could be `earlier` with the edits of later rounds applied, and no others.
pub spec fn follows(earlier: Proposal, later: Proposal) -> Bool {
  earlier.ballot <= later.ballot
    and may_become(earlier.quote, later.quote)
    and (earlier.quote != later.quote or earlier.stamps == later.stamps)
    and every node: NodeId {
      later.stamp_of(node) == earlier.stamp_of(node) or later.stamp_of(node) > earlier.ballot
    }
}

// To forget a quote is to erase this node's copy of it, for good.
pub type Order = prepare(Number, Ballot) | write(Proposal) | forget(Number, Ballot)

pub fn Order.subject(self) -> (Number, Ballot) {
  match self {
    :prepare(number, ballot) | :forget(number, ballot) => (number, ballot)
    :write(proposal) => (proposal.number, proposal.ballot)
  }
}

// A number is retired once its quote has been erased.
pub data Promise { last_vote: Proposal?, is_retired: Bool }

pub spec fn Promise.says_erased(self) -> Bool { @last_vote is none and @is_retired }

pub spec fn Promise.receipt(self, reference: Reference) -> Receipt? {
  (try @last_vote).receipts.get(reference)
}

pub type Answer = promised(Promise) | voted | forgot | outranked(Ballot)

// `number` and `ballot` are those of the order that this answers.
pub data Reply { from: NodeId, number: Number, ballot: Ballot, answer: Answer }

pub type Message = order(Order) | reply(Reply)

pub data Envelope { from: NodeId, to: NodeId, message: Message }
