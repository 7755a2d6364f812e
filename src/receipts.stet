// What a quote remembers of the edits that landed under a reference.
import fnv
import ./quote { Edit, Revision }

// A client's own name for an edit, which lets it be sent again.
pub type Reference = Text
  where 1 <= it.size <= 32
    and it.bytes.all(byte => byte.is_letter() or byte.is_digit() or byte == '-')

// The edit that landed under a reference, and the revision that it made.
pub data Receipt { reference: Reference, made_by: Edit, revision: Revision }

// Every message that carries a quote has a copy of all its receipts, so a Map would make each edit
// slower than the last. This is a tree whose copies share their branches. The bits of a reference's
// hash spell the path to it, so nothing needs balancing.
pub type Receipts { root: Tree = none }

type Tree = Frozen<Fork>?

data Fork { receipt: Frozen<Receipt>, even: Tree = none, odd: Tree = none }

pub fn Receipts.new() -> Receipts {
  claim every reference: Reference { result.get(reference) is none }

  Receipts {}
}

pub fn Receipts.get(self, reference: Reference) -> Receipt? {
  find(@root, reference, path_to(reference))
}

pub fn Receipts.adding(self, receipt: Receipt) -> Receipts {
  claim every reference: Reference {
    result.get(reference) == if reference == receipt.reference { receipt } else { @get(reference) }
  }

  Receipts { root: insert(@root, receipt, path_to(receipt.reference)) }
}

fn path_to(reference: Reference) -> u64 { fnv.hash_64(reference.bytes) }

fn find(tree: Tree, reference: Reference, path: u64) -> Receipt? {
  claim terminates
  claim if result is some(receipt) { receipt.reference == reference }

  fork = try tree
  if fork.receipt.reference == reference { return fork.receipt.value }
  find(if path % 2 == 0 { fork.even } else { fork.odd }, reference, path / 2)
}

fn insert(tree: Tree, receipt: Receipt, path: u64) -> Tree {
  claim find(result, receipt.reference, path) == receipt
  claim every other: Reference {
    every way: u64 {
      other == receipt.reference or find(result, other, way) == find(tree, other, way)
    }
  }

  var fork = copy (tree else return Frozen.of(Fork { receipt: Frozen.of(receipt) })).value
  if fork.receipt.reference == receipt.reference {
    fork.receipt = Frozen.of(receipt)
  } else if path % 2 == 0 {
    fork.even = insert(fork.even, receipt, path / 2)
  } else {
    fork.odd = insert(fork.odd, receipt, path / 2)
  }

  Frozen.of(fork)
}
