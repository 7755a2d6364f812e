// Reads a script of requests and faults. README.md has the format.
import ./protocol { NodeId }
import ./quote { Change, Edit, Money, Price, Terms }
import ./receipts { Reference }
import ./request { Goal, Limit }
import ./simulation { Action }

pub data Script { names: List<Text>, actions: List<Action> }

pub table Mistake | message: Str {
  not_utf8        | "the line isn't UTF-8"
  hash_in_word    | "a word can't hold a `#`, and a comment needs a space before it"
  no_nodes        | "a script begins with `nodes` and their names"
  bad_name        | "a node's name can't hold a colon or a control character"
  repeated_name   | "a node is named twice"
  unknown_node    | "there's no node with that name"
  unknown_action  | "expected `NODE: REQUEST`, `wait [MS]`, `crash NODE`, `restart NODE`, `split NODE...` or `heal`"
  unknown_request | "expected create, revise, accept, withdraw, show or check, and a quote's number"
  bad_create      | "expected `create NUMBER panels COUNT price AMOUNT`"
  bad_revise      | "expected `revise NUMBER [panels COUNT] [price AMOUNT] [revision REVISION]`, with panels or a price"
  bad_accept      | "expected `accept NUMBER revision REVISION`"
  bad_check       | "expected `check NUMBER ref REFERENCE`"
  extra_words     | "expected nothing after the quote's number"
  bad_count       | "a quote's number, a revision or a panel count is a whole number from 1 up"
  bad_price       | "a price is an amount from 0 up, with at most two decimal places"
  bad_reference   | "expected `ref REFERENCE` once, with 1 to 32 ASCII letters, digits or hyphens"
  bad_limit       | "expected `within MS` once, with a whole number of milliseconds from 1 to 4294967295"
  bad_wait        | "a wait is a whole number of milliseconds, from 0 to 4294967295"
}

pub data BadLine { line_number: Int, mistake: Mistake }

const byte_order_mark = "\u{feff}"

pub fn parse(source: [u8]) -> Script {
  var names = List<Text>(), actions = List<Action>()
  unmarked = source.strip_prefix(byte_order_mark) else source
  for index, line in unmarked.split('\n').list() {
    text = line.utf8() else fail BadLine { line_number: index + 1, mistake: :not_utf8 }
    words = words_before_comment(text)
    if words.is_empty() { continue }
    {
      if words.any(word => word.has('#')) { fail Mistake.hash_in_word }
      if names.is_empty() {
        names = parse_names(words)
      } else {
        actions.push(parse_action(words, names))
      }
    } catch mistake {
      fail BadLine { line_number: index + 1, mistake }
    }
  }

  if names.is_empty() { fail BadLine { line_number: 1, mistake: :no_nodes } }
  Script { names, actions }
}

fn words_before_comment(line: Str) -> List<Str> {
  var words = line.words().list()
  if words.find_where(word => word.starts_with("#")) is some(at) { words.truncate(at) }
  words
}

fn parse_names(words: [Str]) -> List<Text> {
  ["nodes", _, ..] = words else fail Mistake.no_nodes
  var names = List<Text>()
  for name in words[1..] {
    if name.has(':') or name.char_list().any(c => c.is_unsafe_to_print()) { fail Mistake.bad_name }
    if names.has(name) { fail Mistake.repeated_name }
    names.push(name)
  }

  names
}

fn parse_action(words: [Str], names: [Text]) -> Action {
  if words[0].strip_suffix(":") is some(name) {
    return parse_request(find_node(name, names), words[1..])
  }

  match words {
    ["wait"] => :wait_for_answers
    ["wait", ms] => :wait(u32.of(ms.to_int() else fail Mistake.bad_wait) else fail Mistake.bad_wait)
    ["crash", name] => :crash(find_node(name, names))
    ["restart", name] => :restart(find_node(name, names))
    ["split", _, ..] => :split(words[1..].map(name => find_node(name, names)))
    ["heal"] => :heal
    else => fail Mistake.unknown_action
  }
}

fn find_node(name: Str, names: [Text]) -> NodeId {
  names.find_where(each => each == name) else fail Mistake.unknown_node
}

// The labeled values that follow a quote's number. They come in any order, each at most once.
data Details {
  unread: List<Str>,
  limit: Limit? = none,
  reference: Reference? = none,
  change: Change = Change {},
}

// Reads the values that are left, or only the one with this label. A label that's unknown, is
// repeated or has no value is the given mistake. It's inline for the sake of long scripts.
inline fn Details.read(edit self, mistake: Mistake, only: Str? = none) {
  var at = 0
  while at < @unread.size {
    if only is some(label) and @unread[at] != label {
      at += 2
      continue
    }

    match @unread[at..] {
      ["within", ms, ..] if @limit is none => @limit = parse_limit(ms)
      ["ref", name, ..] if @reference is none => @reference = parse_reference(name)
      ["panels", count, ..] if @change.panels is none => @change.panels = parse_count(count)
      ["price", amount, ..] if @change.price is none => @change.price = parse_price(amount)
      ["revision", shown, ..] if @change.only_at is none => @change.only_at = parse_count(shown)
      else => fail mistake
    }

    @unread.remove_range(at, at + 2)
  }
}

// `words` begins with the verb. Of several mistakes, one in the limit is reported first, then one
// in the reference, then the first in the other values, and last one in the quote's number.
fn parse_request(node: NodeId, words: [Str]) -> Action {
  var details = Details { unread: copy words[min(2, words.size)..] }
  details.read(:bad_limit, only: "within")
  goal: Goal = match words {
    ["show", _, ..] => if details.unread.is_empty() { :show } else { fail Mistake.extra_words }
    ["check", ..] => {
      details.read(:bad_reference, only: "ref")
      if not details.unread.is_empty() { fail Mistake.bad_check }
      :check(details.reference else fail Mistake.bad_check)
    }
    [verb, _, ..] => {
      details.read(:bad_reference, only: "ref")
      :change(parse_edit(verb, edit details), details.reference)
    }
    else => fail Mistake.unknown_request
  }

  :ask(node, parse_count(words[1]), goal, details.limit)
}

fn parse_edit(verb: Str, edit details: Details) -> Edit {
  match verb {
    "create" => {
      details.read(:bad_create)
      Change { panels: some(panels), price: some(price), only_at: none } =
        details.change else fail Mistake.bad_create
      :create(Terms { panels, price })
    }
    "revise" => {
      details.read(:bad_revise)
      change = details.change
      if change.panels is none and change.price is none { fail Mistake.bad_revise }
      :revise(change)
    }
    "accept" => {
      ["revision", shown] = details.unread else fail Mistake.bad_accept
      :accept(parse_count(shown))
    }
    "withdraw" => if details.unread.is_empty() { :withdraw } else { fail Mistake.extra_words }
    else => fail Mistake.unknown_request
  }
}

fn parse_count(word: Str) -> Int {
  claim if succeeds { result >= 1 }

  if word.to_int() is some(count) and count >= 1 { count } else { fail Mistake.bad_count }
}

fn parse_limit(word: Str) -> Limit {
  Limit.of(word.parse_digits(10) else fail Mistake.bad_limit) else fail Mistake.bad_limit
}

fn parse_reference(word: Str) -> Reference { Reference.of(word) else fail Mistake.bad_reference }

fn is_digits(word: Str) -> Bool {
  not word.is_empty() and word.bytes.all(byte => byte.is_digit())
}

// `Money.read` alone would take a sign, an exponent, or 9.800 for 9.80.
fn parse_price(word: Str) -> Price {
  (whole, fraction) = word.cut('.')
  if not is_digits(whole) { fail Mistake.bad_price }
  if fraction is some(places) and not (is_digits(places) and places.size <= 2) {
    fail Mistake.bad_price
  }

  Price.of(Money.read(word) else fail Mistake.bad_price) else fail Mistake.bad_price
}
