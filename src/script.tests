import server/scenarios { CommandResult, run_command }
import ./main { with_tool }
import ./tests/command { check_mistake, result_of }

// Lines and files.

test "every kind of line is read" {
  script = parse("""
    # Two branches.
    nodes north south

    north: create 7 price 9800.50 panels 12  # in any order
    wait
    south: revise 7 panels 14
    north: revise 7 price 0 revision 1
    south: accept 7 revision 2
    north: withdraw 7
    north: show 7
    south: check 7 ref a
    wait 25
    crash south
    restart south
    split south north
    heal
    """)

  expect script.names == ["north", "south"]
  expect script.actions == [
    :ask(0, 7, :change(:create(Terms { panels: 12, price: 9800.50 }), none), none),
    :wait_for_answers,
    :ask(1, 7, :change(:revise(Change { panels: 14 }), none), none),
    :ask(0, 7, :change(:revise(Change { price: 0, only_at: 1 }), none), none),
    :ask(1, 7, :change(:accept(2), none), none),
    :ask(0, 7, :change(:withdraw, none), none),
    :ask(0, 7, :show, none),
    :ask(1, 7, :check("a"), none),
    :wait(25),
    :crash(1),
    :restart(1),
    :split([1, 0]),
    :heal,
  ]
}

test "a script begins by naming its nodes" {
  expect parse(each("", "nodes", "wait")) fails BadLine { line_number: 1, mistake: :no_nodes }
  expect parse("\nnodes a b a") fails BadLine { line_number: 2, mistake: :repeated_name }
  expect parse(each("nodes a:", "nodes a\u{1b}")) fails BadLine { mistake: :bad_name, .. }
}

test "lines are UTF-8, and may end with CR LF" {
  expect parse("nodes Malmö\r\nMalmö: show 7\r\n")
    == Script { names: ["Malmö"], actions: [:ask(0, 7, :show, none)] }
  expect parse(concat(["nodes a\n", [0xff]])) fails BadLine { line_number: 2, mistake: :not_utf8 }
}

test "a script may begin with a byte-order mark" {
  expect parse("\u{feff}nodes a\na: show 7")
    == Script { names: ["a"], actions: [:ask(0, 7, :show, none)] }
}

test "a script means the same however an editor saves it" {
  lines =
    each(["nodes a", "a: show 7"], ["# Note", "nodes a", "a: show 7"], ["", "nodes a", "wait"])
  line_end = each("\n", "\r\n")
  saved = "{each("", "\u{feff}")}{lines.join(line_end)}{each("", line_end)}"
  expect parse(saved.replace(" ", each(" ", "\t"))) == parse(lines.join("\n"))
}

test "a file may have a byte-order mark and CR LF line ends" with scenarios {
  lines = """
    nodes north south design
    north: create 7 panels 12 price 9800
    wait
    south: accept 7 revision 1
    design: revise 7 panels 14 revision 1
    wait
    north: show 7
    """

  expected = """
         0 ms  #1 north: create 7 panels 12 price 9800.00
        10 ms  #1 accepted: revision 1, 12 panels for 9800.00
        10 ms  #2 south: accept 7 revision 1
        10 ms  #3 design: revise 7 panels 14 revision 1
        35 ms  #3 accepted: revision 2, 14 panels for 9800.00
       105 ms  #2 refused: the quote is at revision 2
       105 ms  #4 north: show 7
       127 ms  #4 shown: revision 2, 14 panels for 9800.00

    Edits: 2 accepted, 1 refused, 0 uncertain
    Quote 7 on north, south, design: revision 2, 14 panels for 9800.00
    """

  with_tool(() => {
    scenarios.write_file("day.quotes", "\u{feff}{lines}\n".replace("\n", "\r\n"))
    expect run_command("run day.quotes --seed 3") == CommandResult { stdout: "{expected}\n" }
  })
}

// Which mistake is reported.

fn mistake_in(line: Str) -> Mistake? {
  _ = parse("nodes north south\n{line}") catch bad { return bad.mistake }
  none
}

test mistake_in {
  "east: show 7"                                 => :unknown_node
  "split north east"                             => :unknown_node
  "north show 7"                                 => :unknown_action
  "split"                                        => :unknown_action
  "north: show"                                  => :unknown_request
  "north: erase 7"                               => :unknown_request
  "north: show 0"                                => :bad_count
  "north: show 9223372036854775808"              => :bad_count
  "north: show 7 revision 2"                     => :extra_words
  "north: withdraw 7 revision 2"                 => :extra_words
  "north: create 7 panels 12"                    => :bad_create
  "north: create 7 panels 12 price 1 revision 1" => :bad_create
  "north: create 7 panels 0 price 1"             => :bad_count
  "north: revise 7 revision 2"                   => :bad_revise
  "north: revise 7 price 1 price 2"              => :bad_revise
  "north: revise 7 price"                        => :bad_revise
  "north: revise 7 price -1"                     => :bad_price
  "north: revise 7 price 1.005"                  => :bad_price
  "north: revise 7 price 99999999999999999999"   => :bad_price
  "north: accept 7"                              => :bad_accept
  "north: accept 7 ref a"                        => :bad_accept
  "north: revise 7 ref a"                        => :bad_revise
  "north: revise 7 price ref a 1"                => :bad_price
  "north: show 7 ref a"                          => :extra_words
  "north: withdraw 7 ref a b"                    => :extra_words
  "north: withdraw 7 ref"                        => :bad_reference
  "north: withdraw 7 ref a ref a"                => :bad_reference
  "north: withdraw 7 ref a_b"                    => :bad_reference
  "north: check"                                 => :bad_check
  "north: check 7"                               => :bad_check
  "north: check 7 ref a revision 2"              => :bad_check
  "north: check 7 ref é"                         => :bad_reference
  "north: show 7 within"                         => :bad_limit
  "north: show 7 within 0"                       => :bad_limit
  "north: show 7 within -1"                      => :bad_limit
  "north: show 7 within +1"                      => :bad_limit
  "north: show 7 within 1.5"                     => :bad_limit
  "north: show 7 within 5ms"                     => :bad_limit
  "north: show 7 within 4294967296"              => :bad_limit
  "north: show 7 within 99999999999999999999"    => :bad_limit
  "north: show 7 within 5 within 5"              => :bad_limit
  "north: show 7 within 5 ms"                    => :extra_words
  "north: revise 7 within 5"                     => :bad_revise
  "north: revise 7 price within 5 1"             => :bad_price
  "north: check 7 within 5"                      => :bad_check
  "wait -1"                                      => :bad_wait
  "wait 4294967296"                              => :bad_wait
}

// Lines that have more than one mistake.
test mistake_in {
  "east: check"                        => :unknown_node
  "north:"                             => :unknown_request
  "north: create"                      => :unknown_request
  "north: check 0"                     => :bad_check
  "north: check ref a"                 => :bad_check
  "north: check 7 price x ref a_b"     => :bad_reference
  "north: erase 0 within 0"            => :bad_limit
  "north: erase 0 ref a_b"             => :bad_reference
  "north: erase 0 price x"             => :unknown_request
  "north: show 0 ref a_b"              => :extra_words
  "north: withdraw 0 price x"          => :extra_words
  "north: accept 7 revision 0 price 1" => :bad_accept
  "north: create 7 revision 0"         => :bad_count
  "north: revise 7 price x panels 0"   => :bad_price
  "north: revise 7 panels 0 price x"   => :bad_count
  "north: revise 7 color red price x"  => :bad_revise
  "north: revise 7 price x color red"  => :bad_price
  "north: revise 7 price 1 price x"    => :bad_revise
}

test "the message for an unknown request lists every verb" with scenarios {
  message = "expected create, revise, accept, withdraw, show or check, and a quote's number"
  with_tool(() => {
    expect result_of("nodes a\na: erase 1")
      == CommandResult { exit_code: 1, stderr: "quotes: line 2: {message}\n" }
  })
}

test "of several mistakes, the limit's is reported, then the reference's, then a value's"
    with scenarios {
  (ending, mistake) = each(
    ("ref a_b within 0", Mistake.bad_limit),
    ("ref a_b within 5", :bad_reference),
    ("ref a within 5", :bad_price),
  )

  check_mistake("nodes solo\nsolo: revise 0 price x {ending}\n", 2, mistake)
}

// References and limits.

test "an edit may carry a reference, anywhere among its labeled values" {
  script = parse("""
    nodes north
    north: create 7 ref c panels 12 price 9800
    north: revise 7 panels 14 ref price revision 1
    north: accept 7 ref ref revision 2
    north: withdraw 7 ref W-1
    """)

  expect script.actions == [
    :ask(0, 7, :change(:create(Terms { panels: 12, price: 9800 }), "c"), none),
    :ask(0, 7, :change(:revise(Change { panels: 14, only_at: 1 }), "price"), none),
    :ask(0, 7, :change(:accept(2), "ref"), none),
    :ask(0, 7, :change(:withdraw, "W-1"), none),
  ]
}

test "any request may carry a limit, anywhere among its labeled values" {
  script = parse("""
    nodes north
    north: revise 7 panels 14 within 1 ref within
    north: accept 7 within 0500 revision 2
    north: check 7 ref a within 4294967295
    """)

  expect script.actions == [
    :ask(0, 7, :change(:revise(Change { panels: 14 }), "within"), 1),
    :ask(0, 7, :change(:accept(2), none), 500),
    :ask(0, 7, :check("a"), 4294967295),
  ]
}

test "a reference of 33 characters is a mistake in the script" with scenarios {
  longest = "x".repeat(32)
  input = "nodes solo\nsolo: create 7 panels 12 price 9800 ref {longest}\n"
    + "solo: withdraw 7 ref {longest}x\n"
  check_mistake(input, 3, :bad_reference)
}

test "a limit of 0 is a mistake in the script" with scenarios {
  check_mistake("nodes solo\nsolo: show 7 within 1\nsolo: show 7 within 0\n", 3, :bad_limit)
}

// Prices.

// The price that a line's request has, or none if the script is refused for it on that line.
fn price_read(word: Str) -> Price? {
  script = parse("nodes a\na: revise 7 price {word}") catch bad {
    expect bad
      == BadLine { line_number: 2, mistake: if word.has('#') { :hash_in_word } else { :bad_price } }
    return none
  }

  [:ask(_, _, :change(:revise(change), _), _)] = script.actions else panic("it's one revision")
  change.price else panic("it has a price")
}

// What a person reads, a character at a time: digits, and then perhaps a point and one or two more.
fn cents_written(word: Str) -> Int? {
  var cents = 0, worth: Int? = none
  for at, byte in word.bytes {
    if byte == '.' and worth is none and 0 < at < word.size - 1 {
      worth = 10
      continue
    }

    digit = Int(try byte.to_digit(10))
    match worth {
      none => cents = cents * 10 + digit * 100
      some(0) => return none
      some(each) => (cents, worth) = (cents + digit * each, each / 10)
    }
  }

  cents
}

test "every short word is read as the price that's written, or refused" {
  var words: List<Text> = [""]
  for _ in 1..=5 {
    words = words.flat_map(word => "019.,eE+-٣".char_list().map(next => "{word}{next}"))
    expect words.filter(word => price_read(word)?.units != cents_written(word)) == []
  }
}

test "any price is read, however many zeros lead it" (price: Price, zeros: u8) {
  expect price_read("0".repeat(zeros) + price.text()) == price
}

test price_read {
  "92233720368547758.07" => 92233720368547758.07
  "92233720368547758.08" => none
  "92233720368547758.1"  => none
  "92233720368547759"    => none
}

test "a price of 9.800 is a mistake, and isn't frozen as 9.80" with scenarios {
  input = "nodes north south design\nnorth: create 7 panels 12 price 9.800\nwait\n"
    + "north: accept 7 revision 1\n"
  check_mistake(input, 2, :bad_price)
}

test "a price has no sign or exponent, and digits on both sides of any point" with scenarios {
  price = each("98e2", "12.000", "9.8000", "1E3", "1e-2", "9800.", ".5", "+5", "-0")
  request = each("create 8 panels 12", "revise 7")
  input = "nodes solo\nsolo: create 7 panels 12 price 9800\nwait\nsolo: {request} price {price}\n"
  check_mistake(input, 4, :bad_price)
}

// Comments, and other stray characters.

fn reading_of(source: Str) -> (Script?, BadLine?) {
  (parse(source) catch bad { return (none, bad) }, none)
}

test "a # drops the rest of a line only where it begins a word" {
  (above, line) = each(
    ("", "nodes a b"),
    ("nodes a\n", " a: revise 7 price 98.50\tref N-1 within 500 "),
    ("nodes a\n", "wait 500"),
    ("nodes a b\n", "split a b"),
    ("nodes a\n", "heal"),
  )

  ending = each("", "#", " N#1 # 2")
  for at in 0..=line.size {
    kept = above + line[..at]
    marked = "{kept}#{line[at..]}{ending}"
    if at == 0 or line[at - 1].is_space() {
      expect reading_of(marked) == reading_of(kept)
    } else {
      expect parse(marked) fails BadLine { line_number: above.count("\n") + 1, .. }
    }
  }
}

test "a price or a reference with any one character in it is read whole, or refused" {
  for code in 0..256 {
    stray = Char(u8(code))
    if stray.is_space() { continue }
    for word in ["1{stray}", "1{stray}2"] {
      expect price_read(word)?.units == cents_written(word)
      match reading_of("nodes a\na: check 7 ref {word}") {
        (some(script), _) =>
          expect script.actions is [:ask(0, 7, :check(taken), none)] and taken == word
        (none, bad) => expect bad?.line_number == 2
      }
    }
  }
}

test "a word that begins with # begins a comment, which may hold anything" with scenarios {
  input = """
    #note
    nodes solo #1 of 1
    solo: create 7 panels 12 price 9800.5 #order N#1, at 9.800
    wait\t# after a tab
    solo: revise 7 price 0 ref N-1 # within 5
    wait #
      ## indented
    solo: revise 7 price 009.80
    wait
    solo: revise 7 price 92233720368547758.07
    """

  expected = """
         0 ms  #1 solo: create 7 panels 12 price 9800.50
         0 ms  #1 accepted: revision 1, 12 panels for 9800.50
         0 ms  #2 solo: revise 7 price 0.00 ref N-1
         0 ms  #2 accepted: revision 2, 12 panels for 0.00
         0 ms  #3 solo: revise 7 price 9.80
         0 ms  #3 accepted: revision 3, 12 panels for 9.80
         0 ms  #4 solo: revise 7 price 92233720368547758.07
         0 ms  #4 accepted: revision 4, 12 panels for 92233720368547758.07

    Edits: 4 accepted, 0 refused, 0 uncertain
    Quote 7 on solo: revision 4, 12 panels for 92233720368547758.07
    """

  with_tool(() => {
    expect result_of("{input}\n") == CommandResult { stdout: "{expected}\n" }
  })
}

test "a # inside a word or at its end is a mistake on any kind of line" with scenarios {
  line = each("nodes a#1 b", "wait 5#00", "heal#", "solo: show 7#8", "solo: revise 7 price 98#00")
  is_first = line.starts_with("nodes")
  input = if is_first { "{line}\n" } else { "nodes solo\n{line}\n" }
  check_mistake(input, if is_first { 1 } else { 2 }, :hash_in_word)
}

test "a reference with a # in it is a mistake, and isn't cut short" with scenarios {
  input = """
    nodes solo
    solo: create 7 panels 12 price 9800
    wait
    # The reference on the next line has a # in it.
    solo: revise 7 price 9000 ref N#1
    """

  check_mistake(input, 5, :hash_in_word)
}
