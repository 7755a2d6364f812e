import random
import ./quote { Change }
import ./request { Goal }
import ./tests/samples { create, withdraw }

type Deed = sent(Envelope) | timer(min_ms: Int) | reported(Report)

// Makes one quote's requests, and delivers, loses or holds back its messages and timers. Its
// choices come from its own numbers, so only the nodes could carry anything over from other work.
type Driver {
  number: Number,
  rng: random.Rng,
  request_count: Int = 0,
  in_flight: List<MessageId> = [],
  alarms: List<(NodeId, Alarm)> = [],
  deeds: List<Deed> = [],
}

fn Driver.new(number: Number, seed: Int) -> Driver {
  Driver { number, rng: random.stream(seed, number) }
}

fn Driver.request(edit self) -> Request {
  @request_count += 1
  goal: Goal = match @rng.below(10) {
    0..=2 => create
    3..=7 => :change(:revise(Change { panels: @request_count }), none)
    8 => withdraw
    else => :show
  }

  Request { ticket: 10_000 * @number + @request_count, number: @number, goal }
}

fn Driver.next_step(edit self) -> Step? {
  choice = @rng.below(30)
  if choice == 0 { return :ask(@rng.below(3), @request()) }
  if choice <= 3 and not @alarms.is_empty() {
    (node, alarm) = @alarms.remove(@rng.below(@alarms.size))
    return :ring(node, alarm)
  }

  if @in_flight.is_empty() { return none }
  id = @in_flight.remove(@rng.below(@in_flight.size))
  if choice == 4 { none } else { :deliver(id) }
}

fn Driver.move(edit self, edit cluster: Cluster) {
  effects = cluster.step(@next_step() else return)
  @in_flight.extend(effects.sent)
  @alarms.extend(effects.timers.map(timer => (effects.node, timer.alarm)))
  @deeds.extend(effects.sent.map(id => Deed.sent(cluster.envelope(id))))
  @deeds.extend(effects.timers.map(timer => Deed.timer(timer.min_ms)))
  @deeds.extend(effects.reports.map(report => Deed.reported(report)))
}

// All that three nodes do about the first of these quotes, while they work on every one.
fn deeds_about(numbers: [Number], seed: Int) -> List<Deed> {
  var cluster = Cluster(3), drivers = numbers.map(number => Driver(number, seed))
  for turn in 1..=1500 {
    for edit driver in drivers { driver.move(edit cluster) }
    if turn % 400 != 0 { continue }
    node = turn % 3
    _ = cluster.step(:restart(node))
    for edit driver in drivers { driver.alarms.retain(alarm => alarm.0 != node) }
  }

  drivers[0].deeds
}

test "the nodes do just the same about a quote, whatever they do about others" (seed: Int) {
  (alone, among_others) = (deeds_about([7], seed), deeds_about([7, 6, 8], seed))
  for at, deed in alone { expect among_others.get(at) == deed }
  expect among_others.size == alone.size
}
