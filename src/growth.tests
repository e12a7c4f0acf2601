// However the nodes are used, the work has to keep in step with the lines that are read and
// printed. In a test, CPU time is a count of calls and loop passes, so it's the same on every
// machine.
import tasks
import ./cluster { Cluster }
import ./events { Event, Node, Selection }
import ./state { Claim, State, Uid, highest_possible_uid }

// A run whose work is in step with its lines needs about half of the limit.
const lines_per_spell = 30_000
const cpu_per_spell = 75ms

// What one node does in each round. Mail that it reads is delivered and then expunged.
data Habits { keeps_mail: Bool, reads_mail: Bool, sends: Bool }

fn each_habits() -> Habits {
  Habits { keeps_mail: each(false, true), reads_mail: each(false, true), sends: each(false, true) }
}

type Driver { cluster: Cluster, delivered: Int = 0, lines: Int = 0 }

// Returns the number in the answer, if it has one, which is a UID or a sync's.
fn Driver.handle(edit self, event: Event) -> Uid? {
  answer = @cluster.handle(event)
  @lines += 1 + answer.size
  Uid.of(try answer[0].words().get(2)?.to_int())
}

fn Driver.deliver(edit self, node: Node) -> Uid? {
  @delivered += 1
  @handle(:deliver(node, "m{@delivered}"))
}

fn Driver.send(edit self, node: Node) {
  number = @handle(:sync(node)) else panic("the node is up")
  _ = @handle(:recv(number))
}

fn Driver.act(edit self, node: Node, habits: Habits) {
  if habits.keeps_mail { _ = @deliver(node) }
  if habits.reads_mail and @deliver(node) is some(uid) { _ = @handle(:expunge(node, uid)) }
  if habits.sends { @send(node) }
}

// The nodes keep to their habits for many rounds, and a client asks something after each.
fn Driver.run_spell(edit self, a: Habits, b: Habits, asking: Event) {
  end = @lines + lines_per_spell
  while @lines < end {
    @act(:a, a)
    @act(:b, b)
    _ = @handle(asking)
  }
}

fn cpu_for(spells: Int) -> tasks.Limits { tasks.Limits { cpu: :total(cpu_per_spell * spells) } }

// Tries a spell of every pair of habits, in which the question is asked after each round.
fn expect_quick_to_ask(question: Event, starts_with_mail: Bool, limits: tasks.Limits) {
  a = each_habits()
  b = each_habits()
  expect tasks.isolated(limits: limits, () => {
    var driver = Driver { cluster: Cluster.new(highest_possible_uid) }
    if starts_with_mail { _ = driver.deliver(:a) }
    driver.run_spell(a, b, asking: question)
  }) succeeds
}

test "a mailbox can be shown after every round, whatever it has been through" {
  set_time_limit(120s)
  expect_quick_to_ask(:show(:a), starts_with_mail: false, cpu_for(spells: 1))
}

test "the widest range can be flagged after every round, whatever the mailbox has been through" {
  set_time_limit(120s)
  question = Event.flag(:a, :range(1, highest_possible_uid), "x")
  expect_quick_to_ask(question, starts_with_mail: true, cpu_for(spells: 2))
}

test "the oldest UID can be followed after every round, however often its mail has moved" {
  set_time_limit(120s)
  expect_quick_to_ask(:follow(:a, 1), starts_with_mail: true, cpu_for(spells: 1))
}

test "the nodes can catch up after a long spell, and again after swapping habits" {
  set_time_limit(120s)
  first = each_habits()
  second = each_habits()
  expect tasks.isolated(limits: cpu_for(spells: 2), () => {
    var driver = Driver { cluster: Cluster.new(highest_possible_uid) }
    _ = driver.deliver(:b)
    driver.run_spell(first, second, asking: :fetch(:a, 1))
    _ = driver.deliver(:a)
    driver.send(:b)
    driver.run_spell(second, first, asking: :fetch(:b, 1))
    _ = driver.deliver(:b)
    driver.send(:a)
  }) succeeds
}

// The new part of a sync can be like this, since it leaves out rivals that were merged before.
test "an identifier can have many UIDs to itself, and lose them one by one" {
  expect tasks.isolated(limits: cpu_for(spells: 1), () => {
    var state = State.new()
    for uid in 1..=10_000 { state.add_claim(Claim { uid, id: "moved" }) }
    for uid in 1..=10_000 { state.add_claim(Claim { uid, id: "m{uid}" }) }
  }) succeeds
}

test "the nodes can go on as usual after a split that left too few UIDs" {
  set_time_limit(120s)
  a = each_habits()
  b = each_habits()

  // As expunges mount up, the refused merge has to be worked out again, about log n times.
  expect tasks.isolated(limits: cpu_for(spells: 3), () => {
    // Every UID collides, so a merge needs 3,000.
    var driver = Driver { cluster: Cluster.new(2_999) }
    for _ in 0..1_000 {
      _ = driver.deliver(:a)
      _ = driver.deliver(:b)
    }

    driver.send(:a)
    driver.run_spell(a, b, asking: :recv(1))
  }) succeeds
}

test "a few UIDs of a large mailbox can be flagged, and cleared by the other node, again and again" {
  uids = each(Selection.one(1), Selection.range(1, 2), Selection.range(4_999, highest_possible_uid))
  is_flag_new = each(false, true)
  expect tasks.isolated(limits: cpu_for(spells: 2), () => {
    var driver = Driver { cluster: Cluster.new(highest_possible_uid) }
    for _ in 0..5_000 { _ = driver.deliver(:a) }
    _ = driver.handle(:flag(:a, :range(1, highest_possible_uid), "old"))
    for round in 0..2_000 {
      flag = if is_flag_new { "f{round}" } else { "f" }
      _ = driver.handle(:flag(:a, uids, flag))
      driver.send(:a)
      _ = driver.handle(:unflag(:b, uids, flag))
      driver.send(:b)
      _ = driver.handle(:recv(1))
    }
  }) succeeds
}

// The mail takes about 1 MB. A record of each message in each round would take 20 more.
test "a flag that was never set can be cleared over a whole mailbox again and again" {
  everything = Selection.range(1, highest_possible_uid)
  event = each(Event.flags(:a, everything), Event.unflag(:a, everything, "y"))
  expect tasks.isolated(limits: tasks.Limits { memory: 4 << 20 }, () => {
    var driver = Driver { cluster: Cluster.new(highest_possible_uid) }
    for _ in 0..2_000 { _ = driver.deliver(:a) }
    for _ in 0..100 { _ = driver.handle(event) }
  }) succeeds
}
