// A slow model, written from the words of the spec, which calls nothing of the program's. It has no
// indexes, and each sync is a whole copy.
import ./cluster { Cluster }
import ./events { Event, Node, Selection }
import ./runs { Run, random_run }

// A setting is a message's identifier, a flag, and a number that no other setting has.
type Sets {
  claims: Set<(Int, Text)> = Set(),
  expunged: Set<Text> = Set(),
  settings: Set<(Text, Text, Int)> = Set(),
  cancelled: Set<(Text, Text, Int)> = Set(),
}

fn Sets.highest(self) -> Int { @claims.map(((uid, _)) => uid).max() else 0 }

fn Sets.claimants(self, uid: Int) -> List<Text> {
  @claims.keys().filter(pair => pair.0 == uid).map(pair => copy pair.1)
}

fn Sets.uids(self, id: Str) -> List<Int> {
  @claims.keys().filter(pair => pair.1 == id).map(pair => pair.0)
}

// R3
fn Sets.condition(self, uid: Int) -> Text {
  match @claimants(uid) {
    [] => "none"
    [id] => if @expunged.has(id) { "gone" } else { "live" }
    else => "retired"
  }
}

fn Sets.count(self, condition: Str) -> Int {
  List.filled_by(@highest(), at => @condition(at + 1)).count(found => found == condition)
}

fn Sets.live(self) -> List<(Int, Text)> {
  @claims.keys().filter(pair => @condition(pair.0) == "live").sorted()
}

// R14
fn Sets.flags(self, id: Str) -> List<Text> {
  standing = @settings.difference(@cancelled).keys().filter(setting => setting.0 == id)
  Set.of(standing.map(setting => copy setting.1)).keys().sorted()
}

fn Sets.flags_line(self, n: Str, uid: Int, id: Str) -> Text {
  "{n} flags {uid} {id}" + @flags(id).map(flag => " {flag}").join("")
}

fn Sets.found(self, n: Str, mail: [(Int, Text)]) -> List<Text> {
  var lines: List<Text> = ["{n} found {mail.size}"]
  for (uid, id) in mail { lines.push(@flags_line(n, uid, id)) }
  lines
}

fn Sets.live_among(self, uids: Selection) -> List<(Int, Text)> {
  @live().filter(pair => match uids {
    :one(uid) => pair.0 == uid
    :range(low, high) => low <= pair.0 <= high
  })
}

fn Sets.answer_flags(self, n: Str, uids: Selection) -> List<Text> {
  :one(uid) = uids else return @found(n, @live_among(uids))
  if @condition(uid) != "live" { return ["{n} {@condition(uid)} {uid}"] }
  [@flags_line(n, uid, @claimants(uid)[0])]
}

// R6, R7 and R15
fn merged(ours: Sets, theirs: Sets, max_uid: Int) -> Sets? {
  var union = Sets {
    claims: ours.claims.union(theirs.claims),
    expunged: ours.expunged.union(theirs.expunged),
    settings: ours.settings.union(theirs.settings),
    cancelled: ours.cancelled.union(theirs.cancelled),
  }

  var homeless = List<(Int, Text)>()
  for (_, id) in union.claims {
    uids = union.uids(id)
    if not union.expunged.has(id) and uids.all(uid => union.claimants(uid).size > 1) {
      homeless.push_unique((uids.max() else panic("it has a claim"), id))
    }
  }

  for (_, id) in homeless.sorted() {
    uid = union.highest() + 1
    if uid > max_uid { return none }
    union.claims.add((uid, id))
  }

  union
}

type Model {
  max_uid: Int,
  sets: Map<Text, Sets> = Map.of_pairs([("A", Sets {}), ("B", Sets {})]),
  down: Set<Text> = Set(),
  syncs: List<(Text, Sets)?> = [],
  is_split: Bool = false,
  settings_made: Int = 0,
  was_live: Map<(Text, Int), Text> = Map(),  // what each node's UIDs named before any of its merges
}

fn name_of(node: Node) -> Text {
  if node == :a { "A" } else { "B" }
}

fn Model.answer(edit self, event: Event) -> List<Text> {
  match event {
    :split | :heal => {
      @is_split = event is :split
      [if @is_split { "net split" } else { "net heal" }]
    }
    :drop(k) => {
      if k > @syncs.size or @syncs[k - 1] is none { return ["net none {k}"] }
      @syncs[k - 1] = none
      ["net dropped {k}"]
    }
    :recv(k) => @receive(k)
    :restart(node) => {
      n = name_of(node)
      [if @down.swap_remove(n) { "{n} restarted" } else { "{n} up" }]
    }
    :deliver(node, _)
        | :expunge(node, _)
        | :fetch(node, _)
        | :follow(node, _)
        | :show(node)
        | :flag(node, _, _)
        | :unflag(node, _, _)
        | :flags(node, _)
        | :with(node, _)
        | :without(node, _)
        | :sync(node)
        | :crash(node) => {
      n = name_of(node)
      if @down.has(n) { ["{n} down"] } else { @answer_at(n, event) }
    }
  }
}

fn Model.answer_at(edit self, n: Str, event: Event) -> List<Text> {
  sets = copy @sets[n]
  match event {
    :deliver(_, id) => {
      if sets.expunged.has(id) { return ["{n} deleted {id}"] }
      for (uid, named) in sets.live() {
        if named == id { return ["{n} has {uid} {id}"] }
      }

      next = sets.highest() + 1
      if next > @max_uid { return ["{n} full {id}"] }
      @sets[n].claims.add((next, id))
      ["{n} uid {next} {id}"]
    }
    :expunge(_, uid) | :fetch(_, uid) => {
      if sets.condition(uid) != "live" { return ["{n} {sets.condition(uid)} {uid}"] }
      id = copy sets.claimants(uid)[0]
      if event is :fetch(_, _) { return ["{n} uid {uid} {id}"] }
      @sets[n].expunged.add(id)
      ["{n} expunged {uid} {id}"]
    }
    :follow(node, uid) => {
      if sets.condition(uid) == "retired" {
        for (now, id) in sets.live() {
          if @was_live.get((n, uid)) == id { return ["{n} moved {uid} {now} {id}"] }
        }
      }

      @answer_at(n, :fetch(node, uid))
    }
    :show(_) => {
      counts = ["live", "retired", "gone"].map(word => "{word} {sets.count(word)}").join(" ")
      var lines: List<Text> = ["{n} next {sets.highest() + 1} {counts}"]
      for (uid, id) in sets.live() { lines.push("{n} live {uid} {id}") }
      lines
    }
    :flag(_, uids, flag) => {
      for (_, id) in sets.live_among(uids) {
        @settings_made += 1
        @sets[n].settings.add((id, flag, @settings_made))
      }

      @sets[n].answer_flags(n, uids)
    }
    :unflag(_, uids, flag) => {
      for (_, id) in sets.live_among(uids) {
        for setting in sets.settings {
          if setting.0 == id and setting.1 == flag { @sets[n].cancelled.add(setting) }
        }
      }

      @sets[n].answer_flags(n, uids)
    }
    :flags(_, uids) => sets.answer_flags(n, uids)
    :with(_, flag) => sets.found(n, sets.live().filter(pair => sets.flags(pair.1).has(flag)))
    :without(_, flag) => sets.found(n, sets.live().filter(pair => not sets.flags(pair.1).has(flag)))
    :sync(_) => {
      @syncs.push((if n == "A" { "B" } else { "A" }, sets))
      ["{n} sent {@syncs.size}"]
    }
    :crash(_) => {
      @down.add(n)
      ["{n} crashed"]
    }
    else => panic("this event doesn't need a node that's up")
  }
}

// R8, R10 and R16
fn Model.receive(edit self, k: Int) -> List<Text> {
  if k > @syncs.size { return ["net none {k}"] }
  (n, theirs) = copy @syncs[k - 1] else return ["net none {k}"]
  if @is_split { return ["net cut {k}"] }
  if @down.has(n) { return ["{n} down"] }

  earlier = copy @sets[n]
  before = earlier.live()
  @sets[n] = merged(@sets[n], theirs, @max_uid) else return ["{n} overflow {k}"]
  after = @sets[n].live()
  for (uid, id) in before { @was_live[(n, uid)] = id }

  var lines: List<Text> = ["{n} merged {k}"]
  for (uid, id) in before {
    if not after.any(pair => pair.0 == uid) { lines.push("{n} vanish {uid} {id}") }
  }

  for (uid, id) in after {
    if not before.any(pair => pair.0 == uid) { lines.push("{n} uid {uid} {id}") }
  }

  for (uid, id) in after {
    had = if earlier.condition(uid) == "live" { earlier.flags(id) } else { [] }
    if @sets[n].flags(id) != had { lines.push(@sets[n].flags_line(n, uid, id)) }
  }

  lines
}

// All that the program should print for the run.
pub fn model_output(run: Run) -> Text {
  var model = Model { max_uid: run.max_uid }, output = ""
  for event in run.events {
    for line in model.answer(event) { output.add("{line}\n") }
  }

  output
}

// Returns the second word of each answer, which says what kind it is.
fn expect_same_answers(seed: u64) -> List<Text> {
  run = random_run(seed)
  var cluster = Cluster.new(run.max_uid), model = Model { max_uid: run.max_uid }
  var kinds = List<Text>()
  for event in run.events + [:restart(:a), :restart(:b), :show(:a), :show(:b)] {
    lines = cluster.handle(event)
    expect lines == model.answer(event)
    for line in lines { kinds.push(line.words().list()[1]) }
  }

  kinds
}

test "every answer is the model's" (seed: u64) { _ = expect_same_answers(seed) }

test "the random runs reach every kind of answer" {
  var kinds = Set<Text>()
  for seed in 0..100 { kinds.extend(expect_same_answers(u64(seed))) }
  expect kinds.keys().sorted().join(" ")
    == "crashed cut deleted down dropped expunged flags found full gone has heal live merged moved "
      + "next none overflow restarted retired sent split uid up vanish"
}
