// Writes a run's events as input, laid out and divided at random.
import random
import ./events { Event, Selection }
import ./runs { Run }

// A range is written backwards and a flag in capitals, since neither should matter.
fn word_of(uids: Selection) -> Text {
  match uids {
    :one(uid) => "{uid}"
    :range(low, high) => "{high}:{low}"
  }
}

fn line_of(event: Event) -> Text {
  match event {
    :deliver(node, id) => "deliver {node.label} {id}"
    :expunge(node, uid) => "expunge {node.label} {uid}"
    :fetch(node, uid) => "fetch {node.label} {uid}"
    :follow(node, uid) => "follow {node.label} {uid}"
    :show(node) => "show {node.label}"
    :flag(node, uids, flag) => "flag {node.label} {word_of(uids)} {flag.upper_ascii()}"
    :unflag(node, uids, flag) => "unflag {node.label} {word_of(uids)} {flag}"
    :flags(node, uids) => "flags {node.label} {word_of(uids)}"
    :with(node, flag) => "with {node.label} {flag}"
    :without(node, flag) => "without {node.label} {flag}"
    :sync(node) => "sync {node.label}"
    :recv(number) => "recv {number}"
    :drop(number) => "drop {number}"
    :split => "split"
    :heal => "heal"
    :crash(node) => "crash {node.label}"
    :restart(node) => "restart {node.label}"
  }
}

// The events as input, with extra spaces, blank lines and comments that aren't UTF-8 among them.
pub fn untidy_input(events: [Event], seed: u64) -> List<u8> {
  var rng = random.new(seed), input = List<u8>()
  for event in events {
    margin = " ".repeat(rng.below(3))
    match rng.below(8) {
      0 => input.extend("{margin}\n")
      1 => input.extend(concat([margin, "#heal ", [0xff, 0, '\r'], "\n"]))
      else => {}
    }

    spaced = line_of(event).replace(" ", " ".repeat(1 + rng.below(3)))
    input.extend("{margin}{spaced}{" ".repeat(rng.below(3))}\n")
  }

  input
}

// The run's input, in pieces that each complete one more event, and may stop anywhere in the next.
// The last line may lack its line feed.
pub fn pieces_of(run: Run, seed: u64) -> Deque<List<u8>> {
  var rng = random.new(seed), pieces = Deque<List<u8>>(), piece = List<u8>()
  for at, event in run.events {
    lines = untidy_input([event], seed +% u64(at))
    cut = if at == 0 { 0 } else { rng.below(lines.size) }
    if at > 0 { pieces.push_back(concat([piece, lines[..cut]])) }
    piece = copy lines[cut..]
  }

  piece.truncate(piece.size - rng.below(2))
  pieces.push_back(piece)
  pieces
}
