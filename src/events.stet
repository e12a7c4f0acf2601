// Reads one line of input as an event.
import ./state { Id, Uid }

const max_words = 3
const max_id_size = 64
const id_characters = ascii_set_where(c => c is 'a'..='z' | 'A'..='Z' | '0'..='9' | '-' | '.' | '_')

pub table Node | label: Str {
  a            | "A"
  b            | "B"
}

// In lower case, with any `\` or `$` that it begins with.
pub type Flag = Text

pub type Event =
  | deliver(Node, Id)
  | expunge(Node, Uid)
  | fetch(Node, Uid)
  | show(Node)
  | sync(Node)
  | recv(Int)
  | drop(Int)
  | split
  | heal
  | crash(Node)
  | restart(Node)

pub table Problem | message: Str {
  missing_word    | "missing word"
  malformed       | "malformed"
}

// Each event's name, and the number of words that follow it.
table Kind | operands: Int {
  deliver  | 2
  expunge  | 2
  fetch    | 2
  show     | 1
  sync     | 1
  recv     | 1
  drop     | 1
  split    | 0
  heal     | 0
  crash    | 1
  restart  | 1
}

// Returns none for a blank line or a comment. The name is checked first, then the number of words,
// and then the form of each.
pub fn parse_line(line: [u8]) -> Event? {
  words = first_words(line)
  name = words.first() else return none
  if name.starts_with("#") { return none }
  kind = Kind.all.first_where(kind => kind.name.bytes == name) else fail Problem.malformed

  operands = words[1..]
  if operands.size < kind.operands { fail Problem.missing_word }
  if operands.size > kind.operands { fail Problem.malformed }
  event_of(kind, operands) else fail Problem.malformed
}

// Only spaces part words, so a tab or a carriage return is part of one. A line may be any length,
// so this stops as soon as it has more words than any event does.
fn first_words(line: [u8]) -> List<[u8]> {
  var words = List<[u8]>()
  for word in line.split(' ') {
    if not word.is_empty() { words.push(word) }
    if words.size > max_words { break }
  }

  words
}

fn event_of(kind: Kind, words: [[u8]]) -> Event? {
  require words.size == kind.operands

  match kind {
    :deliver => :deliver(try parse_node(words[0]), try parse_id(words[1]))
    :expunge => :expunge(try parse_node(words[0]), try parse_number(words[1]))
    :fetch => :fetch(try parse_node(words[0]), try parse_number(words[1]))
    :show => :show(try parse_node(words[0]))
    :sync => :sync(try parse_node(words[0]))
    :recv => :recv(try parse_number(words[0]))
    :drop => :drop(try parse_number(words[0]))
    :split => :split
    :heal => :heal
    :crash => :crash(try parse_node(words[0]))
    :restart => :restart(try parse_node(words[0]))
  }
}

fn parse_node(word: [u8]) -> Node? { Node.all.first_where(node => node.label.bytes == word) }

fn parse_id(word: [u8]) -> Id? {
  if word.size > max_id_size or not word.all(byte => id_characters.has(byte)) { return none }
  copy try word.utf8()
}

// UIDs and message numbers have the same form and range.
pub fn parse_number(word: [u8]) -> Uid? {
  if word.starts_with("0") { return none }
  Uid.of(try word.parse_digits(10))
}
