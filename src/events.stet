// Reads one line of input as an event.
import ./state { Id, Uid }

const max_words = 4
const max_id_size = 64
const id_characters = ascii_set_where(c => c is 'a'..='z' | 'A'..='Z' | '0'..='9' | '-' | '.' | '_')

pub table Node | label: Str {
  a            | "A"
  b            | "B"
}

// In lower case, with any `\` or `$` that it begins with.
pub type Flag = Text

// The UIDs that an event is about. A range has both its ends, and the lower comes first.
pub type Selection = one(Uid) | range(Uid, Uid)

pub type Event =
  | deliver(Node, Id)
  | expunge(Node, Uid)
  | fetch(Node, Uid)
  | follow(Node, Uid)
  | show(Node)
  | flag(Node, Selection, Flag)
  | unflag(Node, Selection, Flag)
  | flags(Node, Selection)
  | with(Node, Flag)
  | without(Node, Flag)
  | sync(Node)
  | recv(Int)
  | drop(Int)
  | split
  | heal
  | crash(Node)
  | restart(Node)

pub table Problem | message: Str {
  missing_word    | "missing word"
  malformed       | "malformed"
}

// Each event's name, and the number of words that follow it.
table Kind | operands: Int {
  deliver  | 2
  expunge  | 2
  fetch    | 2
  follow   | 2
  show     | 1
  flag     | 3
  unflag   | 3
  flags    | 2
  with     | 2
  without  | 2
  sync     | 1
  recv     | 1
  drop     | 1
  split    | 0
  heal     | 0
  crash    | 1
  restart  | 1
}

// Returns none for a blank line or a comment. The name is checked first, then the number of words,
// and then the form of each.
pub fn parse_line(line: [u8]) -> Event? {
  words = first_words(line)
  name = words.first() else return none
  if name.starts_with("#") { return none }
  kind = Kind.all.first_where(kind => kind.name.bytes == name) else fail Problem.malformed

  operands = words[1..]
  if operands.size < kind.operands { fail Problem.missing_word }
  if operands.size > kind.operands { fail Problem.malformed }
  event_of(kind, operands) else fail Problem.malformed
}

// Only spaces part words, so a tab or a carriage return is part of one. A line may be any length,
// so this stops as soon as it has more words than any event does.
fn first_words(line: [u8]) -> List<[u8]> {
  var words = List<[u8]>()
  for word in line.split(' ') {
    if not word.is_empty() { words.push(word) }
    if words.size > max_words { break }
  }

  words
}

fn event_of(kind: Kind, words: [[u8]]) -> Event? {
  require words.size == kind.operands

  match kind {
    :deliver => :deliver(try parse_node(words[0]), try parse_id(words[1]))
    :expunge => :expunge(try parse_node(words[0]), try parse_number(words[1]))
    :fetch => :fetch(try parse_node(words[0]), try parse_number(words[1]))
    :follow => :follow(try parse_node(words[0]), try parse_number(words[1]))
    :show => :show(try parse_node(words[0]))
    :flag =>
      :flag(try parse_node(words[0]), try parse_selection(words[1]), try parse_flag(words[2]))
    :unflag =>
      :unflag(try parse_node(words[0]), try parse_selection(words[1]), try parse_flag(words[2]))
    :flags => :flags(try parse_node(words[0]), try parse_selection(words[1]))
    :with => :with(try parse_node(words[0]), try parse_flag(words[1]))
    :without => :without(try parse_node(words[0]), try parse_flag(words[1]))
    :sync => :sync(try parse_node(words[0]))
    :recv => :recv(try parse_number(words[0]))
    :drop => :drop(try parse_number(words[0]))
    :split => :split
    :heal => :heal
    :crash => :crash(try parse_node(words[0]))
    :restart => :restart(try parse_node(words[0]))
  }
}

fn parse_node(word: [u8]) -> Node? { Node.all.first_where(node => node.label.bytes == word) }

fn parse_id(word: [u8]) -> Id? {
  if not is_name(word) { return none }
  copy try word.utf8()
}

fn parse_flag(word: [u8]) -> Flag? {
  name = word.strip_prefix("\\") else word.strip_prefix("$") else word
  if not is_name(name) { return none }
  (try word.utf8()).lower_ascii()
}

// The form of an identifier, and of a flag without its `\` or `$`.
fn is_name(word: [u8]) -> Bool {
  1 <= word.size <= max_id_size and word.all(byte => id_characters.has(byte))
}

fn parse_selection(word: [u8]) -> Selection? {
  (before, after) = word.cut(':')
  first = try parse_number(before)
  second = try parse_number(after else return :one(first))
  :range(min(first, second), max(first, second))
}

// UIDs and sync numbers have the same form and range.
pub fn parse_number(word: [u8]) -> Uid? {
  if word.starts_with("0") { return none }
  Uid.of(try word.parse_digits(10))
}
