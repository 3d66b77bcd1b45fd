// What a link holds: a seed, and perhaps the transcript and the kind of its sender's try.
import unicode
import url
import ./seed { Seed }
import ./transcript
import ./tries { Try, TryKind }

// What may follow a link in a sentence. An invitation's link never ends in one of these.
const closing_marks = ".,;:!?)]>\"'”’»…。！？」）"

pub data Invitation { seed: Seed, moves: Text? = none, kind: TryKind? = none }

// Only a finished game goes in a link.
pub fn Invitation.to_race(played: Try) -> Invitation {
  claim result.kind == if played.game.is_over() { played.kind } else { none }

  game = played.game
  if not game.is_over() { return Invitation { seed: game.seed } }
  Invitation { seed: game.seed, moves: transcript.write(game), kind: played.kind }
}

pub fn Invitation.href(self) -> Href {
  if @moves is some(moves) {
    if @kind is some(kind) { return "?seed={@seed.name}&friend={moves}&try={kind.name}" }
    return "?seed={@seed.name}&friend={moves}"
  }

  // A last dot would be taken for the end of a sentence, and a last dash doesn't count in a seed.
  if @seed.name.ends_with(".") { "?seed={@seed.name}-" } else { "?seed={@seed.name}" }
}

// Someone who is asked for a seed may well paste a link, or the whole message that it came in.
// Neither is ever read as a seed, which would have other dice.
pub fn Invitation.read(typed: Str) -> Invitation? {
  if has_unclear_link(typed) { return none }
  if seed_query(typed) is some(query) {
    return Invitation {
      seed: try Seed.read(try url.find_param(query, "seed")),
      moves: url.find_param(query, "friend"),
      kind: TryKind.from_name(url.find_param(query, "try") else ""),
    }
  }

  if has_link(typed) { none } else { Invitation { seed: try Seed.read(typed) } }
}

// Whether a link in a message ends with a seed that may have run on into the message.
pub fn has_unclear_link(typed: Str) -> Bool {
  if is_lone_link(typed) { return false }
  parameters = (seed_query(typed) else return false).split('&').list()
  at = parameters.find_where(has_seed) else panic("the query has a seed")
  name = parameters[at].cut('=').1 else ""

  // Another parameter shows where the seed ends, unless it belongs to a second link.
  is_last = has_link(name) or not parameters[at + 1..].any(it => it.has('='))
  is_last and not name.chars.all(is_plain)
}

// The query of the first link that has a seed.
fn seed_query(typed: Str) -> Str? {
  words = unicode.words(typed)
  is_bare_link = words is [only] and only.starts_with("http")
  for word in words {
    query = query_of(if is_bare_link { word } else { without_closing_marks(word) })
    if has_seed(query) { return query }
  }

  none
}

fn has_seed(query: Str) -> Bool { url.find_param(query, "seed") is not none }

// A link may have been copied without its "https://".
fn is_lone_link(typed: Str) -> Bool {
  [word] = unicode.words(typed) else return false
  if has_link(word) { return word.lower_ascii().starts_with("http") }
  word.cut('?').0.chars.all(char => is_plain(char) or char is '/' | ':')
}

// An invitation's link spells every seed with just these characters.
fn is_plain(char: Char) -> Bool {
  char is 'a'..='z' | 'A'..='Z' | '0'..='9' | '-' | '.' | '_' | '~' | '%' | '+'
}

pub fn has_link(typed: Str) -> Bool { typed.contains("://") }

fn without_closing_marks(word: Str) -> Str {
  unicode.split_suffix_where(word, char => closing_marks.contains("{char}")).0
}

// What comes before the link in its word may have a question mark of its own.
fn query_of(word: Str) -> Str {
  link = word.cut_text("://").1 else word
  link.cut('#').0.cut('?').1 else ""
}
