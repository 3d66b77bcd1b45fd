// What a link holds: a seed, and perhaps the transcript and the kind of its sender's try.
import unicode
import url
import ./seed { Seed }
import ./transcript
import ./tries { Try, TryKind }

// What may follow a link in a sentence. An invitation's link never ends in one of these.
const closing_marks = ".,;:!?)]>\"'”’»…。！？」）"

pub data Invitation { seed: Seed, moves: Text? = none, kind: TryKind? = none }

// Only a finished game goes in a link.
pub fn Invitation.to_race(shared: Try) -> Invitation {
  claim result.kind == if shared.game.is_over() { shared.kind } else { none }

  game = shared.game
  if not game.is_over() { return Invitation { seed: game.seed } }
  Invitation { seed: game.seed, moves: transcript.write(game), kind: shared.kind }
}

pub fn Invitation.href(self) -> Href {
  if @moves is some(moves) {
    if @kind is some(kind) { return "?seed={@seed.name}&friend={moves}&try={kind.name}" }
    return "?seed={@seed.name}&friend={moves}"
  }

  // A last dot would be taken for the end of a sentence, and a last dash doesn't count in a seed.
  if @seed.name.ends_with(".") { "?seed={@seed.name}-" } else { "?seed={@seed.name}" }
}

// What was made of the text in New game. `nothing` has no seed, and no sure sign of a link.
pub type Reading = found(Invitation) | nothing | link_without_seed | unclear_link

pub fn Reading.invitation(self) -> Invitation? {
  if self is :found(invitation) { invitation } else { none }
}

// Someone who is asked for a seed may well paste a link, or the whole message that it came in. A
// text that has "://" or a seed parameter is never itself the seed, which would have other dice.
// Any other text is, even one that looks like a link, as "example.com/wriggle" does.
pub fn Invitation.read(typed: Str) -> Reading {
  words = unicode.words(typed)
  if first_seed_query(words) is some(query) {
    if not is_link_alone(words) and may_run_on(query) { return :unclear_link }
    if Invitation.from_query(query) is some(invitation) { return :found(invitation) }
  } else if not has_scheme(typed) and Seed.read(typed) is some(seed) {
    return :found(Invitation { seed })
  }

  if has_scheme(typed) { :link_without_seed } else { :nothing }
}

fn Invitation.from_query(query: Str) -> Invitation? {
  Invitation {
    seed: try Seed.read(try url.find_param(query, "seed")),
    moves: url.find_param(query, "friend"),
    kind: TryKind.from_name(url.find_param(query, "try") else ""),
  }
}

// The query of the first link that has a seed.
fn first_seed_query(words: [Str]) -> Str? {
  for word in words {
    query = query_of(if keeps_closing_marks(words) { word } else { without_closing_marks(word) })
    if has_seed(query) { return query }
  }

  none
}

// This asks more of a link than `is_link_alone` does: it has to begin as a browser would write it.
// So "https://example.com/?seed=etc." has the seed "etc.", but with "HTTPS://" or no scheme, "etc".
fn keeps_closing_marks(words: [Str]) -> Bool { words is [only] and only.starts_with("http") }

// With no message around a link, its seed can't have run on into one. Its scheme may be in
// capitals, or may not have been copied.
fn is_link_alone(words: [Str]) -> Bool {
  [word] = words else return false
  if has_scheme(word) { return word.lower_ascii().starts_with("http") }
  word.cut('?').0.chars.all(char => is_plain(char) or char is '/' | ':')
}

// Whether a query ends with a seed that may have run on into the text after it.
fn may_run_on(query: Str) -> Bool {
  parameters = query.split('&').list()
  at = parameters.find_where(has_seed) else panic("the query has a seed")
  name = parameters[at].cut('=').1 else ""

  // Another parameter shows where the seed ends, unless it belongs to a second link.
  is_last = has_scheme(name) or not parameters[at + 1..].any(it => it.has('='))
  is_last and not name.chars.all(is_plain)
}

fn has_seed(query: Str) -> Bool { url.find_param(query, "seed") is not none }

fn has_scheme(text: Str) -> Bool { text.contains("://") }

// An invitation's link spells every seed with just these characters.
fn is_plain(char: Char) -> Bool {
  char is 'a'..='z' | 'A'..='Z' | '0'..='9' | '-' | '.' | '_' | '~' | '%' | '+'
}

fn without_closing_marks(word: Str) -> Str {
  unicode.split_suffix_where(word, char => closing_marks.contains("{char}")).0
}

// What comes before the link in its word may have a question mark of its own.
fn query_of(word: Str) -> Str {
  link = word.cut_text("://").1 else word
  link.cut('#').0.cut('?').1 else ""
}
