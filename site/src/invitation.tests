import ./samples { fern }

test "a pasted link gives the same dice and the same friend as opening it would" {
  tail = each("", "#", "#top", "#?seed=newt")
  expect Invitation.read("https://example.com/?seed=fern{tail}")
    == :found(Invitation { seed: fern() })
  expect Invitation.read("https://example.com/?seed=fern&friend=53a66b{tail}")
    == :found(Invitation { seed: fern(), moves: "53a66b" })
}

test "a link that's pasted alone keeps its last mark, as it would if it were opened" {
  name = each("etc.", "go!")
  expect Invitation.read(" https://example.com/?seed={name} ").invitation()?.seed.name == name
}

test "a seed that isn't a link may have a hash in it" {
  expect Invitation.read("worm #1").invitation()?.seed.name == "worm-#1"
}

fn invitation_to(seed: Seed, has_moves: Bool, kind: TryKind?) -> Invitation {
  if has_moves { Invitation { seed, moves: "53a66b", kind } } else { Invitation { seed } }
}

test "any seed's link reads back" (name: Text, has_moves: Bool, kind: TryKind?) {
  seed = Seed.read(name) else return
  invitation = invitation_to(seed, has_moves, kind)
  expect Invitation.read("https://example.com/{invitation.href()}") == :found(invitation)
}

// What people write around a link.
table Message | before: Str                 | after: Str {
  plain       | "Try this "                 | ""
  question    | "Can you beat me? "         | " Good luck!"
  numbered    | "Worm #3: "                 | "\u{a0}#wriggle"
  sentence    | "I played "                 | ". Your turn"
  aside       | "A worm ("                  | "), for you"
  bracketed   | "<"                         | ">"
  quoted      | "“"                         | "”"
  unspaced    | "Ready?"                    | "!"
  two_links   | "https://example.com/ has " | " today"
}

test "what's written around a link doesn't change it" (
  name: Text,
  has_moves: Bool,
  kind: TryKind?,
) {
  message = each(Message.all)
  seed = Seed.read("{name}{each("", ".", "!)")}") else return
  invitation = invitation_to(seed, has_moves, kind)
  expect Invitation.read("{message.before}https://example.com/{invitation.href()}{message.after}")
    == :found(invitation)
}

// README.md's limit: these could all be more of the link.
fn could_be_more_link(after: Str) -> Bool {
  word = unicode.split_prefix_where(after, char => not char.is_space()).0
  (run_on, parameters) = word.cut('#').0.cut('&')
  if parameters?.has('=') == true { return not run_on.contains("://") }
  kept = if run_on == word { without_closing_marks(word) } else { run_on }
  plain = "abcdefghijklmnopqrstuvwxyzABCDEFGHIJKLMNOPQRSTUVWXYZ0123456789-._~%+"
  not kept.is_empty() and kept.chars.all(char => plain.contains("{char}"))
}

const scraps: List<Text> = [
  " ", "a", "7", "-", ".", "!", ")", "*", "é", "😀", "，", "“", "\u{200b}", "#", "&", "=", "?", "/",
  "](", "https://example.com/?seed=newt",
]

type Scrap = Int where 0 <= it < scraps.size

test "whatever follows a link in a message, it gives its own dice or is refused" (
  name: Text,
  has_moves: Bool,
  picks: List<Scrap>,
  last: Text,
) {
  seed = Seed.read(name) else return
  after = "{each(scraps)}{picks.map(pick => scraps[pick]).join("")}{last}"
  if not has_moves and could_be_more_link(after) { return }
  link = "https://example.com/{invitation_to(seed, has_moves, none).href()}"
  for before in ["Try ", "*", "来玩"] {
    found = Invitation.read("{before}{link}{after}").invitation() else continue
    expect found.seed == seed
  }
}

test "a link that's alone, or that goes on past its seed, may have any seed" {
  typed = each(
    " https://example.com/?seed=café\n",
    "HTTPS://example.com/?seed=café",
    "example.com:8080/wriggle/?seed=café",
    "Try https://example.com/?seed=café&friend=53a66b!",
    "Try https://example.com/?from=chat&seed=café&lang=fr",
  )
  expect Invitation.read(typed).invitation()?.seed.name == "café"
}

test "a link in a message is refused if its seed comes last, and isn't plain" {
  typed = each(
    "Try https://example.com/?seed=café",
    "Try https://example.com/?friend=53a66b&seed=fern😀",
    "Try https://example.com/?seed=fern😀#wriggle",
    "Try https://example.com/?seed=fern—Q&A",
    "Try https://example.com/?seed=fern，https://example.com/?seed=newt&friend=53a66b",
    "*example.com/?seed=fern*",
  )
  expect Invitation.read(typed) == :unclear_link
}

test "a seed in a message may have every plain character" {
  expect Invitation.read("Try https://example.com/?seed=azAZ09-._~%21+b.").invitation()?.seed.name
    == "azaz09-._~!-b"
}

test "a link that has no seed gives no game" (path: Text, message: Message) {
  link = "https://example.com/{path.percent_encode()}{each("", "?from=chat", "#?seed=newt")}"
  expect Invitation.read(link) == :link_without_seed
  expect Invitation.read("{message.before}{link}{message.after}") == :link_without_seed
}

test "words that have no link are all the seed" (message: Message, word: u16) {
  typed = "{message.before.replace("https://", "")}{word}{message.after}"
  expect Invitation.read(typed).invitation() == Seed.read(typed).map(seed => Invitation { seed })
}

test "a mark that's cut short or spoiled anywhere leaves the game, and says neither" {
  kind = each(TryKind.all)
  (game, mark) = ("https://example.com/?seed=fern&friend=53a66b&", "try={kind.name}")
  at = each(0..mark.size)
  damaged: Text = each("{mark[..at]}", "{mark[..at]}~{mark[at + 1..]}")
  expect Invitation.read("{game}{damaged}") == :found(Invitation { seed: fern(), moves: "53a66b" })
}
