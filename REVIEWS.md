# Reviews

## 2027-01-08, at c77deff

Five bugs, of which the last three are small. None is in the game's own rules.

**Tried,** on the built page in Chromium:

- 40 whole games (878 turns) against a model written for this review: the line, offers, misses, dead squares, scores, waste and miss risk. Each was then gone over, and played on from one roll. Nothing differed.
- Odd seeds typed, shared and pasted, links inside 14 kinds of message, and the page served from a subfolder.
- Remove with a sorted list, held keys, double clicks, Back, a second tab and a frozen tab.
- Full, blocked and damaged storage, a tab on an old release, and 30,000 saved seeds, where a removal took under half a second.
- Three time zones and calendars, digits typed with Shift, double taps, and six phone sizes.

### Bugs, worst first

Squares are counted from 1 at the tail. On `fern`, game A is 54 in square 1 and 66 in square 2. Game B is 54 in square 1, 66 in square 25, 61 in square 2 and 65 in square 3.

**1. After one failed save, a tab can stop saving and stop following other tabs, though there's room again.**

- Input: in tab 1, on `fern`, with the browser's storage full, write 54 in square 1. Dismiss "Your changes couldn't be saved on this device." Free the storage. In tab 2, on `owner`, write 13 in square 2. Finish B in tab 1, and reload it. In a test, `set_storage_full` fills and frees the storage.
- Right: B is saved beside `owner`, since README.md says that games are kept in the browser. Without tab 2's move, tab 1 does go back to saving. Failing that, it should say that B isn't being saved.
- Seen: tab 1 shows 4 points and no notice. The save has only `owner`, and after the reload `fern` is blank. A game of 47 points, begun after the storage was freed, was lost in the same way.
- Such a tab also misses a removal. When tab 2 removed `fern` to make room, tab 1 went on listing it with its best score and View. README.md says that it goes "in every tab".

**2. A link that's pasted in a message can give other dice, with no warning.**

- Input: paste any of these into New game, and press Play this seed.

  | Pasted | The seed that's played |
  |-|-|
  | `Beat me https://example.com/?seed=fern😀` | `fern😀` |
  | `Try https://example.com/?seed=fern—it's fun` | `fern—it's` |
  | `Try *https://example.com/?seed=fern*` | `fern*` |
  | `Schau „https://example.com/?seed=fern“` | `fern“` |
  | `来玩 https://example.com/?seed=fern，很好玩` | `fern，很好玩` |
  | `[https://example.com/?seed=fern](https://example.com/?seed=fern)` | `fern](https://example.com/?seed=fern` |

- Right: `fern`, whose first roll is 4, 3, 5, or else a refusal. SPEC.md says that a shared seed gives a friend the same dice, and README.md that a link can be pasted "alone or in their message".
- Seen: the seed in the table. The first roll of `fern😀` is 2, 6, 1. A challenge link in the same messages keeps its dice, but loses its "first try". One with no mark loses the friend's game, and says so.

**3. A removed best game can still be shown and shared in another tab.**

- Input: play B. In tab 1, on `owner`, open My games, View on `fern`, and Go over it. In tab 2, remove `fern` and play A on it. In tab 1, press Escape.
- Right: the best game has closed, or is A. README.md says that a removed game stays only until you stop going over it.
- Seen: Best game shows "4 points on fern", as a first try, with B's link. The list behind it says 2.

**4. At 320 by 568, the result runs off the screen.**

- Input: finish B at that size, with a friend's link open. The system's font was DejaVu Sans, which is wide.
- Right: the result fits. README.md names no smallest phone, but a test requires that the page doesn't scroll sideways at 320 px during play.
- Seen: the page is 347 px wide, and scrolls sideways. The buttons and the end of the verdict run out of the panel and off the screen. It fits at 360.

**5. A result of one point says "1 points".** On the seed `s43`, write 66 in square 1. It should say "1 point".

### For the owner to decide

These are known or look deliberate, but could hurt a player. Each was tried.

- **One damaged character can cost every saved game.** With one entry's `"first"` changed to `"firsx"`, the page says that the games couldn't be read, and the next move replaces them all. The old text is kept, but the page has no way to get a game back from it. Should it keep the entries that are whole?
- **Some damage gets no notice.** With `"entries"` misspelled, the saves read as empty. After a move on another seed, a replay of `fern` was called a first try. With `"best"` misspelled, the best score was dropped. Only a save changed by hand is likely to look like this.
- **A tab left open from before best games were kept erases them.** One move in it, on another seed, dropped `fern`'s best game and its mark, with no notice. The score stayed.
- **Two tabs that save in the same instant lose one move,** as they did in 10 of 10 timed tries. One person is unlikely to manage it.
- **A challenge link shows the dice to come,** since `friend=53s64w14b…` has the friend's numbers in order. It can be forged too, and a link typed by hand was shown as a first try.
- **A link pasted with only a "." or "!" after it plays another seed,** such as `fern.`, with no warning. A test requires this, since opening that address would do the same. With a word before the link, it plays `fern`.
- **Choosing your current seed in My games drops the friend from the race,** since their game is only in the address.
