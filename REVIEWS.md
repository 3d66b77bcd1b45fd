# Reviews

Bugs 3, 4 and 8 are still open. The rest have been mended, as has the save with `"entries"` misspelled.

## 2027-01-08, at c77deff

Five bugs, of which the last three are small. None is in the game's own rules.

**Tried,** on the built page in Chromium:

- 40 whole games (878 turns) against a model written for this review: the line, offers, misses, dead squares, scores, waste and miss risk. Each was then gone over, and played on from one roll. Nothing differed.
- Odd seeds typed, shared and pasted, links inside 14 kinds of message, and the page served from a subfolder.
- Remove with a sorted list, held keys, double clicks, Back, a second tab and a frozen tab.
- Full, blocked and damaged storage, a tab on an old release, and 30,000 saved seeds, where a removal took under half a second.
- Three time zones and calendars, digits typed with Shift, double taps, and six phone sizes.

### Bugs, worst first

Squares are counted from 1 at the tail. On `fern`, game A is 54 in square 1 and 66 in square 2. Game B is 54 in square 1, 66 in square 25, 61 in square 2 and 65 in square 3.

**1. After one failed save, a tab can stop saving and stop following other tabs, though there's room again.**

- Input: in tab 1, on `fern`, with the browser's storage full, write 54 in square 1. Dismiss "Your changes couldn't be saved on this device." Free the storage. In tab 2, on `owner`, write 13 in square 2. Finish B in tab 1, and reload it. In a test, `set_storage_full` fills and frees the storage.
- Right: B is saved beside `owner`, since README.md says that games are kept in the browser. Without tab 2's move, tab 1 does go back to saving. Failing that, it should say that B isn't being saved.
- Seen: tab 1 shows 4 points and no notice. The save has only `owner`, and after the reload `fern` is blank. A game of 47 points, begun after the storage was freed, was lost in the same way.
- Such a tab also misses a removal. When tab 2 removed `fern` to make room, tab 1 went on listing it with its best score and View. README.md says that it goes "in every tab".

**2. A link that's pasted in a message can give other dice, with no warning.**

- Input: paste any of these into New game, and press Play this seed.

  | Pasted | The seed that's played |
  |-|-|
  | `Beat me https://example.com/?seed=fern😀` | `fern😀` |
  | `Try https://example.com/?seed=fern—it's fun` | `fern—it's` |
  | `Try *https://example.com/?seed=fern*` | `fern*` |
  | `Schau „https://example.com/?seed=fern“` | `fern“` |
  | `来玩 https://example.com/?seed=fern，很好玩` | `fern，很好玩` |
  | `[https://example.com/?seed=fern](https://example.com/?seed=fern)` | `fern](https://example.com/?seed=fern` |

- Right: `fern`, whose first roll is 4, 3, 5, or else a refusal. SPEC.md says that a shared seed gives a friend the same dice, and README.md that a link can be pasted "alone or in their message".
- Seen: the seed in the table. The first roll of `fern😀` is 2, 6, 1. A challenge link in the same messages keeps its dice, but loses its "first try". One with no mark loses the friend's game, and says so.

**3. A removed best game can still be shown and shared in another tab.**

- Input: play B. In tab 1, on `owner`, open My games, View on `fern`, and Go over it. In tab 2, remove `fern` and play A on it. In tab 1, press Escape.
- Right: the best game has closed, or is A. README.md says that a removed game stays only until you stop going over it.
- Seen: Best game shows "4 points on fern", as a first try, with B's link. The list behind it says 2.

**4. At 320 by 568, the result runs off the screen.**

- Input: finish B at that size, with a friend's link open. The system's font was DejaVu Sans, which is wide.
- Right: the result fits. README.md names no smallest phone, but a test requires that the page doesn't scroll sideways at 320 px during play.
- Seen: the page is 347 px wide, and scrolls sideways. The buttons and the end of the verdict run out of the panel and off the screen. It fits at 360.

**5. A result of one point says "1 points".** On the seed `s43`, write 66 in square 1. It should say "1 point".

### For the owner to decide

These are known or look deliberate, but could hurt a player. Each was tried.

- **One damaged character can cost every saved game.** With one entry's `"first"` changed to `"firsx"`, the page says that the games couldn't be read, and the next move replaces them all. The old text is kept, but the page has no way to get a game back from it. Should it keep the entries that are whole?
- **Some damage gets no notice.** With `"entries"` misspelled, the saves read as empty. After a move on another seed, a replay of `fern` was called a first try. With `"best"` misspelled, the best score was dropped. Only a save changed by hand is likely to look like this.
- **A tab left open from before best games were kept erases them.** One move in it, on another seed, dropped `fern`'s best game and its mark, with no notice. The score stayed.
- **Two tabs that save in the same instant lose one move,** as they did in 10 of 10 timed tries. One person is unlikely to manage it.
- **A challenge link shows the dice to come,** since `friend=53s64w14b…` has the friend's numbers in order. It can be forged too, and a link typed by hand was shown as a first try.
- **A link pasted with only a "." or "!" after it plays another seed,** such as `fern.`, with no warning. A test requires this, since opening that address would do the same. With a word before the link, it plays `fern`.
- **Choosing your current seed in My games drops the friend from the race,** since their game is only in the address.

## 2027-01-08, at 6d7c8d3

A second review of the same code, which looked where the first didn't. It found four more bugs, numbered on from that one's five, which are still open. None is in the game's own rules.

**Tried,** on the built page in Chromium, or by tests that aren't committed:

- Killing and quitting the browser. Leaving for another page and coming Back, while a second tab played or removed the seed. Clearing the site's data under an open tab.
- Saves and challenge links made by three earlier releases, then opened in this one, where a seed was removed. All were read rightly.
- About 2,300 random clicks, keys, reloads and steps through the history, in two tabs. No saved game changed unless it was asked to, and each tab's worm and list matched the save.
- 26 odd addresses, both opened and pasted, and 34 odd seeds and links, each then shared. Every character up to U+1FFFF, in eight kinds of seed, read back from its link.
- Ten years of daily seeds. Their 102,200 rolls are even (chi-squared 216, with 215 degrees of freedom), and match the next day's no more often than chance.
- Each screen at 32 window sizes, dark mode, high contrast, the accessibility tree, other keyboard layouts, and 1,000 saved seeds on a processor slowed six times, where no step took two seconds.

No other browser was tried, and no real phone or screen reader. High contrast was Chromium's emulation of it.

### Bugs, worst first

Games A and B are as above.

**6. If the browser is killed, a finished game can be lost, and a removed one can come back.**

- Input: on `owner`, write 13 in square 2, and wait 10 seconds. Play B, and wait 20 seconds. Kill the browser's processes, as a crash or a forced quit would, and open `fern` again with the same profile.
- Right: B is still there. README.md says that games are kept in the browser, and this isn't among the ways that it gives to lose one.
- Seen: `fern` is blank, with no notice, and the save has only `owner`. Playing A on it then says "This was a first try." A game of 47 points, played quickly, was lost in the same way 30 seconds after its end.
- Also: play B, wait 8 seconds, remove `fern`, wait 20 seconds and kill the browser. B is back with its best score, though it was to go "for good".
- Nothing was lost by a normal quit, or by a kill after 75 seconds, or in one game played at four seconds a move. `stet doc PAGES.saving` puts the risk at a minute of saves.

**7. In high contrast, the page always shows three misses, and dead squares lose their shading.**

- Input: turn on forced colors, as Windows' contrast themes do, or emulate `forced-colors: active`. On `fern`, write 34 in square 3, 64 in square 23, 14 in square 1 and 66 in square 24.
- Right: no miss is marked, since none was taken, and square 25 alone is shaded, since it's dead. Both are rules in SPEC.md.
- Seen: all three circles under Misses have a cross. Their picture is the same, pixel for pixel, at 0, 1 and 2 misses. Square 25 is the only empty square with no tint. In going over B, where squares have no hints, the live ones look shaded at roll 2, and the dead ones look clear at the end.
- With the dark theme, in a window 960 px wide, New game, Share, My games and How to play are white icons on a pale sky, and can hardly be seen.

**8. Some hyphens and capitals give other dice, with no warning.**

- Input: type or paste each of these into New game.

  | Seed | Its first roll | The same seed, spelled plainly | Its first roll |
  |-|-|-|-|
  | `mossy‑turnip‑421`, with no-break hyphens (U+2011) | 6, 5, 1 | `mossy-turnip-421` | 5, 6, 2 |
  | `mossy‐turnip‐421`, with typeset hyphens (U+2010) | 2, 3, 6 | `mossy-turnip-421` | 5, 6, 2 |
  | `mossy－turnip－421`, with wide hyphens (U+FF0D) | 6, 1, 1 | `mossy-turnip-421` | 5, 6, 2 |
  | `İzmir` | 5, 4, 4 | `izmir` | 5, 6, 5 |
  | `IŞIK` | 6, 2, 6 | `ışık` | 4, 4, 5 |

- Right: the same dice across each row. README.md says that capitals don't count, and that "any run of spaces or hyphens" counts as one hyphen. No-break and wide spaces already do.
- Seen: the rolls in the table. Whoever mends this should know that links and saves may already have such seeds. For the Turkish capitals, narrowing README.md's rule may be the better answer.

**9. On a phone, Same dice again begins with the top of the worm off the screen.** This one is small.

- Input: at 375 by 667, finish B, scroll down just far enough to reach Same dice again, and press it.
- Right: the whole worm is in view with roll 1, as it is after Another worm. README.md says that a turn fits on a phone.
- Seen: the top 106 px of the board, with the worm's head, are above the screen until you scroll back. After a game of 47 points against a friend, at 360 by 640, only 80 of its 320 px show.

### For the owner to decide

- **An invisible character makes another seed.** `fern` with a zero-width space after it rolls 3, 6, 1, and My games then has two rows that both read `fern`. Direction marks and soft hyphens count too, and so does one of those invisible characters after a pasted link. README.md allows that look-alikes differ, but here a player has no way to see it. Should they be ignored?
- **A screen reader is told nothing about the bridges.** Nothing says which squares they join, what they're worth, or which squares are "dashed". Only the pencil's forecast, one square at a time, gives that away. No live region says a new roll's dice or offers either. Should the game be playable by ear, as going over and Remove are?
- **A narrow window that's wider than it's tall scrolls sideways.** At 480 by 320 the page is 515 px wide in play, and at 320 by 256, which is a 1280 by 1024 window zoomed to 400%, it's 435. At that size, going over scrolls sideways too. This is close to bug 4.
- **Keys can be ignored without a word.** Two digits typed 1.6 seconds apart pick nothing, though 1.1 seconds works. On a Russian or Greek layout, the M key takes no miss. The buttons still work.
