# Numbers Along the Wriggle

This is a roll-and-write game for one. A worm winds through a grid of 25 squares. Each turn, three dice offer some two-digit numbers, and you write one on the worm so that the numbers keep rising from its tail to its head. Squares that touch across a bend score a bonus when their last digits match.

A *seed* is a few words that decide the worm's shape and every roll, so a friend can try the same dice. You also race the early bird, a computer player. The game is a web page written in Stet, and it has no server.

## Running it and playing

    stet run --watch    # serves the page, and needs Node 22.15 or later
    stet test           # runs the tests, a few of them in Chromium
    stet test --scripts # also runs the scripts in test/, which need `chromium` or CHROME_PATH
    stet prove          # proves the claims
    stet release        # writes the site to site/dist

Pick a number and a square to pencil it in, and the page says what it would score and waste. Press **Write**, or the square again, to make it final. With keys, type the number, steer with the arrows and press Enter. M takes a miss, and Escape rubs the pencil out.

The page opens on today's worm. **New game** gives a random one, or plays a seed or a link that you paste. **Share** makes a link for a friend, and **My games** lists the seeds that you've played. When a game is over, **Go over it** steps through it with the bird's advice.

### A short game

Press **New game**, type `fern`, and press **Play this seed**. Squares are counted from the tail. On this worm, square 1 is in the middle and says "low", and square 25 is at the top right and says "high".

| Roll | Dice | What to do | Score |
|-|-|-|-|
| 1 | 4, 3, 5 | Write 54 in square 1. | 1 |
| 2 | 6, 4, 6 | Write 66 in square 25. | 2 |
| 3 | 1, 6, 4 | Write 64 in square 20, just above the 54. Both end in 4, so their bridge scores 5 more. | 8 |
| 4 | 5, 6, 6 | Write 56 in square 19, to the left of the 64. | 9 |
| 5 | 1, 3, 6 | Only 55 and 65 could still fit, so take the miss. | 9 |
| 6 | 5, 1, 3 | Take the miss. | 9 |
| 7 | 4, 3, 2 | Take the third miss, which ends the game. | 9 |

The result is 9 points, and it says "You were 28 points behind the early bird." Starting with 54 at the tail left too few numbers for the rest of the worm. Press **Same dice again** to do better.

## The rules

Each rule is marked as *proved* or *tested*, and the [next section](#whats-proved-and-whats-only-tested) says what that covers.

### The four that must always hold

1. The line visits every square exactly once, and each of its steps is to a square alongside. *(proved)*
2. Written numbers never decrease along the line. They rise strictly, so none is written twice. *(proved)*
3. A roll is a miss only when none of its numbers fits anywhere. If one fits, you have to write one. *(proved)*
4. A square is dead, which the page shows by shading, exactly when it's empty and no possible roll could fill it. It then stays dead. *(proved)*

### Turns and scoring

- Any two of the three dice make a number, in either order. It may go in any empty square that keeps the order. A move changes no other square, and a refused move changes nothing. *(proved)*
- The game ends at the third miss, or when no square can be filled. *(proved)*
- Each number scores 1, and never costs a point. A *bridge* joins two squares that are side by side, but don't follow each other on the line. If their last digits match, it scores 2 when they're 3 or 5 steps apart, 3 when they're 7 to 11, and 5 when they're 13 or more. It's *lost* exactly when it could no longer score. *(proved)*
- The *wasted* squares are the fewest that must stay empty, even with perfect dice. That counts the surplus where squares compete for too few numbers, though none of those is dead. *(proved)*
- There's no undo, since a move reveals the next roll, but a finished seed can be played again. A held key makes one move. *(tested)*

### Seeds and rivals

- Every game on a seed begins blank, on that seed's worm, and has the same roll on the same turn. *(proved)*
- An address with no seed plays the date on your device. After midnight, reloading it opens the new day's worm, and the old game is in **My games**. *(tested)*
- Capitals in a seed don't count, by Unicode's default rules. Between words, any run of spaces or plain hyphens (`-`) counts as one hyphen. Seeds that only sound or look alike, such as "mossyturnip" and "mossy turnip", have different dice. *(tested)*
- The bird plays to the end, and doesn't peek at later rolls. A rival's running score counts just the moves made so far. *(proved)*

### Links

- A link has your seed, and once you've finished, your game too. A friend's game is only in their link, so open that again to go on racing it. *(tested)*
- The moves in a link or a save read back as that very game. A friend's game is accepted only if it's a legal, finished game on that seed. *(proved)*
- **New game** plays the first pasted link that has a `seed` parameter, or nothing if that's blank. A text with no such link is refused if it has `://`. Otherwise it's the seed itself, even if it's `example.com/wriggle`. *(tested)*
- A pasted link loses any closing punctuation, unless it's alone and begins with `http` in small letters. So `https://example.com/?seed=etc.` plays `etc.`, as opening it would, but with `HTTPS://` or no scheme it plays `etc`. *(tested)*
- A link in a message is refused if no other parameter follows its seed, and that has anything but *plain* characters: unaccented English letters, digits and `- . _ ~ % +`. The page says to paste it alone. So a link from **Share** gives its own dice or is refused, unless text [runs on from it](#known-limits). *(tested)*

### Saving

- A game that the page shows is saved in your browser, for every tab, or else a notice stays above the worm until it is. After a failed save, play goes on, the tab still follows the others, and its next move or removal tries again. *(tested)*
- Merging a tab's unsaved changes undoes nothing that another tab saved. A change is dropped only if another tab has saved that seed meanwhile. *(proved)*
- A move, or **Same dice again**, changes nothing if the tab's game is out of date. *(proved)*
- Saving a game, playing on or removing a seed changes no other seed's games. A save replaces an unfinished game only with one that has all of its moves. *(proved)*
- A saved move or removal that's five seconds old outlasts a crash. It comes back from a spare copy, a moment after the page opens. *(tested)*
- If the saves can't be read, as when they have no list of entries, the page says so until the next save, and play goes on. If just one seed's game can't, the page says so there, until a move replaces it. *(tested)*

### Best games, first tries and replays

- A seed's *best game* is a finished one with its best score. Playing never loses it or lowers that score. A finished game that's saved with a higher score takes its place, and on a tie the earlier one stays. *(proved)*
- **View**, in **My games**, shows its worm, its score and a challenge link, even while a later try is half played. The result shows and shares the game just finished. Looking and sharing save nothing. *(tested)*
- The first game begun on a seed is marked as a *first try*, and every later one as a *replay*. Reloading, or returning to an unfinished game, doesn't make a new try. Scores and verdicts are the same for both. *(tested)*
- A game is saved as a first try only if its seed had no saved game, or it goes on from a first try. A finished game is shared with its own mark, and a friend's is a first try only if its mark says so. *(proved)*
- The result, the best game and the share dialog show the mark. A link carries it, opened or pasted, to the friend's race and verdict. If it's missing or damaged, the game is still raced, with no mark. *(tested)*
- What would be a first try has no mark if it's begun while the saves can't be read, or if the unreadable text, which the browser keeps, names its seed. A seed that the damage wiped out counts as new. A game that replaces a damaged one is a replay. *(tested)*

### Going over a game, and playing on

- Only a finished game can be gone over, from its result or as a best game. It opens on roll 1 and on your worm, and Escape goes back. It saves nothing, keeps its keys from a game in play, and stays on its game whatever another tab does. *(tested)*
- The players are you, the bird, and any friend on that seed, and the rolls run to the last that any of them used. At each roll, a player has just their moves so far, and a move's points and waste are what it added. *(proved)*
- A roll shows its dice, and each player's move, points, waste, score and misses, or that they had finished. The worm that you choose stays chosen, and is drawn as it then stood, with that roll's number marked. Only yours has the advised square marked. *(tested)*
- The buttons and the left and right arrows step through the rolls, and stop at the ends, where Home and End go. Any roll can be jumped to, and those on which you wasted squares stand out. *(tested)*
- The bird gives *advice* exactly where you wrote a number. It's a legal move on your worm as it stood before that roll, with that move's points and waste. It knows no later roll, and on the bird's own game it's the bird's own move. *(proved)*
- **Play on from here** begins a replay with the moves before that roll, misses too. It's accepted exactly when the game used that roll, and the seed has no unfinished game with a move in it. A refusal changes nothing. *(proved)*
- Those moves are yours, whoever's worm is showing, and are saved at once as an ordinary game. The page moves to that seed, and the race picks up at that roll, with any friend on that seed. If an unfinished game is in the way, the page says to finish it first. *(tested)*

### Removing a seed

- Nothing is removed until you've said yes. The seed then has a blank worm, and no best game or best score. Its row goes, the others keep their order, and its next game is a replay. *(proved)*
- **Remove**, on any row of **My games**, names the seed, any best score, and any unfinished game that has a move. Cancel or Escape returns to the list. If another tab has changed the seed's games meanwhile, the page removes nothing, and asks again. *(tested)*
- The games go for good, in every tab, and no link changes. The saves keep only the seed's name. Opening it doesn't list it again, but writing a number or playing on does, and only later games count for its best score. *(tested)*
- **My games** stays open, and goes back a page if this one empties. The focus moves to the next row's **Remove**, or the last's. A page that's on that seed stays there, at roll 1, with any friend still in the race. *(tested)*
- In another tab, the seed's open best game closes if it isn't being gone over. If it is, it closes when you leave that, unless the seed has a new best game by then. *(tested)*

### The screen

- A turn, a roll that's gone over and the list of games each fit on a phone. A game that follows a result begins with its whole turn in view, and a scroll bar cuts off no dialog. *(tested)*
- In high contrast, the worm, the dice, the misses taken and the race's bars keep their own colors, and the rest takes the theme's. *(tested)*

### Older saves and releases

- Old saves and links still open, and a seed keeps its worm and its dice from one release to the next. *(tested)*
- Games and links from before tries were marked have no mark, and **Same dice again** after such a game begins a replay. *(tested)*
- In a save from before best games, a finished game that has the seed's best score is its best game. If that game is gone, the score stays, with no worm, until a finished game equals or beats it. *(tested)*
- A seed under an old spelling, such as `Fern`, has a row of its own, and its game doesn't affect `fern`. *(tested)*

## What's proved and what's only tested

A rule that's marked *proved* is stated by claims in the code, which `stet prove` shows to hold for every input. A rule that's marked *tested* has only been tried on examples, some of them drawn at random.

The proofs are about the functions that decide each rule, and they stop there. So even for a proved rule, these things are only tested:

- The page gives the rule the right values, and draws its answer. That includes shading the dead squares, the miss risk, the verdict, giving the merge the right three journals, and removing the very seed that you said yes to.
- Each change is saved, and the browser keeps it. The claims are about the saves as one tab has them.
- The lookups that the claims about saves share with the code are right. They find a seed's entry, its kind of try and its best game.
- The bird and the page never crash or hang. Most claims are about calls that return.

Nothing is proved about which worm and dice a seed gets, or that the dice are fair. Tests show that worms are twisty, that the dice fall in every way, and that the bird plays well.

Beside the examples, the page is compared with a slow model of the rules, through six whole games, six that are gone over, and single turns of many more. Two tabs are compared with another model while storage fills and frees. Page tests take away any number of saves after each kind of change, and test/crash.mjs kills a real Chromium.

## Known limits

- Stet's pages are experimental, and this one has only been tried in Chromium, with phones and high contrast emulated.
- Wasted squares and lost bridges suppose that any roll could come, whatever the seed's real dice and the misses that are left.
- Typeset, no-break and wide hyphens, and Turkish capitals as in `İzmir` and `IŞIK`, give other dice than the plain spelling, with no warning.
- An invisible character, such as a zero-width space, makes another seed that looks the same, even after a link that's pasted alone.
- An `https://` link that's pasted with only a "." or "!" after it plays another seed, such as `fern.`, with no warning.
- Text that runs straight on from a pasted link, and could be more of it, is taken as that. This is so if it has only plain characters up to any `#` or `&` (`?seed=fern-enjoy`), if it has a parameter of its own (`?seed=fern😀&a=b`), or if the message begins with the link and has no space (`https://example.com/?seed=fern😀`).
- A `#` doesn't show where a seed ends, so `?seed=café#top` in a message is refused.
- A challenge link gives away the dice to come, and it can be forged, mark and all.
- Choosing your current seed in **My games** drops the friend from the race.
- Another browser, or one whose storage was cleared or full, may call a replay a first try.
- Two tabs that save within a few milliseconds can lose one save, since a browser has no lock.
- What the page has warned is unsaved goes if the tab is reloaded or closed, or if another tab saves that seed.
- A browser that refuses the spare copy, which is in IndexedDB, can lose a minute of saves if it's killed, and the page doesn't warn of that.
- One damaged character can make every saved game unreadable. The next move starts afresh, and the page can't get a game back from the text that's kept.
- Some damage gets no notice, as when a misspelled `"best"` drops a best score.
- A tab that still runs an earlier release lacks what came later. One from before best games drops the marks and the earlier best games when it saves. One from before **Remove** lists a removed seed as unfinished, though its games stay gone. One from before the spare can lose a minute of saves in a crash.
- A best game that you're going over can still be shown and shared afterward, if another tab has removed its seed and finished a new game there.
- If you're partway through one seed and play on in another, the page doesn't scroll back to the top.
- At 320 by 568, with a wide font, the result can run off the screen.
- A narrow window that's wider than it's tall, such as 480 by 320, scrolls sideways.
- A screen reader is told nothing about the bridges or the dashed squares, and isn't told a new roll's dice or offers.
- Keys can be ignored without a word: two digits typed 1.6 seconds apart pick nothing, and M takes no miss on a Russian or Greek layout.

## A map of the code

The program is in site/src, where each module's tests and styles are beside it, under the same name. The styles that views share are in site/style.css.

| Job | Files |
|-|-|
| The rules of play | dice, line, sheet, scoring, seed, game |
| What a move is worth | outlook, effect, pencil |
| Rivals, and going over a game | bird, contest, review |
| Links | transcript spells a game's moves, tries has the marks, and invitation writes and reads a link. |
| The saved games | journal has the stored shape. Its parts in journal/ find a seed's games (games), change them (changes), read damaged text (damage) and merge two journals (merge). |
| Keeping them in the browser | Every change goes through saves. That calls main_save, which holds what couldn't be saved, and then spare, which outlasts a crash. |
| The page's state | session, keyboard |
| The page | app, masthead, save_notice, tray, die, scoreboard, ending |
| The board | board, squares, worm, geometry |
| The dialogs | popup, new_game, share, history, best_game, going_over, commentary, help |
| The two long proofs | proofs/outlook is about wasted squares, and proofs/transcript shows that a game reads back. |
| What the tests share | page_steps has the steps in a browser, and samples has games on `fern`. paper is the slow model, which has to stay apart from the code that it checks. |
| Tests that span modules | drawn_games, playing_on, removing, full_storage, crash, unreadable_saves, old_saves |

At the project's top, the scripts in test/ drive Chromium themselves, for what a page test can't do. Stet writes saved/, which records the stored types, and proofs/, which keeps slow proofs.

The page uses Stet's look, icons, dialog, toasts, tabs, shortcuts and data table, and list_keys to step through rolls. It leaves these parts:

- The board doesn't use list_keys, which moves along one axis where the board has two.
- Going over chooses a worm by plain buttons, since tabs would take the arrow keys. It gives the moves as sentences and not as a table, so that a screen reader can say them at each step.
- There are no tooltips, since the sentence under the dice works by touch too.
- Help describes the keys in a sentence, because the shortcuts' own sheet would list every pair of digits.
- The spare is kept by hand, and not by Stet's `:unsent` area. That has other keys, so the saves would have had to move, which can fail when storage is full, and would have hidden them from a tab on an earlier release.
