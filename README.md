# Numbers Along the Wriggle

A roll-and-write game for one. A worm winds through a grid of 25 squares. Each turn, three dice offer some two-digit numbers, and you write one on the worm so that the numbers keep rising from its tail to its head. Squares that touch across a bend score a bonus when their last digits match.

It's a web page written in Stet. Stet's pages are experimental, and this one has only been tried in Chromium.

    stet run --watch    # serves the page, and needs Node 22.15 or later
    stet test           # runs the tests, a few of them in Chromium
    stet test --scripts # also runs the scripts in test/, which need `chromium` or CHROME_PATH
    stet prove          # proves the claims
    stet release        # writes the site to site/dist

## Playing

Pick a number and a square to pencil it in, and the page says what it would score and waste. Press **Write**, or the square again, to make it final. With keys, type the number, steer with the arrows and press Enter. M takes one miss, however long it's held.

The page opens on today's worm, and **New game** gives a random one, or any seed that you type. You can paste a friend's link there too, alone or in their message. You race the early bird, a computer player that has the same dice. **Share** makes a link to your seed. Once you've finished, the link has your game too, for a friend to race. Games are kept in your browser, under **My games**, where **View** shows a seed's best game and a link to it, and **Remove** clears a seed out.

**Go over it**, on the result or on a best game, steps through that game roll by roll, with the bird's advice. **Play on from here** begins a replay at the roll that's showing.

## The rules

- Numbers rise strictly along the line, so none is written twice.
- Any two of the three dice make a number, in either order.
- If any of them fits anywhere, you have to write one. Otherwise the roll is a miss.
- The third miss ends the game. It also ends when no square can be filled, since only misses could follow.
- A square is dead when no roll could fill it. Squares that compete for too few numbers stay unshaded while each could still be filled, and the surplus is called *wasted*.
- Each number scores 1. A *bridge* joins two squares that are side by side, but don't follow each other on the line. If their last digits match, it scores 2 when they're 3 or 5 steps apart, 3 when they're 7 to 11, and 5 when they're 13 or more.
- There's no undo, since writing a number reveals the next roll. A finished seed can be played again.
- Today's seed is the date on your own device. A reload after midnight opens the new day's worm, and the old game is under **My games**.
- Capitals in a seed don't count, and any run of spaces or hyphens between its words counts as one hyphen. Seeds that only sound or look alike, such as "mossyturnip" and "mossy turnip", have different dice.
- A friend's game is only in their link, so open that again to go on racing it.
- In high contrast, the worm, the dice, the misses taken and the race's bars keep their own colors, and the rest takes the theme's.
- If the saved games can't be read, or just this seed's, the page says so, and play goes on. A save that has no list of entries is one that can't be read. The notice goes at the next save.

### Pasted links

- A link that's pasted alone plays as if it were opened.
- In a message, the first link that has a seed is played, without any closing punctuation. If it ends with its seed, and that still has anything but unaccented English letters, digits and `- . _ ~ % +`, the page can't know where the link ends. It starts nothing, and says to paste the link alone. Only another parameter, such as `&friend=…`, shows that a link goes on past its seed. A `#` doesn't.
- So a link that **Share** made gives its own dice or is refused, with one limit: text that runs straight on from it, and could be more of the link, is taken as that. This is so when:
  - the text has only those characters, up to any `#` or `&`, as in `?seed=fern-enjoy` or `?seed=fern...ok`;
  - it has a parameter of its own, as in `?seed=fern😀&a=b`;
  - the message begins with the link and has no space, as `https://example.com/?seed=fern😀` does, since that's a link alone.

### Saving

- A game that the page shows is saved, or the page says that it isn't. When a save fails, as when storage is full, play goes on, and a notice stays above the worm until nothing is left unsaved. A reload before then loses what's unsaved.
- Such a tab goes on following the others. Once there's room, its next move or removal saves all of its changes beside theirs. If another tab has played or removed the same seed meanwhile, what that tab saved stands.
- A move or a removal that's five seconds old outlasts a crash. The browser keeps a spare copy of the saves, and what a crash took comes back a moment after the page opens.

### Best games

- A seed's best game is the finished one with the highest score. On a tie, the earlier one stays. Playing the seed again, in any tab, never loses it or lowers the best score.
- **My games** shows its worm and its score, and makes a challenge link for it, even while a later try is half played. Looking and sharing save nothing. The result screen shows and shares the game just finished.
- In a save from before best games were kept, a finished game that has the seed's best score is its best game. If that game is gone, the score stays, with no worm, until a finished game equals or beats it.

### First tries and replays

- The first game begun on a seed, going by this browser's saves, is a first try. Every later one is a replay, and is never called a first try. Reloading, or coming back to an unfinished game, doesn't make a new try.
- The result, the best game and the share dialog say which it was. A challenge link carries it, opened or pasted, and the friend's page shows it during the race and with the verdict.
- Games and links from before tries were marked say neither, and **Same dice again** after such a game begins a replay. A link whose mark is missing or damaged says neither, and its game is still raced.
- A game that's begun while the saves can't be read says neither, since it may be a replay. The browser keeps the unreadable text, and the next game on any seed that it names says neither too. A seed that the damage wiped out altogether counts as new. A game that takes the place of a damaged one is a replay.
- Scores and verdicts are the same for both. A link can be forged, mark and all.

### Going over a game

- Only a finished game can be gone over. It opens on roll 1 and on your worm, and runs to the last roll that any player used. The players are you, the bird, and a friend if the page has their game on that seed.
- The buttons and the left and right arrows step through the rolls, and stop at the ends, where Home and End go. Any roll can be jumped to, and those on which you wasted squares stand out.
- A roll shows its dice and each player's move, what it scored and wasted, and their score and misses after it. A move wastes the squares that it adds to the worm's wasted ones, as the pencil says in play. Whoever ended earlier is shown as finished, with their final score and worm.
- The worm that you choose stays chosen as you step. It's drawn as it stood after the roll, with that roll's number marked.
- Wherever you wrote a number, the bird says what it would have written on your worm as it stood before that roll. It chooses as in its own games, and knows no later roll. Its square is marked on your worm, and on nobody else's.
- Going over saves nothing, and its keys never reach a game in play. It stays on the same game, whatever another tab does. Escape goes back to where it was opened.

### Playing on

- From any roll that your game used, **Play on from here** begins a new game on that seed, with your moves before that roll, misses too. They're yours whoever's worm is showing.
- It's always a replay. It's saved at once, and is then an ordinary game.
- The race picks up at that roll, and a friend on that seed stays in it. From another seed, the page moves to this one, and leaves the other's game alone.
- It's refused while the seed has an unfinished game with any move in it, from any tab, and the page says to finish that game first. A blank worm doesn't stand in the way.

### Removing a seed

- **Remove**, on any row of **My games**, asks first. It names the seed, its best score if it has one, and its unfinished game if that has any move. Nothing is removed until you confirm, and Cancel or Escape returns to the list.
- The seed's best game, its best score and any unfinished game then go for good, in every tab. No other seed's games change, and nor does any link.
- If another tab has changed the seed's games since the question was asked, nothing is removed, and the page asks again about what's there now.
- **My games** stays open, with the other rows in their order. If a page of the list empties, you see the page before it. The focus moves to the next row's **Remove**, or the last's.
- A page that's on that seed stays there, with a blank worm and roll 1 waiting. A friend stays in the race.
- Opening a removed seed doesn't list it, and writing a number on it does. That game is a replay, since you've seen its dice, and the best score counts only the games finished since. For that, the browser keeps a removed seed's name, though none of its moves or scores.
- In another tab, the seed's best game closes if it's open. A game that's being gone over stays until you leave it, and playing on from it lists the seed again, with no best score.

## What's proved

### Playing a game

- The line visits every square exactly once, and each of its steps is to a square alongside.
- Written numbers rise along the line. A number fits wherever the square is empty and the order would be kept.
- A roll offers exactly the numbers that two of its dice spell.
- While the game is on, a write is accepted exactly when the number is on offer and fits, and a miss exactly when nothing on offer fits anywhere. A refused move changes nothing, and no move changes any square but its own.
- The game is over exactly when there have been three misses, or no square can be filled.
- A square is dead exactly when it's empty and no possible roll could fill it, and it then stays dead.
- The bridges are exactly the pairs of squares that share an edge and don't follow each other on the line.
- The count of wasted squares is exact: it's the fewest that could be left empty.
- A bridge counts as lost exactly when it could earn nothing, whatever else was written.
- A game's score is 1 for each number, plus 2, 3 or 5 for each bridge whose last digits match, counted once. Writing a number always raises it.

### Rivals and links

- Two games with one seed have the same roll on the same turn, however they've been played.
- Every game, even one from a link, is played on its seed's worm, and starts blank. It holds just what its moves wrote. Each move kept the rules with its own turn's dice, and none came after the end.
- A game's moves, written out for a link or a save, read back as that very game.
- A friend's game is accepted only if it's a finished game on that seed.
- A finished game is shared with its own mark: first try, replay or neither. A friend's game is a first try only if its mark says so.
- A rival's running score is the score of just the moves made so far. It starts at 0, and ends at their final score.
- The early bird doesn't peek: later rolls make no difference to its moves. It never gives up before its game is over.

### Saved games

- A move, or **Same dice again**, changes nothing if it's made in a tab whose game is out of date.
- Neither of them lowers any seed's best score or loses its best game. The best game gives way only to one that scores more.
- A best game is a finished one on its own seed, and has that seed's best score.
- Saving a game leaves the other seeds alone, and replaces an unfinished game only with one that has all of its moves. A finished game that's saved with a new best score becomes the best game.
- A game is saved as a first try only if its seed had no saved game, or if it goes on from a saved first try. Once a seed's game is a replay, or says neither, no later one is a first try.
- When a tab's unsaved changes are merged with what's saved, nothing that another tab saved is undone, and a change is dropped only if another tab has saved that seed. That the merge is given the right journals is only tested.

### Going over and playing on

- At each roll, a player's game has just their moves up to and including that roll. The points and waste are what that roll's move added. Whoever ended earlier has their whole game.
- The rolls run to the last that any player used. A friend is a player exactly when their game is on that seed.
- There's advice exactly where you wrote a number. It's a legal move on your worm as it stood before the roll, and its points and waste are those of making that move.
- The advice depends on no later roll. On the bird's own game, it's always the move that the bird made.
- Playing on is accepted exactly when the game used that roll, and the seed has no unfinished game with a move in it. It begins an unfinished replay, with exactly the moves before that roll. A refusal changes nothing.
- Playing on lowers no best score, loses no best game and no move of an unfinished game, and leaves the other seeds alone.

### Removing

- Nothing is removed until you've said yes. That the yes was about this seed, as its games now stand, is only tested.
- A removed seed has a blank worm, and no best game or best score, and its next game is a replay. It leaves the list, where the others keep their order.
- Removing a seed changes no other seed's games.

## Where the proofs stop

- They cover the rules, and not the page. That the page gives the rules the right game, and draws their answer, is only tested.
- They don't show that a move gets saved. That each move and each **Same dice again** is saved, and that the browser keeps it, is only tested.
- They're about the saves as one tab has them, so a game can still be lost in these ways:
  - A browser has no lock, so two tabs that save within a few milliseconds can lose one save.
  - What the page has warned is unsaved goes if the tab is reloaded or closed, or if another tab saves that seed.
  - A browser that refuses the spare copy, which is in IndexedDB, can lose a minute of saves if it's killed, and the page doesn't warn of that. So can a tab that still runs a release from before the spare.
  - If the saves can't be read, the next move starts them afresh, and earlier games and best scores are no longer listed. If just one seed's game can't be read, the next move on that seed replaces it.
  - A tab that still runs a release from before best games were kept drops the marks and the earlier best games when it saves.
- A tab that still runs a release from before **Remove** lists a removed seed as unfinished, though its games stay gone.
- A first try is one by this browser's saves. Another browser, or one whose storage is cleared or full, doesn't know of a game that it hasn't saved.
- A game from a link is a legal one, but nothing shows who played it, or that its mark is true.
- Wasted squares and lost bridges suppose that any roll could come. They take no account of a seed's real dice, or of the misses that are left.
- Nothing is proved about which line and dice a seed gets, or that the dice are fair.
- That the bird and the page never crash or hang is only tested.

## What's only tested

- All that the page draws and does. It's compared with a slow model of the rules, in paper.tests, through six whole games and at single turns of many more, all drawn at random. That covers which squares are shaded as dead, when a miss is offered, which bridges are faded, the scores, the miss risk and the pencil's preview.
- What going over draws. Every player's move and one player's worm are compared with that model at each roll of six drawn games. Which rolls stand out, and where the marks go, are tested on the seed `fern`.
- That going over saves nothing, stays on its game and keeps its keys to itself, and that playing on is given your game and not a rival's, and moves the page to its seed.
- What the question before a removal says, and that it's asked again, and can be canceled again, if another tab has played the seed. That a number lists a removed seed again, and what the list's pages, the focus and other tabs do.
- Reading seeds, pasted links and typed numbers. That a shared link gives its own dice or is refused is tried on drawn seeds and messages.
- That a link has your seed, moves and mark, and that whoever opens it races that game. That looking at a best game saves nothing.
- That the first game on a seed is called a first try, that an old save's best game is found, that an old best score gets the game that equals it, and what happens when a save can't be read.
- That a tab whose save has failed says so, follows other tabs, and saves once there's room. Two tabs are compared with a model through drawn moves, removals and reloads, while storage fills and frees.
- That games outlast a crash. Page tests take away any number of saves after each kind of change, and test/crash.mjs kills a real Chromium.
- The verdict on who won, and that two tabs keep up with each other.
- That a held key makes one move, and that a turn, a roll that's gone over and the list of games fit on a phone, where a game that follows a result begins with its whole turn in view.
- That high contrast marks the right misses and dead squares, and hides no button. test/forced_colors.mjs looks at the pixels, in Chromium's emulation of it.
- That a scroll bar cuts off no dialog, in test/scroll_bars.mjs.
- That lines are twisty, that the dice fall in every way, that a seed keeps both from one release to the next, and that the bird plays well.

## The code

It's all in site/src, with each file's tests and styles beside it. The two long proofs, of the wasted squares and that a game reads back, are in site/src/proofs. The scripts in test/ drive Chromium themselves, for what a page test can't do.

| Part | Files |
|-|-|
| The rules | dice, line, sheet, scoring, seed, game |
| Advice and rivals | outlook, effect, pencil, bird, contest, review |
| Links and saving | transcript, tries, invitation, journal |
| The page's state | session, saves, keyboard |
| The views | app, and the rest |

The page uses Stet's look, icons, dialog, toasts, tabs, shortcuts and data table, and list_keys to step through rolls. The board doesn't use list_keys, which moves along one axis where the board has two. Going over chooses a worm by plain buttons, since tabs would take the arrow keys, and gives the moves as sentences and not as a table, so that a screen reader can say them at each step. The page leaves out tooltips, since the advice under the dice works by touch too. Help describes the keys in a sentence, because the shortcuts' own sheet would list every pair of digits.

The spare copy is kept by hand, and not by Stet's `:unsent` area. That has other keys, so the saves would have had to move, which can fail when storage is full, and would have hidden them from a tab that's still on an earlier release.
