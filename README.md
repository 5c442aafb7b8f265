# The Triangle's Top Row

A puzzle for people who like number patterns. A triangle of colors is hidden, and each cell is the sum of the two above it, wrapping round after two, three or five colors. Uncover a few cells, pencil in what follows, and name the top row for as few coins as you can.

    stet run --watch     # serves it at http://127.0.0.1:8080
    stet test            # runs the tests, a few of which need Chromium
    stet test --scripts  # also runs test/contrast.py, which checks the colors
    stet prove           # proves the claims
    stet release         # writes the site to site/dist

It's written in Stet, whose pages are experimental. It has been tried only in Chromium.

## Playing

Select a cell, by a click or the arrow keys. Then uncover it for its price (U), or pencil in a color (0 to 4). When the top row is full, name it (N), and the whole pattern fills in. "How to play" has the rest.

- **Ancestors.** Selecting a cell lights the cells that it really depends on, and gives its formula in terms of the top row.
- **Stones and leaps.** From the fourth level on, some cells are stone, which can be penciled but not bought. Without them, the cheapest cell of each row would always do. You get past them by a *leap*: with three colors a cell is also the sum of the two that are 3 or 9 rows up its diagonals, and likewise 2, 4 or 8 rows with two colors, and 5 with five.
- **Answers.** One that contradicts an uncovered cell is turned down for free. One that fits them all but is wrong costs more than any cell, once for each such row.
- **Rows left.** A top row is *left* if it fits every uncovered cell and hasn't been fined, and the page counts those. When just one is left you're *certain*: Uncover warns before selling any cell, hints lead to that row with no purchase, and the win isn't a guess. While two or more are left, warnings and hints go by the cells alone. If a fined row still fits, the count of cells needed is given as "at most".
- **Stars.** Three are for being certain at the target price with no hints, and two for being certain at up to a quarter more. Any other win gets one, including a guess. A saved win is judged again when it's opened, and the level picker keeps its best stars.
- **Giving up** has to be confirmed. It ends the try for good, and fills in the pattern, with no stars and no win. A try can't be given up unless that's saved, since a reload would reopen a try whose answer had been seen. The page says so, and the try goes on.
- **The account** is shown once a try has ended, and never before. "Another…" and "On to…" are above it. It compares your cells with the *best set*, which is found by going through the cells for sale from the cheapest up, and keeping each that doesn't follow from those kept. At one price yours come first, in the order bought, and then the rest from left to right. A cell of yours is *well bought* if it's in that set, and otherwise *needless*. The rest of the set are *missed*. Target + needless + fines − missed = spent. Each kind has its own sign on the board. Choosing a cell's line selects it, and for a needless one lights the cells of the best set that it follows from. Where prices tie, the best set can differ from the cells that "Show the target's cells" lights.
- **Trying again** is offered once a try has ended, any number of times. The next try has the same prices, stones and target, and none of the last one's moves. Its top row is never all one color, and depends only on the puzzle and the try's number, so a row may come up again. From the second try the page shows that number and your best stars, and a copied challenge names the try. Only a win has a challenge to copy. A puzzle keeps its best stars, and counts as won once.
- **Buying last try's good cells.** From the second try, one button uncovers the cells that were well bought in the try just before and are still covered, in the order bought then, at their usual prices. It says how many cells and coins that is, charges exactly that, and shows only while it has a cell to uncover. These are ordinary purchases, and no hint. A try that was begun before there was such a button has none.
  - It never sells a cell that Uncover would warn about. So it leaves out one that follows from the uncovered cells and those that it takes first, and has none for a player who is certain. A cell that's left out isn't in its count or its price, and Uncover still sells it after the warning.
  - It tells nothing of a covered cell's color. After a fine, those colors can decide whether its first cells make the player certain, so it stops where they would under any row that's left. If they didn't, it then offers the rest, for a second press.
  - A press within half a second of the last one does nothing, so a double tap buys only what the button showed at first.
- **The crown** is for three stars on try 1 with no warning, even one that was declined. During try 1 the page says whether it's within reach, which it is until a warning, a hint, a fine or a needless cell. "Crown out of reach" shows at once, and names no cell or reason. The level picker counts crowns. A game that was saved before there were crowns is try 1, and can't earn one. Nor can a puzzle whose save couldn't be read, since that may have had a warning or an earlier try in it.
- **Puzzles.** There are nine levels, each with its own numbered puzzles. An address such as `?puzzle=clover-3` gives everyone the same one, at their own latest try. Games are kept in the browser. Within a try purchases are final, and Undo covers the pencil marks since the last purchase.
- **Tabs.** Two tabs share a game. A move in a tab that has fallen behind isn't saved over the other's. Its board catches up instead. That goes for giving up and trying again too.
- **Failed saves.** For as long as a move or a win isn't saved, the page says so. Play goes on, and once there's room the next move saves it all, with no reload. If another tab saves that game first, this one catches up, and drops its unsaved moves. Its wins still go in the record, beside the other tab's.
- **Notices.** A warning, a hint or the word on an answer is in sight as soon as a move brings it, with its buttons, in windows down to 320 by 568 or 568 by 320. So is the selected cell, where both fit, unless it has to give way to a cell that an answer contradicts. The cost of a wrong guess is in sight whenever the Guess button is. In a narrow or a short window the controls stay at its foot, and notices open above them.
- **The focus** stays on Next or Previous when one is used, if it's still there. After "Try again", or any other change of puzzle within the page, including Back, it's on the new board's selected cell. It goes to the selected cell too when the button for last try's good cells goes, unless the player has just won or given up, which puts it on the result. A dialog that closes gives it back to the button that opened it. Whenever else the control that has it goes or is disabled, it goes to the selected cell, and the selection stays where the move left it.
- **Contrast themes.** In a light or a dark one, the selected cell's ring has a contrast of at least 3 to 1 with the page, and the letters over the top row 4.5 to 1.
- **Damaged saves.** The page says when a saved game couldn't be read, until that's dismissed, a move is saved or the puzzle is left. Play goes on from the moves that can be read, or afresh if there are none, and without any of last try's good cells that can't have been bought. It also says when the record of stars couldn't be read. Opening a puzzle puts its best stars and its crown back in that record, whichever try it's on.

## Limits

- **Prices can tie,** and only the target's own cells are sure to work by sums of two. A player who breaks ties at random gets a cheapest set that needs longer sums in about 15% of Mosaic games, and under 5% at any other level. A hint explains those, but costs the third star.
- **Games are in the browser's plain storage.** A browser that's killed can lose its last minute of moves. If two tabs save within a few milliseconds, one move may be lost, since that storage has no lock. If it's full, unsaved moves and warnings go when the puzzle is left, and unsaved wins when the tab is closed or reloaded. Damage that turns a save into another possible game isn't noticed.
- **A puzzle's tries are known only from its save.** If that's deleted or can't be read, the puzzle is back on try 1, even one that was given up, though the record keeps its stars and crown. A tab that's still running the page from before there were tries takes any save for an unfinished or won try 1. One from before the button for last try's good cells calls a newer save damaged, and drops their list if it moves.
- **A row of one color** is counted as left, and is fined if it's named, though it's never dealt.
- **Fines can settle a cell,** and it's still sold with no warning while two or more rows are left.
- **A win that can't be saved** reopens its try after a reload, with the same row and its crown still to be earned, though the answer has been seen.
- **A friend's link takes your place in that level,** and nothing lists the unfinished game that you left, though it's still saved at its own address.
- **Any hint costs the third star and the crown,** with no question first, even one that only says "You have it".
- **A copied challenge** doesn't say that the win was a guess.
- **A toast, or the notice of a failed save, can cover the controls** in a small window, until it goes.
- **The answer can be looked up.** The puzzle is dealt in the browser, and a private window starts it again from try 1.

## The rules that it keeps

These are proved, for the code in site/src/rules, at every width and with each number of colors:

- **The sums are exact.** In every triangle, each cell is the sum of the two above it, wrapped. Every leap is a true sum too.
- **The count of rows left is exact,** and a player is certain exactly when one row is left. The count includes rows that are all one color, though those are never dealt.
- **The warning.** A cell that's for sale is held back exactly when its color follows from the uncovered cells, or the player is certain. So a warning is never false. But a cell whose color is known only through fines is sold without one while two or more rows are left.
  - Where the uncovered cells give the color, the warning points to some of them, whose multiples add up to it.
  - A warning is noted for the crown, and changes nothing else. Paying anyway buys only the cell that was warned about.
- **The target is real, and can't be beaten.** It's the total price of a set of different cells, all for sale, that only one top row fits. No such set costs less.
- **The account adds up.** There is one exactly when the try has ended, and target + needless + fines − missed = spent. Its best set is for sale, determines the top row and costs exactly the target. Cells are called well bought, needless or missed by that set, as "Playing" says.
- **Prices.** A sale charges that cell's price, once. A cell costs more than any cell in a lower row, and a fine more than any cell.
- **Marks.** Until the try is won or given up, a cell that wasn't bought shows its pencil mark, or nothing. A game starts with no marks, and only penciling writes one, in just the cell and the color that it's given.
- **Answers.** Naming a row wins exactly when it's the hidden one, and the try wasn't given up. It's fined exactly when it's wrong, fits every uncovered cell, and hasn't been fined before. So a row that contradicts a cell is free, and a player who is certain can't be fined.
- **Stars.** A win gets one, two or three as "Playing" says, with fines counted in the price. It's a lucky guess exactly when more than one row was left. Three stars take cells that determine the row by themselves. Recording a win loses no star or crown, and counts each puzzle once.
- **The crown** is earned exactly by three stars on try 1 with no warning noted, and every warning is noted.
- **Tries.** No try is both given up and won, and no move changes one that has ended. The next try is offered exactly when this one has ended. It has the next number, and starts with no purchases, fines, marks or hints. Giving up and trying again both keep the best stars and the crown.
- **Last try's good cells.** The next try's save lists the cells that were well bought, in the order bought. That the list reaches the button unchanged is only tested. Given the list:
  - The button offers only covered cells from it, and at least one. With no fines, it leaves one out only if it would follow after the press.
  - A press buys just the offered cells, once each, for exactly the price offered. None of them follows when it's sold. They lose their marks, and nothing else changes, so there's no warning and no hint.
  - The offer doesn't depend on the color of any covered cell.
- **Nothing is taken back.** Within a try, no move undoes a purchase, a fine, a hint, a warning, a win or giving up. A game that's saved and resumed has all of those as they were, with its marks, its try's number and the best of its earlier tries.
- **Flags.** A sum is flagged only if the colors on show don't add up, and then one of its marks is wrong. A cell that doesn't add up with the two just above it is always flagged.
- **Hints.** Asking for one before the try ends always counts as using hints.
  - A hint gives a color, or calls a mark wrong, only where that follows from the uncovered cells or the player is certain. Its reason for a color is true.
  - It advises buying only a cheapest cell that doesn't follow, and never to a player who is certain.
  - It says "You have it" only to a player who has the right row, and is certain.

The compiler also checks that no view can reach the hidden triangle until the try has ended, that a triangle's cells are read only by the functions that app.stet lists, and that the page sells cells only through rules/till, or by resuming a saved game. No view can try a move on a copy of the game, since package.stet lets only session.stet and the rules name a row, give up, buy, ask for a hint or resume a save.

The proofs stop at the rules. They don't say that the page passes them the cell and color that the player chose, or draws what they return, or that session.stet saves each move that it tries. Nor do they say that a call ends, or doesn't panic: a `require` or an index that isn't proved is checked at run time.

These are only tested:

- That a puzzle's target cells lead to the top row by sums of two cells, and need a leap if there are stones. The dealer checks that as it runs, and draws until it's so. The tests work each deal back with arithmetic of their own. It would panic after 200 draws. A run over every id, which isn't among the tests, found none that takes more than 89.
- That an id keeps its puzzle. Every detail of 315 deals is pinned, and so are the top rows of 14 later tries.
- That a later try is dealt with the first one's prices, stones and target, and that its row has more than one color, and tells nothing of the next's. The tests count pairs of rows over 3,920 tries of one Spark, and over as many Sparks.
- Which cheapest set is the best set where prices tie, and the cells that a needless one follows from, against the referee at every level.
- That the button keeps the order of last try's good cells, and stops no earlier than it must after a fine, against a referee that tries every row that's left, on boards three or four wide.
- That the crown is said to be within reach exactly when it can still be earned. In Spark puzzles, the tests try every set of further purchases.
- The level picker's totals of wins and crowns, and its best stars.
- That the cells still needed are enough, the ancestors, that a broken leap does get flagged, and that hints lead to a win.
- That every move and win is saved, or said not to be, and erases no other tab's, also as storage fills and empties. The tests also cover the JSON and the storage that it goes through, and what becomes of a damaged save. Opening a puzzle puts back its stars and its crown, if they were lost. A tab that's behind can't move in an ended try, or end or restart a newer one, and an old save can't earn a crown.
- That the page shows nothing of whether an unnamed row is the right one. The tests compare its text and its elements' attributes for two rows that fit, and for the same moves in two puzzles that differ only in their top rows.
- All that the page draws and does. That includes where the focus goes, that only the warning's own button pays anyway, that a double press charges no more than a single one, that giving up has to be confirmed, that Undo brings back only earlier marks, and that a notice and the selected cell are in sight in windows down to 320 by 568 and 568 by 320, with the cells that it points to where there's room.
- The contrast of the ring, the letters, the row numbers, the glow and the marks for ancestors and leaps, in Chromium's emulation of a light and a dark contrast theme.

Whole games are played at every level against a plain referee that has its own arithmetic, both on the rules and on the page, in two tabs. Small games are also judged against a list of every row that's left.

## The code

| In site/src | What it has |
|-|-|
| rules/wheel, cells, triangle | The colors, the places and the one rule |
| rules/knowledge, sources, mixes | What follows from what, by Gaussian elimination, and its proof |
| rules/counts, fines | The proof of how many rows are left |
| rules/sums, leaps, ancestors, echo | The patterns in a triangle |
| rules/prices, puzzle, bargains, levels, dealer | Prices, the target, the proof that it's the cheapest, and the numbered puzzles |
| rules/game, till, clashes, hints, score, saved, progress | Playing, and what's kept |
| rules/account, tries, offer, crown | The best set and the account, what one try hands to the next, which of its good cells a press would buy, and the crown |
| rules/plain.tests, referee.tests | The tests' own arithmetic and model of a game. Keep them apart from the code that they judge |
| session, journey, keeper, keys, focus, sight | The page's state, and what changes it |
| The rest | Views, most with a style sheet and page tests of the same name. |

It uses Stet's look, dialog, toasts, tooltips, shortcuts, icons and extra/undo. It leaves out extra/zoomable, since the widest board fits a phone, and extra/data_table, since the level picker is a grid of pictures with nothing to sort, and the account is three short lists in a fixed order, whose lines are buttons. The warning isn't a dialog, because that would cover the cells that it points to.
