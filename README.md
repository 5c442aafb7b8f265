# The Triangle's Top Row

This is a puzzle for people who like number patterns. It hides a triangle of colors, in which each cell is the sum of the two above it. You pay coins to uncover a few cells, work out the rest, and name the top row for as few coins as you can.

It's a web page, written in Stet. To play it, run this command and open http://127.0.0.1:8080.

    stet run --watch

Stet's pages are experimental, and this one has been tried only in Chromium.

## A small game

A new player starts on Spark 1. It has two colors, 0 and 1, and its sums wrap round, so 1 + 1 = 0. Its cells have the prices on the left, and the game below uncovers the colors on the right. The top cells are A to D, and "3.1" is row 3, cell 1.

    row 1    12  10  10  11        .   1   .   .
    row 2       9   8   9            .   0   .
    row 3         6   6                0   .
    row 4           3                    1

The page says that the target is 27 coins, and that 16 top rows are left. Click a cell to select it, and then press Uncover, or a pencil.

1. Uncover 4.1 for 3 coins. It's 1, and 8 rows are left.
2. Uncover 3.1 for 6 coins. It's 0, and 4 rows are left. The two cells of row 3 add up to 1, so pencil 1 into 3.2.
3. Uncover 2.2 for 8 coins. It's 0, and 2 rows are left. In the same way, pencil 0 into 2.1, and 1 into 2.3.
4. Uncover B for 10 coins. It's 1, and 1 row is left. Pencil 1 into A, 1 into C and 0 into D.
5. Press "Name the top row". You've spent 27 coins, so the page says "Perfect", gives you three stars and a crown, and fills in the pattern:

       1   1   1   0
         0   0   1
           0   1
             1

You can also move with the arrow keys, uncover with U, pencil with 0 to 4, ask for a hint with H and name the row with N.

## The rules

### The board

- **Puzzles.** There are nine levels, with two, three or five colors, and each has its own numbered puzzles. An address such as `?puzzle=clover-3` gives everyone the same one, at their own latest try. The level picker shows each level's best stars, and counts its wins and crowns.
- **Sums.** Each cell is the sum of the two above it, wrapped round. Selecting a cell lights the cells that it really depends on, and gives its formula in terms of the top row.
- **Stones and leaps.** From the fourth level on, some cells are stone, which can be penciled but not bought. You get past them by a *leap*. With three colors, a cell is also the sum of the two that are 3 or 9 rows up its diagonals. With two colors it's 2, 4 or 8 rows, and with five it's 5.
- **Prices.** A cell costs more than any cell in a lower row, and a sale charges its price once.
- **The target** is the price of a real set of different cells, all for sale, that only one top row fits. No such set costs less. Its cells lead to the top row by sums of two, and need a leap if there are stones.

### Playing

- **Marks.** Until the try ends, a cell that wasn't bought shows its pencil mark, or nothing. A game starts with no marks, and only penciling writes one, in just the cell and the color that it's given. Undo covers the marks since the last purchase.
- **Flags.** A sum is flagged only if the colors on show don't add up, and then one of its marks is wrong. A cell that doesn't add up with the two just above it is always flagged.
- **Answers.** Naming the hidden row wins. A row that contradicts an uncovered cell is turned down for free. A wrong one that fits them all is *fined* more than any cell costs, once for each such row. The page shows nothing of whether a row is right until it's named.
- **Rows left.** A top row is *left* if it fits every uncovered cell and hasn't been fined, and the page counts those. When just one is left you're *certain*, and can't be fined. The page also says how many more cells you need, with "at most" if a fined row still fits.
- **The warning.** Uncover holds a cell back exactly when its color follows from the uncovered cells, or you're certain. Where the cells give the color, it points to some whose multiples add up to it. A warning is noted, and changes nothing else. Only its own button pays anyway, and that buys just the cell that it warned about.
- **Hints.** A hint gives a color, or calls a mark wrong, only where that follows from the uncovered cells or you're certain, and its reason is true. It advises buying only a cheapest cell that doesn't follow, and never once you're certain. It says "You have it" only if you have the right row, and are certain. Following the hints leads to a win.
- **Nothing is taken back.** Within a try, no move undoes a purchase, a fine, a hint, a warning, a win or giving up. No move changes a try that has ended.
- **Giving up** has to be confirmed. It ends the try and fills in the pattern, with no stars and no win.

### After a try

- **Stars.** You get three for being certain at the target price with no hints, which takes cells that determine the row by themselves. You get two for being certain at up to a quarter more. Fines count in the price, and any hint before the end counts as using hints. Any other win gets one, including a *lucky guess*, which is a win with more than one row left. A win also has a challenge to copy for a friend.
- **The crown** is for three stars on try 1 with no warning, even one that was declined. During try 1 the page says whether it's within reach, which it is until a warning, a hint, a fine or a needless cell. "Crown out of reach" shows at once, and names no cell or reason.
- **The account** is shown once a try has ended, below "Another…" and "On to…". It compares your cells with the *best set*, which determines the top row for exactly the target.
  - That set is found by going through the cells for sale from the cheapest up, and keeping each that doesn't follow from those kept. At one price yours come first, in the order bought, and then the rest from left to right. So where prices tie, it can differ from what "Show the target's cells" lights.
  - A cell of yours is *well bought* if it's in that set, and otherwise *needless*. The rest of the set are *missed*. Target + needless + fines − missed = spent.
  - Each kind has its own sign on the board. Choosing a cell's line selects it, and for a needless one lights the cells of the best set that it follows from.
- **Trying again** is offered once a try has ended, any number of times. The next try has the same prices, stones and target, and none of the last one's moves. Its top row is never all one color, and depends only on the puzzle and the try's number, so a row may come up again. From the second try the page shows that number and your best stars, and a challenge names the try. A puzzle keeps its best stars and its crown, and counts as won once.
- **The offer.** From the second try, a button offers "last try's good cells". They're the ones that were well bought in the try just before and are still covered, in the order bought then. It shows only while it has a cell to offer.
  - It says how many cells and coins that is, at their usual prices. A press buys just those for exactly that, and rubs out their marks. It isn't a hint.
  - It never sells a cell that Uncover would warn about. So it leaves out one that follows from the uncovered cells and those that it takes first, and has none if you're certain. Uncover still sells such a cell, after the warning.
  - It tells nothing of a covered cell's color. After a fine, those colors can decide whether its first cells make you certain, so it stops where they would under any row that's left. If they didn't, it then offers the rest.
  - A press within half a second of the last one does nothing, so a double tap buys only what it showed at first.

### Saving

- **Games are kept in the browser.** One that's opened again has all its moves and marks, its try's number and the best of its earlier tries. Opening a puzzle also puts its best stars and its crown back in the record, if they were lost.
- **Tabs.** Two tabs share a game. A move in a tab that has fallen behind isn't saved over the other's, and its board catches up instead. That goes for giving up and trying again too.
- **Failed saves.** For as long as a move or a win isn't saved, the page says so. Play goes on, and once there's room the next move saves it all, with no reload. If another tab saves that game first, this one catches up, and drops its unsaved moves. Its wins still go in the record, beside the other tab's. But a try can't be given up unless that's saved, since a reload would reopen a try whose answer had been seen. The page says so, and the try goes on.
- **Damaged saves.** The page says when a saved game couldn't be read, until that's dismissed, a move is saved or the puzzle is left. Play goes on from the moves that can be read, or afresh if there are none, and without any of last try's good cells that can't have been bought. An unreadable save may have had a warning or an earlier try in it, so that puzzle can't earn a crown. The page also says when the record of stars couldn't be read.
- **Old saves.** A saved win is judged again when it's opened, and the record keeps the better stars. A game from before there were crowns is try 1, and can't earn one. A try that was begun before there were offers has none.

### The screen

- **Notices.** A warning, a hint or the word on an answer is in sight as soon as a move brings it, with its buttons, in windows down to 320 by 568 or 568 by 320. So is the selected cell where both fit, and the cells that the notice points to where there's room. A cell that an answer contradicts is shown before the selected one. The cost of a wrong guess is in sight whenever the Guess button is. In a narrow or a short window the controls stay at its foot, and notices open above them.
- **The focus** goes to the result when you win or give up. It stays on Next or Previous when one is used, if that's still there. A dialog that closes gives it back to the button that opened it. Otherwise it goes to the selected cell after "Try again" or any change of puzzle within the page, including Back, when the offer goes, and whenever the control that has it goes or is disabled. The selection stays where the move left it.
- **A double press** charges no more than a single one.
- **Contrast themes.** In a light or a dark one, the selected cell's ring has a contrast of at least 3 to 1 with the page, and the letters over the top row 4.5 to 1.

## Limits

- **Prices can tie,** and only the target's own cells are sure to work by sums of two. A player who breaks ties at random gets a cheapest set that needs longer sums in about 15% of Mosaic games, and under 5% at any other level. A hint explains those.
- **A row of one color** is counted as left, and is fined if it's named, though it's never dealt.
- **Fines can settle a cell,** and it's still sold with no warning while two or more rows are left.
- **Nothing asks before a hint** costs the third star and the crown, even one that only says "You have it".
- **A copied challenge** doesn't say that the win was a guess.
- **A friend's link takes your place in that level,** and nothing lists the unfinished game that you left, though it's still saved at its own address.
- **A toast, or the notice of a failed save, can cover the controls** in a small window, until it goes.
- **The browser's storage can lose moves.** A browser that's killed can lose its last minute. If two tabs save within a few milliseconds, one move may be lost, since that storage has no lock. If it's full, unsaved moves and warnings go when the puzzle is left, and unsaved wins when the tab is closed or reloaded. Damage that turns a save into another possible game isn't noticed.
- **A win that can't be saved** reopens its try after a reload, with the same row and its crown still to be earned, though the answer has been seen.
- **A puzzle's tries are known only from its save.** If that's deleted or can't be read, the puzzle is back on try 1, even one that was given up, though the record keeps its stars and crown.
- **A tab that's still running an old page** misreads newer saves. One from before there were tries takes any save for an unfinished or won try 1. One from before there were offers calls a newer save damaged, and drops its good cells if it moves.
- **The answer can be looked up.** The puzzle is dealt in the browser, and a private window starts it again from try 1.

## What's proved, and what's only tested

The proofs are about the code in site/src/rules, at every width and with each number of colors.

| Rule | Proved | Only tested |
|-|-|-|
| Puzzles | That recording a win loses no star or crown, and counts its puzzle once | That an id keeps its puzzle, for 315 deals and the rows of 14 later tries. The picker's totals |
| Sums and leaps | That each is a true sum | The ancestors and the formula |
| Prices | All of it | |
| The target | That it's real, and that no set costs less | That sums of two solve it, and that it needs a leap. The dealer also checks this as it runs |
| Marks | What a covered cell shows, and what writes a mark | Undo |
| Flags | All of it | That a broken leap does get flagged |
| Answers | Which rows win, are free or are fined, and that a fine costs more than any cell | That the page shows nothing of an unnamed row |
| Rows left | The count, when you're certain, and that you then can't be fined | That the cells still needed are enough |
| The warning | When it comes, the cells that it points to, that it's only noted, and what paying anyway buys | That only its own button pays |
| Hints | What a hint may say, and that it counts as using hints | That they lead to a win |
| Nothing is taken back | All of it | |
| Giving up | That it ends the try, which then can't be won | That it has to be confirmed |
| Stars | How many a win gets, and when it's a lucky guess | The challenge |
| The crown | When it's earned | When it's within reach, against every way of going on in Spark puzzles |
| The account | When there is one, that it adds up, that its best set is for sale and determines the row for the target, and each cell's kind | Which set is the best where prices tie, and what a needless cell follows from |
| Trying again | When it's offered, the next number, that no moves carry over, and that the best stars and the crown do | The later deals, and that one try's row tells nothing of the next's |
| The offer | That the next try's save lists the good cells in order. Given that list: that it offers only covered ones, and with no fines leaves out only those that would follow; what a press buys and charges; that none would bring a warning; and that it tells no color | That the list reaches the button unchanged and in order, that it stops no earlier than it must after a fine, and the half second |
| Saving | That a game resumes as it was saved | The JSON, the storage, tabs, failed saves, damage and old saves |
| The screen | | All of it, with contrast themes as Chromium emulates them |

The compiler also checks that no view can reach the hidden triangle until the try has ended, that a triangle's cells are read only by the functions that app.stet lists, and that the page sells cells only through rules/till, or by resuming a saved game. No view can try a move on a copy of the game. That's because package.stet lets only the session and the rules name a row, give up, buy or ask for a hint, and only they can reach the code that resumes a save.

The proofs don't say that the page passes the rules the cell and color that the player chose, draws what they return, or saves each move that it tries. That's only tested. Nor do they say that a call ends, or doesn't panic: a `require` or an index that isn't proved is checked at run time. The dealer would panic after 200 draws. A run over every id, which isn't among the tests, found none that takes more than 89.

The tests play whole games at every level against a plain referee that has its own arithmetic, both on the rules and on the page, in two tabs. Small games are also judged against a list of every row that's left.

## The code

    stet test            # runs the tests, some of which need Chromium
    stet test --scripts  # also runs test/contrast.py, which checks the colors
    stet prove           # proves the claims
    stet release         # writes the site to site/dist

| In site/src | What it has |
|-|-|
| rules/wheel, cells, triangle | The colors, the places and the one rule |
| rules/knowledge, sources, mixes | What follows from what, by Gaussian elimination, and its proof |
| rules/counts, fines | The proof of how many rows are left |
| rules/sums, leaps, ancestors, echo | The patterns in a triangle |
| rules/prices, puzzle, bargains, levels, dealer | Prices, the target, the proof that it's the cheapest, and the numbered puzzles |
| rules/game, till, clashes, hints, score, saved, progress | Playing, and what's kept |
| rules/account, tries, offer, crown | The account, what one try hands to the next, the offer and the crown |
| rules/plain.tests, referee.tests | The tests' own arithmetic and model of a game. Keep them apart from the code that they judge |
| session, keys, journey | The player's moves, their keys, and which puzzle is open |
| saving/ | A game's save and the record of stars, with the tests of reloading, tabs, full storage and damage |
| focus | All the focus and the scrolling |
| ../layout.css | The layouts for small windows, and where each starts |
| player.tests | The steps and questions that the page tests share |
| The rest | Views, most with a style sheet of the same name, and page tests, named for a view or a subject |

It uses Stet's look, dialog, toasts, tooltips, shortcuts, icons and extra/undo. It leaves out extra/zoomable, since the widest board fits a phone, and extra/data_table, since the level picker is a grid of pictures with nothing to sort, and the account is three short lists in a fixed order, whose lines are buttons. The warning isn't a dialog, because that would cover the cells that it points to.
