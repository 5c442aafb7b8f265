# The Triangle's Top Row

A puzzle for people who like number patterns. A triangle of colors is hidden, and each cell is the sum of the two above it, wrapping round after two, three or five colors. Uncover a few cells, pencil in what follows, and name the top row for as few coins as you can.

    stet run --watch    # serves it at http://127.0.0.1:8080
    stet test           # runs the tests, a few of which need Chromium
    stet prove          # proves the claims
    stet release        # writes the site to site/dist

It's written in Stet, whose pages are experimental. It has been tried only in Chromium.

## Playing

Select a cell, by a click or the arrow keys. Then uncover it for its price (U), or pencil in a color (0 to 4). When the top row is full, name it (N), and the whole pattern fills in. "How to play" has the rest.

- **Ancestors.** Selecting a cell lights the cells that it really depends on, and gives its formula in terms of the top row.
- **Stones and leaps.** From the fourth level on, some cells are stone, which can be penciled but not bought. Without them, the cheapest cell of each row would always do. You get past them by a *leap*: with three colors a cell is also the sum of the two that are 3 or 9 rows up its diagonals, and likewise 2, 4 or 8 rows with two colors, and 5 with five.
- **Answers.** One that contradicts an uncovered cell is turned down for free. One that fits them all but is wrong costs more than any cell, once for each such row.
- **Stars.** Three are for being certain at the target price with no hints, and two for being certain at up to a quarter more. Any other win gets one, including a guess.
- **Puzzles.** There are nine levels, each with its own numbered puzzles. An address such as `?puzzle=clover-3` gives everyone the same one. Games are kept in the browser. Purchases are final, so a puzzle can't be started over, and Undo covers the pencil marks since the last purchase.

## The rules that it keeps

These are proved, for the code in site/src/rules:

- **The sums are exact.** In every triangle, each cell is the sum of the two above it, wrapped. Every leap is a true sum too.
- **The warning is never missed, and never false.** A cell that's for sale is held back with a warning exactly when every triangle that fits the uncovered cells gives it the same color. A warning charges nothing, and a sale charges that cell's price, once.
- **The target is real.** It's the total price of a set of different cells, all for sale, that only one top row fits.
- A cell costs more than any cell in a lower row.
- Until the game is won, the color that it gives for a cell that wasn't bought is the player's own mark, or none.
- Naming a row wins exactly when it's the hidden one. A player whose cells determine the top row can't be fined, and a guess never earns more than one star.
- A sum is flagged only if one of its pencil marks is wrong.
- A hint gives a color, or calls a mark wrong, only where that follows from the cells that were bought. It never advises buying a cell that follows.

These are only tested:

- That the target is the *cheapest* such set. It's compared with every cheaper set, on triangles four wide.
- That a puzzle's target cells lead to the top row by sums of two cells, and need a leap if there are stones. The dealer draws until that's so, and after 200 tries it would deal one with no stones. Where prices tie, another set that's as cheap may take harder reasoning, which the hints can give.
- The count of top rows that fit, the ancestors, the cells that a warning or a hint gives as its reasons, that a broken sum does get flagged, and that hints lead to a win.
- Saving and resuming, and all that the page draws and does. That includes that only the warning's own button gets past the warning.

Two tabs share a game, but if both move within a few milliseconds, one move may be lost. The puzzle is dealt in the browser, so a determined player can look up the answer.

## The code

| In site/src | What it has |
|-|-|
| rules/wheel, cells, triangle | The colors, the places and the one rule |
| rules/knowledge, sources, mixes | What follows from what, by Gaussian elimination, and its proof |
| rules/sums, leaps, ancestors, echo | The patterns in a triangle |
| rules/prices, puzzle, levels, dealer | Prices, the target and the numbered puzzles |
| rules/game, clashes, hints, score, saved, progress | Playing, and what's kept |
| session, journey, keys | The page's state, and what changes it |
| The rest | Views, most with a style sheet and page tests of the same name |

It uses Stet's look, dialog, toasts, tooltips, shortcuts, icons and extra/undo. It leaves out extra/zoomable, since the widest board fits a phone, and extra/data_table, since the level picker is a grid of pictures with nothing to sort. The warning isn't a dialog, because that would cover the cells that it points to.
