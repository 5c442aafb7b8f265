# Reviews

## 2027-01-09, of commit 71b77d7

I found three small bugs, all in what the page shows or where the focus goes. I found none in the sums, prices, warnings, stars, account or saves.

### What I tried

All of it was on the built page, in Chromium.

- 5,000 random steps, over some 440 tries at all nine levels, against a referee of my own. It checked the sums, the target, each warning, Spent, the rows left, fines, stars, the crown, the account and the button for last try's good cells. Nothing differed. Nor did any cell's formula in Beacon 1, Thicket 1 or Rose 1.
- Double clicks and double taps on the buttons that go away when pressed, a held Enter, and keys while a dialog is open.
- Two tabs, storage that fills and then has room, storage cleared during a try, saves edited by hand, odd addresses, and Back with each dialog open.
- Windows from 320 to 1920 pixels wide, and phones held sideways.

### Bugs, worst first

Each starts with nothing saved. "2.1" is row 2, cell 1.

1. **On a large phone held sideways, the warning can be wholly off the screen.**
   - Input: in a window of 915 by 412, open Spark 1 and don't scroll. Uncover A and B. Select 2.1, and press Uncover.
   - Right: the warning is in sight. SPEC.md says that the page warns, and "Pay 9 coins anyway" is the only way to buy the cell.
   - Seen: the warning starts 435 pixels down, and the page doesn't scroll. A and B glow and the crown goes out of reach, but nothing in sight says why Uncover didn't sell. The same happens at 896 by 414 and 932 by 430. At 915 by 412 a hint's words are off the screen too, and so is "A wrong guess costs 13 coins" while the Guess button is in sight. At 844 by 390 the warning is in sight.
2. **Back, while "Give up this try?" is open, loses the focus.**
   - Input: open Spark 1, press Next, press Give up, and then use the browser's Back.
   - Right: the focus is on Spark 1's selected cell, as README.md says of "any other change of puzzle within the page, including Back". It is so with the help or the level picker open.
   - Seen: nothing has the focus, and Tab goes to a notice at the end of the page. Neither try is given up.
3. **"Dismiss" can hardly be read on the notice that a save failed.**
   - Input: fill the site's storage, open Spark 1 at 390 by 760, and uncover 4.1. The notice in bug 2 has the same button.
   - Right: the button can be read, since the notice covers Uncover and "Name row" until it's dismissed.
   - Seen: its text is #131416 on #222649, a contrast of about 1.3 to 1.

### For the owner to decide

These look deliberate. I saw each one, and each could hurt a player.

- **A row of one color is counted as left, and fined, though it's never dealt.** In Spark 1, uncover A, B and C. The page says that 2 rows are left, but one is 1 1 1 1. Naming that costs 13 coins, and naming the only row that can be dealt is "A lucky guess". "How to play" doesn't say that such rows never come up.
- **Fines can settle a cell, and it's still sold with no warning.** In Spark 1, uncover A and B, and guess 1 1 0 0 and 1 1 0 1. Both rows that are left have 1 in C. Uncover sells C for 10 coins, and 2 rows are still left.
- **A win that can't be saved reopens a try whose answer has been seen,** which giving up is kept from doing. With storage full, uncover 4.1 in Spark 1 and guess 1 1 1 0. Make room, and reload. It's try 1 again, with the same row, and I earned its crown. An unsaved warning is forgotten in the same way.
- **A tab whose save once failed can lose a whole game, even once there's room.** Uncover 4.1 with storage full, make room, and uncover A in a second tab. The first tab plays on to "Perfect", and saves none of its moves. Its notice says that changes couldn't be saved, but not that it needs a reload. After one, the try is unfinished with 12 spent and "Crown out of reach", though the record has three stars and the crown.
- **The button can leave out a good cell that's still covered.** This is README.md's open question. In Spark 1, uncover 3.1 and 4.1, give up, try again and uncover 3.2. The button offers just 3.1 for 6 coins, though 4.1 would tell the player as much for 3.

## 2027-01-09, a second review, of commit 2269b3e

I looked where the first review didn't, and found three more small bugs, again in what the page shows or where the focus goes. I found no wrong answer. The code hasn't changed since the first review, and I didn't try its bugs again.

### What I tried

All of it was on the built page, in Chromium.

- 237 games at all nine levels, each begun with random moves and finished by hints, against a referee of my own. In some 10,700 steps it checked each hint's cell, color and arithmetic, the red flags, the lit ancestors, the selected cell's sums, the cells still needed, Undo, the last row of the winner's picture and the picker's count of wins. Nothing differed. These games had no fines.
- Games saved by builds of three earlier commits, which all opened as they should. A tab still running the page from before there were tries didn't save over a newer game.
- Storage that's blocked, the record of stars after a failed save, and Back from another page after a second tab had played on.
- 1,000 fines in one try with 10,000 wins on record. A move took a quarter of a second, with the processor slowed four times.
- The copied challenge, and double clicks or taps whose second half lands on a different button, which did no harm.
- Where the focus goes after the buttons that play a move, high-contrast themes, large text, windows as small as 320 by 200, and touch screens.

### Bugs, worst first

Each starts with nothing saved. "2.1" is row 2, cell 1.

1. **In a light high-contrast theme, the board doesn't show which cell is selected.**
   - Input: emulate `forced-colors: active` with `prefers-color-scheme: light`, as a light contrast theme in Windows gives. Open Spark 1, and press Up three times.
   - Right: B stands out, as it does in a dark contrast theme. Uncover buys the selected cell for good, and its ring is also the board's only sign of the keyboard's focus.
   - Seen: the ring is white on white, so B looks just like C, which also costs 10. The panel beside the board says "Top cell B", but the letters above the board are #eeeaf7 on white, and can hardly be read.
2. **The buttons in a warning or a hint lose the keyboard's focus.**
   - Input: in Spark 1, uncover A and B, select 2.1 and press U. Tab to "Keep my coins", and press Enter.
   - Right: the focus is somewhere useful, such as on the selected cell. The owner has called it a fault when "nothing has the focus" after Next, and asked for it to be on that cell when the button for last try's good cells goes.
   - Seen: nothing has the focus, and Tab starts again from the header. It's the same after "Pay 9 coins anyway" and "Pencil it in for me". Uncover, Undo and "Erase all" also drop the focus when their press disables them, though Tab then goes on from there. An arrow key brings it back to the board, but moves the selection.
3. **On a touch screen 320 pixels wide, the page can be wider than the screen.**
   - Input: emulate a phone of 320 by 568 with touch, and open Beacon 2.
   - Right: the page fits, as Beacon 1 does. The last two tickets ask for 320 pixels.
   - Seen: it's 330 wide. "How to play" runs off the right edge, and the feet of Uncover, Hint and "Name row" are cut off. All can still be pressed. Thicket 2, Mosaic 2 and Clover 2 are 2 to 7 pixels too wide. With a mouse, they all fit.

### For the owner to decide

These look deliberate. I saw each one, and each could hurt a player.

- **A friend's link takes your place in that level.** Uncover a cell in Rose 3, and open `?puzzle=rose-500`. From then on the picker's Rose leads to Rose 500. Rose 3 is still saved, but nothing lists unfinished games, so you have to remember its number, and type its address or press Previous 497 times.
- **After one failed save, a tab can stop recording wins in every puzzle.** The first review saw this for one game, but it reaches the record of stars too. Open Sprig 1, fill the storage, and pick Spark. Make room, dismiss the notice, and just open Clover 1 in a second tab. In the first, win Spark 1 with 4.1, 3.2, 2.2 and C. No notice comes, and the picker shows three stars and a crown. Press "Another Spark" and reload: it shows no stars and no win. They come back only when Spark 1 is opened again, and nothing says to do that.
- **A hint that gives no move away still costs the third star and the crown.** In Spark 1, uncover 4.1, 3.2, 2.2 and C, pencil in 1 1 1 0, and press H, which is near U and N. It says "You have it", and the win gets two stars. Nothing asks first, and the crown can't be earned on a later try.
- **A copied challenge doesn't say that the win was a guess.** Name 1 1 1 0 in Spark 1 with nothing uncovered. The friend is told "I found the top row of Spark 1 for 0 coins. The target is 27."
