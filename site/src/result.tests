import test_tabs { css }
import ./player {
  buy, clover_target, clover_top, digits_in, open_clover, pencil, pencil_top, places_of, text_of,
  win_clover,
}

with test_tabs

test "naming the top row fills in the whole pattern" {
  tab = open_clover()
  win_clover(tab)
  expect digits_in(tab, ".face") == "1120101 202111 22022 1221 010 11 2"
  expect tab.is_focused(css("#headline")) and text_of(tab, "#headline") == "Perfect"
  expect tab.name_of(css(".result .stars")) == "3 of 3 stars"
    and tab.count(css(".result .earned")) == 3
  expect tab.count(css("#buy")) == 0
}

test "the winner can see which cells make up the target" {
  tab = open_clover()
  win_clover(tab)
  tab.click("Show the target’s cells")
  expect places_of(tab, ".spotlight") == ["0-3", "1-1", "1-4", "2-0", "2-2", "5-0", "6-0"]
  expect tab.count(css(".dimmed")) == 28 - 7
  expect text_of(tab, "#receipt")
    == "The glowing cells determine the top row, for 2 + 5 + 13 + 13 + 16 + 17 + 19 = 85."
}

test "buying the top row outright earns one star" {
  tab = open_clover()
  buy(tab, List.filled_by(7, column => (0, column)))
  tab.click("Name the top row")
  expect text_of(tab, "#verdict")
    == "You found the top row for 54 coins over the target. Two stars allow 106 coins in all."
  expect tab.count(css(".result .earned")) == 1 and tab.count(css(".purse.over")) == 1
}

test "a row with gaps isn't judged" {
  tab = open_clover()
  pencil_top(tab, [1, 1, 2, 0])
  pencil(tab, 0, 5, 0)
  tab.click("Name the top row")
  expect text_of(tab, ".notice") == "Fill in the top row first. Pencil a color into E and G."
}

test "a slip is pointed out for free" {
  tab = open_clover()
  buy(tab, clover_target)
  pencil_top(tab, [1, 1, 2, 0, 1, 0, 2])
  tab.click("Name the top row")
  expect text_of(tab, ".notice .swatch") == "0|2" and places_of(tab, ".spotlight") == ["6-0"]
  expect text_of(tab, "#spent") == "85"
}

test "a guess says what it risks, is fined once, and wins one star" {
  tab = open_clover()
  pencil_top(tab, [1, 1, 2, 0, 1, 0, 2])
  expect text_of(tab, "#risk") == "You can’t be sure yet. A wrong guess costs 22 coins."
  tab.click("Guess the top row")
  expect tab.has_text(css(".notice"), "The guess cost 22 coins.")
  tab.click("Guess the top row")
  expect tab.has_text(css(".notice"), "already tried") and text_of(tab, "#spent") == "22"
  expect text_of(tab, "#cost-of-fines") == "Wrong guesses have cost 22 coins of that."

  pencil_top(tab, clover_top)
  tab.click("Guess the top row")
  expect text_of(tab, "#headline") == "A lucky guess" and tab.count(css(".result .earned")) == 1
}

test "the keepsake draws the top row, and ends in two copies of it" {
  tab = open_clover()
  win_clover(tab)

  // The row's only 2 is its third cell. Rows are 52 apart, and cells 60.
  twos = (tab.attribute(css(".keepsake .color-2"), "d") else "").split('M').list()
  expect twos.filter(dot => dot.ends_with(" 84h0")) == ["1792 84h0"]
  expect twos.filter(dot => dot.ends_with(" 1488h0")) == ["982 1488h0", "2602 1488h0"]
  expect tab.has_text(css(".keepsake"), "After 27 rows")
}

test "a challenge has the price and a link, but not the answer" {
  tab = open_clover()
  buy(tab, clover_target + [(0, 0)])
  tab.click("Pay 20 coins anyway")
  pencil_top(tab, clover_top)
  tab.click("Name the top row")
  tab.click("Copy a challenge for a friend")
  copied = tab.copied() else ""
  (words, link) = copied.cut_text(" http")
  expect words == "I found the top row of Clover 1 for 105 coins. The target is 85."
  expect link is some(rest) and rest.ends_with("/?puzzle=clover-1")
}

test "a quarter over the target still earns two stars" {
  tab = open_clover()
  buy(tab, clover_target + [(0, 6)])
  tab.click("Pay 21 coins anyway")
  pencil_top(tab, clover_top)
  tab.click("Name the top row")
  expect text_of(tab, "#verdict") == "You found the top row for 21 coins over the target."
  expect text_of(tab, "#spent") == "106" and tab.count(css(".result .earned")) == 2
}
