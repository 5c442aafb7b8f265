import test_tabs { css }
import ./player { open_clover, text_of }

with test_tabs

test "the help gives each rule of scoring its own number of stars" {
  tab = open_clover()
  tab.click("How to play")
  for (line, stars, rule) in [
    (1, 3, "Be certain for the target price, with no hints."),
    (2, 2, "Be certain for at most a quarter more."),
    (3, 1, "Name the row at any price, or by a guess."),
  ] {
    item = ".help > ul > li:nth-child({line})"
    expect text_of(tab, item) == rule and tab.count(css("{item} .earned")) == stars
  }
}

test "the help explains tries, the crown and the account, with the board's own signs" {
  tab = open_clover()
  tab.click("How to play")
  expect text_of(tab, "#afterward h3") == "The crown|Giving up, and trying again|The account"
  for (shape, kind) in [("circle", "Well bought:"), ("rect", "Needless:"), ("polygon", "Missed:")] {
    expect text_of(tab, "#afterward li:has({shape})").starts_with(kind)
  }
}

test "the help mentions the button for last try's good cells" {
  tab = open_clover()
  tab.click("How to play")
  expect text_of(tab, "#about-offer").starts_with("From the second try, Buy last try’s good cells")
}
