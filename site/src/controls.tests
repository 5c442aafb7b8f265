import test_tabs { css }
import ./player { buy, cell, digits_in, open_clover, pencil, places_of, text_of }

with test_tabs

test "marks are free, and can be changed, erased and undone" {
  tab = open_clover()
  expect text_of(tab, ".pencil") == "0|1|2" and tab.is_disabled("Undo")
  pencil(tab, 0, 1, 2)
  pencil(tab, 3, 0, 0)
  tab.click("Pencil in 1")
  expect digits_in(tab, ".mark") == ".2..... ...... ..... 1... ... .. ."
  expect tab.name_of(cell(3, 0)) == "Row 4, cell 1: stone, penciled 1"
  tab.click("Erase")
  expect digits_in(tab, ".mark") == ".2..... ...... ..... .... ... .. ."
  tab.click("Undo")
  tab.click("Undo")
  expect digits_in(tab, ".mark") == ".2..... ...... ..... 0... ... .. ."
  expect text_of(tab, "#spent") == "0"
}

test "erasing every mark can be undone" {
  tab = open_clover()
  pencil(tab, 0, 0, 2)
  pencil(tab, 0, 1, 0)
  tab.click("Erase all")
  expect tab.count(css(".mark")) == 0
  tab.click("Undo")
  expect text_of(tab, ".mark") == "2|0"
}

test "buying a penciled cell replaces the mark for good" {
  tab = open_clover()
  pencil(tab, 6, 0, 0)
  buy(tab, [(6, 0)])
  expect text_of(tab, ".face") == "2" and tab.count(css(".mark")) == 0
  expect tab.is_disabled("Pencil in 0") and tab.is_disabled("Undo") and tab.is_disabled("Erase all")
}

test "a sum that doesn't add up is flagged until it's mended" {
  tab = open_clover()
  buy(tab, [(6, 0), (5, 0)])
  pencil(tab, 5, 1, 2)
  expect places_of(tab, ".clash") == ["6-0"]
  tab.click("Pencil in 1")
  expect places_of(tab, ".clash").is_empty()
}

test "a leap that doesn't add up has its three cells joined" {
  tab = open_clover()
  buy(tab, [(5, 0), (2, 0)])
  pencil(tab, 2, 3, 0)
  expect tab.name_of(css(".clash")) == "Row 6, cell 1 isn’t the sum of the two cells 3 rows up"
  expect tab.attribute(css(".clash polygon"), "points") == "112,188 292,188 202,344"
  expect tab.attribute(cell(2, 3), "transform") == "translate(292 188)"
}
