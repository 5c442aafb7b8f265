import test_tabs { open_tab }
import ./player { open_spark, text_of }

with test_tabs

test "the briefing gives the level's own sum and leaps" {
  expect text_of(open_tab("/?puzzle=prism-1"), "#rule")
    == "Each cell is the sum of the two above it, wrapping after five colors: 4 + 1 = 0"
  expect text_of(open_tab("/?puzzle=ember-1"), "#aim").contains("go 2 or 4 rows up")
  expect text_of(open_tab("/?puzzle=beacon-1"), "#aim").contains("go 2, 4 or 8 rows up")
  expect text_of(open_tab("/?puzzle=mosaic-1"), "#aim").contains("go 5 rows up")
  expect text_of(open_tab("/?puzzle=thicket-1"), "#aim").contains("go 3 or 9 rows up")
  expect text_of(open_spark(), "#aim").starts_with("The coins are prices.")
  expect text_of(open_tab("/?puzzle=sprig-1"), "#aim").starts_with("The coins are prices.")
}
