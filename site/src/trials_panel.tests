import test_tabs { css, open_tab }
import ./browsing { open_lesson, open_sliced }
import ./reading { measure }

with test_tabs

test "the tally and the lines agree with the counts that were drawn" {
  tab = open_tab("/")
  expect tab.count(css(".experiment")) == 0
  tab.click(css("#promise button", text: "Finish the belt"))
  expect tab.has_text(css("#tally"), "In the long run 92.34% do")
  expect measure(tab, "#trials .truth", "y1", 12.0).is_near(12.0 - 5.0, 0.001)

  var runs = List<List<Int>>()
  for _ in 0..2 {
    drawn = List.filled_by(30, count => tab.count(css(".experiment[data-count='{count}']")))
    caught = drawn[4..14].sum()
    expect drawn.sum() == 100 and not runs.has(drawn)
    expect tab.texts(css("#tally strong")) == ["{caught} of these 100 intervals catch the truth."]
    expect tab.count(css(".experiment.missed")) == 100 - caught
    runs.push(drawn)
    tab.click("Run again")
  }

  last_six = "[data-count='6']:not(:has(~ [data-count='6'])) line"
  expect measure(tab, last_six, "y1", 12.0).is_near(12.0 - 0.25, 0.001)
  expect measure(tab, last_six, "y2", 12.0).is_near(12.0 - 8.25, 0.001)
}

test "each simulated interval that's incomplete is marked" {
  // In the first, zero's interval ends in a gap, and the highest counts miss the belt altogether.
  (query, first_marked) = each(("background=2.5&top=1&step=twentieth", 0), ("top=6", 5))
  tab = open_sliced(query)
  while tab.count(css("[data-count='{first_marked}']")) == 0 { tab.click("Run again") }
  for count in 0..30 {
    drawn = ".experiment[data-count='{count}']"
    marked = tab.count(css("{drawn} text"))
    expect marked == if count >= first_marked { tab.count(css(drawn)) } else { 0 }
  }
}

test "in a gap, the long-run figure isn't all put down to the row's own counts" {
  tab = open_lesson("A gap in the slice")
  expect tab.texts(css("#held")) == ["The row holds 90.45%"]
  expect tab.has_text(css("#tally"), "93.47% do. That’s at least what the true row holds, since")
}
