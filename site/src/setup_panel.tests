import test_tabs { css, open_tab }
import ./reading { enter }

with test_tabs

test "a finished row follows the background and the confidence level" {
  tab = open_tab("/")
  tab.click("Finish row")
  enter(tab, "Expected background", "0.5")
  expect tab.texts(css("#held")) == ["The row holds 91.96%"]
  expect tab.value("Slide the background") == "0.5"

  tab.type("Slide the background", "3")
  tab.click("68.27%")
  expect tab.texts(css("#held")) == ["The row holds 69.68%"]
  tab.click("95%")
  expect tab.texts(css("#held")) == ["The row holds 96.89%"]
  expect tab.is_visible("needs 95%")
}

test "a new grid keeps the open row, or the nearest one below it" {
  tab = open_tab("/")
  tab.type("In steps of", "0.50")
  expect tab.texts(css("#row-title, #stacked")) == ["Fill the row for μ = 5.00", "10 of 25 rows"]
  enter(tab, "Signals up to", "2")
  expect tab.texts(css("#row-title, #stacked")) == ["Fill the row for μ = 2.00", "5 of 5 rows"]
}

test "an entry that makes no sense is explained, and changes nothing" {
  (field, text, advice) = each(
    ("Expected background", "-1", "Enter a number from 0 to 20"),
    ("Expected background", "20.5", "Enter a number from 0 to 20"),
    ("Expected background", "lots", "Enter a number from 0 to 20"),
    ("Expected background", "NaN", "Enter a number from 0 to 20"),
    ("Expected background", "", "Enter a number from 0 to 20"),
    ("Events observed", "2.5", "Enter a whole number from 0 to 30"),
    ("Events observed", "31", "Enter a whole number from 0 to 30"),
    ("Signals up to", "0", "Enter a whole number from 1 to 50"),
  )
  tab = open_tab("/")
  before = tab.value(field)
  tab.type(field, text)
  tab.press("tab")
  expect tab.screen().contains(advice)
  expect tab.value(field) == before
  expect tab.texts(css("#held, #stacked")) == ["The row holds 62.46%", "20 of 49 rows"]
}
