import test_tabs { BrowserTab, css, open_tab, wait }
import ./reading { figure }

with test_tabs

test "the table shows the arithmetic, and which counts are in" {
  tab = open_tab("/")
  expect tab.texts(css("#ranking tr:has(.newest) td"))
    == ["5", "6", "12.21%", "3.00", "16.06%", "0.760", "62.46%"]
  expect tab.texts(css("#ranking .admitted")) == ["13.95%", "26.36%", "40.32%", "50.25%", "62.46%"]
  expect tab.count(css("#ranking td", text: "waiting")) == 8
  tab.click("Finish row")
  expect tab.count(css("#ranking td", text: "left out")) == 3
}

test "sorting the table doesn't change the order in which counts enter" {
  tab = open_tab("/")
  tab.click(css("#ranking th button", text: "Chance"))
  expect tab.texts(css("#ranking td:nth-child(2)"))[..3] == ["15", "14", "3"]
  tab.click("Next count")
  expect tab.texts(css("#ranking tr:has(.newest) strong")) == ["11", "69.68%"]
}

test "every column is in view on a laptop" {
  tab = open_tab("/")
  tab.resize(1280, 800)
  (panel, cell) = (tab.bounding_box(css("#ranking")), tab.bounding_box(css("#ranking .newest")))
  expect cell.x + cell.width <= panel.x + panel.width
}

test "the best signal and its chance follow the student's background" {
  tab = open_tab("/?background=0.5")
  tab.click("Finish row")
  expect tab.texts(css("#ranking tr:has(.newest) td"))
    == ["8", "2", "6.18%", "1.50", "27.06%", "0.228", "91.96%"]
}

test "on any background, dividing a line's two chances gives its R" {
  tab = open_tab("/?background={each(0..=20)}&confidence=cl99&top=4&step=whole")
  tab.click("Start over")
  for _ in 0..=4 {
    tab.press("shift+up")
    for line in tab.texts(css("#ranking td")).chunks(7) {
      expect (figure(line[2]) / figure(line[4])).is_near(figure(line[5]), 0.011)
    }
  }
}

fn is_in_view(tab: BrowserTab, cell: Str) -> Bool {
  (frame, box) = (tab.bounding_box(css("#ranking .lines")), tab.bounding_box(css(cell)))
  frame.x <= box.x and box.x + box.width <= frame.x + frame.width
}

fn hold(tab: BrowserTab, key: Str) {
  for _ in 0..8 {
    tab.press_in(css("#ranking .lines"), key)
    wait(200ms)
  }
}

test "the keyboard can scroll to the last column in a small window" {
  tab = open_tab("/")
  tab.resize(1024, 768)
  hold(tab, "right")
  expect is_in_view(tab, "#ranking .newest")
}

test "at any width, the arrows reach both ends of the table, and leave the row alone" {
  set_time_limit(120s)

  // This row has the smallest chances, and so the widest table.
  tab = open_tab("/?background=20&confidence=cl99&top=4")
  tab.resize(each(320, 480, 660, 970, 1100, 1280), 768)
  held = tab.texts(css("#row-title, #held"))
  for (key, cell) in [("right", ".newest"), ("left", "th:first-child svg")] {
    hold(tab, key)
    expect is_in_view(tab, "#ranking {cell}")
    expect tab.texts(css("#row-title, #held")) == held
  }
}

test "the arrows still step after a click on a column's heading" {
  tab = open_tab("/")
  tab.click(css("#ranking th button", text: "Chance"))
  tab.press("right")
  expect tab.texts(css("#held")) == ["The row holds 69.68%"]
}
