import test_tabs { BrowserTab, css, open_tab, wait }
import ./browsing { enter, open_sliced }

with test_tabs

test "the experiment outlasts a reload" {
  tab = open_tab("/")
  enter(tab, "Expected background", "0.5")
  enter(tab, "Events observed", "2")
  enter(tab, "Signals up to", "8")
  tab.type("In steps of", "0.10")
  tab.click("95%")
  wait(1s)
  tab.reload()
  fields = ["Expected background", "Events observed", "Signals up to", "In steps of"]
  expect fields.map(field => tab.value(field)) == ["0.5", "2", "8", "tenth"]
  expect tab.is_visible("needs 95%")
}

test "the address has the exposure just while there is one" {
  (tab, usual) = (open_tab("/"), "/?background=3&observed=4&confidence=cl90&top=12&step=quarter")
  for (typed, kept) in [("2,5", "2.5"), ("1000", "1000"), ("0.010", "0.01")] {
    enter(tab, "Exposure", typed)
    wait(1s)
    expect tab.address() == "{usual}&exposure={kept}"
    tab.reload()
    expect tab.value("Exposure") == kept
  }

  enter(tab, "Exposure", "")
  wait(1s)
  expect tab.address() == usual
  tab.reload()
  expect tab.value("Exposure") == "" and not tab.screen().contains("can’t be used")
}

test "an address with an unusable exposure has none, says so, and is put right" {
  tab = open_tab("/?observed=6&exposure={each("0", "1.2345", "")}")
  wait(1s)
  expect tab.value("Exposure") == ""
  expect tab.screen().contains("The address’s “exposure” can’t be used")
  expect tab.address() == "/?background=3&observed=6&confidence=cl90&top=12&step=quarter"
}

test "an address can have decimal commas" {
  tab = open_sliced("background=2,5&exposure=0,5")
  expect not tab.screen().contains("can’t be used")
  expect tab.value("Expected background") == "2.5" and tab.value("Exposure") == "0.5"
  expect tab.texts(css("#limits, #rates"))
    == ["0.00 to 6.00 on this grid", "0 to 12.0 events per tonne-year on this grid"]
}

test "the parts of an address that make no sense are ignored" {
  tab = open_tab("/?background=-4&observed=6&confidence=sure&top=9999&step=0")
  tab.click("Finish and slice")
  expect tab.texts(css("#limits, #stacked")) == ["49 of 49 rows", "0.25 to 8.25 on this grid"]
}

test "even the smallest belt opens partly built" {
  tab = open_tab("/?background=0&confidence=cl68&top=1&step=whole")
  expect tab.is_visible("Finish and slice")
}

test "a shared address keeps every digit of the background" {
  background = each("0.0034", "1e-9", "19.999999999")
  tab = open_tab("/")
  enter(tab, "Expected background", background)
  wait(1s)
  expect open_tab(tab.address()).value("Expected background").to_float() == background.to_float()
}

test "an address that asks for too much background says so, and is put right" {
  tab = open_tab("/?background=25&observed=28")
  wait(1s)
  expect tab.screen().contains("The address’s “background” can’t be used")
  expect tab.address() == "/?background=3&observed=28&confidence=cl90&top=12&step=quarter"
}

test "going back from a fragment leaves the experiment in the address" {
  tab = open_tab("/?background=1")
  tab.visit("/?background=1#ranking")
  enter(tab, "Expected background", "7")
  wait(1s)
  tab.back()
  wait(1s)
  expect tab.value("Expected background") == "7"
  expect open_tab(tab.address()).value("Expected background") == "7"
}

type Given = missing | usable | unusable

fn expect_address_agrees(tab: BrowserTab, shown: [Text]) {
  wait(1s)
  for part in tab.address().cut('#').0.replace("/?", "").split('&') {
    expect part == "/" or shown.has(part)
  }
}

test "each part of an address is used, or else refused aloud and put right" {
  var choices = [Given.all[each(0..3)]; 5]
  choices[each(0..5)] = Given.all[each(0..3)]

  var asked = List<Text>(), shown = List<Text>(), refused = List<Text>()
  for at, (name, usual, usable, unusable) in [
    ("background", "3", "0.5", "20.1"),
    ("observed", "4", "7", "2.5"),
    ("confidence", "cl90", "cl95", "95"),
    ("top", "12", "3", ""),
    ("step", "quarter", "whole", "0.1"),
  ] {
    value = if choices[at] == :usable { usable } else { unusable }
    if choices[at] != :missing { asked.push("{name}={value}") }
    if choices[at] == :unusable { refused.push(name) }
    shown.push("{name}={if choices[at] == :usable { usable } else { usual }}")
  }

  tab = open_tab(if asked.is_empty() { "/" } else { "/?{asked.join("&")}" })
  expect_address_agrees(tab, shown)
  for name in ["background", "observed", "confidence", "top", "step"] {
    expect tab.screen().contains("“{name}” can’t be used") == refused.has(name)
  }

  tab.visit("{tab.address()}#ranking")
  enter(tab, "Events observed", "9")
  shown[1] = "observed=9"
  expect_address_agrees(tab, shown)
  tab.back()
  wait(1s)
  expect tab.address() == "/?{shown.join("&")}"
}
