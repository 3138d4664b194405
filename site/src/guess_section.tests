import test_tabs { css, open_blank_tab, open_tab }
import ./original_week { at }
import ./page_helpers { drawn_level, open_planner }
import ./pointer_helpers { stroke }

with test_tabs

test "the combined curve is held back until the reader has guessed" {
  tab = open_tab("/")
  tab.type("Your guess", "{at(:thursday, 3)}")
  expect tab.texts(css(".marker")) == ["Your guess: 03:00"]
  expect tab.count(css("#guess polyline.line-alertness")) == 0

  tab.click("Combine the curves")
  expect tab.count(css("#guess polyline.line-alertness")) == 1 and tab.is_disabled("Your guess")
  expect tab.texts(css("#answer"))
    == ["The lowest waking hour is 04:48–05:48. Your guess, 03:00, is 1 h 48 min before it."]
}

test "the answer outlasts a reload, and the reader can guess again" {
  tab = open_tab("/")
  tab.click("Combine the curves")
  tab.reload()
  tab.click("Guess again")
  expect tab.is_focused("Your guess")
  tab.type("Your guess", "{at(:thursday, 5)}")
  tab.click("Combine the curves")
  expect tab.has_text(css("#answer"), "Your guess, 05:00, is right in it.")
}

test "a saved guess that's off the chart is set aside" {
  tab = open_blank_tab()
  tab.store(:local, "guess", `{"minute":-5,"is_revealed":true}`)
  tab.visit("/")
  expect tab.texts(css(".marker")) == ["Your guess: 18:00"]
}

test "the marker follows a pointer anywhere on the plot" {
  tab = open_tab("/")
  plot = tab.bounding_box(css("#guess .plot"))
  hour = plot.width / 25.5
  left = plot.x - tab.bounding_box("Your guess").x
  stroke(tab, :mouse, "Your guess", from: (left + 12.0 * hour, 40.0), path: [(10.0 * hour, 0.0)])
  expect tab.texts(css(".marker")) == ["Your guess: 04:00"]

  stroke(tab, :finger, "Your guess", from: (left + 22.0 * hour, 150.0), path: [(-20.0 * hour, 0.0)])
  expect tab.texts(css(".marker")) == ["Your guess: 08:00"]
}

test "the three curves are the sample plan's" {
  tab = open_planner()
  heights = ["pressure", "rhythm", "alertness"].map(
    line => drawn_level(tab, "#guess", line, at(:thursday, 5, minutes: 45))
  )
  expect heights == [75, 5, 20]
}
