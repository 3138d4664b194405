// A length stays on one line at any width, because its spaces are no-break ones.
import test_tabs { css }
import ./helpers { open_planner }

test "the essay can't break the time awake across two lines" with test_tabs {
  expect open_planner().has_text(css("#guess"), "awake for 23\u{a0}h\u{a0}48\u{a0}min,")
}
