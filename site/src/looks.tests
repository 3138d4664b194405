// No color or icon declares anyone fit to work or drive. The curve's level may decide where a thing
// is drawn, so apart from that, each part of the roster has to look the same under every plan.
import random
import test_tabs { BrowserTab, css }
import ./handles { Place }
import ./ideas { Idea }
import ./original_week { at }
import ./page_helpers { open_planner, show_plan }
import ./plan { Plan }
import ./plan_helpers { always_in_bed, four_and_four, plan_with, random_plan, shortest, sleepless }
import ./roster { Roster }
import ./runs { runs_in }
import ./samples { sample }
import ./swing_time { Span, day }

with test_tabs

// These sections never show the reader's plan.
const without_plan = "header:has(h1), #pressure, #rhythm, #guess, #limits"

// The commonest come first, since they're tried in turn.
const tags = """
  div span td option path svg button p dd b th tr rect line polyline circle i dt dl h2 h3 header
  small label select figure section main body output table thead tbody colgroup col caption
  """

// Besides a class and a style, these can give an element a color or a shape.
const attributes = """
  id role type d cx cy r fill stroke color opacity filter hidden
  aria-current aria-pressed aria-selected aria-checked aria-invalid aria-busy
  """

// If an element's children come and go with the plan, these are the classes that they may have.
fn kinds_of_child(class: Str) -> List<Text> {
  match class {
    "blocks" => [
      "block",
      "block work",
      "block bus",
      "block sleep",
      "block sleep chosen",
      "block trip",
      "block trip chosen",
    ]
    "lane" => ["run doing-sleep", "run doing-work", "run doing-travel", "run doing-free"]
    "strip" => ["lane", "lowest", "pin line-rhythm"]
    "frame" => ["", "plain signpost", "plain signpost ahead", "scale top", "scale bottom"]
    else => []
  }
}

fn class_of(tab: BrowserTab, selector: Str) -> Text {
  class = tab.attribute(css(selector), "class") else ""
  class.words().list().filter(word => Place.from_name(word) is none).join(" ")
}

// All that decides an element's own color and shape, and nothing that says where it is.
fn look_of(tab: BrowserTab, selector: Str) -> Text {
  tag = tags.words().list().first_where(tag => tab.count(css("{selector}:is({tag})")) == 1)
  var look: Text = tag else panic("{selector} has a tag that isn't listed")
  for rule in (tab.attribute(css(selector), "style") else "").split(';') {
    if rule.cut(':').0.trim() is not "left" | "width" | "bottom" { look.add(" {rule.trim()}") }
  }

  names = attributes.words().list()
  if tab.count(css("{selector}:is({names.map(name => "[{name}]").join(", ")})")) == 0 {
    return look
  }

  for name in names {
    value = tab.attribute(css(selector), name) else continue
    look.add(" {name}={if value.starts_with("sleep-") { "sleep" } else { value }}")
  }

  look
}

// `seen` has the first look that each part had. A part is named by its place in its parent, or by
// its class if that place varies, so all the sleeps are one part.
fn expect_same_looks(tab: BrowserTab, edit seen: Map<Text, Text>, selector: Str, part: Str) {
  class = class_of(tab, selector)
  kinds = kinds_of_child(class)
  children = tab.count(css("{selector} > *"))
  look =
    "{look_of(tab, selector)} class={class} children={if kinds.is_empty() { children } else { 0 }}"
  expect (part, look) == (part, copy seen.get_or_insert(part, look))

  for place in 1..=children {
    child = "{selector} > :nth-child({place})"
    if tab.count(css("{child}:is({without_plan})")) == 1 { continue }

    kind = if kinds.is_empty() { "{place}" } else { class_of(tab, child) }
    expect kinds.is_empty() or kinds.has(kind)
    expect_same_looks(tab, edit seen, child, "{part} > {kind}")
  }
}

// A strip's color says only what each minute is spent on.
fn expect_true_colors(tab: BrowserTab, strip: Str, plan: Plan, span: Span) {
  for i, run in runs_in(plan.activities(), span) {
    expect class_of(tab, "{strip} .run:nth-child({i + 1})") == "run doing-{run.activity.name}"
  }
}

test "sleeping before a later flight leaves the trip's colors and icons as in the sample" {
  tab = open_planner()
  var seen = Map<Text, Text>()
  expect_same_looks(tab, edit seen, ".trip", "the trip")
  tab.click("Sleep, then fly")
  expect_same_looks(tab, edit seen, ".trip", "the trip")
  expect seen.values().count(look => look.starts_with("svg")) == 2
}

// These take the curve from its lowest to its highest over each shift, sleep, night and drive.
fn extreme_plans() -> List<Plan> {
  last_flight = at(:sunday, 14, minutes: 30)
  one_nap = plan_with([Span(at(:sunday, 4), 15)], flight: at(:sunday, 0))
  [sample, one_nap, always_in_bed(at(:saturday, 15)), always_in_bed(last_flight)]
}

fn middling_plans() -> List<Plan> {
  var plans: List<Plan> = [sample, sleepless(sample.flight)]
  for idea in Idea.all { plans.push(idea.applied_to(sample)) }

  var rng = random.new(2)
  for _ in 0..3 { plans.push(random_plan(edit rng)) }

  plans
}

test "whatever the plan and whatever is chosen, the curve's level decides no color or icon" {
  set_time_limit(960s)
  tab = open_planner()
  (chosen, is_extreme) = each(("", true), ("", false), (".trip .body", true), ("#sleep-0", true))
  var seen = Map<Text, Text>()
  plans = if is_extreme { extreme_plans() } else { middling_plans() }
  for plan in plans {
    show_plan(tab, plan)
    if chosen != "" { tab.click(css(chosen)) }
    expect tab.count(css(".chosen")) == Int(chosen != "")
    expect_same_looks(tab, edit seen, "body", "body")
    expect_true_colors(tab, "#overview", plan, plan.roster.timeline())
    for row in 0..plan.roster.rows() {
      expect_true_colors(tab, ":nth-child({row + 1} of .strip)", plan, Span(row * day, day))
    }
  }
}

// The second roster has numbered days, and the longest drive.
test "on other rosters too, the curve's level decides no color or icon" {
  set_time_limit(960s)
  tab = open_planner()
  roster = each(shortest, Roster { ..four_and_four, days: 2, drive_length: 300 })
  var seen = Map<Text, Text>()
  flight = roster.latest_flight()
  for plan in [sleepless(flight, roster: roster), always_in_bed(flight, roster: roster)] {
    show_plan(tab, plan)
    expect_same_looks(tab, edit seen, "body", "body")
    expect_true_colors(tab, "#overview", plan, roster.timeline())
  }
}
