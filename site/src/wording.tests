// The page never declares anyone fit to work or drive.
import test_tabs { BrowserTab, css, open_tab }
import ./ideas { Idea }
import ./original_week { at }
import ./page_helpers { open_planner, show_plan }
import ./plan_helpers { always_in_bed, four_and_four, longest, shortest, sleepless }
import ./samples { sample }
import ./swing_time { Weekday }
import ./words

// No list can name every way to give a verdict, so this one has all that the page may say instead.
// Only add a line once you've read it, and nobody could take it as leave to work or drive.
const approved: Str = embed "wording.txt"

// These are the only ways in which the page may say "to work" or "to drive".
const cautions: List<Text> = ["whether to work or drive", "no reason to work or drive"]

const verdict_words = """
  fit unfit fitness safe safely safer unsafe ready rested refreshed recovered fresh alert sharp
  ok okay fine good enough adequate sufficient acceptable cleared approved passed risk danger
  """

const verdict_phrases: List<Text> = [
  "to work", "to drive", "can work", "can drive", "may work", "may drive", "for work", "for duty",
  "to go", "go ahead", "all clear", "all set", "green light", "wide awake", "not tired",
  "no worries", "o k",
]

// Just the words, in lower case, with one space on each side of each.
fn spaced_words(text: Str) -> Text {
  letters = text.lower_ascii().bytes.map(byte => if byte is 'a'..='z' { byte } else { ' ' })
  " {letters.utf8_lossy().words().list().join(" ")} "
}

pub fn verdicts_in(text: Str) -> List<Text> {
  var words = spaced_words(text)
  for caution in cautions { words = words.replace(caution, "") }

  var verdicts = verdict_phrases
  for word in verdict_words.words() { verdicts.push(word) }

  verdicts.filter(verdict => words.contains(" {verdict} "))
}

test verdicts_in {
  "You’re good to go."     => ["to go", "good"]
  "Alert enough to drive"  => ["to drive", "alert", "enough"]
  "Low-risk"               => ["risk"]
  "FIT"                    => ["fit"]
  "That’s O.K."            => ["o k"]
  "You can\n  drive home." => ["can drive"]
  "It can’t tell anyone whether to work or drive." => []
}

// A number, a time, a weekday or a unit, or several of those run together.
fn is_figure(word: Str) -> Bool {
  var rest: Text = word
  for weekday in Weekday.all {
    rest = rest.replace(weekday.full, "").replace(weekday.short, "")
  }

  for mark in "0123456789:–,.".chars { rest = rest.replace("{mark}", "") }

  rest is "" | "’s" | "h" | "min"
}

// The sentences and labels on a screen, with a # for each run of figures.
fn phrases_in(screen: Str) -> List<Text> {
  var text = screen.replace("\u{a0}", " ")

  // A day's number goes with its weekday, which is a figure too.
  for number in reverse 0..=16 { text = text.replace(", day {number}", "") }

  for mark in `[]<>()"`.chars { text = text.replace("{mark}", "\n") }

  var phrases = List<Text>()
  for line in text.replace(". ", ".\n").replace(", disabled", "").lines() {
    var words = List<Text>()
    for word in line.words() {
      if not is_figure(word) { words.push(word) } else if words.last() != "#" { words.push("#") }
    }

    if not words.is_empty() { phrases.push(words.join(" ")) }
  }

  phrases
}

test phrases_in {
  "Awake 23 h 48 min by the end"                   => ["Awake # by the end"]
  "Home at Sat 11:30. No dramas. [Undo, disabled]" => ["Home at #", "No dramas.", "Undo"]
  "Home on Tue, day 16, 11:30, a good day"         => ["Home on # a good day"]
  "Curve at 71 ✓"                                  => ["Curve at # ✓"]
}

fn expect_no_verdict(tab: BrowserTab) {
  screen = tab.screen()
  expect verdicts_in(screen) == []
  approved_phrases = approved.lines()
  expect phrases_in(screen).filter(phrase => not approved_phrases.has(phrase)) == []
  expect screen.contains(
    "A simplified illustration. It can’t tell anyone whether to work or drive."
  )
  expect tab.has_text(css("#limits"), "Nothing on this page can tell you whether to work or drive.")
}

fn expect_no_all_clear(tab: BrowserTab) {
  expect_no_verdict(tab)
  expect tab.has_text(css("#planner"), "a higher curve is no reason to work or drive")
  expect tab.count(css("#swing .lowest-band")) == 1

  // A color or an icon beside a figure could be a verdict too, so the figures are plain text.
  expect tab.count(css("#planner dl dd")) == 10
  expect tab.count(css("#planner dl :is([style], [class]:not([class=when]), svg, img)")) == 0
}

test "the page calls nobody fit before the guess is revealed" with test_tabs {
  tab = open_tab("/")
  tab.click("How the curves are worked out")
  expect_no_verdict(tab)
  for (hours, days) in [(12, 1), (28, 7)] {
    tab.type("Hours awake before bed", "{hours}")
    tab.type("Days of sleeping by day", "{days}")
    expect_no_verdict(tab)
  }
}

test "the page calls nobody fit, whether the guess is early, right or late" with test_tabs {
  tab = open_tab("/")
  for hours in [3, 5, 7] {
    tab.type("Your guess", "{at(:thursday, hours)}")
    expect_no_verdict(tab)
    tab.click("Combine the curves")
    expect_no_all_clear(tab)
    tab.click("Guess again")
  }
}

test "the page calls nobody fit as the ideas add up" with test_tabs {
  tab = open_planner()
  tab.click("How the curves are worked out")
  expect_no_all_clear(tab)
  for idea in Idea.all {
    tab.click(idea.label)
    expect_no_all_clear(tab)
  }
}

test "however good or bad the plan, and whatever is chosen, the page calls nobody fit"
    with test_tabs {
  set_time_limit(120s)
  tab = open_planner()
  tab.click("How the curves are worked out")
  last_flight = at(:sunday, 14, minutes: 30)
  for plan in [
    sleepless(sample.flight),
    sample,
    always_in_bed(sample.flight),
    always_in_bed(last_flight),
  ] {
    show_plan(tab, plan)
    expect tab.count(css(".block.sleep")) == plan.sleeps.size
    expect_no_all_clear(tab)

    tab.click("Flight home")
    expect tab.is_visible("The trip home")
    expect_no_all_clear(tab)

    tab.click(if plan.sleeps.is_empty() { "Add a nap, Sat 06:30–08:00" } else { css("#sleep-2") })
    expect tab.is_visible("Remove")
    expect_no_all_clear(tab)
  }
}

test "on any other roster, the page calls nobody fit, and doesn't speak of the original's week"
    with test_tabs {
  set_time_limit(240s)
  tab = open_planner()
  tab.click("How the curves are worked out")
  roster = each(shortest, four_and_four, longest)
  flight = roster.latest_flight()
  for plan in [sleepless(flight, roster: roster), always_in_bed(flight, roster: roster)] {
    show_plan(tab, plan)
    tab.click("Flight home")
    expect_no_all_clear(tab)
  }

  tab.type("Drive home", words.duration(300))
  expect tab.has_text(css("#sleep-lost"), "of sleep was lost.")
  expect_no_all_clear(tab)

  tab.click("Back to the sample")
  for idea in Idea.all.filter(idea => idea.suits(roster)) {
    tab.click(idea.label)
    tab.click(css("#sleep-0"))
    expect_no_all_clear(tab)
    rest = tab.screen().cut_text("Now move the sleep").1 else panic("no roster")
    for phrase in ["the week", "The week", "catch the bus", "In the sample plan", "got going"] {
      expect not rest.contains(phrase)
    }
  }

  tab.click("Flight home")
  expect tab.texts(css("#inspector p"))[0].starts_with("Then a drive of 5 h, home at ")
}
