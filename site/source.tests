// This file is above src/, since a file can only embed what's beside or below it.
import ./src/wording { verdicts_in }

const sources: [(Str, Str)] = embed "src/"
const index_page: Str = embed "index.html"
const main_sheet: Str = embed "style.css"

// This reads even the text that no test brings onto the screen.
test "nothing that's quoted in the page's source is a verdict" {
  var quoted: Text = index_page
  for (name, source) in sources {
    if not (name.ends_with(".stet") or name.ends_with(".css")) { continue }
    for line in source.lines() {
      after_quote = line.cut('"').1 else continue
      quoted.add(" {after_quote.cut_last('"').0}")
    }
  }

  expect quoted.contains("No whole hour awake")
  expect verdicts_in(quoted) == []
}

// looks.tests can only read the attributes that it names, so no other may decide a color.
test "the style sheets pick elements by no attribute but their role or type" {
  var sheets: Text = main_sheet
  for (name, source) in sources {
    if name.ends_with(".css") { sheets.add(source) }
  }

  expect not sheets.contains("attr(")
  for selector in sheets.split('[').list()[1..] {
    expect selector.starts_with("role=") or selector.starts_with("type=")
  }
}
