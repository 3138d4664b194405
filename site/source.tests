// This file is above src/, since a file can only embed what's beside or below it.
import ./src/wording { verdicts_in }

const sources: [(Str, Str)] = embed "src/"
const index_page: Str = embed "index.html"

// This reads even the text that no test brings onto the screen.
test "nothing that's quoted in the page's source is a verdict" {
  var quoted: Text = index_page
  for (name, source) in sources {
    if not (name.ends_with(".stet") or name.ends_with(".css")) { continue }
    for line in source.lines() {
      after_quote = line.cut('"').1 else continue
      quoted.add(" {after_quote.cut_last('"').0}")
    }
  }

  expect quoted.contains("No whole hour awake")
  expect verdicts_in(quoted) == []
}
