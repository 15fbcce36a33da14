// Reads and matches printed text. Nothing here knows the rules of the game.
import ../page { Page }

// Returns each paragraph on one line, with single spaces. A rule becomes "---" or "===".
pub fn paragraphs(page: Page) -> List<Text> {
  page.lines
    .split_where(line => line.is_empty())
    .filter(lines => not lines.is_empty())
    .map(lines => lines.join(" ").words().map(word => short_rule(word)).join(" "))
}

fn short_rule(word: Str) -> Text {
  if word.starts_with("---") or word.starts_with("===") { word.first_bytes(3) } else { word }
}

// Expects exactly these paragraphs, where a ~ stands for any wording that states no fact.
pub fn expect_reads(printed: [Text], patterns: [Text]) {
  read = List.filled_by(printed.size, i => {
    if patterns.get(i) is some(pattern) and fits(printed[i], pattern) {
      pattern
    } else {
      printed[i]
    }
  })

  for i in 0..max(read.size, patterns.size) { expect read.get(i) == patterns.get(i) }
}

fn fits(text: Str, pattern: Str) -> Bool {
  (fixed, after_gap) = pattern.cut('~')
  rest = text.strip_prefix(fixed) else return false
  tail = after_gap else return rest.is_empty()
  for skipped in 0..=rest.size {
    if fits(rest[skipped..], tail) { return true }
  }

  false
}

expect fits("a b c", "a b c") and fits("a b c", "a~c") and fits("a b c", "~ b ~")
expect not fits("a b c", "a b") and not fits("a b c", "a~b") and not fits("a b c", "b~")
