// Reads and matches printed text. Nothing here knows the rules of the game.
import ../page { Page }

// Returns each paragraph on one line, with single spaces. A rule becomes "---" or "===".
pub fn paragraphs(page: Page) -> List<Text> {
  page.lines
    .split_where(line => line.is_empty())
    .filter(lines => not lines.is_empty())
    .map(lines => lines.join(" ").words().map(word => short_rule(word)).join(" "))
}

fn short_rule(word: Str) -> Text {
  if word.starts_with("---") or word.starts_with("===") { word.first_bytes(3) } else { word }
}

// Expects exactly these paragraphs, where a ~ stands for any wording that states no fact.
pub fn expect_reads(printed: [Text], patterns: [Text]) {
  read = List.filled_by(printed.size, i => {
    if patterns.get(i) is some(pattern) and fits(printed[i], pattern) {
      pattern
    } else {
      printed[i]
    }
  })

  for i in 0..max(read.size, patterns.size) { expect read.get(i) == patterns.get(i) }
}

fn fits(text: Str, pattern: Str) -> Bool {
  (fixed, after_gap) = pattern.cut('~')
  rest = text.strip_prefix(fixed) else return false
  tail = after_gap else return rest.is_empty()
  for skipped in 0..=rest.size {
    if fits(rest[skipped..], tail) { return true }
  }

  false
}

expect fits("a b c", "a b c") and fits("a b c", "a~c") and fits("a b c", "~ b ~")
expect not fits("a b c", "a b") and not fits("a b c", "a~b") and not fits("a b c", "b~")

// Returns the answers to the last question in these lines, each on one line and without its number.
pub fn numbered_answers(lines: [Text]) -> List<Text> {
  first = lines.find_last_where(line => line.starts_with("  1. ")) else panic("there's a question")
  var answers = List<Text>()
  for line in lines[first..] {
    if line.strip_prefix("  {answers.size + 1}. ") is some(text) {
      answers.push(text)
    } else if line.starts_with("     ") {
      answers[answers.size - 1] += " {line.trim()}"
    } else if not line.is_empty() {
      expect line.starts_with("Choose 1-{answers.size}, ")
      return answers
    }
  }

  panic("a prompt follows the answers")
}

expect numbered_answers(["  1. Go.", "     [Easy]", "", "  2. Stay.", "", "Choose 1-2, or quit."])
  == ["Go. [Easy]", "Stay."]

// Returns the age that an answer's price says the player would live to, if it has a price.
pub fn lifespan_shown(answer: Str) -> Int? {
  rest = try answer.cut_text("you'd live to ").1
  rest.cut(',').0.to_int() else panic("a price gives an age")
}

// Returns what's between the first `start` and the next `end`.
pub fn between(text: Str, start: Str, end: Str) -> Text {
  rest = text.cut_text(start).1 else panic("{start} is printed")
  rest.cut_text(end).0
}

// Expects these pieces in this order, with anything between them.
pub fn expect_in_order(text: Str, pieces: [Str]) {
  var rest = text
  for piece in pieces {
    expect rest.contains(piece)
    rest = rest.cut_text(piece).1 else ""
  }
}
