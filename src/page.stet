// Lays out text as whole lines that fit a terminal.
import unicode/wrapping

pub const width = 76

pub type Page { pub readonly lines: List<Text> = [] }

pub fn Page.new() -> Page { Page {} }

// Starts a new paragraph.
pub fn Page.gap(edit self) { @lines.push("") }

pub fn Page.paragraph(edit self, text: Str) {
  @gap()
  @item("", text)
}

pub fn Page.heading(edit self, text: Str, rule: Str) {
  @paragraph(text)
  @lines.push(rule.repeat(min(text.size, width)))
}

// Puts the marker before the first line, and indents the others to match.
pub fn Page.item(edit self, marker: Str, text: Str) {
  rows = wrapping.at_spaces(text, F64(width - marker.size), word => F64(word.char_count()))
  for i, row in rows {
    @lines.push(if i == 0 { "{marker}{row}" } else { " ".repeat(marker.size) + row })
  }
}

// Joins items as in "a, b and c".
pub fn listed(items: [Text]) -> Text {
  last = items.last() else return ""
  if items.size == 1 { last } else { "{items[..items.size - 1].join(", ")} and {last}" }
}

expect listed(["a"]) == "a" and listed(["a", "b"]) == "a and b"
expect listed(["a", "b", "c"]) == "a, b and c"

test "a long item wraps under its own text" {
  var page = Page()
  page.item("  1. ", "word ".repeat(15))
  expect page.lines == ["  1. " + "word ".repeat(13) + "word", "     word"]
}
