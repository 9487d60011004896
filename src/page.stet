// Lines of output, fitted to a terminal.
import unicode/wrapping

const width = 79

pub data Page { lines: List<Text> = [] }

// Adds lines as they are.
pub fn Page.add_lines(edit self, lines: [Text]) { @lines.extend(lines) }

pub fn Page.gap(edit self) { @lines.push("") }

// Adds a paragraph. If it has a label, its later lines are indented to match.
pub fn Page.say(edit self, text: Str, label: Str = "") {
  for index, row in wrapping.at_spaces(text, F64(width - label.size), word => F64(word.size)) {
    @lines.push("{if index == 0 { label } else { " ".repeat(label.size) }}{row}")
  }
}
