// For the tests to type at the game, and to read what it prints.
import ./page { Page }
import ./session { Session }

// Returns the answer to the last line. `lesson` counts from 1, as it does for the player.
pub fn answer(lesson: Int, lines: [Str]) -> List<Text> {
  var game = Session.new(lesson - 1), output = Page {}
  for line in lines { output = game.respond(line) }
  output.lines
}

// Returns what follows the first occurrence of the phrase, up to the full stop.
pub fn text_after(phrase: Str, text: Str) -> Text? { (try text.cut_text(phrase).1).cut('.').0 }

pub fn number_after(phrase: Str, text: Str) -> Int {
  text_after(phrase, text)?.cut(' ').0.to_int() else panic("a number follows")
}

// Reads the answer to `hint`. Returns none if it names no signal.
pub fn hinted_signal(lines: [Text]) -> Text? { text_after(`"I would signal `, lines[0]) }
