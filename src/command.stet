// Reads what the player typed.
import ./position { Manoeuvre }

// A turn, or a number of turns.
pub type Count = Int where it >= 1

pub type Command =
  | signals(List<Manoeuvre>)
  | lesson(Int)
  | lessons
  | next
  | retry
  | undo
  | back(Count?)
  | give_up
  | hint
  | why
  | sheet
  | show(Count?)
  | look
  | rules
  | help
  | quit

pub fn parse(line: Str) -> Command? {
  lowered = line.lower_ascii()
  words = lowered.words().list()
  match words {
    [] | ["look"] => :look
    ["lesson", number] => :lesson(try number.to_int())
    ["lessons"] | ["lesson"] => :lessons
    ["next"] => :next
    ["retry"] => :retry
    ["undo"] | ["u"] => :undo
    ["back"] => :back(none)
    ["back", number] => :back(try parse_count(number))
    ["give", "up"] => :give_up
    ["hint"] => :hint
    ["why"] => :why
    ["sheet"] => :sheet
    ["show"] => :show(none)
    ["show", number] => :show(try parse_count(number))
    ["rules"] => :rules
    ["help"] | ["?"] => :help
    ["quit"] | ["q"] => :quit
    else => {
      signals = words.filter_map(parse_signal)
      if signals.size == words.size { :signals(signals) } else { none }
    }
  }
}

// A number that's too large to hold is still a number, and is just more turns than any lesson has.
fn parse_count(word: Str) -> Count? {
  Count.of(try word.trim_prefix("+").bytes.parse_size_clamped())
}

// A signal is its name or its first letter.
fn parse_signal(word: Str) -> Manoeuvre? {
  Manoeuvre.all.first_where(signal => word == signal.name or word == signal.name.first_bytes(1))
}

expect parse("  A fast\tE ") == :signals([:ahead, :fast, :exit])
expect parse("lesson 3") == :lesson(3)
expect parse("") == :look
expect parse("ahead reverse") is none
expect parse("lesson three") is none
expect parse("Back 07") == :back(7) and parse("back +7") == :back(7)
expect parse("show") == :show(none) and parse("show 2") == :show(2)
expect parse("{each("back", "show")} {each("0", "-1", "1.5", "++1", "one", "1 2")}") is none
