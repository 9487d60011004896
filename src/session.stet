// The conversation: a line in, and a page out.
import ./board
import ./command { Command }
import ./dashboard
import ./debrief
import ./demonstration { demonstrate }
import ./drive { Drive }
import ./help
import ./hint
import ./lessons { lessons }
import ./narration
import ./page { Page }
import ./position { Manoeuvre }
import ./rule_book { Rule, explain }
import ./scene { you }
import ./sheet
import ./slips { slips }
import ./small_talk

// `index` says which lesson is being driven.
pub type Session {
  index: Size,
  pub readonly attempt: Drive,
  has_given_up: Bool = false,
  pub readonly has_quit: Bool = false,
}
  claim @attempt.was_opposed_perfectly()

pub fn Session.new(index: Size) -> Session { Session { index, attempt: lessons[index].begin() } }

pub fn Session.is_over(self) -> Bool { @has_given_up or @attempt.is_over() }

spec fn Session.is_same_game_as(self, other: Session) -> Bool {
  @index == other.index
    and @has_given_up == other.has_given_up
    and @has_quit == other.has_quit
    and @attempt.scene() == other.attempt.scene()
    and @attempt.start == other.attempt.start
    and @attempt.turns == other.attempt.turns
}

pub fn Session.greet(self) -> Page {
  var output = Page {}
  output.add_lines(help.greeting())
  @brief(edit output)
  @prompt(edit output)
  output
}

pub fn Session.respond(edit self, line: Str) -> Page {
  var output = Page {}
  match command.parse(line) {
    some(order) => @obey(order, edit output)
    none => output.say(`"That is not a recognised signal." Type 'help' for those that are.`)
  }

  if not @has_quit { @prompt(edit output) }
  output
}

fn Session.obey(edit self, order: Command, edit output: Page) {
  // `sheet` and `show` change nothing but what the search remembers.
  claim if order is :sheet | :show(_) { @is_same_game_as(old self) }

  match order {
    :signals(_) | :hint | :give_up if @is_over() => output.say("This lesson is over.")
    :signals(signals) => @drive(signals, edit output)
    :lesson(number) if 1 <= number <= lessons.size => @begin(number - 1, edit output)
    :lesson(_) => output.say("The lessons are numbered from 1 to {lessons.size}.")
    :lessons => for index, lesson in lessons { output.say(lesson.title, label: "  {index + 1}. ") }
    :next if @index + 1 < lessons.size => @begin(@index + 1, edit output)
    :next => output.say(`"There are no more lessons. There is only driving."`)
    :retry => {
      @attempt.restart()
      @has_given_up = false
      @brief(edit output)
    }
    :undo => @undo(edit output)
    :back(some(turn)) => @go_back_to(turn, edit output)
    :back(none) => match slips(edit @attempt).last() {
      some(latest) => @go_back_to(latest.turn, edit output)
      none => output.say(`"I have nothing marked."`)
    }
    :give_up => {
      @has_given_up = true
      @conclude(edit output)
    }
    :hint => output.say(hint.write(edit @attempt))
    :why => match @attempt.turns.last() {
      some(played) => output.add_lines(narration.verdicts(@attempt.scene(), played))
      none => output.say("Nobody has moved yet.")
    }
    :sheet => output.add_lines(sheet.write(edit @attempt))
    :show(limit) => {
      shown = demonstrate(edit @attempt, @is_over(), limit)
      shown.write(@attempt.scene(), edit output)
      @look(edit output)
    }
    :look => @look(edit output)
    :rules => for rule in Rule.all {
      output.say(rule.wording(), "{"{rule.number()}".pad_start(2)}. ")
    }
    :help => output.add_lines(help.write())
    :quit => {
      @has_quit = true
      output.say(`"Same time next week."`)
    }
  }
}

fn Session.begin(edit self, index: Size, edit output: Page) {
  self = Session.new(index)
  @brief(edit output)
}

// Plays the signals in order, and stops at the first that doesn't go as signalled.
fn Session.drive(edit self, signals: [Manoeuvre], edit output: Page) {
  var used = 0
  turns_before = @attempt.turns.size
  for signal in signals {
    used += 1
    if not @take_turn(signal, edit output) or @attempt.is_over() { break }
  }

  if used < signals.size { output.say("The rest of your signals are set aside.") }
  if @attempt.turns.size > turns_before { @look(edit output) }
  if @attempt.is_over() { @conclude(edit output) }
}

// Returns true if you did what you signalled.
fn Session.take_turn(edit self, signal: Manoeuvre, edit output: Page) -> Bool {
  output.gap()
  played = @attempt.signal(signal) catch reason {
    output.say("You can't signal {signal.name}: {explain(@attempt.scene(), you, reason)}.")
    return false
  }

  for line in narration.tell(@attempt.scene(), played) { output.say(line) }
  if not @attempt.is_over()
      and small_talk.remark(@attempt.scene(), played, @index) is some(remark) {
    output.say("\"{remark}\"")
  }

  not played.is_refused()
}

fn Session.undo(edit self, edit output: Page) {
  // Giving up is taken back first, like a turn of its own.
  if not (@has_given_up or @attempt.undo()) { return output.say("There's nothing to take back.") }
  @resume(edit output)
}

fn Session.go_back_to(edit self, turn: Int, edit output: Page) {
  if not @attempt.go_back_to(turn) { return output.say("There's no such turn to go back to.") }
  @resume(edit output)
}

fn Session.resume(edit self, edit output: Page) {
  @has_given_up = false
  output.say(`"We'll say that didn't happen."`)
  @look(edit output)
}

fn Session.conclude(edit self, edit output: Page) {
  output.gap()
  for paragraph in debrief.write(edit @attempt, @has_given_up) { output.say(paragraph) }
}

fn Session.brief(self, edit output: Page) {
  lesson = lessons[@index]
  output.add_lines(["", "Lesson {@index + 1} of {lessons.size}: {lesson.title}", ""])
  output.say(lesson.briefing)
  @look(edit output)
  output.add_lines(["", board.key])
}

fn Session.look(self, edit output: Page) {
  output.gap()
  output.add_lines(dashboard.draw(@attempt.scene(), @attempt.now()))
}

fn Session.prompt(self, edit output: Page) {
  output.gap()
  if @is_over() {
    output.say("What now? (next, retry, sheet, back, show, undo, why, lessons, quit)")
  } else {
    output.say(dashboard.prompt(@attempt.scene(), @attempt.now(), @attempt.turns.size + 1))
  }
}
