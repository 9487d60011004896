// These tests run the real main on a simulated machine.
import server/scenarios { CommandResult, run_command }

fn play(arguments: Str, input: [u8], check: fn(CommandResult)) {
  scenarios.run(main, autostart: false, () => check(run_command(arguments, input: input)))
}

test "the first lesson can be played to a win, and leads to the second" with scenarios {
  play("", "a a f f f f\nexit\nnext\n", run => {
    expect run.exit_code == 0 and run.stderr == ""
    expect run.stdout.contains("That was eleven\nlaps ago.")
    expect run.stdout.contains("\"You could have left on lap 13. You did.\"")
    expect run.stdout.contains("Lesson 2 of")
  })
}

test "nothing is read after quit" with scenarios {
  play("3", "quit\nnext\n", run => {
    expect run.stdout.contains("Lesson 3 of") and run.stdout.ends_with("\"Same time next week.\"\n")
  })
}

test "a lesson that doesn't exist is rejected" with scenarios {
  play(each("0", "10", "99", "x"), "", run => {
    expect run.exit_code == 2 and run.stdout == "" and run.stderr.lower_ascii().contains("lesson")
  })
}

test "input that isn't text is just not understood" with scenarios {
  play("", [0xff, 0x00, '\n'], run => {
    expect run.exit_code == 0 and run.stdout.contains("not a recognised signal")
  })
}

// Each file has all that's printed, as the owner laid it out.
const transcripts = embed "transcripts/"

fn expect_transcript(name: Str, lesson: Str, typed: Str) {
  (_, printed) =
    transcripts.first_where(((file, _)) => file == "{name}.txt") else panic("it has a transcript")
  play(lesson, typed, run => { expect run == CommandResult { stdout: printed.utf8_lossy() } })
}

test "going over a drive prints just what the owner asked for" with scenarios {
  (name, lesson, typed) = each(
    ("refused-exit", "1", "a a e\nsheet\nshow 1\nback\nsheet\nhint\n"),
    ("stall-foils-a-car", "4", "f f f a a\nshow\nhint\nsheet\n"),
    ("lost-at-once", "7", "f\na\nsheet\nshow 2\ngive up\nback\nhint\n"),
    ("extra-lap", "5", "a a a a a a f\nf\nf\nf\ne\na\na\nf\ne\nsheet\nback 7\nhint\n"),
    (
      "refusals",
      "1",
      "sheet\nback\nback 1\nback 0\nshow 0\nshow all\n"
        + "a\nback\ngive up\nback 2\na\nshow 1\nback 1\n",
    ),
    ("second-learner", "8", "f f f f a\nshow 2\nwhy\n"),
    ("out-of-fuel", "2", "a\n".repeat(20) + "sheet\nshow 1\nback\nback\nundo\nsheet\n"),
    ("foiled-three-ways", "3", "f\nshow 1\nf\ngive up\nsheet\nundo\nshow 1\n"),
  )

  expect_transcript(name, lesson, typed)
}

test "hints and their warnings are just what the owner asked for" with scenarios {
  (name, lesson, typed) = each(
    ("first-hint", "1", "hint\na\nhint\nshow 1\n"),
    ("four-refusals-spared", "2", "f\nhint\nshow\nhint\n"),
    ("corrected-to-ahead", "2", "f\ns\nsheet\ngive up\nback\nhint\n"),
    ("warned-of-the-hearse", "6", "f f\nhint\nf\nsheet\n"),
    ("wait-or-be-refused", "7", "a e w a f a e\nhint\na\nhint\nshow 2\n"),
    ("fast-for-exit", "3", "a l\nhint\nshow 1\ngive up\n"),
    ("hint-after-undo", "5", "f\nhint\nf\nhint\nundo\nhint\n"),
    ("hint-beside-a-learner", "8", "f f f f l\nhint\na\nsheet\n"),
  )

  expect_transcript(name, lesson, typed)
}

test "a new lap is only called a missed exit in a lesson with one roundabout" with scenarios {
  set_time_limit(120s)
  (name, lesson, typed) = each(
    ("exit-not-reached", "9", "a e a a a f\nf a e a f\nsheet\n"),
    ("exit-passed", "1", "a\n".repeat(8)),
  )

  expect_transcript(name, lesson, typed)
}

test "a road between roundabouts isn't called a driver's exit, in play or in show" with scenarios {
  (name, lesson, typed) =
    each(("road-between", "5", "a a a a a\nundo\nshow 2\n"), ("roads-shown", "7", "show\n"))

  expect_transcript(name, lesson, typed)
}

test "the fuel remark is made after a refused exit or a stall, but not if you leave"
    with scenarios {
  (name, lesson, words) = each(
    ("low-fuel-refused", "4", "s f l a l l f l f f a f l e undo e a"),
    ("low-fuel-stalled", "2", "a a a a a a a a a a a f a a a s a"),
    ("low-fuel-left", "2", "a a a a a a a a a f a a a s a e"),
  )

  expect_transcript(name, lesson, words.replace(" ", "\n") + "\n")
}

test "a warned hint is kept if the signals that go through are slower, lose, or cost a lap"
    with scenarios {
  set_time_limit(120s)
  (name, lesson, typed) = each(
    ("warned-hint-saves-turns", "6", "a a f\nhint\nl\nsheet\nback\nhint\n"),
    ("warned-hint-saves-the-lesson", "6", "a a l s f\nhint\na\nhint\nsheet\ngive up\n"),
    ("warned-hint-saves-a-lap", "9", "s a e w a a a\na\nhint\nf\nsheet\n"),
  )

  expect_transcript(name, lesson, typed)
}

test "the help, changing lessons, signals that can't be given and the endings" with scenarios {
  (name, lesson, typed) = each(
    (
      "help-rules-and-lessons",
      "",
      "help\nrules\nlessons\nlesson 0\nlesson 10\nlesson 9\nnext\nquit\nlook\n",
    ),
    (
      "signals-not-given",
      "",
      "undo\nwhy\nlane ahead\nA  Ahead e a\nreverse\n\ne\ns\nw\nu\nretry\n",
    ),
    ("won-and-undone", "4", "f a a f f\nstall\nwhy\nlane exit a\nhint\nundo\ne\nnext\n"),
    ("given-up", "1", "a a a\ngive up\na\nundo\nhint\ngive up\nretry\ngive up\n"),
  )

  expect_transcript(name, lesson, typed)
}
