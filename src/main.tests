// These tests run the real main on a simulated machine.
import server/scenarios { CommandResult, run_command }

fn play(arguments: Str, input: [u8], check: fn(CommandResult)) {
  scenarios.run(main, autostart: false, () => check(run_command(arguments, input: input)))
}

test "the first lesson can be played to a win, and leads to the second" with scenarios {
  play("", "a a f f f f\nexit\nnext\n", run => {
    expect run.exit_code == 0 and run.stderr == ""
    expect run.stdout.contains("That was eleven\nlaps ago.")
    expect run.stdout.contains("\"You could have left on lap 13. You did.\"")
    expect run.stdout.contains("Lesson 2 of")
  })
}

test "nothing is read after quit" with scenarios {
  play("3", "quit\nnext\n", run => {
    expect run.stdout.contains("Lesson 3 of") and run.stdout.ends_with("\"Same time next week.\"\n")
  })
}

test "a lesson that doesn't exist is rejected" with scenarios {
  play(each("0", "10", "99", "x"), "", run => {
    expect run.exit_code == 2 and run.stdout == "" and run.stderr.lower_ascii().contains("lesson")
  })
}

test "input that isn't text is just not understood" with scenarios {
  play("", [0xff, 0x00, '\n'], run => {
    expect run.exit_code == 0 and run.stdout.contains("not a recognised signal")
  })
}

// Each file has all that's printed in one session, as the owner laid it out. The test that names it
// is with the other tests of its subject.
const transcripts = embed "transcripts/"

// Types the lines at the real program, and expects all of transcripts/NAME.txt, to the letter.
pub fn expect_transcript(name: Str, arguments: Str, lines: [Str]) {
  (_, printed) =
    transcripts.first_where(((file, _)) => file == "{name}.txt") else panic("it has a transcript")
  play(arguments, lines.join("\n") + "\n", run => {
    expect run == CommandResult { stdout: printed.utf8_lossy() }
  })
}
