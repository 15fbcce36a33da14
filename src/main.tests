// These tests run the real main on a simulated machine.
import server/scenarios { becomes_true, run_command, start_command }

fn with_game(scene: fn()) { scenarios.run(main, autostart: false, scene) }

test "each question is printed in whole lines before its answer is read" with scenarios {
  with_game(() => {
    game = start_command("--seed 1")
    expect becomes_true(1s, () => game.stdout().ends_with(" or quit.\n"))
    expect game.stdout().contains("The Barge") and not game.stdout().contains("You marry")
    game.type_text("2\n")
    expect becomes_true(1s, () => game.stdout().contains("You marry"))
    game.type_text("quit\n")
    expect game.wait_for_exit(1s) == 0
  })
}

test "a line that isn't an answer changes nothing" with scenarios {
  line = each("", "0", "3", "-1", "1 2", "99999999999999999999999", "barge", "é")
  with_game(() => {
    plain = run_command("--seed 1", input: "1\n").stdout
    stumbling = run_command("--seed 1", input: "{line}\n 1 \r\n").stdout
    (_, refusal) = stumbling.cut_text("That isn't one of the choices.")
    expect refusal?.cut_text(" or quit.\n").1 == plain.cut_text(" or quit.\n").1
  })
}

test "the end of the input is the same as quit" with scenarios {
  with_game(() => {
    ended = run_command("--seed 5", input: "1\n")
    expect ended.exit_code == 0 and ended.stdout.contains("THE END")
    expect ended == run_command("--seed 5", input: "1\nQUIT\n1\n")
  })
}

test "a seed has to be a number" with scenarios {
  with_game(() => { expect run_command("--seed shoe").exit_code == 2 })
}

test "the example in README.md is what that seed prints" with scenarios {
  example = [
    "  1. Swallow it, and ask to be shown.",
    "     [Easy] \"Give a little, and keep everybody.\"",
    "  2. Put them back in the window.",
    "     [Costs 2 years: you'd live to 73, not 75] It goes against what you took",
    "     from The Silver Watch when you were 13.",
  ]

  with_game(() => {
    expect run_command("--seed 3", input: "1\n".repeat(7)).stdout.contains(example.join("\n"))
  })
}

// Returns what a game prints, on one line. Each digit is an answer.
fn transcript(seed: Int, answers: Str) -> Text {
  input = answers.char_list().map(digit => "{digit}\n").join("")
  run_command("--seed {seed}", input: input).stdout.replace("\n", " ")
}

test "14 December isn't called the longest night" with scenarios {
  with_game(() => {
    printed = transcript(2, "1112231211251122")
    expect printed.contains("Lantern Night ------------- Saltmarket, 14 December 1945.")
    expect not printed.contains("longest night")
  })
}

test "8 February 1977, a Tuesday, isn't called a Sunday" with scenarios {
  with_game(() => {
    printed = transcript(12, "111113122216132122223321")
    expect printed.contains("8 February 1977") and printed.contains("It was the easiest")
    expect not printed.contains("easiest Sunday")
  })
}
