// The command line, and how input is read. The fixed games for each rule of the game are in cases/.
import server/scenarios { becomes_true, start_command }
import ./testing/running { run }

test "a seed has to be a number" with scenarios { expect run("--seed shoe").exit_code == 2 }

test "a seed can be negative, and quitting at once leaves no memoir" with scenarios {
  printed = run("--seed -5", "quit\n").stdout
  expect printed.lines().first() == "IN GRANDFATHER'S SHOES (family -5)"
  expect not printed.contains("A MEMOIR BY")
  expect printed.ends_with("\nTHE END. To meet this family again, start with --seed -5.\n")
}

test "the largest seed plays, and the next number is refused" with scenarios {
  largest = run("--seed 9223372036854775807", "1\n".repeat(31))
  expect largest.exit_code == 0 and largest.stdout.contains("A MEMOIR BY")

  too_large = run("--seed 9223372036854775808")
  expect too_large.exit_code == 2 and too_large.stdout == ""
}

test "each question is printed in whole lines before its answer is read" with scenarios {
  scenarios.run(main, autostart: false, () => {
    game = start_command("--seed 1")
    expect becomes_true(1s, () => game.stdout().ends_with(" or quit.\n"))
    expect game.stdout().contains("The Barge") and not game.stdout().contains("You marry")
    game.type_text("2\n")
    expect becomes_true(1s, () => game.stdout().contains("You marry"))
    game.type_text("quit\n")
    expect game.wait_for_exit(1s) == 0
  })
}

test "a line that isn't an answer changes nothing" with scenarios {
  line = each("", "0", "3", "-1", "1 2", "99999999999999999999999", "barge", "é")
  plain = run("--seed 1", "1\n").stdout
  stumbling = run("--seed 1", "{line}\n 1 \r\n").stdout
  (_, refusal) = stumbling.cut_text("That isn't one of the choices.")
  expect refusal?.cut_text(" or quit.\n").1 == plain.cut_text(" or quit.\n").1
}

test "capitals and spaces around why, family and help don't matter" with scenarios {
  answers = "1\n".repeat(8)
  plain = run("--seed 3", "{answers}why\nfamily\nhelp\n")
  expect run("--seed 3", "{answers} WHY \nFamily\nHELP\n") == plain
  expect not plain.stdout.contains("isn't one of the choices")
}

test "the end of the input is the same as quit" with scenarios {
  ended = run("--seed 5", "1\n")
  expect ended.exit_code == 0 and ended.stdout.contains("THE END")
  expect ended == run("--seed 5", "1\nQUIT\n1\n")
}

test "the example in README.md is what that seed prints" with scenarios {
  example = [
    "  1. Swallow it, and ask to be shown.",
    "     [Easy] \"Give a little, and keep everybody.\"",
    "  2. Put them back in the window.",
    "     [Costs 2 years: you'd live to 73, not 75] It goes against what you took",
    "     from The Silver Watch when you were 13.",
  ]

  expect run("--seed 3", "1\n".repeat(7)).stdout.contains(example.join("\n"))
}
