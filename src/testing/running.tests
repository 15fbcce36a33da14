// Runs the real main on a simulated machine. A test that uses this says `with scenarios`.
import server/scenarios { CommandResult, run_command }
import ../main
import ./playing { lines_of }
import ./reading { numbered_answers }

// How a prompt ends.
pub const with_invite = "or type why, family, invite, help or quit."
pub const without_invite = "or type why, family, help or quit."

pub fn run(arguments: Str, input: Str = "") -> CommandResult {
  var finished = CommandResult {}
  scenarios.run(main.main, autostart: false, () => {
    finished = run_command(arguments, input: input)
  })

  finished
}

// What a game printed. Each text is on one line, with single spaces.
pub data Game {
  transcript: Text,
  replies: Text,        // The part that replies to `then`, as far as the memoir.
  answers: List<Text>,  // The numbered answers to the last question.
}

// Types `first` and `then`, which are written as `lines_of` says, and ends the input.
pub fn played(seed: Int, first: Str, then: Str = "") -> Game {
  input = (lines_of(first) + lines_of(then)).map(line => "{line}\n").join("")
  printed = run("--seed {seed}", input).stdout
  transcript = printed.words().list().join(" ")

  // In any game, the list of guests only opens where the prompt has offered `invite`.
  expect not transcript.contains("{without_invite} A Place at the Table")

  // The opening ends with a prompt, and so does the reply to each line.
  var replies = transcript.cut_text(" IN GRANDFATHER'S SHOES: A MEMOIR").0
  for _ in 0..=lines_of(first).size { replies = replies.cut_text(" help or quit. ").1 else "" }

  Game { transcript, replies, answers: numbered_answers(printed.lines().map(line => "{line}")) }
}
