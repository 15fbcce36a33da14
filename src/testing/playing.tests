// Plays whole games for the tests, and keeps each question as it was printed and recorded.
import ../saga { Question, Saga }
import ../session { Session }
import ./model { storyless_quarrel }
import ./players { Answers }
import ./reading { paragraphs }

// One question of a game and its answer, both as they were printed and as they were recorded.
pub data Turn {
  session: Session,  // This is waiting for the answer.
  before: Saga,
  question: Question,
  asked: List<Text>,  // The question's paragraphs, from its heading to the prompt.
  answer: Int,
  after: Saga,
  followed: List<Text>,  // What was printed next, up to another question or the memoir.
}

pub fn Turn.prompt(self) -> Text { @asked[@asked.size - 1] }

// Returns the answer as the player typed it.
pub fn Turn.typed(self) -> Text { "{@answer + 1}" }

// Returns the reply that a player would get by typing this line instead of the answer.
pub fn Turn.reply(self, line: Str) -> List<Text> {
  var session = copy @session
  paragraphs(session.reply(line))
}

// Returns the lines of a fixed game, which is written as a player would type it. For example,
// "112, invite Ida, 2" is the lines 1, 1, 2, `invite Ida` and 2.
pub fn lines_of(game: Str) -> List<Text> {
  var lines = List<Text>()
  for piece in game.split_text(", ") {
    if piece.bytes.all(c => c.is_digit()) {
      lines += piece.char_list().map(digit => "{digit}")
    } else {
      lines.push(piece)
    }
  }

  lines
}

expect lines_of("112, invite Ida, 2") == ["1", "1", "2", "invite Ida", "2"]
expect lines_of("").is_empty()

// Returns a fixed game as it stands after these lines, each of which is an answer or `invite`. Any
// that come after its end are ignored.
pub fn saga_after(seed: Int, game: Str) -> Saga {
  var saga = Saga(seed)
  for line in lines_of(game) {
    if saga.question is none { break }
    if line == "invite" { expect saga.invite() is none } else { saga.answer(answer_in(line)) }
  }

  saga
}

// A player counts from 1, and a Saga from 0.
fn answer_in(line: Str) -> Int { (line.to_int() else panic("an answer is a number")) - 1 }

// Plays a fixed game to its end.
pub fn fixed_turns(seed: Int, game: Str) -> List<Turn> { play_through(seed, lines_of(game)) }

// Plays a generated game.
pub fn turns(seed: Int, answers: Answers) -> List<Turn> { play_through(seed, answers.lines(seed)) }

// Plays a whole game by typing into a Session, and plays the same answers in a Saga beside it.
// Each line is an answer or `invite`.
fn play_through(seed: Int, lines: [Text]) -> List<Turn> {
  var session = Session(seed), saga = Saga(seed), played = List<Turn>()
  var printed = paragraphs(session.open())
  for line in lines {
    if line == "invite" {
      expect saga.invite() is none
      printed = paragraphs(session.reply(line))
      continue
    }

    question = copy saga.question else panic("the game has a question for every answer")
    waiting = copy session
    before = copy saga
    asked = copy printed[first_scene(printed)..]
    answer = answer_in(line)

    saga.answer(answer)
    printed = paragraphs(session.reply(line))
    followed = copy printed[..first_scene(printed)]
    played.push(Turn { session: waiting, before, question, asked, answer, after: saga, followed })
  }

  expect session.is_over() and saga.question is none
  played
}

pub fn last_of(played: [Turn]) -> Turn { played.last() else panic("a game has questions") }

fn first_scene(printed: [Text]) -> Int {
  printed.find_where(text => text.contains(" --- ") or text.contains("A MEMOIR BY"))
    else panic("every page leads to a question or the memoir")
}

// In these games the player falls out with a brother or sister who has made no choice, which is too
// rare to come by chance. Each is played without `invite`, and again with it at the first chance
// after that quarrel. In family 8606, nobody has a story.
const storyless_games: List<(Int, Text, Text)> = [
  (36, "2222222221222222222222222222222", "22222222212222222222222222, invite, 522222"),
  (60, "2222222222222222222222222222222", "222222222222, invite, 4222222222222222222"),
  (167, "2222222222222222222222222222222", "222222222, invite, 4222222222222222222222"),
  (925, "2222222222222222222222222222222", "2222222222222222222222222, invite, 4222222"),
  (2320, "2222222221222222222222222222222", "2222222221222222222222222222, invite, 4222"),
  (8606, "1111111112111111111111112111111", "1111111112, invite, 1111111111111112111111"),
  (8606, "222224122224241212242412222241", "2222241222, invite, 124241212242412222241"),
]

// Returns the turns of all those games.
pub fn storyless_quarrels() -> List<Turn> {
  var played = List<Turn>()
  for (seed, without_visit, with_visit) in storyless_games {
    unmended = fixed_turns(seed, without_visit)
    mended = fixed_turns(seed, with_visit)
    expect unmended.any(turn => storyless_quarrel(turn.before) is not none)
    expect mended.any(
      turn => turn.question is :invitation(_, _) and storyless_quarrel(turn.before) is not none
    )
    played += unmended + mended
  }

  played
}
