// Plays whole games for the tests, and keeps each question as it was printed and recorded.
import ../saga { Question, Saga }
import ../session { Session }
import ./model { storyless_quarrel }
import ./players { Answers }
import ./reading { paragraphs }

// One question of a game and its answer, both as they were printed and as they were recorded.
pub data Turn {
  session: Session,  // This is waiting for the answer.
  before: Saga,
  question: Question,
  asked: List<Text>,  // The question's paragraphs, from its heading to the prompt.
  answer: Int,
  after: Saga,
  followed: List<Text>,  // What was printed next, up to another question or the memoir.
}

pub fn Turn.prompt(self) -> Text { @asked[@asked.size - 1] }

// Returns the answer as the player typed it.
pub fn Turn.typed(self) -> Text { "{@answer + 1}" }

// Returns the reply that a player would get by typing this line instead of the answer.
pub fn Turn.reply(self, line: Str) -> List<Text> {
  var session = copy @session
  paragraphs(session.reply(line))
}

// Plays a generated game.
pub fn turns(seed: Int, answers: Answers) -> List<Turn> { play_through(seed, answers.lines(seed)) }

// Plays a whole game by typing into a Session, and plays the same answers in a Saga beside it.
// Each line is an answer or `invite`.
fn play_through(seed: Int, lines: [Text]) -> List<Turn> {
  var session = Session(seed), saga = Saga(seed), played = List<Turn>()
  var printed = paragraphs(session.open())
  for line in lines {
    if line == "invite" {
      expect saga.invite() is none
      printed = paragraphs(session.reply(line))
      continue
    }

    question = copy saga.question else panic("the game has a question for every answer")
    waiting = copy session
    before = copy saga
    asked = copy printed[first_scene(printed)..]
    answer = (line.to_int() else panic("an answer is a number")) - 1

    saga.answer(answer)
    printed = paragraphs(session.reply(line))
    followed = copy printed[..first_scene(printed)]
    played.push(Turn { session: waiting, before, question, asked, answer, after: saga, followed })
  }

  expect session.is_over() and saga.question is none
  played
}

pub fn last_of(played: [Turn]) -> Turn { played.last() else panic("a game has questions") }

fn first_scene(printed: [Text]) -> Int {
  printed.find_where(text => text.contains(" --- ") or text.contains("A MEMOIR BY"))
    else panic("every page leads to a question or the memoir")
}

// Returns the turns of some games in which the player falls out with a brother or sister who has
// made no choice, which is too rare to come by chance. In family 8606, nobody has a story.
// Each is played without `invite`, and again with it at the first chance after that quarrel.
pub fn storyless_quarrels() -> List<Turn> {
  var played = List<Turn>()
  for (seed, number) in [(36, 1), (60, 1), (167, 1), (925, 1), (2320, 1), (8606, 0), (8606, 3)] {
    var answers = Answers { numbers: [u8(number); 34], is_quarrelsome: true }
    unmended = turns(seed, answers)
    quarrel = unmended.first_where(turn => storyless_quarrel(turn.before) is not none)
      else panic("this game has such a quarrel")
    answers.delays[quarrel.before.lives.size - 2] = 0
    mended = turns(seed, answers)
    expect mended.any(turn => turn.question is :invitation(_, _))
    played += unmended + mended
  }

  played
}
