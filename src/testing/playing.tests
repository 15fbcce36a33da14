// Plays whole games for the tests, and keeps each question as it was printed and recorded.
import ../saga { Question, Saga }
import ../session { Session }
import ./model { may_invite, not_speaking_to, storyless_quarrel }
import ./reading { paragraphs }

pub data Answers {
  // There are enough of these for a whole game. Each is taken modulo the number of choices.
  numbers: [u8; 34],
  // How many chances to invite are passed up in each life after the founder's, before `invite` is
  // typed. Each is taken modulo 7, and a life has six chances at most, so 6 means never.
  delays: [u8; 3] = [6, 6, 6],
  // Making it up seldom comes by chance. This player makes the unlucky choice in each quarrel with
  // a sibling, and counts chances to invite only once that has estranged them. If that sibling has
  // no story, they take the answer that makes it up.
  is_quarrelsome: Bool = false,
}

// One question of a game and its answer, both as they were printed and as they were recorded.
pub data Turn {
  session: Session,  // This is waiting for the answer.
  before: Saga,
  question: Question,
  asked: List<Text>,  // The question's paragraphs, from its heading to the prompt.
  answer: Int,
  after: Saga,
  followed: List<Text>,  // What was printed next, up to another question or the memoir.
}

pub fn Turn.prompt(self) -> Text { @asked[@asked.size - 1] }

// Returns the answer as the player typed it.
pub fn Turn.typed(self) -> Text { "{@answer + 1}" }

// Returns the reply that a player would get by typing this line instead of the answer.
pub fn Turn.reply(self, line: Str) -> List<Text> {
  var session = copy @session
  paragraphs(session.reply(line))
}

// Plays a game by typing into a Session, and plays the same answers in a Saga beside it.
pub fn turns(seed: Int, answers: Answers) -> List<Turn> {
  var session = Session(seed), saga = Saga(seed), played = List<Turn>()
  var printed = paragraphs(session.open())
  var chances = [0; 3]
  for drawn in answers.numbers {
    if may_invite(saga) and (not answers.is_quarrelsome or not_speaking_to(saga) is not none) {
      life = saga.lives.size - 2
      if chances[life] == Int(answers.delays[life]) % 7 {
        expect saga.invite() is none
        printed = paragraphs(session.reply("invite"))
      }

      chances[life] += 1
    }

    question = copy saga.question else break
    waiting = copy session
    before = copy saga
    asked = copy printed[first_scene(printed)..]
    answer = if answers.is_quarrelsome
        and question is :dilemma(dilemma)
        and dilemma.scene.can_estrange {
      1 - dilemma.lucky
    } else if answers.is_quarrelsome
        and question is :invitation(offers, _)
        and storyless_quarrel(saga) is not none {
      offers.size - 1
    } else {
      Int(drawn) % question.answer_count()
    }

    saga.answer(answer)
    printed = paragraphs(session.reply("{answer + 1}"))
    followed = copy printed[..first_scene(printed)]
    played.push(Turn { session: waiting, before, question, asked, answer, after: saga, followed })
  }

  expect session.is_over() and saga.question is none
  played
}

pub fn last_of(played: [Turn]) -> Turn { played.last() else panic("a game has questions") }

fn first_scene(printed: [Text]) -> Int {
  printed.find_where(text => text.contains(" --- ") or text.contains("A MEMOIR BY"))
    else panic("every page leads to a question or the memoir")
}

// Returns the turns of some games in which the player falls out with a brother or sister who has
// made no choice, which is too rare to come by chance. In family 8606, nobody has a story.
// Each is played without `invite`, and again with it at the first chance after that quarrel.
pub fn storyless_quarrels() -> List<Turn> {
  var played = List<Turn>()
  for (seed, number) in [(36, 1), (60, 1), (167, 1), (925, 1), (2320, 1), (8606, 0), (8606, 3)] {
    var answers = Answers { numbers: [u8(number); 34], is_quarrelsome: true }
    unmended = turns(seed, answers)
    quarrel = unmended.first_where(turn => storyless_quarrel(turn.before) is not none)
      else panic("this game has such a quarrel")
    answers.delays[quarrel.before.lives.size - 2] = 0
    mended = turns(seed, answers)
    expect mended.any(turn => turn.question is :invitation(_, _))
    played += unmended + mended
  }

  played
}
