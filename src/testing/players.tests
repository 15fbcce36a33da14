// The generated players, who decide what to type at each question of a game.
import ../saga { Question, Saga }
import ./model { may_invite, not_speaking_to, storyless_quarrel }

pub data Answers {
  // There are enough of these for a whole game. Each is taken modulo the number of choices.
  numbers: [u8; 34],
  // How many chances to invite are passed up in each life after the founder's, before `invite` is
  // typed. Each is taken modulo 7, and a life has six chances at most, so 6 means never.
  delays: [u8; 3] = [6, 6, 6],
  // Making it up seldom comes by chance, so this player goes looking for it.
  is_quarrelsome: Bool = false,
}

// Returns the player who types this number at every question, and never `invite`.
pub fn always_typing(number: Int) -> Answers { Answers { numbers: [u8(number - 1); 34] } }

// Returns the lines that this player types in a whole game.
pub fn Answers.lines(self, seed: Int) -> List<Text> {
  var saga = Saga(seed), lines = List<Text>(), chances = [0; 3], answered = 0
  while saga.question is some(question) {
    drawn = Int(@numbers[answered]) % question.answer_count()
    insisted = if @is_quarrelsome { quarrelsome_answer(saga, question, drawn) } else { none }
    if insisted is none and may_invite(saga) {
      life = saga.lives.size - 2
      is_due = chances[life] == Int(@delays[life]) % 7
      chances[life] += 1
      if is_due {
        expect saga.invite() is none
        lines.push("invite")
        continue
      }
    }

    answer = insisted else drawn
    saga.answer(answer)
    lines.push("{answer + 1}")
    answered += 1
  }

  lines
}

// Returns the answer that the quarrelsome player insists on, or none where they play like anyone
// else. They lose each quarrel with a sibling, and don't think of inviting until it has estranged
// them. If that sibling has no story, they take the answer that makes it up.
fn quarrelsome_answer(saga: Saga, question: Question, drawn: Int) -> Int? {
  match question {
    :dilemma(dilemma) if dilemma.scene.can_estrange => 1 - dilemma.lucky
    :invitation(offers, _) if storyless_quarrel(saga) is not none => offers.size - 1
    _ if not_speaking_to(saga) is none => drawn
    else => none
  }
}
