import ./testing/players { Answers }
import ./testing/playing { saga_after, turns }
import ./testing/reading { expect_reads }
import ./testing/wording { kin, true_tree }

test "at any question, the tree has everyone, with their age today or at their death" (
  seed: Int,
  answers: Answers,
) {
  for turn in turns(seed, answers) {
    expect_reads(turn.reply("family"), true_tree(turn.before) + [turn.prompt()])
  }
}

test "every title agrees with who is whose parent" (seed: Int, answers: Answers) {
  for turn in turns(seed, answers) {
    saga = turn.after
    for id in 0..saga.family.people.size {
      if id == saga.heir() { continue }
      expect relative(saga, saga.generation(), id) == kin(saga, saga.heir(), id)
    }
  }
}

test "each relative has the right title" {
  saga = saga_after(3, "1".repeat(31))
  (founder, brother, wife, son) = (0, 1, 2, 3)
  expect relative(saga, 1, founder) == "father Josef"
  expect relative(saga, 2, founder) == "grandfather Josef"
  expect relative(saga, 4, founder) == "great-great-grandfather Josef"
  expect relative(saga, 0, brother) == "brother Gustav"
  expect relative(saga, 1, brother) == "uncle Gustav"
  expect relative(saga, 3, brother) == "great-great-uncle Gustav"
  expect relative(saga, 0, son) == "son Otto"
  expect relative(saga, 0, wife) == "wife Hedda"
  expect relative(saga, 3, wife) == "great-grandmother Hedda"
}
