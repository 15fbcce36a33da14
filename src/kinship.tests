import ./testing/players { Answers }
import ./testing/playing { turns }
import ./testing/reading { expect_reads }
import ./testing/wording { kin, true_tree }

test "at any question, the tree has everyone, with their age today or at their death" (
  seed: Int,
  answers: Answers,
) {
  for turn in turns(seed, answers) {
    expect_reads(turn.reply("family"), true_tree(turn.before) + [turn.prompt()])
  }
}

test "every title agrees with who is whose parent" (seed: Int, answers: Answers) {
  for turn in turns(seed, answers) {
    saga = turn.after
    for id in 0..saga.family.people.size {
      if id == saga.heir() { continue }
      expect relative(saga, saga.generation(), id) == kin(saga, saga.heir(), id)
    }
  }
}
