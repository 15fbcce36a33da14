test "a life's legacy follows how its choices ended" (seed: Int, is_lucky: Bool) {
  var saga = Saga(seed)
  while saga.question is some(question) and question is not :heir(_) {
    lucky = if question is :dilemma(dilemma) { dilemma.lucky } else { 0 }
    saga.answer(if is_lucky { lucky } else { 1 - lucky })
  }

  expect legacy(saga)
    == if is_lucky {
      "They have left you with money in the bank, and a table that people are glad to come back to."
    } else {
      "They have left you with a drawer full of bills, and a house where the clock is very loud."
    }
}
