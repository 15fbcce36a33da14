fn explanation(saga: Saga) -> Text {
  var page = Page()
  explain(edit page, saga)
  page.lines.map(line => line.trim()).join(" ").trim()
}

expect explanation(Saga(1)) == "Nothing from your childhood has a hold on you."

test "whenever a choice has a price, the player can find out where it came from" (seed: Int) {
  var saga = Saga(seed)
  while saga.question is some(question) {
    if question is :dilemma(dilemma) {
      for choice in dilemma.scene.choices {
        :defiance(origin, years) =
          saga.family.motive_for(saga.life().person, choice.way) else continue
        text = explanation(saga)
        expect text.contains("{choice.way.name} would cost {years} year")
        expect text.contains("On {in_words(origin.date)}, at ")
        expect text.contains(third_person(saga, origin.event).fill(saga.tales[origin.event].deed))
      }
    }

    saga.answer(0)
  }
}
