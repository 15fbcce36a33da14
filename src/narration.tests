import ./reading {
  Answers, Turn, and_list, birthdays, expect_reads, moral, town_after, turns, years,
}

test "a life's legacy follows how its choices ended" (seed: Int, is_lucky: Bool) {
  var saga = Saga(seed)
  while saga.question is some(question) and question is not :heir(_) {
    lucky = if question is :dilemma(dilemma) { dilemma.lucky } else { 0 }
    saga.answer(if is_lucky { lucky } else { 1 - lucky })
  }

  expect legacy(saga)
    == if is_lucky {
      "They have left you with money in the bank, and a table that people are glad to come back to."
    } else {
      "They have left you with a drawer full of bills, and a house where the clock is very loud."
    }
}

fn heading(saga: Saga, title: Str) -> Text {
  family = saga.family
  age = birthdays(family.people[saga.life().person].born, family.today)
  "{title} --- {town_after(saga, family.events.size)}, {in_words(family.today)}. You are {age}."
}

fn prompt(choices: Int) -> Text { "Choose 1-{choices}, or type why, family, help or quit." }

fn child_today(saga: Saga, id: PersonId) -> Text {
  child = saga.family.people[id]
  age = birthdays(child.born, saga.family.today)
  if age < 5 { "{child.name} ({age}, too young to understand)" } else { "{child.name} ({age})" }
}

// Names the witnesses that the record has once the choice is made, and then the other children.
fn watchers(turn: Turn) -> Text? {
  saga = turn.before
  children = saga.family.children(saga.life().person)
  if children.is_empty() { return none }

  witnesses = turn.after.family.events[saga.family.events.size].deed.witnesses
  var text: Text = if witnesses.is_empty() {
    "No child is watching."
  } else {
    "Watching: {and_list(witnesses.map(child => child_today(saga, child)))}."
  }

  for child in children.filter(child => not witnesses.has(child)) {
    text += " {child_today(saga, child)} is *."
  }

  text
}

// Makes the choice in a copy of the game, and returns the note that would be true of it.
fn true_note(saga: Saga, answer: Int) -> Text {
  var tried = copy saga
  tried.answer(answer)
  player = saga.family.people[saga.life().person]
  lifespan = birthdays(player.born, player.dies)
  shortened = birthdays(player.born, tried.family.people[saga.life().person].dies)

  match tried.family.events[saga.family.events.size].motive {
    :free => ""
    :habit(origin) => " [Easy] {moral(saga, origin)}"
    :defiance(origin, _) => " [Costs {years(lifespan - shortened)}: you'd live to {shortened}, "
      + "not {lifespan}] It goes against what you took from {saga.tales[origin.event].title} "
      + "when you were {birthdays(player.born, origin.date)}."
  }
}

test "a turning point shows its hint, who is watching, and what each choice really costs" (
  seed: Int,
  answers: Answers,
) {
  for turn in turns(seed, answers) {
    :dilemma(Dilemma { scene, cast, hinted, .. }) = turn.question else continue
    var expected: List<Text> = [
      heading(turn.before, scene.title),
      "{cast.fill(scene.setup)} {cast.fill(scene.choices[hinted].sign)}",
    ]

    if watchers(turn) is some(text) { expected.push(text) }
    [first, second] = scene.choices.map(choice => cast.fill(choice.label)) else panic("two choices")
    expected.push("1. {first}{true_note(turn.before, 0)} 2. {second}{true_note(turn.before, 1)}")
    expect_reads(turn.asked, expected + [prompt(2)])
  }
}
