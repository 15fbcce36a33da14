import ./testing/model { birthdays, day_it_began, seemed_to_work }
import ./testing/players { Answers }
import ./testing/playing { Turn, turns }
import ./testing/reading { expect_reads }
import ./testing/wording { deed_of_kin, moral, sentence, years }
import ./ways { Way }

fn explanation(saga: Saga) -> Text {
  var page = Page()
  explain(edit page, saga)
  page.lines.map(line => line.trim()).join(" ").trim()
}

expect explanation(Saga(1)) == "Nothing from your childhood has a hold on you."

fn true_standing(saga: Saga, theme: Theme) -> Text {
  player = saga.life().person
  for event in saga.family.events {
    :defiance(origin, _) = event.motive else continue
    if event.deed.actor == player and origin.way.theme == theme {
      return "you overcame your {origin.way.name} on {in_words(event.date)}."
    }
  }

  (one, other) = theme.ways()
  for (easy, hard) in [(one, other), (other, one)] {
    price = saga.family.motive_for(player, hard).price()
    if price > 0 {
      return "{easy.name} comes easily, and {hard.name} would cost {years(price)}."
    }
  }

  "your lessons cancel out."
}

fn true_recollection(saga: Saga, lesson: Lesson) -> Text {
  age = birthdays(saga.family.people[lesson.child].born, lesson.date)
  how = match lesson.source {
    :witnessed => "there when"
    :told => "told how"
  }

  verdict = if seemed_to_work(saga, lesson) { "seemed to work" } else { "hurt" }
  text = "On {in_words(lesson.date)}, at {age}, you were {how} your "
    + "{deed_of_kin(saga, lesson.child, lesson.event)}. It {verdict}: {moral(saga, lesson)} "
    + "(+{lesson.depth} {lesson.way.name})"
  if saga.family.events[lesson.event].motive is :free { return text }

  first = day_it_began(saga, lesson)
  "{text} Behind that lies {in_words(saga.family.events[first].date)}, when your "
    + "{deed_of_kin(saga, lesson.child, first)}."
}

// Wherever a question has told the player that they're someone else, "you" needs explaining.
fn true_reminder(turn: Turn) -> Text? {
  people = turn.before.family.people
  other =
    try people.first_where(person => turn.asked.any(text => text.contains("you are {person.name}")))
  "This is {people[turn.before.life().person].name}'s childhood, not {other.name}'s."
}

test "at any question, why gives all of the player's lessons and the day behind each" (
  seed: Int,
  answers: Answers,
) {
  for turn in turns(seed, answers) {
    saga = turn.before
    var expected = List<Text>()
    for theme in Theme.all {
      recalled = saga.family.lessons
        .filter(lesson => lesson.child == saga.life().person and lesson.way.theme == theme)
        .map(lesson => " * {true_recollection(saga, lesson)}")
      if recalled.is_empty() { continue }
      expected.push("{sentence(theme.name)}: {true_standing(saga, theme)}{recalled.join("")}")
    }

    if expected.is_empty() {
      expected.push("Nothing from your childhood has a hold on you.")
    }

    if true_reminder(turn) is some(text) { expected.insert(0, text) }
    printed = turn.reply("why")
    expect_reads(printed, expected + [turn.prompt()])

    // Any price is there too, with the lesson that it's put down to.
    for way in Way.all {
      :defiance(origin, price) = saga.family.motive_for(saga.life().person, way) else continue
      expect printed.any(
        text => text.contains("{way.name} would cost {years(price)}.")
          and text.contains(true_recollection(saga, origin))
      )
    }
  }
}
