// Answers "why": each lesson of the player's childhood, and the day that it goes back to.
import ./calendar { in_words }
import ./family { Lesson }
import ./page { Page }
import ./retelling { deed }
import ./saga { Saga }
import ./sayings
import ./scenes { capitalized }
import ./ways { Theme }

pub fn explain(edit page: Page, saga: Saga) {
  player = saga.life().person

  // On the grandparent's evening, the question has just called the storyteller "you".
  if saga.question is some(:story(evening)) and evening.teller != player {
    people = saga.family.people
    page.paragraph(
      "This is {people[player].name}'s childhood, not {people[evening.teller].name}'s."
    )
  }

  lessons = saga.family.lessons.filter(lesson => lesson.child == player)
  if lessons.is_empty() {
    page.paragraph("Nothing from your childhood has a hold on you.")
  }

  for theme in Theme.all {
    about_theme = lessons.filter(lesson => lesson.way.theme == theme)
    if about_theme.is_empty() { continue }
    page.paragraph("{capitalized(theme.name)}: {standing(saga, theme)}")
    for lesson in about_theme { page.item("  * ", recollection(saga, lesson)) }
  }
}

fn standing(saga: Saga, theme: Theme) -> Text {
  player = saga.life().person
  leaning = saga.family.leaning(player, theme) else return "your lessons cancel out."
  if saga.family.overcoming(player, theme) is some(event) {
    date = in_words(saga.family.events[event].date)
    return "you overcame your {leaning.origin.way.name} on {date}."
  }

  way = leaning.origin.way
  "{way.name} comes easily, and {way.opposite().name} would cost {sayings.years(leaning.strength)}."
}

fn recollection(saga: Saga, lesson: Lesson) -> Text {
  generation = saga.generation()
  age = saga.family.people[lesson.child].age(lesson.date)
  how = if lesson.source == :witnessed { "you were there when" } else { "you were told how" }
  verdict = sayings.verdict(saga.family, lesson)
  var text =
    "On {in_words(lesson.date)}, at {age}, {how} your {deed(saga, generation, lesson.event)}. "
      + "{verdict}: {sayings.motto(saga.family, lesson)} (+{lesson.depth} {lesson.way.name})"

  first_day = saga.family.first_day(lesson)
  if first_day != lesson.event {
    date = in_words(saga.family.events[first_day].date)
    text += " Behind that lies {date}, when your {deed(saga, generation, first_day)}."
  }

  text
}
