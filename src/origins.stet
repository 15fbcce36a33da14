// Answers "why": each lesson of the player's childhood, and the day that it goes back to.
import time { Date }
import ./calendar { in_words }
import ./family { EventId, Lesson }
import ./kinship { relative }
import ./page { Page }
import ./saga { Saga }
import ./sayings
import ./scenes { Voice, capitalized }
import ./ways { Theme }

pub fn explain(edit page: Page, saga: Saga) {
  player = saga.life().person

  // On the grandparent's evening, the question has just called the storyteller "you".
  if saga.question is some(:story(evening)) and evening.teller != player {
    people = saga.family.people
    page.paragraph(
      "This is {people[player].name}'s childhood, not {people[evening.teller].name}'s."
    )
  }

  lessons = saga.family.lessons.filter(lesson => lesson.child == player)
  if lessons.is_empty() {
    page.paragraph("Nothing from your childhood has a hold on you.")
  }

  for theme in Theme.all {
    about_theme = lessons.filter(lesson => lesson.way.theme == theme)
    if about_theme.is_empty() { continue }
    page.paragraph("{capitalized(theme.name)}: {standing(saga, theme)}")
    for lesson in about_theme { page.item("  * ", recollection(saga, lesson)) }
  }
}

fn standing(saga: Saga, theme: Theme) -> Text {
  player = saga.life().person
  leaning = saga.family.leaning(player, theme) else return "your lessons cancel out."
  if saga.family.overcoming(player, theme) is some(event) {
    date = in_words(saga.family.events[event].date)
    return "you overcame your {leaning.origin.way.name} on {date}."
  }

  way = leaning.origin.way
  "{way.name} comes easily, and {way.opposite().name} would cost {sayings.years(leaning.strength)}."
}

fn recollection(saga: Saga, lesson: Lesson) -> Text {
  generation = saga.generation()
  age = saga.family.people[lesson.child].age(lesson.date)
  how = if lesson.source == :witnessed { "you were there when" } else { "you were told how" }
  verdict = if sayings.is_copy(saga.family, lesson) { "It seemed to work" } else { "It hurt" }
  var text =
    "On {in_words(lesson.date)}, at {age}, {how} your {deed(saga, generation, lesson.event)}. "
      + "{verdict}: {sayings.motto(saga.family, lesson)} (+{lesson.depth} {lesson.way.name})"

  first_day = saga.family.first_day(lesson)
  if first_day != lesson.event {
    date = in_words(saga.family.events[first_day].date)
    text += " Behind that lies {date}, when your {deed(saga, generation, first_day)}."
  }

  text
}

// Says who did what, as in "grandfather Josef took the barge", for the heir of a generation.
pub fn deed(saga: Saga, generation: Int, event: EventId) -> Text {
  actor = relative(saga, generation, saga.family.events[event].deed.actor)
  "{actor} {third_person(saga, event).fill(saga.tales[event].deed)}"
}

// Tells all that had come of a choice by this day.
pub fn results(saga: Saga, event: EventId, day: Date, voice: Voice) -> Text {
  first = voice.sentence(saga.tales[event].result)
  if not saga.family.events[event].deed.outcome.has_turned(day) { return first }
  "{first} {late_result(saga, event, voice)}"
}

pub fn late_result(saga: Saga, event: EventId, voice: Voice) -> Text {
  turns = saga.family.events[event].deed.outcome.turns else panic("it has a late result")
  "It looked different by {turns.year}. {voice.sentence(saga.result_on(event, turns))}"
}

pub fn third_person(saga: Saga, event: EventId) -> Voice {
  actor = saga.family.people[saga.family.events[event].deed.actor]
  Voice { name: actor.name, possessive: actor.sex.possessive }
}
