// The closing memoir, in which the latest heir follows each family trait back to the day it began.
import time { Date }
import ./calendar { in_words }
import ./family { EventId, Leaning, Lesson, PersonId }
import ./kinship { relative }
import ./names
import ./page { Page, listed }
import ./retelling { third_person }
import ./saga { Saga }
import ./sayings
import ./scenes { capitalized, first_person }
import ./ways { Theme, Way }

pub fn write(edit page: Page, saga: Saga) {
  // The founder has inherited nothing, so has nothing to trace until a child learns something.
  is_founder = saga.generation() == 0
  if is_founder and saga.family.lessons.is_empty() { return }

  narrator = saga.family.people[saga.heir()]
  today = saga.family.today
  page.heading(
    "IN GRANDFATHER'S SHOES: A MEMOIR BY {narrator.name} {names.surname}".upper_ascii(),
    "=",
  )
  page.item("", "{saga.home()}, {in_words(today)}")
  page.paragraph(
    if is_founder {
      "I am {narrator.age(today)}, and until lately I thought that my choices were my own affair. "
        + "Then I noticed who had been watching. These are the people concerned."
    } else {
      "I am {narrator.age(today)}, and until lately I thought that my character was my own idea. "
        + "Then I took the newspaper out of a pair of brown shoes, and began asking questions. "
        + "These are the people who are to blame."
    }
  )

  kinship.write_tree(edit page, saga)
  for theme in Theme.all { write_chapter(edit page, saga, theme) }
  write_ending(edit page, saga)
}

fn write_chapter(edit page: Page, saga: Saga, theme: Theme) {
  page.heading("On {capitalized(theme.name)}", "-")
  own = saga.family.leaning(saga.heir(), theme)
  var others = relatives_traits(saga, theme)

  if own is some(leaning) {
    page.paragraph(confession(saga, leaning))
    for step, lesson in saga.family.thread(leaning.origin) {
      page.paragraph(link(saga, lesson))
      if motive(saga, lesson.event, step) is some(reason) { page.paragraph(reason) }
    }

    first_day = saga.family.first_day(leaning.origin)
    page.paragraph(beginning(saga, first_day) + heirs_of(saga, others, first_day))
    others.retain(other => saga.family.first_day(other.origin) != first_day)
  } else {
    page.paragraph(why_no_trait(saga, theme))
  }

  first_days = Set.of(others.map(other => saga.family.first_day(other.origin))).keys().sorted()
  kinds = first_days.map(first_day => kind_of_thread(saga, first_day))
  for i, first_day in first_days {
    subject: Text = if i > 0 and kinds[i] == kinds[i - 1] { "Another" } else { kinds[i] }
    page.paragraph(
      "{subject} {other_beginning(saga, first_day)}" + heirs_of(saga, others, first_day)
    )
  }
}

fn why_no_trait(saga: Saga, theme: Theme) -> Text {
  family = saga.family
  days = days_present(saga, theme)
  if saga.generation() == 0 {
    "Nobody handed me anything here."
  } else if family.lessons.any(
    lesson => lesson.child == saga.heir() and lesson.way.theme == theme
  ) {
    "I was taught one thing and then its opposite, and so I can please myself."
  } else if days.any(day => family.people[saga.heir()].is_too_young(day)) {
    "Here I seem to have been let off. I was there, but too young to understand."
  } else if not days.is_empty() {
    "Here I seem to have been let off. I was there, but too old to take it to heart."
  } else {
    "Here I seem to have been let off. Whatever there was to see, I missed it."
  }
}

// Returns the days on which the narrator saw a choice about a theme, or heard the story of one.
fn days_present(saga: Saga, theme: Theme) -> List<Date> {
  family = saga.family
  seen = family.events.filter(
    event => event.deed.witnesses.has(saga.heir()) and event.deed.way.theme == theme
  )
  heard = family.tellings.filter(
    telling => telling.listeners.has(saga.heir())
      and family.events[telling.event].deed.way.theme == theme
  )

  seen.map(event => event.date) + heard.map(telling => telling.date)
}

// Says what the narrator has to do with a thread, other than the one behind their own trait.
fn kind_of_thread(saga: Saga, first_day: EventId) -> Text {
  family = saga.family
  if family.events[first_day].deed.actor == saga.heir() {
    "A thread of my own making"
  } else if family.lessons.any(
    lesson => lesson.child == saga.heir() and family.first_day(lesson) == first_day
  ) {
    "A thread that has tugged at me too"
  } else {
    "A thread that isn't mine"
  }
}

// Returns the traits of everyone but the narrator, eldest first.
fn relatives_traits(saga: Saga, theme: Theme) -> List<Leaning> {
  var traits = List<Leaning>()
  for id in 0..saga.family.people.size {
    if id == saga.heir() { continue }
    if saga.family.leaning(id, theme) is some(leaning) { traits.push(leaning) }
  }

  traits
}

fn confession(saga: Saga, leaning: Leaning) -> Text {
  way = leaning.origin.way
  var text = "{habit(way)} Call it {way.name}."
  if saga.family.overcoming(saga.heir(), way.theme) is some(event) {
    date = in_words(saga.family.events[event].date)
    text += " I got the better of it on {date}, but I know where it came from."
  }

  text
}

table habit(way: Way) -> Str {
  :thrift      => "I keep string, and I count my change twice."
  :daring      => "I can't hold a banknote without wanting to plant it."
  :rootedness  => "I feel ill in railway stations, even when I'm only meeting someone."
  :wandering   => "I have never unpacked the last box."
  :peacemaking => "I apologize to people who tread on my foot."
  :pride       => "I would sooner lose a friend than an argument, and have."
  :reserve     => "At parties I am to be found in the kitchen, drying glasses."
  :festivity   => "I have been known to give a party for a new boiler."
}

// Tells how one child came by one lesson.
fn link(saga: Saga, lesson: Lesson) -> Text {
  child = saga.family.people[lesson.child]
  event = saga.family.events[lesson.event]
  voice = third_person(saga, lesson.event)
  is_narrator = lesson.child == saga.heir()
  (name, pronoun) = if is_narrator { ("I", "I") } else { (child.name[..], child.sex.subject) }

  deed = "my {retelling.deed(saga, saga.generation(), lesson.event)}"
  var text = "On {in_words(lesson.date)} {name} was {child.age(lesson.date)}, and "
  text += match lesson.source {
    :witnessed => "was there when {deed}."
    :told => "was told how, back in {event.date.year}, {deed}."
  }

  text += " {retelling.results(saga, lesson.event, lesson.date, voice)} "
  verdict = sayings.verdict(saga.family, lesson)
  text += "{verdict}, and {pronoun} drew the moral: {sayings.motto(saga.family, lesson)}"

  (_, late_then) = saga.results_on(lesson.event, lesson.date)
  (_, late_now) = saga.results_on(lesson.event, saga.family.today)
  if late_then is none and late_now is some(late) {
    text += " {retelling.hindsight(late, voice)} But the lesson had set."
  }

  text
}

// `step` counts the links back from the narrator, so that the wording doesn't repeat.
fn motive(saga: Saga, id: EventId, step: Int) -> Text? {
  event = saga.family.events[id]
  actor = saga.family.people[event.deed.actor]
  match event.motive {
    :free => none
    :habit(_) if step == 0 => "But {actor.name} was only doing what came easily."
    :habit(_) if step == 1 => "And {actor.name}, too, had been a child once."
    :habit(_) => "Even {actor.name} had it from somewhere."
    :defiance(_, years) => "That choice cost {actor.name} {sayings.years(years)} of "
      + "{actor.sex.possessive} life, because it went against something older."
  }
}

fn beginning(saga: Saga, id: EventId) -> Text {
  event = saga.family.events[id]
  actor = saga.family.people[event.deed.actor]
  "And there the thread ends, for no lesson had a hold on {actor.name} that day. It began in "
    + "{saga.tales[id].place}, on {in_words(event.date)}, when {actor.sex.subject} was "
    + "{actor.age(event.date)} and could just as well have done the other thing."
}

fn other_beginning(saga: Saga, id: EventId) -> Text {
  event = saga.family.events[id]
  deed = if event.deed.actor == saga.heir() {
    first_person.fill("<you> {saga.tales[id].deed}")
  } else {
    "my {retelling.deed(saga, saga.generation(), id)}"
  }

  "began in {saga.tales[id].place}, on {in_words(event.date)}, when {deed}."
}

// Names the relatives whose traits go back to this day.
fn heirs_of(saga: Saga, traits: [Leaning], first_day: EventId) -> Text {
  lessons =
    traits.map(each => each.origin).filter(origin => saga.family.first_day(origin) == first_day)
  var clauses = List<Text>()
  for way in Way.all {
    holders = lessons
      .filter(lesson => lesson.way == way)
      .map(lesson => "my {relative(saga, saga.generation(), lesson.child)}")
    if not holders.is_empty() { clauses.push("the {way.name} of {listed(holders)}") }
  }

  if clauses.is_empty() {
    ""
  } else {
    " From that day came {clauses.join("; and, the other way, ")}."
  }
}

fn write_ending(edit page: Page, saga: Saga) {
  page.heading("The Shoes", "-")
  if saga.family.people[saga.heir()].parent is some(parent) {
    page.paragraph(last_word_on(saga, parent))
  }

  paid = saga.family.events.sum(event => event.motive.price())
  page.paragraph(
    if paid == 0 {
      "Not one of us ever went against the grain. I tried the brown shoes on last night, "
        + "and they fit as if I had never worn any others."
    } else {
      "Between us we have paid {sayings.years(paid)} of life to do what didn't come naturally. "
        + "I tried the brown shoes on last night. They pinch, but it turns out that you can "
        + "walk in them in any direction."
    }
  )
}

fn last_word_on(saga: Saga, parent_id: PersonId) -> Text {
  parent = saga.family.people[parent_id]
  who = "My {relative(saga, saga.generation(), parent_id)}"
  if parent.is_alive(saga.family.today) {
    "{who}, who is {parent.age(saga.family.today)}, has read these pages, and says "
      + "that it wasn't like that at all."
  } else {
    "{who} died in {parent.dies.year}, before I had thought of the right questions."
  }
}
