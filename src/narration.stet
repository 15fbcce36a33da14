// Tells the player what has happened, and puts the next question.
import time { Date }
import ./calendar { in_words }
import ./family { EventId, Lesson, Motive, PersonId }
import ./kinship { relative }
import ./lives
import ./names
import ./page { Page, listed }
import ./retelling { third_person }
import ./saga { Absence, Dilemma, Evening, News, Offer, Question, Refusal, Saga }
import ./sayings
import ./scenes { second_person }
import ./visits
import ./ways { Theme }

pub fn report(edit page: Page, saga: Saga, all_news: [News]) {
  for i, news in all_news {
    if is_in_year_list(news) and (i == 0 or not is_in_year_list(all_news[i - 1])) { page.gap() }
    match news {
      :life_began(generation) => introduce(edit page, saga, generation)
      :chose(event, estranged) => report_choice(edit page, saga, event, estranged)
      :learned(lessons) => report_lessons(edit page, saga, lessons)
      :late_result(event) => report_late_result(edit page, saga, event)
      :sibling_chose(event) => report_sibling_choice(edit page, saga, event)
      :told(event, date) => page.paragraph(
        "You tell what came of it. {retelling.results(saga, event, date, second_person)}"
      )
      :guest_told(event) => report_guest(edit page, saga, event)
      :kept_silent =>
        page.paragraph("You say that nothing ever happened to you, and that it's late.")
      :missed_evening(elder, date) => report_missed_evening(edit page, saga, elder, date)
      :married(marriage) =>
        note_year(edit page, marriage.date, "You marry {name(saga, marriage.spouse)}.")
      :born(id) => {
        child = saga.family.people[id]
        note_year(edit page, child.born, "Your {child.sex.child} {child.name} is born.")
      }
      :died(id) => {
        person = saga.family.people[id]
        note_year(
          edit page,
          person.dies,
          "Your {relative(saga, saga.generation(), id)} dies, aged {person.age(person.dies)}.",
        )
      }
    }
  }
}

fn is_in_year_list(news: News) -> Bool {
  news is :late_result(_)
    | :sibling_chose(_)
    | :missed_evening(_, _)
    | :married(_)
    | :born(_)
    | :died(_)
}

fn note_year(edit page: Page, date: Date, text: Str) { page.item("  {date.year}  ", text) }

fn introduce(edit page: Page, saga: Saga, generation: Int) {
  person = saga.family.people[saga.lives[generation].person]
  page.heading("{person.name} {names.surname}, born {in_words(person.born)}".upper_ascii(), "=")
  page.paragraph(lives.scripts[generation].opening.replace("\n", " "))
}

fn report_choice(edit page: Page, saga: Saga, id: EventId, estranged: PersonId?) {
  event = saga.family.events[id]
  page.paragraph(second_person.sentence(saga.tales[id].results.first))
  if event.motive is :defiance(_, years) {
    page.paragraph(
      "You have overcome it, and it won't hold you again. {sayings.strain(event.deed.way)} "
        + "It has taken {sayings.years(years)} off your life."
    )
  }

  if estranged is some(sibling) {
    page.paragraph("You and {name(saga, sibling)} are no longer speaking.")
  }
}

fn report_late_result(edit page: Page, saga: Saga, id: EventId) {
  (_, some(late)) = saga.results_on(id, saga.family.today) else panic("it isn't reported early")
  text = "More came of {saga.tales[id].title}. {second_person.sentence(late.text)}"
  note_year(edit page, late.date, text)
}

fn report_sibling_choice(edit page: Page, saga: Saga, id: EventId) {
  event = saga.family.events[id]
  origin = event.motive.origin() else panic("a brother or sister only acts on a trait")
  result = third_person(saga, id).sentence(saga.tales[id].results.first)
  note_year(edit page, event.date, "Your {retelling.deed(saga, saga.generation(), id)}. {result}")
  page.item("        ", "[{event.deed.way.name}, from {saga.tales[origin.event].title}]")
}

fn report_guest(edit page: Page, saga: Saga, id: EventId) {
  guest = saga.family.events[id].deed.actor
  voice = third_person(saga, id)
  page.paragraph(
    "Your {relative(saga, saga.generation(), guest)} sits down with the children, and tells how "
      + "{saga.family.people[guest].sex.subject} {voice.fill(saga.tales[id].deed)}. "
      + voice.sentence(saga.tales[id].results.first)
  )
}

fn report_missed_evening(edit page: Page, saga: Saga, id: PersonId, date: Date) {
  elder = saga.family.people[id]
  note_year(
    edit page,
    date,
    "The children are old enough for their grand{elder.sex.parent}'s stories, but the chair by the "
      + "stove is empty. {elder.name} spent those years going against the grain.",
  )
}

fn report_lessons(edit page: Page, saga: Saga, lessons: [Lesson]) {
  children = lessons.map(lesson => {
    child = saga.family.people[lesson.child]
    "{child.name} ({child.age(lesson.date)})"
  })

  lesson = lessons[0]
  verb = if lesson.source == :witnessed { "saw" } else { "heard" }
  verdict = if sayings.is_copy(saga.family, lesson) {
    "worked, and will copy it"
  } else {
    "hurt, and will rebel"
  }

  page.gap()
  page.item("  * ", "{listed(children)} {verb} that it {verdict}:")
  page.item("    ", sayings.motto(saga.family, lesson))
}

pub fn ask(edit page: Page, saga: Saga, question: Question) {
  match question {
    :dilemma(dilemma) => ask_dilemma(edit page, saga, dilemma)
    :story(evening) => ask_story(edit page, saga, evening)
    :heir(children) => ask_heir(edit page, saga, children)
    :invitation(offers, _) => ask_invitation(edit page, saga, offers)
  }
}

pub table explain_refusal(refusal: Refusal) -> Text {
  :grandparents_evening =>
    "This evening is for the grandparent's stories, so nobody else is invited."
  :already_inviting     => "You are already deciding whom to invite."
  :had_guest            => "You have had your visit, and there is only one in each life."
  :no_listener          => "You have no child of 5 to 17 to hear a story."
  :no_story             => "No brother or sister of yours has a story to tell."
  :over                 => "The story is over."
  :unknown_name         => "You have no brother or sister of that name."
  :storyless(guest)     => "{guest} has no story to tell."
}

fn ask_invitation(edit page: Page, saga: Saga, offers: [Offer]) {
  children = saga.family.children(saga.life().person).map(child => with_age(saga, child))
  open_scene(edit page, saga, visits.title)
  page.paragraph(
    "There is room for one more chair, and {listed(children)} would all be there to listen. "
      + "Which story should they hear?"
  )

  page.gap()
  for i, offer in offers {
    guest = name(saga, saga.guest(offer))
    number = "  {i + 1}. "
    match offer {
      :story(id) => {
        year = saga.family.events[id].date.year
        page.item(number, "{year}: Your {retelling.deed(saga, saga.generation(), id)}.")
        page.item("     ", describe_teaching(saga, id))
        if saga.must_make_up(offer) {
          page.item("     ", "[You must make it up with {guest} first]")
        }
      }
      :making_up(_) => page.item(number, "Make it up with {guest}, who has no story to tell.")
    }

    motive = saga.motive_for_accepting(offer)
    if describe_motive(saga, motive) is some(note) { page.item("     ", note) }
  }

  page.item("  {offers.size + 1}. ", "Not today.")
}

fn describe_teaching(saga: Saga, id: EventId) -> Text {
  deed = saga.family.events[id].deed
  verdict = if deed.outcome.looks_good(saga.family.today) {
    "It went well"
  } else {
    "It went badly"
  }

  "[{verdict}, and would teach {deed.teaches(saga.family.today).name}]"
}

fn ask_story(edit page: Page, saga: Saga, evening: Evening) {
  teller = saga.family.people[evening.teller]
  listeners = listed(evening.listeners.map(child => with_age(saga, child)))
  if evening.teller == saga.life().person {
    open_scene(edit page, saga, "After Closing")
    page.paragraph(
      "{listeners} has stayed to sweep up, and asks, without looking at you, whether you ever did "
        + "anything that you still think about."
    )
  } else {
    open_scene(edit page, saga, "The Chair by the Stove")
    page.paragraph(
      "Your {teller.sex.parent} has come for midwinter, and {listeners} want a story. For this one "
        + "evening you are {teller.name} again, and {teller.age(saga.family.today)} years old."
    )
  }

  page.gap()
  for i, id in evening.events {
    event = saga.family.events[id]
    tale = saga.tales[id]
    page.item("  {i + 1}. ", "{event.date.year}: {second_person.sentence("<you> {tale.deed}")}.")
    page.item("     ", describe_teaching(saga, id))
  }

  page.item("  {evening.events.size + 1}. ", "Keep it all to yourself.")
}

fn ask_heir(edit page: Page, saga: Saga, children: [PersonId]) {
  open_scene(edit page, saga, "The Brown Shoes")
  question = if saga.is_last_life() {
    "Who will write it all down?"
  } else {
    "Whose life will you live next?"
  }

  page.paragraph(
    "Your turning points are behind you. {legacy(saga)} You take down the brown shoes, give them a "
      + "polish, and look at your children, each with the lessons that stuck, and the years "
      + "that it would cost to go against them. {question}"
  )

  for i, child in children {
    person = saga.family.people[child]
    leanings = saga.family.leanings(child)
    page.gap()
    page.item("  {i + 1}. ", "{person.name}, {person.age(saga.family.today)}")
    if leanings.is_empty() { page.item("     ", "Nothing has stuck.") }
    for leaning in leanings {
      page.item(
        "     ",
        "{sayings.trait_name(leaning)}: {sayings.motto(saga.family, leaning.origin)}",
      )
    }
  }
}

type Fortune = good | mixed | bad

// Sums up how the player's choices about these themes have ended.
fn fortune(saga: Saga, themes: [Theme]) -> Fortune {
  deeds = saga.family.events
    .map(event => event.deed)
    .filter(deed => deed.actor == saga.life().person and themes.has(deed.way.theme))
  successes = deeds.count(deed => deed.outcome.looks_good(saga.family.today))
  if successes == deeds.size { :good } else if successes == 0 { :bad } else { :mixed }
}

fn legacy(saga: Saga) -> Text {
  means = match fortune(saga, [:money, :home]) {
    :good => "money in the bank"
    :mixed => "just enough to get by"
    :bad => "a drawer full of bills"
  }

  warmth = match fortune(saga, [:quarrels, :celebrations]) {
    :good => "a table that people are glad to come back to"
    :mixed => "one or two subjects that are never mentioned"
    :bad => "a house where the clock is very loud"
  }

  "They have left you with {means}, and {warmth}."
}

fn open_scene(edit page: Page, saga: Saga, title: Str) {
  today = saga.family.today
  age = saga.family.people[saga.life().person].age(today)
  page.heading(title, "-")
  page.item("", "{saga.home()}, {in_words(today)}. You are {age}.")
}

fn ask_dilemma(edit page: Page, saga: Saga, dilemma: Dilemma) {
  Dilemma { scene, cast, .. } = dilemma
  player = saga.life().person
  open_scene(edit page, saga, scene.title)
  page.paragraph(cast.fill("{scene.setup} {scene.choices[dilemma.hinted].sign}"))
  if not saga.family.children(player).is_empty() { page.paragraph(audience(saga, dilemma)) }

  page.gap()
  for i, choice in scene.choices {
    page.item("  {i + 1}. ", cast.fill(choice.label))
    if describe_motive(saga, saga.family.motive_for(player, choice.way)) is some(note) {
      page.item("     ", note)
    }
  }
}

fn audience(saga: Saga, dilemma: Dilemma) -> Text {
  watching = dilemma.present.map(child => with_age(saga, child))
  var text: Text = if watching.is_empty() {
    "No child is watching."
  } else {
    "Watching: {listed(watching)}."
  }

  for (child, absence) in dilemma.absent {
    text += " {with_age(saga, child)} is {whereabouts(absence)}."
  }

  text
}

table whereabouts(absence: Absence) -> Str {
  :asleep      => "asleep"
  :with_cousin => "out with a cousin"
  :neighbors   => "at the neighbors'"
  :unwell      => "in bed with a cold"
}

fn describe_motive(saga: Saga, motive: Motive) -> Text? {
  person = saga.family.people[saga.life().person]
  match motive {
    :free => none
    :habit(origin) => "[Easy] {sayings.motto(saga.family, origin)}"
    :defiance(origin, years) => {
      last_age = person.age(person.dies)
      "[Costs {sayings.years(years)}: you'd live to {last_age - years}, not {last_age}] "
        + "It goes against what you took from {saga.tales[origin.event].title} "
        + "when you were {person.age(origin.date)}."
    }
  }
}

fn name(saga: Saga, person: PersonId) -> Str { saga.family.people[person].name }

fn with_age(saga: Saga, child: PersonId) -> Text {
  person = saga.family.people[child]
  today = saga.family.today
  note = if person.is_too_young(today) { ", too young to understand" } else { "" }
  "{person.name} ({person.age(today)}{note})"
}
