import ./family { Source }
import ./testing/model {
  birthdays, may_invite, not_speaking_to, seemed_to_work, storyless_quarrel, town_after,
  true_origin, was_played,
}
import ./testing/players { Answers }
import ./testing/playing { Turn, storyless_quarrels, turns }
import ./testing/reading { expect_reads }
import ./testing/wording {
  actor_of, and_list, by_sex, deed_of_kin, kin, late_words, moral, results_by, said_of,
  sentence_about, years, you,
}
import ./ways { Way }

test "a life's legacy follows how its choices ended" (seed: Int, is_lucky: Bool) {
  var saga = Saga(seed)
  while saga.question is some(question) and question is not :heir(_) {
    lucky = if question is :dilemma(dilemma) { dilemma.lucky } else { 0 }
    saga.answer(if is_lucky { lucky } else { 1 - lucky })
  }

  expect legacy(saga)
    == if is_lucky {
      "They have left you with money in the bank, and a table that people are glad to come back to."
    } else {
      "They have left you with a drawer full of bills, and a house where the clock is very loud."
    }
}

fn heading(saga: Saga, title: Str) -> Text {
  family = saga.family
  age = birthdays(family.people[saga.life().person].born, family.today)
  "{title} --- {town_after(saga, family.events.size)}, {in_words(family.today)}. You are {age}."
}

fn prompt(saga: Saga, choices: Int) -> Text {
  if may_invite(saga) {
    "Choose 1-{choices}, or type why, family, invite, help or quit."
  } else {
    "Choose 1-{choices}, or type why, family, help or quit."
  }
}

fn child_today(saga: Saga, id: PersonId) -> Text {
  child = saga.family.people[id]
  age = birthdays(child.born, saga.family.today)
  if age < 5 { "{child.name} ({age}, too young to understand)" } else { "{child.name} ({age})" }
}

// Names the witnesses that the record has once the choice is made, and then the other children.
fn watchers(turn: Turn) -> Text? {
  saga = turn.before
  children = saga.family.children(saga.life().person)
  if children.is_empty() { return none }

  witnesses = turn.after.family.events[saga.family.events.size].deed.witnesses
  var text: Text = if witnesses.is_empty() {
    "No child is watching."
  } else {
    "Watching: {and_list(witnesses.map(child => child_today(saga, child)))}."
  }

  for child in children.filter(child => not witnesses.has(child)) {
    text += " {child_today(saga, child)} is ~."
  }

  text
}

// Makes the choice in a copy of the game, and returns the note that would be true of it.
fn true_note(saga: Saga, answer: Int) -> Text {
  var tried = copy saga
  tried.answer(answer)
  player = saga.family.people[saga.life().person]
  lifespan = birthdays(player.born, player.dies)
  shortened = birthdays(player.born, tried.family.people[saga.life().person].dies)

  match tried.family.events[saga.family.events.size].motive {
    :free => ""
    :habit(origin) => " [Easy] {moral(saga, origin)}"
    :defiance(origin, _) => " [Costs {years(lifespan - shortened)}: you'd live to {shortened}, "
      + "not {lifespan}] It goes against what you took from {saga.tales[origin.event].title} "
      + "when you were {birthdays(player.born, origin.date)}."
  }
}

test "a turning point shows its hint, who is watching, and what each choice really costs" (
  seed: Int,
  answers: Answers,
) {
  for turn in turns(seed, answers) {
    :dilemma(Dilemma { scene, cast, hinted, .. }) = turn.question else continue
    var expected: List<Text> = [
      heading(turn.before, scene.title),
      "{cast.fill(scene.setup)} {cast.fill(scene.choices[hinted].sign)}",
    ]

    if watchers(turn) is some(text) { expected.push(text) }
    [first, second] = scene.choices.map(choice => cast.fill(choice.label)) else panic("two choices")
    expected.push("1. {first}{true_note(turn.before, 0)} 2. {second}{true_note(turn.before, 1)}")
    expect_reads(turn.asked, expected + [prompt(turn.before, 2)])
  }
}

const weekdays: List<Text> = [
  "Monday", "Tuesday", "Wednesday", "Thursday", "Friday", "Saturday", "Sunday",
]

// Each has its month and its day.
const fixed_days: List<(Text, Int, Int)> = [
  ("New Year", 1, 1),
  ("longest day", 6, 21),
  ("Crispin's Day", 10, 25),
  ("longest night", 12, 21),
  ("Christmas", 12, 25),
]

test "a weekday, month or feast that a scene or its first result names agrees with its date" (
  seed: Int,
  answers: Answers,
) {
  for turn in turns(seed, answers) {
    if turn.question is not :dilemma(_) { continue }
    today = turn.before.family.today
    text = (turn.asked + [turn.followed[0]]).join(" ")
    for i, name in weekdays {
      // "That Sunday" is the one that came next.
      if text.replace("That {name}", "").contains(name) { expect today.weekday() == i + 1 }
    }

    // These are whole words, since a child may be called Maya.
    words = text.split_in(ascii_set_where(c => not c.is_letter())).list()
    for i, name in time.month_names {
      if words.has(name) { expect today.month == i + 1 }
    }

    for (name, month, day) in fixed_days {
      if text.contains(name) { expect today.month == month and today.day == day }
    }
  }
}

table strain_mentions(way: Way) -> Str {
  :thrift      => "spending it"
  :daring      => "adding it up"
  :rootedness  => "a train"
  :wandering   => "at home"
  :peacemaking => "didn't say"
  :pride       => "hands shake"
  :reserve     => "to sing"
  :festivity   => "smile"
}

fn what_the_choice_did(turn: Turn) -> List<Text> {
  Turn { before, after, .. } = turn
  id = before.family.events.size
  player = before.life().person
  paid = before.family.people[player].dies.year - after.family.people[player].dies.year
  var texts: List<Text> = [sentence_about(you, after.tales[id].results.first)]
  if paid > 0 {
    strain = strain_mentions(after.family.events[id].deed.way)
    texts.push("You have overcome it, ~{strain}~. It has taken {years(paid)} off your life.")
  }

  if not_speaking_to(before) is none and not_speaking_to(after) is some(sibling) {
    texts.push("You and {after.family.people[sibling].name} are no longer speaking.")
  }

  texts + what_was_learned(turn, :witnessed)
}

fn what_the_answer_did(turn: Turn) -> List<Text> {
  Turn { before, after, .. } = turn
  match turn.question {
    :dilemma(_) => what_the_choice_did(turn)
    :story(_) => if after.family.tellings.get(before.family.tellings.size) is some(telling) {
      ["You tell what came of it. {results_by(after, telling.event, telling.date, you)}"]
    } else {
      ["You say that nothing ever happened to you, ~"]
    }
    :invitation(offers, _) => {
      offer = offers.get(turn.answer) else return []
      :story(id) = offer else return what_the_choice_did(turn)
      guest = after.family.events[id].deed.actor
      deed = said_of(actor_of(after, id), after.tales[id].deed)
      result = sentence_about(actor_of(after, id), after.tales[id].results.first)
      told = "Your {kin(after, after.life().person, guest)} ~ tells how "
        + "{by_sex(after.family.people[guest], "she", "he")} {deed}. {result}"
      if not_speaking_to(before) == guest { what_the_choice_did(turn) + [told] } else { [told] }
    }
    :heir(_) if after.question is none => []
    :heir(children) => {
      heir = after.family.people[children[turn.answer]]
      [
        "{heir.name} Marlow, born {in_words(heir.born)} ===".upper_ascii(),
        lives.scripts[before.lives.size].opening.replace("\n", " "),
      ]
    }
  }
}

// Returns one paragraph, or none if nothing was learned in this way.
fn what_was_learned(turn: Turn, source: Source) -> List<Text> {
  saga = turn.after
  lessons =
    saga.family.lessons[turn.before.family.lessons.size..].filter(each => each.source == source)
  first = lessons.first() else return []
  expect lessons.all(lesson => lesson.event == first.event and lesson.way == first.way)

  children = and_list(lessons.map(lesson => child_today(turn.before, lesson.child)))
  verb = if source == :witnessed { "saw" } else { "heard" }
  verdict = if seemed_to_work(saga, first) {
    "worked, and will copy it"
  } else {
    "hurt, and will rebel"
  }

  ["* {children} {verb} that it {verdict}: {moral(saga, first)}"]
}

// Lists in order all that has happened to the family after a day, as the player would be told it.
fn chronicle(saga: Saga, since: Date) -> List<(Date, Text)> {
  people = saga.family.people
  var entries = List<(Date, Text)>()
  for id, person in people {
    if person.dies <= since or person.dies > saga.family.today { continue }
    age = birthdays(person.born, person.dies)
    entries.push((person.dies, "Your {kin(saga, saga.life().person, id)} dies, aged {age}."))
  }

  for id, event in saga.family.events {
    day = event.deed.outcome.late_date else continue
    late = sentence_about(you, late_words(saga, id))
    entries.push((day, "More came of {saga.tales[id].title}. {late}"))
  }

  for id, event in saga.family.events {
    if was_played(saga, event) or event.date <= since { continue }
    origin = true_origin(saga.family.lessons, event.deed.actor, event.deed.way.theme)
      else panic("a sibling acts on a trait")
    deed = deed_of_kin(saga, saga.life().person, id)
    result = sentence_about(actor_of(saga, id), saga.tales[id].results.first)
    tag = "[{origin.way.name}, from {saga.tales[origin.event].title}]"
    entries.push((event.date, "Your {deed}. {result} {tag}"))
  }

  if saga.life().marriage is some(marriage) {
    entries.push((marriage.date, "You marry {people[marriage.spouse].name}."))
  }

  for child in people.filter(person => person.parent == saga.life().person) {
    entries.push((child.born, "Your {by_sex(child, "daughter", "son")} {child.name} is born."))
  }

  var unread = copy saga
  for news in unread.take_news() {
    :missed_evening(id, day) = news else continue
    title = by_sex(people[id], "grandmother", "grandfather")
    entries.push((day, "The children ~ their {title}'s stories, ~. {people[id].name} spent ~."))
  }

  entries.filter(entry => since < entry.0 <= saga.family.today).sorted_by(entry => entry.0)
}

fn the_years_between(turn: Turn) -> Text? {
  // The memoir's family tree covers the years after the last question.
  if turn.after.question is none { return none }
  entries = chronicle(turn.after, turn.before.family.today)
  if entries.is_empty() { return none }
  entries.map(entry => "{entry.0.year} {entry.1}").join(" ")
}

fn expect_true_news(turn: Turn) {
  var expected = what_the_answer_did(turn) + what_was_learned(turn, :told)
  if the_years_between(turn) is some(text) { expected.push(text) }
  expect_reads(turn.followed, expected)
}

test "an answer is followed by its result, its price, its lessons and all that happened next" (
  seed: Int,
  answers: Answers,
) {
  for turn in turns(seed, answers) { expect_true_news(turn) }
}

test "any story that can be told gives every result that has come, and none that hasn't" (
  seed: Int,
  answers: Answers,
) {
  for turn in turns(seed, answers) {
    if turn.question is not :story(_) | :invitation(_, _) { continue }
    for answer in 0..turn.question.answer_count() {
      var saga = copy turn.before
      saga.answer(answer)
      telling = saga.family.tellings.get(turn.before.family.tellings.size) else continue
      tale = saga.tales[telling.event]
      deed = saga.family.events[telling.event].deed
      teller = if turn.question is :story(_) { you } else { actor_of(saga, telling.event) }
      told = turn.reply("{answer + 1}")
          .first_where(text => text.starts_with("You tell ") or text.contains(" and tells how "))
        else panic("the story is printed")
      expect told.contains(sentence_about(teller, tale.results.first))
      if tale.results.late is some(late) and deed.outcome.late_date is some(day) {
        expect told.contains(sentence_about(teller, late)) == (day <= telling.date)
      }
    }
  }
}

// Tells the story in a copy of the game, and returns the line that would be true of it.
fn true_offer(saga: Saga, answer: Int) -> Text {
  var tried = copy saga
  tried.answer(answer)
  lesson = tried.family.lessons[saga.family.lessons.size]
  deed = sentence_about(you, "<you> {saga.tales[lesson.event].deed}")
  verdict = if seemed_to_work(saga, lesson) { "well" } else { "badly" }
  "{answer + 1}. {saga.family.events[lesson.event].date.year}: {deed}. "
    + "[It went {verdict}, and would teach {lesson.way.name}]"
}

test "an evening shows who is listening, and what each story would really teach" (
  seed: Int,
  answers: Answers,
) {
  for turn in turns(seed, answers) {
    :story(evening) = turn.question else continue
    saga = turn.before
    teller = saga.family.people[evening.teller]
    age = birthdays(teller.born, saga.family.today)
    listeners = and_list(evening.listeners.map(child => child_today(saga, child)))
    opening: List<Text> = if evening.teller == saga.life().person {
      [heading(saga, "After Closing"), "{listeners} has stayed ~"]
    } else {
      [
        heading(saga, "The Chair by the Stove"),
        "Your {by_sex(teller, "mother", "father")} has come for midwinter, and {listeners} want ~ "
          + "you are {teller.name} again, and {age} years old.",
      ]
    }

    count = saga.family.events.count(event => event.deed.actor == evening.teller)
    offers = List.filled_by(count, answer => true_offer(saga, answer)).join(" ")
    expect_reads(
      turn.asked,
      opening + ["{offers} {count + 1}. Keep it all to yourself.", prompt(saga, count + 1)],
    )
  }
}

// Picks the story in a copy of the game, and returns the line that would be true of it.
fn true_invitation(saga: Saga, answer: Int, id: EventId) -> Text {
  var tried = copy saga
  tried.answer(answer)
  lesson = tried.family.lessons[tried.family.lessons.size - 1]
  expect lesson.event == id

  verdict = if seemed_to_work(saga, lesson) { "well" } else { "badly" }
  offer = "{answer + 1}. {saga.family.events[id].date.year}: "
    + "Your {deed_of_kin(saga, saga.life().person, id)}. "
    + "[It went {verdict}, and would teach {lesson.way.name}]"
  guest = saga.family.events[id].deed.actor
  if not_speaking_to(saga) != guest { return offer }
  "{offer} [You must make it up with {saga.family.people[guest].name} first]"
    + true_note(saga, answer)
}

fn expect_true_list(turn: Turn) {
  if turn.question is not :invitation(_, _) { return }
  saga = turn.before
  children = saga.family.children(saga.life().person).map(child => child_today(saga, child))
  var offers = List<Text>()
  for id, event in saga.family.events {
    if not saga.life().siblings.has(event.deed.actor) { continue }
    offers.push(true_invitation(saga, offers.size, id))
  }

  if storyless_quarrel(saga) is some(sibling) {
    offers.push(
      "{offers.size + 1}. Make it up with {saga.family.people[sibling].name}, who has no story to "
        + "tell.{true_note(saga, offers.size)}"
    )
  }

  expect_reads(turn.asked, [
    heading(saga, "A Place at the Table"),
    "~, and {and_list(children)} would ~",
    "{offers.join(" ")} {offers.size + 1}. Not today.",
    prompt(saga, offers.size + 1),
  ])
}

test "an invitation shows all the children, each sibling's story so far, and what it would teach" (
  seed: Int,
  answers: Answers,
) {
  for turn in turns(seed, answers) { expect_true_list(turn) }
}

test "making it up with somebody who has no story is listed last, and no story follows it" {
  for turn in storyless_quarrels() {
    expect_true_list(turn)
    expect_true_news(turn)
  }
}

// Picks by whether all, some or none of the player's choices about two themes have ended well.
fn by_fortune(saga: Saga, one: Theme, other: Theme, words: [Str; 3]) -> Text {
  var has_good = false, has_bad = false
  for event in saga.family.events {
    if event.deed.actor != saga.life().person { continue }
    if event.deed.way.theme != one and event.deed.way.theme != other { continue }
    if event.deed.outcome.looks_good(saga.family.today) { has_good = true } else { has_bad = true }
  }

  words[if not has_bad { 0 } else if has_good { 1 } else { 2 }]
}

// Lists the ways that this child would find easy, each with the price of its opposite.
fn true_traits(saga: Saga, child: PersonId) -> Text {
  traits = Way.all.filter_map(way => {
    :defiance(origin, price) = saga.family.motive_for(child, way.opposite()) else return none
    expect origin == true_origin(saga.family.lessons, child, way.theme)
    "{way.name} ({years(price)}): {moral(saga, origin)}"
  })

  if traits.is_empty() { "Nothing has stuck." } else { traits.join(" ") }
}

test "the choice of an heir shows each child's own traits and prices" (
  seed: Int,
  answers: Answers,
) {
  for turn in turns(seed, answers) {
    if turn.question is not :heir(_) { continue }
    saga = turn.before
    means = by_fortune(saga, :money, :home, ["money in the bank", "just enough", "bills"])
    warmth = by_fortune(saga, :quarrels, :celebrations, ["glad", "never mentioned", "very loud"])
    question = if turn.after.question is none { "write it all down" } else { "live next" }
    var expected: List<Text> = [
      heading(saga, "The Brown Shoes"),
      "~{means}~, and ~{warmth}~{question}?",
    ]
    for i, id in saga.family.children(saga.life().person) {
      child = saga.family.people[id]
      age = birthdays(child.born, saga.family.today)
      expected.push("{i + 1}. {child.name}, {age} {true_traits(saga, id)}")
      expect (turn.after.heir() == id) == (turn.answer == i)
    }

    expect_reads(turn.asked, expected + [prompt(saga, 3)])
  }
}
