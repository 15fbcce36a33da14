import ./testing/model { birthdays, day_it_began, seemed_to_work, town_after, true_origin }
import ./testing/players { Answers }
import ./testing/playing { fixed_turns, last_of, saga_after, turns }
import ./testing/reading { expect_reads, paragraphs }
import ./testing/wording {
  actor_of, and_list, by_sex, deed_of_kin, kin, late_words, me, moral, results_by, said_of,
  sentence, sentence_about, true_tree, years,
}

// Returns the paragraphs of one chapter, each on one line.
fn chapter(saga: Saga, theme: Theme) -> List<Text> {
  var page = Page()
  write_chapter(edit page, saga, theme)
  page.lines.join("\n").split_text("\n\n").map(paragraph => paragraph.replace("\n", " "))
}

fn expect_every_trait(saga: Saga, memoir: [Text]) {
  for id, person in saga.family.people {
    for theme in Theme.all {
      origin = true_origin(saga.family.lessons, id, theme) else continue
      date = in_words(saga.family.events[day_it_began(saga, origin)].date)

      // Making it up shares its day with a scene about another theme, so this is just one chapter.
      heading = memoir.find("On {sentence(theme.name)} ---") else panic("a theme has a chapter")
      rest = memoir[heading + 1..]
      end = rest.find_where(text => text.ends_with(" ---")) else panic("The Shoes comes last")
      about_day =
        rest[..end].filter(text => text.contains(" began in ") and text.contains(", on {date},"))
      expect about_day.size == 1
      if id == saga.heir() {
        expect about_day[0].starts_with("And there the thread ends")
        expect memoir[heading + 1].contains("Call it {origin.way.name}.")
      } else {
        (_, holders) = about_day[0].cut_text("the {origin.way.name} of ")
        expect holders is some(clause) and clause.cut(';').0.contains(person.name)
      }
    }
  }
}

test "wherever the game ends, everyone's every trait is named beside the day it began" (
  seed: Int,
  answers: Answers,
) {
  for turn in turns(seed, answers) {
    expect_every_trait(turn.before, turn.reply("quit"))
    if turn.after.question is none { expect_every_trait(turn.after, turn.reply(turn.typed())) }
  }
}

test "making it up and the scene that waited for it can each begin a thread on one day" {
  last = last_of(fixed_turns(23, "111111312, invite, 11111111111111111111111"))
  memoir = last.reply(last.typed())
  expect_every_trait(last.after, memoir)

  dates = memoir.filter_map(
    text => text
      .cut_text(" began in ").1
      ?.cut_text(", when ").0
      .cut_text(", on ").1
      .map(date => "{date}")
  )
  expect Set.of(dates).size < dates.size
}

// Returns the narrator's age each time that they saw or heard something about a theme.
fn ages_present(saga: Saga, theme: Theme) -> List<Int> {
  born = saga.family.people[saga.heir()].born
  var ages = List<Int>()
  for id, event in saga.family.events {
    if event.deed.way.theme != theme { continue }
    if event.deed.witnesses.has(saga.heir()) { ages.push(birthdays(born, event.date)) }
    for telling in saga.family.tellings {
      if telling.event == id and telling.listeners.has(saga.heir()) {
        ages.push(birthdays(born, telling.date))
      }
    }
  }

  ages
}

fn expect_no_false_denial(saga: Saga, theme: Theme) {
  own_beginnings = saga.family.lessons
    .filter(lesson => lesson.child == saga.heir() and lesson.way.theme == theme)
    .map(lesson => in_words(saga.family.events[day_it_began(saga, lesson)].date))
  ages = ages_present(saga, theme)

  var is_disowned = false
  for text in chapter(saga, theme) {
    if not text.starts_with("Another ") { is_disowned = text.contains("isn't mine") }
    if is_disowned {
      expect not own_beginnings.any(date => text.contains(", on {date},"))
    }

    if text.contains("I missed it") { expect ages.is_empty() }
  }
}

test "wherever the game ends, the narrator denies nothing that they saw or learned from" (
  seed: Int,
  answers: Answers,
) {
  for turn in turns(seed, answers) {
    for theme in Theme.all { expect_no_false_denial(turn.after, theme) }
  }
}

test "a saga can end at any question, and has a memoir once something has been handed down" {
  saga = saga_after(7, "2".repeat(each(0..32)))
  var page = Page()
  write(edit page, saga)
  expect page.lines.is_empty() == (saga.lives.size == 1 and saga.family.lessons.is_empty())
}

// Returns the whole memoir on one line.
fn memoir_of(saga: Saga) -> Text {
  var page = Page()
  write(edit page, saga)
  paragraphs(page).join(" ")
}

test "a player who quits with children in the house finds their traits in the memoir" {
  memoir = memoir_of(saga_after(9, "21112132111412"))
  expect memoir.contains(
    "20 February 1922, when I sent the stitching machine back in its crate. "
      + "From that day came the thrift of my son Leo."
  )

  // These two were too young for that, and have it from their grandfather's story.
  expect memoir.contains("the thrift of my daughter Greta and my son Dennis")
}

test "a founder who quits finds the children's traits in the memoir" {
  memoir = memoir_of(saga_after(39, "121212"))
  expect memoir.contains("A MEMOIR BY") and memoir.contains("my son Albert")
}

test "a narrator doesn't disown a thread that's behind two of the five years of their pride" {
  saga = saga_after(13, "111111111111113")
  about_watch = chapter(saga, :quarrels).filter(text => text.contains(", on 26 September 1892,"))
  expect about_watch is [text] and not text.contains("isn't mine")
}

test "a narrator who was there for the flood, aged 2, doesn't say that she missed it" {
  saga = saga_after(167, "1222213")
  expect not chapter(saga, :home).join(" ").contains("I missed it")
}

// The rest of this file works out from the record what a whole memoir has to say.

fn true_link(saga: Saga, lesson: Lesson) -> Text {
  child = saga.family.people[lesson.child]
  event = saga.family.events[lesson.event]
  is_mine = lesson.child == saga.heir()
  name: Text = if is_mine { "I" } else { child.name }
  pronoun: Text = if is_mine { "I" } else { by_sex(child, "she", "he") }
  how: Text = match lesson.source {
    :witnessed => "there when"
    :told => "told how, back in {event.date.year},"
  }

  actor = actor_of(saga, lesson.event)
  seen = results_by(saga, lesson.event, lesson.date, actor)
  verdict = if seemed_to_work(saga, lesson) { "seemed to work" } else { "hurt" }
  text =
    "On {in_words(lesson.date)} {name} was {birthdays(child.born, lesson.date)}, and was {how} "
      + "my {deed_of_kin(saga, saga.heir(), lesson.event)}. {seen} "
      + "It {verdict}, and {pronoun} drew the moral: {moral(saga, lesson)}"

  day = event.deed.outcome.late_date else return text
  if day <= lesson.date { return text }

  // The narrator can't know of a result that's still to come.
  expect day <= saga.family.today
  later = sentence_about(actor, late_words(saga, lesson.event))
  "{text} It looked different by {day.year}. {later} But the lesson had set."
}

// Tells a lesson, and then what lay behind it, all the way back to the day it began.
fn true_thread(saga: Saga, lesson: Lesson, step: Int = 0) -> List<Text> {
  event = saga.family.events[lesson.event]
  actor = saga.family.people[event.deed.actor]
  told = true_link(saga, lesson)
  match event.motive {
    :free => [
      told,
      "And there the thread ends, for no lesson had a hold on {actor.name} that day. It began in "
        + "{town_after(saga, lesson.event)}, on {in_words(event.date)}, when "
        + "{by_sex(actor, "she", "he")} was {birthdays(actor.born, event.date)} and could just as "
        + "well have done the other thing.{true_heirs(saga, lesson.event)}",
    ]
    :habit(older) => {
      wordings: List<Text> = [
        "But {actor.name} was only doing what came easily.",
        "And {actor.name}, too, had been a child once.",
        "Even {actor.name} had it from somewhere.",
      ]
      [told, wordings[step]] + true_thread(saga, older, step + 1)
    }
    :defiance(older, price) => {
      their = actor_of(saga, lesson.event).possessive
      cost = "That choice cost {actor.name} {years(price)} of {their} life, ~"
      [told, cost] + true_thread(saga, older, step + 1)
    }
  }
}

// Names each relative who has a trait that began on this day.
fn true_heirs(saga: Saga, day: EventId) -> Text {
  theme = saga.family.events[day].deed.way.theme
  var clauses = List<Text>()
  for way in [theme.ways().0, theme.ways().1] {
    var holders = List<Text>()
    for id in 0..saga.family.people.size {
      if id == saga.heir() { continue }
      origin = true_origin(saga.family.lessons, id, theme) else continue
      if origin.way == way and day_it_began(saga, origin) == day {
        holders.push("my {kin(saga, saga.heir(), id)}")
      }
    }

    if not holders.is_empty() { clauses.push("the {way.name} of {and_list(holders)}") }
  }

  match clauses {
    [one] => " From that day came {one}."
    [one, other] => " From that day came {one}; and, the other way, {other}."
    else => ""
  }
}

table habit_mentions(way: Way) -> Str {
  :thrift      => "my change"
  :daring      => "a banknote"
  :rootedness  => "railway stations"
  :wandering   => "the last box"
  :peacemaking => "apologize"
  :pride       => "an argument"
  :reserve     => "the kitchen"
  :festivity   => "give a party"
}

fn true_confession(saga: Saga, way: Way) -> Text {
  text = "~{habit_mentions(way)}~ Call it {way.name}."
  for event in saga.family.events {
    if event.deed.actor == saga.heir() and event.deed.way == way.opposite() {
      return "{text} I got the better of it on {in_words(event.date)}, ~"
    }
  }

  text
}

fn true_chapter(saga: Saga, theme: Theme) -> List<Text> {
  own = true_origin(saga.family.lessons, saga.heir(), theme)
  var texts: List<Text> = ["On {sentence(theme.name)} ---"]
  if own is some(origin) {
    texts += [true_confession(saga, origin.way)] + true_thread(saga, origin)
  } else if saga.lives.size == 1 {
    texts.push("Nobody handed me anything here.")
  } else if saga.family.lessons.any(each => each.child == saga.heir() and each.way.theme == theme) {
    texts.push("I was taught one thing and then its opposite, ~")
  } else if ages_present(saga, theme).any(age => age < 5) {
    texts.push("Here I seem to have been let off. I was there, but too young ~")
  } else if ages_present(saga, theme).any(age => age > 17) {
    texts.push("Here I seem to have been let off. I was there, but too old ~")
  } else {
    texts.push("Here I seem to have been let off. ~ I missed it.")
  }

  var last_kind = ""
  for id, event in saga.family.events {
    if event.deed.way.theme != theme or own.map(origin => day_it_began(saga, origin)) == id {
      continue
    }

    heirs = true_heirs(saga, id)
    if heirs.is_empty() { continue }
    (kind, deed): (Text, Text) = if event.deed.actor == saga.heir() {
      ("A thread of my own making", "I {said_of(me, saga.tales[id].deed)}")
    } else if saga.family.lessons.any(
      each => each.child == saga.heir() and day_it_began(saga, each) == id
    ) {
      ("A thread that has tugged at me too", "my {deed_of_kin(saga, saga.heir(), id)}")
    } else {
      ("A thread that isn't mine", "my {deed_of_kin(saga, saga.heir(), id)}")
    }

    subject: Text = if kind == last_kind { "Another" } else { kind }
    texts.push(
      "{subject} began in {town_after(saga, id)}, on {in_words(event.date)}, when {deed}.{heirs}"
    )
    last_kind = kind
  }

  texts
}

fn true_memoir(saga: Saga) -> List<Text> {
  family = saga.family
  narrator = family.people[saga.heir()]
  if narrator.parent is none and family.lessons.is_empty() { return [] }
  illusion = if narrator.parent is none { "my own affair" } else { "my own idea" }
  var texts: List<Text> = [
    "IN GRANDFATHER'S SHOES: A MEMOIR BY {narrator.name.upper_ascii()} MARLOW === "
      + "{town_after(saga, family.events.size)}, {in_words(family.today)}",
    "I am {birthdays(narrator.born, family.today)}, ~ {illusion}. ~",
  ]

  texts += true_tree(saga)
  for theme in Theme.all { texts += true_chapter(saga, theme) }

  texts.push("The Shoes ---")
  if narrator.parent is some(parent_id) {
    parent = family.people[parent_id]
    fate: Text = if family.today < parent.dies {
      ", who is {birthdays(parent.born, family.today)}, has read ~"
    } else {
      " died in {parent.dies.year}, ~"
    }

    texts.push("My {kin(saga, saga.heir(), parent_id)}{fate}")
  }

  paid = family.events.sum(event => event.motive.price())
  cost: Text = if paid == 0 {
    "Not one of us ever went against ~"
  } else {
    "Between us we have paid {years(paid)} of life ~"
  }

  texts + [cost]
}

fn expect_true_memoir(printed: [Text], saga: Saga, seed: Int) {
  expected = true_memoir(saga) + ["THE END. ~ --seed {seed}."]
  expect_reads(printed, expected)

  // No lesson is told where a pattern's ~ would let it pass unchecked.
  expect printed.join(" ").count("drew the moral") == expected.join(" ").count("drew the moral")
}

test "the closing memoir tells every generation of each thread as it happened, and nothing else" (
  seed: Int,
  answers: Answers,
) {
  last = last_of(turns(seed, answers))
  expect_true_memoir(last.reply(last.typed()), last.after, seed)
}

test "on quitting at any question, the memoir tells each thread so far, and nothing else" (
  seed: Int,
  answers: Answers,
) {
  for turn in turns(seed, answers) { expect_true_memoir(turn.reply("quit"), turn.before, seed) }
}
