// Helpers for the tests that hold the printed words to the family's record. They work out ages and
// wording for themselves, so that they can't share a mistake with the code that prints.
import time { Date }
import ./calendar { in_words }
import ./family { Event, EventId, Lesson, Person, PersonId }
import ./names
import ./page { Page }
import ./saga { Life, Question, Saga }
import ./session { Session }
import ./ways { Theme, Way }

pub data Answers {
  // There are enough of these for a whole game. Each is taken modulo the number of choices.
  numbers: [u8; 34],
  // How many chances to invite are passed up in each life after the founder's, before `invite` is
  // typed. Each is taken modulo 7, and a life has six chances at most, so 6 means never.
  delays: [u8; 3] = [6, 6, 6],
  // Making it up seldom comes by chance. This player makes the unlucky choice in each quarrel with
  // a sibling, and counts chances to invite only once that has estranged them. If that sibling has
  // no story, they take the answer that makes it up.
  is_quarrelsome: Bool = false,
}

// Says whether `invite` should work, going by the family's record.
pub fn may_invite(saga: Saga) -> Bool {
  has_story = saga.family.events.any(event => saga.life().siblings.has(event.deed.actor))
  guest_could_come(saga) and (has_story or not_speaking_to(saga) is not none)
}

// Says whether it's the player's own question, with a child to listen and the visit unused.
pub fn guest_could_come(saga: Saga) -> Bool {
  Life { person: player, siblings, .. } = saga.life()
  family = saga.family
  is_own_question = match saga.question {
    some(:dilemma(_) | :heir(_)) => true
    some(:story(evening)) => evening.teller == player
    else => false
  }

  is_own_question
    and family.people.any(
      child => child.parent == player and 5 <= birthdays(child.born, family.today) <= 17
    )
    and not family.tellings.any(telling => siblings.has(family.events[telling.event].deed.actor))
    and not family.choices_of(player).any(id => saga.tales[id].deed.contains("made it up"))
}

// One question of a game and its answer, both as they were printed and as they were recorded.
pub data Turn {
  session: Session,  // This is waiting for the answer.
  before: Saga,
  question: Question,
  asked: List<Text>,  // The question's paragraphs, from its heading to the prompt.
  answer: Int,
  after: Saga,
  followed: List<Text>,  // What was printed next, up to another question or the memoir.
}

// Plays a game by typing into a Session, and plays the same answers in a Saga beside it.
pub fn turns(seed: Int, answers: Answers) -> List<Turn> {
  var session = Session(seed), saga = Saga(seed), played = List<Turn>()
  var printed = paragraphs(session.open())
  var chances = [0; 3]
  for drawn in answers.numbers {
    if may_invite(saga) and (not answers.is_quarrelsome or not_speaking_to(saga) is not none) {
      life = saga.lives.size - 2
      if chances[life] == Int(answers.delays[life]) % 7 {
        expect saga.invite() is none
        printed = paragraphs(session.reply("invite"))
      }

      chances[life] += 1
    }

    question = copy saga.question else break
    waiting = copy session
    before = copy saga
    asked = copy printed[first_scene(printed)..]
    answer = if answers.is_quarrelsome
        and question is :dilemma(dilemma)
        and dilemma.scene.can_estrange {
      1 - dilemma.lucky
    } else if answers.is_quarrelsome
        and question is :invitation(offers, _)
        and storyless_quarrel(saga) is not none {
      offers.size - 1
    } else {
      Int(drawn) % question.answer_count()
    }

    saga.answer(answer)
    printed = paragraphs(session.reply("{answer + 1}"))
    followed = copy printed[..first_scene(printed)]
    played.push(Turn { session: waiting, before, question, asked, answer, after: saga, followed })
  }

  expect session.is_over() and saga.question is none
  played
}

// Returns the turns of some games in which the player falls out with a brother or sister who has
// made no choice, which is too rare to come by chance. In family 8606, nobody has a story.
// Each is played without `invite`, and again with it at the first chance after that quarrel.
pub fn storyless_quarrels() -> List<Turn> {
  var played = List<Turn>()
  for (seed, number) in [(36, 1), (60, 1), (167, 1), (925, 1), (2320, 1), (8606, 0), (8606, 3)] {
    var answers = Answers { numbers: [u8(number); 34], is_quarrelsome: true }
    unmended = turns(seed, answers)
    quarrel = unmended.first_where(turn => storyless_quarrel(turn.before) is not none)
      else panic("this game has such a quarrel")
    answers.delays[quarrel.before.lives.size - 2] = 0
    mended = turns(seed, answers)
    expect mended.any(turn => turn.question is :invitation(_, _))
    played += unmended + mended
  }

  played
}

// Returns the brother or sister to whom the player isn't speaking, if they have made no choice.
pub fn storyless_quarrel(saga: Saga) -> PersonId? {
  sibling = try not_speaking_to(saga)
  if saga.family.events.any(event => event.deed.actor == sibling) { none } else { sibling }
}

// Returns the reply that a player would get by typing this line instead of the answer.
pub fn Turn.reply(self, line: Str) -> List<Text> {
  var session = copy @session
  paragraphs(session.reply(line))
}

// Returns each paragraph on one line, with single spaces. A rule becomes "---" or "===".
pub fn paragraphs(page: Page) -> List<Text> {
  page.lines
    .split_where(line => line.is_empty())
    .filter(lines => not lines.is_empty())
    .map(lines => lines.join(" ").words().map(word => short_rule(word)).join(" "))
}

fn short_rule(word: Str) -> Text {
  if word.starts_with("---") or word.starts_with("===") { word.first_bytes(3) } else { word }
}

fn first_scene(printed: [Text]) -> Int {
  printed.find_where(text => text.contains(" --- ") or text.contains("A MEMOIR BY"))
    else panic("every page leads to a question or the memoir")
}

// Expects exactly these paragraphs, where a ~ stands for any wording that states no fact.
pub fn expect_reads(printed: [Text], patterns: [Text]) {
  read = List.filled_by(printed.size, i => {
    if patterns.get(i) is some(pattern) and fits(printed[i], pattern) {
      pattern
    } else {
      printed[i]
    }
  })

  for i in 0..max(read.size, patterns.size) { expect read.get(i) == patterns.get(i) }
}

fn fits(text: Str, pattern: Str) -> Bool {
  (fixed, after_gap) = pattern.cut('~')
  rest = text.strip_prefix(fixed) else return false
  tail = after_gap else return rest.is_empty()
  for skipped in 0..=rest.size {
    if fits(rest[skipped..], tail) { return true }
  }

  false
}

expect fits("a b c", "a b c") and fits("a b c", "a~c") and fits("a b c", "~ b ~")
expect not fits("a b c", "a b") and not fits("a b c", "a~b") and not fits("a b c", "b~")

// Counts birthdays one at a time.
pub fn birthdays(born: Date, day: Date) -> Int {
  var count = 0
  while Date.of(born.year + count + 1, born.month, born.day) is some(next) and next <= day {
    count += 1
  }

  count
}

pub fn years(count: Int) -> Text {
  if count == 1 { "1 year" } else { "{count} years" }
}

pub fn and_list(items: [Text]) -> Text {
  var text = ""
  for i, item in items {
    if i > 0 {
      text += if i == items.size - 1 { " and " } else { ", " }
    }

    text += item
  }

  text
}

// Returns the child's own words for a lesson, in quotes.
pub fn moral(saga: Saga, lesson: Lesson) -> Text {
  "\"{moral_of(saga.family.events[lesson.event].deed.way, seemed_to_work(saga, lesson))}\""
}

pub fn seemed_to_work(saga: Saga, lesson: Lesson) -> Bool {
  saga.family.events[lesson.event].deed.outcome.looks_good(lesson.date)
}

table moral_of(done: Way, worked: Bool) -> Str {
  :thrift      | true  => "What you keep keeps you."
  :thrift      | false => "I won't die with it all in a tin."
  :daring      | true  => "Money is for throwing at chances."
  :daring      | false => "Never stake what you can't lose."
  :rootedness  | true  => "Stay put, and things come round."
  :rootedness  | false => "Get out while you can."
  :wandering   | true  => "There is always a better town."
  :wandering   | false => "Nothing good is down that road."
  :peacemaking | true  => "Give a little, and keep everybody."
  :peacemaking | false => "Nobody is going to walk over me."
  :pride       | true  => "Stand up straight, and they back down."
  :pride       | false => "Being right isn't worth it."
  :reserve     | true  => "The best days are the quiet ones."
  :reserve     | false => "In my house there will be dancing."
  :festivity   | true  => "When in doubt, lay more places."
  :festivity   | false => "Somebody always pays for the music."
}

// Says whether a choice was a player's, and not a brother's or a sister's.
pub fn was_played(saga: Saga, event: Event) -> Bool {
  not saga.lives.any(life => life.siblings.has(event.deed.actor))
}

// Returns the brother or sister to whom the player isn't speaking, going by the words of their
// deeds.
pub fn not_speaking_to(saga: Saga) -> PersonId? {
  if saga.lives.size == 1 { return none }
  var estranged: PersonId? = none
  for id, event in saga.family.events {
    if event.deed.actor != saga.life().person { continue }
    deed = saga.tales[id].deed
    sibling = saga.life().siblings.first_where(each => deed.contains(saga.family.people[each].name))
      else continue
    if event.deed.way == :pride and not event.deed.outcome.began_well { estranged = sibling }
    if deed.contains("made it up") { estranged = none }
  }

  estranged
}

// Returns the town that the family was living in after this many of its events.
pub fn town_after(saga: Saga, event_count: Int) -> Text {
  var moves = 0
  for event in saga.family.events[..event_count] {
    if event.deed.way == :wandering and was_played(saga, event) { moves += 1 }
  }

  names.towns[moves]
}

pub fn by_sex(person: Person, female: Str, male: Str) -> Text {
  if person.sex == :female { female } else { male }
}

// Says what someone is to the viewer, as in "great-aunt Olive", by walking up through the parents.
pub fn kin(saga: Saga, viewer: PersonId, id: PersonId) -> Text {
  people = saga.family.people
  person = people[id]
  if person.parent == viewer { return "{by_sex(person, "daughter", "son")} {person.name}" }

  var ancestor = viewer
  for generations in 0..5 {
    is_spouse = saga.lives.any(life => life.person == ancestor and life.marriage?.spouse == id)
    if id == ancestor or is_spouse {
      title = if generations == 0 {
        by_sex(person, "wife", "husband")
      } else {
        ["", "grand", "great-grand", "great-great-grand"][generations - 1]
          + by_sex(person, "mother", "father")
      }

      return "{title} {person.name}"
    }

    // The founder and the founder's sibling both have no parent.
    if person.parent == people[ancestor].parent {
      title = if generations == 0 {
        by_sex(person, "sister", "brother")
      } else {
        ["", "great-", "great-great-", "great-great-great-"][generations - 1]
          + by_sex(person, "aunt", "uncle")
      }

      return "{title} {person.name}"
    }

    ancestor = people[ancestor].parent else break
  }

  panic("only the viewer's children, and their own and earlier generations, are named")
}

// Fills in a deed or a result, as it's said of someone.
pub fn said_of(name: Str, possessive: Str, text: Str) -> Text {
  text.replace("<you>", name).replace("<your>", possessive)
}

pub fn late_words(saga: Saga, id: EventId) -> Text {
  saga.tales[id].results.late else panic("a late result has words")
}

// Returns all that had come of a choice by a day, as it's said of someone.
pub fn results_by(saga: Saga, id: EventId, day: Date, name: Str, possessive: Str) -> Text {
  var texts: List<Text> = [saga.tales[id].results.first]
  if saga.family.events[id].deed.outcome.late_date is some(late) and not (day < late) {
    texts += ["It looked different by {late.year}.", late_words(saga, id)]
  }

  texts.map(text => sentence(said_of(name, possessive, text))).join(" ")
}

// Says who did what, as in "grandfather Josef took the barge".
pub fn deed_of_kin(saga: Saga, viewer: PersonId, event: EventId) -> Text {
  id = saga.family.events[event].deed.actor
  actor = saga.family.people[id]
  deed = said_of(actor.name, by_sex(actor, "her", "his"), saga.tales[event].deed)
  "{kin(saga, viewer, id)} {deed}"
}

// Returns the lesson since which a person has had their trait, or none if they haven't one. It
// forgets their lessons one at a time, from the latest, until the trait is gone.
pub fn true_origin(all_lessons: [Lesson], person: PersonId, theme: Theme) -> Lesson? {
  var lessons = all_lessons.filter(lesson => lesson.child == person and lesson.way.theme == theme)
  way = try heavier_way(lessons)
  while lessons.pop() is some(latest) {
    if heavier_way(lessons) != way { return latest }
  }

  panic("nobody is born with a trait")
}

fn heavier_way(lessons: [Lesson]) -> Way? {
  total = lessons.sum(lesson => lesson.depth)
  Way.all.first_where(
    way => 2 * lessons.filter(lesson => lesson.way == way).sum(lesson => lesson.depth) > total
  )
}

// Walks back through the record without using `thread`.
pub fn day_it_began(saga: Saga, lesson: Lesson) -> EventId {
  match saga.family.events[lesson.event].motive {
    :free => lesson.event
    :habit(older) | :defiance(older, _) => day_it_began(saga, older)
  }
}

pub fn sentence(text: Str) -> Text { text[..1].upper_ascii() + text[1..] }

// Returns the paragraphs of a family tree that's true today.
pub fn true_tree(saga: Saga) -> List<Text> {
  people = saga.family.people
  entries = people.map(person => tree_entry(person, saga.family.today))
  var tree: List<Text> = ["{entries[0]} {entries[1]}"]
  for life in saga.lives {
    marriage = life.marriage else continue
    var text =
      "On {in_words(marriage.date)}, {people[life.person].name} married {entries[marriage.spouse]}"
    for id, person in people {
      if person.parent == life.person { text += " - {entries[id]}" }
    }

    tree.push(text)
  }

  expect entries.all(entry => tree.any(text => text.contains(entry)))
  tree
}

fn tree_entry(person: Person, today: Date) -> Text {
  born = in_words(person.born)
  if today < person.dies {
    return "{person.name} (born {born}, now {birthdays(person.born, today)})"
  }

  "{person.name} ({born} to {in_words(person.dies)}, aged {birthdays(person.born, person.dies)})"
}
