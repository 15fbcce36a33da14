// These tests read whole games as a player would, and check them from the printed words alone.
import time { Date }
import ./calendar { in_words }
import ./family { PersonId }
import ./page { width }
import ./testing/model { birthdays, guest_could_come, may_invite, not_speaking_to }
import ./testing/players { Answers, always_typing }
import ./testing/playing { Turn, last_of, storyless_quarrels, turns }
import ./testing/reading { expect_reads, lifespan_shown, numbered_answers, paragraphs }

// Returns what's printed at the start, and then after each answer and each `invite`.
fn pages(seed: Int, answers: Answers) -> List<Page> {
  var session = Session(seed)
  var printed: List<Page> = [session.open()]
  for turn in turns(seed, answers) {
    if turn.question is :invitation(_, _) { printed.push(session.reply("invite")) }
    printed.push(session.reply(turn.typed()))
  }

  expect session.is_over()
  printed
}

// Returns the words without their punctuation, in lower case.
fn words_of(page: Page) -> List<Text> {
  punctuation = ascii_set(".,:;()[]\"")
  page.lines.join(" ").lower_ascii().words().map(word => "{word.trim_chars(punctuation)}")
}

fn date_in(words: [Text]) -> Date? {
  [day, month, year, ..] = words else return none
  month_index = try time.month_names.find_where(name => name.lower_ascii() == month)
  Date.of(try year.to_int(), month_index + 1, try day.to_int())
}

// Reads the birthdays from the memoir's family tree.
fn births_in(memoir: Page) -> Map<Text, Date> {
  var births = Map<Text, Date>()
  tree = memoir.lines.join(" ").lower_ascii().replace("(", "born ").replace("born born", "born")
  words = tree.words().map(word => "{word.trim_chars(",")}")
  for i in 1..words.size {
    if words[i] == "born" and date_in(words[i + 1..]) is some(born) { births[words[i - 1]] = born }
  }

  births
}

test "every printed age agrees with the family tree, and the dates run forward" (
  seed: Int,
  answers: Answers,
) {
  printed = pages(seed, answers)
  births = births_in(printed[printed.size - 1])
  expect births.size == 18

  var player = "", today = Date { year: 1, month: 1, day: 1 }, ages_checked = 0
  var was_at_table = false
  for page in printed[..printed.size - 1] {
    is_at_table = page.lines.has("A Place at the Table")
    words = words_of(page)
    for i in 0..words.size {
      match words[i..] {
        [name, "marlow", "born", ..] => {
          player = name
          expect date_in(words[i + 3..]) == births.get(name)
        }
        [_, _, _, "you", "are", age, ..] if date_in(words[i..]) is some(date) => {
          // An invitation has the date of the question that waits for it.
          expect if is_at_table or was_at_table { today == date } else { today < date }
          was_at_table = is_at_table
          today = date
          expect age.to_int() == birthdays(births[player], today)
          ages_checked += 1
        }
        // A lesson comes before the next scene's date, so its ages are as of `today` too.
        [name, age, ..] if births.has(name) and age.to_int() is some(years) and years < 100 =>
          expect years == birthdays(births[name], today)
        else => {}
      }
    }
  }

  expect ages_checked == printed.size - 1
}

test "a choice costs exactly the years that were shown beside it" (seed: Int, answers: Answers) {
  var session = Session(seed)
  var page = session.open()
  for turn in turns(seed, answers) {
    if turn.question is :invitation(_, _) { page = session.reply("invite") }
    player = session.saga.life().person
    person = session.saga.family.people[player]
    before = person.age(person.dies)

    shown = lifespan_shown(numbered_answers(page.lines)[turn.answer])
    page = session.reply(turn.typed())
    after = session.saga.family.people[player]
    expect after.age(after.dies) == (shown else before)
  }
}

test "every line fits the page, and no blank is left unfilled" (seed: Int, answers: Answers) {
  for page in pages(seed, answers) {
    for line in page.lines { expect line.size <= width and not line.contains("<") }
  }
}

test "asking questions doesn't change the story" (seed: Int) {
  var curious = Session(seed), plain = Session(seed)
  expect curious.open() == plain.open()
  while not plain.is_over() {
    for command in ["why", "family", "help", "?"] { _ = curious.reply(command) }
    expect curious.reply("2") == plain.reply("2")
  }
}

test "help gives the ages at which children learn, and then the same question" (
  seed: Int,
  answers: Answers,
) {
  rules: List<Text> = [
    "~ from 5 to 17 learn ~ most deeply from 7 to 12. ~",
    "~ costs years of your life~",
    "~ Once in each life~ invite ~",
    "why ~ family ~ invite ~ invite NAME ~ that person's latest story help ~ quit ~",
  ]

  for turn in turns(seed, answers) { expect_reads(turn.reply("help"), rules + turn.asked) }
}

test "a number that isn't on offer is refused, at any question" (seed: Int, answers: Answers) {
  for turn in turns(seed, answers) {
    for number in [0, turn.question.answer_count() + 1] {
      expect turn.reply("{number}") == ["That isn't one of the choices.", turn.prompt()]
    }
  }
}

fn expect_unchanged(take session: Session, turn: Turn) {
  expect session.saga.family == turn.before.family and session.saga.lives == turn.before.lives
  expect paragraphs(session.reply(turn.typed())) == turn.reply(turn.typed())
}

test "where invite doesn't work, it says why and changes nothing" (seed: Int, answers: Answers) {
  for turn in turns(seed, answers) {
    if may_invite(turn.before) { continue }
    family = turn.before.family
    life = turn.before.life()
    reason: Text = if turn.question is :invitation(_, _) {
      "You are already ~"
    } else if turn.asked[0].starts_with("The Chair by the Stove") {
      "~ the grandparent's stories~"
    } else if family.children(life.person).is_empty() {
      "You have no child of 5 to 17 ~"
    } else if guest_could_come(turn.before) {
      "No brother or sister of yours has a story ~"
    } else {
      "You have had your visit~"
    }

    var session = copy turn.session
    expect_reads(paragraphs(session.reply("invite")), [reason, turn.prompt()])
    expect_unchanged(session, turn)
  }
}

test "not today brings back the same question, and uses nothing up" (seed: Int, answers: Answers) {
  for turn in turns(seed, answers) {
    if not may_invite(turn.before) { continue }
    var session = copy turn.session
    _ = session.reply("invite")
    expect paragraphs(session.reply("{session.answer_count()}")) == turn.asked
    expect_unchanged(session, turn)
  }
}

// Returns why someone can't be invited by name where `invite` works, or none if they can.
fn true_refusal(saga: Saga, id: PersonId) -> Text? {
  if not saga.life().siblings.has(id) { return "You have no brother or sister of that name." }
  if saga.family.events.any(event => event.deed.actor == id) { return none }
  if not_speaking_to(saga) == id { return none }
  "{saga.family.people[id].name} has no story to tell."
}

test "a name that's refused gets its reason and the prompt, and changes nothing" (
  seed: Int,
  answers: Answers,
) {
  for turn in turns(seed, answers) {
    var session = copy turn.session
    for id, person in turn.before.family.people {
      expected: List<Text> = if may_invite(turn.before) {
        [true_refusal(turn.before, id) else continue, turn.prompt()]
      } else {
        turn.reply("invite")
      }

      expect paragraphs(session.reply("invite {person.name}")) == expected
    }

    expect_unchanged(session, turn)
  }
}

// Invites a brother or sister both by name and from the list. Returns whether it had a price.
fn expect_as_from_list(turn: Turn, name: Str) -> Bool {
  var listed = copy turn.session, named = copy turn.session
  offers = numbered_answers(listed.reply("invite").lines)

  // The list is oldest first, and a story's year comes before its teller.
  making_up = "Make it up with {name},"
  at = offers.find_last_where(
    offer => offer.starts_with(making_up)
      or (offer.words().list() is [_, "Your", _, teller, ..] and teller == name)
  ) else panic("the list has an answer that brings them")
  wording: Text = if offers[at].starts_with(making_up) { making_up } else { "~ Your ~ {name}" }

  expected = listed.reply("{at + 1}")
  has_price = listed.saga.family.people != turn.before.family.people
  var page = named.reply("invite {name}")
  if has_price {
    // Nothing is paid until the price has been shown, and it can still be declined.
    player = listed.saga.family.people[turn.before.life().person]
    offer = "1. {wording} ~ you'd live to {birthdays(player.born, player.dies)}, ~"
    expect_reads(paragraphs(page), [
      "A Place at the Table ~",
      "~",
      "{offer} 2. Not today.",
      "Choose 1-2, ~",
    ])

    var declined = copy named
    expect paragraphs(declined.reply("2")) == turn.asked
    expect_unchanged(declined, turn)
    page = named.reply("1")
  }

  expect page == expected
  expect named.saga.family == listed.saga.family and named.saga.lives == listed.saga.lives
  expect named.reply("1") == listed.reply("1")
  has_price
}

// Tries every brother and sister at every chance. Returns how many had a price.
fn expect_all_as_from_list(played: [Turn]) -> Int {
  var priced = 0
  for turn in played {
    if not may_invite(turn.before) { continue }
    for sibling in turn.before.life().siblings {
      if true_refusal(turn.before, sibling) is not none { continue }
      if expect_as_from_list(turn, turn.before.family.people[sibling].name) { priced += 1 }
    }
  }

  priced
}

test "invite NAME does what the latest story's number would, and charges no price unseen" (
  seed: Int,
  answers: Answers,
) {
  _ = expect_all_as_from_list(turns(seed, answers))
}

test "invite NAME does as the list does in quarrelsome games, where making it up has a price" {
  answers = Answers { ..always_typing(2), is_quarrelsome: true }
  expect List.filled_by(20, seed => expect_all_as_from_list(turns(seed, answers))).sum() > 0
}

test "naming somebody with no story does what the list's answer that makes it up would" {
  expect expect_all_as_from_list(storyless_quarrels()) > 0
}

fn lifespan(saga: Saga) -> Int {
  player = saga.family.people[saga.life().person]
  birthdays(player.born, player.dies)
}

// Tries to end any estrangement, both from the list and by name, going by what's printed.
fn expect_can_make_up(turn: Turn) {
  sibling = not_speaking_to(turn.before) else return
  if not guest_could_come(turn.before) { return }
  expect turn.prompt().contains(" invite, ")

  name = turn.before.family.people[sibling].name
  for line in ["invite", "invite {name}"] {
    var session = copy turn.session, shown: Int? = none
    page = session.reply(line)
    if session.saga.question is some(:invitation(_, _)) {
      offers = numbered_answers(page.lines)
      at = offers.find_where(offer => offer.contains(" it up with {name}"))
        else panic("an answer makes it up")
      shown = lifespan_shown(offers[at])
      _ = session.reply("{at + 1}")
    }

    expect not_speaking_to(session.saga) is none and session.saga.life().estranged is none
    expect lifespan(session.saga) == (shown else lifespan(turn.before))
  }
}

test "wherever a guest could come, I can make it up, for the price that I was shown" (
  seed: Int,
  answers: Answers,
) {
  for turn in turns(seed, Answers { ..answers, is_quarrelsome: true }) { expect_can_make_up(turn) }
}

test "I can make it up with somebody who has no story, for the price that I was shown" {
  for turn in storyless_quarrels() { expect_can_make_up(turn) }
}

test "a game opens with its seed, the rules and the founder" (seed: Int) {
  var session = Session(seed)
  opening = paragraphs(session.open())
  help = paragraphs(session.reply("help"))
  founder = session.saga.family.people[0]
  introduction: List<Text> = [
    "{founder.name} Marlow, born {in_words(founder.born)} ===".upper_ascii(),
    "~ it starts with you.",
  ]

  title: List<Text> = ["IN GRANDFATHER'S SHOES (family {seed})"]
  expect_reads(opening, title + help[..4] + introduction + help[4..])
}

test "in any life, a player who pays nothing gets what the rules say that years are for" (
  seed: Int,
  answers: Answers,
) {
  played = turns(seed, answers)
  last = last_of(played)
  record = last.after.family
  expect last.reply("help")[1].ends_with(
    "you may need those to meet your grandchildren or, in the last life, to read the memoir."
  )

  for i, life in last.after.lives {
    if record.choices_of(life.person).any(id => record.events[id].motive.price() > 0) { continue }
    name = record.people[life.person].name
    if i == 3 {
      expect last.reply(last.typed())
        .any(text => text.contains(" {name}, who is ") and text.contains("has read these pages"))
    } else {
      expect played.any(turn => turn.asked.any(text => text.contains("you are {name} again")))
    }
  }
}
