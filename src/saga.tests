import ./family { Event, Telling }
import ./testing/model { birthdays, not_speaking_to, town_after, true_origin, was_played }
import ./testing/players { Answers }
import ./testing/playing { Turn, last_of, saga_after, turns }
import ./testing/wording { by_sex, kin }
import ./ways { Way }

// Plays to the end, giving the same answer to every question.
fn played_out(seed: Int, answer: Int) -> Saga {
  var saga = Saga(seed)
  while saga.question is not none { saga.answer(answer) }
  saga
}

test "a life has five turning points, a marriage and three children" (seed: Int) {
  saga = played_out(seed, each(0, 1))
  for life in saga.lives {
    expect saga.family.events.count(event => event.deed.actor == life.person) == 5
    expect life.marriage is not none
    expect saga.family.children(life.person).size == 3
  }
}

test "a seed and the same answers give the same family" (seed: Int) {
  expect played_out(seed, 1).family.lessons == played_out(seed, 1).family.lessons
  expect played_out(seed, 1).family.people == played_out(seed, 1).family.people
}

test "a child who's elsewhere learns nothing from a choice" (seed: Int) {
  var saga = Saga(seed)
  while saga.question is some(question) {
    absent = if question is :dilemma(dilemma) { dilemma.absent.map(away => away.0) } else { [] }
    known = saga.family.lessons.size
    saga.answer(0)
    expect not saga.family.lessons[known..].any(lesson => absent.has(lesson.child))
  }
}

test "a late result comes before the player's next choice" (seed: Int) {
  saga = played_out(seed, each(0, 1))
  events = saga.family.events.filter(event => was_played(saga, event))
  for i, event in events {
    if event.deed.outcome.late_date is some(late_date) {
      expect event.date < late_date
      if events.get(i + 1) is some(next) { expect late_date < next.date }
    }
  }
}

test "there's a town for every departure" {
  all_scenes = lives.scripts.flat_map(script => [script.youth] + script.household.map(s => s))
  expect all_scenes.count(scene => scene.choices[0].way.theme == :home) < names.towns.size
}

test "the player becomes the child that they picked" (seed: Int) {
  answer = each(0..3)
  var saga = Saga(seed)
  while saga.question is not some(:heir(_)) { saga.answer(0) }
  var children = saga.family.children(saga.life().person)
  saga.answer(answer)
  heir = children.remove(answer)
  expect saga.life() == Life { person: heir, siblings: children }
}

test "the last answer of an evening tells nothing, and the others teach every listener" (
  seed: Int,
) {
  answer = each(0..6)
  var saga = Saga(seed)
  while saga.question is some(question) {
    known = saga.family.lessons.size
    :story(evening) = question else {
      saga.answer(0)
      continue
    }

    expected: List<PersonId> = if answer == 5 { [] } else { copy evening.listeners }
    saga.answer(answer)
    expect saga.family.lessons[known..].map(lesson => lesson.child) == expected
  }
}

// The notes on choices, `why` and the memoir's earlier generations are all held to these motives.
test "each habit or defiance is put down to the lesson that began the chooser's trait" (
  seed: Int,
  answers: Answers,
) {
  family = last_of(turns(seed, answers)).after.family
  for event in family.events {
    origin = event.motive.origin() else continue
    expect origin == true_origin(family.lessons, event.deed.actor, event.deed.way.theme)
  }
}

// Chooses the dearer way in every dilemma.
fn Saga.defy(edit self) {
  some(:dilemma(dilemma)) = @question else return @answer(0)
  prices =
    dilemma.scene.choices.map(choice => @family.motive_for(@life().person, choice.way).price())
  @answer(if prices[1] > prices[0] { 1 } else { 0 })
}

test "a grandparent misses the grandchildren only by having paid with those years" {
  var missed = 0
  for seed in 0..30 {
    var saga = Saga(seed)
    while saga.question is not none { saga.defy() }
    for news in saga.take_news() {
      :missed_evening(elder, date) = news else continue
      missed += 1
      paid = saga.family.choices_of(elder).sum(id => saga.family.events[id].motive.price())
      dies = saga.family.people[elder].dies
      expect dies <= date and date < calendar.months_after(dies, 12 * paid)
    }
  }

  expect missed > 0
}

test "every text of every scene can be filled from the people who are alive then" (seed: Int) {
  var saga = Saga(seed)
  while saga.question is some(question) {
    if question is :dilemma(dilemma) {
      var texts: List<Text> = [dilemma.scene.setup]
      for choice in dilemma.scene.choices {
        texts += [choice.label, choice.sign, choice.deed]
        for results in [choice.ends_well, choice.ends_badly] {
          texts += ["{results.first} {results.late else ""}"]
        }
      }

      // A result can come up to two years later.
      last_day = calendar.months_after(saga.family.today, 24)
      for text in texts.map(text => scenes.second_person.fill(dilemma.cast.fill(text))) {
        expect not text.contains("<")
        for person in saga.family.people {
          if text.contains(person.name) { expect person.is_alive(last_day) }
        }
      }
    }

    saga.defy()
  }
}

// Returns the deepest that a lesson can go in this year of a parent's life, for a child of that
// one. The child's birthday may have come by then, or not.
fn deepest(year: Int, birth_year: Int, plain_depth: Int) -> Int {
  ages = [year - birth_year - 1, year - birth_year]
  if ages.any(age => 7 <= age <= 12) {
    plain_depth + 1
  } else if ages.any(age => 5 <= age <= 17) {
    plain_depth
  } else {
    0
  }
}

// A child can witness each household scene, and hear two stories. From the third generation on,
// they can also witness a making up, and hear a guest.
fn most_that_can_be_paid(generation: Int) -> Int {
  totals = birth_years.map(
    born => household_years.sum(year => deepest(year, born, 2))
      + deepest(grandparents_evening_year, born, 1)
      + deepest(own_evening_year, born, 1)
  )

  (totals.max() else panic("there are births")) + if generation >= 2 { 3 + 2 } else { 0 }
}

test "nobody can pay so much that they die before their part is played" {
  parent = each(0..lives.scripts.size - 1)
  last_year = shortest_life - most_that_can_be_paid(parent)

  // A parent's last part is in the youngest child's youth, whose result can come two years later.
  is_in_late_result = lives.scripts[parent + 1].youth.choices.any(
    choice => [choice.ends_well, choice.ends_badly].any(
      results => results.late is some(late) and late.contains("<parent>")
    )
  )

  expect last_year > birth_years[2] + youth_year + if is_in_late_result { 2 } else { 0 }
  expect shortest_life - most_that_can_be_paid(parent + 1) > handover_year
}

fn expect_payments_within_bounds(saga: Saga) {
  for generation, life in saga.lives {
    for id in saga.family.children(life.person) {
      lessons = saga.family.lessons.filter(lesson => lesson.child == id)
      paid = saga.family.choices_of(id).sum(event => saga.family.events[event].motive.price())
      expect paid <= lessons.sum(lesson => lesson.depth) <= most_that_can_be_paid(generation + 1)
    }
  }
}

test "nobody learns or pays more than the timetable allows, with guests or without" (
  seed: Int,
  answers: Answers,
) {
  var saga = Saga(seed)
  while saga.question is not none { saga.defy() }
  expect_payments_within_bounds(saga)
  expect_payments_within_bounds(last_of(turns(seed, answers)).after)
}

test "the result that's told is the one that the children judge" (seed: Int, answers: [Bool; 32]) {
  var saga = Saga(seed)
  for is_second in answers {
    answer = if is_second { 1 } else { 0 }
    question = copy saga.question else break
    id = saga.family.events.size
    saga.answer(answer)
    :dilemma(dilemma) = question else continue

    choice = dilemma.scene.choices[answer]
    event = saga.family.events[id]
    expect event.deed.way == choice.way
    for day in [event.date, calendar.months_after(event.date, 24)] {
      // A choice that has a late result begins with the opposite of its ending.
      (good, bad) = (choice.ends_well, choice.ends_badly)
      (same, other) = if event.deed.outcome.looks_good(day) { (good, bad) } else { (bad, good) }
      var fitting: List<Text> = [same.late else same.first]
      if other.late is not none { fitting.push(other.first) }
      (first, late) = saga.results_on(id, day)
      expect fitting.any(text => dilemma.cast.fill(text) == (late?.text else first))
    }
  }
}

test "every child is there when the family decides whether to move" (seed: Int) {
  var saga = Saga(seed)
  while saga.question is some(question) {
    if question is :dilemma(dilemma) and dilemma.scene.choices[0].way.theme == :home {
      expect dilemma.present == saga.family.children(saga.life().person)
    }

    saga.answer(1)
  }
}

fn luck_of(seed: Int, answer: Int) -> List<(Text, Int, Int)> {
  var saga = Saga(seed), luck = List<(Text, Int, Int)>()
  while saga.question is some(question) {
    if question is :dilemma(dilemma) {
      luck.push((dilemma.scene.title, dilemma.lucky, dilemma.hinted))
    }

    saga.answer(answer)
  }

  luck
}

test "a seed's scenes and luck don't depend on the answers" (seed: Int) {
  expect luck_of(seed, 0) == luck_of(seed, 1)
}

// The seeds are fixed, so the counts in the next tests are the same on every run. Each range is
// some four standard deviations either side of the odds in NOTES.md.
fn dilemmas_of(seeds: Int) -> List<Dilemma> {
  var dilemmas = List<Dilemma>()
  for seed in 0..seeds {
    var saga = Saga(seed)
    while saga.question is some(question) {
      if question is :dilemma(dilemma) { dilemmas.push(dilemma) }
      saga.answer(0)
    }
  }

  dilemmas
}

test "either choice is as likely to end well, and the hint is right four times in five" {
  dilemmas = dilemmas_of(400)
  expect dilemmas.size == 8000
  for lucky in 0..2 {
    with_luck = dilemmas.filter(dilemma => dilemma.lucky == lucky)
    expect 3820 <= with_luck.size <= 4180
    right = with_luck.count(dilemma => dilemma.hinted == lucky)
    expect 775 <= 1000 * right / with_luck.size <= 825
  }
}

test "a child misses one scene in four, of those that can be missed" {
  missable = dilemmas_of(400).filter(dilemma => dilemma.scene.choices[0].way.theme != :home)
  missed = missable.sum(dilemma => dilemma.absent.size)
  expect missed + missable.sum(dilemma => dilemma.present.size) == 14_400
  expect 3390 <= missed <= 3810
}

test "people live to every age from 72 to 80 and no other, less what they pay" {
  var ages = Set<Int>()
  for seed in 0..100 {
    family = played_out(seed, 1).family
    for id, person in family.people {
      paid = family.choices_of(id).sum(event => family.events[event].motive.price())
      ages.add(person.age(person.dies) + paid)
    }
  }

  expect ages.keys().sorted() == [72, 73, 74, 75, 76, 77, 78, 79, 80]
}

// Returns the players' choices in their scenes.
fn played_choices(saga: Saga) -> List<EventId> {
  List
    .filled_by(saga.family.events.size, id => EventId(id))
    .filter(id => was_played(saga, saga.family.events[id]))
    .filter(id => saga.tales[id].title != "A Place at the Table")
}

test "a player can tell one child, and then all the grandchildren if they're still alive" (
  seed: Int,
) {
  var saga = Saga(seed), evenings = List<(Evening, Date)>()
  while saga.question is some(question) {
    if question is :story(evening) { evenings.push((evening, saga.family.today)) }
    saga.defy()
  }

  people = saga.family.people
  missed = saga.take_news().filter_map(news => {
    if news is :missed_evening(elder, date) { (elder, date) } else { none }
  })

  for i, life in saga.lives {
    own = evenings.filter(each => each.0.teller == life.person)
    for (evening, _) in own {
      expect evening.events == played_choices(saga)[5 * i..5 * i + 5]
    }

    expect own[0].0.listeners is [child] and people[child].parent == life.person
    heir = saga.lives.get(i + 1)?.person else {
      expect own.size == 1
      continue
    }

    if missed.first_where(each => each.0 == life.person) is some((_, date)) {
      expect own.size == 1 and people[life.person].dies <= date
    } else {
      expect own.size == 2 and own[1].0.listeners == saga.family.children(heir)
      expect own[1].1 < people[life.person].dies
    }
  }
}

test "spouses are grown up and alive at the wedding, and at each birth after it" (seed: Int) {
  var saga = Saga(seed)
  while saga.question is not none { saga.defy() }
  people = saga.family.people
  expect Set.of(people.map(person => person.name)).size == people.size
  for life in saga.lives {
    marriage = life.marriage else panic("every life has a wedding")
    births = saga.family.children(life.person).map(child => people[child].born)
    expect ([marriage.date] + births).is_sorted()
    for day in [marriage.date] + births {
      expect people[life.person].is_living_adult(day)
      expect people[marriage.spouse].is_living_adult(day)
    }
  }
}

test "the memoir is by the child who was picked last, and is written in their lifetime" (
  seed: Int,
) {
  answer = each(0..3)
  var saga = Saga(seed)
  while not (saga.is_last_life() and saga.question is some(:heir(_))) { saga.defy() }
  children = saga.family.children(saga.life().person)
  saga.answer(answer)
  expect saga.question is none and saga.heir() == children[answer]
  expect saga.family.people[saga.heir()].is_living_adult(saga.family.today)
}

test "a scene's blanks name the player's own relatives, and the town that they live in" (
  seed: Int,
  answers: Answers,
) {
  for turn in turns(seed, answers) {
    :dilemma(Dilemma { scene, cast, .. }) = turn.question else continue
    saga = turn.before
    player = saga.life().person
    relatives = List
      .filled_by(saga.family.people.size, id => id)
      .filter(id => id != player and saga.family.people[id].parent != player)
      .map(id => kin(saga, player, id))

    expect cast.fill("<kin>") is "sister" | "brother"
      and relatives.has(cast.fill("<kin> <sibling>"))
    if saga.life().marriage is not none {
      title = by_sex(saga.family.people[player], "husband", "wife")
      expect relatives.has(cast.fill("{title} <spouse>"))
    } else if saga.lives.size > 1 {
      expect cast.fill("<elder>") is "mother" | "father"
        and relatives.has(cast.fill("<elder> <parent>"))
    }

    expect cast.fill("<home>") == town_after(saga, saga.family.events.size)
    if scene.choices[turn.answer].way == :wandering {
      expect cast.fill("<away>") == town_after(turn.after, turn.after.family.events.size)
    }
  }
}

test "each life plays its own five scenes, and keeps the words of the choices that were made" (
  seed: Int,
  answers: Answers,
) {
  played = turns(seed, answers)
  saga = last_of(played).after
  for turn in played {
    :dilemma(Dilemma { scene, cast, .. }) = turn.question else continue
    tale = saga.tales[turn.before.family.events.size]
    expect tale.title == scene.title and tale.deed == cast.fill(scene.choices[turn.answer].deed)
    expect turn.before.family.today.month == scene.month
  }

  for i, script in lives.scripts {
    titles = played_choices(saga)[5 * i..5 * i + 5].map(id => saga.tales[id].title)
    expect titles[0] == script.youth.title
    expect titles[1..].sorted() == script.household.map(scene => scene.title).sorted()
  }
}

const birthdays_of_acting: List<(Theme, Int)> = [
  (:money, 24),
  (:home, 26),
  (:quarrels, 28),
  (:celebrations, 30),
]

test "a sibling acts once on each trait, on its birthday, unwatched and for nothing" (
  seed: Int,
  answers: Answers,
) {
  saga = last_of(turns(seed, answers)).after
  for sibling in saga.lives.flat_map(life => life.siblings) {
    born = saga.family.people[sibling].born
    var expected = List<(Date, Way, Motive)>()
    for (theme, age) in birthdays_of_acting {
      origin = true_origin(saga.family.lessons, sibling, theme) else continue
      expected.push((Date { ..born, year: born.year + age }, origin.way, :habit(origin)))
    }

    events = saga.family.events.filter(event => event.deed.actor == sibling)
    expect events.map(event => (event.date, event.deed.way, event.motive)) == expected
    expect events.all(
      event => event.deed.witnesses.is_empty() and event.deed.outcome.late_date is none
    )
    expect birthdays(born, saga.family.people[sibling].dies) >= 72
  }
}

test "a sibling's deed is of their period, has the result that's judged, and never comes twice" (
  seed: Int,
  answers: Answers,
) {
  saga = last_of(turns(seed, answers)).after
  expect Set.of(saga.tales.map(tale => tale.deed)).size == saga.tales.size
  for id, event in saga.family.events {
    generation = saga.lives.find_where(life => life.siblings.has(event.deed.actor)) else continue
    anecdote = lives.scripts[generation].anecdotes.first_where(
      each => each.deed.replace("\n", " ") == saga.tales[id].deed
    ) else panic("it's one of this generation's")
    result = if event.deed.outcome.began_well { anecdote.went_well } else { anecdote.went_badly }
    expect anecdote.way == event.deed.way
    expect saga.tales[id].results.first == result.replace("\n", " ")
    expect saga.tales[id].title == "{saga.family.people[event.deed.actor].name}'s story"
  }
}

test "a sibling's choice goes well at even odds, whatever came of the one before" {
  var results = List<Bool>()
  for seed in 0..400 {
    saga = played_out(seed, 0)
    for event in saga.family.events {
      if not was_played(saga, event) { results.push(event.deed.outcome.began_well) }
    }
  }

  expect results.size > 6000
  expect 475 <= 1000 * results.count(went_well => went_well) / results.size <= 525
  repeats = List.filled_by(results.size - 1, i => results[i] == results[i + 1])
  expect 475 <= 1000 * repeats.count(is_repeat => is_repeat) / repeats.size <= 525
}

test "a guest tells all the children, that day, and then the same question waits" (
  seed: Int,
  answers: Answers,
) {
  for turn in turns(seed, answers) {
    :invitation(offers, waiting) = turn.question else continue
    offer = offers.get(turn.answer) else continue
    family = turn.after.family
    listeners = family.children(turn.before.life().person)
    told: List<Telling> = match offer {
      :story(event) => [Telling { date: turn.before.family.today, event, listeners }]
      :making_up(_) => []
    }

    expect family.tellings[turn.before.family.tellings.size..] == told
    expect family.today == turn.before.family.today

    // An evening's stories are all of the player's choices, which may now be one more.
    expect turn.after.question
      == if waiting is :story(evening) {
        :story(Evening { ..evening, events: family.choices_of(evening.teller) })
      } else {
        waiting
      }
  }
}

test "nobody visits while estranged, and making it up is seen by every child to go well" (
  seed: Int,
  answers: Answers,
) {
  for turn in turns(seed, answers) {
    Turn { before, after, .. } = turn
    :invitation(offers, _) = turn.question else continue
    guest = offers.get(turn.answer).map(offer => before.guest(offer))
    if guest is none or guest != not_speaking_to(before) {
      expect after.family.events == before.family.events
      expect after.family.people == before.family.people
      expect after.life().estranged == not_speaking_to(before)
      continue
    }

    player = before.life().person
    witnesses = before.family.children(player)
    outcome = Outcome { began_well: true }
    expect after.family.events[before.family.events.size..] == [
      Event {
        date: before.family.today,
        deed: Deed { actor: player, way: :peacemaking, witnesses, outcome },
        motive: before.family.motive_for(player, :peacemaking),
      },
    ]
    expect not_speaking_to(after) is none and after.life().estranged is none
  }
}

// Gives the same answer to every question, and invites for this story wherever that's possible. The
// second answer is the proud one, so that player waits to have somebody to make it up with.
fn played_with_guests(seed: Int, answer: Int, story: Int) -> Saga {
  var saga = Saga(seed)
  while saga.question is not none {
    if saga.refusal() is none and (answer == 0 or saga.life().estranged is not none) {
      expect saga.invite() is none
      saga.answer(story % saga.offers().size)
    }

    saga.answer(answer)
  }

  saga
}

test "a visit changes no luck, not even that of a sibling in a later life" (seed: Int, story: u8) {
  answer = each(0, 1)
  plain = played_out(seed, answer)
  hosted = played_with_guests(seed, answer, story)
  expect hosted.rng.stand_in() == plain.rng.stand_in()
  expect hosted.family.people.map(person => (person.name, person.born))
    == plain.family.people.map(person => (person.name, person.born))
  expect played_choices(hosted).map(id => hosted.family.events[id].deed)
    == played_choices(plain).map(id => plain.family.events[id].deed)

  // A visit can give a child a trait or take one away, so these are the choices made in both games.
  for event in hosted.family.events {
    same = plain.family.events.first_where(
      each => each.deed.actor == event.deed.actor
        and each.date == event.date
        and each.deed.way.theme == event.deed.way.theme
    )

    if same is some(other) { expect other.deed.outcome == event.deed.outcome }
  }
}

test "Edith's visit teaches peacemaking at depths 2, 3 and 3, and then money at 1, 2 and 2" {
  known = saga_after(17, "1111111222").family.lessons.size
  learned = saga_after(17, "1111111222, invite, 3").family.lessons[known..]
  expect learned.map(lesson => Int(lesson.depth)) == [2, 3, 3, 1, 2, 2]
  expect learned[..3].all(lesson => lesson.way == :peacemaking)
  expect learned[3..].all(lesson => lesson.way.theme == :money)
}

test "making it up with Ida or Otto, who have no story, teaches peacemaking and nothing else" {
  (seed, answers, name, depths): (Int, Text, Text, List<Int>) =
    each((167, "112221122", "Ida", [3, 3, 2]), (22, "111216121121", "Otto", [2, 2, 3]))
  var saga = saga_after(seed, answers)
  known = saga.family.lessons.size
  expect saga.invite_by_name(name) is none
  if saga.question is some(:invitation(_, _)) { saga.answer(0) }
  expect saga.family.lessons[known..].map(lesson => (lesson.way, Int(lesson.depth)))
    == depths.map(depth => (Way.peacemaking, depth))
}
