// The tests' own model of the rules. It works everything out from the family's record, so that it
// can't share a mistake with the game. Don't have it call the code that it checks.
import time { Date }
import ../family { Event, EventId, Lesson, PersonId }
import ../names
import ../saga { Life, Saga }
import ../ways { Theme, Way }

// Counts birthdays one at a time.
pub fn birthdays(born: Date, day: Date) -> Int {
  var count = 0
  while Date.of(born.year + count + 1, born.month, born.day) is some(next) and next <= day {
    count += 1
  }

  count
}

// Says whether a choice was a player's, and not a brother's or a sister's.
pub fn was_played(saga: Saga, event: Event) -> Bool {
  not saga.lives.any(life => life.siblings.has(event.deed.actor))
}

// Returns the town that the family was living in after this many of its events.
pub fn town_after(saga: Saga, event_count: Int) -> Text {
  var moves = 0
  for event in saga.family.events[..event_count] {
    if event.deed.way == :wandering and was_played(saga, event) { moves += 1 }
  }

  names.towns[moves]
}

pub fn seemed_to_work(saga: Saga, lesson: Lesson) -> Bool {
  saga.family.events[lesson.event].deed.outcome.looks_good(lesson.date)
}

// Returns the lesson since which a person has had their trait, or none if they haven't one. It
// forgets their lessons one at a time, from the latest, until the trait is gone.
pub fn true_origin(all_lessons: [Lesson], person: PersonId, theme: Theme) -> Lesson? {
  var lessons = all_lessons.filter(lesson => lesson.child == person and lesson.way.theme == theme)
  way = try heavier_way(lessons)
  while lessons.pop() is some(latest) {
    if heavier_way(lessons) != way { return latest }
  }

  panic("nobody is born with a trait")
}

fn heavier_way(lessons: [Lesson]) -> Way? {
  total = lessons.sum(lesson => lesson.depth)
  Way.all.first_where(
    way => 2 * lessons.filter(lesson => lesson.way == way).sum(lesson => lesson.depth) > total
  )
}

// Walks back through the record without using `thread`.
pub fn day_it_began(saga: Saga, lesson: Lesson) -> EventId {
  match saga.family.events[lesson.event].motive {
    :free => lesson.event
    :habit(older) | :defiance(older, _) => day_it_began(saga, older)
  }
}

// Returns the brother or sister to whom the player isn't speaking, going by the words of their
// deeds.
pub fn not_speaking_to(saga: Saga) -> PersonId? {
  if saga.lives.size == 1 { return none }
  var estranged: PersonId? = none
  for id, event in saga.family.events {
    if event.deed.actor != saga.life().person { continue }
    deed = saga.tales[id].deed
    sibling = saga.life().siblings.first_where(each => deed.contains(saga.family.people[each].name))
      else continue
    if event.deed.way == :pride and not event.deed.outcome.began_well { estranged = sibling }
    if deed.contains("made it up") { estranged = none }
  }

  estranged
}

// Returns the brother or sister to whom the player isn't speaking, if they have made no choice.
pub fn storyless_quarrel(saga: Saga) -> PersonId? {
  sibling = try not_speaking_to(saga)
  if saga.family.events.any(event => event.deed.actor == sibling) { none } else { sibling }
}

// Says whether it's the player's own question, with a child to listen and the visit unused.
pub fn guest_could_come(saga: Saga) -> Bool {
  Life { person: player, siblings, .. } = saga.life()
  family = saga.family
  is_own_question = match saga.question {
    some(:dilemma(_) | :heir(_)) => true
    some(:story(evening)) => evening.teller == player
    else => false
  }

  is_own_question
    and family.people.any(
      child => child.parent == player and 5 <= birthdays(child.born, family.today) <= 17
    )
    and not family.tellings.any(telling => siblings.has(family.events[telling.event].deed.actor))
    and not family.choices_of(player).any(id => saga.tales[id].deed.contains("made it up"))
}

// Says whether `invite` should work, going by the family's record.
pub fn may_invite(saga: Saga) -> Bool {
  has_story = saga.family.events.any(event => saga.life().siblings.has(event.deed.actor))
  guest_could_come(saga) and (has_story or not_speaking_to(saga) is not none)
}
