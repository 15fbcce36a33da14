// One game. It moves the family through the years, stops at each question for the player, and
// reports what happened in between. It holds no wording, and all its luck comes from the seed.
//
// On an "evening", somebody who has been played tells a story of their own. A "visit" is always
// that of a brother or sister, who is the "guest".
part saga/timetable, saga/people, saga/choices, saga/evenings, saga/inviting

import random
import time { Date }
import ./calendar
import ./family { Deed, EventId, Family, Lesson, Motive, Outcome, Person, PersonId, Sex }
import ./lives
import ./names
import ./scenes { Cast, Scene }
import ./tales { LateResult, Results, Tale }
import ./visits
import ./ways { Theme }

// A person whom the player has played.
pub data Life {
  person: PersonId,
  siblings: List<PersonId>,
  marriage: Marriage? = none,
  has_had_guest: Bool = false,  // A brother or sister has come, with a story or without.
  estranged: PersonId? = none,  // The brother or sister to whom they aren't speaking.
}

pub fn Life.members(self) -> List<PersonId> {
  var members = [@person] + @siblings
  if @marriage is some(marriage) { members.push(marriage.spouse) }
  members
}

pub type Question =
  | dilemma(Dilemma)
  | story(Evening)
  | heir(children: List<PersonId>)
  | invitation(offers: List<Offer>, waiting: Question)  // `waiting` is asked again after it.

pub fn Question.answer_count(self) -> Int {
  match self {
    :dilemma(dilemma) => dilemma.scene.choices.size
    :story(evening) => evening.events.size + 1  // The last answer is to tell nothing.
    :heir(children) => children.size
    :invitation(offers, _) => offers.size + 1  // The last answer is to invite nobody.
  }
}

pub type News =
  | life_began(generation: Int)
  | chose(EventId, estranged: PersonId?)  // It may have cost the player a brother or sister.
  | learned(List<Lesson>)  // These are from one occasion, so they all go the same way.
  | late_result(EventId)
  | sibling_chose(EventId)
  | told(EventId, date: Date)
  | guest_told(EventId)
  | kept_silent
  | missed_evening(elder: PersonId, date: Date)
  | married(Marriage)
  | born(PersonId)
  | died(PersonId)

pub type Saga {
  pub readonly family: Family,
  pub readonly lives: List<Life> = [],
  pub readonly tales: List<Tale> = [],      // One for each of the family's events.
  pub readonly question: Question? = none,  // This is none once the saga is over.
  narrator: PersonId? = none,               // The child of the last life who writes the memoir.
  seed: Int,
  rng: random.Rng,
  agenda: List<Appointment> = [],  // What's left of this life, in order.
  news: List<News> = [],
  reported_lessons: Size = 0,  // How many of the family's lessons have been in the news.
}
  // Every event has its words, which have a late result exactly if the record has a date for one.
  claim @tales.size == @family.events.size
  claim every id, tale in @tales {
    (tale.results.late is none) == (@family.events[id].deed.outcome.late_date is none)
  }
  // An invitation is only open in a life that hasn't had its guest, and no guest is forgotten.
  claim if @question is some(:invitation(_, waiting)) {
    @lives.last()?.has_had_guest == false and waiting is not :invitation(_, _)
  }
  claim every method {
    (old @lives).size <= @lives.size and every i, life in old @lives {
      if life.has_had_guest { @lives[i].has_had_guest }
    }
  }

pub fn Saga.new(seed: Int) -> Saga {
  var rng = random.new(seed)
  year = rng.between(1858, 1862)
  var saga = Saga { family: Family(calendar.date(year + youth_year, 1, 1)), seed, rng }
  founder = saga.add_outsider(0, :male, year)
  sibling = saga.add_outsider(0, saga.draw_sex(), year + 3)
  saga.begin_life(founder, [sibling])
  saga.advance()
  saga
}

// The life that's being played.
pub fn Saga.life(self) -> read Life { @lives[@lives.size - 1] }

// The latest person to have been given the shoes.
pub fn Saga.heir(self) -> PersonId { @narrator else @life().person }

// The heir's generation, where the founder's is 0.
pub fn Saga.generation(self) -> Int {
  @lives.size - if @narrator is none { 1 } else { 0 }
}

pub fn Saga.is_last_life(self) -> Bool { @lives.size == lives.scripts.size }

pub fn Saga.home(self) -> Text { names.towns[@departures()] }

// A brother or sister who wanders doesn't take the family along.
fn Saga.departures(self) -> Int {
  @family.events.count(
    event => event.deed.way == :wandering and @lives.any(life => life.person == event.deed.actor)
  )
}

// Returns an event's first result, and its late one if that could be seen on this day.
pub fn Saga.results_on(self, event: EventId, day: Date) -> (Str, LateResult?) {
  // It gives every result that has come, and none that hasn't.
  claim result.0 == @tales[event].results.first
  claim match @family.events[event].deed.outcome.late_date {
    some(date) if date <= day =>
      result.1 is some(late) and late.date == date and @tales[event].results.late == late.text
    else => result.1 is none
  }

  @tales[event].results.seen_on(@family.events[event].deed.outcome, day)
}

// Returns what has happened since the last call, in order.
pub fn Saga.take_news(edit self) -> List<News> { replace(edit @news, []) }

// Takes one of the current question's answers, counting from 0, and goes on to the next question.
pub fn Saga.answer(edit self, answer: Int) {
  require @question is some(question) and 0 <= answer < question.answer_count()

  match @question.take() else panic("there's a question") {
    :dilemma(dilemma) => @choose(dilemma, answer)
    :story(evening) => @tell_own_story(evening, answer)
    :heir(children) => @hand_over(children[answer], children)
    :invitation(offers, waiting) => {
      if offers.get(answer) is some(offer) { @hold_visit(offer) }
      @resume(waiting)
    }
  }

  @advance()
}

// Records a choice that's made today, together with its words.
fn Saga.record_choice(edit self, take deed: Deed, take tale: Tale) -> EventId {
  proved require (tale.results.late is none) == (deed.outcome.late_date is none)

  @tales.push(tale)

  // allow(slow-guard): it checks three children at most.
  @family.decide(deed)
}

// Reports a choice or a story that has just been recorded, and then what the children learned.
fn Saga.report_with_lessons(edit self, take occasion: News) {
  @news.push(occasion)
  learned = copy @family.lessons[@reported_lessons..]
  if not learned.is_empty() { @news.push(:learned(learned)) }
  @reported_lessons = @family.lessons.size
}

// Every month has these days, so a date keeps its day when it's moved by months or years.
fn Saga.draw_day(edit self, year: Int, month: Int) -> Date {
  calendar.date(year, month, @rng.between(1, 28))
}

fn Saga.pick<T: Copy>(edit self, items: [T]) -> T {
  @rng.choice(items) else panic("there's always something to pick from")
}
