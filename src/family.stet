// The family's record: who lived, what they chose, and what the children made of it. Only this
// module can write to it, so the claims on `Family` hold for every game.
import time { Date }
import ./calendar
import ./ways { Theme, Way }

const age_of_majority = 18

pub table Sex | subject: Str | object: Str | possessive: Str | parent: Str | child: Str
    | sibling: Str | spouse: Str | parents_sibling: Str {
  female | "she" | "her" | "her" | "mother" | "daughter" | "sister"  | "wife"    | "aunt"
  male   | "he"  | "him" | "his" | "father" | "son"      | "brother" | "husband" | "uncle"
}

// A position in `Family.people`.
pub type PersonId = Size

// A position in `Family.events`.
pub type EventId = Size

pub data Person {
  name: Text,
  sex: Sex,
  born: Date,
  dies: Date,                // This may still be in the future.
  parent: PersonId? = none,  // The parent who was born into the family.
}

// The claims on `Family` rest on this and the next few functions, so each has a claim of its own.
pub fn Person.age(self, day: Date) -> Int {
  claim (@born.year + result, @born.month, @born.day) <= (day.year, day.month, day.day)
  claim (day.year, day.month, day.day) < (@born.year + result + 1, @born.month, @born.day)

  calendar.age(@born, day)
}

pub fn Person.is_alive(self, day: Date) -> Bool {
  claim result == not (day < @born or @dies <= day)

  @born <= day and day < @dies
}

pub fn Person.is_living_adult(self, day: Date) -> Bool {
  claim result
    == (day < @dies and (@born.year + 18, @born.month, @born.day) <= (day.year, day.month, day.day))

  @is_alive(day) and @age(day) >= age_of_majority
}

pub fn Person.is_impressionable(self, day: Date) -> Bool { 5 <= @age(day) <= 17 }

pub fn Person.is_too_young(self, day: Date) -> Bool { @age(day) < 5 }

// The years in which a lesson goes deepest.
fn Person.is_tender(self, day: Date) -> Bool { 7 <= @age(day) <= 12 }

// How a choice looked at first, and the day of the late result that shows the opposite, if any.
pub data Outcome { began_well: Bool, late_date: Date? = none }

// Returns the date of the late result, if it has come by this day.
pub fn Outcome.late_date_by(self, day: Date) -> Date? {
  if @late_date is some(date) and date <= day { date } else { none }
}

pub fn Outcome.looks_good(self, day: Date) -> Bool {
  // Nobody can see the late result before its day, and everybody can from then on.
  claim if @late_date is none { result == @began_well }
  claim if @late_date is some(late_date) {
    result == if day < late_date { @began_well } else { not @began_well }
  }

  @began_well == (@late_date_by(day) is none)
}

pub data Deed { actor: PersonId, way: Way, witnesses: List<PersonId>, outcome: Outcome }

// What a choice owed to the chooser's childhood.
pub type Motive =
  | free                          // No lesson had a hold on it.
  | habit(Lesson)                 // It came easily.
  | defiance(Lesson, years: Int)  // It overcame a reluctance, at the price of years of life.

pub fn Motive.origin(self) -> Lesson? {
  claim (result is none) == (self is :free)

  match self {
    :free => none
    :habit(lesson) | :defiance(lesson, _) => lesson
  }
}

pub fn Motive.price(self) -> Int {
  claim match self {
    :free | :habit(_) => result == 0
    :defiance(_, years) => result == years
  }

  if self is :defiance(_, years) { years } else { 0 }
}

pub data Event { date: Date, deed: Deed, motive: Motive }

// Someone tells the story of a choice of their own.
pub data Telling { date: Date, event: EventId, listeners: List<PersonId> }

pub type Source = witnessed | told

pub type Depth = Int where 1 <= it <= 3

// `way` is the one that the child now prefers.
pub data Lesson {
  child: PersonId,
  event: EventId,
  date: Date,
  source: Source,
  way: Way,
  depth: Depth,
}

table depth_of(source: Source, is_tender: Bool) -> Depth {
  :witnessed | true  => 3
  :witnessed | false => 2
  :told      | true  => 2
  :told      | false => 1
}

// Returns the way that a child who judges this deed on `day` comes to prefer.
pub fn Deed.teaches(self, day: Date) -> Way {
  if @outcome.looks_good(day) { @way } else { @way.opposite() }
}

// A family trait in one person. `origin` is the lesson that last tipped the balance its way, and
// `strength` is how far the lessons that pull that way outweigh the ones that pull against it.
pub data Leaning { origin: Lesson, strength: Int }

fn are_alive(people: [Person], ids: [PersonId], day: Date) -> Bool {
  claim result == every id in ids { id < people.size and people[id].is_alive(day) }

  ids.all(id => id < people.size and people[id].is_alive(day))
}

pub type Family {
  pub readonly today: Date,
  pub readonly people: List<Person> = [],
  pub readonly events: List<Event> = [],
  pub readonly tellings: List<Telling> = [],
  pub readonly lessons: List<Lesson> = [],
}
  // Everyone was born by today, to a parent who was alive and grown up.
  claim every person in @people { person.born <= @today and person.born < person.dies }
  claim every id, person in @people {
    if person.parent is some(parent) {
      parent < id and @people[parent].is_living_adult(person.born)
    }
  }
  // Each choice was made by a living adult, in front of living people.
  claim every event in @events {
    event.date <= @today
      and event.deed.actor < @people.size
      and @people[event.deed.actor].is_living_adult(event.date)
      and are_alive(@people, event.deed.witnesses, event.date)
  }
  // Each story was told after it happened, while the teller and the listeners were alive.
  claim every telling in @tellings {
    telling.event < @events.size
      and @events[telling.event].date <= telling.date
      and telling.date <= @today
      and @people[@events[telling.event].deed.actor].is_alive(telling.date)
      and are_alive(@people, telling.listeners, telling.date)
  }
  // A lesson is learned at an impressionable age, from an event that has happened.
  claim every lesson in @lessons {
    lesson.child < @people.size
      and lesson.event < @events.size
      and @events[lesson.event].date <= lesson.date
      and lesson.date <= @today
      and 5 <= @people[lesson.child].age(lesson.date) <= 17
  }
  // Lessons are kept in the order in which they were learned.
  claim every i in 0..@lessons.size {
    every j in 0..i { @lessons[j].date <= @lessons[i].date }
  }
  // On the day of the lesson, the child either witnessed that event or was told about it.
  claim every lesson in @lessons {
    match lesson.source {
      :witnessed => lesson.date == @events[lesson.event].date
        and @events[lesson.event].deed.witnesses.has(lesson.child)
      :told => @tellings.any(
        telling => telling.event == lesson.event
          and telling.date == lesson.date
          and telling.listeners.has(lesson.child)
      )
    }
  }
  // Seeing goes deeper than hearing, and either goes deeper from the ages of 7 to 12.
  claim every lesson in @lessons {
    lesson.depth
      == (if lesson.source == :witnessed { 2 } else { 1 })
        + (if 7 <= @people[lesson.child].age(lesson.date) <= 12 { 1 } else { 0 })
  }
  // The child copies what looked good on the day of the lesson, and rebels against what didn't.
  claim every lesson in @lessons {
    lesson.way.theme == @events[lesson.event].deed.way.theme
      and (lesson.way == @events[lesson.event].deed.way)
        == @events[lesson.event].deed.outcome.looks_good(lesson.date)
  }
  // A habit or a reluctance comes from the chooser's own lesson, about an earlier event. A habit
  // follows that lesson, and a defiance goes against it and is never free.
  claim every id, event in @events {
    if event.motive.origin() is some(origin) {
      @lessons.has(origin)
        and origin.child == event.deed.actor
        and origin.event < id
        and origin.date <= event.date
    }
  }
  claim every event in @events {
    match event.motive {
      :free => true
      :habit(origin) => event.deed.way == origin.way
      :defiance(origin, years) => event.deed.way == origin.way.opposite() and years >= 1
    }
  }
  // Nobody pays twice for the same theme.
  claim every id, event in @events {
    if event.motive.price() > 0 {
      every earlier in 0..id {
        not overcomes(@events[earlier], event.deed.actor, event.deed.way.theme)
      }
    }
  }
  // Time never runs backwards, and no event, story or lesson is ever changed or forgotten.
  claim every method { old @today <= @today }
  claim every method {
    (old @events).size <= @events.size and @events[..(old @events).size] == old @events
  }
  claim every method {
    (old @tellings).size <= @tellings.size and @tellings[..(old @tellings).size] == old @tellings
  }
  claim every method {
    (old @lessons).size <= @lessons.size and @lessons[..(old @lessons).size] == old @lessons
  }
  // Nothing about a person ever changes, except that their death may come sooner.
  claim every method {
    (old @people).size <= @people.size and every id, person in old @people {
      @people[id] == Person { ..person, dies: @people[id].dies } and @people[id].dies <= person.dies
    }
  }

pub fn Family.new(today: Date) -> Family { Family { today } }

pub fn Family.wait_until(edit self, day: Date) {
  require @today <= day

  claim identical(self, Family { ..old self, today: day })

  @today = day
}

pub fn Family.add(edit self, take person: Person) -> PersonId {
  require person.is_alive(@today)
  require if person.parent is some(parent) {
    parent < @people.size and @people[parent].is_living_adult(person.born)
  }

  claim result == (old @people).size
  claim identical(self, Family { ..old self, people: @people })
  claim @people == old @people + [old person]

  @people.push(person)
  @people.size - 1
}

// Returns the children from the eldest to the youngest, if they were added as they were born.
pub fn Family.children(self, parent: PersonId) -> List<PersonId> {
  claim every id in result { id < @people.size and @people[id].parent == parent }
  claim every id, person in @people {
    if person.parent == parent { result.has(id) }
  }

  // Nobody is listed twice.
  claim every i in 0..result.size {
    every j in 0..i { result[j] < result[i] }
  }

  var children = List<PersonId>()
  for id, person in @people {
    if person.parent == parent { children.push(id) }
  }

  children
}

pub fn Family.choices_of(self, person: PersonId) -> List<EventId> {
  claim every id in result { id < @events.size and @events[id].deed.actor == person }
  claim every id, event in @events {
    if event.deed.actor == person { result.has(id) }
  }

  // The oldest comes first.
  claim every i in 0..result.size {
    every j in 0..i { result[j] < result[i] }
  }

  var choices = List<EventId>()
  for id, event in @events {
    if event.deed.actor == person { choices.push(id) }
  }

  choices
}

// Returns the total depth of a person's lessons in favor of a way.
spec fn pull(lessons: [Lesson], person: PersonId, way: Way) -> Int {
  lessons.sum(lesson => if lesson.child == person and lesson.way == way { lesson.depth } else { 0 })
}

// Returns how far those outweigh the lessons against it.
spec fn lead(lessons: [Lesson], person: PersonId, way: Way) -> Int {
  pull(lessons, person, way) - pull(lessons, person, way.opposite())
}

// Just before this lesson, its child's lessons didn't weigh its way. They have ever since.
spec fn tipped_for_good(lessons: [Lesson], at: Int) -> Bool {
  lesson = lessons.get(at) else return false
  lead(lessons[..at], lesson.child, lesson.way) <= 0
    and every end in at + 1..=lessons.size { lead(lessons[..end], lesson.child, lesson.way) > 0 }
}

// Returns what becomes of a trait, or the lack of one, after another lesson on its theme.
fn after_lesson(held: Leaning?, lesson: Lesson) -> Leaning? {
  Leaning { origin, strength } = held else return Leaning { origin: lesson, strength: lesson.depth }
  if lesson.way == origin.way {
    Leaning { origin, strength: strength + lesson.depth }
  } else if lesson.depth < strength {
    Leaning { origin, strength: strength - lesson.depth }
  } else if lesson.depth > strength {
    Leaning { origin: lesson, strength: lesson.depth - strength }
  } else {
    none
  }
}

// Returns the trait that a person's childhood gave them, or none if their lessons cancel out.
pub fn Family.leaning(self, person: PersonId, theme: Theme) -> Leaning? {
  claim (result is none) == (lead(@lessons, person, theme.ways().0) == 0)
  claim if result is some(leaning) {
    @lessons.has(leaning.origin)
      and leaning.origin.child == person
      and leaning.origin.way.theme == theme
      and leaning.strength >= 1
      and leaning.strength == lead(@lessons, person, leaning.origin.way)
  }

  // They've had it without a break since its origin, and didn't have it just before.
  claim if result is some(leaning) {
    any at, lesson in @lessons { lesson == leaning.origin and tipped_for_good(@lessons, at) }
  }

  var held: Leaning? = none
  spec var since = 0  // The position of its origin.
  for at, lesson in @lessons {
    invariant if held is none { lead(@lessons[..at], person, theme.ways().0) == 0 }
    invariant if held is some(Leaning { origin, strength }) {
      0 <= since < at
        and @lessons[since] == origin
        and origin.child == person
        and origin.way.theme == theme
        and strength >= 1
        and strength == lead(@lessons[..at], person, origin.way)
    }

    invariant if held is some(Leaning { origin, .. }) {
      lead(@lessons[..since], person, origin.way) <= 0
        and every end in since + 1..=at { lead(@lessons[..end], person, origin.way) > 0 }
    }

    if lesson.child != person or lesson.way.theme != theme { continue }
    spec way_before = held?.origin.way
    held = after_lesson(held, lesson)
    spec since = if held?.origin.way == way_before { since } else { at }
  }

  held
}

pub fn Family.leanings(self, person: PersonId) -> List<Leaning> {
  Theme.all.filter_map(theme => @leaning(person, theme))
}

spec fn overcomes(event: Event, person: PersonId, theme: Theme) -> Bool {
  match event.motive {
    :free | :habit(_) => false
    :defiance(_, _) => event.deed.actor == person and event.deed.way.theme == theme
  }
}

// Returns the event in which a person overcame their reluctance about a theme, if they have.
pub fn Family.overcoming(self, person: PersonId, theme: Theme) -> EventId? {
  claim if result is some(id) { id < @events.size and overcomes(@events[id], person, theme) }
  claim if result is none {
    every event in @events { not overcomes(event, person, theme) }
  }

  @events.find_where(
    event => event.deed.actor == person
      and event.deed.way.theme == theme
      and event.motive is :defiance(_, _)
  )
}

// Returns what it would mean for a person to choose this way now.
pub fn Family.motive_for(self, person: PersonId, way: Way) -> Motive {
  // There's a price exactly when a person's lessons weigh against the choice, and they haven't paid
  // it before. It's a year for each unit of the difference.
  claim result.price()
    == if @overcoming(person, way.theme) is none {
      max(lead(@lessons, person, way.opposite()), 0)
    } else {
      0
    }

  // Until it's overcome, a trait is behind both ways of choosing, and nothing else ever is.
  claim result.origin()
    == if @overcoming(person, way.theme) is none {
      @leaning(person, way.theme)?.origin
    } else {
      none
    }

  claim match result {
    :free => true
    :habit(origin) => origin.way == way
    :defiance(origin, years) => origin.way == way.opposite() and years >= 1
  }

  if @overcoming(person, way.theme) is not none { return :free }
  leaning = @leaning(person, way.theme) else return :free
  if leaning.origin.way == way {
    :habit(leaning.origin)
  } else {
    :defiance(leaning.origin, leaning.strength)
  }
}

// Returns the day on which a person will die if they pay this many years.
fn Person.dies_after_paying(self, years: Int) -> Date { calendar.months_after(@dies, -12 * years) }

// Returns what a child makes of a deed today, or none if they're too young or too old to care.
fn Family.lesson_for(self, child: PersonId, event: EventId, deed: Deed, source: Source) -> Lesson? {
  person = @people[child]
  if not person.is_impressionable(@today) { return none }
  depth = depth_of(source, person.is_tender(@today))
  Lesson { child, event, date: @today, source, way: deed.teaches(@today), depth }
}

// Records a choice that's made today, its price, and what the children who see it learn.
pub fn Family.decide(edit self, take deed: Deed) -> EventId {
  require deed.actor < @people.size and @people[deed.actor].is_living_adult(@today)
  require are_alive(@people, deed.witnesses, @today)
  require @today < @people[deed.actor].dies_after_paying(@motive_for(deed.actor, deed.way).price())

  spec actor = (old deed).actor
  spec way = (old deed).way

  // The choice is recorded as it was made.
  claim result == (old @events).size and @events.size == result + 1
  claim @events[result]
    == Event { date: old @today, deed: old deed, motive: (old self).motive_for(actor, way) }
  claim @today == old @today and @tellings == old @tellings

  // The chooser pays the price that `motive_for` gave, and nobody else pays anything.
  claim @people[actor].dies.year
    == (old @people)[actor].dies.year - (old self).motive_for(actor, way).price()
  claim @people[actor].dies.month == (old @people)[actor].dies.month
  claim if (old @people)[actor].dies.day <= 28 {
    @people[actor].dies.day == (old @people)[actor].dies.day
  }

  claim every id, person in old @people { id == actor or @people[id] == person }

  // A reluctance is only paid for once.
  claim if (old self).motive_for(actor, way).price() > 0 { @motive_for(actor, way).price() == 0 }

  // Every witness of an impressionable age learns from it, and there are no other new lessons.
  claim every child in (old deed).witnesses {
    if 5 <= @people[child].age(@today) <= 17 {
      @lessons.any(lesson => lesson.child == child and lesson.event == result)
    }
  }

  claim @lessons.size - (old @lessons).size
    == (old deed).witnesses.count(child => 5 <= (old @people)[child].age(old @today) <= 17)

  event = @events.size
  learned = deed.witnesses.filter_map(child => @lesson_for(child, event, deed, :witnessed))
  motive = @motive_for(deed.actor, deed.way)
  @people[deed.actor].dies = @people[deed.actor].dies_after_paying(motive.price())
  @events.push(Event { date: @today, deed, motive })
  @lessons.append(learned)
  event
}

// Records that the person who made a choice tells its story today, and what the listeners learn.
pub fn Family.tell(edit self, event: EventId, listeners: [PersonId]) {
  require event < @events.size and @people[@events[event].deed.actor].is_alive(@today)
  require are_alive(@people, listeners, @today)

  // The story is recorded as it was told, and it costs nobody anything.
  claim @tellings.size == (old @tellings).size + 1
  claim @tellings.last() is some(telling)
    and telling.date == @today
    and telling.event == event
    and telling.listeners == listeners
  claim identical(self, Family { ..old self, tellings: @tellings, lessons: @lessons })

  // Every listener of an impressionable age learns from it, and there are no other new lessons.
  claim every child in listeners {
    if 5 <= @people[child].age(@today) <= 17 {
      @lessons[(old @lessons).size..].any(
        lesson => lesson.child == child
          and lesson.event == event
          and lesson.date == @today
          and lesson.source == :told
      )
    }
  }

  claim @lessons.size - (old @lessons).size
    == listeners.count(child => 5 <= @people[child].age(@today) <= 17)

  learned = listeners.filter_map(child => @lesson_for(child, event, @events[event].deed, :told))
  @tellings.push(Telling { date: @today, event, listeners })
  @lessons.append(learned)
}

// Follows a lesson back to the lesson that lay behind its event, and so on through the generations.
pub fn Family.thread(self, lesson: Lesson) -> List<Lesson> {
  require @lessons.has(lesson)

  claim terminates
  claim never panics
  claim result.size >= 1 and result[0] == lesson
  claim every link in result { @lessons.has(link) }

  // No generation is skipped.
  claim every i in 1..result.size { @events[result[i - 1].event].motive.origin() == result[i] }

  // It ends on the day it began, with a choice that no lesson had a hold on.
  claim @events[result[result.size - 1].event].motive is :free

  var thread: List<Lesson> = [lesson], oldest = lesson
  while @events[oldest.event].motive.origin() is some(origin) {
    invariant thread.size >= 1 and thread[thread.size - 1] == oldest

    decreases oldest.event

    thread.push(origin)
    oldest = origin
  }

  thread
}

// Returns the event at the far end of a lesson's thread.
pub fn Family.first_day(self, lesson: Lesson) -> EventId {
  require @lessons.has(lesson)

  claim result < @events.size and @events[result].motive is :free
  claim result == @thread(lesson).last()?.event

  // Nothing is said to have begun after the child had learned it.
  claim @events[result].date <= lesson.date

  thread = @thread(lesson)
  thread[thread.size - 1].event
}
