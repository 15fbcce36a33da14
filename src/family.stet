// The family's record: who lived, what they chose, and what the children made of it. Only this
// module can write to it, so the claims on `Family` hold for every game.
import time { Date }
import ./calendar
import ./ways { Way }

const age_of_majority = 18

pub type Sex = female | male

// A position in `Family.people`.
pub type PersonId = Size

// A position in `Family.events`.
pub type EventId = Size

pub data Person {
  name: Text,
  sex: Sex,
  born: Date,
  dies: Date,                // This may still be in the future.
  parent: PersonId? = none,  // The parent who was born into the family.
}

pub fn Person.age(self, day: Date) -> Int { calendar.age(@born, day) }

pub fn Person.is_alive(self, day: Date) -> Bool { @born <= day and day < @dies }

pub fn Person.is_living_adult(self, day: Date) -> Bool {
  @is_alive(day) and @age(day) >= age_of_majority
}

pub fn Person.is_impressionable(self, day: Date) -> Bool { 5 <= @age(day) <= 17 }

// The years in which a lesson goes deepest.
fn Person.is_tender(self, day: Date) -> Bool { 7 <= @age(day) <= 12 }

// How a choice looked at first, and the day on which it proved to be the opposite, if it did.
pub data Outcome { began_well: Bool, turns: Date? = none }

pub fn Outcome.has_turned(self, day: Date) -> Bool { @turns is some(turns) and turns <= day }

pub fn Outcome.looks_good(self, day: Date) -> Bool {
  // Nobody can see the later result before its day, and everybody can from then on.
  claim if @turns is none { result == @began_well }
  claim if @turns is some(turns) {
    result == if day < turns { @began_well } else { not @began_well }
  }

  @began_well != @has_turned(day)
}

pub data Deed { actor: PersonId, way: Way, witnesses: List<PersonId>, outcome: Outcome }

pub data Event { date: Date, deed: Deed }

// Someone tells the story of a choice of their own.
pub data Telling { date: Date, event: EventId, listeners: List<PersonId> }

pub type Source = witnessed | told

pub type Depth = Int where 1 <= it <= 3

// `way` is the one that the child now prefers.
pub data Lesson {
  child: PersonId,
  event: EventId,
  date: Date,
  source: Source,
  way: Way,
  depth: Depth,
}

table depth_of(source: Source, is_tender: Bool) -> Depth {
  :witnessed | true  => 3
  :witnessed | false => 2
  :told      | true  => 2
  :told      | false => 1
}

// Returns the way that a child who judges this deed on `day` comes to prefer.
pub fn Deed.teaches(self, day: Date) -> Way {
  if @outcome.looks_good(day) { @way } else { @way.opposite() }
}

fn are_alive(people: [Person], ids: [PersonId], day: Date) -> Bool {
  ids.all(id => id < people.size and people[id].is_alive(day))
}

pub type Family {
  pub readonly today: Date,
  pub readonly people: List<Person> = [],
  pub readonly events: List<Event> = [],
  pub readonly tellings: List<Telling> = [],
  pub readonly lessons: List<Lesson> = [],
}
  // Everyone was born by today, to a parent who was alive and grown up.
  claim every person in @people { person.born <= @today and person.born < person.dies }
  claim every id, person in @people {
    if person.parent is some(parent) {
      parent < id and @people[parent].is_living_adult(person.born)
    }
  }
  // Each choice was made by a living adult, in front of living people.
  claim every event in @events {
    event.date <= @today
      and event.deed.actor < @people.size
      and @people[event.deed.actor].is_living_adult(event.date)
      and are_alive(@people, event.deed.witnesses, event.date)
  }
  // Each story was told after it happened, while the teller and the listeners were alive.
  claim every telling in @tellings {
    telling.event < @events.size
      and @events[telling.event].date <= telling.date
      and telling.date <= @today
      and @people[@events[telling.event].deed.actor].is_alive(telling.date)
      and are_alive(@people, telling.listeners, telling.date)
  }
  // A lesson is learned at an impressionable age, from an event that has happened.
  claim every lesson in @lessons {
    lesson.child < @people.size
      and lesson.event < @events.size
      and @events[lesson.event].date <= lesson.date
      and lesson.date <= @today
      and 5 <= @people[lesson.child].age(lesson.date) <= 17
  }
  // On the day of the lesson, the child either witnessed that event or was told about it.
  claim every lesson in @lessons {
    match lesson.source {
      :witnessed => lesson.date == @events[lesson.event].date
        and @events[lesson.event].deed.witnesses.has(lesson.child)
      :told => @tellings.any(
        telling => telling.event == lesson.event
          and telling.date == lesson.date
          and telling.listeners.has(lesson.child)
      )
    }
  }
  // The child copies what looked good on the day of the lesson, and rebels against what didn't.
  claim every lesson in @lessons {
    lesson.way.theme == @events[lesson.event].deed.way.theme
      and (lesson.way == @events[lesson.event].deed.way)
        == @events[lesson.event].deed.outcome.looks_good(lesson.date)
  }
  // Time never runs backwards, and no event or lesson is ever changed or forgotten.
  claim every method { old @today <= @today }
  claim every method {
    (old @events).size <= @events.size and @events[..(old @events).size] == old @events
  }
  claim every method {
    (old @lessons).size <= @lessons.size and @lessons[..(old @lessons).size] == old @lessons
  }

pub fn Family.new(today: Date) -> Family { Family { today } }

pub fn Family.wait_until(edit self, day: Date) {
  require @today <= day

  @today = day
}

pub fn Family.add(edit self, take person: Person) -> PersonId {
  require person.is_alive(@today)
  require if person.parent is some(parent) {
    parent < @people.size and @people[parent].is_living_adult(person.born)
  }

  @people.push(person)
  @people.size - 1
}

// Returns the children from the eldest to the youngest, if they were added as they were born.
pub fn Family.children(self, parent: PersonId) -> List<PersonId> {
  var children = List<PersonId>()
  for id, person in @people {
    if person.parent == parent { children.push(id) }
  }

  children
}

// Returns what a child makes of a deed today, or none if they're too young or too old to care.
fn Family.lesson_for(self, child: PersonId, event: EventId, deed: Deed, source: Source) -> Lesson? {
  person = @people[child]
  if not person.is_impressionable(@today) { return none }
  depth = depth_of(source, person.is_tender(@today))
  Lesson { child, event, date: @today, source, way: deed.teaches(@today), depth }
}

// Records a choice that's made today, and what the children who see it learn.
pub fn Family.decide(edit self, take deed: Deed) -> EventId {
  require deed.actor < @people.size and @people[deed.actor].is_living_adult(@today)
  require are_alive(@people, deed.witnesses, @today)

  // Every witness of an impressionable age learns from it.
  claim every child in (old deed).witnesses {
    if @people[child].is_impressionable(@today) {
      @lessons.any(lesson => lesson.child == child and lesson.event == result)
    }
  }

  event = @events.size
  learned = deed.witnesses.filter_map(child => @lesson_for(child, event, deed, :witnessed))
  @events.push(Event { date: @today, deed })
  @lessons.append(learned)
  event
}

// Records that the person who made a choice tells its story today, and what the listeners learn.
pub fn Family.tell(edit self, event: EventId, listeners: [PersonId]) {
  require event < @events.size and @people[@events[event].deed.actor].is_alive(@today)
  require are_alive(@people, listeners, @today)

  // Every listener of an impressionable age learns from it.
  claim every child in listeners {
    if @people[child].is_impressionable(@today) {
      @lessons.any(
        lesson => lesson.child == child and lesson.event == event and lesson.date == @today
      )
    }
  }

  learned = listeners.filter_map(child => @lesson_for(child, event, @events[event].deed, :told))
  @tellings.push(Telling { date: @today, event, listeners })
  @lessons.append(learned)
}
