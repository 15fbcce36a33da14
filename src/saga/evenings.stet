// The evenings on which a player tells a story of their own, to one child or to the grandchildren.
part of saga

// A chance to tell one of `events`, which are the teller's own.
pub data Evening { teller: PersonId, events: List<EventId>, listeners: List<PersonId> }

fn Saga.offer_story(edit self, teller: PersonId, listeners: [PersonId]) {
  @question = :story(Evening { teller, events: @family.choices_of(teller), listeners })
}

fn Saga.receive(edit self, elder: PersonId) {
  if @family.people[elder].is_alive(@family.today) {
    @offer_story(elder, @family.children(@life().person))
  } else {
    @news.push(:missed_visit(elder, @family.today))
  }
}

fn Saga.tell(edit self, evening: Evening, answer: Int) {
  // The children who were there hear the story that the player picked. Silence teaches nothing.
  claim match evening.events.get(answer) {
    some(event) => @family.tellings.size == (old @family.tellings).size + 1
      and @family.tellings.last() is some(telling)
      and telling.event == event
      and telling.listeners == evening.listeners
    none => identical(@family, old @family)
  }

  event = evening.events.get(answer) else return @news.push(:kept_silent)
  known = @family.lessons.size

  // allow(slow-guard): it checks three children at most.
  @family.tell(event, evening.listeners)
  @news.push(:told(event, @family.today))
  @report_lessons(known)
}
