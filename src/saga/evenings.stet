// The evenings on which a player tells a story of their own, to one child or to the grandchildren.
part of saga

// A chance to tell one of `events`, which are the teller's own.
pub data Evening { teller: PersonId, events: List<EventId>, listeners: List<PersonId> }

fn Saga.open_evening(edit self, teller: PersonId, listeners: [PersonId]) {
  @question = :story(Evening { teller, events: @family.choices_of(teller), listeners })
}

// Has the player tell a story to one of their children.
fn Saga.open_own_evening(edit self) {
  @open_evening(@life().person, [@pick(@family.children(@life().person))])
}

// Has the previous player, if they have lived this long, tell a story to all the grandchildren.
fn Saga.open_grandparents_evening(edit self, elder: PersonId) {
  if @family.people[elder].is_alive(@family.today) {
    @open_evening(elder, @family.children(@life().person))
  } else {
    @news.push(:missed_evening(elder, @family.today))
  }
}

fn Saga.tell_own_story(edit self, evening: Evening, answer: Int) {
  // The children who were there hear the story that the player picked. Silence teaches nothing.
  claim match evening.events.get(answer) {
    some(event) => @family.tellings.size == (old @family.tellings).size + 1
      and @family.tellings.last() is some(telling)
      and telling.event == event
      and telling.listeners == evening.listeners
    none => identical(@family, old @family)
  }

  event = evening.events.get(answer) else return @news.push(:kept_silent)

  // allow(slow-guard): it checks three children at most.
  @family.tell(event, evening.listeners)
  @report_with_lessons(:told(event, @family.today))
}
