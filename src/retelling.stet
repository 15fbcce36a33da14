// Retells a choice and what came of it, in the same words for the news, `why` and the memoir.
import time { Date }
import ./family { EventId }
import ./kinship { relative }
import ./saga { Saga }
import ./scenes { Voice }

// Says who did what, as in "grandfather Josef took the barge", for the heir of a generation.
pub fn deed(saga: Saga, generation: Int, event: EventId) -> Text {
  actor = relative(saga, generation, saga.family.events[event].deed.actor)
  "{actor} {third_person(saga, event).fill(saga.tales[event].deed)}"
}

// Tells all that had come of a choice by this day.
pub fn results(saga: Saga, event: EventId, day: Date, voice: Voice) -> Text {
  first = voice.sentence(saga.tales[event].result)
  if not saga.family.events[event].deed.outcome.has_turned(day) { return first }
  "{first} {late_result(saga, event, voice)}"
}

pub fn late_result(saga: Saga, event: EventId, voice: Voice) -> Text {
  turns = saga.family.events[event].deed.outcome.turns else panic("it has a late result")
  "It looked different by {turns.year}. {voice.sentence(saga.result_on(event, turns))}"
}

pub fn third_person(saga: Saga, event: EventId) -> Voice {
  actor = saga.family.people[saga.family.events[event].deed.actor]
  Voice { name: actor.name, possessive: actor.sex.possessive }
}
