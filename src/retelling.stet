// Retells a choice and what came of it, in the same words for the news, `why` and the memoir.
import time { Date }
import ./family { EventId }
import ./kinship { relative }
import ./saga { Saga }
import ./scenes { Voice }
import ./tales { LateResult }

// Says who did what, as in "grandfather Josef took the barge", for the heir of a generation.
pub fn deed(saga: Saga, generation: Int, event: EventId) -> Text {
  actor = relative(saga, generation, saga.family.events[event].deed.actor)
  "{actor} {third_person(saga, event).fill(saga.tales[event].deed)}"
}

// Tells all that had come of a choice by this day.
pub fn results(saga: Saga, event: EventId, day: Date, voice: Voice) -> Text {
  match saga.results_on(event, day) {
    (first, none) => voice.sentence(first)
    (first, some(late)) => "{voice.sentence(first)} {hindsight(late, voice)}"
  }
}

// Tells a late result as it's looked back on.
pub fn hindsight(late: LateResult, voice: Voice) -> Text {
  "It looked different by {late.date.year}. {voice.sentence(late.text)}"
}

pub fn third_person(saga: Saga, event: EventId) -> Voice {
  actor = saga.family.people[saga.family.events[event].deed.actor]
  Voice { name: actor.name, possessive: actor.sex.possessive }
}
