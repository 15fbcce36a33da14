// The words for a choice and what came of it.
//
// A choice's first result comes within days. Some choices also have a late result, which shows that
// they were the opposite of what they seemed. `Results` has the words for both, in a scene and in a
// tale. The family's record has no words, so its `Outcome` has just the late result's date.
import time { Date }
import ./family { Outcome }

pub data Results { first: Text, late: Text? = none }

// The words for an event. Only <you> and <your> are still blank. `place` is where the player lived.
pub data Tale { title: Text, place: Text, deed: Text, results: Results }

// Returns what the record keeps of these results. `late_date` is only used if there's a late one.
pub fn Results.outcome(self, ends_well: Bool, late_date: Date) -> Outcome {
  if @late is none {
    Outcome { began_well: ends_well }
  } else {
    Outcome { began_well: not ends_well, late_date }
  }
}

// Returns the results that could be seen on this day. A late one comes with its date.
pub fn Results.seen_on(self, outcome: Outcome, day: Date) -> (Str, LateResult?) {
  if @late is some(text) and outcome.late_date_by(day) is some(date) {
    (@first, LateResult { date, text })
  } else {
    (@first, none)
  }
}

pub data LateResult { date: Date, text: Str }
