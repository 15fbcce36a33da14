// Fixed games in which a scene's words have to agree with its date, and with who was there.
import server/scenarios
import ../testing/reading { between, expect_in_order }
import ../testing/running { played }

test "14 December isn't called the longest night" with scenarios {
  printed = played(2, "1112231211251122").transcript
  expect printed.contains("Lantern Night ------------- Saltmarket, 14 December 1945.")
  expect not printed.contains("longest night")
}

test "8 February 1977, a Tuesday, isn't called a Sunday" with scenarios {
  printed = played(12, "111113122216132122223321").transcript
  expect printed.contains("8 February 1977") and printed.contains("It was the easiest")
  expect not printed.contains("easiest Sunday")
}

// Each case has the child who's elsewhere, words that would count them in, and the lesson.
test "a result doesn't count in a child who was elsewhere" with scenarios {
  (seed, answers, absence, sweeping, lesson): (Int, Text, Text, Text, Text?) = each(
    (117, "11", "Edith (5) is in bed", "whole house", "Olive (7) saw that it worked"),
    (40, "211212222", "understand) is asleep", "the family", "Hazel (6) saw that it worked"),
    (8, "12211611111414222", "understand) is asleep", "everyone", "Colin (7) saw that it worked"),
    (58, "11111422222523311", "Neil (5) is at", "the family", "Paula (7) saw that it hurt"),
    (28, "111116221114123111211122", "Ben (7) is asleep", "everyone", none),
    (190, "112212221116153122216321", "Holly (6) is", "everyone", "Adam (5) saw that it worked"),
  )

  [.., question, reply, _] =
    played(seed, answers).transcript.split_text("Choose 1-") else panic("another question follows")
  followed = reply.cut_text(" ---").0
  expect question.contains(absence) and not followed.lower_ascii().contains(sweeping)
  expect followed.cut_text(" * ").1.map(text => "{text.cut(',').0}") == lesson
}

test "the reunion doesn't gather Paula, to whom I'm not speaking" with scenarios {
  printed = played(25, "211221212215153121225112226111").transcript
  expect_in_order(printed, [
    "You and Paula are no longer speaking.",
    "After Closing ---",
    "4. 1986: You hired a hall and held the great family reunion. [",
  ])

  memoir = between(printed, "A MEMOIR BY KATE", "THE END")
  expect memoir.contains("hired a hall and held the great family reunion")
  expect not memoir.contains("every living relation")
}
