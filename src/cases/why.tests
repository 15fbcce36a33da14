// Fixed games about whose childhood `why` means.
import server/scenarios
import ../testing/reading { between }
import ../testing/running { played }

test "on the grandparent's evening, why says whose childhood it's about" with scenarios {
  printed = played(3, "11111111111, why, quit").transcript
  evening = between(printed, "For this one evening you are Josef again", " MARLOW")
  expect evening.contains(
    "or quit. This is Otto's childhood, not Josef's. "
      + "Money: daring comes easily, and thrift would cost 2 years."
  )
  expect evening.ends_with(
    "(+3 festivity) Choose 1-6, or type why, family, help or quit. "
      + "IN GRANDFATHER'S SHOES: A MEMOIR BY OTTO"
  )
}

test "why says whose childhood it's about even if there are no lessons to list" with scenarios {
  expect played(22, "11111631111, why").transcript.contains(
    "or quit. This is Otto's childhood, not Anton's. "
      + "Nothing from your childhood has a hold on you. Choose 1-6"
  )
}

test "after the grandparent's evening, why doesn't say whose childhood it's about" with scenarios {
  (answers, title) =
    each(("111111111111", "The Stitching Machine"), ("1111111111111", "After Closing"))
  printed = played(3, answers, then: "why").transcript
  expect between(printed, "you are Josef again", "Money: ").contains("{title} ---")
  expect printed.contains("or quit. Money: ") and not printed.contains("childhood, not")
}
