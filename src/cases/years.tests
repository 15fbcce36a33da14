// Fixed games about what the years of a life are for, and what those who pay with them miss.
import server/scenarios
import ../testing/reading { between }
import ../testing/running { played }

test "Clara has paid nine years, and misses her evening with the grandchildren" with scenarios {
  printed = played(9, "1".repeat(19)).transcript
  expect between(printed, "CLARA MARLOW", "LEO MARLOW").count("It has taken 3 years off") == 3
  expect printed.contains(
    "1950 Your mother Clara dies, aged 65. 1950 The children are old enough for their "
      + "grandmother's stories, but the chair by the stove is empty. Clara spent those years "
      + "going against the grain. The New Road ---"
  )

  whole_life = between(played(9, "1".repeat(30)).transcript, "LEO MARLOW", "The Brown Shoes ---")
  expect whole_life.contains("After Closing") and not whole_life.contains("The Chair by the Stove")
}

test "the last life's years are for the memoir, and Paula lives to read it" with scenarios {
  printed = played(3, "help, " + "1".repeat(40)).transcript
  expect printed.count(
    "and you may need those to meet your grandchildren or, in the last life, to read the memoir. "
      + "Your brothers and sisters"
  ) == 2
  expect printed.contains("Paula, who is 70, has read these pages")
}

test "Nina has paid with her years, and doesn't live to read the memoir" with scenarios {
  expect played(25, "211221212215153121225112226111").transcript.contains("Nina died in 2014")
}
