// Fixed games in which a guest is invited from the list.
import server/scenarios
import ../testing/reading { between, expect_in_order }
import ../testing/running { played, with_invite, without_invite }

test "invite is refused in Josef's life, at The Red Shoes and by the stove" with scenarios {
  count = each(0, 1, 2, 3, 4, 5, 6, 7, 11)
  printed = played(3, "1".repeat(count), then: "invite").transcript
  [.., _, refusal, _] = printed.split_text("Choose 1-") else panic("the prompt comes again")
  expect refusal.contains(without_invite) and not refusal.ends_with("{without_invite} ")
  expect not printed.contains("A Place at the Table")
}

test "invite lists the five stories in order, and still works after not today" with scenarios {
  printed = played(3, "11111111", then: "invite, 6, invite").replies
  expect printed.starts_with("A Place at the Table -------------------- Alderford, 27 July 1920.")
  expect_in_order(printed, [
    "1. 1915: Your brother Walter ",
    "2. 1916: Your brother Albert ",
    "3. 1917: Your brother Walter ",
    "4. 1919: Your brother Walter ",
    "5. 1920: Your brother Albert ",
    "6. Not today. Choose 1-6, {without_invite} The Silver Band",
    "{with_invite} A Place at the Table",
  ])
}

test "Victor alone learns from Walter's story, and invite is then refused" with scenarios {
  went_well =
    between(played(3, "11111111", then: "invite").replies, "3. 1917", "4. ").contains("went well")
  way = if went_well { "peacemaking" } else { "pride" }
  verdict = if went_well { "worked" } else { "hurt" }
  expect_in_order(played(3, "11111111", then: "invite, 3, invite, 1111111, why").replies, [
    "* Victor (7) heard that it {verdict}",
    "The Silver Band ---",
    "Choose 1-2, {without_invite} You have had your visit",
    "The Diploma ---",
    "On 27 July 1920, at 7, you were told how your uncle Walter ",
    "(+2 {way})",
    " Behind that lies 5 September 1900",
  ])
}

test "at The Brown Shoes only Hazel learns, and the heirs are listed again" with scenarios {
  printed = played(3, "1".repeat(14), then: "invite, 4").replies
  expect printed.starts_with("A Place at the Table -------------------- Alderford, 18 June 1934.")
  expect printed.contains("Victor (21), Greta (18) and Hazel (16)")
  went_well = between(printed, "4. 1919", "5. ").contains("went well")
  expect_in_order(printed, ["* Hazel (16) heard", "The Brown Shoes ---"])
  expect between(printed, "3. Hazel, 16", "Choose")
    .contains(if went_well { "festivity (1 year)" } else { "reserve (1 year)" })
}

test "Victor's memoir and his price follow the thread through his uncle" with scenarios {
  memoir = played(3, "11111111, invite, 31111111, quit").transcript
  chapter = between(memoir, "On Quarrels", "On Celebrations")
  expect between(chapter, "Call it ", " was there when").cut('.').1 is some(thread)
    and thread.starts_with(
      " On 27 July 1920 I was 7, and was told how, back in 1917, my uncle Walter"
    )
  expect_in_order(chapter, ["Walter was 10", "It began in Alderford, on 5 September 1900"])

  ledger =
    between(played(3, "11111111", then: "invite, 3111111111").replies, "The Ledger ---", "Choose")
  expect_in_order(ledger, [
    "[Costs 2 years: ",
    "goes against what you took from Walter's story when you were 7.",
  ])
}

test "a narrator who was at the table, aged 1, doesn't say that he missed it" with scenarios {
  game = played(9, "11111111", then: "invite, 31111113")
  expect game.replies.starts_with("A Place at the Table ---")
  expect game.replies.contains("Dennis (1, ") and game.transcript.contains("A MEMOIR BY DENNIS")
  expect between(game.transcript, "On Celebrations", "The Shoes")
    .contains("I was there, but too young")
}
