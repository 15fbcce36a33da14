// Fixed games about an estrangement, and about making it up with or without a story.
import server/scenarios
import ../testing/reading { between, expect_in_order }
import ../testing/running { played, with_invite, without_invite }

const offer_to_ida = "Make it up with Ida, who has no story to tell. "
  + "[Costs 3 years: you'd live to 76, not 79] "
  + "It goes against what you took from The Silver Watch when you were 10."

// Returns each story's year and teller, as in "1913 Walter".
fn tellers(stories: [Text]) -> List<Text> {
  stories.map(story => "{story.cut(':').0} {story.words().get(3) else "nobody"}")
}

test "Edith's stories are marked and priced once we're no longer speaking" with scenarios {
  six: List<Text> = [
    "1913 Walter", "1915 Walter", "1916 Edith", "1918 Edith", "1919 Walter", "1920 Edith",
  ]

  before = played(17, "11111112, invite").answers
  expect before.size == 7 and tellers(before[..6]) == six
  expect not before.any(story => story.contains("make it up") or story.contains("[Costs"))

  game = played(17, "11111112", then: "invite, 722, invite")
  expect_in_order(game.replies, [
    "You and Edith are no longer speaking.",
    "The Stitching Machine ---",
    "A Place at the Table ---",
  ])

  after = game.answers
  expect after.size == 8 and tellers(after[..7]) == six + ["1922 Edith"]
  for story in after {
    expect story.contains(
      "[You must make it up with Edith first] [Costs 2 years: you'd live to 74, not 76]"
    ) == story.contains("Your sister Edith")
    expect story.contains("[Costs") == story.contains("Your sister Edith")
  }
}

test "making it up with Edith is seen first, and overcomes my pride" with scenarios {
  printed = played(17, "11111112", then: "invite, 722, invite, 3, why").replies
  expect_in_order(printed, [
    "8. Not today.",
    "It has taken 2 years off your life.",
    "* Leo (13), Irene (10) and Frank (7) saw that it worked",
    "Your sister Edith sits down",
    "* Leo (13), Irene (10) and Frank (7) heard that",
    "The Stitching Machine ---",
    "1. Help him to pack it up again. [Costs 3 years: you'd live to 71, not 74]",
    "you overcame your pride on 21 February 1926.",
  ])
}

test "invite Edith shows the price of making it up, before I pay it" with scenarios {
  offer = played(17, "1111111222", then: "invite Edith")
  expect offer.replies.starts_with("A Place at the Table ---")
  [story, "Not today."] = offer.answers else panic("her latest story alone is offered")
  expect story.starts_with("1922: Your sister Edith ")
  expect story.contains("[Costs 2 years: you'd live to 74, not 76]")

  expect played(17, "1111111222", then: "invite Edith, 1").replies
    .contains("It has taken 2 years off your life.")

  declined = played(17, "1111111222", then: "invite Edith, 2").replies
  expect declined.contains("you'd live to 73, not 76") and declined.ends_with(with_invite)
}

test "invite Walter makes it up straight away, if that costs nothing" with scenarios {
  printed = played(3, "111111112211", then: "invite Walter").replies
  expect printed.starts_with("There was a long moment on the doorstep")
  expect_in_order(printed, ["saw that it worked", "Your brother Walter sits down"])
  expect not printed.contains("off your life")
}

test "a quarrel with Edith after Walter's visit can't be made up" with scenarios {
  printed = played(17, "11111112", then: "invite Walter, 22, invite Edith, invite").replies
  expect_in_order(printed, [
    "Your brother Walter sits down",
    "You and Edith are no longer speaking.",
    "The Stitching Machine ---",
  ])

  prompt = "Choose 1-2, {without_invite}"
  refusal = "You have had your visit, and there is only one in each life."
  expect between(printed, "The Stitching Machine ---", " ---").count("Choose 1-") == 3
  expect printed.ends_with("{prompt} {refusal} {prompt} {refusal} {prompt}")
}

test "After Closing gains the making up as a story, and the heirs have learned" with scenarios {
  stories = played(13, "1111111222222, invite").answers
  expect stories.size == 5 and stories[0].contains("[Costs 2 years: ")
  expect tellers(stories[..4]) == ["1911 Hugo", "1913 Hugo", "1916 Emil", "1920 Emil"]

  evening = played(13, "1111111222222, invite", then: "1")
  expect evening.replies.contains("After Closing ---")
  own = evening.answers
  expect own.size == 7 and own[6] == "Keep it all to yourself."
  expect own[5].starts_with("1928: You ") and own[5].contains("made it up with your brother Hugo")
  expect own[5].ends_with("[It went well, and would teach peacemaking]")

  handover = played(13, "1111111222222, invite, 1", then: "7")
  expect handover.replies.contains("live next?")
  heirs = handover.answers
  for (name, years) in [("Frank", 3), ("Hazel", 4)] {
    expect heirs.any(
      heir => heir.starts_with(name) and heir.contains("peacemaking ({years} years)")
    )
  }

  expect heirs.any(
    heir => heir.starts_with("Victor")
      and not heir.contains("peacemaking")
      and not heir.contains("pride")
  )
}

test "a thread can begin with making it up, if no lesson had a hold on it" with scenarios {
  printed = played(3, "1111111122, invite, 116171, quit").transcript
  stories = played(3, "1111111122, invite").answers
  expect stories.count(story => story.ends_with("[You must make it up with Walter first]")) == 3
  expect stories.count(story => story.contains("Albert") and not story.contains("make it up")) == 2
  expect not stories.any(story => story.contains("[Costs"))
  expect_in_order(between(printed, "A MEMOIR BY VICTOR", "On Celebrations"), [
    "Call it peacemaking. On 28 August 1926 I was 13, and was there when my father Otto ",
    "made it up with his brother Walter",
    "It began in Alderford, on 28 August 1926",
  ])
}

test "a narrator who saw the making up at 21 doesn't say that he was too young" with scenarios {
  game = played(3, "11111122222222", then: "invite, 21")
  expect game.replies.starts_with("A Place at the Table ---")
  expect game.replies.contains("Victor (21)") and game.transcript.contains("A MEMOIR BY VICTOR")
  expect between(game.transcript, "On Quarrels", "On Celebrations")
    .contains("I was there, but too old")
}

test "invite is offered for making it up even if nobody has a story" with scenarios {
  expect played(8606, "111111111, invite").transcript
    .contains("{without_invite} No brother or sister of yours has a story to tell.")

  expect played(8606, "1111111112, invite").answers
    == ["Make it up with Hugo, who has no story to tell.", "Not today."]
}

test "I can make it up with Ida, who has no story, for the price in the list" with scenarios {
  offers = played(167, "112221122, invite").answers
  expect offers.size == 6 and offers[4..] == [offer_to_ida, "Not today."]
  expect offers[..4].all(story => story.contains(": Your brother Hugo "))

  printed = played(167, "112221122", then: "invite, 5, why").replies
  expect_in_order(printed, [
    "There was a long moment on the doorstep, with the children looking on, and then Ida ",
    "It has taken 3 years off your life.",
    "* Dennis (9), Ruth (8) and Ralph (5) saw that it worked",
    "The Silver Band ---",
    "1. Slip out by the back of the tent. [Costs 2 years: you'd live to 74, not 76]",
    "Choose 1-2, {without_invite}",
    "you overcame your pride on 12 July 1924.",
  ])
  expect not printed.contains("sits down") and not printed.contains("heard that")
}

test "invite Ida offers only making it up, and not today uses nothing up" with scenarios {
  expect played(167, "112221122, invite Ida").answers == [offer_to_ida, "Not today."]

  rest = "1".repeat(30)
  by_name = played(167, "112221122", then: "invite Ida, 1{rest}").replies
  from_list = played(167, "112221122", then: "invite, 5{rest}").replies
  expect by_name.cut_text(without_invite).1 == from_list.cut_text(without_invite).1

  expect_in_order(played(167, "112221122", then: "invite Ida, 2, invite").replies, [
    "The Silver Band ---",
    "you'd live to 77, not 79",
    with_invite,
    "5. {offer_to_ida}",
  ])
}

test "invite Otto makes it up at once, since it's free, and is the life's visit" with scenarios {
  printed = played(22, "111216121121", then: "invite Otto, invite Emil").replies
  expect printed.starts_with("There was a long moment on the doorstep")
  expect_in_order(printed, [
    "* Vera (15), Ruth (13) and Greta (10) saw that it worked",
    "The Stitching Machine ---",
    "{without_invite} You have had your visit, and there is only one in each life.",
  ])
  expect not printed.contains("A Place at the Table") and not printed.contains("sits down")
}
