// Fixed games in which a guest is invited by name.
import server/scenarios
import ../testing/reading { between, expect_in_order }
import ../testing/running { played, with_invite, without_invite }

test "invite Walter has him tell of the charabanc, as his number in the list does" with scenarios {
  printed = played(3, "11111111", then: "invite Walter").replies
  expect printed.starts_with("Your brother Walter sits down")
  expect_in_order(printed, [
    "charabanc",
    `* Victor (7) heard that it hurt, and will rebel: "Somebody always pays for the music." `,
    "The Silver Band ---",
  ])
  expect printed.ends_with("Choose 1-2, {without_invite}")

  rest = "1".repeat(30)
  by_name = played(3, "11111111, invite Walter, {rest}").transcript
  from_list = played(3, "11111111, invite, 4{rest}").transcript
  after_list = from_list.cut_text("Not today. Choose 1-6, {without_invite}").1
  expect by_name.ends_with(after_list else panic("the list ends"))
  expect by_name.contains("A MEMOIR BY") and not by_name.contains("A Place at the Table")
}

test "Edith's latest story is the coal merchant, and then the library book" with scenarios {
  expect_in_order(played(17, "11111112", then: "invite Edith").replies, [
    "coal merchant",
    `* Leo (7) heard that it worked, and will copy it: "Stand up straight, and they back down."`,
  ])
  expect_in_order(played(17, "111111122", then: "invite Edith").replies, [
    "library book",
    "* Leo (9) and Irene (7) heard that it worked",
    "The best days are the quiet ones.",
    "The Strike ---",
    "Leo (9) is ",
    "Irene (7) is ",
  ])
}

test "at The Brown Shoes, only Hazel learns from Albert's latest story" with scenarios {
  printed = played(3, "1".repeat(14), then: "invite Albert").replies
  expect_in_order(printed, ["* Hazel (16) heard", "The Brown Shoes ---"])
  expect between(printed, "3. Hazel, 16", "Choose").contains("peacemaking (1 year)")
}

test "invite NAME ignores capitals and spaces, and uses up the life's visit" with scenarios {
  line = each("  INVITE   albert  ", "invite\tALBERT\r")
  printed = played(3, "11111111", then: "{line}, invite Walter, invite Nobody").replies
  expect printed.starts_with("Your brother Albert sits down")
  expect_in_order(printed, ["gramophone", "* Victor (7) heard that it worked"])
  refusal = " You have had your visit, and there is only one in each life. Choose 1-2, "
  expect printed.ends_with("{refusal}{without_invite}".repeat(2))
}

test "a name is refused where invite is, and an open list still waits" with scenarios {
  expect played(3, "1".repeat(7), then: "invite Walter").replies
    == "You have no child of 5 to 17 to hear a story. Choose 1-2, {without_invite}"
  expect played(3, "1".repeat(11), then: "invite Walter").replies
    == "This evening is for the grandparent's stories, so nobody else is invited. "
      + "Choose 1-6, {without_invite}"
  expect played(3, "1".repeat(8), then: "invite, invite Walter, 5").replies.contains(
    "{without_invite} You are already deciding whom to invite. "
      + "Choose 1-6, {without_invite} Your brother Albert sits down"
  )
}

test "Ida can't invite Minna yet, or anyone but a sibling, and Otto still comes" with scenarios {
  prompt = "Choose 1-2, {with_invite}"
  var lines = "invite Minna, ", refusals = "Minna has no story to tell. {prompt} "
  for name in ["Walter", "Barnaby", "Ida", "Ott", "Otto Marlow", "1"] {
    lines += "invite {name}, "
    refusals += "You have no brother or sister of that name. {prompt} "
  }

  printed = played(23, "11111111", then: "{lines}inviteOtto, invite Otto").replies
  visit = played(23, "11111111", then: "invite Otto").replies
  expect printed == "{refusals}That isn't one of the choices. {prompt} {visit}"
  expect_in_order(visit, [
    "Your brother Otto sits down",
    "steamship ticket",
    `* Victor (6) heard that it worked, and will copy it: "Stay put, and things come round."`,
  ])
}
