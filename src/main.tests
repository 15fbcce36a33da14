// These tests run the real main on a simulated machine.
import server/scenarios { becomes_true, start_command }
import ./testing/reading { between, expect_in_order }
import ./testing/running { played, run, with_invite, without_invite }

test "each question is printed in whole lines before its answer is read" with scenarios {
  scenarios.run(main, autostart: false, () => {
    game = start_command("--seed 1")
    expect becomes_true(1s, () => game.stdout().ends_with(" or quit.\n"))
    expect game.stdout().contains("The Barge") and not game.stdout().contains("You marry")
    game.type_text("2\n")
    expect becomes_true(1s, () => game.stdout().contains("You marry"))
    game.type_text("quit\n")
    expect game.wait_for_exit(1s) == 0
  })
}

test "a line that isn't an answer changes nothing" with scenarios {
  line = each("", "0", "3", "-1", "1 2", "99999999999999999999999", "barge", "é")
  plain = run("--seed 1", "1\n").stdout
  stumbling = run("--seed 1", "{line}\n 1 \r\n").stdout
  (_, refusal) = stumbling.cut_text("That isn't one of the choices.")
  expect refusal?.cut_text(" or quit.\n").1 == plain.cut_text(" or quit.\n").1
}

test "the end of the input is the same as quit" with scenarios {
  ended = run("--seed 5", "1\n")
  expect ended.exit_code == 0 and ended.stdout.contains("THE END")
  expect ended == run("--seed 5", "1\nQUIT\n1\n")
}

test "a seed has to be a number" with scenarios { expect run("--seed shoe").exit_code == 2 }

test "the example in README.md is what that seed prints" with scenarios {
  example = [
    "  1. Swallow it, and ask to be shown.",
    "     [Easy] \"Give a little, and keep everybody.\"",
    "  2. Put them back in the window.",
    "     [Costs 2 years: you'd live to 73, not 75] It goes against what you took",
    "     from The Silver Watch when you were 13.",
  ]

  expect run("--seed 3", "1\n".repeat(7)).stdout.contains(example.join("\n"))
}

test "14 December isn't called the longest night" with scenarios {
  printed = played(2, "1112231211251122").transcript
  expect printed.contains("Lantern Night ------------- Saltmarket, 14 December 1945.")
  expect not printed.contains("longest night")
}

test "8 February 1977, a Tuesday, isn't called a Sunday" with scenarios {
  printed = played(12, "111113122216132122223321").transcript
  expect printed.contains("8 February 1977") and printed.contains("It was the easiest")
  expect not printed.contains("easiest Sunday")
}

test "a deeper lesson on the same side leaves a trait's first day alone" with scenarios {
  chapter = between(played(13, "111111111112111").transcript, "On Quarrels", " On Celebrations")
  expect chapter.contains("pride. On 15 December 1925 I was 14, and was told how, back in 1892")
  expect chapter.count("began in") == 1
  expect chapter.contains("It began in Alderford, on 26 September 1892")
  expect chapter.ends_with(
    "From that day came the pride of my mother Ida, my brother Victor and my sister Hazel."
  )
  expect not chapter.contains("22 January 1927")
}

test "the heirs, the price and the memoir all go by the first of three lessons" with scenarios {
  printed = played(119, "212114311222253").transcript
  expect between(printed, "3. Frank, ", "Choose")
    .contains(`festivity (7 years): "In my house there will be dancing."`)
  expect between(printed, "1. Walk home", " 2. ").ends_with(
    "[Costs 7 years: you'd live to 66, not 73] "
      + "It goes against what you took from The Shoemakers' Supper when you were 9."
  )
  expect between(printed, "Call it festivity.", ", when ").ends_with("on 26 October 1895")
}

test "a trait begins with the lesson that tips it, not the first on its side" with scenarios {
  printed = played(1101, "222112112113143").transcript
  choices = between(printed, "1. Walk home", " Choose")
  expect choices.contains("[Costs 1 year: ")
  expect choices.ends_with(
    "It goes against what you took from The Silver Band when you were 11. "
      + `2. Run for the steamer. [Easy] "In my house there will be dancing."`
  )
  expect printed.contains("Call it festivity. On 6 February 1929 I was 11")
  expect between(printed, "Call it festivity.", ", when ").ends_with("on 3 July 1925")
}

test "a trait that was brought level begins again when it comes back" with scenarios {
  printed = played(993, "111213222213212").transcript
  expect between(printed, "2. Victor, ", " 3. ")
    .contains(`peacemaking (1 year): "Being right isn't worth it."`)

  chapter = between(printed, "On Quarrels", "On Celebrations")
  expect chapter.contains("Call it peacemaking. On 24 February 1931 I was 14")
  expect between(chapter, "It began in", ", when ").ends_with("on 18 May 1910")

  tug = between(chapter, "A thread that has tugged at me too began in", "From that day")
  expect tug.contains(", on 12 September 1896, when ") and tug.contains("the silver watch")
}

test "a lesson that's too weak to bring a trait level leaves its first day alone" with scenarios {
  chapter = between(played(499, "112223312124243").transcript, "On Quarrels", "On Celebrations")
  expect chapter.contains("Call it pride.")
  expect between(chapter, "It began in", ", when ").ends_with("on 13 January 1929")
}

test "a lesson that takes the balance across begins a new trait" with scenarios {
  chapter = between(played(19, "111225212124231").transcript, "On Home", "On Quarrels")
  expect chapter.contains("Call it wandering. On 20 August 1931 I was 16")
  expect between(chapter, "I was 16", "It began in").contains(" Olive was ")
  expect between(chapter, "It began in", ", when ").ends_with("on 5 November 1900")
}

test "on the grandparent's evening, why says whose childhood it's about" with scenarios {
  printed = played(3, "11111111111, why, quit").transcript
  evening = between(printed, "For this one evening you are Josef again", " MARLOW")
  expect evening.contains(
    "or quit. This is Otto's childhood, not Josef's. "
      + "Money: daring comes easily, and thrift would cost 2 years."
  )
  expect evening.ends_with(
    "(+3 festivity) Choose 1-6, or type why, family, help or quit. "
      + "IN GRANDFATHER'S SHOES: A MEMOIR BY OTTO"
  )
}

test "it says so even if there are no lessons to list" with scenarios {
  expect played(22, "11111631111, why").transcript.contains(
    "or quit. This is Otto's childhood, not Anton's. "
      + "Nothing from your childhood has a hold on you. Choose 1-6"
  )
}

test "once that evening is over, why doesn't" with scenarios {
  (answers, title) =
    each(("111111111111", "The Stitching Machine"), ("1111111111111", "After Closing"))
  printed = played(3, answers, then: "why").transcript
  expect between(printed, "you are Josef again", "Money: ").contains("{title} ---")
  expect printed.contains("or quit. Money: ") and not printed.contains("childhood, not")
}

test "Otto's brothers make five choices before The Silver Band, among the births" with scenarios {
  news = between(played(3, "11111111").transcript, "cutting laces.", "The Silver Band")
  expect news.count("Your brother") == 5
  expect_in_order(news, [
    "1915 Your brother Walter ",
    "[rootedness, from The High Water] 1915 Your daughter Greta",
    "1916 Your brother Albert ",
    "[daring, from The Corner Shop] 1917 Your brother Walter ",
    "[peacemaking, from The Silver Watch] 1918 Your daughter Hazel",
    "1919 Your brother Walter ",
    "[festivity, from The Shoemakers' Supper] 1920 Your brother Albert ",
    "[peacemaking, from The Silver Watch]",
  ])
}

test "an elder brother acts before the youngest's first turning point" with scenarios {
  news = between(played(3, "1111113").transcript, "ALBERT MARLOW", "The Red Shoes")
  expect news.count("Your brother") == 2 and not news.contains("Walter")
  expect_in_order(news, [
    "1911 Your brother Otto ",
    "[daring, ",
    "1913 Your brother Otto ",
    "[rootedness, ",
  ])
}

test "two sisters wander in different words, and the family stays where it was" with scenarios {
  printed = played(3, "1".repeat(19)).transcript
  greta = between(printed, "1941 Your sister Greta ", "]")
  hazel = between(printed, "1944 Your sister Hazel ", "]")
  expect greta.contains("[wandering, ") and hazel.contains("[wandering, ")
  expect greta.cut('.').0 != hazel.cut('.').0
  expect printed.contains("The Sandals ----------- Alderford, ")
  expect between(printed, "The New Road ---", "Choose").contains("Sign, and go to Saltmarket.")
}

test "invite lists the five stories in order, and still works after not today" with scenarios {
  printed = played(3, "11111111", then: "invite, 6, invite").replies
  expect printed.starts_with("A Place at the Table -------------------- Alderford, 27 July 1920.")
  expect_in_order(printed, [
    "1. 1915: Your brother Walter ",
    "2. 1916: Your brother Albert ",
    "3. 1917: Your brother Walter ",
    "4. 1919: Your brother Walter ",
    "5. 1920: Your brother Albert ",
    "6. Not today. Choose 1-6, {without_invite} The Silver Band",
    "{with_invite} A Place at the Table",
  ])
}

test "Victor alone learns from Walter's story, and invite is then refused" with scenarios {
  went_well =
    between(played(3, "11111111", then: "invite").replies, "3. 1917", "4. ").contains("went well")
  way = if went_well { "peacemaking" } else { "pride" }
  verdict = if went_well { "worked" } else { "hurt" }
  expect_in_order(played(3, "11111111", then: "invite, 3, invite, 1111111, why").replies, [
    "* Victor (7) heard that it {verdict}",
    "The Silver Band ---",
    "Choose 1-2, {without_invite} You have had your visit",
    "The Diploma ---",
    "On 27 July 1920, at 7, you were told how your uncle Walter ",
    "(+2 {way})",
    " Behind that lies 5 September 1900",
  ])
}

test "Victor's memoir and his price follow the thread through his uncle" with scenarios {
  memoir = played(3, "11111111, invite, 31111111, quit").transcript
  chapter = between(memoir, "On Quarrels", "On Celebrations")
  expect between(chapter, "Call it ", " was there when").cut('.').1 is some(thread)
    and thread.starts_with(
      " On 27 July 1920 I was 7, and was told how, back in 1917, my uncle Walter"
    )
  expect_in_order(chapter, ["Walter was 10", "It began in Alderford, on 5 September 1900"])

  ledger =
    between(played(3, "11111111", then: "invite, 3111111111").replies, "The Ledger ---", "Choose")
  expect_in_order(ledger, [
    "[Costs 2 years: ",
    "goes against what you took from Walter's story when you were 7.",
  ])
}

test "invite is refused in Josef's life, at The Red Shoes and by the stove" with scenarios {
  count = each(0, 1, 2, 3, 4, 5, 6, 7, 11)
  printed = played(3, "1".repeat(count), then: "invite").transcript
  [.., _, refusal, _] = printed.split_text("Choose 1-") else panic("the prompt comes again")
  expect refusal.contains(without_invite) and not refusal.ends_with("{without_invite} ")
  expect not printed.contains("A Place at the Table")
}

test "at The Brown Shoes only Hazel learns, and the heirs are listed again" with scenarios {
  printed = played(3, "1".repeat(14), then: "invite, 4").replies
  expect printed.starts_with("A Place at the Table -------------------- Alderford, 18 June 1934.")
  expect printed.contains("Victor (21), Greta (18) and Hazel (16)")
  went_well = between(printed, "4. 1919", "5. ").contains("went well")
  expect_in_order(printed, ["* Hazel (16) heard", "The Brown Shoes ---"])
  expect between(printed, "3. Hazel, 16", "Choose")
    .contains(if went_well { "festivity (1 year)" } else { "reserve (1 year)" })
}

// Returns each story's year and teller, as in "1913 Walter".
fn tellers(stories: [Text]) -> List<Text> {
  stories.map(story => "{story.cut(':').0} {story.words().get(3) else "nobody"}")
}

test "Edith's stories are marked and priced once we're no longer speaking" with scenarios {
  six: List<Text> = [
    "1913 Walter", "1915 Walter", "1916 Edith", "1918 Edith", "1919 Walter", "1920 Edith",
  ]

  before = played(17, "11111112, invite").answers
  expect before.size == 7 and tellers(before[..6]) == six
  expect not before.any(story => story.contains("make it up") or story.contains("[Costs"))

  game = played(17, "11111112", then: "invite, 722, invite")
  expect_in_order(game.replies, [
    "You and Edith are no longer speaking.",
    "The Stitching Machine ---",
    "A Place at the Table ---",
  ])

  after = game.answers
  expect after.size == 8 and tellers(after[..7]) == six + ["1922 Edith"]
  for story in after {
    expect story.contains(
      "[You must make it up with Edith first] [Costs 2 years: you'd live to 74, not 76]"
    ) == story.contains("Your sister Edith")
    expect story.contains("[Costs") == story.contains("Your sister Edith")
  }
}

test "making it up with Edith is seen first, and overcomes my pride" with scenarios {
  printed = played(17, "11111112", then: "invite, 722, invite, 3, why").replies
  expect_in_order(printed, [
    "8. Not today.",
    "It has taken 2 years off your life.",
    "* Leo (13), Irene (10) and Frank (7) saw that it worked",
    "Your sister Edith sits down",
    "* Leo (13), Irene (10) and Frank (7) heard that",
    "The Stitching Machine ---",
    "1. Help him to pack it up again. [Costs 3 years: you'd live to 71, not 74]",
    "you overcame your pride on 21 February 1926.",
  ])
}

test "After Closing gains the making up as a story, and the heirs have learned" with scenarios {
  stories = played(13, "1111111222222, invite").answers
  expect stories.size == 5 and stories[0].contains("[Costs 2 years: ")
  expect tellers(stories[..4]) == ["1911 Hugo", "1913 Hugo", "1916 Emil", "1920 Emil"]

  evening = played(13, "1111111222222, invite", then: "1")
  expect evening.replies.contains("After Closing ---")
  own = evening.answers
  expect own.size == 7 and own[6] == "Keep it all to yourself."
  expect own[5].starts_with("1928: You ") and own[5].contains("made it up with your brother Hugo")
  expect own[5].ends_with("[It went well, and would teach peacemaking]")

  handover = played(13, "1111111222222, invite, 1", then: "7")
  expect handover.replies.contains("live next?")
  heirs = handover.answers
  for (name, years) in [("Frank", 3), ("Hazel", 4)] {
    expect heirs.any(
      heir => heir.starts_with(name) and heir.contains("peacemaking ({years} years)")
    )
  }

  expect heirs.any(
    heir => heir.starts_with("Victor")
      and not heir.contains("peacemaking")
      and not heir.contains("pride")
  )
}

test "a thread can begin with making it up, if no lesson had a hold on it" with scenarios {
  printed = played(3, "1111111122, invite, 116171, quit").transcript
  stories = played(3, "1111111122, invite").answers
  expect stories.count(story => story.ends_with("[You must make it up with Walter first]")) == 3
  expect stories.count(story => story.contains("Albert") and not story.contains("make it up")) == 2
  expect not stories.any(story => story.contains("[Costs"))
  expect_in_order(between(printed, "A MEMOIR BY VICTOR", "On Celebrations"), [
    "Call it peacemaking. On 28 August 1926 I was 13, and was there when my father Otto ",
    "made it up with his brother Walter",
    "It began in Alderford, on 28 August 1926",
  ])
}

test "a narrator who saw the making up at 21 doesn't say that he was too young" with scenarios {
  game = played(3, "11111122222222", then: "invite, 21")
  expect game.replies.starts_with("A Place at the Table ---")
  expect game.replies.contains("Victor (21)") and game.transcript.contains("A MEMOIR BY VICTOR")
  expect between(game.transcript, "On Quarrels", "On Celebrations")
    .contains("I was there, but too old")
}

test "a narrator who was at the table, aged 1, doesn't say that he missed it" with scenarios {
  game = played(9, "11111111", then: "invite, 31111113")
  expect game.replies.starts_with("A Place at the Table ---")
  expect game.replies.contains("Dennis (1, ") and game.transcript.contains("A MEMOIR BY DENNIS")
  expect between(game.transcript, "On Celebrations", "The Shoes")
    .contains("I was there, but too young")
}

test "invite Walter has him tell of the charabanc, as his number in the list does" with scenarios {
  printed = played(3, "11111111", then: "invite Walter").replies
  expect printed.starts_with("Your brother Walter sits down")
  expect_in_order(printed, [
    "charabanc",
    `* Victor (7) heard that it hurt, and will rebel: "Somebody always pays for the music." `,
    "The Silver Band ---",
  ])
  expect printed.ends_with("Choose 1-2, {without_invite}")

  rest = "1".repeat(30)
  by_name = played(3, "11111111, invite Walter, {rest}").transcript
  from_list = played(3, "11111111, invite, 4{rest}").transcript
  after_list = from_list.cut_text("Not today. Choose 1-6, {without_invite}").1
  expect by_name.ends_with(after_list else panic("the list ends"))
  expect by_name.contains("A MEMOIR BY") and not by_name.contains("A Place at the Table")
}

test "capitals and spaces don't matter, and it's the life's visit" with scenarios {
  line = each("  INVITE   albert  ", "invite\tALBERT\r")
  printed = played(3, "11111111", then: "{line}, invite Walter, invite Nobody").replies
  expect printed.starts_with("Your brother Albert sits down")
  expect_in_order(printed, ["gramophone", "* Victor (7) heard that it worked"])
  refusal = " You have had your visit, and there is only one in each life. Choose 1-2, "
  expect printed.ends_with("{refusal}{without_invite}".repeat(2))
}

test "Edith's latest story is the coal merchant, and then the library book" with scenarios {
  expect_in_order(played(17, "11111112", then: "invite Edith").replies, [
    "coal merchant",
    `* Leo (7) heard that it worked, and will copy it: "Stand up straight, and they back down."`,
  ])
  expect_in_order(played(17, "111111122", then: "invite Edith").replies, [
    "library book",
    "* Leo (9) and Irene (7) heard that it worked",
    "The best days are the quiet ones.",
    "The Strike ---",
    "Leo (9) is ",
    "Irene (7) is ",
  ])
}

test "Ida can't invite Minna yet, or anyone but a sibling, and Otto still comes" with scenarios {
  prompt = "Choose 1-2, {with_invite}"
  var lines = "invite Minna, ", refusals = "Minna has no story to tell. {prompt} "
  for name in ["Walter", "Barnaby", "Ida", "Ott", "Otto Marlow", "1"] {
    lines += "invite {name}, "
    refusals += "You have no brother or sister of that name. {prompt} "
  }

  printed = played(23, "11111111", then: "{lines}inviteOtto, invite Otto").replies
  visit = played(23, "11111111", then: "invite Otto").replies
  expect printed == "{refusals}That isn't one of the choices. {prompt} {visit}"
  expect_in_order(visit, [
    "Your brother Otto sits down",
    "steamship ticket",
    `* Victor (6) heard that it worked, and will copy it: "Stay put, and things come round."`,
  ])
}

test "a name is refused where invite is, and an open list still waits" with scenarios {
  expect played(3, "1".repeat(7), then: "invite Walter").replies
    == "You have no child of 5 to 17 to hear a story. Choose 1-2, {without_invite}"
  expect played(3, "1".repeat(11), then: "invite Walter").replies
    == "This evening is for the grandparent's stories, so nobody else is invited. "
      + "Choose 1-6, {without_invite}"
  expect played(3, "1".repeat(8), then: "invite, invite Walter, 5").replies.contains(
    "{without_invite} You are already deciding whom to invite. "
      + "Choose 1-6, {without_invite} Your brother Albert sits down"
  )
}

test "at The Brown Shoes, only Hazel learns from Albert's latest story" with scenarios {
  printed = played(3, "1".repeat(14), then: "invite Albert").replies
  expect_in_order(printed, ["* Hazel (16) heard", "The Brown Shoes ---"])
  expect between(printed, "3. Hazel, 16", "Choose").contains("peacemaking (1 year)")
}

test "invite Edith shows the price of making it up, before I pay it" with scenarios {
  offer = played(17, "1111111222", then: "invite Edith")
  expect offer.replies.starts_with("A Place at the Table ---")
  [story, "Not today."] = offer.answers else panic("her latest story alone is offered")
  expect story.starts_with("1922: Your sister Edith ")
  expect story.contains("[Costs 2 years: you'd live to 74, not 76]")

  expect played(17, "1111111222", then: "invite Edith, 1").replies
    .contains("It has taken 2 years off your life.")

  declined = played(17, "1111111222", then: "invite Edith, 2").replies
  expect declined.contains("you'd live to 73, not 76") and declined.ends_with(with_invite)
}

test "invite Walter makes it up straight away, if that costs nothing" with scenarios {
  printed = played(3, "111111112211", then: "invite Walter").replies
  expect printed.starts_with("There was a long moment on the doorstep")
  expect_in_order(printed, ["saw that it worked", "Your brother Walter sits down"])
  expect not printed.contains("off your life")
}

test "a story told after its late result gives the first result too" with scenarios {
  expect played(15, "111111").transcript.contains(
    "You tell what came of it. Orlo docked a week's pay that same evening for a spoiled heel, "
      + "and the barge went round the bend with somebody singing on it. It looked different by "
      + "1885. Orlo put down his awl for good and gave you the shop, lasts and all. "
      + "* Ida (14) heard that it worked"
  )
}

test "so does the memoir, which has the hat before its owner" with scenarios {
  printed = played(5, "1".repeat(15) + "2" + "1".repeat(20)).transcript
  chapter = between(printed, "On Celebrations", "The Shoes")
  story = between(chapter, "for coming first at trade school. ", " began in ")
  expect story.starts_with(
    "The diploma blew overboard, and Ralph came home at breakfast time, green, in somebody "
      + "else's hat. It looked different by 1934. The owner of the hat had become the buyer for "
      + "a department store, and wouldn't hear of any other shoemaker. It seemed to work, and I "
      + "drew the moral:"
  )
  expect not story.contains("But the lesson had set.")
}

test "a story told the year before its late result gives only the first" with scenarios {
  expect_in_order(played(5, "1".repeat(15) + "2111115").transcript, [
    "You tell what came of it. The bulldozer turned round and went away, and the street gave "
      + "three cheers and had a bonfire. * ",
    "1955 More came of The New Road.",
  ])
}

const offer_to_ida = "Make it up with Ida, who has no story to tell. "
  + "[Costs 3 years: you'd live to 76, not 79] "
  + "It goes against what you took from The Silver Watch when you were 10."

test "I can make it up with Ida, who has no story, for the price in the list" with scenarios {
  offers = played(167, "112221122, invite").answers
  expect offers.size == 6 and offers[4..] == [offer_to_ida, "Not today."]
  expect offers[..4].all(story => story.contains(": Your brother Hugo "))

  printed = played(167, "112221122", then: "invite, 5, why").replies
  expect_in_order(printed, [
    "There was a long moment on the doorstep, with the children looking on, and then Ida ",
    "It has taken 3 years off your life.",
    "* Dennis (9), Ruth (8) and Ralph (5) saw that it worked",
    "The Silver Band ---",
    "1. Slip out by the back of the tent. [Costs 2 years: you'd live to 74, not 76]",
    "Choose 1-2, {without_invite}",
    "you overcame your pride on 12 July 1924.",
  ])
  expect not printed.contains("sits down") and not printed.contains("heard that")
}

test "invite Ida lists just that answer, and not today uses nothing up" with scenarios {
  expect played(167, "112221122, invite Ida").answers == [offer_to_ida, "Not today."]

  rest = "1".repeat(30)
  by_name = played(167, "112221122", then: "invite Ida, 1{rest}").replies
  from_list = played(167, "112221122", then: "invite, 5{rest}").replies
  expect by_name.cut_text(without_invite).1 == from_list.cut_text(without_invite).1

  expect_in_order(played(167, "112221122", then: "invite Ida, 2, invite").replies, [
    "The Silver Band ---",
    "you'd live to 77, not 79",
    with_invite,
    "5. {offer_to_ida}",
  ])
}

test "invite Otto makes it up at once, since it's free, and is the life's visit" with scenarios {
  printed = played(22, "111216121121", then: "invite Otto, invite Emil").replies
  expect printed.starts_with("There was a long moment on the doorstep")
  expect_in_order(printed, [
    "* Vera (15), Ruth (13) and Greta (10) saw that it worked",
    "The Stitching Machine ---",
    "{without_invite} You have had your visit, and there is only one in each life.",
  ])
  expect not printed.contains("A Place at the Table") and not printed.contains("sits down")
}

test "invite is offered for making it up even if nobody has a story" with scenarios {
  expect played(8606, "111111111, invite").transcript
    .contains("{without_invite} No brother or sister of yours has a story to tell.")

  expect played(8606, "1111111112, invite").answers
    == ["Make it up with Hugo, who has no story to tell.", "Not today."]
}

test "the reunion doesn't gather Paula, to whom I'm not speaking" with scenarios {
  printed = played(25, "211221212215153121225112226111").transcript
  expect_in_order(printed, [
    "You and Paula are no longer speaking.",
    "After Closing ---",
    "4. 1986: You hired a hall and held the great family reunion. [",
  ])

  memoir = between(printed, "A MEMOIR BY KATE", "THE END")
  expect memoir.contains("hired a hall and held the great family reunion")
  expect not memoir.contains("every living relation")
}

// Each case has the child who's elsewhere, words that would count them in, and the lesson.
test "a result doesn't count in a child who was elsewhere" with scenarios {
  (seed, answers, absence, sweeping, lesson): (Int, Text, Text, Text, Text?) = each(
    (117, "11", "Edith (5) is in bed", "whole house", "Olive (7) saw that it worked"),
    (40, "211212222", "understand) is asleep", "the family", "Hazel (6) saw that it worked"),
    (8, "12211611111414222", "understand) is asleep", "everyone", "Colin (7) saw that it worked"),
    (58, "11111422222523311", "Neil (5) is at", "the family", "Paula (7) saw that it hurt"),
    (28, "111116221114123111211122", "Ben (7) is asleep", "everyone", none),
    (190, "112212221116153122216321", "Holly (6) is", "everyone", "Adam (5) saw that it worked"),
  )

  [.., question, reply, _] =
    played(seed, answers).transcript.split_text("Choose 1-") else panic("another question follows")
  followed = reply.cut_text(" ---").0
  expect question.contains(absence) and not followed.lower_ascii().contains(sweeping)
  expect followed.cut_text(" * ").1.map(text => "{text.cut(',').0}") == lesson
}

test "the rules say what the last life's years are for, and Paula has hers" with scenarios {
  printed = played(3, "help, " + "1".repeat(40)).transcript
  expect printed.count(
    "and you may need those to meet your grandchildren or, in the last life, to read the memoir. "
      + "Your brothers and sisters"
  ) == 2
  expect printed.contains("Paula, who is 70, has read these pages")
}

test "Nina has paid hers, and doesn't live to read the memoir" with scenarios {
  expect played(25, "211221212215153121225112226111").transcript.contains("Nina died in 2014")
}

test "Clara has paid nine years, and misses her evening with the grandchildren" with scenarios {
  printed = played(9, "1".repeat(19)).transcript
  expect between(printed, "CLARA MARLOW", "LEO MARLOW").count("It has taken 3 years off") == 3
  expect printed.contains(
    "1950 Your mother Clara dies, aged 65. 1950 The children are old enough for their "
      + "grandmother's stories, but the chair by the stove is empty. Clara spent those years "
      + "going against the grain. The New Road ---"
  )

  whole_life = between(played(9, "1".repeat(30)).transcript, "LEO MARLOW", "The Brown Shoes ---")
  expect whole_life.contains("After Closing") and not whole_life.contains("The Chair by the Stove")
}

test "nothing has stuck to Hugo, so nothing is easy or costly for him" with scenarios {
  expect between(played(46, "111111").transcript, "The Brown Shoes ---", " Choose")
    .ends_with("3. Hugo, 16 Nothing has stuck.")

  red_shoes = played(46, "111111", then: "3")
  expect red_shoes.replies.contains("The Red Shoes ---")
  expect red_shoes.answers == ["Swallow it, and ask to be shown.", "Put them back in the window."]
  expect played(46, "1111113", then: "why").replies
    == "Nothing from your childhood has a hold on you. Choose 1-2, {without_invite}"
}

test "Albert saw the flood work and heard that it hurt, and the two cancel out" with scenarios {
  home = between(played(3, "1111133", then: "why").replies, "Home: ", " Quarrels: ")
  flood = "your father Josef sent the carter away and dug the house out of the mud."
  expect home.starts_with("your lessons cancel out. * ") and home.count(flood) == 2
  expect_in_order(home, [
    "at 5, you were there when {flood}",
    "(+2 rootedness)",
    "at 11, you were told how {flood}",
    "(+2 wandering)",
  ])

  expect between(played(3, "1111133, quit").transcript, "A MEMOIR BY ALBERT", "On Quarrels")
    .contains(
      "On Home ------- I was taught one thing and then its opposite, and so I can please myself."
    )

  letter = played(3, "1111133", then: "111")
  expect letter.replies.contains("The Letter from the Factory ---")
  expect letter.answers == ["Send the tickets back.", "Take the train to Saltmarket."]
}

test "Olive's choice comes before a birth on the same day" with scenarios {
  expect_in_order(played(128, "1".repeat(8)).transcript, [
    "1916 Your sister Olive gave away a steamship ticket",
    "1916 Your son Dennis is born.",
    "Olive (born 9 November 1890, ",
    "Dennis (born 9 November 1916, ",
  ])
}

test "Minna's choice comes before a scene on the same day, and can be told there" with scenarios {
  deed = "Your sister Minna let the other lodger have the last word about the gramophone."
  expect_in_order(played(101, "1".repeat(8)).transcript, [
    "1917 {deed}",
    "The Silver Band --------------- Alderford, 16 July 1917.",
    "Minna (born 16 July 1889, now 28)",
  ])
  expect played(101, "11111111, invite").answers[3].starts_with("1917: {deed}")
}

test "a quarrel with Edith after Walter's visit can't be made up" with scenarios {
  printed = played(17, "11111112", then: "invite Walter, 22, invite Edith, invite").replies
  expect_in_order(printed, [
    "Your brother Walter sits down",
    "You and Edith are no longer speaking.",
    "The Stitching Machine ---",
  ])

  prompt = "Choose 1-2, {without_invite}"
  refusal = "You have had your visit, and there is only one in each life."
  expect between(printed, "The Stitching Machine ---", " ---").count("Choose 1-") == 3
  expect printed.ends_with("{prompt} {refusal} {prompt} {refusal} {prompt}")
}

test "a seed can be negative, and quitting at once leaves no memoir" with scenarios {
  printed = run("--seed -5", "quit\n").stdout
  expect printed.lines().first() == "IN GRANDFATHER'S SHOES (family -5)"
  expect not printed.contains("A MEMOIR BY")
  expect printed.ends_with("\nTHE END. To meet this family again, start with --seed -5.\n")
}

test "the largest seed plays, and the next number is refused" with scenarios {
  largest = run("--seed 9223372036854775807", "1\n".repeat(31))
  expect largest.exit_code == 0 and largest.stdout.contains("A MEMOIR BY")

  too_large = run("--seed 9223372036854775808")
  expect too_large.exit_code == 2 and too_large.stdout == ""
}

test "capitals and spaces around why, family and help don't matter" with scenarios {
  answers = "1\n".repeat(8)
  plain = run("--seed 3", "{answers}why\nfamily\nhelp\n")
  expect run("--seed 3", "{answers} WHY \nFamily\nHELP\n") == plain
  expect not plain.stdout.contains("isn't one of the choices")
}
