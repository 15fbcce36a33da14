// Fixed games in which a story is told before or after its late result.
import server/scenarios
import ../testing/reading { between, expect_in_order }
import ../testing/running { played }

test "a story told the year before its late result gives only the first" with scenarios {
  expect_in_order(played(5, "1".repeat(15) + "2111115").transcript, [
    "You tell what came of it. The bulldozer turned round and went away, and the street gave "
      + "three cheers and had a bonfire. * ",
    "1955 More came of The New Road.",
  ])
}

test "a story told after its late result gives the first result too" with scenarios {
  expect played(15, "111111").transcript.contains(
    "You tell what came of it. Orlo docked a week's pay that same evening for a spoiled heel, "
      + "and the barge went round the bend with somebody singing on it. It looked different by "
      + "1885. Orlo put down his awl for good and gave you the shop, lasts and all. "
      + "* Ida (14) heard that it worked"
  )
}

test "the memoir gives both results of a story that was told late, the first one first"
    with scenarios {
  printed = played(5, "1".repeat(15) + "2" + "1".repeat(20)).transcript
  chapter = between(printed, "On Celebrations", "The Shoes")
  story = between(chapter, "for coming first at trade school. ", " began in ")
  expect story.starts_with(
    "The diploma blew overboard, and Ralph came home at breakfast time, green, in somebody "
      + "else's hat. It looked different by 1934. The owner of the hat had become the buyer for "
      + "a department store, and wouldn't hear of any other shoemaker. It seemed to work, and I "
      + "drew the moral:"
  )
  expect not story.contains("But the lesson had set.")
}
