// What the fourth generation's brothers and sisters do, from about 1960 to 1985.
import ../scenes { Anecdote }

pub const anecdotes: List<Anecdote> = [
  Anecdote {
    way: :thrift,
    deed: "kept <your> savings out of a friend's scheme for inflatable furniture",
    went_well: """
      The showroom went down with a long sigh on its first day, and <you> lent the friend the bus
      fare.
      """,
    went_badly: """
      A department store ordered the lot, and the friend drove past twice in a white sports car.
      """,
  },
  Anecdote {
    way: :thrift,
    deed: "cut up a credit card, and went on saving for a car in a coffee jar",
    went_well: "A neighbor who was emigrating let <you> have his for exactly what was in the jar.",
    went_badly: "Prices went up again that week, and the jar would now just cover the wheels.",
  },
  Anecdote {
    way: :daring,
    deed: "took out a loan to open a launderette that stayed open all night",
    went_well: """
      Every nurse and taxi driver in town came, and the coins had to be banked in a pram.
      """,
    went_badly: "Somebody washed a rubber-backed carpet, and the foam reached the traffic lights.",
  },
  Anecdote {
    way: :daring,
    deed: "sold <your> scooter to pay for a pop group's first record",
    went_well: "It was played on the radio, and by the next morning the milkman was whistling it.",
    went_badly: "The group split up on the way to the studio, and the drummer kept the money.",
  },
  Anecdote {
    way: :rootedness,
    deed: "tore up the emigration forms, with the photographs already stuck on",
    went_well: "The regulars at the corner pub had a collection, and put <your> name on a chair.",
    went_badly: "The friend who did go sent a color photograph of his swimming pool, by airmail.",
  },
  Anecdote {
    way: :rootedness,
    deed: "turned down a flat in the new tower block, to stay in <your> old basement",
    went_well: """
      The tower's windows began falling out that week, and the basement had never felt so snug.
      """,
    went_badly: "The basement grew a mushroom the size of a hat, and the last flat had gone.",
  },
  Anecdote {
    way: :wandering,
    deed: "climbed into a painted minibus that was going east until the money ran out",
    went_well: """
      The money lasted as far as a lemon grove, whose owner needed pickers and had a spare hammock.
      """,
    went_badly: "The money ran out at the ferry, and the minibus went on with <your> luggage.",
  },
  Anecdote {
    way: :wandering,
    deed: "went on a package holiday, and let the plane go home with an empty seat",
    went_well: """
      The hotel needed somebody who could make proper tea, and threw in a room over the beach.
      """,
    went_badly: """
      The hotel turned out to be closing, and the consul was extremely cold about the fare.
      """,
  },
  Anecdote {
    way: :peacemaking,
    deed: "gave up <your> parking space to the man next door, after a year of notes on windshields",
    went_well: "He came out in his slippers to shake hands, and then fixed <your> carburetor.",
    went_badly: "He put a caravan in it, and his brother-in-law in the caravan.",
  },
  Anecdote {
    way: :peacemaking,
    deed: "washed a flatmate's three weeks of dishes rather than have a row",
    went_well: """
      The flatmate was so mortified that there was a fondue that night, and a rota on the wall.
      """,
    went_badly: "The flatmate, finding so many clean plates, had some people round.",
  },
  Anecdote {
    way: :pride,
    deed: "told the boss, over the office loudspeaker, whose idea it had really been",
    went_well: "The typing pool rose and cheered, and by five <you> had a door with a name on it.",
    went_badly: """
      The boss replied over the same loudspeaker, and <you> went home with a potted plant in a box.
      """,
  },
  Anecdote {
    way: :pride,
    deed: "picketed a television shop, alone, over a set that showed only green",
    went_well: "A camera crew came, and the manager carried out a new set with his own hands.",
    went_badly: """
      It rained for three days, and the shop put the picket on all the sets in its window.
      """,
  },
  Anecdote {
    way: :reserve,
    deed: "unplugged the telephone on turning thirty, and did a jigsaw",
    went_well: "It was the first quiet day in years, and not one piece was missing.",
    went_badly: """
      Some old friends had driven two hundred miles with a cake, and ate it in a lay-by.
      """,
  },
  Anecdote {
    way: :reserve,
    deed: "slipped out of the office party by the fire escape, before the speeches",
    went_well: "The night watchman had cocoa and a chessboard, and a friendship began.",
    went_badly: "The speeches had been about <you>, and the clock was presented to an empty chair.",
  },
  Anecdote {
    way: :festivity,
    deed: "turned a borrowed garage into a discotheque for <your> thirtieth birthday",
    went_well: "The whole road came to complain, and was still dancing when the milk arrived.",
    went_badly: """
      The mirror ball came down on the owner's car, which there had been no time to move.
      """,
  },
  Anecdote {
    way: :festivity,
    deed: "asked everyone in <your> address book to a barbecue on the roof",
    went_well: """
      People who hadn't met since school watched the sun come up, wrapped in the same blanket.
      """,
    went_badly: "The roof was made of tar, and the fire brigade ate what was left of the sausages.",
  },
]
