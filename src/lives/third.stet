// The third generation, in the days of the telephone and the motor van.
import ../anecdotes/third { anecdotes }
import ../scenes { Choice, Scene, Script }
import ../tales { Results }

pub const script = Script {
  opening: """
    The brown shoes have been soled three times, and live in a box on top of your wardrobe.
    Customers say that you have the family's hands. Now and then you open your mouth, and somebody
    else's opinion comes out.
    """,
  youth: diploma,
  household: [sandals, new_road, ledger, lantern_night],
  anecdotes,
}

const diploma = Scene {
  title: "The Diploma",
  month: 6,
  setup: """
    You have come first in the trade school's examinations, and are the only one in the family ever
    to have been given a piece of paper for anything. Your friends want to take the river steamer
    until dawn. Your <elder> <parent> is at home, and hasn't heard.
    """,
  choices: [
    Choice {
      way: :reserve,
      label: "Walk home, and leave the diploma by the teapot.",
      deed: "missed the graduation steamer to carry <your> diploma home to <parent>",
      sign: "The steamer's captain has been celebrating something too.",
      ends_well: Results {
        first: """
          It was read twice, with spectacles and without. Then <parent> fetched a bottle that nobody
          had known was in the house.
          """,
      },
      ends_badly: Results {
        first: """
          "That won't sole a boot," said <parent>, and stood the teapot on it. The steamer could be
          heard hooting until four.
          """,
      },
    },
    Choice {
      way: :festivity,
      label: "Run for the steamer.",
      deed: "danced on a river steamer until dawn, for coming first at trade school",
      sign: """
        Everyone who will matter in the trade for the next forty years is going up the gangplank.
        """,
      ends_well: Results {
        first: """
          The diploma blew overboard, and <you> came home at breakfast time, green, in somebody
          else's hat.
          """,
        late: """
          The owner of the hat had become the buyer for a department store, and wouldn't hear of any
          other shoemaker.
          """,
      },
      ends_badly: Results {
        first: """
          There were paper lanterns and a saxophone, and the sun came up as if it had been ordered.
          """,
        late: """
          It came out that <parent> had heard after all, and had sat up all that night beside a
          cake.
          """,
      },
    },
  ],
}

const sandals = Scene {
  title: "The Sandals",
  month: 4,
  setup: """
    The shop is yours, and so is a decision. A bankrupt's stock of two thousand pairs of sandals is
    going for a song, with a van to sell them from. The bank will lend you the song, against the
    house.
    """,
  choices: [
    Choice {
      way: :thrift,
      label: "Keep the house out of it.",
      deed: "refused to borrow against the house for two thousand pairs of sandals",
      sign: "It does cross your mind to wonder what bankrupted him.",
      ends_well: Results {
        first: """
          The man who bought them opened the crates in the street, and they were all left feet.
          There was ice cream, out of sheer relief.
          """,
      },
      ends_badly: Results {
        first: """
          A heat wave began that very week. Another man sold the lot from the van, parked outside
          <your> door, while <spouse> watched.
          """,
      },
    },
    Choice {
      way: :daring,
      label: "Take the loan, and the van.",
      deed: "borrowed against the house for a van full of sandals",
      sign: "A film star has just been photographed in something very like them.",
      ends_well: Results {
        first: """
          The crates filled every room, the bath included. It began to rain, and a man from the bank
          came to measure the parlor.
          """,
        late: """
          The last of the sandals went at the seaside, for five times their cost. The loan was torn
          up and thrown off the pier.
          """,
      },
      ends_badly: Results {
        first: """
          Two hundred pairs went in a day, and <you> rode home on top of the van, eating cherries.
          """,
        late: """
          The other eighteen hundred pairs never sold. The bank took the van, and then the upstairs
          of the house for lodgers.
          """,
      },
    },
  ],
}

const new_road = Scene {
  title: "The New Road",
  month: 9,
  setup: """
    The council has drawn a road on a map, and it goes through your kitchen. They offer a new shop
    in <away> if you sign today. The widow next door has chained herself to her mangle, and has a
    spare chain.
    """,
  choices: [
    Choice {
      way: :rootedness,
      label: "Borrow the chain.",
      deed: "refused to give up the house in <home> for the council's new road",
      sign: "A reporter has arrived, and there's an election coming.",
      ends_well: Results {
        first: """
          The water was cut off by teatime. Men in hats stood about in the garden, and people threw
          things from the bus.
          """,
        late: """
          The road was built with a bend in it. Everyone had to slow down there, just opposite the
          shop window.
          """,
      },
      ends_badly: Results {
        first: """
          The bulldozer turned round and went away, and the street gave three cheers and had a
          bonfire.
          """,
        late: """
          The road was built after all, on legs, a yard from the bedroom window. Nobody could stop
          to buy shoes, or sleep.
          """,
      },
    },
    Choice {
      way: :wandering,
      label: "Sign, and go to <away>.",
      deed: "signed the house over to the road builders and moved to <away>",
      sign: "The rest of the street has signed already, and is taking down its curtains.",
      ends_well: Results {
        first: """
          The new place had a bathroom indoors and a view of hills, and people came round with a pie
          before the beds were up.
          """,
      },
      ends_badly: Results {
        first: """
          The new shop stood in a field of mud, with no roof on it yet. The door frame with
          everyone's heights had been left behind.
          """,
      },
    },
  ],
}

const ledger = Scene {
  title: "The Ledger",
  can_estrange: true,
  month: 11,
  setup: """
    Your <kin> <sibling> has been keeping the shop's books as a favor, and you have just added them
    up for yourself. They are short by a little every month. Here is <sibling> now, with a bag of
    buns.
    """,
  choices: [
    Choice {
      way: :peacemaking,
      label: "Close the ledger, and ask if anything's the matter.",
      deed: """
        found that <your> <kin> <sibling> had been robbing the till, and only asked what the matter
        was
        """,
      sign: "Each sum went missing on the first of the month, when the hospital sends its bills.",
      ends_well: Results {
        first: """
          It all came out, and it was only doctors. <sibling> cried, the buns were eaten, and a way
          was found to pay.
          """,
      },
      ends_badly: Results {
        first: """
          There were promises and embraces, and <sibling> stayed to supper and did card tricks.
          """,
        late: """
          <sibling> had gone on just as before, with a better pencil. The bailiff explained it.
          """,
      },
    },
    Choice {
      way: :pride,
      label: "Read the figures aloud.",
      deed: "read out, to <your> <kin> <sibling>, every sum that was missing from the till",
      sign: "A racing paper is sticking out from under the buns.",
      ends_well: Results {
        first: """
          By the third page <sibling> had turned out both pockets and sworn off horses, and even
          seemed glad to be stopped.
          """,
      },
      ends_badly: Results {
        first: """
          Without a word <sibling> laid a hospital bill on the ledger, and left. The buns stayed on
          the counter until they were hard.
          """,
      },
    },
  ],
}

const lantern_night = Scene {
  title: "Lantern Night",
  month: 12,
  setup: """
    It has been a lean year, and on Lantern Night every house that can afford it keeps its door open
    and feeds whoever comes. Yours can afford it only just. <spouse> is standing by the switch for
    the porch light.
    """,
  choices: [
    Choice {
      way: :reserve,
      label: "Leave the porch dark.",
      deed: "kept the porch dark and the door shut on Lantern Night",
      sign: "There's influenza at the school, and half the street is coughing.",
      ends_well: Results {
        first: """
          <you> and <spouse> sat in the back kitchen with a tin of sardines, listening to people go
          by to other houses.
          """,
        late: """
          What had been saved that night saw the shop through a worse year, when three louder houses
          in the street were sold up.
          """,
      },
      ends_badly: Results {
        first: """
          The carol singers saw the curtain move, and sang something specially composed. All <home>
          knew the words by morning.
          """,
      },
    },
    Choice {
      way: :festivity,
      label: "Switch it on, and water the soup.",
      deed: "threw the door open on Lantern Night, in a year when there was nothing to spare",
      sign: """
        The neighbors know how things stand, and you have seen some of them carrying covered dishes.
        """,
      ends_well: Results {
        first: """
          Sixty people came, and every one of them brought something. There was more in the larder
          afterwards than before.
          """,
      },
      ends_badly: Results {
        first: """
          Strangers ate everything, down to the next day's bread, and one of them left <you> the
          influenza.
          """,
      },
    },
  ],
}
