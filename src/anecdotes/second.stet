// What the second generation's brothers and sisters do, from about 1908 to 1923.
import ../scenes { Anecdote }

pub const anecdotes: List<Anecdote> = [
  Anecdote {
    way: :thrift,
    deed: "sewed <your> wages into a mattress rather than buy shares in a picture palace",
    went_well: """
      The picture palace burned down on its first night, and <you> had never slept better.
      """,
    went_badly: """
      The shares doubled within the week, and mice were found to be living in the wages.
      """,
  },
  Anecdote {
    way: :thrift,
    deed: "walked five miles to work and back, to save the tram fare",
    went_well: """
      The manager noticed who was at the gate when the trams broke down, and handed over the keys.
      """,
    went_badly: "The road went through a pair of boots that had cost more than a year of trams.",
  },
  Anecdote {
    way: :daring,
    deed: "pawned <your> good coat to buy a half share in a motor omnibus",
    went_well: "It was so full on its first run that two aldermen paid to ride on the roof.",
    went_badly: "It met its first hill, thought better of it, and went backwards into the canal.",
  },
  Anecdote {
    way: :daring,
    deed: "spent all <your> savings on a camera and a painted view of the Alps",
    went_well: """
      A whole regiment lined up to be photographed in front of them, and paid in advance.
      """,
    went_badly: "The flash powder took the Alps, the curtains and the first customer's mustache.",
  },
  Anecdote {
    way: :rootedness,
    deed: "gave away a steamship ticket rather than leave <your> room over the chandler's",
    went_well: "The chandler was so touched that he lowered the rent and sent up an armchair.",
    went_badly: "The chandler began boiling tallow that same week, directly under the bed.",
  },
  Anecdote {
    way: :rootedness,
    deed: "turned down a place at a grand hotel on the coast, to stay with the chapel choir",
    went_well: "The hotel's owner ran off with the wages, and the choir gave <you> the solo.",
    went_badly: """
      The choir split over a hymn, and both halves found that they could manage without <you>.
      """,
  },
  Anecdote {
    way: :wandering,
    deed: "went off with a traveling picture show, to turn the handle",
    went_well: "The first postcard had a mountain on it, and the second had a money order.",
    went_badly: "The showman left by night with the horse, and <you> walked forty miles home.",
  },
  Anecdote {
    way: :wandering,
    deed: "rode a bicycle out of town with no plan but to find where the telegraph wires went",
    went_well: """
      They went to a harbor, where there was work, a feather bed and fried fish every night.
      """,
    went_badly: """
      They went to a slate quarry, where it was raining, and somebody stole the bicycle.
      """,
  },
  Anecdote {
    way: :peacemaking,
    deed: "begged the pardon of a neighbor whose goat had eaten <your> washing",
    went_well: "The neighbor came round with a cheese, a new nightshirt and a length of chain.",
    went_badly: """
      The neighbor took it as a confession, and sent in a bill for the goat's indigestion.
      """,
  },
  Anecdote {
    way: :peacemaking,
    deed: "let the other lodger have the last word about the gramophone",
    went_well: """
      The other lodger was so ashamed that he put a sock in the horn and carried up the coal.
      """,
    went_badly: "The other lodger had only one record, and now played it at breakfast as well.",
  },
  Anecdote {
    way: :pride,
    deed: "refused to call the mill owner's son \"sir\", in front of the whole counting house",
    went_well: """
      The mill owner laughed until he had to be thumped, and put <you> in charge of the boy.
      """,
    went_badly: """
      The wages were made up by noon, and <your> hat was thrown down the stairs after them.
      """,
  },
  Anecdote {
    way: :pride,
    deed: "took the coal merchant before the magistrate over one short sack",
    went_well: """
      His scales were found to have a horseshoe under them, and the street had free coal.
      """,
    went_badly: "The magistrate was the coal merchant's uncle, and the costs came to nine sacks.",
  },
  Anecdote {
    way: :reserve,
    deed: "told nobody about turning thirty, and went out on the river with a pork pie",
    went_well: "A kingfisher sat on the oar for a full minute, and nobody made a speech.",
    went_badly: """
      The landlady had got up a surprise tea for twenty, who waited until dark and took offense.
      """,
  },
  Anecdote {
    way: :reserve,
    deed: "stayed in with a library book on the night that the electric light was switched on",
    went_well: """
      The book was very good, and everyone who went had their pockets picked in the glare.
      """,
    went_badly: """
      It was all that anybody talked about afterwards, and the book's last page was missing.
      """,
  },
  Anecdote {
    way: :festivity,
    deed: "hired a charabanc, and took the whole street to the races for <your> birthday",
    went_well: "They sang both ways, and the street's shilling came in at forty to one.",
    went_badly: """
      The axle broke nine miles out, and the street walked home in its best boots, not singing.
      """,
  },
  Anecdote {
    way: :festivity,
    deed: "had a pianola hauled up three flights of stairs, to give a ragtime party",
    went_well: "The constable who came about the noise stayed to work the pedals until dawn.",
    went_badly: "The pianola came down again by itself, through the ceiling of the people below.",
  },
]
