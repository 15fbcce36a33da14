// What the third generation's brothers and sisters do, from about 1934 to 1954.
import ../scenes { Anecdote }

pub const anecdotes: List<Anecdote> = [
  Anecdote {
    way: :thrift,
    deed: """
      put <your> pay in the post office while everyone at work was clubbing together for a greyhound
      """,
    went_well: """
      The greyhound sat down in its first race, and <you> was the only one who could afford lunch.
      """,
    went_badly: """
      The greyhound won by six lengths, and the others all came to work in new overcoats.
      """,
  },
  Anecdote {
    way: :thrift,
    deed: "built a wireless out of scrap rather than buy one on the installment plan",
    went_well: "It got three foreign stations, and the neighbors brought their own chairs.",
    went_badly: """
      It put out every light in the building, and the electrician cost more than a wireless.
      """,
  },
  Anecdote {
    way: :daring,
    deed: "sank everything into a milk bar with chromium stools",
    went_well: "The cinema opposite let out at ten, and by half past there wasn't a straw left.",
    went_badly: """
      The refrigerator failed on the first night, and people took to crossing the street.
      """,
  },
  Anecdote {
    way: :daring,
    deed: "borrowed a year's pay to buy a permanent-waving machine",
    went_well: "Every head in the telephone exchange was booked before the crate was open.",
    went_badly: "The first customer was the bank manager's wife, who had to go home in a turban.",
  },
  Anecdote {
    way: :rootedness,
    deed: "refused a transfer to head office, because of <your> allotment",
    went_well: "Head office was shut that very week, and the onions took a silver cup.",
    went_badly: """
      The junior went instead and was given a car, and the council took the allotment for a bus
      depot.
      """,
  },
  Anecdote {
    way: :rootedness,
    deed: "stayed on in the old lodgings when all <your> friends left for the new suburbs",
    went_well: """
      The landlady gave <you> the front room with the balcony, and the friends came back to sit on
      it.
      """,
    went_badly: "The landlady let the empty rooms to a dance band, who practiced in shifts.",
  },
  Anecdote {
    way: :wandering,
    deed: "signed on for one voyage in the laundry of an ocean liner",
    went_well: "A telegram came from the first port, saying only WARM STOP ORANGES STOP HAPPY.",
    went_badly: """
      The laundry was below the waterline, and <you> was sick on four hundred clean pillowcases.
      """,
  },
  Anecdote {
    way: :wandering,
    deed: "gave notice, and set off for the mountains on a secondhand motorcycle",
    went_well: """
      It broke down outside an inn that needed just such a person, and had a room with a view.
      """,
    went_badly: """
      The motorcycle came home by goods train, in two sacks, and <you> came home on crutches.
      """,
  },
  Anecdote {
    way: :peacemaking,
    deed: "gave way to the woman who was always on the party line, and took her some flowers",
    went_well: """
      She turned out to know of every job and flat in town, and now <you> heard of them first.
      """,
    went_badly: """
      She told the whole exchange about the flowers, and stayed on the line until midnight.
      """,
  },
  Anecdote {
    way: :peacemaking,
    deed: "took the blame for a dent in the firm's van, to stop a fight in the yard",
    went_well: "The real culprit owned up by teatime, and the yard stood <you> a fish supper.",
    went_badly: """
      It was stopped out of <your> pay, along with every other dent that anyone could find.
      """,
  },
  Anecdote {
    way: :pride,
    deed: "wrote to the newspaper about <your> landlord's drains, and signed the letter",
    went_well: "Two plumbers came before breakfast, and the landlord held the ladder himself.",
    went_badly: "The landlord's reply was shorter, and gave <you> a week to get out.",
  },
  Anecdote {
    way: :pride,
    deed: "sat tight in a cinema seat that the mayor's wife wanted",
    went_well: "The whole balcony applauded, and the usherette brought a free ice.",
    went_badly: """
      The film was stopped, the lights went up, and <you> was carried out, still in the seat.
      """,
  },
  Anecdote {
    way: :reserve,
    deed: "skipped the firm's dinner dance, and had an egg in front of the wireless",
    went_well: """
      There was a very good play on, and everyone who had the oysters was in bed for a week.
      """,
    went_badly: "The promotions were settled during the foxtrot, among those present.",
  },
  Anecdote {
    way: :reserve,
    deed: "spent <your> thirtieth birthday alone at the end of a pier, with a flask",
    went_well: """
      The sun went down like the end of a film, and <you> came home looking five years younger.
      """,
    went_badly: "The pier was locked at six, and nobody knew that there was anyone to look for.",
  },
  Anecdote {
    way: :festivity,
    deed: "took the Palais for <your> birthday, with a nine-piece swing band",
    went_well: """
      Even the cloakroom attendant danced, and the band played the last hour for nothing.
      """,
    went_badly: "The invitations had the wrong date on them, and the band outnumbered the guests.",
  },
  Anecdote {
    way: :festivity,
    deed: "gave a cocktail party in one rented room, with the bath for a punch bowl",
    went_well: """
      Fifty people got in, two of them left engaged, and the landlady asked for the recipe.
      """,
    went_badly: "Somebody pulled out the plug, and what was in it took the enamel with it.",
  },
]
