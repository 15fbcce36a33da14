# Notes

## Open questions about the spec
None.

## Rules that must always hold
1. A child learns only from a day that they witnessed or were told about, at an impressionable age.
2. A child judges by the results that could be seen then, copying what seemed to work and rebelling
   against what hurt. What comes out later never changes a lesson.
3. Every reluctance that I inherit comes from a lesson of my own, and I can ask where it came from.
4. No choice is ever closed to me. Going against a reluctance costs the price that I was shown, and
   any other choice costs nothing.
5. Ages and dates agree. Time never runs backwards, and nobody acts, watches, listens or has a child
   before they're born or after they've died.
6. The memoir follows every family trait back to the day it began, and tells only what happened in
   my game.
7. From the lesson that a trait is traced to until now, its owner's lessons have weighed that way
   without a break, and just before that lesson they didn't.
8. The list of heirs, the choices, `why` and the memoir agree on where a trait came from.
9. A brother or sister acts once on each trait of their own, never against it, and tells only what
   they have already done.
10. A life has one visit at most, and nobody visits while we're not speaking.
11. Without `invite`, a seed and its answers give the same people, dates, luck, lessons and prices
    from one version to the next, and the same words unless the owner has asked for others.
12. A story that I ask for by name teaches exactly what it would have taught from the list.
13. A refused invitation changes nothing, and uses nothing up.
14. A story that is told gives every result that has come, and none that hasn't.
15. Wherever a guest could come, I can make up an estrangement, for the price that I was shown.

## Other rules
- A lesson's depth is 2 if it was witnessed and 1 if it was told, and 1 more from the ages of 7 to
  12.
- A witness doesn't think again when a late result comes. Only being told the story teaches a
  second lesson.
- A story that's told on or after the day of its late result gives the first result, then "It looked
  different by 1934." with the late result's year, then the late result. So does the memoir's
  account of that telling. Its listeners judge by the late result.
- The price of overcoming a reluctance is years of life: a year for each unit of depth by which the
  lessons against a choice outweigh those for it. Lessons that cancel out leave no trait.
- A trait's origin is the lesson that last tipped the balance to its side, from level or from the
  other side. A later lesson on that side leaves the origin alone, however deep it is, and so does
  an opposing one that's too weak to bring the balance level. A trait that has ended and comes back
  begins with the lesson that brought it back.
- The memoir calls a relative's thread one that "isn't mine" only if none of the narrator's lessons
  goes back to it.
- Once a reluctance is overcome, that theme has no hold on the person for the rest of their life.
- The day a trait began is found by following its origin back, through choices that obeyed or defied
  an older lesson, to one that did neither. So a trait may have begun as its opposite.
- A choice's first result comes within days, and counts as visible to its witnesses. A later result,
  if there is one, comes within two years.
- One of the two choices in a scene ends well, at even odds, and the hint points to it four times
  in five.
- A child misses one scene in four, but never one about moving house. In a scene that a child can
  miss, no deed or result says that all the household took part.
- People tell only their own choices. Each player can tell one to one child. The first three players
  can also tell one to all the grandchildren, if they live until that winter. A brother or sister
  tells one only when invited.
- On the grandparent's evening, `why` is still about the person whose life is being played. On that
  evening alone it begins by saying so: "This is Otto's childhood, not Josef's."
- People live to between 72 and 80, less what they pay.
- On quitting, the memoir is by the person whose life is being played, and includes their children's
  traits so far. There's no memoir until some child has learned a lesson.
- A game isn't saved. To resume one, start with its seed and give the same answers.

### Brothers and sisters
- Each brother and sister of the person being played makes one choice for each trait that they hold,
  on a birthday: money at 24, home at 26, quarrels at 28 and celebrations at 30. They follow the
  trait and pay nothing, and no child is watching.
- It goes well or badly at even odds, from the seed, and has no late result. It never moves my
  family or counts among my fortunes.
- It's reported in date order among the births and deaths, with its year, who made it, the deed, the
  result and a tag such as `[rootedness, from The High Water]`. On the day of a scene, a wedding or
  a birth, it comes first.
- Each is a sentence or two that suits its period, and no deed comes twice in a game.

### `invite`
- It works once in each life, at my own turning points, After Closing and The Brown Shoes, if I have
  a child of 5 to 17 and there's a story to tell or an estrangement to make up. Only then does the
  prompt offer it. Otherwise it says why not, and changes nothing.
- It opens A Place at the Table, on the same date, which names my children with their ages and lists
  my brothers' and sisters' choices so far, oldest first. "Not today." uses nothing up.
- All my children hear the story, even one who misses the scene, and learn as from any told story.
  Then the waiting question is asked again, brought up to date. A visit changes no luck.
- `why` and the memoir follow a thread through an aunt or uncle as through a parent. A tag that
  would name the scene says "Walter's story".
- A narrator who learned nothing about a theme, but saw or heard something about it, says that they
  were too young. If that was only from the age of 18, they say that they were too old.

### `invite NAME`
- It does what `invite` and the number of that brother's or sister's latest story would do, without
  the list. Capitals don't matter, and nor do spaces or tabs around the two words.
- It's refused in one line: first wherever `invite` is, in the same words; then if NAME isn't
  exactly the given name of a brother or sister of mine; then if they have made no choice yet and
  we're speaking.
- If we're not speaking and making it up is free, I make it up straight away. If it would cost
  years, and only then, it asks first: A Place at the Table opens with just that story, or the
  answer that makes it up without one, its price and "Not today."

### Estrangement
- From the second life on, if I take the proud way with a brother or sister and it goes badly, I'm
  told that we're no longer speaking.
- Their stories are still listed, marked, and with a price if peacemaking goes against a reluctance
  of mine. Picking one makes it up, before the story is told.
- If they have made no choice yet, the list has one more answer, after the stories and before "Not
  today.": "Make it up with Ida, who has no story to tell." It has the tag that a marked story would
  have for its price. Picking it makes it up, tells no story and uses up the life's visit. Then the
  waiting question is asked again.
- There's no other way to make it up, so a quarrel after the life's visit lasts.
- In a scene that can come while we're not speaking, no deed or result says that they took part.
- Making it up is a choice of my own for peacemaking, like any other. It costs the price shown,
  always goes well, and is witnessed by all my children. It counts among my fortunes, I can tell it
  later, and a thread can pass through it or begin with it. Its scene is A Place at the Table.
