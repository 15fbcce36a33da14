# Notes

## Open questions about the spec
None.

## Rules that must always hold
1. A child learns only from a day that they witnessed or were told about, at an impressionable age.
2. A child judges by the results that could be seen then, copying what seemed to work and rebelling
   against what hurt. What comes out later never changes a lesson.
3. Every trait has one origin: the lesson of its owner's that last tipped the balance to its side,
   from level or from the other side. Their lessons have weighed that way ever since. I can ask for
   it, and the list of heirs, the choices, `why` and the memoir agree on it. The memoir follows
   every family trait back to the day it began, and tells only what happened in my game.
4. No choice is ever closed to me, and wherever a guest could come, I can make up an estrangement.
   Going against a reluctance costs the price that I was shown, and any other choice costs nothing.
5. Ages and dates agree. Time never runs backwards, and nobody acts, watches, listens or has a child
   before they're born or after they've died.
6. A story gives every result that has come, and none that hasn't, both when it's told and in the
   memoir's account of that telling. From the day of a late result, it gives the first result, then
   "It looked different by 1934." with that year, and then the late one, which listeners judge by.
7. A brother or sister acts once on each trait of their own, never against it, and tells only what
   they have already done.
8. A life has one visit at most, and nobody visits while we're not speaking.
9. A story that I ask for by name teaches exactly what it would have taught from the list.
10. An invitation that's refused or declined changes nothing, and uses nothing up.

## Other rules
### Scenes and stories
- One of the two choices in a scene ends well, at even odds, and the hint points to it four times
  in five.
- A choice's first result comes within days, and counts as visible to its witnesses. A late result
  comes within two years.
- A child misses one scene in four, but never one about moving house.
- People tell only their own choices. Each player can tell one to one child. The first three players
  can also tell one to all the grandchildren, if they live until that winter.
- On the grandparent's evening, `why` is still about the person whose life is being played. On that
  evening alone it begins by saying so: "This is Otto's childhood, not Josef's."
- People live to between 72 and 80, less what they pay.

### Traits and the memoir
- Once a reluctance is overcome, that theme has no hold on the person for the rest of their life.
- The day a trait began is found by following its origin back, through choices that obeyed or defied
  an older lesson, to one that did neither. So a trait may have begun as its opposite.
- `why` and the memoir follow a thread through an aunt or uncle as through a parent. A tag that
  would name the scene says "Walter's story".
- The memoir calls a relative's thread one that "isn't mine" only if none of the narrator's lessons
  goes back to it.
- A narrator who learned nothing about a theme, but saw or heard something about it, says that they
  were too young. If that was only from the age of 18, they say that they were too old.
- On quitting, the memoir is by the person whose life is being played, and includes their children's
  traits so far. There's no memoir until some child has learned a lesson.

### Brothers and sisters
- Those of the person being played act on a birthday: on money at 24, home at 26, quarrels at 28 and
  celebrations at 30.
- Their choice goes well or badly at even odds, from the seed. It never moves my family or counts
  among my fortunes. It's a sentence or two that suits its period.
- It's reported in date order, with its year, who made it, the deed, the result and a tag such as
  `[rootedness, from The High Water]`. On the day of a scene, a wedding or a birth, it comes first.

### `invite`
- It works at my own turning points, After Closing and The Brown Shoes, if I have a child of 5 to 17
  and there's a story to tell or an estrangement to make up. Only then does the prompt offer it.
  Otherwise it says why not, in one line.
- It opens A Place at the Table, on the same date, which names my children with their ages and lists
  my brothers' and sisters' choices so far, oldest first, and then "Not today."
- Even a child who misses the scene hears the story. Then the waiting question is asked again,
  brought up to date.
- `invite NAME` is refused first wherever `invite` is, in the same words; then if NAME isn't exactly
  the given name of a brother or sister of mine; then if they have made no choice yet and we're
  speaking.
- Capitals don't matter in any command, and nor do spaces or tabs around its words.

### Estrangement
- From the second life on, if I take the proud way with a brother or sister and it goes badly, I'm
  told that we're no longer speaking.
- Their stories are still listed, marked, and with a price if peacemaking goes against a reluctance
  of mine. Picking one makes it up, before the story is told.
- If they have made no choice yet, the list has one more answer after the stories: "Make it up with
  Ida, who has no story to tell." It has the tag that a marked story would have for its price.
  Picking it tells no story, and uses up the life's visit.
- If I name them and making it up is free, I make it up straight away. If it would cost years, and
  only then, A Place at the Table opens with just that one answer, its price and "Not today."
- There's no other way to make it up, so a quarrel after the life's visit lasts.
- Making it up counts among my fortunes, I can tell it later, and a thread can pass through it or
  begin with it. Its scene is A Place at the Table.
