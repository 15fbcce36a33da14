# Notes

## Open questions about the spec
None.

## Rules that must always hold
1. A child learns only from a day that they witnessed or were told about, at an impressionable age.
2. A child judges by the results that could be seen then, copying what seemed to work and rebelling
   against what hurt. What comes out later never changes a lesson.
3. Every reluctance that I inherit comes from a lesson of my own, and I can ask where it came from.
4. No choice is ever closed to me. Going against a reluctance costs the price that I was shown, and
   any other choice costs nothing.
5. Ages and dates agree. Time never runs backwards, and nobody acts, watches, listens or has a child
   before they're born or after they've died.
6. The memoir follows every family trait back to the day it began, and tells only what happened in
   my game.
7. From the lesson that a trait is traced to until now, its owner's lessons have weighed that way
   without a break, and just before that lesson they didn't.
8. The list of heirs, the choices, `why` and the memoir agree on where a trait came from.

## Other rules
- A lesson's depth is 2 if it was witnessed and 1 if it was told, and 1 more from the ages of 7 to 12.
- A witness doesn't think again when a late result comes. Only being told the story teaches a
  second lesson.
- The price of overcoming a reluctance is years of life: a year for each unit of depth by which the
  lessons against a choice outweigh those for it. Lessons that cancel out leave no trait.
- A trait's origin is the lesson that last tipped the balance to its side, from level or from the
  other side. A later lesson on that side leaves the origin alone, however deep it is, and so does
  an opposing one that's too weak to bring the balance level. A trait that has ended and comes back
  begins with the lesson that brought it back.
- The memoir calls a relative's thread one that "isn't mine" only if none of the narrator's lessons
  goes back to it.
- Once a reluctance is overcome, that theme has no hold on the person for the rest of their life.
- The day a trait began is found by following its origin back, through choices that obeyed or defied
  an older lesson, to one that did neither. So a trait may have begun as its opposite.
- A choice's first result comes within days, and counts as visible to its witnesses. A later result,
  if there is one, comes within two years.
- One of the two choices in a scene ends well, at even odds, and the hint points to it four times
  in five.
- A child misses one scene in four, but never one about moving house.
- People tell only their own choices. Each player can tell one to one child, and one to all the
  grandchildren if they live until that winter.
- On the grandparent's evening, `why` is still about the person whose life is being played. On that
  evening alone it begins by saying so: "This is Otto's childhood, not Josef's."
- People live to between 72 and 80, less what they pay.
- On quitting, the memoir is by the person whose life is being played, and includes their children's
  traits so far. There's no memoir until some child has learned a lesson.
- A game isn't saved. To resume one, start with its seed and give the same answers.
