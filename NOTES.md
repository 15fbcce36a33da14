# Notes

## Open questions about the spec
- **What is the price of overcoming a reluctance?** The spec doesn't say. Here it's years of that
  person's life, because those can always be paid, and the family feels the loss: someone who dies
  early never tells the grandchildren a story.
- **Does a child who saw a choice think again when it turns out differently?** "The results visible
  then" is read strictly, so no. Only hearing the story afterwards teaches a second lesson.

## Rules that must always hold
1. A child learns only from a day that they witnessed or were told about, at an impressionable age.
2. A child judges by the results that could be seen then, copying what seemed to work and rebelling
   against what hurt. What comes out later never changes a lesson.
3. Every reluctance that I inherit comes from a lesson of my own, and I can ask where it came from.
4. No choice is ever closed to me. Going against a reluctance costs the price that I was shown, and
   any other choice costs nothing.
5. Ages and dates agree. Time never runs backwards, and nobody acts, watches, listens or has a child
   before they're born or after they've died.
6. The memoir follows every family trait back to the day it began, and tells only what happened in
   my game.
