# Reviews

## 9 January 2027, at 422aa55
**No bug found.**

### What I tried
- 20,000 games through the built program, with random answers, guests, quarrels and early quits.
  A separate model, fed only the printed words, agreed on lessons, prices, ages, dates, lifespans,
  siblings' choices, where `invite` is offered, and whose traits the memoir lists.
- Paying every price. The most in one life was 18 years, and no scene's opening named a dead person.
- `invite NAME` against `invite` and that story's number, to the end of the game, 3,977 times. They
  print the same, apart from the extra question below.
- 500 games without `invite` against the build from before siblings made choices (eca09a9). The
  lessons, prices and memoirs are the same.
- "Not today." 20,000 times, 20,000 other commands, a 50 MB name, odd numbers and spacing, CRLF, no
  last newline, the largest and smallest seeds, unreadable input, and the game piped into itself.
- Reading every scene and sibling's deed. Each result reads as good or bad as it's filed.

### For the owner to decide
Each digit is one answer.
1. **`invite NAME` isn't always "straight away".** With `--seed 17`, 1111111222, `invite Edith`
   opens a list of one story, because making it up costs 2 years. This is the open question in
   NOTES.md. Where it's free there's no warning at all: with `--seed 3`, 1111111122, `invite Walter`
   makes it up at once, and gives all three children a lesson in peacemaking that can't be undone.
2. **The Reunion ignores an estrangement.** README.md says that nothing checks what the prose means.
   With `--seed 25`, 21122121221515312122511222, I book the hall while my sister Paula and I aren't
   speaking. After Closing and the memoir then say that I "gathered every living relation in it",
   though I still have to make it up with her.
3. **The fourth life never meets its grandchildren.** The opening says that you may need your years
   for that, and NOTES.md says that each player who lives long enough can tell them a story. With
   `--seed 3` and 1 throughout, Paula pays nothing and is alive at 70, but has no such evening. So a
   price in the last life changes only the dates and words in the memoir.
