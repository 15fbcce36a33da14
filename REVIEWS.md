# Reviews

## 9 January 2027, at 422aa55
**No bug found.**

### What I tried
- 20,000 games through the built program, with random answers, guests, quarrels and early quits.
  A separate model, fed only the printed words, agreed on lessons, prices, ages, dates, lifespans,
  siblings' choices, where `invite` is offered, and whose traits the memoir lists.
- Paying every price. The most in one life was 18 years, and no scene's opening named a dead person.
- `invite NAME` against `invite` and that story's number, to the end of the game, 3,977 times. They
  print the same, apart from the extra question below.
- 500 games without `invite` against the build from before siblings made choices (eca09a9). The
  lessons, prices and memoirs are the same.
- "Not today." 20,000 times, 20,000 other commands, a 50 MB name, odd numbers and spacing, CRLF, no
  last newline, the largest and smallest seeds, unreadable input, and the game piped into itself.
- Reading every scene and sibling's deed. Each result reads as good or bad as it's filed.

### For the owner to decide
Each digit is one answer.
1. **`invite NAME` isn't always "straight away".** With `--seed 17`, 1111111222, `invite Edith`
   opens a list of one story, because making it up costs 2 years. This is the open question in
   NOTES.md. Where it's free there's no warning at all: with `--seed 3`, 1111111122, `invite Walter`
   makes it up at once, and gives all three children a lesson in peacemaking that can't be undone.
2. **The Reunion ignores an estrangement.** README.md says that nothing checks what the prose means.
   With `--seed 25`, 21122121221515312122511222, I book the hall while my sister Paula and I aren't
   speaking. After Closing and the memoir then say that I "gathered every living relation in it",
   though I still have to make it up with her.
3. **The fourth life never meets its grandchildren.** The opening says that you may need your years
   for that, and NOTES.md says that each player who lives long enough can tell them a story. With
   `--seed 3` and 1 throughout, Paula pays nothing and is alive at 70, but has no such evening. So a
   price in the last life changes only the dates and words in the memoir.

## 9 January 2027, a second review, at df3fb22
**No bug found.** I looked where the review above didn't.

### What I tried
- `why` at every question of 5,000 games, and their memoirs, both at the end and on quitting
  early. A separate model rebuilt the lessons from the printed news. It agreed on every lesson and
  "Behind that lies", all 28,754 links of the narrators' threads, and the day that each relative's
  trait began. The games had 5,822 guests, and 239 quarrels made up. No memoir names a date that's
  still to come, and no line is too wide or has an unfilled blank.
- A real terminal: Ctrl-C, Ctrl-D in and between lines, backspace, an arrow key, a pasted game,
  resizing, stopping and continuing, non-blocking input, and 400 seconds both idle and under Ctrl-S.
- Good and bad command lines, a full disk, closed input, and a byte-order mark.
- Resuming a game from its seed and answers. Over 1,000 seeds, six sets of answers each met the same
  scenes on the same days of the year.
- Reading each hint against the choice that it points to, and each result against the lines around
  it: who is watching, and what a listener has been told.

### For the owner to decide
Each digit is one answer. The three points above still stand.
1. **Some estrangements can never be made up.** The only way is to pick one of that person's
   stories, and a brother or sister with no trait never has one. With `--seed 167`, 112221122, Ida
   and I are no longer speaking. My visit is unused, but the list leaves her out, and `invite Ida`
   gets "Ida has no story to tell." to the end of the life. NOTES.md says only that a quarrel after
   the visit lasts. In 24 of 4,348 estrangements, the brother or sister had no story. Nor do
   `family`, `why` or the memoir ever say that we aren't speaking.
2. **A result can include a child who was said to be elsewhere.** With `--seed 24`, 111, "Ida (5) is
   asleep", and then "The whole house sat up waxing thread". She rightly learns nothing, but it
   reads as if she had been there.
3. **A story told after its late result leaves out the first result**, which the late one may need.
   With `--seed 5`, fifteen answers of 1, a 2, and then 1 to the end, the memoir says that Ralph
   "danced on a river steamer until dawn", and goes on "The owner of the hat had become the buyer".
   It never mentions a hat elsewhere. The lesson is right.
