# Reviews

## 2027-01-09, of 069641a

I drove the built page in Chromium, by mouse, touch and keys, in desktop and phone sizes.

On 375 random plans, with gaps, stars, locks and either number of passes, the day's waits and presses
matched a separate count. Each of the 343 suggestions that I used kept README.md's conditions, and
Undo gave the paint back. I also found nothing wrong with two tabs, a full storage, opening good and
broken copies, replacing a plan and getting it back, clicks at a square's edge, printing boards of
seven shapes on one sheet, or 2,000 phrases on the largest board. Odd text in boards and phrases gave
bugs 2 and 4. I had no real switch, voice or screen reader.

### Bugs, worst first

**1. After the parent touches any key, the child's switch changes the saved plan.**

- Input: on the example, paint "more" and then "stop" yellow. Go to "Try it" and click Undo, which
  takes back "stop". Tap Shift, and press Space.
- Right answer: the scan starts. README.md says that on a resting "Try it", Space and Enter are the
  switch "unless the parent has moved to a button with the keys", and the parent hasn't.
- What it did: it stayed at "Press to start" and undid "more" too, which was saved with no notice.
  Alt, Ctrl, the down arrow, Escape and the volume key do the same as Shift. If the last click turned
  on "Go through a group twice", Space turns that off again, and Enter does nothing.

**2. A pasted list's numbers, and some of its bullets, are read as words of the phrase.**

- Input: the board `I, want, more` / `1, 2, 3`, and the phrases `1. I want more` and `2. more`.
- Right answer: "I want more" takes 3 waits and 6 presses. The child doesn't say the list's numbers,
  and README.md says that a list's bullets are left out.
- What it did: it counted "1 I want more" as 4 waits and 8 presses, with no warning. "Watch it" said
  "1 I want more" and ended with "Said it!".
- On the example, `➢ Help`, with a word processor's arrow bullet, ends with "Said part of it", and
  Plan offers to add "➢" to the board. `• Help` is read rightly. `➤`, `❖`, `✓`, `☐`, `∙`, `⦁`, `1.`
  and `2)` are also marked as missing words there.

**3. "That took" is wrong if the length of a step is changed during a try.**

- Input: on the example, click "Watch it". Just after "I" is said, move "Each step lasts" to 10 s.
  Once the highlight has moved, move it to 0.3 s.
- Right answer: the time that the try took, which was 10.1 s by the clock.
- What it did: "That took 18.8 s, in exactly the counted steps." It errs the other way too. Lowering
  the step from 10 s to 0.3 s during the first wait gave "That took 0.6 s" for a try of 10.1 s.

**4. The unseen selector sometimes does make an emoji another emoji.** README.md says that it doesn't.

- With the board `▶ play, music`, the phrase `▶️ music` (U+25B6 U+FE0F) should be "play music". The
  page marks "▶️" as not on the board.
- The board `❤️, ❤` (U+2764 with and without U+FE0F) should be refused, since no word can be on it
  twice. It's saved.
- Retyping a starred `❤️` as `❤` should keep its star. The dialog says "This removes an urgent word",
  and Save drops the star.

### For the owner to decide

Each of these was seen. They may be deliberate, but could hurt a user.

- **A plan that can't be read is saved over without a question** by any change to the example that
  stands in for it, such as one click on the board. The warning then goes. The old text stays in the
  browser's storage as "plan.unread", but the page offers no way to get it back.
- **An urgent word can take twice as long with no notice,** since notices go by waits alone. With
  `stop` / `go, more, help` and a star on "stop", the button "Add “please”" puts that word in its
  group. "stop" then needs two presses, and goes from 1.1 s to 2.2 s.
- **A dash, a slash or a bracket doesn't part two words.** With the squares "no", "more" and "no
  more", the phrases `no—more`, `no - more`, `no / more` and `no (more)` are all counted as "no more",
  which means the opposite.
- **A square's sign needn't be in the phrase.** With a "$5" square, `I am 5` is said as "I am $5", and
  ends with "Said it!". A board can't have both "5" and "$5".
- **A picture that's typed without its selector can be dropped as a bullet.** With `▶️ play, music`,
  the phrase `▶ music` says only "music", and ends with "Said it!". A test asks for this.
- **`Yes, please` gets no time** on a board whose only square for it is "yes please". README.md names
  this limit, and both words are marked.
- **Some pasted boards lose their shape,** though the preview shows it. A spreadsheet's empty row is
  dropped, so the rows below it move up. Its single column splits "all done" into two squares.
  Chinese commas (`我，要，水`) make one square of a whole row.
- **On a phone, "Watch it" plays partly out of sight.** At 390 by 664, scrolling down just far enough
  to tap it leaves the message and the example's first two rows above the screen, where "I" and
  "want" are lit. The largest board's type there is about 6 pixels, as README.md says.
