# Reviews

Since these were written, bugs 1 and 2 of the first and bugs 1 to 3 of the second have been fixed, as
has "Watch it" playing out of sight. The rest are open.

## 2027-01-09, of 069641a

I drove the built page in Chromium, by mouse, touch and keys, in desktop and phone sizes.

On 375 random plans, with gaps, stars, locks and either number of passes, the day's waits and presses
matched a separate count. Each of the 343 suggestions that I used kept README.md's conditions, and
Undo gave the paint back. I also found nothing wrong with two tabs, a full storage, opening good and
broken copies, replacing a plan and getting it back, clicks at a square's edge, printing boards of
seven shapes on one sheet, or 2,000 phrases on the largest board. Odd text in boards and phrases gave
bugs 2 and 4. I had no real switch, voice or screen reader.

### Bugs, worst first

**1. After the parent touches any key, the child's switch changes the saved plan.**

- Input: on the example, paint "more" and then "stop" yellow. Go to "Try it" and click Undo, which
  takes back "stop". Tap Shift, and press Space.
- Right answer: the scan starts. README.md says that on a resting "Try it", Space and Enter are the
  switch "unless the parent has moved to a button with the keys", and the parent hasn't.
- What it did: it stayed at "Press to start" and undid "more" too, which was saved with no notice.
  Alt, Ctrl, the down arrow, Escape and the volume key do the same as Shift. If the last click turned
  on "Go through a group twice", Space turns that off again, and Enter does nothing.

**2. A pasted list's numbers, and some of its bullets, are read as words of the phrase.**

- Input: the board `I, want, more` / `1, 2, 3`, and the phrases `1. I want more` and `2. more`.
- Right answer: "I want more" takes 3 waits and 6 presses. The child doesn't say the list's numbers,
  and README.md says that a list's bullets are left out.
- What it did: it counted "1 I want more" as 4 waits and 8 presses, with no warning. "Watch it" said
  "1 I want more" and ended with "Said it!".
- On the example, `➢ Help`, with a word processor's arrow bullet, ends with "Said part of it", and
  Plan offers to add "➢" to the board. `• Help` is read rightly. `➤`, `❖`, `✓`, `☐`, `∙`, `⦁`, `1.`
  and `2)` are also marked as missing words there.

**3. "That took" is wrong if the length of a step is changed during a try.**

- Input: on the example, click "Watch it". Just after "I" is said, move "Each step lasts" to 10 s.
  Once the highlight has moved, move it to 0.3 s.
- Right answer: the time that the try took, which was 10.1 s by the clock.
- What it did: "That took 18.8 s, in exactly the counted steps." It errs the other way too. Lowering
  the step from 10 s to 0.3 s during the first wait gave "That took 0.6 s" for a try of 10.1 s.

**4. The unseen selector sometimes does make an emoji another emoji.** README.md says that it doesn't.

- With the board `▶ play, music`, the phrase `▶️ music` (U+25B6 U+FE0F) should be "play music". The
  page marks "▶️" as not on the board.
- The board `❤️, ❤` (U+2764 with and without U+FE0F) should be refused, since no word can be on it
  twice. It's saved.
- Retyping a starred `❤️` as `❤` should keep its star. The dialog says "This removes an urgent word",
  and Save drops the star.

### For the owner to decide

Each of these was seen. They may be deliberate, but could hurt a user.

- **A plan that can't be read is saved over without a question** by any change to the example that
  stands in for it, such as one click on the board. The warning then goes. The old text stays in the
  browser's storage as "plan.unread", but the page offers no way to get it back.
- **An urgent word can take twice as long with no notice,** since notices go by waits alone. With
  `stop` / `go, more, help` and a star on "stop", the button "Add “please”" puts that word in its
  group. "stop" then needs two presses, and goes from 1.1 s to 2.2 s.
- **A dash, a slash or a bracket doesn't part two words.** With the squares "no", "more" and "no
  more", the phrases `no—more`, `no - more`, `no / more` and `no (more)` are all counted as "no more",
  which means the opposite.
- **A square's sign needn't be in the phrase.** With a "$5" square, `I am 5` is said as "I am $5", and
  ends with "Said it!". A board can't have both "5" and "$5".
- **A picture that's typed without its selector can be dropped as a bullet.** With `▶️ play, music`,
  the phrase `▶ music` says only "music", and ends with "Said it!". A test asks for this.
- **`Yes, please` gets no time** on a board whose only square for it is "yes please". README.md names
  this limit, and both words are marked.
- **Some pasted boards lose their shape,** though the preview shows it. A spreadsheet's empty row is
  dropped, so the rows below it move up. Its single column splits "all done" into two squares.
  Chinese commas (`我，要，水`) make one square of a whole row.
- **On a phone, "Watch it" plays partly out of sight.** At 390 by 664, scrolling down just far enough
  to tap it leaves the message and the example's first two rows above the screen, where "I" and
  "want" are lit. The largest board's type there is about 6 pixels, as README.md says.

## 2027-01-09, a second look, of 0155d5f

The code is the same as above, so I looked where that review didn't, and don't repeat its findings.
I drove the built page in Chromium, with emulated touch for tablets and phones. I tried double clicks,
several fingers, keys alone, pausing, moving between screens, high contrast and other scripts.

I found nothing wrong with reordering groups by mouse or keys, sorting and paging 196 phrases, Ctrl+Z
in a dialog, a held switch, the switch after a click outside the controls, a stroke that ends off the
board, blocked storage, or the print styles in dark mode. On 159 small plans where the page found no
quicker grouping, I tried every move of one group, and of one word to another group. It had missed
one, which is listed below. I had no real touch screen, switch, voice or screen reader.

### Bugs, worst first

**1. A double click on a dialog's button repaints the word behind it, and that's saved.**

- Input: at 1366 by 850, on the example, save the one phrase `help`. Choose File and "Go back to the
  example", and double-click "Keep my plan".
- Right answer: the plan is kept as it was. The parent never chose to paint.
- What it did: "not" moved from the pink group to the yellow one, with no notice, and was still there
  after a reload. Undo takes it back only if the parent sees it before then.
- It depends on what's behind the button. At 390 by 664, a double tap on "Keep my plan" repainted
  "balloon". At 820 by 1180, one on Save or Cancel in "Edit phrases" repainted "potty". At 820 by
  1100, one on "Use this" in the comparison for "Repaint freely" repainted "drink". The page said
  "saves 5 min 33 s a day", and the plan that it saved was only 4 min 50 s quicker.

**2. Two fingers on the big switch are two presses, so the child says a word that she didn't choose.**

- Input: on a tablet, on the example, try "No" and start the scan. When orange is lit, put two
  fingers on the big button, together or 40 ms apart, and lift them together.
- Right answer: one press, which opens orange, as one finger does. The button went down once, and a
  child who needs a switch may well use her whole hand. A held key is already taken as one press.
- What it did: it opened orange and at once said "yes". "This try" had 2 presses.

**3. On a phone, a phrase's "Try" button opens "Try it" with the board above the screen.**

- Input: at 390 by 664, on the example's Plan, scroll to "I want more" and tap its ▷ button. Then tap
  "Press to start".
- Right answer: the phrase, the board and the switch are in sight, as all three fit on that screen.
- What it did: it opened 441 pixels down the page, showing only the bottom of the board's last row.
  The scan ran unseen, and didn't bring the board back. At 820 by 1100, "I hurt" opens with the
  message and most of the first row hidden. Unlike the gap about "Watch it" above, the parent hasn't
  scrolled on this screen.

**4. A long dash becomes a word of the board, and adds a wait.**

- Input: the board `yes, –, no` / `more, help, stop`, with the en dash that a word processor makes
  of a hyphen, and the phrase `no`.
- Right answer: an empty square, since the dialog says "A dash leaves a square empty". "no" then
  takes 1 wait and 3.7 s, as it does with a hyphen.
- What it did: "no" took 2 waits and 5.3 s, and the printed guide gave the group's words as "yes, –,
  no". An em dash or `--` is a word too. Two em dashes are refused, with "“—” is there twice".

**5. The keys can't reach a word that has no other in its row or column.**

- Input: the board `yes, -, no` / `-, help, -` / `more, -, stop`, which is four corners and a middle.
  Tab to the board, and try to get to "help".
- Right answer: it can be reached, to paint it or star it. README.md says that Enter or Space stars a
  word.
- What it did: from each corner, the arrows only go to other corners, and Tab leaves the board.

**6. "That took" leaves out the part of a step that ran before a pause.**

- Input: the board `yes` / `no`, the phrase `no`, and a step of 5 s. Start, press Escape after 4.5 s,
  go on, and say "no" just after it's lit.
- Right answer: 10.1 s, which is how long the scan ran, without the pause.
- What it did: "That took 5.5 s". Unlike bug 3 of the first review, the step's length never changed.

### For the owner to decide

Each of these was seen. They may be deliberate, but could hurt a user.

- **A phrase in a right-to-left script is shown backwards.** With the board `אני, רוצה, עוד`, the
  phrase `אני רוצה עוד` ("I want more") reads "more want I" in the trial's message and in the printed
  guide. The board is also the mirror image of its rows in the text box. README.md names no language.
- **High contrast hides the groups.** With forced colors, as on Windows, the board has no paint and
  no borders. Only a corner of each patch has a number, so nothing shows which group the rest are in.
- **"No quicker grouping was found" can be one click from a quicker one.** With `yes, no` / `more,
  help` and the phrases `yes x6` and `help`, painting "more" yellow takes the day from 2 waits and
  18.4 s to 1 wait and 16.5 s, and meets every condition. README.md says that the search may miss one.
- **A count can be taken for a word, or a word for a count, with no warning,** on a board that has
  digits. A spreadsheet's row with `I want more` and `5` is "I want more 5", once a day. `2 × 5` is
  "2", five times a day.
- **A face with a letter in it isn't left out.** On a board that has letters, `more :D` is "more D".
- **Words that differ only by a sign or a picture can't share a board.** The endings `'s` and `-s`
  are refused as the same word, and so are `👍 like` and `👎 like`.
- **One Undo takes back both sliders,** if nothing else was changed between them, even after a visit
  to another screen.
