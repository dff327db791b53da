# Switch Scanning Board Planner

Some nonspeaking children choose words with a single switch. A highlight steps through groups of
words, and then through the words in the group that they choose. This page shows a parent how long
their child's everyday phrases take that way, and suggests groupings that make them quicker without
moving any word. It has no server, and keeps the plan in the browser.

## A first plan

Run `stet run --watch`, and open http://127.0.0.1:8080. The page starts with an example board.

1. Click "New board", type these rows, and click Save. Each row becomes a group with its own color.

   ```text
   I, want, go
   play, eat, drink
   yes, no, more
   ```

2. Click "Edit phrases", type these, and click Save. "x5" means five times a day.

   ```text
   I want more x5
   yes x10
   no x8
   go play
   ```

3. The page says that a day's phrases take 3 min 22 s, with 72 waits and 70 presses, and that 41.2 s
   of it is lost to misses. A *wait* is one move of the highlight.

   | Phrase | A day | Waits | Presses | Time | One miss |
   |-|-|-|-|-|-|
   | I want more | ×5 | 5 | 6 | 15.2 s | +8.3 s |
   | yes | ×10 | 2 | 2 | 5.8 s | +8.3 s |
   | no | ×8 | 3 | 2 | 7.3 s | +8.3 s |
   | go play | ×1 | 3 | 4 | 9.6 s | +6.8 s |

4. Click "Suggestions". The first, "Change only the order", scans blue, yellow, green. It saves
   56.1 s a day, and warns that it slows down "go play". Click its "Use this", and the day takes
   2 min 26 s, with 38 waits.

You can also paint words into groups yourself, star the urgent ones, and lock the groups that the
child knows. "Try it" scans the board at the child's pace, or says a phrase while you watch. "Print"
gives the board, with a guide for someone who scans it by hand.

## What's proved, and what's only tested

`stet prove --thorough` checks the proofs, `stet test --thorough --scripts` runs the tests, and
`stet release` writes the site to site/dist. All that's proved is in site/src/rules, which has no vars
or views. The page's state is in site/src, and its views are in site/src/views.

A proof says nothing about a call that panics or runs out of memory. Otherwise, these are proved:

- **Every word belongs to exactly one group.** The scan reaches each word in just the group that it
  was painted, in the right order, and no group is empty. Every board that's typed or loaded is
  checked for a repeated word, and that check refuses just those that have one (board.stet,
  layout.stet, grid.stet).
- **The counted steps match the trial scan.** A finished try with no wrong press took exactly the
  counted waits and presses, plus the counted cost of each miss, and a child who presses on every turn
  does finish. A phrase's figures, a day's, and "One miss" follow "How it counts" to the millisecond
  (trial.stet, tally.stet, steps.stet).
- **An opened group gets all of its passes.** With no further press, its words are lit in order once
  or twice, as the setting says, and then the first group is. A press in either pass says the lit
  word, and the scan starts over (trial.stet).
- **"Said it!" means that every word was said.** Each line that has a word gets a phrase with all its
  words in order. A word is matched only to a square that has it, and is called missing only if it has
  no square of its own and isn't the picture on just one. A try says only a word that was lit by
  itself. A phrase counts as said just when all its words are on the board and were said in order,
  perhaps among wrong ones. The message has them all, and shows none as said that wasn't
  (phrases.stet, vocabulary.stet, trial.stet, message.stet).
- **No square says two words that a comma or another such mark parts,** unless it's written that way
  itself (vocabulary.stet).
- **Suggestions never move a word, and are offered only if they lower the total wait.** Each grouping
  that the search proposes passes just when it meets the five conditions under "Suggestions", and if
  any passes, at least one is shown. Its saving is right, as are its lists of repainted words, slower
  phrases and words with more waits. A plan takes it just when it was made for that plan, and then
  keeps to its stars and locks (offer.stet, protection.stet, suggestions.stet, delays.stet,
  whole_plan.stet).
- **A star stays with its word, and a lock with its group.** Setting either changes nothing else. No
  painting, reordering, adding or retyping adds one, or loses one while its word, or a word of its
  group, remains. "Start from" keeps the stars and leaves no lock. An added word joins a locked group
  only if all twelve are locked. Every urgent word that retyping would remove is found, and a notice
  lists just those that have more waits, with the right waits (board.stet, editing.stet,
  patterns.stet, delays.stet).
- **Changing the words keeps their groups,** and the groups keep their order. Adding a word moves no
  other, and is refused only if it's there already or the board is full. Every word that retyping
  would move is found (editing.stet).
- **A parent's own plan, if it can be read, is never replaced unless they agreed.** The example, a
  copy or a new board goes through just when the plan is the untouched example, would stay the same,
  or is the very one that they agreed to lose. Otherwise nothing changes (whole_plan.stet).

Everything else is only tested:

- **Reading text** is only tested, and the proofs start from its answers, right or wrong. That covers
  the typed board, a list's numbers and counts, what's a word or a mark, which spellings a square
  answers to, how often a repeated line is said, and whether a longer square is found where it fits.
- **The search** is only tested, including that it finds anything, that it looks within the stars and
  locks, and that a suggestion fits its title. search.stet says how it works.
- **Some edits** are only tested: which gap and group a new word gets, and what becomes of a lock when
  all its group's words are retyped.
- **The page's use of the rules** is only tested, such as that it scans by the plan's setting, gives
  its notices, and takes only the parent's answer for agreement. figures.tests reads the figures back
  on random plans, against a count of its own.
- **All that needs a browser** is only tested: saving, copies, Undo, other tabs, the timer and "That
  took", keys, fingers, double clicks, scrolling, and all that's rounded, drawn or printed.

Stet's pages are experimental. This one has only been tried in Chromium, with emulated touch and a
fake voice, and not with a real switch, a screen reader or a child.

## The rules

"Limits", below, has the known exceptions.

### How it counts

Devices differ, so check these against the child's own.

- The scan starts at the first group for every word, and starts over after the last group or a group's
  last word. Groups come in the chosen order, with any new ones last, and their words in reading order.
- A word takes two *presses*, or one if it's alone in its group.
- A missed group costs a lap of the groups. A missed word costs the rest of its group, and opening that
  group again. "One miss" is the most that a single miss can add to a phrase.
- A phrase's time is a step for each wait, half a step for each press, and the child's usual share of
  misses, so a try with no misses is usually quicker. A day counts each phrase as often as it's said.
- A word that isn't on the board is marked wherever its phrase is tried or has a time. It isn't
  counted, though the rest of its phrase is. A phrase with no word on the board has no time.

### Going through a group twice

Turn on "Go through a group twice", on "Try it", if the child's own device or helper does. It's off in
the example and in older plans, and a new board keeps it.

- After an opened group's last word, the highlight goes straight back to its first, and the scan starts
  over only after the second pass. Every opening gets both passes, even of the wrong group.
- A word that's missed in the first pass costs a wait for each word in its group, and no press. Missing
  it in the second pass costs what a missed word does with the setting off.
- The plan takes a missed word to be caught in the second pass. That changes "One miss", "Lost to
  misses" and every time that includes misses, and so it may change the suggestions.
- The printed guide tells the helper to go through a group's words a second time.
- Changing the setting stops a try, even by Undo or from another tab.

### Typing a board

- A board has up to 10 rows of 12 squares, in up to 12 groups. No word can be on it twice.
- Commas separate the words, or tabs on a row from a spreadsheet. On a board that has neither, spaces
  do, so "all done" is then two squares.
- The dialog warns of the words that retyping would move. If there are more than four, it names three
  and counts the rest.

### Reading a phrase

- An emoji, or a sign such as "&" or "+", is a word. Punctuation, and faces made only of it, are left
  out unless they have a square of their own, as "?" or ":)" may.
- What's copied from one square, such as "Mr. Bean", is said by that square alone.
- A comma, period, semicolon, colon, question mark, exclamation mark or ellipsis between two words parts
  them, so no one square says both unless it has that mark in that place. Three periods are an
  ellipsis. Hyphens and quotation marks part nothing.
- An emoji is read by the first of these that fits:
  1. Just before or after its own word, it's part of that square, even if others have the same picture
     or a longer square could have had the word. A mark parts the two, so "cookie! 🍪" is "cookie" twice.
  2. It's the square whose whole text is that emoji.
  3. If it's the picture on exactly one square, it stands for that square's word.
  4. It's a missing word. So is one that several squares share, or one in another skin tone.

### Pasted lists

Numbering or bulleting phrases in these ways changes no count:

- Digits that start a line, followed by "." or ")", then a space or a tab, and then more text, are a
  list's number, and are left out. They stay if the line begins with a square that's written that
  way, such as "1." or "1. Mai". A square "1" isn't, so `1. I want more` is just "I want more".
- •, ➢, ➤, ❖, ✓, ☐, ∙, ⦁ and plain shapes such as ● are bullets, wherever they are in the line.
- A count may be in round brackets, have a period after it, or both: `yes (x5)`, `no x2.`

The limit is that these go by a line's shape alone, and that no other shape is known:

- A number that was meant is lost if it looks like a list's, as in `5. More please`. `2 more`,
  `1.more`, `(1) more`, `• 1. more` and `3.` alone keep theirs, and the "a" of `a) more` is a word.
- Any other symbol, such as "→" or "✔", is a word. A bullet is said if it has a square of its own, or
  is the picture on just one, so a board with "✓ yes" reads `✓ Help` as "yes help".
- `yes [x5]`, `yes (5)` and `yes x5!` have no count. Whatever does look like one is taken for one, as
  in `2 x 4.`, even if a square is written that way.

### Suggestions

Suggestions run from a new order to a full repaint. One is offered only if all of these hold. The last
three go beyond the brief, so a regrouping that saves waits may still be held back.

1. Every word is where it was.
2. The day's waits are fewer.
3. The day's time is shorter too, with presses and misses.
4. No word waits longer than the slowest word did before, even one that's in no phrase.
5. The stars and locks stay. No urgent word has more waits or a longer time at the plan's pace, even by
   a millisecond, and each locked group keeps its color, its turn and exactly its words.

Each suggestion names the phrases that it would slow down, shortening a long list, and counts the words
that would have more waits. "Compare" gives every phrase and urgent word before and after, and lists
the words with more waits by the largest rise and then in reading order. If nothing is found, the page
says that any stars or locks may be why.

"Repaint in patches" leaves each unlocked group in one piece. It isn't offered if locks cut the rest of
the board into more pieces than there are colors.

### Stars and locks

- "Star urgent words" is a brush. A click, a tap, Enter or Space stars a word or unstars it, and a drag
  does to every word what it did to the first.
- Plan and the printed guide list the urgent words in reading order, each with its waits and its time
  as a one-word phrase. Stars change no count, and "Try it" doesn't show them.
- The parent's own changes are never blocked. If painting, reordering, "Start from", or adding or
  retyping words gives urgent words more waits, one notice names them all, with their waits before and
  after.
- Retyping keeps a star with its word, whatever becomes of its place, case, punctuation or the picture
  beside it. The dialog warns of each urgent word that would be removed.
- A lock stays with its color until the group has no word. A new word that's typed over one of the
  group's keeps the lock, but a new row that's only given the same color doesn't. "Start from" clears
  the locks, and says so.
- If a missing word's Add button would put it in a locked group, it joins the group of the nearest word
  that isn't locked, or else starts a new last one. It joins a locked group only if all twelve are.
- The example, a new board and older plans have no stars or locks.

### Trying a phrase

- A phrase's Try button, "Watch it" and "Watch a miss" bring the message, the board and the switch into
  sight. If they don't all fit, the message is at the top of the window, with the board under it.
  Pressing the switch never scrolls the page.
- A wrong word appears in the message just before the word that the child was after. It gets only the
  room that the phrase leaves on that line, so the phrase stays in sight and the board stays still.
- A phrase that has missing words ends with "Said part of it", and names them. Its switch and verdict
  are amber, and only "Said it!" is green.

### Pressing the switch

- A press of the big button lasts from the first finger that goes down on it until all those on it have
  lifted, even if they've slid off. More fingers in that time do nothing, and the next touch is a new
  press, however soon. A finger that's resting elsewhere doesn't count.
- While a scan runs, Space and Enter are always the switch. On a resting "Try it" they are too, unless
  the parent has moved to a button or a checkbox with Tab since they last clicked or tapped. No other
  key takes them from the switch.

### Double clicks

- After a click or a tap that closes a dialog or the File menu, a second one within half a second and
  24 pixels does nothing, whatever is there. The same goes for any button in a dialog, even one that
  leaves it open, as the comparison's buttons for sorting and paging do. It doesn't cover the lists
  and dialogs that the browser draws itself, such as that of "Phrase to try".
- A double tap on a phrase's Try button, "Watch it" or "Watch a miss" doesn't move a slider that has
  come under the finger.

### Saving and replacing a plan

- A plan is the board with its stars and locks, the phrases, and the pace, which includes "Go through a
  group twice". All of it is saved, copied and shared between tabs. A change to any of it is a step of
  Undo, and makes the example a parent's own.
- "Go back to the example", "Open a copy" and saving a "New board" ask before they replace a plan. The
  parent can keep it, which is the default, replace it, or save a copy and then replace it. They aren't
  asked if the saved plan is the untouched example, if nothing would change, or if the file isn't a
  plan. A saved plan that can't be read is asked about too, with no copy to offer. The question pauses
  a scan.
- The browser asks before a reload loses typing that hasn't been saved, though a phone's may not.

### Other tabs

- Undo never goes back past another tab's change.
- If another tab has changed the board, stars, locks, phrases or pace that a suggestion was made for,
  "Use this" changes nothing, and says so.
- If another tab changes the words or the phrases while they're being retyped, Save asks before it
  replaces them. If this tab slept while another starred a word that's being removed, the first Save
  only shows the warning.
- Replacing a plan goes by what's saved at that moment, in any tab. If another tab saves during the
  question, the copy has its work, and "Replace it" asks again.

### Lettering

In a window of 1366 by 850, a word of up to 16 letters has type of at least 8 pixels on Plan, Try it
and Print. It breaks over lines if it must, with at least three letters on each side of a break, and
its picture shrinks to make room. If that isn't enough, its letters are narrowed. A group's number or a
star covers no letter, and a star covers no number, in that window or on a phone.
site/test/lettering.mjs measures this in Chromium.

## Limits

These are known, and haven't been fixed.

### In a board

- A long dash or `--` is a word and adds a wait. Only a hyphen leaves a square empty.
- A spreadsheet's empty row is dropped, and its single column splits "all done" into two squares.
  Chinese commas make one square of a whole row.
- Words that differ only by a sign or a picture can't share a board, as with `5` and `$5`, `'s` and
  `-s`, or `👍 like` and `👎 like`.
- The unseen selector that some keyboards add to an emoji can make it another word. A board can have
  both `❤️` and `❤`, and retyping one as the other loses its star.
- The keys can't reach a word that has no other in its row or column, to paint it or star it.

### In a phrase

- The selector also matters for a picture that could be a bullet. `▶️ music` doesn't find `▶ play`, and
  with `▶️ play`, `▶ music` says only "music" and still ends with "Said it!".
- A dash, a slash or a bracket doesn't part two words, so a "no more" square says `no—more`.
- `Yes, please` doesn't find a "yes please" square, and has no time if its words have none of their own.
- A square may say a sign that the phrase lacks, so `I am 5` can be said as "I am $5".
- A count can be taken for a word, or a word for a count, with no warning. A spreadsheet's `I want more`
  and `5` is "I want more 5", and `2 × 5` is "2" five times.
- A face with a letter in it isn't left out, so `more :D` is "more D".

### In a plan

- The search may miss a quicker grouping that's one click away, even when it says that none was found.
- Notices go by waits alone, so a parent's change can double an urgent word's time with no notice, as
  when it comes to need a second press.
- A saved plan that can't be read is saved over, with no question, by any change to the example that
  stands in for it. Its text stays in storage as "plan.unread", but the page can't bring it back.
- One Undo takes back both sliders, if nothing else was changed between them.

### In a try

- Space and Enter held together are two presses.
- "That took" is wrong if the length of a step is changed during a try.
- "That took" leaves out the part of a step that ran before a pause.

### On the screen

- A phrase in a right-to-left script is shown backwards, and its board mirrors the typed rows.
- High contrast hides the groups' paint and borders.
- Longer words, a phone's board and the small boards in dialogs may have type under 8 pixels, and the
  largest board's is 4 to 6 on a phone. A word's width is estimated, so an unusually wide font may not
  fit, or may break with fewer letters.

## Stet's parts

The page uses the look, data_table, sortable, undo, uploads' file button, icons, dialog, menus, tabs,
toasts and shortcuts. It leaves these:

- data_table's grid, for typing the board, since its rows are records with fixed columns, and a
  parent changes the board's shape by typing.
- data_table, for the printed phrases, the list of urgent words and the words that would have more
  waits, which flow in columns and have no controls.
- sortable's dragging, for painting, since a stroke carries nothing and has to start at once.
- list_keys, for the board's arrow keys, since it moves along only one axis.
- panes, since the two halves stack on a small screen and have nothing worth resizing.
