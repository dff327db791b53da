# Switch Scanning Board Planner

Some nonspeaking children choose words with a single switch. A highlight steps through groups of
words, and then through the words in the group that they choose. This page shows how long a child's
everyday phrases take that way, and finds groupings that make them quicker. It has no server, and
keeps the plan in the browser.

- **Plan.** Type the board's words, paint them into groups, and paste the child's phrases, with
  "x5" after one that's said five times a day. Each phrase gets its waits, its presses, its time and
  the cost of a missed turn. Suggestions run from a new order to a full repaint, and each names the
  phrases that it would slow down. Star the urgent words and lock the groups that the child knows,
  and no suggestion will slow the one or change the other.
- **Try it.** Scan at the child's pace, with Space, Enter or the big button as the switch. Or watch
  the page say a phrase, with or without a miss. Turn on "Go through a group twice" if the child's
  own device or helper does.
- **Print** the board, with a guide for someone who scans it by hand.

```sh
stet run --watch                  # serves it at http://127.0.0.1:8080
stet prove --thorough
stet test --thorough --scripts
stet release                      # writes the site to site/dist
```

It's written in Stet, whose pages are experimental. It has only been tried in Chromium, and not with
a real switch, a real touch screen, a screen reader or a child.

## How it counts

The brief leaves these open. Devices differ, so check them against the child's own.

- The scan starts at the first group for every word, and a group's words come in reading order.
- A *wait* is one move of the highlight. A word takes two *presses*, or one if it's alone in its
  group.
- After the last group, or a group's last word, the scan starts over. So a missed group costs a lap
  of the groups, and a missed word costs the rest of its group and opening that group again. "Going
  through a group twice", below, changes this for words.
- A phrase's time is a step for each wait, half a step for each press, and the child's usual share
  of misses. A try with no misses is therefore usually quicker than the time in the plan.
- A word that isn't on the board is flagged and not counted, though the rest of its phrase is, and
  can be tried. Such a try ends with "Said part of it", and names the words that weren't said. Its
  switch and verdict are amber, and only "Said it!" is green. The word is marked wherever its phrase
  is tried or has a time. A phrase with no word on the board has no time.
- An emoji, or a sign such as "&" or "+", is a word. Punctuation, faces made of it and a list's
  bullets are left out, unless they have a square of their own, as "?" or ":)" may. A bullet that's
  the picture on exactly one square, as "▶" may be, counts as that picture. What's copied from one
  square, such as "Mr. Bean", is said by that square alone.
- A comma, period, semicolon, colon, question mark, exclamation mark or ellipsis between two words
  parts them, so no one square says both, unless it's written with that mark in that place, as
  "Mr. Bean" is. Three periods are an ellipsis. Hyphens and quotation marks part nothing. The limit of
  this rule is that "yes, please" doesn't find a "yes please" square, and its words are marked if they
  have none of their own.
- An emoji in a phrase is read by the first of these that fits:
  1. Just before or just after its own word, it's part of that square, even if others have the same
     picture, or a longer square could have had the word. A mark parts the two, as it does any words,
     so "cookie! 🍪" is "cookie" twice.
  2. It's the square whose whole text is that emoji.
  3. If it's the picture on exactly one square, it stands for that square's word.
  4. It's a missing word. So is one that several squares share, or one in another skin tone. The
     unseen selector that some keyboards add doesn't make it another emoji.
- A press of the big button lasts from the first finger that goes down on it until all those on it
  have lifted, even if they've slid off. More fingers in that time do nothing, and the next touch is
  a new press, however soon. A finger that's resting elsewhere doesn't count.
- While a scan runs, Space and Enter are always the switch. On a resting "Try it" they are too, unless
  the parent has moved to a button or a checkbox with Tab since they last clicked or tapped. No other
  key takes them from the switch.
- A phrase's Try button, "Watch it" and "Watch a miss" bring the message, the board and the switch
  into sight. If they don't all fit, the message is at the top of the window, with the board under
  it. A double tap on one of them doesn't move a slider that has come under the finger. Pressing the
  switch never scrolls the page.
- A wrong word appears in the trial's message just before the word that the child was after. It gets
  only the room that the phrase leaves on that line, so the phrase stays in sight and the board still.
- A suggestion holds for one board, with its stars and locks, one list of phrases and one pace. If
  another tab has changed any of them, "Use this" changes nothing, and says so.
- If another tab changes the words or the phrases while they're being retyped, Save asks before it
  replaces them. Undo never goes back past another tab's change.
- "Go back to the example", "Open a copy" and saving a "New board" ask before they replace a plan.
  The parent can keep it, which is the default, replace it, or save a copy and then replace it. They
  aren't asked if the saved plan is the untouched example, if nothing would change, or if the file
  isn't a plan. The question pauses a scan.
- That goes by what's saved at that moment, in any tab. If another tab saves during the question, the
  copy has its work, and "Replace it" asks again. A saved plan that can't be read is asked about too,
  though there's no copy to offer.
- After a click or a tap that closes a dialog or the File menu, a second one within half a second and
  24 pixels does nothing, whatever is there. The same goes for any button in a dialog, even one that
  leaves it open, as the comparison's buttons for sorting and paging do. It doesn't cover the lists
  and dialogs that the browser draws itself, such as that of "Phrase to try".
- The browser asks before a reload loses typing that hasn't been saved, though a phone's may not.
- Commas separate a board's words, or tabs on a row from a spreadsheet. On a board that has neither,
  spaces do, so "all done" is then two squares.
- A board has up to 10 rows of 12 squares, in up to 12 groups. No word can be on it twice.

## Pasted lists

Numbering or bulleting phrases in these ways changes no count:

- Digits that start a line, followed by "." or ")", then a space or a tab, and then more text, are a
  list's number, and are left out. They stay if the line begins with a square that's written that
  way, such as "1." or "1. Mai". A square "1" isn't, so `1. I want more` is just "I want more".
- •, ➢, ➤, ❖, ✓, ☐, ∙, ⦁ and plain shapes such as ● are bullets, wherever they are in the line.
- A count may be in round brackets, have a period after it, or both: `yes (x5)`, `no x2.`

The limit is that these go by a line's shape alone, and that no other shape is known:

- A number that was meant is lost if it looks like a list's, as in `5. More please`. `2 more`,
  `1.more`, `(1) more`, `• 1. more` and `3.` alone keep theirs, and the "a" of `a) more` is a word.
- Any other symbol, such as "→" or "✔", is a word. A bullet is said if it has a square of its own, or
  is the picture on just one, so a board with "✓ yes" reads `✓ Help` as "yes help".
- `yes [x5]`, `yes (5)` and `yes x5!` have no count. Whatever does look like one is taken for one, as
  in `2 x 4.`, even if a square is written that way.

## Going through a group twice

"Go through a group twice" is on "Try it", under the length of a step. With it on:

- After an opened group's last word, the highlight goes straight back to its first. If the second
  pass also ends with no press, the scan starts over. Every opening gets both passes, even of the
  wrong group. A word that's alone in its group is still said by the press that chooses the group.
- A word that's missed in the first pass costs a wait for each word in its group, and no press.
  Missing it in the second pass too costs what a missed word does with the setting off.
- The counts have to match the trial, so the plan follows the setting. No waits or presses change,
  but "One miss", "Lost to misses" and every time that includes misses do, on Plan, in the
  suggestions and on paper. They take a missed word to be caught in the second pass. So the
  suggestions may differ too, and one that was made for the other setting isn't used.
- The printed guide tells the helper to go through a group's words a second time.

Changing it stops a try, even by Undo or from another tab. It's part of the plan, so it's saved,
copied and shared between tabs, and it makes the example a parent's own. Each change is one step of
Undo. A new board keeps it, and the question before a plan is replaced names it if it would change.
It's off in the example and in older plans.

## Stars and locks

- "Star urgent words" is a brush. A click, a tap, Enter or Space stars a word or unstars it, and a
  drag does to every word what it did to the first. Plan and the printed guide list the urgent words
  in reading order, each with its waits and its time as a one-word phrase. Stars change no count, and
  "Try it" doesn't show them.
- No suggestion gives an urgent word more waits or a longer time, even by a millisecond. In every
  suggestion, a locked group keeps its color, its turn and exactly its words. If none is found, the
  page says that the stars or locks may be why.
- "Repaint in patches" leaves each unlocked group in one piece. A locked one stays as it is, even if
  it's scattered. If locks cut the rest into more pieces than there are colors, that kind isn't offered.
- Each suggestion says how many words would have more waits. "Compare" gives the urgent words before
  and after, and then those words, by the largest rise and then in reading order.
- The parent's own changes are never blocked. If painting, reordering, "Start from", or adding or
  retyping words gives urgent words more waits, one notice names them all, with their waits before
  and after.
- A lock stays with its color until the group has no word. A new word that's typed over one of the
  group's takes its place, and so keeps the lock. A new row that's only given the same color doesn't.
  "Start from" clears the locks, and says so.
- Retyping keeps a star with its word, whatever becomes of its place, case, punctuation or picture.
  The dialog warns of each urgent word that would be removed. If this tab slept while another starred
  one, the first Save only shows that warning.
- If a missing word's button would put it in a locked group, it joins the group of the nearest word
  that isn't locked, or else starts a new last one. It joins a locked group only if all twelve are.
- Stars and locks are part of the plan, so they're saved, copied, shared between tabs and undone as
  the rest is, and they make the example a parent's own. The example, a new board and older plans
  have none.

## The rules, and how they're kept

The rules are in site/src/rules, which has no vars or views. Only `Plan.accept` and
`Plan.replace` are in site/src/plan.stet. These gaps apply to all of them:

- A proof says nothing about a call that panics or runs out of memory, and nothing about what's
  drawn. That the page hands the rules the right values, and shows their answers, is only tested.
  figures.tests does that on random plans, against a count of its own.
- Reading text is only tested. That means taking off a list's number and "x5", splitting a line into
  words, deciding which emoji, signs and bullets are words, finding the punctuation between them, and
  deciding whether two spellings are the same word. The proofs start from those answers, right or
  wrong. lists.tests compares random lists with their plain phrases.
- Counts and times leave out any word that isn't on the board.

REVIEWS.md has the bugs that reviews found in what's only tested, and says which are still open.

**Every word belongs to exactly one group.** It's proved that the scan reaches every square that has
a word, in just one group, which is the one that it was painted, and that no group is empty. Groups
are scanned in the order that was chosen, then any others by their first word, and a group's words
in reading order (board.stet, layout.stet). That no word is on two squares is checked whenever a
board is typed or loaded, and it's proved that this check refuses a board just when it has a repeat
(grid.stet).

**The counted steps match the trial scan.** These are proved, whether groups are gone through once or
twice (trial.stet, tally.stet, steps.stet):

- A finished try with no wrong press took exactly the counted waits and presses, plus the counted
  cost of each missed turn. A child who presses on every turn does finish.
- A phrase's figures are the sum of its words', and a day's are the sum of its phrases'.
- "One miss" is the most that a single miss can add to the phrase.
- The plan's times follow "How it counts" to the millisecond.

Rounding the times for the screen is only tested. So are the trial's timer and its "That took".

**Going through twice, the scan leaves an opened group only when a word is chosen, or when each of
its words has been lit twice, in order.** It's proved that with no further press, any opened group's
words are lit in order twice, or once with the setting off, for one wait each, and that the first
group is lit next. A press in either pass says the lit word, and the scan starts over (trial.stet).
That the page scans by the plan's setting is only tested, as are stopping a try when it changes, and
the printed guide (passes.tests, printing.tests).

**"Said it!" appears only when every word and picture of the phrase was said.** Once a line has been
split into words, these are proved (phrases.stet, vocabulary.stet, trial.stet, message.stet):

- Every line that has a word gets a phrase, with each of its words in order.
- Each word is matched to a square that has it, alone or with its neighbors, or to the one square
  that has it as a picture. It's called missing only if it has no square of its own, and isn't the
  picture on just one.
- A try only says a word that was lit by itself when the switch was pressed.
- A phrase counts as said just when all of its words are on the board and were said in order, each
  as often as it comes. Wrong words may come in between.
- The trial's message has every word of the phrase in order, and never shows one as said that wasn't.

A square may say more than the phrase has, as "$5" does for "5". Which spellings a square answers to
is only tested. So are how often a repeated line is said, and that a square of several words, or a
word with its picture, is found where it fits.

**No square says two words that have a comma or another such mark between them, unless it's written
that way itself.** This is proved for the marks that "How it counts" lists (vocabulary.stet). A dash,
a slash or a bracket isn't one, so "no—more" may be said by a "no more" square. That a square isn't
refused when it does have the mark is only tested.

**Suggestions never move a word, and are offered only if they lower the total wait.** The search
isn't proved, and may miss a better grouping, even when it says that none was found. Each grouping
that it does propose is checked, and it's proved that one passes just when (offer.stet):

- every word is where it was;
- the day's waits are fewer, with each phrase counted as often as it's said;
- the day's time is shorter too, with presses and misses;
- no word waits longer than the slowest word did before, even one that's in no phrase;
- the stars and locks are kept to, as the next rule says.

The last three go beyond the brief, so a regrouping that saves waits may still be held back. These
are proved too (suggestions.stet, offer.stet, delays.stet, plan.stet):

- If any of the search's proposals passes, at least one is suggested.
- A suggestion's saving is right. So are its lists of repainted words, of slower phrases, and of
  words that would have more waits. Its card shortens a long list, and "Compare" has every phrase.
- A plan takes a suggestion just when it was made for that plan's board, stars, locks, phrases and
  pace.

That a suggestion fits its title, as "Repaint a few words" should, is only tested.

**No suggestion makes an urgent word slower, or changes a locked group.** It's proved that a
suggestion, and a plan that has taken it, keeps the same stars and locks. No urgent word has more
waits or a longer time, and each locked group has its color, its turn and exactly its words
(protection.stet, plan.stet). Times are compared at the plan's pace, so this doesn't cover a later
change to the misses or to "Go through a group twice". That the search looks within the stars and
locks is only tested. Its choice of order is compared with every possible one on small boards
(limits.tests).

**A star stays with its word, and a lock with its group.** These are proved (board.stet, editing.stet,
patterns.stet, delays.stet):

- A star is always on a word, and a lock on a group that has one. Setting either changes nothing else.
- Painting, reordering, "Start from" and adding a word keep just the same stars. After retyping, a
  starred word that's still on the board has its star, and no other has one.
- Reordering and adding a word keep just the same locks, and painting keeps those whose groups still
  have a word. "Start from" leaves none. Retyping adds none, and keeps that of each group that keeps
  a word.
- An added word joins a locked group only if all twelve are locked.
- The dialog's warning lists every urgent word that retyping would remove.
- The notice after a parent's own change lists just the urgent words that have more waits, with the
  right waits. It leaves out one that's slower only by an extra press or a costlier miss.

What becomes of a lock when all its group's words are retyped is only tested, against a model
(protection.tests). So are which changes get a notice, and that the page shows it.

**Changing the words keeps their groups, and warns if one would move.** It's proved that adding a
missing word puts it on the board and moves no other, and is refused only if the word is there already
or the board is full. After adding or retyping, each word that stays keeps its group, and the groups
keep their order, though a word's waits may change. It's proved that every word that retyping would
move is found (editing.stet). If there are more than four, the warning names three and counts the
rest. Which gap and which group a new word gets is only tested.

**A parent's own plan is never replaced unless they agreed.** It's proved that the example, an opened
file or a new board goes through just when the plan is the untouched example, would stay the same, or
is the very one that was agreed to, and that otherwise nothing changes (plan.stet). That all three
use this rule, that only the parent's answer counts as agreeing, and what's in the copy are only
tested. The proof leaves out a saved plan that can't be read. Asking before those three replace it is
only tested, and any other change, such as painting a word, saves over it without asking.

**Words can be read.** In a window of 1366 by 850, a word of up to 16 letters has type of at least 8
pixels on Plan, Try it and Print. It breaks over lines if it must, with at least three letters on each
side of a break, and its picture shrinks to make room. If that isn't enough, as with a long run of
wide capitals, its letters are narrowed. Longer words, a phone's board and the small boards in dialogs
may have smaller type. The largest board needn't be readable on a phone, where its type is 4 to 6
pixels. A group's number or a star covers no letter, and a star covers no number, in that window or on
a phone. This is only tested, by site/test/lettering.mjs, which measures every letter in Chromium. A
word's width is estimated, so an unusually wide font may not fit, or may break with fewer letters.

**Also only tested:** reading the typed board, that the search finds anything, undo, saving, keeping
another tab's work, the switch's keys and fingers, double clicks, what's scrolled into sight, and all
that's drawn or printed. Touch is emulated, and speech is only tested against a fake voice.

## Stet's parts

The page uses the look, data_table, sortable, undo, uploads' file button, icons, dialog, menus, tabs,
toasts and shortcuts. It leaves these:

- data_table's grid, for typing the board, since its rows are records with fixed columns, and a
  parent changes the board's shape by typing.
- data_table, for the printed phrases, the list of urgent words and the words that would have more
  waits, which flow in columns and have no controls.
- sortable's dragging, for painting, since a stroke carries nothing and has to start at once.
- list_keys, for the board's arrow keys, since it moves along only one axis.
- panes, since the two halves stack on a small screen and have nothing worth resizing.
