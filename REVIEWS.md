# Reviews

## 2027-01-08, of d3aa3e0

**No bug was found.**

### What was tried

All of this was on the built page, in Chromium.

- 46 random whole lives, with choices, "As … heard it", giving way, owning up and reloads, against a
  separate model of the rules. What's on offer, the keepers, the objections, the forecasts, the saves,
  and each ring's story, standings and cracks all agreed.
- "Tell it this way" at 1280 by 800, in 141 mixes of occasion, doubters and what a button leaves out.
  It always fit, with at least 13 pixels to spare.
- About 1,000 presses of "As … heard it" in 12 sizes of window, scrolled down. None moved the page.
- 30 random lives on six touch screens. Each press that went on left the picture and the new words in
  view.
- Double presses on "Start over" and on its dialog's buttons, holding Enter down, and choosing an age
  by the keyboard while the mouse rests on that ring or another.
- Saves that were cut short, empty, from a later version, or had a forbidden owning up. Each was
  reported and kept. With storage blocked, the game goes on and says that it can't save.

A killed browser, other browsers and a real screen reader weren't tried.

### For the owner to decide

1. **"As Robin heard it" often isn't all that Robin heard.** This is README.md's open question. Tell
   Rain, A dare and A dare, press the button at the wedding, and tell it. The draft has A dare where
   Robin heard Envy, so Robin interrupts with "You said you envied her bicycle.", and the forecast is
   "Robin: fond to open". The button does say "except what’s forgotten", in small type, but the ticket
   asks for "that listener's version of each detail". In random play, a button left something out at
   36% of weddings, 42% of parties and 28% of wards.

README.md's other gaps seem harmless. Two tabs that were made to choose in the same millisecond lost
one of the two choices every time, and then agreed, but a player can't press that fast. A save that
was edited to have impossible past tellings opens, as the owner has already allowed.

## 2027-01-08, of 92d7ad0

**One bug was found.** This review looked where the one above didn't.

### The bug

1. **With a dark high-contrast theme, every gold word is invisible.**
   - **Input:** use forced colors with a dark scheme, as a Windows contrast theme does. This was seen
     by Chromium's emulation of `forced-colors: active` and `prefers-color-scheme: dark`, and not on
     Windows itself. Press "Grow up", and choose Rain. Tell Rain in the tent and on the date, change
     nothing else, slice the pearl, and choose "Edie".
   - **Right answer:** in the tent, the caption ends "Then it rained, and we all went home." On the
     pearl it ends "Then I howled like a baby while everyone stared.", and "This layer" has Howling
     for the ending. README.md says that these words are marked, and they're the differences that the
     game is about. A theme may change their color, but they have to be readable.
   - **What it did:** both captions show "Then", a gap and a full stop, above "Gold marks what differs
     from your memory." The table's cell looks empty. The words are black on black, and so are Edie's
     corrections in the caption. With a light high-contrast theme they can be read, though nothing
     marks the table's cell.

### What else was tried

All of this was on the built page, in Chromium, and showed no other bug.

- 140 saves that were written by two earlier builds, 7cfc3f1 and cf110c0, in random play. Each opened
  where it was left, and playing on kept its tellings. Four drafts started again from memory, as
  README.md says.
- A tab of cf110c0 left open beside today's page, a frozen tab, and going Back to a tab after another
  had played on. No telling was lost.
- Killing the browser. After 70 seconds nothing was lost. After 0, 3 and 10 seconds the last two
  tellings were, as the owner has allowed, and the save still opened.
- Storage that was really full, and then freed. The page warned, went on, and saved it all afterward.
- Where the focus goes after giving way, owning up and the dialog. Tab and Shift+Tab through five
  screens in seven sizes of window never left a button hidden under the picture.
- What Chromium gives a screen reader at the wedding and on the pearl. A forgotten version's words and
  the other rings' notes stay out of it.
- Default type of 20 and 24 pixels, a window of 320 by 256, turning a phone with a ring held, and
  tapping all ten rings on four dense screens up to 2560 by 1440.
- One life with the animation running, comparing each occasion's picture with its caption by eye.
  Three minutes on the pearl left about 3 MB of script memory in use.

Other browsers and a real screen reader still weren't tried.

### For the owner to decide

1. **On a phone, you can own up without having seen the warning.** It comes after all the objections.
   Tell Rain, A dare and Kept quiet, and then Dropped at the wedding. At 390 by 664, Robin's "Own up"
   is in view, and "You can own up only once…" begins 150 pixels below the window. It's also out of
   view at 390 by 844, 667 by 375 and 844 by 390. The ticket asks only that the line be shown, but one
   tap spends the owning up for good.
