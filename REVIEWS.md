# Reviews

## 2027-01-08, of d3aa3e0

**No bug was found.**

### What was tried

All of this was on the built page, in Chromium.

- 46 random whole lives, with choices, "As … heard it", giving way, owning up and reloads, against a
  separate model of the rules. What's on offer, the keepers, the objections, the forecasts, the saves,
  and each ring's story, standings and cracks all agreed.
- "Tell it this way" at 1280 by 800, in 141 mixes of occasion, doubters and what a button leaves out.
  It always fit, with at least 13 pixels to spare.
- About 1,000 presses of "As … heard it" in 12 sizes of window, scrolled down. None moved the page.
- 30 random lives on six touch screens. Each press that went on left the picture and the new words in
  view.
- Double presses on "Start over" and on its dialog's buttons, holding Enter down, and choosing an age
  by the keyboard while the mouse rests on that ring or another.
- Saves that were cut short, empty, from a later version, or had a forbidden owning up. Each was
  reported and kept. With storage blocked, the game goes on and says that it can't save.

A killed browser, other browsers and a real screen reader weren't tried.

### For the owner to decide

1. **"As Robin heard it" often isn't all that Robin heard.** This is README.md's open question. Tell
   Rain, A dare and A dare, press the button at the wedding, and tell it. The draft has A dare where
   Robin heard Envy, so Robin interrupts with "You said you envied her bicycle.", and the forecast is
   "Robin: fond to open". The button does say "except what’s forgotten", in small type, but the ticket
   asks for "that listener's version of each detail". In random play, a button left something out at
   36% of weddings, 42% of parties and 28% of wards.

README.md's other gaps seem harmless. Two tabs that were made to choose in the same millisecond lost
one of the two choices every time, and then agreed, but a player can't press that fast. A save that
was edited to have impossible past tellings opens, as the owner has already allowed.
