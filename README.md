# The Pearl You Made

At twelve you do something shameful at a picnic. Eight times in your life someone asks for the
story, and you can smooth it a little for each of them. At eighty-three the other witness visits,
and a sliced pearl shows every layer between her version and yours.

It's a web page that draws on a 2D canvas, written in Stet. Stet's pages are experimental, and this
one has only been tried in Chromium.

    stet run --watch    # serves it at http://127.0.0.1:8080, and needs Node 22.15 or later
    stet prove          # proves the claims
    stet test           # runs the tests, and needs Chromium. --scripts adds the high-contrast ones
    stet release        # writes the site to site/dist

## How to play

The story has five details, each with three versions. Choose a version of each, watch the picnic and
your listener's face change, and tell it. If someone interrupts, give way, own up or stick to your
story. Gold words in the caption differ from your memory, and a note says so whenever there are any.
There's no score. The game is saved in your browser as you go.

At the end, each of the pearl's rings shows a telling again. Click or tap one, or choose its age, to
hold it. A drag holds the last ring that it touched. Pointing only previews a ring, until you leave
the pearl or choose an age. A new pearl, or a reload, holds "You".

After each press that goes on, you see the whole picture, the chapter's title and the first two lines
of its words. Between Edie's replies, the title may be out of view. The picture also stays in view
while you choose. That holds from 320 by 568 upright, from 667 by 375 sideways, and at 375 by 553. In
a narrow or a short window the caption follows the chapter, or the prologue's first paragraph.

### As they heard it

While you choose, each listener in the room who has heard the story before has a button, such as "As
Robin heard it", with the asker's first. A press chooses the version that they last heard, in place of
your draft, and doesn't tell it. The button shows as pressed just while the draft is exactly their
version. A press doesn't scroll the page or move the focus, and at 1280 by 800 "Tell it this way" is
in view too.

A press goes no further than you could by hand. A detail of theirs that's forgotten or too far is set
to what you remember, and so is each stretch past the number allowed, counting from the top row. Such
a button says that it leaves something out, and never shows as pressed. So they may still interrupt,
and you can then give way on the rest.

### Standing

Each listener is cold, wary, open, fond or close, and begins open. When a telling is finished, each
one who's there moves by the sum of these, stopping at cold or close:

- The asker gains a step for a warm reaction, and loses one for a pained one.
- Whoever has heard it before counts the details that differ from their version, apart from one that
  you owned up to. None gains a step, one does nothing, two lose a step, and more lose two. Whoever
  counted two or more doesn't smile.

If anyone in the room is wary or cold, you have one stretch instead of two. While you choose, each
version has the initial of everyone who keeps it, and a screen reader gets their names. You see each
listener's standing and next hearing, what finishing an interrupted telling would do, and afterward
what it did and why.

### Owning up

You can own up to an objection if the draft has what you remember, the listener heard something
smoother, and you've never owned up to them. That settles it for that listener alone. It counts as
going on, and for the rest of that telling you can give way to nobody on that detail. Just while an
"Own up" is on offer, a line warns that it's once to each person, and can't be taken back. It comes
before every "Own up", between the interruption and the objections of the first listener that you can
own up to, and a screen reader gives it as each one's description.

On the pearl, a crack marks each detail that was told over an unsettled objection. Each telling's ring
gives its cracks, its listeners' standings and any owning up. "You" gives everyone's last standing and
a closing line. In the table, "This layer" is gold just where it differs from your memory.

### High contrast

With a dark or a light high-contrast theme, the words that would be gold in the caption and the table
are highlighted instead, in the theme's own colors reversed, and the note says so. Each button that
goes on has an edge, and a chosen version has a thick one. A past age has a filled dot, the present
one a ringed dot, and a future one a hollow dot. The picture keeps its colors.

## The rules

### Proved

These are about the code in site/src/rules:

- **A remembered detail changes when it's told the same way twice running, and at no other time.**
  That goes for getting the truth back, too.
- **Listeners keep exactly the version that they last heard.** A telling changes nothing for someone
  who wasn't there.
- **A listener objects to the details that differ from their version, and to no others.** The part
  that's proved is that you're interrupted just when someone who's there last heard something else,
  so never if you've always told it the same way. Which objections are then listed is only partly
  proved, as [below](#where-the-proofs-stop).
- **The original afternoon stays intact.** It's the core of the pearl, and it's where Edie's
  corrections end, whatever was told. She puts back all five details, one at a time, before the
  pearl is sliced.
- **The pearl has all eight tellings, in order,** between her version and your memory. A ring has a bead
  on a detail just when that telling changed your memory of it.
- **No move rewrites an earlier telling,** and the one that's recorded is the draft, exactly.
- **Each draft starts as your memory, and a choice changes that one detail.** You can always choose
  what you remember, or what you said last time. You can also stretch a detail one step smoother
  than your memory, just when that leaves at most two stretches, or one if anyone in the room is wary
  or cold. Any other choice does nothing.
- **"As Robin heard it" chooses exactly Robin's latest version, whenever you could have chosen that by
  hand,** and so for each listener. Otherwise it takes [as much as you could](#as-they-heard-it), and
  never a forgotten version or a stretch too many. It does nothing unless you're choosing, and they're
  in the room and have heard it.
- **"As Robin heard it" changes only the draft,** and never your memory, a standing or what anyone
  heard. Pressing it twice running does no more than pressing it once.
- **Giving way takes one detail, exactly as it was heard, from someone in the room,** and only once
  you've been interrupted. It does nothing to a detail that you've owned up to in that telling. It's
  the only way back to a forgotten version.
- **A standing changes only when a telling that its listener hears is finished,** and then exactly as
  [its rule](#standing) and the forecast say. Everyone begins open, and nobody loses a step for being
  told just what they last heard. What you're shown of a finished telling is only tested: the
  standings just after it and on its ring, the reasons for them, and who smiles.
- **You can own up just when [its rule](#owning-up) says,** during an interruption, and at most once to
  each listener. It never changes the draft, the memory or what anyone heard, and no move undoes it.
- **A ring's cracks are just the details that were told over an unsettled objection,** so there are
  none if you've always told it the same way.
- **The initials on a version are just those of the listeners who last heard it.**
- **A press on a ring holds it and shows it at once.** Pointing, or a press beside the pearl, never
  changes which is held. You see the ring that you point at, and off the pearl the held one.
- **No move stops with an error.**

These are about the whole page, and rest on Stet's experimental model of pages:

- **Nothing starts over without a yes in a dialog.** Only starting over and making a move write the
  save.
- **Without that yes, the page never asks to save a game that has lost a telling,** or to replace a
  save that it knows it can't read. The saving itself is only tested.
- **Nothing that you do on the canvas writes the save,** and nor does holding or previewing a ring.

### Where the proofs stop

- They're about the game's facts, such as which story to show. Turning those into words and pixels is
  only tested, and so is which move each button makes. So are finding the ring under the pointer,
  telling a press from pointing, and that choosing an age does nothing but hold its ring.
- The list of objections, the standings and the cracks all compare a telling with the version that
  each listener brought to that occasion. That this is always the last one they'd heard is only tested.
- The proofs take as given who's at each occasion, and which reactions are warm or pained.
  Tests have their own copies.
- Saving should write just the game that was asked for, and only over the save that the player saw.
  Both are only tested. A browser has no lock on the save, so of two tabs' moves within a few
  milliseconds, one may be lost.

### Checked when a save is read

A save is refused if its memories aren't just those that its tellings would leave, if its stage
doesn't fit the number of tellings, or if its draft has a version that's out of reach. A draft that
hasn't been interrupted is also held to the stretches that its room allows, and each owning up has to
be one that the rules allow. A save that was edited by hand is checked no further. So past tellings
aren't checked against what was on offer, and an interrupted draft may have any number of stretches.

A save from before there were standings opens with those that its tellings give, and nothing owned up
to. If its uninterrupted draft now has a stretch too many, that draft starts again from memory. That
is only tested. After the next move, the older page can't read the save.

The page says when it can't read a save, and leaves it alone until you agree to begin a new life.

### Only tested

- **The words:** all 15 "You said…" lines, all 15 of Edie's replies and her three farewells, and all
  22 reactions that can be reached. Each asker reacts to one detail. Also the four answers to owning
  up, each next hearing, and the reasons for a standing through one life. Four of the 12 closing lines
  are read back. That none contradicts a reaction was only checked by reading them.
- **Whole lives:** random ones are compared with a plain model of standing, owning up and choosing as
  someone heard it.
- **The "As … heard it" buttons:** who has one and in what order, when each shows as pressed, and what
  it says it leaves out. That a press moves neither the page nor the focus is tried in 13 sizes of
  window, and that "Tell it this way" is in view at 1280 by 800 on each of the four occasions.
- **The warning about owning up** is shown once, just while an "Own up" is. Its place, and that it
  describes each "Own up", are checked in every interruption of 20 random lives on a phone, and at one
  wedding in four sizes of window. A real screen reader wasn't tried.
- **The controls:** who objects to what on each of the four occasions where anyone can, what's on
  offer, how much the memory stings, and the final table for every ring.
- **The picnic:** all 243 stories are read back from the canvas, by a landmark or two for each
  version, with the animation held still. So are some drafts, each of Edie's corrections, and both
  picnics above each ring of one pearl.
- **The rest of the canvas:** the core, rings, beads and cracks of three pearls, each occasion's wall
  and listeners, and who is given a smile after the wedding. The pearl's key has type of at least 12
  pixels, by the width of one word in five windows.
- **Looking at the pearl:** through 180 random steps of the mouse and keys, the picture's outline,
  the caption, the marked age and the table show the same ring. Taps and slides have their own test.
- Every one of the 243 stories can become your memory within a life.
- **Every button of each kind of screen,** apart from the pearl's ages: a double click counts once,
  and none replaces a save that its tab hasn't seen.
- **What's in view** after each of those buttons, in 13 sizes of window, and through one whole life
  on four phones.
- **High-contrast themes,** by Chromium's emulation of forced colors with a dark and a light scheme,
  and not on Windows itself. test/high_contrast.mjs reads 24 screens of the built page back from the
  window's pixels. Every word outside the picture and the disabled buttons has a contrast of 7 to 1,
  and just the marked ones stand out in the caption and the table. Every button that can be pressed
  has an edge, apart from the pearl's ages. Each dot and bar shows, and past, present and future ages
  differ by more than color. That's in one size of window. How the themes look on a phone was only
  checked by eye.
- Saving, reloading, full storage, playing in two tabs and starting over.

The settings, the requests, the animation and the finer drawing, including how faces look, were only
checked by eye.

## Other rules and limits

- Listeners keep only the latest version that they heard, so they may object to one that you told
  them earlier.
- "Twice running" means on two occasions in a row, whoever is listening, and goes detail by detail.
- On the ward only Wren is said to keep the story, whatever was told. The pearl names Sam too.
- Edie's visit isn't a ninth telling, and doesn't change your memory.
- Giving way isn't a stretch of your own, so it may take a telling past the number allowed.
- If Sam counted two or more differences on the ward, the reaction to Laughter leaves out the word
  "smiling". It's still warm.
- Once you've owned up in a telling, you don't say "That's how it was", even if you also gave way.
- A killed browser may lose the last minute of play.
- Giving way, owning up and starting over count as going on, so they bring the top of the chapter into
  view. The newest answer to an owning up comes first.
- Only the mouse's main button holds a ring. A finger that lands on the pearl slides over its rings,
  and one that lands beside it can scroll the page.
- When the ring changes, the pearl's outline and all the words change at once, and the small picnic
  above it takes under a second to fade across.
- If a tab has missed another's moves, its next press only brings it up to date, so there it's the
  second press of a listener's button that counts. A yes to starting over does nothing if another
  tab has changed the game since the question was asked.

## The code

In site/src, rules/ has the game, script/ has its words, art/ paints the canvas and views/ has the
markup. session.stet holds the saved game, and which ring is being looked at. The script in test/
drives Chromium from Node, since Stet's page tests can't turn on a high-contrast theme.

The page uses Stet's look, dialog, tabs and data_table. It leaves out diff_view, since the versions
differ by whole details, which the caption marks in place, and zoomable, since the whole pearl fits
on the canvas and dragging across it chooses a ring.
