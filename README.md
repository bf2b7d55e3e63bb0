# The Pearl You Made

This is a game about how telling a story changes what you remember. At twelve you do something
shameful at a picnic. Eight times in your life someone asks for the story, and you can smooth it a
little for each of them. Tell a detail the same way twice running, and it becomes your memory. At
eighty-three Edie, the other witness, visits, and a sliced pearl shows every layer between her
version and yours. There's no score.

## How to run it

It's a web page that draws on a 2D canvas, written in Stet. Stet's pages are experimental, and this
one has only been tried in Chromium.

    stet run --watch    # serves it at http://127.0.0.1:8080, and needs Node 22.15 or later
    stet prove          # proves the claims
    stet test           # runs the tests, and needs Chromium. --scripts adds the high-contrast ones
    stet release        # writes the site to site/dist

## How to play

Try this first.

1. Press "Grow up". You're in a tent with Robin, and the story ends "Then I howled like a baby while
   everyone stared."
2. Choose "Rain", and press "Tell it this way". You see "The ending: Rain. Only words so far. Tell
   it next time, and it will set."
3. Press "Let the years pass". On the first date, choose "Rain" again, and tell it. You see "The
   ending: Rain. Told twice running. It’s what you remember now."
4. Let the years pass again. The story now ends "Then it rained, and we all went home.", and where
   "Howling" was, there's a smudge that says "forgotten".

### Memory

The story has five details, and each has three versions, from what happened to the smoothest. A
remembered detail changes when it's told the same way on two occasions in a row, whoever is
listening, and at no other time. That goes for getting the truth back, too. Gold words in the
caption differ from your memory, and a note says so whenever there are any.

### Choosing

Each draft starts as your memory. A choice changes one detail, and the picnic and your listener's
face follow it. You can always choose what you remember, or what you said last time. You can also
*stretch* a detail one step smoother than your memory, if that leaves the draft with at most two
stretches, or one if anyone in the room is wary or cold. Any other version is forgotten or too far,
and can't be chosen.

### Listeners

Each listener keeps exactly the version that they last heard, so they may object to one that you
told them earlier. A telling changes nothing for someone who wasn't there. While you choose, each
version has the initial of everyone who keeps it, and a screen reader gets their names. On the ward
only Wren is said to keep the story, whatever was told, though the pearl names Sam too.

You're interrupted just when someone in the room last heard something else. They object to the
details that differ from their version, and to no others. You can then give way, own up or stick to
your story.

### Choosing as someone heard it

While you choose, each listener in the room who has heard the story before has a button, such as "As
Robin heard it", with the asker's first. A press replaces your draft with their version, and changes
nothing else, so a second press does no more. It doesn't tell the story, scroll the page or move the
focus. The button shows as pressed just while the draft is exactly their version.

A press goes no further than you could by hand. A detail of theirs that's forgotten or too far is
set to what you remember, and so is each stretch past the number allowed, counting from the top row.
Such a button says that it leaves something out, and its listener may still interrupt.

### Giving way

Once you've been interrupted, you can give way on a detail to someone in the room, and the draft
takes it exactly as they heard it. That's the only way back to a forgotten version. It isn't a
stretch of your own, so it may take a telling past the number allowed.

### Owning up

You can own up to an objection if the draft has what you remember, the listener heard something
smoother, and you've never owned up to them. That settles it for that listener alone, and can't be
undone. It doesn't change the draft, your memory or what anyone heard. For the rest of that telling
you can give way to nobody on that detail, and you don't say "That's how it was", even if you also
gave way. The listener answers, and the newest answer comes first.

Just while an "Own up" is on offer, a line warns that it's once to each person, and can't be taken
back. It's between the interruption and the objections of the first listener that you can own up to,
and a screen reader gives it as the description of every "Own up".

### Standing

Each listener is cold, wary, open, fond or close, and begins open. A standing changes only when a
telling that its listener hears is finished. It then moves by the sum of these, stopping at cold or
close:

- The asker reacts to one detail, and gains a step for a warm reaction or loses one for a pained
  one.
- Whoever has heard it before counts the details that differ from their version, apart from one that
  you owned up to. None gains a step, one does nothing, two lose a step, and more lose two.

Whoever counted two or more doesn't smile. If that's Sam on the ward, the reaction to Laughter
leaves out the word "smiling", though it's still warm. You see each listener's standing and next
hearing while you choose, a forecast while you're interrupted, and afterward what the telling did
and why.

### Edie and the pearl

Edie puts back all five details, one at a time, and then the pearl is sliced. Her visit isn't a
ninth telling, and doesn't change your memory.

The pearl's core is the original afternoon, its rings are the eight tellings in order, and its skin,
"You", is your memory. A bead marks each detail that a telling changed your memory of, and a crack
marks each that was told over an unsettled objection. Each telling's ring gives its cracks, its
listeners' standings and any owning up. "You" gives everyone's last standing and a closing line. In
the table, "This layer" is gold just where it differs from your memory.

### Holding a ring

Click or tap a ring, or choose its age, to hold it and see it at once. Only the mouse's main button
holds, and a drag holds the last ring that it touched. A finger that lands on the pearl slides over
its rings, and one that lands beside it can scroll the page. A new pearl, or a reload, holds "You".

Pointing only previews a ring, until you leave the pearl or choose an age. Neither that nor a press
beside the pearl changes which is held. When the ring changes, the pearl's outline and all the words
change at once, and the small picnic above it takes under a second to fade across.

### Saving

The game is saved in your browser as you go, though a killed browser may lose the last minute.
Nothing starts over without a yes in a dialog. If a tab has missed another's moves, its next press
only brings it up to date, and a yes does nothing if another tab has changed the game since you were
asked. A browser has no lock on the save, so of two tabs' moves within a few milliseconds, one may
be lost.

The page says when it can't read a save, and leaves it alone until you agree to begin a new life. A
save is refused if its memories aren't just those that its tellings would leave, if its stage
doesn't fit the number of tellings, or if its draft has a version that's out of reach. A draft that
hasn't been interrupted is also held to the stretches that its room allows, and each owning up has
to be one that the rules allow. Nothing more is checked, so a save that was edited by hand may have
past tellings that weren't on offer, or an interrupted draft with any number of stretches.

A save from before there were standings opens with those that its tellings give, and nothing owned
up to. If its uninterrupted draft now has a stretch too many, that draft starts again from memory.
After the next move, the older page can't read the save.

### Small windows and high contrast

After each press that goes on, including giving way, owning up and starting over, you see the whole
picture, the chapter's title and the first two lines of its words. Between Edie's replies, the title
may be out of view. The picture also stays in view while you choose. That holds from 320 by 568
upright, from 667 by 375 sideways, and at 375 by 553. At 1280 by 800, a listener's button and "Tell
it this way" are in view together. In a narrow or a short window the caption follows the chapter, or
the prologue's first paragraph.

With a dark or a light high-contrast theme, the words that would be gold in the caption and the
table are highlighted instead, in the theme's own colors reversed, and the note says so. Each button
that goes on has an edge, and a chosen version has a thick one. A past age has a filled dot, the
present one a ringed dot, and a future one a hollow dot. The picture keeps its colors.

## What is proved

The proofs are about the game's facts, in site/src/rules, and not about its words and pixels. Of the
rules above, they cover these:

- They cover when [your memory](#memory) changes, and all that you can and can't
  [choose](#choosing).
- They cover what [listeners](#listeners) keep, whose initials a version has, when you're
  interrupted, and which details each listener then objects to.
- They cover when [choosing as someone heard it](#choosing-as-someone-heard-it), [giving
  way](#giving-way) and [owning up](#owning-up) are allowed, what each does to the game, and what it
  leaves alone. When one isn't allowed it does nothing, and only giving way brings back what's
  forgotten.
- They cover how a [standing](#standing) begins and moves, and that the forecast comes true.
- They cover the order of [Edie's corrections](#edie-and-the-pearl), the story in each of the
  pearl's layers, and which details have beads and cracks.
- They cover which [ring](#holding-a-ring) is held and which is shown, after pointing or a press.

They also give these guarantees:

- No telling touches the original afternoon, which is where Edie's corrections always end.
- No move rewrites an earlier telling, records anything but the exact draft, or stops with an error.
- If you've always told it the same way, you're never interrupted, and your pearl has no cracks.
- Nobody loses a step for being told just what they last heard.

Three more guarantees are about the whole page, and rest on Stet's experimental model of pages:

- Only a move, or starting over after a yes, writes the save.
- Without that yes, the page never asks to save a game that has lost a telling, or to replace a save
  that it knows it can't read.
- Nothing that you do on the canvas writes the save, and nor does holding or previewing a ring.

## What is only tested

The proofs stop short of these, so tests check them:

- The proofs take as given who's at each occasion, and which reactions are warm or pained. The tests
  have their own copies, and compare random lives with a plain model of the rules.
- A crack is proved against the version that each listener brought to its occasion. Once that
  occasion has passed, it's only tested that this was the last one they'd heard. So is what you're
  shown of a finished telling: its standings, the reasons for them, and who smiles.
- Tests check which move each button makes, which ring is under the pointer, what counts as a press,
  and that choosing an age only holds its ring. They include taps, slides and 180 random steps of
  the mouse and keys.
- Tests check that saving writes just the game that was asked for, and only over the save that the
  player saw. They try reloading, full storage, two tabs, starting over, and old and forged saves.
- Tests press every button of each kind of screen, apart from the pearl's ages. A double click
  counts once, and none replaces a save that its tab hasn't seen.
- Tests show that each of the 243 stories can become your memory within a life.

They also read back what the page shows:

- **The words** that are read are the example above, every "You said…" line, every reaction that can
  be reached, all of Edie's replies and farewells, the answers to owning up, each next hearing, the
  reasons for a standing through one life, and eight of the 12 closing lines.
- **The controls** are checked for what's on offer, who objects to what, how much the memory stings,
  the "As … heard it" buttons and the table of every ring. The warning about owning up is checked in
  every interruption of 20 random lives on a phone, and at one wedding in four sizes of window.
- **The canvas** is read for all 243 stories, by a landmark or two for each version, with the
  animation held still. So are some drafts, Edie's corrections, both picnics above each ring of one
  pearl, the layers, beads and cracks of three pearls, and each occasion's wall and listeners. The
  pearl's key has type of at least 12 pixels, by the width of one word in five windows.
- **What's in view** is checked after every button of each kind of screen in 13 sizes of window, and
  through a whole life on four phones.
- **High-contrast themes** are checked on 24 screens in one size of window, by Chromium's emulation.
  Every word outside the picture and the disabled buttons has a contrast of 7 to 1, and just the
  marked ones stand out in the caption and the table. Every button that can be pressed has an edge,
  apart from the pearl's ages. Each dot and bar shows, and the ages differ by more than color.

The settings, the requests, the animation, the finer drawing and the themes on a phone were only
checked by eye, as was that no closing line contradicts a reaction. Windows itself and a real screen
reader haven't been tried.

## The code

In site/src, rules/ has the game, script/ has its words, art/ paints the canvas and views/ has the
markup. session.stet holds the saved game, and which ring is being looked at. The tests share lives
from rules/samples.tests, steps from playing.tests, and ways to read the canvas from
views/looking.tests. The script in test/ drives Chromium from Node, since Stet's page tests can't
turn on a high-contrast theme.

The spec functions, rules/model.tests and the tests' own copies of words, places and colors are
there to check the code, so never merge them with it.

The page uses Stet's look, dialog, tabs and data_table. It leaves out diff_view, since the versions
differ by whole details, which the caption marks in place, and zoomable, since the whole pearl fits
on the canvas and dragging across it chooses a ring.
