# The Pearl You Made

At twelve you do something shameful at a picnic. Eight times in your life someone asks for the
story, and you can smooth it a little for each of them. At eighty-three the other witness visits,
and a sliced pearl shows every layer between her version and yours.

It's a web page that draws on a 2D canvas, written in Stet. Stet's pages are experimental, and this
one has only been tried in Chromium.

    stet run --watch    # serves it at http://127.0.0.1:8080, and needs Node 22.15 or later
    stet prove          # proves the claims
    stet test           # runs the tests, and needs Chromium
    stet release        # writes the site to site/dist

## How to play

The story has five details, each with three versions. Choose a version of each, watch the picnic and
your listener's face change, and tell it. If someone interrupts, give way or stick to your story.
There's no score. At the end, point at the pearl's rings, or choose an age, to see each telling
again. The game is saved in your browser as you go.

## The rules

These are proved, for the code in site/src/rules:

- **A remembered detail changes when it's told the same way twice running, and at no other time.**
  That goes for getting the truth back, too.
- **Listeners keep exactly the version that they heard.** A telling changes nothing for someone who
  wasn't there.
- **A listener objects to the details that differ from their version, and to no others.** You're
  interrupted just when someone who's there last heard something else.
- **The original afternoon stays intact.** It's the core of the pearl, and it's where Edie's
  corrections end, whatever was told.
- **No move rewrites an earlier telling,** and the one that's recorded is the draft, exactly.
  Starting over discards the whole life.
- **You can always choose what you remember, or what you said last time.** Anything else that you
  can choose unprompted is one step smoother than your memory.

These are only tested:

- The next smoother version is on offer as a stretch, and you can choose two stretches in a telling.
- A forgotten version comes back if you give way to a listener who heard it.
- Each asker reacts to one detail, and Edie's last words depend on how much of the afternoon is left.
- The pearl has a ring for each telling, with a bead wherever the memory changed.
- What the page shows: the story, the objections, how much the memory stings and the final table.
  Tests read pixels from the picnic and from the pearl's rings.
- Saving, reloading, playing in two tabs, starting over and fitting a phone.

The rooms, and most of the dialogue and the drawing, were only checked by eye.

## Where the brief was silent

- Someone who hears the story twice keeps the later version, so they don't raise an old objection
  again.
- "Twice running" means on two occasions in a row, whoever is listening, and goes detail by detail.
- Edie's visit isn't a ninth telling, and doesn't change your memory.

## The code

In site/src, rules/ has the game, script/ has its words, art/ paints the canvas and views/ has the
markup. session.stet holds the saved game.

The page uses Stet's look, dialog, tabs and data_table. It leaves out diff_view, since the versions
differ by whole details, which the caption marks in place, and zoomable, since the whole pearl fits
on the canvas and dragging across it chooses a ring.
