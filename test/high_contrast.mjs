#!/usr/bin/env node
// Plays the built page with a dark and a light high-contrast theme.
import assert from "node:assert/strict";
import { after, test } from "node:test";
import { openTab } from "./chromium.mjs";
import { look } from "./seeing.mjs";

const themes = ["dark", "light"];
const note = "Underlining marks what differs from your memory.";

const tab = await openTab(process.env.SITE);
after(() => tab.close());

// The window holds the whole of any screen, and is dense enough to give thin letters solid pixels.
await tab.resize(900, 1000, 2);

const texts = selector =>
  tab.run(selector => [...document.querySelectorAll(selector)].map(it => it.innerText), selector);

// Tells these stories from the tent on, and sticks to them.
async function growUp(theme, tellings) {
  await tab.beginLife();
  await tab.setTheme(theme);
  await tab.press("Grow up");
  for (const versions of tellings) {
    await tab.press(...versions, "Tell it this way");
    if ((await texts("q")).length > 0) await tab.press("Stick to your story");
    await tab.press("Let the years pass");
  }
}

// The caption and any table can be read, and just these words stand out in them.
async function expectMarked(inCaption, inTable) {
  const seen = await look(tab);
  assert.equal(await seen.unreadable("figcaption, table"), "");
  assert.equal(await seen.standingOut("figcaption"), inCaption);
  if (inTable !== undefined) assert.equal(await seen.standingOut("table"), inTable);
  assert.deepEqual(await texts("figcaption .story + p"), inCaption ? [note] : []);
}

for (const theme of themes) {
  test(`${theme}: Rain stands out in the tent's caption, and Howling doesn't`, async () => {
    await growUp(theme, []);
    await tab.press("Rain");
    assert.match((await texts(".story"))[0], /Then it rained, and we all went home\.$/);
    await expectMarked("it rained and we all went home");
    await tab.press("Howling");
    await expectMarked("");
  });

  test(`${theme}: Edie's correction stands out, in the caption and the pearl's table`, async () => {
    await growUp(theme, [["Rain"], ["Rain"], [], [], [], [], [], []]);
    await tab.press("Tell her the truth", "Go on", "Go on", "Go on", "Go on");
    const story = await texts(".story"), howled = "I howled like a baby while everyone stared";
    assert.ok(story[0].endsWith(`Then ${howled}.`));
    await expectMarked(howled);

    await tab.press("Slice the pearl", "Edie");
    assert.deepEqual(await texts(".story"), story);
    assert.deepEqual(await texts("tr > :nth-child(3) mark"), ["Howling"]);
    await expectMarked(howled, "Howling");
    await tab.press("You");
    await expectMarked("", "");
  });
}
