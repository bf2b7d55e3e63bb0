#!/usr/bin/env node
// Plays the built page with a dark and a light high-contrast theme.
import assert from "node:assert/strict";
import { after, test } from "node:test";
import { openTab } from "./chromium.mjs";
import { look } from "./seeing.mjs";

const themes = ["dark", "light"];
const note = "Highlighted words differ from your memory.";

const tab = await openTab(process.env.SITE);
after(() => tab.close());

// The window holds the whole of any screen, and is dense enough to give thin letters solid pixels.
await tab.resize(900, 1000, 2);

const texts = selector => tab.run(selector => {
  const shown = [...document.querySelectorAll(selector)].filter(it => it.checkVisibility());
  return shown.map(it => it.innerText);
}, selector);

// Tells these stories from the tent on, and sticks to them.
async function growUp(theme, tellings) {
  await tab.open();
  await tab.setTheme(theme);
  await tab.press("Grow up");
  for (const versions of tellings) {
    await tab.press(...versions, "Tell it this way");
    if ((await texts("q")).length > 0) await tab.press("Stick to your story");
    await tab.press("Let the years pass");
  }
}

// The caption and any table can be read, and just these words stand out in them.
async function expectMarked(inCaption, inTable) {
  const seen = await look(tab);
  assert.equal(await seen.unreadable("figcaption, table"), "");
  assert.equal(await seen.standingOut("figcaption"), inCaption);
  if (inTable !== undefined) assert.equal(await seen.standingOut("table"), inTable);
  assert.deepEqual(await texts(".story ~ p"), inCaption ? [note] : []);
}

for (const theme of themes) {
  test(`${theme}: Rain stands out in the tent's caption, and Howling doesn't`, async () => {
    await growUp(theme, []);
    await tab.press("Rain");
    assert.match((await texts(".story"))[0], /Then it rained, and we all went home\.$/);
    await expectMarked("it rained and we all went home");
    await tab.press("Howling");
    await expectMarked("");
  });

  test(`${theme}: Edie's correction stands out, in the caption and the pearl's table`, async () => {
    await growUp(theme, [["Rain"], ["Rain"], [], [], [], [], [], []]);
    await tab.press("Tell her the truth", "Go on", "Go on", "Go on", "Go on");
    const story = await texts(".story"), howled = "I howled like a baby while everyone stared";
    assert.ok(story[0].endsWith(`Then ${howled}.`));
    await expectMarked(howled);

    await tab.press("Slice the pearl", "Edie");
    assert.deepEqual(await texts(".story"), story);
    assert.deepEqual(await texts("tr > :nth-child(3) mark"), ["Howling"]);
    await expectMarked(howled, "Howling");
    await tab.press("You");
    await expectMarked("", "");
  });

  test(`${theme}: at the wedding, going on has an edge, and the ages look three ways`, async () => {
    await growUp(theme, [[], [], []]);
    assert.deepEqual(await texts(".go-on:not(:focus, :hover)"), ["Tell it this way"]);
    const seen = await look(tab);
    assert.deepEqual(
      [await seen.edgeless(".go-on"), await seen.agesByDot()],
      [[], ["12 14 21 26", "30", "38 47 63 76 83"]],
    );
  });
}

const tell = "Tell it this way", stick = "Stick to your story", pass = "Let the years pass";

// The presses that lead from each screen to the next, in a life that has every kind of screen, and
// marks every detail somewhere.
const tour = [
  [],
  ["Grow up", "Rain", "A dare"], [tell],
  [pass, "Rain", "Both of us"], [tell],
  [pass, "Both of us", "Kept quiet"],
  [tell, pass, "As Sam heard it"], ["Dropped"], [tell], ["Own up to Robin: Why"], [stick],
  [pass, "Dropped", "Laughter"],
  [tell, pass, "As Wren heard it"],
  [tell, pass, "A dare"],
  [tell, stick, pass, "A dare"], [tell], [stick, pass],
  ["Tell her the truth"], ["Go on", "Go on", "Go on", "Go on"],
  ["Slice the pearl"], ["Edie"], ["30"],
];

// Each check yields whatever is wrong with the part of the page that's in front.
async function* checkWords(seen, front) {
  const unreadable = await seen.unreadable(front);
  if (unreadable) yield `can't read "${unreadable}"`;
  if (front === "dialog") return;

  const marked = (await texts("mark")).join(" ").replace(/[^\p{L}]+/gu, " ");
  const standingOut = await seen.standingOut("mark, figcaption, table");
  if (standingOut !== marked) yield `"${standingOut}" stands out, and not "${marked}"`;
  if (/gold/i.test((await texts("main"))[0])) yield "the page speaks of gold";
}

async function* checkShapes(seen, front) {
  for (const label of await seen.edgeless(`${front} button:enabled:not([role=tab])`)) {
    yield `"${label}" has no edge`;
  }

  if (front === "dialog") return;
  for (const shape of new Set(await seen.blankShapes())) yield `${shape} can't be seen`;

  const ages = (await texts(".years li")).map(Number);
  const now = Number((await texts("hgroup p"))[0].match(/\d+/)[0]);
  const expected = [-1, 0, 1].map(way => ages.filter(it => Math.sign(it - now) === way).join(" "));
  const groups = (await seen.agesByDot()).join(", ");
  if (groups !== expected.filter(Boolean).join(", ")) yield `at ${now}, the dots show "${groups}"`;
}

test("with either theme, nothing is lost from any kind of screen", async () => {
  const faults = [];
  async function inspect(screen, front = "main") {
    for (const theme of themes) {
      await tab.setTheme(theme);
      const seen = await look(tab);
      for (const check of [checkWords, checkShapes]) {
        for await (const fault of check(seen, front)) faults.push(`${theme}, ${screen}: ${fault}`);
      }
    }
  }

  await tab.open();
  for (const [count, labels] of tour.entries()) {
    await tab.press(...labels);
    await inspect(`screen ${count}`);
  }

  await tab.open("not a save");
  await inspect("an unreadable save");
  await tab.press("Begin a new life");
  await inspect("the dialog", "dialog");
  assert.deepEqual(faults, []);
});
