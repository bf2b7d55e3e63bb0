// Reads the page back from a picture of the window. With a high-contrast theme, an element's styles
// don't tell you what's painted.
import { inflateSync } from "node:zlib";

// WCAG's enhanced contrast for text, and its contrast for shapes.
const readable = 7;
const visible = 3;

// Returns each pixel as 0xRRGGBB. Chromium's quick PNGs are 8-bit RGB, with each row given as its
// difference from the one above.
function decode(png) {
  const width = png.readUInt32BE(16), parts = [];
  for (let at = 8; at < png.length; at += png.readUInt32BE(at) + 12) {
    const body = png.subarray(at + 8, at + 8 + png.readUInt32BE(at));
    if (png.toString("latin1", at + 4, at + 8) === "IDAT") parts.push(body);
  }

  const bytes = inflateSync(Buffer.concat(parts)), stride = 1 + width * 3;
  for (let row = 0; row < bytes.length; row += stride) {
    if (bytes[row] !== 2) throw new Error(`Can't read a PNG with filter ${bytes[row]}`);
    for (let at = row + 1; row > 0 && at < row + stride; at++) bytes[at] += bytes[at - stride];
  }

  return (x, y) => bytes.readUIntBE(y * stride + 1 + x * 3, 3);
}

const linear = Array.from({ length: 256 }, (_, level) =>
  (level <= 10 ? level / 255 / 12.92 : ((level / 255 + 0.055) / 1.055) ** 2.4));

function luminance(color) {
  const level = shift => linear[(color >> shift) & 0xff];
  return 0.2126 * level(16) + 0.7152 * level(8) + 0.0722 * level(0);
}

function contrast(first, second) {
  const ratio = (luminance(first) + 0.05) / (luminance(second) + 0.05);
  return Math.max(ratio, 1 / ratio);
}

function commonest(colors) {
  return [...Map.groupBy(colors, it => it).values()].sort((a, b) => b.length - a.length)[0][0];
}

// This runs in the page.
function findWords(selector) {
  const words = [], walker = document.createTreeWalker(document.body, NodeFilter.SHOW_TEXT);
  for (let node; (node = walker.nextNode()); ) {
    const parent = node.parentElement;
    if (!parent.closest(selector) || parent.closest(":disabled, .sr-only")) continue;
    if (!parent.checkVisibility({ visibilityProperty: true })) continue;
    for (const { 0: text, index } of node.data.matchAll(/[\p{L}\p{N}]+/gu)) {
      const range = new Range();
      range.setStart(node, index);
      range.setEnd(node, index + text.length);
      words.push({ text, box: range.getBoundingClientRect().toJSON() });
    }
  }

  return words;
}

// This runs in the page too.
function findBoxes(selector) {
  return [...document.querySelectorAll(selector)]
    .filter(it => it.checkVisibility({ visibilityProperty: true }))
    .map(it => ({ text: it.innerText, box: it.getBoundingClientRect().toJSON() }));
}

// Whatever takes up room and has no words in it, such as a bar or a dot. A script in the page can't
// measure a ::before.
async function findShapes(tab) {
  const { root } = await tab.send("DOM.getDocument", { depth: -1 });
  const leaves = (node, name) => [...(node.children ?? []), ...(node.pseudoElements ?? [])]
    .filter(child => child.nodeType === 1)
    .flatMap(child => {
      const path = `${name} ${child.localName}`;
      return child.childNodeCount > 0 ? leaves(child, child.localName) : [{ ...child, path }];
    });

  const shapes = await Promise.all(leaves(root, "").map(async ({ nodeId, path }) => {
    const { quads } = await tab.send("DOM.getContentQuads", { nodeId });
    return quads.map(([x, y, right, , , bottom]) =>
      ({ path, box: { x, y, width: right - x, height: bottom - y } }));
  }));

  return shapes.flat().filter(it => it.box.width * it.box.height > 0);
}

export async function look(tab) {
  const scale = await tab.run(() => devicePixelRatio);
  const { data } = await tab.send("Page.captureScreenshot", { optimizeForSpeed: true });
  const pixel = decode(Buffer.from(data, "base64"));
  const background = pixel(0, 0);

  function pixelsIn({ x, y, width, height }) {
    const [left, top, across, down] = [x, y, width, height].map(it => Math.round(it * scale));
    const pixels = [];
    for (let row = top; row < top + down; row++) {
      for (let column = left; column < left + across; column++) pixels.push(pixel(column, row));
    }

    return pixels;
  }

  // Only the middle of a word is read, so that an underline can't pass for its letters.
  function read({ text, box }) {
    const paper = commonest(pixelsIn(box));
    const middle = pixelsIn({ ...box, y: box.y + box.height * 0.3, height: box.height * 0.4 });
    const ink = middle.filter(it => contrast(it, paper) >= readable).length / middle.length;
    return { text, isReadable: ink > 0.05, standsOut: contrast(paper, background) >= visible };
  }

  async function words(selector, isWanted) {
    const all = (await tab.run(findWords, selector)).map(read);
    if (all.length === 0) throw new Error(`There are no words in ${selector}`);
    return all.filter(isWanted).map(word => word.text).join(" ");
  }

  // The area that stands out from the page's background, in CSS pixels.
  function inkIn(box) {
    return pixelsIn(box).filter(it => contrast(it, background) >= visible).length / scale ** 2;
  }

  // An edge is painted on whole pixels, so it may lie a little inside its box.
  function hasEdge(box) {
    const top = { ...box, height: 2 }, left = { ...box, width: 2 };
    const sides = [top, left, { ...top, y: box.bottom - 2 }, { ...left, x: box.right - 2 }];
    return sides.every(side => inkIn(side) >= 4);
  }

  return {
    async edgeless(selector) {
      const all = await tab.run(findBoxes, selector);
      if (all.length === 0) throw new Error(`There's no ${selector}`);
      return all.filter(it => !hasEdge(it.box)).map(it => it.text.split("\n")[0]);
    },

    async blankShapes() {
      const shapes = (await findShapes(tab)).filter(it => !it.path.endsWith("canvas"));
      return shapes.filter(it => inkIn(it.box) === 0).map(it => it.path);
    },

    // The ages, in groups whose dots have about as much ink, so color alone tells none apart.
    async agesByDot() {
      const groups = [];
      for (const { text, box } of await tab.run(findBoxes, ".years li")) {
        const ink = inkIn({ x: box.x + box.width / 2 - 12, y: box.y - 4, width: 24, height: 20 });
        const group = groups.find(it => ink < it.ink * 1.5 && it.ink < ink * 1.5);
        if (group) group.ages.push(text);
        else if (ink > 0) groups.push({ ink, ages: [text] });
      }

      return groups.map(group => group.ages.join(" "));
    },

    unreadable: selector => words(selector, word => !word.isReadable),
    standingOut: selector => words(selector, word => word.standsOut),
  };
}
