// Prints what a tab shows, and finds what's wrong with it on paper.
import { papers } from "./chromium.mjs";
import { readPages, shared } from "./pdf.mjs";

// This runs in the page. It gives each element's text an ink of its own, which moves nothing, so
// that any letter on paper can be traced to its element.
function inkTexts() {
  const controls = ".bar, form, select, .sr-only, button:not(.link, .option, th button)";
  const wholes = [...document.querySelectorAll("tbody tr, .kept li, .site, .option, .receipt, .chart")];
  const texts = [];
  for (const element of (document.querySelector("dialog") ?? document.body).querySelectorAll("*")) {
    const parts = [...element.childNodes].filter((node) => node.nodeType === Node.TEXT_NODE);
    const text = parts.map((node) => node.data).join("").trim();
    if (!text) continue;
    const ink = 0x400000 + texts.length;
    element.style.setProperty("transition", "none");
    element.style.setProperty("color", `#${ink.toString(16)}`, "important");
    const isNeeded = element.checkVisibility() && !element.closest(controls);
    texts.push({ text, ink, isNeeded, whole: wholes.findIndex((whole) => whole.contains(element)) });
  }
  return texts;
}

// Boxes that only touch, give or take this many points, don't count.
const slack = 0.75;

function overlap(a, b) {
  const { left, right, bottom, top } = shared(a, b);
  return right - left > slack && top - bottom > slack;
}

function isCut({ box, clip }) {
  const left = shared(box, clip);
  return Object.keys(box).some((side) => Math.abs(box[side] - left[side]) > slack);
}

// The letters on a page that aren't cut, and that nothing is drawn over.
function readableLetters(marks) {
  const shown = marks.map(({ box, clip }) => shared(box, clip));
  return marks.filter((mark, i) => {
    if (!mark.text || isCut(mark)) return false;
    const { top, bottom } = mark.box;
    for (let later = i + 1; later < marks.length; later++) {
      if (shown[later].top < bottom || shown[later].bottom > top) continue;
      if (marks[later].ink !== mark.ink && overlap(mark.box, shown[later])) return false;
    }
    return true;
  });
}

const plain = (text) => text.normalize("NFKD").toLowerCase().replace(/\s/g, "");

// Returns `read`, the texts that can be read in full, in the page's order, and a list of `faults`.
// Whatever the screen shows, but for its controls, has to be readable. A table's row, a kept group,
// a site's card, a sheet's option, the bill and a chart each have to be on one page.
export async function print(tab, paper) {
  const texts = await tab.run(inkTexts);
  const letters = readPages(await tab.pdf(papers[paper]))
    .flatMap((marks, page) => readableLetters(marks).map((letter) => ({ ...letter, page })));
  const byInk = Map.groupBy(letters, (letter) => letter.ink);
  const lettersOf = ({ ink }) => byInk.get(ink) ?? [];
  const isRead = (it) => plain(lettersOf(it).map((letter) => letter.text).join("")).includes(plain(it.text));

  const faults = texts.filter((it) => it.isNeeded && !isRead(it)).map((it) => `"${it.text}" can't be read`);
  for (const [whole, parts] of Map.groupBy(texts, (it) => it.whole)) {
    const pages = new Set(parts.flatMap(lettersOf).map((letter) => letter.page));
    if (whole >= 0 && pages.size > 1) faults.push(`"${parts[0].text}" is split between pages`);
  }
  return { read: texts.filter(isRead).map((it) => it.text), faults };
}

// Prints each screen and a line's sheet, on both papers.
export async function faultsAnywhere(tab) {
  const found = [];
  async function check(place) {
    for (const paper in papers) found.push(...(await print(tab, paper)).faults.map((it) => `${place}, ${paper}: ${it}`));
  }

  for (const screen of ["Fleet", "Models", "Sites", "Statement"]) {
    await tab.click("[role=tab]", screen);
    await check(screen);
  }
  await tab.click("#order td .link");
  await check("A line's sheet");
  return found;
}
