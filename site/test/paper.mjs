#!/usr/bin/env node
// Prints the built page to PDF, on Letter and A4, and reads it back.
import assert from "node:assert/strict";
import { after, test } from "node:test";
import { openChromium, papers } from "./chromium.mjs";
import { print } from "./faults.mjs";
import { example, longOrder } from "./plans.mjs";

const chromium = await openChromium(process.env.SITE);
after(chromium.close);

// Expects no faults on either paper, and that these texts can be read there, in this order.
async function expectOnPaper(tab, texts) {
  for (const paper in papers) {
    const { read, faults } = await print(tab, paper);
    assert.deepEqual(faults, []);
    let next = 0;
    for (const text of texts) assert((next = read.indexOf(text, next) + 1), `${paper} lacks "${text}"`);
  }
}

test("the example can be read", async () => {
  const tab = await chromium.open({ ...example(), budget: 0 });
  await expectOnPaper(tab, ["−7,756.6 t", "Over by", "Messaging 2018", "Kept running", "Site by site", "2033"]);
});

test("text that's covered, cut or split is noticed", async () => {
  const tab = await chromium.open({ ...example(), budget: 0 });
  await tab.run(() => {
    document.querySelector(".kept").style.marginTop = "-2.2rem";
    document.querySelector(".kept li").style.cssText = "position: relative; background: white";
    document.querySelector("h1").style.cssText = "height: 1rem; overflow: hidden";
    document.querySelector(".site h3").style.paddingBottom = "20in";
  });
  const { faults } = await print(tab, "A4");
  for (const fault of [
    `"Server Replacement Carbon Bill" can't be read`,
    `"Kept running" can't be read`,
    `"Nebraska" is split between pages`,
  ]) assert(faults.includes(fault), fault);
});

test("the kept groups and their warning follow a long order", async () => {
  const tab = await chromium.open({ ...longOrder(100, ["search", "ads"]), headroom: 30 });
  await expectOnPaper(tab, [
    "−169,304.2 t", "Group 100", "Kept running", "Search index 2019", "Ad ranking 2025",
    "Short of headroom: it has 26% where 30% is required.", "Site by site", "Coal", "Wind", "2030",
  ]);
});

test("the sites follow a long order, and aren't drawn over it", async () => {
  await expectOnPaper(await chromium.open(longOrder(100)), [
    "−173,757.1 t", "Group 100", "Nebraska", "−58,428.6 t", "Singapore", "Ireland", "North Sweden", "+8,751.0 t",
  ]);
});

test("a line at the foot of a page stays whole", async () => {
  await expectOnPaper(await chromium.open(longOrder(45)), [
    "−48,567.4 t", "Group 22", "1,006 in Singapore", "Switch date Apr 1, 2027", "Group 23", "Site by site",
  ]);
});
