#!/usr/bin/env node
// Prints plans of all shapes, and expects no fault on any page. slow/paper.mjs prints many more.
import assert from "node:assert/strict";
import { after, test } from "node:test";
import { openChromium } from "./chromium.mjs";
import { faultsAnywhere } from "./faults.mjs";
import { drawnPlan } from "./plans.mjs";

const chromium = await openChromium(process.env.SITE);
after(chromium.close);

for (let seed = 1; seed <= 6; seed++) {
  test(`the plan from seed ${seed} can be read on paper`, async () => {
    assert.deepEqual(await faultsAnywhere(await chromium.open(drawnPlan(seed))), []);
  });
}
