#!/usr/bin/env node
// Prints far more than the gate has time for. Run `stet build` first, from the project's top.
import assert from "node:assert/strict";
import { after, describe, test } from "node:test";
import { openChromium, papers } from "../site/test/chromium.mjs";
import { faultsAnywhere, print } from "../site/test/faults.mjs";
import { drawnPlan, longOrder } from "../site/test/plans.mjs";

const chromium = await openChromium("site/tmp/site");
after(chromium.close);

describe("on paper", { concurrency: 3 }, () => {
  for (const size of [...Array(111).keys(), 1000]) {
    test(`an order of ${size} lines can be read, with kept groups or none`, async () => {
      for (const kept of [[], ["search", "ads"]]) {
        const tab = await chromium.open({ ...longOrder(size, kept), headroom: 30 });
        for (const paper in papers) assert.deepEqual((await print(tab, paper)).faults, []);
        await tab.close();
      }
    });
  }

  for (let seed = 1; seed <= 100; seed++) {
    test(`the plan from seed ${seed} can be read`, async () => {
      const tab = await chromium.open(drawnPlan(seed));
      assert.deepEqual(await faultsAnywhere(tab), []);
      await tab.close();
    });
  }
});
