// The plans that are printed.
import { readFileSync } from "node:fs";

export function example() {
  const plan = JSON.parse(readFileSync(new URL("../src/golden/unpriced_example.json", import.meta.url)));
  for (const [id, price] of Object.entries({ heron: 5900, condor: 15_800, wren: 1450 })) plan.models[id].price = price;
  return plan;
}

// This many groups of News feed's machines, each replaced by Heron, and then the example's `kept`.
export function longOrder(size, kept = []) {
  const { groups, ...rest } = example();
  const plan = { ...rest, groups: {}, order: {} };
  for (let n = 1; n <= size; n++) {
    const count = 500 + 23 * n;
    plan.groups[`group ${n}`] = {
      ...groups.feed,
      name: `Group ${n}`,
      site_id: Object.keys(plan.sites)[(n - 1) % 4],
      count,
      peak_work: 80 * count,
      average_work: (30 + 5 * (n % 7)) * count,
    };
    plan.order[`group ${n}`] = { model_id: "heron", start: "2027-04-01" };
  }
  for (const id of kept) plan.groups[id] = groups[id];
  return plan;
}
