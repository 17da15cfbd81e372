// The plans that are printed.
import { readFileSync } from "node:fs";

export function example() {
  const plan = JSON.parse(readFileSync(new URL("../src/golden/unpriced_example.json", import.meta.url)));
  for (const [id, price] of Object.entries({ heron: 5900, condor: 15_800, wren: 1450 })) plan.models[id].price = price;
  return plan;
}

// This many groups of News feed's machines, each replaced by Heron, and then the example's `kept`.
export function longOrder(size, kept = []) {
  const { groups, ...rest } = example();
  const plan = { ...rest, groups: {}, order: {} };
  for (let n = 1; n <= size; n++) {
    const count = 500 + 23 * n;
    plan.groups[`group ${n}`] = {
      ...groups.feed,
      name: `Group ${n}`,
      site_id: Object.keys(plan.sites)[(n - 1) % 4],
      count,
      peak_work: 80 * count,
      average_work: (30 + 5 * (n % 7)) * count,
    };
    plan.order[`group ${n}`] = { model_id: "heron", start: "2027-04-01" };
  }
  for (const id of kept) plan.groups[id] = groups[id];
  return plan;
}

// The same seed gives the same plan. Any of its lists may be short or run over several pages, and
// its names, notes and warnings vary the heights, so that pages end at all sorts of places.
export function drawnPlan(seed) {
  let state = seed;
  function between(least, most) {
    state = (Math.imul(state, 1_664_525) + 1_013_904_223) >>> 0;
    return least + (Math.imul(state ^ (state >>> 15), 2_246_822_519) >>> 8) % (most - least + 1);
  }

  const oneOf = (items) => items[between(0, items.length - 1)];
  const several = (kind, most, make) =>
    Object.fromEntries(Array.from({ length: between(1, oneOf([4, most])) }, (_, n) => {
      const tail = oneOf(["", "", " of the long name".repeat(4), "W".repeat(60)]);
      return [`${kind} ${n}`, { ...make(), name: `${kind} ${n}${tail}`.slice(0, between(9, 60)) }];
    }));

  const known = example();
  const hasPrices = oneOf([true, false]);
  const sites = several("Site", 40, () => oneOf(Object.values(known.sites)));
  const models = several("Model", 25, () => ({
    ...oneOf(Object.values(known.models)),
    life_years: between(1, 20),
    price: hasPrices ? oneOf([undefined, between(1, 20_000), 10_000_000]) : undefined,
  }));
  const group = () => ({ ...oneOf(Object.values(known.groups)), site_id: oneOf(Object.keys(sites)) });
  const [ordered, kept] = [several("Line", 80, group), several("Kept", 60, group)];

  const lastYear = oneOf([2028, 2100]);
  const date = () => `${between(2020, lastYear)}-0${between(1, 9)}-01`;
  const each = (groups, make) => Object.fromEntries(Object.keys(groups).map((id) => [id, make()]));
  return {
    sites,
    models,
    groups: { ...ordered, ...kept },
    order: each(ordered, () => ({
      model_id: oneOf(Object.keys(models)),
      start: date(),
      own_count: oneOf([undefined, undefined, 1, between(1, 1_000_000)]),
    })),
    remembered: each(kept, date),
    headroom: between(0, 60),
  };
}
