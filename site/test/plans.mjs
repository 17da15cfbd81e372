// The plans that are printed.
import { readFileSync } from "node:fs";

export function example() {
  const plan = JSON.parse(readFileSync(new URL("../src/golden/unpriced_example.json", import.meta.url)));
  for (const [id, price] of Object.entries({ heron: 5900, condor: 15_800, wren: 1450 })) plan.models[id].price = price;
  return plan;
}
