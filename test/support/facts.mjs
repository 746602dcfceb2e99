// The sky's stars, and a sample atlas with each figure's place, straight from the rules.
import { execFileSync } from "node:child_process";

const printed = execFileSync("stet", ["run", "fixtures/facts.stet"], { stdio: "pipe" });

export const { stars, atlas, places } = JSON.parse(printed);

export function firstConstellations(count) {
  return { constellations: atlas.constellations.slice(0, count) };
}
