// The journeys that were written down, as lists of takes. site/src/written_down.tests says what each is.
import { readFileSync } from "node:fs";

const takesIn = (file) => readFileSync(file, "utf8").trim().split("\n");

export const oldJourney = takesIn("test/journey.txt");
export const oldRoadHome = takesIn("test/road_home.txt");
export const keptSize = takesIn("test/kept_size.txt");
