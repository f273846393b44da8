// Journeys that were written down once, with their falls and dropped props. The walkthrough's takes
// are worked out afresh from the rules, so they can't show that a change has spoiled what people
// have saved.

const journey_file: [u8] = embed "../../test/journey.txt"
const road_home_file: [u8] = embed "../../test/road_home.txt"
const kept_size_file: [u8] = embed "../../test/kept_size.txt"

fn takes_in(file: [u8]) -> List<Text> { file.utf8_lossy().lines().map(line => Text(line)) }

// The way out, from before any scenery moved or he kept his size.
pub const old_journey = takes_in(journey_file)

// The three scenes that follow it.
pub const old_road_home = takes_in(road_home_file)

// All ten scenes, each from the size at which the last one ended.
pub const kept_size = takes_in(kept_size_file)
