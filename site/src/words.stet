// What the page says about the people and the whales.
import ./rules/people { Neighbor }

// The player is the one person who isn't a neighbor.
pub fn name_of(person: Neighbor?) -> Str { person?.title else "You" }
