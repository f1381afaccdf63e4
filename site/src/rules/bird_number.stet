// What the page and README.md call a bird by, as in "Babbler 2646". The first birds have the
// numbers from 1 up, each newcomer has the next, and none is ever given out again.
pub type BirdNumber = distinct Int
