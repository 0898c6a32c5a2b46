// The ranges that tests draw their generated inputs from.

// Any background that the page takes, in tenths or in thousandths of an event.
pub type Tenths = Int where 0 <= it <= 200
pub type Thousandths = Int where 0 <= it <= 20_000

// A grid's top that's low enough to be quick, and to cut many intervals short.
pub type LowTop = Int where 1 <= it <= 16
