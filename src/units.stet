// Amounts of data and speeds.

// A petabyte. It keeps the arithmetic in range, and is far beyond any home's download or line.
const largest = 1_000_000_000_000_000

// A number of bytes.
pub type Amount = Int where 0 <= it <= largest

// Bytes per second.
pub type Speed = Int where 0 <= it <= largest

// The speed of a line or a source that works.
pub type Capacity = Int where 1 <= it <= largest
