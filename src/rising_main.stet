// Pumps that push into one rising main each move less when others run too.

// The percentage of the sum of their ratings that pumps move together. In a list of them, the first
// is for two pumps, the next for three, and so on.
pub type Share = Int where 1 <= it <= 100
