// Pumps that push into one rising main each move less when others run too.
import ./units { Flow }

// The percentage of the sum of their ratings that pumps move together. In a list of them, the first
// is for two pumps, the next for three, and so on.
pub type Share = Int where 1 <= it <= 100

// What so many pumps move together, if their ratings add up to `total`.
pub fn flow(shares: [Share], count: Int, total: Flow) -> Flow {
  if count < 2 { total } else { total * shares[count - 2] / 100 }
}
