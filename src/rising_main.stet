// Pumps that push into one rising main each move less when others run too.
import ./units { Flow }

// The percentage of the sum of their ratings that pumps move together. In a list of them, the first
// is for two pumps, the next for three, and so on.
pub type Share = Int where 1 <= it <= 100

// What so many pumps move together, if their ratings add up to `total`.
pub spec fn moved(shares: [Share], count: Int, total: Int) -> Int {
  percent: Int = shares.get(count - 2) else 100
  total * percent / 100
}

pub fn flow(shares: [Share], count: Int, total: Flow) -> Flow {
  claim result == moved(shares, count, total)

  // Sharing a main never adds to the flow, and with every share at 100 it changes nothing.
  claim if total >= 0 { 0 <= result <= total }
  claim if count == 1 or shares.all(share => share == 100) { result == total }

  if count < 2 { total } else { total * shares[count - 2] / 100 }
}
