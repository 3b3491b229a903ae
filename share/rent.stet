// What an empty apartment costs. The rents themselves are private, and src/access.stet guards them.
import ./minutes { minutes_a_day }

// Whole dollars a month.
pub type Rent = Int where 0 <= it <= 1_000_000, "Enter the monthly rent in whole dollars."

const minutes_a_month = 30 * minutes_a_day

// Rounds to the nearest dollar.
pub fn lost(rent: Rent, minutes: Int) -> Int {
  (rent * minutes + minutes_a_month / 2) / minutes_a_month
}

// Splits the lost rent among shares of time. Rounding each share by itself could gain or lose a
// dollar, so this rounds the running total.
pub fn split(rent: Rent, shares: [Int]) -> List<Int> {
  claim result.size == shares.size
  claim result.sum() == (rent * shares.sum() + 21_600) / 43_200

  var parts = List<Int>(), minutes = 0
  for done, share in shares {
    invariant parts.size == done and minutes == shares[..done].sum()
    invariant parts.sum() == (rent * minutes + 21_600) / 43_200

    parts.push(lost(rent, minutes + share) - lost(rent, minutes))
    minutes += share
  }

  parts
}

expect lost(1_500, 24 * 60) == 50
expect split(1_000, [1_440, 1_440, 1_440]) == [33, 34, 33]
