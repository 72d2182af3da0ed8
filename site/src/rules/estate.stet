// The things that a budget officer enters. Each type refuses a value that makes no sense, whether
// it comes from a form or from a saved file.
import time
import ./calendar { Month, Quarter, month_of }
import ./contract { Contract }
import ./names { Name }

pub type AppId = distinct Int
pub type ServerId = distinct Int
pub type LinkId = distinct Int

// Money is counted in whole units, so the figures on the page add up exactly as they're shown.
pub type Amount = Int where 0 <= it <= 100_000_000, "Enter a whole amount from 0 to 100,000,000."
pub type Gigabytes = Int where 1 <= it <= 100_000_000, "Enter a whole number from 1 to 100,000,000."
pub type Price = Decimal(4) where 0 <= it <= 100, "Enter a price from 0 to 100."

// How long an application's old copy is kept after its move.
pub type Fallback = Int where 0 <= it <= 12, "Enter from 0 to 12 months."

pub data App {
  name: Name,
  hosting: Amount,             // The monthly price in the new home.
  ready: Quarter? = none,      // The first quarter that it could move in.
  fallback: Fallback? = none,  // With none of its own, it follows the usual one.
  move_cost: Amount = 0,       // This is paid once.
  is_pinned: Bool = false,     // Only a move by hand changes a pinned application's wave.
}

// `cost` is the monthly bill. An application may be spread over several servers.
pub data Server { name: Name, cost: Amount, contract: Contract, apps: List<AppId> = [] }

pub fn Server.lists_each_once(self) -> Bool {
  claim result == @apps.all_distinct(app => app)

  @apps.all(app => @apps.count(other => other == app) == 1)
}

// The traffic between two applications in a month, in both directions together.
pub data Link { from: AppId, to: AppId, volume: Gigabytes }

// Whether two entries are for the same two applications, whichever way round they're named.
pub fn Link.has_same_ends(self, other: Link) -> Bool {
  spec ends = [@from, @to]
  spec other_ends = [other.from, other.to]
  claim result == (ends.all(id => other_ends.has(id)) and other_ends.all(id => ends.has(id)))

  (@from == other.from and @to == other.to) or (@from == other.to and @to == other.from)
}

pub const max_waves = 12

// Waves are numbered from 0, and each moves on the first day of its quarter.
pub type Wave = Int where 0 <= it < max_waves
pub type WaveCount = Int where 1 <= it <= max_waves, "Enter from 1 to 12 waves."
pub type WaveSize = Int where 1 <= it <= 999, "Enter from 1 to 999 applications."

// Three years is long enough to cover every wave.
pub type Years = Int where 3 <= it <= 10, "Enter from 3 to 10 years."

pub table Currency | code: Str | label: Str {
  usd              | "USD"     | "US dollars"
  gbp              | "GBP"     | "Pounds sterling"
  eur              | "EUR"     | "Euros"
  cad              | "CAD"     | "Canadian dollars"
  aud              | "AUD"     | "Australian dollars"
}

pub data Settings {
  title: Name = "Migration plan",
  currency: Currency = :usd,
  start: Quarter,
  wave_count: WaveCount = 6,
  wave_size: WaveSize = 5,       // How many applications the team can move in one wave.
  years: Years = 4,              // How long the budget runs from `start`.
  gigabyte_price: Price = 0.09,  // The charge for traffic between the old home and the new.
  usual_fallback: Fallback = 0,
}

// The first month after the budget.
pub fn Settings.end(self) -> Int { @start + @years * 12 }

pub fn Settings.months(self) -> List<Month> {
  claim result.size == @years * 12 and every i, month in result { month == @start + i }

  List.filled_by(@years * 12, i => @start + i)
}

pub fn Settings.month_of_wave(self, wave: Wave) -> Month { @start + wave * 3 }

// A quarter has begun from its first day on, and its moves are then taken as made.
pub fn Settings.has_begun(self, wave: Wave?, today: time.Date) -> Bool {
  wave is some(number) and @month_of_wave(number) <= month_of(today)
}
