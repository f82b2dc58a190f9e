// Made-up bookings for a hotel of about 250 rooms, with seasons, busy weekends, groups and
// festivals.

import math { tau }
import random

pub const leads = 365

// Date 0 is a Monday.
const weekday_demand = [0.8, 0.9, 0.95, 0.95, 1.25, 1.35, 0.7]

// Each year has a festival of three nights.
pub fn is_festival(date: Int) -> Bool { date % 365 is 200..=202 }

pub fn festivals(dates: Size) -> List<Int> {
  List.filled_by(dates, date => date).filter(is_festival)
}

// Returns a row of `leads` counts for each date.
pub fn bookings(dates: Size, seed: Int) -> List<u32> {
  var rng = random.new(seed), counts = List.filled(dates * leads, u32(0))
  for date in 0..dates {
    season = 1.0 - 0.3 * (tau * F64(date) / 365.0).cos()
    demand = if is_festival(date) { 250.0 } else { 130.0 * season * weekday_demand[date % 7] }
    guests = (demand * (0.9 + 0.2 * rng.float())).to_int() else panic("demand is finite")
    for _ in 0..guests {
      mean_lead = if is_festival(date) { 120.0 } else if rng.chance(0.4) { 6.0 } else { 50.0 }

      // The last column stands for a year or more.
      lead = (-mean_lead * (1.0 - rng.float()).ln()).to_int_clamped(0, leads - 1)
      counts[date * leads + lead] += 1
    }

    if rng.chance(0.02) {
      counts[date * leads + 30 + rng.below(270)] += u32(10 + rng.below(40))
    }
  }

  counts
}

// The same counts as they stood when a day began, with nothing booked from then on.
pub fn exported_on(day: Int, take counts: List<u32>) -> List<u32> {
  for date in max(day, 0)..counts.size / leads {
    counts[date * leads..date * leads + min(date - day + 1, leads)].fill(0)
  }

  counts
}
