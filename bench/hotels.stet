// A made-up chain of hotels of 40 to 600 rooms, and the questions that its managers ask.

import math { tau }
import random
import synopsis { Span, Table }

pub const dates = 1826
pub const leads = 366
const event_count = 30

// Date 0 is a Monday.
const weekday_demand = [0.8, 0.9, 0.95, 0.95, 1.25, 1.35, 0.7]

// A guest's lead time is drawn from a list of so many, which is quicker than working it out.
const lead_choices = 4096

pub data Hotel { counts: List<u32>, event_dates: List<Int>, budget: Int }

pub fn Hotel.table(self) -> Table { Table { dates, leads, counts: @counts } }

// Each number gives a different hotel, with seasons, busy weekends, groups and events.
pub fn Hotel.new(number: Int) -> Hotel {
  var rng = random.new(number), counts = List.filled(dates * leads, u32(0))
  rooms = rng.between(40, 600)
  peak = rng.below(365)
  event_dates = rng.sample(List.filled_by(dates, date => date), event_count)
  usual_leads = lead_times(edit rng, 6.0, 50.0)
  event_leads = lead_times(edit rng, 30.0, 120.0)
  for date in 0..dates {
    is_event = event_dates.has(date)
    season = 1.0 + 0.3 * (tau * F64(date - peak) / 365.25).cos()
    filled = if is_event { 1.0 } else { 0.52 * season * weekday_demand[date % 7] }
    guests = (F64(rooms) * filled * (0.9 + 0.1 * rng.float())).to_int() else panic("it's finite")
    choices = if is_event { event_leads[..] } else { usual_leads[..] }
    edit row = counts.chunk(date, leads)
    for _ in 0..guests { row[choices[rng.below(lead_choices)]] += 1 }
    if rng.chance(0.02) { row[30 + rng.below(270)] += u32(5 + rng.below(rooms / 5)) }
  }

  budget = match number % 10 {
    4 => 4_000
    9 => 64_000
    else => 16_000
  }

  Hotel { counts, event_dates, budget }
}

// Two guests in five book late. The last lead time stands for a year or more.
fn lead_times(edit rng: random.Rng, late_mean: F64, early_mean: F64) -> List<u16> {
  List.filled_by(lead_choices, _ => {
    mean = if rng.chance(0.4) { late_mean } else { early_mean }
    u16((-mean * (1.0 - rng.float()).ln()).to_int_clamped(0, leads - 1))
  })
}

pub data Question { dates: Span, leads: Span }

const periods = [1, 7, 30, 91, 365]
const window_edges = [0, 3, 7, 14, 30, 60, 90, 180]

// A night, a week, a month, a quarter or a year. It's over all lead times, or in a window of them,
// or from one of them on.
pub fn Question.new(edit rng: random.Rng) -> Question {
  days = periods[rng.below(periods.size)]
  start = rng.below(dates - days + 1)
  first = rng.below(window_edges.size - 2)
  asked = match rng.below(3) {
    0 => Span(0, leads)
    1 => Span(window_edges[first], window_edges[first + 1 + rng.below(2)])
    else => Span(1 + rng.below(180), leads)
  }

  Question { dates: Span(start, start + days), leads: asked }
}
