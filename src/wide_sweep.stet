// A sweep that takes one cell at a time, in numbers that are wide enough for any table.

import ./axis { Axis }
import ./changes { Change, Changes, added_by, cell_of }
import ./sweep { Source, Sweep, zone_of }

pub type Wide {
  changes: Changes<i128>,
  steps: List<i128>,    // How each cell's estimate differs from the one before it in the row.
  errors: List<i128>,   // For the corner after each cell.
  largest: List<i128>,  // For each zone of lead times.
}

// A cell's estimate.
spec fn sum_through(steps: [i128], lead: Int) -> Int {
  steps[..(lead + 1).clamp(0, steps.size)].sum()
}

spec fn has_made(steps: [i128], made: Changes<i128>) -> Bool {
  steps.size == made.shape.leads.size
    and every lead in 0..steps.size { sum_through(steps, lead) == made.cell(lead) }
}

pub fn Wide.new(source: Source) -> Wide {
  proved require source.is_valid()
  claim result.is_after(source, 0)

  leads = source.shape.leads

  Wide {
    changes: Changes<i128>.new(source.shape, source.terms),
    steps: List.filled(leads.size, i128(0)),
    errors: List.filled(leads.size, i128(0)),
    largest: List.filled(leads.levels + 1, i128(0)),
  }
}

pub Wide is Sweep<i128> {
  spec fn is_after(self, source: Source, dates: Int) -> Bool {
    @changes.shape == source.shape
      and @changes.terms == source.terms
      and @changes.is_at(dates)
      and has_made(@steps, @changes)
      and @largest.size == source.shape.leads.levels + 1
      and @errors.size == source.shape.leads.size
      and every lead, error in @errors { error == source.error(dates, lead + 1) }
  }

  spec fn largest_at(self, source: Source, edge: Int) -> Int {
    @largest.get(zone_of(source.shape.leads, edge)) else 0
  }

  inline fn add_date(edit self, source: Source, date: Int) {
    make_changes(edit @steps, edit @changes, date)
    add_row(source, date, @steps, edit @errors, edit @largest)
    prove every edge in 1..=@errors.size { @errors[edge - 1] == source.error(date + 1, edge) }
  }

  inline fn add_errors(
    self,
    source: ProofOnly<Source>,
    dates: ProofOnly<Int>,
    sign: Int,
    edit sums: [i128],
  ) {
    proof sweep.no_error_at_start(source, dates, 0)
    for lead, error in @errors[..sums.size - 1] {
      invariant every edge, sum in sums {
        sum == (old sums)[edge] + if edge <= lead { sign * source.error(dates, edge) } else { 0 }
      }

      if sign > 0 { sums[lead + 1] += error } else { sums[lead + 1] -= error }
    }
  }

  inline fn take_largest(edit self, source: Source, _dates: ProofOnly<Int>, edit limits: [Int]) {
    for zone, error in @largest {
      invariant every at, limit in limits { limit >= (old limits)[at] }
      invariant every at in 0..zone { limits[at] * source.shape.one() >= @largest[at] }

      sweep.raise(edit limits, source.shape, zone, error)
    }

    @largest.fill(0)
  }
}

inline fn make_changes(edit steps: [i128], edit all: Changes<i128>, date: Int) {
  proved require has_made(steps, all), all.is_at(date), 0 <= date < all.shape.dates.size
  claim all.shape == old all.shape and all.terms == old all.terms
  claim has_made(steps, all) and all.is_at(date + 1)
  claim every lead in 0..steps.size {
    sum_through(steps, lead) == cell_of(all.terms, all.shape, date, lead)
  }

  while all.next_on(date) is some(change) {
    decreases all.left()

    make_change(edit steps, change, all.shape.leads)
  }
}

inline fn make_change(edit steps: [i128], change: Change<i128>, leads: Axis) {
  proved require steps.size == leads.size
  claim every lead in 0..steps.size {
    sum_through(steps, lead) == sum_through(old steps, lead) + change.cell(leads, lead)
  }

  jumps = change.jumps(leads)
  for count, jump in jumps {
    invariant every lead in 0..steps.size {
      sum_through(steps, lead) == sum_through(old steps, lead) + added_by(jumps, count, lead)
    }

    if jump.lead < steps.size { add_step(edit steps, jump.lead, jump.step) }
  }
}

inline fn add_step(edit steps: [i128], from: Size, step: i128) {
  require from < steps.size
  claim every lead in 0..steps.size {
    sum_through(steps, lead) == sum_through(old steps, lead) + if from <= lead { step } else { 0 }
  }

  steps[from] += step
}

// Adds a date's errors, a zone at a time.
inline fn add_row(
  source: Source,
  date: Int,
  steps: [i128],
  edit errors: [i128],
  edit largest: [i128],
) {
  spec leads = source.shape.leads
  proved require source.is_valid(), 0 <= date < source.rows.size
  proved require steps.size == errors.size == leads.size, largest.size == leads.levels + 1
  proved require every lead in 0..steps.size {
    sum_through(steps, lead) == cell_of(source.terms, source.shape, date, lead)
  }

  proved require every lead, error in errors { error == source.error(date, lead + 1) }
  claim every lead, error in errors {
    error == source.error(date + 1, lead + 1)
      and largest[zone_of(leads, lead + 1)] >= max(error, 0 - error)
  }

  claim every zone, error in largest { error >= (old largest)[zone] }

  (counts, size, one) = (source.rows[date], steps.size, 1 << source.shape.fraction_bits())
  var start = 0, estimate = i128(0), row_error = i128(0)
  proof sweep.no_error_at_start(source, date, 0)
  while start < size {
    invariant 0 <= start <= size and estimate == sum_through(steps, start - 1)
    invariant row_error == source.error(date + 1, start) - source.error(date, start)
    invariant every at in 0..start {
      largest[zone_of(leads, at + 1)] >= max(errors[at], 0 - errors[at])
    }

    decreases size - start

    zone = sweep.lead_zone(source.shape.leads, start + 1)
    end = if zone == 0 { size } else { min(1 << zone, size) - 1 }
    var most = largest[zone]
    for lead in start..end {
      invariant estimate == sum_through(steps, lead - 1)
      invariant row_error == source.error(date + 1, lead) - source.error(date, lead)
      invariant every at, error in errors { error == source.error(date + Int(at < lead), at + 1) }
      invariant most >= largest[zone]
        and every at in start..lead { most >= max(errors[at], 0 - errors[at]) }

      proof sweep.error_of_cell(source, date, lead)
      estimate += steps[lead]
      prove estimate == sum_through(steps, lead)
      row_error += i128(counts[lead]) * one - estimate
      errors[lead] += row_error
      most = max(most, errors[lead].abs())
    }

    largest[zone] = most
    start = end
  }
}
