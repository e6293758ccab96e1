// Scores each build as the point where the fault became more common.
//
// Faults are taken to come independently, at a steady rate that each condition has for itself. If
// nothing changed, a series' faults fall on the two sides of a split in proportion to their hours.
// If the rate rose, more of them fall after it. Either way the condition's own rate cancels out, so
// a hard floor can't be mistaken for a bad build.
//
// A score is the natural log of a Bayes factor: how many times likelier a rise at that build makes
// the faults than no rise does. The size and the reach of the rise are averaged over, and not
// fitted, so that trying many of them doesn't add false alarms.
import ./series { Series, Split }

// How many times as common the fault may have become.
const rises: List<F64> = [1.1, 1.25, 1.5, 2.0, 3.0, 5.0, 10.0, 30.0, 100.0]

// The conditions that a rise reaches may share one size of it, or each have their own. Without the
// second, a steep rise on one floor would pass off a gentler one on another as no rise at all.
type Rise = common(F64) | own

// Returns each kind of rise with its chance before any evidence.
fn possible_rises() -> List<(Rise, F64)> {
  var possible = rises.map(rise => (Rise.common(rise), 0.5 / F64(rises.size)))
  possible.push((:own, 0.5))
  possible
}

// A fault may have risen in every condition, in some of them, or in about one.
fn reaches(condition_count: Int) -> List<F64> {
  one = 1.0 / F64(condition_count)
  [1.0, one.sqrt(), one]
}

// Returns ln(e^a + e^b), without overflow.
fn log_add(a: F64, b: F64) -> F64 { max(a, b) + (-(a - b).abs()).exp().log1p() }

fn log_likelihood_ratio(split: Split, rise: F64) -> F64 {
  total = split.before.plus(split.after)
  share_after = F64(split.after.hours) / F64(total.hours)
  F64(split.after.faults) * rise.ln() - F64(total.faults) * (share_after * (rise - 1.0)).log1p()
}

// Scores a split on its own series alone.
pub fn of_split(split: Split) -> F64 {
  var score = -F64.infinity()
  for rise in rises { score = log_add(score, log_likelihood_ratio(split, rise)) }
  score - F64(rises.size).ln()
}

fn Rise.score(self, split: Split) -> F64 {
  match self {
    :common(size) => log_likelihood_ratio(split, size)
    :own => of_split(split)
  }
}

// A sum that keeps what each addition rounds off, so that a huge amount can be added and taken off
// again without losing the small ones.
data CompensatedSum { rounded: F64 = 0.0, lost: F64 = 0.0 }

fn CompensatedSum.add(edit self, amount: F64) {
  (larger, smaller) = if @rounded.abs() >= amount.abs() {
    (@rounded, amount)
  } else {
    (amount, @rounded)
  }

  @rounded = larger + smaller
  @lost += (larger - @rounded) + smaller
}

// Returns, for each build, the sum of the amounts of the splits that cover it. A split is added at
// one end and taken off at the other, so a long one costs no more than a short one.
fn sum_by_build(splits: [Split], build_count: Size, amount_at: fn(Int) -> F64) -> List<F64> {
  var changes = List.filled(build_count + 1, CompensatedSum {})
  for at, split in splits {
    amount = amount_at(at)
    changes[split.older + 1].add(amount)
    changes[split.newer + 1].add(-amount)
  }

  var sums = List<F64>(), so_far = CompensatedSum {}
  for change in changes[..build_count] {
    so_far.add(change.rounded)
    so_far.add(change.lost)
    sums.push(so_far.rounded + so_far.lost)
  }

  sums
}

pub type Change = rise | fall

// A build has no score if no series has evidence about it. The oldest never has one.
pub fn by_build(all: [Series], build_count: Size, change: Change) -> List<F64?> {
  var splits = List<Split>()
  for series in all {
    if series.has_evidence() { splits.extend(series.splits) }
  }

  if splits.is_empty() { return List.filled(build_count, none) }

  // A fall is the rise that would show if the builds came newest first, so the sides trade places.
  if change is :fall {
    for edit split in splits { swap(edit split.before, edit split.after) }
  }

  possible_reaches = reaches(all.count(series => series.has_evidence()))
  var scores = List.filled(build_count, -F64.infinity())
  for (rise, chance) in possible_rises() {
    log_weight = (chance / F64(possible_reaches.size)).ln()
    split_scores = splits.map(split => rise.score(split))
    for reach in possible_reaches {
      (log_spared, log_reached) = ((1.0 - reach).ln(), reach.ln())
      sums = sum_by_build(splits, build_count, at => {
        log_add(log_spared, log_reached + split_scores[at])
      })

      for build, sum in sums { scores[build] = log_add(scores[build], log_weight + sum) }
    }
  }

  split_counts = sum_by_build(splits, build_count, _ => 1.0)
  List.filled_by(build_count, build => if split_counts[build] > 0.0 { scores[build] } else { none })
}
