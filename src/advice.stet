// Chooses the trial to run next. It goes by the narrowest span, even if the suspects are wider.
import ./findings { Finding }
import ./scores
import ./series { Run, Series, Split }
import ./spans { Span }
import ./tally { Hours, Tally }
import ./trials { Condition }
import ./verdicts { Verdict }

pub type Plan =
  | narrow(older: Size?, suspect: Size, newer: Size?)  // divides the narrowest span at `suspect`
  | confirm(older: Size, newer: Size)  // checks the one suspect against the build before it
  | single_out(older: Size, newer: Size)  // does so for a narrowest span of one that was widened
  | look(older: Size, newer: Size)  // a lasting rise anywhere shows between the oldest and newest

// Returns the builds to drive, oldest first.
pub fn Plan.builds(self) -> List<Size> {
  match self {
    :narrow(older, suspect, newer) => [older, some(suspect), newer].filter_map(build => build)
    :confirm(older, newer) | :single_out(older, newer) | :look(older, newer) => [older, newer]
  }
}

// Each build in the plan is driven for `hours`.
pub data NextTrial { plan: Plan, condition: Condition, hours: Int }

// The square root of a count of faults has a standard deviation of about 1/2. So two rates can be
// told apart 19 times in 20 after this many hours, divided by the square of the gap between their
// roots. It's 1.645 squared.
const separation = 2.706

fn rate(counts: Tally) -> F64 { F64(counts.faults) / F64(counts.hours) }

// Comparing two builds with each other takes twice as long as placing one between two known rates.
// A rate from few hours is a poor guide, so no trial is longer than all of the series so far.
fn hours_for(is_narrowing: Bool, series: Series, low_rate: F64, high_rate: F64) -> Int {
  claim 1 <= result <= series.total.hours.to_int(:ceiling)

  gap = high_rate.sqrt() - low_rate.sqrt()
  wanted = (if is_narrowing { separation } else { 2.0 * separation }) / (gap * gap)
  so_far = series.total.hours.to_int(:ceiling)
  if wanted >= F64(so_far) { return so_far }
  wanted.ceil().to_int(1, so_far) else panic("it's above 0 and below so_far")
}

// The difference in weight between the span's builds up to and including `build`, and the rest.
spec fn imbalance(finding: Finding, span: Span, build: Int) -> Int {
  if not (span.first <= build <= span.last < finding.builds.size) { return 0 }
  (
    findings.summed_weight(finding.builds[span.first..build + 1])
      - findings.summed_weight(finding.builds[build + 1..span.last + 1])
  ).abs()
}

spec fn divides_most_evenly(finding: Finding, span: Span, build: Int) -> Bool {
  span.first <= build < span.last and every other in span.first..span.last {
    imbalance(finding, span, build) <= imbalance(finding, span, other)
  }
}

// Returns the build that divides the span's chance most evenly. The span's last build is bad
// wherever in it the change is, so driving it would divide nothing.
fn midpoint(finding: Finding, span: Span) -> Size {
  require span.first < span.last
  claim divides_most_evenly(finding, span, result)

  whole = finding.weight_of(span)
  var best = span.first, smallest_gap = whole, so_far = 0
  for at in span.first..span.last {
    invariant so_far == findings.summed_weight(finding.builds[span.first..at])
    invariant imbalance(finding, span, best) <= smallest_gap
    invariant every other in span.first..at { smallest_gap <= imbalance(finding, span, other) }

    so_far += finding.builds[at].candidate.weight
    gap = (2 * so_far - whole).abs()
    if gap < smallest_gap {
      best = at
      smallest_gap = gap
    }
  }

  best
}

// Returns the position and the split of the series that shows the likeliest rise best, or none if
// no series favors it. Series can name suspects together that none of them favors alone, so once
// there are suspects, any series whose rate rose will do.
fn clearest(finding: Finding) -> (Int, Split)? {
  build = try finding.likeliest()
  var best: (Int, Split)? = none
  var highest = if finding.narrowest is none { 0.0 } else { -F64.infinity() }
  for at, series in finding.series {
    split = series.split_at(build) else continue
    score = scores.of_split(split)
    if rate(split.after) > rate(split.before) and score > highest {
      best = (at, split)
      highest = score
    }
  }

  best
}

fn hours_driven(series: Series, is_wanted: fn(Int) -> Bool) -> Hours {
  series.runs.filter(run => is_wanted(run.build)).sum(run => run.tally.hours)
}

// With no sign of a rise, look where the oldest and the newest build have been compared least, and
// among those, where faults have shown most.
fn least_compared(all: [Series], newest: Int) -> Int {
  all.find_min_by(series => {
    compared = min(hours_driven(series, at => at == 0), hours_driven(series, at => at == newest))
    (compared.units, -series.total.faults)
  }) else panic("some build was driven")
}

// A suspect is judged against the builds before the span and those from its end on, and its own
// hours can't make up for theirs. So each of those sides has to be driven too, unless it already
// has as many hours as the suspect will.
spec fn can_be_judged(suspect: Int, span: Span, runs: [Run], next: NextTrial) -> Bool {
  own = runs.filter(run => run.build == suspect).sum(run => run.tally.hours.units)
  older = runs.filter(run => run.build < span.first).sum(run => run.tally.hours.units)
  newer = runs.filter(run => run.build >= span.last).sum(run => run.tally.hours.units)
  needed = own + next.hours * Hours(1).units
  driven = next.plan.builds()
  driven.any(build => build == suspect)
    and (older >= needed or driven.any(build => build < span.first))
    and (newer >= needed or driven.any(build => build >= span.last))
}

// Drives `suspect`, and the nearest build on each side of the span that has too few hours.
fn narrowing(suspect: Size, span: Span, series: Series, hours: Int) -> Plan {
  own = hours_driven(series, at => at == suspect)
  older_lead = (hours_driven(series, at => at < span.first) - own).to_int(:floor)
  newer_lead = (hours_driven(series, at => at >= span.last) - own).to_int(:floor)
  older: Size? = if older_lead < hours { span.first - 1 } else { none }
  newer: Size? = if newer_lead < hours { span.last } else { none }
  :narrow(older, suspect, newer)
}

pub fn next_trial(verdict: Verdict) -> NextTrial {
  require not verdict.finding.series.is_empty()

  spec found = verdict.finding
  claim match result.plan {
    :look(older, newer) => found.narrowest is none and older == 0 and newer == found.builds.size - 1
    :confirm(older, newer) | :single_out(older, newer) => found.narrowest is some(span)
      and span.first == newer
      and span.last == newer
      and older == newer - 1
    :narrow(older, suspect, newer) => found.narrowest is some(span)
      and divides_most_evenly(found, span, suspect)
      and (older is not some(before) or before == span.first - 1)
      and (newer is not some(last) or last == span.last)
  }

  // A trial is said to confirm just when there's one suspect.
  claim (result.plan is :confirm(_, _)) == (verdict.suspects is some(span) and span.size() == 1)

  // It's under a condition that's been driven, and lasts from an hour up to the driving there so
  // far.
  claim any one in found.series {
    one.condition == result.condition and 1 <= result.hours <= one.total.hours.to_int(:ceiling)
  }

  // **The trial can narrow the span.** Its own condition has enough to compare the suspect with.
  claim if found.narrowest is some(span) and result.plan is :narrow(_, suspect, _) {
    any one in found.series {
      one.condition == result.condition and can_be_judged(suspect, span, one.runs, result)
    }
  }

  finding = verdict.finding
  newest = finding.builds.size - 1
  lead = clearest(finding)
  series =
    finding.series[if lead is some((at, _)) { at } else { least_compared(finding.series, newest) }]

  // Until a rise shows, the trial is sized to show a doubling.
  is_narrowing = finding.narrowest is some(span) and span.size() > 1
  hours = if finding.narrowest is not none and lead is some((_, split)) {
    hours_for(is_narrowing, series, rate(split.before), rate(split.after))
  } else {
    hours_for(is_narrowing, series, rate(series.total), 2.0 * rate(series.total))
  }

  plan: Plan = match finding.narrowest {
    none => :look(0, newest)
    some(span) if is_narrowing => narrowing(midpoint(finding, span), span, series, hours)
    some(span) if verdict.suspects == span => :confirm(span.first - 1, span.first)
    some(span) => :single_out(span.first - 1, span.first)
  }

  NextTrial { plan, condition: series.condition, hours }
}
