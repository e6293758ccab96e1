// Weighs the trials, and finds the narrowest span of builds that may be blamed. The suspects are
// that span, or a wider one that verdicts.stet makes of it.
import ./scores
import ./series { Run, Series }
import ./spans { Candidate, Span }
import ./tally { Tally }

pub const confidence_percent = 95

pub data Build {
  driving: Tally,  // under all conditions, so it's only shown and never compared
  score: F64?,
  candidate: Candidate,
}

pub type Finding {
  pub readonly builds: List<Build>,  // oldest first
  pub readonly series: List<Series>,
  pub readonly no_rise_weight: Size,
  pub readonly narrowest: Span?,  // none if the evidence doesn't show a rise
}
  // **Nobody is blamed without evidence.** The narrowest span holds 95% of the weight.
  claim if @narrowest is some(span) {
    may_be_named(@builds, @no_rise_weight, span.first, span.last)
  }
  // **The narrowest span.** If any span may be named, then one that's at least as good is.
  claim every first in 0..@builds.size {
    every last in 0..@builds.size {
      if may_be_named(@builds, @no_rise_weight, first, last) {
        @narrowest is some(span)
          and spans.is_no_worse(span, @builds.map(build => build.candidate), first, last)
      }
    }
  }

pub spec fn summed_weight(builds: [Build]) -> Int { builds.sum(build => build.candidate.weight) }

// A span has to hold 95% of all the weight, and can't part a build with no evidence from the next.
pub spec fn may_be_named(builds: [Build], no_rise_weight: Int, first: Int, last: Int) -> Bool {
  1 <= first <= last < builds.size
    and (first == 1 or builds[first - 1].candidate.has_evidence)
    and (last == builds.size - 1 or builds[last].candidate.has_evidence)
    and 100 * summed_weight(builds[first..last + 1])
      >= 95 * (no_rise_weight + summed_weight(builds))
}

// The weight of the likeliest explanation. Weights are whole numbers so that their sums are exact.
const top_weight = 1_000_000_000

// Returns the weight of "the fault never rose", and the weight of a rise at each build. Before any
// evidence, a rise is as likely as none, and it's as likely at one build as at another.
fn weigh(build_scores: [F64?]) -> (Size, List<Size>) {
  no_rise = F64(build_scores.size - 1).ln()

  // No evidence leaves a build's odds as they were, which is what a score of 0 does.
  rises = build_scores[1..].map(score => score else 0.0)
  top = max(no_rise, rises.max() else panic("there are two builds"))
  var weights: List<Size> = [0]
  for rise in rises { weights.push(weight_below(top, rise)) }
  (weight_below(top, no_rise), weights)
}

fn weight_below(top: F64, score: F64) -> Size {
  ((score - top).exp() * F64(top_weight)).round().to_int(0, top_weight)
    else panic("scores are finite, and none is above the top")
}

// A build's own driving tells something about its rate of faults if some of it was under a
// condition that has another build and a fault.
spec fn has_evidence(runs: [Run], build: Int) -> Bool {
  any run in runs {
    run.build == build
      and run.tally.hours > 0
      and series.can_show_a_rise(series.driven_under(runs, run.condition))
  }
}

spec fn is_in_telling_series(all: [Series], build: Int) -> Bool {
  any one in all {
    series.can_show_a_rise(one.runs) and one.runs.any(run => run.build == build)
  }
}

// Says for each build whether its own driving tells anything about its rate of faults.
fn evidence_by_build(all: [Series], build_count: Size) -> List<Bool> {
  claim result.size == build_count
  claim every build in 0..build_count { result[build] == is_in_telling_series(all, build) }

  var found = List.filled(build_count, false)
  for at, one in all {
    if not one.has_evidence() { continue }
    for done, run in one.runs {
      invariant every build in 0..build_count {
        found[build]
          == (is_in_telling_series(all[..at], build)
            or one.runs[..done].any(each => each.build == build))
      }

      found[run.build] = true
    }
  }

  found
}

proof fn same_runs_show_the_same(a: [Run], b: [Run]) {
  require is_permutation(a, b)
  claim series.can_show_a_rise(a) == series.can_show_a_rise(b)
}

proof fn series_hold_the_evidence(runs: [Run], all: [Series], build: Int) {
  require every run in runs {
    if run.tally.hours > 0 { all.any(one => one.condition == run.condition) }
  }

  require every one in all {
    is_permutation(one.runs, series.driven_under(runs, one.condition))
  }

  claim is_in_telling_series(all, build) == has_evidence(runs, build)

  prove every one in all {
    series.can_show_a_rise(one.runs)
      == series.can_show_a_rise(series.driven_under(runs, one.condition))
  } by {
    same_runs_show_the_same(one.runs, series.driven_under(runs, one.condition))
  }

  prove every one in all {
    one.runs.any(run => run.build == build) == runs.any(
      run => run.build == build and run.tally.hours > 0 and run.condition == one.condition
    )
  } by {
    permutation_has_same_items(one.runs, series.driven_under(runs, one.condition))
  }
}

fn driving_by_build(runs: [Run], build_count: Size) -> List<Tally> {
  claim result.size == build_count
  claim every build in 0..build_count {
    series.is_total(result[build], runs.filter(run => run.build == build))
  }

  var totals = List.filled(build_count, tally.nothing)
  for at, run in runs {
    invariant totals.size == build_count
    invariant every build in 0..build_count {
      series.is_total(totals[build], runs[..at].filter(each => each.build == build))
    }

    totals[run.build] = totals[run.build].plus(run.tally)
  }

  totals
}

spec fn was_driven(runs: [Run], build: Int) -> Bool {
  any run in runs { run.build == build and run.tally.hours > 0 }
}

fn find_narrowest(candidates: [Candidate], no_rise_weight: Size) -> Span? {
  spec total = no_rise_weight + candidates.sum(candidate => candidate.weight)
  claim if result is some(span) {
    100 * candidates[span.first..span.last + 1].sum(candidate => candidate.weight) >= 95 * total
  }

  claim if result is some(span) { spans.is_supported(candidates, 0, span.first, span.last) }

  // No more is asked of a span than that.
  claim every first in 0..candidates.size {
    every last in 0..candidates.size {
      if spans.is_supported(candidates, (95 * total).ceil_div(100), first, last) {
        result is some(span) and spans.is_no_worse(span, candidates, first, last)
      }
    }
  }

  total_weight = no_rise_weight + candidates.sum(candidate => candidate.weight)
  spans.narrowest(candidates, (total_weight * confidence_percent).ceil_div(100))
}

pub fn Finding.new(runs: [Run], build_count: Size) -> Finding {
  require build_count >= 2

  claim result.builds.size == build_count
  claim result.series == series.by_condition(runs)
  claim every at, build in result.builds {
    series.is_total(build.driving, runs.filter(run => run.build == at))
  }

  claim every at, build in result.builds { build.candidate.has_evidence == has_evidence(runs, at) }

  // A build that wasn't driven is never taken as the last good one, or as known to be bad. The
  // narrowest span reaches to a driven build on each side, or else to the end of the history.
  claim if result.narrowest is some(span) {
    (span.first == 1 or was_driven(runs, span.first - 1))
      and (span.last == build_count - 1 or was_driven(runs, span.last))
  }

  all = series.by_condition(runs)
  build_scores = scores.by_build(all, build_count, :rise)
  (no_rise_weight, weights) = weigh(build_scores)
  evidence = evidence_by_build(all, build_count)
  prove every at in 0..build_count { evidence[at] == has_evidence(runs, at) } by {
    series_hold_the_evidence(runs, all, at)
  }

  candidates =
    List.filled_by(build_count, at => Candidate { weight: weights[at], has_evidence: evidence[at] })
  narrowest = find_narrowest(candidates, no_rise_weight)

  driving = driving_by_build(runs, build_count)
  builds = List.filled_by(build_count, at => {
    Build { driving: driving[at], score: build_scores[at], candidate: candidates[at] }
  })

  prove builds.map(build => build.candidate) == candidates
  prove every first in 0..build_count {
    every last in 0..build_count {
      may_be_named(builds, no_rise_weight, first, last) == spans.is_supported(
        candidates,
        (95 * (no_rise_weight + candidates.sum(candidate => candidate.weight))).ceil_div(100),
        first,
        last,
      )
    }
  }

  Finding { builds, series: all, no_rise_weight, narrowest }
}

pub spec fn has_own_driving(finding: Finding, span: Span, runs: [Run]) -> Bool {
  finding.builds.size == span.last - span.first + 1 and every at, build in finding.builds {
    series.is_total(build.driving, runs.filter(run => run.build == span.first + at))
  }
}

proof fn renumbering_keeps_totals(
  runs: [Run],
  renumbered: [Run],
  first: Int,
  build: Int,
  total: Tally,
) {
  require renumbered.size == runs.size
  require every at, run in runs {
    run.build == first + renumbered[at].build and run.tally == renumbered[at].tally
  }

  claim series.is_total(total, renumbered.filter(run => run.build == build))
    == series.is_total(total, runs.filter(run => run.build == first + build))

  filter_sum(renumbered, run => run.build == build, run => run.tally.hours.units)
  filter_sum(renumbered, run => run.build == build, run => run.tally.faults)
  filter_sum(runs, run => run.build == first + build, run => run.tally.hours.units)
  filter_sum(runs, run => run.build == first + build, run => run.tally.faults)
}

// Weighs just the builds in `span`, as if there were no others, so the oldest of them is
// numbered 0. `runs` has only their runs.
pub fn Finding.of_span(take runs: List<Run>, span: Span) -> Finding {
  claim has_own_driving(result, span, old runs)
  claim series.hold_all_of(result.series, old runs)

  for edit run in runs { run.build -= span.first }
  finding = Finding(runs, span.size())
  prove every at, build in finding.builds {
    series.is_total(build.driving, (old runs).filter(run => run.build == span.first + at))
  } by {
    renumbering_keeps_totals(old runs, runs, span.first, at, build.driving)
  }

  finding
}

// Returns the runs with driving time that are wanted. `flat_map` would move each a second time,
// which shows when a large span is checked many times.
pub fn Finding.runs_where(self, is_wanted: fn(Run) -> Bool) -> List<Run> {
  var wanted = List<Run>()
  for one in @series {
    for run in one.runs {
      if is_wanted(run) { wanted.push(run) }
    }
  }

  wanted
}

pub fn Finding.weight_of(self, span: Span) -> Int {
  claim result == summed_weight(@builds[span.first..span.last + 1])

  @builds[span.first..span.last + 1].sum(build => build.candidate.weight)
}

pub fn Finding.total_weight(self) -> Int {
  claim result == @no_rise_weight + summed_weight(@builds)

  @no_rise_weight + @builds.sum(build => build.candidate.weight)
}

// Says whether the chance of a rise is above 50%, as it is when the builds' odds average above 1.
// The weights won't do for this: with nothing to compare, their rounding could tip it either way.
pub fn Finding.favors_a_rise(self) -> Bool {
  @builds.filter_map(build => build.score).sum(score => score.expm1()) > 0.0
}

// Returns the build with the highest score, or none if no build has one. A build with no evidence
// ties with the next, so the newest of a tie is taken.
fn highest_scoring(build_scores: [F64?]) -> Size? {
  var best: Size? = none, highest = -F64.infinity()
  for at, build_score in build_scores {
    if build_score is some(score) and score >= highest {
      best = at
      highest = score
    }
  }

  best
}

pub fn Finding.likeliest(self) -> Size? { highest_scoring(@builds.map(build => build.score)) }

// Returns the build at which the fault most likely became less common, or none if the chances of a
// fall at all of the builds total under 95%. They're weighed just as those of a rise are.
pub fn Finding.fall(self) -> Size? {
  fall_scores = scores.by_build(@series, @builds.size, :fall)
  (no_fall_weight, weights) = weigh(fall_scores)
  fall_weight = weights.sum()
  if 100 * fall_weight < confidence_percent * (no_fall_weight + fall_weight) { return none }
  highest_scoring(fall_scores)
}
