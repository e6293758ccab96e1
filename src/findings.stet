// Weighs the trials, and decides which builds are suspects.
import ./scores
import ./series { Run, Series }
import ./spans { Candidate, Span }
import ./tally { Tally }

pub const confidence_percent = 95

pub data Build {
  driving: Tally,  // under all conditions, so it's only shown and never compared
  score: F64?,
  candidate: Candidate,
}

pub data Finding {
  builds: List<Build>,  // oldest first
  series: List<Series>,
  no_rise_weight: Size,
  suspects: Span?,  // none if the evidence doesn't show a rise
}

// The weight of the likeliest explanation. Weights are whole numbers so that their sums are exact.
const top_weight = 1_000_000_000

// Returns the weight of "the fault never rose", and the weight of a rise at each build. Before any
// evidence, a rise is as likely as none, and it's as likely at one build as at another.
fn weigh(build_scores: [F64?]) -> (Size, List<Size>) {
  no_rise = F64(build_scores.size - 1).ln()

  // No evidence leaves a build's odds as they were, which is what a score of 0 does.
  rises = build_scores[1..].map(score => score else 0.0)
  top = max(no_rise, rises.max() else panic("there are two builds"))
  var weights: List<Size> = [0]
  for rise in rises { weights.push(weight_below(top, rise)) }
  (weight_below(top, no_rise), weights)
}

fn weight_below(top: F64, score: F64) -> Size {
  ((score - top).exp() * F64(top_weight)).round().to_int(0, top_weight)
    else panic("scores are finite, and none is above the top")
}

pub fn Finding.new(runs: [Run], build_count: Size) -> Finding {
  require build_count >= 2

  all = series.by_condition(runs)
  build_scores = scores.by_build(all, build_count)
  (no_rise_weight, weights) = weigh(build_scores)
  var builds = List.filled_by(build_count, at => Build {
    driving: tally.nothing,
    score: build_scores[at],
    candidate: Candidate { weight: weights[at], has_evidence: false },
  })

  for one in all {
    for run in one.runs {
      edit build = builds[run.build]
      build.driving = build.driving.plus(run.tally)
      if one.has_evidence() { build.candidate.has_evidence = true }
    }
  }

  needed = ((no_rise_weight + weights.sum()) * confidence_percent).ceil_div(100)
  suspects = spans.narrowest(builds.map(build => build.candidate), needed)
  Finding { builds, series: all, no_rise_weight, suspects }
}

pub fn Finding.weight_of(self, span: Span) -> Int {
  @builds[span.first..span.last + 1].sum(build => build.candidate.weight)
}

pub fn Finding.total_weight(self) -> Int {
  @no_rise_weight + @builds.sum(build => build.candidate.weight)
}

// Returns the build with the highest score, or none if no build has one. A build with no evidence
// ties with the next, so the newest of a tie is taken.
pub fn Finding.likeliest(self) -> Size? {
  var best: Size? = none, highest = -F64.infinity()
  for at, build in @builds {
    if build.score is some(score) and score >= highest {
      best = at
      highest = score
    }
  }

  best
}
