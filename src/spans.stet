// Finds the narrowest span of builds that holds enough of the chance of being the one that changed.

pub data Span { first: Size, last: Size }

pub fn Span.size(self) -> Int { @last - @first + 1 }

pub data Candidate {
  weight: Size,        // in proportion to the chance that the fault rose at this build
  has_evidence: Bool,  // whether its own driving says anything about its rate of faults
}

// A span says that the build before it is good and that its last build is bad. Only a build's own
// driving can tell a change there from one at the next build, so a span has to go on past a build
// with no evidence. It can't start at the oldest build, which has nothing to be compared with.
pub spec fn is_supported(builds: [Candidate], needed: Int, first: Int, last: Int) -> Bool {
  1 <= first <= last < builds.size
    and (first == 1 or builds[first - 1].has_evidence)
    and (last == builds.size - 1 or builds[last].has_evidence)
    and builds[first..last + 1].sum(build => build.weight) >= needed
}

// Item i is the weight of the builds before build i.
fn running_weights(builds: [Candidate]) -> List<Int> {
  claim result.size == builds.size + 1
  claim every at in 0..=builds.size { result[at] == builds[..at].sum(build => build.weight) }

  var sums: List<Int> = [0]
  for at, build in builds { sums.push(sums[at] + build.weight) }
  sums
}

// No supported span that starts at `first` or later ends before `end`.
spec fn none_end_before(builds: [Candidate], needed: Int, first: Int, end: Int) -> Bool {
  every a in first..builds.size {
    every b in 0..end { not is_supported(builds, needed, a, b) }
  }
}

// The narrower span is preferred. Of two that are equally narrow it's the heavier, and then the
// older.
pub spec fn is_no_worse(span: Span, builds: [Candidate], first: Int, last: Int) -> Bool {
  if not (span.first <= span.last < builds.size and 0 <= first <= last < builds.size) {
    return false
  }

  if span.last - span.first != last - first { return span.last - span.first < last - first }
  own = builds[span.first..span.last + 1].sum(build => build.weight)
  other = builds[first..last + 1].sum(build => build.weight)
  own > other or (own == other and span.first <= first)
}

pub fn narrowest(builds: [Candidate], needed: Int) -> Span? {
  claim if result is some(span) { is_supported(builds, needed, span.first, span.last) }
  claim every first in 0..builds.size {
    every last in 0..builds.size {
      if is_supported(builds, needed, first, last) {
        result is some(span) and is_no_worse(span, builds, first, last)
      }
    }
  }

  sums = running_weights(builds)
  var best: Span? = none, last = 1
  for first in 1..builds.size {
    invariant last == 1 or 1 <= last < builds.size
    invariant every a in 0..first {
      every b in 0..builds.size {
        if is_supported(builds, needed, a, b) {
          best is some(span) and is_no_worse(span, builds, a, b)
        }
      }
    }

    invariant none_end_before(builds, needed, first, last)
    invariant if best is some(span) {
      span.first < first and is_supported(builds, needed, span.first, span.last)
    }

    if first > 1 and not builds[first - 1].has_evidence { continue }

    // A later start never lets a span end sooner, so the end only moves forward.
    last = max(last, first)
    while last < builds.size {
      invariant first <= last <= builds.size and none_end_before(builds, needed, first, last)

      may_end = last == builds.size - 1 or builds[last].has_evidence
      if may_end and sums[last + 1] - sums[first] >= needed { break }
      last += 1
    }

    if last == builds.size { break }

    span = Span { first, last }
    if best is not some(other) or rank(span, sums) < rank(other, sums) { best = span }
  }

  best
}

fn rank(span: Span, sums: [Int]) -> (Int, Int) {
  (span.size(), sums[span.first] - sums[span.last + 1])
}
