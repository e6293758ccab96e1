// Names the suspects, which are a finding's narrowest span, widened until its builds show the rise
// by themselves.
//
// A score pools all of the driving on each side of a build. So rises at other builds, or of other
// sizes, can give the highest score to a build where nothing changed.
import ./findings { Build, Finding }
import ./spans { Span }

pub type Verdict {
  pub readonly finding: Finding,
  pub readonly suspects: Span?,  // the builds that the report blames
}
  claim @suspects == find_suspects(@finding)

pub fn Verdict.new(take finding: Finding) -> Verdict {
  claim identical(result.finding, old finding)

  suspects = find_suspects(finding)
  Verdict { finding, suspects }
}

// Scores just the span's builds and the one before them.
fn stands_alone(finding: Finding, span: Span) -> Bool {
  scored = Span { ..span, first: span.first - 1 }
  own = finding.runs_where(run => scored.first <= run.build <= scored.last)
  Finding.of_span(own, scored).favors_a_rise()
}

// Adds `step` builds at each end, as far as there's room, and goes on past any with no evidence.
fn widened(span: Span, step: Size, builds: [Build]) -> Span {
  newest = builds.size - 1
  var first = max(span.first - step, 1), last = min(span.last + step, newest)
  while first > 1 and not builds[first - 1].candidate.has_evidence { first -= 1 }
  while last < newest and not builds[last].candidate.has_evidence { last += 1 }
  Span { first, last }
}

fn find_suspects(finding: Finding) -> Span? {
  // **No build of the narrowest span is dropped,** and there are suspects just when it exists.
  claim (result is none) == (finding.narrowest is none)
  claim if result is some(span) and finding.narrowest is some(narrowest) {
    span.first <= narrowest.first and narrowest.last <= span.last
  }

  // The suspects hold 95% of the weight, leave out the oldest build, and have evidence at each end.
  claim if result is some(span) {
    findings.may_be_named(finding.builds, finding.no_rise_weight, span.first, span.last)
  }

  // **They favor a rise by themselves,** and aren't widened if they already did.
  claim if result is some(span) {
    span.size() == finding.builds.size - 1 or stands_alone(finding, span)
  }

  claim if finding.narrowest is some(span) and stands_alone(finding, span) { result == span }

  // This one needs no check, since it's what the finding scored, with a chance of 95% or more.
  widest = Span { first: 1, last: finding.builds.size - 1 }

  var span = try finding.narrowest, step: Size = 1
  while span != widest and not stands_alone(finding, span) {
    invariant findings.may_be_named(finding.builds, finding.no_rise_weight, span.first, span.last)

    span = widened(span, step, finding.builds)
    step *= 2
  }

  span
}
