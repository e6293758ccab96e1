// Cuts a history where the fault became less common, and chooses the stretch to report.
//
// A score compares all of the driving before a build with all of it from there on. So a fault that
// was once common, and was mended, hides its own return unless those early builds are set aside.
import ./findings { Finding }
import ./series { Run }
import ./spans { Span }
import ./tally { Tally }
import ./verdicts { Verdict }

pub data Stretch { span: Span, total: Tally, has_suspects: Bool, has_two_driven: Bool }

pub data Division {
  before_start: Tally,       // of the builds before the first stretch, which aren't scored
  stretches: List<Stretch>,  // oldest first, and just one if the report lists no cuts
  reported: Size,            // a position in `stretches`
  verdict: Verdict,          // on the reported stretch alone, whose oldest build it numbers 0
}

// Builds that may still have to be cut, with their runs.
data Piece { span: Span, runs: List<Run> }

fn Piece.new(runs: [Run], span: Span) -> Piece {
  claim result.span == span and result.runs == span_runs(runs, span)

  Piece { span, runs: runs.filter(run => span.first <= run.build <= span.last) }
}

fn Piece.finding(self) -> Finding {
  claim findings.has_own_driving(result, @span, @runs)
  claim series.hold_all_of(result.series, @runs)

  // The oldest builds keep their numbers, so their runs needn't be copied to be renumbered.
  if @span.first == 0 { Finding(@runs, @span.size()) } else { Finding.of_span(@runs, @span) }
}

fn Stretch.new(piece: Piece, has_suspects: Bool) -> Stretch {
  claim result.span == piece.span and result.has_suspects == has_suspects
  claim sums_up(result, piece.runs)

  has_two_driven = piece.runs.first_where(run => run.tally.is_driven()) is some(one)
    and piece.runs.any(run => run.tally.is_driven() and run.build != one.build)
  Stretch { span: piece.span, total: series.total_of(piece.runs), has_suspects, has_two_driven }
}

// Returns the build to cut before. Builds that name suspects stay together, even if they have a
// fall too.
fn find_cut(finding: Finding) -> Size? {
  if finding.narrowest is none { finding.fall() } else { none }
}

// Returns the two sides of a cut, with the older one last, where a stack gives it up first.
fn cut_in_two(runs: [Run], span: Span, cut: Size) -> List<Piece> {
  require span.first < cut <= span.last
  claim result.size == 2
  claim result[0].span == Span { ..span, first: cut }
    and result[1].span == Span { ..span, last: cut - 1 }
  claim every piece in result { piece.runs == span_runs(runs, piece.span) }

  [Piece(runs, Span { ..span, first: cut }), Piece(runs, Span { ..span, last: cut - 1 })]
}

// Makes `first_cut`, and goes on until every stretch stays whole. It doesn't recurse, since the
// file decides how deep the cuts go.
fn cut_up(uncut: Piece, first_cut: Size) -> List<Stretch> {
  claim result.size >= 2 and cover(result, uncut.span.first, uncut.span.last + 1)
  claim every stretch in result {
    stretch.has_suspects
      == (stretch.span.size() > 1
        and Piece(uncut.runs, stretch.span).finding().narrowest is not none)
  }

  claim every stretch in result { sums_up(stretch, span_runs(uncut.runs, stretch.span)) }

  var done = List<Stretch>(), pending = cut_in_two(uncut.runs, uncut.span, first_cut)
  while pending.pop() is some(piece) {
    invariant cover(
      done,
      uncut.span.first,
      if pending.is_empty() { uncut.span.last + 1 } else { pending[pending.size - 1].span.first },
    )
    invariant every at, each in pending {
      each.span.first <= each.span.last
        and each.span.last == if at == 0 { uncut.span.last } else { pending[at - 1].span.first - 1 }
    }

    invariant done.size + pending.size >= 2
    invariant every each in pending { each.runs == span_runs(uncut.runs, each.span) }

    finding: Finding? = if piece.span.size() > 1 { piece.finding() } else { none }
    if finding is some(own) and find_cut(own) is some(cut) {
      sides = cut_in_two(piece.runs, piece.span, piece.span.first + cut)
      prove every side in sides { side.runs == span_runs(uncut.runs, side.span) } by {
        inner_runs_are_kept(uncut.runs, piece.span, side.span)
      }

      pending.append(sides)
    } else {
      done.push(Stretch(piece, finding?.narrowest is not none))
    }
  }

  done
}

fn choose_reported(stretches: [Stretch]) -> Size? {
  if stretches.find_last_where(stretch => stretch.has_suspects) is some(at) { return at }

  newest = stretches.size - 1
  if stretches[newest].span.size() > 1 { return newest }
  stretches.find_last_where(stretch => stretch.has_two_driven)
}

// Sets aside the builds before `start`, and divides the rest.
pub fn Division.new(take runs: List<Run>, build_count: Size, start: Size = 0) -> Division {
  require build_count - start >= 2 and runs.all(run => run.build < build_count)

  spec shown = result.stretches[result.reported]
  claim result.reported < result.stretches.size

  // **Everything is counted once.** Each build is before the start or in one stretch, and each
  // total is that of its builds' runs.
  claim cover(result.stretches, start, build_count)
  claim parts_add_up(result.before_start, result.stretches, old runs)
  claim series.is_total(result.before_start, (old runs).filter(run => run.build < start))
  claim every stretch in result.stretches { sums_up(stretch, span_runs(old runs, stretch.span)) }

  // **Older builds are never blamed or tried.** A report's builds are counted from the oldest of
  // its stretch, so none is before the start. The start isn't a suspect either.
  claim shown.span.first >= start
  claim if result.verdict.suspects is some(span) { shown.span.first + span.first > start }

  // **Builds that name suspects aren't cut,** and if they aren't cut, they're weighed whole.
  spec whole = Piece(old runs, Span { first: start, last: build_count - 1 }).finding()
  claim if whole.narrowest is not none { result.stretches.size == 1 }
  claim if result.stretches.size == 1 { identical(result.verdict.finding, whole) }

  // If no build is set aside, that's the finding of the whole file.
  claim if start == 0 { identical(whole, Finding(old runs, build_count)) }

  // The finding has the reported stretch's builds, each with its own hours and faults.
  claim series.hold_all_of(result.verdict.finding.series, span_runs(old runs, shown.span))
  claim findings.has_own_driving(
    result.verdict.finding,
    shown.span,
    span_runs(old runs, shown.span),
  )

  // Suspects are only ever set aside for newer ones.
  claim shown.has_suspects == (result.verdict.suspects is not none)
  claim every at, stretch in result.stretches {
    if stretch.has_suspects { shown.has_suspects and at <= result.reported }
  }

  // **New builds get tried.** Only suspects take the report, and so the next trial, away from the
  // builds since the last fall, so long as there are two of them to compare.
  spec newest = result.stretches[result.stretches.size - 1]
  claim if not shown.has_suspects and newest.span.size() > 1 { shown.span == newest.span }

  // If there's only one, it's the newest stretch that has two driven builds.
  claim if not shown.has_suspects and newest.span.size() == 1 {
    shown.has_two_driven
      and not result.stretches[result.reported + 1..].any(stretch => stretch.has_two_driven)
  }

  proof filter_all(runs, run => run.build < build_count)
  before_start = series.total_of(runs.filter(run => run.build < start))

  // The older runs are dropped in place, since the rest may be most of a large file.
  runs.retain(run => run.build >= start)
  rest = Piece { span: Span { first: start, last: build_count - 1 }, runs }
  prove rest.runs == span_runs(old runs, rest.span)

  uncut = rest.finding()
  if find_cut(uncut) is some(cut) {
    stretches = cut_up(rest, start + cut)
    prove every stretch in stretches {
      span_runs(rest.runs, stretch.span) == span_runs(old runs, stretch.span)
    } by {
      stretches_are_inside(stretches, start, build_count)
      inner_runs_are_kept(old runs, rest.span, stretch.span)
    }

    proof totals_add_up(old runs, before_start, stretches, start, build_count)
    if choose_reported(stretches) is some(reported) {
      verdict = Verdict(Piece(rest.runs, stretches[reported].span).finding())
      return Division { before_start, stretches, reported, verdict }
    }
  }

  only = Stretch(rest, uncut.narrowest is not none)
  proof totals_add_up(old runs, before_start, [only], start, build_count)
  Division { before_start, stretches: [only], reported: 0, verdict: Verdict(uncut) }
}

// The rest of this file has the claims' terms, and their lemmas.

spec fn span_runs(runs: [Run], span: Span) -> List<Run> {
  runs.filter(run => span.first <= run.build <= span.last)
}

// The stretches hold each build in `start..end` once, in order.
spec fn cover(stretches: [Stretch], start: Int, end: Int) -> Bool {
  if stretches.is_empty() { return end == start }
  stretches[0].span.first == start
    and stretches[stretches.size - 1].span.last == end - 1
    and stretches.all(stretch => stretch.span.first <= stretch.span.last)
    and every at in 1..stretches.size {
      stretches[at].span.first == stretches[at - 1].span.last + 1
    }
}

spec fn parts_add_up(before_start: Tally, stretches: [Stretch], runs: [Run]) -> Bool {
  before_start.hours.units + stretches.sum(stretch => stretch.total.hours.units)
      == runs.sum(run => run.tally.hours.units)
    and before_start.faults + stretches.sum(stretch => stretch.total.faults)
      == runs.sum(run => run.tally.faults)
}

spec fn drives_two_builds(runs: [Run]) -> Bool {
  any one in runs {
    one.tally.hours > 0 and runs.any(run => run.tally.hours > 0 and run.build != one.build)
  }
}

spec fn sums_up(stretch: Stretch, own_runs: [Run]) -> Bool {
  series.is_total(stretch.total, own_runs) and stretch.has_two_driven == drives_two_builds(own_runs)
}

proof fn stretches_are_inside(stretches: [Stretch], start: Int, end: Int) {
  require cover(stretches, start, end)
  claim every stretch in stretches { start <= stretch.span.first and stretch.span.last < end }

  if stretches.last() is some(newest) {
    stretches_are_inside(stretches[..stretches.size - 1], start, newest.span.first)
  }
}

proof fn inner_runs_are_kept(runs: [Run], outer: Span, inner: Span) {
  require outer.first <= inner.first and inner.last <= outer.last
  claim span_runs(span_runs(runs, outer), inner) == span_runs(runs, inner)
}

proof fn span_adds_its_runs(runs: [Run], span: Span, amount: fn(Run) -> Int) {
  require span.first <= span.last
  claim runs.filter(run => run.build < span.last + 1).sum(amount)
    == runs.filter(run => run.build < span.first).sum(amount) + span_runs(runs, span).sum(amount)
}

proof fn totals_add_up(
  runs: [Run],
  before_start: Tally,
  stretches: [Stretch],
  start: Int,
  end: Int,
) {
  require cover(stretches, start, end)
  require series.is_total(before_start, runs.filter(run => run.build < start))
  require every stretch in stretches {
    series.is_total(stretch.total, span_runs(runs, stretch.span))
  }

  claim parts_add_up(before_start, stretches, runs.filter(run => run.build < end))

  if stretches.last() is some(newest) {
    totals_add_up(runs, before_start, stretches[..stretches.size - 1], start, newest.span.first)
    span_adds_its_runs(runs, newest.span, run => run.tally.hours.units)
    span_adds_its_runs(runs, newest.span, run => run.tally.faults)
  }
}
