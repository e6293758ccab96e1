// Cuts a history where the fault became less common, and chooses the stretch to report.
//
// A score compares all of the driving before a build with all of it from there on. So a fault that
// was once common, and was mended, hides its own return unless those early builds are set aside.
import ./findings { Finding }
import ./series { Run }
import ./spans { Span }
import ./tally { Tally }

pub data Stretch { span: Span, total: Tally, has_suspects: Bool, has_two_driven: Bool }

pub data Division {
  stretches: List<Stretch>,  // oldest first, and just one if the report covers every build
  reported: Size,            // a position in `stretches`
  finding: Finding,          // of the reported stretch alone, whose oldest build it numbers 0
}

// Builds that may still have to be cut, with their runs.
data Piece { span: Span, runs: List<Run> }

fn Piece.new(runs: [Run], span: Span) -> Piece {
  Piece { span, runs: runs.filter(run => span.first <= run.build <= span.last) }
}

fn Piece.finding(self) -> Finding {
  Finding(@runs.map(run => Run { ..run, build: run.build - @span.first }), @span.size())
}

fn Stretch.new(span: Span, runs: [Run], has_suspects: Bool) -> Stretch {
  has_two_driven = runs.first_where(run => run.tally.is_driven()) is some(one)
    and runs.any(run => run.tally.is_driven() and run.build != one.build)
  Stretch { span, total: series.total_of(runs), has_suspects, has_two_driven }
}

// Returns the build to cut before. Builds that name suspects stay together, even if they have a
// fall too.
fn find_cut(finding: Finding) -> Size? {
  if finding.suspects is none { finding.fall() } else { none }
}

// Returns the two sides of a cut, with the older one last, where a stack gives it up first.
fn cut_in_two(runs: [Run], span: Span, cut: Size) -> List<Piece> {
  require span.first < cut <= span.last

  [Piece(runs, Span { ..span, first: cut }), Piece(runs, Span { ..span, last: cut - 1 })]
}

// Makes `first_cut`, and goes on until every stretch stays whole. It doesn't recurse, since the
// file decides how deep the cuts go.
fn cut_up(runs: [Run], all_builds: Span, first_cut: Size) -> List<Stretch> {
  var done = List<Stretch>(), pending = cut_in_two(runs, all_builds, first_cut)
  while pending.pop() is some(piece) {
    finding: Finding? = if piece.span.size() > 1 { piece.finding() } else { none }
    if finding is some(own) and find_cut(own) is some(cut) {
      pending.append(cut_in_two(piece.runs, piece.span, piece.span.first + cut))
    } else {
      done.push(Stretch(piece.span, piece.runs, finding?.suspects is not none))
    }
  }

  done
}

fn choose(stretches: [Stretch]) -> Size? {
  stretches.find_last_where(stretch => stretch.has_suspects)
    else stretches.find_last_where(stretch => stretch.has_two_driven)
}

pub fn Division.new(runs: [Run], build_count: Size) -> Division {
  require build_count >= 2

  all_builds = Span { first: 0, last: build_count - 1 }
  uncut = Finding(runs, build_count)
  if find_cut(uncut) is some(cut) {
    stretches = cut_up(runs, all_builds, cut)
    if choose(stretches) is some(reported) {
      finding = Piece(runs, stretches[reported].span).finding()
      return Division { stretches, reported, finding }
    }
  }

  whole = Stretch(all_builds, runs, uncut.suspects is not none)
  Division { stretches: [whole], reported: 0, finding: uncut }
}
