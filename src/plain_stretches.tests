// A slow model of cutting a history at its falls, and of widening its suspects, in the words of
// README.md. It finds a fall by really turning the builds around and looking for a rise.
import ./findings { Finding }
import ./series { Run }
import ./spans { Span }

// `first` is a position in the whole history, and the runs count their builds from there.
pub data PlainStretch { first: Size, size: Size, runs: List<Run> }

pub fn PlainStretch.has_suspects(self) -> Bool {
  @size >= 2 and Finding(@runs, @size).narrowest is not none
}

// Returns how many of the builds come before the fall.
pub fn PlainStretch.fall(self) -> Size? {
  if @size < 2 { return none }
  newest_first = Finding(@runs.map(run => Run { ..run, build: @size - 1 - run.build }), @size)
  chances = newest_first.builds.sum(build => build.candidate.weight)
  if 100 * chances < 95 * newest_first.total_weight() { return none }

  highest = newest_first.builds.filter_map(build => build.score).max()
  @size - (newest_first.builds.find_where(build => build.score == highest) else panic("it's one's"))
}

pub fn PlainStretch.part(self, from: Size, to: Size) -> PlainStretch {
  own = @runs.filter(run => from <= run.build < to)
  runs = own.map(run => Run { ..run, build: run.build - from })
  PlainStretch { first: @first + from, size: to - from, runs }
}

pub fn PlainStretch.since(self, start: Size) -> PlainStretch { @part(start, @size) }

pub fn PlainStretch.cut_up(self) -> List<PlainStretch> {
  if @has_suspects() { return [self] }
  cut = @fall() else return [self]
  @part(0, cut).cut_up() + @part(cut, @size).cut_up()
}

fn PlainStretch.has_two_driven(self) -> Bool {
  driven = @runs.filter(run => run.tally.hours > 0)
  driven.any(run => run.build != driven[0].build)
}

// Returns the builds that the report covers.
pub fn PlainStretch.reported(self) -> PlainStretch {
  all = @cut_up()
  all.last_where(one => one.has_suspects())
    else all.last_items(1).last_where(one => one.size >= 2)
    else all.last_where(one => one.has_two_driven())
    else self
}

// Before any evidence, a rise is as likely as none, and as likely at one build as at another.
pub fn PlainStretch.chance_of_a_rise(self) -> F64 {
  odds =
    Finding(@runs, @size).builds[1..].sum(build => (build.score else 0.0).exp()) / F64(@size - 1)
  1.0 - 1.0 / (1.0 + odds)
}

// Each end moves a build at a time, until it has gone far enough and has evidence.
pub fn PlainStretch.suspects(self) -> Span? {
  finding = Finding(@runs, @size)
  narrowest = try finding.narrowest
  has_evidence = finding.builds.map(build => build.candidate.has_evidence)
  var before = narrowest.first - 1, last = narrowest.last, widenings = 0
  while @part(before, last + 1).chance_of_a_rise() <= 0.5 {
    (low, high) = (before - (1 << widenings), last + (1 << widenings))
    while before > 0 and (before > low or not has_evidence[before]) { before -= 1 }
    while last < @size - 1 and (last < high or not has_evidence[last]) { last += 1 }
    widenings += 1
  }

  Span { first: before + 1, last }
}
