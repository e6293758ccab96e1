// A plain model of the whole report, which works each line out from the file's rows.
import ./advice
import ./command { report_for, robot_header }
import ./findings { Finding }
import ./plain_robots
import ./plain_stretches { PlainStretch }
import ./samples { build_count, names }
import ./plain_sums { faults, hours }
import ./series { Run }
import ./spans { Span }
import ./trials { Condition }
import ./verdicts { Verdict }

// Every build is listed in the file, so a run's position is its place in the report.
fn file_of(runs: [Run]) -> Text {
  var input: Text = robot_header
  for run in runs {
    (place, counts) = (run.condition, run.tally)
    input.add("{names[run.build]},{place.floor},{place.payload},{counts.hours},{counts.faults},")
    input.add("{run.robot}\n")
  }

  for name in names { input.add("{name},,,0,0,\n") }
  input
}

// Returns the report's summary, its table of builds and its split, as lines with single spaces.
pub fn printed_parts(runs: [Run], option: Str = "") -> List<List<Text>> {
  report_for(file_of(runs), "--trial-suffix field {option}")
    .split_text("\n\n")
    .map(part => part.lines().map(line => line.words().list().join(" ")))
}

fn hours_text(runs: [Run]) -> Text { hours(runs).text().without_trailing_zeros() }

fn places(runs: [Run]) -> List<Condition> { Set.of(runs.map(run => run.condition)).keys() }

fn like(runs: [Run], place: Condition) -> List<Run> {
  runs.filter(run => run.condition == place and run.tally.hours > 0)
}

fn is_telling(runs: [Run]) -> Bool {
  faults(runs) > 0 and runs.any(run => run.build != runs[0].build)
}

fn has_evidence(runs: [Run], build: Int) -> Bool {
  places(runs).any(
    place => is_telling(like(runs, place)) and like(runs, place).any(run => run.build == build)
  )
}

// Returns the first and the last suspect that the report's first line names.
pub fn named_suspects(line: Str, labels: [Text]) -> (Int, Int)? {
  position = match line.words().list() {
    ["Suspect:", name, ..] => (labels.find(name), labels.find(name))
    ["Suspects:", first, "to", last, ..] => (labels.find(first), labels.find(last))
    else => return none
  }

  (some(first), some(last)) = position else panic("it names a build that isn't in the file")
  (first, last)
}

// Rounds down to a tenth of a percent.
fn percent(part: Int, whole: Int) -> Text {
  tenths = min(part * 1000 / whole, 999)
  if tenths == 0 { "<0.1%" } else { "{(F64(tenths) / 10.0).to_fixed(1)}%" }
}

// The scores and weights come from `finding`, since they have their own models.
fn expect_builds(
  lines: [Text],
  labels: [Text],
  runs: [Run],
  finding: Finding,
  suspects: (Int, Int)?,
) {
  expect lines.size == 1 + labels.size
  for at, build in finding.builds {
    own = runs.filter(run => run.build == at and run.tally.hours > 0)
    var remarks = List<Text>()
    if suspects is some((first, last)) and first <= at <= last { remarks.push("suspect") }
    if not has_evidence(runs, at) {
      remarks.push(if own.is_empty() { "not driven" } else { "no evidence" })
    }

    driving = if own.is_empty() { "0 -" } else { "{hours_text(own)} {faults(own)}" }
    score = build.score.map(
      natural => (natural * F64(1).exp().log10()).to_fixed(1).replace("-0.0", "0.0")
    ) else "-"
    chance = if at == 0 { "-" } else { percent(build.candidate.weight, finding.total_weight()) }
    expect lines[1 + at] == "{labels[at]} {driving} {score} {chance} {remarks.join(", ")}".trim()
  }
}

fn expect_verdict(line: Str, labels: [Text], finding: Finding, suspects: Span?) {
  weights = finding.builds.map(build => build.candidate.weight)
  whole = finding.no_rise_weight + weights.sum()
  span = suspects else {
    rise = percent(weights.sum(), whole)
    expect line == "No suspects yet: the chance of a rise is {rise}, and it takes 95% to name any."
    return
  }

  held = weights[span.first..span.last + 1]
  count = if held.size == 1 { "" } else { "{held.size} builds, " }
  expect named_suspects(line, labels) == (span.first, span.last)
  expect line.ends_with(" ({count}{percent(held.sum(), whole)} chance)")
}

fn expect_next_trial(line: Str, labels: [Text], next: advice.NextTrial) {
  (builds, some(rest)) =
    line.trim_prefix("Next trial: drive ").cut_text(" for ") else panic("it has no length")
  expect builds.replace(" and ", ", ") == next.plan.builds().map(build => labels[build]).join(", ")
  expect rest.starts_with("{next.hours.with_commas()} hour")
  expect rest.contains(" each ") == (next.plan.builds().size > 1)
  expect rest.contains(
    " on floor {next.condition.floor} with payload {next.condition.payload}, to "
  )
}

fn sides(runs: [Run], build: Int) -> Text {
  groups = [
    runs.filter(run => run.build < build),
    runs.filter(run => run.build >= build),
    copy runs,
  ]
  groups.map(group => "{hours_text(group)} {faults(group)}").join(" ")
}

fn plain_split(labels: [Text], runs: [Run], build: Int) -> List<Text> {
  var lines: List<Text> = [
    "The split just before {labels[build]} scores highest:",
    "Before After Used",
    "Floor Payload hours faults hours faults hours faults",
  ]

  var used = List<Run>(), left_out = List<Text>()
  for place in places(runs).sorted_by(each => (each.floor, each.payload)) {
    group = like(runs, place)
    older_count = group.count(run => run.build < build)
    if 0 < older_count < group.size {
      lines.push("{place.floor} {place.payload} {sides(group, build)}")
      used.extend(group)
    } else if not group.is_empty() {
      side = if older_count > 0 { "before" } else { "after" }
      left_out.push(
        "Left out: floor {place.floor} with payload {place.payload}, driven only {side} the split "
          + "({hours_text(group)} h, {faults(group).with_noun("fault", "faults")})"
      )
    }
  }

  lines.push("Total {sides(used, build)}")
  lines + left_out
}

fn expect_split(lines: [Text], labels: [Text], runs: [Run], finding: Finding) {
  highest = finding.builds.filter_map(build => build.score).max() else {
    expect not places(runs).any(place => is_telling(like(runs, place)))
    expect lines
      == ["No split can be scored: no floor and payload has both a fault and two builds driven."]
    return
  }

  build = finding.builds.find_last_where(each => each.score == highest) else panic("it's one's")
  expect lines == plain_split(labels, runs, build)
}

fn plain_cut_lines(all: [PlainStretch], shown: PlainStretch) -> List<Text> {
  if shown.size == all.sum(one => one.size) { return [] }

  var cuts: Text = names[all[1].first]
  for at in 2..all.size {
    cuts.add("{if at == all.size - 1 { " and" } else { "," }} {names[all[at].first]}")
  }

  var lines: List<Text> = ["Cut before {cuts}, where the fault became less common"]
  for one in all {
    if one.first == shown.first { continue }
    end: Text = if one.size > 1 { " to {names[one.first + one.size - 1]}" } else { "" }
    lines.push(
      "Set aside: {names[one.first]}{end} "
        + "({hours_text(one.runs)} h, {faults(one.runs).with_noun("fault", "faults")})"
        + if one.has_suspects() { ", which has suspects too" } else { "" }
    )
  }

  lines
}

pub fn since_option(start: Size) -> Text {
  if start == 0 { "" } else { "--since {names[start]}" }
}

fn plain_asked_lines(runs: [Run], start: Size) -> List<Text> {
  if start == 0 { return [] }

  older = runs.filter(run => run.build < start)
  end: Text = if start > 1 { " to {names[start - 1]}" } else { "" }
  counts = "{hours_text(older)} h, {faults(older).with_noun("fault", "faults")}"
  ["Set aside: {names[0]}{end} ({counts}), as asked"]
}

pub fn expect_report(runs: [Run], start: Size = 0) {
  [summary, builds, split] =
    printed_parts(runs, since_option(start)) else panic("a report has three parts")
  whole = PlainStretch { first: 0, size: build_count, runs }.since(start)
  shown = whole.reported()
  labels = names[shown.first..shown.first + shown.size]
  finding = Finding(shown.runs, shown.size)
  expect_verdict(summary[0], labels, finding, shown.suspects())
  expect_next_trial(summary[1], labels, advice.next_trial(Verdict(finding)))
  expect summary[2..] == plain_asked_lines(runs, start) + plain_cut_lines(whole.cut_up(), shown)
  expect_builds(builds, labels, shown.runs, finding, named_suspects(summary[0], labels))
  expect_split(split, labels, shown.runs, finding)
}

// Starts from the report that the file gets with no column of robots named, once its bad robots'
// rows are zero.
pub fn plain_robot_report(runs: [Run], start: Size = 0) -> List<List<Text>> {
  var robot_names = List<Text>(), lines = List<Text>()
  for bad in plain_robots.bad_robots(runs) {
    own = plain_robots.runs_by(runs, bad.name)
    robot_names.push(bad.name)
    lines.push(
      "Bad robot: {bad.name} ({hours_text(own)} h, {faults(own).with_commas()} faults), set aside for "
        + "{bad.shared_faults.with_commas()} faults where its peers' rates give "
        + "{bad.expected_tenths / 10}.{bad.expected_tenths % 10}"
    )
  }

  kept = plain_robots.zeroed(runs, robot_names)
  shown = PlainStretch { first: 0, size: build_count, runs: kept }.since(start).reported()
  if plain_robots.caution(shown) is some(name) {
    robot_names.push(name)
    lines.push("Caution: without robot {name}, these builds would have no suspects")
  }

  var report = printed_parts(kept, since_option(start))
  report[0][1] += match robot_names {
    [] => ""
    [only] => ", without robot {only}"
    else => {
      last = robot_names.size - 1
      ", without robots {robot_names[..last].join(", ")} and {robot_names[last]}"
    }
  }

  for at, line in lines { report[0].insert(2 + at, line) }
  for at in 0..shown.size {
    if runs.any(run => run.build == shown.first + at and run.tally.hours > 0) {
      report[1][1 + at] = report[1][1 + at].replace("not driven", "driven only by bad robots")
    }
  }

  report
}
