// The command's input, its exit codes and its plainest reports. Each feature's reports are in a
// file of their own, such as main_cuts.tests.
import random
import server/scenarios { CommandResult, run_command, write_file }
import ./command { header, refused, report_for, robot_header, rows_with, with_tool }
import ./findings { Finding }
import ./plain_robots
import ./plain_stretches { PlainStretch }
import ./samples { Sample, build_count, names, runs_of }
import ./series { Run }
import ./spans { Span }
import ./tally { Hours }
import ./trials { Condition }

const example: [u8] = embed "../examples/trials.csv"
const example_report: [u8] = embed "../examples/report.txt"

test "the example's report is the same from a file, from standard input and in any order"
    with scenarios {
  with_tool(() => {
    expected = CommandResult { stdout: example_report.utf8_lossy() }
    write_file("trials.csv", example)
    expect run_command("trials.csv") == expected

    text = example.utf8_lossy()
    expect run_command("", input: text) == expected
    expect run_command("", input: header + text.lines()[1..].reversed().join("\n")) == expected
  })
}

test "builds on different floors aren't compared" with scenarios {
  with_tool(() => {
    expect report_for("{header}1,epoxy,full,100,1\n2,steel,full,100,90\n") == """
      No suspects yet: the chance of a rise is 50.0%, and it takes 95% to name any.
      Next trial: drive 1 and 2 for 36 hours each on floor steel with payload full, to look for a rise

      Build  Hours  Faults  Score  Chance
      1        100       1      -       -  no evidence
      2        100      90      -   50.0%  no evidence

      No split can be scored: no floor and payload has both a fault and two builds driven.

      """
  })
}

test "a trial can be of three builds" with scenarios {
  with_tool(() => {
    input = "{header}1,,,0,0\n2,epoxy,full,100000,5000\n3,epoxy,full,8,4\n"
    expect report_for(input).lines()[1]
      == "Next trial: drive 1, 2 and 3 for 12 hours each on floor epoxy with payload full, to narrow the span"
  })
}

test "the largest counts are reported exactly" with scenarios {
  with_tool(() => {
    input = "{header}1,a,b,9223372036854.775806,1\n2,a,b,0.000001,9223372036854775806\n"
    lines = report_for(input).lines().map(line => line.words().list().join(" "))
    expect lines[0] == "Suspect: 2 (99.9% chance)"
    expect lines.has(
      "Total 9223372036854.775806 1 0.000001 9223372036854775806 9223372036854.775807 9223372036854775807"
    )
  })
}

test "input that can't be used prints no report" with scenarios {
  with_tool(() => {
    expect run_command("x") == refused(2, "\"x\": no such file or folder")
    expect run_command("", input: "{header}1.0,epoxy,full,0,1\n")
      == refused(1, "line 2: there are faults but no driving time")
    expect run_command("", input: "{header}1.0,epoxy,full,5,1\n1.0,steel,full,5,1\n")
      == refused(1, "there have to be at least two builds to compare")
    expect run_command("", input: "{header}1.0,,,0,0\n1.1,,,0,0\n")
      == refused(1, "no build has any driving time")

    write_file("latin1.csv", concat([
      header,
      "1,béton,full,1,0\r\n\n2,b",
      [0xe9],
      "ton,full,1,0\n",
    ]))
    expect run_command("latin1.csv") == refused(1, "line 4: the text isn't UTF-8")
  })
}

test "ditto marks that would swallow a row are refused" with scenarios {
  reason = "a quote isn't closed on its line, and a lone quote may be a ditto mark"
  with_tool(() => {
    at_the_end = "build,floor,payload,hours,faults,note\n"
      + "1.1,epoxy,full,100,2,dry\n"
      + "1.2,epoxy,full,100,2,\"\n"
      + "1.3,epoxy,full,100,40,\"\n"
      + "1.4,epoxy,full,100,40,wet\n"
    expect run_command("", input: at_the_end) == refused(1, "line 3: {reason}")

    in_the_middle = "build,floor,payload,note,hours,faults\r\n"
      + "1.1,epoxy,full,dry,100,2\r\n"
      + "1.1,epoxy,full,dry,50,1\r\n"
      + "1.2,epoxy,full,\",100,2\r\n"
      + "1.3,epoxy,full,\",100,40\r\n"
      + "1.4,epoxy,full,wet,100,40\r\n"
    expect run_command("", input: in_the_middle) == refused(1, "line 4: {reason}")
  })
}

test "a note can have several lines, be a quoted quote, or begin with a comma" with scenarios {
  with_tool(() => {
    input = "build,floor,payload,hours,faults,note\n"
      + "1.1,epoxy,full,100,2,\"dry,\nthen wet\"\n"
      + "1.2,epoxy,full,100,2,\"\"\"\"\n"
      + "1.3,epoxy,full,100,40,\"\"\"\"\n"
      + "1.4,epoxy,full,100,40,\", as before\"\n"
    stdout = """
      Suspect: 1.3 (99.9% chance)
      Next trial: drive 1.2 and 1.3 for 23 hours each on floor epoxy with payload full, to confirm

      Build  Hours  Faults  Score  Chance
      1.1      100       2      -       -
      1.2      100       2    6.7   <0.1%
      1.3      100      40   17.4   99.9%  suspect
      1.4      100      40    3.5   <0.1%

      The split just before 1.3 scores highest:
                      Before          After           Used
      Floor  Payload   hours  faults  hours  faults  hours  faults
      epoxy  full        200       4    200      80    400      84
      Total              200       4    200      80    400      84

      """
    expect report_for(input) == stdout
  })
}

// The rest of this file checks whole reports against the rows that they came from.

// Every build is listed in the file, so a run's position is its place in the report.
fn file_of(runs: [Run]) -> Text {
  var input: Text = robot_header
  for run in runs {
    (place, counts) = (run.condition, run.tally)
    input.add("{names[run.build]},{place.floor},{place.payload},{counts.hours},{counts.faults},")
    input.add("{run.robot}\n")
  }

  for name in names { input.add("{name},,,0,0,\n") }
  input
}

// Returns the report's summary, its table of builds and its split, as lines with single spaces.
fn printed_parts(runs: [Run], option: Str = "") -> List<List<Text>> {
  report_for(file_of(runs), "--trial-suffix field {option}")
    .split_text("\n\n")
    .map(part => part.lines().map(line => line.words().list().join(" ")))
}

fn hours(runs: [Run]) -> Text {
  runs.sum(run => run.tally.hours).text().without_trailing_zeros()
}

fn faults(runs: [Run]) -> Int { runs.sum(run => run.tally.faults) }

fn places(runs: [Run]) -> List<Condition> { Set.of(runs.map(run => run.condition)).keys() }

fn like(runs: [Run], place: Condition) -> List<Run> {
  runs.filter(run => run.condition == place and run.tally.hours > 0)
}

fn is_telling(runs: [Run]) -> Bool {
  faults(runs) > 0 and runs.any(run => run.build != runs[0].build)
}

fn has_evidence(runs: [Run], build: Int) -> Bool {
  places(runs).any(
    place => is_telling(like(runs, place)) and like(runs, place).any(run => run.build == build)
  )
}

// Returns the first and the last suspect that the report's first line names.
fn named_suspects(line: Str, labels: [Text]) -> (Int, Int)? {
  position = match line.words().list() {
    ["Suspect:", name, ..] => (labels.find(name), labels.find(name))
    ["Suspects:", first, "to", last, ..] => (labels.find(first), labels.find(last))
    else => return none
  }

  (some(first), some(last)) = position else panic("it names a build that isn't in the file")
  (first, last)
}

// Rounds down to a tenth of a percent.
fn percent(part: Int, whole: Int) -> Text {
  tenths = min(part * 1000 / whole, 999)
  if tenths == 0 { "<0.1%" } else { "{(F64(tenths) / 10.0).to_fixed(1)}%" }
}

// The scores and weights come from `finding`, since they have their own models.
fn expect_builds(
  lines: [Text],
  labels: [Text],
  runs: [Run],
  finding: Finding,
  suspects: (Int, Int)?,
) {
  expect lines.size == 1 + labels.size
  for at, build in finding.builds {
    own = runs.filter(run => run.build == at and run.tally.hours > 0)
    var remarks = List<Text>()
    if suspects is some((first, last)) and first <= at <= last { remarks.push("suspect") }
    if not has_evidence(runs, at) {
      remarks.push(if own.is_empty() { "not driven" } else { "no evidence" })
    }

    driving = if own.is_empty() { "0 -" } else { "{hours(own)} {faults(own)}" }
    score = build.score.map(
      natural => (natural * F64(1).exp().log10()).to_fixed(1).replace("-0.0", "0.0")
    ) else "-"
    chance = if at == 0 { "-" } else { percent(build.candidate.weight, finding.total_weight()) }
    expect lines[1 + at] == "{labels[at]} {driving} {score} {chance} {remarks.join(", ")}".trim()
  }
}

fn expect_verdict(line: Str, labels: [Text], finding: Finding, suspects: Span?) {
  weights = finding.builds.map(build => build.candidate.weight)
  whole = finding.no_rise_weight + weights.sum()
  span = suspects else {
    rise = percent(weights.sum(), whole)
    expect line == "No suspects yet: the chance of a rise is {rise}, and it takes 95% to name any."
    return
  }

  held = weights[span.first..span.last + 1]
  count = if held.size == 1 { "" } else { "{held.size} builds, " }
  expect named_suspects(line, labels) == (span.first, span.last)
  expect line.ends_with(" ({count}{percent(held.sum(), whole)} chance)")
}

fn expect_next_trial(line: Str, labels: [Text], next: advice.NextTrial) {
  (builds, some(rest)) =
    line.trim_prefix("Next trial: drive ").cut_text(" for ") else panic("it has no length")
  expect builds.replace(" and ", ", ") == next.plan.builds().map(build => labels[build]).join(", ")
  expect rest.starts_with("{next.hours.with_commas()} hour")
  expect rest.contains(" each ") == (next.plan.builds().size > 1)
  expect rest.contains(
    " on floor {next.condition.floor} with payload {next.condition.payload}, to "
  )
}

fn sides(runs: [Run], build: Int) -> Text {
  groups = [
    runs.filter(run => run.build < build),
    runs.filter(run => run.build >= build),
    copy runs,
  ]
  groups.map(group => "{hours(group)} {faults(group)}").join(" ")
}

fn plain_split(labels: [Text], runs: [Run], build: Int) -> List<Text> {
  var lines: List<Text> = [
    "The split just before {labels[build]} scores highest:",
    "Before After Used",
    "Floor Payload hours faults hours faults hours faults",
  ]

  var used = List<Run>(), left_out = List<Text>()
  for place in places(runs).sorted_by(each => (each.floor, each.payload)) {
    group = like(runs, place)
    older_count = group.count(run => run.build < build)
    if 0 < older_count < group.size {
      lines.push("{place.floor} {place.payload} {sides(group, build)}")
      used.extend(group)
    } else if not group.is_empty() {
      side = if older_count > 0 { "before" } else { "after" }
      left_out.push(
        "Left out: floor {place.floor} with payload {place.payload}, driven only {side} the split "
          + "({hours(group)} h, {faults(group).with_noun("fault", "faults")})"
      )
    }
  }

  lines.push("Total {sides(used, build)}")
  lines + left_out
}

fn expect_split(lines: [Text], labels: [Text], runs: [Run], finding: Finding) {
  highest = finding.builds.filter_map(build => build.score).max() else {
    expect not places(runs).any(place => is_telling(like(runs, place)))
    expect lines
      == ["No split can be scored: no floor and payload has both a fault and two builds driven."]
    return
  }

  build = finding.builds.find_last_where(each => each.score == highest) else panic("it's one's")
  expect lines == plain_split(labels, runs, build)
}

fn plain_cut_lines(all: [PlainStretch], shown: PlainStretch) -> List<Text> {
  if shown.size == all.sum(one => one.size) { return [] }

  var cuts: Text = names[all[1].first]
  for at in 2..all.size {
    cuts.add("{if at == all.size - 1 { " and" } else { "," }} {names[all[at].first]}")
  }

  var lines: List<Text> = ["Cut before {cuts}, where the fault became less common"]
  for one in all {
    if one.first == shown.first { continue }
    end: Text = if one.size > 1 { " to {names[one.first + one.size - 1]}" } else { "" }
    lines.push(
      "Set aside: {names[one.first]}{end} "
        + "({hours(one.runs)} h, {faults(one.runs).with_noun("fault", "faults")})"
        + if one.has_suspects() { ", which has suspects too" } else { "" }
    )
  }

  lines
}

fn since_option(start: Size) -> Text {
  if start == 0 { "" } else { "--since {names[start]}" }
}

fn plain_asked_lines(runs: [Run], start: Size) -> List<Text> {
  if start == 0 { return [] }

  older = runs.filter(run => run.build < start)
  end: Text = if start > 1 { " to {names[start - 1]}" } else { "" }
  counts = "{hours(older)} h, {faults(older).with_noun("fault", "faults")}"
  ["Set aside: {names[0]}{end} ({counts}), as asked"]
}

fn expect_report(runs: [Run], start: Size = 0) {
  [summary, builds, split] =
    printed_parts(runs, since_option(start)) else panic("a report has three parts")
  whole = PlainStretch { first: 0, size: build_count, runs }.since(start)
  shown = whole.reported()
  labels = names[shown.first..shown.first + shown.size]
  finding = Finding(shown.runs, shown.size)
  expect_verdict(summary[0], labels, finding, shown.suspects())
  expect_next_trial(summary[1], labels, advice.next_trial(finding))
  expect summary[2..] == plain_asked_lines(runs, start) + plain_cut_lines(whole.cut_up(), shown)
  expect_builds(builds, labels, shown.runs, finding, named_suspects(summary[0], labels))
  expect_split(split, labels, shown.runs, finding)
}

type FewSamples = List<Sample> where it.size <= 16

test "the printed report agrees with the file's rows" (samples: FewSamples) with scenarios {
  runs = runs_of(samples)
  if runs.all(run => run.tally.hours == 0) { return }
  with_tool(() => expect_report(runs))
}

// Generated samples seldom have several falls, so this starts from a rate that keeps halving.
test "the printed report agrees with the rows of a file with falls" (
  halvings: [Bool; build_count],
  extra: [Sample; 2],
) with scenarios {
  falling = List.filled_by(build_count, at => {
    samples.run(at, :epoxy_full, 100, 3200 >> halvings[..at].count(halves => halves))
  })

  with_tool(() => expect_report(falling + runs_of(extra[..each(0, 1, 2)])))
}

fn is_driven_from(runs: [Run], start: Size) -> Bool {
  runs.any(run => run.build >= start and run.tally.hours > 0)
}

type LaterStart = Int where 1 <= it < build_count - 1

test "the printed report from a later start agrees with the file's rows" (
  samples: FewSamples,
  start: LaterStart,
) with scenarios {
  runs = runs_of(samples)
  if not is_driven_from(runs, start) { return }
  with_tool(() => expect_report(runs, start))
}

// Starts from the report that the file gets with no column of robots named, once its bad robots'
// rows are zero.
fn plain_robot_report(runs: [Run], start: Size = 0) -> List<List<Text>> {
  var robot_names = List<Text>(), lines = List<Text>()
  for bad in plain_robots.bad_robots(runs) {
    own = plain_robots.runs_by(runs, bad.name)
    robot_names.push(bad.name)
    lines.push(
      "Bad robot: {bad.name} ({hours(own)} h, {faults(own).with_commas()} faults), set aside for "
        + "{bad.shared_faults.with_commas()} faults where its peers' rates give "
        + "{bad.expected_tenths / 10}.{bad.expected_tenths % 10}"
    )
  }

  kept = plain_robots.zeroed(runs, robot_names)
  shown = PlainStretch { first: 0, size: build_count, runs: kept }.since(start).reported()
  if plain_robots.caution(shown) is some(name) {
    robot_names.push(name)
    lines.push("Caution: without robot {name}, these builds would have no suspects")
  }

  var report = printed_parts(kept, since_option(start))
  report[0][1] += match robot_names {
    [] => ""
    [only] => ", without robot {only}"
    else => {
      last = robot_names.size - 1
      ", without robots {robot_names[..last].join(", ")} and {robot_names[last]}"
    }
  }

  for at, line in lines { report[0].insert(2 + at, line) }
  for at in 0..shown.size {
    if runs.any(run => run.build == shown.first + at and run.tally.hours > 0) {
      report[1][1 + at] = report[1][1 + at].replace("not driven", "driven only by bad robots")
    }
  }

  report
}

test "the report on a fleet is that of the file without its bad robots' driving" with scenarios {
  var rng = random.new(4), cautions_with_cuts = 0, emptied_with_cuts = 0
  with_tool(() => {
    for _ in 0..150 {
      runs = samples.fleet_history(edit rng)
      report = printed_parts(runs, "--robot-column robot")
      expect report == plain_robot_report(runs)
      if report[0].any(line => line.starts_with("Cut before")) {
        cautions_with_cuts += report[0].count(line => line.starts_with("Caution"))
        emptied_with_cuts += report[1].count(line => line.ends_with("only by bad robots"))
      }
    }
  })

  expect cautions_with_cuts > 0 and emptied_with_cuts > 0
}

test "from a later start, a fleet has the whole file's bad robots and its own caution"
    with scenarios {
  var rng = random.new(5), cautions = 0, cuts = 0, bad_before_start = 0
  with_tool(() => {
    for _ in 0..100 {
      (runs, start) = (samples.fleet_history(edit rng), rng.between(1, build_count - 2))
      bad = plain_robots.bad_robots(runs).map(robot => robot.name)
      if not is_driven_from(plain_robots.zeroed(runs, bad), start) { continue }

      report = printed_parts(runs, "--robot-column robot {since_option(start)}")
      expect report == plain_robot_report(runs, start)
      cautions += report[0].count(line => line.starts_with("Caution"))
      cuts += report[0].count(line => line.starts_with("Cut before"))
      bad_before_start += runs.count(
        run => run.build < start and run.tally.faults > 0 and bad.has(run.robot)
      )
    }
  })

  expect cautions > 0 and cuts > 0 and bad_before_start > 0
}

// Draws a history with no noise, in which each floor has a few neighboring builds, and a rise of
// its own size, at a build of its own. Some floors have several payloads that go the same way.
fn uneven_rises(edit rng: random.Rng) -> List<Run> {
  var runs = List<Run>()
  for floor in 0..rng.between(2, 3) {
    culprit = rng.between(1, build_count - 1)
    (rise, payload_count) = ([2, 5, 10][rng.below(3)], [1, 1, 8][rng.below(3)])
    for build in max(culprit - 2, 0)..min(culprit + 2, build_count) {
      length = [0, 200, 1000, 1000][rng.below(4)]
      count = length / 50 * if build < culprit { 1 } else { rise }
      for payload in 0..payload_count {
        condition = Condition { floor: "hall{floor}", payload: "{payload}kg" }
        runs.push(Run { ..samples.run(build, :epoxy_full, Hours(length), count), condition })
      }
    }
  }

  runs
}

fn has_a_rise(runs: [Run]) -> Bool {
  runs.any(older => runs.any(newer => {
    older.condition == newer.condition
      and older.build < newer.build
      and older.tally.faults * newer.tally.hours.units
        < newer.tally.faults * older.tally.hours.units
  }))
}

test "wherever rates rise, one of them rose among the suspects" with scenarios {
  var rng = random.new(6), named = 0, wrong = 0
  with_tool(() => {
    for _ in 0..400 {
      runs = uneven_rises(edit rng)
      if not is_driven_from(runs, 0) { continue }

      (first, last) = named_suspects(printed_parts(runs)[0][0], names) else continue
      named += 1
      if not has_a_rise(runs.filter(run => first - 1 <= run.build <= last)) { wrong += 1 }
    }
  })

  expect named >= 300
  expect wrong == 0
}

test "the printed report agrees with the rows of a file with uneven rises" with scenarios {
  var rng = random.new(7)
  with_tool(() => {
    for _ in 0..200 {
      (runs, start) = (uneven_rises(edit rng), rng.below(2))
      if is_driven_from(runs, start) { expect_report(runs, start) }
    }
  })
}
