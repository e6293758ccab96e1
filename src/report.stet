// Words the verdict for the person who ran the trials.
import unicode
import ./accounts { Account, LeftOut, Sides }
import ./advice { NextTrial }
import ./findings { Build, Finding, confidence_percent }
import ./odds
import ./robots { BadRobot }
import ./spans { Span }
import ./stretches { Division }
import ./tally { Hours, Tally }
import ./trials { Condition }
import ./verdicts { Verdict }

// What there is to say about robots, which is nothing unless their column was named.
pub data RobotNotes {
  bad: List<BadRobot>,
  builds_driven_by_bad: Set<Size>,  // by position in the whole history
  rests_on: Text?,                  // the robot to print a caution about
}

fn hours_text(hours: Hours) -> Text { hours.text().without_trailing_zeros() }

fn cells(counts: Tally) -> List<Text> { [hours_text(counts.hours), "{counts.faults}"] }

fn tally_text(counts: Tally) -> Text {
  "{hours_text(counts.hours)} h, {counts.faults.with_noun("fault", "faults")}"
}

fn condition_text(condition: Condition) -> Text {
  "floor {condition.floor} with payload {condition.payload}"
}

// Rounds down, so that it never overstates the evidence, and never says 0% or 100%.
fn chance_text(weight: Int, total_weight: Int) -> Text {
  tenths = weight.mul_div(1000, total_weight, :down) else panic("a part is at most the whole")
  match tenths {
    0 => "<0.1%"
    1000 => "99.9%"
    else => "{tenths / 10}.{tenths % 10}%"
  }
}

fn verdict_text(labels: [Text], verdict: Verdict) -> Text {
  finding = verdict.finding
  span = verdict.suspects else {
    rise = finding.weight_of(Span { first: 0, last: labels.size - 1 })
    return "No suspects yet: the chance of a rise is {chance_text(rise, finding.total_weight())}, "
      + "and it takes {confidence_percent}% to name any.\n"
  }

  chance = chance_text(finding.weight_of(span), finding.total_weight())
  if span.size() == 1 { return "Suspect: {labels[span.first]} ({chance} chance)\n" }
  "Suspects: {labels[span.first]} to {labels[span.last]} ({span.size()} builds, {chance} chance)\n"
}

// Returns "a", "a and b" or "a, b and c".
fn list_text(names: [Text]) -> Text {
  last = names.size - 1
  if last == 0 { names[0] } else { "{names[..last].join(", ")} and {names[last]}" }
}

fn next_trial_text(labels: [Text], next: NextTrial) -> Text {
  builds = next.plan.builds().map(build => labels[build])
  hours = next.hours.with_noun("hour", "hours") + if builds.size > 1 { " each" } else { "" }
  purpose = match next.plan {
    :narrow(_, _, _) | :single_out(_, _) => "narrow the span"
    :confirm(_, _) => "confirm"
    :look(_, _) => "look for a rise"
  }

  "drive {list_text(builds)} for {hours} on {condition_text(next.condition)}, to {purpose}"
}

fn without_text(notes: RobotNotes) -> Text {
  var robot_names = notes.bad.map(robot => robot.name)
  if notes.rests_on is some(name) { robot_names.push(name) }
  if robot_names.is_empty() { return "" }
  ", without {if robot_names.size == 1 { "robot" } else { "robots" }} {list_text(robot_names)}"
}

fn bad_robot_text(robot: BadRobot) -> Text {
  faults = robot.shared.sum(group => group.own.faults).with_noun("fault", "faults")
  tenths = odds.expected_tenths(robot.shared).decimal().pad_start(2, '0')
  point = tenths.size - 1
  "Bad robot: {robot.name} ({tally_text(robot.total)}), set aside for {faults} "
    + "where its peers' rates give {tenths[..point]}.{tenths[point..]}\n"
}

fn robots_text(notes: RobotNotes) -> Text {
  bad_lines = notes.bad.map(bad_robot_text).join("")
  name = notes.rests_on else return bad_lines
  "{bad_lines}Caution: without robot {name}, these builds would have no suspects\n"
}

fn remarks(build: Build, is_suspect: Bool, had_bad_robot: Bool) -> Text {
  var found = List<Text>()
  if is_suspect { found.push("suspect") }
  if not build.driving.is_driven() {
    found.push(if had_bad_robot { "driven only by bad robots" } else { "not driven" })
  } else if not build.candidate.has_evidence {
    found.push("no evidence")
  }

  found.join(", ")
}

// Scores are shown as powers of ten, which are easier to read than natural logs.
fn score_text(score: F64?) -> Text {
  natural = score else return "-"
  text = (natural / F64(10).ln()).to_fixed(1)
  if text == "-0.0" { "0.0" } else { text }
}

fn build_table(labels: [Text], verdict: Verdict, had_bad_robot: fn(Size) -> Bool) -> Text {
  total_weight = verdict.finding.total_weight()
  var rows: List<List<Text>> = [["Build", "Hours", "Faults", "Score", "Chance"]]
  for at, build in verdict.finding.builds {
    var row: List<Text> = [labels[at]]
    row += if build.driving.is_driven() { cells(build.driving) } else { ["0", "-"] }
    row.push(score_text(build.score))
    row.push(if at == 0 { "-" } else { chance_text(build.candidate.weight, total_weight) })
    is_suspect = verdict.suspects is some(span) and span.first <= at <= span.last
    remark = remarks(build, is_suspect, had_bad_robot(at))
    if not remark.is_empty() { row.push(remark) }
    rows.push(row)
  }

  unicode.format_table(rows, [:left, :right, :right, :right, :right])
}

fn sides_row(floor: Str, payload: Str, sides: Sides) -> List<Text> {
  names: List<Text> = [floor, payload]
  names + cells(sides.before) + cells(sides.after) + cells(sides.total)
}

fn left_out_text(line: LeftOut) -> Text {
  "Left out: {condition_text(line.condition)}, driven only {line.side.name} the split "
    + "({tally_text(line.total)})\n"
}

fn split_table(label: Str, account: Account) -> Text {
  var rows: List<List<Text>> = [
    ["", "", "Before", "", "After", "", "Used"],
    ["Floor", "Payload", "hours", "faults", "hours", "faults", "hours", "faults"],
  ]

  for row in account.used {
    rows.push(sides_row(row.condition.floor, row.condition.payload, row.sides))
  }

  rows.push(sides_row("Total", "", account.used_total))
  grid = unicode.format_table(rows, [:left, :left, :right, :right, :right, :right, :right, :right])
  left_out = account.left_out.map(left_out_text).join("")
  "The split just before {label} scores highest:\n{grid}{left_out}"
}

fn likeliest_split_text(labels: [Text], finding: Finding) -> Text {
  build = finding.likeliest()
    else return "No split can be scored: no floor and payload has both a fault and two builds driven.\n"

  split_table(labels[build], Account(finding.series, build))
}

fn set_aside_text(all_labels: [Text], span: Span, total: Tally, remark: Str) -> Text {
  oldest = all_labels[span.first]
  builds = if span.size() == 1 { oldest } else { "{oldest} to {all_labels[span.last]}" }
  "Set aside: {builds} ({tally_text(total)}){remark}\n"
}

fn before_start_text(all_labels: [Text], division: Division) -> Text {
  start = division.stretches[0].span.first
  if start == 0 { return "" }
  older = Span { first: 0, last: start - 1 }
  set_aside_text(all_labels, older, division.before_start, ", as asked")
}

fn cuts_text(all_labels: [Text], division: Division) -> Text {
  cuts = division.stretches[1..].map(stretch => all_labels[stretch.span.first])
  if cuts.is_empty() { return "" }

  var text = "Cut before {list_text(cuts)}, where the fault became less common\n"
  for at, stretch in division.stretches {
    if at == division.reported { continue }
    remark = if stretch.has_suspects { ", which has suspects too" } else { "" }
    text.add(set_aside_text(all_labels, stretch.span, stretch.total, remark))
  }

  text
}

pub fn write(
  all_labels: [Text],
  division: Division,
  robot_notes: RobotNotes,
  next: NextTrial,
) -> Text {
  span = division.stretches[division.reported].span
  labels = all_labels[span.first..span.last + 1]
  summary = verdict_text(labels, division.verdict)
    + "Next trial: {next_trial_text(labels, next)}{without_text(robot_notes)}\n"
    + robots_text(robot_notes)
    + before_start_text(all_labels, division)
    + cuts_text(all_labels, division)
  builds = build_table(
    labels,
    division.verdict,
    at => robot_notes.builds_driven_by_bad.has(span.first + at),
  )
  "{summary}\n{builds}\n{likeliest_split_text(labels, division.verdict.finding)}"
}
