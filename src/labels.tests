import random

fn expect_order(builds: List<Text>, extra_trial_words: List<Text> = []) {
  var rng = random.new(1), shuffled = builds.reversed()
  for _ in 0..10 {
    expect oldest_first(shuffled, extra_trial_words) == builds
    rng.shuffle(edit shuffled)
  }
}

test "numbers go by their value" { expect_order(["2.4", "2.4.1", "2.9", "2.10", "10.0"]) }

test "trial builds come between the last release and their own" {
  expect_order([
    "2.3.9", "2.4.0-alpha", "2.4.0-beta2", "2.4.0-rc", "2.4.0-rc2", "2.4.0-rc10", "2.4.0", "2.4.1",
  ])
}

test "a trial with no number comes before the numbered ones, though its label goes on" {
  expect_order(["fw-2.4-rc", "fw-2.4-rc.bin", "fw-2.4-rc-x86", "fw-2.4-rc2.bin"])
}

test "a date after a trial word is the trial's number" {
  expect_order(["2.4-beta2-20260112", "2.4-beta.3", "2.4-beta-20260105"])
}

test "a suffix's case and separators don't matter" {
  expect_order(["v3~beta1", "v3-RC1", "v3.rc.2", "v3rc3", "v3_Rc-4", "v3 rc 5", "v3"])
}

test "two spellings of one trial build keep strverscmp's order" {
  expect_order(["2.4-rc1", "2.4RC1", "2.4-rc2"])
}

test "other suffixes stay after the release" {
  expect_order(["2.4-rc1", "2.4", "2.4+test", "2.4-device", "2.4-hotfix1-rc1", "2.4-hotfix1"])
}

test "a trial word in the product's name changes nothing" {
  expect_order(["test-rig-9-rc1", "test-rig-9", "test-rig-10"])
  expect_order(["amr2-test-1.9", "amr2-test-1.10-rc1", "amr2-test-1.10"])
  expect_order(["fw-2.3", "fw-beta-2.4", "é1-rc1", "é1", "é1é"])
}

test "a release with a name and no number comes after its trial builds" {
  expect_order(["orion-beta", "orion-rc9", "orion-RC10", "orion", "pluto-rc1", "pluto"])
  expect_order(["prototype-dev-rc1", "prototype-dev", "prototype"])
}

test "a trial word can follow a bracket, a slash or a word processor's dash" {
  expect_order(["2.3", "2.4 (beta)", "2.4/rc1", "2.4–rc2", "2.4\u{a0}rc3", "2.4 [rc4]", "2.4"])
  expect_order(["15.2(3)", "15.2(4)-rc1", "15.2(4)rc2", "15.2(4)", "15.2(10)"])
}

test "a label can begin with a separator" {
  expect_order([".8", ".9-rc1", ".9", ".10"])
  expect_order(["_2.3", "_2.4-rc1", "_2.4"])
}

test "a word that goes on in another alphabet isn't a trial word" {
  expect_order(["2.4-rc–1", "2.4", "2.4-testé"])
}

// These are spelled out again so that a change to the program's list is noticed.
const documented_words: List<Text> = [
  "alpha", "beta", "dev", "nightly", "pre", "prerelease", "preview", "rc", "snapshot", "test",
  "testing", "trial",
]

test "the trial words are those in README.md" { expect usual_trial_words == documented_words }

test "each trial word counts in either case and after any separator" {
  for word in documented_words {
    for separator in ["", "-", ".", "_", "~", " "] {
      for suffix in [word[..], word.upper_ascii()] {
        expect oldest_first(["2.4", "2.4{separator}{suffix}", "2.3"], [])
          == ["2.3", "2.4{separator}{suffix}", "2.4"]
      }
    }
  }
}

test "the user can add trial words" {
  expect_order(["2.4", "2.4-field3"])
  expect_order(["2.4-field3", "2.4-rc1", "2.4"], ["Field"])
}

table Piece | text: Str {
  zero      | "0"
  one       | "1"
  nine      | "9"
  point     | "."
  dash      | "-"
  candidate | "rc"
  capitals  | "RC"
  beta      | "beta"
  other     | "p"
  accent    | "é"
}

fn spelled(pieces: [Piece]) -> Text { pieces.map(piece => piece.text).join("") }

fn is_older(a: Str, b: Str, builds: [Text] = []) -> Bool {
  names = named_releases_of(builds)
  Label(a, usual_trial_words, names).is_before(Label(b, usual_trial_words, names))
}

type Spellings = List<List<Piece>> where it.size <= 12

test "any labels have one order" (spellings: Spellings) {
  builds = oldest_first(Set.of(spellings.map(pieces => spelled(pieces))).keys(), [])
  for i, a in builds {
    for j, b in builds { expect is_older(a, b, builds) == (i < j) }
  }
}

test "any release comes after its candidate" (front: List<Piece>, back: List<Piece>, number: u8) {
  release = "{spelled(front)}1{spelled(back)}"
  expect is_older("{release}-rc{number}", release)
}

// All of ASCII's punctuation but +, and some that comes from word processors.
const marks = `!"#$%&'()*,-./:;<=>?@[\]^_{|}~` + "` \u{a0}\u{2011}–—·（"

fn mark_from(at: u8) -> Char { marks.char_list()[Int(at) % marks.char_count()] }

test "however a release is spelled, it comes after itself with a trial suffix" (
  pieces: List<Piece>,
  word_at: WordAt,
  mark_at: u8,
  ending: List<Piece>,
) {
  release = spelled(pieces) + each("p", "é", "1")
  mark = mark_from(mark_at)
  trial = "{release}{mark}{documented_words[word_at]}" + each("", "1{spelled(ending)}")
  expect oldest_first([release, trial], []) == [trial, release]
}

data Trial { number: u8?, mark_before: u8?, mark_after: u8, ending: List<Piece> }

fn Trial.label(self, word: Str, first_letter: Str) -> Text {
  before = @mark_before.map(at => "{mark_from(at)}") else ""
  number = @number.map(value => "{value}") else ""
  "2.4-{word}{before}{number}{mark_from(@mark_after)}{first_letter}{spelled(@ending)}"
}

test "one word's trials go by their numbers, with no number first, however their labels go on" (
  word_at: WordAt,
  a: Trial,
  b: Trial,
) {
  if a.number == b.number { return }

  first_letter = each("a", "Z", "é", "+")
  in_order = [a, b].sorted_by(trial => (trial.number is not none, trial.number else 0))
  expect_order(in_order.map(trial => trial.label(documented_words[word_at], first_letter)))
}

test "with no trial words at all, the order is strverscmp's" (a: List<Piece>, b: List<Piece>) {
  (first, second) = (spelled(a), spelled(b))
  expect Label(first, [], Set()).is_before(Label(second, [], Set()))
    == Versions.is_before(first, second)
}

// However these are joined, they make no trial suffix. The words all come close to one.
table PlainPiece | text: Str {
  zero           | "0"
  one            | "1"
  nine           | "9"
  point          | "."
  dash           | "-"
  hotfix         | "hotfix"
  starts_alike   | "device"
  ends_alike     | "src"
  cut_short      | "bet"
  after_plus     | "+test"
}

test "labels with no trial word keep strverscmp's order" (
  a: List<PlainPiece>,
  b: List<PlainPiece>,
) {
  first = "1{a.map(piece => piece.text).join("")}"
  second = "1{b.map(piece => piece.text).join("")}"
  expected = if Versions.is_before(second, first) { [second, first] } else { [first, second] }
  expect oldest_first([first, second], []) == expected
}

// This runs past 9, where the order of digits and the order of numbers part.
type Number = Int where 8 <= it <= 11
type WordAt = Int where 0 <= it < documented_words.size

data Version { major: Number, minor: Number, trial: (WordAt, Number)? }

fn Version.label(self, product: Str) -> Text {
  release = "{product}{@major}.{@minor}"
  (word_at, number) = @trial else return release
  "{release}-{documented_words[word_at]}{number}"
}

// The words are in alphabetical order, and a release comes after all of them.
fn Version.age(self) -> (Int, Int, Int, Int) {
  (word_at, number) = @trial else return (@major, @minor, documented_words.size, 0)
  (@major, @minor, word_at, number)
}

type Releases = List<Version> where it.size <= 16

test "versions go by their numbers, then by their trial suffixes" (versions: Releases) {
  product = each("", "v", "_", "test-rig-", "amr2 ")
  expect oldest_first(versions.map(version => version.label(product)), [])
    == versions.sorted_by(version => version.age()).map(version => version.label(product))
}
