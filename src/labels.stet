// Puts build labels in order, oldest first.
//
// strverscmp puts a label before any longer one that begins with it, so 2.4 would come before
// 2.4-rc1. To correct that, a label is cut before each trial suffix. strverscmp compares the parts,
// and the label that runs out of parts first is the later one.
import unicode
import ./versions { Versions }

const usual_trial_words: List<Text> = [
  "alpha", "beta", "dev", "nightly", "pre", "prerelease", "preview", "rc", "snapshot", "test",
  "testing", "trial",
]

const letters = ascii_set_where(byte => byte.is_letter())

// What comes straight after a + names a build of the release, as in 2.4+test.
fn is_separator(char: Char) -> Bool {
  char != '+' and (char.is_space() or unicode.is_punctuation_or_symbol(char))
}

fn trim_separators(text: Str) -> Str { unicode.trim_where(text, is_separator) }
fn trim_end_separators(text: Str) -> Str { unicode.split_suffix_where(text, is_separator).0 }

// The parts of v2.4-RC.1 are "v2.4" and "rc1".
data Label { text: Text, parts: List<Text> }

// Returns where each trial word starts and ends. A word before the first digit is part of the
// product's name, as in amr-test-2.4, unless it follows one of `named_releases`, as in orion-rc1.
fn find_trial_words(
  text: Str,
  trial_words: [Text],
  named_releases: Set<Text>,
) -> List<(Size, Size)> {
  first_digit = text.bytes.find_where(byte => byte.is_digit()) else text.size
  var found = List<(Size, Size)>(), at = 0
  while at < text.size {
    end = text.bytes.skip(at, letters)
    if end == at {
      at += 1
      continue
    }

    is_whole = text.bytes.decode_char(end) is not some((next, _)) or not unicode.is_letter(next)
    if at > 0 and is_whole and trial_words.any(word => word.equals_no_case_ascii(text[at..end])) {
      release = trim_end_separators(text[..at])
      is_set_apart = release.size < at or text[at - 1].is_digit()
      follows_release = at > first_digit or not found.is_empty() or named_releases.has(release)
      if is_set_apart and follows_release { found.push((at, end)) }
    }

    at = end
  }

  found
}

// Joins a trial word to what follows it. If that isn't a number, a dash takes the number's place,
// since strverscmp puts a dash before any digit.
fn trial_part(word: Str, following: Str) -> Text {
  rest = trim_separators(following)
  if rest.get(0) is some(byte) and byte.is_digit() { "{word}{rest}" } else { "{word}-{rest}" }
}

fn Label.new(text: Str, trial_words: [Text], named_releases: Set<Text>) -> Label {
  claim result.text == text

  found = find_trial_words(text, trial_words, named_releases)
  if found.is_empty() { return Label { text, parts: [text] } }

  var parts = List<Text>(), word = "", from = 0
  for (start, end) in found {
    // The first part has to stay as its release is spelled, even if that begins with a separator.
    between = text[from..start]
    parts.push(if from == 0 { trim_end_separators(between) } else { trial_part(word, between) })
    word = text[start..end].lower_ascii()
    from = end
  }

  parts.push(trial_part(word, text[from..]))
  Label { text, parts }
}

fn Label.is_before(self, other: Label) -> Bool {
  // A trial build comes before the release that it's a trial of, whatever C would say.
  claim if @parts.size > other.parts.size and @parts[..other.parts.size] == other.parts { result }
  claim if @parts.size < other.parts.size and other.parts[..@parts.size] == @parts { not result }

  for at in 0..min(@parts.size, other.parts.size) {
    if @parts[at] != other.parts[at] { return Versions.is_before(@parts[at], other.parts[at]) }
  }

  if @parts.size != other.parts.size { return @parts.size > other.parts.size }

  // These are two spellings, such as 2.4-rc1 and 2.4RC1. The file's order mustn't decide.
  Versions.is_before(@text, other.text)
}

// Returns the labels that have no number, as they're spelled before a suffix.
fn named_releases_of(builds: [Text]) -> Set<Text> {
  var names = Set<Text>()
  for build in builds {
    if not build.bytes.any(byte => byte.is_digit()) { names.add(trim_end_separators(build)) }
  }

  names
}

// `extra_trial_words` mark a trial build too, as "field" does in 2.4-field3.
pub fn oldest_first(builds: [Text], extra_trial_words: [Text]) -> List<Text> {
  claim is_permutation(result, builds)

  trial_words = usual_trial_words + extra_trial_words
  named_releases = named_releases_of(builds)
  var labels = builds.map(build => Label(build, trial_words, named_releases))
  labels.sort_with((a, b) => a.is_before(b))
  labels.map(label => label.text)
}
