// Guesses what a file is from its name. A guess only fills in a form, which a person then checks,
// and it leaves a field blank when in doubt.
import ./deal { Deal }
import ./entries { TypedExtent }
import ./period { Period, year_of }
import ./records { CompanyId }
import ./spellings
import ./splitting { words_alone, words_and_dashes }
import ./typed_period

pub data Guess { subject: Text, extent: TypedExtent }

pub fn from_name(deal: Deal, file_name: Str) -> Guess { Guesser.of(deal).guess(file_name) }

// The words in a deal's names, which are found once for all of a sheet's rows.
pub type Guesser {
  ids: List<CompanyId>,
  names: List<List<Text>>,  // These are in the order of `ids`.
  subjects: List<Subject>,
  subject_words: Set<Text>,
}

data Subject { name: Text, stems: List<Text> }

pub fn Guesser.of(deal: Deal) -> Guesser {
  subjects = spellings.subjects(deal)
  Guesser {
    ids: deal.room.companies.map(company => company.id),
    names: deal.room.companies.map(company => words_alone(company.name)),
    subjects: subjects.map(name => Subject { name, stems: words_alone(name).map(stem) }),
    subject_words: Set.of(subjects.flat_map(words_alone)),
  }
}

pub fn Guesser.guess(self, file_name: Str) -> Guess {
  seen = words_alone(file_name)
  var companies = List<CompanyId>()
  for at, name in @names {
    if is_named(name, @names, @subject_words, seen) { companies.push(@ids[at]) }
  }

  extent = TypedExtent { companies, months: period(file_name)?.text() else "" }
  Guess { subject: subject(@subjects, seen.map(stem)), extent }
}

// A company is known by its whole name, or by a first word that's in no other name or subject.
fn is_named(name: [Text], all: [List<Text>], subject_words: Set<Text>, seen: [Text]) -> Bool {
  first = name.first() else return false
  is_own = all.count(other => other.has(first)) == 1 and not subject_words.has(first)
  if is_own and first.size > 3 { return seen.has(first) }

  // "Acme UK" doesn't name Acme, if there's an Acme UK Ltd.
  is_part_of_another = all.any(other => {
    name.all(word => other.has(word)) and other.any(word => seen.has(word) and not name.has(word))
  })

  " {seen.join(" ")} ".contains(" {name.join(" ")} ") and not is_part_of_another
}

// The one subject that has the most of its words in the name, if that's all of them.
fn subject(known: [Subject], seen_stems: [Text]) -> Text {
  scores = known.map(it => it.stems.count(word => seen_stems.has(word)))
  best = scores.max() else 0
  if best == 0 or scores.count(score => score == best) > 1 { return "" }
  found = known[scores.find(best) else panic("the best score is one of them")]
  if found.stems.size == best { found.name } else { "" }
}

fn stem(word: Str) -> Text { word.strip_suffix("s") else word }

// All that the name says about time has to be in one run of words, which reads as a period.
// Otherwise the 2024 of "March payroll 2024" would pass for the whole year.
fn period(file_name: Str) -> Period? {
  // A browser numbers the copies of a download, as in "2024 (1)".
  var name: Text = file_name
  for number in 1..100 { name = name.replace("({number})", " copy ") }

  var runs: List<List<Text>> = [[]]
  for word in words_and_dashes(name) {
    if may_say_when(word) { runs[runs.size - 1].push(word) } else { runs.push([]) }
  }

  [run] = runs.filter(it => not it.all(typed_period.is_range_sign)) else return none

  // A lone digit is more likely to count copies than months, and 1099 is a form and not a year.
  if run.any(word => word.size == 1 and word != "-") { return none }
  found = try typed_period.read_words(without_outer_dashes(run))
  if 1980 <= year_of(found.first) and year_of(found.last) < 2100 { found } else { none }
}

// This includes words that can't be read, but which mean that a year beside them isn't all there.
fn may_say_when(word: Str) -> Bool {
  is_version = word.strip_prefix("v")?.parse_digits(10) is not none
  typed_period.is_date_word(word)
    or word is "fy" | "fiscal" | "half" | "quarter" | "week" | "part" | "ytd"
    or (word.bytes.any(byte => byte.is_digit()) and not is_version)
}

// In "payroll-2024-tern", the dashes only stand for spaces.
fn without_outer_dashes(run: [Text]) -> [Text] {
  first = run.find_where(word => word != "-") else return []
  last = run.find_last_where(word => word != "-") else return []
  run[first..=last]
}
