// Guesses what a file is from its name. A guess only fills in a form, which a person then checks,
// and it leaves a field blank when in doubt.
import ./deal { Deal }
import ./entries { TypedExtent }
import ./period { Period, year_of }
import ./records { Company }
import ./typed_period

pub data Guess { subject: Text, extent: TypedExtent }

pub fn from_name(deal: Deal, file_name: Str) -> Guess {
  seen = words(file_name)
  companies = deal.room.companies.filter(company => is_named(company, deal.room.companies, seen))
  extent = TypedExtent {
    companies: companies.map(it => it.id),
    months: period(file_name)?.text() else "",
  }

  Guess { subject: subject(entries.subjects(deal), seen), extent }
}

fn words(name: Str) -> List<Text> { typed_period.words(name).filter(word => word != "-") }

// A company is known by its whole name, or by a first word that no other company's name has.
fn is_named(company: Company, all: [Company], seen: [Text]) -> Bool {
  name = words(company.name)
  first = name.first() else return false
  is_own = all.count(other => words(other.name).has(first)) == 1
  if is_own and first.size > 3 { seen.has(first) } else { name.all(word => seen.has(word)) }
}

// The one subject that has the most of its words in the name.
fn subject(known: [Text], seen: [Text]) -> Text {
  scores =
    known.map(name => words(name).count(word => seen.any(other => stem(other) == stem(word))))
  best = scores.max() else 0
  if best == 0 or scores.count(score => score == best) > 1 { return "" }
  known[scores.find(best) else panic("the best score is one of them")]
}

fn stem(word: Str) -> Str { word.strip_suffix("s") else word }

// The one run of date words that reads as a period. A number such as 1099 is a form and not a year.
fn period(file_name: Str) -> Period? {
  // These signs end a run, so that "2024 (1)" isn't January, nor "2022 & 2024" three years.
  var separated: Text = file_name
  for sign in ["(", ",", ";", "&", "+"] { separated = separated.replace(sign, " and ") }

  var runs: List<List<Text>> = [[]]
  for word in typed_period.words(separated) {
    if typed_period.is_date_word(word) { runs[runs.size - 1].push(word) } else { runs.push([]) }
  }

  periods = runs.filter_map(run => typed_period.read_words(without_outer_dashes(run)))
  match periods.filter(it => 1980 <= year_of(it.first) and year_of(it.last) < 2100) {
    [only] => only
    else => none
  }
}

// In "payroll-2024-tern", the dashes only stand for spaces.
fn without_outer_dashes(run: [Text]) -> [Text] {
  first = run.find_where(word => word != "-") else return []
  last = run.find_last_where(word => word != "-") else return []
  run[first..=last]
}
