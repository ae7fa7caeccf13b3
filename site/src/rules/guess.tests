import random
import ./example
import ./fixtures { companies_named, forest, payroll_request }
import ./period
import ./records { Request }

fn guessed(file_name: Str) -> Text {
  guess = from_name(example.harbourline(), file_name)
  "{guess.subject}|{guess.extent.companies.map(id => "{Int(id)}").join(",")}|{guess.extent.months}"
}

test "a file's name gives its subject, companies and months" {
  expect guessed("Payroll_Puffin_2026-Q4.pdf") == "Payroll|4|Oct–Dec 2026"
  expect guessed("tern + kestrel bank statement jul-aug 2026 v2.zip")
    == "Bank statements|2,3|Jul–Aug 2026"
  expect guessed("2023-01 to 2025-06 SALTMARSH insurance.xlsx") == "Insurance|5|Jan 2023 – Jun 2025"
}

test "whatever is in doubt is left blank" {
  for name in [
    "scan0001.pdf",
    "",
    "Form 1099.pdf",
    "Export 2026-03-09.csv",
    "2024 and 2026.pdf",
    "VAT or payroll",
  ] {
    expect guessed(name) == "||"
  }
}

test "a copy's number isn't a month, and a list of years isn't a range" {
  expect guessed("VAT 2024 (1).pdf") == "VAT||Jan–Dec 2024"
  expect guessed("VAT 2022 & 2024.pdf") == "VAT||"
}

test "a file for a part of a year isn't taken for the whole year" {
  name = each(
    "March payroll 2024.pdf",
    "Q1 payroll 2024.pdf",
    "Payroll 1Q 2024.pdf",
    "Payroll March 15 2024.pdf",
    "Payroll 03-15-2024.pdf",
    "Payroll Dec 1, 2024.pdf",
    "Payroll 2024 except March.pdf",
    "Payroll 2023-24.pdf",
    "Payroll FY 2024.pdf",
    "Payroll first half 2024.pdf",
    "Payroll 2024 part 2.pdf",
  )
  expect guessed(name) == "Payroll||"
  expect guessed("Payroll 2024 (Q1).pdf") == "Payroll||Jan–Mar 2024"
}

test "a day, a week or a copy's number isn't taken for a month" {
  name = each("Payroll 2024-03-15.pdf", "Payroll week 12 2024.pdf", "Payroll 2024 2.pdf")
  expect guessed(name) == "Payroll||"
}

type MonthNumber = Int where 1 <= it <= 12
type Day = Int where 1 <= it <= 28

fn guessed_months(pieces: [Text], separator: Str) -> Text {
  from_name(forest([]), "{pieces.join(separator)}.pdf").extent.months
}

test "however a name is laid out, its months are guessed rightly or left blank" (
  number: MonthNumber,
  day: Day,
  seed: u32,
) {
  var dice = random.new(seed)
  month = Period { first: 2024 * 12 + number - 1, last: 2024 * 12 + number - 1 }
  quarter = Period { first: month.first / 3 * 3, last: month.first / 3 * 3 + 2 }
  ways: List<(Text, Period)> = [
    (period.month_names[number - 1], month),
    (number.zero_pad(2), month),
    ("Q{(number + 2) / 3}", quarter),
  ]

  for (part, meant) in ways {
    for separator in [" ", "_", "-", " - ", ", "] {
      expect guessed_months(["Tern", part, "2024", "payroll"], separator) == meant.text()
      var pieces: List<Text> = ["Tern", part, "2024", "payroll"]
      dice.shuffle(edit pieces)
      expect [meant.text(), ""].has(guessed_months(pieces, separator))

      // A day is more likely to be when the file was made than what it's about.
      pieces.insert(dice.below(5), day.zero_pad(2))
      expect guessed_months(pieces, separator) == ""
    }
  }
}

fn group_of(companies: [Text], subjects: [Text]) -> Deal {
  var deal = forest(companies_named(companies))
  for at, subject in subjects {
    deal.put_request(Request { ..payroll_request(at + 1, 1, 12), subject })
  }

  deal
}

fn guessed_companies(deal: Deal, file_name: Str) -> List<Text> {
  from_name(deal, file_name).extent.companies.filter_map(id => deal.company(id)?.name)
}

test "a subsidiary's file isn't taken for its parent's, or for a sister company's" {
  names: List<Text> = [
    "Acme", "Acme UK", "Acme Iberia SL", "North Freight", "North Storage", "South Storage",
  ]
  deal = group_of(names + ["Payroll Services"], ["Payroll"])
  expect guessed_companies(deal, "Acme UK 2024.pdf") == ["Acme UK"]
  expect guessed_companies(deal, "Acme Iberia 2024.pdf").is_empty()
  expect guessed_companies(deal, "Acme payroll 2024.pdf") == ["Acme"]
  expect guessed_companies(deal, "North Freight + South Storage.pdf")
    == ["North Freight", "South Storage"]
}

test "one word in common doesn't make a subject" {
  expect guessed("Tern financial statements 2026.pdf") == "|2|Jan–Dec 2026"
}

// Each bit picks a word, so that names overlap in every way that they can.
type Picks = Int where 1 <= it <= 15

fn name_of(picks: Picks, among: [Text]) -> Text {
  var picked = List<Text>()
  for at, word in among {
    if (picks >> at) % 2 == 1 { picked.push(word) }
  }

  picked.join(" ")
}

test "a file with one company's whole name is guessed for it alone" (
  own: Picks,
  others: List<Picks>,
) {
  among: List<Text> = ["Acme", "North", "UK", "Holdings"]
  names = Set.of(([own] + others).map(picks => name_of(picks, among))).keys()
  deal = group_of(names, ["Payroll"])
  expect guessed_companies(deal, "{names[0]} payroll 2024.pdf") == [names[0]]
}

test "a guessed subject has no word that the file lacks" (in_file: Picks, known: List<Picks>) {
  among: List<Text> = ["Bank", "Payroll", "Tax", "Statements"]
  deal = group_of(["Ash"], known.map(picks => name_of(picks, among)))
  file_name = "{name_of(in_file, among)} 2024.pdf"
  expect from_name(deal, file_name).subject.words().all(word => file_name.contains(word))
}
