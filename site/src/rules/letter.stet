// Writes a follow-up as plain text for an e-mail, or as rows for a spreadsheet.
import csv
import time
import ./csv_text
import ./follow_up { Item }
import ./period { month_names, month_text }
import ./records { Document, Extent }

pub data Heading { target: Text, day: time.Date }

// `documents` are those whose faults the letter may explain.
pub fn text(heading: Heading, items: [Item], documents: [Document]) -> Text {
  var lines: List<Text> = [heading.title(), "", heading.opening()]
  for item in items {
    lines += ["", "{item.request.number()} {item.request.title}"]
    for bullet in item.bullets { lines.push("- {bullet.whom.text()}: {bullet.months.text()}") }
    for reason in reasons(item, documents) { lines.push("  Note: {reason}") }
  }

  lines.join("\n")
}

pub fn Heading.title(self) -> Text { "{@target}: outstanding documents" }

pub fn Heading.opening(self) -> Text {
  date = "{@day.day} {month_names[@day.month - 1]} {@day.year}"
  "As of {date}, we still need the following. Each range includes its first and last month."
}

// Why we're asking again for months that the seller believes it has sent.
pub fn reasons(item: Item, documents: [Document]) -> List<Text> {
  var found = List<Text>()
  for document in documents {
    if document.subject != item.request.subject { continue }
    match document.fault() else continue {
      :rejected(reason) => if touches(item, document.extent) {
        found.push("We couldn't accept “{document.name}”: {reason}")
      }
      :incomplete(reports) => for report in reports {
        if touches(item, report.lacking) {
          found.push("“{document.name}” is incomplete: {report.hole.note}")
        }
      }
    }
  }

  found
}

fn touches(item: Item, extent: Extent) -> Bool {
  item.lines.any(
    line => line.companies.any(company => extent.companies.has(company.id))
      and not line.months.within(extent.period).is_empty()
  )
}

// Each company's each period has a row, so that the seller can share them out and tick them off.
pub fn spreadsheet(items: [Item]) -> Text {
  var out = csv.Writer.for_people(',')
  out.write_row(["Request", "Title", "Company", "First month", "Last month", "Months"])
  for item in items {
    for line in item.lines {
      for company in line.companies {
        for gap in line.months.periods {
          (first, last) = (month_text(gap.first), month_text(gap.last))
          out.write_row([
            item.request.number(),
            item.request.title,
            company.name,
            first,
            last,
            "{gap.size()}",
          ])
        }
      }
    }
  }

  csv_text.for_excel(out)
}
