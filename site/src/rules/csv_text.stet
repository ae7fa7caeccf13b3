// A spreadsheet's text, on its way into csv's reader or out of its writer.
import csv
import ./entries { Problem }

const byte_order_mark = "\u{feff}"

// Excel garbles any letter that isn't ASCII, unless the file begins with this mark.
pub fn for_excel(take out: csv.Writer) -> Text { "{byte_order_mark}{out.take_text()}" }

// A spreadsheet leaves a cell's own quotation marks bare when it's copied, but not when it's saved.
pub fn repaired(text: Str, separator: csv.Separator) -> Text {
  quotes: csv.QuoteMode = if separator == '\t' { :allow_stray } else { :strict }
  csv.repair(text, separator, csv.Leniency { quotes, trim_around_quotes: true })
}

// Returns the text repaired, or fails if reading it would lose cells without a word.
pub fn readable(text: Str, separator: csv.Separator) -> Text fails Problem {
  strict = repaired(text, separator)
  if separator == '\t' and strict.has('"') { refuse_quoted_tabs(strict) }
  strict
}

// A pasted ditto mark looks like the start of a quoted cell, which would swallow the next cells.
fn refuse_quoted_tabs(strict: Str) fails Problem {
  tabs = tabs_in(strict)

  // A sheet of one column has nothing to swallow.
  if not tabs.has(:between_cells) { return }
  some(:in_quoted_cell(line)) = tabs.first_where(tab => tab != :between_cells) else return
  fail Problem {
    message: "This sheet can't be read. On line {line}, a quotation mark opens a cell that would take in a tab. If it's a ditto mark, save the sheet as a CSV file, and choose that.",
  }
}

type Tab = between_cells | in_quoted_cell(opening_line: Int)

// csv's reader can't be asked for these. It stops at a quoted cell that never closes or closes
// badly, without saying what's in it, and ditto marks often leave one.
fn tabs_in(strict: Str) -> List<Tab> {
  var tabs = List<Tab>()
  var next = Tab.between_cells  // This is what a tab would be, if one came now.
  for index, line in (strict.strip_prefix(byte_order_mark) else strict).lines() {
    for at, piece in line.split('\t').list() {
      if at > 0 { tabs.push(next) }
      if next != :between_cells {
        if has_closing_mark(piece) { next = :between_cells }
      } else if piece.strip_prefix(`"`) is some(inside) and not has_closing_mark(inside) {
        next = :in_quoted_cell(index + 1)
      }
    }
  }

  tabs
}

// Inside a quoted cell, two marks together stand for one.
fn has_closing_mark(inside: Str) -> Bool { inside.replace(`""`, "").has('"') }
