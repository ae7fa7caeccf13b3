// The made-up deal that a first visit shows. It's built by the same calls that the page makes.
import time
import ./deal { Deal }
import ./period { Month, Period }
import ./records {
  Company, CompanyId, Document, DocumentId, Extent, Hole, Request, RequestId, Scope,
}
import ./typed_period

pub const target = "Harbourline Group"

const holdings = CompanyId(1)
const tern = CompanyId(2)
const kestrel = CompanyId(3)
const puffin = CompanyId(4)
const saltmarsh = CompanyId(5)
const everyone: List<CompanyId> = [holdings, tern, kestrel, puffin, saltmarsh]

pub fn harbourline() -> Deal {
  var deal = Deal(target)
  add_companies(edit deal)
  add_requests(edit deal)
  add_documents(edit deal)
  review(edit deal)
  deal
}

fn add_companies(edit deal: Deal) {
  found(edit deal, "Harbourline Holdings", "Mar 1998")
  found(edit deal, "Tern Freight", "Jun 2009")
  found(edit deal, "Kestrel Cold Storage", "Sep 2024")
  found(edit deal, "Puffin Couriers", "Apr 2025")
  found(edit deal, "Saltmarsh Marine", "Feb 2012", ceased: month("Jun 2025"))
}

fn add_requests(edit deal: Deal) {
  ask(edit deal, "Three years of payroll records", "Payroll", :every_company, "2024-2026")
  ask(edit deal, "Payroll for the earn-out year", "Payroll", :only([tern, puffin]), "2026")
  ask(edit deal, "Monthly management accounts", "Accounts", :every_company, "2025-2026")
  ask(edit deal, "Statements for all bank accounts", "Bank statements", :every_company, "2026")
  ask(edit deal, "VAT returns and receipts", "VAT", :every_company, "2024-2025")
  ask(edit deal, "Insurance claims history", "Insurance", :every_company, "2023-2026")
  ask(edit deal, "Freezer temperature logs", "Temperature logs", :only([kestrel]), "2024-2026")
  ask(edit deal, "Minutes of the board", "Minutes", :only([holdings]), "2024-2026")
  ask(edit deal, "Fleet maintenance records", "Fleet", :only([tern, puffin]), "2025-2026")
}

fn add_documents(edit deal: Deal) {
  log(edit deal, 14, "Bank statements bundle.zip", "Bank statements", everyone, "2026")
  log(edit deal, 14, "Freezer logs.csv", "Temperature logs", [kestrel], "2025")
  log(edit deal, 15, "Head office payroll.xlsx", "Payroll", [holdings], "Jan 2024 - Jun 2026")
  log(edit deal, 15, "Board pack.pdf", "Minutes", [holdings], "2024-2026")
  log(edit deal, 17, "Tern wages, old system.csv", "Payroll", [tern], "Jan-Sep 2024")
  log(edit deal, 20, "Group VAT returns.pdf", "VAT", [holdings, tern, kestrel, puffin], "2024-2025")
  log(edit deal, 21, "Saltmarsh VAT.pdf", "VAT", [saltmarsh], "2024")
  log(
    edit deal,
    22,
    "Payroll bureau export.xlsx",
    "Payroll",
    [tern, kestrel, puffin],
    "Jul 2025 - Sep 2026",
  )
  log(edit deal, 24, "Consolidation workbook.xlsx", "Accounts", everyone, "Jan 2025 - Oct 2026")
  log(edit deal, 27, "Saltmarsh payslips.pdf", "Payroll", [saltmarsh], "2024")
  log(edit deal, 29, "Workshop job cards.pdf", "Fleet", [tern, puffin], "2025-2026")
  log(edit deal, 31, "Tern pay runs.pdf", "Payroll", [tern], "Q4 2026")
}

fn review(edit deal: Deal) {
  dormant = "It was dormant, and had left the VAT register."
  deal.waive(RequestId(5), extent([saltmarsh], "H1 2025"), dormant, december(22))
  for number in [4, 5, 8] { _ = deal.move(RequestId(number), :closed) }
  _ = deal.move(RequestId(3), :in_review)

  hole = Hole { extent: extent([tern], "Jul-Aug 2026"), note: "It has only the cover pages." }
  deal.report_hole(DocumentId(1), hole)
  deal.set_rejection(DocumentId(2), "The readings have no dates.")
}

fn found(edit deal: Deal, name: Str, founded: Str, ceased: Month? = none) {
  deal.put_company(Company { id: deal.new_company_id(), name, founded: month(founded), ceased })
}

fn ask(edit deal: Deal, title: Str, subject: Str, scope: Scope, months: Str) {
  deal.put_request(Request {
    id: deal.new_request_id(),
    title,
    subject,
    scope,
    period: span(months),
  })
}

fn log(edit deal: Deal, day: Int, name: Str, subject: Str, companies: [CompanyId], months: Str) {
  (id, received) = (deal.new_document_id(), december(day))
  deal.put_document(Document { id, name, subject, extent: extent(companies, months), received })
}

fn extent(companies: [CompanyId], months: Str) -> Extent {
  Extent { companies, period: span(months) }
}

fn span(text: Str) -> Period { typed_period.read(text) else panic("that's a period") }

fn month(text: Str) -> Month { span(text).first }

fn december(day: Int) -> time.Date { time.Date.of(2026, 12, day) else panic("that's a day") }
