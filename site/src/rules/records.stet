// What the review team writes down: companies, the documents that arrive, and its requests.
import json { Json }
import time
import ./period { Month, Period }

pub type CompanyId = distinct Int
pub type DocumentId = distinct Int
pub type RequestId = distinct Int

// `ceased` is the last month of a company that has been dissolved or sold.
pub data Company is Json { key id: CompanyId, name: Text, founded: Month, ceased: Month? = none }

// Every month of a period, for each of some companies.
pub data Extent is Json { companies: List<CompanyId>, period: Period }

// A part of a document that turned out not to be in it. It's kept whole if the document is
// corrected, so show `Document.reports` and not this.
pub data Hole is Json { extent: Extent, note: Text }

pub data Document is Json {
  key id: DocumentId,
  name: Text,
  subject: Text,
  extent: Extent,
  received: time.Date,
  holes: List<Hole> = [],
  rejection: Text? = none,  // This is the reason, if the document has been rejected.
  ref: Text? = none,        // This is the data room's number for it, which only an import gives.
}

// A request of every company takes in those that are found later. A document never does.
pub type Scope = every_company | only(List<CompanyId>)
pub Scope is Json

pub data Waiver is Json { extents: List<Extent>, reason: Text, granted: time.Date }

pub data Request is Json {
  key id: RequestId,
  title: Text,
  subject: Text,
  scope: Scope,
  period: Period,
  waivers: List<Waiver> = [],
}

// The seller's side of a deal, against which each request is measured.
pub data DataRoom is Json { companies: List<Company> = [], documents: List<Document> = [] }

// Every list of companies is written here, so that "Tern Freight, Inc." never reads as two.
pub fn list_names(companies: [Company]) -> Text {
  names = companies.map(company => company.name)
  names.join(if names.any(name => name.has(',')) { "; " } else { ", " })
}

// The companies that a request with this scope asks, in the deal's order.
pub fn DataRoom.companies_in(self, scope: Scope) -> List<Company> {
  @companies.filter(company => scope.has(company.id))
}

pub fn DataRoom.names(self, ids: [CompanyId]) -> Text {
  named = @companies.filter(company => ids.has(company.id))
  if named.is_empty() { "A removed company" } else { list_names(named) }
}

pub fn DataRoom.extent_text(self, extent: Extent) -> Text {
  "{@names(extent.companies)}: {extent.period.text()}"
}

pub fn Extent.has(self, company: CompanyId, month: Month) -> Bool {
  @companies.has(company) and @period.has(month)
}

// Returns none if the two share no company's month.
fn Extent.overlap(self, other: Extent) -> Extent? {
  claim every id: CompanyId {
    every month: Month {
      (result is some(shared) and shared.has(id, month))
        == (@has(id, month) and other.has(id, month))
    }
  }

  claim if result is some(shared) { not shared.companies.is_empty() }

  companies = @companies.filter(id => other.companies.has(id))
  if companies.is_empty() { return none }
  Extent { companies, period: try @period.overlap(other.period) }
}

// `lacking` is the part of the hole that its document now claims.
pub data Report { hole: Hole, lacking: Extent }

pub fn Document.reports(self) -> List<Report> {
  // They name just the months that were reported missing and are still claimed, and none is blank.
  claim every id: CompanyId {
    every month: Month {
      result.any(report => report.lacking.has(id, month))
        == (@extent.has(id, month) and @holes.any(hole => hole.extent.has(id, month)))
    }
  }

  claim every report in result {
    @holes.has(report.hole) and not report.lacking.companies.is_empty()
  }

  @holes.filter_map(hole => Report { hole, lacking: try hole.extent.overlap(@extent) })
}

pub type Fault = rejected(reason: Text) | incomplete(List<Report>)

// Why a document was sent back, or none if it's sound. A rejection hides its reports.
pub fn Document.fault(self) -> Fault? {
  if @rejection is some(reason) { return :rejected(reason) }
  reports = @reports()
  if reports.is_empty() { none } else { :incomplete(reports) }
}

pub fn Scope.has(self, company: CompanyId) -> Bool {
  match self {
    :every_company => true
    :only(companies) => companies.has(company)
  }
}

// The number by which both sides know a request, as in "R-7".
pub fn Request.number(self) -> Text { "R-{Int(@id)}" }
