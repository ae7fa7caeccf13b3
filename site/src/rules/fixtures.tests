// A small group of companies, for the tests of the rules.
import time
import ./deal { Deal }
import ./period { Month, Period, Year, month_of }
import ./records { Company, CompanyId, Document, DocumentId, Extent, Request, RequestId }

pub const today = time.Date.parse("2027-01-09") else panic("that's a date")

// Ash has always been there, Birch began in April 2024, and Cedar ended in September 2024.
pub const ash = Company { id: CompanyId(1), name: "Ash", founded: month_of(2001, 1) }
pub const birch = Company { id: CompanyId(2), name: "Birch", founded: month_of(2024, 4) }

pub const cedar = Company {
  id: CompanyId(3),
  name: "Cedar",
  founded: month_of(2010, 6),
  ceased: month_of(2024, 9),
}

// Companies that have always been there, as Ash has, numbered from 1.
pub fn companies_named(names: [Text]) -> List<Company> {
  List.filled_by(names.size, at => Company { ..ash, id: CompanyId(at + 1), name: names[at] })
}

// The months from `first` to `last` of 2024, where 1 is January and 13 is the January after.
pub fn in_2024(first: Int, last: Int) -> Period {
  december = month_of(2023, 12)
  Period { first: december + first, last: december + last }
}

pub fn extent(companies: [Company], first: Int, last: Int) -> Extent {
  Extent { companies: companies.map(company => company.id), period: in_2024(first, last) }
}

pub fn payroll(id: Int, companies: [Company], first: Int, last: Int) -> Document {
  Document {
    id: DocumentId(id),
    name: "Payroll {id}",
    subject: "Payroll",
    extent: extent(companies, first, last),
    received: today,
  }
}

pub fn payroll_request(id: Int, first: Int, last: Int) -> Request {
  Request {
    id: RequestId(id),
    title: "Payroll records",
    subject: "Payroll",
    scope: :every_company,
    period: in_2024(first, last),
  }
}

// A deal that has these companies, and then gets these requests and documents in order.
pub fn forest(
  companies: [Company],
  requests: List<Request> = [],
  documents: List<Document> = [],
) -> Deal {
  var deal = Deal("Forest")
  for company in companies { deal.put_company(company) }
  for request in requests { deal.put_request(request) }
  for document in documents { deal.put_document(document) }

  deal
}
