// Checks what has been typed in a form's fields, and says what's wrong in a sentence.
import ./names
import ./period { Month, Period }
import ./records { Company, CompanyId, Extent }
import ./typed_period

pub data Problem { message: Text }

// Companies and months, as they stand in a form. `unpicked` is the text beside the picked
// companies.
pub data TypedExtent { companies: List<CompanyId> = [], unpicked: Text = "", months: Text = "" }

pub fn typed(extent: Extent) -> TypedExtent {
  TypedExtent { companies: extent.companies, months: extent.period.text() }
}

pub fn TypedExtent.read(self, offered: [Company]) -> Extent {
  Extent { companies: @read_companies(offered), period: months(@months) }
}

// Returns the text without stray spaces, or fails with `if_blank`.
pub fn required(text: Str, if_blank: Str) -> Text {
  tidy = names.tidied(text)
  if tidy.is_empty() { fail Problem { message: if_blank } }
  tidy
}

pub fn months(text: Str) -> Period {
  typed_period.read(text) else fail Problem {
    message: "Give one run of months, such as 2025, Q2 2025 or Nov 2024 to Mar 2025.",
  }
}

pub fn month(text: Str, event: Str) -> Month {
  typed_period.read_month(text)
    else fail Problem { message: "Give the month and year that {event}, such as Mar 2019." }
}

// `offered` are the field's choices. Another tab may have removed a company since it was picked.
pub fn TypedExtent.read_companies(self, offered: [Company]) -> List<CompanyId> {
  // Text in the field is never ignored: either it's refused, or the company that it names is in.
  claim if succeeds and names.tidied(@unpicked) != "" {
    any company in offered {
      names.is_same_name(company.name, @unpicked) and result.has(company.id)
    }
  }

  // No company that was picked is left out, and none is in unless it was picked or named.
  claim if succeeds {
    every company in offered { not @companies.has(company.id) or result.has(company.id) }
  }

  claim if succeeds {
    every id in result {
      any company in offered {
        company.id == id and (@companies.has(id) or names.is_same_name(company.name, @unpicked))
      }
    }
  }

  var chosen = copy @companies
  text = names.tidied(@unpicked)
  if not text.is_empty() {
    named = offered.first_where(company => names.is_same_name(company.name, @unpicked))
      else fail Problem {
        message: "“{text}” isn't one of the companies that you can choose here. Pick one, or clear it.",
      }

    chosen.push(named.id)
  }

  found = offered.map(company => company.id).filter(id => chosen.has(id))
  if found.is_empty() { fail Problem { message: "Choose at least one company." } }
  found
}
