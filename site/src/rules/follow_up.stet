// Decides what a follow-up asks for. letter.stet puts that into words.
import ./card { sorted_by_number }
import ./coverage
import ./deal { Deal }
import ./meaning
import ./months { Months }
import ./names
import ./period { Month }
import ./records { Company, DataRoom, Request }

// Companies that owe the very same months share a line.
pub data Line { companies: List<Company>, months: Months }

pub type Whom = named(List<Company>) | every_company_except(List<Company>)

// A line as the letter gives it.
pub data Bullet { whom: Whom, months: Months }

// `bullets` ask for the same months as `lines`, which have every company by name.
pub data Item { request: Request, lines: List<Line>, bullets: List<Bullet> }

// Whether a line asks a company for a month.
spec fn asks(lines: [Line], company: Company, month: Month) -> Bool {
  any line in lines { line.companies.has(company) and line.months.has(month) }
}

spec fn names_each_once(lines: [Line]) -> Bool {
  every later, line in lines {
    line.companies.all_distinct(it => it.id) and every earlier in 0..later {
      every company in line.companies { not lines[earlier].companies.has(company) }
    }
  }
}

// What some of the companies still owe on one request.
pub fn lines(room: DataRoom, request: Request, companies: [Company]) -> List<Line> {
  // It asks for exactly what's missing.
  claim every company: Company {
    every month: Month {
      asks(result, company, month)
        == (companies.has(company) and meaning.is_missing(room, request, company, month))
    }
  }

  // Nobody is asked for a month before their company existed, or after it ceased to.
  claim every line in result {
    every company in line.companies {
      every month: Month {
        if line.months.has(month) { meaning.existed(company, month) }
      }
    }
  }

  // It's compact: no line is blank, and no two could be joined.
  claim every line in result {
    not line.companies.is_empty() and not line.months.periods.is_empty()
  }

  claim every later in 0..result.size {
    every earlier in 0..later { result[earlier].months != result[later].months }
  }

  // A company that's given once is named once, and not twice in one line or in two.
  claim if companies.all_distinct(it => it.id) { names_each_once(result) }
  claim every line in result { line.companies.size <= companies.size }

  // Nobody is chased for a request that's complete.
  claim if meaning.nothing_is_missing(room, request)
      and every company in companies { room.companies.has(company) } {
    result.is_empty()
  }

  var found = List<Line>()
  for done, company in companies {
    invariant every line in found {
      every named in line.companies { companies[..done].has(named) }
    }

    months = coverage.gaps(room, request, company)
    if months.is_empty() { continue }
    if found.find_where(line => line.months == months) is some(at) {
      found[at].companies.push(company)
    } else {
      found.push(Line { companies: [company], months })
    }
  }

  found
}

// Whether a reader would take a bullet to be for one of the group's companies.
spec fn is_for(bullet: Bullet, company: Company) -> Bool {
  match bullet.whom {
    :named(companies) => companies.has(company)
    :every_company_except(rest) => not rest.has(company)
  }
}

spec fn reads_as_asking(listed: [Bullet], company: Company, month: Month) -> Bool {
  any bullet in listed { is_for(bullet, company) and bullet.months.has(month) }
}

spec fn is_by_name(bullet: Bullet, line: Line) -> Bool {
  bullet.whom is :named(companies) and companies == line.companies and bullet.months == line.months
}

spec fn speaks_for_group(line: Line, request: Request, group: [Company]) -> Bool {
  request.scope is :every_company and group.size > 1 and 2 * line.companies.size > group.size
}

// Under a request of every company, a line that most of the group shares comes first, and names
// the rest instead. It keeps its own months even if nothing has arrived, since the request's may
// be waived, or be from before a company existed. `group` is all of the deal's companies.
fn bullets(request: Request, owed: [Line], group: [Company]) -> List<Bullet> {
  // The wording asks nobody for more or less than the names would.
  claim every company in group {
    every month: Month {
      reads_as_asking(result, company, month) == asks(owed, company, month)
    }
  }

  claim result.size == owed.size
  claim if owed.find_where(line => speaks_for_group(line, request, group)) is some(most) {
    result[0].whom is :every_company_except(rest)
      and rest == group.filter(company => not owed[most].companies.has(company))
      and result[0].months == owed[most].months
      and every at, line in owed {
        at == most or is_by_name(result[if at < most { at + 1 } else { at }], line)
      }
  } else {
    every at, line in owed { is_by_name(result[at], line) }
  }

  by_name = owed.map(line => Bullet { whom: :named(line.companies), months: line.months })
  if request.scope != :every_company or group.size < 2 { return by_name }
  at = owed.find_where(line => line.companies.size > group.size / 2) else return by_name
  rest = group.filter(company => not owed[at].companies.has(company))
  first = Bullet { whom: :every_company_except(rest), months: owed[at].months }
  [first] + by_name[..at] + by_name[at + 1..]
}

fn item_for(room: DataRoom, request: Request, companies: [Company]) -> Item {
  owed = lines(room, request, companies)
  Item { request, lines: owed, bullets: bullets(request, owed, room.companies) }
}

// Each request on which any of these companies owes something, by number. A card's stage plays no
// part, since a review may begin while months are still missing.
pub fn items(deal: Deal, companies: [Company]) -> List<Item> {
  claim every item in result {
    item.lines == lines(deal.room, item.request, companies)
      and any card in deal.cards { card.request == item.request }
  }

  // As the letter words it, it asks the deal's companies for exactly what's missing.
  claim every item in result {
    item.bullets == bullets(item.request, item.lines, deal.room.companies)
      and every company in deal.room.companies {
        every month: Month {
          reads_as_asking(item.bullets, company, month)
            == (companies.has(company)
              and meaning.is_missing(deal.room, item.request, company, month))
        }
      }
  }

  // "Every company" never takes in one for a month in which it didn't exist.
  claim every item in result {
    every company in deal.room.companies {
      every month: Month {
        if reads_as_asking(item.bullets, company, month) { meaning.existed(company, month) }
      }
    }
  }

  // One company's follow-up has its name, and doesn't tell it about the others.
  claim if companies.size == 1 {
    every item in result {
      every bullet in item.bullets { bullet.whom is :named(_) }
    }
  }

  claim every card in deal.cards {
    lines(deal.room, card.request, companies).is_empty()
      or any item in result { item.request == card.request }
  }

  // The numbers go up, so no request is listed twice.
  claim every later in 0..result.size {
    every earlier in 0..later {
      Int(result[earlier].request.id) < Int(result[later].request.id)
    }
  }

  // The seller is never sent a heading with nothing under it, or chased for a closed request.
  claim every item in result { not item.lines.is_empty() }
  claim if every company in companies { deal.room.companies.has(company) } {
    every item in result {
      every card in deal.cards { card.request.id != item.request.id or card.stage != :closed }
    }
  }

  sorted_by_number(deal.cards)
    .map(card => item_for(deal.room, card.request, companies))
    .filter(item => not item.lines.is_empty())
}

pub fn Line.month_count(self) -> Int { @companies.size * @months.count() }

pub fn Line.names(self) -> Text { records.list_names(@companies) }

pub fn Whom.text(self) -> Text {
  match self {
    :named(companies) => records.list_names(companies)
    :every_company_except([]) => names.every_company
    :every_company_except(rest) => "{names.every_company} except {records.list_names(rest)}"
  }
}
