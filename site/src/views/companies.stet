// The companies in the group: when each existed, and how much it still owes.
import fields
import icons { Icon }
import extra/data_table
import widgets/dialog
import widgets/menus
import widgets/toasts
import ../app { Layout }
import ../forms/forms
import ../rules/coverage { Tally }
import ../rules/deal { Deal }
import ../rules/drafts { CompanyDraft }
import ../rules/news { Change }
import ../rules/period { Month, month_text }
import ../rules/records { Company, CompanyId }
import ../store
import ./figures { Bar }

data Row { id: Int, name: Text, founded: Month, ceased: Month?, missing: Int }
Row is fields.Fields

const columns: List<data_table.Column> = [
  data_table.column("name", "Company"),
  data_table.column("founded", "Founded"),
  data_table.column("ceased", "Ceased"),
  data_table.column("missing", "Months missing"),
  data_table.column("progress", "Progress", width: 360, has_data: false),
  data_table.actions_column("Actions"),
]

fn tally_of(deal: Deal, company: Company) -> Tally {
  coverage.total(deal.cards.map(card => coverage.company_tally(deal.room, card.request, company)))
}

fn row_of(deal: Deal, company: Company) -> Row {
  Company { id, name, founded, ceased } = company
  Row { id: Int(id), name, founded, ceased, missing: tally_of(deal, company).missing }
}

view Companies() at "/companies" in Layout {
  live rows = store.room.companies.map(company => row_of(store.deal, company))
  live table = data_table.table(@rows, row => "{row.id}", columns, is_paged: false)

  <title>"Companies · Gap Board"</title>
  <main class="flow">
    <header>
      <hgroup>
        <h1>"Companies"</h1>
        <p>"A company is never asked for a month before it was founded, or after it ceased."</p>
      </hgroup>
      <button on.click={forms.open(:company(CompanyDraft {}))}>
        <Icon name={icons.plus}/>"New company"
      </button>
    </header>
    <div class="panel">
      <data_table.Table
        table={@table}
        label="Companies"
        empty="Add the company that's being bought, and each of its subsidiaries."
      >
        view cell(row, field) { <Cell row={row} field={field}/> }
      </data_table.Table>
    </div>
  </main>
}

view Cell(row: Row, field: Text) {
  company = store.deal.company(CompanyId(row.id)) else return

  match field {
    "name" => <b>{row.name}</b>
    "founded" => "{month_text(row.founded)}"
    "ceased" => if row.ceased is some(last) { {month_text(last)} } else { "–" }
    "missing" => "{row.missing.with_commas()}"
    "progress" => <Bar tally={tally_of(store.deal, company)}/>
    else => <CompanyMenu company={company}/>
  }
}

// What removing a company would drop, or none if that's nothing.
fn warning_for(deal: Deal, company: Company) -> Text? {
  missing = tally_of(deal, company).missing
  naming = deal.room.documents.count(document => document.extent.companies.has(company.id))
  if missing == 0 and naming == 0 { return none }
  months = missing.with_noun("month is", "months are")
  documents = naming.with_noun("document names", "documents name")
  "{months} missing, and {documents} it. Waiving the months keeps a record, and removing the company doesn't."
}

action remove(company: Company) {
  skip if running

  if warning_for(store.deal, company) is some(warning) {
    question = "Remove {company.name}?"
    if not await dialog.confirm(question, warning, accept: "Remove it", is_destructive: true) {
      return
    }

    // The answer was about this company and these counts, and holds for no others.
    if store.deal.company(company.id) != company or warning_for(store.deal, company) != warning {
      toasts.show(
        "Another tab has changed {company.name}. Check it, and try again.",
        kind: :warning,
      )
      return
    }
  }

  store.change(
    Change { name: "The removal of {company.name}", done: "Removed {company.name}." },
    deal => deal.remove_company(company.id),
  )
}

view CompanyMenu(company: Company) {
  <menus.Menu class="ghost icon small" aria-label="Actions for {company.name}">
    view label() { <Icon name={icons.ellipsis}/> }
    <menus.MenuItem on.click={forms.open(:company(CompanyDraft.of(company)))}>
      "Edit…"
    </menus.MenuItem>
    <menus.MenuItem class="danger" on.click={remove(company)}>"Remove"</menus.MenuItem>
  </menus.Menu>
}
