// What the board says to someone who's new, or whose deal is.
import ../forms/forms
import ../rules/drafts { CompanyDraft, RequestDraft }
import ../rules/example
import ../rules/records
import ../store
import ./deal_menu

pub view Welcome() {
  if not store.is_unreadable and store.deal.target == example.target {
    <p class="welcome">
      <span>
        <b>"This is a made-up deal to try. "</b>
        "Open a card, and click a gap to fill it or waive it."
      </span>
      <button class="link" on.click={deal_menu.start_new_deal()}>"Start your own"</button>
    </p>
  }
}

pub view FirstSteps() {
  companies = store.room.companies

  <ol class="steps">
    <li class="panel">
      <h2>"List the companies"</h2>
      <p class="muted">
        if companies.is_empty() {
          "Add the parent and each subsidiary, with the month in which it was founded."
        } else {
          "So far: {records.list_names(companies)}."
        }
      </p>
      <button class.primary={companies.is_empty()} on.click={forms.open(:company(CompanyDraft {}))}>
        "Add a company"
      </button>
    </li>
    <li class="panel">
      <h2>"Ask for what you need"</h2>
      <p class="muted">"A request has a subject, some companies and a run of months."</p>
      <button
        class.primary={not companies.is_empty()}
        disabled={companies.is_empty()}
        on.click={forms.open(:request(RequestDraft {}))}
      >
        "Add a request"
      </button>
    </li>
    <li class="panel">
      <h2>"Log what arrives"</h2>
      <p class="muted">
        "The board subtracts each document, and writes a follow-up for whatever is left."
      </p>
    </li>
  </ol>
}
