// The fields that several forms have.
import text_search
import widgets/combobox
import ../rules/entries { TypedExtent }
import ../rules/names
import ../rules/records { Company }
import ../rules/spellings
import ../rules/typed_period
import ../store
import ../views/figures

// `children` is a hint.
pub view SubjectField(edit subject: Text, children: view()) {
  live known = spellings.subjects(store.deal).filter(name => text_search.contains(name, @subject))

  <div class="field">
    <label for="subject">"Subject"</label>
    <combobox.Combobox
      id="subject"
      text={@subject}
      options={@known}
      no_options=""
      on.input={@subject = value}
      on.pick={@subject = value}
    >
      view row(name) { {name} }
    </combobox.Combobox>
    <small>children()</small>
  </div>
}

// The months are read back as they're typed, so that a misreading is seen before it's saved.
pub view MonthsField(edit months: Text, ...input) {
  <div class="field">
    <label for="months">"Months"</label>
    <input id="months" autocomplete="off" aria-describedby="months-hint" value={edit @months} .../>
    <small id="months-hint">
      if typed_period.read(@months) is some(period) {
        <b>"{period.text()}, {figures.months(period.size())}"</b>
      } else {
        "Such as 2025, Q2 2025 or Nov 2024 to Mar 2025"
      }
    </small>
  </div>
}

fn option_for(company: Company) -> combobox.Option {
  combobox.Option { value: "{Int(company.id)}", label: company.name }
}

pub view CompaniesField(edit typed: TypedExtent, among: List<Company>) {
  live search = names.tidied(@typed.unpicked)
  live chips = among.filter(company => @typed.companies.has(company.id)).map(option_for)
  live matches =
    among.filter(company => text_search.contains(company.name, @search)).map(option_for)

  fn choose(options: [combobox.Option]) {
    @typed.companies =
      among.filter(company => options.has(option_for(company))).map(company => company.id)
  }

  // A field that was hidden comes back with no text, so the draft mustn't keep any.
  <div class="field" on.mount={@typed.unpicked = ""}>
    <div class="heading">
      <label for="companies">"Companies"</label>
      if @chips.size < among.size {
        <button type="button" class="link" on.click={choose(among.map(option_for))}>
          "Choose all"
        </button>
      }
    </div>
    <combobox.MultiSelect
      id="companies"
      chosen={@chips}
      options={@matches}
      on.search={@typed.unpicked = value}
      on.change={choose(value)}
    />
  </div>
}
