// What importing a sheet would do. It follows the deal, and saves just the deal that it shows.
import browser
import icons { Icon }
import time
import ../forms/frame
import ../rules/imports { Ticks }
import ../rules/news { Change }
import ../rules/rows { Kind }
import ../rules/sheet { Sheet }
import ../store
import ./import_rows { RowTable }

pub view ImportPreview(sheet: Sheet, today: time.Date, on.saved) {
  var ticks = Ticks()
  live sorted = rows.of(store.deal, sheet, today)
  live after = imports.applied(store.deal, @sorted, @ticks)
  live added = @sorted.count(row => imports.is_added(row, @ticks))
  live to_mend = @sorted.count(row => imports.is_left_to_mend(row, @ticks))
  live guesses = @sorted.count(imports.is_only_a_guess)
  live has_all_guesses =
    @guesses > 0 and @sorted.all(row => not imports.is_only_a_guess(row) or @ticks.has(row))

  fn download() {
    text = imports.spreadsheet(sheet, @sorted, @ticks)
    Files.download(File([text], "{sheet.topic.many}-to-mend-{today}.csv"))
  }

  fn save() {
    change = Change {
      name: "The import of {@added.with_noun(sheet.topic.one, sheet.topic.many)}",
      done: imports.notice(sheet.topic, @sorted, @ticks),
    }

    if store.change_to(change, copy @after) { on.saved() }
  }

  <div class="panel">
    <div class="totals">
      <dl>
        for kind in Kind.all {
          <div>
            <dt>{kind.label}</dt><dd>{@sorted.count(row => row.kind() == kind).with_commas()}</dd>
          </div>
        }
      </dl>
      <div class="row">
        if @to_mend > 0 {
          <button on.click={download()}>
            <Icon name={icons.download}/>"Download {@to_mend.with_noun("row", "rows")} to mend"
          </button>
        }
        <button class="primary" disabled={@added == 0} on.click={save()}>
          if @added == 0 {
            "Nothing to add"
          } else {
            "Add {@added.with_noun(sheet.topic.one, sheet.topic.many)}"
          }
        </button>
      </div>
    </div>
    if @guesses > 0 {
      <label>
        <input
          type="checkbox"
          checked={@has_all_guesses}
          on.change={@ticks.set_guesses(@sorted, checked)}
        />
        "Add every row whose only doubt is a guess"
      </label>
    }
    <RowTable topic={sheet.topic} rows={@sorted} ticks={edit @ticks}/>
  </div>
  if @added > 0 {
    <div class="panel">
      <h2>"How the cards would change"</h2>
      <frame.Preview after={@after} no_effect="No card would change." is_compact={true}/>
    </div>
  }
}
