// Keeps a deal in the browser's storage, which every tab of the page shares.
import storage
import ./rules/backup
import ./rules/deal { Deal }

const key = "deal"

// `first` stands in until a deal has been saved. `on.outside_change` hears another tab's saves.
pub helper saved_deal(first: Deal, on.outside_change) {
  // Older versions of the page saved here. Their deal stands in until the first change.
  live older = storage.slot(key, first, from_text: backup.read_saved)

  // Only :unsent outlasts a crash.
  live slot = storage.slot(
    key,
    @older.value,
    from_text: backup.read_saved,
    area: :unsent,
    on.outside_change: on.outside_change(),
  )

  pub live deal: Deal = @slot.value
  pub live is_unreadable = @slot.is_unreadable or (@slot.found is none and @older.is_unreadable)
  pub live has_failed = @slot.has_failed

  // The text that `is_unreadable` is about, exactly as it was saved.
  pub fn unreadable_text() -> Text? {
    Storage.get(if @slot.is_unreadable { :unsent } else { :local }, key)
  }

  // Returns false, and saves nothing, if this tab was behind. One that was frozen hasn't heard what
  // the others saved, and mustn't write over that, or act on an id that may now mean something
  // else.
  pub fn save(after: Deal) -> Bool {
    shown = copy @deal
    @slot.change(newest => {
      if newest != shown { return false }
      newest = copy after
      true
    })
  }
}
