// What can be done to the deal as a whole: renaming it, backing it up, and replacing it.
import browser
import icons { Icon }
import uploads
import widgets/dialog
import widgets/menus
import widgets/toasts
import ../forms/forms
import ../rules/backup
import ../rules/deal { Deal }
import ../rules/drafts { DealDraft }
import ../rules/news
import ../store

pub fn start_new_deal() { forms.open(:deal(DealDraft {})) }

fn rename() {
  forms.open(:deal(DealDraft { original: store.deal.target, target: store.deal.target }))
}

fn download_backup() {
  Files.download(File([backup.write(store.deal)], "gap-board-{store.today()}.json"))
}

action open_backup(file: File) {
  skip if running

  menus.close_popover()
  text = await Files.read_text(file)
  if backup.read(text else "") is some(deal) {
    await replace_with(deal)
  } else {
    toasts.show("That file isn't a Gap Board backup, or has been damaged.", kind: :error)
  }
}

action open_example() {
  skip if running

  menus.close_popover()
  await replace_with(store.example_deal)
}

fn replace_with(other: Deal) {
  question = "Replace {store.deal.target} with {other.target}?"
  detail = "To keep what's on the board now, download a backup first."
  if store.is_untouched
      or await dialog.confirm(question, detail, accept: "Replace it", is_destructive: true) {
    store.change_to(news.opening(other), other)
  }
}

pub view DealMenu() {
  <menus.Popover class="icon" aria-label="This deal" popup_label="This deal">
    view label() { <Icon name={icons.ellipsis}/> }
    <div class="choices">
      <button class="ghost" on.click={rename()}>
        <Icon name={icons.pencil}/>"Rename…"
      </button>
      <button class="ghost" on.click={download_backup()}>
        <Icon name={icons.download}/>"Download a backup"
      </button>
      <uploads.FileButton
        class="ghost"
        accept=".json"
        multiple={false}
        on.files={for file in value { open_backup(file) }}
      >
        <Icon name={icons.upload}/>"Open a backup…"
      </uploads.FileButton>
      <button class="ghost" on.click={start_new_deal()}>
        <Icon name={icons.briefcase}/>"Start a new deal…"
      </button>
      <button class="ghost" on.click={open_example()}>
        <Icon name={icons.anchor}/>"Open the example"
      </button>
      <small class="muted">"The deal is kept only in this browser."</small>
    </div>
  </menus.Popover>
}
