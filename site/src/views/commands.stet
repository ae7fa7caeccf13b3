// The keyboard's shortcuts, and a palette that also jumps to any request.
import router
import widgets/shortcuts { Command }
import ../forms/forms
import ../rules/card { sorted_by_number }
import ../rules/drafts { RequestDraft }
import ../store

type Action =
  | palette
  | log_document
  | new_request
  | undo
  | redo
  | board
  | documents
  | follow_up
  | companies
  | request(number: Int)

const general: List<Command<Action>> = [
  Command { id: Action.log_document, label: "Log a document", keys: "l" },
  Command { id: Action.new_request, label: "New request", keys: "n" },
  Command { id: Action.undo, label: "Undo", keys: "mod+z" },
  Command { id: Action.redo, label: "Redo", keys: "mod+shift+z" },
  Command { id: Action.board, label: "Go to the board", keys: "g b" },
  Command { id: Action.documents, label: "Go to the documents", keys: "g d" },
  Command { id: Action.follow_up, label: "Go to the follow-up", keys: "g f" },
  Command { id: Action.companies, label: "Go to the companies", keys: "g c" },
]

const opener = Command { id: Action.palette, label: "Find", keys: "mod+k" }

var listener = shortcuts.Listener()
var is_palette_open = false

pub fn press(key: KeyEvent) {
  if @listener.press(key, general + [opener]) is some(chosen) { run(chosen) }
}

pub fn open_palette() { @is_palette_open = true }

fn run(chosen: Action) {
  match chosen {
    :palette => open_palette()
    :log_document => forms.log_document()
    :new_request => forms.open(:request(RequestDraft {}))
    :undo => store.undo()
    :redo => store.redo()
    :board => router.push("/")
    :documents => router.push("/documents")
    :follow_up => router.push("/follow-up")
    :companies => router.push("/companies")
    :request(number) => router.push("/requests/{number}")
  }
}

pub view Palette() {
  live requests = sorted_by_number(store.deal.cards).map(card => card.request)
  live jumps = @requests.map(it => Command {
    id: Action.request(Int(it.id)),
    label: "{it.number()} {it.title}",
  })

  if @is_palette_open {
    <shortcuts.Palette
      commands={general + @jumps}
      on.run={run(value)}
      on.close={@is_palette_open = false}
    />
  }
}
