// The frame round every screen.
import calls { CallError }
import icons { Icon }
import ./views/board

pub view Layout(children: view()) {
  <div class="shell">
    <header>
      <a class="brand" href="/"><Icon name={icons.chart_no_axes_gantt}/>"Gap Board"</a>
    </header>
    children()
  </div>
}

view NotFound(_error: CallError) at else in Layout {
  <title>"Not found · Gap Board"</title>
  <main class="flow">
    <div class="empty"><h1>"There's no such page"</h1><a href="/">"Back to the board"</a></div>
  </main>
}
