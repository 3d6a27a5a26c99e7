import icons { Icon }
import widgets/menus
import widgets/shortcuts
import widgets/toasts
import widgets/tooltips
import ./example
import ./session
import ./suite { Suite }
import ./views/add_runs { AddRuns }
import ./views/board { Board }
import ./views/drag_to_pin { DragLayer }
import ./views/editor { Editor }
import ./views/export { Export }
import ./views/file_tests { FileTests }
import ./views/inspector { Inspector }
import ./views/replays { Replays }
import ./views/savings { Savings }
import ./views/summary { Summary }

type Command = undo | redo

live commands = [
  shortcuts.Command { id: Command.undo, label: "Undo", keys: "mod+z" },
  shortcuts.Command { id: Command.redo, label: "Redo", keys: "mod+shift+z" },
]

view Page() {
  var listener = shortcuts.Listener()

  <div
    on.keydown={
      if event.key == "Escape" { drag_to_pin.call_off() }
      command = @listener.press(event, @commands) else return
      match command {
        :undo => session.undo_change()
        :redo => session.redo_change()
      }
    }
  >
    <TopBar/>
    <main>
      if session.is_unreadable {
        <p class="alert warning">
          "The suite that was saved here couldn't be read, so this is the example."
        </p>
      }
      if session.workload.tests.is_empty() {
        <Welcome/>
      } else {
        <Summary/>
        <div class="results"><Board/><Replays/></div>
        <Savings/>
      }
      <Editor/>
    </main>
    <DragLayer/>
    <AddRuns/>
    <FileTests/>
    <Inspector/>
    <toasts.ToastList/>
    <tooltips.Tooltips delay={100ms}/>
  </div>
}

fn replace_suite(suite: Suite, notice: Str) {
  session.change(it => it = suite)
  toasts.show("{notice} Undo brings back what was here.")
}

fn load_example() { replace_suite(example.web_shop(), "Loaded the example.") }

view TopBar() {
  <header class="top">
    <img src="/icon.svg" alt="" width="32" height="32"/>
    <div class="title">
      <h1>"Test Suite Splitter"</h1>
      if session.suite.is_example {
        <p>"This is a made-up web shop's suite. Add runs to split your own."</p>
      }
    </div>
    <div class="actions">
      <button
        class="ghost icon"
        aria-label="Undo"
        data-tip="Undo"
        disabled={not session.can_undo}
        on.click={session.undo_change()}
      >
        <Icon name={icons.undo_2}/>
      </button>
      <button
        class="ghost icon"
        aria-label="Redo"
        data-tip="Redo"
        disabled={not session.can_redo}
        on.click={session.redo_change()}
      >
        <Icon name={icons.redo_2}/>
      </button>
      <menus.Menu class="ghost icon" aria-label="More">
        view label() { <Icon name={icons.ellipsis}/> }
        <menus.MenuItem on.click={load_example()}>"Load the example"</menus.MenuItem>
        <menus.MenuItem on.click={replace_suite(Suite {}, "Cleared.")}>
          "Clear everything"
        </menus.MenuItem>
      </menus.Menu>
      <Export/>
      <button class="primary" on.click={add_runs.open()}>
        <Icon name={icons.clipboard_paste}/>"Add runs"
      </button>
    </div>
  </header>
}

view Welcome() {
  <section class="panel welcome">
    <img src="/icon.svg" alt="" width="56" height="56"/>
    <h2>"How many runners does your suite need?"</h2>
    <p class="muted">
      "Paste the test times from a few recent runs. You'll get an even split, and see what each extra runner would save. Nothing leaves your browser."
    </p>
    <div class="row">
      <button on.click={add_runs.open()}>"Paste your timings"</button>
      <button class="ghost" on.click={load_example()}>"See an example"</button>
    </div>
  </section>
}
