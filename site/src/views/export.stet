// The button and the dialog that hand the split over.
import icons { Icon }
import extra/code_view
import widgets/dialog
import widgets/tabs
import ../exports { Format }
import ../plain_list { needs_quotes }
import ../session

pub view Export() {
  var is_open = false

  <button disabled={session.workload.tests.is_empty()} on.click={@is_open = true}>
    <Icon name={icons.download}/>"Export"
  </button>
  if @is_open { <ExportDialog on.close={@is_open = false}/> }
}

view ExportDialog(on.close) {
  var format = Format.text

  live text = exports.write(session.workload, session.chosen.plan, @format)

  <dialog.Dialog class="roomy" aria-label="Export the split" on.close={on.close()}>
    <div class="stack">
      <h2>"Export the split"</h2>
      <p class="muted">
        "Each runner's tests are in running order. A test that's written later won't be here, so add it and export again."
      </p>
      <tabs.Tabs
        id="formats"
        aria-label="Format"
        items={Format.all}
        selected={@format}
        on.select={@format = value}
      >
        view label(tab) { {tab.label} }
      </tabs.Tabs>
      <tabs.Panel id="formats">
        <code_view.Code text={@text} title={@format.file_name} line_numbers={false}/>
      </tabs.Panel>
      if @format == :text and session.workload.tests.any(test => needs_quotes(test.name)) {
        <p class="alert warning">
          "A name that could be misread in this list is quoted, as in JSON. Have your CI unquote it, or use the JSON."
        </p>
      }
      <footer class="row">
        <button class="end" on.click={on.close()}>"Close"</button>
        <button
          class="primary"
          on.click={Files.download(Files.from_bytes(@format.file_name, "text/plain", @text))}
        >
          "Download"
        </button>
      </footer>
    </div>
  </dialog.Dialog>
}
