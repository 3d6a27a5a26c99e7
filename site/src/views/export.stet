// The button and the dialog that hand the split over.
import icons { Icon }
import extra/code_view
import widgets/dialog
import widgets/tabs
import ../entries { ambiguous_tests, tangled_files }
import ../exports { Format }
import ../plain_list { needs_quotes }
import ../session

pub view Export() {
  var is_open = false

  <button disabled={session.workload.tests.is_empty()} on.click={@is_open = true}>
    <Icon name={icons.download}/>"Export"
  </button>
  if @is_open { <ExportDialog on.close={@is_open = false}/> }
}

view ExportDialog(on.close) {
  var format = Format.text

  live is_slowest_first = session.suite.is_slowest_first
  live text = exports.write(
    session.workload,
    session.chosen.plan,
    @format,
    is_slowest_first: @is_slowest_first,
  )
  live shares = exports.shares_of(session.workload, session.chosen.plan.runners)

  <dialog.Dialog class="roomy" aria-label="Export the split" on.close={on.close()}>
    <div class="stack">
      <h2>"Export the split"</h2>
      <p class="muted">
        match session.workload.split_by {
          :test => "Each runner's tests are in running order. A test that's written later won't be here, so add it and export again."
          :file => "Each runner's files are in running order. A file that's written later won't be here, so add it and export again."
        }
      </p>
      <label>
        <input
          type="checkbox"
          checked={@is_slowest_first}
          on.change={session.change(it => it.is_slowest_first = checked)}
        />
        "Slowest first"
      </label>
      if not session.workload.links.is_empty() {
        <p class="muted">
          "Your required orders hold either way, so whatever a slow test depends on comes before it."
        </p>
      }
      <tabs.Tabs
        id="formats"
        aria-label="Format"
        items={Format.all}
        selected={@format}
        on.select={@format = value}
      >
        view label(tab) { {tab.label} }
      </tabs.Tabs>
      <tabs.Panel id="formats">
        <code_view.Code text={@text} title={@format.file_name} line_numbers={false}/>
      </tabs.Panel>
      if @format == :text and @shares.any(share => share.listed().any(name => needs_quotes(name))) {
        <p class="alert warning">
          "A name that could be misread in this list is quoted, as in JSON. Have your CI unquote it, or use the JSON."
        </p>
      }
      <TangledFiles/>
      <footer class="row">
        <button class="end" on.click={on.close()}>"Close"</button>
        <button
          class="primary"
          on.click={Files.download(Files.from_bytes(@format.file_name, "text/plain", @text))}
        >
          "Download"
        </button>
      </footer>
    </div>
  </dialog.Dialog>
}

view TangledFiles() {
  live files = tangled_files(session.workload)
  live ambiguous = ambiguous_tests(session.workload)

  if not @files.is_empty() {
    <p class="alert">
      "Listed test by test: {@files.join(", ")}. A file's name alone can't keep an order between two of its own tests, or orders that lead from it through other files and back."
    </p>
  }
  if not @ambiguous.is_empty() {
    <p class="alert warning">
      "Both a listed test and a file: {@ambiguous.join(", ")}. CI may take one for the other, and repeat or miss tests. Remove that test, or those orders, and export again."
    </p>
  }
}
