// The dialog about one file, which lists its tests in running order.
import fields
import extra/data_table
import widgets/dialog
import ../durations { show }
import ../replay { is_estimated_in, time_in }
import ../session
import ../workload { Test }
import ./focus

data Row {
  name: Text,
  time: Int,
  is_estimate: Bool,
  is_erratic: Bool,
  is_ordered: Bool,
  is_pinned: Bool,
}

Row is fields.Fields

fn row_for(test: Test) -> Row {
  Row {
    name: test.name,
    time: time_in(test, focus.run),
    is_estimate: is_estimated_in(test, focus.run),
    is_erratic: test.forecast.is_erratic(),
    is_ordered: session.workload.is_ordered(test.name),
    is_pinned: test.pin is not none,
  }
}

pub view FileTests() {
  first = focus.file_tests.first() else return

  <dialog.Dialog class="roomy" aria-label="File details" on.close={focus.show_file(none)}>
    <div class="stack">
      <h2 class="test-name">{first.file}</h2>
      <Rows/>
      <footer class="row">
        <button class="primary end" on.click={focus.show_file(none)}>"Done"</button>
      </footer>
    </div>
  </dialog.Dialog>
}

view Rows() {
  live rows = focus.file_tests.map(test => row_for(test))
  live columns = [
    data_table.column("name", "Test", cell_class: "wrap"),
    data_table.column("time", focus.replay?.run_name else "Expected", width: 128),
  ]
  live table = data_table.table(@rows, row => row.name, @columns, is_paged: false)

  <data_table.Table table={@table} label="Its tests" cards={false} style.max-height="60vh">
    view cell(row, field) {
      match field {
        "name" => <span class="labeled">
          <button class="link test-name" on.click={focus.show_test(row.name)}>{row.name}</button>
          if row.is_estimate { <span class="badge primary">"Estimate"</span> }
          if row.is_erratic { <span class="badge warning">"Erratic"</span> }
          if row.is_ordered { <span class="badge">"Runs in order"</span> }
          if row.is_pinned { <span class="badge">"Pinned"</span> }
        </span>
        "time" if row.is_estimate => "est. {show(row.time)}"
        else => "{show(row.time)}"
      }
    }
  </data_table.Table>
}
