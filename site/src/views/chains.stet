// The tests that depend on one another, and the order that they need.
import extra/sortable { Sortable }
import widgets/combobox { Combobox }
import widgets/dialog
import ../session
import ../suite { Chain }
import ./test_options { option_for, tests_containing }

type Form = closed | open(original: Chain?)

pub view Chains() {
  var form = Form.closed

  <div class="heading">
    <p>
      "Tests that depend on one another stay on one runner, and run in the order that you give."
    </p>
    <button on.click={@form = :open(none)}>"Add an order"</button>
  </div>
  if session.suite.chains.is_empty() { <p class="empty">"No test depends on another yet."</p> }
  <ul class="list">
    for at, chain in session.suite.chains key at {
      <li>
        <div><span class="chain test-name">{chain.join(" → ")}</span></div>
        <button
          class="ghost small"
          aria-label="Edit order {at + 1}"
          on.click={@form = :open(chain)}
        >
          "Edit"
        </button>
        <button class="ghost small" aria-label="Remove order {at + 1}" on.click={remove(chain)}>
          "Remove"
        </button>
      </li>
    }
  </ul>
  if @form is :open(original) {
    <ChainForm original={original} on.close={@form = :closed}/>
  }
}

fn remove(chain: Chain) {
  session.change(it => it.chains = it.chains.filter(other => other != chain))
}

view ChainForm(original: Chain?, on.close) {
  var chain: Chain = original else []

  live chains = session.suite.chains_with(@chain, original)

  fn save() {
    accepted = copy (@chains else return)
    session.change(it => it.chains = accepted)
    on.close()
  }

  <dialog.AlertDialog aria-label="Required order" on.close={on.close()}>
    <div class="stack">
      <h2>
        if original is none { "Add an order" } else { "Edit the order" }
      </h2>
      <p class="muted">"Pick two tests or more, from first to last. Drag one to move it."</p>
      <NextTest chain={@chain} on.pick={@chain.push(value)}/>
      <Sortable
        items={@chain}
        id={name => name}
        name={name => name}
        label="Tests in order"
        on.move={value.apply(edit @chain, name => name)}
      >
        view row(name) {
          <div class="row grows">
            <span class="test-name">{name}</span>
            <button
              class="ghost small end"
              aria-label="Leave out {name}"
              on.click={@chain.retain(other => other != name)}
            >
              "Leave out"
            </button>
          </div>
        }
      </Sortable>
      if @chains is none {
        <p class="danger" role="alert">
          "With your other orders, this would have a test run before itself."
        </p>
      }
      <footer class="row">
        <button class="end" on.click={on.close()}>"Cancel"</button>
        <button class="primary" disabled={@chain.size < 2 or @chains is none} on.click={save()}>
          "Save"
        </button>
      </footer>
    </div>
  </dialog.AlertDialog>
}

view NextTest(chain: Chain, on.pick: Text) {
  var search = ""

  <Combobox
    aria-label="Next test"
    placeholder="Find the next test"
    mode={:auto_highlight}
    text={@search}
    options={tests_containing(@search, chain.map(name => option_for(name)))}
    on.input={@search = value}
    on.pick={
      @search = ""
      on.pick(value.value)
    }
  >
    view row(option) { {option.label} }
  </Combobox>
}
