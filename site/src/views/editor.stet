// The panel in which the suite is described, with a tab for each kind of thing in it.
import widgets/tabs
import ../session
import ./chains { Chains }
import ./run_list { RunList }
import ./setups { Setups }
import ./test_table { TestTable }

table Topic | title: Str {
  tests     | "Tests"
  setups    | "Setups"
  chains    | "Required order"
  runs      | "Past runs"
}

fn count_of(topic: Topic) -> Int {
  match topic {
    :tests => session.workload.tests.size
    :setups => session.suite.setups.size
    :chains => session.suite.chains.size
    :runs => session.suite.runs.size
  }
}

pub view Editor() {
  var topic = Topic.tests

  <section class="panel" aria-label="Your suite">
    <tabs.Tabs
      id="topics"
      aria-label="Topics"
      items={Topic.all}
      selected={@topic}
      on.select={@topic = value}
    >
      view label(tab) { "{tab.title} ({count_of(tab)})" }
    </tabs.Tabs>
    <tabs.Panel id="topics" class="stack">
      match @topic {
        :tests => <TestTable/>
        :setups => <Setups/>
        :chains => <Chains/>
        :runs => <RunList/>
      }
    </tabs.Panel>
  </section>
}
