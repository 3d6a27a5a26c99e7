// Writes a plan out, for a CI job to follow.
import json { Json }
import ./plan { Plan }
import ./workload { Workload }

pub table Format | label: Str   | file_name: Str {
  text           | "Plain list" | "split.txt"
  json           | "JSON"       | "split.json"
}

// One runner's share, by name and in running order.
data Share { runner: Int, setups: List<Text>, tests: List<Text> }
Share is Json

pub fn write(workload: Workload, plan: Plan, format: Format) -> Text {
  shares = List.filled_by(plan.runners.size, index => Share {
    runner: index + 1,
    setups: plan.runners[index].setups.map(at => workload.setups[at].name),
    tests: plan.runners[index].tests.map(at => workload.tests[at].name),
  })

  match format {
    :text => shares.map(share => share.as_list()).join("\n")
    :json => json.pretty(json.encode(shares))
  }
}

fn Share.as_list(self) -> Text {
  needs = if @setups.is_empty() { "" } else { ", with {@setups.join(" and ")}" }
  "# Runner {@runner}{needs}\n{@tests.map(test => "{test}\n").join("")}"
}
