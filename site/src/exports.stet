// Writes a plan out, for a CI job to follow.
part proofs/exports

import json { Json }
import ./entries { are_entries_of, entries_of, entry_is_safe, is_safe_entry, is_unambiguous, runs }
import ./ordering { Link }
import ./plain_list
import ./plan { Plan, Runner, can_be_followed, keeps_the_rules }
import ./slowest_first { has_slowest_first, is_safely_moved, keeps_knots_whole, stays_before }
import ./workload { Workload }

pub table Format | label: Str   | file_name: Str {
  text           | "Plain list" | "split.txt"
  json           | "JSON"       | "split.json"
}

// One runner's share, by name and in the order to run it. It has `entries` only if the split is by
// file.
pub data Share { runner: Int, setups: List<Text>, tests: List<Text>, entries: List<Text>? }
Share is Json

// The names that the plain list has under its heading.
pub fn Share.listed(self) -> [Text] {
  if @entries is some(entries) { entries } else { @tests }
}

pub fn write(
  workload: Workload,
  plan: Plan,
  format: Format,
  is_slowest_first: Bool = false,
) -> Text {
  claim any runners: List<Runner> {
    are_in_export_order(workload, plan, is_slowest_first, runners) and any shares: List<Share> {
      are_shares_of(workload, runners, shares) and reads_as(result, format, shares)
    }
  }

  shares = shares_of(workload, in_export_order(workload, plan, is_slowest_first))
  match format {
    :text => plain_list.write(shares)
    :json => json.pretty(json.encode(shares))
  }
}

fn in_export_order(workload: Workload, plan: Plan, is_slowest_first: Bool) -> List<Runner> {
  claim are_in_export_order(workload, plan, is_slowest_first, result)

  if not is_slowest_first { return plan.runners }
  plan.runners.map(runner => Runner {
    ..runner,
    tests: slowest_first.sorted(workload, runner.tests),
  })
}

pub fn shares_of(workload: Workload, runners: [Runner]) -> List<Share> {
  claim are_shares_of(workload, runners, result)

  List.filled_by(runners.size, index => Share {
    runner: index + 1,
    setups: runners[index].setups.map(at => workload.setups[at].name),
    tests: runners[index].tests.map(at => workload.tests[at].name),
    entries: if workload.split_by == :file { entries_of(workload, runners[index]) } else { none },
  })
}

pub spec fn reads_as(text: Str, format: Format, shares: List<Share>) -> Bool {
  match format {
    :text => plain_list.lists(plain_list.sections_in(text.parts('\n')), shares)
    :json => json.means(text, shares)
  }
}

// Each runner keeps its own tests and setups, and only the order of its tests may change.
pub spec fn are_in_export_order(
  workload: Workload,
  plan: Plan,
  is_slowest_first: Bool,
  runners: [Runner],
) -> Bool {
  runners.size == plan.runners.size and every index, planned in plan.runners {
    runners[index].setups == planned.setups
      and if is_slowest_first {
        is_safely_moved(workload, planned.tests, runners[index].tests)
          and keeps_knots_whole(workload, runners[index].tests)
          and has_slowest_first(workload, planned.tests, runners[index].tests)
      } else {
        runners[index].tests == planned.tests
      }
  }
}

pub spec fn are_shares_of(workload: Workload, runners: [Runner], shares: [Share]) -> Bool {
  shares.size == runners.size and every index, runner in runners {
    shares[index].runner == index + 1 and shares[index].is_of(workload, runner)
  }
}

pub spec fn Share.is_of(self, workload: Workload, runner: Runner) -> Bool {
  has_its_entries = match @entries {
    some(entries) => workload.split_by == :file and are_entries_of(workload, runner, entries)
    none => workload.split_by == :test
  }

  has_its_entries
    and @tests.size == runner.tests.size
    and @setups.size == runner.setups.size
    and (every turn, at in runner.tests { workload.tests.get(at)?.name == @tests[turn] })
    and every turn, at in runner.setups { workload.setups.get(at)?.name == @setups[turn] }
}
