// Writes a plan out, for a CI job to follow.
import json { Json }
import ./entries { are_entries_of, entries_of, entry_is_safe, is_safe_entry, is_unambiguous, runs }
import ./ordering { Link }
import ./plain_list
import ./plan { Plan, Runner, can_be_followed, keeps_the_rules }
import ./slowest_first { has_slowest_first, is_safely_moved, keeps_knots_whole, stays_before }
import ./workload { Workload }

pub table Format | label: Str   | file_name: Str {
  text           | "Plain list" | "split.txt"
  json           | "JSON"       | "split.json"
}

// One runner's share, by name and in the order to run it. It has `entries` only if the split is by
// file.
pub data Share { runner: Int, setups: List<Text>, tests: List<Text>, entries: List<Text>? }
Share is Json

// The names that the plain list has under its heading.
pub fn Share.listed(self) -> [Text] {
  if @entries is some(entries) { entries } else { @tests }
}

pub fn write(
  workload: Workload,
  plan: Plan,
  format: Format,
  is_slowest_first: Bool = false,
) -> Text {
  claim any runners: List<Runner> {
    are_in_export_order(workload, plan, is_slowest_first, runners) and any shares: List<Share> {
      are_shares_of(workload, runners, shares) and reads_as(result, format, shares)
    }
  }

  shares = shares_of(workload, in_export_order(workload, plan, is_slowest_first))
  match format {
    :text => plain_list.write(shares)
    :json => json.pretty(json.encode(shares))
  }
}

pub spec fn reads_as(text: Str, format: Format, shares: List<Share>) -> Bool {
  match format {
    :text => plain_list.lists(plain_list.sections_in(text.parts('\n')), shares)
    :json => json.means(text, shares)
  }
}

// Each runner keeps its own tests and setups, and only the order of its tests may change.
pub spec fn are_in_export_order(
  workload: Workload,
  plan: Plan,
  is_slowest_first: Bool,
  runners: [Runner],
) -> Bool {
  runners.size == plan.runners.size and every index, planned in plan.runners {
    runners[index].setups == planned.setups
      and if is_slowest_first {
        is_safely_moved(workload, planned.tests, runners[index].tests)
          and keeps_knots_whole(workload, runners[index].tests)
          and has_slowest_first(workload, planned.tests, runners[index].tests)
      } else {
        runners[index].tests == planned.tests
      }
  }
}

pub spec fn are_shares_of(workload: Workload, runners: [Runner], shares: [Share]) -> Bool {
  shares.size == runners.size and every index, runner in runners {
    shares[index].runner == index + 1 and shares[index].is_of(workload, runner)
  }
}

pub spec fn Share.is_of(self, workload: Workload, runner: Runner) -> Bool {
  has_its_entries = match @entries {
    some(entries) => workload.split_by == :file and are_entries_of(workload, runner, entries)
    none => workload.split_by == :test
  }

  has_its_entries
    and @tests.size == runner.tests.size
    and @setups.size == runner.setups.size
    and (every turn, at in runner.tests { workload.tests.get(at)?.name == @tests[turn] })
    and every turn, at in runner.setups { workload.setups.get(at)?.name == @setups[turn] }
}

// So the two proofs below hold of every export, with Slowest first on or off.
pub proof fn either_order_can_be_followed(
  workload: Workload,
  plan: Plan,
  is_slowest_first: Bool,
  runners: [Runner],
) {
  require keeps_the_rules(workload, plan.runners)
  require are_in_export_order(workload, plan, is_slowest_first, runners)
  claim can_be_followed(workload, runners)

  if not is_slowest_first { return }
  prove every index, runner in runners {
    every turn, at in runner.tests {
      every earlier, test in workload.tests {
        every later, mate in workload.tests {
          if workload.links.has(Link { earlier: test.name, later: mate.name })
              and (later == at or (mate.unit == workload.tests[at].unit and not mate.is_tangled)) {
            runner.tests[..turn].has(earlier)
          }
        }
      }
    }
  } by {
    stays_before(workload, plan.runners[index].tests, runner.tests, earlier, later, turn)
  }
}

// CI goes by names alone. By those, it skips no test, repeats none, is given none that the suite
// lacks, and never runs one before those that it depends on.
pub proof fn is_safe_to_follow(workload: Workload, runners: [Runner], shares: [Share]) {
  require can_be_followed(workload, runners), are_shares_of(workload, runners, shares)
  claim every test in workload.tests {
    any share in shares { share.tests.has(test.name) }
  }

  claim every i, one in shares {
    every j, other in shares {
      every turn, name in one.tests {
        every other_turn, other_name in other.tests {
          name != other_name or (i == j and turn == other_turn)
        }
      }
    }
  }

  claim every share in shares {
    every name in share.tests {
      any test in workload.tests { test.name == name }
    }
  }

  claim every share in shares {
    every turn, later in share.tests {
      every test in workload.tests {
        if workload.links.has(Link { earlier: test.name, later }) {
          share.tests[..turn].has(test.name)
        }
      }
    }
  }
}

// The same holds of the entries, whatever order a file runs its own tests in, unless the dialog has
// warned of a name that may mean a test or a file.
pub proof fn entries_are_safe_to_follow(workload: Workload, runners: [Runner], shares: [Share]) {
  require can_be_followed(workload, runners), are_shares_of(workload, runners, shares)
  require workload.split_by == :file, is_unambiguous(workload)
  claim every test in workload.tests {
    any share in shares {
      any entry in share.listed() { runs(workload, entry, test) }
    }
  }

  claim every test in workload.tests {
    every i, one in shares {
      every j, other in shares {
        every turn, entry in one.listed() {
          every other_turn, other_entry in other.listed() {
            if runs(workload, entry, test) and runs(workload, other_entry, test) {
              i == j and turn == other_turn
            }
          }
        }
      }
    }
  }

  // A runner's entries run just the tests that its load and its setups were counted for.
  claim every index, share in shares {
    every entry in share.listed() {
      (any test in workload.tests { runs(workload, entry, test) })
        and every at, test in workload.tests {
          if runs(workload, entry, test) { runners[index].tests.has(at) }
        }
    }
  }

  claim every share in shares {
    every turn, entry in share.listed() {
      every earlier in workload.tests {
        every later in workload.tests {
          if runs(workload, entry, later)
              and workload.links.has(Link { earlier: earlier.name, later: later.name }) {
            any before in 0..turn { runs(workload, share.listed()[before], earlier) }
          }
        }
      }
    }
  }

  prove every index, share in shares {
    every place in 0..share.listed().size {
      is_safe_entry(workload, runners[index], share.listed(), place)
    }
  } by {
    entry_is_safe(workload, runners, index, share.listed(), place)
  }
}

fn in_export_order(workload: Workload, plan: Plan, is_slowest_first: Bool) -> List<Runner> {
  claim are_in_export_order(workload, plan, is_slowest_first, result)

  if not is_slowest_first { return plan.runners }
  plan.runners.map(runner => Runner {
    ..runner,
    tests: slowest_first.sorted(workload, runner.tests),
  })
}

pub fn shares_of(workload: Workload, runners: [Runner]) -> List<Share> {
  claim are_shares_of(workload, runners, result)

  List.filled_by(runners.size, index => Share {
    runner: index + 1,
    setups: runners[index].setups.map(at => workload.setups[at].name),
    tests: runners[index].tests.map(at => workload.tests[at].name),
    entries: if workload.split_by == :file { entries_of(workload, runners[index]) } else { none },
  })
}
