part of exports

// So the two proofs below hold of every export, with Slowest first on or off.
pub proof fn either_order_can_be_followed(
  workload: Workload,
  plan: Plan,
  is_slowest_first: Bool,
  runners: [Runner],
) {
  require keeps_the_rules(workload, plan.runners)
  require are_in_export_order(workload, plan, is_slowest_first, runners)
  claim can_be_followed(workload, runners)

  if not is_slowest_first { return }
  prove every index, runner in runners {
    every turn, at in runner.tests {
      every earlier, test in workload.tests {
        every later, mate in workload.tests {
          if workload.links.has(Link { earlier: test.name, later: mate.name })
              and (later == at or (mate.unit == workload.tests[at].unit and not mate.is_tangled)) {
            runner.tests[..turn].has(earlier)
          }
        }
      }
    }
  } by {
    stays_before(workload, plan.runners[index].tests, runner.tests, earlier, later, turn)
  }
}

// CI goes by names alone. By those, it skips no test, repeats none, is given none that the suite
// lacks, and never runs one before those that it depends on.
pub proof fn is_safe_to_follow(workload: Workload, runners: [Runner], shares: [Share]) {
  require can_be_followed(workload, runners), are_shares_of(workload, runners, shares)
  claim every test in workload.tests {
    any share in shares { share.tests.has(test.name) }
  }

  claim every i, one in shares {
    every j, other in shares {
      every turn, name in one.tests {
        every other_turn, other_name in other.tests {
          name != other_name or (i == j and turn == other_turn)
        }
      }
    }
  }

  claim every share in shares {
    every name in share.tests {
      any test in workload.tests { test.name == name }
    }
  }

  claim every share in shares {
    every turn, later in share.tests {
      every test in workload.tests {
        if workload.links.has(Link { earlier: test.name, later }) {
          share.tests[..turn].has(test.name)
        }
      }
    }
  }
}

// The same holds of the entries, whatever order a file runs its own tests in, unless the dialog has
// warned of a name that may mean a test or a file.
pub proof fn entries_are_safe_to_follow(workload: Workload, runners: [Runner], shares: [Share]) {
  require can_be_followed(workload, runners), are_shares_of(workload, runners, shares)
  require workload.split_by == :file, is_unambiguous(workload)
  claim every test in workload.tests {
    any share in shares {
      any entry in share.listed() { runs(workload, entry, test) }
    }
  }

  claim every test in workload.tests {
    every i, one in shares {
      every j, other in shares {
        every turn, entry in one.listed() {
          every other_turn, other_entry in other.listed() {
            if runs(workload, entry, test) and runs(workload, other_entry, test) {
              i == j and turn == other_turn
            }
          }
        }
      }
    }
  }

  // A runner's entries run just the tests that its load and its setups were counted for.
  claim every index, share in shares {
    every entry in share.listed() {
      (any test in workload.tests { runs(workload, entry, test) })
        and every at, test in workload.tests {
          if runs(workload, entry, test) { runners[index].tests.has(at) }
        }
    }
  }

  claim every share in shares {
    every turn, entry in share.listed() {
      every earlier in workload.tests {
        every later in workload.tests {
          if runs(workload, entry, later)
              and workload.links.has(Link { earlier: earlier.name, later: later.name }) {
            any before in 0..turn { runs(workload, share.listed()[before], earlier) }
          }
        }
      }
    }
  }

  prove every index, share in shares {
    every place in 0..share.listed().size {
      is_safe_entry(workload, runners[index], share.listed(), place)
    }
  } by {
    entry_is_safe(workload, runners, index, share.listed(), place)
  }
}
