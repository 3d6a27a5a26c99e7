part of entries

// A listed name runs just the tests whose entry it is, which are all in one file.
spec fn is_read_rightly(workload: Workload, listed: Test, test: Test) -> Bool {
  is_same = entry_for(listed) == entry_for(test)
  runs(workload, entry_for(listed), test) == is_same
    and if is_same {
      listed.file == test.file and (listed.name == test.name or not test.is_tangled)
    }
}

proof fn reads_rightly(workload: Workload, listed: Int, at: Int) {
  require workload.split_by == :file, is_unambiguous(workload)
  require 0 <= listed < workload.tests.size, 0 <= at < workload.tests.size
  claim is_read_rightly(workload, workload.tests[listed], workload.tests[at])
}

// The entry at `place` runs some of its runner's tests and no others. No earlier entry runs any of
// them, and earlier entries run all that they depend on.
pub spec fn is_safe_entry(workload: Workload, runner: Runner, entries: [Text], place: Int) -> Bool {
  (any test in workload.tests { runs(workload, entries[place], test) })
    and every at, test in workload.tests {
      runs(workload, entries[place], test) == (entry_for(test) == entries[place])
        and if entry_for(test) == entries[place] {
          runner.tests.has(at) and every earlier in workload.tests {
            if workload.links.has(Link { earlier: earlier.name, later: test.name }) {
              any before in 0..place { entries[before] == entry_for(earlier) }
            }
          }
        }
    }
    and every before in 0..place { entries[before] != entries[place] }
}

pub proof fn entry_is_safe(
  workload: Workload,
  runners: [Runner],
  index: Int,
  entries: [Text],
  place: Int,
) {
  require workload.split_by == :file, is_unambiguous(workload), can_be_followed(workload, runners)
  require 0 <= index < runners.size, are_entries_of(workload, runners[index], entries)
  require 0 <= place < entries.size
  claim is_safe_entry(workload, runners[index], entries, place)

  prove every listed in runners[index].tests {
    every at in 0..workload.tests.size {
      is_read_rightly(workload, workload.tests[listed], workload.tests[at])
    }
  } by {
    reads_rightly(workload, listed, at)
  }
}
