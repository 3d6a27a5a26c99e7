part of plan

// Whatever else is pinned, a unit that no order names is where its last pinned test was pinned.
pub proof fn lone_pin_holds(workload: Workload, runners: [Runner], at: Int, pin: Int) {
  require keeps_pins(workload, runners), 0 <= at < workload.tests.size, 0 <= pin < runners.size
  require workload.tests[at].pin == pin
  require every link in workload.unit_links {
    link.earlier != workload.tests[at].unit and link.later != workload.tests[at].unit
  }

  require workload.split_by == :test or every later, other in workload.tests {
    later <= at or other.file != workload.tests[at].file or other.pin is none
  }

  claim runners[pin].tests.has(at)

  // Such a unit can be parted from all the others, so it's linked with none of them.
  alone: List<Text> = [workload.tests[at].unit]
  prove ordering.cuts_no_link(workload.unit_links, alone)
}
