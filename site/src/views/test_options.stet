// What the fields that pick tests have to offer.
import text_search
import widgets/combobox { Option }
import ../session

// Typing narrows the list, so there's no need to draw thousands of rows.
const max_options = 50

pub fn option_for(name: Str) -> Option { Option { value: name, label: name } }

pub fn tests_containing(search: Str, chosen: [Option]) -> List<Option> {
  options = session.workload.tests.map(test => option_for(test.name))
  found = options.filter(it => text_search.contains(it.value, search.trim()) and not chosen.has(it))
  found.first_items(max_options).list()
}
