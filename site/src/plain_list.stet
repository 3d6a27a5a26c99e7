// The export's plain form, with a heading for each runner and a test or a file on each line.
import json
import ./exports { Share }

pub spec data Section { heading: List<u8>, names: List<List<u8>> }

// How CI is to read the list. A line that starts with "#" is a heading, and every other line that
// isn't empty is a name under the last heading.
pub spec fn sections_in(lines: [[u8]]) -> List<Section> {
  line = lines.last() else return []
  above = sections_in(lines[..lines.size - 1])
  if line.starts_with("#") { return above + [Section { heading: line, names: [] }] }
  if line.size == 0 { return above }
  section = above.last() else return [Section { heading: "", names: [name_on(line)] }]
  above[..above.size - 1] + [Section { ..section, names: section.names + [name_on(line)] }]
}

pub spec fn name_on(line: [u8]) -> [u8] {
  if line.starts_with(`"`) and line.ends_with(`"`) { json.text_at(line, 0) else line } else { line }
}

pub spec fn is_heading_of(line: [u8], runner: Int) -> Bool {
  line == "# Runner {runner}" or line.starts_with("# Runner {runner},")
}

pub spec fn lists(sections: [Section], shares: [Share]) -> Bool {
  sections.size == shares.size and every at, share in shares {
    is_heading_of(sections[at].heading, share.runner) and sections[at].names == share.listed()
  }
}

pub fn write(shares: [Share]) -> Text {
  claim lists(sections_in(result.parts('\n')), shares)

  lines = lines_for(shares)
  lines.join("\n")
}

spec fn is_one_line(text: [u8]) -> Bool {
  every byte in text { byte >= ' ' }
}

fn lines_for(shares: [Share]) -> List<Text> {
  claim lists(sections_in(result), shares) and every line in result { is_one_line(line) }

  var lines = List<Text>()
  for at, share in shares {
    // The lines so far read back as the shares so far.
    invariant lists(sections_in(lines), shares[..at])

    spec above = sections_in(lines)
    lines.push(heading_for(share))
    spec heading = lines[lines.size - 1]
    for turn, name in share.listed() {
      invariant sections_in(lines) == above + [Section { heading, names: share.listed()[..turn] }]

      lines.push(line_for(name))
    }

    lines.push("")
  }

  lines
}

// As it stands, such a name would pass for a gap, a heading, a quoted name or several lines.
pub fn needs_quotes(name: Str) -> Bool {
  name.is_empty()
    or name.starts_with("#")
    or (name.starts_with(`"`) and name.ends_with(`"`))
    or name.bytes.any(byte => byte < ' ')
}

fn line_for(name: Str) -> Text {
  claim name_on(result) == name and is_one_line(result)
  claim not result.is_empty() and not result.starts_with("#")

  if needs_quotes(name) { json.quote(name) } else { name }
}

fn heading_for(share: Share) -> Text {
  claim result.starts_with("# ") and is_heading_of(result, share.runner) and is_one_line(result)

  var heading = "# Runner {share.runner}"
  for at, setup in share.setups {
    heading.add(if at == 0 { ", with " } else { " and " })
    heading.add(line_for(setup))
  }

  heading
}
