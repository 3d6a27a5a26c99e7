// The export's plain form, with a heading for each runner and a test on each line.
import json
import ./exports { Share }

pub fn write(shares: [Share]) -> Text {
  var lines = List<Text>()
  for share in shares {
    lines.push(heading_for(share))
    for test in share.tests { lines.push(line_for(test)) }
    lines.push("")
  }

  lines.join("\n")
}

// As it stands, such a name would pass for a gap, a heading, a quoted name or several lines.
pub fn needs_quotes(name: Str) -> Bool {
  name.is_empty()
    or name.starts_with("# ")
    or (name.starts_with(`"`) and name.ends_with(`"`))
    or name.bytes.any(byte => byte < ' ')
}

fn line_for(name: Str) -> Text {
  if needs_quotes(name) { json.quote(name) } else { name }
}

fn heading_for(share: Share) -> Text {
  var heading = "# Runner {share.runner}"
  for at, setup in share.setups {
    heading.add(if at == 0 { ", with " } else { " and " })
    heading.add(line_for(setup))
  }

  heading
}
