// A slow model of links, which rewrites a stream as its author might have.

import ./screen { line_ends, link_in, repeat_code, resets, tokens }

// Returns the stream as its author would have written it for a terminal without links.
pub fn with_links_spelled_out(stream: Str, standalone_lines: Bool) -> Text {
  var spelled = "", link = "", label = "", repeatable = "", had_text = false
  for token in tokens(stream) + [""] {
    next_link = if resets.has(token) { "" } else { link_in(token) else link }
    if next_link != link or line_ends.has(token) or token == "" {
      address = if had_text and not standalone_lines { "" } else { address_after(label, link) }
      had_text = next_link == link and (had_text or not label.is_blank())
      label = ""
      spelled.add(address)
      if address != "" or line_ends.has(token) { repeatable = "" }
    }

    link = next_link
    written = if token == repeat_code { repeatable.repeat(2) } else { token }
    if link_in(token) is none { spelled.add(written) }
    if written >= " " { label.add(written) }
    if token >= " " { repeatable = token }
  }

  spelled
}

fn address_after(label: Str, link: Str) -> Text {
  address = link.cut(';').1 else return ""
  if label.is_blank() or label.trim_start() == address { return "" }
  " ({address.replace("é", "%C3%A9")})"
}

// Returns the stream without the codes that are over the limit, though a link's still closes one.
pub fn within_limit(stream: Str, limit: Size) -> Text {
  tokens(stream)
    .map(token => if token[0] != 0x1b or token.size <= limit {
      "{token}"
    } else if link_in(token) is none {
      ""
    } else {
      "\x1b]8;;\x07"
    })
    .join("")
}

// Returns the stream with a link of its own for each line, which so gets its own address.
pub fn with_links_reopened(stream: Str) -> Text {
  var reopened = "", link = ""
  for token in tokens(stream) {
    link = if resets.has(token) { "" } else { link_in(token) else link }
    reopened.add(token)
    if line_ends.has(token) and link != "" { reopened.add("\x1b]8;;\x07\x1b]8;{link}\x07") }
  }

  reopened
}
