// Cuts an email into its messages, and works out which one forwards which.
import ./headers { Header }
import ./labels { Labels }
import ./ledger { Place }
import ./lines { Line, next_depth, skip_blanks }
import ./replies
import ./source { Mail }

// One message. `forwarder` is the message that it's nested in, which always comes earlier in the
// list. `depth` is how deeply its text is quoted.
pub data Link { forwarder: Size?, header: Header, depth: Size }

// `places` has an item for each line. The first link is for the email itself, and has no lines if
// that's pasted text which begins with a header.
pub data Chain { links: List<Link>, places: List<Place> }

pub fn split(lines: [Line], mails: [Mail], labels: Labels) -> Chain {
  claim every place in result.places { place is not :removed(:signature(_)) }

  var chain = Chain { links: [], places: [] }, mail_links = List<Size>()
  for mail in mails {
    mail_links.push(chain.links.size)
    header = Header { form: :saved, start: mail.start, end: mail.body_start, entries: mail.entries }
    chain.add_message(header, 0, mail.outer.map(outer => mail_links[outer]), lines, labels)
    chain.add_body(lines[..mail.end], labels)
  }

  chain
}

// Places the rest of `lines`, which are the body of the message that was added last.
fn Chain.add_body(edit self, lines: [Line], labels: Labels) {
  // Nothing but a warranted header or the line above a reply starts a message.
  claim before Chain.add_message(_, header, _, _, _, _) {
    header.is_warranted(lines, labels) or replies.is_reply_line(header, lines)
  }

  claim @links.size == old @links.size + Chain.add_message.calls.size

  // The messages that may still get lines, from the outermost in. Their depths never decrease.
  var open: List<Size> = [@links.size - 1]
  var last_depth: Size = 0
  while @places.size < lines.size {
    line = lines[@places.size]
    if line.is_blank() {
      @places.push(:removed(:blank))
    } else if header_at(lines, @places.size, labels) is some(header) {
      body_depth = @body_depth_of(header, last_depth, open, lines)

      // A header that opens a quote of its own is part of the text above it, and not of an earlier
      // quote of the same depth.
      opens_quote = last_depth < line.depth and body_depth == line.depth
      if not opens_quote { last_depth = line.depth }
      open.truncate(@count_within(open, last_depth))
      if leads_to_reply(header, lines, labels) {
        @places.push(:removed(:separator))
        continue
      }

      @add_message(header, body_depth, open[open.size - 1], lines, labels)
      open.push(@links.size - 1)
      last_depth = body_depth
    } else {
      // Deeper messages stay open, since a reply can be written between their lines.
      @places.push(:text(open[@count_within(open, line.depth) - 1]))
      last_depth = line.depth
    }
  }
}

fn header_at(lines: [Line], start: Size, labels: Labels) -> Header? {
  headers.header_at(lines, start, labels) else replies.header_at(lines, start, labels)
}

// Returns how deeply the text below a header is quoted. `last_depth` is that of the text above it.
fn Chain.body_depth_of(
  self,
  header: Header,
  last_depth: Size,
  open: [Size],
  lines: [Line],
) -> Size {
  depth = lines[header.start].depth
  match header.form {
    :saved => 0
    :block => lines[header.end - 1].depth
    :separator => max(depth, next_depth(lines, header.end))
    :reply_line => {
      is_above_quote = next_depth(lines, header.end) > depth
        and not (last_depth < depth and @is_in_own_quote(header, lines, open))
      if is_above_quote { depth + 1 } else { depth }
    }
  }
}

// Apple Mail puts a reply line inside its quote, so deeper lines below it are someone else's. This
// decides that for a reply line that's quoted more deeply than the line above it.
fn Chain.is_in_own_quote(self, header: Header, lines: [Line], open: [Size]) -> Bool {
  depth = lines[header.start].depth
  if open.get(@count_within(open, depth - 1)) is some(earlier) and @links[earlier].depth == depth {
    // An answer interrupted that message's quote, which now goes on. But a quote that began at its
    // own reply line may just as well have ended.
    above = @links[earlier].header
    has_line_inside = above.form == :reply_line and lines[above.start].depth == depth
    return has_line_inside and has_text_at(depth, lines[header.end..])
  }

  // A separator may quote a reply line that's above its quote.
  is_below_separator =
    @places.last_where(place => place != :removed(:blank)) == :removed(:separator)
  not is_below_separator or has_text_at(depth, lines[header.end..])
}

// Returns whether a quote has text at its own depth, before it ends.
fn has_text_at(depth: Size, quote: [Line]) -> Bool {
  next =
    quote.first_where(line => line.depth < depth or (line.depth == depth and not line.is_blank()))
  next?.depth == depth
}

// Returns whether a header is only a separator, whose message begins with the reply line below it.
fn leads_to_reply(header: Header, lines: [Line], labels: Labels) -> Bool {
  if header.form != :separator { return false }
  next = skip_blanks(lines, header.end)
  next < lines.size and replies.header_at(lines, next, labels) is not none
}

// Counts the open messages whose text is quoted at most `depth` times.
fn Chain.count_within(self, open: [Size], depth: Size) -> Size {
  open.partition_point(message => @links[message].depth <= depth)
}

fn Chain.add_message(
  edit self,
  header: Header,
  body_depth: Size,
  forwarder: Size?,
  lines: [Line],
  labels: Labels,
) {
  message = @links.size
  depth = max(body_depth, forwarder.map(outer => @links[outer].depth) else 0)
  @links.push(Link { forwarder, header: header.untangled(labels), depth })
  for line in lines[header.start..header.end] {
    @places.push(:removed(if line.is_blank() { :blank } else { :separator }))
  }

  for entry in header.entries {
    place: Place = if entry.field == :technical { :removed(:technical) } else { :header(message) }
    for at in entry.start..entry.end { @places[at] = place }
  }
}
