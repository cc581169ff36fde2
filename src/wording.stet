// What the letters say.

import smtp
import time
import ./clearance { Holder }
import ./passages { Excerpt }
import ./request { Request }

// A letter has this many characters of each passage, so that it stays small enough to deliver.
pub const excerpt_size = 1_000

pub fn write(
  sender: smtp.Address,
  title: Str,
  holder: Holder,
  request: Request,
  excerpts: [Excerpt],
) -> smtp.Mail {
  reference = "{holder.id}-{request.number}"
  var subject = "Permission request {reference}: {title}"
  var text = "Dear {holder.terms.name},\n\n"

  // A chaser repeats the whole request, since the first letter may never have arrived.
  if request.sent_at.first() is some(first) {
    subject = "Reminder {request.sent_at.size}: {subject}"
    text.add("We wrote on {time.date(first)}, and haven't yet had your answer.\n\n")
  }

  byline = if holder.edition is some(edition) { " by {edition.author}" } else { "" }
  text.add("We ask your permission to quote these passages in \"{title}\"{byline}.\n\n")
  if request.rights_asked is some(rights) {
    text.add("The rights that we ask for are:\n{rights}\n\n")
  }

  for excerpt in excerpts { text.add("{describe(excerpt)}\n\n") }
  text.add("Please reply to say whether you grant it, and for what fee, ")
  text.add("giving the reference {reference}.\n")

  address = smtp.Address.parse_international(holder.terms.email) else panic("Terms checks it")
  smtp.Mail {
    sender: smtp.Mailbox { name: "", address: sender },
    to: [smtp.Mailbox { name: holder.terms.name, address }],
    subject,
    text,
  }
}

fn describe(excerpt: Excerpt) -> Text {
  words = excerpt.words.with_noun("word", "words")
  size = match excerpt.form {
    :prose => words
    :verse => "{excerpt.lines.with_noun("line", "lines")} of verse, {words}"
  }

  "From {excerpt.source} ({size}):\n{excerpt.shown()}"
}
