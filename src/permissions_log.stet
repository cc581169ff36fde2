// A book's permissions log, as a sheet. Each holder has a row for each quotation, and then one for
// each request, so that no word or fee is counted twice in a column's sum.

import csv
import time { Date }
import ./clearance { Holder }
import ./passages { Excerpt, Form }
import ./request { Fee, Request }

// Enough of a passage to find it in the manuscript.
pub const excerpt_size = 100

type EntryKind = quotation | request

data Entry {
  holder: Text,
  email: Text,
  entry: EntryKind,
  number: Int,
  status: Text,
  source: Text? = none,
  passage: Text? = none,
  form: Form? = none,
  words: Int? = none,
  lines: Int? = none,
  quotations: Text? = none,
  sent_on: Date? = none,
  chasers: Int? = none,
  answered_on: Date? = none,
  fee: Fee? = none,
  note: Text? = none,
  rights_asked: Text? = none,
  rights_granted: Text? = none,
  credit_line: Text? = none,
}

Entry is csv.Csv

// `excerpts` has each of the holders' quotations.
pub fn write(holders: [Holder], excerpts: [Excerpt]) -> csv.Writer {
  by_id = Map.of(excerpts, excerpt => (excerpt.id, copy excerpt))
  var sheet = csv.Writer.for_people(',')
  sheet.write_header<Entry>()
  for holder in holders {
    uncleared = Set.of(holder.uncleared())
    for id, _ in holder.quotations {
      add(edit sheet, quotation_entry(holder, by_id[id], uncleared.has(id)))
    }

    for request in holder.requests { add(edit sheet, request_entry(holder, request)) }
  }

  sheet
}

fn add(edit sheet: csv.Writer, entry: Entry) {
  sheet.write_record(entry) catch _ { panic("each of an Entry's fields fits in a cell") }
}

table quotation_status(
  is_cleared: Bool,
  is_uncleared: Bool,
  is_refused: Bool,
  is_insufficient: Bool,
) -> Str {
  true  | _     | _     | _     => "granted"
  false | false | _     | _     => "within_limit"
  false | true  | true  | _     => "refused"
  false | true  | false | true  => "insufficient"
  false | true  | false | false => "uncleared"
}

fn quotation_entry(holder: Holder, excerpt: Excerpt, is_uncleared: Bool) -> Entry {
  id = excerpt.id
  Entry {
    holder: holder.terms.name,
    email: holder.terms.email,
    entry: :quotation,
    number: id,
    status: quotation_status(
      holder.is_cleared(id),
      is_uncleared,
      holder.has_refused(id),
      holder.is_insufficient(id),
    ),
    source: excerpt.source,
    passage: excerpt.shown(),
    form: excerpt.form,
    words: excerpt.words,
    lines: excerpt.lines,
  }
}

fn request_entry(holder: Holder, request: Request) -> Entry {
  Entry {
    holder: holder.terms.name,
    email: holder.terms.email,
    entry: :request,
    number: request.number,
    status: request.status.name,
    quotations: request.quotation_ids.keys().map(id => "#{id}").join(" "),
    sent_on: request.sent_at.first().map(at => time.date(at)),
    chasers: if request.is_sent() { request.sent_at.size - 1 } else { 0 },
    answered_on: request.answered_at.map(at => time.date(at)),
    fee: request.fee,
    note: request.note,
    rights_asked: request.rights_asked.map(rights => rights.text()),
    rights_granted: request.rights_granted.map(rights => rights.text()),
    credit_line: request.credit_line,
  }
}
