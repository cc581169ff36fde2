// Reads book 1's permissions log.

import csv
import ./actions { admin }

// Each cell as it's written.
pub data LogRow {
  holder: Text,
  email: Text,
  entry: Text,
  number: Text,
  status: Text,
  source: Text,
  passage: Text,
  form: Text,
  words: Text,
  lines: Text,
  quotations: Text,
  sent_on: Text,
  chasers: Text,
  answered_on: Text,
  fee: Text,
  note: Text,
  rights_asked: Text,
  rights_granted: Text,
  credit_line: Text,
}

LogRow is csv.Csv

// What was asked, what was granted, and the credit line.
pub fn LogRow.rights_cells(self) -> List<Text> { [@rights_asked, @rights_granted, @credit_line] }

// All that an answer records, with a bar between the cells.
pub fn LogRow.answer_cells(self) -> Text {
  "{@answered_on}|{@fee}|{@note}|{@rights_granted}|{@credit_line}"
}

// Returns the rows after the header.
pub fn log_rows() -> List<LogRow> {
  csv.decode<LogRow>(admin().get("/books/1/permissions.csv").body, ',')
}

pub fn logged_quotation(id: Int) -> LogRow { log_row("quotation", id) }

// This is for a book with one holder.
pub fn logged_request(number: Int) -> LogRow { log_row("request", number) }

fn log_row(entry: Str, number: Int) -> LogRow {
  rows = log_rows()
  rows.first_where(row => row.entry == entry and row.number == "{number}") else panic("it's logged")
}
