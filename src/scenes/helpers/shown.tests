// Reads what the server shows of book 1 and holder 1.

import time
import ./actions { admin }

pub fn edition() -> Text { admin().get("/books/1").json_at("edition") }

pub fn has_press_date() -> Bool { admin().get("/books/1").json_at("press_date") != "null" }

pub fn standing() -> Text { admin().get("/holders/1").text_at("standing") }
pub fn is_over_limit() -> Bool { standing() != "within_limit" }

// Returns each of holder 1's requests, as in "open [1,2]".
pub fn requests() -> List<Text> {
  holder = admin().get("/holders/1")
  List.filled_by(holder.int_at("requests.size"), at => {
    "{holder.text_at("requests.{at}.status")} {holder.json_at("requests.{at}.quotation_ids")}"
  })
}

pub fn request_field(number: Int, field: Str, holder: Int = 1) -> Text {
  admin().get("/holders/{holder}").json_at("requests.{number - 1}.{field}")
}

pub fn letters_on_record() -> Int { admin().get("/holders/1").int_at("requests.0.sent_at.size") }

// All that's shown of book 1 and of holder 1's quotations.
pub fn all_shown() -> List<Text> {
  ["/books/1", "/books/1/permissions.csv", "/holders/1/quotations"].map(
    path => admin().get(path).body
  )
}

pub fn parse_time(text: Str) -> Moment { time.parse(text) else panic("it's a time") }
