// When a request opens and ends, and which quotations it lists.

import server/scenarios { checkpoint, day }
import /src/main { with_server }
import ./helpers/actions { answer, as_asked, quote }
import ./helpers/mailbox { skip, subjects }
import ./helpers/set_up { start_book, start_chase }
import ./helpers/shown { requests, standing }

with main

test "a request opens when a holder goes over their limit, and is withdrawn when they aren't" {
  with_server(() => {
    ann = start_book()
    _ = quote(ann, 10)
    expect requests().is_empty()
    _ = (quote(ann, 1), quote(ann, 1))
    expect requests() == ["open [1,2,3]"] and standing() == "awaiting_answer"
    _ = ann.patch("/holders/1", `{"word_limit":12}`)
    expect requests() == ["withdrawn [1,2,3]"]
    _ = ann.patch("/holders/1", `{"word_limit":11}`)
    expect requests() == ["withdrawn [1,2,3]", "open [1,2,3]"]
  })
}

test "a quotation that's entered after the letter goes in the next request" {
  with_server(() => {
    (ann, since) = (start_book(), checkpoint())
    _ = quote(ann, 11)
    skip(10m)
    _ = quote(ann, 1)
    expect answer(ann, 1, as_asked) == 204
    expect requests() == ["granted [1]", "open [2]"]
    skip(10m)
    expect subjects(since) == ["Permission request 1-1: Tides", "Permission request 1-2: Tides"]
  })
}

test "a sent request ends once its quotations are all cut, and a later one is asked for" {
  with_server(() => {
    ann = start_book()
    (first, second) = (quote(ann, 11), quote(ann, 1))
    skip(10m)
    since = checkpoint()
    _ = (quote(ann, 11), ann.delete("/quotations/{first}"))
    expect requests() == ["open [1,2]"]
    _ = ann.delete("/quotations/{second}")
    expect requests() == ["withdrawn [1,2]", "open [3]"]
    skip(day * 7)
    expect subjects(since) == ["Permission request 1-2: Tides"]
  })
}

test "no letter goes for a quotation that was cut in time" {
  with_server(() => {
    (ann, since) = (start_book(), checkpoint())
    _ = ann.delete("/quotations/{quote(ann, 11)}")
    skip(10m)
    expect subjects(since).is_empty()
  })
}

test "a reissued request lists all that's uncleared, and the old one isn't chased" {
  with_server(() => {
    (ann, since) = (start_chase(), checkpoint())
    _ = quote(ann, 1)
    expect ann.post("/holders/1/requests/1/reissue", "").status() == 204
    expect ann.post("/holders/1/requests/1/reissue", "").status() == 409
    expect requests() == ["withdrawn [1]", "open [1,2]"]
    skip(day * 7)
    expect subjects(since) == ["Permission request 1-2: Tides"]
  })
}
