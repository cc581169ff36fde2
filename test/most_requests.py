#!/usr/bin/env python3
# Gives one holder as many requests as they can have, each of which lists all of a book's quotations.
import csv, io
from service import add_uncleared_holder, call, run, sql


def check():
    call("POST", "/books", {"title": "Tides"}, 201)
    add_uncleared_holder("faber")
    sql("""
        insert into quotation (holder_id, source, form, text, words, lines)
        select 1, 'Sea', 'prose', 'wave', 1, 0 from generate_series(2, 5000)""")
    for number in range(1, 99):
        call("POST", f"/holders/1/requests/{number}/reissue", expect=204)

    # None of them has been sent, so a passage can still be corrected, here to the longest there is.
    longest = {"source": "é" * 500, "form": "verse", "text": "a\n" * 100_000}
    assert call("PATCH", "/quotations/1", longest) == {"id": 1, "words": 100_000, "lines": 100_000}
    assert call("GET", "/holders/1")["words"] == 104_999

    # A corrected address opens the last request, and the next correction has to make do with it.
    for email in ["second@example.com", "third@example.com"]:
        sql("update request set sent_at = array[now()] where status = 'open'")
        call("PATCH", "/holders/1", {"email": email}, 204)
        requests = call("GET", "/holders/1")["requests"]
        assert [request["status"] for request in requests] == ["withdrawn"] * 99 + ["open"]
    call("POST", "/holders/1/requests/100/reissue", expect=409)

    ids = call("GET", "/books/1")["blockers"][0]["uncleared_quotation_ids"]
    assert len(ids) == 5000
    call("PUT", "/holders/1/requests/100/answer", {"outcome": "granted", "quotation_ids": ids}, 204)
    call("PUT", "/books/1/press-date", {"date": "2027-09-01"}, 204)
    call("PATCH", "/quotations/1", {"source": "The Sea, p. 5"})
    call("PATCH", "/quotations/1", {"form": "prose"}, 409)
    assert call("GET", "/books/1")["press_date"] == "2027-09-01"
    assert len(list(csv.reader(io.StringIO(call("GET", "/books/1/permissions.csv"))))) == 1 + 5000 + 100


run(check, SMTP="log", REQUEST_DELAY="1h")
