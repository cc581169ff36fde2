#!/usr/bin/env python3
# Takes a book that's at its quotas through the built program, from quotations to press date.
import csv, io
from service import call, run, sql, wait_for


def check():
    terms = {"name": "Faber", "email": "faber@example.com", "word_limit": 5000, "line_limit": 10}
    longest = {"source": "é" * 500, "form": "verse", "text": "a\n" * 100_000}
    call("POST", "/books", {"title": "Tides"}, 201)
    call("POST", "/books/1/holders", terms, 201)

    # Filling the book through the API would take minutes. The first page has the longest texts.
    sql("""
        insert into holder (book_id, name, email, word_limit)
        select 1, n, 'a@example.com', 0 from generate_series(2, 1000) n;
        insert into quotation (holder_id, source, form, text, words, lines)
        select 1, repeat('é', 500), 'prose', repeat('é', case when n <= 100 then 100000 else 2000 end), 1, 0
        from generate_series(1, 4999) n""")
    call("POST", "/books/1/holders", {**terms, "name": "One more"}, 409)
    call("POST", "/holders/1/quotations", {**longest, "text": longest["text"] + "a"}, 400)
    added = call("POST", "/holders/1/quotations", longest, 201)
    assert added == {"id": 5000, "words": 100_000, "lines": 100_000}, added
    call("POST", "/holders/1/quotations", longest, 409)
    call("POST", "/holders/2/quotations", longest, 409)  # The quota is the book's.
    assert len(call("GET", "/holders/1/quotations")["items"]) == 100

    wait_for(lambda: call("GET", "/holders/1")["requests"][0]["sent_at"])
    call("PUT", "/books/1/press-date", {"date": "2027-09-01"}, 409)
    report = call("GET", "/books/1")
    assert len(report["blockers"][0]["uncleared_quotation_ids"]) == 5000
    assert len(report["other_holders"]) == 999

    call("PUT", "/holders/1/requests/1/answer", {"outcome": "granted", "fee": 1_000_000_000}, 204)
    call("PUT", "/books/1/press-date", {"date": "2027-09-01"}, 204)
    assert call("PATCH", "/quotations/5000", {"source": "ü" * 500}) == added
    call("PATCH", "/quotations/5000", {"text": "b\n" * 100_000}, 409)
    assert call("GET", "/books/1")["press_date"] == "2027-09-01"
    call("DELETE", "/quotations/1", expect=204)
    log = list(csv.DictReader(io.StringIO(call("GET", "/books/1/permissions.csv"))))
    assert len(log) == 5000 and all(row["status"] == "granted" for row in log)
    assert log[-1]["fee"] == "1000000000.00" and log[-1]["chasers"] == "0"


run(check, SMTP="log")
