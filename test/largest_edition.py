#!/usr/bin/env python3
# Changes the edition of a book that's at its quotas, with every holder over their limit.
import csv, io, json, string
from service import call, run, sql

CODES = [first + second for first in string.ascii_uppercase for second in string.ascii_uppercase]


def rights(print_run, territories):
    return {"print_run": print_run, "territories": territories, "formats": ["audio", "ebook", "print"]}


def set_edition(wanted, expect=204):
    call("PUT", "/books/1/edition", {"author": "é" * 200, "rights": wanted}, expect)


def expect_every_holder(statuses, asked):
    holders = call("GET", "/books/1")["blockers"]
    assert len(holders) == 1000
    for holder in holders:
        assert [request["status"] for request in holder["requests"]] == statuses
        assert holder["requests"][-1]["rights_asked"] == asked


def send_letters():
    sql("update request set sent_at = array[now()] where status = 'open'")


def check():
    call("POST", "/books", {"title": "Tides"}, 201)
    sql("""
        insert into holder (book_id, name, email, word_limit)
        select 1, n, 'a@example.com', 0 from generate_series(1, 1000) n;
        insert into quotation (holder_id, source, form, text, words, lines)
        select 1 + n % 1000, 'Sea', 'prose', 'wave', 1, 0 from generate_series(1, 5000) n""")

    # The longest list of territories is asked for, reissued, granted and outgrown.
    set_edition(rights(1, CODES[1:]))
    send_letters()
    longest = rights(100_000_000, CODES)
    set_edition(longest)
    expect_every_holder(["withdrawn", "open"], longest)

    send_letters()
    sql("""
        update request set status = 'granted', answered_at = now(), rights_granted = rights_asked,
          credit_line = repeat('é', 500)
        where status = 'open'""")
    call("PUT", "/books/1/press-date", {"date": "2027-09-01"}, 204)
    set_edition(rights(1, CODES[1:]))
    assert call("GET", "/books")["items"][0]["press_date"] == "2027-09-01"
    log = list(csv.DictReader(io.StringIO(call("GET", "/books/1/permissions.csv"))))
    assert len(log) == 7000 and log[-1]["credit_line"] == "é" * 500
    assert log[-1]["rights_granted"] == f"print run 100000000; {', '.join(CODES)}; audio, ebook, print"

    world = rights(1, ["world"])
    set_edition(world)
    assert "press_date" not in call("GET", "/books")["items"][0]

    # Every holder then gets their last request, and has no room for another.
    sql("update request set status = 'withdrawn' where status = 'open'")
    sql(f"""
        insert into request (holder_id, number, quotation_ids, status, rights_asked)
        select holder_id, n, quotation_ids, 'withdrawn', '{json.dumps(world)}'
        from request, generate_series(4, 99) n where number = 2""")
    last = rights(2, ["world"])
    set_edition(last)
    send_letters()
    set_edition(rights(3, ["world"]), 409)
    expect_every_holder(["withdrawn", "granted"] + ["withdrawn"] * 97 + ["open"], last)


run(check, SMTP="log", REQUEST_DELAY="1h")
