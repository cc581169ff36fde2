#!/usr/bin/env python3
# Runs two copies of the service on one database, with a relay that they log in to.
from concurrent.futures import ThreadPoolExecutor
import relay
from service import URLS, call, run, run_second_copy, wait_for

NAMES = [f"holder{number}" for number in range(20)]


def quote(holder, url):
    passage = {"source": "Sea", "form": "prose", "text": "wave"}
    call("POST", f"/holders/{holder}/quotations", passage, 201, url)


def check():
    call("POST", "/books", {"title": "Tides"}, 201)
    for name in NAMES:
        call("POST", "/books/1/holders", {"name": name, "email": f"{name}@example.com", "word_limit": 1}, 201)
    call("PUT", "/books/1/press-date", {"date": "2027-09-01"}, 204)

    # Each copy takes a quotation at once, and only the two together are over the limit.
    with ThreadPoolExecutor(8) as pool:
        for sent in [pool.submit(quote, at + 1, url) for at in range(len(NAMES)) for url in URLS]:
            sent.result()

    wait_for(lambda: len(relay.received) >= len(NAMES))
    report = call("GET", "/books/1")
    assert report["press_date"] is None and len(report["blockers"]) == len(NAMES)
    for holder in report["blockers"]:
        [request] = holder["requests"]
        assert len(request["quotation_ids"]) == 2 and len(request["sent_at"]) == 1, request


settings = {**relay.start(), "SMTP_LOGIN": "press:s3cret@localhost"}
run(lambda: run_second_copy(check, **settings), **settings)
assert sorted(relay.received) == sorted(NAMES), relay.received
assert relay.logins == {b"\0press\0s3cret"} and "s3cret" not in open("server.log").read()
