#!/usr/bin/env python3
# Takes a book that's at its quotas through the built program, from quotations to press date.
import csv, io, json, os, subprocess, time, urllib.error, urllib.request

TOKEN = "the admin's token for this script"


def call(method, path, body=None, expect=200):
    data = None if body is None else json.dumps(body).encode()
    headers = {"authorization": f"Bearer {TOKEN}", "content-type": "application/json"}
    request = urllib.request.Request(os.environ["URL"] + path, data, headers, method=method)
    try:
        reply = urllib.request.urlopen(request, timeout=60)
    except urllib.error.HTTPError as refusal:
        reply = refusal
    text = reply.read().decode("utf-8-sig")
    assert reply.status == expect, (method, path, reply.status, text[:500])
    return json.loads(text) if "json" in reply.headers.get("content-type", "") else text


def sql(statement):
    subprocess.run(["psql", os.environ["DATABASE_URL"], "-qc", statement], check=True)


def wait_for(condition):
    deadline = time.monotonic() + 60
    while not condition():
        assert time.monotonic() < deadline, "timed out"
        time.sleep(0.2)


def is_up():
    try:
        return call("GET", "/books") is not None
    except urllib.error.URLError:
        return False


def check():
    wait_for(is_up)
    terms = {"name": "Faber", "email": "faber@example.com", "word_limit": 5000, "line_limit": 10}
    longest = {"source": "é" * 500, "form": "verse", "text": "a\n" * 100_000}
    call("POST", "/books", {"title": "Tides"}, 201)
    call("POST", "/books/1/holders", terms, 201)

    # Filling the book through the API would take minutes. The first page has the longest texts.
    sql("""
        insert into holder (book_id, name, name_key, email, word_limit)
        select 1, n, n, 'a@example.com', 0 from generate_series(2, 1000) n;
        insert into quotation (holder_id, source, form, text, words, lines)
        select 1, repeat('é', 500), 'prose', repeat('é', case when n <= 100 then 100000 else 2000 end), 1, 0
        from generate_series(1, 4999) n""")
    call("POST", "/books/1/holders", {**terms, "name": "One more"}, 409)
    call("POST", "/holders/1/quotations", {**longest, "text": longest["text"] + "a"}, 400)
    added = call("POST", "/holders/1/quotations", longest, 201)
    assert added == {"id": 5000, "words": 100_000, "lines": 100_000}, added
    call("POST", "/holders/1/quotations", longest, 409)
    assert len(call("GET", "/holders/1/quotations")["items"]) == 100

    wait_for(lambda: call("GET", "/holders/1")["requests"][0]["sent_at"])
    call("PUT", "/books/1/press-date", {"date": "2027-09-01"}, 409)
    report = call("GET", "/books/1")
    assert len(report["blockers"][0]["uncleared_quotation_ids"]) == 5000
    assert len(report["other_holders"]) == 999

    call("PUT", "/holders/1/requests/1/answer", {"outcome": "granted", "fee": 1_000_000_000}, 204)
    call("PUT", "/books/1/press-date", {"date": "2027-09-01"}, 204)
    call("DELETE", "/quotations/1", expect=204)
    log = list(csv.DictReader(io.StringIO(call("GET", "/books/1/permissions.csv"))))
    assert len(log) == 5000 and all(row["status"] == "granted" for row in log)
    assert log[-1]["fee"] == "1000000000.00" and log[-1]["chasers"] == "0"


settings = {"ADMIN_TOKEN": TOKEN, "SMTP": "log", "MAIL_FROM": "rights@press.example", "REQUEST_DELAY": "0s"}
with open("server.log", "wb") as output:
    server = subprocess.Popen([os.environ["PROGRAM"]], env={**os.environ, **settings}, stdout=output, stderr=output)
try:
    check()
except BaseException:
    print(*(line[:300].rstrip() for line in open("server.log", errors="replace").readlines()[-20:]), sep="\n")
    raise
finally:
    server.terminate()
    server.wait()
