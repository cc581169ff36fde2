#!/usr/bin/env python3
# Adds and renames the last holder of a full book, whose names are the costliest to compare.
from service import call, run, sql

STEM = "\ufdfa" * 196  # This ligature stands for 15 letters.


def add(name, expect):
    return call("POST", "/books/1/holders", {"name": name, "email": "a@example.com", "word_limit": 0}, expect)


def check():
    call("POST", "/books", {"title": "Tides"}, 201)
    sql(f"""
        insert into holder (book_id, name, email, word_limit)
        select 1, '{STEM}' || n, 'a@example.com', 0 from generate_series(1, 999) n""")
    add(f"{STEM} 999", 409)
    last = add(f"{STEM}1000", 201)["id"]
    call("PATCH", f"/holders/{last}", {"name": f"{STEM}９９９"}, 409)
    call("PATCH", f"/holders/{last}", {"name": f"{STEM}1001"}, 204)


run(check, SMTP="log")
