#!/usr/bin/env python3
# While the relay refuses our login, the book shows the letter as overdue. It goes once that's mended.
# That takes a minute, which is how long the queue waits after a refusal.
import by_hand  # This says how to run the script.
import relay
from service import add_uncleared_holder, call, run, sql, wait_for


def blocker():
    [found] = call("GET", "/books/1")["blockers"]
    return found


def check():
    call("POST", "/books", {"title": "Tides"}, 201)
    add_uncleared_holder("accepts")
    wait_for(lambda: "535" in open("server.log").read())
    assert "letter_overdue_since" not in blocker()

    # A script can't move the clock, so this makes the request older.
    sql("update request set delay_ends_at = '2020-01-01T09:10:00Z'")
    late = blocker()
    assert late["letter_overdue_since"].startswith("2020-01-01T09:10:00"), late
    assert late["standing"] == "awaiting_answer" and relay.received == []

    relay.takes_logins.set()
    wait_for(lambda: relay.received == ["accepts"], seconds=150)
    assert "letter_overdue_since" not in blocker()


relay.takes_logins.clear()
run(check, **relay.start(), SMTP_LOGIN="press:s3cret@localhost")
