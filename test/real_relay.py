#!/usr/bin/env python3
# Mails requests over SMTP and TLS, to a relay that gives its verdict after a letter's last line.
# The scenes' relay can't do that, and by then the letter has been recorded as sent.
import time
import relay
from service import add_uncleared_holder, call, run, wait_for


def state(holder):
    found = call("GET", f"/holders/{holder}")
    return found["standing"], len(found["requests"][0]["sent_at"])


def check():
    call("POST", "/books", {"title": "Tides"}, 201)
    for name in relay.VERDICTS:
        add_uncleared_holder(name)

    wait_for(lambda: sorted(relay.received) == sorted(relay.VERDICTS))
    expected = [("awaiting_answer", 1), ("awaiting_answer", 0), ("undeliverable", 0)]
    wait_for(lambda: [state(holder) for holder in (1, 2, 3)] == expected)

    # A request is withdrawn while the relay is deciding on its letter, which it then rejects.
    relay.may_decide.clear()
    call("POST", "/holders/3/requests/1/reissue", expect=204)
    wait_for(lambda: relay.received.count("rejects") == 2)
    call("DELETE", "/quotations/3", expect=204)
    time.sleep(25)  # The queue cancels a try within 20 seconds of its job's removal.
    relay.may_decide.set()
    wait_for(lambda: call("GET", "/holders/3")["requests"][1]["sent_at"] == [])


run(check, **relay.start())
