#!/usr/bin/env python3
# Mails a request through a relay that takes ten seconds over each reply, and so over a minute in all.
import by_hand  # This says how to run the script.
import relay
from service import add_uncleared_holder, call, run, wait_for


def check():
    call("POST", "/books", {"title": "Tides"}, 201)
    add_uncleared_holder("accepts")
    wait_for(lambda: relay.received == ["accepts"], seconds=150)


run(check, **relay.start(lag=10))
