#!/usr/bin/env python3
# Mails a request through a relay that takes ten seconds over each reply, and so over a minute in all.
# From the project's top, after `stet build`:
#
#     DATA=$(mktemp -d) kit/bin/with-database slow/slow_relay.py
import os, sys, tempfile

sys.path.append(os.path.abspath("test"))
import relay
from service import add_uncleared_holder, call, run, wait_for


def check():
    call("POST", "/books", {"title": "Tides"}, 201)
    add_uncleared_holder("accepts")
    wait_for(lambda: relay.received == ["accepts"], seconds=150)


port = os.environ.setdefault("PORT", "8080")
os.environ.update(PROGRAM=os.path.abspath("tmp/main"), URL=f"http://127.0.0.1:{port}")
os.chdir(tempfile.mkdtemp())
run(check, **relay.start(lag=10))
