#!/usr/bin/env python3
# One copy freezes while the relay is deciding on a letter, and another takes over its job. The relay
# then puts the letter off, and it has to go again without waiting for the time of its chaser.
import os, signal, subprocess
import relay
from service import add_uncleared_holder, call, run, run_second_copy, servers, wait_for


def is_waiting_for_chaser():
    query = "select 1 from st_jobs where due_at > now() + '6 days'"
    return subprocess.check_output(["psql", os.environ["DATABASE_URL"], "-Atc", query]).strip() == b"1"


def take_over():
    wait_for(is_waiting_for_chaser)
    servers[0].send_signal(signal.SIGCONT)
    relay.may_decide.set()
    wait_for(lambda: relay.received == ["defers", "defers"])


def freeze():
    call("POST", "/books", {"title": "Tides"}, 201)
    add_uncleared_holder("defers")
    wait_for(lambda: relay.received == ["defers"])
    servers[0].send_signal(signal.SIGSTOP)
    try:
        run_second_copy(take_over, **settings)
    finally:
        servers[0].send_signal(signal.SIGCONT)


relay.may_decide.clear()
settings = relay.start()
run(freeze, **settings)
