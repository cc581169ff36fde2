# `stet test --scripts` gives a script its program, a port and an empty folder. The scripts here are
# run by hand, and get the same by importing this first. Run one after `stet build`, from the
# project's top:
#
#     DATA=$(mktemp -d) kit/bin/with-database slow/slow_relay.py
import os, sys, tempfile

sys.path.append(os.path.abspath("test"))
port = os.environ.setdefault("PORT", "8080")
os.environ.update(PROGRAM=os.path.abspath("tmp/main"), URL=f"http://127.0.0.1:{port}")
os.chdir(tempfile.mkdtemp())
