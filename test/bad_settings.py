#!/usr/bin/env python3
# The service doesn't start with a missing or bad setting, and says what's wrong.
import os, subprocess
from service import environment

for name, value, complaint in [
    ("ADMIN_TOKEN", None, "ADMIN_TOKEN: it isn't set"),
    ("ADMIN_TOKEN", "x" * 15, "ADMIN_TOKEN: it's under 16 bytes"),
    ("MAIL_FROM", None, "MAIL_FROM: it isn't set"),
    ("MAIL_FROM", "rights", "MAIL_FROM has to be an email address"),
    ("SMTP", None, "SMTP isn't set"),
    ("SMTP", "localhost", "SMTP must be HOST:PORT"),
    ("SMTP_LOGIN", "press", "SMTP_LOGIN has to be in the form"),
    ("SMTP_LOGIN", "press:s3cret@mail.example", "for another host"),
    ("REQUEST_DELAY", "-1s", "REQUEST_DELAY has to be a duration"),
]:
    env = {**environment(SMTP="localhost:2525"), name: value}
    if value is None:
        del env[name]
    ended = subprocess.run([os.environ["PROGRAM"]], env=env, capture_output=True, text=True, timeout=60)
    assert ended.returncode != 0 and complaint in ended.stderr, (name, value, ended)
