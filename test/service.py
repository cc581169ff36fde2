# Helpers for the scripts, which start the built program and call it.
import json, os, subprocess, time, urllib.error, urllib.request

TOKEN = "the admin's token for this script"
SECOND_PORT = int(os.environ["PORT"]) + 1
URLS = [os.environ["URL"], f"http://127.0.0.1:{SECOND_PORT}"]  # The first copy's, and a second's.
servers = []  # The processes that `run` has started, in order.


def call(method, path, body=None, expect=200, url=URLS[0]):
    data = None if body is None else json.dumps(body).encode()
    headers = {"authorization": f"Bearer {TOKEN}", "content-type": "application/json"}
    request = urllib.request.Request(url + path, data, headers, method=method)
    try:
        reply = urllib.request.urlopen(request, timeout=60)
    except urllib.error.HTTPError as refusal:
        reply = refusal
    text = reply.read().decode("utf-8-sig")
    assert reply.status == expect, (method, path, reply.status, text[:500])
    return json.loads(text) if "json" in reply.headers.get("content-type", "") else text


def sql(statement):
    subprocess.run(["psql", os.environ["DATABASE_URL"], "-qc", statement], check=True)


def add_uncleared_holder(name):
    terms = {"name": name, "email": f"{name}@example.com", "word_limit": 0}
    holder = call("POST", "/books/1/holders", terms, 201)["id"]
    call("POST", f"/holders/{holder}/quotations", {"source": "Sea", "form": "prose", "text": "wave"}, 201)
    return holder


def wait_for(condition, seconds=60):
    deadline = time.monotonic() + seconds
    while not condition():
        assert time.monotonic() < deadline, "timed out"
        time.sleep(0.2)


def is_up(url):
    try:
        return call("GET", "/books", url=url) is not None
    except urllib.error.URLError:
        return False


def environment(**settings):
    return {**os.environ, "ADMIN_TOKEN": TOKEN, "MAIL_FROM": "rights@press.example", "REQUEST_DELAY": "0s", **settings}


def run(check, **settings):
    env = environment(**settings)
    with open("server.log", "ab") as log:
        server = subprocess.Popen([os.environ["PROGRAM"]], env=env, stdout=log, stderr=log)
    servers.append(server)
    try:
        wait_for(lambda: is_up(env["URL"]))
        check()
    except BaseException:
        for line in open("server.log", errors="replace").readlines()[-20:]:
            print(line[:300].rstrip())
        raise
    finally:
        server.terminate()
        server.wait()


def run_second_copy(check, **settings):
    """Like `run`, for another copy on the same database. Call it while the first is running."""
    run(check, **settings, PORT=str(SECOND_PORT), URL=URLS[1])
