#!/usr/bin/env python3
# Mails requests over SMTP and TLS, to a relay that gives its verdict after a letter's last line.
# The scenes' relay can't do that, and by then the letter has been recorded as sent.
import os, socketserver, ssl, subprocess, threading
from service import call, run, wait_for

VERDICTS = {"accepts": b"250 ok", "defers": b"451 4.3.0 later", "rejects": b"552 5.3.4 too big"}
received = []

subprocess.run(
    "openssl req -x509 -newkey rsa:2048 -nodes -keyout ca.key -out ca.pem -subj /CN=ca -days 2"
    " && openssl req -x509 -newkey rsa:2048 -nodes -keyout relay.key -out relay.pem -days 2"
    " -CA ca.pem -CAkey ca.key -subj /CN=localhost"
    " -addext subjectAltName=DNS:localhost -addext basicConstraints=CA:FALSE",
    shell=True, check=True, capture_output=True,
)
tls = ssl.SSLContext(ssl.PROTOCOL_TLS_SERVER)
tls.load_cert_chain("relay.pem", "relay.key")


class Relay(socketserver.BaseRequestHandler):
    def handle(self):
        peer, lines = self.request, self.request.makefile("rb")
        peer.sendall(b"220 ready\r\n")
        while (line := lines.readline()) and not line.startswith(b"QUIT"):
            if line.startswith(b"EHLO"):
                peer.sendall(b"250-hello\r\n250 STARTTLS\r\n")
            elif line.startswith(b"STARTTLS"):
                peer.sendall(b"220 go on\r\n")
                peer = tls.wrap_socket(peer, server_side=True)
                lines = peer.makefile("rb")
            elif line.startswith(b"DATA"):
                peer.sendall(b"354 go on\r\n")
                if b".\r\n" not in lines:
                    return
                received.append(name)
                peer.sendall(VERDICTS[name] + b"\r\n")
            else:
                if line.startswith(b"RCPT"):
                    name = line.decode().split("<")[1].split("@")[0]
                peer.sendall(b"250 ok\r\n")


def state(holder):
    found = call("GET", f"/holders/{holder}")
    return found["standing"], len(found["requests"][0]["sent_at"])


def check():
    call("POST", "/books", {"title": "Tides"}, 201)
    for name in VERDICTS:
        terms = {"name": name, "email": f"{name}@example.com", "word_limit": 0}
        holder = call("POST", "/books/1/holders", terms, 201)["id"]
        call("POST", f"/holders/{holder}/quotations", {"source": "Sea", "form": "prose", "text": "wave"}, 201)

    wait_for(lambda: sorted(received) == sorted(VERDICTS))
    expected = [("awaiting_answer", 1), ("awaiting_answer", 0), ("undeliverable", 0)]
    wait_for(lambda: [state(holder) for holder in (1, 2, 3)] == expected)


socketserver.ThreadingTCPServer.daemon_threads = True
relay = socketserver.ThreadingTCPServer(("127.0.0.1", 0), Relay)
threading.Thread(target=relay.serve_forever, daemon=True).start()
run(check, SMTP=f"localhost:{relay.server_address[1]}", SSL_CERT_FILE=os.path.abspath("ca.pem"))
