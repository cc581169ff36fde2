# A mail relay for the scripts, which speaks SMTP and TLS on this machine.
import base64, os, socketserver, ssl, subprocess, threading, time

# After a letter's last line, the relay replies by its recipient's name. It accepts any other.
VERDICTS = {"accepts": b"250 ok", "defers": b"451 4.3.0 later", "rejects": b"552 5.3.4 too big"}
received = []
logins = set()

# The relay holds back that reply while this is clear.
may_decide = threading.Event()
may_decide.set()

# It refuses every login while this is clear.
takes_logins = threading.Event()
takes_logins.set()


class Relay(socketserver.BaseRequestHandler):
    def say(self, reply):
        time.sleep(self.server.lag)
        self.peer.sendall(reply + b"\r\n")

    def handle(self):
        self.peer, lines = self.request, self.request.makefile("rb")
        self.say(b"220 ready")
        while (line := lines.readline()) and not line.startswith(b"QUIT"):
            if line.startswith(b"EHLO"):
                self.say(b"250-hello\r\n250-AUTH PLAIN\r\n250 STARTTLS")
            elif line.startswith(b"STARTTLS"):
                self.say(b"220 go on")
                self.peer = self.server.tls.wrap_socket(self.peer, server_side=True)
                lines = self.peer.makefile("rb")
            elif line.startswith(b"AUTH PLAIN"):
                logins.add(base64.b64decode(line.split()[2]))
                self.say(b"235 ok" if takes_logins.is_set() else b"535 5.7.8 bad login")
            elif line.startswith(b"DATA"):
                self.say(b"354 go on")
                if b".\r\n" not in lines:
                    return
                received.append(name)
                may_decide.wait()
                self.say(VERDICTS.get(name, b"250 ok"))
            else:
                if line.startswith(b"RCPT"):
                    name = line.decode().split("<")[1].split("@")[0]
                self.say(b"250 ok")


def start(lag=0):
    """Returns the service's settings for a new relay, which waits `lag` seconds before each reply."""
    subprocess.run(
        "openssl req -x509 -newkey rsa:2048 -nodes -keyout ca.key -out ca.pem -subj /CN=ca -days 2"
        " && openssl req -x509 -newkey rsa:2048 -nodes -keyout relay.key -out relay.pem -days 2"
        " -CA ca.pem -CAkey ca.key -subj /CN=localhost"
        " -addext subjectAltName=DNS:localhost -addext basicConstraints=CA:FALSE",
        shell=True, check=True, capture_output=True,
    )
    server = socketserver.ThreadingTCPServer(("127.0.0.1", 0), Relay)
    server.daemon_threads, server.lag = True, lag
    server.tls = ssl.SSLContext(ssl.PROTOCOL_TLS_SERVER)
    server.tls.load_cert_chain("relay.pem", "relay.key")
    threading.Thread(target=server.serve_forever, daemon=True).start()
    return {"SMTP": f"localhost:{server.server_address[1]}", "SSL_CERT_FILE": os.path.abspath("ca.pem")}
