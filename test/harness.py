"""What the scripts share: running the built server, calling it, its database, and a mail relay."""
import contextlib
import email
import email.policy
import json
import os
import random
import socketserver
import subprocess
import threading
import time
import urllib.error
import urllib.request

ADMIN = "the-admin-token-for-tests"
FIRST_PORT = int(os.environ["PORT"])
SECOND_PORT = FIRST_PORT + 1
RELAY_PORT = FIRST_PORT + 2
PSQL = ["psql", "-qAt", os.environ["DATABASE_URL"]]
SETTINGS = {
    "ADMIN_TOKEN": ADMIN,
    "MAIL_FROM": "alerts@example.com",
    "SMTP": f"127.0.0.1:{RELAY_PORT}",
    "SMTP_LOCAL": "true",
}


def wait_until(what, condition, timeout=120):
    deadline = time.monotonic() + timeout
    while not condition():
        assert time.monotonic() < deadline, f"gave up waiting for {what}"
        time.sleep(0.1)


def sql(statement, stdin=None):
    return subprocess.check_output(PSQL + ["-c", statement], input=stdin, text=True).strip()


def is_up(port):
    try:
        return urllib.request.urlopen(f"http://127.0.0.1:{port}/healthz", timeout=5).status == 200
    except OSError:
        return False


class Servers:
    """A copy of the server for each port. Each call goes to one of them, at random."""

    def __init__(self, *ports):
        self.ports = ports

    @contextlib.contextmanager
    def running(self, ends_by_kill=False, log=None):
        """Starts them all at once. Unless they're killed as the block ends, they must stop cleanly."""
        processes = [
            subprocess.Popen([os.environ["PROGRAM"]], env=os.environ | SETTINGS | {"PORT": str(port)}, stderr=log)
            for port in self.ports
        ]

        def are_up():
            assert all(process.poll() is None for process in processes), "a server didn't start"
            return all(map(is_up, self.ports))

        try:
            wait_until("the servers", are_up)
            yield
        finally:
            for process in processes:
                if ends_by_kill:
                    process.kill()
                else:
                    process.terminate()
            codes = [process.wait(40) for process in processes]
        assert ends_by_kill or not any(codes), codes

    def call(self, token, method, path, body=None, status=200, timeout=60):
        request = urllib.request.Request(
            f"http://127.0.0.1:{random.choice(self.ports)}{path}",
            method=method,
            data=None if body is None else json.dumps(body).encode(),
            headers={"authorization": f"Bearer {token}", "content-type": "application/json"},
        )
        try:
            reply = urllib.request.urlopen(request, timeout=timeout)
        except urllib.error.HTTPError as refusal:
            reply = refusal
        text = reply.read()
        assert reply.status == status, (method, path, reply.status, text)
        return json.loads(text or "null")

    def add_member(self, address):
        """Returns their token."""
        account = {"name": address, "email": address, "role": "member"}
        added = self.call(ADMIN, "POST", "/accounts", account, 201)
        return self.call(ADMIN, "POST", f"/accounts/{added['id']}/token", status=201)["token"]


class Relay(socketserver.ThreadingTCPServer):
    """The servers' SMTP relay. Until a script makes one, their relay is down."""

    allow_reuse_address = daemon_threads = True
    request_queue_size = 64

    def __init__(self):
        super().__init__(("127.0.0.1", RELAY_PORT), RelaySession)
        self.inbox = []  # (address, body)
        self.refusal = None  # While there is one, it's the answer to every address.
        threading.Thread(target=self.serve_forever, daemon=True).start()


class RelaySession(socketserver.StreamRequestHandler):
    def handle(self):
        # A server may be killed with its connections open.
        with contextlib.suppress(ConnectionError):
            self.say("220 ready")
            for line in self.rfile:
                if line.startswith(b"RCPT") and (refusal := self.server.refusal):
                    self.say(refusal)
                    continue
                if line.startswith(b"DATA"):
                    self.say("354 go on")
                    if not self.read_email():
                        return
                self.say("221 bye" if line.startswith(b"QUIT") else "250 ok")

    def say(self, answer):
        self.wfile.write(f"{answer}\r\n".encode())

    def read_email(self):
        data = b""
        for line in self.rfile:
            if line == b".\r\n":
                message = email.message_from_bytes(data, policy=email.policy.default)
                self.server.inbox.append((str(message["to"]), message.get_content()))
                return True
            data += line.removeprefix(b".")
        return False
