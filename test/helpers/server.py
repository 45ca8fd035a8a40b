"""Starts, calls and stops the built server.

It needs PROGRAM, a free PORT and an empty database in DATABASE_URL, which `stet test --scripts` sets.
"""
import contextlib, csv, http.client, io, json, os, signal, subprocess, time, urllib.parse

ADMIN_TOKEN = "a token that's only for this test"


def wait_for(what, seconds, condition):
    deadline = time.monotonic() + seconds
    while not condition():
        assert time.monotonic() < deadline, f"gave up waiting for {what}"
        time.sleep(0.1)


class Server:
    """One running copy."""

    def __init__(self, port, log):
        self.port = port
        settings = {**os.environ, "ADMIN_TOKEN": ADMIN_TOKEN, "PORT": str(port)}
        self._process = subprocess.Popen([os.environ["PROGRAM"]], env=settings, stderr=log)

    def call(self, method, path, body=None, token=ADMIN_TOKEN, escaped=False):
        """Returns the reply's status and text. If the body is `escaped`, it's sent as ASCII, which is longer."""
        headers = {"Authorization": f"Bearer {token}", "Content-Type": "application/json"}
        data = None if body is None else json.dumps(body, ensure_ascii=escaped).encode()
        with contextlib.closing(http.client.HTTPConnection("127.0.0.1", self.port, timeout=120)) as connection:
            connection.request(method, urllib.parse.quote(path, "/?=&"), data, headers)
            reply = connection.getresponse()
            return reply.status, reply.read().decode("utf-8-sig")

    def ok(self, method, path, body=None, escaped=False):
        """Returns the text of a call that has to succeed."""
        status, text = self.call(method, path, body, escaped=escaped)
        assert status < 300, (method, path, status, text)
        return text

    def json(self, method, path, body=None):
        return json.loads(self.ok(method, path, body))

    def sheet(self, path):
        return list(csv.DictReader(io.StringIO(self.ok("GET", path), newline="")))

    def is_up(self):
        try:
            return self.call("GET", "/healthz")[0] == 200
        except OSError:
            return False

    def pause(self):
        self._process.send_signal(signal.SIGSTOP)

    def resume(self):
        self._process.send_signal(signal.SIGCONT)

    def stop(self):
        self._process.kill()
        self._process.wait()


def with_servers(scene, copies=1):
    """Calls `scene` with that many servers, which share the database. If it fails, the end of their log is shown."""
    with open("server.log", "w") as log:
        servers = [Server(int(os.environ["PORT"]) + n, log) for n in range(copies)]
    try:
        for server in servers:
            wait_for("the server", 60, server.is_up)
        scene(*servers)
    except Exception:
        print(open("server.log").read()[-3000:])
        raise
    finally:
        for server in servers:
            server.stop()
