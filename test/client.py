"""Starts the built server and calls it, for the scripts here and in slow/.

They need the server in PROGRAM, a free port in PORT, and an empty database in DATABASE_URL.
"""
import contextlib
import http.client
import json
import os
import subprocess
import sys
import time

ADMIN = "the admin's token for these scripts"


def connect():
    return http.client.HTTPConnection("127.0.0.1", int(os.environ["PORT"]), timeout=60)


class Client:
    """`on_reply` gets each request's method, path and seconds.

    A client that keeps no connection makes one for each request, so threads can share it.
    """

    def __init__(self, on_reply=lambda method, path, seconds: None, keeps_connection=True):
        self.on_reply = on_reply
        self.kept = connect() if keeps_connection else None

    def call(self, token, method, path, body=None, status=None):
        """Returns the reply's JSON. The request has to succeed, unless `status` is what to expect."""
        headers = {"authorization": f"Bearer {token}", "content-type": "application/json"}
        with contextlib.nullcontext(self.kept) if self.kept else contextlib.closing(connect()) as connection:
            began = time.monotonic()
            connection.request(method, path, None if body is None else json.dumps(body), headers)
            reply = connection.getresponse()
            text = reply.read()
        self.on_reply(method, path, time.monotonic() - began)
        assert reply.status == status if status else reply.status < 300, (path, reply.status, text)
        return json.loads(text) if text else None

    def open_estate(self, name):
        """Returns the estate's path, and the tokens of its executor and its clerk."""
        estate = "/estates/%d" % self.call(ADMIN, "POST", "/estates", {"name": name})["id"]
        return estate, self.appoint(estate, "executor"), self.appoint(estate, "clerk")

    def appoint(self, estate, part):
        account = self.call(ADMIN, "POST", "/accounts", {"name": part, "role": "member"})["id"]
        self.call(ADMIN, "PUT", f"{estate}/members/{account}", {"part": part})
        return self.call(ADMIN, "POST", f"/accounts/{account}/token")["token"]

    @contextlib.contextmanager
    def serving(self, schema=None):
        """Runs the server, with its tables in this schema if there is one."""
        url = os.environ["DATABASE_URL"]
        if schema:
            url += f"{'&' if '?' in url else '?'}schema={schema}"
        server = subprocess.Popen([os.environ["PROGRAM"]], env={**os.environ, "ADMIN_TOKEN": ADMIN, "DATABASE_URL": url})
        try:
            wait_for_server()
            yield
        finally:
            if self.kept:
                self.kept.close()
            server.terminate()
            server.wait()


def wait_for_server():
    for _ in range(300):
        with contextlib.suppress(OSError), contextlib.closing(connect()) as connection:
            connection.request("GET", "/healthz")
            return connection.getresponse().read()
        time.sleep(0.1)
    sys.exit("the server didn't start")


def run_sql(schema, statements, meanwhile=lambda: None):
    """Runs the statements through psql, and calls `meanwhile` every so often until they're done."""
    psql = subprocess.Popen(["psql", "-qX", os.environ["DATABASE_URL"], "-c", f"set search_path = {schema}; {statements}"])
    while psql.poll() is None:
        meanwhile()
        time.sleep(0.1)
    assert psql.returncode == 0


def create_schema(schema):
    run_sql(schema, f"create schema {schema}")
