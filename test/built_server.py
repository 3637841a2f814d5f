"""Starts the built server and calls it, for the scripts in this folder."""
import contextlib
import json
import os
import re
import subprocess
import time
import urllib.request

URL = os.environ["URL"]
PASSWORD = "a-password"


def eventually(attempt):
    for _ in range(300):
        with contextlib.suppress(OSError):
            if found := attempt():
                return found
        time.sleep(0.1)
    raise TimeoutError(open("server.log").read())


@contextlib.contextmanager
def server():
    settings = {"ADMIN_EMAIL": "admin@example.com", "ADMIN_PASSWORD": PASSWORD, "SMTP": "log"}
    with open("server.log", "a") as log:
        process = subprocess.Popen(
            [os.environ["PROGRAM"]], env=os.environ | settings, stdout=log, stderr=log
        )
    try:
        eventually(lambda: urllib.request.urlopen(f"{URL}/healthz"))
        yield
    finally:
        process.kill()
        process.wait()


def visitor():
    opener = urllib.request.build_opener(urllib.request.HTTPCookieProcessor())

    def call(export, **arguments):
        headers = {"content-type": "application/json", "origin": URL}
        body = json.dumps(arguments).encode()
        reply = opener.open(urllib.request.Request(f"{URL}/_calls/{export}", body, headers))
        return json.loads(reply.read() or "null")

    return call


def signed_in(name):
    call = visitor()
    call("account/sign_in", email=f"{name}@example.com", password=PASSWORD)
    return call


def invited(admin, name, role):
    admin("people/invite", name=name, email=f"{name}@example.com", role=role)
    mail = rf"{name}@example\.com.*?/reset#([\w.-]+)"
    link = eventually(lambda: re.search(mail, open("server.log").read(), re.S))
    visitor()("reset/set_password", code=link[1], password=PASSWORD)
    return signed_in(name)


def first_revision(id):
    return {"id": id, "revision": 1}


def published(author, editor, source):
    """Creates an exercise, sends it for review and publishes it. Returns its id."""
    id = author("exercises/create", source=source)
    author("exercises/submit", seen=first_revision(id))
    editor("review/publish", seen=first_revision(id))
    return id
