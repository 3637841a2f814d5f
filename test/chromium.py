"""Drives Chromium, since a page test can find where an element is, but not a character."""
import contextlib
import fcntl
import itertools
import json
import os
import shutil
import subprocess
import sys

from built_server import PASSWORD, URL, eventually


class Tab:
    def __init__(self, commands, replies):
        self.commands, self.replies = commands, replies
        self.ids, self.session = itertools.count(), {}
        target = self.send("Target.createTarget", url="about:blank")
        self.session = self.send("Target.attachToTarget", flatten=True, **target)

    def send(self, method, **params):
        command = {"id": next(self.ids), "method": method, "params": params} | self.session
        self.commands.write(json.dumps(command).encode() + b"\0")
        self.commands.flush()
        while True:
            reply = self.receive()
            if reply.get("id") == command["id"]:
                assert "error" not in reply, reply
                return reply["result"]

    def receive(self):
        text = bytearray()
        while (byte := self.replies.read(1)) != b"\0":
            assert byte, open("chromium.log").read()
            text += byte
        return json.loads(text)

    def run(self, function, *arguments):
        """Calls a JavaScript function in the page."""
        call = f"({function})(...{json.dumps(arguments)})"
        reply = self.send("Runtime.evaluate", expression=call, returnByValue=True, awaitPromise=True)
        assert "exceptionDetails" not in reply, reply
        return reply["result"].get("value")

    def visit(self, address, until):
        """Waits until something matches the selector `until`."""
        self.send("Page.navigate", url=URL + address)
        eventually(lambda: self.run("it => !!document.querySelector(it)", until))

    def sign_in(self, name):
        self.visit("/", until="form")
        self.run(
            """body => fetch("/_calls/account/sign_in", {
                method: "POST", headers: {"content-type": "application/json"}, body
            })""",
            json.dumps({"email": f"{name}@example.com", "password": PASSWORD}),
        )


@contextlib.contextmanager
def open_tab():
    """The script is skipped if there's no Chromium."""
    program = os.environ.get("CHROME_PATH") or shutil.which("chromium")
    if not program:
        with open(os.environ["SKIP_FILE"], "w") as skip:
            skip.write("Chromium isn't on PATH, or named by CHROME_PATH.")
        sys.exit()

    (its_input, commands), (replies, its_output) = os.pipe(), os.pipe()

    def connect_pipes():
        ends = [fcntl.fcntl(end, fcntl.F_DUPFD_CLOEXEC, 5) for end in (its_input, its_output)]
        os.dup2(ends[0], 3)
        os.dup2(ends[1], 4)

    flags = ["--headless", "--remote-debugging-pipe", "--user-data-dir=chromium"]
    if os.geteuid() == 0:
        flags.append("--no-sandbox")  # It won't start as root with one, and only opens this app.
    with open("chromium.log", "a") as log:
        process = subprocess.Popen(
            [program, "--window-size=1280,900", *flags],
            preexec_fn=connect_pipes,
            close_fds=False,
            stdout=log,
            stderr=log,
        )
    os.close(its_input)
    os.close(its_output)
    try:
        yield Tab(open(commands, "wb"), open(replies, "rb"))
    finally:
        process.terminate()
        process.wait()
