#!/usr/bin/env python3
# Prints pages of the built program, $PROGRAM, from Chromium with its default margins and scale.
import base64
import json
import os
import pathlib
import re
import shutil
import signal
import subprocess
import sys

PAPERS = {"A4": (210, 297), "Letter": (215.9, 279.4)}  # In millimeters.


class Browser:
    """One tab of Chromium, driven by its DevTools protocol, since only that can choose the paper."""

    def __enter__(self):
        flags = ["--headless", "--remote-debugging-pipe", "--user-data-dir=profile"]
        if os.environ.get("STET_NO_BROWSER_SANDBOX") == "1":
            flags.append("--no-sandbox")

        # It reads from descriptor 3, writes to 4, and exits when they're closed.
        command = ["sh", "-c", 'exec chromium "$@" 3<&0 4>&1 < /dev/null > log 2>&1', "sh", *flags]
        self.process = subprocess.Popen(command, stdin=subprocess.PIPE, stdout=subprocess.PIPE)
        self.unread, self.session = b"", {}
        tab = self.call("Target.createTarget", url="about:blank")
        self.session = self.call("Target.attachToTarget", **tab, flatten=True)
        return self

    def __exit__(self, *_):
        self.process.communicate()

    def wait_for(self, is_wanted):
        while True:
            while b"\0" not in self.unread:
                more = self.process.stdout.read1()
                assert more, "Chromium stopped: " + pathlib.Path("log").read_text()
                self.unread += more

            text, self.unread = self.unread.split(b"\0", 1)
            if is_wanted(message := json.loads(text)):
                return message

    def call(self, method, **params):
        request = {"id": 1, "method": method, "params": params, **self.session}
        self.process.stdin.write(json.dumps(request).encode() + b"\0")
        self.process.stdin.flush()
        reply = self.wait_for(lambda message: "id" in message)
        assert "result" in reply, reply
        return reply["result"]

    def evaluate(self, expression):
        reply = self.call("Runtime.evaluate", expression=expression, returnByValue=True)
        return reply["result"].get("value")

    def open(self, path):
        url = path.resolve().as_uri()
        self.call("Page.navigate", url=url)
        while self.evaluate("[location.href, document.readyState]") != [url, "complete"]:
            pass

    def pdf(self, paper):
        width, height = PAPERS[paper]
        reply = self.call("Page.printToPDF", paperWidth=width / 25.4, paperHeight=height / 25.4)
        return base64.b64decode(reply["data"])


def faults_in_print(pdf):
    pieces = len(re.findall(rb"/Type /Page\b", pdf))
    if pieces != 1:
        yield f"takes {pieces} pieces of paper"


def save(grade, seed):
    command = [os.environ["PROGRAM"], "save", "puzzles", "--seed", str(seed), "--grade", grade]
    names = [f"{grade}-{seed}-{part}.svg" for part in ["key", "sheet"]]
    assert subprocess.check_output(command, text=True) == "".join(f"saved {it}\n" for it in names)
    return [pathlib.Path("puzzles", name) for name in names]


if not shutil.which("chromium"):
    pathlib.Path(os.environ["SKIP_FILE"]).write_text("Chromium isn't installed")
    sys.exit()

signal.alarm(300)
faults = []
with Browser() as browser:
    for page in save("hard", 7):
        browser.open(page)
        for paper in PAPERS:
            faults += [f"{page.name} on {paper} {it}" for it in faults_in_print(browser.pdf(paper))]

sys.exit("\n".join(faults) or None)
