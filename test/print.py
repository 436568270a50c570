#!/usr/bin/env python3
# Prints pages of the built program, $PROGRAM, from Chromium with its default margins and scale.
import base64
import json
import os
import pathlib
import re
import shutil
import signal
import subprocess
import sys
import zlib

PAPERS = {"A4": (210, 297), "Letter": (215.9, 279.4)}  # In millimeters.
SEEDS = {"easy": [0, 325, 461], "medium": [0, 11, 46], "hard": [7, 53, 277, 2**63 - 1]}

# The first few are as wide or as tall as a name can be.
NAMES = [it * 40 for it in "W@‱王😀ш\ufdfd"] + ["‱" * 21, "ص\u200c" * 20, "Z" + "\u0301\u0323" * 19]
NAMES += [it * count for it in "\u1676\ufb17\U0001d4f6ǆ" for count in [27, 40]]
NAMES += ["Ada", "Mary  Ann", "Nguyễn Thị Hoa", "محمد (Mo)", "\u202eAda", "A\u2028B\uffff"]
NAMES += ['<b>Tom & "Tim"</b>', "</svg><script>", "<!-- &amp;", "]]>", "Maximiliana " * 3 + "Lee"]


class Browser:
    """One tab of Chromium, driven by its DevTools protocol, which alone can choose the paper."""

    def __enter__(self):
        flags = ["--headless", "--remote-debugging-pipe", "--user-data-dir=profile"]
        if os.environ.get("STET_NO_BROWSER_SANDBOX") == "1":
            flags.append("--no-sandbox")

        # It reads from descriptor 3, writes to 4, and exits when they're closed.
        command = ["sh", "-c", 'exec chromium "$@" 3<&0 4>&1 < /dev/null > log 2>&1', "sh", *flags]
        self.process = subprocess.Popen(command, stdin=subprocess.PIPE, stdout=subprocess.PIPE)
        self.unread, self.session = b"", {}
        tab = self.call("Target.createTarget", url="about:blank")
        self.session = self.call("Target.attachToTarget", **tab, flatten=True)
        return self

    def __exit__(self, *_):
        self.process.communicate()

    def wait_for(self, is_wanted):
        while True:
            while b"\0" not in self.unread:
                more = self.process.stdout.read1()
                assert more, "Chromium stopped: " + pathlib.Path("log").read_text()
                self.unread += more

            text, self.unread = self.unread.split(b"\0", 1)
            if is_wanted(message := json.loads(text)):
                return message

    def call(self, method, **params):
        request = {"id": 1, "method": method, "params": params, **self.session}
        self.process.stdin.write(json.dumps(request).encode() + b"\0")
        self.process.stdin.flush()
        reply = self.wait_for(lambda message: "id" in message)
        assert "result" in reply, reply
        return reply["result"]

    def evaluate(self, expression):
        reply = self.call("Runtime.evaluate", expression=expression, returnByValue=True)
        return reply["result"].get("value")

    def open(self, path):
        url = path.resolve().as_uri()
        self.call("Page.navigate", url=url)
        while self.evaluate("[location.href, document.readyState]") != [url, "complete"]:
            pass

    def pdf(self, paper):
        width, height = PAPERS[paper]
        reply = self.call("Page.printToPDF", paperWidth=width / 25.4, paperHeight=height / 25.4)
        return base64.b64decode(reply["data"])


def pieces_of(pdf):
    """Returns what's drawn on each piece of paper."""
    numbers = re.findall(rb"/Type /Page\b.*?/Contents (\d+) 0 R", pdf, re.S)
    starts = [pdf.index(b"stream\n", pdf.index(b"\n%s 0 obj" % it)) + 7 for it in numbers]
    return [zlib.decompressobj().decompress(memoryview(pdf)[at:]).decode() for at in starts]


def placement(content):
    """Returns the area that's printed, and the page's own, as (left, top, width, height) in mm."""
    # Chromium sets its unit, clips to the margins, and scales the page's white background.
    pattern = r"(\S+) .* cm\nq\n(.*) re\nW\* n\nq\n(.*) cm\n(?:.*\n){2}0 0 794 1123 re\n"
    found = re.match(pattern, content)
    assert found, f"can't read a PDF that begins {content[:300]}"
    unit = float(found[1]) * 25.4 / 72
    printed, matrix = ([float(it) * unit for it in found[at].split()] for at in [2, 3])
    return printed, (matrix[4], matrix[5], matrix[0] * 794, matrix[3] * 1123)


def faults_in_print(pdf, paper, page_count=1):
    pieces = pieces_of(pdf)
    if len(pieces) != page_count:
        yield f"takes {len(pieces)} pieces of paper"

    for piece in pieces:
        yield from faults_in_piece(piece, paper)


def faults_in_piece(content, paper):
    # Half a millimeter allows for rounding. A page has nothing that near its edge.
    printed, page = placement(content)
    for axis in [0, 1]:
        start, end = printed[axis], printed[axis] + printed[axis + 2]
        if page[axis] < start - 0.5 or page[axis] + page[axis + 2] > end + 0.5:
            yield "is cut off"

    width, height = page[2:]
    if abs(width - height * 210 / 297) > 0.5:
        yield "is stretched"

    # A page fills A4 from side to side, and Letter from top to bottom.
    if paper == "A4" and [round(it) for it in page] != [10, 10, 191, 270]:
        yield f"has moved to {page}"
    if paper == "Letter" and height < 259:
        yield f"is only {height:.0f} mm high"


def faults_on_screen(browser):
    box = browser.evaluate("document.documentElement.getBoundingClientRect().toJSON()")
    size = tuple(round(box[side] * 25.4 / 96) for side in ["width", "height"])
    if size != PAPERS["A4"]:
        yield f"is {size} mm"


def save(grade, seed):
    command = [os.environ["PROGRAM"], "save", "puzzles", "--seed", str(seed), "--grade", grade]
    names = [f"{grade}-{seed}-{part}.svg" for part in ["key", "sheet"]]
    assert subprocess.check_output(command, text=True) == "".join(f"saved {it}\n" for it in names)
    return [pathlib.Path("puzzles", name) for name in names]


def faults_in_names(browser, part):
    found = browser.evaluate(
        """[...document.querySelectorAll(".name")].map(it => [
            it.textContent, it.getNumberOfChars(), it.getBBox().x - it.getAttribute("x"),
            it.getBBox().width,
        ])"""
    )
    if [it[0] for it in found] != NAMES:
        yield f"has the names {found}"

    for name, drawn, start, width in found:
        if drawn != len(name.encode("utf-16-le")) // 2:
            yield f"leaves something out of {name}"
        if start < -4 or start + width > 460:
            yield f"cuts off {name}"
        if part == "sheets" and name.isascii() and width > 258:
            yield f"has {name} past the end of its line"


def save_class():
    lines = [f"{name}: {list(SEEDS)[at % 3]}\n" for at, name in enumerate(NAMES)]
    pathlib.Path("pupils.txt").write_text("".join(lines), encoding="utf-8")
    subprocess.check_output([os.environ["PROGRAM"], "class", "set", "pupils.txt", "--seed", "7"])
    return {"answers": (len(NAMES) + 9) // 10, "keys": len(NAMES), "sheets": len(NAMES)}


if not shutil.which("chromium"):
    pathlib.Path(os.environ["SKIP_FILE"]).write_text("Chromium isn't installed")
    sys.exit()

signal.alarm(300)
pages = [page for grade in SEEDS for seed in SEEDS[grade] for page in save(grade, seed)]
faults = []
with Browser() as browser:
    for page in pages:
        browser.open(page)
        faults += [f"{page.name} on the screen {it}" for it in faults_on_screen(browser)]
        for paper in PAPERS:
            found = faults_in_print(browser.pdf(paper), paper)
            faults += [f"{page.name} on {paper} {it}" for it in found]

    for part, page_count in save_class().items():
        browser.open(pathlib.Path("set", f"class-7-{part}.html"))
        faults += [f"the {part} file {it}" for it in faults_in_names(browser, part)]
        for paper in PAPERS:
            found = faults_in_print(browser.pdf(paper), paper, page_count)
            faults += [f"the {part} file on {paper} {it}" for it in found]

sys.exit("\n".join(faults) or None)
