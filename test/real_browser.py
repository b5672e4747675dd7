#!/usr/bin/env python3
"""Tries on the built site what a page test can't: Ctrl with the wheel, a file of 60 MB, a file
that comes while the page is opening, a browser that refuses storage or the clipboard, and
README.md's example."""
import contextlib
import functools
import http.server
import json
import math
import os
import re
import shutil
import signal
import subprocess
import sys
import tempfile
import threading
import time
from pathlib import Path

MOST_BYTES = 60_000_000
CTRL = 2  # Its bit among the DevTools protocol's modifiers.
COPY = "#stages > .row > button"


class Tab:
    """A tab in Chromium, driven by the DevTools protocol over a pair of pipes."""

    def __init__(self, commands, replies):
        self.commands, self.replies = commands, replies
        self.unread, self.events, self.last_id, self.session = b"", [], 0, {}
        target = self.call("Target.createTarget", url="about:blank")
        self.session = self.call("Target.attachToTarget", flatten=True, **target)
        self.call("Page.enable")
        self.call("Page.setInterceptFileChooserDialog", enabled=True)

    def receive(self):
        while b"\0" not in self.unread:
            self.unread += self.replies.read(65536) or sys.exit("Chromium has stopped.")
        message, self.unread = self.unread.split(b"\0", 1)
        return json.loads(message)

    def call(self, method, **params):
        self.last_id += 1
        message = {"id": self.last_id, "method": method, "params": params, **self.session}
        self.commands.write(json.dumps(message).encode() + b"\0")
        while (reply := self.receive()).get("id") != self.last_id:
            self.events.append(reply)
        assert "error" not in reply, reply
        return reply["result"]

    def wait_for(self, method):
        while True:
            event = self.events.pop(0) if self.events else self.receive()
            if event.get("method") == method:
                return event["params"]

    def value(self, script):
        reply = self.call("Runtime.evaluate", expression=script, returnByValue=True, awaitPromise=True)
        assert "exceptionDetails" not in reply, reply
        return reply["result"].get("value")

    def visit(self, url):
        self.events.clear()
        self.call("Page.navigate", url=url)
        self.wait_for("Page.loadEventFired")

    def texts(self, selector):
        return self.value(f"[...document.querySelectorAll({selector!r})].map(it => it.textContent)")

    def box(self, selector):
        return self.value(f"document.querySelector({selector!r}).getBoundingClientRect().toJSON()")

    def turn_wheel_with_ctrl(self, x, y, down):
        turn = {"deltaX": 0, "deltaY": down, "modifiers": CTRL}
        self.call("Input.dispatchMouseEvent", type="mouseWheel", x=x, y=y, **turn)

    def click(self, selector):
        self.value(f"document.querySelector({selector!r}).scrollIntoView({{block: 'center'}})")
        box = self.box(selector)
        at = {"x": box["x"] + box["width"] / 2, "y": box["y"] + box["height"] / 2}
        for step in ["mousePressed", "mouseReleased"]:
            self.call("Input.dispatchMouseEvent", type=step, button="left", clickCount=1, **at)

    def set_permission(self, name, setting):
        self.call("Browser.setPermission", permission={"name": name}, setting=setting)

    def copied(self):
        self.set_permission("clipboard-read", "granted")
        return self.value("navigator.clipboard.readText()")

    def choose_file(self, path):
        press = "document.querySelector('header button.primary').click()"
        self.call("Runtime.evaluate", expression=press, userGesture=True)
        field = self.wait_for("Page.fileChooserOpened")["backendNodeId"]
        self.call("DOM.setFileInputFiles", files=[str(path)], backendNodeId=field)


def eventually(look, is_right):
    deadline = time.monotonic() + 90
    while not is_right(found := look()):
        assert time.monotonic() < deadline, f"It stayed at {found}."
        time.sleep(0.1)
    return found


def expect_texts(tab, selector, expected):
    eventually(lambda: tab.texts(selector), lambda found: found == expected)


def ctrl_and_the_wheel_zoom_about_the_pointer(tab):
    expect_texts(tab, ".apart strong", ["10.840 s"])
    transfer = functools.partial(tab.box, ".stage-transfer .ribbon")

    # The plot takes its width a frame after it's first drawn.
    tab.value("new Promise(done => requestAnimationFrame(() => requestAnimationFrame(done)))")
    before = transfer()
    x, y = round(before["x"]) - 100, round(before["y"]) + 200

    tab.turn_wheel_with_ctrl(x, y, -100)
    zoomed = eventually(transfer, lambda box: box["width"] > 1.1 * before["width"])
    scale = zoomed["width"] / before["width"]
    assert abs(zoomed["x"] - x - (before["x"] - x) * scale) < 2, (before, zoomed)
    assert zoomed["y"] == before["y"], "The page scrolled."
    assert tab.texts(".apart strong") == ["10.840 s"], "A cursor moved."

    # Otherwise the browser would zoom the whole page too.
    tab.value("addEventListener('wheel', event => window.wasTaken = event.defaultPrevented)")
    tab.turn_wheel_with_ctrl(x, y, 100)
    eventually(transfer, lambda box: abs(box["width"] - before["width"]) < 0.3)
    assert tab.value("window.wasTaken") is True


def largest_capture():
    """800 s at 2,000 rows a second, with a changeover near its end. A note makes up the size."""
    wave = [
        ",".join(f"{325.3 * math.sin(math.tau * (i / 40 - wire / 3)):.1f}" for wire in range(3))
        for i in range(40)
    ]
    rows = ["time,L1,L2,L3,start,switch\n"]
    for i in range(1_600_000):
        seconds = i / 2000
        volts = "0,0,0" if 790 <= seconds < 795.25 else wave[i % 40]
        rows.append(f"{seconds:.4f},{volts},{seconds >= 791:d},{seconds >= 795:d}\n")
    text = "".join(rows)
    return "# Recorded 2027-01-05 09:30".ljust(MOST_BYTES - len(text) - 1) + "\n" + text


def the_largest_file_loads_and_a_longer_one_is_refused(tab, folder):
    full, over = folder / "full.csv", folder / "over.csv"
    text = largest_capture()
    full.write_text(text)
    over.write_text(text + "\n")
    assert full.stat().st_size == MOST_BYTES

    tab.choose_file(over)
    refusal = "over.csv wasn't loaded. It's over 60 MB. Export just the part round the cut."
    expect_texts(tab, ".refusals li", [refusal])
    assert len(tab.texts(".event-card")) == 10, "The samples are no longer showing."

    tab.choose_file(full)
    expect_texts(tab, "#stages td strong", ["1.00 s", "4.00 s", "250 ms", "10 ms"])
    assert tab.texts(".event-card strong") == ["Power cut, generator took over"]
    assert tab.texts(".refusals li") == []


def the_largest_capture_is_judged_afresh(tab):
    """Its wires are only ever healthy or dead, so the changeover keeps its stages."""
    tab.value("document.querySelector('aside > button').click()")
    expect_texts(tab, "dialog h2", ["Site limits"])
    tab.value("""
        for (const [id, value] of [['low', '160'], ['contact', '3000']]) {
          const field = document.getElementById(id);
          field.value = value;
          field.dispatchEvent(new Event('input', {bubbles: true}));
        }
        document.querySelector('dialog .primary').click()
    """)
    named = "By this site's limits: low under 160 V, contact time 3,000 ms"
    expect_texts(tab, "#changed-limits", [named])
    expect_texts(tab, "#stages td strong", ["1.00 s", "4.00 s", "250 ms", "10 ms"])


def the_largest_capture_is_copied(tab):
    tab.click(COPY)
    expect_texts(tab, "#log-status", ["Copied"])
    times = "Blackout 1.0 s, cranking 4.0 s, transfer 0.3 s, recovery 0.0 s. In all 5.3 s."
    assert tab.copied().splitlines()[1] == times, tab.copied()


def cut_capture():
    """A cut from 0.5 s to 6.19 s, and then 190 V for 0.6 s."""
    rows = ["# Recorded 2027-01-05 14:20", "time,L1,L2,L3,start,switch"]
    for i in range(19_580):
        seconds = i / 2000
        peak = math.sqrt(2) * (0 if 0.5 <= seconds < 6.19 else 190 if 6.19 <= seconds < 6.79 else 230)
        volts = ",".join(f"{peak * math.sin(math.tau * (i / 40 - wire / 3)):.1f}" for wire in range(3))
        rows.append(f"{seconds:.4f},{volts},{seconds >= 1.51:d},{seconds >= 5.79:d}")
    return "\n".join(rows)


def a_log_that_is_refused_can_be_selected_by_hand(tab, folder):
    log = (
        "5 Jan 2027, 14:20: Power cut, generator took over\n"
        "Blackout 1.0 s, cranking 4.3 s, transfer 0.4 s, recovery 0.6 s. In all 6.3 s.\n"
        "Probably dropped out: Computers, low floors; Computers, middle floors; "
        "Computers, top floors; Chiller contactors; Lift drives"
    )
    (folder / "cut.csv").write_text(cut_capture())
    expect_texts(tab, "#log-status", [""])
    tab.choose_file(folder / "cut.csv")
    expect_texts(tab, ".event-heading p", ["5 Jan 2027, 14:20 · cut"])
    tab.click(COPY)
    expect_texts(tab, "#log-status", ["Copied"])
    assert tab.copied() == log, tab.copied()

    tab.set_permission("clipboard-write", "denied")
    tab.click(COPY)
    refusal = "The browser wouldn't copy it. Select these lines, and copy them by hand."
    expect_texts(tab, "#log-status", [refusal])
    assert "Copied" not in tab.texts("body")[0]
    tab.click("#log")
    assert tab.value("getSelection().toString()").strip() == log

    # The lines follow the equipment, and go once they've been copied.
    tab.click("[aria-label='Remove Lift drives']")
    shorter = log.removesuffix("; Lift drives")
    expect_texts(tab, "#log", [shorter])
    tab.set_permission("clipboard-write", "granted")
    tab.click(COPY)
    expect_texts(tab, "#log-status", ["Copied"])
    assert tab.copied() == shorter and tab.texts("#log") == []


def the_example_in_the_readme_gives_its_answer(tab, folder):
    readme = (Path(__file__).resolve().parent.parent / "README.md").read_text(encoding="utf-8")
    blocks = dict(re.findall(r"```(\w+)\n(.*?)\n```", readme, re.DOTALL))
    folder.mkdir()
    subprocess.run(["sh", "-c", blocks["sh"]], cwd=folder, check=True)
    expect_texts(tab, "#log-status", [""])
    tab.choose_file(folder / "cut.csv")
    expect_texts(tab, ".event-heading p", ["5 Jan 2027, 14:20 · cut"])
    assert tab.texts("#dropouts .badge")[5:] == ["Rode through", "Rode through"]
    tab.click(COPY)
    expect_texts(tab, "#log-status", ["Copied"])
    assert tab.copied() == blocks["text"], tab.copied()


def a_saved_capture_is_known_while_the_page_is_opening(tab, folder):
    text = "time,L1,L2,L3,start,switch\n" + "".join(f"{i / 1000},1,2,3,0,0\n" for i in range(100))
    (folder / "small.csv").write_text(text)
    tab.choose_file(folder / "small.csv")
    eventually(lambda: len(tab.texts(".event-card")), lambda count: count == 2)

    # The page objects to being left until its captures are on disk.
    may_leave = "dispatchEvent(new Event('beforeunload', {cancelable: true}))"
    eventually(lambda: tab.value(may_leave), bool)

    choose_at_once = f"""
        new MutationObserver((_, observer) => {{
          const field = document.querySelector('header input[type=file]');
          if (!field) return;
          observer.disconnect();
          const chosen = new DataTransfer();
          chosen.items.add(new File([{json.dumps(text)}], 'again.csv'));
          field.files = chosen.files;
          field.dispatchEvent(new Event('change', {{bubbles: true}}));
        }}).observe(document, {{childList: true, subtree: true}})
    """
    tab.call("Page.addScriptToEvaluateOnNewDocument", source=choose_at_once)
    tab.visit(tab.value("location.href"))
    eventually(lambda: tab.texts(".event-card, .refusals li"), lambda found: len(found) == 3)
    refusal = """again.csv wasn't loaded. You already have this capture, as "small"."""
    assert tab.texts(".refusals li") == [refusal], tab.texts(".event-card")


def my_captures_says_that_storage_is_refused(tab):
    eventually(lambda: len(tab.texts(".shelves button")), lambda count: count == 2)
    tab.value("document.querySelector('.shelves button:last-child').click()")
    expect_texts(tab, ".welcome h2", ["Load your first capture"])
    alerts = tab.texts("main .alert")
    assert len(alerts) == 1 and alerts[0].startswith("This browser is refusing storage"), alerts


def refuse_only_the_database(tab):
    refuse = "IDBFactory.prototype.open = () => { throw new DOMException('', 'SecurityError') }"
    tab.call("Page.addScriptToEvaluateOnNewDocument", source=refuse)


def block_site_data(folder):
    """Makes a profile with the setting that someone would choose to keep sites from saving data."""
    settings = folder / "profile" / "Default"
    settings.mkdir(parents=True)
    blocked = {"profile": {"default_content_setting_values": {"cookies": 2}}}
    (settings / "Preferences").write_text(json.dumps(blocked))


@contextlib.contextmanager
def open_tab(chromium, folder):
    flags = ["--headless", "--remote-debugging-pipe", "--window-size=1366,1000"]
    flags += ["--disable-background-networking", f"--user-data-dir={folder / 'profile'}"]
    if os.geteuid() == 0:
        flags.append("--no-sandbox")  # It won't start as root without this.

    # Chromium reads its commands from descriptor 3, and replies on 4.
    command = ["sh", "-c", 'exec "$@" 3<&0 4>&1 </dev/null >/dev/null 2>&1', "sh", chromium, *flags]
    with subprocess.Popen(command, stdin=subprocess.PIPE, stdout=subprocess.PIPE, bufsize=0) as browser:
        try:
            yield Tab(browser.stdin, browser.stdout)
        finally:
            browser.terminate()


class QuietHandler(http.server.SimpleHTTPRequestHandler):
    def log_message(self, *_):
        pass


def give_up(*_):
    raise TimeoutError("It took over four minutes.")


def main():
    names = [os.environ.get("CHROME"), os.environ.get("CHROME_PATH"), "chromium", "google-chrome"]
    chromium = next((name for name in names if name and shutil.which(name)), None)
    if chromium is None:
        Path(os.environ["SKIP_FILE"]).write_text("It needs Chromium.")
        return

    signal.signal(signal.SIGALRM, give_up)
    signal.alarm(240)
    handler = functools.partial(QuietHandler, directory=os.environ["SITE"])
    server = http.server.ThreadingHTTPServer(("127.0.0.1", 0), handler)
    threading.Thread(target=server.serve_forever, daemon=True).start()
    url = f"http://127.0.0.1:{server.server_port}/"
    with tempfile.TemporaryDirectory(ignore_cleanup_errors=True) as name:
        block_site_data(Path(name, "blocked"))
        with open_tab(chromium, Path(name, "blocked")) as tab:
            tab.visit(url)
            my_captures_says_that_storage_is_refused(tab)

        with open_tab(chromium, Path(name, "no-database")) as tab:
            refuse_only_the_database(tab)
            tab.visit(url)
            my_captures_says_that_storage_is_refused(tab)

        with open_tab(chromium, Path(name, "clipboard")) as tab:
            tab.visit(url)
            a_log_that_is_refused_can_be_selected_by_hand(tab, Path(name))

        with open_tab(chromium, Path(name, "readme")) as tab:
            tab.visit(url)
            the_example_in_the_readme_gives_its_answer(tab, Path(name, "example"))

        with open_tab(chromium, Path(name)) as tab:
            tab.visit(url)
            ctrl_and_the_wheel_zoom_about_the_pointer(tab)
            the_largest_file_loads_and_a_longer_one_is_refused(tab, Path(name))
            the_largest_capture_is_judged_afresh(tab)
            the_largest_capture_is_copied(tab)
            a_saved_capture_is_known_while_the_page_is_opening(tab, Path(name))


main()
