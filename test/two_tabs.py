#!/usr/bin/env python3
"""Edits a margin in real tabs of Chromium.

Each real tab reads its own copy of the storage, which is only brought up to date while the tab is
idle. The tabs of a page test share one copy, so they can't lose each other's saves.
"""
import functools, http.server, json, os, shutil, subprocess, tempfile, threading, time

UPRIGHT, LEVEL = (-0.5, -12, -0.5, 12), (-15, -0.2, 15, -0.2)


class Browser:
    """A fresh Chromium, driven through its debugging pipe."""

    def __init__(self, program):
        self.profile, self.sent = tempfile.mkdtemp(), 0
        self.process = subprocess.Popen(
            ["sh", "-c", 'exec "$@" 3<&0 4>&1 </dev/null >/dev/null 2>&1', "sh", program,
             "--headless", "--remote-debugging-pipe", "--window-size=1280,1000",
             f"--user-data-dir={self.profile}", *(["--no-sandbox"] if os.getuid() == 0 else [])],
            stdin=subprocess.PIPE, stdout=subprocess.PIPE)

    def __enter__(self):
        return self

    def __exit__(self, *_):
        self.send("Browser.close")
        self.process.wait(30)
        shutil.rmtree(self.profile, ignore_errors=True)

    def send(self, method, session=None, **params):
        self.sent += 1
        message = {"id": self.sent, "method": method, "params": params}
        if session:
            message["sessionId"] = session
        self.process.stdin.write(json.dumps(message).encode() + b"\0")
        self.process.stdin.flush()

    def call(self, method, session=None, **params):
        self.send(method, session, **params)
        while True:
            text = bytearray()
            while (byte := self.process.stdout.read(1)) != b"\0":
                assert byte, "Chromium has stopped"
                text += byte
            reply = json.loads(text)
            if reply.get("id") == self.sent:
                assert "result" in reply, reply
                return reply["result"]


class Tab:
    def __init__(self, browser, address):
        self.browser = browser
        self.target = browser.call("Target.createTarget", url=address)["targetId"]
        self.session = browser.call("Target.attachToTarget", targetId=self.target, flatten=True)["sessionId"]
        self.until("document.querySelector('#mochi')")

    def call(self, method, **params):
        return self.browser.call(method, self.session, **params)

    def run(self, code):
        return self.call("Runtime.evaluate", expression=code, returnByValue=True)["result"].get("value")

    def until(self, condition):
        deadline = time.monotonic() + 20
        while not self.run(f"!!({condition})"):
            assert time.monotonic() < deadline, f"{condition} in: {self.run('document.body.innerText')}"
            time.sleep(0.05)

    def click(self, label):
        self.call("Page.bringToFront")
        button = f"[...document.querySelectorAll('button')].find(it => it.textContent.includes({label!r}))"
        self.until(button)
        self.run(f"{button}.click()")

    def type(self, label, text):
        field = f"[...document.querySelectorAll('label')].find(it => it.textContent.includes({label!r}))?.control"
        self.until(field)
        self.run(f"{field}.focus(); {field}.select()")
        self.call("Input.insertText", text=text)

    def stroke(self, x1, y1, x2, y2):
        self.call("Page.bringToFront")
        box = self.run("document.querySelector('#mochi').getBoundingClientRect().toJSON()")
        for kind, x, y in [("mousePressed", x1, y1), ("mouseMoved", x2, y2), ("mouseReleased", x2, y2)]:
            self.call("Input.dispatchMouseEvent", type=kind, button="left", clickCount=1,
                      x=box["x"] + box["width"] * (0.5 + x / 31), y=box["y"] + box["height"] * (0.5 - y / 26))
        self.until("document.querySelectorAll('.tag').length == 2")

    def expect(self, layouts, stars):
        listed = "[...document.querySelectorAll('.layouts button')].map(it => it.textContent).join(' ')"
        self.until(f"{listed} == {layouts!r} && document.querySelectorAll('.met').length == {stars}")


def two_tabs_on_big_tee(browser, address):
    first = Tab(browser, address)
    first.click("New ticket")
    for label, text in [("Title", "Big tee"), ("Order 1", "240"), ("Order 2", "240"), ("Margin", "2")]:
        first.type(label, text)
    first.click("Write the ticket")
    first.until("document.querySelector('.ticket h2').textContent == 'Big tee' && !document.querySelector('dialog')")
    first.stroke(*UPRIGHT)
    second = Tab(browser, address)
    second.click("Big tee")
    second.stroke(*LEVEL)
    return [first, second]


def edit_the_margin(program, address, editor):
    with Browser(program) as browser:
        tabs = two_tabs_on_big_tee(browser, address)
        tabs[editor].click("Edit this ticket")
        tabs[editor].type("Margin", "6")
        tabs[editor].click("Save")
        for tab in tabs:
            tab.until("document.body.innerText.includes('up to 6 g')")
        for tab in tabs:
            tab.expect("17.09 17.21 20.79", stars=3)

        # By now, a save that was going to be overwritten has been.
        time.sleep(1)
        later = Tab(browser, address)
        later.click("Big tee")
        for tab in tabs + [later]:
            tab.expect("17.09 17.21 20.79", stars=3)


class QuietHandler(http.server.SimpleHTTPRequestHandler):
    def log_message(self, *_):
        pass


def main():
    names = [os.environ.get("CHROME"), os.environ.get("CHROME_PATH"), "chromium", "google-chrome"]
    program = next((name for name in names if name and shutil.which(name)), None)
    if not program:
        with open(os.environ["SKIP_FILE"], "w") as reason:
            reason.write("Chromium wasn't found.")
        return

    handler = functools.partial(QuietHandler, directory=os.environ["SITE"])
    server = http.server.ThreadingHTTPServer(("127.0.0.1", 0), handler)
    threading.Thread(target=server.serve_forever, daemon=True).start()
    for editor in [0, 1, 0, 1]:
        edit_the_margin(program, f"http://127.0.0.1:{server.server_port}/", editor)


if __name__ == "__main__":
    main()
