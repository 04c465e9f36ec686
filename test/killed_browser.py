#!/usr/bin/env python3
"""Kills a real Chromium, as a flat battery would, and opens the page again.

A page test can't do this, since its browser never loses what it was given to store.
"""
import functools, http.server, json, os, shutil, signal, subprocess, sys, tempfile, threading, time

CHROMIUM = os.environ.get("CHROME_PATH") or shutil.which("chromium")
RANGE = "document.querySelector('.summary .range')?.textContent"
MWANDA = "document.querySelector('[aria-label=\"Population of Mwanda\"]')"


class QuietHandler(http.server.SimpleHTTPRequestHandler):
    def log_message(self, *_):
        pass


class Browser:
    """Opens the page in a Chromium of its own, which is killed when the `with` block ends."""

    def __init__(self, profile, address):
        self.address, self.session, self.last_id, self.unread = address, None, 0, b""
        # Chromium takes its commands on descriptor 3, and answers on 4.
        self.process = subprocess.Popen(
            ["sh", "-c", 'exec "$@" 3<&0 4>&1 </dev/null >/dev/null 2>&1', "sh", CHROMIUM,
             "--headless", "--no-sandbox", "--remote-debugging-pipe", f"--user-data-dir={profile}"],
            stdin=subprocess.PIPE, stdout=subprocess.PIPE, bufsize=0, start_new_session=True)

    def __enter__(self):
        tab = self.call("Target.createTarget", url=self.address)["targetId"]
        self.session = self.call("Target.attachToTarget", targetId=tab, flatten=True)["sessionId"]
        return self

    def __exit__(self, *_):
        if self.process.returncode is None:
            os.killpg(self.process.pid, signal.SIGKILL)
            self.process.wait()

    def quit(self):
        """Closes the browser in good order, so that all it has stored is on the disk."""
        self.session = None
        self.call("Browser.close")
        self.process.wait()

    def call(self, method, **params):
        self.last_id += 1
        command = {"id": self.last_id, "method": method, "params": params}
        if self.session:
            command["sessionId"] = self.session
        self.process.stdin.write(json.dumps(command).encode() + b"\0")
        while True:
            while b"\0" not in self.unread:
                self.unread += self.process.stdout.read(65536) or sys.exit("Chromium has gone")
            message, self.unread = self.unread.split(b"\0", 1)
            reply = json.loads(message)
            if reply.get("id") == self.last_id:
                return reply.get("result", {})

    def evaluate(self, script):
        return self.call("Runtime.evaluate", expression=script).get("result", {}).get("value")

    def expect(self, population, people):
        deadline = time.monotonic() + 20
        while (shown := (self.evaluate(f"{MWANDA}?.value"), self.evaluate(RANGE))) != (population, people):
            assert time.monotonic() < deadline, f"expected {(population, people)}, but saw {shown}"
            time.sleep(0.1)

    def enter_population(self, population):
        self.evaluate(f"{MWANDA}.focus(); {MWANDA}.select()")
        self.call("Input.insertText", text=population)
        self.call("Input.dispatchKeyEvent", type="keyDown", key="Enter", text="\r", windowsVirtualKeyCode=13)


def a_saved_change_outlasts_a_kill(open_page):
    with open_page() as browser:
        browser.expect("700", "1,980 to 2,495")
        browser.enter_population("777")
        browser.expect("777", "1,980 to 2,572")
        time.sleep(2)
    with open_page() as browser:
        browser.expect("777", "1,980 to 2,572")


def an_older_builds_form_does_not_come_back_after_a_kill(open_page):
    lines = [{"sex": "female", "people": 100}]
    form = {
        "villages": [{"id": 1, "name": "Mwanda", "population": 150,
                      "registers": [{"activity": id, "lines": lines} for id in [2, 3]]}],
        "activities": [{"id": id, "name": f"Activity {id}", "bands": []} for id in [2, 3]],
        "last_id": 3,
    }
    with open_page() as browser:
        browser.expect("700", "1,980 to 2,495")
        browser.evaluate(f"localStorage.setItem('people-reached', {json.dumps(json.dumps(form))})")
        browser.quit()
    with open_page() as browser:
        browser.expect("150", "100 to 150")
        browser.enter_population("180")
        browser.expect("180", "100 to 180")
        time.sleep(2)
    for _ in range(2):
        with open_page() as browser:
            browser.expect("180", "100 to 180")


def main():
    if not CHROMIUM:
        with open(os.environ["SKIP_FILE"], "w") as reason:
            reason.write("Chromium isn't on PATH, and CHROME_PATH isn't set")
        return

    handler = functools.partial(QuietHandler, directory=os.environ["SITE"])
    server = http.server.ThreadingHTTPServer(("127.0.0.1", 0), handler)
    threading.Thread(target=server.serve_forever, daemon=True).start()
    for test in [a_saved_change_outlasts_a_kill, an_older_builds_form_does_not_come_back_after_a_kill]:
        with tempfile.TemporaryDirectory(ignore_cleanup_errors=True) as profile:
            test(lambda: Browser(profile, f"http://127.0.0.1:{server.server_port}/"))


if __name__ == "__main__":
    main()
