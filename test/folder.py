#!/usr/bin/env python3
# A page test is always at the top of its site, so this puts the built site on a plain file server,
# and works it in Chromium.
import json
import os
import shutil
import subprocess
import tempfile
import threading
import time
from contextlib import contextmanager
from functools import partial
from http.server import SimpleHTTPRequestHandler, ThreadingHTTPServer

PATIENCE_SECONDS = 30

# Chromium takes commands on file 3, and answers on file 4.
START_CHROMIUM = 'exec "$@" 3<&0 4>&1 </dev/null >/dev/null 2>&1'

# Each node's key, row by row from the top.
AVL_KEYS = """
  [...document.querySelectorAll("#avl .key")]
    .map(key => [key.textContent, key.getBoundingClientRect()])
    .sort(([, one], [, other]) => Math.round(one.y - other.y) || one.x - other.x)
    .map(([key]) => key).join(" ")"""
HEADINGS = '[...document.querySelectorAll(".panel h3")].map(it => it.textContent)'
ADDRESS = "location.pathname + location.search"


class QuietHandler(SimpleHTTPRequestHandler):
    def log_message(self, *_):
        pass


# Serves a copy of the site in this folder and nowhere else, and gives the server's origin.
@contextmanager
def serve(folder):
    with tempfile.TemporaryDirectory() as top:
        shutil.copytree(os.environ["SITE"], top + folder, dirs_exist_ok=True)
        with ThreadingHTTPServer(("127.0.0.1", 0), partial(QuietHandler, directory=top)) as server:
            threading.Thread(target=server.serve_forever, daemon=True).start()
            try:
                yield f"http://127.0.0.1:{server.server_port}"
            finally:
                server.shutdown()


class Tab:
    def __init__(self, chromium):
        self.chromium, self.last_id, self.unread, self.session = chromium, 0, b"", {}
        target = self.send("Target.createTarget", url="about:blank")["result"]
        self.session = self.send("Target.attachToTarget", **target, flatten=True)["result"]

    def send(self, method, **params):
        self.last_id += 1
        command = {"id": self.last_id, "method": method, "params": params, **self.session}
        self.chromium.stdin.write(json.dumps(command).encode() + b"\0")
        while True:
            while b"\0" not in self.unread:
                more = self.chromium.stdout.read(65536)
                assert more, "Chromium has gone"
                self.unread += more
            message, self.unread = self.unread.split(b"\0", 1)
            if (reply := json.loads(message)).get("id") == self.last_id:
                return reply

    # Gives None while the page is between two documents.
    def value(self, code):
        reply = self.send("Runtime.evaluate", expression=code, returnByValue=True)
        return reply.get("result", {}).get("result", {}).get("value")

    def expect(self, code, wanted):
        deadline = time.monotonic() + PATIENCE_SECONDS
        while (found := self.value(code)) != wanted:
            if time.monotonic() > deadline:
                shown = self.value("document.body.innerText.slice(0, 200)")
                raise AssertionError(f"wanted {wanted}, found {found}. The page shows: {shown}")
            time.sleep(0.1)

    def click(self, label):
        controls = '[...document.querySelectorAll("a, button")]'
        self.expect(f'{controls}.find(it => it.textContent == "{label}").click() ?? true', True)

    def reload(self):
        self.value("window.isOld = true")
        self.send("Page.reload")
        self.expect("window.isOld === undefined", True)


@contextmanager
def open_tab():
    program = os.environ.get("CHROME_PATH") or os.environ.get("CHROME") or "chromium"
    with tempfile.TemporaryDirectory(ignore_cleanup_errors=True) as profile:
        # Chromium's sandbox won't start as root, and this only ever opens our own page.
        flags = ["--headless", "--remote-debugging-pipe", f"--user-data-dir={profile}"]
        flags += ["--no-sandbox"] if os.geteuid() == 0 else []
        command = ["sh", "-c", START_CHROMIUM, "sh", program, *flags]
        with subprocess.Popen(command, 0, stdin=subprocess.PIPE, stdout=subprocess.PIPE) as chromium:
            try:
                yield Tab(chromium)
            finally:
                chromium.terminate()


def check(tab, origin, path):
    tab.send("Page.navigate", url=f"{origin}{path}?tree=avl_20_10&next=5")
    tab.expect(HEADINGS, ["Which node will rise?"] * 2)
    tab.expect('getComputedStyle(document.querySelector("#avl .body")).fill', "rgb(23, 112, 107)")

    finished = f"{path}?tree=avl_20_10&done=5&next="
    tab.click("Skip to the end")
    tab.expect(AVL_KEYS, "10 5 20")
    tab.expect(ADDRESS, finished)

    tab.click("13 cases to learn")
    tab.expect(f"{ADDRESS} + location.hash", f"{finished}#guide")
    tab.reload()
    tab.expect(AVL_KEYS, "10 5 20")
    tab.expect(ADDRESS, finished)


if __name__ == "__main__":
    with open_tab() as tab:
        for folder, path in [
            ("/", "/"),
            ("/course/trees/", "/course/trees/"),
            ("/course/trees/", "/course/trees/index.html"),
            ("/week 3/árboles/", "/week%203/%C3%A1rboles/"),
        ]:
            with serve(folder) as origin:
                check(tab, origin, path)
