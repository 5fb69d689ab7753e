#!/usr/bin/env python3
"""The browser's own Undo and Redo commands leave the scripts, and the page's history, alone.

A page test can't give those commands, so this drives Chromium by its debugging pipe.
"""
import functools
import http.server
import itertools
import json
import os
import subprocess
import tempfile
import threading
import time


class Quiet(http.server.SimpleHTTPRequestHandler):
    def log_message(self, *_):
        pass


class Tab:
    def __init__(self, profile):
        # Chromium reads its commands from file 3, and answers on file 4.
        self.browser = subprocess.Popen(
            ["sh", "-c", 'exec "$@" 3<&0 4>&1 </dev/null >/dev/null 2>&1', "sh",
             os.environ.get("CHROME_PATH", "chromium"), "--headless", "--no-sandbox",
             "--remote-debugging-pipe", "--window-size=1280,900", f"--user-data-dir={profile}"],
            stdin=subprocess.PIPE, stdout=subprocess.PIPE)
        self.ids, self.unread, self.session = itertools.count(1), b"", {}
        target = self.send("Target.createTarget", url="about:blank")
        self.session = self.send("Target.attachToTarget", flatten=True, **target)

    def send(self, method, **params):
        request = {"id": next(self.ids), "method": method, "params": params, **self.session}
        self.browser.stdin.write(json.dumps(request).encode() + b"\0")
        self.browser.stdin.flush()
        while True:
            while b"\0" not in self.unread:
                more = self.browser.stdout.read1()
                assert more, "Chromium has gone"
                self.unread += more
            reply, self.unread = self.unread.split(b"\0", 1)
            if json.loads(reply).get("id") == request["id"]:
                return json.loads(reply)["result"]

    def run(self, code):
        """Evaluates the code once the page has had time to draw."""
        settled = f"new Promise(go => requestAnimationFrame(() => setTimeout(go))).then(() => {code})"
        reply = self.send("Runtime.evaluate", expression=settled, awaitPromise=True, returnByValue=True)
        assert "exceptionDetails" not in reply, reply
        return reply["result"].get("value")

    def visit(self, address):
        self.send("Page.navigate", url=address)
        for _ in range(300):
            if self.send("Runtime.evaluate", expression="!!window.patter")["result"].get("value"):
                return
            time.sleep(0.1)
        raise AssertionError("the page never loaded")

    def click(self, name):
        self.run(f"""{{
            const control = [...document.querySelectorAll("button, textarea")]
                .find(it => (it.ariaLabel ?? it.textContent) == {json.dumps(name)})
            control.focus()
            control.click()
        }}""")

    def type(self, name, text):
        self.click(name)
        self.send("Input.insertText", text=text)

    def writing(self):
        return self.run("""[title.value, patter.value,
            Object.entries(localStorage).find(([key]) => key.endsWith("scripts"))[1],
            ...[...document.querySelectorAll(".toolbar button")].map(it => it.disabled)]""")


def from_menu(tab, command):
    tab.send("Input.dispatchKeyEvent", type="rawKeyDown", commands=[command])


def from_extension(tab, command):
    tab.run(f"document.execCommand('{command}')")


def check(tab):
    for give, clicks in itertools.product(
        [from_menu, from_extension],
        [[], ["Undo typing"], ["Swing thru", "Patter"], ["New"], ["Call book"]],
    ):
        tab.click("New")
        tab.type("Patter", "Heads square thru")
        for name in clicks:
            tab.click(name)
        before = tab.writing()
        for command in ["undo", "undo", "redo", "redo"]:
            give(tab, command)
            after = tab.writing()
            assert after == before, f"{command} {give.__name__} after {clicks}: {after[:2]}"
        tab.run("document.querySelector('dialog [aria-label=Close]')?.click()")


handler = functools.partial(Quiet, directory=os.environ["SITE"])
server = http.server.ThreadingHTTPServer(("127.0.0.1", 0), handler)
threading.Thread(target=server.serve_forever, daemon=True).start()
with tempfile.TemporaryDirectory(ignore_cleanup_errors=True) as profile:
    tab = Tab(profile)
    try:
        tab.visit(f"http://127.0.0.1:{server.server_port}/")
        check(tab)
    finally:
        tab.browser.terminate()
        tab.browser.wait()
