#!/usr/bin/env python3
"""Holds the eagle, goes Back, lets go, and goes Forward to the page that the browser kept.

A page test can't count on the browser keeping the page, so this drives Chromium by its debugger.
"""
import functools, http.server, json, os, shutil, signal, subprocess, sys, tempfile
import threading, time


class Site(http.server.SimpleHTTPRequestHandler):
    def log_message(self, *_):
        pass

    def do_GET(self):
        if self.path != "/elsewhere":
            return super().do_GET()
        self.send_response(200)
        self.send_header("content-type", "text/html")
        self.end_headers()
        self.wfile.write(b"<title>Elsewhere</title>")


class Tab:
    def __init__(self, browser):
        self.browser, self.last_id, self.session = browser, 0, None
        target = self.send("Target.createTarget", url="about:blank")
        self.session = self.send("Target.attachToTarget", **target, flatten=True)["sessionId"]

    def send(self, method, waits=True, **params):
        self.last_id += 1
        message = {"id": self.last_id, "method": method, "params": params}
        if self.session:
            message["sessionId"] = self.session
        self.browser.stdin.write(json.dumps(message).encode() + b"\0")
        self.browser.stdin.flush()
        while waits:
            reply = json.loads(b"".join(iter(self.next_byte, b"\0")))
            if reply.get("id") == self.last_id:
                return reply.get("result", {})

    def next_byte(self):
        return self.browser.stdout.read(1) or sys.exit("Chromium has stopped")

    def value_of(self, script):
        return self.send("Runtime.evaluate", expression=script).get("result", {}).get("value")

    def text_of(self, selector):
        return self.value_of(f"document.querySelector('{selector}')?.textContent") or ""

    def wait_until(self, what, condition):
        deadline = time.monotonic() + 60
        while not condition():
            if time.monotonic() > deadline:
                sys.exit(f"Expected that {what}. The news says: {self.text_of('.news')}")
            time.sleep(0.05)

    def wait_for_page(self, title):
        loaded = "document.readyState == 'complete' && document.title"
        self.wait_until(f"{title} loads", lambda: self.value_of(loaded) == title)

    def wait_for_news(self, words):
        self.wait_until(f"the news says '{words}'", lambda: words in self.text_of(".news"))

    def mouse(self, is_down, x=480, y=400, waits=True):
        kind = "mousePressed" if is_down else "mouseReleased"
        self.send("Input.dispatchMouseEvent", waits, type=kind, x=x, y=y, button="left")

    def space_bar(self, is_down):
        self.value_of("document.querySelector('canvas')?.focus()")
        kind = "keyDown" if is_down else "keyUp"
        self.send("Input.dispatchKeyEvent", type=kind, key=" ", code="Space")


def check(tab, url, grip):
    tab.send("Page.navigate", url=f"{url}/elsewhere")
    tab.wait_for_page("Elsewhere")
    tab.send("Page.navigate", url=f"{url}/")
    tab.wait_until("the forest starts", lambda: tab.text_of(".news"))
    tab.value_of("window.wasKept = true")
    grip(is_down=True)
    tab.wait_for_news("This time it's real")

    tab.value_of("history.back()")
    tab.wait_for_page("Elsewhere")
    grip(is_down=False)
    tab.value_of("history.forward()")
    tab.wait_for_page("Who Cried Eagle")
    assert tab.value_of("window.wasKept"), "the browser didn't keep the page"
    tab.wait_for_news("The eagle has gone")
    assert tab.text_of(".doing b") == "Babbler 2646"

    # Both are sent at once, or on a busy machine the press could last long enough to be a hold.
    tab.mouse(is_down=True, x=200, y=300, waits=False)
    tab.mouse(is_down=False, x=200, y=300)
    tab.wait_until("a tap picks a bird", lambda: tab.text_of(".doing b") != "Babbler 2646")


def main():
    signal.alarm(300)
    chromium = os.environ.get("CHROME_PATH") or shutil.which("chromium")
    site = functools.partial(Site, directory=os.environ["SITE"])
    server = http.server.ThreadingHTTPServer(("127.0.0.1", 0), site)
    threading.Thread(target=server.serve_forever, daemon=True).start()
    with tempfile.TemporaryDirectory(ignore_cleanup_errors=True) as profile:
        # The debugger reads descriptor 3 and writes 4, and Chromium quits when they're closed.
        command = ["sh", "-c", 'exec "$@" 3<&0 4>&1 >/dev/null 2>&1', "sh", chromium, "--headless"]
        command += ["--no-sandbox", "--remote-debugging-pipe", "--window-size=1300,800"]
        command += ["--disable-background-networking", f"--user-data-dir={profile}"]
        with subprocess.Popen(command, stdin=subprocess.PIPE, stdout=subprocess.PIPE) as browser:
            tab = Tab(browser)
            for grip in [tab.mouse, tab.space_bar]:
                check(tab, f"http://127.0.0.1:{server.server_port}", grip)


main()
