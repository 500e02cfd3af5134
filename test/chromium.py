"""Serves the built site, and drives it in Chromium, for the scripts beside this file."""
import contextlib, functools, http.server, json, os, shutil, subprocess, sys, tempfile
import threading, time

FIND_CONTROL = """
window.find_control = name => [...document.querySelectorAll("button, input")]
  .find(it => (it.ariaLabel ?? it.textContent).trim() === name)
"""


class Page:
    def __init__(self, chromium, folder, url, helpers):
        (commands, self.commands), (self.replies, replies) = os.pipe(), os.pipe()
        flags = ["--headless", "--no-sandbox", "--remote-debugging-pipe", "--window-size=1280,800",
                 f"--user-data-dir={folder}/profile", "--disable-background-networking"]
        self.process = subprocess.Popen(
            ["bash", "-c", f'exec "$@" 3<&{commands} 4>&{replies}', "-", chromium, *flags],
            pass_fds=[commands, replies], stdout=subprocess.DEVNULL, stderr=subprocess.DEVNULL)
        os.close(commands), os.close(replies)
        self.folder, self.url, self.unread, self.count, self.session = folder, url, b"", 0, {}
        self.call("Browser.setDownloadBehavior", behavior="allow", downloadPath=folder)
        target = self.call("Target.createTarget", url="about:blank")
        self.session = self.call("Target.attachToTarget", flatten=True, **target)
        self.call("Page.enable")
        self.call("Page.addScriptToEvaluateOnNewDocument", source=FIND_CONTROL + helpers)

    def call(self, method, **params):
        self.count += 1
        message = {"id": self.count, "method": method, "params": params, **self.session}
        os.write(self.commands, json.dumps(message).encode() + b"\0")
        while True:
            while b"\0" not in self.unread:
                self.unread += os.read(self.replies, 1 << 16) or sys.exit("Chromium has gone.")
            text, self.unread = self.unread.split(b"\0", 1)
            reply = json.loads(text)
            if reply.get("id") == self.count:
                assert "error" not in reply, reply
                return reply["result"]

    def open(self):
        self.call("Page.navigate", url=self.url)

    def run(self, code):
        reply = self.call("Runtime.evaluate", expression=code, awaitPromise=True,
                          returnByValue=True, userGesture=True)
        assert "exceptionDetails" not in reply, reply
        return reply["result"].get("value")

    def click(self, name):
        until(name, lambda: self.run(f"!!window.find_control?.({name!r})"))
        self.run(f"find_control({name!r}).click()")

    def wait_for(self, text):
        until(text, lambda: text in self.run("document.body?.innerText ?? ''"))

    def attach(self, name, contents):
        with open(f"{self.folder}/{name}", "wb") as file:
            file.write(contents)
        field = self.call("Runtime.evaluate", expression="document.querySelector('.recording input[type=file]')")
        self.call("DOM.setFileInputFiles", files=[file.name], objectId=field["result"]["objectId"])

    def close(self):
        os.close(self.commands)  # Chromium quits when its pipe is closed.
        try:
            self.process.wait(20)
        except subprocess.TimeoutExpired:
            self.process.kill()


def until(what, is_true):
    start = time.monotonic()
    while not is_true():
        assert time.monotonic() - start < 60, f"Waited in vain for: {what}"
        time.sleep(0.05)
    print(f"{time.monotonic() - start:5.2f} s  {what}")


class Site(http.server.SimpleHTTPRequestHandler):
    def log_message(self, *_):
        pass


@contextlib.contextmanager
def new_page(helpers=""):
    """`helpers` is JavaScript to run in the page each time that it's opened."""
    chromium = os.environ.get("CHROME_PATH") or shutil.which("chromium") or sys.exit("This needs Chromium.")
    site = functools.partial(Site, directory=os.environ["SITE"])
    server = http.server.ThreadingHTTPServer(("127.0.0.1", 0), site)
    threading.Thread(target=server.serve_forever, daemon=True).start()
    with tempfile.TemporaryDirectory(ignore_cleanup_errors=True) as folder:
        page = Page(chromium, folder, f"http://127.0.0.1:{server.server_port}", helpers)
        try:
            yield page
        finally:
            page.close()
