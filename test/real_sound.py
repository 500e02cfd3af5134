#!/usr/bin/env python3
"""Drives the built site in Chromium, for what page tests can't do: it listens to the real sound
on the real clock, and takes the largest recording through to the largest narration."""
import functools, http.server, json, os, shutil, statistics, struct, subprocess, sys, tempfile
import threading, time

# This runs in the page. `listen` gives the picture's time and the level that's being played.
HELPERS = """
const play = HTMLMediaElement.prototype.play
let context, tapped, analyser
HTMLMediaElement.prototype.play = function () {
  if (tapped !== this) {
    context ??= new AudioContext()
    analyser ??= new AnalyserNode(context, { fftSize: 32 })
    context.createMediaElementSource(tapped = this).connect(analyser).connect(context.destination)
  }
  return play.call(this)
}
window.find_control = name => [...document.querySelectorAll("button, input")]
  .find(it => (it.ariaLabel ?? it.textContent).trim() === name)
window.slide = (name, to) => {
  find_control(name).value = to
  for (const kind of ["input", "change"]) {
    find_control(name).dispatchEvent(new Event(kind, { bubbles: true }))
  }
}
window.listen = async slider => {
  const heard = [], levels = new Float32Array(32)
  for (let frame = 0; frame < 9; frame++) {
    await new Promise(requestAnimationFrame)
    analyser?.getFloatTimeDomainData(levels)
    heard.push([+find_control(slider).value, Math.round(levels[31] * 32768)])
  }
  return heard
}
"""


class Page:
    def __init__(self, chromium, folder, url):
        (commands, self.commands), (self.replies, replies) = os.pipe(), os.pipe()
        flags = ["--headless", "--no-sandbox", "--remote-debugging-pipe", "--window-size=1280,800",
                 f"--user-data-dir={folder}/profile", "--disable-background-networking"]
        self.process = subprocess.Popen(
            ["bash", "-c", f'exec "$@" 3<&{commands} 4>&{replies}', "-", chromium, *flags],
            pass_fds=[commands, replies], stdout=subprocess.DEVNULL, stderr=subprocess.DEVNULL)
        os.close(commands), os.close(replies)
        self.folder, self.url, self.unread, self.count, self.session = folder, url, b"", 0, {}
        self.call("Browser.setDownloadBehavior", behavior="allow", downloadPath=folder)
        target = self.call("Target.createTarget", url="about:blank")
        self.session = self.call("Target.attachToTarget", flatten=True, **target)
        self.call("Page.enable")
        self.call("Page.addScriptToEvaluateOnNewDocument", source=HELPERS)

    def call(self, method, **params):
        self.count += 1
        message = {"id": self.count, "method": method, "params": params, **self.session}
        os.write(self.commands, json.dumps(message).encode() + b"\0")
        while True:
            while b"\0" not in self.unread:
                self.unread += os.read(self.replies, 1 << 16) or sys.exit("Chromium has gone.")
            text, self.unread = self.unread.split(b"\0", 1)
            reply = json.loads(text)
            if reply.get("id") == self.count:
                assert "error" not in reply, reply
                return reply["result"]

    def open(self):
        self.call("Page.navigate", url=self.url)

    def run(self, code):
        reply = self.call("Runtime.evaluate", expression=code, awaitPromise=True,
                          returnByValue=True, userGesture=True)
        assert "exceptionDetails" not in reply, reply
        return reply["result"].get("value")

    def click(self, name):
        until(name, lambda: self.run(f"!!window.find_control?.({name!r})"))
        self.run(f"find_control({name!r}).click()")

    def wait_for(self, text):
        until(text, lambda: text in self.run("document.body?.innerText ?? ''"))

    def attach(self, name, contents):
        with open(f"{self.folder}/{name}", "wb") as file:
            file.write(contents)
        field = self.call("Runtime.evaluate", expression="document.querySelector('.recording input[type=file]')")
        self.call("DOM.setFileInputFiles", files=[file.name], objectId=field["result"]["objectId"])

    def close(self):
        os.close(self.commands)  # Chromium quits when its pipe is closed.
        try:
            self.process.wait(20)
        except subprocess.TimeoutExpired:
            self.process.kill()


def until(what, is_true):
    start = time.monotonic()
    while not is_true():
        assert time.monotonic() - start < 60, f"Waited in vain for: {what}"
        time.sleep(0.05)
    print(f"{time.monotonic() - start:5.2f} s  {what}")


def wav(rate, channels, bits, sound):
    size = channels * bits // 8
    format = struct.pack("<IHHIIHH", 16, 1, channels, rate, rate * size, size, bits)
    body = b"WAVEfmt " + format + b"data" + struct.pack("<I", len(sound)) + sound
    return b"RIFF" + struct.pack("<I", len(body)) + body


def hears(page, slider, start, end, paused):
    """Whether the sound is within 0.1 s of the picture, `paused` ms into the pauses, as the picture
    runs from `start` to `end`. If `paused` is None, whether it's silent."""
    page.run(f"slide({slider!r}, {start})")
    time.sleep(0.3)
    heard = [it for it in page.run(f"listen({slider!r})") if start < it[0] < end]
    if paused is None:
        return heard and all(level == 0 for _, level in heard)
    return heard and abs(statistics.median(at - paused - level for at, level in heard)) <= 100


def check_sound(page):
    # Each sample's level is the millisecond of the recording that it's in.
    page.attach("ramp.wav", wav(8000, 1, 16, b"".join(struct.pack("<h", 1 + i // 8) for i in range(184_000))))
    page.wait_for("ramp.wav")
    page.click("Play")
    until("the recording as it is", lambda: hears(page, "Playhead", 6000, 9000, 0))
    page.click("Watch")
    until("the first pause", lambda: hears(page, "Position", 5100, 5700, None))
    until("9.5 s at 10 s", lambda: hears(page, "Position", 9600, 12_000, 500))
    until("19.6 s at 21 s", lambda: hears(page, "Position", 20_900, 23_000, 1400))
    page.click("Mute")
    until("silence when muted", lambda: hears(page, "Position", 9600, 12_000, None))
    page.click("Mute")
    until("sound again", lambda: hears(page, "Position", 1000, 4000, 0))
    page.click("Take the lead")
    until("silence from English", lambda: hears(page, "Position", 9600, 12_000, None))
    page.click("Edit Turkish")


def check_largest(page):
    size = (100_000_000 - 44) // 6 * 6
    sound = (bytes(range(1, 252)) * 400_000)[:size]
    largest = wav(96_000, 2, 24, sound).ljust(100_000_000, b"\0")
    page.attach("over.wav", largest + b"\0")
    page.wait_for("It's larger than 100 MB.")
    page.attach("largest.wav", largest)
    page.wait_for("2:53.6, 24-bit stereo, 96,000 Hz")
    until("its waveform", lambda: page.run("!!document.querySelector('.waveform path')"))

    # With Sign in this long, the pauses come to 173.6 s, and the file to just under 200 MB.
    ms = 96 * 6
    first, second, third = sound[:5300 * ms], sound[5300 * ms:19_500 * ms], sound[19_500 * ms:]
    adjust(page, "tr", [[2, {"length": 174_200}]])
    check_narration(page, b"".join([first, bytes(172_700 * ms), second, bytes(900 * ms), third]))

    # It's as large when it's padded to end with a French of 347.222 s.
    adjust(page, "tr", [])
    adjust(page, "fr", [[8, {"length": 323_422}]])
    page.run("document.querySelector('.ending input').click()")
    page.wait_for("347.222 s")
    paused = b"".join([first, bytes(500 * ms), second, bytes(900 * ms), third])
    check_narration(page, paused.ljust(347_222 * ms, b"\0"))


def adjust(page, code, adjustments):
    """Sets a language's adjustments, and opens the page again at Export."""
    page.run(f"""const guide = JSON.parse(localStorage.guide)
      guide.languages.find(it => it.code === {code!r}).adjustments = {json.dumps(adjustments)}
      localStorage.guide = JSON.stringify(guide)""")
    page.open()
    page.click("Export")
    page.wait_for("End together")


def check_narration(page, expected):
    for control in ["Narration", "Download"]:
        page.click(control)
    path = f"{page.folder}/narration-tr.wav"
    until("its narration", lambda: os.path.exists(path) and os.path.getsize(path) > 0)
    with open(path, "rb") as file:
        assert file.read() == wav(96_000, 2, 24, expected), "The narration is wrong."
    os.remove(path)


class Site(http.server.SimpleHTTPRequestHandler):
    def log_message(self, *_):
        pass


def main():
    chromium = os.environ.get("CHROME_PATH") or shutil.which("chromium") or sys.exit("This needs Chromium.")
    site = functools.partial(Site, directory=os.environ["SITE"])
    server = http.server.ThreadingHTTPServer(("127.0.0.1", 0), site)
    threading.Thread(target=server.serve_forever, daemon=True).start()
    with tempfile.TemporaryDirectory(ignore_cleanup_errors=True) as folder:
        page = Page(chromium, folder, f"http://127.0.0.1:{server.server_port}")
        try:
            page.open()
            page.click("Edit Turkish")
            page.wait_for("Attach a recording")
            check_sound(page)
            check_largest(page)
        finally:
            page.close()


main()
