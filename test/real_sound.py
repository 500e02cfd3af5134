#!/usr/bin/env python3
"""Drives the built site in Chromium, for what page tests can't do: it listens to the real sound
on the real clock, and takes the largest recording through to the largest narration."""
import itertools, json, math, os, statistics, struct, time
import chromium
from chromium import until

# This runs in the page. `listen` gives the picture's time and the level that's being played,
# and `tones` gives the pitch and the peak in each ear.
HELPERS = """
const play = HTMLMediaElement.prototype.play
let context, tapped, analyser, ears
HTMLMediaElement.prototype.play = function () {
  if (tapped !== this) {
    context ??= new AudioContext()
    analyser ??= new AnalyserNode(context, { fftSize: 32 })
    context.createMediaElementSource(tapped = this).connect(analyser).connect(context.destination)
    const stereo = new GainNode(context, { channelCount: 2, channelCountMode: "explicit" })
    const splitter = analyser.connect(stereo).connect(new ChannelSplitterNode(context))
    ears = [0, 1].map(side => splitter.connect(new AnalyserNode(context, { fftSize: 4096 }), side))
  }
  return play.call(this)
}
window.slide = (name, to) => {
  find_control(name).value = to
  for (const kind of ["input", "change"]) {
    find_control(name).dispatchEvent(new Event(kind, { bubbles: true }))
  }
}
window.listen = async slider => {
  const heard = [], levels = new Float32Array(32)
  for (let frame = 0; frame < 9; frame++) {
    await new Promise(requestAnimationFrame)
    analyser?.getFloatTimeDomainData(levels)
    heard.push([+find_control(slider).value, Math.round(levels[31] * 32768)])
  }
  return heard
}
window.tones = () => (ears ?? []).map(ear => {
  const levels = new Float32Array(ear.fftSize)
  ear.getFloatTimeDomainData(levels)
  const rises = levels.filter((level, i) => levels[i - 1] < 0 && level >= 0).length
  return [rises * context.sampleRate / levels.length, Math.max(...levels.map(Math.abs))]
})
"""


def wav(rate, channels, bits, sound, extension=None):
    """`extension` is the valid bits and the channel mask of an extensible header."""
    size = channels * bits // 8
    format = struct.pack("<HHIIHH", 0xfffe if extension else 1, channels, rate, rate * size, size, bits)
    if extension:
        format += struct.pack("<HHI", 22, *extension) + bytes.fromhex("0100000000001000800000aa00389b71")
    body = b"WAVEfmt " + struct.pack("<I", len(format)) + format + b"data" + struct.pack("<I", len(sound)) + sound
    return b"RIFF" + struct.pack("<I", len(body)) + body


def hears(page, slider, start, end, paused):
    """Whether the sound is within 0.1 s of the picture, `paused` ms into the pauses, as the picture
    runs from `start` to `end`. If `paused` is None, whether it's silent."""
    page.run(f"slide({slider!r}, {start})")
    time.sleep(0.3)
    heard = [it for it in page.run(f"listen({slider!r})") if start < it[0] < end]
    if paused is None:
        return heard and all(level == 0 for _, level in heard)
    return heard and abs(statistics.median(at - paused - level for at, level in heard)) <= 100


def check_sound(page):
    # Each sample's level is the millisecond of the recording that it's in.
    page.attach("ramp.wav", wav(8000, 1, 16, b"".join(struct.pack("<h", 1 + i // 8) for i in range(184_000))))
    page.wait_for("ramp.wav")
    page.click("Play")
    until("the recording as it is", lambda: hears(page, "Playhead", 6000, 9000, 0))
    page.click("Watch")
    until("the first pause", lambda: hears(page, "Position", 5100, 5700, None))
    until("9.5 s at 10 s", lambda: hears(page, "Position", 9600, 12_000, 500))
    until("19.6 s at 21 s", lambda: hears(page, "Position", 20_900, 23_000, 1400))
    page.click("Mute")
    until("silence when muted", lambda: hears(page, "Position", 9600, 12_000, None))
    page.click("Mute")
    until("sound again", lambda: hears(page, "Position", 1000, 4000, 0))
    page.click("Take the lead")
    until("silence from English", lambda: hears(page, "Position", 9600, 12_000, None))
    page.click("Edit Turkish")


def tone(rate, bits, pitches):
    """24 s of a pitch for each channel, which peaks at 0.09 of full scale and uses the top 16 bits."""
    levels = (round(0.09 * 32768 * math.sin(math.tau * pitch * i / rate)) for i in range(rate) for pitch in pitches)
    return b"".join(bytes(bits // 8 - 2) + struct.pack("<h", level) for level in levels) * 24


def expect_tone(page, what, pitches):
    start = time.monotonic()
    while True:
        heard = page.run("tones()")
        if heard and all(abs(pitch - wanted) < 15 and abs(peak - 0.09) < 0.003
                         for (pitch, peak), wanted in zip(heard, [pitches[0], pitches[-1]])):
            return
        assert time.monotonic() - start < 15, f"{what} should play {pitches} Hz at 0.09, and plays {heard}."
        time.sleep(0.05)


def check_tone(page, rate, bits, pitches, extension):
    """Languages and Compare both play a recording's own sound."""
    name = f"{rate} Hz, {bits}-bit, {len(pitches)} channels, {extension}.wav"
    page.open()  # So that no earlier sound can be taken for this one.
    page.click("Edit Turkish")
    page.wait_for("Recording")
    page.attach(name, wav(rate, len(pitches), bits, tone(rate, bits, pitches), extension))
    page.wait_for(name)
    page.click("Play")
    expect_tone(page, f"In Languages, {name}", pitches)
    page.open()
    page.click("Edit Turkish")
    page.click("Watch")
    expect_tone(page, f"In Compare, {name}", pitches)


def check_valid_bits(page):
    check_tone(page, 48_000, 24, [440, 440], (16, 3))
    page.click("Export")
    sound, ms = tone(48_000, 24, [440, 440]), 48 * 6
    paused = b"".join([sound[:5300 * ms], bytes(500 * ms), sound[5300 * ms:19_500 * ms], bytes(900 * ms), sound[19_500 * ms:]])
    assert len(paused) == 1_219_200 * 6
    check_narration(page, wav(48_000, 2, 24, paused, (16, 3)))
    page.click("Languages")


def check_every_kind(page):
    """The page accepts any valid bits and any channel mask, whether or not they make sense. Each ear
    has its own pitch, so that a lost or swapped channel is heard."""
    rates = itertools.cycle([8000, 11_025, 44_100, 48_000, 96_000])
    masks = itertools.cycle([0, 0x3, 0x4, 0xc, 0x30, 0x3f, 0xffff_ffff])
    for bits, pitches in itertools.product([16, 24], [[440], [440, 660]]):
        check_tone(page, next(rates), bits, pitches, None)
        for valid_bits in [0, 8, 16, 20, 24, 32]:
            check_tone(page, next(rates), bits, pitches, (valid_bits, next(masks)))


def check_largest(page):
    size = (100_000_000 - 44) // 6 * 6
    sound = (bytes(range(1, 252)) * 400_000)[:size]
    largest = wav(96_000, 2, 24, sound).ljust(100_000_000, b"\0")
    page.attach("over.wav", largest + b"\0")
    page.wait_for("It's larger than 100 MB.")
    page.attach("largest.wav", largest)
    page.wait_for("2:53.6, 24-bit stereo, 96,000 Hz")
    until("its waveform", lambda: page.run("!!document.querySelector('.waveform path')"))

    # With Sign in this long, the pauses come to 173.6 s, and the file to just under 200 MB.
    ms = 96 * 6
    first, second, third = sound[:5300 * ms], sound[5300 * ms:19_500 * ms], sound[19_500 * ms:]
    adjust(page, "tr", [[2, {"length": 174_200}]])
    check_narration(page, wav(96_000, 2, 24, b"".join([first, bytes(172_700 * ms), second, bytes(900 * ms), third])))

    # It's as large when it's padded to end with a French of 347.222 s.
    adjust(page, "tr", [])
    adjust(page, "fr", [[8, {"length": 323_422}]])
    page.run("document.querySelector('.ending input').click()")
    page.wait_for("347.222 s")
    paused = b"".join([first, bytes(500 * ms), second, bytes(900 * ms), third])
    check_narration(page, wav(96_000, 2, 24, paused.ljust(347_222 * ms, b"\0")))


def adjust(page, code, adjustments):
    """Sets a language's adjustments, and opens the page again at Export."""
    page.run(f"""const guide = JSON.parse(localStorage.guide)
      guide.languages.find(it => it.code === {code!r}).adjustments = {json.dumps(adjustments)}
      localStorage.guide = JSON.stringify(guide)""")
    page.open()
    page.click("Export")
    page.wait_for("End together")


def check_narration(page, expected):
    for control in ["Narration", "Download"]:
        page.click(control)
    path = f"{page.folder}/narration-tr.wav"
    until("its narration", lambda: os.path.exists(path) and os.path.getsize(path) > 0)
    with open(path, "rb") as file:
        assert file.read() == expected, "The narration is wrong."
    os.remove(path)


with chromium.new_page(HELPERS) as page:
    page.open()
    page.click("Edit Turkish")
    page.wait_for("Attach a recording")
    check_sound(page)
    check_every_kind(page)
    check_valid_bits(page)
    check_largest(page)
