#!/usr/bin/env python3
"""Highlights and pastes with Chromium's real mouse and Ctrl+V. A page test can't, since it aims each
paste at an element itself, where the browser aims it at the highlighted text."""
import json
import chromium

# This runs in the page. `middle_of_word` is where to point at an element's first word.
HELPERS = """
window.middle_of_word = selector => {
  const element = document.querySelector(selector), word = new Range()
  element.scrollIntoView({ block: "end", behavior: "instant" })
  const text = document.createTreeWalker(element, NodeFilter.SHOW_TEXT).nextNode()
  word.setStart(text, 0), word.setEnd(text, 2)
  const box = word.getBoundingClientRect()
  return [box.x + box.width / 2, box.y + box.height / 2]
}
window.drawn = () => new Promise(done => requestAnimationFrame(() => setTimeout(done)))
"""


def cell(panel, row, column):
    """Rows and columns count from 1."""
    return f".{panel} tr[aria-rowindex='{row + 1}'] td:nth-child({column})"


def click(page, selector, times=1):
    x, y = page.run(f"middle_of_word({selector!r})")
    for count in range(1, times + 1):
        for kind in ["mousePressed", "mouseReleased"]:
            page.call("Input.dispatchMouseEvent", type=kind, x=x, y=y, button="left", clickCount=count)
    page.run("drawn()")


def highlight(page, selector):
    click(page, selector, times=2)
    assert page.run(f"document.querySelector({selector!r}).contains(getSelection().anchorNode)"), selector
    assert page.run("getSelection().toString()").strip(), selector


def paste(page, text):
    page.run(f"navigator.clipboard.writeText({json.dumps(text)})")
    for kind in ["rawKeyDown", "keyUp"]:
        page.call("Input.dispatchKeyEvent", type=kind, key="v", code="KeyV", windowsVirtualKeyCode=86, modifiers=2)
    page.run("drawn()")


def entries(page):
    """What both grids show, by cell. It leaves out Plays, which is worked out from the rest."""
    cells = [cell(panel, row, column) for panel, width in [("timings", 4), ("adjustments", 3)]
             for row in range(1, 9) for column in range(1, width + 1)]
    return dict(zip(cells, page.run(f"{cells}.map(it => document.querySelector(it).textContent)")))


def expect_entries(page, expected):
    wrong = {where: (text, expected[where]) for where, text in entries(page).items() if text != expected[where]}
    assert not wrong, f"These cells have the first text, and should have the second: {wrong}"


def open_sample(page):
    page.call("Storage.clearDataForOrigin", origin=page.url, storageTypes="local_storage")
    page.open()
    page.click("Edit English")
    page.wait_for("Phrase timings")
    return entries(page)


def check_other_grid(page):
    expected = open_sample(page)
    click(page, cell("timings", 1, 2))
    highlight(page, ".timings th:nth-child(2)")
    click(page, cell("adjustments", 1, 2))
    paste(page, "1")
    expected[cell("adjustments", 1, 2)] = "1.0"
    expect_entries(page, expected)

    highlight(page, ".timings hgroup p")
    click(page, cell("adjustments", 7, 1))
    paste(page, "Send\t0.5\t1.5\n")
    expect_entries(page, expected | {cell("adjustments", 7, 2): "0.5", cell("adjustments", 7, 3): "1.5"})


def check_report(page):
    sample = open_sample(page)
    highlight(page, ".findings p")
    click(page, cell("timings", 1, 4))
    paste(page, "New words")
    reworded = sample | {cell("timings", 1, 4): "New words"}
    expect_entries(page, reworded)

    highlight(page, ".findings p")
    click(page, cell("timings", 1, 1))
    paste(page, "fee\t13.4\t15\n")
    expect_entries(page, reworded | {cell("timings", 6, 2): "13.4"})

    for expected in [reworded, sample]:
        page.click("Undo")
        page.run("drawn()")
        expect_entries(page, expected)


def check_highlight(page, place):
    """Whatever is highlighted, a paste changes the cell that has the focus, and nothing else."""
    expected = open_sample(page)
    for clicked, text, changed in [
        (cell("timings", 2, 1), "fee\t13.4", cell("timings", 6, 2)),
        (cell("timings", 2, 2), "3.3", cell("timings", 2, 2)),
        (cell("adjustments", 7, 1), "Send\t0.5", cell("adjustments", 7, 2)),
        (cell("adjustments", 1, 2), "0.2", cell("adjustments", 1, 2)),
    ]:
        highlight(page, place)
        click(page, clicked)
        paste(page, text)
        expected[changed] = text.split("\t")[-1]
        expect_entries(page, expected)

    # Either grid would take this, but neither has the focus.
    highlight(page, place)
    page.run("find_control('Watch').focus()")
    paste(page, "0.1")
    expect_entries(page, expected)

    # A cell that's being typed in takes it as text.
    highlight(page, place)
    click(page, cell("timings", 1, 4), times=2)
    paste(page, '"Renew"')
    click(page, cell("timings", 2, 4))
    assert '"Renew"' in entries(page)[cell("timings", 1, 4)]


with chromium.new_page(HELPERS) as page:
    page.call("Emulation.setFocusEmulationEnabled", enabled=True)  # The clipboard needs the focus.
    check_other_grid(page)
    check_report(page)
    for place in ["h1", ".lane .speech", ".timings hgroup p", ".timings th:last-child",
                  ".adjustments hgroup p", ".adjustments th:last-child", ".findings p"]:
        check_highlight(page, place)
