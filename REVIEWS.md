# Reviews

## 2027-01-08, at 99f42d3

I drove the built page in Chromium, with its own mouse, key and clipboard events, and found three bugs. Each starts from the sample. In a paste, `\t` is a tab and `\n` is a line break.

### Bugs, worst first

**1. A paste that has both a two-line cell and a quotation mark puts words on the wrong phrases.**

- Input: in English, select letter's Words, and paste these three cells: `"Has your letter\narrived?"\nPress "Sign in"\nand fill in the form.\n`. The two-line cell is in quotes and the others are bare, as I know Excel and Google Sheets to copy them. There was no spreadsheet here, so I put that text on the clipboard myself.
- Right answer: letter, sign-in and form get one cell each, and photo stays as it was. README.md says that a paste fills the cells that it lies over, and keeps line breaks in words. That's what happens if the second cell has no quotation marks, or is written as `"Press ""Sign in"""`.
- What it did: letter got `"Has your letter`, sign-in got `arrived?"`, form got `Press "Sign in"`, and photo's own words were overwritten with `and fill in the form.` The grid said "Changed 4 cells", the report said "Fits", Export warned of nothing, and captions-en.vtt had the shifted words.
- By name, a sound sheet is refused. Pasting `letter\t0\t2.6\t"Has your letter\narrived?"\nsign-in\t3.4\t5.2\tPress "Sign in"\n` in the Phrase column gave: Pasted row 2 names “arrived?"”, but no phrase has that name.

**2. Typing in a grid's Phrase column overwrites another phrase's timing.**

- Input: attach a recording to Turkish. In Phrase timings, which says "Click a cell and type", click the name sign-in and type `login`, as if to rename it.
- Right answer: nothing changes, since that cell can't be edited. A test in marks.tests has it that the keys mark "not from a grid".
- What it did: the letters were taken for Mark end and Mark start. The phrase letter, which wasn't selected in the grid, went from 0.0–3.0 s to 0.0–0.0 s, and that was saved with no notice. An `o` in the Plays column of Adjustments does the same. Undo is the only way back.

**3. When two phrases overlap, Compare says that the narrator pauses while the first is being spoken.**

- Input: set the start of English's form to 3.5 s, and watch English from 3.5 to 5.2 s.
- Right answer: the caption is "Sign in to the portal". README.md says that overlapping phrases are moved apart and spoken in full, and both the timings and the captions file have sign-in from 3.4 to 5.2 s.
- What it did: after a tenth of a second the caption became "Narrator pauses for 1.9 s". The CSV also has a pause from 3.5 to 5.4 s, lying over that phrase, though the narrator is silent only from 5.2 s. The overlap itself is reported.

### For the owner to decide

I saw each of these. They look deliberate, or README.md names them, but they could hurt.

- **Should Export warn of a narration that's longer than the running time?** With "End together" at 27.1 s, a 30 s recording gave a narration-fr.wav of 30.8 s. It's kept whole, as the ticket asks, but neither the report nor Export's warnings say that it overruns the slot. Only its length in the Narration list shows it.
- **Should any change to the storyboard move the running time?** I turned the switch on, delayed English's Deliver card by 30 s, and then renamed a phrase. Every language went from 27.1 s to 52.2 s, with no notice, and stayed there after English was reset. So one language's adjustment does reach the others, a step later. Export then offers "End all at 27.1 s". This bears on README.md's open question.
- **Should a saved guide that can't be read be recoverable?** With the stored guide cut short, the page says so and shows the sample. After one edit and a reload, the warning was gone, and so was the old guide's recording. Its text stays in the browser under `guide.unread`, which the page never offers.
- **Should a paste keep quotation marks that may be part of the words?** `"Renew"` loses them. A quotation that opens one row's words and closes the next row's swallows that next row, times and all, into the first one's words. The text alone can't tell these from a quoted cell.

On plain http, a second tab does drop a recording that the first kept for Undo, and the page then says that it can't read it. The owner has already accepted that.

### What else I tried, and found sound

- 40 random guides of twelve languages, with ties, overlaps, untimed phrases, delays and required orders, half of them ending together. Each phrase, action, length and count of mismatches in the JSON matched a model of my own.
- Twelve recordings at once, of mixed rates, sizes and channels, after a reload. Each narration's samples matched, byte for byte. Also a recording of one sample, and one overwritten on disk after it was attached.
- Removing a recording in one tab, reloading another, and undoing. Leaving a half-typed cell or title by other controls. The keys in dialogs and menus. A double click on Remove. A full storage.
- Guide files that are empty, cut short or in UTF-16, or that have a byte-order mark, a circle of orders or an action with no phrase.
- Pastes that are too long, have blank rows or bad times, or look like formulas, and copying from one language to another.
- Twelve languages of 45, 200 and 1,000 phrases. At 200, no step took a second. At 1,000, the page took 7 s to open and 3 s to show Export.

I didn't listen to the sound, or try another browser.
