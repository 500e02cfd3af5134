# Reviews

The five bugs below have been fixed. The owner has settled the questions: README.md gives the rule for quotation marks in a paste, and for the rest, the behavior that's described here stands.

## 2027-01-08, at 99f42d3

I drove the built page in Chromium, with its own mouse, key and clipboard events, and found three bugs. Each starts from the sample. In a paste, `\t` is a tab and `\n` is a line break.

### Bugs, worst first

**1. A paste that has both a two-line cell and a quotation mark puts words on the wrong phrases.**

- Input: in English, select letter's Words, and paste these three cells: `"Has your letter\narrived?"\nPress "Sign in"\nand fill in the form.\n`. The two-line cell is in quotes and the others are bare, as I know Excel and Google Sheets to copy them. There was no spreadsheet here, so I put that text on the clipboard myself.
- Right answer: letter, sign-in and form get one cell each, and photo stays as it was. README.md says that a paste fills the cells that it lies over, and keeps line breaks in words. That's what happens if the second cell has no quotation marks, or is written as `"Press ""Sign in"""`.
- What it did: letter got `"Has your letter`, sign-in got `arrived?"`, form got `Press "Sign in"`, and photo's own words were overwritten with `and fill in the form.` The grid said "Changed 4 cells", the report said "Fits", Export warned of nothing, and captions-en.vtt had the shifted words.
- By name, a sound sheet is refused. Pasting `letter\t0\t2.6\t"Has your letter\narrived?"\nsign-in\t3.4\t5.2\tPress "Sign in"\n` in the Phrase column gave: Pasted row 2 names “arrived?"”, but no phrase has that name.

**2. Typing in a grid's Phrase column overwrites another phrase's timing.**

- Input: attach a recording to Turkish. In Phrase timings, which says "Click a cell and type", click the name sign-in and type `login`, as if to rename it.
- Right answer: nothing changes, since that cell can't be edited. A test in marks.tests has it that the keys mark "not from a grid".
- What it did: the letters were taken for Mark end and Mark start. The phrase letter, which wasn't selected in the grid, went from 0.0–3.0 s to 0.0–0.0 s, and that was saved with no notice. An `o` in the Plays column of Adjustments does the same. Undo is the only way back.

**3. When two phrases overlap, Compare says that the narrator pauses while the first is being spoken.**

- Input: set the start of English's form to 3.5 s, and watch English from 3.5 to 5.2 s.
- Right answer: the caption is "Sign in to the portal". README.md says that overlapping phrases are moved apart and spoken in full, and both the timings and the captions file have sign-in from 3.4 to 5.2 s.
- What it did: after a tenth of a second the caption became "Narrator pauses for 1.9 s". The CSV also has a pause from 3.5 to 5.4 s, lying over that phrase, though the narrator is silent only from 5.2 s. The overlap itself is reported.

### For the owner to decide

I saw each of these. They look deliberate, or README.md names them, but they could hurt.

- **Should Export warn of a narration that's longer than the running time?** With "End together" at 27.1 s, a 30 s recording gave a narration-fr.wav of 30.8 s. It's kept whole, as the ticket asks, but neither the report nor Export's warnings say that it overruns the slot. Only its length in the Narration list shows it.
- **Should any change to the storyboard move the running time?** I turned the switch on, delayed English's Deliver card by 30 s, and then renamed a phrase. Every language went from 27.1 s to 52.2 s, with no notice, and stayed there after English was reset. So one language's adjustment does reach the others, a step later. Export then offers "End all at 27.1 s". This bears on README.md's open question.
- **Should a saved guide that can't be read be recoverable?** With the stored guide cut short, the page says so and shows the sample. After one edit and a reload, the warning was gone, and so was the old guide's recording. Its text stays in the browser under `guide.unread`, which the page never offers.
- **Should a paste keep quotation marks that may be part of the words?** `"Renew"` loses them. A quotation that opens one row's words and closes the next row's swallows that next row, times and all, into the first one's words. The text alone can't tell these from a quoted cell.

On plain http, a second tab does drop a recording that the first kept for Undo, and the page then says that it can't read it. The owner has already accepted that.

### What else I tried, and found sound

- 40 random guides of twelve languages, with ties, overlaps, untimed phrases, delays and required orders, half of them ending together. Each phrase, action, length and count of mismatches in the JSON matched a model of my own.
- Twelve recordings at once, of mixed rates, sizes and channels, after a reload. Each narration's samples matched, byte for byte. Also a recording of one sample, and one overwritten on disk after it was attached.
- Removing a recording in one tab, reloading another, and undoing. Leaving a half-typed cell or title by other controls. The keys in dialogs and menus. A double click on Remove. A full storage.
- Guide files that are empty, cut short or in UTF-16, or that have a byte-order mark, a circle of orders or an action with no phrase.
- Pastes that are too long, have blank rows or bad times, or look like formulas, and copying from one language to another.
- Twelve languages of 45, 200 and 1,000 phrases. At 200, no step took a second. At 1,000, the page took 7 s to open and 3 s to show Export.

I didn't listen to the sound, or try another browser.

## 2027-01-08, at fcf9aff, a second review

I drove the built page in Chromium, looking where the review above didn't, and found two more bugs. The code hasn't changed since that review, so its three are still open. Each input starts from the sample.

### Bugs, worst first

**4. While any text on the page is highlighted, a paste misses the chosen cell. It's ignored, or it overwrites the other grid.**

- Input: in English, click letter's Start in Phrase timings, and double-click the heading "Start (s)", which highlights a word. Then click Open letter's Delay in Adjustments, and paste `1` with Ctrl+V.
- Right answer: Open letter gets a delay of 1.0 s, and no timing changes. README.md says that a paste starts at the top left of the selected cells, and that's what happens when nothing is highlighted.
- What it did: the delay stayed at 0.0, and the phrase letter's start went from 0.0 to 1.0 s. "Changed 1 cell" appeared under Phrase timings, though Adjustments had the focus.
- It happens by name too. Double-click in the help text under "Phrase timings", click Send in Adjustments, and paste `Send\t0.5\t1.5\n`. The action wasn't adjusted. The phrase send went from 15.2–17.8 s to 0.5–1.5 s, and the page said "Pasted 1 row by name."
- The likeliest case: highlight a phrase's words on the timeline at the top, copy them, click a Words cell, and paste. Nothing happened, and nothing was said. Clicking another cell didn't help. After double-clicking in the report, pastes by position and by name were both ignored, until I typed in a cell.

**5. A 24-bit recording whose header says that 16 of its bits are used is accepted, and then plays as loud noise.** Such files are rare.

- Input: attach to Turkish a 24 s WAV, 24-bit stereo at 48,000 Hz, with the extensible header, 16 valid bits and a channel mask of 3. Mine began with a quiet 440 Hz tone, with each sample's low byte zero. Press Play, and then Watch.
- Right answer: the tone is heard, as it is from the same file with 24 valid bits. README.md says that 24-bit PCM and the extensible header are fine, and that Languages plays a recording as recorded.
- What it did: the page showed "0:24.0, 24-bit stereo, 48,000 Hz", and gave no warning. In both Languages and Compare, the sound was strongest at about 11,200 Hz, and peaked at 0.54 of full scale where the tone peaks at 0.09. I measured that at the page's audio output, and didn't listen.

### For the owner to decide

I saw each of these. An owner might accept them, but they could hurt.

- **Should the phrases' order be changeable before they're timed?** The narrator's script lists untimed phrases in the storyboard's order, and a new phrase always goes last there, with no way to move it. So an opening "welcome" that's added later ends the script. With its times cleared, Turkish's script also had photo before address and fee before send, which breaks both sentences.
- **Should an action's dialog save while "Must follow" has text that wasn't chosen?** In Add address, I typed `Pay fee`, which is below it and so isn't offered, and pressed Enter. The dialog closed as if it had saved that, with no order and no message. Typing `Add photo` and clicking Save did the same.
- **Should removing a phrase say what goes with it?** Once it has no action, one click erases its words and times in all twelve languages. There's no question and no notice, though removing a language gives one. Undo is the only way back, and a reload ends that.
- **May two languages share a name?** A second "Turkish", with the code tr-CY, is accepted. The list of pauses, the language tabs and Export's warnings give only the name, so nothing there tells the two narrators apart.
- **Should "Download and replace" go ahead when no file arrives?** The page doesn't learn whether it did. With a Greek title of 167 characters, headless Chromium on Linux saved no file, and the guide was replaced. Shorter titles were saved.
- **Should matched playback match phrases that have no action?** It goes by actions alone. With Open letter, Add photo and Add address removed, English at 8.5 s speaks of the photo while Turkish beside it speaks of the address.

One small snag: if another tab removes an action that's been chosen in an open dialog's "Must follow", its chip goes, but Save is still refused because of it.

### What else I tried, and found sound

- Typing in a grid with AltGr, Option and Cyrillic keys, composing text in an open cell, Ctrl+Z on a Cyrillic layout, and opening a cell by touch. Bad entries, clearing a block, and scrolling a half-typed cell out of view in a list of 120.
- Dragging actions and phrases with the mouse, and back again. A drag against a required order, a repeated phrase name, and a double click on Save.
- Compare at both paces, changing the leader, stepping through the actions, and playing again from the end. At 200 phrases, the picture kept real time.
- Downloading twelve captions, scripts and narrations at once. Twelve narrations of 64 MB, each with 89 pauses, took about 3 s, and all arrived even when I left Export meanwhile.
- Playing eight other kinds of WAV, plain and extensible, from 11,025 to 96,000 Hz. Each kept within 0.1 s of the picture by the browser's clock.
- Quitting the browser and starting it again, after which a narration was the same, byte for byte. Another tab removing the language that was being edited or renamed.
- Guide files with the largest id, with control characters, and in Windows-1252, which is refused.
- 850 random clicks and keys, with no error. Undoing and redoing the 25 changes that they made gave back the same guides.
