# Reviews

## 2027-01-08, of cb2c4fe

One small bug was found. Each example starts from the sample island, in No. 49.

### Bug

**1. *Same as No. 49* calls a broken link "already dealt with", and leaves a round stranded.**

- **Input.** Move Kirk porch to Quay Press, and press *No. 49 only*. Move Post van to Kirk porch. In No. 50, press *Same as No. 49*, and then cancel "Kirk porch collects from Quay Press", which breaks Post van's link. Press *Same as No. 49* again, to mend that.
- **Right answer.** Post van collects from Kirk porch, and nothing is stranded. The ticket says that a press repeats the one-offs "in their order, after any that the chosen issue has of its own", and both links work in that order.
- **What it did.** "Repeated 1 one-off from No. 49 in No. 50. Left out 1 that No. 50 has already dealt with. That leaves 50 copies stranded." The one that's left out is Post van's, which is still listed as "Broken: that would be a loop". Post van and West Sands are stranded. README.md's first open question allows this by its letter, but a link that counts as *Nobody* hasn't been dealt with.

### For the owner to decide

Each was seen, and follows the written rules, but could hurt.

1. ***Find cover* can strand copies in the issue on the screen, and the bar doesn't say so.** Add a volunteer, and leave them spare. Post van is away with *Nobody*. Link Kirk porch to Noon ferry, and West Sands to Shop porch, so that nothing is stranded. Now *Find cover* for Kirk porch, and tap the volunteer. The bar says that they're covering and "usually collects from Post van now". But Kirk porch's one-off link has ended, and 62 copies are stranded, as the total shows. Should the cover take over that link, or the bar give the count?
2. **A change for good can strand another issue without a word.**
   - Post van is away, and Shop porch covers. Look ahead to No. 50, *Find cover* for Shop porch, and tap Post van. No. 49 now has 225 of its 266 copies stranded. The bar looks for broken one-offs only from the chosen issue on.
   - Post van is away, and a spare volunteer covers. Move Creel Row to the volunteer, and press *Every issue*. No. 49 is fine, but in No. 50 the volunteer has no supplier, and 67 copies are stranded.
3. **After an absence of several issues, the button can strand what the issue before delivered** (open question 2). Post van is away for No. 49, and Shop porch covers. Then Shop porch is away for Nos. 49 to 50, and Noon ferry covers. Nothing is stranded in either issue. Press the button in No. 50, and 110 copies are, since the two absences now come in the other order. The bar does say so.
4. **A carrier who's away for several issues hears of only the first.** Post van is away for Nos. 49 to 52. Morag's call says just "You're not needed for No. 49", and once she's told, she has no call until No. 53. She may turn up for No. 50. A repeated absence does the same, as the ticket's case 5 asks. Should the call name the last issue?
5. **A new person at an away carrier isn't rung, and nor is the one they replace,** until an issue in which that carrier has duties. Post van is away, and Morag is told. Replace her with Bob, as a new person, and No. 49 has no call for either. README.md says that a new person at a stop needs a call.

### What was tried

All of it was on the built page, in Chromium, and showed no other fault.

- About 4,000 random steps at six widths, against a model written for this review: links, cuts, both scopes, absences, repeats, cancels, adding, removing, cover, calls, Undo, Redo and reloads. Every count, mark and list of calls agreed, and no measured "Unusual" tab came within 12 pixels of anything else.
- The button: a double tap, Ctrl+Z, a press in each of two tabs, a reload, a printout, and a small or sideways phone.
- A file with broken one-offs and an odd name, saved, replaced and opened again, and the same file cut short.
- Full storage. The page warns, and a saved file still has the unsaved changes.
- Odd issue numbers and phone numbers in the forms, and a renewal that's backdated.
- 50 stops and 2,000 readers, with 39 carriers in one line. No press took over 1.4 seconds.

## 2027-01-08, a second look, of 8e8d481

Three more bugs were found, in printing and in how the page reads under a browser's own settings. The code is the same as in the review above, so its bug and questions still stand. Each example starts from the sample island, in No. 49.

### Bugs

**1. *Print the map*, in the settings, splits counts across sheets, and then leaves a phone's map too wide.**

- **Input.** In a window that's 1440 wide, add 11 rounds and link each to Post van. Press *Settings*, then *Print the map*, and print on US Letter. In a window that's 390 wide, five rounds are enough.
- **Right answer.** The first prints as a list of handovers, and the second as a map on one sheet. README.md says that no count is split or parted from its stop (the owner's decision 7), and that "a printout is laid out the same way from any screen". Both come out right when the browser starts the printing, as in the tests.
- **What it did.** It printed the screen's layout on two sheets, and never the list. From 1440, the break runs through Noon ferry's and Pier bike's counts. From 390, Shop porch's "5 bundles" ends one sheet, and "+ 12 loose 5 slips" begins the next. Of 20 maps and widths tried, 11 had a split count.
- **Afterwards,** the screen has the paper's layout, even for the sample island as it is, and even if she cancels the printing. At 390 the map fitted before, and is now 878 wide, with all seven rounds off the screen. That lasts until a reload or a second printing. The second printout is right.
- **To see it,** use Chromium with its real print dialog. Without a display, that's `--ozone-platform=headless --kiosk-printing` in place of `--headless`, saving as a PDF. test/printing.mjs presses the button only with `window.print` replaced.

**2. When the browser darkens pages, the stops' names and the arrows all but vanish.**

- **Input.** Open the page with Chromium's automatic dark mode for web contents on: `--enable-features=WebContentsForceDark`, or the same setting in DevTools. Some phones' browsers offer this with their dark theme, though no real phone was tried.
- **Right answer.** The page stays light, or at least reads. SPEC.md says "Everything must read in glare", and README.md that "a device that's set to dark changes no pixel".
- **What it did.** The page turns black, and every carrier's and round's name turns white on its pale shape. "Post van" has a contrast of 1.2 to 1, where README.md asks for 7. The arrows are navy on black, so she can hardly see who hands to whom.

**3. With large text, the total loses its first digit.** This one is small.

- **Input.** Set the browser's font size to 24 ("Very large"), in a window that's 390 wide.
- **Right answer.** "266 = 266 + 0", whole. Larger text is a natural thing to choose in glare.
- **What it did.** "66 = 266 + 0", with the rest off the left edge. It's also cut at the normal size in a window that's 260 wide, which is what a 390 phone has at 150% zoom, and at 320 with 2,000 copies. At 1440 with that font size, the masthead spills over the list of one-offs.

### For the owner to decide

Each was seen, and follows the written rules, but could hurt.

1. **A text doesn't say which stop it's about, so one person can get two that disagree.** Add "Morag's car", with Morag's name and number, and *Find cover* for Post van with it. One text gives her the car's handovers. The next, to the same number, says only "You're off the map, with nothing to collect or hand on." Should it name the stop, as the one to a replaced person does?
2. **A phone number that she has undone can still be the one that's rung.** Add a volunteer, Bob, link him and press *Told*. Save a wrong number for him, and press Undo three times, which takes him off the map. His call has the wrong number, and the card is the only place that shows one.
3. **Moving a reader to another round rewrites issues that have gone out.** In No. 50, move Isla MacAskill from The Light to Creel Row. No. 49's counts change too, and it has six calls. README.md warns of this for deleting, but not for moving. Should a move start at the chosen issue?
4. **Undo doesn't say what it undid, or where.** Send Post van away for No. 50, go back to No. 49 and press Undo. The map and the calls don't change, and the bar says only "The last change is undone." She may well press it again.
5. **A stranded round's keeper isn't told when the round is removed.** Cut an empty round's link, and tell them "no copies are coming for now". Remove the round, and there's no call. The owner's decision 10 is about carriers who've been told that they aren't needed.

### What was tried

All of it was on the built page, in Chromium, mostly with real pointer and key events, and showed no other fault.

- Double taps in 19 places at three widths, and a double click on *Told*. None did anything unmeant to the map, or ticked off a second call.
- Ctrl+Z and Escape inside the forms, relinking by keyboard, and running the list of issues down to No. 1.
- The subscribers' table: sorting, searching, an odd name, deleting 16 from its last page, and undoing it all.
- A tab that was frozen, or away and brought back by *Back*, with a form open while another tab added a stop.
- A killed browser after each of a repeat, *Told*, Undo, Redo and starting over. A saved map that's cut short, which the page reports, and keeps a copy of.
- The *Ring* and *Text* links, with "&", "%" and "#" in a name, and the high-contrast mode.
