# Reviews

## 2027-01-08, of cb2c4fe

One small bug was found. Each example starts from the sample island, in No. 49.

### Bug

**1. *Same as No. 49* calls a broken link "already dealt with", and leaves a round stranded.**

- **Input.** Move Kirk porch to Quay Press, and press *No. 49 only*. Move Post van to Kirk porch. In No. 50, press *Same as No. 49*, and then cancel "Kirk porch collects from Quay Press", which breaks Post van's link. Press *Same as No. 49* again, to mend that.
- **Right answer.** Post van collects from Kirk porch, and nothing is stranded. The ticket says that a press repeats the one-offs "in their order, after any that the chosen issue has of its own", and both links work in that order.
- **What it did.** "Repeated 1 one-off from No. 49 in No. 50. Left out 1 that No. 50 has already dealt with. That leaves 50 copies stranded." The one that's left out is Post van's, which is still listed as "Broken: that would be a loop". Post van and West Sands are stranded. README.md's first open question allows this by its letter, but a link that counts as *Nobody* hasn't been dealt with.

### For the owner to decide

Each was seen, and follows the written rules, but could hurt.

1. ***Find cover* can strand copies in the issue on the screen, and the bar doesn't say so.** Add a volunteer, and leave them spare. Post van is away with *Nobody*. Link Kirk porch to Noon ferry, and West Sands to Shop porch, so that nothing is stranded. Now *Find cover* for Kirk porch, and tap the volunteer. The bar says that they're covering and "usually collects from Post van now". But Kirk porch's one-off link has ended, and 62 copies are stranded, as the total shows. Should the cover take over that link, or the bar give the count?
2. **A change for good can strand another issue without a word.**
   - Post van is away, and Shop porch covers. Look ahead to No. 50, *Find cover* for Shop porch, and tap Post van. No. 49 now has 225 of its 266 copies stranded. The bar looks for broken one-offs only from the chosen issue on.
   - Post van is away, and a spare volunteer covers. Move Creel Row to the volunteer, and press *Every issue*. No. 49 is fine, but in No. 50 the volunteer has no supplier, and 67 copies are stranded.
3. **After an absence of several issues, the button can strand what the issue before delivered** (open question 2). Post van is away for No. 49, and Shop porch covers. Then Shop porch is away for Nos. 49 to 50, and Noon ferry covers. Nothing is stranded in either issue. Press the button in No. 50, and 110 copies are, since the two absences now come in the other order. The bar does say so.
4. **A carrier who's away for several issues hears of only the first.** Post van is away for Nos. 49 to 52. Morag's call says just "You're not needed for No. 49", and once she's told, she has no call until No. 53. She may turn up for No. 50. A repeated absence does the same, as the ticket's case 5 asks. Should the call name the last issue?
5. **A new person at an away carrier isn't rung, and nor is the one they replace,** until an issue in which that carrier has duties. Post van is away, and Morag is told. Replace her with Bob, as a new person, and No. 49 has no call for either. README.md says that a new person at a stop needs a call.

### What was tried

All of it was on the built page, in Chromium, and showed no other fault.

- About 4,000 random steps at six widths, against a model written for this review: links, cuts, both scopes, absences, repeats, cancels, adding, removing, cover, calls, Undo, Redo and reloads. Every count, mark and list of calls agreed, and no measured "Unusual" tab came within 12 pixels of anything else.
- The button: a double tap, Ctrl+Z, a press in each of two tabs, a reload, a printout, and a small or sideways phone.
- A file with broken one-offs and an odd name, saved, replaced and opened again, and the same file cut short.
- Full storage. The page warns, and a saved file still has the unsaved changes.
- Odd issue numbers and phone numbers in the forms, and a renewal that's backdated.
- 50 stops and 2,000 readers, with 39 carriers in one line. No press took over 1.4 seconds.
