# Magazine Handoff Map

A diagram of who hands copies of *The Orrasay Tern* to whom, for the circulation manager on the quay. Every arrow says what to hand over, in sealed bundles, loose copies and renewal slips. When the chain changes, the page lists who needs a phone call and what to tell them.

It has no server, and keeps its data in the browser. It's written in Stet, whose pages are experimental. It has been tried only in Chromium.

**The narrowest window that's supported is 260 pixels, and the largest type is the browser's font size 24.** Larger type needs a wider window in proportion, so size 24 needs 390 pixels. In a window that narrow, the map scrolls sideways to show the ends of the shapes.

    stet run --watch      # serves it on port 8080, and needs Node 22.15 or later
    stet test             # runs the tests, a few of which need Chromium
    stet test --scripts   # also measures the built page, on the screen, on paper and after a crash
    stet prove            # proves the claims
    stet release          # writes the site to site/dist

## What the owner has decided

1. **Calls are for one issue.** *Told* records only the chosen issue. A stop expects the duties and counts that it was last told for that issue; failing that, for the nearest earlier issue that it was told of; failing that, the starting map's in No. 49. It needs a call just when its duties differ from those, and the yellow marks and each "was" follow suit. A new bundle size makes no calls. In an older save, what each stop knew counts as told for the issue that was chosen.
2. **Undo outlasts a reload,** for the nearest ten steps of Undo and ten of Redo. Another tab's change to the map ends them. Undo doesn't unsay a call.
3. **She can save a file,** of the map, its one-offs, the subscriptions and what everyone was told, and open it in any browser. Opening asks first, replaces them all, and ends Undo. It also restores the chosen issue and the bundle size, unless the file is an older one. A file that's damaged or breaks a rule is refused, and changes nothing.
4. **A lapsed reader's year starts at the chosen issue,** and earlier issues keep their counts. A reader whose last issue is the one just before the chosen issue, or later, is extended from there. A subscription can be deleted, as one step of Undo.
5. **When who to ring changes, the form asks whether it's the same person,** even if the name was blank. If so, no call is added or lost. A replaced person with no name is stood down if they have a number. A new place name or phone number makes no calls.
6. **Long names may be cut.**
7. **A map that's too long for one sheet prints as a list of handovers,** so each count is whole, and on the same sheet as its stop.
8. **It's planned for up to 50 stops and 2,000 readers.** At that size, three years of monthly calls, with five one-offs a month, still save.
9. **The page chooses where a cover collects,** and the bar names their supplier whenever it's a new one.
10. **A carrier who's been told that they aren't needed gets no second call on being removed.**
11. **The link that follows *Add* may offer *No. 49 only*,** as any other link does.
12. **Every text begins with the issue and the stop that it's about,** as in "No. 49, Post van (The Tern)."

### One-offs

Besides the *usual map*, each issue may have *one-offs*, which are absences and links. **An issue's map is the usual map with its one-offs applied, oldest first.** Counts, stranded marks, calls and printouts follow the chosen issue's map.

1. **Away** runs from the chosen issue to a last one, for twelve issues at most. Each gets an absence, which acts there as *Find cover* or *Remove* does. It's wholly refused if the carrier or the cover is already away in one, and the first such issue is named.
2. **An away carrier** stays in sight, marked "Away", without arrows or red. They can be edited or removed, but not linked or chosen as cover. A carrier with no links who isn't away is marked "Spare", and can be linked or cover.
3. **A link or a cut** is judged on the chosen issue's map. It's a one-off if that issue already has one, and otherwise changes the usual map, as the link that follows *Add* always does. The bar says which, and offers the other within the same step of Undo. *Every issue* also ends that stop's one-off links in the chosen issue, and is refused if the usual map would have a loop.
4. **Each arrow that isn't on the usual map says so,** on paper too, in a tab that has clear room around it. The chosen issue's one-offs are listed in words, each with a *Cancel* for that issue alone.
5. **Find cover and Remove are for good.** They act on the usual map, and end that carrier's own absences and one-off supply. *Find cover* also takes over their place as cover or supplier in other one-offs.
6. **A one-off is broken** while its cover or supplier is gone, is the stop itself, is away by an earlier one-off, or would make a looped link. It then counts as *Nobody*, and is listed as broken. That never blocks a change, but the bar names the first issue, from the chosen one on, where the change broke one.
7. **An away or spare carrier has no duties,** and their call says that they aren't needed for that issue.
8. **Each action is one step of Undo,** however many issues it spans. One-offs outlast a reload.
9. ***Same as No. 49* repeats the one-offs of the issue just before,** in their order, after any that the chosen issue has. It's offered whenever that issue has some, and isn't printed. Each keeps its cover or supplier, or *Nobody*, and is then an ordinary one-off. The bar says how many were repeated, and how many copies are stranded. Nobody counts as told. It never changes the usual map or another issue, and an issue that had no one-offs ends up with exactly the links of the one before.
10. **A press leaves out each stop that the issue has already dealt with,** and the bar says how many one-offs that was. That's a stop that's already away, or whose newest one-off is the same in both issues, unless that link is broken here and not in the issue before. So a second press changes nothing.
11. **A press is wholly refused if a repeat would be broken, and isn't broken in the issue before.** Nothing changes, and it's no step of Undo. The bar names the first such one-off, and says why. An issue that had no one-offs is never refused.

## Using it

- **Relink with two taps:** the count on an arrow, and then the new supplier. The bar then offers *No. 49 only* or *Every issue*.
- **When someone is away,** tap their shape, choose the last issue and press *Away*. Then tap their cover, or *Nobody*. The issue's one-offs are listed above the map, and arrows that differ from the usual map say "Unusual".
- **When it lasts another month,** choose the next issue and press *Same as No. 49*, above the map.
- **When someone drops out for good,** *Find cover* gives all their handovers to one other stop. *Remove* leaves their copies in the red band, marked as stranded, to link one by one.
- **Add** a carrier or a round, and then tap its supplier.
- **Make the calls.** Changed counts turn yellow, and the people affected are flagged. Ring or text each from the list, and press *Told*.
- **Choose an issue** at the top, and every count follows. Tap a round to add, renew, move or delete its subscribers.
- **Undo** is also Ctrl+Z, and Escape takes back a first tap. The settings have the bundle size, printing, saving and opening a file, and starting over.

## The rules that it keeps

A *stop* is the printer, a carrier or a round. A stop's *duties* are whether it's stranded, and each handover that it's in, with the count and the person at each end.

The rules below are proved of the code in site/src/rules. The proofs don't say that a tap calls the right rule, that the page draws its answer, or which reason a refusal gives.

**Counts,** on the usual map and on every issue's:

- **Each paid copy is counted once.** It either leaves the printer or is stranded, and it's stranded just when no path leads to its round from the printer. No copy depends on an away or spare carrier.
- **A count is what the readers downstream have paid for.** A reader gets a copy from the first issue to the last of each *term* that they've paid for, and a slip with the last. The total counts each slip once. A carrier hands on exactly what it gets.
- **Bundles and loose copies add up to the count,** with less than a bundle loose. The bundles to open, with the copies that came loose, make up exactly the loose copies to hand on.

**Changes to the map.** No map ever has a loop, or a stop with two suppliers. The rest of this group is proved of the one map that's changed. So a change for good, even *Find cover*, can still strand copies in an issue that has one-offs.

- **A link is refused just when** it would make a loop or a second supplier, lead into the printer or out of a round, or name a stop that isn't there. A refused link changes nothing, and an accepted one changes no other link.
- **Removing a carrier always works, and removes no subscriber,** no other stop and no link between other stops. Every subscriber is on a round that exists.
- ***Find cover* strands nobody who was getting copies on the usual map.** The printer or any other carrier can cover, and takes on all the absent carrier's handovers. The subscribers and the other stops stay, and nobody else but the cover is moved.
- **A cover has copies if the absent carrier had.** They leave their own supplier only if their copies came through the absent carrier, or if they were stranded and the move gets them copies. A carrier with no supplier collects where the absent one did, unless they were upstream of it.
- **Adding or editing a stop or a subscription changes just that one,** and so does deleting a subscription. A subscription is accepted just when it's on a round.
- ***Add a year* gives twelve more issues,** up to No. 9999. They start at the chosen issue or after the reader's last, whichever is later. No issue before the chosen one gains or loses a copy, and of those only the one just before can lose a slip.

**One-offs.** What each does in its turn is proved. That an issue's map applies them all, oldest first, is only tested.

- **Making or cancelling a one-off never changes the usual map, or another issue's.** An issue with none has exactly the usual links. Every issue's map has all the stops and subscribers.
- **Nothing passes through someone who's away.**
- ***Away* adds one absence to each of its issues,** as the newest one-off. It's refused just when the carrier or the cover is already away in one, or is the wrong stop for that part. Whoever collected from the carrier goes to the cover, and nobody else but the cover is moved. Unless the absence is broken, a cover strands nobody who was getting copies.
- **A one-off link or cut changes just that link, in that issue.** One for every issue changes just that usual link, and ends just that stop's one-off links in the chosen issue. A link is refused just when either end is away, or the issue's map refuses it, or it's for every issue and the usual map refuses it.
- ***Same as No. 49* never changes the usual map or another issue.** An issue that had one-offs keeps them, and the repeats come after them. Only a stop that already has one-offs there can be left out. Which of those are left out, and the order of the repeats in such an issue, are only tested.
- **A press breaks no one-off that wasn't broken already,** in that issue or the one before. That's checked on every press, which is refused just when a repeat would be broken and its original isn't. It goes by the list of broken one-offs, which is only tested. **A second press finds nothing to repeat.**
- **An issue that had no one-offs is never refused, and ends up with exactly the links of the one before.**
- **Removing a stop ends just its own one-offs.** *Find cover* also gives the cover its place in the others. No other edit of a stop or a subscription touches them.
- **A one-off is broken, and counts as *Nobody*,** just when its cover or supplier is gone, is away by an earlier one-off, is the stop itself or a round, or would make a looped link. No one-off can stop an issue's map from being worked out, short of so many in one issue that the stack runs out.

**Calls,** in any issue. Away, spare and removed carriers all have the same duties, which is none. So a carrier who's been told that they aren't needed gets no further call until they are, even if the absence goes on or someone new takes over.

- **A stop is listed just when its duties differ from those that it expects,** even if it's been removed. What it expects is set by "Calls are for one issue", above. So no stop that's off the list expects another person or count. No stop is listed twice. *Told* takes it off that issue's list, and records nothing for another stop or issue.
- **At a listed stop, whoever has it now is rung, and so is whoever was told its duties,** unless that person has been replaced and has neither a name nor a number.
- **Changing a name or a number never adds or loses a call,** so long as the same people have the same stops. That the form's *Same person* keeps them the same is only tested.

**Undo** brings back the stops, links, one-offs and subscriptions from before the latest change, and an Undo and a Redo each reverse the other. Longer runs of them, and reloads, are only tested.

These are only tested:

- **Undo restores every link.** In generated sessions of linking, switching a link's scope, removing, covering, being away, cancelling, repeating, adding, subscribing and reloading, each Undo and Redo has to bring back the same labels and saved plan. Another test goes back and forward all 200 steps, and a third goes ten each way after a reload.
- **One-offs are applied oldest first,** and the right ones are listed as broken. Both are compared with a plain model, as is where an absent carrier's cover collects. The issue that the bar or a refusal names, which scope a link gets at first, and that someone who's away can't cover for good are tested by examples.
- **A repeat is one step of Undo, and a refused press changes nothing.** Just which stops it leaves out, the order of the rest, and which one-off a refusal names are compared with a plain model. When the button is offered, what the bar says, and that nobody counts as told are tested by examples.
- Saved data reads back the same, and outlasts a browser that's killed three seconds later (test/crashing.mjs). An older save's calls carry over.
- **A file brings back exactly what was saved,** and one that's cut short or breaks a rule changes nothing.
- **Three years of monthly calls save,** with five one-offs a month, at 50 stops and 2,000 readers. With the longest names, that takes about 2 MB of the browser's 5. test/largest.mjs measures one month, and slow/three_years.mjs, which is run by hand, makes all 36.
- Two tabs stay in step, and one that has missed a save doesn't erase it. Starting over and opening a file ask first.
- Someone who has left the map is rung by their latest name and number.
- All that's drawn or worded: the labels, totals, stranded marks, calls, forms and layout.
- **It reads in glare** (test/glare.mjs and glare_on_a_phone.mjs). On 22 screens, at a phone's width and a laptop's, the words have a contrast of at least 7 to 1 and are at least 13 pixels high, under the pointer too, and a device that's set to dark changes no pixel. The diagram's type is bold, its arrows are thick and its targets are large. A narrow screen gets a taller diagram, whose words shrink by an eighth at most. Icons aren't measured, and nobody has yet tried it in the sun.
- **Automatic dark mode changes no pixel of those screens,** on a device that's set to dark. On a light one, the names, counts and arrows keep their contrast (test/darkening.mjs).
- **Large type and narrow windows cut off no total, and nothing overlaps** (test/large_type.mjs and crowding.mjs). Those screens are measured at both limits, and the map at widths up from there, with totals of up to four figures. The sample island's counts are all in view. A much longer chain has to be scrolled sideways.
- **An "Unusual" tab is joined to its own count,** and at least 10 pixels from any other count, shape or arrow (test/unusual_tabs.mjs, on four maps at four widths). The layout's room for it is also tested on generated maps.
- **Long names and large counts stay inside their shapes** (test/fitting.mjs), up to the 24 letters that the form takes and 9,999 copies. A name may be shortened, and a count never is. That's measured only in the font of the machine that runs the tests.
- **A printout has every stop, count and total,** says who's away or spare and which handovers are unusual, and has none of the buttons or dialogs around the map (test/printing.mjs and printing_long_maps.mjs). No count is split or parted from its stop, on A4 either way up or on US Letter.
- ***Print the map* gives the same printout as the browser's own Print,** and the screen is as it was after printing or cancelling. That's tested through Chromium's real dialog, on US Letter (test/printing_by_button.mjs and printing_either_way.mjs).

A saved map or a file is also checked at run time. It's rebuilt by the same edits that she makes, and isn't used if one is refused.

## Where the brief was silent

- A bundle is 20 copies, unless another size is chosen. The renewal slip goes in the last copy of each term.
- A reader who renews after lapsing is still one row, which shows the term for the chosen issue. The form edits their latest term. Moving its first issue back to where an earlier term began replaces that one, and moving it into the middle of one is refused.
- A cover keeps their own supplier. They collect where the absent carrier did if they have none, if they were downstream of that carrier, or if they're stranded and that carrier wasn't.
- The bar offers a link's other scope only in the issue where it was made, until its message goes. She can switch back and forth. If a one-off still overrides a link that she has made usual, the bar says so.
- Choosing the supplier that a stop already has in that issue makes no one-off. Otherwise a new one-off link is added after that stop's earlier ones, which stay listed.
- *Same as No. 49* stays on offer after a press. A press that repeats nothing isn't a step of Undo. A broken link stays listed after a press has repeated it, until she cancels it.
- An away carrier can be replaced by *Find cover*. The cover for good mustn't be away in the chosen issue, but may be in another.
- Undo, Redo and *Cancel* also name the first issue where they break a one-off. A cover or supplier who's gone is listed as "a former carrier".
- The list of one-offs isn't printed, so that the map keeps its sheet. A round with no supplier is stranded, and never spare.
- A new person at a stop needs a call, and so do their neighbors in the chain. So does the person they replace, who is on the same card. A new person who has the name of one who had that stop before is taken to be them, back again.
- *Put back* is offered only in the issue that the call was about.
- In a call or a text, a removed stop has the name that it had when that person was last told. It's "the old" one if another stop has that name now.
- Everyone downstream of a break needs a call, and once they've had it, another when the break is mended.
- Undo doesn't unsay a call. Whoever was told of a change that's then undone is listed again.
- Undo goes back 200 steps. A newly opened tab carries on from the saved steps, as after a reload.
- A round can be removed only if it has no subscribers. Deleting a subscription takes it out of past issues too, so to end one, change its last issue.
- A file is refused if a stop or a reader has no name, or two stops have the same one, or a one-off is about a stop that's missing, already away or of the wrong kind. It has no checksum, so an edited file opens if it keeps the rules.
- A shape has two lines for its name and one for its person. Anything longer ends in an ellipsis, and is whole in the stop's details.
- A printout is laid out the same way from any screen, and shrinks to fit one sheet. A map that's too tall for that in 6-point type prints as the list, which on upright A4 is past about 16 rounds. Each "Unusual" tab adds about a fifth of a round's height.

## Limits that stay as they are

- If Chromium's automatic dark mode is forced on while the device is set to light, the page can't stay light. The map is then dark, but readable.
- *Find cover* ends the leaving carrier's one-off link, which can strand copies in the chosen issue. The totals show that, but the bar doesn't say so.
- A change for good can strand copies in another issue without a word. The bar warns only of a one-off that breaks, from the chosen issue on.
- A carrier who's away for several issues is told only of the first, since a call names just its own issue.
- At an away carrier, neither a new person nor the one they replace is rung until an issue in which that carrier has duties.
- A wrong phone number that was saved and then undone can still be the one that's rung, once that person is off the map.
- Moving a reader to another round moves them in past issues too, which changes those issues' counts and calls.
- Undo doesn't say what it undid, even when that's in another issue.
- A stranded round's keeper who's been told that no copies are coming gets no call when the round is removed.

## The code

In site/src, rules/ has the rules and their claims, state/ has the vars, and views/ has the markup and its styles. The layout, the wording, the sample island, the backup file and the page tests are beside them. The scripts in test/ drive Chromium from Node, since a page test can't ask about colors, type or sheets of paper.

It uses Stet's look, icons, dialogs, menus, shortcuts and data table. These parts might have fitted, and were left:

- **undo** keeps a whole copy for each step, and can't save them.
- **zoomable** fits a picture by shrinking it, which is hard to read in glare, and its double tap would compete with linking.
- **tree_view** and **sortable** draw rows that are dragged, with no labeled arrows.
- **toasts** go away while she's looking at the ferry, so messages stay in the bottom bar. **tooltips** need a pointer that hovers.
- **panes** and **tabs:** there's one panel, of a fixed width, and the diagram chooses what it shows.
- **combobox:** the lists of issues and rounds are short enough for a plain select, which needs no typing.
