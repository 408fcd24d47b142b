# Magazine Handoff Map

Copies of *The Orrasay Tern* reach their readers through a chain of vans, ferries, porches and volunteers. This page draws that chain for the circulation manager on the quay. Every arrow says what to hand over, in sealed bundles, loose copies and renewal slips. When she changes the chain, the page lists who needs a phone call and what to tell them.

It has no server, and keeps its data in the browser. It's written in Stet, whose pages are experimental, and has been tried only in Chromium.

## Try it

Run `stet run --watch`, which needs Node 22.15 or later, and open http://127.0.0.1:8080. The page starts with a sample island, in issue No. 49, with bundles of 20. Suppose that High Crofts is to get its copies from the ferry.

1. Tap the count on the arrow to High Crofts, which says "1 bundle + 17 loose". The bar at the bottom asks "Who hands to High Crofts? Tap the new supplier."
2. Tap Noon ferry. The bar says "Noon ferry now hands to High Crofts, for every issue."

That arrow moves and turns yellow, and so do the three whose counts have changed.

| Arrow | Before | After |
|-|-|-|
| Quay Press to Post van | 5 bundles + 13 loose, 5 slips | 3 bundles + 16 loose, 3 slips |
| Post van to Kirk porch | 3 bundles + 2 loose, 3 slips | 1 bundle + 5 loose, 1 slip |
| Quay Press to Noon ferry | 2 bundles + 1 loose, 1 slip | 3 bundles + 18 loose, 3 slips |

There are now "5 calls to make", to Quay Press, Post van, Kirk porch, High Crofts and Noon ferry. On a narrow screen, press *5 calls* to see them. The card for High Crofts says "Collect from Noon ferry (Dougie), not Kirk porch (Ishbel)". Press *Ring* or *Text*, and then *Told*, which leaves 4 calls.

Tap a shape for its details and the other things that you can do with it. Escape takes back a first tap, and Ctrl+Z is Undo. You choose the issue at the top, and the settings there have the bundle size, printing, files and starting over.

## Rules and limits

### The map

Each shape is a *stop*, which is the printer, a *carrier* who passes copies on, or a *round* that delivers them to readers. An arrow is a *link*, and comes from a stop's *supplier*. Copies are *stranded* if no path leads to their round from the printer, and are then shown in a red band. A carrier with no links is *spare*, but a round with none is stranded.

- A link is refused if it would make a loop, give a stop two suppliers, or lead into the printer or out of a round. A refusal changes nothing. Choosing *Nobody* as a supplier cuts the link.
- *Add* makes a carrier or a round, and the next tap is its supplier. No two stops can have the same name.
- *Remove* takes a stop off for good, and strands whoever collected from it. It never removes a subscriber, so a round has to be empty first.
- *Find cover* takes a carrier off for good, and gives all their handovers to a *cover*, which is the printer or another carrier.
- A cover keeps their own supplier. But they collect where the leaving carrier did if they have no supplier, if they were downstream of that carrier, or if they're stranded and that carrier wasn't. Someone upstream of that carrier never moves. The bar names any new supplier.

### Subscribers

Tap a round to add, renew, move or delete its subscribers. A *term* is a run of issues that a reader has paid for. They get a copy of each, and a renewal slip with the last.

- *Add a year* extends a term that lasts until the issue before the chosen one, or later. Otherwise it starts a new term at the chosen issue, and earlier issues keep their counts.
- A reader has one row, which shows the chosen issue's term, and the form edits their latest term. Moving its first issue back to where an earlier term began replaces that term, and moving it into the middle of one is refused.
- Deleting a reader, or moving them to another round, changes the counts and calls of past issues too. To end a subscription, change its last issue.

### Changes for one issue

The *usual map* holds for every issue. An issue may also have *one-offs*, each of which is an absence or a link for that issue alone. An issue's map is the usual map with its one-offs applied, oldest first, and the counts, calls and printouts all follow it. The one-offs are listed above the map, each with a *Cancel*, and an arrow that isn't on the usual map says "Unusual".

**Absences.** Tap a carrier, choose the last issue, press *Away*, and tap their cover or *Nobody*.

- Each issue from the chosen one to the last, twelve at most, gets an absence, which acts there as *Find cover* or *Remove* does. It's all refused if the carrier or the cover is already away in any of them, and the bar names the first.
- An away carrier stays in sight with no arrows. They can be edited, removed or replaced for good, but can't be linked or chosen as a cover in that issue.

**Links.** A link or a cut is judged on the chosen issue's map.

- It's a one-off if that issue already has one. Otherwise it changes the usual map, as the link that follows *Add* always does. Choosing the supplier that a stop already has makes no one-off, and a stop's earlier one-off links stay listed.
- The bar then offers the other choice, *No. 49 only* or *Every issue*, in that issue and until its message goes. You can switch back and forth within one step of Undo.
- *Every issue* also ends that stop's one-off links in the chosen issue, and is refused if the usual map would have a loop. The bar says so if another one-off still overrides the link.

**Changes for good.** *Remove* and *Find cover* act on the usual map, and end that stop's own one-offs. The cover also takes the carrier's place in other one-offs.

- A one-off is *broken* while its cover or supplier is gone, is the stop itself, is away by an earlier one-off, or would make a looped link. It counts as *Nobody*, and stays listed with its reason until it's cancelled. Someone who's gone is listed as "a former carrier".
- No change is refused for breaking a one-off that's already there. The bar names the first issue, from the chosen one on, in which it broke one, even after Undo, Redo or *Cancel*.
- A change for good can strand copies in another issue without a word. *Find cover* can also strand some in the chosen issue, by ending the carrier's one-off link, and only the totals and the map show that.

**Repeats.** *Same as No. 49* is offered in No. 50 whenever No. 49 has one-offs, and likewise in any issue.

- A press adds those one-offs in their order, after the issue's own, with the same covers and suppliers. They're then ordinary one-offs, and nobody counts as told of them. An issue that had none ends up with exactly the links of the one before.
- It leaves out a stop that's already away, or whose newest one-off is the same in both issues and isn't broken only in this one. So a second press changes nothing, and is no step of Undo.
- The bar says how many one-offs were repeated and left out, and how many copies are stranded.
- The whole press is refused if a repeat would be broken and its original isn't. The bar names the first such one-off, and says why.

### Calls

A stop's *duties* are whether it's stranded, and each handover that it's in, with the count and the person at each end. A stop *expects* the duties that it was last told for the chosen issue, or else for the nearest earlier one, or else those of the starting map in No. 49.

- A stop needs a call just when its duties differ from those that it expects, and a handover is yellow until both its ends expect it. So everyone downstream of a break needs a call, and another once it's mended. A new bundle size, place name or phone number makes no calls.
- *Told* records only the chosen issue. *Put back* takes back the last *Told*, in that issue, until the map changes.
- Away, spare and removed carriers have no duties, and nor has a round with no supplier. Once they've been told that they aren't needed, they get no call until they have duties again, even if they're removed or their person is replaced. So a carrier who's away for several issues hears only of the first.
- When who to ring changes, even from blank, the form asks whether it's the same person. If it is, no call is added or lost. A new person needs a call, as do their neighbors in the chain and the person they replace, unless that person has neither a name nor a number. A new person with the name of someone who had that stop before is taken to be them.
- Every text begins with its issue and its stop, as in "No. 49, Post van (The Tern)." A removed stop keeps the name that it had when that person was last told, and is "the old Post van" if another stop has that name now.
- Someone who has left the map is rung by their latest name and number. That may be a wrong number that was saved and then undone.

### Undo and saving

- Each change to the map, the one-offs or the subscribers is one step of Undo, however many issues it spans. Undo goes back 200 steps, and doesn't say what it undid. It can't unsay a call, so whoever was told of the change is listed again.
- Everything is saved in the browser at once. The nearest ten steps of Undo and ten of Redo outlast a reload, and a new tab carries on from them. Another tab's change to the map ends them.
- In a save from before calls were kept by issue, what each stop knew counts as told for the issue that was chosen.
- A saved file has the map, the one-offs, the subscribers and what everyone was told, and opens in any browser. Unless it's an older file, it also has the chosen issue and the bundle size.
- Opening a file or starting over asks first, replaces everything and ends Undo. Starting over goes back to No. 49, and keeps the bundle size.
- A file is refused if it's damaged or breaks a rule, as when a stop or a reader has no name, two stops share one, or a one-off is about a stop that's missing, already away or of the wrong kind. An edited file opens if it keeps the rules.
- The page is planned for up to 50 stops and 2,000 readers. At that size, three years of monthly calls, with five one-offs a month, take about 2 MB of the browser's 5.

### The screen and the printout

- The page stays light on a device that's set to dark, so that it reads in glare. If Chromium's automatic dark mode is forced on while the device is set to light, the page can't stay light, and the map is dark but readable.
- The narrowest window is 260 pixels, and the largest type is the browser's font size 24. Larger type needs a wider window in proportion, so size 24 needs 390 pixels. In a narrow window, or with a long chain, the map scrolls sideways.
- A shape has two lines for its name and one for its person. Anything longer ends in an ellipsis, and is whole in the stop's details. A count is never cut, and an "Unusual" mark has clear room around it.
- A printout has every stop, count, total and mark, but no buttons and no list of one-offs. It's the same from any screen, and shrinks to fit one sheet.
- A map that would need type under 6 points prints as a list of handovers, with each count on the same sheet as its stop. On upright A4 that's past about 16 rounds, and each "Unusual" mark takes about a fifth of a round's room.

## What is proved

`stet prove` proves these things of the code in site/src/rules. It doesn't prove that a tap calls the right rule, that the page draws its answer, or which reason is given for a refusal or a broken one-off.

- **Counts.** On every issue's map, each paid copy is counted once, and either leaves the printer or is stranded. A count is what the readers downstream have paid for, and each slip is counted once. A carrier hands on exactly what it gets, and no copy depends on one who's away or spare. Bundles and loose copies add up to the count, and the bundles to open make up the loose copies to hand on.
- **Links.** No map has a loop, or a stop with two suppliers. A link is refused just when the rules above say so, and one that's accepted changes no other link on that map.
- **Dropping out.** Removing a carrier always works, and removes no subscriber, other stop or link between other stops. On the map that it changes, a cover takes on all the handovers, moves nobody else, and strands nobody who was getting copies. A cover leaves their own supplier only if their path is broken or the move gets them copies.
- **Edits.** Adding or editing a stop or a subscription, or deleting a subscription, changes just that one. Every subscriber is on a round. *Add a year* gives twelve more issues, up to No. 9999, and changes the copies of none before the chosen one.
- **One-offs.** Making or cancelling one never changes the usual map or another issue's, and an issue with none has the usual links. What each does in its turn is proved, including when it's broken, and so is when *Away* is refused. Every issue's map has all the stops and subscribers, and nothing passes through someone who's away. *Remove*, *Find cover* and *Every issue* end just the one-offs that the rules say. No one-off can stop an issue's map from being worked out, short of so many that the stack runs out.
- **Repeats.** A press changes neither the usual map nor another issue, keeps this issue's one-offs first, and leaves out only stops that have some. An issue that had none is never refused, and gets the links of the one before. A second press finds nothing to repeat. That a press breaks nothing new is checked on every press, and it's refused just when that check fails.
- **Calls.** A stop is listed, once, just when its duties differ from those that it expects. *Told* takes it off that issue's list, and records nothing else. Whoever has a listed stop is rung, and so is whoever was told its duties, if they have a name or a number. No name or number adds or loses a call while the same people have the same stops.
- **Undo** brings back the stops, links, one-offs and subscriptions from before the latest change, and an Undo and a Redo each reverse the other.

## What is only tested

Every other rule is only tested, by examples unless this list says more. A saved map or a file is also checked as it's read, by making the same edits that a person would.

- **Plain models** check that one-offs are applied oldest first, where an away carrier's cover collects, and which one-offs are listed as broken and why. The check on a repeat relies on that list. Models also check which stops a repeat leaves out, the order of the rest, and the calls that the page shows.
- **Generated sessions** check that no copy is lost on the screen, and that Undo and Redo pass through every map, across reloads too. Other tests have two tabs at work together, open older saves, and damage files.
- **Scripts in Chromium** measure 22 screens at a phone's width and a laptop's. Words have a contrast of at least 7 to 1 and are at least 13 pixels high, and nothing overlaps at the limits of width and type. Scripts also read back printouts on A4 and US Letter, use the real print dialog, and kill the browser three seconds after a change.
- **The planned size** is run for one month by test/largest.mjs, and for all 36 by slow/three_years.mjs, which you run by hand.

Icons aren't measured, names are measured only in the test machine's font, and nobody has tried the page on a real phone or in the sun.

## The code

    stet test             # runs the tests, a few of which need Chromium
    stet test --scripts   # also runs the scripts in test/
    stet prove            # proves the claims
    stet release          # writes the site to site/dist

| Place | What's there |
|-|-|
| site/src/rules/ | These are the rules and their claims. Start with plan.stet, whose *plan* is the usual map, the subscribers and the one-offs. The longer proofs are in the files that end in `_proofs`. |
| site/src/state/ | These are the vars. The *book* is the plan, the log of calls and the latest steps. book.stet changes it, storing.stet saves it, and undo.stet has the steps. linking.stet asks the two taps' question, editing.stet makes each change, and news.stet has what the bar then says. |
| site/src/views/ | This is the markup, with its styles. paper.stet lays the map out for the screen and the printout, and diagram.stet draws it. |
| site/src/ | The layout, the wording, the sample island, and the formats of a saved book and a file are here. |
| site/src/page_tests/ | These tests open the page, and are filed by subject. They share what's in helpers/. Other tests are beside the code that they test. |
| test/ | These scripts drive Chromium from Node, since a page test can't ask about colors, type or paper. |

The page uses Stet's look, icons, dialogs, menus, shortcuts and data table. These parts might have fitted, and were left:

- **undo** keeps a whole copy for each step, and can't save them.
- **zoomable** fits a picture by shrinking it, which is hard to read in glare, and its double tap would compete with linking.
- **tree_view** and **sortable** draw rows that are dragged, with no labeled arrows.
- **toasts** go away while she's looking at the ferry, and **tooltips** need a pointer that hovers.
- **panes** and **tabs** aren't needed for one panel of a fixed width.
- **combobox** needs typing, and the lists of issues and rounds are short enough for a plain select.
