# Magazine Handoff Map

A diagram of who hands copies of *The Orrasay Tern* to whom, for the circulation manager on the quay. Every arrow says what to hand over, in sealed bundles, loose copies and renewal slips. When the chain changes, the page lists who needs a phone call and what to tell them.

It has no server, and keeps its data in the browser. It's written in Stet, whose pages are experimental. It has been tried only in Chromium.

    stet run --watch    # serves it on port 8080, and needs Node 22.15 or later
    stet test           # runs the tests, a few of which need Chromium
    stet prove          # proves the claims
    stet release        # writes the site to site/dist

## Using it

- **Relink with two taps:** the count on an arrow, and then the new supplier.
- **When someone drops out,** tap their shape. *Find cover* gives all their handovers to one other stop. *Remove* leaves their copies in the red band, marked as stranded, to link one by one.
- **Add** a carrier or a round, and then tap its supplier.
- **Make the calls.** Changed counts turn yellow, and the people affected are flagged. Ring or text each from the list, and press *Told*.
- **Choose an issue** at the top, and every count follows. Tap a round to add, renew or move its subscribers.
- **Undo** is also Ctrl+Z, and Escape takes back a first tap. The settings have the bundle size, printing and starting over.

## The rules that it keeps

A *stop* is the printer, a carrier or a round. These are proved for every plan, of the code in site/src/rules:

- **Each paid copy is counted once.** The paid copies equal those that leave the printer plus those at stops that nobody supplies, and each reader's round hangs from just one of those places.
- **A count is what the readers downstream have paid for,** from their first issue to their last, with a slip for each last one. A carrier hands on exactly what it gets. Bundles and loose copies add up to the count, with less than a bundle loose.
- **There's never a loop, and nobody has two suppliers.** A link is refused just when it would make one of those, lead into the printer or out of a round, or name a stop that isn't there. A refused link changes nothing, and an accepted one changes no other link.
- **Removing a carrier always works, and removes no subscriber,** no other stop and no link between other stops. Every subscriber is on a round that exists.
- **Cover strands nobody who was getting copies.** The printer or any other carrier is accepted as cover, and takes on every handover of the absent carrier. The subscribers and the other stops stay, and so does every other link but the cover's own supply.
- **A stop on the map is listed for a call just when its duties differ** from those in the plan that the log says it knows. If it isn't listed, each of its handovers is as it expects.

These are only tested:

- Undo restores every link.
- The log remembers what each person was told, lists those who've been removed, and notices a new person at a stop.
- Saved data reads back the same, and two tabs stay in step.
- All that's drawn or worded: the labels, totals, stranded marks, calls, bundles to open, forms and layout.

For glare, the page is always light, with dark bold type, thick lines and an outline for each kind of stop. A narrow screen gets a taller diagram, whose words shrink by an eighth at most. The size of its targets is tested, but nobody has yet tried it in the sun.

## Where the brief was silent

- A bundle is 20 copies, unless another size is chosen. The renewal slip goes in a reader's last paid copy.
- Calls are about changes to the plan, as counted for the chosen issue. Choosing another issue or bundle size makes none by itself.
- A cover keeps their own supplier. They collect where the absent carrier did if they have none, if they were downstream of that carrier, or if they're stranded and that carrier wasn't.
- Changing who to ring at a stop counts as a new person, so they and their neighbors in the chain need calls.
- Everyone downstream of a break needs a call, for as long as they're stranded.
- Undo doesn't unsay a call. Whoever was told of a change that's then undone is listed again.
- Undo goes back 200 steps. Its history ends at a reload, or when another tab changes the map or its calls.
- A round can be removed only if it has no subscribers. A subscription is ended by changing its last issue, and is never deleted.

## The code

In site/src, rules/ has the rules and their claims, state/ has the vars, and views/ has the markup and its styles. The layout, the wording, the sample island and the page tests are beside them.

It uses Stet's look, icons, dialogs, menus, shortcuts, data table and undo. These parts might have fitted, and were left:

- **zoomable** fits a picture by shrinking it, which is hard to read in glare, and its double tap would compete with linking.
- **tree_view** and **sortable** draw rows that are dragged, with no labeled arrows.
- **toasts** go away while she's looking at the ferry, so messages stay in the bottom bar. **tooltips** need a pointer that hovers.
- **panes** and **tabs:** there's one panel, of a fixed width, and the diagram chooses what it shows.
- **combobox:** the lists of issues and rounds are short enough for a plain select, which needs no typing.
