# Two Supply Packs, Unified

A web page for a planner who has to turn two hospitals' procedure packs into one. It replays what was really used from opened packs, weighs discarded supplies against trips to the shelf, and suggests a shared core with small local additions. It has no server, and keeps its work in the browser.

It's written in Stet, whose pages are experimental. It has only been tried in Chromium. All five steps show in any window from 360 px wide.

    stet run --watch    # serves it at http://127.0.0.1:8080
    stet test --scripts # the scripts need Node and Chromium
    stet prove
    stet release        # writes the site to site/dist

## Using it

It opens on a made-up example. "Start with your own packs" clears that. The last 100 changes can be undone, until the page is closed or reloaded or another tab changes the study. So New and Open ask before they replace any work.

1. **Contents.** Type or paste each pack's products, mark the essential ones, and pair the equivalents. For each pair, choose the product that becomes the standard. To drop the products that a revised list no longer has, tick "This is the whole pack" as you paste it.
2. **Usage.** Paste from a spreadsheet: product names in the first row, and then a row for each opened pack. Other columns, such as dates or names, are ignored and never saved.
3. **Quantities.** Give each hospital a target if it needs one, say what a trip and a local addition cost, see the trade-off, and override any line. A product's name opens its replay at every quantity.
4. **Replay.** Step through the opened packs, with today's contents beside the new ones.
5. **Pack lists.** Print the lists with their expected waste and yearly cost, or download the lists as CSV.

## What must always hold

Beside the brief's own rules:

- **No paste ever lowers a product's required quantity.** A pasted list may mark a product essential or raise its number, and only the product's form may lower it or take the mark off. A row with a lower number is still accepted, with its quantity and price. The preview shows the requirement that will stand, says that the lower number wasn't taken, and points to the form. A blank leaves the old number, with no remark. Nor does a paste remove an essential product, which would take its requirement with it.
- **A paste removes no product that its preview didn't name.**
- **One Undo brings back the study just as it was before a paste of the whole pack.**
- **Pairing, unpairing or removing a product never drops an override without saying so.** The lines that are merged, split or removed lose their overrides. A notice names them, and says that Undo brings them back. If no override went, there's no such notice. Undo takes the notice away, and Redo gives it again, as it does whenever it takes away an overridden line.
- **A report that rests on an uncounted product says so.** The Pack lists step, on screen and in print, names each such product as its own hospital does, with the hospital and how many of its packs lack a count, out of how many. It says that those packs are taken to have used just what today's pack holds, so waste and trips may be understated. If everything was counted, there's no note. The CSV never has one.
- **Each hospital's new pack reaches its target in the replay,** unless overrides make that impossible. Then it gets the highest share that they allow, with nothing spent on packs that run out anyway. Quantities and Pack lists say so, on screen and in print, and name the hospital, its target, that share and the overridden lines that run out there.
- **A target never changes an override, or takes an essential below its required quantity.**
- **The printed lists hold all that the lists on screen do.** Each entry of the three lists, and of what's fetched, is whole and on one page, however long its list is.
- **A press acts only on the product that the planner chose.**
- **Whatever the packs hold, the mouse can reach every control.** What stays over the page takes at most a third of the window's height. The band keeps its figures and its numbers of pieces, and draws a crowded tray's piles narrower.

## Choosing a product

- A press of Pair lasts until its product is paired or goes, the study is replaced, or the planner cancels it or leaves the step. Undo and Redo end it too if they do one of those things, and never bring it back. It lasts through an edit of its product in this tab, but not in another.
- If a product has changed in another tab since its form opened, Remove does nothing and says so. Save warns first, and names the product that it would replace if the name has changed.
- Overriding or resetting a line moves no line, and nor does a change of a rate or a target. The lines are sorted afresh at a press of a heading, on coming back to Quantities, and when the lines themselves change, as with Open. The step remembers its sort until the page is reloaded.
- A third press of a heading ends its sort. But if the lines are sorted by cost and a cost has changed since, it sorts them afresh, cheapest first.

## Rows that aren't packs or products

A paste with one of these is refused whole, with the row's line number. Capitals and punctuation don't matter. Among counts:

- A row that's wholly blank, unless it's above or below the table.
- A row that has a label but is blank under every matched product. A 0 makes it a pack, and any other blank is 0.
- A first row of counts with no headings.
- A row whose first label ends in a word such as Total or Average.
- A last row that has the word Total or Totals in any cell, if it has two or more packs above it and each of its counts is their sum.

In a pack list, it's a row whose whole name is Total, Totals, Subtotal or Grand total, with or without spaces.

No rule catches every such row, and these are the limits:

- A row of totals becomes a pack if it has no label, or one such as "All wards". So does "Total for March" if it isn't last, has only one pack above it, or isn't quite their sum. It's only refused then if a count is over 99.
- A row that was filled with zeros ahead of time is a pack that used nothing.
- A real last pack is refused if it says Total and happens to be the sum of the others, as when three packs for a "Total knee replacement" used 1, 1 and 2. Taking the word out gets it in.
- In a pack list, "Total for March", "Total cost" and "Sum" become products. A real product that's named Total has to be added in its form.

## Pasting the whole pack

- "This is the whole pack" starts unticked each time that Paste list opens. An unticked paste only updates and adds products.
- A ticked one also removes the hospital's other products, with their counts. A removed product's partner stays at the other hospital, unpaired, under its own name and price. The hospital keeps its number of counted packs, and the targets and rates stay.
- Above its table, the preview names each product that will be removed and each partner that this leaves unpaired, or says that nothing will be removed.
- A paste with a bad row, or with no products, can't be saved and removes nothing.
- An essential that the paste leaves out stays, with its counts and its pair, and the rest of the paste is saved. The preview says so, and points to the form, where it can be removed.
- A product that isn't marked essential is removed even if its partner is. The partner keeps its own requirement, which then binds only its own hospital, as after any unpairing.
- If another tab has changed what would be removed, and the preview hasn't caught up, Save saves nothing. It shows the new preview and asks again.
- A ticked paste is a step for Undo even if it changes nothing, so that Undo never takes back the change before it instead. An unticked one that changes nothing is still no step.

## Targets

- A hospital's target is a whole percentage from 0 to 100, or blank for none. It's reached when at least that share of the hospital's own counted packs is sufficient, with no rounding up. Targets are saved with the study and can be undone. New studies, the example and older saved work have none.
- If the cheapest plan reaches both targets, it stands. Otherwise the page searches for a cheap one that does. **It may miss the very cheapest,** but no single line that isn't overridden could be cheaper without losing a target. The same study always gets the same plan, and the trade-off's dots keep the targets too.
- An overridden line's suggestion is what it would get if that override alone ended. What the override adds or saves is counted over the whole pack.
- What the targets add is counted against the same study and overrides with no targets. A line that was changed for a target is marked, and isn't an override.
- With or without targets, the top band gives each hospital's share beside today's, and marks one that falls or misses its target. Each hospital's list names all that it's expected to fetch, with the pieces a year, most first.

The owner has accepted these choices too:

- A target may be typed with its percent sign. Today's share is copied once, and the target doesn't follow it afterwards.
- A share is marked as falling only if the whole percentage that's shown falls.
- A product whose fetches round to none in a year isn't on the list of what's fetched.
- On Pack lists, the mark is on each entry whose quantity a target changed. The CSV has no marks, targets or warnings.
- If the search does miss the cheapest plan, an override that keeps the targets can be shown to save a little.

## Where the brief was silent

The owner has settled these.

- A pair has the stricter of its two required quantities, at both hospitals. An unpaired essential only binds its own. If a requirement rises above an override, the requirement wins.
- Each product that runs out is one trip, however many pieces are fetched. A trip starts at $2.
- A local addition costs a fee for each product in each pack, which starts at 10 cents. That's what keeps the additions few. Nothing caps them.
- Paired products replace each other one for one. Both hospitals pay the standard's price, whether it's packed or fetched, and the cheaper one starts as the standard.
- The suggestion never sends a hospital an unpaired product of the other's. An override may.
- Stepping a line back to its suggestion ends its override, so a suggested number can't be pinned.
- If both hospitals have a product of one name, the lists say whose is meant, as in "Forceps (from North)".
- A blank cell is 0. A product with no column is taken as all used, and is flagged. A paste with a bad row is refused whole.
- A pack list's columns are read by position. It needs no headings, and any that it has must be English words for quantity, price and required, in that order.
- Text with no tabs may be split at commas, even if it's one column, so there a name or a heading such as "Gauze, sterile" needs quotes. There too, 0,45 is refused as a price, but 1,5 is read as $1 with 5 required.
- A year is the counted packs scaled up to each hospital's yearly number, rounded to the cent on each line. There's no allowance for a small or unusual sample. The share of sufficient packs is rounded down.
- A pack holds up to 99 of a product, at up to $1,000 each. A hospital has up to 2,000 counted packs, and opens up to a million a year.
- A browser that crashes may lose the last minute's work. A form that hasn't been saved is lost at a reload, or if another tab pairs, unpairs or removes its product.
- A notice may cover a button, such as Next, for its five seconds.

## Limits

These two bugs from REVIEWS.md remain:

- **"Replaces" doesn't say whose product is replaced** (bug 4). If A's Gauze gives way to Swab, and B has an unpaired Gauze of its own, the lists and the CSV say only that Swab replaces Gauze.
- **Copy headings gives headings that are refused, if a pasted name has a line break** (bug 7). Typing the name again in its form gets round it.

The owner has left the reviews' other questions as they were built:

- If a whole-pack paste renames an essential, the pack gets both. The old one stays until it's removed in its form.
- Between commas, a price with a decimal comma and one decimal is read as two numbers. "Gauze, 10, 0,5" is saved as free, with 5 required, and only the form can take that requirement off.
- Names that differ only in their inner spaces, such as a double or a no-break space, are different products, though they look the same.
- A paste's preview cuts names at about 16 letters, with no tooltip. The list of removals has them whole.
- If a hospital keeps a pair's standard only on the shelf, its list doesn't say which of its own products that replaces, though its cost assumes the change.
- An addition shows the whole pack's minimum. "1× Gauze" may be marked "Essential, min. 5", when the core has the 5.
- The waste table names an unpaired product by the hospital that lists it, even if all of the waste is at the other.
- A lower target can cost slightly more than a higher one, since the search may miss the cheapest plan. The largest gap that a review saw was $3,447 in $2.6 million.

And there are these:

- If another tab opens a study that has the very same product in the same place, with its name, price and quantities, this tab takes it for the one that was chosen.
- If two of the trade-off's dots lie on each other, the mouse gets the upper one. The other's price can be typed, or reached by Tab.
- An entry that's taller than a sheet of paper has to run over it.

## The rules, and how they're checked

The rules are in site/src/rules and site/src/paste, which have no vars or views. What the page's buttons and forms may change is claimed in site/src/app.stet. A *line* is one unpaired product, or one pair. The gaps that all the rules share are under "Where the proofs stop".

### Essentials never fall below their required quantity

Proved, as far as the CSV but not the printed lists:

- In an accepted paste, each row's quantity and required quantity go to its product, whether that's new or already listed. The product keeps its old requirement if the row's is lower or blank.
- A form that's ticked as essential gives the required quantity that was typed.
- No paste lowers a requirement or removes an essential product. Only a product's form can, or Undo, Redo, New or Open. A whole-pack paste may remove products that aren't essential.
- Every plan gives each hospital at least what it requires of each product, whatever is paired or overridden, and whatever the targets. A pair gets the stricter of its two requirements at both hospitals.
- An override is refused just when it would go below a requirement, or outside 0 to 99. It can't change what's required. If a requirement rises above an override, the override is raised just that far.
- The core list and a hospital's additions together hold all that it requires.
- So does the CSV. It has a row for each entry of the three lists, with the right list, product and quantity, and no others but the headings.

Only tested: that a product's form opens with its current requirement, and saves to that product alone. Also the preview's numbers and remarks, the download, and the CSV's other three columns.

### Products are equivalent only when the planner says so

Proved:

- No paste or edit makes a pair. Only the Pair buttons can, or Undo, Redo, New or Open. Reading a file adds no pair to those that it holds.
- Pairing adds just the two products that it's given, if both are free. Unpairing or removing a product takes away just its own pair.
- Two products share a line exactly when they're paired. Each product is on exactly one line, with its hospital's own counts.
- A line is made with the chosen standard's price and name. The name says whose it is if the other hospital has a product of that name.

Only tested: that the plan, and so the costs and lists, keep that price and name. That New, Open, Undo, Redo and a reload bring back the right study. The example comes with its own pairs.

Also only tested: that the two products that get paired are the two that were pressed. Ten drawn sessions of presses, edits, Open, Undo and Redo in two tabs have to agree with a model (site/src/choice.tests).

### Packed plus fetched equals used plus discarded

Proved: it holds for every replayed use, and for each product's total over the counted packs. Nothing is both fetched and discarded. A product's yearly discards, fetches and trips are those totals scaled up, each to the nearest whole number, so the yearly figures can be out of balance by that rounding.

Only tested: adding up the products' yearly discards and fetches, and the two hospitals' trips.

### A pack is sufficient only when nothing was fetched

Proved:

- An accepted paste of counts gives a pack for each row, with each count under its column's product. Each row has a number under at least one product.
- An opened pack counts as sufficient exactly when none of its hospital's products ran out. That goes by the hospital's own counts and the planned quantities, and includes a product that the new pack holds none of. A missing count is taken to be what today's pack holds. Today's pack is judged in the same way.
- A hospital's percentage is its share of those, rounded down. The percentage for both is 100 only when every pack was sufficient.

Only tested: that removing a product in its form leaves the other products' counts, and how the two hospitals are weighted in the percentage for both.

### With no target to reach, the suggestion is the cheapest

Proved:

- A line's yearly cost is the supplies that are used or discarded, the trips and the fees for additions, each to the nearest cent.
- No other core and additions for a line cost less, among those that keep its essentials and send no hospital an unpaired product of the other's.
- Each line that isn't overridden gets those cheapest quantities, unless a target calls for others.
- The new pack's yearly cost is the sum of those same costs. So with no overrides and no targets, no other such quantities would give a lower total.

Only tested: today's cost (which uses the same proved formula for each product), how the total is split into waste and the rest, and rounding it to dollars.

### Each hospital reaches its target, or the page says why not

The search itself isn't proved. What it proposes is checked on every call, and a proposal that failed would stop the page from showing a plan. No test has seen one fail. Given those checks, it's proved that:

- In the replay of any plan, each hospital reaches its target, unless every pack that falls short there runs out of an overridden line.
- There's a warning exactly when the share that's shown is below the target. It has the target, that share and the overridden lines that run out there, of which there's at least one.
- A target changes no overridden line, and makes no line an override. It takes no essential below its required quantity, and sends no hospital an unpaired product of the other's.
- What the targets add is the sum of what each line costs above its quantities with no targets.

Only tested: that the search always finds a plan, that no single line of it could be cheaper, and so that nothing is spent on packs that run out anyway. Those are tried on generated studies. In 500 small ones, in the ticket's cases and in the example at 80%, 90% and 100%, it found the very cheapest plan. Also only tested: an overridden line's suggestion and cost, reading and saving a target, the marks, the trade-off's dots, and drawing the warning on screen and in print.

### The lists say what will be fetched

Proved: the list has each replayed product with at least one piece fetched in a year, and no other, with that number, most first.

Only tested: that each hospital's own list is drawn, on screen and in print.

### An override doesn't go without a word

Proved: after pairing, unpairing, removing a product or pasting a whole pack, each override is still in force on its line, or else it's gone and that line is on the list for the notice. No other line is on it.

Only tested: that the notice is shown, with those lines' names, and that Undo brings the overrides back.

### A paste removes only what its preview named

Proved:

- The list for the preview has each of the hospital's products that's neither pasted nor essential, and no other, by its own name and with its partner's.
- A whole-pack paste removes no product that isn't on that list. If the list is out of date, it changes nothing. An unticked paste removes no product.
- A whole-pack paste leaves the hospital with the pasted products, and with no others but its essentials. Each product that stays has its counts and its pair. The removed products' pairs go.
- The hospital's number of counted packs, the other hospital, the targets and the rates stay as they were.

Only tested: that the list on screen is the one that Save goes by, and that it's used only when the box is ticked. That a bad or empty paste can't be saved. The remark on essentials that stay, that a removed product's counts are erased, that the hospital's packs a year stay, and Undo and Redo.

### The report says what nobody counted

Proved: a hospital's list for the note has each product that any of its packs lacks a count of, by its own name and with the number of those packs. It has no other product.

Only tested: that both hospitals' lists are drawn, on screen and in print, each with its hospital and its number of packs.

### New and Open ask before they replace work

Proved: they replace the study only if the planner has just agreed, or a check has found no work in it. This doesn't cover smaller losses. Clearing or replacing counts, removing a product and resetting overrides don't ask first, and only Undo takes them back.

Only tested: that check, that a form warns before it saves over another tab's change, and that a click beside a form doesn't close it.

### The lists print whole, the mouse reaches everything, and a press stays on its product

None of this is proved. It's tested in Chromium:

- test/print.mjs prints 32 studies to PDF, on Letter and on A4 either way up, and finds each entry on screen whole on one page.
- test/reach.mjs asks what the mouse would hit at each control of the five steps, for five crowded studies in five windows. It doesn't open the dialogs.
- Page tests measure the band with up to 100 products, the longest names and missed targets. Others press + without moving the pointer, read the lines' order after each change, and press Remove after another tab's change.

### Where the proofs stop

- The proofs about pastes start from the cells, and cover what's accepted. Splitting text into cells, reading a price, telling headings and totals from other rows, and that a good paste or file is accepted are only tested.
- The proofs are about what the rules work out. That the page gives them the open study, saves what a dialog has read and draws the answers is only tested.
- Of printing, only the lists are tested across page breaks. The tables' width, the note on uncounted products and the targets with their warning are tested without them.
- Most proofs say nothing of a call that panics. An index or a sum that the compiler can't prove safe is checked at run time, and a change that fails such a check is undone.
- The proofs that say "only this can" rely on Stet's model of a page, which is experimental. They also trust site/src/session.stet, which saves each change, undoes it, keeps the choice for Pair and follows a rate's slider, and is only tested.
- A file or a saved study is checked at run time, as it's read. It's refused if a number is out of range, a product has two partners, or a pair names a missing product. A file is also refused if it repeats a name within a pack, or for the hospitals. It may number its products in any way. That a new product starts with no counts is proved, and that one can be added whatever the numbers is tested. An override that's edited in for a line that isn't there is ignored, unless that line comes to be.

The page tests read the figures, tables and charts back against a small study that was worked out by hand. Twelve mixed sessions of pasting, typing, pairing, overriding and undoing, six of them with targets and three with whole packs, run on the page and on a plain model that shares no code with the rules, and the two have to agree (site/src/mixed_sessions.tests). The example's headline figures were checked against a separate calculation.

This is about how long an override took to show on Quantities, which is the slowest step, with 30 products at each hospital. Each is the longest of a few made-up studies in Chromium, some with 15 or more overrides.

| Counted packs at each hospital | Counts | No targets | Two targets |
|-|-|-|-|
| 200 | 0 to 10 | 0.1 s | 0.5 s |
| 200 | 0 to 99 | 0.4 s | 1.0 s |
| 2,000 | 0 to 10 | 0.5 s | 1.2 s |
| 2,000 | 0 to 99 | 1.8 s | 3.7 s |

## Stet's parts

It uses the starter's look, data_table and its pagination, undo, dialog, menus, tabs, toasts, tooltips, shortcuts, uploads and icons. These were left:

- **data_table's grid** edits cells as free text, but an override is mostly a step of one that may be refused with a reason. Counts are pasted as a whole sheet whose columns have to be matched first.
- **sortable** puts rows in order, and pairing joins two rows without moving either.
- **combobox** is for long lists. A pack has a dozen or two products, so a column is matched with a plain select.

The replay's matrix and the charts are drawings, and Stet has no part for those.
