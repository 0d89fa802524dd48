# Two Supply Packs, Unified

This web page is for a planner who has to turn two hospitals' procedure packs into one. It replays what was really used from opened packs, and weighs discarded supplies against trips to the shelf. It then suggests a shared core with small local additions, and gives the new pack lists and their yearly cost. It has no server, and keeps its work in the browser.

The page is written in Stet. To run it, give this command in the project's folder, and open http://127.0.0.1:8080.

    stet run --watch

`stet release` writes the site to site/dist, ready for a web host.

## A worked example

The page opens on a made-up study. Press **Start with your own packs**, or choose **New** and then **Two empty packs**. You now have Hospital A and Hospital B, which each open 10,000 packs a year.

**1. Contents.** Press **Paste list** under Hospital A, paste these rows, and press **Save products**. Each row has a name, the quantity in today's pack and a price. A fourth number makes the product *essential*, and says how many are required.

    Gauze, 10, 0.50
    Gloves, 1, 1.00, 1
    Scissors, 1, 3.00

Do the same for Hospital B.

    Swab, 4, 0.60

Gauze and Swab do the same job, so press **Pair** on Gauze and then **Pair with this** on Swab. Gauze is cheaper, so it starts as the *standard*, which both hospitals will get. Each pair, and each unpaired product, is one *line* of the new pack.

**2. Usage.** Press **Paste counts** under Hospital A, paste these rows, and press **Save counts**. Each row below the names says what was used from one opened pack.

    Gauze, Gloves, Scissors
    4, 1, 0
    4, 1, 0
    4, 1, 0
    6, 1, 0
    4, 1, 1

Do the same for Hospital B.

    Swab
    4
    4
    4
    4
    6

The band at the top now compares the cheapest new pack with today's packs. A pack is *sufficient* if nothing had to be fetched for it.

| | New | Today |
|-|-|-|
| Yearly cost | $73,000 | $120,400 |
| Discarded a year | $0 | $52,000 |
| Shelf trips a year | 6,000 | 2,000 |
| Packs sufficient | 70% | 90% |

**3. Quantities.** The suggestion leaves out Scissors, since fetching them for one pack in five is cheaper than discarding the rest. Press **+** on Scissors under "+ Hospital A" to *override* that. A year now costs $94,000, and the line says that the override adds $21,000. Press **Reset** to take it back. On this step you can also price a trip and a local addition, give a hospital a target share of sufficient packs, or press a product's name to replay it at every quantity.

**4. Replay.** Choose the fourth column to see that pack of Hospital A's. Today's pack was sufficient. The new one took one trip, with 5 packed + 2 fetched = 7 used + 0 discarded.

**5. Pack lists.** These are the lists, for a yearly cost of $73,000. You can print them with their waste and costs, or download them as CSV.

| List | What it holds | What's fetched in a year |
|-|-|-|
| Shared core | 4× Gauze, which replaces Swab | |
| Added for Hospital A | 1× Gloves | 4,000 Gauze and 2,000 Scissors |
| Added for Hospital B | Nothing | 4,000 Gauze |

## What must always hold

1. **An essential never falls below its required quantity,** whatever is paired, overridden or targeted.
2. **No paste lowers a required quantity or removes an essential.** Only the product's own form may do that.
3. **Products are equivalent only when the planner says so.**
4. **For every replayed use, packed plus fetched equals used plus discarded.**
5. **A pack is sufficient only when nothing had to be fetched.**
6. **Each hospital's new pack reaches its target in the replay,** unless overrides make that impossible, and then the page says so. A target never changes an override.
7. **Pairing, unpairing or removing a product never drops an override without saying so.**
8. **A paste removes no product that its preview didn't name.** One Undo brings back the study just as it was before a paste of the whole pack.
9. **A report that rests on an uncounted product says so.**
10. **The printed lists hold all that the lists on screen do.** Each entry of the three lists, and of what's fetched, is whole and on one page.
11. **A press acts only on the product that the planner chose.**
12. **The mouse can reach every control, whatever the packs hold.** What stays over the page takes at most a third of the window's height. The band keeps all its numbers, and draws a crowded tray's piles narrower.

## The other rules

### Pasting

- A paste with a bad row is refused whole, with that row's line number.
- Cells are split at tabs. Text with no tabs may be split at commas, even if it's one column, so there a name such as "Gauze, sterile" needs quotes, and 0,45 is refused as a price.
- Capitals and punctuation don't matter in words that mark a row as a total or a summary.

### Pasting a pack list

- Columns are read by position. Headings aren't needed, but any that are given must be English words for quantity, price and required, in that order.
- A row is refused if its whole name is Total, Totals, Subtotal or Grand total, with or without spaces.
- A row may make a product essential or raise its requirement, and a blank leaves the old number. A row with a lower number still gives its quantity and price. The preview then shows the requirement that stands, says that the lower one wasn't taken, and points to the form.
- A paste only updates and adds products, unless "This is the whole pack" is ticked. That box starts unticked each time, and needs a list with at least one product.
- A whole pack also removes the hospital's other products, with their counts. The preview names each of them and each partner that's left unpaired, or says that nothing will be removed. The number of counted packs, the targets and the rates stay.
- An essential that a whole pack leaves out stays, with its counts and its pair, and the preview says so and points to its form. A product whose partner alone is essential is removed.

### Pasting counts

- The first row names the products, and a column can also be matched by hand. Other columns, such as dates or patients' names, are ignored and never saved.
- A blank cell is 0. A product with no column is flagged, and is taken to have used just what today's pack holds.
- A first row of counts with no headings is refused, and so are two columns for one product.
- A later row is refused for the first of these that's true:
  1. It's shorter than the first row, or has something beyond it. A short row that's blank is just skipped.
  2. It's wholly blank, and isn't above or below the table.
  3. Its first label ends in a word such as Total or Average.
  4. It's blank under every matched product. A 0 would make it a pack.
  5. One of its counts isn't a whole number from 0 to 99.
  6. It's the last row, has Total or Totals in any cell, and is the sum of two or more packs above it.

### Pairs

- Paired products replace each other one for one. Both hospitals pay the standard's price, whether it's packed or fetched, and the planner may make either product the standard.
- A pair has the stricter of its two required quantities at both hospitals, but an unpaired essential only binds its own.
- If a paired product is removed, its partner stays, unpaired, with its own name, price and requirement.
- A first press of Pair lasts until its product is paired or goes, the study is replaced, or the planner cancels it or leaves the step. Undo and Redo can end it in those ways too, and never bring it back. It lasts through an edit of its product in this tab, but not in another.

### Costs

- Each product that runs out is one trip, however many pieces are fetched. A trip starts at $2.
- A local addition costs a fee for each product in each pack, which starts at 10 cents. Only that fee keeps the additions few.
- A year is the counted packs scaled up to each hospital's yearly number, and is rounded to the cent on each line. A share of sufficient packs is rounded down.
- The band gives each hospital's share beside today's. It marks one that misses its target, or whose whole percentage falls.

### Overrides

- The suggestion never sends a hospital an unpaired product of the other's, but an override may.
- If a requirement rises above an override, the requirement wins.
- An overridden line's suggestion is what it would get if that override alone ended, and what the override adds or saves is counted over the whole pack. Stepping a line back to its suggestion ends the override.
- A line that's merged, split or removed loses its override. A notice then names it, and says that Undo brings it back. Undo takes that notice away, and Redo gives it whenever it takes away an overridden line.
- No line moves when an override, a rate or a target changes. The lines are sorted afresh at a press of a heading, on coming back to Quantities, and when the lines themselves change. The sort is remembered until the page is reloaded.
- A third press of a heading ends its sort. But if that's Yearly cost and a cost has changed since, it sorts afresh, cheapest first.

### Targets

- A target is a whole percentage from 0 to 100, with or without its sign, or blank for none. New studies, the example and older saved work have none. "Use today's" copies today's share just once.
- A target is reached when at least that share of the hospital's own counted packs is sufficient, with no rounding up.
- If the cheapest plan reaches both targets, it stands. Otherwise the page searches for a cheap one that does, in which no single line that isn't overridden could be cheaper without losing a target. The same study always gets the same plan, and the trade-off's dots keep the targets too.
- If overrides put a target out of reach, the hospital gets the highest share that they allow, with nothing spent on packs that run out anyway. Quantities and Pack lists then name the hospital, its target, that share and the overridden lines that run out there, on screen and in print.
- What the targets add is counted against the same study and overrides with no targets. Each line and each list's entry that a target changed is marked, and isn't an override.

### The lists and the report

- If both hospitals have a product of one name, the lists say whose is meant, as in "Forceps (from North)".
- Each hospital's list names all that it's expected to fetch, with the pieces a year, most first. A product is left off if that rounds to none.
- A note on screen and in print names each uncounted product as its own hospital does, with the hospital and how many of its packs lack a count, out of how many. It says what those packs are taken to have used, and that waste and trips may be understated. If everything was counted, there's no note.
- The CSV has only the three lists, with no notes, marks, targets or warnings.

### Saving, Undo and other tabs

- Each change is saved in the browser, including the targets. "Save a copy" downloads the study as a file, which Open reads.
- The last 100 changes can be undone, until the page is closed or reloaded or another tab changes the study. So New and Open ask before they replace any work, though smaller changes such as clearing counts don't.
- A paste that changes nothing is no step for Undo, unless it's of the whole pack.
- A form warns before it saves over another tab's change, and names the product that it would replace if the name has changed. Remove does nothing after such a change, and says so.
- If another tab has changed what a whole pack would remove and the preview hasn't caught up, Save shows the new preview and asks again.
- A file or a saved study is refused if a number is out of range, a product has two partners, or a pair names a missing product. A file is also refused if it repeats a name within a pack or for the hospitals. It may number its products in any way, and an override for a line that isn't there is ignored unless that line comes to be.

## Limits

**There are two known bugs.**

- "Replaces" doesn't say whose product is replaced. If A's Gauze gives way to Swab, and B has an unpaired Gauze of its own, the lists and the CSV say only that Swab replaces Gauze.
- Copy headings gives headings that are refused, if a pasted name has a line break. Typing the name again in its form gets round that.

**Size and speed.** A pack holds up to 99 of a product, at up to $1,000 each. A hospital has up to 2,000 counted packs, and opens up to a million a year. The slowest step is Quantities, and this is about how long an override takes to show there with 30 products at each hospital. With 100 products, the slowest case takes about 15 seconds.

| Counted packs at each hospital | Counts | No targets | Two targets |
|-|-|-|-|
| 200 | 0 to 10 | 0.1 s | 0.5 s |
| 200 | 0 to 99 | 0.4 s | 1.0 s |
| 2,000 | 0 to 10 | 0.5 s | 1.2 s |
| 2,000 | 0 to 99 | 1.8 s | 3.7 s |

**The forecast and the search have limits.**

- There's no allowance for a small or unusual sample.
- The search for targets may miss the very cheapest plan. So a lower target can cost slightly more than a higher one, and an override that keeps the targets can save a little. The largest gap that has been seen is $3,447 in $2.6 million.
- A suggested number can't be pinned.

**A paste can be misread.**

- Among counts, a row of totals becomes a pack if it has no label, or one such as "All wards". So does "Total for March" if it isn't last, has only one pack above it, or isn't quite their sum. A row that was filled with zeros ahead of time becomes a pack too.
- A real last pack is refused if it says Total and happens to be the sum of the others, as when three packs for a "Total knee replacement" used 1, 1 and 2. Taking the word out gets it in.
- In a pack list, "Total for March", "Total cost" and "Sum" become products. A real product that's named Total has to be added in its form.
- Between commas, a price with a decimal comma and one decimal is read as two numbers. "Gauze, 10, 0,5" is saved as free, with 5 required.
- If a whole pack renames an essential, the pack has both until the old one is removed in its form.
- Names that differ only in their inner spaces, such as a double or a no-break space, are different products.
- The preview's table cuts names at about 16 letters, with no tooltip. Its list of removals has them whole.

**The lists can mislead.**

- If a hospital keeps a pair's standard only on the shelf, its list doesn't say which of its own products that replaces, though its cost assumes the change.
- An addition shows the whole pack's minimum, so "1× Gauze" may be marked "Essential, min. 5" when the core has the 5.
- The waste table names an unpaired product by the hospital that lists it, even if all of the waste is at the other.
- An entry that's taller than a sheet of paper has to run over it.

**The browser has limits too.**

- Stet's pages are experimental, and this one has only been tried in Chromium. All five steps show in any window from 360 px wide.
- A browser that crashes may lose the last minute's work. A form that hasn't been saved is lost at a reload, or if another tab pairs, unpairs or removes its product.
- If another tab opens a study that has the very same product in the same place, with its name, price and quantities, this tab takes it for the one that was chosen.
- A notice may cover a button, such as Next, for its five seconds.
- If two of the trade-off's dots overlap, the mouse gets the upper one. The other's price can be typed, or reached by Tab.

## What's proved, and what's only tested

A proof covers every input, and a test covers the ones that it tries. The claims in the code give the details, and some prove more than is said here.

### What's proved

- **Essentials.** Every plan, its lists and its CSV give each hospital all that it requires. An override is refused just when it would go below a requirement or outside 0 to 99. Only a product's form, Undo, Redo, New or Open can lower a requirement or remove an essential. It's only tested that a form opens with its product's requirement and saves to that product alone.
- **Pairs.** Only the Pair buttons, Undo, Redo, New or Open can make a pair. Each product is on exactly one line with its own counts, and two share a line exactly when they're paired. It's only tested that the two that get paired are the two that were pressed, and that the costs and lists use the standard's price and name.
- **The replay.** Packed plus fetched equals used plus discarded, for every use and for each product's total. The yearly figures are those totals scaled up and rounded, so they can be out of balance by that rounding. A pack is sufficient exactly when none of its hospital's products ran out, and a hospital's percentage is its share of those, rounded down. Adding up the yearly pieces and trips, and weighting the percentage for both hospitals, are only tested.
- **Costs.** A line costs its used and discarded supplies, its trips and its fees, and the new pack costs the sum of its lines. With no overrides and no targets, no other pack is cheaper, of those that keep the essentials and send no hospital an unpaired product of the other's. Today's cost, how the total is split into waste and the rest, and rounding it to dollars are only tested.
- **Targets.** The search isn't proved. What it proposes is checked on every call, and a proposal that failed would stop the page from showing a plan. Given that check, each hospital reaches its target, unless every pack that falls short there runs out of an overridden line. There's a warning exactly when the share is below the target, and it names those lines. A target changes no override, and what the targets add is summed correctly. It's only tested that the search always finds a plan and that no single line could be cheaper, and so are an override's cost, the marks and the trade-off's dots.
- **Reading a paste.** If it's accepted, each row's quantity, counts and any higher requirement go to the right product, and no pack is made of blanks alone. Splitting text into cells, reading a price, telling headings and totals from other rows, and that a good paste is accepted and a bad one can't be saved are only tested.
- **Removing by a paste.** An unticked paste removes no product. The list of removals has just the products that are neither pasted nor essential. A whole pack removes no others, and changes nothing if that list is out of date. The products that stay keep their counts and pairs. It's only tested that Save goes by the list on screen, and only when the box is ticked, and that a removed product's counts are erased.
- **Notices and lists.** The list for the notice has just the lines that lost their overrides, and the list for the note has just the products that lack a count. The list of what's fetched has just the products with a piece fetched in a year, most first. The CSV has just the three lists' entries, with the right list, product and quantity. Its other three columns and its download are only tested.
- **New and Open** replace the study only if the planner has just agreed, or a check has found no work in it. That check is only tested.

### Where the proofs stop

- The proofs are about what the rules work out. It's only tested that the page gives them the open study, saves what a dialog has read, and draws or prints the answers.
- Saving, reloading, Undo, Redo, other tabs, the choice for Pair and the sliders are only tested. The proofs that say "only this can" trust that code, which is in session.stet and choice.stet, and rely on Stet's experimental model of a page.
- Files and saved studies are checked at run time, as they're read. It's only tested that a good one is accepted.
- Most proofs say nothing of a call that panics. An index or a sum that the compiler can't prove safe is checked at run time, and a change that fails such a check is undone.
- Printing, what a press acts on and what the mouse can reach (rules 10 to 12) are only tested.

### How the rest is tested

- Page tests read the figures, tables and charts back against small studies that were worked out by hand. They also run the worked example above, measure the band with up to 100 products, and press + without moving the pointer. The figures for the page's own example were checked against a separate calculation.
- Twelve mixed sessions of pasting, typing, pairing, overriding and undoing have to agree with a plain model that shares no code with the rules (mixed_sessions.tests). Ten sessions of presses and edits in two tabs have to agree with a model of the choice for Pair (choice.tests).
- The search for targets is tried on generated studies. In 500 small ones, and in the page's own example at 80%, 90% and 100%, it found the very cheapest plan.
- test/print.mjs prints 32 studies to PDF, on Letter and on A4 either way up, and finds each entry whole on one page. The tables' width, the note and the targets are tested in print without page breaks.
- test/reach.mjs asks what the mouse would hit at each control of the five steps, for five crowded studies in five windows. It doesn't open the dialogs.

## Working on the code

    stet test --scripts   # The scripts need Node and Chromium.
    stet prove

The code is in site/src, and a file's tests are beside it.

| Place | What it has |
|-|-|
| rules/ | These work out a study's lines, plan, forecast and lists, with the claims about them. They have no vars or views. |
| paste/ | These read pasted text, and have no vars or views either. |
| session.stet | This holds the open study, and every way to change it. |
| choice.stet | This holds the first press of Pair, and says how long it lasts. |
| app.stet | This draws the page's frame, and claims what its buttons and forms may change. |
| views/ | These draw the five steps and their dialogs. |
| pages.tests, rules/examples.tests | These have the helpers and the small studies that the tests share. |

Of Stet's own parts, the page uses the starter's look, data_table and its pagination, undo, dialog, menus, tabs, toasts, tooltips, shortcuts, uploads and icons. Stet has no part for the charts or the replay's matrix, and these three didn't fit:

- **data_table's grid** edits cells as free text, but an override is mostly a step of one that may be refused with a reason. Counts are pasted as a whole sheet whose columns have to be matched first.
- **sortable** puts rows in order, and pairing joins two rows without moving either.
- **combobox** is for long lists. A pack has a dozen or two products, so a column is matched with a plain select.
