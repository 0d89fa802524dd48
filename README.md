# Two Supply Packs, Unified

A web page for a planner who has to turn two hospitals' procedure packs into one. It replays what was really used from opened packs, weighs discarded supplies against trips to the shelf, and suggests a shared core with small local additions. It has no server, and keeps its work in the browser.

It's written in Stet, whose pages are experimental. It has only been tried in Chromium.

    stet run --watch    # serves it at http://127.0.0.1:8080
    stet test
    stet prove
    stet release        # writes the site to site/dist

## Using it

It opens on a made-up example. "Start with your own packs" clears that, and any change can be undone.

1. **Contents.** Type or paste each pack's products, mark the essential ones, and pair the equivalents. For each pair, choose the product that becomes the standard.
2. **Usage.** Paste from a spreadsheet: product names in the first row, and then a row for each opened pack. Other columns, such as dates or names, are ignored and never saved.
3. **Quantities.** Say what a trip and a local addition cost, see the trade-off, and override any line. A product's name opens its replay at every quantity.
4. **Replay.** Step through the opened packs, with today's contents beside the new ones.
5. **Pack lists.** Print the lists with their expected waste and yearly cost, or download the lists as CSV.

## Where the brief was silent

These are guesses, which the owner may want to change. The first two matter most.

- **A pair has the stricter of its two required quantities, at both hospitals.** An unpaired essential only binds its own. If a requirement rises above an override, the requirement wins.
- **Each product that runs out is one trip,** however many pieces are fetched. A trip starts at $2.
- A local addition costs a fee for each product in each pack, which starts at 10 cents. That's what keeps the additions few. Nothing caps them.
- Paired products replace each other one for one. Both hospitals pay the standard's price, whether it's packed or fetched, and the cheaper one starts as the standard.
- The suggestion never sends a hospital an unpaired product of the other's. An override may.
- A blank cell is 0. A product with no column is taken as all used, and is flagged. A paste with a bad row is refused whole.
- A year is the counted packs scaled up to each hospital's yearly number, rounded to the cent on each line. There's no allowance for a small or unusual sample. The share of sufficient packs is rounded down.
- A pack holds up to 99 of a product, at up to $1,000 each. A hospital has up to 2,000 counted packs, and opens up to a million a year.

## The rules, and how they're checked

The rules are in site/src/rules, which has no vars or views.

| Rule | Proved | Only tested |
|-|-|-|
| Essentials never fall below their required quantity | Every plan gives each hospital at least what it requires of each product, whatever is paired or overridden. An override is refused just when it would break that, or leave the range 0 to 99. | That a pair's stricter requirement reaches the other hospital too. |
| Products are equivalent only when the planner says so | Two products share a line only if they're in the list of pairs. No product has two partners or is left off the lines. A line replays each hospital's own counts. | That only the Pair buttons add to that list, apart from loading a study. That every pair does share a line, and no product is on two. |
| Packed plus fetched equals used plus discarded | It holds for every replayed use, and for each product's total over the counted packs. Nothing is both fetched and discarded. | Scaling those totals to a year. |
| A pack is sufficient only when nothing was fetched | A replayed pack is sufficient exactly when no product ran out, and a hospital's count of sufficient packs is the count of those. | Choosing the products to replay, and the percentages. |
| The suggestion is the cheapest | No other core and additions for a line cost less, among those that keep its essentials and send no hospital an unpaired product of the other's. | The cost formula that "cheapest" goes by. |

Reading pasted text, saving, undo, the CSV and all that's drawn are only tested. The page tests read the figures, tables and charts back against a small study that was worked out by hand. The example's headline figures were checked against a separate calculation. Printing has only been looked at.

With 30 products and 2,000 counted packs at each hospital, an override took about half a second to show. With 200 packs it took about 0.15 s.

## Stet's parts

It uses the starter's look, data_table and its pagination, undo, dialog, menus, tabs, toasts, tooltips, shortcuts, uploads and icons. These were left:

- **data_table's grid** edits cells as free text, but an override is mostly a step of one that may be refused with a reason. Counts are pasted as a whole sheet whose columns have to be matched first.
- **sortable** puts rows in order, and pairing joins two rows without moving either.
- **combobox** is for long lists. A pack has a dozen or two products, so a column is matched with a plain select.

The replay's matrix and the charts are drawings, and Stet has no part for those.
