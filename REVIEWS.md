# Reviews

Each review is as it was written. Bugs 1, 2, 3, 5 and 6 have since been fixed, and the owner has answered the questions. README.md lists what remains, under Limits.

## 2027-01-09, of commit 1cbc11e

I drove the built page in Chromium 156, and found four bugs. None is in the figures.

- **Figures.** 150 small random studies, with pairs, essentials, overrides, targets, ties and uncounted products, each before and after a whole-pack paste. Every yearly cost was the cheapest that a separate exhaustive search found. Each paste removed just what its preview named, and one Undo brought back the same report.
- **Input.** About 35 odd pastes (quotes, inch marks, decimal commas, semicolons, totals, blank rows, look-alike names), odd numbers in the fields, and markup and formulas as names.
- **Saved work.** Two tabs with a form open, a double click on adding counts, saving a copy and opening it after New and a reload, a file cut short, and full storage. A pasted patient's name wasn't kept in the browser's storage.
- **Size.** Long lists in print, windows from 360 to 1920 px wide, and up to 100 products and 2,000 packs at each hospital. At that size, with counts up to 99, two targets and 40 overrides, an override took 15 s. With 30 products and 20 overrides it took 4 s.

"The gauze study" below is the one that TICKET.md's cases start from (`gauze_study` in site/src/rules/examples.tests). A year costs $79,000.

### Bugs, worst first

**1. A printed list can lose its last product, even an essential one.**

- Input: start with two empty packs. For A, paste 29 rows, "Gauze swab sterile 5 x 5 cm A1, 3, 0.50, 1" up to A29, and then "Scalpel, 1, 2.00, 1". For B, paste "Gauze swab sterile 5 x 5 cm B1, 2, 0.50" up to B29. Pair A1 with B1, and so on. Give each hospital one counted pack that used just what it holds. Print Pack lists on A4. I printed to PDF, with the default margins.
- Right: "Added for Hospital A" has 30 entries and ends with "1× Scalpel", as it does on screen. Packers work from this sheet, and SPEC.md says that an essential never falls below its required quantity.
- Seen: the printed list's box closes after A29, on page 5, and looks complete. Scalpel is on none of the three lists. The only sign is that the heading still says 30 pieces.
- With 23 pairs, no essentials and "Tape, 1, 0.25" last, Tape is lost in the same way. With Scalpel in Tape's place, its name is printed but its Essential mark is cut off, on Letter too. Entries are also split between pages, so that a name can be on one and its quantity on the next.

**2. The top band can cover the whole window, so that no step can be used.**

- Input: a window whose page area is 1024 × 768. Start with two empty packs. At each hospital, paste 24 rows, "P1, 6, 0.10" up to P24, and one counted pack that used 6 of each. Pair nothing yet.
- Right: she can go on to pair them, override lines and print. README.md says that a pack has a dozen or two products.
- Seen: the band grows to 886 px and stays over the page as it scrolls. At no scroll position could a mouse reach any button on Contents, Quantities or Pack lists. That's so at 1280 × 800 too, with 33 products. With 20 products at 1920 × 950, the band takes 571 px. A window under 768 px high gets round it.

**3. A press of Pair passes to a product that the planner never chose.**

- Input: in the gauze study, press Pair on Scissors, and leave it at that. Choose New, Two empty packs and Replace it. Paste "Tape, 1, 0.2", "Drape, 1, 0.3" and "Scalpel, 1, 2" for A, and "Towel, 1, 0.1" for B. Press Towel's pairing button.
- Right: nothing is chosen in the new study, so that press only chooses Towel. Products are equivalent only when the planner says so, and README.md says that the buttons "hand over the two products that were pressed, and only then".
- Seen: Scalpel is shown as chosen as soon as it's pasted, and Towel's button reads "Pair with this". The one press pairs Scalpel with Towel.
- The choice also passes to another product after Open. It does so within one study too: paste Tape, press its Pair, Undo, and paste Scalpel.

**4. The lists don't say whose product is replaced, when both hospitals have one of that name.**

- Input: in the gauze study, paste "Gauze, 2, 0.90" for B, and leave it unpaired. Make Swab the standard of its pair with A's Gauze. Open Pack lists, and download the CSV.
- Right: the core's Swab "replaces Gauze (from Hospital A)". README.md says, "If both hospitals have a product of one name, the lists say whose is meant".
- Seen: the core, which both hospitals get, says "4× Swab replaces Gauze", and the CSV's Replaces column has "Gauze". B would read that as its own Gauze, which was never paired and is still on its list.

### For the owner to decide

Each starts from the gauze study. README.md names or allows most of them, but they could hurt.

1. **Should a numbered row with no counts be a pack?** Paste A's ten packs from a sheet whose Pack column is already numbered down to 20. The ten empty rows become packs that used nothing. Gauze leaves A's pack altogether, and a year costs $66,000. The preview says only "Found 20 opened packs. Read 30 blank cells as 0." A row such as "Week 1" becomes a pack too.
2. **Should more rows of totals be refused?** "Total for March, 46, 11, 2" under A's ten packs is saved as an eleventh, with no remark, and a year costs $116,091. "Totals (n=10)" gets through too, as does "Total" in the second column. In a pack list, even a plain "Total, 12, 9.00" becomes a product, and a year costs $1,160,000.
3. **Should a whole-pack paste keep an essential that it leaves out?** This is README.md's open question, and the ticket says "just the products in the paste". If the revised list calls Gloves "Gloves (pair)", A's pack gets both, and a year costs $90,000. The preview says "Nothing will be removed", and then that Gloves stays.
4. **Should a price with a decimal comma be refused when it has one decimal?** "Gauze, 10, 0,5" is saved as free, with 5 required, and a year costs $24,000. The preview's table shows both numbers. A corrected paste can't take the requirement off again.
5. **Should names match if only their inner spaces differ?** "Tape roll" with a no-break space, or with two spaces, is another product that looks just the same. Pasting it for a listed "Tape roll" puts both on the lists.
6. **Should the paste's preview show whole names?** It cuts them at about 16 letters, even in a wide window, and has no tooltip. "Gauze swab sterile 5 x 5 cm" and "Gauze swab sterile 10 x 10 cm" both read "Gauze swab steri…". The list of removals has them whole.

## 2027-01-09, a second review, of commit 3b83723

I drove the built page in Chromium 156, where the first review didn't look, and found three more bugs. None is in the figures. The code hasn't changed, so bugs 1 to 4 are still open, and the numbers here go on from that review's.

- **The other figures.** 60 random studies, with overrides, targets, uncounted products, four-decimal prices and from 1 to a million packs a year. Given the quantities on screen, a separate calculation matched both tables on Pack lists (today's columns too), the lists of what's fetched and all six columns of the CSV. So it did for one line's replay at every quantity and one replayed pack at each hospital, past the first page of Replay where there was one. In each study I chose a trade-off dot and reset an override, if there was one, and got what the page had promised.
- **Doing things twice, and by keyboard.** Double clicks on Unpair, repeated presses of + and − at four window sizes, sorted tables, Ctrl+Z in dialogs and fields, leaving a field by a click elsewhere, and undoing a slider's drag.
- **Saved work.** Opening another study in a second tab while a form is open, coming Back to a tab that another has changed, and a saved study that can't be read.
- **Targets.** Raising one a point at a time, in the example and in studies of up to 24 products. In the example, that never lowered the cost.
- **Print and size.** Printing in dark mode, with long hospital names and with costs in the tens of millions. Bug 1 also cuts into the last entry of what's fetched. A slider's drag with 30 products, 2,000 packs and two targets took 2 s, as did refusing a sheet of 2,000 columns.

### Bugs, worst first

**5. With the lines sorted by cost, a second press of + overrides another product.**

- Input: in the example, open Quantities and press the heading "Yearly cost". Press + on Absorbent pad's shared core, and then again about a second later, without moving the mouse.
- Right: Absorbent pad goes from 1 to 3, nothing else is overridden, and a year costs $176,991. That's what the same two presses do when the lines aren't sorted. README.md says that an override is mostly a step of one, so pressing again is the usual way to make a larger one.
- Seen: after the first press, Absorbent pad changes places with another line, and Saline sachet's + is under the pointer. Absorbent pad ends at 2, Saline sachet is overridden from 2 to 3, and a year costs $167,258. There's no notice. It's the same in both directions of the sort.
- If the second press is quick enough to be a double click, it does nothing, and Absorbent pad stays at 2. With the keyboard, both presses go to Absorbent pad.

**6. Remove in a product's form can remove a different product, even an essential one.**

- Input: start with two empty packs, paste "Tape, 1, 0.20", "Drape, 1, 0.30" and "Scalpel, 1, 2.00, 1" for A, and save a copy. Then, in the gauze study, open Scissors' form. In a second tab, open the copy and choose Replace it. Go back to the first tab, where the form still says Scissors, and press Remove.
- Right: Scalpel stays, since she asked to remove Scissors. The form closes or warns. README.md says that only a product's own form can remove an essential, and that a form warns before it saves over another tab's change. Save does warn here.
- Seen: Scalpel is removed at once. The notice says only "Removed the product and its counts". The first tab's Undo brings it back, but the second tab, where she's working on that study, has nothing to undo.
- Remove doesn't warn either if the other tab has just marked Scissors essential.

**7. The page refuses its own copied headings if a name has a line break.**

- Input: in the gauze study, paste a row for A whose first cell has two lines, as a spreadsheet copies it: `"Tape⏎roll"⇥1⇥0.20`, where ⏎ is a line break and ⇥ a tab. It's accepted. Under Paste counts, press Copy headings, paste them in the box, and add the row `4⇥1⇥0⇥1`.
- Right: one row of four headings, and one opened pack. The page says to use what it copied as the first row.
- Seen: the headings take two rows, and the second is just "roll". The counts are refused with "Line 2: It has 1 cell, but the first row has 4."

### For the owner to decide

7. **Should a hospital's own list say which of its products gives way?** In the gauze study, paste "Shears, 1, 2.50" for B, and pair it with Scissors. A's list says "keep on the shelf: Shears", which A has never had, and neither that list nor the core mentions Scissors. It's B's list that says "Shears replaces Scissors", though B never had Scissors. So A isn't told to change, while its cost assumes that it does.
8. **Should an addition show the whole pack's minimum?** In the gauze study, make Gauze essential with 5 required, and add 1 for B. B's list says "1× Gauze", marked "Essential, min. 5", and its row in the CSV has Quantity 1 and Required 5. The core has the 5, but a packer with just B's list could take it to be short.
9. **Should the waste table name a hospital that wastes none?** In the gauze study, override Scissors to add 1 for B. The report's row "Scissors at Hospital A" shows $30,000 of expected waste. A packs no Scissors, and all of that is B's.
10. **May a lower target cost more than a higher one?** README.md says that the search may miss the cheapest plan, and this is how a planner would notice. Keep the gauze study's B, and give A only P1 to P20, where P*i* has 1 packed at *i* × $0.10. Of A's 100 packs, pack *k* used one P*i* if (*i*²*k*³ + *i*) mod 101 is under 6, or else none. A year costs $226,070 with A's target at 86, and $225,140 at 87. I saw this in four of eleven made-up studies, and the largest gap was $3,447 in $2.6 million.
