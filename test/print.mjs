#!/usr/bin/env node
// Prints the pack lists to PDF, and expects every entry on screen to be whole on one of its pages.
// A page test can turn the print styles on, but it has no sheets of paper to break between.
import assert from "node:assert/strict";
import { withTab } from "./support/chromium.mjs";
import { readPages } from "./support/pdf.mjs";
import { study, times } from "./support/studies.mjs";

// In inches.
const papers = {
  A4: { paperWidth: 8.27, paperHeight: 11.69 },
  Letter: { paperWidth: 8.5, paperHeight: 11 },
  "A4, sideways": { paperWidth: 8.27, paperHeight: 11.69, landscape: true },
};

function swabStudy(paired, required, last) {
  const product = (name, packed, price, required) => ({ name, packed, price, required, used: [packed] });
  const swab = "Gauze swab sterile 5 x 5 cm";
  return study(
    [...times(paired, at => product(`${swab} A${at}`, 3, 0.5, required)), product(...last)],
    times(paired, at => product(`${swab} B${at}`, 2, 0.5, 0)),
    paired,
  );
}

// Any of the five lists may be empty or run over several pages, and a name may take several lines.
function drawStudy(seed) {
  let state = seed;
  const below = limit => (state = (state * 48271) % 2147483647) % limit;
  const drawSize = () => below([3, 15, 60][below(3)]);
  const drawProducts = (side, count) => times(count, at => ({
    name: `${side}${at}${" sterile gauze".repeat(below(3) * below(4))}`,
    packed: 3,
    price: [0.1, 5][below(2)],
    required: below(3) === 0 ? 1 + below(3) : 0,
    used: [below(5), below(5)],
  }));

  const paired = drawSize();
  const [first, second] = ["A", "B"].map(side => drawProducts(side, paired + 1 + drawSize()));
  const drawn = study(first, second, paired);

  // A note on uncounted products, and the targets, start the lists further down the page.
  drawn.hospitals.first.opened[0].used.splice(0, below(2) * below(50));
  if (below(2) === 0) drawn.targets = { first: 50 };
  return drawn;
}

// Returns what Pack lists shows on screen.
async function openLists(tab, saved) {
  await tab.openStudy(saved);
  await tab.press("Pack lists");
  return tab.run(() => {
    const texts = selector =>
      [...document.querySelectorAll(selector)].map(found => found.innerText.replace(/\s+/g, " "));

    return {
      cost: texts(".amount")[0],
      core: texts(".side-core > ul li"),
      addedForA: texts(".side-first > ul li"),
      entries: texts(".label header, .label li"),
      shelfNotes: texts(".shelf-only"),
    };
  });
}

// A line may wrap anywhere, so spaces don't count.
const squeeze = text => text.normalize("NFKC").replace(/\s/g, "");

// Takes the runs that spell `entry` off a page, so that each is only found once.
function takeFrom(runs, entry) {
  for (let start = 0; start < runs.length; start++) {
    let text = "", end = start;
    while (end < runs.length && entry.startsWith(text + runs[end])) text += runs[end++];
    if (text === entry) return runs.splice(start, end - start, "\0");
  }
}

// A paragraph may run over a page, with another list's text drawn between its parts.
function hasParagraph(runs, text) {
  const unread = new Set([text]);
  for (const run of runs) {
    for (const rest of [...unread]) if (rest.startsWith(run)) unread.add(rest.slice(run.length));
  }

  return unread.has("");
}

async function expectPrintedWhole(tab, title, shown) {
  // One list's entry may be the start of another's, so the longer is looked for first.
  const entries = shown.entries.toSorted((one, other) => other.length - one.length);
  for (const [name, paper] of Object.entries(papers)) {
    const { data } = await tab.send("Page.printToPDF", paper);
    const pages = readPages(Buffer.from(data, "base64")).map(runs => runs.map(squeeze));
    const lost = [
      ...shown.shelfNotes.filter(note => !hasParagraph(pages.flat(), squeeze(note))),
      ...entries.filter(entry => !pages.some(runs => takeFrom(runs, squeeze(entry)))),
    ];

    if (lost.length > 0) {
      console.error(`${title}, on ${name}: lost or split: ${lost.join("; ")}`);
      process.exitCode = 1;
    }
  }
}

await withTab(process.env.SITE, async tab => {
  const scalpel = await openLists(tab, swabStudy(29, 1, ["Scalpel", 1, 2, 1]));
  assert.deepEqual(
    [scalpel.cost, scalpel.core.length, scalpel.addedForA.length, scalpel.addedForA.at(-1)],
    ["$775,000", 29, 30, "1× Scalpel Essential, min. 1"],
  );
  await expectPrintedWhole(tab, "29 pairs and a Scalpel", scalpel);

  const tape = await openLists(tab, swabStudy(23, 0, ["Tape", 1, 0.25, 0]));
  assert.deepEqual(
    [tape.cost, tape.addedForA.length, tape.addedForA.at(-1)],
    ["$601,500", 24, "1× Tape"],
  );
  await expectPrintedWhole(tab, "23 pairs and Tape", tape);

  for (let seed = 1; seed <= 30; seed++) {
    await expectPrintedWhole(tab, `Study ${seed}`, await openLists(tab, drawStudy(seed)));
  }
});
