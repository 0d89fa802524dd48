#!/usr/bin/env node
// Expects the mouse to reach every control on every step, whatever the packs hold. A page test's
// hover would take minutes over this many.
import { withTab } from "./support/chromium.mjs";
import { study, times } from "./support/studies.mjs";

const steps = ["Contents", "Usage", "Quantities", "Replay", "Pack lists"];
const windows = [[1024, 768], [1280, 800], [1920, 950], [1024, 600], [360, 640]];

function crowdedStudy({ products, packed, paired = 0, prefix = "P" }) {
  const listed = times(products, at => ({ name: prefix + at, packed, price: 0.1, used: [packed] }));
  return study(listed, listed, paired);
}

const crowds = [
  { products: 24, packed: 6 },
  { products: 24, packed: 99 },
  { products: 3, packed: 99, paired: 1, prefix: "W".repeat(79) },
  { products: 40, packed: 3, paired: 40 },
  { products: 60, packed: 20, paired: 30 },
];

// Runs in the page. It scrolls each control to the window's foot, which is furthest from the band.
function controlsOutOfReach() {
  const isReached = control => {
    control.scrollIntoView({ block: "end", inline: "center", behavior: "instant" });
    const { x, bottom, width, height } = control.getBoundingClientRect();

    // A column of the replay can be taller than the window.
    const y = bottom - Math.min(height / 2, 20);
    return control.contains(document.elementFromPoint(x + width / 2, y));
  };

  return [...document.querySelectorAll("button:enabled, input:not([type=file]), [role=button]")]
    .filter(control => control.checkVisibility() && !isReached(control))
    .map(control => control.ariaLabel ?? control.innerText);
}

await withTab(process.env.SITE, async tab => {
  for (const crowd of crowds) {
    await tab.openStudy(crowdedStudy(crowd));
    for (const step of steps) {
      await tab.press(step);
      for (const [width, height] of windows) {
        await tab.resize(width, height);
        const missed = await tab.run(controlsOutOfReach);
        if (missed.length > 0) {
          const place = `${JSON.stringify(crowd)}, ${step} at ${width} × ${height}`;
          console.error(`${place}: ${missed.length} out of reach, such as ${missed[0]}`);
          process.exitCode = 1;
        }
      }
    }
  }
});
