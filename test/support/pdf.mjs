// Reads the text that shows on each page of a PDF. It only knows PDFs as Chromium writes them.
import { inflateSync } from "node:zlib";

// Returns each page's runs of text, in the order that they're drawn. A PDF can hold text that's
// clipped out of sight, so a run is left out if its top or its foot is cut off.
export function readPages(pdf) {
  const source = pdf.toString("latin1");
  const object = number => source.slice(source.indexOf(`\n${number} 0 obj\n`));
  const linked = (from, key) => object(from.match(`/${key} (\\d+) 0 R`)[1]);
  const inflate = from =>
    inflateSync(Buffer.from(from.match(/stream\n([^]*?)\nendstream/)[1], "latin1")).toString("latin1");

  return source.match(/<<\/Type \/Page\n[^]*?endobj/g).map(page => {
    const fonts = new Map(page.match(/F\d+(?= \d+ 0 R)/g)?.map(name => [
      `/${name}`,
      readFont(inflate(linked(linked(page, name), "ToUnicode"))),
    ]));

    return readRuns(inflate(linked(page, "Contents")), fonts);
  });
}

// Maps each glyph's number to its text.
function readFont(cmap) {
  const glyphs = new Map();
  for (const line of cmap.split("endcodespacerange")[1].match(/^<.*>$/gm)) {
    const codes = line.match(/\w+/g);
    const [first, last] = [codes[0], codes.at(-2)].map(code => parseInt(code, 16));
    const units = codes.at(-1).match(/..../g).map(unit => parseInt(unit, 16));
    for (let glyph = first; glyph <= last; glyph++) {
      glyphs.set(glyph, String.fromCharCode(...units.map(unit => unit + glyph - first)));
    }
  }

  return glyphs;
}

// Nothing on these pages is turned, so only heights are followed.
function readRuns(drawing, fonts) {
  const runs = [], saved = [];
  let state = { scale: 1, shift: 0, low: -Infinity, high: Infinity };
  let operands = [], path = [], font, size, run;
  const onPaper = y => state.scale * y + state.shift;

  for (const word of drawing.split(/\s+/)) {
    if (!/^[A-Za-z]+\*?$/.test(word)) {
      operands.push(word);
      continue;
    }

    const numbers = operands.map(Number);
    switch (word) {
      case "q": saved.push({ ...state }); break;
      case "Q": state = saved.pop(); break;
      case "cm": state = { ...state, scale: state.scale * numbers[3], shift: onPaper(numbers[5]) }; break;
      case "m": case "l": case "c": path.push(onPaper(numbers.at(-1))); break;
      case "re": path.push(onPaper(numbers[1]), onPaper(numbers[1] + numbers[3])); break;
      case "n": case "f": case "f*": case "S": path = []; break;
      case "W": case "W*":
        state.low = Math.max(state.low, Math.min(...path));
        state.high = Math.min(state.high, Math.max(...path));
        break;
      case "Tf": [font, size] = [fonts.get(operands[0]), numbers[1]]; break;
      case "Tm":
        run = { text: "", foot: onPaper(numbers[5]), top: onPaper(numbers[5] - 0.7 * size) };
        if (state.low <= run.foot && run.top <= state.high) runs.push(run);
        break;
      case "Tj":
        for (const code of operands.at(-1).match(/\w{4}/g)) run.text += font.get(parseInt(code, 16));
        break;
    }

    operands = [];
  }

  return runs.map(run => run.text);
}
