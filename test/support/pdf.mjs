// Reads just enough of a PDF that Chromium wrote to measure the shapes on each page, and read it.
import { inflateSync } from "node:zlib";

const mmPerPoint = 25.4 / 72;

// Each page has a width, a height and its shapes, all in millimeters, and can give its text.
export function pagesOf(pdf) {
  const text = pdf.toString("latin1");
  const pages = text.matchAll(/\/Type \/Page\s.*?\/MediaBox \[0 0 (\S+) (\S+)\].*?\/Contents (\d+) 0 R/gs);
  return [...pages].map(([, width, height, contents]) => {
    const commands = streamOf(text, contents);
    return {
      width: width * mmPerPoint,
      height: height * mmPerPoint,
      shapes: shapesIn(commands),
      text: () => textIn(commands, text),
    };
  });
}

function streamOf(text, number) {
  const head = new RegExp(`\\n${number} 0 obj\\s.*?/Length (\\d+)>> stream\\n`, "s").exec(text);
  const start = head.index + head[0].length;
  return inflateSync(Buffer.from(text.slice(start, start + Number(head[1])), "latin1")).toString("latin1");
}

// The letters are in the order that they're drawn, with nothing between one line and the next.
function textIn(commands, text) {
  let font, letters = "";
  for (const [, number, codes] of commands.matchAll(/\/F(\d+) \S+ Tf|<(\w+)> Tj/g)) {
    if (number) font = fontOf(text, number);
    else for (const code of codes.match(font.code)) letters += font.letters.get(parseInt(code, 16));
  }

  return letters;
}

// A font has its own codes, and a table of the letters that single codes and ranges stand for.
function fontOf(text, number) {
  const table = streamOf(text, new RegExp(`\\n${number} 0 obj\\s.*?/ToUnicode (\\d+) 0 R`, "s").exec(text)[1]);
  const [heading, rows] = table.split("endcodespacerange");
  const letters = new Map();
  for (const [, first, last = first, units] of rows.matchAll(/^<(\w+)> (?:<(\w+)> )?<(\w+)>$/gm)) {
    const start = Buffer.from(units, "hex").swap16().toString("utf16le");
    for (let step = 0; step <= parseInt(last, 16) - parseInt(first, 16); step++) {
      letters.set(parseInt(first, 16) + step, step ? String.fromCodePoint(start.codePointAt(0) + step) : start);
    }
  }

  return { letters, code: heading.includes("<FFFF>") ? /..../g : /../g };
}

// Each shape has its bounds, and its color if it's filled.
function shapesIn(commands) {
  const shapes = [], saved = [];
  let state = { place: (x, y) => [x * mmPerPoint, y * mmPerPoint], fill: "#000000" };
  let numbers = [], points = [];
  for (const word of commands.split(/\s+/)) {
    if (!isNaN(word)) {
      numbers.push(Number(word));
      continue;
    }

    if (word === "q") saved.push(state);
    if (word === "Q") state = saved.pop();
    if (word === "cm") state = { ...state, place: transformed(state.place, numbers) };
    if (word === "rg") state = { ...state, fill: hexColor(numbers) };
    if (["m", "l", "c"].includes(word)) points.push(state.place(...numbers.slice(-2)));
    if (word === "re") {
      const [x, y, width, height] = numbers;
      points.push(state.place(x, y), state.place(x + width, y + height));
    }

    if (["f", "f*"].includes(word)) shapes.push({ ...boundsOf(points), fill: state.fill });
    if (word === "S") shapes.push(boundsOf(points));
    if (["f", "f*", "S", "n"].includes(word)) points = [];
    numbers = [];
  }

  return shapes;
}

function transformed(place, [a, b, c, d, e, f]) {
  return (x, y) => place(a * x + c * y + e, b * x + d * y + f);
}

function hexColor(shares) {
  return "#" + shares.map((share) => Math.round(share * 255).toString(16).padStart(2, "0")).join("");
}

function boundsOf(points) {
  const [xs, ys] = [points.map(([x]) => x), points.map(([, y]) => y)];
  const [x, y] = [Math.min(...xs), Math.min(...ys)];
  return { x, y, width: Math.max(...xs) - x, height: Math.max(...ys) - y };
}
