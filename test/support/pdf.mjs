// Reads just enough of a PDF that Chromium wrote to measure the shapes on each page.
import { inflateSync } from "node:zlib";

const mmPerPoint = 25.4 / 72;

// Each page has a width, a height and its shapes, all in millimeters.
export function pagesOf(pdf) {
  const text = pdf.toString("latin1");
  const pages = text.matchAll(/\/Type \/Page\s.*?\/MediaBox \[0 0 (\S+) (\S+)\].*?\/Contents (\d+) 0 R/gs);
  return [...pages].map(([, width, height, contents]) => {
    const head = new RegExp(`\\n${contents} 0 obj\\s.*?/Length (\\d+)>> stream\\n`, "s").exec(text);
    const start = head.index + head[0].length;
    const commands = inflateSync(pdf.subarray(start, start + Number(head[1]))).toString("latin1");
    return { width: width * mmPerPoint, height: height * mmPerPoint, shapes: shapesIn(commands) };
  });
}

// Each shape has its bounds, and its color if it's filled.
function shapesIn(commands) {
  const shapes = [], saved = [];
  let state = { place: (x, y) => [x * mmPerPoint, y * mmPerPoint], fill: "#000000" };
  let numbers = [], points = [];
  for (const word of commands.split(/\s+/)) {
    if (!isNaN(word)) {
      numbers.push(Number(word));
      continue;
    }

    if (word === "q") saved.push(state);
    if (word === "Q") state = saved.pop();
    if (word === "cm") state = { ...state, place: transformed(state.place, numbers) };
    if (word === "rg") state = { ...state, fill: hexColor(numbers) };
    if (["m", "l", "c"].includes(word)) points.push(state.place(...numbers.slice(-2)));
    if (word === "re") {
      const [x, y, width, height] = numbers;
      points.push(state.place(x, y), state.place(x + width, y + height));
    }

    if (["f", "f*"].includes(word)) shapes.push({ ...boundsOf(points), fill: state.fill });
    if (word === "S") shapes.push(boundsOf(points));
    if (["f", "f*", "S", "n"].includes(word)) points = [];
    numbers = [];
  }

  return shapes;
}

function transformed(place, [a, b, c, d, e, f]) {
  return (x, y) => place(a * x + c * y + e, b * x + d * y + f);
}

function hexColor(shares) {
  return "#" + shares.map((share) => Math.round(share * 255).toString(16).padStart(2, "0")).join("");
}

function boundsOf(points) {
  const [xs, ys] = [points.map(([x]) => x), points.map(([, y]) => y)];
  const [x, y] = [Math.min(...xs), Math.min(...ys)];
  return { x, y, width: Math.max(...xs) - x, height: Math.max(...ys) - y };
}
