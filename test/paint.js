// Paints sheets in a browser for the scripts beside this file, and measures what came out.
const [width, height] = [840, 1188];

// Each unit of the page is this many pixels across, so that a thin stroke covers a whole pixel.
const scale = 2;

// Returns a function that gives the red, green and blue at a point of the page.
async function paint(source, extraStyle = "") {
  const image = new Image();
  const styled = source.replace("</svg>", `<style>${extraStyle}</style></svg>`);
  image.src = "data:image/svg+xml," + encodeURIComponent(styled);
  await image.decode();
  const context = new OffscreenCanvas(width * scale, height * scale).getContext("2d");
  context.drawImage(image, 0, 0, width * scale, height * scale);
  const pixels = context.getImageData(0, 0, width * scale, height * scale).data;
  return (x, y) => {
    const at = 4 * (Math.floor(y * scale) * width * scale + Math.floor(x * scale));
    return [pixels[at], pixels[at + 1], pixels[at + 2]];
  };
}

const brightness = ([red, green, blue]) => 0.3 * red + 0.59 * green + 0.11 * blue;

// Returns the words and the edges of each line of text. This paints nothing, and so is quick.
function layOut(source) {
  document.body.innerHTML = source;
  return [...document.querySelectorAll("text")].map(text => {
    const box = text.getBBox();
    return { words: text.textContent, edges: [box.x, box.y, box.x + box.width, box.y + box.height] };
  });
}

// The same for each page of a booklet, where text may be in a group that's moved or shrunk.
function layOutPages(source) {
  document.body.innerHTML = source;
  return [...document.querySelectorAll(".page > svg")].map(svg => {
    const toPage = svg.getScreenCTM().inverse();
    return [...svg.querySelectorAll("text")].map(text => {
      const { left, top, right, bottom } = text.getBoundingClientRect();
      const corners = [new DOMPoint(left, top), new DOMPoint(right, bottom)];
      const edges = corners.map(corner => corner.matrixTransform(toPage)).flatMap(({ x, y }) => [x, y]);
      return { words: text.textContent, edges };
    });
  });
}

// A font that isn't installed gives way to the next in the list, so the width depends on that one.
function isInstalled(font) {
  const context = new OffscreenCanvas(1, 1).getContext("2d");
  const [first, second] = ["serif", "monospace"].map(next => {
    context.font = `16px "${font}", ${next}`;
    return context.measureText("Whose Iron Went Where").width;
  });
  return first === second;
}

async function measure({ source, points }) {
  const sheet = await paint(source);
  const noText = await paint(source, "text { visibility: hidden }");
  const onlyText = await paint(source, `
    svg { background: #fff }
    svg * { visibility: hidden }
    svg text { visibility: visible; fill: #000 !important }`);

  // Of the pixels that a text would cover, counts those that stand out from what's behind them.
  function ink([left, top, right, bottom]) {
    let drawn = 0, seen = 0;
    for (let y = top; y < bottom; y += 1 / scale) {
      for (let x = left; x < right; x += 1 / scale) {
        if (!(brightness(onlyText(x, y)) < 40)) continue;
        drawn += 1;
        if (brightness(noText(x, y)) - brightness(sheet(x, y)) > 60) seen += 1;
      }
    }
    return { drawn, seen };
  }

  const texts = layOut(source).map(text => ({ ...text, ...ink(text.edges) }));
  return { texts, colors: points.map(([x, y]) => sheet(x, y)) };
}

async function report(task, inputs) {
  const results = [];
  for (const input of inputs) results.push(await task(input));
  document.body.textContent = JSON.stringify(results);
}
