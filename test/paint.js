// Paints sheets in a browser for visible_sheets.py, and measures what came out.
const [width, height] = [840, 1188];

// Each unit of the page is this many pixels across, so that a thin stroke covers a whole pixel.
const scale = 2;

// Returns a function that gives the red, green and blue at a point of the page.
async function paint(source, extraStyle = "") {
  const image = new Image();
  const styled = source.replace("</svg>", `<style>${extraStyle}</style></svg>`);
  image.src = "data:image/svg+xml," + encodeURIComponent(styled);
  await image.decode();
  const context = new OffscreenCanvas(width * scale, height * scale).getContext("2d");
  context.drawImage(image, 0, 0, width * scale, height * scale);
  const pixels = context.getImageData(0, 0, width * scale, height * scale).data;
  return (x, y) => {
    const at = 4 * (Math.floor(y * scale) * width * scale + Math.floor(x * scale));
    return [pixels[at], pixels[at + 1], pixels[at + 2]];
  };
}

const brightness = ([red, green, blue]) => 0.3 * red + 0.59 * green + 0.11 * blue;

async function measure({ source, points }) {
  const sheet = await paint(source);
  const noText = await paint(source, "text { visibility: hidden }");
  const onlyText = await paint(source, `
    svg { background: #fff }
    svg * { visibility: hidden }
    svg text { visibility: visible; fill: #000 !important }`);

  // Of the pixels that a text would cover, counts those that stand out from what's behind them.
  function ink(box) {
    let drawn = 0, seen = 0;
    for (let y = box.y; y < box.y + box.height; y += 1 / scale) {
      for (let x = box.x; x < box.x + box.width; x += 1 / scale) {
        if (!(brightness(onlyText(x, y)) < 40)) continue;
        drawn += 1;
        if (brightness(noText(x, y)) - brightness(sheet(x, y)) > 60) seen += 1;
      }
    }
    return { drawn, seen };
  }

  document.body.innerHTML = source;
  const texts = [...document.querySelectorAll("text")].map(text => {
    const box = text.getBBox();
    const edges = [box.x, box.y, box.x + box.width, box.y + box.height];
    return { words: text.textContent, edges, ...ink(box) };
  });
  return { texts, colors: points.map(([x, y]) => sheet(x, y)) };
}

async function report(sheets) {
  const results = [];
  for (const sheet of sheets) results.push(await measure(sheet));
  document.body.textContent = JSON.stringify(results);
}
