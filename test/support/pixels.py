"""Measures colors as they reach the screen, from pictures of the window."""
import json

# Thin strokes only reach their full color in a picture that's finer than the page.
ZOOM = 3

MEASURES = """
window.pictures = [];

window.pixelAt = (picture, x, y) => {
  const at = 4 * (Math.floor(y) * picture.width + Math.floor(x));
  return [...picture.data.slice(at, at + 3)];
};

// The ratio is WCAG's.
window.contrast = (...colors) => {
  const linear = part => part <= 0.04045 ? part / 12.92 : ((part + 0.055) / 1.055) ** 2.4;
  const lights = colors.map(color => color.map(part => linear(part / 255)))
    .map(([red, green, blue]) => 0.2126 * red + 0.7152 * green + 0.0722 * blue + 0.05);
  return Math.max(...lights) / Math.min(...lights);
};

// The greatest contrast in this box between the last two pictures.
window.contrastIn = box => {
  const [drawn, behind] = pictures.slice(-2), zoom = devicePixelRatio;
  let most = 1;
  for (let y = box.top * zoom; y < box.bottom * zoom; y++)
    for (let x = (box.left - 1) * zoom; x < (box.right + 1) * zoom; x++)
      most = Math.max(most, contrast(pixelAt(drawn, x, y), pixelAt(behind, x, y)));
  return most;
};

window.lettersOf = element => [...element.childNodes].filter(node => node instanceof Text).flatMap(text =>
  [...text.data.matchAll(/[\\p{L}\\p{N}+−]/gu)].map(letter => {
    const range = new Range();
    range.setStart(text, letter.index);
    range.setEnd(text, letter.index + letter[0].length);
    return range.getBoundingClientRect();
  }));
"""


def force_colors(tab, scheme, width):
    """Turns on a high-contrast theme, in a window that's tall enough for all of any chart."""
    features = {"forced-colors": "active", "prefers-color-scheme": scheme, "prefers-reduced-motion": "reduce"}
    tab.send("Emulation.setEmulatedMedia", features=[{"name": k, "value": v} for k, v in features.items()])
    tab.resize(width, 1400, ZOOM)


def take_picture(tab):
    picture = tab.send("Page.captureScreenshot", optimizeForSpeed=True)["data"]
    tab.run(f"""(async () => {{
        const bytes = Uint8Array.from(atob("{picture}"), byte => byte.charCodeAt(0));
        const image = await createImageBitmap(new Blob([bytes]));
        const pen = new OffscreenCanvas(image.width, image.height).getContext("2d");
        pen.drawImage(image, 0, 0);
        pictures.push(pen.getImageData(0, 0, image.width, image.height));
    }})()""")


def contrasts(tab, selector):
    """For each match, its words and the contrast of its faintest letter with what's behind that.

    A match that has no words is measured as a line.
    """
    matches = f"[...document.querySelectorAll({json.dumps(selector)})]"
    tab.find(selector)
    tab.run(MEASURES)
    take_picture(tab)
    # A halo stays, since it's what is behind its letters.
    tab.run(f"""for (const it of {matches})
        it.style.cssText = it instanceof SVGTextElement ? "fill: transparent" : "visibility: hidden" """)
    take_picture(tab)
    return tab.run(f"""{matches}.map(it => {{
        it.style.cssText = "";
        const boxes = it.textContent ? lettersOf(it) : [it.getBoundingClientRect()];
        return [it.textContent, Math.min(21, ...boxes.map(contrastIn))];
    }})""")


def colors(tab, selector):
    """The color just inside the left edge of each match, halfway down."""
    tab.run(MEASURES)
    take_picture(tab)
    return tab.run(f"""[...document.querySelectorAll({json.dumps(selector)})]
        .map(it => it.getBoundingClientRect()).filter(box => box.height > 2)
        .map(box => pixelAt(pictures[0], (box.x + 4) * {ZOOM}, (box.y + box.height / 2) * {ZOOM}).join())""")
