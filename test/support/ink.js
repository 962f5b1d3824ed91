// Measures the ink in a screenshot: the pixels that stand out from the page's ground by 3 to 1. Each
// figure is a share of the pixels, for each element that's shown and matches the selector.
async (png, selector) => {
  const image = await createImageBitmap(new Blob([Uint8Array.from(atob(png), c => c.charCodeAt(0))]));
  const canvas = new OffscreenCanvas(image.width, image.height).getContext("2d");
  canvas.drawImage(image, 0, 0);
  const { data } = canvas.getImageData(0, 0, image.width, image.height);

  const lightness = (x, y) => [0.2126, 0.7152, 0.0722].reduce(
    (sum, weight, i) => sum + weight * (data[4 * (y * image.width + x) + i] / 255) ** 2.2, 0.05);
  const ground = lightness(0, 0);

  function ink(left, top, right, bottom) {
    let inked = 0;
    for (let y = top; y < bottom; y++) {
      for (let x = left; x < right; x++) {
        inked += Math.max(lightness(x, y) / ground, ground / lightness(x, y)) >= 3;
      }
    }
    return inked / Math.max((right - left) * (bottom - top), 1);
  }

  const sides = box => [box.left, box.top, box.right, box.bottom].map(Math.round);

  // On a phone, some of the table is scrolled out of sight.
  function isShown(element) {
    const frame = element.closest("table")?.parentElement ?? document.body;
    return element.checkVisibility()
      && element.getBoundingClientRect().right <= frame.getBoundingClientRect().right;
  }

  return [...document.querySelectorAll(selector)].filter(isShown).map(element => {
    const [l, t, r, b] = sides(element.getBoundingClientRect());
    const words = [...element.childNodes].filter(it => it instanceof Text && it.data.trim()).map(node => {
      const range = new Range();
      range.selectNode(node);
      return ink(...sides(range.getBoundingClientRect()));
    });

    return {
      name: `${element.className} “${element.textContent}”`,
      width: r - l,
      // The faintest of its four edges, leaving out the rounded corners.
      edge: Math.min(
        ink(l, t + 3, l + 1, b - 3), ink(r - 1, t + 3, r, b - 3),
        ink(l + 3, t, r - 3, t + 1), ink(l + 3, b - 1, r - 3, b)),
      // A band that's inside the edges and above any words.
      face: ink(l + 2, t + 2, r - 2, t + 5),
      // A line just above it.
      ring: ink(l + 2, t - 2, r - 2, t - 1),
      words,
    };
  });
}
