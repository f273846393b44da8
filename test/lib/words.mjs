// Finds the words that the page is showing, whichever they are.

// Runs in the page. It gives each run of words with its color, and a box for each of its lines.
export function wordsShown() {
  const pen = new OffscreenCanvas(1, 1).getContext("2d", { willReadFrequently: true });
  const walker = document.createTreeWalker(document.querySelector("main"), NodeFilter.SHOW_TEXT);
  const found = [];
  while (walker.nextNode()) {
    const { parentElement: element, data: text } = walker.currentNode;
    if (!text.trim() || !element.checkVisibility({ opacityProperty: true })) continue;
    const style = getComputedStyle(element);
    pen.reset();
    pen.fillStyle = element instanceof SVGElement ? style.fill : style.color;
    pen.fillRect(0, 0, 1, 1);
    const range = new Range();
    range.selectNodeContents(walker.currentNode);
    found.push({
      text,
      color: [...pen.getImageData(0, 0, 1, 1).data.subarray(0, 3)],
      lines: [...range.getClientRects()].map((it) => it.toJSON()),
      isDisabled: element.closest(":disabled") != null,
    });
  }

  return found;
}
