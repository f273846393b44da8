// Finds the words that the page is showing, whichever they are.

// Runs in the page. It gives each run of words with its color, a box for each of its lines, and the
// `frame` at which it would be cut off.
export function wordsShown() {
  // A font leaves some room above and below its letters.
  const lettersIn = ({ left, top, right, bottom, height }) =>
    ({ left, top: top + height / 10, right, bottom: bottom - height / 10 });

  const pen = new OffscreenCanvas(1, 1).getContext("2d", { willReadFrequently: true });
  const walker = document.createTreeWalker(document.querySelector("main"), NodeFilter.SHOW_TEXT);
  const found = [];
  while (walker.nextNode()) {
    const { parentElement: element, data: text } = walker.currentNode;
    if (!text.trim() || !element.checkVisibility({ opacityProperty: true })) continue;
    const style = getComputedStyle(element);
    pen.reset();
    pen.fillStyle = element instanceof SVGElement ? style.fill : style.color;
    pen.fillRect(0, 0, 1, 1);
    const range = new Range();
    range.selectNodeContents(walker.currentNode);
    let frame = element;
    while (frame.parentElement && getComputedStyle(frame).overflow == "visible") frame = frame.parentElement;
    found.push({
      text,
      color: [...pen.getImageData(0, 0, 1, 1).data.subarray(0, 3)],
      lines: [...range.getClientRects()].map(lettersIn),
      frame: frame.getBoundingClientRect().toJSON(),
      button: element.closest("button")?.getBoundingClientRect().toJSON(),
      isTitle: element.closest(".curtain") != null,
      mayBeOnCloth: element.closest(".stage, .bill, .countdown") != null,
      mayNeedScrolling: element.closest(".notes") != null,
      isDisabled: element.closest(":disabled") != null,
    });
  }

  return found;
}
