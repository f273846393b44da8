// Takes pictures of the page, and hands them to code that reads their pixels.

// With no `clip`, this is of the whole window.
export const photograph = async (tab, clip) =>
  (await tab.send("Page.captureScreenshot", { clip, optimizeForSpeed: true })).data;

// Runs in the page, since Node can't decode a PNG.
async function decode(base64) {
  const bitmap = await createImageBitmap(new Blob([Uint8Array.from(atob(base64), (it) => it.charCodeAt())]));
  const pen = new OffscreenCanvas(bitmap.width, bitmap.height).getContext("2d", { willReadFrequently: true });
  pen.drawImage(bitmap, 0, 0);
  return pen;
}

// Calls `code` in the page, with a canvas's context for each picture, and then with `args`.
export const readPictures = (tab, code, pictures, ...args) => tab.run(
  `async (pictures, ...args) => (${code})(await Promise.all(pictures.map(${decode})), ...args)`,
  pictures,
  ...args,
);
