#!/usr/bin/env node
// In a high-contrast theme, on white and on black, the chart and the journeys can be made out.
// This goes by the pixels that Chromium paints, and by WCAG's ratios of contrast.
import { withTab } from "./chromium.mjs";

const [markContrast, textContrast] = [3, 4.5];

// All that the chart draws, but for its backdrop, the laps that fade out in its margins, and the
// clubs that ride its lines, some of which are behind the throws.
const riders = ".playhead circle";
const everyMark = `.chart :is(path, circle, line, text, tspan):not(.casing, .echo *, ${riders})`;

function expect(isMet, complaint) {
  if (isMet) return;
  console.error(complaint);
  process.exitCode = 1;
}

// This runs in the page. It gives the contrast at each pixel where two pictures differ.
async function differences(...pictures) {
  const [first, second] = await Promise.all(pictures.map(async picture => {
    const image = await createImageBitmap(new Blob([Uint8Array.from(atob(picture), c => c.charCodeAt(0))]));
    const canvas = new OffscreenCanvas(image.width, image.height).getContext("2d");
    canvas.drawImage(image, 0, 0);
    return canvas.getImageData(0, 0, image.width, image.height).data;
  }));
  const linear = byte => byte <= 10 ? byte / 255 / 12.92 : ((byte / 255 + 0.055) / 1.055) ** 2.4;
  const light = (bytes, at) =>
    0.05 + 0.2126 * linear(bytes[at]) + 0.7152 * linear(bytes[at + 1]) + 0.0722 * linear(bytes[at + 2]);
  const ratios = [];
  for (let at = 0; at < first.length; at += 4) {
    if (first[at] === second[at] && first[at + 1] === second[at + 1] && first[at + 2] === second[at + 2]) continue;
    const ratio = light(first, at) / light(second, at);
    ratios.push(Math.max(ratio, 1 / ratio));
  }
  return ratios.sort((a, b) => b - a);
}

await withTab(async ({ send, run, waitFor, visit }) => {
  const count = selector => run(wanted => document.querySelectorAll(wanted).length, selector);

  async function press(selector) {
    await run(wanted => document.querySelector(wanted).focus(), selector);
    for (const type of ["keyDown", "keyUp"]) await send("Input.dispatchKeyEvent", { type, key: "Enter", text: "\r" });
  }

  async function pick(label) {
    await press(`[aria-label="${label}"]`);
    await waitFor(".picked");
  }

  // A picture of an element's part of the window, with or without that element.
  async function picture(selector, index, visibility = "") {
    const clip = await run(async (selector, index, visibility) => {
      const element = document.querySelectorAll(selector)[index];
      element.style.visibility = visibility;
      for (const animation of document.getAnimations()) animation.finish();
      const box = element.getBoundingClientRect(), frame = (element.closest("svg") ?? element).getBoundingClientRect();
      const [x, y] = [Math.max(box.left - 3, frame.left), Math.max(box.top - 3, frame.top)];
      const [right, bottom] = [Math.min(box.right + 3, frame.right), Math.min(box.bottom + 3, frame.bottom)];
      return { x, y, width: right - x, height: bottom - y, scale: 1 };
    }, selector, index, visibility);
    return (await send("Page.captureScreenshot", { clip, optimizeForSpeed: true })).data;
  }

  // Edges are blurred, so a mark is judged by the clearest fifth of the pixels that it paints.
  async function expectSeen(scene, selector) {
    const marks = await run(wanted => [...document.querySelectorAll(wanted)].map(mark => ({
      name: `${mark.parentNode.classList[0] ?? ""} ${mark.classList[0] ?? mark.tagName}`.trim(),
      isText: mark.textContent !== "",
      isDrawn: getComputedStyle(mark).visibility === "visible",
    })), selector);
    expect(marks.some(mark => mark.isDrawn), `${scene}: there's no ${selector}`);

    for (const [index, { name, isText, isDrawn }] of marks.entries()) {
      if (!isDrawn) continue;
      const ratios = await run(differences, await picture(selector, index, "hidden"), await picture(selector, index));
      const [ratio, least] = [ratios[Math.floor(ratios.length / 5)] ?? 1, isText ? textContrast : markContrast];
      expect(ratio >= least, `${scene}: ${name} has a contrast of ${ratio.toFixed(1)}, and needs ${least}`);
    }
  }

  async function expectKey(scene) {
    const shades = [":not(.away, .now)", ".away:not(.now)", ".now"], pictures = [];
    for (const shade of shades) {
      const mark = `.shades .chip${shade}:first-child`;
      await expectSeen(scene, mark);
      pictures.push(await picture(mark, 0));

      const looks = await run(selector => [...document.querySelectorAll(selector)].map(chip => {
        const { background, border, borderRadius, boxShadow, outline } = getComputedStyle(chip);
        return [background, border, borderRadius, boxShadow, outline].join();
      }), `.chip${shade}`);
      expect(await count(`.journey .chip${shade}`) > 0 && new Set(looks).size === 1,
        `${scene}: the journeys don't use the key's mark for .chip${shade}`);
    }

    // A mark has about 900 pixels.
    for (const [a, b] of [[0, 1], [0, 2], [1, 2]]) {
      const ratios = await run(differences, pictures[a], pictures[b]);
      expect(ratios.filter(ratio => ratio >= markContrast).length >= 150,
        `${scene}: the key's marks ${a + 1} and ${b + 1} look alike`);
    }
  }

  await send("Emulation.setDeviceMetricsOverride", { width: 1280, height: 800, deviceScaleFactor: 2, mobile: false });
  for (const scheme of ["light", "dark"]) {
    const media = { "forced-colors": "active", "prefers-color-scheme": scheme, "prefers-reduced-motion": "reduce" };
    await send("Emulation.setEmulatedMedia", { features: Object.entries(media).map(([name, value]) => ({ name, value })) });

    await visit("/?act=hot-potato");
    await pick("Ada, beat 2");
    expect(await count(".offered .throw .ring") === 9, `${scheme}: Hot potato hasn't nine rings`);
    await expectSeen(`${scheme}, a throw held`, everyMark);

    await press(".tools button:first-child");
    await waitFor(".hinted");
    await expectSeen(`${scheme}, a hint`, ".hinted .throw .ring");

    // This has all eight dyes.
    await visit("/?pattern=4_4");
    await expectSeen(`${scheme}, at rest`, everyMark);
    await pick("Ada, beat 2");
    await run(() => document.querySelector(`[aria-label="Bo, beat 2"]`).focus());
    await waitFor(".preview");
    await expectSeen(`${scheme}, a preview`, everyMark);

    // In this pattern, no rider is behind another.
    await visit("/?pattern=2_2");
    await run(() => document.querySelectorAll(".repeats").forEach(disc => disc.style.display = "none"));
    await expectSeen(scheme, riders);

    await visit("/?act=give-it-back");
    await expectKey(scheme);
    await expectSeen(scheme, ".journey .chip");
  }
});
