#!/usr/bin/env node
// In a high-contrast theme, on white and on black, the chart and the journeys can be made out.
// This goes by the pixels that Chromium paints, and by WCAG's ratios of contrast.
import { withTab } from "./chromium.mjs";

const [markContrast, textContrast] = [3, 4.5];

function expect(isMet, complaint) {
  if (isMet) return;
  console.error(complaint);
  process.exitCode = 1;
}

// This runs in the page. It gives the contrast at each pixel where two pictures differ.
async function differences(...pictures) {
  const [first, second] = await Promise.all(pictures.map(async picture => {
    const image = await createImageBitmap(new Blob([Uint8Array.from(atob(picture), c => c.charCodeAt(0))]));
    const canvas = new OffscreenCanvas(image.width, image.height).getContext("2d");
    canvas.drawImage(image, 0, 0);
    return canvas.getImageData(0, 0, image.width, image.height).data;
  }));
  const linear = byte => byte <= 10 ? byte / 255 / 12.92 : ((byte / 255 + 0.055) / 1.055) ** 2.4;
  const light = (bytes, at) =>
    0.05 + 0.2126 * linear(bytes[at]) + 0.7152 * linear(bytes[at + 1]) + 0.0722 * linear(bytes[at + 2]);
  const ratios = [];
  for (let at = 0; at < first.length; at += 4) {
    if (first[at] === second[at] && first[at + 1] === second[at + 1] && first[at + 2] === second[at + 2]) continue;
    const ratio = light(first, at) / light(second, at);
    ratios.push(Math.max(ratio, 1 / ratio));
  }
  return ratios.sort((a, b) => b - a);
}

await withTab(async ({ send, run, waitFor, visit }) => {
  const count = selector => run(wanted => document.querySelectorAll(wanted).length, selector);

  async function press(selector) {
    await run(wanted => document.querySelector(wanted).focus(), selector);
    for (const type of ["keyDown", "keyUp"]) await send("Input.dispatchKeyEvent", { type, key: "Enter", text: "\r" });
  }

  async function pick(label) {
    await press(`[aria-label="${label}"]`);
    await waitFor(".picked");
  }

  // A picture of an element's part of the window, with or without that element.
  async function picture(selector, index, visibility = "") {
    const clip = await run(async (selector, index, visibility) => {
      const element = document.querySelectorAll(selector)[index];
      element.style.visibility = visibility;
      for (const animation of document.getAnimations()) animation.finish();
      const { x, y, width, height } = element.getBoundingClientRect(), margin = element.closest("svg") ? 3 : 0;
      return { x: x - margin, y: y - margin, width: width + 2 * margin, height: height + 2 * margin, scale: 1 };
    }, selector, index, visibility);
    return (await send("Page.captureScreenshot", { clip, optimizeForSpeed: true })).data;
  }

  // Edges are blurred, so a mark is judged by the clearest fifth of the pixels that it paints.
  async function expectSeen(scene, selector, wanted, least) {
    const found = await count(selector);
    expect(found === wanted, `${scene}: there are ${found} of ${selector}, and not ${wanted}`);
    let worst = Infinity;
    for (let index = 0; index < found; index++) {
      const ratios = await run(differences, await picture(selector, index, "hidden"), await picture(selector, index));
      worst = Math.min(worst, ratios[Math.floor(ratios.length / 5)] ?? 1);
    }
    expect(worst >= least, `${scene}: ${selector} has a contrast of ${worst.toFixed(1)}, and needs ${least}`);
  }

  async function expectKey(scene) {
    const shades = [":not(.away, .now)", ".away:not(.now)", ".now"], pictures = [];
    for (const shade of shades) {
      const mark = `.shades .chip${shade}:first-child`;
      await expectSeen(scene, mark, 1, markContrast);
      pictures.push(await picture(mark, 0));

      const looks = await run(selector => [...document.querySelectorAll(selector)].map(chip => {
        const { background, border, borderRadius, boxShadow, outline } = getComputedStyle(chip);
        return [background, border, borderRadius, boxShadow, outline].join();
      }), `.chip${shade}`);
      expect(await count(`.journey .chip${shade}`) > 0 && new Set(looks).size === 1,
        `${scene}: the journeys don't use the key's mark for .chip${shade}`);
    }

    // A mark has about 900 pixels.
    for (const [a, b] of [[0, 1], [0, 2], [1, 2]]) {
      const ratios = await run(differences, pictures[a], pictures[b]);
      expect(ratios.filter(ratio => ratio >= markContrast).length >= 150,
        `${scene}: the key's marks ${a + 1} and ${b + 1} look alike`);
    }
  }

  await send("Emulation.setDeviceMetricsOverride", { width: 1280, height: 800, deviceScaleFactor: 2, mobile: false });
  for (const scheme of ["light", "dark"]) {
    const media = { "forced-colors": "active", "prefers-color-scheme": scheme, "prefers-reduced-motion": "reduce" };
    await send("Emulation.setEmulatedMedia", { features: Object.entries(media).map(([name, value]) => ({ name, value })) });

    await visit("/?act=hot-potato");
    await pick("Ada, beat 2");
    await expectSeen(scheme, ".offered .throw .ring", 9, markContrast);
    await expectSeen(scheme, ".beat tspan", 6, textContrast);

    await visit("/?act=give-it-back");
    await expectKey(scheme);
  }
});
