#!/usr/bin/env node
// If the browser won't copy a link, the page shows it instead, and covers and moves nothing.
import assert from "node:assert/strict";
import { withTab } from "./chromium.mjs";

await withTab(async ({ send, run, visit }) => {
  const controls = () => run(() => [...document.querySelectorAll(".app :is(a, button, .chart)")].map(control => {
    const { left, top, right, bottom } = control.getBoundingClientRect();
    return { left, top, right, bottom };
  }));

  for (const width of [340, 1280]) {
    await send("Emulation.setDeviceMetricsOverride", { width, height: 800, deviceScaleFactor: 1, mobile: false });
    await visit("/?pattern=3_3");
    const before = await controls();
    const message = await run(async () => {
      navigator.clipboard.writeText = () => Promise.reject(new DOMException("Refused", "NotAllowedError"));
      document.execCommand = () => false;
      document.querySelector(".tools button").click();
      for (let tries = 0; tries < 600; tries++) {
        await new Promise(resolve => setTimeout(resolve, 50));
        const found = [...document.querySelectorAll("[role=status], [aria-live]")]
          .find(region => region.textContent.includes(`The link is ${location.origin}/?pattern=3-3-3-3_3-3-3-3`));
        if (found) return found.getBoundingClientRect().toJSON();
      }
    });

    assert(message?.height > 0, `at ${width}, the link isn't shown`);
    const isCovered = box =>
      box.left < message.right && message.left < box.right && box.top < message.bottom && message.top < box.bottom;
    assert(!before.some(isCovered), `at ${width}, the message covers a control`);
    assert.deepEqual(await controls(), before, `at ${width}, the controls changed`);
  }
});
