#!/usr/bin/env node
// The evening, when the request for the worker's script goes wrong.
import assert from "node:assert/strict";
import { test } from "node:test";
import { inHouse } from "./support/chromium.mjs";

const stall = () => {};

const way = `document.querySelector(".way")?.getAttribute("d")`;
const par = `document.querySelectorAll(".score dd")[1].textContent`;

test("a stalled request holds up one doorbell, and nothing after it", () =>
  inHouse(832, stall, async (tab) => {
    await tab.key("keyDown", "ArrowRight");
    await tab.says(60, "The table is down.");
    await tab.key("keyUp", "ArrowRight");
    await tab.says(7, "Aunt Mabel and Gus are here");
    await tab.says(0, "What about the kitchen?");
    assert.equal(await tab.run(par), "0");

    await tab.click("Grandma, steer");
    await tab.says(3, "Grandma has helped");
    await tab.says(60, "The table is down.");
    await tab.says(3.5, "Ding dong!");
  }));

test("a stalled request doesn't stop Grandma showing her way", () =>
  inHouse(832, stall, async (tab) => {
    await tab.click("Show me how");
    await tab.until(7, way);
  }));
