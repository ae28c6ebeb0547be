#!/usr/bin/env node
// The evening, when the request for the worker's script goes wrong.
import assert from "node:assert/strict";
import { test } from "node:test";
import { setTimeout as sleep } from "node:timers/promises";
import { inHouse } from "./support/chromium.mjs";

const answer = (response, script) => response.end(script);
const stall = () => {};
const stallHalfway = (response, script) => response.write(script.subarray(0, script.length / 2));
const refuse = (response) => response.destroy();

// Treats each request in its turn, and any more as the last.
const inTurn = (...turns) => (...request) => (turns.length > 1 ? turns.shift() : turns[0])(...request);

const way = `document.querySelector(".way")?.getAttribute("d")`;
const par = `document.querySelectorAll(".score dd")[1].textContent`;

test("a stalled request holds up one doorbell, and nothing after it", () =>
  inHouse(832, stall, async (tab) => {
    await tab.key("keyDown", "ArrowRight");
    await tab.says(60, "The table is down.");
    await tab.key("keyUp", "ArrowRight");
    await tab.says(7, "Aunt Mabel and Gus are here");
    await tab.says(0, "What about the kitchen?");
    assert.equal(await tab.run(par), "0");

    await tab.click("Grandma, steer");
    await tab.says(3, "Grandma has helped");
    await tab.says(60, "The table is down.");
    await tab.says(3.5, "Ding dong!");
  }));

test("a stalled request doesn't stop Grandma showing her way", () =>
  inHouse(832, stall, async (tab) => {
    await tab.click("Show me how");
    await tab.until(7, way);
  }));

// This leaves her own way, so that she has to search.
async function stray(tab) {
  for (const type of ["keyDown", "keyUp"]) await tab.key(type, "ArrowUp");
}

// An impatient player asks every second, which mustn't begin the wait again.
async function wayAfterStraying(tab, seconds) {
  await stray(tab);
  for (let asked = 1; asked <= seconds && !(await tab.run(way)); asked++) {
    await tab.click("Show me how");
    await tab.until(1, way).catch(() => {});
  }

  return tab.run(way);
}

test("however the request goes wrong, Grandma soon shows the way that she would have", async () => {
  const usual = await inHouse(832, answer, (tab) => wayAfterStraying(tab, 30));
  assert.ok(usual);
  for (const fault of [stallHalfway, refuse, inTurn(refuse, stall)]) {
    assert.equal(await inHouse(832, fault, (tab) => wayAfterStraying(tab, 6)), usual);
  }
});

// From now on, a worker takes this much longer over any job that's big enough to be a search.
const slowSearches = (seconds) => `{
  const post = Worker.prototype.postMessage;
  Worker.prototype.postMessage = function (job) {
    const isSearch = JSON.stringify(job).length > 1000;
    setTimeout(() => post.call(this, job), isSearch ? ${seconds * 1000} : 0);
  };
}`;

async function expectSlowSearch(tab, seconds) {
  await tab.run(slowSearches(seconds));
  await stray(tab);
  await tab.click("Show me how");
  await sleep(seconds * 1000 - 300);
  await tab.says(0, "Grandma is sizing it up");
}

test("a slow search isn't cut short", () =>
  inHouse(832, answer, async (tab) => {
    await expectSlowSearch(tab, 6);
    await tab.until(30, way);
  }));

// Stopping a search ends its worker, so the next one needs the script again.
test("a later request that stalls doesn't stop Grandma either", () =>
  inHouse(832, inTurn(answer, stall), async (tab) => {
    await expectSlowSearch(tab, 2);
    assert.ok(await wayAfterStraying(tab, 6));
  }));

test("a script that comes late is used from then on", () => {
  let answerNow;
  const holdBack = (...request) => (answerNow = () => answer(...request));
  return inHouse(832, inTurn(holdBack, stall), async (tab) => {
    assert.ok(await wayAfterStraying(tab, 6));
    answerNow();
    await sleep(1500);
    await expectSlowSearch(tab, 1.5);
    await tab.until(30, way);
  });
});
