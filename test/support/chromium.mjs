// Drives the built site in Chromium, for what a page test can't do: it has no real workers.
import { spawn } from "node:child_process";
import { once } from "node:events";
import fs from "node:fs";
import http from "node:http";
import os from "node:os";
import path from "node:path";
import { setTimeout as sleep } from "node:timers/promises";

const types = { ".html": "text/html", ".js": "text/javascript", ".svg": "image/svg+xml" };

// Nothing is cached, so each new worker asks for its script.
function serve(onWorkerScript) {
  return http.createServer((request, response) => {
    const name = request.url.split("?")[0].replace(/\/$/, "/index.html");
    const file = path.join(process.env.SITE, name);
    if (!fs.existsSync(file)) return response.writeHead(404).end();
    response.setHeader("content-type", types[path.extname(file)]);
    response.setHeader("cache-control", "no-store");
    if (request.headers["sec-fetch-dest"] !== "worker") return response.end(fs.readFileSync(file));
    onWorkerScript(response, fs.readFileSync(file));
  });
}

function launch(profile) {
  const program = process.env.CHROME_PATH ?? process.env.CHROME ?? "chromium";
  const flags = ["--headless", "--remote-debugging-pipe", `--user-data-dir=${profile}`];
  if (process.getuid() === 0) flags.push("--no-sandbox");
  const browser = spawn(program, flags, { stdio: ["ignore", "ignore", "ignore", "pipe", "pipe"] });
  const answers = [];
  let unread = "";
  browser.stdio[4].setEncoding("utf8").on("data", (text) => {
    const messages = (unread + text).split("\0");
    unread = messages.pop();
    for (const { id, result } of messages.map((each) => JSON.parse(each))) answers[id]?.(result);
  });

  const send = (method, params, sessionId) => new Promise((answer) => {
    const id = answers.push(answer) - 1;
    browser.stdio[3].write(JSON.stringify({ id, method, params, sessionId }) + "\0");
  });
  return { browser, send };
}

// Opens a house with nothing stored. `onWorkerScript` answers each request for the worker's script.
export async function inHouse(number, onWorkerScript, steps) {
  const server = serve(onWorkerScript).listen(0, "127.0.0.1");
  const profile = fs.mkdtempSync(path.join(os.tmpdir(), "table-leaf-"));
  const { browser, send } = launch(profile);
  try {
    const { targetId } = await send("Target.createTarget", { url: "about:blank" });
    const { sessionId } = await send("Target.attachToTarget", { targetId, flatten: true });
    const tab = {
      async run(expression) {
        const params = { expression, returnByValue: true };
        return (await send("Runtime.evaluate", params, sessionId))?.result.value;
      },
      async until(seconds, expression) {
        const deadline = performance.now() + seconds * 1000;
        while (!(await tab.run(expression))) {
          if (performance.now() > deadline) throw new Error(`after ${seconds} s, not ${expression}`);
          await sleep(50);
        }
      },
      says: (seconds, text) => tab.until(seconds, `document.body.innerText.includes("${text}")`),
      click: (label) => tab.run(
        `[...document.querySelectorAll("button")].find((b) => b.textContent === "${label}").click()`,
      ),
      key: (type, code) => send("Input.dispatchKeyEvent", { type, code, key: code }, sessionId),
    };

    const url = `http://127.0.0.1:${server.address().port}/?house=${number}`;
    await send("Page.navigate", { url }, sessionId);
    await tab.says(60, "Just the four of us.");
    return await steps(tab);
  } finally {
    send("Browser.close");
    await once(browser, "exit");
    server.close().closeAllConnections();
    fs.rmSync(profile, { recursive: true, maxRetries: 10 });
  }
}
