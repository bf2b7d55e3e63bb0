// Opens the built page in Chromium, over its debugging pipe. Stet's page tests can't turn on a
// high-contrast theme, or read the window's pixels.
import { spawn } from "node:child_process";
import { once } from "node:events";
import { mkdtemp, readFile, rm } from "node:fs/promises";
import { createServer } from "node:http";
import { tmpdir } from "node:os";
import { extname, join } from "node:path";

const types = { ".html": "text/html", ".js": "text/javascript", ".svg": "image/svg+xml" };

async function serve(site) {
  const server = createServer(async (request, response) => {
    const path = new URL(request.url, "http://site").pathname.replace(/\/$/, "/index.html");
    const body = await readFile(join(site, path)).catch(() => null);
    response.writeHead(body ? 200 : 404, { "content-type": types[extname(path)] ?? "text/plain" });
    response.end(body);
  });

  await once(server.listen(0, "127.0.0.1"), "listening");
  return server;
}

// Returns a function that sends one command, and waits for its answer.
function connect(chromium) {
  const waiting = new Map();
  let lastId = 0, unread = "";
  chromium.stdio[4].setEncoding("utf8").on("data", chunk => {
    const messages = (unread + chunk).split("\0");
    unread = messages.pop();
    for (const { id, result, error } of messages.map(message => JSON.parse(message))) {
      if (error) waiting.get(id).reject(new Error(error.message));
      else waiting.get(id)?.resolve(result);
      waiting.delete(id);
    }
  });

  chromium.on("exit", () => waiting.forEach(call => call.reject(new Error("Chromium stopped"))));
  return (method, params = {}, sessionId) => new Promise((resolve, reject) => {
    waiting.set(++lastId, { resolve, reject });
    chromium.stdio[3].write(JSON.stringify({ id: lastId, method, params, sessionId }) + "\0");
  });
}

export async function openTab(site) {
  const server = await serve(site);
  const profile = await mkdtemp(join(tmpdir(), "pearl-"));
  const flags = ["--headless", "--remote-debugging-pipe", `--user-data-dir=${profile}`];
  if (process.env.STET_NO_BROWSER_SANDBOX === "1") flags.push("--no-sandbox");
  const chromium = spawn(process.env.CHROME_PATH ?? "chromium", [...flags, "--hide-scrollbars"], {
    stdio: ["ignore", "ignore", "ignore", "pipe", "pipe"],
  });

  const sendToBrowser = connect(chromium);
  const { targetId } = await sendToBrowser("Target.createTarget", { url: "about:blank" });
  const { sessionId } = await sendToBrowser("Target.attachToTarget", { targetId, flatten: true });
  const send = (method, params) => sendToBrowser(method, params, sessionId);

  // Calls a function in the page, so it can use nothing but its arguments.
  async function run(inPage, ...args) {
    const { result, exceptionDetails } = await send("Runtime.evaluate", {
      expression: `(${inPage})(...${JSON.stringify(args)})`,
      awaitPromise: true,
      returnByValue: true,
    });

    if (exceptionDetails) throw new Error(result.description);
    return result.value;
  }

  const settle = () => run(async () => {
    do await new Promise(requestAnimationFrame);
    while (!document.querySelector("h2") || document.getAnimations().length > 0);
  });

  return {
    send,
    run,

    // The theme is "dark", "light" or "none".
    async setTheme(theme) {
      await send("Emulation.setEmulatedMedia", {
        features: [
          { name: "forced-colors", value: theme === "none" ? "none" : "active" },
          { name: "prefers-color-scheme", value: theme === "light" ? "light" : "dark" },
          { name: "prefers-reduced-motion", value: "reduce" },
        ],
      });

      await settle();
    },

    resize(width, height, deviceScaleFactor = 1) {
      const metrics = { width, height, deviceScaleFactor, mobile: false };
      return send("Emulation.setDeviceMetricsOverride", metrics);
    },

    // Loads the page on this save, or else on none.
    async open(save = null) {
      const origin = `http://127.0.0.1:${server.address().port}`;
      await send("Page.navigate", { url: `${origin}/pearl.svg` });
      await run(save => (save ? localStorage.setItem("pearl", save) : localStorage.clear()), save);
      await send("Page.navigate", { url: origin });
      await settle();
    },

    // Presses each button by its label, and leaves nothing focused or pointed at.
    async press(...labels) {
      for (const label of labels) {
        await run(label => {
          const button = [...document.querySelectorAll("button:enabled")]
            .find(it => (it.ariaLabel ?? it.innerText) === label);
          if (!button) throw new Error(`There's no "${label}" to press`);
          button.click();
        }, label);
        await settle();
      }

      await run(() => document.activeElement.blur());
    },

    async close() {
      await Promise.all([once(chromium, "exit"), sendToBrowser("Browser.close").catch(() => {})]);
      server.close();
      await rm(profile, { recursive: true, force: true, maxRetries: 5 });
    },
  };
}
