// Drives one tab of Chromium by its DevTools protocol, over a pipe.
import { spawn } from "node:child_process";
import { once } from "node:events";

// Returns null if there's no Chromium.
export async function openTab(profileFolder) {
  const chromium = spawn(
    process.env.CHROME ?? process.env.CHROME_PATH ?? "chromium",
    ["--headless", "--no-sandbox", "--remote-debugging-pipe", `--user-data-dir=${profileFolder}`],
    { stdio: ["ignore", "ignore", "ignore", "pipe", "pipe"] },
  );
  try {
    await once(chromium, "spawn");
  } catch (error) {
    if (error.code === "ENOENT") return null;
    throw error;
  }

  const [requests, replies] = chromium.stdio.slice(3);
  const unanswered = new Map();
  const listeners = new Map();
  let lastId = 0;
  let unread = "";
  replies.setEncoding("utf8").on("data", (chunk) => {
    const messages = (unread + chunk).split("\0");
    unread = messages.pop();
    for (const message of messages.map((text) => JSON.parse(text))) {
      if (message.id) unanswered.get(message.id)(message);
      else listeners.get(message.method)?.(message.params);
    }
  });

  async function send(method, params = {}, sessionId = undefined) {
    const id = ++lastId;
    requests.write(`${JSON.stringify({ id, method, params, sessionId })}\0`);
    const { result, error } = await new Promise((resolve) => unanswered.set(id, resolve));
    unanswered.delete(id);
    if (error) throw new Error(`${method}: ${error.message}`);
    return result;
  }

  const { targetId } = await send("Target.createTarget", { url: "about:blank" });
  const { sessionId } = await send("Target.attachToTarget", { targetId, flatten: true });
  return {
    send: (method, params) => send(method, params, sessionId),
    on: (event, listener) => listeners.set(event, listener),
    async evaluate(expression) {
      const params = { expression, awaitPromise: true, returnByValue: true };
      const { result, exceptionDetails } = await send("Runtime.evaluate", params, sessionId);
      if (exceptionDetails) throw new Error(result.description);
      return result.value;
    },
    async close() {
      requests.end();
      await once(chromium, "exit");
    },
  };
}
