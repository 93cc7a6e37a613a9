// Prints sheets from the built server's Kitchen screen. Each is handed to the page in place of the
// server's reply, since that server goes by the real clock, and so can't be taken past noon.
import { spawn } from "node:child_process";
import { once } from "node:events";
import { writeFileSync } from "node:fs";
import { resolve } from "node:path";
import { setTimeout as sleep } from "node:timers/promises";
import { openTab } from "./chromium.mjs";
import { readPages } from "./pdf.mjs";

const host = { email: "host@example.com", password: "a-password" };
export const margin = 0.4; // All of a paper's sizes are in inches.

// Calls `use` with a function that prints a sheet on a paper, and returns the pages.
export async function withPrinter(use) {
  const tab = await openTab(resolve("profile"));
  if (!tab) return writeFileSync(process.env.SKIP_FILE, "there's no Chromium");
  const server = spawn(process.env.PROGRAM, {
    env: { ...process.env, ADMIN_EMAIL: host.email, ADMIN_PASSWORD: host.password },
    stdio: "ignore",
  });
  const stopped = once(server, "exit");
  process.on("exit", () => server.kill()); // in case of an error that nothing catches

  try {
    await openKitchen(tab);
    await use(async (sheet, paper) => {
      await show(tab, sheet);
      return print(tab, paper);
    });
  } finally {
    server.kill();
    await Promise.all([tab.close(), stopped]);
  }
}

async function until(what, isDone) {
  for (let tries = 0; tries < 3000; tries++) {
    if (await isDone().catch(() => false)) return;
    await sleep(20);
  }

  throw new Error(`gave up waiting for ${what}`);
}

async function openKitchen(tab) {
  const url = process.env.URL;
  await until("the server", async () => (await fetch(`${url}/healthz`)).ok);
  const signedIn = await fetch(`${url}/_calls/account/sign_in`, {
    method: "POST",
    headers: { "content-type": "application/json", "idempotency-key": crypto.randomUUID() },
    body: JSON.stringify(host),
  });
  const [name, value] = signedIn.headers.getSetCookie()[0].split(/[=;]/);
  await tab.send("Network.setCookie", { name, value, url, secure: name.startsWith("__") });

  // The call that follows changes is never answered, or it would bring back the server's own sheet.
  const patterns = ["*/_calls/kitchen/sheet*", "*/_calls/live*"];
  await tab.send("Fetch.enable", { patterns: patterns.map((urlPattern) => ({ urlPattern })) });
  let hasStarted = false;
  tab.on("Fetch.requestPaused", () => (hasStarted = true));
  await tab.send("Page.navigate", { url: `${url}/kitchen` });
  await until("the page", async () => hasStarted);
}

// Each sheet is for the week after the last, so pressing "Next week" asks for it.
async function show(tab, sheet) {
  tab.on("Fetch.requestPaused", ({ requestId, request }) => {
    if (request.url.includes("/_calls/live")) return;
    const date = JSON.parse(request.postData).wanted;
    const week = [{ date, portions: sheet.portions, pot_count: sheet.pot_count, waiting: 0 }];
    tab.send("Fetch.fulfillRequest", {
      requestId,
      responseCode: 200,
      responseHeaders: [{ name: "content-type", value: "application/json" }],
      body: Buffer.from(JSON.stringify({ ...sheet, date, week })).toString("base64"),
    });
  });

  await tab.evaluate(`
    window.lastBanner = document.querySelector(".banner");
    document.querySelector("[aria-label='Next week']").click();
  `);
  await until("the sheet", () => tab.evaluate("!lastBanner.isConnected"));
}

async function print(tab, paper) {
  const { data } = await tab.send("Page.printToPDF", {
    paperWidth: paper.width,
    paperHeight: paper.height,
    marginTop: margin,
    marginBottom: margin,
    marginLeft: margin,
    marginRight: margin,
    generateTaggedPDF: false,
  });
  return readPages(Buffer.from(data, "base64"));
}
