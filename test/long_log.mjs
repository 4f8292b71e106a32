#!/usr/bin/env node
// Gives one pouch a very long log, with a mismatch and a clue in every entry, and another a loan
// that's extended over and over. Nobody can remove those, so this fails if a query's time grows much
// faster than a log does.
import assert from "node:assert/strict";
import { spawn } from "node:child_process";
import { once } from "node:events";
import { request } from "node:http";
import { text } from "node:stream/consumers";
import { setTimeout as sleep } from "node:timers/promises";

const { PROGRAM, URL: site } = process.env;
const login = { email: "admin@example.com", password: "a-long-password-9" };
const details = { property: "1 Elm Street", hook: "A1", contents: "" };
const lentDetails = { ...details, hook: "A2" };
const tomorrow = Date.now() + 86_400_000;
const [shortLog, longLog] = [2_000, 16_000];
let cookie = "";

// `fetch` would take most of a minute over this many calls.
async function call(name, args = {}) {
  const headers = {
    "content-type": "application/json",
    "idempotency-key": crypto.randomUUID(),
    origin: site,
    cookie,
  };
  const sending = request(`${site}/_calls/${name}`, { method: "POST", headers });
  const [reply] = await once(sending.end(JSON.stringify(args)), "response");
  const body = await text(reply);
  assert(reply.statusCode < 300, `${name}: ${reply.statusCode} ${body}`);
  cookie ||= reply.headers["set-cookie"].map(it => it.split(";")[0]).join("; ");
  return body;
}

async function signIn() {
  for (let tries = 0; tries < 300; tries++) {
    if (await fetch(`${site}/healthz`).catch(() => false)) break;
    await sleep(100);
  }

  await call("account/sign_in", login);
}

async function lodge(details, fitted) {
  const client = JSON.parse(await call("people/list")).find(it => it.role === "client");
  return JSON.parse(await call("logbook/lodge", { client_id: client.id, details, fitted }));
}

async function growLog(id, from, to) {
  for (let count = from; count < to; count++) {
    const seen = { pouch_id: id, entry_count: count, details };
    await call("logbook/check_seal", { seen, found: { intact: `${count}`.padStart(20, "K") } });
  }
}

// Each entry has the longest texts that it may. To save time, this log is kept to a quarter of the
// other's length.
async function growLoan(id, from, to) {
  for (let count = from; count < to; count++) {
    const seen = { pouch_id: id, entry_count: count, details: lentDetails };
    const terms = { reason: "r".repeat(500), due: new Date(tomorrow + count).toISOString() };
    const loan = { ...terms, found: { intact: "2" }, holder: "h".repeat(100) };
    if (count === 1) await call("loans/sign_out", { seen, loan });
    else await call("loans/extend", { seen, extension: terms });
  }
}

// The best of several tries, since other work on the machine can only slow one down.
async function bestMs([name, args]) {
  let best = Infinity;
  for (let tries = 0; tries < 7; tries++) {
    const start = performance.now();
    await call(name, args);
    best = Math.min(best, performance.now() - start);
  }

  return Math.ceil(best);
}

const server = spawn(PROGRAM, {
  env: { ...process.env, ADMIN_EMAIL: login.email, ADMIN_PASSWORD: login.password, SMTP: "log" },
  stdio: "ignore",
  timeout: 300_000,
});
const stopped = once(server, "exit");

try {
  await signIn();
  await call("people/invite", { name: "Ann", email: "ann@example.com", role: "client" });
  const [id, lentId] = [await lodge(details, "1"), await lodge(lentDetails, "2")];
  const queries = [
    ["cabinet/list"],
    ["cabinet/round"],
    ["cabinet/keys_out"],
    ["history/of_pouch", { id }],
    ["history/of_pouch", { id: lentId }],
    ["mismatches/unexplained_count"],
    ["mismatches/list"],
  ];

  await Promise.all([growLog(id, 1, shortLog), growLoan(lentId, 1, shortLog / 4)]);
  const shortMs = new Map();
  for (const query of queries) shortMs.set(query, await bestMs(query));

  await Promise.all([growLog(id, shortLog, longLog), growLoan(lentId, shortLog / 4, longLog / 4)]);
  assert.equal(JSON.parse(await call("mismatches/list")).length, longLog - 1);
  const { clues } = JSON.parse(await call("history/of_pouch", { id }));
  assert.equal(Object.keys(clues).length, longLog - 1);
  for (const [query, before] of shortMs) {
    const after = await bestMs(query);
    const report = `${query[0]}: ${before} ms for ${shortLog} entries, ${after} ms for ${longLog}`;
    console.log(report);
    assert(after < 3 * (longLog / shortLog) * before + 100, report);
  }
} finally {
  server.kill();
  await stopped;
}
