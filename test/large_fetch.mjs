#!/usr/bin/env node
// Works "To fetch" in Chromium with 2,000 boxes on it, in 100 rooms and then in one. It then confirms
// them all by their numbers, and times each step.
import assert from "node:assert/strict";
import { writeFileSync } from "node:fs";
import { call, login, withServer } from "./built_server.mjs";
import { chromium, withTab } from "./chromium.mjs";

const range = (first, last) => Array.from({ length: last - first + 1 }, (_, i) => first + i);
const labeled = (label) => `[aria-label="${label}"]`;
const rooms = []; // their ids, by number

async function forEveryBox(work) {
  for (const batch of range(0, 99)) {
    await Promise.all(range(batch * 20 + 1, batch * 20 + 20).map(work));
  }
}

// Every box belongs in room 100, and box N has been seen in room N % 100.
async function scatterTheOffice() {
  for (const n of range(0, 100)) {
    rooms[n] = await call("rooms/add", { details: { name: `Room ${n}`, floor: "" } });
  }
  await forEveryBox(async (number) => {
    await call("boxes/add", { label: { number, room_id: rooms[100] }, contents: "" });
    await call("sightings/report", { number, room_id: rooms[number % 100] });
  });
}

async function scrollToBox(tab, number) {
  const scrollDown = (all) => (scrollTo(0, document.body.scrollHeight), all.length);
  await tab.waitFor(labeled(`Box ${number}, for Room 100`), scrollDown, 1);
  const drawn = await tab.query(".stray", (all) => all.length);
  assert.ok(drawn < 100, `${drawn} rows are drawn, and not just those in sight`);
}

async function takeAll(tab, room) {
  await tab.click(labeled(`Take them all from ${room}`));
  await tab.click("dialog .primary");
}

// Types wherever the focus is, since the form has to leave that in the number's field.
async function sendNumber(tab, number, answer) {
  await tab.send("Input.insertText", { text: `${number}` });
  await tab.click("form .primary");
  await tab.expectTexts("main .alert", [answer]);
  await tab.waitFor("[name=number]:focus", (all) => all.map((it) => it.value), [""]);
}

const steps = {
  async "sign in, and see the list"(tab) {
    await tab.visit("/fetch");
    await tab.type("[name=email]", login.email);
    await tab.type("[name=password]", login.password);
    await tab.click("form .primary");
    await tab.expectTexts("h1 + p", ["2,000 boxes in 100 rooms"]);
  },
  "scroll to the last room's last box": (tab) => scrollToBox(tab, 1999),
  async "find a room"(tab) {
    await tab.type(labeled("Find a room"), "Room 57");
    await tab.expectTexts(".pickup h2", ["Room 57"]);
  },
  async "take its boxes"(tab) {
    await takeAll(tab, "Room 57");
    await tab.expectTexts(".haul h2", ["20 boxes ticked onto load 1"]);
    await tab.click(".haul .primary");
    await tab.expectTexts("h1 + p", ["1,980 boxes in 99 rooms"]);
  },
  async "follow 2,000 sightings in one room"(tab) {
    await tab.type(labeled("Find a room"), "Room");
    await forEveryBox((number) => call("sightings/report", { number, room_id: rooms[0] }));
    await tab.expectTexts("h1 + p", ["2,000 boxes in 1 room"]);
  },
  "scroll to its last box": (tab) => scrollToBox(tab, 2000),
  async "take them all"(tab) {
    await takeAll(tab, "Room 0");
    await tab.expectTexts(".haul h2", ["1,980 boxes ticked onto load 2"]);
    await tab.expectTexts(".haul .carton", range(0, 19).map((i) => `${i * 100 + 57}`));
    await tab.expectTexts("h1 + p", ["20 boxes in 1 room"]);
  },
  async "choose their own room on the form"(tab) {
    await tab.visit("/stray");
    await tab.choose("[name=room_id]", rooms[100]);
    await tab.type("[name=number]", "");
  },
  async "send ten numbers in a row"(tab) {
    for (const n of range(1, 10)) await sendNumber(tab, n, `Box ${n} is confirmed found in Room 100.`);
  },
  async "send all 2,000"(tab) {
    await forEveryBox(async (number) => {
      const outcome = await call("sightings/report", { number, room_id: rooms[100] });
      assert.equal(outcome, number <= 10 ? "already_confirmed" : "confirmed");
    });
    await tab.click('nav [href="/rooms"]');
    await tab.expectTexts("h1 + p", ["1 of 1 complete"]);
  },
};

if (chromium) {
  await withServer(async () => {
    await scatterTheOffice();
    await withTab((tab) => tab.takeSteps(steps));
  });
} else {
  writeFileSync(process.env.SKIP_FILE, "Chromium isn't on the PATH.");
}
