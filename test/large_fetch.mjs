#!/usr/bin/env node
// Works "To fetch" in Chromium with 2,000 boxes on it, in 100 rooms and then in one. It then confirms
// them all by their numbers, and times each step.
import assert from "node:assert/strict";
import { labeled, workScreens } from "./chromium.mjs";
import { addRooms, forEveryBox, pack, range, rooms, see } from "./large_office.mjs";

// Every box belongs in room 100, and box N has been seen in room N % 100.
async function scatterTheOffice() {
  await addRooms(101);
  await forEveryBox(async (number) => {
    await pack(number, 100);
    await see(number, number % 100);
  });
}

async function scrollToBox(tab, number) {
  await tab.scrollDownTo(labeled(`Box ${number}, for Room 100`));
  await tab.expectFewDrawn(".stray");
}

async function takeAll(tab, room) {
  await tab.click(labeled(`Take them all from ${room}`));
  await tab.click("dialog .primary");
}

// Types wherever the focus is, since the form has to leave that in the number's field.
async function sendNumber(tab, number, answer) {
  await tab.send("Input.insertText", { text: `${number}` });
  await tab.click("form .primary");
  await tab.expectTexts("main .alert", [answer]);
  await tab.waitFor("[name=number]:focus", (all) => all.map((it) => it.value), [""]);
}

const steps = {
  async "sign in, and see the list"(tab) {
    await tab.signInAt("/fetch");
    await tab.expectTexts("h1 + p", ["2,000 boxes in 100 rooms"]);
  },
  "scroll to the last room's last box": (tab) => scrollToBox(tab, 1999),
  async "find a room"(tab) {
    await tab.type(labeled("Find a room"), "Room 57");
    await tab.expectTexts(".pickup h2", ["Room 57"]);
  },
  async "take its boxes"(tab) {
    await takeAll(tab, "Room 57");
    await tab.expectTexts(".haul h2", ["20 boxes ticked onto load 1"]);
    await tab.click(".haul .primary");
    await tab.expectTexts("h1 + p", ["1,980 boxes in 99 rooms"]);
  },
  async "follow 2,000 sightings in one room"(tab) {
    await tab.type(labeled("Find a room"), "Room");
    await forEveryBox((number) => see(number, 0));
    await tab.expectTexts("h1 + p", ["2,000 boxes in 1 room"]);
  },
  "scroll to its last box": (tab) => scrollToBox(tab, 2000),
  async "take them all"(tab) {
    await takeAll(tab, "Room 0");
    await tab.expectTexts(".haul h2", ["1,980 boxes ticked onto load 2"]);
    await tab.expectTexts(".haul .carton", range(0, 19).map((i) => `${i * 100 + 57}`));
    await tab.expectTexts("h1 + p", ["20 boxes in 1 room"]);
  },
  async "choose their own room on the form"(tab) {
    await tab.visit("/stray");
    await tab.choose("[name=room_id]", rooms[100]);
    await tab.type("[name=number]", "");
  },
  async "send ten numbers in a row"(tab) {
    for (const n of range(1, 10)) await sendNumber(tab, n, `Box ${n} is confirmed found in Room 100.`);
  },
  async "send all 2,000"(tab) {
    await forEveryBox(async (number) => {
      assert.equal(await see(number, 100), number <= 10 ? "already_confirmed" : "confirmed");
    });
    await tab.click('nav [href="/rooms"]');
    await tab.expectTexts("h1 + p", ["1 of 1 complete"]);
  },
};

await workScreens(scatterTheOffice, steps);
