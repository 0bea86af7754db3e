#!/usr/bin/env node
// Works the crew's screens in Chromium, halfway through a move of 2,000 boxes, and times each step.
import assert from "node:assert/strict";
import { writeFileSync } from "node:fs";
import { call, login, withServer } from "./built_server.mjs";
import { chromium, withTab } from "./chromium.mjs";

const range = (first, last) => Array.from({ length: last - first + 1 }, (_, i) => first + i);
const labeled = (label) => `[aria-label="${label}"]`;
const [rooms, boxes] = [[], []]; // their ids, by number

// Box N belongs in room N % 100. Loads 1 to 50 have delivered the first 1,000, of which the first
// 100 are missing, and load 51 is empty.
async function moveHalfTheOffice() {
  for (const n of range(0, 99)) {
    rooms[n] = await call("rooms/add", { details: { name: `Room ${n}`, floor: "" } });
  }
  for (const batch of range(0, 99)) {
    const numbers = range(batch * 20 + 1, batch * 20 + 20);
    await Promise.all(numbers.map(pack));
    if (batch < 50) await deliver(numbers);
  }
  for (const row of (await call("boxes/mine")).slice(0, 100)) {
    await call("verdicts/report_missing", { seen: row.standing });
  }
  await call("loads/start", { cart: "" });
}

async function pack(number) {
  const label = { number, room_id: rooms[number % 100] };
  boxes[number] = await call("boxes/add", { label, contents: "" });
}

async function deliver(numbers) {
  const load = await call("loads/start", { cart: "" });
  const carry = async (n) => {
    const seen = { load, box_id: boxes[n], room_id: null };
    await call("loads/set_aboard", { box_id: boxes[n], load, is_aboard: true });
    await call("loads/record_room", { seen, room_id: rooms[n % 100] });
  };
  await Promise.all(numbers.map(carry));
  await call("loads/close", { seen: { load, unrecorded: [] } });
}

const steps = {
  async "sign in, and see the rooms"(tab) {
    await tab.visit("/rooms");
    await tab.type("[name=email]", login.email);
    await tab.type("[name=password]", login.password);
    await tab.click("form .primary");
    await tab.expectTexts(".legend dt", ["Delivered", "Packed", "Missing"]);
    await tab.expectTexts(".legend dd", ["900", "1000", "100"]);
    await tab.expectCount(".pieces a", 2000);
  },
  async "open a room"(tab) {
    await tab.click(`[href="/rooms/${rooms[7]}"]`);
    await tab.expectTexts(".boxes .carton", range(0, 19).map((i) => `${i * 100 + 7}`));
  },
  async "list the loads"(tab) {
    await tab.click('nav [href="/loads"]');
    await tab.expectTexts("li strong", ["No boxes yet", ...Array(50).fill("20 boxes")]);
  },
  async "open the checklist"(tab) {
    await tab.click('[href="/loads/51"]');
    await tab.expectCount(labeled("Box 1"), 1);
    const drawn = await tab.query(".ticks li", (all) => all.length);
    assert.ok(drawn < 100, `${drawn} of its 1,100 rows are drawn, and not just those in sight`);
  },
  async "scroll to its last box, and tick it"(tab) {
    const scrollDown = (all) => (scrollTo(0, document.body.scrollHeight), all.length);
    await tab.waitFor(labeled("Box 2000"), scrollDown, 1);
    await tab.click(labeled("Box 2000"));
    await tab.expectTexts("[role=tab]", ["Load the cart (1)", "Drop off (0 of 1)"]);
  },
  async "find boxes by room"(tab) {
    await tab.type(labeled("Find a box"), "Room 57");
    await tab.expectTexts(".ticks li:has([aria-label='Box 57']) strong", ["For Room 57"]);
    await tab.expectCount(labeled("Box 1"), 0);
  },
  async "find boxes by number"(tab) {
    await tab.type(labeled("Find a box"), "150");
    await tab.expectTexts(".ticks .carton", [150, ...range(1500, 1509)].map(String));
  },
  async "tick ten in a row"(tab) {
    for (const n of range(1500, 1509)) await tab.click(labeled(`Box ${n}`));
    await tab.expectTexts("[role=tab]", ["Load the cart (11)", "Drop off (0 of 11)"]);
  },
  async "drop all eleven off"(tab) {
    await tab.click("[role=tab][aria-selected=false]");
    for (const n of [...range(1500, 1509), 2000]) await tab.click(labeled(`Left here: box ${n}`));
    await tab.expectTexts("[role=tab]", ["Load the cart (11)", "Drop off (11 of 11)"]);
  },
  async "close the load"(tab) {
    await tab.click(".heading .primary");
    await tab.expectTexts("li strong", ["11 boxes", ...Array(50).fill("20 boxes")]);
  },
  async "open the table of boxes"(tab) {
    await tab.click('nav [href="/boxes"]');
    await tab.expectTexts(".row-link", range(1, 25).map(String));
  },
  async "sort it by room"(tab) {
    await tab.choose("main select:has([value='-room'])", "-room");
    const [last, next] = [99, 98].map((n) => range(0, 19).map((i) => `${i * 100 + n}`));
    await tab.expectTexts(".row-link", [...last, ...next.slice(0, 5)]);
  },
  async "search the table"(tab) {
    await tab.type("main [type=search]", "1503");
    await tab.expectTexts(".row-link", ["1503"]);
  },
  async "report that box missing"(tab) {
    await tab.click(".row-link");
    await tab.click(labeled("It's missing: box 1503"));
    await tab.expectTexts(".leads h3", [0, 1, 2, 4, 5, 6, 7, 8, 9].map((n) => `Room ${n}`));
    await tab.expectTexts(".leads li:first-child .carton", ["1500", "2000"]);
  },
  async "list the missing boxes"(tab) {
    await tab.click('nav [href="/missing"]');
    await tab.expectTexts(".report .carton", [...range(1, 100), 1503].map(String));
    await tab.expectTexts(".report:first-child li strong", range(2, 20).map((n) => `Room ${n}`));
  },
};

if (chromium) {
  await withServer(async () => {
    await moveHalfTheOffice();
    await withTab((tab) => tab.takeSteps(steps));
  });
} else {
  writeFileSync(process.env.SKIP_FILE, "Chromium isn't on the PATH.");
}
