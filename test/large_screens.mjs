#!/usr/bin/env node
// Works the crew's screens in Chromium, halfway through a move of 2,000 boxes, and times each step.
import { call } from "./built_server.mjs";
import { labeled, workScreens } from "./chromium.mjs";
import {
  addRooms, batches, carry, pack, range, reportFirstMissing, rooms, startLoad,
} from "./large_office.mjs";

// Box N belongs in room N % 100. Loads 1 to 50 have delivered the first 1,000, of which the first
// 100 are missing, and load 51 is empty.
async function moveHalfTheOffice() {
  await addRooms(100);
  for (const [batch, numbers] of batches.entries()) {
    await Promise.all(numbers.map((n) => pack(n, n % 100)));
    if (batch < 50) await deliver(numbers);
  }
  await reportFirstMissing(100);
  await startLoad();
}

async function deliver(numbers) {
  const load = await startLoad();
  await Promise.all(numbers.map((n) => carry(n, load, n % 100)));
  await call("loads/close", { seen: { load, unrecorded: [] } });
}

const steps = {
  async "sign in, and see the rooms"(tab) {
    await tab.signInAt("/rooms");
    await tab.expectTexts(".legend dt", ["Delivered", "Packed", "Missing"]);
    await tab.expectTexts(".legend dd", ["900", "1000", "100"]);
    await tab.expectCount(".pieces a", 2000);
  },
  async "open a room"(tab) {
    await tab.click(`[href="/rooms/${rooms[7]}"]`);
    await tab.expectTexts(".boxes .carton", range(0, 19).map((i) => `${i * 100 + 7}`));
  },
  async "list the loads"(tab) {
    await tab.click('nav [href="/loads"]');
    await tab.expectTexts("li strong", ["No boxes yet", ...Array(50).fill("20 boxes")]);
  },
  async "open the checklist"(tab) {
    await tab.click('[href="/loads/51"]');
    await tab.expectCount(labeled("Box 1"), 1);
    await tab.expectFewDrawn(".ticks li"); // of its 1,100
  },
  async "scroll to its last box, and tick it"(tab) {
    await tab.scrollDownTo(labeled("Box 2000"));
    await tab.click(labeled("Box 2000"));
    await tab.expectTexts("[role=tab]", ["Load the cart (1)", "Drop off (0 of 1)"]);
  },
  async "find boxes by room"(tab) {
    await tab.type(labeled("Find a box"), "Room 57");
    await tab.expectTexts(".ticks li:has([aria-label='Box 57']) strong", ["For Room 57"]);
    await tab.expectCount(labeled("Box 1"), 0);
  },
  async "find boxes by number"(tab) {
    await tab.type(labeled("Find a box"), "150");
    await tab.expectTexts(".ticks .carton", [150, ...range(1500, 1509)].map(String));
  },
  async "tick ten in a row"(tab) {
    for (const n of range(1500, 1509)) await tab.click(labeled(`Box ${n}`));
    await tab.expectTexts("[role=tab]", ["Load the cart (11)", "Drop off (0 of 11)"]);
  },
  async "drop all eleven off"(tab) {
    await tab.click("[role=tab][aria-selected=false]");
    for (const n of [...range(1500, 1509), 2000]) await tab.click(labeled(`Left here: box ${n}`));
    await tab.expectTexts("[role=tab]", ["Load the cart (11)", "Drop off (11 of 11)"]);
  },
  async "close the load"(tab) {
    await tab.click(".heading .primary");
    await tab.expectTexts("li strong", ["11 boxes", ...Array(50).fill("20 boxes")]);
  },
  async "open the table of boxes"(tab) {
    await tab.click('nav [href="/boxes"]');
    await tab.expectTexts(".row-link", range(1, 25).map(String));
  },
  async "sort it by room"(tab) {
    await tab.choose("main select:has([value='-room'])", "-room");
    const [last, next] = [99, 98].map((n) => range(0, 19).map((i) => `${i * 100 + n}`));
    await tab.expectTexts(".row-link", [...last, ...next.slice(0, 5)]);
  },
  async "search the table"(tab) {
    await tab.type("main [type=search]", "1503");
    await tab.expectTexts(".row-link", ["1503"]);
  },
  async "report that box missing"(tab) {
    await tab.click(".row-link");
    await tab.click(labeled("It's missing: box 1503"));
    await tab.expectTexts(".leads h3", [0, 1, 2, 4, 5, 6, 7, 8, 9].map((n) => `Room ${n}`));
    await tab.expectTexts(".leads li:first-child .carton", ["1500", "2000"]);
  },
  async "list the missing boxes"(tab) {
    await tab.click('nav [href="/missing"]');
    await tab.expectTexts(".report .carton", [...range(1, 100), 1503].map(String));
    await tab.expectTexts(".report:first-child li strong", range(2, 20).map((n) => `Room ${n}`));
  },
};

await workScreens(moveHalfTheOffice, steps);
