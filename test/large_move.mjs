#!/usr/bin/env node
// Moves a large office through the built server, and checks the longest lists that it sends.
import assert from "node:assert/strict";
import { call, withServer } from "./built_server.mjs";
import { addRooms, batches, carry, pack, reportFirstMissing, startLoad } from "./large_office.mjs";

// Box N belongs in room N % 100, and has the longest note. Each of 100 loads delivers 20.
async function moveTheOffice() {
  await addRooms(100);
  for (const numbers of batches) {
    const load = await startLoad();
    const packAndCarry = async (n) => {
      await pack(n, n % 100, "x".repeat(500));
      await carry(n, load, n % 100);
    };
    await Promise.all(numbers.map(packAndCarry));
  }
  await reportFirstMissing(100);
}

async function checkList(name, length) {
  const start = performance.now();
  assert.equal((await call(name)).length, length, name);
  console.log(`${name}: ${Math.round(performance.now() - start)} ms`);
}

await withServer(async () => {
  await moveTheOffice();
  await checkList("boxes/list", 2000);
  await checkList("load_sheets/candidates", 2000);
  await checkList("load_sheets/list", 100);
  await checkList("progress/by_room", 100);
  await checkList("searches/missing", 100);
});
