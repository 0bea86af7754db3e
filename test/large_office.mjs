// Fills the built server with an office of 2,000 boxes, for the large scripts.
import { call } from "./built_server.mjs";

export const range = (first, last) => Array.from({ length: last - first + 1 }, (_, i) => first + i);

// The boxes' numbers, in 100 batches of 20.
export const batches = range(0, 99).map((batch) => range(batch * 20 + 1, batch * 20 + 20));

// The ids of those that have been added, by number.
export const [rooms, boxes] = [[], []];

// They're called Room 0, Room 1 and so on.
export async function addRooms(count) {
  for (const n of range(0, count - 1)) {
    rooms[n] = await call("rooms/add", { details: { name: `Room ${n}`, floor: "" } });
  }
}

export async function forEveryBox(work) {
  for (const numbers of batches) await Promise.all(numbers.map(work));
}

export async function pack(number, room, contents = "") {
  boxes[number] = await call("boxes/add", { label: { number, room_id: rooms[room] }, contents });
}

export const startLoad = () => call("loads/start", { cart: "" });

// Ticks a box onto a load, and records it as left in a room.
export async function carry(number, load, room) {
  const box_id = boxes[number];
  await call("loads/set_aboard", { box_id, load, is_aboard: true });
  await call("loads/record_room", { seen: { load, box_id, room_id: null }, room_id: rooms[room] });
}

export const see = (number, room) => call("sightings/report", { number, room_id: rooms[room] });

export async function reportFirstMissing(count) {
  for (const row of (await call("boxes/mine")).slice(0, count)) {
    await call("verdicts/report_missing", { seen: row.standing });
  }
}
