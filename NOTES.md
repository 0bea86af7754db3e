# Notes

## Rules that always hold

### What each person may see and do
- **A visitor** can only join, sign in or reset their password.
- **Staff** see the rooms' names and their own boxes, and can add boxes. They can say where they've seen anyone's box, by its number. If it isn't theirs, the reply only shows that it exists.
- **A mover** can do what staff can. Only movers and the coordinator see every box and load, start and close loads, tick boxes onto them, record where each was left, help to search for other people's boxes, and see and take the boxes to fetch.
- **The coordinator** can do what a mover can. Only the coordinator adds, edits or removes a room, sees which are complete, invites people and gives out roles.
- Only a box's owner or the coordinator can edit or remove it, confirm it found, report it missing, say that it's found elsewhere, or take back what was said.
- Only its owner can read or change the note of what's in a box. The coordinator can't.
- Nobody can report a sighting, or say that a box is found, missing or elsewhere, in someone else's name.

### Boxes
- A box belongs to whoever added it, for good.
- Nobody but the coordinator can add a box once they have 1,000.
- No two boxes have the same number.
- While a box is confirmed found, its label can't be edited, it can't be ticked onto a load, and it can't be said to be elsewhere.
- "To fetch" has every box that isn't confirmed found and has a last known room other than its own, once, under that room, and no other box.

### Sightings
A sighting is someone's word, on "Seen a box?", that a box is in a room.
- A sighting ends for good when its box is confirmed found, is found elsewhere or is seen again, since only the latest is kept. Its own room ends an earlier sighting whoever sends it, even if the box is already confirmed found.
- A tick onto a load ends a sighting too, but undoing the tick brings it back, unless the clock stood still or was put back between the sighting and the tick. A sighting also stops showing if its room is removed. A drop-off doesn't end one, since movers may record a room long after they were there, and nor does reporting the box missing or taking back what was said.
- Giving a room that isn't the box's own never confirms it found.
- Sending the form changes no other box, and none of the movers' records.

### Loads
- A box is never on two open loads, or on one load twice, even when a room's boxes are taken all at once.
- A load is never removed. A closed one stays closed and its boxes never change, though their rooms can still be recorded or corrected.
- A box that has been on a load is never removed. A tick that was undone doesn't count.

### Rooms and names
- Rooms to search are ranked by how many of the box's companions they received, with ties in name order.
- A room is complete when it has boxes, and all of them are confirmed found, wherever they were left. So saying that a box is found elsewhere never makes a room complete.
- A room can't be removed while a box belongs there, is recorded as left there or is said to have been found there, even if a tick has overridden that. So each of those rooms exists.
- A name counts as it reads, so an extra space or a character that doesn't show makes no difference. Rooms are sorted and told apart that way, and no two can be given the same name. Every search goes by it too, for rooms, floors, owners and what's typed.
- On a screen of 340 px or more, a long name of a room, floor, cart or person wraps, so that all of it can be read. It never covers a button or makes the screen scroll sideways. Only your own name in the top bar may be cut short.

## Other rules

### People
- Anyone who can reach the app and confirms their email address may join, as staff. share/joining.stet can make it by invitation only.
- Two people can have the same name. Only the list of people tells them apart.

### Boxes
- Box numbers go from 1 to 99,999, and are shared by the whole office. Anyone who has signed in can tell which are taken.
- A box can be renumbered or given to another room even if it's missing or on a load. A missing box can be removed if it was never on a load. Its room may then count as complete.
- A box can be confirmed found or reported missing at any stage, since owners carry boxes themselves and movers forget to tick.
- A missing box stays missing, whatever the movers record, until its owner or the coordinator says otherwise.
- A box's journey lists each room with the load that left it there, even if it was recorded after a later load.

### Rooms and names
- A room with no boxes counts as neither complete nor waiting.
- Name order is a person's: capitals and accents make no difference, and Room 2 comes before Room 10. Names that differ only by accents or leading zeros go by their spelling, so Room 01 comes before Room 1.
- If two saved rooms already read the same, editing either means renaming it.
- On "All boxes", sorting by "Belongs in" or "Left in" follows name order or its reverse, and the filter of rooms is in name order. Boxes that weren't left anywhere come last both ways.

### Loads
- Any mover can work any load, since crews work together.
- A box that has been left in a room is still on its load until a mover closes that, and can't be ticked onto another before then.
- A load can be closed with boxes that have no room recorded, after a warning.

### Searching for a missing box
- A search goes by the box's latest load. A companion counts for the room where it was recorded as left from that load, even if it's missing, seen or found elsewhere, or has been moved again.
- The box's owner and the crew see its companions' numbers in each room, and can tick rooms off as searched. Neither those ticks nor a sighting changes the order. The ticks are cleared by a new report or a new load, but not by a drop-off.

### Seen a box?
- The form takes a room and a box's number, and goes by the room that the box belongs in when it's sent. An unknown number or a removed room is refused.
- If a box that's already confirmed found is sent in its own room, the confirmation stands, with its name and time. The screen only says that nothing has changed if there was no sighting to end.
- If it's sent in another room, that's only listed in its journey, unless the box stops being found.
- A saved sighting never turns into a confirmation, even if it's in the box's own room or the box is given to that room.
- The screen says what happened, with the box's number. The room stays chosen, and the number field is emptied for the next, unless the number was refused.

### Found elsewhere
- Any room but the box's own can be named. "It's here", beside a room to search, names that room, or confirms the box found if the room is its own.
- The box shows as "Found elsewhere", with the room. Its missing report and searched ticks end, and the movers' records don't change.
- Naming a room again, reporting the box missing, confirming it found or taking it back replaces what was said. Until then, the journey shows it. Taking it back revives no report.
- A later tick onto a load overrides it until that tick is undone, but an earlier tick or a drop-off doesn't. "Later" goes by the order of events, whatever the clock says.
- If the box is given to the room where it was found, it shows as Delivered, and still needs confirming.

### To fetch
- A box's last known room is the first that it has of: the room of a sighting that still shows; the room where it was found elsewhere, unless a tick has overridden that; and the room recorded from its latest load, unless it's missing.
- The rooms are in name order, and each one's boxes are by number. Each box says what placed it there, on whose word, and why it can't be ticked onto a load if it can't. A search narrows the list to whole rooms, by name or floor.
- "Take them all" ticks a room's boxes onto an open load or a new one, each as an ordinary tick. It takes only those that were listed when the button was pressed, and it's disabled if none of them can be ticked.
- It skips a box that's no longer listed under that room or is on an open load, even the chosen one, and gives each skipped number and the reason. If the load has closed, it takes nothing. A new load stays open even if every box was skipped.
- What was skipped stays in front of the mover, on whichever screen they go to, until they dismiss it or open the load from it. Closing or reloading the page ends it too. If nothing was skipped, they're only told until they leave "To fetch".
