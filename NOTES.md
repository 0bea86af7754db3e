# Notes

## Open questions
There are none.

## Rules that always hold

### What each person may see and do
- **A visitor** can only join, sign in or reset their password.
- **Staff** see the rooms' names and their own boxes. They add, edit and remove their boxes, report them missing, say that they're found elsewhere and confirm them found. They can say where they've seen anyone's box, by its number. If it isn't theirs, the reply only shows that it exists.
- **A mover** can do what staff can. They also see every box and load, start and close loads, tick boxes onto them, record where each was left, help to search, and see and take the boxes to fetch.
- **The coordinator** can do what a mover can, and what an owner can for any box. They also keep the list of rooms, see which are complete, invite people and give out roles.

### Boxes
- Only a box's owner or the coordinator can confirm it found, report it missing, say that it's found elsewhere, or take any of those back.
- Saying that a box is found elsewhere never makes a room complete.
- Only a box's owner or the coordinator can edit or remove it.
- A box belongs to whoever added it, for good.
- Nobody but the coordinator can add a box once they have 1,000.
- While a box is confirmed found, its label can't be edited, it can't be ticked onto a load, and it can't be said to be elsewhere.
- No two boxes have the same number.
- Only its owner can read or change the note of what's in a box. The coordinator can't.
- Nobody can report a sighting, or say that a box is found, missing or elsewhere, in someone else's name.
- A sighting ends when its box is confirmed found, or found elsewhere.
- Once a box is seen in its own room, no earlier sighting of it ever shows again.
- On "Seen a box?", giving a room that isn't the box's own never confirms it found.
- Sending that form changes no other box, and none of the movers' records.

### Loads
- A box is never on two open loads, or on one load twice, even when a room's boxes are taken all at once.
- Only a mover or the coordinator can start or close a load, tick a box onto one, or record where it was left.
- A load is never removed, and a closed one stays closed.
- A closed load's boxes never change, though their rooms can still be recorded or corrected.
- A box that has been on a load is never removed. A tick that was undone doesn't count.

### Rooms
- Rooms to search are ranked by how many of the box's companions they received, with ties in name order.
- A room is complete when it has boxes, and all of them are confirmed found.
- Only the coordinator can add, edit or remove a room.
- Every list and search treats a room's name as it reads.
- No room's name covers a button or makes a phone's screen scroll sideways.
- No two rooms have the same name, and every room that a box belongs in, was left in or was found in exists.
- "To fetch" has every box that isn't confirmed found and has a last known room other than its own, once, under that room, and no other box.

## Other rules

### People
- Anyone who can reach the app and confirms their email address may join, as staff. share/joining.stet can make it by invitation only.
- Two people can have the same name. Only the list of people tells them apart.

### Boxes, rooms and loads
- Box numbers go from 1 to 99,999, and are shared by the whole office. Anyone who has signed in can tell which are taken.
- A box can be renumbered or given to another room until it's confirmed found, even if it's missing or on a load. A missing box can be removed if it was never on a load. Its room may then count as complete.
- Name order is a person's: capitals and accents make no difference, and Room 2 comes before Room 10. Names that differ only by accents or leading zeros go by their spelling, so Room 01 comes before Room 1.
- Rooms' names are sorted and told apart as they read, so an extra space or a character that doesn't show makes no difference. If two saved rooms already read the same, editing either means renaming it.
- On "All boxes", sorting by "Belongs in" or "Left in" follows name order or its reverse, and the filter of rooms is in name order. Boxes that weren't left anywhere come last both ways.
- In every search, an extra space or a character that doesn't show makes no difference, in what's saved or what's typed. That goes for floors and owners too.
- On a screen of 340 px or more, a long name of a room, floor, cart or person wraps, so that all of it can be read. Only your own name in the top bar may be cut short.
- Any mover can work any load, since crews work together.
- A box that has been left in a room is still on its load until a mover closes that, and can't be ticked onto another before then.
- A load can be closed with boxes that have no room recorded, after a warning.
- A box can be confirmed found or reported missing at any stage, since owners carry boxes themselves and movers forget to tick.
- A missing box stays missing, whatever the movers record, until its owner or the coordinator says otherwise.
- A search goes by the box's latest load. A companion counts for the room where it was recorded as left from that load, even if it's missing, found elsewhere or has been moved again.
- A missing box's owner and the crew see its companions' numbers in each room, and can tick rooms off as searched. That doesn't change the order. The ticks are cleared by a new report or a new load.
- A room can't be removed while a box belongs there, is recorded as left there or is said to have been found there. One where a box has only been seen can be, and the sighting stops showing. A room with no boxes counts as neither complete nor waiting.
- A box's journey lists each room with the load that left it there, even if it was recorded after a later load.
- A box shows only the latest sighting of it, until it's found or ticked onto a load. Undoing the tick brings the sighting back, but taking back the confirmation doesn't. A sighting doesn't change the ranking.
- A drop-off doesn't end a sighting or untick a searched room, since movers may record a room long after they were there.
- If a box that's already confirmed found is seen in another room, that's only listed in its journey, unless the box stops being found.
- A box that's confirmed found counts toward the room that it belongs in, wherever it was left.

### Seen a box?
- The form takes a room and a box's number, and goes by the room that the box belongs in when it's sent. An unknown number or a removed room is refused.
- In the box's own room, its owner or the coordinator confirms it found, at any stage, just as with "Found it". From anyone else, or in any other room, it's a sighting.
- In its own room, a box that's already confirmed found loses any sighting, whoever sends the form. The confirmation stands, with its name and time. The screen only says that nothing has changed if there was no sighting.
- A saved sighting never turns into a confirmation, even if it's in the box's own room or the box is given to that room.
- The screen says what happened, with the box's number. The room stays chosen, and the number field is emptied for the next, unless the number was refused.

### Found elsewhere
- Any room but the box's own can be named. "It's here", beside a room to search, names that room, or confirms the box found if the room is its own.
- The box shows as "Found elsewhere", with the room. Its missing report, searched ticks and sighting end, and the movers' records don't change.
- Naming a room again, reporting the box missing, confirming it found or taking it back replaces what was said. Taking it back revives no report or sighting, and doesn't end a sighting that was made since.
- Until it's replaced, the journey shows it and that room can't be removed, even while a tick overrides it.
- A later tick onto a load overrides it, and undoing that tick brings it back. An earlier tick doesn't, and nor does a drop-off. "Later" goes by the order of events, whatever the clock says.
- If the box is given to the room where it was found, it shows as Delivered, and still needs confirming.

### To fetch
- A box's last known room is the first that it has of: the room of a sighting that still shows; the room where it was found elsewhere, unless a tick has overridden that; and the room recorded from its latest load, unless it's missing.
- The rooms are in name order, and each one's boxes are by number. Each box says what placed it there, on whose word, and why it can't be ticked onto a load if it can't. A search narrows the list to whole rooms, by name or floor.
- "Take them all" ticks a room's boxes onto an open load or a new one, each as an ordinary tick. It takes only those that were listed when the button was pressed, and it's disabled if none of them can be ticked.
- It skips a box that's no longer listed under that room or is on an open load, even the chosen one, and gives each skipped number and the reason. If the load has closed, it takes nothing. A new load stays open even if every box was skipped.
- What was skipped stays in front of the mover, on whichever screen they go to, until they dismiss it or open the load from it. Closing or reloading the page ends it too. If nothing was skipped, they're only told on "To fetch".
