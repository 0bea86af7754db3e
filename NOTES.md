# Notes

## Open questions
The brief is silent on these. Each has the answer that the app gives today.

- **Which load counts for a box that has been on several?** The latest, since that's where it was last seen.
- **Does a companion count if it's missing too, or has been moved again?** Yes. It counts for the room where a mover recorded leaving it from that load.
- **Is a box still on a load once it has been left in a room?** Yes, until a mover closes the load. So a box that was left in the wrong room waits for that before it's ticked onto another.
- **What is name order?** A person's: capitals and accents make no difference, and Room 2 comes before Room 10. Names that differ only by accents or leading zeros go by their exact spelling, so Room 01 comes before Room 1.
- **Who may join?** Anyone who can reach the app and confirms their email address. They join as staff. share/joining.stet can make it by invitation only.
- **How many boxes may one person have?** 1,000, unless they're the coordinator. While anyone may join, a stranger with a hundred addresses could still take every number, and their boxes could only be removed one at a time.
- **Can two people have the same name?** Yes, so someone can join as "Coordinator", or as a colleague. They gain no rights, but only the list of people tells them apart. Names could be made unique.
- **Can a missing box be removed, or given to another room?** Yes, by its owner or the coordinator, though it's only removed if it was never on a load. Its room may then count as complete. The report could have to be withdrawn first.
- **Can a box be renumbered once it's on a load?** Yes, until it's found, though the cardboard may still have the old number. The number could be fixed at the first tick.
- **Does a drop-off end an earlier sighting, or untick a room that was searched?** No, since movers may record a room long after they were there. So a box can show as seen in the kitchen after it has been left in the Studio.
- **Can a room be removed if a box has only been seen there?** Yes, and the sighting stops showing. The removal could be refused.

## Rules that always hold

### What each person may see and do
- **A visitor** can only join, sign in or reset their password.
- **Staff** see the rooms' names and their own boxes. They add, edit and remove their boxes, report them missing and confirm them found. They can say where they've seen anyone's box, by its number.
- **A mover** can do what staff can. They also see every box and load, start and close loads, tick boxes onto them, record where each was left, and help to search.
- **The coordinator** can do what a mover can, and what an owner can for any box. They also keep the list of rooms, see which are complete, invite people and give out roles.

### Boxes
- Only a box's owner or the coordinator can confirm it found, report it missing, or take either back.
- Only a box's owner or the coordinator can edit or remove it.
- A box belongs to whoever added it, for good.
- Nobody but the coordinator can add a box once they have 1,000.
- While a box is confirmed found, its label can't be edited and it can't be ticked onto a load.
- No two boxes have the same number.
- Only its owner can read or change the note of what's in a box. The coordinator can't.
- Nobody can report a sighting, or say that a box is found or missing, in someone else's name.
- A sighting ends when its box is found.

### Loads
- A box is never on two open loads, or on one load twice.
- Only a mover or the coordinator can start or close a load, tick a box onto one, or record where it was left.
- A load is never removed, and a closed one stays closed.
- A closed load's boxes never change, though their rooms can still be recorded or corrected.
- A box that has been on a load is never removed. A tick that was undone doesn't count.

### Rooms
- Rooms to search are ranked by how many of the box's companions they received, with ties in name order.
- A room is complete when it has boxes, and all of them are confirmed found.
- Only the coordinator can add, edit or remove a room.
- No two rooms have the same name, and every room that a box belongs in or was left in exists.

## Other rules
- Box numbers go from 1 to 99,999, and are shared by the whole office. Anyone who has signed in can tell which are taken.
- Rooms' names are sorted and told apart as they read, so an extra space or a character that doesn't show makes no difference. If two saved rooms already read the same, editing either means renaming it.
- Any mover can work any load, since crews work together.
- A load can be closed with boxes that have no room recorded, after a warning.
- A box can be confirmed found or reported missing at any stage, since owners carry boxes themselves and movers forget to tick.
- A missing box stays missing, whatever the movers record, until its owner or the coordinator says otherwise.
- A missing box's owner and the crew see its companions' numbers in each room, and can tick rooms off as searched. That doesn't change the order. The ticks are cleared by a new report or a new load.
- A room can't be removed while a box belongs there or is recorded as left there. A room with no boxes counts as neither complete nor waiting.
- A box's journey lists each room with the load that left it there, even if it was recorded after a later load.
- A box shows only the latest sighting of it, until it's found or ticked onto a load. Undoing the tick brings the sighting back, but taking back the confirmation doesn't. A sighting doesn't change the ranking.
- A sighting of a box that's already found is only listed in its journey, unless the box stops being found.
- A box that's confirmed found counts toward the room that it belongs in, wherever it was left.
