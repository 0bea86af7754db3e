# Reviews

## 2027-01-08, of 093a04f
Two small bugs, both about rooms' names on the page. I saw no lost data, wrong ranking or breach of who may see or do what.

### What I tried
All of it was on the built server, by its calls and in Chromium.
- A visitor, a colleague and a mover on someone else's box. A private note that's left half typed on a shared device.
- Two movers ticking one box, three people sending one number, and two coordinators demoting each other, all at once. Killing the server, and using the page during an outage.
- "Seen a box?" with odd numbers, with fast typing on a slow network, and with its room renamed or removed. Double clicks, quick ticks and unticks, and bad addresses.
- 22 odd room names in a tied ranking, and names that read the same.
- 2,000 boxes on one load, 300 of them missing. The slowest screen was Missing, at 5 s.

### Bugs
For both, the coordinator adds the rooms `Room 1`, `Room 2`, `Room 01` and `Room  3`. The last has two spaces, and every screen shows it as "Room 3". Ann adds boxes 1 to 5, for Room 1, Room 2, Room 3, Room 01 and Room 1.

**1. Searching for a room as it reads finds nothing, if its name has an extra space.**
- Input: Bo sends 1 and 2 in Room 3 on "Seen a box?". Open "To fetch", which lists both under "Room 3", and type `Room 3` into "Find a room". Then start a load, and type `Room 3` into "Find a box".
- Right answer: "To fetch" keeps Room 3 and its two boxes, and the checklist shows box 3. NOTES.md says that a search goes by name, and that an extra space in a name makes no difference. A mover can't see the space.
- It did: "No room on the list matches that." and "No box matches that.", so a mover would pass the room by.

**2. "All boxes" doesn't sort rooms in name order.**
- Input: open "All boxes", and sort by "Belongs in".
- Right answer: Room 01, Room 1, Room 1, Room 2, Room 3, as in the list of rooms. NOTES.md says that names are sorted as they read, and that Room 01 comes before Room 1.
- It did: Room 3, Room 1, Room 01, Room 1, Room 2. Room 3 comes first, and Room 1's boxes are split by another room's. Sorting by "Left in" misplaces Room 3 too.

### For the owner to decide
I saw each of these, and each could mislead someone. The first five follow NOTES.md. Each box is Ann's, and is for Studio.
1. **Should anyone's sighting outrank the owner's word?** Ann says that her box is found elsewhere, in Kitchen. Bo sends its number in Studio, perhaps by a slip. It leaves "To fetch", though it still shows as Found elsewhere, so nobody is sent for it. By default anyone who can reach the app can join and do this to every box.
2. **Should a confirmed box that's seen in another room be flagged?** The coordinator sends its number in Kitchen, and is told that it's "marked as seen". Only its journey shows that: Studio stays complete, and it isn't to fetch. Sending Studio afterwards doesn't correct it, so if the box is later reported missing, it's to fetch from Kitchen.
3. **Should a new missing report end an older sighting?** Bo sees the box in Kitchen, and it's then reported missing. It's still to fetch from Kitchen, and there's no button to withdraw a sighting.
4. **Should a drop-off in the box's own room end a sighting from the same trip?** Mo ticks the box, Bo sees it in Kitchen, and Mo records it as left in Studio. It's Delivered, but is still to fetch from Kitchen.
5. **Should a missing box be removable?** If it was never on a load, Ann can remove it, and its room can then count as complete.
6. **Should skipped boxes be reported to a mover who has left the screen?** On a slow network, confirm "Take them all" and press Back before the answer. The boxes are ticked, and nothing says that one was skipped.
7. **Should "Seen a box?" queue numbers?** With replies that take 0.7 s, I sent 1 to 5, one every 0.6 s. It confirmed 1, 3 and 5, and said that it hadn't taken 2 and 4.
