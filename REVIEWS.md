# Reviews

Each describes the app as it was then. The ticket "Five faults that mislead the movers" had the three bugs below fixed, and settled the questions. NOTES.md has today's rules.

## 2027-01-08, of 093a04f
Two small bugs, both about rooms' names on the page. I saw no lost data, wrong ranking or breach of who may see or do what.

### What I tried
All of it was on the built server, by its calls and in Chromium.
- A visitor, a colleague and a mover on someone else's box. A private note that's left half typed on a shared device.
- Two movers ticking one box, three people sending one number, and two coordinators demoting each other, all at once. Killing the server, and using the page during an outage.
- "Seen a box?" with odd numbers, with fast typing on a slow network, and with its room renamed or removed. Double clicks, quick ticks and unticks, and bad addresses.
- 22 odd room names in a tied ranking, and names that read the same.
- 2,000 boxes on one load, 300 of them missing. The slowest screen was Missing, at 5 s.

### Bugs
For both, the coordinator adds the rooms `Room 1`, `Room 2`, `Room 01` and `Room  3`. The last has two spaces, and every screen shows it as "Room 3". Ann adds boxes 1 to 5, for Room 1, Room 2, Room 3, Room 01 and Room 1.

**1. Searching for a room as it reads finds nothing, if its name has an extra space.**
- Input: Bo sends 1 and 2 in Room 3 on "Seen a box?". Open "To fetch", which lists both under "Room 3", and type `Room 3` into "Find a room". Then start a load, and type `Room 3` into "Find a box".
- Right answer: "To fetch" keeps Room 3 and its two boxes, and the checklist shows box 3. NOTES.md says that a search goes by name, and that an extra space in a name makes no difference. A mover can't see the space.
- It did: "No room on the list matches that." and "No box matches that.", so a mover would pass the room by.

**2. "All boxes" doesn't sort rooms in name order.**
- Input: open "All boxes", and sort by "Belongs in".
- Right answer: Room 01, Room 1, Room 1, Room 2, Room 3, as in the list of rooms. NOTES.md says that names are sorted as they read, and that Room 01 comes before Room 1.
- It did: Room 3, Room 1, Room 01, Room 1, Room 2. Room 3 comes first, and Room 1's boxes are split by another room's. Sorting by "Left in" misplaces Room 3 too.

### For the owner to decide
I saw each of these, and each could mislead someone. The first five follow NOTES.md. Each box is Ann's, and is for Studio.
1. **Should anyone's sighting outrank the owner's word?** Ann says that her box is found elsewhere, in Kitchen. Bo sends its number in Studio, perhaps by a slip. It leaves "To fetch", though it still shows as Found elsewhere, so nobody is sent for it. By default anyone who can reach the app can join and do this to every box.
2. **Should a confirmed box that's seen in another room be flagged?** The coordinator sends its number in Kitchen, and is told that it's "marked as seen". Only its journey shows that: Studio stays complete, and it isn't to fetch. Sending Studio afterwards doesn't correct it, so if the box is later reported missing, it's to fetch from Kitchen.
3. **Should a new missing report end an older sighting?** Bo sees the box in Kitchen, and it's then reported missing. It's still to fetch from Kitchen, and there's no button to withdraw a sighting.
4. **Should a drop-off in the box's own room end a sighting from the same trip?** Mo ticks the box, Bo sees it in Kitchen, and Mo records it as left in Studio. It's Delivered, but is still to fetch from Kitchen.
5. **Should a missing box be removable?** If it was never on a load, Ann can remove it, and its room can then count as complete.
6. **Should skipped boxes be reported to a mover who has left the screen?** On a slow network, confirm "Take them all" and press Back before the answer. The boxes are ticked, and nothing says that one was skipped.
7. **Should "Seen a box?" queue numbers?** With replies that take 0.7 s, I sent 1 to 5, one every 0.6 s. It confirmed 1, 3 and 5, and said that it hadn't taken 2 and 4.

## 2027-01-08, second review, of 05025e7
One small bug, in the phone layout. I saw no wrong ranking, breach of access or failure to keep what was saved. The code hasn't changed since the first review, so its two bugs are still open.

### What I tried
I looked where the first review didn't, on the built server, by its calls and in Chromium.
- Accounts, through a stand-in mail relay: joining twice, inviting a member, repeated, withdrawn and disabled invitations, used links, and changing `ADMIN_EMAIL`. A relay that refuses some addresses, hangs on others, or is down until after a crash. A mover who's demoted or disabled with a screen open.
- Stored data: upgrading from d109fe3 and going back, files cut short, a linked folder, a missing one, and two servers on one folder. Each time it kept everything or didn't start.
- Two people editing one label, and two tabs one note. Removing a box or closing a load while it changes. Typing ahead in a form that's waiting, and ticking boxes with no signal for two minutes.
- Printing labels, also in dark mode. Filtering "All boxes" by names with punctuation.
- 300 rooms, with a box for each on one load, and long names on a phone. The slowest screen took 1 s.

I didn't try a real phone, a relay with TLS or a login, or the backup tool.

### Bugs
**1. On a phone, a long room name runs under "Undo", so tapping it erases the drop-off.**
- Input: use a screen 390 px wide. The rooms are Studio and `Accounts Payable and Receivable`. Mo ticks Ann's box 1, for Studio, onto a load, and records it as left in the second room. On "Drop off", he taps the last word of "Left in Accounts Payable and Receivable".
- Right answer: the name and the button are apart, and tapping the name does nothing. A room's name may have 60 characters, this one has 31, and movers work on phones.
- It did: "Undo" is drawn over the end of the name. The tap erased the recorded room without asking, and the row went back to "Left here".
- With `Human Resources, second floor east wing` (39 characters), the name also runs off the screen, and the page scrolls sideways. So does "Seen in …" on "My boxes". With 59 characters, it does on Missing, a room's screen and a box's screen too.

### For the owner to decide
I saw each of these. The first three follow NOTES.md. Each box is Ann's, and is for Studio.
1. **Should a tick that was a slip be correctable once its load is closed?** Ann's box is missing from load 1. Mo ticks it onto load 2 by mistake, and closes that. Its search now goes by load 2, with no rooms if it was alone there. Load 1's ranking is gone for good, and the coordinator can't undo the tick either.
2. **Should a companion count for the room where it was really found?** Two boxes travel together, and both are recorded as left in Studio. One is missing, and Ann finds the other in Kitchen. The only room to search is still Studio, though Kitchen is the best clue.
3. **Should anyone be able to join under any name?** A stranger joins as "Coordinator", and sends a box's number in Finance. "To fetch" tells the movers "Seen here by Coordinator", just as it does for the real one. No screen can change a member's name.
4. **Should a load's checklist show sightings?** A Delivered box is seen in Kitchen, so "To fetch" sends Mo there. To take only that box, he has to use the checklist, which leaves it out until he searches for it, and then says "left in Studio".
5. **Should the coordinator be told that an invitation wasn't delivered?** If the relay refuses a mover's address, People still shows "Invited", as it does for one that arrived.
6. **Should leaving a box's screen warn of an unsaved note?** Type in "What's in it", and go back without "Save note". The typing isn't saved, and nothing says so.
