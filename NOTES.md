# Notes

## Open questions
- **Who may use a reservation?** SPEC.md doesn't say how a flood gets its room. Here any member may
  name a reservation while it's open, and an upload that names none is kept out of it.
- **Who may upload and download?** Sales exports seem confidential, so the administrator makes each
  account, and a download needs both an account and the file's id. There are no public links.
- **What's a recent download?** One that began today or in the six days before. The owner's count
  too, so an owner can keep a file lingering by downloading it.
- **Whose day is it?** UTC's. A guarantee lasts to the end of its last day.

## Rules that must always hold
1. My file isn't removed or changed before its guaranteed date has ended, unless I delete it.
2. Guarantees and reservations together never exceed capacity on any day.
3. I'm offered the longest lifetime that fits, up to what I asked for. If it's shorter, I'm told
   the first day that wouldn't fit.
4. Room that was reserved for a flood is there when the flood comes.
5. A file past its guarantee goes only when its room is needed, and those with the fewest recent
   downloads per byte go first, in the order that their owners are shown.
6. Nobody sees my file unless I give them its id.
