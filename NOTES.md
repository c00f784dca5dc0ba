# Notes

## Open questions
- **May the server use `server/blobs`, so that a plain `Range` resumes a download?** You asked for
  that, and it isn't done. The kit's calls that send a stored upload ignore a `Range` that comes
  without the ETag, and how the bytes lie on the disk is private. `blobs.send_with_headers` does
  the job, but `grade notes` says that its module isn't part of this kit. So a bare `curl -C -` or
  `wget -c` is answered 200, and counts. README.md has a command that resumes.
- **Should a file take some least amount of the capacity?** Any number may linger, and the capacity
  counts only their bytes. But each also takes a block of the disk and a row in memory, so millions
  of tiny ones could fill either while the capacity has room. Uploads would then get 507, against
  rule 7, until the capacity is lowered or files are deleted.

## Rules that must always hold
1. My file isn't removed or changed before its guaranteed date has ended, unless I delete it.
2. Guarantees and reservations together never exceed capacity on any day.
3. I'm offered the longest lifetime that fits, up to what I asked for. If it's shorter, I'm told
   the first day that wouldn't fit.
4. Room that was reserved for a flood is there when the flood comes.
5. A file past its guarantee goes only when its room is needed, and those with the fewest recent
   downloads per byte go first, in the order that their owners are shown.
6. Nobody sees my file unless I give them its id.
7. An upload that I was offered isn't refused because of files that are lingering or already
   removed.
8. A download that ends normally has exactly the bytes that I asked for, and one of a file that's
   still there is never broken off to make room.
9. Resuming a download doesn't count it again.

## Other rules
- Days are UTC's, and a guarantee lasts to the end of its last day.
- The administrator makes each account, and a download needs both an account and the file's id.
- A member's share of the room has no limit, and any member may name an open reservation. An upload
  that names none is kept out of it.
- Members may work out the sizes, last days and ranks of others' files, but not their ids, names,
  contents or owners.
- If only today fits, the offer is for the rest of today.
- An offer isn't a file yet. It lapses at its `upload_by`, which is never after its guarantee ends.
- A failed upload can be sent again, from the start and by the same deadline. A later attempt takes
  over from an earlier one, which gets 409 `abandoned` within 5 s. An uploaded file can't be
  replaced, and its guarantee can't be extended.
- A file that names a reservation counts inside it, and uses free room for any bytes or days beyond
  it. The reservation gets the room back when the file is deleted or its guarantee ends.
- Canceling a reservation or removing a member ends no guarantee. An administrator can't delete
  another member's file.
- Lingering files may sit in room that's reserved or offered. They go as an upload that needs the
  room begins, before any bytes arrive and even if it then fails, or when the capacity is lowered.
- A download is recent if it was counted today or in the six days before. The owner's count too.
- They go strictly in the queue's order, even where a later, larger file would have been enough.
  Among ties, the guarantee that ended first goes first.
- An upload that the disk itself has no room for waits while removed bytes are being freed. After
  30 s in which no room is gained, it gets 507 `full`, and can be sent again. If the disk has room
  for it but not for all the uploads under way, it waits 7 s in that way, and then goes ahead.
- An upload also waits for its owner's removed files to be freed, for up to its deadline.
- An upload that's refused for its headers hasn't begun, so it removes no file and takes over from
  no other attempt. The body has to be the whole file, and not a form, a part or an encoding of it.
- A capacity that would remove over 1,000 files at once gets 409 `too_steep`. Lower it in steps.
- When a file is removed, its downloads are broken off within 5 s, short of their `Content-Length`.
  A download doesn't keep a file from going, and isn't broken off because the guarantee has ended.
  It is broken off if its member is removed.
- A download counts just if it's answered 200, or 206 from the file's first byte, even if it's then
  broken off. It's counted as it begins, unless that hangs on whether an ETag that it names is the
  file's, as with `If-Match`. Then it's counted when it ends, so a crash can lose the count. If a
  count can't be saved, the download goes ahead.
- A download whose file goes before it's answered gets 404. One of a stored file that can't be read
  gets 503.
- A range is served only if `If-Range` or `If-Match` names the file's ETag. Otherwise, and for
  several ranges, the whole file is sent.
- A clock that's set back revives guarantees, and they're honored. Their days may then be over
  capacity, so an upload that was already offered can get 409 `room_in_use`.
- A file has 1 byte to 1 PiB, a name of up to 255 bytes, and a requested lifetime of 1 to 3,650
  days. 100 reservations may be open or to come.
- A member may have 10,000 offers, uploads under way and guaranteed files, and another offer gets
  409. Lingering files don't count, however many there are, and none goes to make way under that
  limit.
