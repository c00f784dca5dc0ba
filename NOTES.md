# Notes

## Rules that must always hold
1. Once I'm told a date, it never moves earlier, and my file isn't removed or changed before that
   date has ended, unless I delete it. Only I can move the date later, and name a reservation in
   doing so. Nothing else about the file changes.
2. Guarantees and reservations together never exceed capacity on any day.
3. An offer or an extension is the longest that fits, up to what I asked for. If it's shorter, I'm
   told the first day that wouldn't fit. It never takes room that's guaranteed or offered to another
   file, or held by a reservation that my file doesn't name.
4. Room that was reserved for a flood is there when the flood comes.
5. A file past its guarantee goes only when its room is needed, and those with the fewest recent
   downloads per byte go first, in the order that their owners are shown.
6. Nobody sees my file unless I give them its id.
7. An upload that I was offered isn't refused because of files that are lingering or already
   removed, however many there are and however they've been downloaded. The exception is when
   memory is nearly full: it may then get 503, and I can send it again by its deadline.
8. A download that ends normally has exactly the bytes that I asked for, and so does a copy that
   README.md's commands save. An unfinished copy never appears under the finished name.
9. A download of a file that's still there is never broken off to make room.
10. Resuming a download doesn't count it again.
11. The bytes of a day's holders and `other_bytes` add up to the forecast's `guaranteed` plus
    `reserved` for that day, and the list never leaves off one with more bytes than one it shows.
12. Anyone whom the administrator can add, the administrator can shut out.

## Other rules

### Members
- Removing a member ends no guarantee, and an administrator can't delete another member's file. The
  administrator can't be removed, and gets 403 `outranked` for trying.
- A change of password with the wrong old one gets 403 `bad_password`, and changes nothing.
- The session that a 1,001st ends is the least recently used of the member's 32 oldest, even if all
  of those are in use. A transfer uses its session as it begins, and not while it runs.
- Members may work out the sizes, last days and ranks of others' files, but not their ids, names,
  contents or owners. The same goes for an administrator.

### Sizes and counts
- A file has 1 byte to 1 PiB, a name of 1 to 255 bytes, and a requested lifetime of 1 to 3,650 days.
  The capacity can be set to 1 byte to 1 PiB, and 100 reservations may be open or to come.
- A member may have 10,000 offers, uploads under way and guaranteed files, and another offer gets
  409. So does guaranteeing a lingering file again, but a file that's still guaranteed can be
  extended. Lingering files don't count, however many there are, and none goes to make way under
  that limit.
- A page of `GET /files` has 1 to 1,000 files. The `limit` of `GET /next-to-go` has no maximum.

### Offers and reservations
- If only today fits, the offer is for the rest of today.
- An offer isn't a file yet. It lapses at its `upload_by`, which is never after its guarantee ends.
  Once it's uploaded, the file shows its `sha256` in place of `upload_by`.
- Any member may name an open reservation. A file that does counts inside it, and uses free room for
  any bytes or days beyond it. The reservation gets the room back when the file is deleted or its
  guarantee ends. Canceling a reservation ends no guarantee.
- A clock that's set back revives guarantees, and they're honored. Their days may then be over
  capacity, so an upload that was already offered can get 409 `room_in_use`. An extension needs
  room only on the days that it adds.

### Uploads
- The body has to be the whole file, and not a form, a part or an encoding of it. With neither
  `Content-Length` nor `Transfer-Encoding` it's empty, and gets 400 `wrong_size`.
- An upload that's refused for its headers hasn't begun, so it removes no file and takes over from
  no other attempt.
- A failed upload can be sent again, from the start and by the same deadline. A later attempt takes
  over from an earlier one, which gets 409 `abandoned` within 5 s. An uploaded file can't be
  replaced.
- An upload that the disk itself has no room for waits while removed bytes are being freed. After
  30 s in which no room is gained, it gets 507 `full`, and can be sent again.
- If the disk has room for it but not for all the uploads under way, it waits 7 s in that way, and
  then goes ahead. One that has failed is still under way until it lapses or is deleted, so it can
  slow everyone's uploads for a day.
- An upload also waits for its owner's removed files to be freed, for up to its deadline.

### Extensions
- An extension takes effect at once. It removes no file, breaks off no download, and isn't one. An
  offer or an upload under way gets 409 `not_uploaded`.
- A file that's already guaranteed through the day asked for gets 200 with its date as it is. So
  does a guaranteed one that can't gain a day, with the next day as `first_unfit_day`. A request
  that's refused or gains no day changes nothing, not even the file's reservation.
- A lingering file can be guaranteed again, from today, even if only today fits, and then leaves the
  queue. If today doesn't fit, it gets 409 `no_room` and keeps its place. Room that's offered or
  reserved isn't free just because the file is lying in it.
- An extended file keeps its reservation, even one that has ended, unless the request names another.
  It then draws on that one from today on, and gives back the free room that it no longer needs.
- A reservation that an extension names has to be open today, with an offer's refusals. After those,
  a file whose own reservation hasn't ended or been canceled gets 409 `already_reserved` for naming
  another, even if it's lingering. These refusals apply even if no day would be gained.
- So a file that a reservation cut short is already lingering when that reservation opens, and can
  go before its owner names it.

### Lingering files
- They may sit in room that's reserved or offered. They go as an upload that needs the room begins,
  before any bytes arrive and even if it then fails.
- They go strictly in the queue's order, even where a later, larger file would have been enough.
  Among ties, the guarantee that ended first goes first.
- An upload removes them in batches, each by the queue as it is then, and other writes wait for a
  batch. The first has up to 1,000 files. Later ones may have a 32nd of all the downloaded files, up
  to 50,000. Until the last, the file is still `offered`, and each renews the offer's hour.
- A capacity that would remove over 1,000 files at once gets 409 `too_steep`. Lower it in steps.

### Downloads
- A range is served only if `If-Range` or `If-Match` names the file's ETag. Otherwise, and for
  several ranges, the whole file is sent.
- A download counts just if it's answered 200, or 206 from the file's first byte, even if it's then
  broken off. The owner's count too.
- It's counted as it begins, unless that hangs on whether an ETag that it names is the file's, as
  with `If-Match`. Then it's counted when it ends, so a crash can lose the count. If a count can't
  be saved, the download goes ahead.
- When a file is removed, its downloads are broken off within 5 s, short of their `Content-Length`.
  A download doesn't keep a file from going, and isn't broken off because the guarantee has ended.
- A download whose file goes before it's answered gets 404. One of a stored file that can't be read
  gets 503.

### A day's holders
- Among holders with the same bytes, the earlier last day comes first, then a reservation before a
  file, and then the caller's file before another's.
- An upload under way is a holder. So is an offer that has just lapsed, until it's withdrawn, as it
  is in the forecast, but it's shown as nobody's.
- Asking for the holders changes nothing, and isn't a download.
