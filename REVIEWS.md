# Reviews

## 2027-01-08, at f8365e5

### Bugs

**1. A member whose name is an email address can't be removed, and keeps their access.**

- Input: the administrator sends `POST /members` with
  `{"name": "bob@example.com", "password": "a long password"}`, and gets 201. Bob logs in. The
  administrator sends `DELETE /members/bob@example.com`.
- Right answer: 204, and then 401 for Bob's token and his password, as for a member named
  `bob.smith`. README.md says that this route removes a member, and it's the only way to shut out
  someone who has left.
- What it did: 404 `not_found`, as if he were gone already. His token still downloaded another
  member's file by its id. He could log in again, and was offered all the free room for ten years.
  Writing `%40`, giving his id in place of his name, and restarting didn't help, and adding the name
  again got 409 `taken`. `Bob.Smith@corp.example` and `bob@corp` did the same.

**2. An offered upload gets 500 when very many downloaded files have to make way.** It takes
hundreds of thousands of files, but NOTES.md lets any number linger.

- Input: 42 members each store 9,500 files of 10 bytes for 1 day, which fills the capacity, and
  download each once. Two days later all 399,000 are lingering. The administrator lowers the
  capacity by 5,000, to 3,985,000. A member is offered a file of that size, and sends it.
- Right answer: 200, by rule 7 in NOTES.md: "An upload that I was offered isn't refused because of
  files that are lingering or already removed."
- What it did: after 88 s, 500 `unsure`, "this needs more CPU time than a request's limit of
  60000 ms". 214,000 files had gone, and the upload wasn't stored. Sending it again got 200 after
  another 62 s. With 152,000 files the first attempt worked in 28 s, and with 285,000 in 68 s.
  `GET /next-to-go` ranked all 399,000 in 0.5 s.

### For the owner to decide

NOTES.md allows each of these, or doesn't rule it out. Each was tried, and could hurt a user.

- **A member can clear out everyone's lingering files without sending a byte.** One was offered the
  whole capacity, sent only the upload's headers, hung up and declined. All nine lingering files
  were gone. An honest upload that fails does the same.
- **One member can hold all the room for ten years, and nobody can take it back.** Bob named a
  four-day reservation for a file of its whole size and 3,650 days. Once he was removed, nobody could
  delete the file: not the administrator, and not a new account with his name. `GET /holders` doesn't
  tell the administrator whose it is. Removing and adding an account is also the only cure for a
  forgotten password, and it parts a member from their files in the same way.
- **An owner can move a file to the back of the queue for next to nothing.** Fifty requests for its
  first byte alone, with `If-Range`, counted as fifty downloads.
- **An upload is lost if its session ends.** One under way got 401 after its member logged in 20 more
  times, as a script that logs in for each file would. It has to be sent again from the start.
  README.md doesn't mention that limit, or that a session lasts 30 days.
- **A clock that's corrected backward can break an offer.** With it set back two days, the forecast
  had -100 bytes free, and an upload that had been offered got 409 `room_in_use`.

### What else was tried, and was right

All of it ran on the built server, with that process's clock shifted to pass the days.

- 8,400 random steps over about 550 days, against a separate model: offers, uploads, extensions,
  downloads, deletions, reservations, changes of capacity and 44 kills. The forecast, the queue, the
  holders and the list of files were compared after each step.
- A stranger and another member on a file's routes, repeats with and without an idempotency key, an
  upload that takes over from a stalled one, and 40 extensions and uploads at once for the same room.
- Ranges and preconditions with their counts, odd file names, the limits on sizes and days, the last
  day of 9999, and paging across a restart.
- A kill in the middle of an upload, an upload that runs past midnight into a flood, and a stored file
  that was altered or cut short (503). A removed member's download was broken off after 30 s.
- A file of 12 GiB, uploaded, downloaded and resumed.

A disk that's really full wasn't tried.

## 2027-01-08, a second review, at b737fea

The code hasn't changed since the review above, so its two bugs are still open.

### Bugs

**1. README.md's download command silently splices two different exports.**

- Input: Ann stores `north,12345` as sales.csv, and saves it with the two commands under "These save
  it, or resume a copy that was broken off". She stores the next export, `south,9876500`, also as
  sales.csv, and runs the same commands with its id, in the same folder.
- Right answer: sales.csv holds `south,9876500`, or the command fails. README.md says that these
  commands save the file, NOTES.md makes them the way to resume, and rule 8 is that a download that
  ends normally has exactly the bytes asked for.
- What it did: curl exited with 0 and no warning, and sales.csv held `north,1234500`. That's the old
  export with the new one's tail, and has the right size. If the new one was no longer than the old,
  curl failed with 416. The server answered each request correctly, and its own copy isn't harmed.

**2. A `PUT` with no body is refused, but still ends the upload under way and removes files.**

- Input: Ann is offered 50 bytes, and has sent 49 of them. She runs
  `curl -X PUT -H "$ann" $api/files/$id/content` with no file, which sends neither `Content-Length`
  nor `Transfer-Encoding`. Then her last byte arrives.
- Another input: the capacity is 100, and Bob's file of 100 is lingering. Ann is offered 100, and
  runs that command.
- Right answer: 400 `wrong_size` and no change, so her upload gets 200 and Bob's file stays. Those
  headers already say that the body is empty, and by NOTES.md an upload that's refused for its
  headers "removes no file and takes over from no other attempt". With `Content-Length: 0`, which
  means the same, that's what happens.
- What it did: 400 `wrong_size`, but her real upload got 409 `abandoned`. In the other case Bob's
  file was gone, and her offer had become `uploading`.

### For the owner to decide

NOTES.md allows each of these, or doesn't rule it out. Each was tried, and could hurt a user.

- **A file that a reservation cut short can go before its owner can name that reservation.** With a
  capacity of 1,000, Q reserved 900 from day 10, so Ann's 200 bytes got 9 days. On day 9, extending
  into Q got 409 `reservation_not_open`. A second into day 10, an upload of 150 removed her file,
  which was ahead of another of 700 in the queue. Q still had 750 unused.
- **Downloaded lingering files refuse uploads before memory is full.** With `STET_MEMORY=128M`,
  100,000 files of 10 bytes, each downloaded once, lingered and filled the capacity. An offered upload
  of 10 bytes got 503 "low on memory" three times in 30 s, and so did `GET /next-to-go`. A restart
  cured it. With 90,000 both worked, and the 507 that NOTES.md allows came only at 120,000.
- **Changing your password breaks off your downloads,** even one on the session that changed it. So
  does a pause of 75 s in reading. Neither README.md nor NOTES.md says so.
- **One upload that the disk can't hold slows other members' uploads.** With the capacity set above
  the disk's free room, it got 507 and stayed `uploading`. Another member's one-byte upload then took
  7 s, and so did one 20 hours later.
- **Damage to the data folder can go unnoticed.** With the journal's contents cut to half, the server
  logged that and started, and 13 of 20 guaranteed files got 404. With data/blobs missing it started
  too, and `/healthz` got 200 while every download got 503. README.md says nothing of backups.

### What else was tried, and was right

All of it ran on the built server, with that process's clock shifted to pass the days.

- Upgrading data from each of the three earlier layouts, with lingering files, a reservation, an
  offer and a half-sent upload in it.
- A second server on the same folder, a journal that was emptied, removed or altered (it won't
  start), data/blobs behind a link, a stored file replaced by another or by a link, a write that
  fails partway through an upload (507), and SIGTERM during transfers.
- 1,000 downloads of 64 MiB at once, 300 uploads of 8 MiB at once, and transfers that trickle for two
  minutes.
- 30 odd names for members, about 30 odd or doubled headers on uploads, HTTP/1.0, a retry that
  overtakes a stalled upload under one idempotency key, and another member's `from`.
- 100 reservations with 14,600 offers that each differ in last day or reservation. An offer took
  33 ms, and they all lapsed within 2 s.
- Full memory, when members could still log in and download, and the server could restart.

A disk that's really full still wasn't tried, and nor was restoring a backup.
