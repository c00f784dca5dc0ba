# Reviews

## 2027-01-08, at f8365e5

### Bugs

**1. A member whose name is an email address can't be removed, and keeps their access.**

- Input: the administrator sends `POST /members` with
  `{"name": "bob@example.com", "password": "a long password"}`, and gets 201. Bob logs in. The
  administrator sends `DELETE /members/bob@example.com`.
- Right answer: 204, and then 401 for Bob's token and his password, as for a member named
  `bob.smith`. README.md says that this route removes a member, and it's the only way to shut out
  someone who has left.
- What it did: 404 `not_found`, as if he were gone already. His token still downloaded another
  member's file by its id. He could log in again, and was offered all the free room for ten years.
  Writing `%40`, giving his id in place of his name, and restarting didn't help, and adding the name
  again got 409 `taken`. `Bob.Smith@corp.example` and `bob@corp` did the same.

**2. An offered upload gets 500 when very many downloaded files have to make way.** It takes
hundreds of thousands of files, but NOTES.md lets any number linger.

- Input: 42 members each store 9,500 files of 10 bytes for 1 day, which fills the capacity, and
  download each once. Two days later all 399,000 are lingering. The administrator lowers the
  capacity by 5,000, to 3,985,000. A member is offered a file of that size, and sends it.
- Right answer: 200, by rule 7 in NOTES.md: "An upload that I was offered isn't refused because of
  files that are lingering or already removed."
- What it did: after 88 s, 500 `unsure`, "this needs more CPU time than a request's limit of
  60000 ms". 214,000 files had gone, and the upload wasn't stored. Sending it again got 200 after
  another 62 s. With 152,000 files the first attempt worked in 28 s, and with 285,000 in 68 s.
  `GET /next-to-go` ranked all 399,000 in 0.5 s.

### For the owner to decide

NOTES.md allows each of these, or doesn't rule it out. Each was tried, and could hurt a user.

- **A member can clear out everyone's lingering files without sending a byte.** One was offered the
  whole capacity, sent only the upload's headers, hung up and declined. All nine lingering files
  were gone. An honest upload that fails does the same.
- **One member can hold all the room for ten years, and nobody can take it back.** Bob named a
  four-day reservation for a file of its whole size and 3,650 days. Once he was removed, nobody could
  delete the file: not the administrator, and not a new account with his name. `GET /holders` doesn't
  tell the administrator whose it is. Removing and adding an account is also the only cure for a
  forgotten password, and it parts a member from their files in the same way.
- **An owner can move a file to the back of the queue for next to nothing.** Fifty requests for its
  first byte alone, with `If-Range`, counted as fifty downloads.
- **An upload is lost if its session ends.** One under way got 401 after its member logged in 20 more
  times, as a script that logs in for each file would. It has to be sent again from the start.
  README.md doesn't mention that limit, or that a session lasts 30 days.
- **A clock that's corrected backward can break an offer.** With it set back two days, the forecast
  had -100 bytes free, and an upload that had been offered got 409 `room_in_use`.

### What else was tried, and was right

All of it ran on the built server, with that process's clock shifted to pass the days.

- 8,400 random steps over about 550 days, against a separate model: offers, uploads, extensions,
  downloads, deletions, reservations, changes of capacity and 44 kills. The forecast, the queue, the
  holders and the list of files were compared after each step.
- A stranger and another member on a file's routes, repeats with and without an idempotency key, an
  upload that takes over from a stalled one, and 40 extensions and uploads at once for the same room.
- Ranges and preconditions with their counts, odd file names, the limits on sizes and days, the last
  day of 9999, and paging across a restart.
- A kill in the middle of an upload, an upload that runs past midnight into a flood, and a stored file
  that was altered or cut short (503). A removed member's download was broken off after 30 s.
- A file of 12 GiB, uploaded, downloaded and resumed.

A disk that's really full wasn't tried.
