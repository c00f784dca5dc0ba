# Temporary files with honest expiry

This is an HTTP server on which analysts pass around huge exports that matter for days or weeks. It
works out how full its disk will be on each day to come, and guarantees each file a date until which
it will be kept. Only the file's owner can remove it before that date has ended.

## Store an export, and have a colleague save it

Build the server, and start it with an administrator's name and password.

    stet build
    ADMIN_NAME=boss ADMIN_PASSWORD='a long password' tmp/main

Then run these commands in another shell. They need Linux, curl and jq.

    api=127.0.0.1:8080
    log_in() { curl -s $api/login --json "$1" | jq -r '"Authorization: Bearer " + .token'; }

    # The administrator lets the server hold 100 bytes, and adds two members.
    boss=$(log_in '{"name": "boss", "password": "a long password"}')
    curl -H "$boss" $api/capacity -X PUT --json '{"bytes": 100}'
    curl -H "$boss" $api/members --json '{"name": "ann", "password": "her first password"}'
    curl -H "$boss" $api/members --json '{"name": "bob", "password": "his first password"}'
    ann=$(log_in '{"name": "ann", "password": "her first password"}')
    bob=$(log_in '{"name": "bob", "password": "his first password"}')

    # Bob asks to keep 11 bytes for a week, sends them, and gives Ann the file's id.
    wanted='{"name": "sales.csv", "size": 11, "days": 7}'
    id=$(curl -s -H "$bob" $api/files --json "$wanted" | jq -r .id)
    printf north,12345 | curl -H "$bob" $api/files/$id/content -T -

    # These save it, or resume a copy that was broken off. Asking for the ETag isn't a download.
    # The copy is named by its id until it's whole, which it may be already.
    url=$api/files/$id/content part=sales.csv.$id.part
    tag=$(curl -fsS -H "$ann" -H 'If-None-Match: *' $url -w '%header{etag}') && (
      flock -n 9 || { echo "Another run is writing $part." >&2; exit 1; }
      got=$(curl -f -H "$ann" -H "If-Range: $tag" $url -C - -o $part -w '%header{content-range}') ||
        [ "$got" = "bytes */$(wc -c < $part)" ] || exit
      mv -fT $part sales.csv
    ) 9>> $part

Ann now has sales.csv, which holds `north,12345`.

## How the room is shared

The **capacity** is the number of bytes that the administrator lets the server hold.

An **offer** is the server's answer when you ask to keep a file for some days. It gives the longest
lifetime that fits, up to what you asked for, and if that's shorter, it names the first day that
wouldn't fit. It holds the room for an hour, and you accept it by sending the file. The file is then
**guaranteed** through the date in the offer, and you can ask for an **extension** of that date.

A **reservation** is room that the administrator sets aside for a range of days, for a flood of
uploads such as the one at a quarter's end. On those days it's open, and only a file that names it
can use its room.

A file is **lingering** once its guarantee has ended. It can still be downloaded, and stays until an
upload or a lower capacity needs its room. Everyone's lingering files are in one queue, and those
with the fewest recent downloads per byte go first. A download is recent if it was counted today or
in the six days before.

A lingering file's **headroom** is the empty room plus the sizes of the files ahead of it in the
queue. The file goes as soon as uploads of more than that many bytes have begun.

These commands carry on from the ones above, and show a reservation cutting an offer short.

    # The administrator reserves 95 of the 100 bytes, beginning ten days from now.
    day() { date -u -d "+$1 days" +%F; }
    flood=$(curl -s -H "$boss" $api/reservations \
      --json '{"name": "Q1", "bytes": 95, "first_day": "'$(day 10)'", "last_day": "'$(day 20)'"}')

    # Ann asks for 30 days. She's offered 9, and told that the tenth wouldn't fit. She accepts.
    offer=$(curl -s -H "$ann" $api/files --json '{"name": "south.csv", "size": 11, "days": 30}')
    echo "$offer" | jq '{guaranteed_through, first_unfit_day}'
    id=$(echo "$offer" | jq -r .id)
    printf south,67890 | curl -H "$ann" $api/files/$id/content -T -

    # She sees what's in the way on the tenth day.
    curl -s -H "$ann" "$api/holders?day=$(day 10)" | jq -c '.holders[] | {kind, name, bytes}'

    # The flood is called off, so she asks for her 30 days again, and gets them under the same id.
    curl -H "$boss" $api/reservations/$(echo "$flood" | jq -r .id) -X DELETE
    curl -s -H "$ann" $api/files/$id/extend --json '{"days": 30}' | jq .guaranteed_through

## Running the server

The server listens on `HOST` and `PORT` (127.0.0.1:8080), and keeps everything in the folder `DATA`
(data). Its capacity is 0 until the administrator sets it.

Set the capacity somewhat below what the disk holds, because it counts only files' bytes. A removed
file's bytes take a moment to be freed, once its downloads have been broken off, and each abandoned
attempt at an upload keeps its own for up to 5 s.

## The API

Sizes are in bytes. Days are UTC dates, a range includes both ends, and a guarantee lasts to the end
of its last day. The administrator makes each account. Each request below needs you to be logged in,
apart from the login itself.

| A member's request | What it does |
|-|-|
| `POST /files` `{name, size, days, reservation?}` | Offers a lifetime, and holds its room. `guaranteed_through` is today plus `days`, or else earlier, and then `first_unfit_day` is the day after it |
| `PUT /files/:id/content` | Takes up the offer. The body has to be `size` bytes, begin within an hour, and end within a day of beginning. `upload_by` is the deadline that applies now |
| `GET /files/:id/content` | Downloads anyone's file, if you have its id. To resume, send `Range` along with the ETag in `If-Range`, as above. It's broken off if the file is removed |
| `POST /files/:id/extend` `{days, reservation?}` | Guarantees your uploaded file, even a lingering one, through today plus `days` or as near as fits, with `first_unfit_day` as in an offer. The date never moves earlier. If it gains a day, the file draws on the reservation that's named |
| `GET /files?from&limit`, `GET /files/:id` | Your files, whose `status` is `offered`, `uploading`, `guaranteed` or `lingering`. Pass a page's `next` as `from` |
| `DELETE /files/:id` | Deletes your file, or declines your offer |
| `GET /next-to-go?limit` | Your lingering files, first to go first, with each one's `headroom`, and its `position` among everyone's |
| `GET /forecast?from&days` | The `guaranteed`, unused `reserved` and `free` bytes on each of up to 366 days, and the bytes `on_disk` now |
| `GET /holders?day&limit` | What holds the room on `day` (today unless it's given), most `bytes` first: each `file` that's guaranteed or offered through it, and what's unused of each `reservation`. Each of the `holders` has `kind`, `id`, `name`, `bytes` and `last_day`, but another member's file has a null `id` and `name`. It lists 10, or a `limit` of up to 1,000, and `other_bytes` is the sum of the rest |
| `GET /reservations` | Those that are open or still to come. While one is open, a file draws on its room by naming its id |
| `POST /login` `{name, password}`, `POST /logout`, `POST /password` `{old_password, new_password}` | Sessions, by bearer token |

| The administrator's request | What it does |
|-|-|
| `PUT /capacity` `{bytes}` | Sets the capacity |
| `POST /reservations` `{name, bytes, first_day, last_day}`, `DELETE /reservations/:id` | Reserves room, or gives it back |
| `POST /members` `{name, password}`, `DELETE /members/:name` | Adds or removes a member. A name may be an email address, and is percent-encoded in the path |

A session lasts 30 days from its login. It ends sooner if you log out with it, and all of yours end
if you change your password or are removed. You may have 1,000 at once, and each login beyond that
ends one that hasn't been used lately. A transfer ends with its session, within 30 s: an upload has
to be sent again, and a download can be resumed with another session.

An error is `{error, message}`. A file that doesn't fit even today gets 409 `no_room` with a
`first_unfit_day`, and so does a reservation or a capacity that would break an earlier promise.
NOTES.md has the finer rules.

## Limits

- A pause of about 75 s in reading breaks off a download, which can be resumed.
- The data folder is what to back up, and damage to it isn't always noticed at startup. With part of
  its journal or its stored files missing, the server can start and pass its check at `/healthz`,
  while guaranteed files get 404 or 503.
- Ranking takes memory for each lingering file, so `GET /next-to-go` can be refused with a very long
  queue. It was refused with 2,500,000 files.
- When memory is nearly full, an offered upload may get 503. It can be sent again by its deadline.
- A file takes only its own bytes of the capacity, but also a block of the disk and a row in memory.
  Any number may linger, so very many tiny files can fill the disk or memory before the capacity is
  reached, and uploads then get 507.
- Members are trusted to share. One of them can hold all the room for ten years, clear out the
  lingering files with an upload that never sends a byte, or move a file to the back of the queue by
  downloading its first byte again and again.
- A forgotten password can only be cured by removing the member and adding them again. Nobody can
  then delete or extend their files, not even the new account with the same name.

## What's proved, and what's only tested

The proofs take the store's word for how its tables work, and go by the machine's clock and the
sizes in files' records. Those about room also suppose that the totals in the store's indexes are
right, which is only tested. They cover how an answer is worked out, and not the HTTP around it.

These are **proved:**
- **Guarantees are kept.** No route or job removes or changes an uploaded file's record before its
  guaranteed day has ended, except that its owner may remove it, or move that day later and name a
  reservation in doing so.
- **Room isn't promised twice.** No route or job takes a day's guarantees and reservations over
  capacity, from today on, though a clock that's set back can. Only an administrator changes the
  capacity or the reservations.
- **An offer or an extension is the longest that fits,** up to what was asked for, and the date in
  the reply is the one that's saved. A shorter one names the next day, which wouldn't fit, and a
  file gets `no_room` only if today doesn't fit. An offer that stays within a reservation's unused
  room and its days gets its whole lifetime, as long as those days were within capacity before.
- **An extension changes only its own file's date and reservation.** Only the owner of an uploaded
  file gets one, and its date never moves earlier. It takes no room from another file, or from a
  reservation that the file doesn't name.
- **Files go in the order shown.** The queue has every lingering file and no other, with fewer
  recent downloads per byte first, and `GET /next-to-go` shows yours at their places in it, up to
  its `limit`. An upload removes just those whose headroom is less than its size, a batch at a
  time, and a change of capacity just those whose headroom it takes below 0. A download that's
  counted is recent on that day and the six after.
- **A day's holders are real, and add up** with `other_bytes` to that day's guarantees and unused
  reservations. They're in order, and one is left off only if the list is at its `limit` and has
  none with fewer bytes.
- **Your files are your own.** `GET /files` and `GET /next-to-go` list only your files,
  `GET /holders` gives a file's id and name only if it's yours, and the lookup behind showing,
  uploading, extending and deleting one finds only your own.

Two more rules are **checked at each change,** which is refused otherwise. The files on disk have to
fit, and no offer or extension may take a member over 10,000 offers, uploads and guaranteed files.

Take everything else as **only tested,** including:
- accounts and sessions, reading a request and sending its reply, and which error a refusal gets
- who can download what, which bytes a range gets, which downloads count, and saving their counts
- that nothing else in a reply gives away a file's id, name, contents or owner
- the forecast, and that your own holders show their ids and names
- that each holder is counted just once, since the proofs can't tell apart other members' files that
  have the same size and last day
- that an offer lapses just at its deadline, and which files count toward the 10,000
- that a refused reservation or capacity names the *first* day that wouldn't fit
- the amount of empty room, the order of ties in the queue, and that no file is queued twice
- that an upload gets all the room that it needs, and that nothing else removes a lingering file
  unless its owner deletes it
- everything about the real disk, and surviving crashes, disk faults and simultaneous callers

`stet prove` checks the proofs, and `stet test --scripts` runs the tests. They compare generated
weeks of use with a plain model, and the scripts in test/ give the built server this page's
commands, a file of 2 GiB, and the largest requests. The scripts in slow/ take minutes, and are run
by hand. A full disk has only been simulated, and restoring a backup has no test.

## The code

| In src/ | What it does |
|-|-|
| accounts, room, holders, offers, extensions, uploads, downloads, owners | These are the routes. |
| state, rules | These have the stored data, and the rules that every change to it has to pass. |
| plan, promises | The first projects disk use, and the second makes its plan from the stored data. |
| lifetimes | This checks the days and the reservation that an offer or an extension asks for. |
| queue, tally, shortlist | These rank lingering files, count downloads and rank a day's holders. |
| lingering, removal_candidates, batches | These make the queue from the stored data, and remove files by it. |
| access | This says who may reach a file. |
| disk | This waits for room on the real disk. |
| workarounds | This finds out what the server library has no direct way to tell. |

The tests share their helpers in samples.tests, scenes.tests, connections.tests and test/helpers.sh.
