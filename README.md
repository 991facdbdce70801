# Return Envelope Image Index

This is an HTTP service for a team that handles postal ballots. Voters send their ballots back in sealed
return envelopes, and a sorting machine photographs the outside of each one. The machine also keeps a
separate log of the envelopes' numbers. The two don't always line up, since a barcode may be unreadable,
the camera may skip an envelope, or two envelopes may go through stuck together. The service works out
which picture shows which envelope, so that a clerk can fetch an envelope's picture by its number. Where it
can't tell, it says which envelopes to put through the machine again.

These words come up throughout:
- A **tray** is a batch of envelopes that are kept together.
- A **pass** is one run of a tray through the sorter. An operator uploads its log and its images. A
  **rescan** is another pass of the same tray, and may cover any part of it in any order.
- To **align** a pass is to match its images with its log. Until then, the pass is **open**.
- A **link** says that an image shows an envelope. It rests on the image's barcode, on a supervisor's word,
  or on the order alone. A link by order is called a **guess**.
- A **stretch** is a part of a pass in which the images and the log don't agree. The service links nothing
  there, and asks for a rescan for as long as the stretch stays open.
- A **conflict** is opened on an envelope when passes disagree about it, or put a guess in doubt. A
  supervisor ends it with a **decision**, which says which images to keep.
- A **sign-off** is a supervisor's word that they have counted a tray by hand, and that it's done.

## Running it
Build the service, and start it with a name and a password for its first admin:

    stet build
    ADMIN_NAME=ada ADMIN_PASSWORD='a long password' tmp/main

It listens on 127.0.0.1:8080 and saves its data in data/. Set `HOST`, `PORT` or `DATA` to change those.

The steps below take one made-up tray from its first pass to its sign-off. Run them in order in another
shell, on a server that has no data yet. They need curl 7.82 or later.

**1. Log in.** An admin may do every job. These lines print nothing, and define two helpers.

```sh
TOKEN=$(curl -s 127.0.0.1:8080/login --json '{"name":"ada","password":"a long password"}' |
  sed 's/.*"token":"\([^"]*\)".*/\1/')
api() { route=$1; shift; curl -s -w '\n' -H "Authorization: Bearer $TOKEN" "127.0.0.1:8080$route" "$@"; }

# picture PASS POSITION [BARCODE] uploads a made-up image.
picture() {
  printf '\211PNG\r\n\032\npass %s, picture %s' "$1" "$2" |
    api "/trays/T1/passes/$1/images/$2${3:+?barcode=$3}" -X PUT --data-binary @-
}
```

**2. Upload a pass, and align it.** The log has six envelopes, but the camera took only five pictures, and
two of those have no readable barcode.

```sh
api /trays/T1/passes -X POST
api /trays/T1/passes/1/log -X PUT --json '{"envelopes":["E1","E2","E3","E4","E5","E6"]}'
picture 1 1 E1; picture 1 2; picture 1 3 E3; picture 1 4; picture 1 5 E6
api /trays/T1/passes/1/align --json '{"image_count":5}'
```

The last reply is the pass's report. Picture 2 lies between E1 and E3, so it has
`"envelope":"E2","linked_by":"order"`. Picture 4 could be E4 or E5, so it has `"envelope":null`, and
`stretches` has a `skipped_picture` for those two envelopes.

**3. Fetch a picture, and see what's left to do.** `tail` leaves out the file's eight-byte PNG signature.

```sh
api /envelopes/E2/image | tail -c +9
api /envelopes/E4/image
api /trays/T1
```

E2's image is `pass 1, picture 2`, and E4 gets `"error":"no_image"`. The tray has `"status":"needs_pass"`.
Its `pull` list says to feed E3, E4, E5 and E6 again, which are the stretch and its two neighbors.

**4. Rescan those four.** This time every barcode is read.

```sh
api /trays/T1/passes -X POST
api /trays/T1/passes/2/log -X PUT --json '{"envelopes":["E3","E4","E5","E6"]}'
picture 2 1 E3; picture 2 2 E4; picture 2 3 E5; picture 2 4 E6
api /trays/T1/passes/2/align --json '{"image_count":4}'
api /trays/T1
```

The tray now has `"revision":2,"status":"ready"` and `"pull":[]`. It still has `"envelopes_logged":6`, since
a rescan counts no envelope twice.

**5. Count the tray by hand, and sign it off.** Send the `revision` that you just saw.

```sh
api /trays/T1/sign-offs --json '{"revision":2,"hand_count":6}'
```

The reply has `"status":"signed_off"`, and ada's count is in its `sign_offs`.

## Routes
The roles are clerk, operator, supervisor and admin, and each includes those before it. An error is
like `{"error":"no_image","message":"…"}`. Only an image's upload refuses a query parameter that it
doesn't know.

`GET /trays` and `GET /conflicts` come in pages of 50, and `?limit=` asks for any size from 1 to 200. To get
the next page, send the last one's `next` as `?from=`. On the final page, `next` is null. `GET /members`
isn't paged, and lists everyone.

| Route | Role | What it does |
|-|-|-|
| `POST /trays/:tray/passes` | operator | Opens the tray's next pass |
| `PUT /trays/:tray/passes/:pass/log` | operator | Sets its log: `{envelopes}`, in order |
| `PUT /trays/:tray/passes/:pass/images/:position` | operator | Stores a PNG, JPEG, GIF or WebP. Positions count from 1. Add `?barcode=` for each barcode read. Any other parameter gets 400 |
| `POST /trays/:tray/passes/:pass/align` | operator | Takes `{image_count}`, aligns the pass, closes it and returns its report |
| `DELETE /trays/:tray/passes/:pass` | operator | Deletes an open pass, and returns 204. An aligned one gets 409 `pass_aligned`. A tray with no pass left is gone until another is opened |
| `GET /trays/:tray/passes/:pass` | clerk | The report: the log, each image's envelope, and the stretches |
| `GET /trays/:tray/passes/:pass/images/:position` | clerk | Any image, linked or not, even if its pass was deleted |
| `GET /trays` | clerk | Lists the trays, each with its `status`. `?status=` keeps only that one |
| `GET /trays/:tray` | clerk | Its status, its count, its envelopes without an image, the stretches that are still open, what to pull, and its sign-offs |
| `POST /trays/:tray/sign-offs` | supervisor | Takes `{revision, hand_count, set_aside?, note?}`, signs the tray off, and returns its page |
| `GET /envelopes/:number` | clerk | Its trays, images, conflict, decisions and `revision` |
| `GET /envelopes/:number/image` | clerk | Its surest image, or 404 `no_image`, or 409 `in_conflict` |
| `GET /conflicts` | clerk | Lists the envelopes that passes disagree about |
| `POST /envelopes/:number/decisions` | supervisor | Takes `{revision, keep, note?}`. Links the images in `keep`, each given as `{tray, pass, position}`, unlinks the envelope's others, and ends its conflict |
| `POST /members`, `GET /members`, `DELETE /members/:id` | admin | Accounts. A new one is `{name, password, role}`. Only an admin from `ADMIN_NAME` removes admins, and a restart with a new name makes one who can remove them in turn |
| `POST /logout`, `POST /password` | clerk | The second takes `{old_password, new_password}` |
| `POST /login`, `GET /healthz` | anyone | The first takes `{name, password}`, and returns a `token` |

A tray's name or an envelope's number is 1 to 64 letters, digits, `-` or `_`. A tray may have 100
passes and 64 GiB, a pass 2,000 entries and 2,000 images, and an image 10 MiB and 8 barcodes. A deleted
pass and its images still count toward the tray's limits, and its number is never given out again.

## How a pass is aligned
An alignment pairs images with log entries, one to one and in order. An image with a barcode can only
be paired with that envelope. The best alignments match the most barcodes, and then pair the most
images. The barcodes on whose places they all agree cut the pass into stretches, but for any number
that the log repeats. If a stretch has one of these problems, it's reported, and none of its images is
linked.

| Problem | The stretch has |
|-|-|
| `skipped_picture` | Fewer pictures than envelopes, counting a picture once for each barcode if it has several |
| `double_feed` | More pictures than envelopes, or a picture with two barcodes |
| `unlogged_barcode` | A barcode that isn't in the log |
| `out_of_order` | A logged barcode with no certain place, or an envelope that was seen elsewhere. A repeat alone isn't this |
| `repeated_entry` | An envelope that the log lists more than once, wherever, and whatever was read |
| `repeated_file` | A file that the pass has more than once |

Only new pictures rule out a hidden envelope, so sending files that were aligned before, in any tray, won't
clear a double feed. A rescan that finds a guessed envelope `out_of_order` opens a conflict, and so does a
new guess after a supervisor's decision. NOTES.md has the exact rules for rescans and conflicts.

An envelope may have several images. A clerk gets one that a supervisor chose, or else one that's linked
by its barcode, or else a guess. During a conflict they get 409 if there are only guesses, or if the
conflict lists an upload as `disputed`.

## What it won't catch
**Two faults can cancel out.** A skipped picture and an extra one between the same two readable barcodes
leave the counts equal. The unlabeled pictures there may then be linked to the wrong envelopes, and
nothing in that pass shows it. Such links have `linked_by: "order"`, so treat those as guesses.

**A rescan can make things worse.** A misread barcode or a spoiled picture on a rescan can take a good
picture's place for clerks.

**A later picture's barcode never questions a supervisor's choice.** If they linked the wrong picture,
clerks get it until another decision.

**This is no check for duplicate ballots.** A number in two trays shows only on the envelope's page, and a
barcode read twice on a rescan may show only in that pass's report.

## Finishing a tray
A tray's envelopes are the distinct numbers in all of its aligned logs. Its page has:
- `envelopes_logged`: the number of distinct envelopes in its first aligned log. Those that only later
  logs have are indexed too, and are listed in `found_on_rescan`.
- `pull`: what to feed next, as `{envelope, place}`, in the order first logged. That's each envelope with
  no image, and those in and beside each open stretch. `place` is its first position in the first aligned
  log, from 1, or null.
- `withheld`: the envelopes whose image gets 409, sorted.
- `revision`: its aligned passes plus its sign-offs.
- `sign_offs`, oldest first: `{member_id, member_name, signed_at, hand_count, set_aside, note}`.
- `status`: the first of these that fits.

| Status | When |
|-|-|
| `unaligned` | No pass is aligned. `needs_another_pass` is true |
| `needs_pass` | A stretch is open, or an envelope that isn't set aside has no image. `needs_another_pass` is true |
| `needs_decision` | Something is in `withheld` |
| `signed_off` | A sign-off stands |
| `ready` | Otherwise |

To sign off, a supervisor counts the tray by hand. `set_aside` names those of its envelopes that aren't
there, such as a torn one or a misread number. NOTES.md says what a sign-off does, and for how long. It
gets the first of these refusals that fits.

| Refusal | When |
|-|-|
| 400 | The body is malformed, the count is negative, or something is set aside with no note |
| 404 | There's no such tray |
| 409 `no_aligned_pass` | None of its passes is aligned |
| 409 `stale_revision` | `revision` isn't the tray's |
| 400 | `set_aside` has a number that isn't one of its envelopes |
| 409 `images_missing` | A clerk can't fetch the image of an envelope that isn't set aside |
| 409 `count_differs` | `hand_count` isn't the number of its envelopes less those set aside |

## What's proved, and what's only tested
This goes through the rules that must always hold. NOTES.md has their full words, under the same numbers.
Each statement has one of these labels:
- **Proved** means that no route can break it. If it's about saved data, the server also checks it on every
  change, unless the statement says otherwise.
- **Proved of one function** means that it's true of each call of that function that returns. That the route
  calls the function and sends its answer is only tested.
- **Only tested** means that there's no proof. Many of these tests play random histories on the server and
  on a plain model of it, and compare the two.

All of the proofs have these limits:
- They start from what's saved. That the saved log, barcodes, hand count and `set_aside` are the ones
  that were sent is only tested.
- They cover an image's record, and not its file on disk. If a file is lost or damaged, a clerk gets 503,
  and the tray's status doesn't change.
- What an earlier version saved isn't rechecked, and may break a newer rule.
- They take the store and server libraries on trust, including who the caller is and what a file's hash is.

To check it all, run `stet prove --thorough` and then `stet test --thorough --scripts`.

### Rule 1: A guess needs every best alignment to agree
- **Proved.** An image is linked automatically only if every best alignment of its pass's saved log and
  saved images puts it with that envelope. This would be too slow to check on every change as well.
- **Only tested.** Each image that can be linked is linked. The test compares small passes with a plain
  version that tries every alignment.

### Rule 2: No automatic link goes against a barcode
- **Proved.** An image is never linked automatically if it came with another envelope's barcode, is in a
  reported stretch, or a supervisor has rejected its file for that envelope. Each link records truly whether
  it rests on a barcode or on order.
- **Proved.** No link is made by order if an aligned pass has the file with another barcode, unless the
  envelope has that file by barcode or by a supervisor. A barcode in an open or deleted pass doesn't count,
  so it won't keep a wrong guess from a clerk.
- **Proved of one function.** The image that's chosen for a clerk is never a guess whose file an aligned
  pass has with another barcode, even in older data.
- **Only tested.** A later barcode disputes a guess, and a wrong barcode is forgiven once the file has a
  surer link.

### Rule 3: An image belongs to at most one envelope
- **Proved.** One file is never linked to two envelopes, however often it's uploaded.

### Rule 4: A rescan never increases a tray's count
- **Proved.** A tray's count never changes.
- **Proved.** The count is the number of distinct envelopes in the tray's first aligned log. This would be
  too slow to check on every change as well.
- **Proved of one function.** A tray's page gives that count, and its `found_on_rescan` is exactly the
  envelopes that only later logs have.

### Rule 5: No image is discarded or replaced
- **Proved.** No image's record is removed, or given another file or other barcodes. An aligned pass never
  changes its log or stretches, or takes another image.
- **Only tested.** An image's bytes come back as they were sent, even if its pass was deleted.

### Rule 6: No gap is hidden
- **Proved of one function.** When a pass is aligned, there are in total as many pictures as log entries
  outside its stretches. Each picture with two barcodes is in a `double_feed`.
- **Proved of one function.** When an alignment is saved, its stretches are saved as found, and no link is
  added but those that it found. Each of those is saved, unless its file is another envelope's or was
  rejected for this one, or it's a guess at a file that was read with another barcode. Then the image is
  listed in the envelope's conflict.
- **Proved of one function.** On a tray's page, `envelopes_without_image` is exactly the logged envelopes
  with no linked image. Each saved stretch is shown for as long as NOTES.md says that it stays open.
  `needs_another_pass` is true just when no pass is aligned, a stretch is shown, or an envelope with no
  image isn't set aside.
- **Only tested.** Each log entry is either linked or in a stretch. Every other skipped or extra picture gets
  a stretch with the right ends and problems. A stretch that's resolved leaves the tray's page.

### Rule 7: Only a supervisor decides or signs off, and only the team sees an image
- **Proved.** Nobody below a supervisor changes or removes a link, marks one as a supervisor's, adds or
  erases a rejection, ends a conflict, drops one of its disputed images, or adds a decision or a sign-off.
  Nobody edits or removes a decision.
- **Proved.** Every route needs a signed-in caller, except `POST /login` and `GET /healthz`.
- **Only tested.** Each route admits just the roles that it should, and an outsider's replies don't depend on
  what was scanned.

### Rule 8: A number that a log repeats is reported, and gets no picture
- **Proved.** No image is linked automatically to a number that its pass's log repeats.
- **Proved of one function.** When a pass is aligned, each entry of a repeated number is in a
  `repeated_entry`.

### Rule 9: A signed-off tray was counted, and clerks can fetch its images
- **Proved.** A new sign-off's count is the number of the tray's envelopes less those set aside, which are
  all the tray's and all different. It covers each pass that's aligned by then, and none that's aligned later.
- **Proved of one function.** A hand count is accepted just when it matches, all that's set aside is the
  tray's, and each other envelope has an image that a clerk may fetch.
- **Proved of one function.** A tray's status is worked out as `signed_off` only if a sign-off came after
  each aligned pass, and each envelope that the newest sign-off doesn't set aside has an image that a clerk
  may fetch. That image may be a guess, or come from another tray.
- **Only tested.** The page and the list show that status, and a tray has the status and the `revision` that
  it should. A sign-off gets the right refusal, the right one is taken for the newest, and it closes stretches.

### Rule 10: One faultless pass of the `pull` list finishes it
- **Proved of one function.** On a tray's page, `pull` has exactly the logged envelopes that have no image
  and aren't set aside, or are in or beside a stretch that's shown.
- **Only tested.** One faultless pass of that list does finish it, and its order and places are right.

### Rule 11: A sign-off stays on record
- **Proved.** Nobody edits or removes a sign-off.

### Rule 12: No pass is both aligned and deleted
- **Proved.** An aligned pass is never deleted. A deleted pass is never aligned, and takes no log or image.
- **Only tested.** A deletion gets the right refusal. A deleted pass's routes get 404, except the one that
  fetches its images, and a decision can't keep one of those.

### Rule 13: Deleting a pass changes nothing else
- **Proved.** Deleting a pass changes no other pass, and no saved image, link, conflict, stretch, count,
  decision or sign-off.
- **Only tested.** The tray's page loses only the deleted pass, and a tray with no pass left isn't listed.

### Rule 14: A pass's number is never used again
- **Proved.** Every pass's record stays under its number, and a deleted one's never changes, so no later pass
  gets a deleted pass's number.
- **Only tested.** Each new pass gets the next unused number.

### Rule 15: After a decision, a new guess doesn't reach clerks
- **Proved.** Once an envelope has had a decision, each new guess for it is held back, by a conflict or by a
  surer image, until a supervisor keeps or rejects it. The server doesn't check this on every change.
- **Only tested.** Such a guess opens a conflict even beside a surer image. A file that was kept opens none
  when it's sent again for its envelope.

### Rule 16: An envelope that's found out of order has its guesses held back
- **Proved.** When a pass is aligned, each earlier guess for an envelope in one of its `out_of_order`
  stretches is held back, by a conflict or by a surer image, until a supervisor keeps or rejects it. The
  server doesn't check this on every change.

### Rule 17: Old files don't rule out a hidden envelope
- **Proved of one function.** Saving an alignment records exactly which envelopes' pictures are files that
  an aligned pass already had.
- **Proved of one function.** A tray's page doesn't take a picture that's recorded as old for a rescan of a
  stretch that may hide an envelope.
- **Only tested.** After a whole pass of old files, a tray that may hide an envelope still needs another.

### Beyond the numbered rules
- **Proved of one function.** The image that's chosen for a clerk is linked to that envelope. A supervisor's
  choice comes before a barcode, and that before a guess. During a conflict it's never a guess, and there's
  none while a file is disputed. With no conflict, and no guess that a barcode contradicts, a logged
  envelope's image is never withheld.
- **Proved of one function.** On a tray's page, `withheld` is exactly the logged envelopes whose image is
  held back for a supervisor, less those set aside. The page is refused just when the tray has no pass, or
  only deleted ones.
- **Checked on every change, but not proved.** No file is both linked to an envelope and rejected for it.
- **Only tested.** Differing pictures open a conflict when they should, and no conflict opens without a
  reason. A decision does what it should, and an envelope's `revision` goes up with each change. A clerk gets
  the right one of several equally sure images.
- **Only tested.** An admin removes just the admins that they may, and just the right restarts warn about
  `ADMIN_NAME`. An upload's unknown parameter is refused.
- **Only tested.** The service stands up to races, crashes and disk faults. It takes the largest pass and
  sign-off, and lists 250 trays of 400 envelopes quickly.
