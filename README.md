# Return Envelope Image Index

An HTTP service that aligns a sorter's photographs of return envelopes with its log. It links each
image to an envelope where that's certain, and reports the stretches that need another pass.

## Running it
    stet build
    ADMIN_NAME=ada ADMIN_PASSWORD='a long password' tmp/main

It listens on 127.0.0.1:8080 (`HOST`, `PORT`) and saves in data/ (`DATA`). In another shell, upload a
made-up pass of six envelopes in which the camera missed one:

```sh
TOKEN=$(curl -s 127.0.0.1:8080/login --json '{"name":"ada","password":"a long password"}' |
  sed 's/.*"token":"\([^"]*\)".*/\1/')
api() { route=$1; shift; curl -s -w '\n' -H "Authorization: Bearer $TOKEN" "127.0.0.1:8080$route" "$@"; }
picture() { printf '\211PNG\r\n\032\nmade-up picture %s' "$1" | api "/trays/T1/passes/1/images/$1" -X PUT --data-binary @-; }

api /trays/T1/passes -X POST
api /trays/T1/passes/1/log -X PUT --json '{"envelopes":["E1","E2","E3","E4","E5","E6"]}'
picture '1?barcode=E1'; picture 2; picture '3?barcode=E3'; picture 4; picture '5?barcode=E6'
api /trays/T1/passes/1/align --json '{"image_count":5}'

api /envelopes/E2/image   # Picture 2, which can only be E2.
api /trays/T1             # Picture 4 may be E4 or E5, so they need another pass.

# A supervisor looks at picture 4, and links it by hand.
api /envelopes/E5/decisions --json '{"revision":0,"keep":[{"tray":"T1","pass":1,"position":4}]}'

# E4 is torn, and is handled by hand. The supervisor counts the other five, and signs the tray off.
api /trays/T1/sign-offs --json '{"revision":1,"hand_count":5,"set_aside":["E4"],"note":"Torn."}'
```

## Routes
The roles are clerk, operator, supervisor and admin, and each includes those before it. An error is
like `{"error":"no_image","message":"…"}`. A list takes `?limit=` and `?from=`, the last page's `next`.

| Route | Role | What it does |
|-|-|-|
| `POST /trays/:tray/passes` | operator | Opens the tray's next pass |
| `PUT /trays/:tray/passes/:pass/log` | operator | Sets its log: `{envelopes}`, in order |
| `PUT /trays/:tray/passes/:pass/images/:position` | operator | Stores a PNG, JPEG, GIF or WebP. Positions count from 1. Add `?barcode=` for each barcode read. Any other parameter gets 400 |
| `POST /trays/:tray/passes/:pass/align` | operator | Takes `{image_count}`, aligns the pass, closes it and returns its report |
| `DELETE /trays/:tray/passes/:pass` | operator | Deletes an open pass, and returns 204. An aligned one gets 409 `pass_aligned`. A tray with no pass left is gone until another is opened |
| `GET /trays/:tray/passes/:pass` | clerk | The report: the log, each image's envelope, and the stretches |
| `GET /trays/:tray/passes/:pass/images/:position` | clerk | Any image, linked or not, even if its pass was deleted |
| `GET /trays` | clerk | Lists the trays, each with its `status`. `?status=` keeps only that one |
| `GET /trays/:tray` | clerk | Its status, its count, its envelopes without an image, the stretches that are still open, what to pull, and its sign-offs |
| `POST /trays/:tray/sign-offs` | supervisor | Takes `{revision, hand_count, set_aside?, note?}`, signs the tray off, and returns its page |
| `GET /envelopes/:number` | clerk | Its trays, images, conflict, decisions and `revision` |
| `GET /envelopes/:number/image` | clerk | Its surest image, or 404 `no_image`, or 409 `in_conflict` |
| `GET /conflicts` | clerk | Lists the envelopes that passes disagree about |
| `POST /envelopes/:number/decisions` | supervisor | Takes `{revision, keep, note?}`. Links the images in `keep`, unlinks the envelope's others, and ends its conflict |
| `POST /members`, `GET /members`, `DELETE /members/:id` | admin | Accounts. A new one is `{name, password, role}`. Only an admin from `ADMIN_NAME` removes admins, and a restart with a new name makes one who can remove them in turn |
| `POST /logout`, `POST /password` | clerk | The second takes `{old_password, new_password}` |
| `POST /login`, `GET /healthz` | anyone | The first takes `{name, password}`, and returns a `token` |

A tray's name or an envelope's number is 1 to 64 letters, digits, `-` or `_`. A tray may have 100
passes and 64 GiB, a pass 2,000 entries and 2,000 images, and an image 10 MiB and 8 barcodes. A deleted
pass and its images still count toward the tray's limits, and its number is never given out again.

## How a pass is aligned
An alignment pairs images with log entries, one to one and in order. An image with a barcode can only
be paired with that envelope. The best alignments match the most barcodes, and then pair the most
images. The barcodes on whose places they all agree cut the pass into stretches, but for any number
that the log repeats. If a stretch has one of these problems, it's reported, and none of its images is
linked.

| Problem | The stretch has |
|-|-|
| `skipped_picture` | Fewer pictures than envelopes, counting a picture once for each barcode if it has several |
| `double_feed` | More pictures than envelopes, or a picture with two barcodes |
| `unlogged_barcode` | A barcode that isn't in the log |
| `out_of_order` | A logged barcode with no certain place, or an envelope that was seen elsewhere. A repeat alone isn't this |
| `repeated_entry` | An envelope that the log lists more than once, wherever, and whatever was read |
| `repeated_file` | A file that the pass has more than once |

A rescan is another pass of the same tray, and may cover any part of it in any order. Only new pictures
rule out a hidden envelope, so sending files that were aligned before, in any tray, won't clear a double
feed. A rescan that finds a guessed envelope `out_of_order` opens a conflict, and so does a new guess after
a supervisor's decision. NOTES.md has the exact rules.

## What it won't catch
**Two faults can cancel out.** A skipped picture and an extra one between the same two readable barcodes
leave the counts equal. The unlabeled pictures there may then be linked to the wrong envelopes, and
nothing in that pass shows it. Such links have `linked_by: "order"`, so treat those as guesses.

**A rescan can make things worse.** A misread barcode or a spoiled picture on a rescan can take a good
picture's place for clerks.

**A later picture's barcode never questions a supervisor's choice.** If they linked the wrong picture,
clerks get it until another decision.

**This is no check for duplicate ballots.** A number in two trays shows only on the envelope's page, and a
barcode read twice on a rescan may show only in that pass's report.

## Finishing a tray
A tray's envelopes are the distinct numbers in all of its aligned logs. Its page has:
- `pull`: what to feed next, as `{envelope, place}`, in the order first logged. That's each envelope with
  no image, and those in and beside each open stretch. `place` is its first position in the first aligned
  log, from 1, or null.
- `withheld`: the envelopes whose image gets 409, sorted.
- `revision`: its aligned passes plus its sign-offs.
- `sign_offs`, oldest first: `{member_id, member_name, signed_at, hand_count, set_aside, note}`.
- `status`: the first of these that fits.

| Status | When |
|-|-|
| `unaligned` | No pass is aligned. `needs_another_pass` is true |
| `needs_pass` | A stretch is open, or an envelope that isn't set aside has no image. `needs_another_pass` is true |
| `needs_decision` | Something is in `withheld` |
| `signed_off` | A sign-off stands |
| `ready` | Otherwise |

To sign off, a supervisor counts the tray by hand. `set_aside` names those of its envelopes that aren't
there, such as a torn one or a misread number. NOTES.md says what a sign-off does, and for how long. It
gets the first of these refusals that fits.

| Refusal | When |
|-|-|
| 400 | The body is malformed, the count is negative, or something is set aside with no note |
| 404 | There's no such tray |
| 409 `no_aligned_pass` | None of its passes is aligned |
| 409 `stale_revision` | `revision` isn't the tray's |
| 400 | `set_aside` has a number that isn't one of its envelopes |
| 409 `images_missing` | A clerk can't fetch the image of an envelope that isn't set aside |
| 409 `count_differs` | `hand_count` isn't the number of its envelopes less those set aside |

## What's proved, and what isn't
The numbers are those of the rules in NOTES.md. All of the proofs have these limits:
- They start from what's saved. That the saved log, barcodes, hand count and `set_aside` are the ones
  that were sent is only tested.
- They cover an image's record, and not its file on disk. If a file is lost or damaged, a clerk gets 503,
  and the tray's status doesn't change.
- What an earlier version saved isn't rechecked, and may break a newer rule.
- They take the store and server libraries on trust, including who the caller is and what a file's hash is.

**Proved of every route:**
- (1) An image is linked automatically only if every best alignment of its pass's saved log and saved
  images puts it with that envelope.
- (2) An image is never linked automatically if it came with another envelope's barcode, is in a reported
  stretch, or a supervisor has rejected its file for that envelope. Each link records truly whether it
  rests on a barcode or on order.
- (2) No link is made by order if an aligned pass has the file with another barcode, unless the envelope
  has that file by barcode or by a supervisor. A barcode in an open or deleted pass doesn't count, so it
  won't keep a wrong guess from a clerk.
- (3) One file is never linked to two envelopes, however often it's uploaded.
- (4) A tray's count is the number of distinct envelopes in its first aligned log, and never changes.
- (5) No image's record is removed, or given another file or other barcodes. An aligned pass never
  changes its log or stretches, or takes another image.
- (7) Nobody below a supervisor changes or removes a link, marks one as a supervisor's, adds or erases
  a rejection, ends a conflict, drops one of its disputed images, or adds a decision. Nobody edits or
  removes a decision.
- (7) Every route needs a signed-in caller, but for `POST /login` and `GET /healthz`.
- (8) No image is linked automatically to a number that its pass's log repeats.
- (7, 11) Only a supervisor adds a sign-off, and nobody edits or removes one.
- (9) A new sign-off's count is the number of the tray's envelopes less those set aside, which are all
  the tray's and all different. It covers each pass that's aligned by then, and none that's aligned later.
- (12) An aligned pass is never deleted. A deleted pass is never aligned, and takes no log or image.
- (13) Deleting a pass changes no other pass, and no saved image, link, conflict, stretch, count, decision
  or sign-off.
- (14) Every pass's record stays under its number, and a deleted one's never changes, so no later pass
  gets a deleted pass's number.
- (15) Once an envelope has had a decision, each new guess for it is held back, by a conflict or by a
  surer image.
- (16) When a pass is aligned, each earlier guess for an envelope in one of its `out_of_order` stretches is
  held back in the same way.
- (15, 16) A guess that's held back in that way stays so, until a supervisor keeps or rejects it.

Those about saved data are also checked on every change, but for the last three, and for two that would be
too slow: that a link is in every best alignment, and that a count matches its log.

**Checked on every change, but not proved:** no file is both linked to an envelope and rejected for it.

**Proved of one function,** for the calls that return. That its route calls it and sends its answer is
only tested.
- Aligning a pass: outside its stretches there are, in total, as many pictures as log entries. Each
  picture with two barcodes is in a `double_feed`. (8) Each entry of a repeated number is in a
  `repeated_entry`. That every other skipped or extra picture gets the right stretch is only tested.
- Saving an alignment: its stretches are saved as found, and no link is added but those that it found.
  Each of those is saved, unless its file is another envelope's or was rejected for this one, or it's a
  guess at a file that was read with another barcode. Then the image is listed in the envelope's conflict.
  (17) It records exactly which envelopes' pictures are files that an aligned pass already had.
- (6) A tray's page: `envelopes_without_image` is exactly the logged envelopes with no linked image.
  Each saved stretch is shown for as long as NOTES.md says that it stays open, (17) taking no picture that's
  recorded as old for a rescan. `needs_another_pass` is true just when no pass is aligned, a stretch is
  shown, or an envelope with no image isn't set aside.
- The same page's `pull` has exactly the logged envelopes that have no image and aren't set aside, or
  are in or beside a stretch that's shown. Its `withheld` is exactly the logged envelopes whose image is
  held back for a supervisor, less those set aside.
- The same page is refused just when the tray has no pass, or only deleted ones.
- (4) The same page gives the first aligned log's count, and `found_on_rescan` is exactly the envelopes
  that only later logs have.
- A clerk's image: it's linked to that envelope, and a supervisor's choice comes before a barcode, and
  that before a guess. During a conflict it's never a guess, and there's none while a file is disputed.
  (2) It's never a guess whose file an aligned pass has with another barcode, even in older data. With
  no conflict and no such guess, a logged envelope's image is never withheld.
- (9) Working out a tray's status: it's `signed_off` only if a sign-off came after each aligned pass, and
  each envelope that the newest sign-off doesn't set aside has an image that a clerk may fetch. That image
  may be a guess, or come from another tray. That the page and the list show this status is only tested.
- Checking a hand count: it's accepted just when it matches, all that's set aside is the tray's, and each
  other envelope has an image that a clerk may fetch.

**Only tested:**
- Against a plain version that tries every alignment of small passes: that each image that can be
  linked is, and each stretch's ends and problems. On generated passes: that each log entry is either
  linked or in a stretch.
- Against a plain model of the service, over random histories: when differing pictures open a conflict,
  that a later barcode disputes a guess, that a wrong barcode is forgiven once the file has a surer
  link, what a decision does, that a resolved stretch is dropped, which of several equally sure images a
  clerk gets, that a revision goes up with each change, and that a kept file opens no conflict when it's
  sent again for its envelope.
- Over the same histories: that a guess after a decision opens a conflict even beside a surer image, that
  no conflict opens without a reason, and (17) that a whole pass of old files leaves a tray that may hide an
  envelope needing another.
- Also over them: (10) that one faultless pass of the `pull` list finishes it, the list's order
  and places, that a tray has the status that it should, its `revision`, which refusal a sign-off gets,
  which sign-off is the newest, and that one closes stretches.
- Over those histories too: (14) that each new pass gets the next unused number, which refusal a deletion
  gets, (13) that a tray's page only loses the deleted pass, that a tray with none left isn't listed, and
  (5) that a deleted pass's images can still be fetched.
- Which restarts warn about `ADMIN_NAME`.
- That a deleted pass's other routes get 404, and that a decision can't keep one of its images.
- Which roles may use which route, which admin may remove which, that an outsider's replies don't depend
  on what was scanned, that an image's bytes come back as they were sent, that an upload's unknown
  parameter is refused, races, crashes and disk faults, the largest pass and sign-off, and the speed
  of listing 250 trays of 400.
