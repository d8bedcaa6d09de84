# Game Patch Route Server
An HTTP service that verifies uploaded game patches, and gives each player the smallest sequence of
downloads that fits their disk. It keeps its data in the folder `DATA` (by default `data`), and
listens on `HOST` and `PORT` (127.0.0.1 and 8080). The uploads are in `DATA/files`, beside the store,
so a backup of the store needs a copy of that folder too.

## Try it
Each token setting is a comma-separated list of `name:token`. Use long random tokens.

```sh
stet build
BUILDER_TOKENS=ci:[REDACTED] MANAGER_TOKENS=mia:[REDACTED] tmp/main
```

In another terminal, upload two builds and a patch, release the second build, and ask for a route:

```sh
URL=http://127.0.0.1:8080
BUILDER='Authorization: Bearer [REDACTED]'
MANAGER='Authorization: Bearer [REDACTED]'

head -c 1000 /dev/urandom > old.data
{ cat old.data; printf new; } > new.data
python3 -c 'import struct, sys
sys.stdout.buffer.write(b"PAT1" + b"C" + struct.pack(">QQ", 0, 1000) + b"I" + struct.pack(">Q", 3) + b"new")' > new.patch

curl -H "$BUILDER" -T old.data $URL/builds/1.0
curl -H "$BUILDER" -T new.data $URL/builds/1.1
curl -H "$BUILDER" -X POST -T new.patch "$URL/patches?from=1.0&to=1.1"
curl -H "$MANAGER" -X PUT $URL/release --json '{"build": "1.1"}'

curl "$URL/route?from=1.0&free_bytes=2000"  # the patch, of 33 bytes
curl "$URL/route?from=1.0&free_bytes=500"   # no space to patch, so the full file
curl "$URL/route?from=1.0&free_bytes=500&in_place=true"  # the patch, over the old build
curl -H "$MANAGER" $URL/report
```

## The API
Players send no token. A release manager may also do all that a build machine may.

| Who | Request | What it does |
|-|-|-|
| Player | `GET /route?from=BUILD&free_bytes=N` | Returns the route to the release, or to `&to=BUILD`. Leave `from` out for a new installation. Add `&installed_bytes=N` to have one counted that the server may never have stored, and `&in_place=true` if the launcher can patch in place |
| Player | `GET /builds/NAME/file`, `GET /patches/ID/file` | Downloads a file, or a `Range` of it |
| Player | `GET /release` | Names the released build |
| Build machine | `PUT /builds/NAME` | Stores the body as a build. The same bytes again get 200, and others 409 |
| Build machine | `POST /patches?from=BUILD&to=BUILD` | Stores the body as a patch, and starts to test it. The same patch again gets 200 and the same `id` |
| Build machine | `GET /patches/ID` | Shows its `status`: `pending`, `verified` with its `shift_bytes`, or `rejected` with a `flaw` |
| Build machine | `GET /builds/NAME` | Shows its size, its SHA-256 and whether it's withdrawn |
| Build machine | `GET /builds`, `GET /patches` | Lists up to `?limit=` (100, and at most 1,000). Pass the reply's `next` as `?cursor=` |
| Release manager | `PUT /release` | Releases the build in `{"build": NAME}`, and remembers the release that it replaces |
| Release manager | `PUT` or `DELETE /builds/NAME/withdrawal` | Withdraws a build, or reinstates it. Withdrawing the release goes back to the one before |
| Release manager | `GET /report` | Lists `unused_patches` and `full_downloads` for the release, or for `?to=BUILD`. Add `free_bytes` and `in_place` to see who gets a full download with those |
| Release manager | `DELETE /patches/ID` | Deletes a patch |
| Release manager | `POST /check` | Begins to read every stored file in the background, unless a check is running, and gets 202 |
| Release manager | `GET /check` | Says whether a check is `running`, and lists the `damaged_builds` and `damaged_patches`, sorted |

A refusal looks like `{"error": "not_enough_space", "message": "…"}`. `GET /healthz` is for monitors.

**To go back to the previous release,** withdraw the bad one. The build that was released before it
becomes the release in the same change, so players are never left without one, and routes and the
report follow at once. The reply is 204, and `GET /release` tells you where it went.

```sh
curl -H "$MANAGER" -X PUT $URL/builds/1.1/withdrawal
curl $URL/release
```

- The server remembers the order of releases, also across restarts. Releasing a build again moves it
  to the end.
- Withdraw the new release too, and it goes back another step. With nothing to go back to, as in "Try
  it", there's no release, and a route to it gets 409 `no_release` until you release a build.
- Withdrawing any other build leaves the release as it is, so repeating a withdrawal is harmless. An
  earlier release that's still withdrawn when its turn comes is passed over, and leaves the order.
- Reinstating a build leaves the release as it is, and doesn't put the build back in the order. To
  undo a withdrawal of the release, reinstate the build and then release it.
- Players who have the bad build get a full download, unless verified patches lead back from it.
- In data from a version that kept no order, the present release counts as the first. Such a version
  won't open data that has an earlier release in it, so make a backup before you upgrade.

**A patch** is the four bytes `PAT1`, and then any number of instructions, each of which adds to the
output. An offset or a length is 8 bytes, with the most significant first.

| Instruction | Adds |
|-|-|
| `C` offset length | That part of the old build |
| `I` length bytes | Those bytes |

**A route** has `from`, `to`, `download_bytes` and `steps`. Each step has a `kind` (`patch`,
`patch_in_place` or `full`), the `url`, `bytes` and `sha256` of its download, and the `build` that it
makes, with `build_bytes` and `build_sha256`. A launcher takes the steps in order:
- For a `patch`, it needs free space for the download and the new build. It then deletes the patch
  and the old build.
- For a `patch_in_place`, it writes the new build over the old one, as below. It only gets one if it
  asked with `in_place=true`, and the step doesn't fit as a `patch`.
- For a `full`, it deletes the installed build first if the download wouldn't fit beside it.

If even that leaves too little space, the answer is 409 `not_enough_space`, and its message says how
much free space would do.

**To patch in place,** the disk has to hold the patch, plus the larger of the new build and the old
build with the step's `shift_bytes`.
1. Download the whole patch, and check its `sha256`.
2. Save a note that the installation is being rewritten, and sync it. From here on, an interruption
   ruins the installation.
3. Move the old build `shift_bytes` later in its file. Work back from its end, since the two places
   may overlap.
4. Follow the instructions in order, writing from the file's start, one byte after another. A copy
   reads at its offset plus `shift_bytes`.
5. Cut the file to `build_bytes`, sync it, and check `build_sha256`. Delete the patch and the note.

**To recover,** if the launcher finds that note as it starts, or the last check fails, delete the patch
and ask for a route with no `from`, since the file is no longer any build. Give the file's present size
as `installed_bytes`, and the space that's free now, as in
`/route?installed_bytes=1010&free_bytes=57&in_place=true`. That route begins with a full download.

**A patch's shift** is the furthest that it moves any bytes toward the end. For each copy of one byte or
more, take the place in the new build where its output begins, less its offset. `shift_bytes` is the
largest of these, or 0. To make it smaller, insert those bytes instead of copying them. Patches that
an older version verified get theirs in the background, and until then are only offered as a `patch`.

**The report** calls a verified patch unused if it's in no route to the target, from any build, with
any free space, and in place or not. `full_downloads` has the builds that get a full download even
with unlimited space, and the `reason` is `no_patches` or `patches_are_larger`. With `free_bytes`, it
has those that get a full download or no route with that space and that `in_place`. The `reason` is
then `not_enough_space` for any that unlimited space would have spared.

**A damaged file** is one that's missing, or doesn't have its recorded size and SHA-256. A check
marks it, and so does a download or a patch's test that meets it, though a download doesn't work out
the SHA-256. A check also marks a file that it still can't read after four tries, unless the failure
is a passing one. To mend it, upload it again, or put its bytes back and run another check. Until then:
- It's in no route, and its download gets 410 `damaged_file`, unless it would get 404 or 410 anyway.
- A marked build loses only its full download. Patches from it and to it are still offered, and it
  may be the release. If no route to it fits, the answer is 409 `damaged_file`.
- The report follows these routes, and never lists a marked patch as unused. A build with no route
  at all is in `full_downloads`, as `no_patches`.

## What's proved, and what's only tested
The proofs hold for every input, and take the store's library on trust.

**Patches**
- Proved: a patch gets a verdict only if it and both of its builds have their recorded SHA-256. It
  then passes exactly when its instructions make the target byte for byte, and the job marks no
  other patch as verified.
- That supposes that each file has its recorded size, and reads the same throughout the test. Its
  size, and that its modification time hasn't changed meanwhile, are checked at run time.
- Proved: a download of a patch begins only if it's verified and its target isn't withdrawn, and one
  of a build only if that isn't withdrawn. Each is handed the file of the row that was asked for,
  which had no mark when that row was read.
- Only tested: reading the files, the job queue, the wording of flaws, and sending a download. A
  damaged file of the right size is still sent until it's marked, and the launcher's check of the
  SHA-256 has to catch it.

**Patching in place**
- Proved: a shift is only worked out from bytes that have the patch's recorded SHA-256. If the patch
  reproduces its target, it's the number that's defined above, and following the instructions in place
  then leaves the target byte for byte, in a file that's never longer than the larger of the new build
  and the old build with its shift. That supposes that the player's old build is intact.
- Proved: each job returns the shift that it found for its own patch, and saves that for no other.
- Only tested: showing `shift_bytes` with a patch's status, and that every older patch comes to have
  one, despite restarts and damage. Those tests start on test/data_without_shifts, which the last
  version without shifts wrote.

**Damaged files**
- Proved: once a check has opened and read a file, it calls it intact exactly if it has its recorded
  size and SHA-256. The verifier calls a file damaged only if it doesn't have its SHA-256. Both
  suppose that the file reads the same throughout.
- Proved: recording a new upload of a file clears its mark and raises its version, which never goes
  down while it's stored. Recording what was found at an older version changes nothing. Recording
  what was found at the current one sets or clears the mark, and no other file's.
- Only tested: that checks, downloads, patch tests and uploads record those things, that a check
  reaches every file and outlasts a restart, telling a missing or unreadable file from a passing
  failure, and the lists in `GET /check`.

**Routes**
- Proved: the planner's catalog has every stored build and every verified patch that isn't marked,
  and nothing else.
- Proved: a reply leads from the player's build to the one that they want, by verified patches and
  full files, none of them marked. Each step fits the space that they have by then, makes no
  withdrawn build, and has its file's true URL, sizes and digests. `download_bytes` is their sum, and
  no other such route has fewer. The planning refuses a player only if there's no such route.
- Proved: a patch counts as fitting if it fits the old way or, with `in_place=true` and a stored shift,
  in place. A step is `patch_in_place` only if it doesn't fit the old way, and then has that shift.
- Proved: a player gets a route if the build that they want is neither withdrawn nor marked, and fits
  in place of their installation. That has its recorded size, or else `installed_bytes`.
- Proved: every change raises the store's revision, and a cached catalog is only used if it's as new
  as the store was at some time during the request.
- Only tested: reading the query, what a refusal says, that players who ask at once share one new
  catalog, and that the server's library passes the catalog and the reply on as they are, and writes
  the JSON. src/model.tests compares the running server with a plain model.

**The report**
- Proved: it's about the build that was asked for, or else the release.
- Proved: no player's reply has a patch that's listed as unused, whatever their build, space and
  launcher, for the same target and the same stored data. Each is listed with its true ends and size,
  and isn't marked. The list has every verified patch that's unmarked and is given to neither kind of
  launcher at any amount of space.
- Only tested: sending the report once it's made, `full_downloads` and its reasons, and that deleting
  the unused patches changes nobody's route. The last two use generated games of up to 60 builds.

**Going back**
- Proved: releasing a build makes the release that it replaces the latest earlier one, and the rest
  keep their order. No change to the store adds any other build to the earlier releases.
- Proved: withdrawing the release makes the latest earlier one that isn't withdrawn the release, in the
  same change, and leaves none only if there's no such build. Those before it keep their order.
  Withdrawing any other build changes neither the release nor the order.
- Proved: only `PUT /release` uses the function that releases a build, and for the build that it was
  sent. The compiler checks that nothing outside src/state.stet sets the release in another way.
- Only tested: that the withdrawal's route withdraws the build that it names, that reinstating changes
  neither the release nor the order, what `GET /release` says, and that all this outlasts crashes and
  disk faults. So is the upgrade, on test/data_without_release_order, which the version before wrote.

**Stored data**
- Proved: no change to the store removes a build, alters the recorded file of a build or a patch,
  alters a patch's ends, verdict or shift, or leaves a withdrawn build as the release. None verifies a
  patch without a shift, or gives one to a patch that isn't verified.
- Proved: no file of a stored build or patch is ever listed for removal, and an upload's file is
  removed only after it's been found on that list. Apart from the store's own work, the only other
  changes to files are writing an upload, moving a repeated upload over the stored copy, and making
  their folder and clearing out temporary files at the start.
- Checked at run time: a new upload's file doesn't have the name of a stored one, and a repeated
  upload has the size and SHA-256 of the file that it replaces.
- Only tested: that accepted uploads and withdrawals survive crashes and disk faults, which leave
  no stray files, that only a whole file is accepted, and that uploading one again mends it.

**Who may do what**
- Proved: every route that's declared to write needs a token. The two downloads need none, and may
  mark their file. The compiler checks that sending a file reaches the store in no other way.
- Checked on every change: only a build machine or a release manager uploads, and only a release
  manager releases, withdraws, reinstates, deletes or begins a check.
- Only tested: tokens, and who gets into each route.

test/launcher.py also updates a game through the built server, in place too, test/damage.py damages
its files, and test/many_releases.py goes back through thousands of releases.

## Size and speed
These were measured on four cores: going back by `test/many_releases.py 100000`, the last two by hand,
and the rest by the scripts in slow/.

| Case | Result |
|-|-|
| Testing a patch between builds of 5 GiB | 8 s, mostly for their SHA-256, with 14 MB of memory |
| Checking those two builds | 7 s |
| Going back, with 100,000 releases | About 10 ms a step, or under 0.5 s to pass over nearly all of them |
| Routes, with 5,000 builds and 92,530 patches | About 1,900 a second, or 1,300 during uploads, with 180 MB of memory |
| The report on those, in a history chosen to be hard | 22 s, while players keep asking, or 24 s with `free_bytes` |
| Checking those 97,530 small files, from the system's cache | 1 s, while players keep asking |
| Working out the shifts of those 92,530 patches, after an upgrade | 12 s |
| The same for a patch of 5 GiB and one of 60 million copies | 5 s, with 13 MB of memory |
