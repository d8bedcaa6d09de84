# Game Patch Route Server
An HTTP service that verifies uploaded game patches, and gives each player the smallest sequence of
downloads that fits their disk. It keeps its data in the folder `DATA` (by default `data`), and
listens on `HOST` and `PORT` (127.0.0.1 and 8080). The uploads are in `DATA/files`, beside the store,
so a backup of the store needs a copy of that folder too.

## Try it
Each token setting is a comma-separated list of `name:token`. Use long random tokens.

```sh
stet build
BUILDER_TOKENS=ci:[REDACTED] MANAGER_TOKENS=mia:[REDACTED] tmp/main
```

In another terminal, upload two builds and a patch, release the second build, and ask for a route:

```sh
URL=http://127.0.0.1:8080
BUILDER='Authorization: Bearer [REDACTED]'
MANAGER='Authorization: Bearer [REDACTED]'

head -c 1000 /dev/urandom > old.data
{ cat old.data; printf new; } > new.data
python3 -c 'import struct, sys
sys.stdout.buffer.write(b"PAT1" + b"C" + struct.pack(">QQ", 0, 1000) + b"I" + struct.pack(">Q", 3) + b"new")' > new.patch

curl -H "$BUILDER" -T old.data $URL/builds/1.0
curl -H "$BUILDER" -T new.data $URL/builds/1.1
curl -H "$BUILDER" -X POST -T new.patch "$URL/patches?from=1.0&to=1.1"
curl -H "$MANAGER" -X PUT $URL/release --json '{"build": "1.1"}'

curl "$URL/route?from=1.0&free_bytes=2000"  # the patch, of 33 bytes
curl "$URL/route?from=1.0&free_bytes=500"   # no space to patch, so the full file
curl "$URL/route?from=1.0&free_bytes=500&in_place=true"  # the patch, over the old build
curl -H "$MANAGER" $URL/report
```

## The API
Players send no token. A release manager may also do all that a build machine may.

| Who | Request | What it does |
|-|-|-|
| Player | `GET /route?from=BUILD&free_bytes=N` | Returns the route to the release, or to `&to=BUILD`. Leave `from` out for a new installation. Add `&installed_bytes=N` to have one counted that the server may never have stored, and `&in_place=true` if the launcher can patch in place |
| Player | `GET /builds/NAME/file`, `GET /patches/ID/file` | Downloads a file, or a `Range` of it |
| Player | `GET /release` | Names the released build |
| Build machine | `PUT /builds/NAME` | Stores the body as a build, or gets 400 `empty_build` if it's empty. Under a stored name, the same bytes get 200, and others 409 |
| Build machine | `POST /patches?from=BUILD&to=BUILD` | Stores the body as a patch, and starts to test it. The same patch again gets 200 and the same `id` |
| Build machine | `GET /patches/ID` | Shows its `status`: `pending`, `verified` with its `shift_bytes`, or `rejected` with a `flaw` |
| Build machine | `GET /builds/NAME` | Shows its size, its SHA-256 and whether it's withdrawn |
| Build machine | `GET /builds`, `GET /patches` | Lists up to `?limit=` (100, and at most 1,000). Pass the reply's `next` as `?cursor=` |
| Release manager | `PUT /release` | Releases the build in `{"build": NAME}`, and remembers the release that it replaces |
| Release manager | `PUT` or `DELETE /builds/NAME/withdrawal` | Withdraws a build, or reinstates it. Withdrawing the release goes back to the one before |
| Release manager | `GET /report` | Lists `unused_patches` and `full_downloads` for the release, or for `?to=BUILD`. Add `free_bytes` and `in_place` to see who gets a full download with those |
| Release manager | `DELETE /patches/ID` | Deletes a patch |
| Release manager | `POST /check` | Begins to read every stored file in the background, and gets 202. If a check is running, one more follows it |
| Release manager | `GET /check` | Says whether a check is `running`, and lists the `damaged_builds` and `damaged_patches`, sorted |

A refusal looks like `{"error": "not_enough_space", "message": "…"}`. `GET /healthz` is for monitors.

**To go back to the previous release,** withdraw the bad one. The build that was released before it
becomes the release in the same change, so players are never left without one, and routes and the
report follow at once. The reply is 204, and `GET /release` tells you where it went.

```sh
curl -H "$MANAGER" -X PUT $URL/builds/1.1/withdrawal
curl $URL/release
```

- The server remembers the order of releases, also across restarts. Releasing a build again moves it
  to the end.
- Withdraw the new release too, and it goes back another step. With nothing to go back to, as in "Try
  it", there's no release, and a route to it gets 409 `no_release` until you release a build.
- Withdrawing any other build leaves the release as it is, so repeating a withdrawal is harmless. An
  earlier release that's still withdrawn when its turn comes is passed over, and leaves the order.
- Reinstating a build leaves the release as it is, and doesn't put the build back in the order. To
  undo a withdrawal of the release, reinstate the build and then release it.
- Players who have the bad build get a full download, unless verified patches lead back from it.
- In data from a version that kept no order, the present release counts as the first. Such a version
  won't open data that has an earlier release in it, so make a backup before you upgrade.

**A patch** is the four bytes `PAT1`, and then any number of instructions, each of which adds to the
output. An offset or a length is 8 bytes, with the most significant first.

| Instruction | Adds |
|-|-|
| `C` offset length | That part of the old build |
| `I` length bytes | Those bytes |

**A route** has `from`, `to`, `download_bytes` and `steps`. Each step has a `kind` (`patch`,
`patch_in_place` or `full`), the `url`, `bytes` and `sha256` of its download, and the `build` that it
makes, with `build_bytes` and `build_sha256`. A launcher takes the steps in order:
- For a `patch`, it needs free space for the download and the new build. It then deletes the patch
  and the old build.
- For a `patch_in_place`, it writes the new build over the old one, as below. It only gets one if it
  asked with `in_place=true`, and the step doesn't fit as a `patch`.
- For a `full`, it deletes the installed build first if the download wouldn't fit beside it.

If even that leaves too little space, the answer is 409 `not_enough_space`, and its message says how
much free space would do.

**To patch in place,** the disk has to hold the patch, plus the larger of the new build and the old
build with the step's `shift_bytes`.
1. Download the whole patch, and check its `sha256`.
2. Save a note that the installation is being rewritten, and sync it. From here on, an interruption
   ruins the installation.
3. Move the old build `shift_bytes` later in its file. Work back from its end, since the two places
   may overlap.
4. Follow the instructions in order, writing from the file's start, one byte after another. A copy
   reads at its offset plus `shift_bytes`.
5. Cut the file to `build_bytes`, sync it, and check `build_sha256`. Delete the patch and the note.

**To recover,** if the launcher finds that note as it starts, or the last check fails, delete the patch
and ask for a route with no `from`, since the file is no longer any build. Give the file's present size
as `installed_bytes`, and the space that's free now, as in
`/route?installed_bytes=1010&free_bytes=57&in_place=true`. That route begins with a full download.

**A patch's shift** is the furthest that it moves any bytes toward the end. For each copy of one byte or
more, take the place in the new build where its output begins, less its offset. `shift_bytes` is the
largest of these, or 0. To make it smaller, insert those bytes instead of copying them. Patches that
an older version verified get theirs in the background, and until then are only offered as a `patch`.

**The report** calls a verified patch unused if it's in no route to the target, from any build, with
any free space, and in place or not. `full_downloads` has the builds that get a full download even
with unlimited space, and the `reason` is `no_patches` or `patches_are_larger`. With `free_bytes`, it
has those that get a full download or no route with that space and that `in_place`. The `reason` is
then `not_enough_space` for any that unlimited space would have spared.

After an upgrade, the report gets 409 `shifts_pending` until every verified, unmarked patch has its
shift. Try again shortly, and run a check if it lasts.

**A damaged file** is one that's missing, or doesn't have its recorded size and SHA-256. A check
marks it, and so does a download or a patch's test that meets it, though a download doesn't work out
the SHA-256. A check also marks a file that it still can't read after four tries, unless the failure
is a passing one. To mend it, upload it again, even if all of `DATA/files` is gone, or put its bytes
back and run another check. Until then:
- It's in no route, and its download gets 410 `damaged_file`, unless it would get 404 or 410 anyway.
- A marked build loses only its full download. Patches from it and to it are still offered, and it
  may be the release. If no route to it fits, the answer is 409 `damaged_file`.
- The report follows these routes, and never lists a marked patch as unused. A build with no route
  at all is in `full_downloads`, as `no_patches`.

Let any check end before you start an older version of the server, which may not open the data until then.

## What's proved, and what's only tested
The proofs hold for every input, and take the store's library on trust. They start from the size and
SHA-256 that were recorded for each upload, and recording those is only tested. Those that read a
file suppose that it reads the same throughout. A *marked* file is one that's marked as damaged.

**Patches**
- Proved: a patch gets a verdict only if it and both of its builds have their recorded SHA-256. It
  then passes exactly when its instructions make the target byte for byte. Testing one patch never
  verifies another.
- Checked at run time: each of the three files has its recorded size, which that proof supposes, and
  its modification time doesn't change during the test.
- Proved: a download of a patch begins only if it's verified and its target isn't withdrawn, and one
  of a build only if that isn't withdrawn. The file that's chosen is the one that was asked for, and
  wasn't marked when it was looked up.
- Only tested: reading the files, the job queue, the wording of flaws, and sending a download. A
  damaged file of the right size is still sent until it's marked, and the launcher's check of the
  SHA-256 has to catch it.

**Patching in place**
- Proved: a shift is only worked out from bytes that have the patch's recorded SHA-256. If the patch
  reproduces its target, it's the number that's defined above.
- Proved: once an intact old build has been moved by that shift, following the instructions in place
  leaves the target byte for byte. The file never needs to be longer than the larger of the new build
  and the old build with its shift.
- Proved: a shift is saved for the patch that it was worked out from, and for no other.
- Only tested: showing `shift_bytes` with a patch's status, and that every older patch comes to have
  one, despite restarts and damage. Those tests start on test/data_without_shifts, which the last
  version without shifts wrote.

**Damaged files**
- Proved: the comparison that a check makes passes exactly if the file has its recorded size and
  SHA-256. The one in a patch's test never fails a file that has them.
- Proved: recording a new upload of a file clears its mark, and whatever was found in the old copy is
  ignored from then on. Recording an up-to-date finding sets or clears that file's mark, and no other.
- Only tested: that checks, downloads, patch tests and uploads record the right thing for the right
  file. So it isn't proved that the files that end up marked are the damaged ones.
- Proved: no change to the store turns `running` off while another check is queued.
- Only tested: that each request begins or queues a check, that a check reaches every file, outlasts a
  restart and ends soon, telling a missing or unreadable file from a passing failure, and what
  `GET /check` says.

**Routes**
- Proved: a route is planned from all of the stored builds and all of the verified, unmarked patches,
  and from nothing else. The server caches those, but never uses a copy that lacks a change that was
  saved before the request.
- Proved: a reply leads from the player's build to the one that they want, by verified patches and
  full files, none of them marked. Each step fits the space that they have by then, makes no
  withdrawn build, and has the right URL and the recorded sizes and digests. `download_bytes` is the
  steps' total, and no other such route has fewer.
- Proved: the planning refuses a player only if there's no such route. So they get one if the build
  that they want is neither withdrawn nor marked, and would fit once their installation is deleted.
  An installation counts at its recorded size, or else at `installed_bytes`.
- Proved: a patch counts as fitting if there's room for it and both builds or, with `in_place=true` and
  a stored shift, to apply it in place. A step is `patch_in_place` only if there's no room for both
  builds beside the patch, and it then has that shift.
- Only tested: reading the query, what a refusal says, that players who ask at once share one new
  cached copy, and that the server's library passes that copy and the reply on as they are, and writes
  the JSON. src/model.tests compares the running server with a plain model.

**The report**
- Proved: it's about the build that was asked for, or else the release.
- Proved: once that build is found, a report is made exactly if every verified, unmarked patch has its shift.
- Proved: no player's reply has a patch that's listed as unused, whatever their build, space and
  launcher. That's for the same target and the same stored data, so a listed patch may be needed after
  a release, a withdrawal or a change of marks.
- Proved: the list has every verified, unmarked patch that no player would be given, with its two
  builds and its size. It has no marked patch.
- Only tested: reading the query, what a refusal says, sending the report, `full_downloads` and its
  reasons, and that deleting the unused patches changes nobody's route. The last two use generated games
  of up to 60 builds.

**Going back**
- Proved: releasing a build makes the release that it replaces the latest earlier one, and the rest
  keep their order. No change to the store adds any other build to the earlier releases.
- Proved: withdrawing the release makes the latest earlier one that isn't withdrawn the release, in the
  same change, and leaves none only if there's no such build. Those before it keep their order.
  Withdrawing any other build changes neither the release nor the order.
- That promises a release, and not a route to it. The server goes back even to a marked build.
- Proved: only `PUT /release` uses the function that releases a build, and for the build that it was
  sent. The compiler checks that nothing outside src/state.stet sets the release in another way.
- Only tested: that a request to withdraw a build acts on the one that it names, that reinstating
  changes neither the release nor the order, what `GET /release` says, and that all this outlasts
  crashes and disk faults. So is the upgrade, on test/data_without_release_order, which the version
  before wrote.

**Stored data**
- Proved: no change to the store removes a build, alters the recorded file of a build or a patch,
  alters a patch's two builds, verdict or shift, or leaves a withdrawn build as the release. None
  adds an empty build, verifies a patch without a shift, or gives one to a patch that isn't verified.
- Proved: the server removes an upload's file only after finding it on its list of unneeded files, and
  the file of a stored build or patch is never on that list.
- Proved: apart from that and the store's own work, the only changes to files are writing an upload,
  moving a repeated upload over the stored copy, making their folder, and clearing out temporary files.
- Checked at run time: a new upload's file doesn't have the name of a stored one, and a repeated
  upload has the size and SHA-256 of the file that it replaces.
- Only tested: that accepted uploads and withdrawals survive crashes and disk faults, which leave
  no stray files, that only a whole file is accepted, and that uploading one again mends it, even
  once its folder is lost. So is an empty build from an older version, on test/data_with_empty_build.

**Who may do what**
- Proved: every request that's declared to write needs a token. The two downloads need none, and may
  mark their file. The compiler checks that sending a file reaches the store in no other way.
- Checked on every change: only a build machine or a release manager uploads, and only a release
  manager releases, withdraws, reinstates, deletes or asks for a check.
- Only tested: tokens, and who may make each request.

test/launcher.py also updates a game through the built server, in place too, test/damage.py damages
its files, test/unreadable_files.py times checks of files that it may not read, and
test/many_releases.py goes back through thousands of releases.

## Size and speed
These were measured on four cores: going back by `test/many_releases.py 100000`, unreadable files by
`test/unreadable_files.py`, the last two by hand, and the rest by the scripts in slow/.

| Case | Result |
|-|-|
| Testing a patch between builds of 5 GiB | 8 s, mostly for their SHA-256, with 14 MB of memory |
| Checking those two builds | 7 s |
| Going back, with 100,000 releases | About 10 ms a step, or under 0.5 s to pass over nearly all of them |
| Routes, with 5,000 builds and 92,530 patches | About 1,900 a second, or 1,300 during uploads, with 180 MB of memory |
| The report on those, in a history chosen to be hard | 22 s, while players keep asking, or 24 s with `free_bytes` |
| Checking those 97,530 small files, from the system's cache | 1 s, while players keep asking |
| Checking 5,000 small files that can't be read | 7 s, or 14 s for 100,000 |
| Working out the shifts of those 92,530 patches, after an upgrade | 12 s |
| The same for a patch of 5 GiB and one of 60 million copies | 5 s, with 13 MB of memory |
