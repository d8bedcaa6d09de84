# Game Patch Route Server
Players come back to an online game with installations of every age, and often with little free disk
space. This HTTP service tells each of them the smallest sequence of downloads that brings their game up
to date and fits their disk. That sequence is called a *route*.

- **Build machines** upload each *build*, which is the game's full data file, and *patches* that lead from
  one build to another. The server tests each patch, and offers it only if it makes its build byte for byte.
- **Release managers** choose the build that players get, and withdraw bad ones. A report shows them which
  patches nobody needs, and who has to download the whole game.
- **A player's launcher** asks for a route, and downloads its files from the same server.

## Try it
Build the server and start it. Each token setting is a comma-separated list of `name:token`. Use long
random tokens on a real server.

```sh
stet build
BUILDER_TOKENS=ci:[REDACTED] MANAGER_TOKENS=mia:[REDACTED] tmp/main
```

In another terminal, make two builds and a patch between them. You'll need curl and Python 3.

```sh
cd "$(mktemp -d)"
head -c 1000 /dev/urandom > old.data
{ cat old.data; printf new; } > new.data
python3 -c 'import struct, sys
sys.stdout.buffer.write(b"PAT1" + b"C" + struct.pack(">QQ", 0, 1000) + b"I" + struct.pack(">Q", 3) + b"new")' > new.patch
```

Upload and release the first build. Then upload the second and the patch, wait for the patch's verdict,
and release the second.

```sh
URL=http://127.0.0.1:8080
BUILDER='Authorization: Bearer [REDACTED]'
MANAGER='Authorization: Bearer [REDACTED]'
call() { curl -sS -w '\n' "$@"; }

call -H "$BUILDER" -T old.data $URL/builds/1.0
call -H "$MANAGER" -X PUT $URL/release --json '{"build": "1.0"}'

call -H "$BUILDER" -T new.data $URL/builds/1.1
ID=$(call -H "$BUILDER" -X POST -T new.patch "$URL/patches?from=1.0&to=1.1" |
  python3 -c 'import json, sys; print(json.load(sys.stdin)["id"])')
while call -H "$BUILDER" $URL/patches/$ID | grep -q pending; do sleep 1; done
call -H "$BUILDER" $URL/patches/$ID  # "status":"verified"
call -H "$MANAGER" -X PUT $URL/release --json '{"build": "1.1"}'
```

Now ask for routes as a player who has 1.0. With enough space they get the patch, of 33 bytes. With less
they get the full file, unless their launcher can patch in place.

```sh
call "$URL/route?from=1.0&free_bytes=2000"               # "kind":"patch"
call "$URL/route?from=1.0&free_bytes=500"                # "kind":"full"
call "$URL/route?from=1.0&free_bytes=500&in_place=true"  # "kind":"patch_in_place"
call -H "$MANAGER" $URL/report                           # "unused_patches":[]
```

If 1.1 turns out to be bad, withdraw it. The server goes back to 1.0, and routes lead there at once.

```sh
call -H "$MANAGER" -X PUT $URL/builds/1.1/withdrawal
call $URL/release                           # {"build":"1.0"}
call "$URL/route?from=1.1&free_bytes=2000"  # "to":"1.0"
```

## The API
Players send no token. A release manager may also do all that a build machine may.

| Who | Request | What it does |
|-|-|-|
| Player | `GET /route?from=BUILD&free_bytes=N` | Returns the route to the release, or to `&to=BUILD`. Leave `from` out for a new installation. Add `&installed_bytes=N` to have one counted that the server may never have stored, and `&in_place=true` if the launcher can patch in place |
| Player | `GET /builds/NAME/file`, `GET /patches/ID/file` | Downloads a file, or a `Range` of it |
| Player | `GET /release` | Names the released build |
| Build machine | `PUT /builds/NAME` | Stores the body as a build, or gets 400 `empty_build` if it's empty. Under a stored name, the same bytes get 200, and others 409 |
| Build machine | `POST /patches?from=BUILD&to=BUILD` | Stores the body as a patch, and starts to test it. The same patch again gets 200 and the same `id` |
| Build machine | `GET /patches/ID` | Shows its `status`: `pending`, `verified` with its `shift_bytes`, or `rejected` with a `flaw` |
| Build machine | `GET /builds/NAME` | Shows its size, its SHA-256 and whether it's withdrawn |
| Build machine | `GET /builds`, `GET /patches` | Lists up to `?limit=` (100, and at most 1,000). Pass the reply's `next` as `?cursor=` |
| Release manager | `PUT /release` | Releases the build in `{"build": NAME}`, and remembers the release that it replaces |
| Release manager | `PUT` or `DELETE /builds/NAME/withdrawal` | Withdraws a build, or reinstates it. Withdrawing the release goes back to the one before |
| Release manager | `GET /report` | Lists `unused_patches` and `full_downloads` for the release, or for `?to=BUILD`. Add `free_bytes` and `in_place` to see who gets a full download with those |
| Release manager | `DELETE /patches/ID` | Deletes a patch |
| Release manager | `POST /check` | Begins to read every stored file in the background, and gets 202. If a check is running, one more follows it |
| Release manager | `GET /check` | Says whether a check is `running`, and lists the `damaged_builds` and `damaged_patches`, sorted |

A refusal looks like `{"error": "not_enough_space", "message": "…"}`. `GET /healthz` is for monitors.

### Patches
A patch is the four bytes `PAT1`, and then any number of instructions, each of which adds to the
output. An offset or a length is 8 bytes, with the most significant first.

| Instruction | Adds |
|-|-|
| `C` offset length | That part of the old build |
| `I` length bytes | Those bytes |

A patch's *shift* is the furthest that it moves any bytes toward the end, and decides how much space it
needs in place. For each copy of one byte or more, take the place in the new build where its output
begins, less its offset. `shift_bytes` is the largest of these, or 0. To make it smaller, insert those
bytes instead of copying them. A patch gets its shift as it's verified, and that never changes.

### Routes
A route has `from`, `to`, `download_bytes` and `steps`. Each step has a `kind` (`patch`,
`patch_in_place` or `full`), the `url`, `bytes` and `sha256` of its download, and the `build` that it
makes, with `build_bytes` and `build_sha256`. A launcher takes the steps in order:
- For a `patch`, it needs free space for the download and the new build. It then deletes the patch
  and the old build.
- For a `patch_in_place`, it writes the new build over the old one, as below. It only gets one if it
  asked with `in_place=true`, and the step doesn't fit as a `patch`.
- For a `full`, it deletes the installed build first if the download wouldn't fit beside it.

If even that leaves too little space, the answer is 409 `not_enough_space`, and its message says how
much free space would do. An installation counts at its build's recorded size. If `from` isn't a stored
build, it counts at `installed_bytes`, or 0 without that.

### Patching in place
To patch in place, the disk has to hold the patch, plus the larger of the new build and the old
build with the step's `shift_bytes`.
1. Download the whole patch, and check its `sha256`.
2. Save a note that the installation is being rewritten, and sync it. From here on, an interruption
   ruins the installation.
3. Move the old build `shift_bytes` later in its file. Work back from its end, since the two places
   may overlap.
4. Follow the instructions in order, writing from the file's start, one byte after another. A copy
   reads at its offset plus `shift_bytes`.
5. Cut the file to `build_bytes`, sync it, and check `build_sha256`. Delete the patch and the note.

If the launcher finds that note as it starts, or the last check fails, the file is no longer any build.
To recover, delete the patch and ask for a route with no `from`. Give the file's present size as
`installed_bytes`, and the space that's free now, as in
`/route?installed_bytes=1010&free_bytes=57&in_place=true`. That route begins with a full download.

### Going back to an earlier release
To go back, withdraw the bad release. The build that was released before it becomes the release in the
same change, so players are never left without one, and routes and the report follow at once. The reply is
204, and `GET /release` tells you where it went.

- The server remembers the order of releases, also across restarts. Releasing a build again moves it
  to the end.
- Withdraw the new release too, and it goes back another step. With nothing to go back to, there's no
  release, and a route to it gets 409 `no_release` until you release a build.
- Withdrawing any other build leaves the release and the order as they are, so repeating a withdrawal is
  harmless. An earlier release that's still withdrawn when its turn comes is passed over, and leaves the
  order. One whose file is damaged isn't passed over.
- Reinstating a build leaves the release as it is, and doesn't put the build back in the order. To
  undo a withdrawal of the release, reinstate the build and then release it.
- Players who have the bad build get a full download, unless verified patches lead back from it.

### The report
The report calls a verified patch unused if it's in no route to the target, from any build, with
any free space, and in place or not. `full_downloads` has the builds that get a full download even
with unlimited space, and the `reason` is `no_patches` or `patches_are_larger`. With `free_bytes`, it
has those that get a full download or no route with that space and that `in_place`. The `reason` is
then `not_enough_space` for any that unlimited space would have spared.

### Damaged files
A damaged file is one that's missing, or doesn't have its recorded size and SHA-256. A check
*marks* it, and so does a download or a patch's test that meets it, though a download doesn't work out
the SHA-256. A check also marks a file that it still can't read after four tries, unless the failure
is a passing one. To mend it, upload it again, even if all of `DATA/files` is gone, or put its bytes
back and run another check. Until then:
- It's in no route, and its download gets 410 `damaged_file`, unless it would get 404 or 410 anyway.
- A marked build loses only its full download. Patches from it and to it are still offered, and it
  may be the release. If no route to it fits, the answer is 409 `damaged_file`.
- The report follows these routes, and never lists a marked patch as unused. A build with no route
  at all is in `full_downloads`, as `no_patches`.

## Running it
The server listens on `HOST` and `PORT`, which are 127.0.0.1 and 8080 by default. It keeps its data in
the folder `DATA`, which is `data` by default. That holds the *store*, which has the records of builds,
patches and releases, and beside it the uploads, in `DATA/files`. `STET_MEMORY` sets its memory limit.

To make a backup, stop the server with SIGTERM, and copy all of `DATA`.

### Limits
- **A plain copy of a running server's folder is no backup.** A store that's cut short after a kill, as
  such a copy may be, starts without its last changes and only says so in the log. A withdrawn build may
  then be the release again, and the latest uploads may be gone.
- **Memory limits how many builds and patches it can serve.** When memory is short, routes get 507 while
  uploads are still accepted and `/healthz` says ok, as with `STET_MEMORY=64M` and 50,000 patches. So have
  your monitor ask for a route too.
- **The report has ten minutes.** On a hard history of 472,530 patches, a busy server answered 504.
- **Patches that wait for a damaged build delay the verdicts of other patches.** They may also stay
  `pending` for ten minutes after the build is mended, since their tries come to be that far apart.

### Upgrading
To upgrade, start the new version on the same `DATA`. Make a backup first, since an older version may not
open the data again. One that kept no order of releases won't once there's an earlier release in it. Let
any check end before you start an older version, which may not open the data until then.

- In data from a version that kept no order of releases, the present release counts as the first.
- Patches that an older version verified without a shift get theirs in the background, from their own
  files alone. Until then they aren't offered in place. A damaged one is marked, and gets its shift once
  it's mended.
- Until every verified, unmarked patch has its shift, routes are answered but the report gets 409
  `shifts_pending`. Try again shortly, and run a check if it lasts. The check either marks a patch that
  couldn't be read, or has its shift worked out at once.
- An empty build that an older version stored works like any other.

### Size and speed
These were measured on four cores: going back by `test/many_releases.py 100000`, unreadable files by
`test/unreadable_files.py`, the last two by hand, and the rest by the scripts in slow/.

| Case | Result |
|-|-|
| Testing a patch between builds of 5 GiB | 8 s, mostly for their SHA-256, with 14 MB of memory |
| Checking those two builds | 7 s |
| Going back, with 100,000 releases | About 10 ms a step, or under 0.5 s to pass over nearly all of them |
| Routes, with 5,000 builds and 92,530 patches | About 1,900 a second, or 1,300 during uploads, with 180 MB of memory |
| The report on those, in a history chosen to be hard | 22 s, while players keep asking, or 24 s with `free_bytes` |
| Checking those 97,530 small files, from the system's cache | 1 s, while players keep asking |
| Checking 5,000 small files that can't be read | 7 s, or 14 s for 100,000 |
| Working out the shifts of those 92,530 patches, after an upgrade | 12 s |
| The same for a patch of 5 GiB and one of 60 million copies | 5 s, with 13 MB of memory |

## What's proved, and what's only tested
These are proved, so you can rely on them for every input:
- **A player is only offered a patch that makes its build byte for byte,** in place too.
- **A route fits the player's disk at every step, and no other that fits is smaller.** It makes no withdrawn
  build and uses no marked file, and a player is only turned away if there's no such route.
- **A patch that the report calls unused is in nobody's route** to that target, with the data as it stands.
- **Withdrawing the release goes back to the latest earlier one that isn't withdrawn,** in the same change.
- **No change to the store removes a build, or alters what's recorded of an accepted file.**

It's only tested that uploads and withdrawals survive crashes, that a check finds the damaged files, and
that tokens let in the right callers. So is the HTTP around the proved parts: reading a request, wording a
refusal and sending a reply.

The proofs take Stet's server library and its store on trust. They start from the size and SHA-256 that
were recorded for each upload, and recording those is only tested. Those that read a file suppose that it
reads the same throughout. The rest of this section says more exactly where the proofs end.

### Testing and sending patches
It's proved that a patch gets a verdict only if it and both of its builds have their recorded SHA-256, and
that it then passes exactly when its instructions make the target. Testing one patch never verifies another.
The proof supposes that the three files have their recorded sizes. That's checked in every test of a patch,
and so is that their modification times don't change during it.

It's proved that a shift is only worked out from bytes that have the patch's recorded SHA-256, and is saved
for that patch alone. For a patch that makes its target, it's the number that's defined above. Once an intact
old build has been moved by it, following the instructions in place leaves the target, and the file is never
longer than the space that's described above.

It's proved that a download begins only for the file that was asked for, which wasn't marked when it was
looked up. A build's also needs it not to be withdrawn, and a patch's needs it to be verified and its target
not to be withdrawn.

Reading the files, the job queue, the wording of flaws, showing `shift_bytes` and sending a download are
only tested. A damaged file of the right size is still sent until it's marked, so a launcher has to check
the route's digests.

### Finding routes
It's proved that a route is planned from all of the stored builds and all of the verified, unmarked patches,
and from nothing else. The server caches those, but never uses a copy that lacks a change that was saved
before the request.

The proof covers the whole reply. It leads from the player's build to the one that they want, each step has
the right URL and the recorded sizes and digests, and `download_bytes` is their total. A step is
`patch_in_place` only if the launcher asked for that and there's no room for both builds beside the patch,
and it then has the stored shift. A player gets a route whenever the build that they want is neither
withdrawn nor marked, and would fit once their installation is deleted.

It's only tested that players who ask at once share one new cached copy, and that the library passes that
copy and the reply on as they are. src/model.tests compares the running server with a plain model.

### Making the report
It's proved that the report is about the build that was asked for, or else the release. Once that build is
found, a report is made exactly if every verified, unmarked patch has its shift. It lists as unused just the
verified, unmarked patches that no player would be given, whatever their build, space and launcher, each with
its two builds and its size. A listed patch may still be needed after a release, a withdrawal or a change of
marks.

`full_downloads` and its reasons are only tested, and so is that deleting the unused patches changes
nobody's route. Those tests use generated games of up to 60 builds.

### Releasing and going back
It's proved that releasing a build makes the one that it replaces the latest earlier release, and that no
other build ever joins those. Withdrawing the release leaves none only if there's none to go back to, and the
ones before the new release keep their order. That promises a release, and not a route to it, since its file
may be marked. Withdrawing any other build, or reinstating one, changes neither the release nor the order,
and no change leaves a withdrawn build as the release.

It's also proved that only `PUT /release` uses the function that releases a build, and for the build that it
was sent. The compiler checks that no code outside the module src/state sets the release in another way.

It's only tested that a request to withdraw or reinstate a build calls on those proved steps for the build
that it names, what `GET /release` says, and that all this outlasts crashes and disk faults.

### Finding damage
It's proved that the comparison that a check makes passes exactly if the file has its recorded size and
SHA-256, and that the one in a patch's test never fails such a file. Recording a new upload of a file clears
its mark, and whatever was found in the old copy is ignored from then on. Recording an up-to-date finding sets
or clears that file's mark, and no other. No change turns `running` off while another check is queued.

It isn't proved that the files that end up marked are the damaged ones, since it's only tested that checks,
downloads, patch tests and uploads record the right thing for the right file. The rest of a check is only
tested too: that each request begins or queues one, that it reaches every file, outlasts a restart and ends
soon, that it tells an unreadable file from a passing failure, and what `GET /check` says.

### Keeping what's stored
It's proved that no change to the store alters a patch's two builds, its verdict or its shift. None adds an
empty build, verifies a patch without a shift, or gives a shift to a patch that isn't verified.

It's proved that the server removes an upload's file only after finding it on its list of unneeded files,
and that the file of a stored build or patch is never on that list. Apart from that and the store's own work,
it only writes an upload, moves a repeated upload over the stored copy, makes their folder, and clears out
temporary files. Every upload is checked not to take a stored file's name, and a repeated one to have the size
and SHA-256 of the file that it replaces.

It's only tested that crashes and disk faults lose no accepted upload and leave no stray file, that only a
whole file is accepted, and that uploading one again mends it, even once its folder is lost. So is all that's
said under Upgrading about opening older data, on the folders in test/ that older versions wrote.

### Who may do what
It's proved that every request that's declared to write needs a token. The two downloads need none, and may
mark their file. The compiler checks that sending a file reaches the store in no other way.

Every change is checked as it's made, so that only a build machine or a release manager uploads, and only a
release manager releases, withdraws, reinstates, deletes or asks for a check. The tokens themselves, and who
may make each request, are only tested.

### Running the proofs and tests
`stet prove --thorough` proves the claims, and `stet test --thorough --scripts` runs the tests. Most of those
run the whole server on a simulated disk and network. The scripts in test/ run the built server: they update
a game as a launcher would, damage its files, go back through thousands of releases, and run "Try it".
