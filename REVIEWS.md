# Reviews
Both bugs below have been fixed, and so have findings 5 (the empty build), 11 and 14. The owner has
decided that the other findings call for no change.

## 2027-01-08, of dc2a255
Two bugs, both in recovering from trouble with the disk. I found no wrong route, verdict, report or
release, and no lost upload.

### Bugs
**1. A check takes about 5 s for each file that it may not read, and marks nothing meanwhile.**
- Input: upload 101 small builds, and release one. Change a byte of the release's file. Make the other
  100 files unreadable, as a restore with the wrong owner would. (I moved each out of `DATA` and left a
  link to it, with no `MORE_DATA`.) Then send `POST /check`.
- Right answer: all 101 are marked within seconds. The same check takes 0.01 s while they're readable.
  NOTES.md names wrong permissions as something that a check finds, and such a mistake usually hits a
  whole folder.
- What it did: it took 523 s. Until the end `GET /check` listed nothing, and players were still routed
  to the spoiled release and sent it with 200. The unreadable files got 500. A scene that calls
  `deny_reading` on 100 builds takes 535 s of simulated time. At that rate, README.md's 97,530 files
  would take about six days.

**2. If the folder of files is lost while the server runs, uploading again mends nothing.**
- Input: upload and release `a`, remove `DATA/files`, and download `a`, which gets 410 and marks it.
  Upload `a` again.
- Right answer: 200, and `a` can be downloaded. README.md and NOTES.md say that uploading a missing
  file again mends it.
- What it did: that upload and every other got 500 `unsure`, also after a check. Routes got 409
  `damaged_file`, and `/healthz` said `ok`. After a restart the same upload got 200 and mended it.

### For the owner to decide
I saw each of these. README.md or NOTES.md allows it, or doesn't rule it out, but it could hurt.
1. **Going back can land on a build that nobody can get.** Release `a`, `b` and `c`, lose `b`'s file,
   run a check, and withdraw `c`. The reply is 204 and the release is `b`, though `a` is sound. Players
   with no patch to `b` get 409 `damaged_file`. Should a marked build be passed over?
2. **The report calls a patch unused that's about to be needed,** with no warning, and deleting is final.
   It lists the patch from the release back to the one before, and once that was deleted, going back
   cost a full download. It also lists a patch to the next, unreleased build, and a sound patch whose
   next step is marked for now.
3. **A spoiled file of the right size is sent until a manager runs a check.** A launcher that finds the
   wrong SHA-256 gets the same route again, and can't tell the server. So does one that gets 500 for an
   unreadable file. Should checks run by themselves?
4. **A mark outlasts a brief absence.** With `DATA/files` moved away for one download and put back, new
   players got 409 `damaged_file`, even after a restart, until a manager ran a check.
5. **A `PUT /builds/2.0` with no body stores an empty build for good.** The real file then gets 409, and
   if `2.0` is released, players are told to replace their game with 0 bytes. Nor can an uploader have
   its own digest checked: a wrong `Content-Digest` is ignored.
6. **Anyone who guesses an unreleased build's name can download it.**
7. **Patches that wait for a damaged build hold up the others.** With 20 waiting for a build of 1 GiB,
   a patch of 50 bytes between two sound builds took up to 15 s to get its verdict.
8. **An earlier release that's passed over is forgotten** (the open question in NOTES.md). Release `a`,
   `b` and `c`, withdraw `b` and `c`, reinstate `b`, and withdraw `a`. There's then no release.

### What I tried
- About 530 random histories of uploads, releases, withdrawals, damage, deletions and restarts, against
  a model of my own: 189,000 routes and 27,000 reports. Each route was downloaded and applied, in place
  too, while counting the disk that it used.
- 40 kills among 13 callers at once. No accepted build was lost, no file was left over or wrongly marked,
  and no player was told that there's no release. Also SIGTERM during a check and patch tests.
- Strangers and wrong roles, odd names and queries, the limits of each number, ranges, and uploads that
  are cut short, encoded or repeated.
- A build of 20 GiB, and patches of 5 million scattered copies and of 20 million empty inserts. Six
  reports at once on 92,530 patches, during which no route took over 0.1 s.
- A file replaced, withdrawn or deleted during its download, a linked folder, both older data folders,
  and a full disk, which was simulated.
- Not tried: a file of 1 TiB, filling every download slot, or a report whose answer depends on a shift
  that's still being worked out.

## 2027-01-08, of 8bdcdf3
A second review of the same code, which looked where the first didn't. I found no new bug that I'd
count as one. The two above are still open.

### For the owner to decide
I saw each of these. The numbers go on from the list above.

9. **When memory is short, every route fails long before uploads are refused,** and `/healthz` says `ok`.
   - With `STET_MEMORY=64M`, 400 builds and 44,000 patches, routes and the report got 507, and later 503.
     The server went on to accept nearly 100,000 patches.
   - With `STET_MEMORY=128M`, about 6,000 builds and 92,530 patches, routes worked after a start. After one
     `PUT /release` they all got 507 `over_memory`, and still did a minute later. A restart mended it until
     the next release. With 144M all was well.
   - That's under the 180 MB that README.md measured, so I don't call it a bug. But NOTES.md says that only
     the disk limits how much is stored. Should uploads be refused first, or `/healthz` fail?
10. **Ordinary players are sent through an unreleased build,** so nobody has to guess its name, as in 6.
    Release `b`. Upload the next build `c`, a patch from `a` to `c`, and one from `c` back to `b`, to be
    ready for going back. With no patch from `a` to `b`, a player on `a` is told to install `c` and then
    `b`. Only withdrawing `c` would stop that.
11. **A check that's asked for while another runs can give a false all-clear.** Begin a check of `a` and a
    later build of 3 GB, spoil `a` after it has been read, and send `POST /check` again. That gets the same
    202, and the check ends with nothing listed. A third finds `a`. Should the second be queued?
12. **The report on a very long, hard history takes minutes, or never comes.** `slow/long_history.py 25000`
    makes 472,530 patches, five times README.md's case. The report took 546 s on an idle server, and got
    504 after ten minutes on a busy machine. An ordinary growing game of 25,000 builds and 74,889 patches
    took 0.1 s, or up to 34 s with `free_bytes`.
13. **A patch can stay `pending` for ten minutes after its build is mended.** Once the build's file had been
    missing for a quarter of an hour, the tries were ten minutes apart. Uploading the build and the patch
    again, a check and a restart didn't bring the next one forward.
14. **After an upgrade, the report can list a needed patch as unused,** as NOTES.md warns, and its reply
    doesn't say that shifts are still due. It listed the only patch that fitted in place with
    `free_bytes=2000`, and a moment later gave that to the player. Without it, they download 525,288 bytes
    and not 1,030.
15. **A store that's cut short after a kill starts with only a line in the log,** as a bad copy of a running
    server's folder might. Release `a`, `b` and `c`, withdraw `c`, kill the server, and cut 30 bytes from
    the last records of `DATA/state.1`: `c` is the release again. Cut 300, and `c` is unknown and its file
    is removed. That's the store's library, and after a clean stop it refuses to start instead.
16. **The same bytes under a new name cost a full download.** A player on `b` is sent all of `b2`, though
    their SHA-256 is the same, unless someone uploads a patch between them.

### What I tried
- Every download slot filled, from one address and from 200, and with 256 file descriptors. Routes,
  uploads, withdrawals and the report were still served at once.
- Failed reads, syncs, renames and removals, and slow syncs, injected into the built server's system calls.
  No accepted upload was lost, and no stray file outlasted a restart. A bad sector is marked by a check,
  though until then its download gets 503 `unsure`, where NOTES.md says 500.
- 1,800 uploads whose callers hung up as they ended, players who hang up while the cached copy is made,
  a single core, and transfers that last over a minute.
- Upgrades from 442bbe5, ebe3da8 and ceb968d, each killed with patches pending and an upload under way,
  and then starting the older version again.
- A pipe, a socket, a folder and bad links in place of a stored file. A check marked each, and uploading
  again mended all but the folder, which gets 500.
- HEAD and conditional downloads, idempotency keys, names such as `null` and `withdrawal`, paging, odd
  token settings, and two servers on one folder.
- Not tried: a file of 1 TiB, a real full disk, or a proxy in front.
