# Reviews

## 2027-01-08, of dc2a255
Two bugs, both in recovering from trouble with the disk. I found no wrong route, verdict, report or
release, and no lost upload.

### Bugs
**1. A check takes about 5 s for each file that it may not read, and marks nothing meanwhile.**
- Input: upload 101 small builds, and release one. Change a byte of the release's file. Make the other
  100 files unreadable, as a restore with the wrong owner would. (I moved each out of `DATA` and left a
  link to it, with no `MORE_DATA`.) Then send `POST /check`.
- Right answer: all 101 are marked within seconds. The same check takes 0.01 s while they're readable.
  NOTES.md names wrong permissions as something that a check finds, and such a mistake usually hits a
  whole folder.
- What it did: it took 523 s. Until the end `GET /check` listed nothing, and players were still routed
  to the spoiled release and sent it with 200. The unreadable files got 500. A scene that calls
  `deny_reading` on 100 builds takes 535 s of simulated time. At that rate, README.md's 97,530 files
  would take about six days.

**2. If the folder of files is lost while the server runs, uploading again mends nothing.**
- Input: upload and release `a`, remove `DATA/files`, and download `a`, which gets 410 and marks it.
  Upload `a` again.
- Right answer: 200, and `a` can be downloaded. README.md and NOTES.md say that uploading a missing
  file again mends it.
- What it did: that upload and every other got 500 `unsure`, also after a check. Routes got 409
  `damaged_file`, and `/healthz` said `ok`. After a restart the same upload got 200 and mended it.

### For the owner to decide
I saw each of these. README.md or NOTES.md allows it, or doesn't rule it out, but it could hurt.
1. **Going back can land on a build that nobody can get.** Release `a`, `b` and `c`, lose `b`'s file,
   run a check, and withdraw `c`. The reply is 204 and the release is `b`, though `a` is sound. Players
   with no patch to `b` get 409 `damaged_file`. Should a marked build be passed over?
2. **The report calls a patch unused that's about to be needed,** with no warning, and deleting is final.
   It lists the patch from the release back to the one before, and once that was deleted, going back
   cost a full download. It also lists a patch to the next, unreleased build, and a sound patch whose
   next step is marked for now.
3. **A spoiled file of the right size is sent until a manager runs a check.** A launcher that finds the
   wrong SHA-256 gets the same route again, and can't tell the server. So does one that gets 500 for an
   unreadable file. Should checks run by themselves?
4. **A mark outlasts a brief absence.** With `DATA/files` moved away for one download and put back, new
   players got 409 `damaged_file`, even after a restart, until a manager ran a check.
5. **A `PUT /builds/2.0` with no body stores an empty build for good.** The real file then gets 409, and
   if `2.0` is released, players are told to replace their game with 0 bytes. Nor can an uploader have
   its own digest checked: a wrong `Content-Digest` is ignored.
6. **Anyone who guesses an unreleased build's name can download it.**
7. **Patches that wait for a damaged build hold up the others.** With 20 waiting for a build of 1 GiB,
   a patch of 50 bytes between two sound builds took up to 15 s to get its verdict.
8. **An earlier release that's passed over is forgotten** (the open question in NOTES.md). Release `a`,
   `b` and `c`, withdraw `b` and `c`, reinstate `b`, and withdraw `a`. There's then no release.

### What I tried
- About 530 random histories of uploads, releases, withdrawals, damage, deletions and restarts, against
  a model of my own: 189,000 routes and 27,000 reports. Each route was downloaded and applied, in place
  too, while counting the disk that it used.
- 40 kills among 13 callers at once. No accepted build was lost, no file was left over or wrongly marked,
  and no player was told that there's no release. Also SIGTERM during a check and patch tests.
- Strangers and wrong roles, odd names and queries, the limits of each number, ranges, and uploads that
  are cut short, encoded or repeated.
- A build of 20 GiB, and patches of 5 million scattered copies and of 20 million empty inserts. Six
  reports at once on 92,530 patches, during which no route took over 0.1 s.
- A file replaced, withdrawn or deleted during its download, a linked folder, both older data folders,
  and a full disk, which was simulated.
- Not tried: a file of 1 TiB, filling every download slot, or a report whose answer depends on a shift
  that's still being worked out.
