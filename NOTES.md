# Notes

## Open questions
None.

## Rules that must always hold
1. I'm only offered a patch that has reproduced its target byte for byte.
2. My route leads from my build to the one that I want, and every step fits my disk.
3. I'm never routed to a file that's marked as damaged. Of the other routes that my launcher can take on
   my disk, I get one with the fewest bytes to download. So I always get a route if the game's full file is
   sound and fits in place of my installation, whose size the server has or is told.
4. My route never takes me to a withdrawn build.
5. If I take a step in place as README.md describes, I end with its build byte for byte, and never
   need more disk than I have.
6. Once a build or a patch has been accepted, its bytes never change, and a crash doesn't lose it.
7. Uploading a damaged or lost file again mends it without a restart, even if its whole folder is gone,
   and never leaves it marked for the old copy's damage.
8. Once my check is accepted and `running` is false, every file that was damaged before I asked, and has
   been left alone since, is marked.
9. A patch that the report calls unused is in nobody's route to that target, whatever their space, in
   place or not. It never becomes needed just because a shift has been worked out.
10. If I withdraw the release and there's one to go back to, no player is told that there's no release,
    even for a moment or after a crash.
11. The server never makes a build the release unless a manager has released it before.
12. Only build machines and release managers upload, and only release managers release or withdraw.

## Other rules
These are the ones that neither SPEC.md nor README.md gives.

**Uploads**
- A build's name has 1 to 100 letters, digits, dots, dashes or underscores, and doesn't start with a
  dot. Any other gets 404 in a path. Names have no order, and a patch may lead to an older build.
- A build is never deleted, since players may have it. To replace a bad one, withdraw it and upload
  another under a new name.
- A patch needs both of its builds to be stored first (409 `unknown_build`), and they must differ
  (400 `same_build`). There may be several patches between two builds.
- An upload's body has to be the whole file and nothing else. A `Content-Range` for a part of it gets
  400 `partial_upload`, and a `Content-Encoding` or a multipart form gets 415 `wrapped_upload`. Those
  refusals come before `empty_build`, which leaves the name free.
- A patch's bytes are only judged by its test, so even an empty one is accepted and then rejected. The
  verdict is final. To have a patch tested again, delete it and upload it again.
- A file may have 1 TiB and take 24 hours to upload.
- Uploads and `POST /check` ignore an `idempotency-key` header.

**Routes and downloads**
- If `from` is absent or was never stored, the route's `from` is null. `installed_bytes` then counts in
  every step, and in the free space that a refusal names. Both it and `free_bytes` are at most 2^56.
- A route may start at a withdrawn build, since its players need a way off it.
- A route may begin with a full download of a smaller, older build and then patch it. Where patches
  alone cost the same as a route with a full download, the player gets the patches, in place or not.
- An unreleased build isn't secret. Anyone can download it, and a route may pass through it.
- A withdrawn build, and any patch that leads to it, get 410, so a launcher should then ask for a
  new route. It should do the same after a 404. A withdrawal cuts off no download that has begun.
- There's no limit by address. The server takes 3 downloads for each MiB of `STET_MEMORY`, or fewer if
  it's short of file descriptors, and one address may fill them all. Its next then gets 503, unless one
  ends within 30 s. Another address is still served at once, since the server makes room by cutting
  off a download of the address that has the most.

**The report**
- It's about one target. A patch that leads to a newer, unreleased build, or to a withdrawn one, is listed
  as unused, and a player who asks for another target may still be given it. A sound patch that's only of
  use together with a marked file is listed too, so mend before deleting.
- A missing shift holds it up whatever its target, but its other refusals come before `shifts_pending`.

**Damaged files**
- If a patch or one of its builds is damaged or can't be read, the patch stays `pending`. The log names
  the file, and the test is tried again until it's restored. The test marks the first damaged file that
  it meets, and clears no mark.
- A download that finds its file missing or of the wrong size marks it before the 410, so the next route
  avoids it.
- A mark survives a restart, doesn't change a patch's `status`, and goes when its patch is deleted. A file
  that's put back on the disk stays marked until the next check.
- A check reads every stored file, even those of withdrawn builds and rejected patches, and goes on after
  a restart. However many requests come while it runs, just one more check follows. `running` stays true
  until that one ends too, also across a restart.
- A check's four tries at a file that it can't read, as with a bad sector or the wrong permissions, are
  1, 2 and 4 s apart, and meanwhile it goes on reading and marking other files. Nothing else marks such a
  file, so until then its download gets 500 or 503.
- A check doesn't end until a passing failure, such as too many open files, has passed. A file that
  another program is writing during the last try is logged, and its mark left as it was.
- If `DATA/files` is lost, the next upload makes it again. The other files stay missing until each is
  uploaded again. If it's a link whose folder is gone, as on a disk that isn't mounted, uploads get 500
  until that's back or the link is removed. If `DATA` itself is lost, the store is too, and they get 503.
