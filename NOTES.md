# Notes

## Open questions
None.

## Rules that must always hold
1. I'm only offered a patch that has reproduced its target byte for byte.
2. My route leads from my build to the one that I want, and every step fits my disk.
3. No other route that my launcher can take on my disk has fewer bytes to download, and I get a route
   whenever one fits. One with a marked file doesn't count.
4. My route never takes me to a withdrawn build.
5. Once a build or a patch has been accepted, its bytes never change, and a crash doesn't lose it.
6. A patch that the report calls unused is in nobody's route to that target, whatever their space,
   in place or not.
7. Only build machines and release managers upload, and only release managers release or withdraw.
8. If the game's full file is sound and fits in place of my installation, whose size the server has
   or is told, I get a route.
9. I'm never routed to a file that the server has marked as damaged, and I get the fewest bytes among
   the routes that are left and fit my disk.
10. A file that I've just uploaded again is never left marked for the old copy's damage.
11. If I take a step in place as README.md describes, I end with its build byte for byte, and never
    need more disk than I have.
12. If I withdraw the release and there's one to go back to, no player is told that there's no release,
    even for a moment or after a crash.
13. The server never makes a build the release unless a manager has released it before.
14. Uploading a lost file again mends it without a restart, even if its whole folder is gone.
15. Once my check is accepted and `running` is false, every file that was damaged before I asked, and has
    been left alone since, is marked.
16. A patch that the report calls unused never becomes needed just because a shift has been worked out.

## Other rules
- A build's name has 1 to 100 letters, digits, dots, dashes or underscores, and doesn't start with a
  dot. Any other gets 404 in a path. Names have no order, and a patch may lead to an older build.
- An upload of 0 bytes under a new name gets 400 `empty_build`, unless its headers have it refused first,
  and leaves the name free. An empty build that an older version stored works like any other. An empty patch
  is accepted, and then rejected by its test.
- A build is never deleted, since players may have it. To replace a bad one, withdraw it and upload
  another under a new name.
- A patch needs both of its builds to be stored first (409 `unknown_build`), and they must differ
  (400 `same_build`). There may be several patches between two builds.
- If `from` is absent or was never stored, the route's `from` is null, and the installation's size is
  `installed_bytes`, or 0 without it. That counts in every step, and in the free space that a refusal
  names. For a stored `from`, the recorded size counts instead.
- A patch needs the old build, the patch and the new build on the player's disk together, after which
  the first two are deleted. In place, it needs the patch, plus the larger of the new build and the old
  build with its shift. A full download needs only its own size, since the launcher can delete the
  installation first.
- A step is in place only if the launcher asked with `in_place=true`, and the patch fits in no other way.
- A patch's shift is saved with its verdict, comes only from bytes that have its recorded SHA-256, and
  never changes. A pending or rejected patch has none.
- A patch that an older version verified gets its shift in the background, from its own file alone, and
  until then isn't offered in place. If it's damaged, it's marked, and gets its shift once that's cleared.
- While any verified, unmarked patch lacks its shift, the report gets 409 `shifts_pending`, whatever its
  target. Its other refusals come first, and routes are still answered. A check ends the wait for a patch
  that couldn't be read: it either marks the patch, or has its shift worked out at once.
- A route may start at a withdrawn build, since its players need a way off it.
- An unreleased build isn't secret. Anyone can download it, and a route may pass through it.
- A verdict is final. To have a patch tested again, delete it and upload it again.
- A route may begin with a full download of a smaller, older build and then patch it. Where patches
  alone cost the same as a route with a full download, the player gets the patches.
- Between routes of equal bytes, the one that has no step in place isn't preferred.
- The server remembers the order in which builds were released, and releasing one again moves it to the
  end. In data from before it did, the present release counts as the first.
- Withdrawing the release takes it out of that order, and goes back to the latest earlier release that
  isn't withdrawn, even if its file is marked. Any withdrawn ones that it passes over leave the order too.
  If none is left, routes get 409 `no_release` until a manager releases a build.
- Withdrawing any other build, or reinstating one, changes neither the release nor the order. So an earlier
  release that's withdrawn keeps its place if it's reinstated before its turn comes. Once it has been passed
  over, it's out of the order until a manager releases it again.
- A withdrawn build, and any patch that leads to it, get 410, so a launcher should then ask for a
  new route. It should do the same after a 404. A withdrawal cuts off no download that has begun.
- The report is about one target. A patch that leads to a newer, unreleased build, or to a withdrawn
  one, is listed as unused, and a player who asks for another target may still be given it.
  A sound patch that's only of use together with a marked file is listed too, so mend before deleting.
- The report's `free_bytes` and `in_place` affect only `full_downloads`. A patch is unused only if
  neither kind of launcher is given it.
- If a patch or one of its builds can't be read, or doesn't have its recorded size and SHA-256, the
  patch stays `pending`. The log names the file, and the test is tried again until it's restored.
  The test marks the first damaged file that it meets, and clears no mark.
- Uploading a stored build or patch again replaces its file with the new copy, which mends it if
  it's damaged or missing. A patch that was waiting for that file gets its verdict at its next try.
- If `DATA/files` is lost, the next upload makes it again. The other files stay missing until each is
  uploaded again. If it's a link whose folder is gone, as on a disk that isn't mounted, uploads get 500 until
  that's back or the link is removed. If `DATA` itself is lost, the store is too, and they get 503.
- A stored file is damaged if it's missing, or doesn't have its recorded size and SHA-256. A check
  reads them all, even those of withdrawn builds and rejected patches, and goes on after a restart.
- Every `POST /check` that gets 202 has every stored file read after it, even one that repeats an
  `idempotency-key`. A running check goes on to its end, and one more follows, however many requests came
  meanwhile. `running` stays true until that one ends too, also across a restart.
- A check also marks a file that it still can't read after four tries, as with a bad sector or the
  wrong permissions. Nothing else marks such a file, so until then its download gets 500 or 503.
  The tries are 1, 2 and 4 s apart, and meanwhile the check goes on reading and marking other files.
- A passing failure, such as too many open files, marks nothing. A check doesn't end until it has passed.
  A file that another program is writing during the last try is logged, and its mark left as it was.
- A mark survives a restart, and doesn't change a patch's `status`. It's cleared only by uploading the
  file again, by a later check that finds it sound, or by deleting its patch. So a file that's put
  back on the disk counts as damaged until the next check.
- A download checks a file's size but not its SHA-256, so a launcher has to check the route's digests.
  If the file is missing or has the wrong size, it's marked before the 410, so the next route avoids it.
- There's no limit by address. The server takes 3 downloads for each MiB of `STET_MEMORY`, or fewer if
  it's short of file descriptors, and one address may fill them all. Its next then gets 503, unless one
  ends within 30 s. Another address is still served at once, since the server makes room by cutting
  off a download of the address that has the most.
- A file may have 1 TiB and take 24 hours to upload. Uploaders are trusted, so only the disk limits
  how much is stored. `free_bytes` and `installed_bytes` are each at most 2^56.
- An upload's body has to be the whole file and nothing else. A `Content-Range` for a part of it gets
  400 `partial_upload`, and a `Content-Encoding` or a multipart form gets 415 `wrapped_upload`.
- Uploads ignore an `idempotency-key` header, since repeating one is harmless.
