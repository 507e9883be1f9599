# Reviews

## 2027-01-08, of c435567

Three bugs, of which the first loses data. None is in moving, undoing or who may do what.

**Tried,** over HTTP against the built server:
- About 8,000 random actions with restarts, against a separate model of moves, undos, pins, the pace
  and the history. Each of some 1,100 answers to `POST /proposal` was compared with every single move
  and swap. Nothing differed.
- About 450 proposals for 1,000 files, at extreme costs and in flat, deep, hand-made and pinned
  menus. Each took under two seconds, but see bug 2. Undos after a restart put every file back.
- A stranger and another helper on the gamer's routes, odd names, routes and bodies, keyed retries
  across a restart, and racing accepts, undos and uploads.
- A dismissal, a deletion or a crash during an upload, both quotas at their edges, a full 32 MB
  server, 100 proposals at once, a second server on the same data, and damaged data files.

### Bugs

**1. A good copy of a damaged file is thrown away, and the reply is 200.**
- *Input:* ann uploads the profile Halo, `sip = jump`. Stop the server, cut the last three bytes off
  that file in data/blobs (or delete it), and start again. Its download now gets 500, which is fair.
  She sends `sip = jump` again by `PUT /files/:id/content`. Then her helper bo offers the same bytes,
  `GET /offers/:id/content` returns them, and she accepts the offer.
- *Right answer:* after either step the download gives `sip = jump`, or else the step is refused and
  the offer stays. NOTES.md lets a replacement do nothing only with "the bytes that it already
  holds", and this file no longer holds them.
- *It did:* both steps got 200, with the right size and hash. The download still got 500 and
  `GET /files/:id/content` 503, after a restart too. Accepting deleted the offer, which was the
  server's only good copy. The file came back only once other bytes were sent, and then the right ones.

**2. `POST /proposal` runs out of memory, and gets 500, for some allowed menus and costs.**
- *Input:* upload 1,000 files and download each once. Then, with `/` as whole division:
  - With `STET_MEMORY=32M`, move file n, for n from 0 to 99, to `[30 + n / 20, n % 20, 50]`, and pin
    it. Set one switch, `wait` 1 and `press` 100. With `press` 300, 50 such files are enough.
  - With the default memory, move file n, for n from 0 to 399, to `[30 + n / 100, n / 10 % 10, n % 10]`
    followed by 35 zeros and a last position that brings the sum to 100, and pin it. Set one switch,
    `wait` 1 and `press` 1,000.
- *Right answer:* 201, as at the default costs, since moves that save effort exist and all of this is
  within the limits. README.md warns only of 507 on a 32 MB server, for menus too large to send, and
  here `GET /menus` gets 200.
- *It did:* 500. With the default memory, that's `unsure`: "this needs more than a request's memory
  limit of 268435456 bytes: it may have been done". It takes unusual menus, and the server stays up.

**3. A helper can add a choice that reads the same as another, or has no visible name.**
- *Input:* ann has the profile `Halo 3`. bo uploads profiles with `name=Halo%203%E2%A0%80`,
  `name=Halo%E2%A0%803` and `name=%E2%A0%80`. That's U+2800, the blank Braille pattern, which shows
  as an empty space.
- *Right answer:* 409 `name_taken` for the first two, and 400 for the last. NOTES.md says that a name
  is unique ignoring invisible characters and spacing, and can't be wholly invisible. Its exception
  is for letters that look alike, and this isn't a letter.
- *It did:* 201 for each, so her top menu reads "Halo 3" three times, and then has a file that looks
  like a blank. U+1D159, the null notehead, gets through too.

### For the owner to decide

README.md or NOTES.md names each of these gaps, but they could hurt a gamer.
- **One upload after a proposal nearly always blocks its undo.** With 12, 40 and 100 files, accepting
  a proposal and uploading one file got the undo refused in 59 of 60 trials. With six files, it never
  did. So a gamer who makes a new save while trying the new menus has to delete it to go back. The
  refusal doesn't say which file is in the way. This is the open question in NOTES.md.
- **Accepting two offers for one file loses the working profile,** since only one earlier version is
  kept. And a `restore` that fires twice, with no key, puts the bad version back.
- **A helper can use up all 1,000 files with empty ones.** The gamer's next new save gets 409
  `too_many_files` until they delete one.
- **A helper can add "Halo 3" with a Cyrillic "a"** beside the gamer's own.
- **The largest hand-made menus also stop new uploads on a 32 MB server.** With 999 files on chains
  of 40, that gamer's `POST /files` got 507. README.md lists only `GET /menus` and `POST /proposal`.
  Replacing, downloading and deleting still worked, as did another member's login and save.
