# Reviews

Bugs 1, 3, 4 and 6 below have been fixed, and an upload no longer blocks an undo. Bugs 2 and 5 stay,
as limits that README.md gives.

## 2027-01-08, of c435567

Three bugs, of which the first loses data. None is in moving, undoing or who may do what.

**Tried,** over HTTP against the built server:
- About 8,000 random actions with restarts, against a separate model of moves, undos, pins, the pace
  and the history. Each of some 1,100 answers to `POST /proposal` was compared with every single move
  and swap. Nothing differed.
- About 450 proposals for 1,000 files, at extreme costs and in flat, deep, hand-made and pinned
  menus. Each took under two seconds, but see bug 2. Undos after a restart put every file back.
- A stranger and another helper on the gamer's routes, odd names, routes and bodies, keyed retries
  across a restart, and racing accepts, undos and uploads.
- A dismissal, a deletion or a crash during an upload, both quotas at their edges, a full 32 MB
  server, 100 proposals at once, a second server on the same data, and damaged data files.

### Bugs

**1. A good copy of a damaged file is thrown away, and the reply is 200.**
- *Input:* ann uploads the profile Halo, `sip = jump`. Stop the server, cut the last three bytes off
  that file in data/blobs (or delete it), and start again. Its download now gets 500, which is fair.
  She sends `sip = jump` again by `PUT /files/:id/content`. Then her helper bo offers the same bytes,
  `GET /offers/:id/content` returns them, and she accepts the offer.
- *Right answer:* after either step the download gives `sip = jump`, or else the step is refused and
  the offer stays. NOTES.md lets a replacement do nothing only with "the bytes that it already
  holds", and this file no longer holds them.
- *It did:* both steps got 200, with the right size and hash. The download still got 500 and
  `GET /files/:id/content` 503, after a restart too. Accepting deleted the offer, which was the
  server's only good copy. The file came back only once other bytes were sent, and then the right ones.

**2. `POST /proposal` runs out of memory, and gets 500, for some allowed menus and costs.**
- *Input:* upload 1,000 files and download each once. Then, with `/` as whole division:
  - With `STET_MEMORY=32M`, move file n, for n from 0 to 99, to `[30 + n / 20, n % 20, 50]`, and pin
    it. Set one switch, `wait` 1 and `press` 100. With `press` 300, 50 such files are enough.
  - With the default memory, move file n, for n from 0 to 399, to `[30 + n / 100, n / 10 % 10, n % 10]`
    followed by 35 zeros and a last position that brings the sum to 100, and pin it. Set one switch,
    `wait` 1 and `press` 1,000.
- *Right answer:* 201, as at the default costs, since moves that save effort exist and all of this is
  within the limits. README.md warns only of 507 on a 32 MB server, for menus too large to send, and
  here `GET /menus` gets 200.
- *It did:* 500. With the default memory, that's `unsure`: "this needs more than a request's memory
  limit of 268435456 bytes: it may have been done". It takes unusual menus, and the server stays up.

**3. A helper can add a choice that reads the same as another, or has no visible name.**
- *Input:* ann has the profile `Halo 3`. bo uploads profiles with `name=Halo%203%E2%A0%80`,
  `name=Halo%E2%A0%803` and `name=%E2%A0%80`. That's U+2800, the blank Braille pattern, which shows
  as an empty space.
- *Right answer:* 409 `name_taken` for the first two, and 400 for the last. NOTES.md says that a name
  is unique ignoring invisible characters and spacing, and can't be wholly invisible. Its exception
  is for letters that look alike, and this isn't a letter.
- *It did:* 201 for each, so her top menu reads "Halo 3" three times, and then has a file that looks
  like a blank. U+1D159, the null notehead, gets through too.

### For the owner to decide

README.md or NOTES.md names each of these gaps, but they could hurt a gamer.
- **One upload after a proposal nearly always blocks its undo.** With 12, 40 and 100 files, accepting
  a proposal and uploading one file got the undo refused in 59 of 60 trials. With six files, it never
  did. So a gamer who makes a new save while trying the new menus has to delete it to go back. The
  refusal doesn't say which file is in the way. This is the open question in NOTES.md.
- **Accepting two offers for one file loses the working profile,** since only one earlier version is
  kept. And a `restore` that fires twice, with no key, puts the bad version back.
- **A helper can use up all 1,000 files with empty ones.** The gamer's next new save gets 409
  `too_many_files` until they delete one.
- **A helper can add "Halo 3" with a Cyrillic "a"** beside the gamer's own.
- **The largest hand-made menus also stop new uploads on a 32 MB server.** With 999 files on chains
  of 40, that gamer's `POST /files` got 507. README.md lists only `GET /menus` and `POST /proposal`.
  Replacing, downloading and deleting still worked, as did another member's login and save.

## 2027-01-08, a second review, of 7d66991

Three more bugs, numbered on from those above. None loses a file. The first two need a server that's
short of memory, and the third a race.

**Tried,** where the first review didn't, and over HTTP unless it says otherwise:
- Data from four older builds (e8d2ba5, b467269, 010d168 and 8a2122a), with waiting proposals, offers,
  keys, clashing names and menus 999 deep. It all carried over, and no older change could be undone.
- On a simulated disk: 15 kinds of write while it's full, crashes and disk faults during an acceptance,
  an undo and a replacement, a clock that's set back, and an undo 40 days later. Nothing was lost.
- Uploads that are cut short, chunked, compressed, partial or 100 seconds long, a key that's reused for
  other bytes, ranges, odd names in a download's headers, and stored bytes that were altered.
- Slow readers, unread replies, floods by one member, and accounts of 6 to 1,000 files on a full server.
- 3,800 uploads and 2,000 proposals among random actions, against the rules for a new file's route,
  for moving an unused file, and for a submenu's label and count. Nothing differed.

### Bugs

**4. One stranger's downloads, or her keyed proposals, stop the gamer logging in.**
- *Input:* with `STET_MEMORY=32M`, eve has 1,000 files, with names of 100 digits. ann can log in. Then
  eve does one of these:
  - With one of the files 32 MiB in size, she starts 96 downloads of it, with no keys, and reads each
    at 100 KB a second.
  - She downloads the last 20 once each. Then she sends a keyed `POST /proposal` twice a second, each
    on a new connection with a receive buffer of 4 KiB, and reads no reply.
- *Right answer:* ann's `POST /login` gets 200. Rule 9 in NOTES.md rules out both, and README.md says
  that it takes the downloads of about 30 accounts.
- *It did:* 503 for all 35 logins in the 150 seconds that the downloads ran, in each of two runs.
  During the proposals, 34 of about 40 got 503, from 12 seconds in. Logging in worked again once eve
  hung up, and a session that ann already had could still save and download. Short names didn't help
  once eve had also made 999 keyed downloads. Neither attack worked with 64 MB.

**5. With a few hundred files, a move by hand is refused when memory is full.**
- *Input:* with `STET_MEMORY=32M`, gamers upload 6, 40, 100, 200, 300, 500 and 1,000 files. Other
  members fill the memory until an offer gets 507, as `fill_memory` in test/harness.py does. Each gamer
  then moves their fifth file from `[4]` to `[61]`, with no key.
- *Right answer:* 200. NOTES.md says that "a move by hand goes on when memory is full, if it has no key
  and doesn't lengthen the route".
- *It did:* 200 with up to 200 files, and 503 with 300 or more, at all nine tries over 40 seconds, in
  each of two runs. With 64 MB, it got 507 with 500 files or more.

**6. Changing the costs during a search gets a false 204, and discards the waiting proposal.**
- *Input:* ann uploads 1,000 files, downloads each once, and sets one switch, `wait` 1 and `press` 100.
  She gets a proposal, and asks again. 20 ms into that request, she changes to two switches.
- *Right answer:* 201, or 409 `outdated` as for a change of pace. NOTES.md says that 204 means that no
  move or swap gains. Asked alone, a proposal saves 117,093 at the old costs and 1,482,300 at the new,
  so 204 is wrong whichever request came first.
- *It did:* 204 in ten of ten tries, and the same with 300 files. So she's told that her menus can't be
  improved. Asking again gets 201. The search takes 0.2 seconds here, so this is rare.

### More cases of the earlier bugs
- **Bug 2:** with 64 MB, stored menus 999 deep, the default costs and `max_moves` 5, `POST /proposal`
  got 507. At the default pace it got 201.
- **Bug 3:** beside "Halo 3", `name=Halo%E3%85%A43` gets 201. That has U+3164, the Hangul filler, in
  place of the space, and many fonts draw it as one.

### For the owner to decide
- **On a full server, a gamer with many files can't get their menus.** In bug 5's 32 MB server,
  `GET /menus` and `GET /files` got 503 with 300 files or more, and deleting a file did with 1,000.
  Downloads went on, but a client needs the menus to reach one. README.md doesn't list this.
- **A 32 MB server refuses proposals for smaller menus than README.md suggests.** Its example has 1,000
  files on chains of 40. With names of 100 characters, 200 such files were enough for 507.
- **A replacement ignores `If-Match`,** though a download has an `ETag`. So a second device that sends
  a stale one still overwrites a newer save, with 200. One `restore` gets that back.
