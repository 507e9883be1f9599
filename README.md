# Files in Few Switch Presses

This HTTP service stores controller profiles and saved games for a gamer who uses one or two
switches. The gamer picks a file from a *scanning menu*, whose choices light up in turn until a press
selects one. The service learns which files they download most, and works out menus that bring those
closer. It sends the menus as JSON, for a client to show.

The gamer stays in charge of their files and their menus:

- A *proposal* is a rearrangement of the menus that the service suggests when the gamer asks for one.
  It says how much effort it would save, and nothing moves unless the gamer accepts it.
- A *pinned* file keeps its place, so the presses that the gamer has learned for it go on working.
- A *helper* is another member whom the gamer has invited. A helper can see and add files, but can't
  move, replace or delete any.
- An *offer* is a replacement for a file's contents, usually from a helper. It waits until the gamer
  accepts or declines it.

## Running it

Build the server and start it:

    stet build
    tmp/main

It listens on `HOST` and `PORT` (127.0.0.1:8080), and keeps its data in the folder `DATA` (data/).
Give it 128 MB of memory or more.

Then run this in a second terminal, with curl and Python 3 installed. Ann joins, uploads two profiles
and downloads the second. She asks for a proposal, and accepting it puts that profile first.

```sh
field() { python3 -c "import json, sys; print(json.load(sys.stdin)['$1'])"; }
me=$(curl -s 127.0.0.1:8080/join --json '{"name": "ann", "password": "a long password"}')
home=127.0.0.1:8080/gamers/$(echo "$me" | field id)
ann() { curl -s -H "Authorization: Bearer $(echo "$me" | field token)" "$@"; }

ann "$home/files?kind=profile&name=Halo" --data-binary 'sip = jump'
forza=$(ann "$home/files?kind=profile&name=Forza" --data-binary 'puff = brake' | field id)
ann -X POST "$home/files/$forza/download"
proposal=$(ann -X POST "$home/proposal" | field id)
ann "$home/proposal"    # "effort_before":30,"effort_after":20,"saving":10, and the moves
ann -X POST "$home/proposal/$proposal/accept"
ann "$home/menus"       # Forza is now first
```

## Routes

`POST /join` and `POST /login` take a `name` and a `password`, and return an `id` and a bearer
`token`. `POST /logout` ends a session, and `GET /me` lists the gamers that you help. `DELETE /me`
deletes your account, and needs your `password` unless the session is under ten minutes old.

The rest are under `/gamers/ID`. A stranger gets 404 for all of them, and a helper gets 403 for those
that are only the gamer's. An upload's body is the file's bytes. A write that's retried with the same
`idempotency-key` header is done once.

| Route | What it does | Helpers too |
|-|-|-|
| `GET /menus` | The menu tree | yes |
| `GET /costs` | `{"switches": 1, "wait": 10, "press": 20}`, until they're set | yes |
| `PUT /costs` | Sets all three. A cost is 1 to 1,000, in any unit | |
| `GET /pace` | `{"max_moves": 1000, "relearn": 0}`, until it's set | yes |
| `PUT /pace` | Sets both | |
| `POST /files?name=…&kind=…` | Uploads a new `profile` or `save` | yes |
| `GET /files`, `GET /files/:id` | Files and their routes. One file also has its `presses` | yes |
| `POST /files/:id/download` | Sends the file, and adds that to the history | |
| `GET /files/:id/content` | Sends the file, and records nothing | yes |
| `PUT /files/:id/content` | Replaces the contents | |
| `POST /files/:id/restore` | Swaps the contents with the version before | |
| `DELETE /files/:id` | Deletes a file that isn't pinned | |
| `PUT /files/:id/pin`, `DELETE /files/:id/pin` | Pins and unpins | |
| `PUT /files/:id/route` | Moves a file by hand | |
| `POST /undo` | Takes back the last change to the menus | |
| `GET /history` | The downloads that count | |
| `POST /proposal` | Proposes a rearrangement (201), or finds none that gains at this pace (204) | |
| `GET /proposal` | The waiting proposal with its savings as of now, or 204 | |
| `POST /proposal/:id/accept`, `DELETE /proposal/:id` | Accepts or declines it | |
| `POST /files/:id/offers` | Uploads a replacement for the gamer to accept | yes |
| `GET /offers`, `GET /offers/:id/content` | The waiting replacements | yes |
| `POST /offers/:id/accept` | Accepts one | |
| `DELETE /offers/:id` | Declines or withdraws one | their own |
| `GET /helpers`, `POST /helpers` | Lists helpers, or invites the member `{"name": "bo"}` | |
| `DELETE /helpers/:id` | Dismisses a helper, whose offers go and whose files stay | themselves |

## Everyday limits

- A gamer may have 1,000 files of up to 256 MiB each, 1,000 waiting offers and 100 helpers. Helpers'
  uploads count toward those, so the gamer may have to delete a file to add one of their own.
- A gamer may store 4 GiB in all, counting offers and earlier versions, whoever uploaded them. The last
  512 MiB is kept for the gamer, so a helper's upload can't take that total above 3.5 GiB. Past either
  size, an upload gets 403 `over_quota`.
- A file keeps only one earlier version. Accepting an offer replaces whatever the file holds by then,
  so accepting two in a row loses the version from before them both.
- A replacement ignores `If-Match`, so a second device can overwrite a newer save. A restore gets that
  save back. A second restore with no idempotency key puts the other version back again.
- A name has 1 to 100 characters, with no control characters and at least one that's visible. It has
  to differ from the gamer's other names of that kind by more than case, spacing or invisible
  characters. Letters that only look alike make different names, so a helper can add a "Halo" with a
  Cyrillic "a" beside the gamer's.
- A new name gets 400 if it has U+2800 (the blank Braille pattern), U+1D159 (the null notehead) or a
  Hangul filler (U+115F, U+1160, U+3164 or U+FFA0). A font may still draw some other character as a
  blank.
- A new place in the menus is at most 40 selections deep. The number of submenus isn't limited.
- A member may have eight requests open at once, over all of their sessions, and a further one gets
  429. A request is open until its reply has been sent, so slow downloads count. Logging in doesn't.
- A member may use 1,000 idempotency keys in a day. After that, a write with a new key gets 429, while
  retries and writes with no key still work.
- The reply to a keyed proposal or undo is kept only if it's at most 4 KiB. The retry of a longer one
  gets 409 and changes nothing, and `GET /proposal` still shows the proposal.

[Limits under load](#limits-under-load) has those that only a busy or small server meets.

## Menus and effort

A file's *route* is the position to select in each menu, counting from 0. Each selection costs
`press`. Each choice that's passed over costs `wait` with one switch, or `press` with two, where the
second switch moves the light. So with one switch, `[2, 0]` is wait, wait, select, select. The
*total effort* is the sum of that over the gamer's *history*, which is their latest 1,000 downloads.

`menus[0]` is the top menu, and `opens` is an index into the same list. A blank lights up like any
other choice, so that those after it keep their timing.

```json
{"switches": 1, "menus": [
  {"route": [], "choices": [
    {"type": "file", "id": "…", "label": "Forza", "kind": "profile", "pinned": true, "effort": 20},
    {"type": "blank"},
    {"type": "menu", "opens": 1, "label": "Halo", "files": 1}]},
  {"route": [2], "choices": [
    {"type": "file", "id": "…", "label": "Halo", "kind": "save", "pinned": false, "effort": 60}]}]}
```

## Proposals and the pace

A gamer has to relearn each route that moves, so they set a *pace*. A proposal has at most `max_moves`
moves (1 to 1,000), counting any unused file that only makes way. Each move costs `relearn` (0 to
1,000,000), in the unit of the costs. A proposal shows that total as `relearning`, and its `saving`
less that as `net_saving`, which has to be above 0.

`POST /proposal` searches for the highest net saving, and then for the fewest moves. No one move or
swap within the pace does better than what it proposes, whether that's made to the current menus or the
proposed ones. A new proposal takes the place of the waiting one. If no move or swap gains, the answer
is 204, and the waiting one is discarded.

If the routes or the pace change during the search, the answer is 409 `outdated`, which leaves the
waiting proposal. If the costs, the history or the pins change, it's a proposal that still gains, or
else that 409, and never 204.

A waiting proposal is withheld while it doesn't fit. `GET /proposal` then gets 204, and accepting it
gets 409 with the first of these that applies:

1. `outdated`: a file has been added or deleted, or one that it would move is pinned.
2. `too_many_moves`: it has more moves than the current pace allows.
3. `no_saving`: its net saving is no longer above 0.

## Moving a file by hand

`PUT /files/:id/route` takes `{"route": [2, 0]}`. That has 1 to 40 positions, none negative, which
add up to at most 100. The first of these applies:

1. If the file is already there, nothing changes.
2. If it's pinned, or the file on exactly that route is, the answer is 409 `pinned`.
3. If another file has exactly that route, they swap, unless that gives it more than 40 positions.
4. If no other file's route begins that one or begins with it, just this file moves.
5. Otherwise, the answer is 409 `blocked`.

The reply has `moves`, `effort_before` and `effort_after`. A move by hand may raise the effort, and
ignores the pace. If anything moved, the waiting proposal is discarded.

## Taking back the last change

`POST /undo` takes back the gamer's latest accepted proposal, or move by hand that moved something.
Each file that it moved goes back to the route that it had just before, and one that has been deleted
stays deleted. Only the last change is remembered, for however long, and an undo can't be undone. Its
reply is like that of a move by hand. It too may raise the effort, ignores the pace, and discards the
waiting proposal.

No upload gets in its way. A new file is placed as though the routes that the undo would give back
were taken too, so it may get a dearer one. Proposals and moves by hand may still use those routes.

It's done whole or not at all. The first of these that applies gets 409, and nothing changes:

1. `nothing_to_undo`: there's no last change, or none of its files is left.
2. `pinned`: one of its files has been pinned since. Unpin it, and try again.
3. `blocked`: an older version of the service put a new file on one of the old routes, or on a route
   that begins one or begins with one. The reply doesn't say which file that is. The undo works
   once it's deleted, but moving it by hand would become the last change.

## Damaged files

If the disk damages or loses a file, its download fails. Sending the same bytes again, or accepting
an undamaged offer of them, mends it. The new copy always takes the place of the stored one, and the
file keeps its uploader, its date and its earlier version. Its entity tag may change, so a resumed
download may start again.

A waiting offer or an earlier version isn't checked. If it's damaged, accepting or restoring it gets
200, and the download fails. A restore then brings the working version back. But a damaged offer of
a file's own bytes leaves that file damaged until the gamer sends them again. Reading an offer to its
end before accepting it shows whether it's sound: a damaged one gets 503, or is cut off.

## Data from earlier releases

An early release could store the same bytes as both of a file's versions. Restoring such a file
changes nothing, so if it's damaged, its bytes have to be sent again.

Names that today's rules would refuse keep working. So do menus and proposals that are deeper than 40
positions, and an undo gives a file back the deeper route that it had. A change that was made before
the service had an undo can't be taken back.

## What's proved and what's tested

`stet prove` proves the rules below for every input. `stet test --thorough --scripts` runs the tests,
which only try examples.

**Proved of every change that's saved** (`State.rules`, the rules in src/state/, and src/layout.stet).
The server also checks these rules at each change.
- Every file has a route, and no other file is in its way, until the gamer deletes their account.
- A pinned file keeps its route, and stays pinned until the gamer unpins it or deletes their account.
- The pace and the costs, including the number of switches, are only set to what the gamer sends.
- A proposal is saved or takes effect only if it keeps the same files, moves no more of them than the
  stored pace allows, and saves more than its relearning costs. The saving is in the total effort of
  the gamer's stored history at their stored costs.
- Files move only when the gamer accepts a proposal, moves one by hand or asks for an undo.
- Accepting a proposal, by its id, moves files only as that proposal says.
- A move by hand moves the file only to the route that the gamer sent. Any file that was there swaps
  with it, and no other moves.
- An undo moves only the files that the last change moved, and only back to where they were. It
  moves all of them that still exist, or none.
- The last change is remembered until the next one, an undo or the account's deletion. Once it's
  undone, there's nothing left to undo.
- No new file is put on a route that an undo would give back, or on one that begins it or begins
  with it. That the undo then succeeds is only tested.
- No upload, new proposal or move by hand gives a file a new route of more than 40 positions.
- A file's contents change only when the gamer overwrites or restores that file, or accepts an offer
  for it. The last version is kept, even if its replacement is sent twice. A file goes only when
  they delete it or their account.
- A helper can't move, remove, pin or unpin a file, or replace one. Nor can they change the gamer's
  costs, pace, history, proposal or last change. A stranger can't add a file or an offer, and only
  the gamer's invitation makes someone a helper.
- An offer names its real author and can't be edited. Only the gamer or its author can remove it,
  and it goes when its helper does.
- No upload takes a gamer's total above 4 GiB, and no helper's takes it above 3.5 GiB. That the total
  counts each version and offer at its size is only tested.

These rules rely on each request's handler to say what the gamer asked for. It's proved that only
the handlers listed in src/main.stet can say so, and that each reports its own action, with the id,
route, pace or costs that it was sent. For an invitation, finding the member by name is only tested.

**Proved of the replies** (src/menus.stet, src/files.stet, src/effort.stet and src/proposals.stet):
- Working the menus by a file's `presses`, a step at a time, picks that file. Only its route and the
  number of switches decide those presses.
- Each file in the menus is shown with its own name, kind, pin and effort, and that effort is what
  its presses cost. A submenu opens a later menu in the list, so there are no loops.
- `GET /proposal` shows the waiting proposal exactly while it has the same files, moves no pinned
  one, has no more moves than the pace allows and saves more than its relearning costs.
- The efforts, savings and relearning that it shows are right for the stored history, costs and
  pace. It lists every move, and its menus have each file on its new route.

**Proved of who can read what** (src/access.stet and src/privacy.stet):
- A request can look inside a gamer's stored files, layout, costs, pace and offers only if it's from
  that gamer or a current helper. Deleting the account shuts its helpers out at once.
- Only the gamer's own requests can look inside their history, proposal or last change, except that
  a helper's can ask where a new file would go. That this shows no more of the last change than
  which routes are skipped is only tested.
- None of the eleven GET routes under `/gamers/ID` tells a helper about those three, or about who
  else is invited. None tells a stranger anything that's stored for a gamer.

A write or `GET /me` could still look up who's invited, how often a file was downloaded or whether a
name is taken. That they keep those private is only tested. Nothing is proved about how long a reply
takes. A helper does see each uploader's id, and the menus. So they can tell what has moved, and
which files an accepted proposal put first.

**Where the proofs stop.**
- They limit what a request can change, but a request that changed nothing would meet them. So it's
  only tested that a valid one isn't refused, and that a pin, move, undo or dismissal takes effect.
- They cover what's recorded about a file, and not its bytes on disk.
- They cover the data that's put together for a reply, and not the code that then sends it.
- They trust the library's sign-in and store, and say nothing of the reply to a request that panics
  or runs out of time or memory.

**Checked on every call.** The search isn't proved. Its answer goes through `review` in
src/planner.stet, which is proved to pass it exactly when it keeps the same files, moves no pin, keeps
to the pace and has a net saving. A route that's chosen for a file is checked to be free, a new
file's to be out of an undo's way, and a proposal's new routes to have at most 40 positions.

**Only tested.** None of the following is proved.
- Each path leads to its own handler, and replies are sent as the JSON above. src/model.tests runs
  generated actions against a plain model for those.
- A download is recorded, the history keeps the latest 1,000, and the bytes that come back are those
  that were uploaded.
- A file downloads as the bytes that were sent, or accepted in an undamaged offer, whichever other
  copies were damaged. A restore takes back a damaged offer of other bytes, or a damaged earlier
  version (src/damage.tests).
- A file or an offer that's replaced or removed as it's read arrives whole, or gets 404 if it's gone,
  and such a download is recorded once. The new bytes may be the same as the old.
- `POST /proposal` replies with what `GET /proposal` then shows. A submenu has the right label and
  count.
- Writes and `GET /me` give away nothing private (src/privacy.tests).
- A change during a search never gets a false 204 (src/races.tests).
- A proposal lists nothing but its moves, and a withheld one gets the right 409.
- Moves by hand and undos are refused as described above, list their moves and efforts, and discard
  the proposal. An undo of 1,000 moves took under a tenth of a second.
- A new file gets the cheapest route that's neither taken nor held for an undo.
- The search finds good menus. Its rebuilt ones match an exhaustive search in 600 cases of up to six
  files, and at the default pace a proposal saves no less than those would. In 2,000 cases at many
  paces, no one move or swap does better, from the current menus or the proposed ones. But it can
  miss the best tree. With 1,000 files, a proposal took under two seconds at each pace that we tried.
- A new file's name can't differ from another's just by case, spacing or invisible characters, or
  have one of the six blank ones.
- A member has at most 1,000 keys, and 90,000 downloads by one lock nobody out. Nor do one member's
  1,000 keyed proposals or undos.
- A member has at most eight requests open, and one's slow downloads, unread proposals and largest
  searches don't stop a login on a 32 MB server.
- An upload that just fits is accepted, and helpers' unfinished ones don't stop the gamer's.
- A former helper's retry is refused, and their other retries still work.
- A deleted account's files go even when memory is full, and its removal finishes. It's proved that
  none of the gamer's rows is left once it does.
- Races and crashes during an upload lose nothing that was acknowledged.
- The limits on how many files, offers and helpers there are hold.

## Limits under load

A gamer's unfinished uploads may add up to 4 GiB, and their helpers' to another 4 GiB between them.
Past that, an upload gets 503. A member's searches for a proposal take turns, and one that has waited
25 seconds gets 503. Replies of over 64 KiB, other than downloads, share a quarter of the memory, or a
twelfth of it below 64 MB. Past that, a reply gets 503, and a client that isn't reading its own may be
cut off.

**Logins.** A login needs 7 MiB, and the limits on requests, searches and replies keep one member from
taking that. Below 112 MB nothing reserves it, so several accounts together can still take it. So can
one member of a 32 MB server that already stores more than about 9 MB of rows. That's what 1,000
long-named files take with an earlier version, an offer and a keyed download each.

**Filling the memory.** One member's downloads leave about 0.4 MB in memory at most, and the replies
to their keyed proposals and undos about 4.5 MB. But anyone can join, and many accounts together can
fill the memory, whose size `STET_MEMORY` sets. With 32 MB, the downloads of about 30 accounts stop
everyone logging in, 35 stop saves, and 50 stop downloads. Their keys expire after a day, but their
histories stay.

**When memory is full,** downloads go on for as long as its reserve lasts, but other requests may not:

- `GET /menus` and `GET /files` can get 503, with 300 files at 32 MB or 1,000 at 64 MB. Deleting a
  file can too, with 1,000 files at 32 MB.
- A move by hand may get 503 or 507 if it lengthens its route or has an idempotency key. So may one by
  a gamer who has over 200 files, or over 100 on very deep routes. Any other move goes on.
- A deleted account's files still go. But if it has menus from before the limit of 40 positions, those
  may stay until there's room to read them, which takes several MB at 999 deep. So may its proposal and
  its last change, and all three hold only ids and routes. The replies that are kept for its keys wait
  for that too, or until they expire.

**Very large menus.** Moving each of 1,000 files to its own chain of 40 submenus makes menus of 10 to
20 MB. A 32 MB server has no room to build those, and answers that gamer's `GET /menus` and
`POST /proposal` with 507. With names of 100 characters, 200 such files can be enough to stop a
proposal. With 999 such files, that gamer's uploads of new files can get 507 too. They can still list,
download, replace and delete files, move one by hand and undo that.

**Very large searches.** A search for a proposal may run out of memory, and get 500 or 507, when many
files are pinned far out and a press costs 100 waits or more. On a 32 MB server, 100 such files can be
enough, or 50 if a press costs 300 waits. With any amount of memory, 400 on the deepest routes can be.
On a 64 MB server, a search of stored menus that are 999 deep can get 507 with `max_moves` 5.
