# Files in Few Switch Presses

An HTTP service that stores a gamer's controller profiles and saved games, and arranges them into
scanning menus that take little effort with one or two switches.

## Running it

    stet build
    tmp/main

It listens on `HOST` and `PORT` (127.0.0.1:8080), and keeps its data in the folder `DATA` (data/).
Give it 128 MB of memory or more. It runs with less, but below 112 MB it can't reserve any for logins
(see Limits).

```sh
field() { python3 -c "import json, sys; print(json.load(sys.stdin)['$1'])"; }
me=$(curl -s 127.0.0.1:8080/join --json '{"name": "ann", "password": "a long password"}')
home=127.0.0.1:8080/gamers/$(echo "$me" | field id)
ann() { curl -s -H "Authorization: Bearer $(echo "$me" | field token)" "$@"; }

ann "$home/files?kind=profile&name=Halo" --data-binary 'sip = jump'
forza=$(ann "$home/files?kind=profile&name=Forza" --data-binary 'puff = brake' | field id)
ann -X POST "$home/files/$forza/download"
proposal=$(ann -X POST "$home/proposal" | field id)
ann "$home/proposal"    # "effort_before":30,"effort_after":20,"saving":10, and the moves
ann -X POST "$home/proposal/$proposal/accept"
ann "$home/menus"       # Forza is now first
```

## Menus and effort

A file's *route* is the position to select in each menu, counting from 0. Each selection costs
`press`. Each choice that's passed over costs `wait` with one switch, or `press` with two, where the
second switch moves the light. So with one switch, `[2, 0]` is wait, wait, select, select. The
*total effort* is the sum of that over the gamer's download history.

`menus[0]` is the top menu, and `opens` is an index into the same list. A blank lights up like any
other choice, so that those after it keep their timing.

```json
{"switches": 1, "menus": [
  {"route": [], "choices": [
    {"type": "file", "id": "…", "label": "Forza", "kind": "profile", "pinned": true, "effort": 20},
    {"type": "blank"},
    {"type": "menu", "opens": 1, "label": "Halo", "files": 1}]},
  {"route": [2], "choices": [
    {"type": "file", "id": "…", "label": "Halo", "kind": "save", "pinned": false, "effort": 60}]}]}
```

## The pace

A gamer has to relearn each route that moves. So a proposal has at most `max_moves` moves (1 to
1,000), counting any unused file that only makes way. Each costs `relearn` (0 to 1,000,000), in the
unit of the costs. A proposal shows that total as `relearning`, and its `saving` less that as
`net_saving`, which has to be above 0. The search looks for the highest net saving, and then the
fewest moves. A waiting proposal is withheld while it doesn't fit the current pace.

204 means that no move or swap gains. If the files, pins, history, costs or pace change during the
search, the answer is a proposal that still gains, or 409 `outdated`, which leaves the waiting one.

## Moving a file by hand

`PUT /files/:id/route` takes `{"route": [2, 0]}`. That has 1 to 40 positions, none negative, which
add up to at most 100. The first of these applies:

1. The file is already there, and nothing changes.
2. It's pinned, or the file on exactly that route is: 409 `pinned`.
3. Another file has exactly that route, and they swap, unless that gives it more than 40 positions.
4. No other file's route begins that one or begins with it, and just this file moves.
5. Otherwise, 409 `blocked`.

The reply has `moves`, `effort_before` and `effort_after`. A move by hand may raise the effort, and
ignores the pace. If anything moved, the waiting proposal is discarded.

## Taking back the last change

`POST /undo` takes back the gamer's latest accepted proposal, or move by hand that moved something.
Each file that it moved goes back to the route that it had just before, and one that has been deleted
stays deleted. Only the last change is remembered, for however long, and an undo can't be undone. Its
reply is like that of a move by hand. It too may raise the effort, ignores the pace, and discards the
waiting proposal.

No upload gets in its way. A new file is placed as though the routes that the undo would give back
were taken too, so it may get a dearer one. Proposals and moves by hand may still use those routes.

It's done whole or not at all. The first of these that applies gets 409, and nothing changes:

1. `nothing_to_undo`: there's no last change, or none of its files is left.
2. `pinned`: one of its files has been pinned since. Unpin it, and try again.
3. `blocked`: an older version of the service put a new file on one of the old routes, or on a route
   that begins one or begins with one. The undo works once that file is deleted. Moving it by hand
   would become the last change.

## Damaged files

If the disk damages or loses a file, its download fails. Sending the same bytes again, or accepting
an undamaged offer of them, mends it. The new copy always takes the place of the stored one, and the
file keeps its uploader, its date and its earlier version. Its entity tag may change, so a resumed
download may start again.

A waiting offer or an earlier version isn't checked. If it's damaged, accepting or restoring it gets
200, and the download fails. A restore then brings the working version back. But a damaged offer of
a file's own bytes leaves that file damaged until the gamer sends them again. Reading an offer to its
end before accepting it shows whether it's sound: a damaged one gets 503, or is cut off.

An early release could store the same bytes as both of a file's versions. Restoring such a file
changes nothing, so if it's damaged, its bytes have to be sent again.

## Routes

`POST /join` and `POST /login` take a `name` and a `password`, and return an `id` and a bearer
`token`. `POST /logout` ends a session, `GET /me` lists the gamers that you help, and `DELETE /me`
deletes your account. The rest are under `/gamers/ID`. An upload's body is the file's bytes. A write
that's retried with the same `idempotency-key` header is done once.

| Route | What it does | Helpers too |
|-|-|-|
| `GET /menus` | The menu tree | yes |
| `GET /costs` | `{"switches": 1, "wait": 10, "press": 20}`, until they're set | yes |
| `PUT /costs` | Sets all three. A cost is 1 to 1,000, in any unit | |
| `GET /pace` | `{"max_moves": 1000, "relearn": 0}`, until it's set | yes |
| `PUT /pace` | Sets both | |
| `POST /files?name=…&kind=…` | Uploads a new `profile` or `save` | yes |
| `GET /files`, `GET /files/:id` | Files and their routes. One file also has its `presses` | yes |
| `POST /files/:id/download` | Sends the file, and adds that to the history | |
| `GET /files/:id/content` | Sends the file, and records nothing | yes |
| `PUT /files/:id/content` | Replaces the contents | |
| `POST /files/:id/restore` | Swaps the contents with the version before | |
| `DELETE /files/:id` | Deletes a file that isn't pinned | |
| `PUT /files/:id/pin`, `DELETE /files/:id/pin` | Pins and unpins | |
| `PUT /files/:id/route` | Moves a file by hand | |
| `POST /undo` | Takes back the last change to the menus | |
| `GET /history` | The downloads that count | |
| `POST /proposal` | Proposes a rearrangement (201), or finds none that gains at this pace (204) | |
| `GET /proposal` | The waiting proposal with its savings as of now, or 204 | |
| `POST /proposal/:id/accept`, `DELETE /proposal/:id` | Accepts or declines it | |
| `POST /files/:id/offers` | Uploads a replacement for the gamer to accept | yes |
| `GET /offers`, `GET /offers/:id/content` | The waiting replacements | yes |
| `POST /offers/:id/accept` | Accepts one | |
| `DELETE /offers/:id` | Declines or withdraws one | their own |
| `GET /helpers`, `POST /helpers` | Lists helpers, or invites the member `{"name": "bo"}` | |
| `DELETE /helpers/:id` | Dismisses a helper | themselves |

## Limits

A gamer may have 1,000 files of up to 256 MiB, 1,000 waiting offers and 100 helpers, and 4 GiB in
all, counting offers and earlier versions, whoever uploaded them. The last 512 MiB is kept for the
gamer, so a helper's upload can't take that total above 3.5 GiB. Past either size, an upload gets 403
`over_quota`. A gamer's unfinished uploads may add up to 4 GiB, and their helpers' to another 4 GiB
between them. Past that, one gets 503.

A member may have eight requests open at once, over all of their sessions, and a further one gets 429.
A request is open until its reply has been sent, so slow downloads count. Logging in doesn't. A
member's searches for a proposal take turns, and one that has waited 25 seconds gets 503. Replies of
over 64 KiB, other than downloads, share a quarter of the memory, or a twelfth of it below 64 MB. Past
that, one gets 503, and a client that isn't reading its reply may be cut off.

Those limits keep one member from taking the 7 MiB that a login needs. Below 112 MB nothing reserves
it, so several accounts together can still take it. So can one member of a 32 MB server that already
stores more than about 9 MB of rows, which is what 1,000 long-named files take with an earlier
version, an offer and a keyed download each.

A member may use 1,000 idempotency keys in a day. After that, a write with a new key gets 429, while
retries and writes with no key still work. So one member's downloads leave about 0.4 MB in memory at
most. But anyone can join, and many accounts together can still fill the memory (`STET_MEMORY`).
With 32 MB, the downloads of about 30 stop everyone logging in, 35 stop saves, and 50 stop downloads.
Their keys expire after a day, but their histories stay.

The reply to a keyed proposal or undo is kept only if it's at most 4 KiB, so one member's take about
4.5 MB at most. The retry of a longer one gets 409 and changes nothing. `GET /proposal` still shows
the proposal.

The number of submenus isn't limited. Moving each of 1,000 files to its own chain of 40 submenus
makes menus of 10 to 20 MB. A 32 MB server has no room to build those, and answers that gamer's
`GET /menus` and `POST /proposal` with 507. `GET /files`, moving by hand and undoing that still work.

When memory is full, a move by hand may get 503 or 507 if it lengthens its route, or if the gamer has
over 200 files. So may one that has an idempotency key, or one among over 100 files on very deep routes.

A search for a proposal may run out of memory, and get 500 or 507, when many files are pinned far out
and a press costs 100 waits or more. On a 32 MB server 100 such files can be enough, and with any
amount of memory, 400 on the deepest routes.

A new route has at most 40 positions. Deeper menus and proposals that are already stored still work,
and an undo gives a file back the deeper route that it had. If such an account is deleted, its files
go even when memory is full. Its menus, its proposal and its last change, which hold only ids and
routes, may stay until there's room to read them, which takes several MB at 999 deep. The replies
that are kept for its keys wait for that too, or until they expire.

A new name gets 400 if it has U+2800 (the blank Braille pattern), U+1D159 (the null notehead) or a
Hangul filler (U+115F, U+1160, U+3164 or U+FFA0). That list is the limit: a font may draw some other
character as a blank. Stored names that have them keep working.

Letters that look alike make different names, so a helper can add a "Halo" with a Cyrillic "a"
beside the gamer's.

## What's proved and what's tested

**Proved of every change that's saved** (`State.rules` in src/state.stet, and src/layout.stet). The
server also checks these rules at each change.
- Every file has a route, and no other file is in its way, until the gamer deletes their account.
- A pinned file keeps its route, and stays pinned until the gamer unpins it or deletes their account.
- The pace and the costs, including the number of switches, are only set to what the gamer sends.
- A proposal is saved or takes effect only if it keeps the same files, moves no more of them than the
  stored pace allows, and saves more than its relearning costs. The saving is in the total effort of
  the gamer's stored history at their stored costs.
- Files move only when the gamer accepts a proposal, moves one by hand or asks for an undo.
- Accepting a proposal, by its id, moves files only as that proposal says.
- A move by hand moves the file only to the route that the gamer sent. Any file that was there swaps
  with it, and no other moves.
- An undo moves only the files that the last change moved, and only back to where they were. It
  moves all of them that still exist, or none.
- The last change is remembered until the next one, an undo or the account's deletion. Once it's
  undone, there's nothing left to undo.
- No new file is put on a route that an undo would give back, or on one that begins it or begins
  with it. That the undo then succeeds is only tested.
- No upload, new proposal or move by hand gives a file a new route of more than 40 positions.
- A file's contents change only when the gamer overwrites or restores that file, or accepts an offer
  for it. The last version is kept, even if its replacement is sent twice. A file goes only when
  they delete it or their account.
- A helper can't move, remove, pin or unpin a file, or replace one. Nor can they change the gamer's
  costs, pace, history, proposal or last change. A stranger can't add a file or an offer, and only
  the gamer's invitation makes someone a helper.
- An offer names its real author and can't be edited. Only the gamer or its author can remove it,
  and it goes when its helper does.
- No upload takes a gamer's total above 4 GiB, and no helper's takes it above 3.5 GiB. That the total
  counts each version and offer at its size is only tested.

These rules rely on each request's handler to say what the gamer asked for. It's proved that only
the handlers listed in src/main.stet can say so, and that each reports its own action, with the id,
route, pace or costs that it was sent. For an invitation, finding the member by name is only tested.

**Proved of the replies** (src/menus.stet, src/files.stet, src/effort.stet and src/proposals.stet):
- Working the menus by a file's `presses`, a step at a time, picks that file. Only its route and the
  number of switches decide those presses.
- Each file in the menus is shown with its own name, kind, pin and effort, and that effort is what
  its presses cost. A submenu opens a later menu in the list, so there are no loops.
- `GET /proposal` shows the waiting proposal exactly while it has the same files, moves no pinned
  one, has no more moves than the pace allows and saves more than its relearning costs.
- The efforts, savings and relearning that it shows are right for the stored history, costs and
  pace. It lists every move, and its menus have each file on its new route.

**Proved of who can read what** (src/access.stet and src/privacy.stet):
- A request can look inside a gamer's stored files, layout, costs, pace and offers only if it's from
  that gamer or a current helper. Deleting the account shuts its helpers out at once.
- Only the gamer's own requests can look inside their history, proposal or last change, except that
  a helper's can ask where a new file would go. That this shows no more of the last change than
  which routes are skipped is only tested.
- None of the eleven GET routes under `/gamers/ID` tells a helper about those three, or about who
  else is invited. None tells a stranger anything that's stored for a gamer.

A write or `GET /me` could still look up who's invited, how often a file was downloaded or whether a
name is taken. That they keep those private is only tested. Nothing is proved about how long a reply
takes. A helper does see each uploader's id, and the menus. So they can tell what has moved, and
which files an accepted proposal put first.

**Where the proofs stop.**
- They limit what a request can change, but a request that changed nothing would meet them. So it's
  only tested that a valid one isn't refused, and that a pin, move, undo or dismissal takes effect.
- They cover what's recorded about a file, and not its bytes on disk.
- They cover the data that's put together for a reply, and not the code that then sends it.
- They trust the library's sign-in and store, and say nothing of the reply to a request that panics
  or runs out of time or memory.

**Checked on every call.** The search isn't proved. Its answer goes through `review` in
src/planner.stet, which is proved to pass it exactly when it keeps the same files, moves no pin, keeps
to the pace and has a net saving. A route that's chosen for a file is checked to be free, a new
file's to be out of an undo's way, and a proposal's new routes to have at most 40 positions.

**Only tested:**
- That each path leads to its own handler, and that replies are sent as the JSON above.
  src/model.tests runs generated actions against a plain model for those.
- That a download is recorded, that the history keeps the latest 1,000, and that the bytes which come
  back are those that were uploaded.
- That a file downloads as the bytes that were sent, or accepted in an undamaged offer, whichever other
  copies were damaged. Also that a restore takes back a damaged offer of other bytes, or a damaged
  earlier version (src/copies.tests and src/files.tests).
- That a file or an offer which is replaced or removed as it's read arrives whole, or gets 404 if
  it's gone, and that such a download is recorded once. The new bytes may be the same as the old.
- That `POST /proposal` replies with what `GET /proposal` then shows, and a submenu's label and count.
- That writes and `GET /me` give away nothing private (src/privacy.tests).
- That a change during a search never gets a false 204 (src/races.tests).
- That a proposal lists nothing but its moves, and which 409 a withheld one gets.
- Which moves by hand and undos are refused, what their replies say, and that they discard the
  proposal. An undo of 1,000 moves took under a tenth of a second.
- That a new file gets the cheapest route that's neither taken nor held for an undo.
- That the search is good. Its rebuilt menus match an exhaustive search in 600 cases of up to six
  files, and at the default pace a proposal saves no less than those would. In 2,000 cases at many
  paces, no one move or swap does better, from the current menus or the proposed ones. But it can
  miss the best tree. With 1,000 files, a proposal took under two seconds at each pace that we tried.
- That a new file's name can't differ from another's just by case, spacing or invisible characters,
  or have one of the six blank ones.
- That a member has at most 1,000 keys, and that 90,000 downloads by one lock nobody out. Nor do one
  member's 1,000 keyed proposals or undos.
- That a member has at most eight requests open, and that one's slow downloads, unread proposals and
  largest searches don't stop a login on a 32 MB server.
- That an upload which just fits is accepted, and that helpers' unfinished ones don't stop the gamer's.
- That a former helper's retry is refused, and that their other retries still work.
- That a deleted account's files go even when memory is full, and that its removal finishes. It's
  proved that none of the gamer's rows is left once it does.
- Races, crashes during an upload, and the limits on how many files, offers and helpers there are.
