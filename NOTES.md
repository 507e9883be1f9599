# Notes

## Rules that must always hold
1. I can reach every one of my files through the menus.
2. A file that I pinned keeps its exact presses until I unpin it. If I change the number of switches,
   it keeps its positions, so each wait becomes a press of the second switch, or the reverse.
3. I'm offered a rearrangement only if it lowers my total effort, by my history and my costs.
4. No choice moves unless I accept a proposal, move it by hand or ask for an undo, whatever a helper
   does. A move by hand shifts only that file and the one it swaps with.
5. No file of mine is replaced or deleted unless I do it or accept it. So a helper's replacement of a
   save waits for me, as that of a profile does.
6. Only I and the helpers that I've invited can see my files or add to them.
7. My helpers can't read my history, my proposal, my last change or my list of helpers. They may
   only notice which routes a new file skips.
8. Only I or its author can remove an offer.
9. No helper's uploads take my last 512 MiB, and no other member's downloads stop me logging in or
   saving. Nor do one member's proposals or keyed undos stop me logging in. A server with under 112 MB
   can't reserve memory for logins. There they're safe only from one member at a time, and only while
   the stored rows leave room: up to about 9 MB of them on a 32 MB server.
10. A file that I download while it's being replaced arrives whole, even if the new bytes are the same.
11. No upload, new proposal or move by hand gives a file of mine a new route of more than 40
    selections.
12. No proposal that I'm shown or accept moves more files than my pace allows, or saves no more than
    its relearning costs me. Only I set that pace.
13. An undo moves only the files that my last change moved, and only back to where they were.
14. When I've sent a file's bytes, or accepted an undamaged offer, its download gives those bytes.
15. No upload, whoever makes it, stops me undoing my last change.
16. Sending or accepting a file's own bytes never pushes out its earlier version.

## Other rules
- Menus have no "back" choice, and no limit on length. The costs shape them, so a client decides
  what happens when the light passes the last choice.
- A stored route of more than 40 positions still works, and a stored proposal that has some can be
  accepted. A new proposal may leave any file on its own such route, but gives it to no other. An
  undo puts a file back on the one that it had.
- A new file takes the cheapest free route, which may be the blank that a deleted file left. From a
  menu's seventh position on, it starts a submenu if passing the earlier choices costs more than a
  press, unless that would take it past 40 positions.
- The routes that an undo would give back are held: a new file is placed as though they were taken
  too, so its route may be dearer. A route is held until its file is deleted, or the change is undone
  or replaced, even while a pin stops the undo. Proposals and moves by hand may use it.
- Deleting a file moves no other. It also deletes the file's offers, and its downloads in the history.
- The history is the gamer's latest 1,000 downloads.
- A download counts once it's asked for, even if the transfer breaks. If it can't be recorded, as on
  a failed disk, it's refused, and `GET /files/:id/content` still works.
- A download or a read that races with a replacement gets the version from before it or after it.
  If the file or the offer goes just then, the answer is its whole contents or 404.
- Downloads go on when memory is full, with a key or without, for as long as its reserve lasts.
- A file that isn't in the history moves only if a proposal needs its route.
- Every file whose route changes is a move, even an unused one that only makes way.
- Of two proposals, the better has the higher net saving, and then the fewer moves. No one move to a
  free route, or swap of two files, does better within the pace than what's proposed, whether it's
  made to the current menus or the proposed ones. So 204 means that none gains.
- Proposals are made on request, and a new one takes the place of the last.
- Asking for a proposal gets 409 `outdated` if a file moves or the pace changes during the search. If
  the costs, the history or a pin changes, it gets 201 if what was found still gains, and otherwise
  that 409, and never 204. A 409 leaves the waiting proposal, and a 204 discards it.
- A waiting proposal is withheld while it doesn't fit, and accepting it gets 409. That's `outdated`
  if a file has been added or deleted, or one that it would move is pinned, or else `too_many_moves`
  by the current pace, or else `no_saving` if its net saving isn't above 0.
- A retried `POST /proposal` or `POST /undo` whose first reply was over 4 KiB gets 409, and changes
  nothing.
- A move by hand may raise the effort, and ignores the pace. If anything moved, the waiting proposal
  is discarded. A later proposal may move the file again unless it's pinned.
- When memory is full, a move by hand may get 503 or 507 if it lengthens its route or has a key, or if
  the gamer has over 200 files, or over 100 on very deep routes. Any other goes on.
- A search for a proposal may run out of memory, and get 500 or 507, when many files are pinned far
  out and a press costs 100 waits or more.
- The last change is the latest accepted proposal, or move by hand that moved something, since undo
  was added. It's remembered until it's undone or another takes its place. An undo isn't one.
- An undo is done whole or not at all. It gets 409 `nothing_to_undo` if there's no last change or
  none of its files is left, or else `pinned` if one of them is pinned, or else `blocked` if an older
  version of the service put a new file in the way. The change is still remembered after those, and
  the proposal still waits.
- An undo may raise the effort, ignores the pace, and discards the waiting proposal.
- The number of submenus isn't limited.
- The 1,000 files are shared with helpers, so the gamer may have to delete one to add their own.
- A file's name has 1 to 100 characters, and is unique among the gamer's files of its kind, ignoring
  case, invisible characters and how its words are spaced. It can't be wholly invisible. A new one
  can't have any of the blank characters that README.md lists, but a stored one keeps working.
- Letters that look alike make different names.
- Helpers may see the id of whoever uploaded a file or an offer.
- The service doesn't look inside a file.
- Accepting an offer replaces whatever the file holds by then, and one earlier version is kept.
- When the gamer sends or accepts the bytes that a file already holds, the new copy always takes the
  place of the stored one. The file keeps its uploader, its date and its earlier version. Its entity
  tag may change, so a resumed download may start again.
- A waiting offer or an earlier version isn't checked. If it's damaged, accepting or restoring it gets
  200 and the download fails. A restore then brings the working version back, except after a damaged
  offer of the file's own bytes, which have to be sent again.
- While a gamer's total is above 3.5 GiB, even a helper's empty upload is refused.
- An invitation needs no accepting. When a helper goes, their offers go too, and their files stay.
- A stranger gets 404 for everything of a gamer's, and a helper gets 403 for what's only the gamer's.
- Deleting an account needs the password, unless the session is under ten minutes old. Its files
  are removed in the background.
