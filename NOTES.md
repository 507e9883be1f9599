# Notes

## Rules that must always hold
1. I can reach every one of my files through the menus. No upload, new proposal or move by hand gives
   one a new route of more than 40 selections.
2. A file that I pinned keeps its exact presses until I unpin it. If I change the number of switches,
   it keeps its positions, so each wait becomes a press of the second switch, or the reverse.
3. Any proposal that I'm shown or accept lowers my total effort, by my history and my costs, by more
   than its relearning costs me. It moves no more files than my pace allows, and only I set that pace.
4. No choice moves unless I accept a proposal, move it by hand or ask for an undo, whatever a helper
   does. A move by hand shifts only that file and the one it swaps with.
5. An undo moves only the files that my last change moved, and only back to where they were. No
   upload, whoever makes it, stops me undoing that change.
6. No file of mine is replaced or deleted unless I do it or accept it. So a helper's replacement of a
   save waits for me, as that of a profile does. Only I or its author can remove an offer.
7. When I've sent a file's bytes, or accepted an undamaged offer, its download gives those bytes. If
   they're the bytes that it already had, its earlier version stays.
8. A file that I download or read while it's being replaced arrives whole, as it was before or after,
   even if the new bytes are the same.
9. Only I and the helpers that I've invited can see my files or add to them. My helpers can't read my
   history, my proposal, my last change or my list of helpers. They may only notice which routes a new
   file skips.
10. No helper's uploads take my last 512 MiB, and no other member's downloads stop me logging in or
    saving. Nor do one member's proposals or keyed undos stop me logging in. README.md says how far
    logins are safe on a server with under 112 MB.

## Other rules
- Menus have no "back" choice, and no limit on length. The costs shape them, so a client decides
  what happens when the light passes the last choice.
- A new file takes the cheapest free route, which may be the blank that a deleted file left. From a
  menu's seventh position on, it starts a submenu if passing the earlier choices costs more than a
  press, unless that would take it past 40 positions.
- A route that an undo would give back is kept from new files until its file is deleted, or the change
  is undone or replaced, even while a pin stops the undo.
- A proposal moves a file that isn't in the history only if it needs that route. It may move a file
  that was placed by hand, unless that's pinned.
- Deleting a file also deletes its offers, and its downloads in the history.
- A download counts once it's asked for, even if the transfer breaks. If it can't be recorded, as on
  a failed disk, it's refused, and `GET /files/:id/content` still works.
- The service doesn't look inside a file.
- While a gamer's total is above 3.5 GiB, even a helper's empty upload is refused.
- An invitation needs no accepting.
- A deleted account's files are removed in the background.
