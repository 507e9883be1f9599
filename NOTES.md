# Notes

## Open questions
- **Should a retried `POST /proposal` always get its first reply?** It does, so long replies are kept
  with their keys until memory is half full. On a 32 MB server, one member's keyed proposals can then
  leave no room to check a password, though saving still works. Keeping only short replies would
  stop that, and the retry of a long one would get 409.
- **Should some of the 1,000 files be kept for the gamer?** Only bytes are, so a helper can add files
  until the gamer has to delete one to add their own. The gamer can still replace any of them.

## Rules that must always hold
1. I can reach every one of my files through the menus.
2. A file that I pinned keeps its exact presses until I unpin it. If I change the number of switches,
   it keeps its positions, so each wait becomes a press of the second switch, or the reverse.
3. I'm offered a rearrangement only if it lowers my total effort, by my history and my costs.
4. No choice moves unless I accept a rearrangement, whatever a helper does.
5. No file of mine is replaced or deleted unless I do it or accept it. So a helper's replacement of a
   save waits for me, as that of a profile does.
6. Only I and the helpers that I've invited can see my files or add to them.
7. My helpers can't read my history, my proposal or my list of helpers.
8. Only I or its author can remove an offer.
9. No helper's uploads take my last 512 MiB, and no other member's downloads stop me logging in or
   saving.
10. A file that I download while it's being replaced arrives whole.
11. No upload or new proposal gives a file of mine a new route of more than 40 selections.

## Other rules
- Menus have no "back" choice, and no limit on length. The costs shape them, so a client decides
  what happens when the light passes the last choice.
- A stored route of more than 40 positions still works, and a stored proposal that has some can be
  accepted. A new proposal leaves a file on one only if it's pinned or isn't in the history. If
  bringing the others within 40 would use up the saving, nothing is proposed.
- A new file takes the cheapest free route, which may be the blank that a deleted file left. From a
  menu's seventh position on, it starts a submenu if passing the earlier choices costs more than a
  press, unless that would take it past 40 positions.
- Deleting a file moves no other. It also deletes the file's offers, and its downloads in the history.
- The history is the gamer's latest 1,000 downloads.
- A download counts once it's asked for, even if the transfer breaks. If it can't be recorded, as on
  a failed disk, it's refused, and `GET /files/:id/content` still works.
- A download or a read that races with a replacement gets the version from before it or after it.
  If the file or the offer goes just then, the answer is its whole contents or 404.
- Downloads go on when memory is full, with a key or without, for as long as its reserve lasts.
- A file that isn't in the history moves only if a proposal needs its route.
- Proposals are made on request, and a new one takes the place of the last.
- A waiting proposal is withheld, and accepting it gets 409, once a file has been added or deleted,
  a file that it would move is pinned, or it no longer saves effort.
- A file's name has 1 to 100 characters, and is unique among the gamer's files of its kind, ignoring
  case, invisible characters and how its words are spaced. It can't be wholly invisible.
- Letters that look alike make different names.
- Helpers may see the id of whoever uploaded a file or an offer.
- The service doesn't look inside a file.
- Accepting an offer replaces whatever the file holds by then, and one earlier version is kept.
- Replacing a file with the bytes that it already holds succeeds, and changes neither version.
- While a gamer's total is above 3.5 GiB, even a helper's empty upload is refused.
- An invitation needs no accepting. When a helper goes, their offers go too, and their files stay.
- A stranger gets 404 for everything of a gamer's, and a helper gets 403 for what's only the gamer's.
- Deleting an account needs the password, unless the session is under ten minutes old. Its files
  are removed in the background.
