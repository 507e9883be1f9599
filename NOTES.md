# Notes

## Open questions
- **May a helper replace a saved game without asking?** The spec protects only "a working profile".
  An overwritten save is lost progress, and the service can't tell which profiles work, so every
  replacement by a helper waits for the gamer.
- **What becomes of a pin when the gamer changes between one switch and two?** The file keeps its
  position in every menu, so each wait becomes a press of the second switch, or the reverse.
- **How far back does the history go?** The spec doesn't say. It's the gamer's latest 1,000
  downloads, so that the menus follow what they play now.

## Rules that must always hold
1. I can reach every one of my files through the menus.
2. A file that I pinned keeps its exact presses until I unpin it.
3. I'm offered a rearrangement only if it lowers my total effort, by my history and my costs.
4. No choice moves unless I accept a rearrangement, whatever a helper does.
5. No file of mine is replaced or deleted unless I do it or accept it.
6. Only I and the helpers that I've invited can see my files or add to them.
