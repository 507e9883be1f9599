# Files in Few Switch Presses

An HTTP service that stores a gamer's controller profiles and saved games, and arranges them into
scanning menus that take little effort with one or two switches.
