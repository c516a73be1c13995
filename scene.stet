// Places a game's objects, which are attached to one another, and lists those that a camera might
// see.

import ./hierarchy
