// A tree of positioned objects, for a level editor written in C.
