// Plays chip-firing games for a C program, which keeps the drawing and the mouse.
