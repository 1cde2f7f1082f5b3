// Soft outlines that wobble, split and fuse in time with music.
