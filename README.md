# Jelly on the Beat
A library for C programs that makes soft outlines wobble, split and fuse in time with music.
