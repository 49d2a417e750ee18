# Notes

## Open questions about the spec
- Should a confined walk that tries to leave its root fail, or stay inside? It stays inside, as under chroot: `..` at the root is the root, and an absolute path or link starts there.
- How are link loops told from long chains, on a fixed stack? They aren't. As on Linux, a walk follows at most 40 links.
- What counts as a block read? Only directory blocks, which hold the names. A volume keeps its table of nodes in memory, with each node's parent, each link's target and each folder's list of blocks.

## Rules that must always hold
1. A confined walk never leaves its root, whatever the links, parent steps, mounts and renames.
2. Every walk ends, and a loop of links ends in an error.
3. A remembered lookup gives the same answer as a fresh walk, even after renames and unmounts.
4. I get the file that my path names, or else the exact component that failed.
5. A walk uses a small fixed stack, however long the path is.
6. A name costs at most one block read, and a remembered name, found or missing, costs none.
7. A place that was removed or unmounted never turns into some other file, and a change that's refused changes nothing.
