# Notes

## Open questions about the spec
- Should a confined walk that tries to leave its root fail, or stay inside? It stays inside, as under chroot: `..` at the root is the root, and an absolute path or link starts there.
- How are link loops told from long chains, on a fixed stack? They aren't. As on Linux, a walk follows at most 40 links.
- What counts as a block read? Only directory blocks, which hold the names. A volume keeps its table of nodes in memory, with each node's parent, each link's target and each folder's list of blocks.
- Does `cached_names` count names or memory? It's room for that many of the longest names, so more short ones fit, and it also sizes the cache of whole paths. With the defaults, the caches take about 2.5 MB.
- Should a huge `cached_names` mean no limit? It doesn't. All the memory is reserved at once, so `Tree` panics if the machine refuses it, as it will for the largest value. The alternative is a lower limit, or caches that grow.
- Should a tree refuse another tree's places and volumes? It can't tell them from its own, so a call may fail, panic or act on some other file, though rules 1 to 3 still hold for whatever it names. A copy of a tree is another tree for all that's made after the copy, and gives out the same file ids for different files. The alternative is a tag in each place, from the caller or from a random source.

## Rules that must always hold
1. A confined walk never leaves its root, whatever the links, parent steps, mounts and renames.
2. Every walk ends, and a loop of links ends in an error.
3. A remembered lookup gives the same answer as a fresh walk, even after renames and unmounts.
4. I get the file that my path names, or else the exact component that failed.
5. A walk uses a small fixed stack, however long the path is.
6. A name costs at most one block read, and a remembered name, found or missing, costs none.
7. A place that was removed or unmounted never turns into some other file, and a change that's refused changes nothing.
8. If I keep using no more names or blocks than I made room for, they soon stop costing reads, whatever the cache held before.

## Other rules that a user would notice
- An absolute path ignores its starting folder, even a stale one. A confined walk of a relative path fails with `:outside_root` if it starts outside the root, and finding that out takes a step in memory for each folder between them.
- A folder with a mount on it stands for what's mounted there, as a start, as a root and in every call that takes a folder. A place that's hidden below it still works, but is outside a root at the covered folder.
- Mounts on one folder stack, and come off from the top. `unmount` takes the place that `mount` or `bind` returned, or that a walk to it did, and is `:busy` while other mounts are on it or inside it.
- A mount belongs to one place in the tree. If the folder under it also shows elsewhere, the mount doesn't, and `bind` doesn't carry the mounts inside its folder.
- A mount point can't be removed, replaced or renamed, and a bound folder can't be removed or replaced. The folders above them can be renamed.
- A rename can't go from one mount to another, even of the same volume. It's `:busy` if it would move a mount point out of the bound folder that it was mounted through.
- A place that was found through a bound folder is `:stale` while its file is moved out of that folder.
- Some calls take time in memory, though no reads, that grows with the tree. Using a place that was found through a bound folder takes a step for each folder between them. Renaming a folder can take one for each folder above it, and moving it out of a bound folder looks at every mount. Crossing a stack of mounts takes a step for each.
- A job that cycles through more names than fit in the cache may get nothing from it.
- Names are compared byte for byte. A file has one name, since there are no hard links.
- Folders and links are numbered in 32 bits across the whole tree, and files in 32 bits for each volume, so making more than about four billion at once panics. However large `cached_names` is, each cache's records take at most 8 GB, beside the tables that find them.
