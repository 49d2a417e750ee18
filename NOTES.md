# Notes

## Open questions about the spec
None.

## Rules that must always hold
1. A confined walk never leaves its root, whatever the links, parent steps, mounts and renames.
2. Every walk ends, and a loop of links ends in an error.
3. A remembered lookup gives the same answer as a fresh walk, after any change, including renames and unmounts.
4. I get the file that my path names, or else the exact component that failed.
5. A walk or a change by path uses a small fixed stack, however long the path is and however many folders it makes or removes.
6. Looking up a name costs at most one block read, and a remembered name, found or missing, costs none. A removal or a rename may read more.
7. A place that was removed or unmounted never turns into some other file, and a change that's refused changes nothing.
8. If I keep using no more names or blocks than I made room for, they soon stop costing reads, even in calls that are refused, and whatever the cache held before. README.md gives the one limit, for names that are chosen to collide.
9. A confined change alters no folder outside its root, takes off no mount outside it, and gives out no place outside it, whatever the links, parent steps and mounts.
10. A change by path happens whole or not at all, so one that's refused takes no mount off.
11. A removal by path, or a rename that replaces something, gives me the file id of everything that went, once each.
12. A call that makes or removes many folders takes time in proportion to their number, even inside a bound folder.
13. A file is never removed just because a mount showed it below the folder that I removed.
14. A confined teardown, which is a removal with `:unmount`, never takes a mount off a place that's still in the tree afterwards.
15. A dropped volume, its places and its file ids never come to stand for anything else.

## Other rules that a user would notice
- A confined walk that tries to leave its root stays inside, as under chroot: `..` at the root is the root, and an absolute path or link starts there.
- A loop of links isn't told from a long chain. As on Linux, a path may lead through at most 40, and a last link that's followed counts with those before it.
- Only directory blocks, which hold the names, count as reads. A volume keeps its table of nodes in memory, with each node's parent, each link's target and each folder's subfolders and list of blocks.
- `cached_names` is room for that many of the longest names, so more short ones fit, and it also sizes the cache of whole paths. With the defaults, the caches take about 2.5 MB.
- A huge `cached_names` doesn't mean no limit. All the memory is reserved at once, so `Tree` panics if the machine refuses it, as it will for the largest value.
- A tree can't tell another tree's places and volumes from its own, so a call with one may fail, panic or act on some other file, though rules 1 to 3 still hold for whatever it names. A copy of a tree is another tree for all that's made after the copy, and gives out the same file ids for different files.
- An absolute path ignores its starting folder, even a stale one. A confined walk of a relative path fails with `:outside_root` if it starts outside the root, and finding that out takes a step in memory for each folder between them.
- A folder with a mount on it stands for what's mounted there, as a start, as a root and in every call that takes a folder. A place that's hidden below it still works, but is outside a root at the covered folder.
- Mounts on one folder stack, and come off from the top. `unmount` takes the place that `mount` or `bind` returned, or that a walk to it did, and is `:busy` while other mounts are on it or inside it.
- A mount belongs to one place in the tree. If the folder under it also shows elsewhere, the mount doesn't, and `bind` doesn't carry the mounts inside its folder.
- A mount point can't be removed, replaced or renamed, and a bound folder can't be removed or replaced. The folders above them can be renamed.
- A rename can't go from one mount to another, even of the same volume. It's `:busy` if it would move a mount point out of the bound folder that it was mounted through.
- A place that was found through a bound folder is `:stale` while its file is moved out of that folder.
- A change by path first walks all but the last name, so a failure there comes before any refusal. Then it checks a link's target for being empty, the last name, a trailing slash, and the change itself, in that order.
- The option to make missing folders makes only those in the caller's own path, and none if `..` comes after a missing name. An error for a name below them gives the last folder that exists.
- A trailing slash never makes a change follow a last link. A path that ends in `.` or `..`, or is only slashes, is a `:bad_name`, except in making a folder with that option.
- A file or a link that's made at a taken name, with a trailing slash, is refused for the slash, as `:not_folder`. A folder that's made there gets `:exists`, and with `:make` so does a last link that loops or dangles.
- If open-or-make follows a link, and a slash demands a folder of the final name, the error points at the last name in the caller's path. Any other failure in the target points into the link, as a walk's does.
- Renaming a mount point by path is the old path's fault, whatever is wrong with the new. But renaming it to its own name succeeds and does nothing. A move that would strand a mount is a problem of the pair.
- Removing with contents is `:busy` if the folder, or any below it, is bound or has a mount on it, wherever that shows. With `:unmount` those mounts come off instead, along with all that are stacked on them or inside them, hidden or not. But a confined call is still `:busy` for a bind that's neither on a removed folder nor on or inside a mount that is.
- A confined teardown is `:busy` for a mount outside its root. That goes by where the mount is, so it covers one that's on a removed folder through a view outside the root, or that's hidden under the root.
- A removal with `:unmount` may take off a mount that its own path went through, or that its starting folder is in. It still removes the folder that the path named when the call began.
- The tree's first volume can never be dropped, even while a mount covers its root. Mounting a dropped volume is `:stale`, whatever is wrong with the folder.
- The tree keeps most of a dropped volume's memory for later folders, links and names, and doesn't shrink.
- A folder that's bound inside a root is inside it, so a confined change there also shows wherever else that folder does.
- Some calls take time in memory, though no reads, that grows with the tree. Using a place that was found through a bound folder takes a step for each folder between them. Renaming a folder can take one for each folder above it. Moving it out of a bound folder looks at every mount, and once at the folders above those that are inside binds. So does renaming one that has more folders above it than there are mounts. Crossing a stack of mounts takes a step for each, and a walk inside nested mounts of one volume can take one for each of those. A removal with contents or a drop that's `:busy` can take one for each of its folders. A confined removal with `:unmount` takes one for each folder or mount between its root and the mounts that come off.
- A job that cycles through more names than fit in the cache may get nothing from it.
- Names are compared byte for byte. A file has one name, since there are no hard links.
- Folders and links are numbered in 32 bits across the whole tree, and files in 32 bits for each volume, so making more than about four billion at once panics. However large `cached_names` is, each cache's records take at most 8 GB, beside the tables that find them.
