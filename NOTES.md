# Notes

## Open questions about the spec
None.

## Rules that must always hold
1. A confined call never leaves its root, whatever the links, parent steps, mounts and renames. It gives out no place outside the root, alters no folder outside it, and takes off no mount outside it. Nor does it take a mount off a place that's still in the tree afterwards.
2. Every walk ends, and a loop of links ends in an error.
3. I get the file that my path names, or else the exact component that failed. A remembered lookup gives the same answer as a fresh walk, after any change, including renames and unmounts.
4. A change happens whole or not at all, so one that's refused changes nothing and takes no mount off. Once a place is removed or unmounted, or a volume is dropped, neither it nor its places and file ids ever come to stand for anything else.
5. A removal by path, or a rename that replaces something, gives me the file id of everything that went, once each. A file is never removed just because a mount showed it below the folder that I removed.
6. Looking up a name costs at most one block read, and a remembered name, found or missing, costs none. A removal or a rename may read more. If I keep using no more names or blocks than I made room for, they soon stop costing reads, even in calls that are refused, and whatever the cache held before. README.md gives the one limit, for names that are chosen to collide.
7. A walk or a change by path uses a small fixed stack, however long the path is and however many folders it makes or removes. Its time is in proportion to the number of those folders, even inside a bound one.

## Other rules that a user would notice

### Walks and places
- A confined walk that tries to leave its root stays inside, as under chroot: `..` at the root is the root, and an absolute path or link starts there.
- An absolute path ignores its starting folder, even a stale one. A confined walk of a relative path fails with `:outside_root` if it starts outside the root.
- A loop of links isn't told from a long chain. A last link that's followed counts toward the 40 with those before it.
- Names are compared byte for byte. A file has one name, since there are no hard links.
- A call with another tree's place or volume may fail, panic or act on some other file. For whatever that names, a walk still ends, stays inside its root and gives a fresh walk's answer. A copy of a tree is another tree for all that's made after the copy, and gives out the same file ids for different files.

### Mounts and volumes
- A folder with a mount on it stands for what's mounted there, as a start, as a root and in every call that takes a folder. A place that's hidden below it still works, but is outside a root at the covered folder.
- Mounts on one folder stack, and come off from the top. `unmount` takes the place that `mount` or `bind` returned, or that a walk to it did, and is `:busy` while other mounts are on it or inside it.
- A mount belongs to one place in the tree. If the folder under it also shows elsewhere, the mount doesn't.
- A mount point can't be removed, replaced or renamed, and a bound folder can't be removed or replaced. The folders above them can be renamed.
- A rename can't go from one mount to another, even of the same volume. It's `:busy` if it would move a mount point out of the bound folder that it was mounted through.
- A place that was found through a bound folder is `:stale` while its file is moved out of that folder.
- The tree's first volume can never be dropped, even while a mount covers its root. Mounting a dropped volume is `:stale`, whatever is wrong with the folder.

### Changes by path
- A change by path first walks all but the last name, so a failure there comes before any refusal. Then it checks a link's target for being empty, the last name, a trailing slash, and the change itself, in that order.
- `:make` makes only the missing folders that the path itself names. One that's missing in a link's target, or before a `..`, still fails as `:missing`. An error for a name below them gives the last folder that exists. With `:make`, `make_folder_at` returns the folder that the path already leads to, even through a last link.
- A path that ends in `.` or `..`, or is only slashes, is a `:bad_name`, except to `make_folder_at` with `:make`.
- A trailing slash demands a folder, but never makes a change follow a last link. A file or a link that's made at a taken name, with a trailing slash, is refused for the slash, as `:not_folder`. A folder that's made there gets `:exists`, and with `:make` so does a last link that loops or dangles.
- `open_or_make_at` refuses a folder as `:is_folder`. If it follows a link, and a slash demands a folder of the final name, the error points at the last name in the caller's path. Any other failure in the target points into the link, as a walk's does.
- Each path of a rename has 40 links of its own. The old one is checked first, and any problem with the pair is the new one's, as is a move that would strand a mount.
- Renaming a mount point by path is the old path's fault, whatever is wrong with the new. But renaming it to its own name succeeds and does nothing.
- A mount is in a removal's way wherever it shows, even if that's only through another view of the folder.
- A teardown takes off the mounts on the folder or below it, the binds of those folders, and all that are stacked on these or inside them, hidden or not. Their places become stale, and their volumes keep their files until they're dropped. The folder then goes with its own contents, including any that a mount was hiding.
- A confined teardown takes off only the mounts on the folders that it removes, and those stacked on or inside them. It's `:busy` if there's any other bind of those folders, even one that hides nothing, or if one of the mounts is outside its root. That goes by where the mount is, so it covers one that's on a removed folder through a view outside the root, or that's hidden under the root.
- A teardown may take off a mount that its own path went through, or that its starting folder is in. It still removes the folder that the path named when the call began.

### Reads, time and memory
- Only directory blocks, which hold the names, count as reads. A volume keeps its table of nodes in memory, with each node's parent, each link's target and each folder's subfolders and list of blocks.
- `.`, `..`, a link's target and a mount cost no reads. A folder's names are divided by range among blocks of 1 KB. The tree remembers 256 blocks by default, and each answers for all the names in its range.
- Once the cache of names is full, a name has to be looked for twice to get in, unless it's a new folder or link. With the defaults, the two looks can be about 70,000 misses apart. A job that cycles through more names than fit may get nothing from the cache.
- A name is remembered by its folder, and not by its path, so neither a rename nor an unmount flushes any names.
- A path of up to 255 bytes is remembered whole once it's walked twice from the same root and start. That's if it finds its file or one of its own names is missing, and it crosses only a few mounts. It's walked again after its last folder gains or loses a name, or after a folder or link is removed or moved, or a mount changes, in a volume on its way.
- `cached_names` also sizes the cache of whole paths. With the defaults, the caches take about 2.5 MB. However large it is, each cache's records take at most 8 GB, beside the tables that find them.
- A huge `cached_names` doesn't mean no limit. All the memory is reserved at once, so `Tree` panics if the machine refuses it, as it will for the largest value.
- The tree keeps most of a dropped volume's memory for later folders, links and names, and doesn't shrink.
- Folders and links are numbered in 32 bits across the whole tree, and files in 32 bits for each volume, so making more than about four billion at once panics.
- Some calls take time in memory, though no reads, that grows with the tree:
  - Using a place that was found through a bound folder takes a step for each folder between them. A confined walk of a relative path takes one for each folder between its start and its root.
  - Renaming a folder can take a step for each folder above it. Moving it out of a bound folder looks at every mount, and once at the folders above those that are inside binds. So does renaming one that has more folders above it than there are mounts.
  - Crossing a stack of mounts takes a step for each, and a walk inside nested mounts of one volume can take one for each of those.
  - A removal with contents or a drop that's `:busy` can take a step for each of its folders. A confined teardown takes one for each folder or mount between its root and the mounts that come off.
