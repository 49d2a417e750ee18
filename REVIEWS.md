# Reviews

## 2027-01-07, at 60fe1b9
I found no wrong answer, lost file or escape from a root. There's one bug, of speed, and it takes an extreme tree.

I read the code, and called a build of it from another package. These all came out right:
- README.md's examples, the demo, and file ids and places as keys.
- Seven million random steps of making, finding, renaming, listing and removing, against a map. The names had up to 255 bytes, with NULs, 0xff and long shared prefixes, and the caches had 15 pairs of sizes.
- 300,000 rounds of making, walking, removing and `forget`.
- Tearing down 200,000 sandboxes with three mounts each: half one by one, and the rest in two calls. That took 0.4 s.

### Bug: one rename takes nearly a minute in a deep tree with many mounts
- **Input:** Make a chain of 200,000 nested folders. In each, make a folder `m` and mount a volume on it. In the last, make the folder `x`, and `rename` it to `y` there. Nothing is bound, and no mount is on or below `x`.
- **Right answer:** It takes milliseconds. NOTES.md allows a step for each folder above it, and a look at every mount only for a move out of a bound folder. README.md says that other mounts don't slow a call down.
- **What happened:** It succeeded after 53 s. With no mounts it took 2 ms, and with ten more mounts than above, 4 ms. With 50,000 folders and mounts it took 3.3 s, and with 200,000 folders and a mount in every hundredth, 0.5 s.

### For the owner to decide
README.md or NOTES.md allows each of these. I saw each one, and each could hurt a user.
1. **A confined teardown can uncover what a bind was hiding.** Hide `/jail/secret` by binding `/jail/empty` on it. Removing `empty` with `:unmount`, confined to `/jail`, takes that bind off, and the jail can then walk to `secret/key`. The call doesn't say which mounts came off.
2. **A confined change can delete the host's files through a bind.** With `/usr` bound on `/jail/usr`, removing `/usr/lib` confined to `/jail` removes the host's `/usr/lib`. No bind can be made read-only.
3. **A confined teardown can still be busy, which the ticket doesn't provide for.** With `/jail/box` bound on `/view`, removing `box` with `:unmount`, confined to `/jail`, is `:busy`, and the error doesn't name the mount. This is the open question in NOTES.md.
4. **A place from another tree can delete the wrong file.** With one tree's `/scratch` as the root and the start, removing `thesis` in a second tree removed that tree's `/home/thesis`, with no error. A tree and its copy also gave one file id to two different new files.
5. **"About ten times as many usual names" isn't room in the sense of rule 8.** With the default options, I walked `file-0.txt` to `file-39999.txt` in order, again and again. Round 1,000 still cost 213 reads. 30,000 names came to cost none, but with `cached_blocks: 0` they still cost 15 in round 1,000. 4,096 of the longest names were free from round 3.
6. **Making a deep chain one call at a time is quadratic inside a bind.** 100,000 nested `make_folder` calls took 13 s there, and 15 ms elsewhere.
7. **The largest `cached_names` ends the program,** as out of memory, so it can't be used to mean no limit.

## 2027-01-07, a second look, at 9284471
I found no wrong answer, lost file, panic or escape from a root. There are two small bugs, both in how many blocks are read. The code hasn't changed since the review above, so its bug is still open.

I called a build of the package from another one, and looked at what that review hadn't:
- **Against Linux.** A million random confined walks and changes by path, without mounts, were also made on a real file system, through `openat2` with `RESOLVE_IN_ROOT`. The same calls succeeded, and found the same files. Some refusals have another reason: making or opening a file or a link with a trailing slash, and renaming one onto a folder above it.
- **Against a new model of mounts,** written for this review. In 6.8 million calls, with up to 188 mounts at once and three pairs of cache sizes, every place, problem, listing and returned id agreed. Teardowns took off just the right mounts, 15,601 in all, and the rest could always be unmounted afterwards. This didn't try `:make`, or compare components.
- **Rule 8,** with ten families of ordinary names in caches of 64 to 65,536. All were free from the second round.
- Links made from other links' targets, on both sides of 30 bytes, and changing a copy of a tree. Both were right.

### Bug 1: a name that's refused as taken costs a read every time
- **Input:** With the default options, make `/job-0/lock` to `/job-999/lock`, and `forget()`. Then call `make_file_at` on each path in turn, again and again, as jobs that wait for a lock would. Each call fails as `:exists`.
- **Right answer:** The calls soon cost no reads, by rule 8 in NOTES.md. They use 2,000 names, and there's room for 4,096.
- **What happened:** Round 2 cost 1,000 reads, and so did round 1,000. After one `resolve` of each path, a round cost none. `make_file` and `make_folder_at` do the same: 1,000 taken names in a folder of 200,000 still cost 951 reads in round 1,000, where `resolve` and `open_or_make_at` cost none from round 2.

### Bug 2: some sets of names never settle in a cache that has room for them
Both inputs are rare. The first takes a chosen name, and the second an unlucky number.
- **Input A:** With the default options, make 2,000 files in one folder. Each name is the bytes `15 7c 4a 7f b9 79 37 9e`, then 200 `x`s, then its number. `forget()`, and `resolve` them in turn, again and again.
- **Input B:** With `cached_names: 256` and `cached_blocks: 16`, make 200 projects one after another. Each is a folder with the file `Makefile` and 2,583 empty folders. `forget()`, and call `open_or_make_at` on `Makefile`, starting at each project in turn, again and again.
- **Right answer:** Both soon cost no reads, by rule 8.
- **What happened:** A cost 959 reads in round 100, but none from round 2 with `abcdefgh` for those eight bytes. B cost 74 in round 1,000, but none from round 2 with one folder fewer in each project. With the default `cached_names` and no cached blocks, 50 projects with 46,367 folders in each cost 47 in round 1,000.

### For the owner to decide
I saw each of these. They go on from the list above.

8. **A torn-down sandbox's volume is never freed.** The ticket says that it keeps its files, but no call drops a volume. Making and tearing down 100,000 sandboxes, each with a new volume of 200 files, took 789 MB, though the tree was left empty. With the files in a plain folder it took 13 MB.
9. **A bind shows a jail what a mount hides on the host.** Hide `/shared/data/keys` under an empty volume, and bind `/shared/data` on `/jail/data`. A confined walk then finds `/data/keys/k`. NOTES.md says that a bind doesn't carry mounts, as on Linux, but README.md doesn't warn of it.
10. **Rule 6, one read for a name, doesn't hold for removing and renaming when no blocks are cached.** It may be meant only for walks. With both caches off, and paths of one name, `remove` cost 2 reads, `remove_at` 3, and a `rename_at` that replaced a file 7. With just `cached_blocks: 0`, removing a folder of 200,000 files and one folder cost 561,043. With the defaults that cost 25,983, which is four times what listing it does.
11. **A walk of one name slows down inside nested mounts of one volume,** which isn't in NOTES.md's list of calls that grow with the tree. Making, resolving and removing one file 10,000 times took 0.3 s under 10,000 such mounts, and 6.7 s under 200,000. With a new volume for each mount, it took 12 ms at most.
