# Reviews

## 2027-01-07, at 60fe1b9
I found no wrong answer, lost file or escape from a root. There's one bug, of speed, and it takes an extreme tree.

I read the code, and called a build of it from another package. These all came out right:
- README.md's examples, the demo, and file ids and places as keys.
- Seven million random steps of making, finding, renaming, listing and removing, against a map. The names had up to 255 bytes, with NULs, 0xff and long shared prefixes, and the caches had 15 pairs of sizes.
- 300,000 rounds of making, walking, removing and `forget`.
- Tearing down 200,000 sandboxes with three mounts each: half one by one, and the rest in two calls. That took 0.4 s.

### Bug: one rename takes nearly a minute in a deep tree with many mounts
- **Input:** Make a chain of 200,000 nested folders. In each, make a folder `m` and mount a volume on it. In the last, make the folder `x`, and `rename` it to `y` there. Nothing is bound, and no mount is on or below `x`.
- **Right answer:** It takes milliseconds. NOTES.md allows a step for each folder above it, and a look at every mount only for a move out of a bound folder. README.md says that other mounts don't slow a call down.
- **What happened:** It succeeded after 53 s. With no mounts it took 2 ms, and with ten more mounts than above, 4 ms. With 50,000 folders and mounts it took 3.3 s, and with 200,000 folders and a mount in every hundredth, 0.5 s.

### For the owner to decide
README.md or NOTES.md allows each of these. I saw each one, and each could hurt a user.
1. **A confined teardown can uncover what a bind was hiding.** Hide `/jail/secret` by binding `/jail/empty` on it. Removing `empty` with `:unmount`, confined to `/jail`, takes that bind off, and the jail can then walk to `secret/key`. The call doesn't say which mounts came off.
2. **A confined change can delete the host's files through a bind.** With `/usr` bound on `/jail/usr`, removing `/usr/lib` confined to `/jail` removes the host's `/usr/lib`. No bind can be made read-only.
3. **A confined teardown can still be busy, which the ticket doesn't provide for.** With `/jail/box` bound on `/view`, removing `box` with `:unmount`, confined to `/jail`, is `:busy`, and the error doesn't name the mount. This is the open question in NOTES.md.
4. **A place from another tree can delete the wrong file.** With one tree's `/scratch` as the root and the start, removing `thesis` in a second tree removed that tree's `/home/thesis`, with no error. A tree and its copy also gave one file id to two different new files.
5. **"About ten times as many usual names" isn't room in the sense of rule 8.** With the default options, I walked `file-0.txt` to `file-39999.txt` in order, again and again. Round 1,000 still cost 213 reads. 30,000 names came to cost none, but with `cached_blocks: 0` they still cost 15 in round 1,000. 4,096 of the longest names were free from round 3.
6. **Making a deep chain one call at a time is quadratic inside a bind.** 100,000 nested `make_folder` calls took 13 s there, and 15 ms elsewhere.
7. **The largest `cached_names` ends the program,** as out of memory, so it can't be used to mean no limit.
