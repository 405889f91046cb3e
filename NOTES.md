# Notes

## Rules that must always hold
1. Every dump that can be read is in exactly one group, and is counted once.
2. Dumps that differ only in where their modules were loaded are in the same group. This covers
   calls that move with their modules. Any other may put the crash in a second group, flagged as new.
3. Dumps that differ only in how deep a recursion went are in the same group. No recursion at all
   counts as a depth, except in the three cases below. This covers stacks that weren't overwritten.
   One that was may put the crash in a second group, flagged as new.
4. Adding dumps may change a known dump's path and its mark, and nothing else about it. It never
   renames a group, and never moves or loses one of its members, even if the run is killed or another
   runs beside it.
5. A dump joins the closest group that is similar enough, and starts a new one only if there is
   none. The index saves time, and never changes the answer.
6. A damaged file never crashes the sorter or keeps the other dumps from being sorted, and I am told
   about it.
7. After an `add`, each dump that it read is listed, unmarked, under a path where it read it.
8. All the dumps in a catalog were sorted with the same helpers, even when runs overlap.
9. Dumps with the same kind of fault, whose calls all have the same modules and names, are in the
   same group, whatever their builds.
10. All of a catalog's dumps of one build were sorted with the same names, even when runs overlap or
    are killed. So a build's map never changes once a dump has been sorted with it, and an unnamed build
    never gets one.
11. No module has both a map and a helper that's given by offset.
12. A `symbols` or an `add` that's refused saves nothing at all, and prints nothing on standard output.
13. A replacement saves all of its maps or none, even if it's killed.
14. A replacement changes no flag, and no map of a build that it doesn't name.
15. Each of a catalog's named helpers is in one of its maps.
16. A map whose last line doesn't end in a newline is refused, whatever that line holds.
17. Every listed path names exactly its own file, on one line, with nothing in it that could drive a
    terminal. The one exception is a path that itself ends in ` [replaced]`, which stays unquoted.
18. The `add` that gives a catalog its first dumps warns of each of its helpers that matches no call in
    them, even one that an earlier `add` named. No refused or later `add` does.

## Other rules
- In three cases, all depths of a recursion from one up land together, but the crash with no
  recursion may land apart.
  - The recursion passes through a function that's also running further out. With the outermost call
    first, `main run job walk run walk` is both `main run job walk` and `main run walk` with one
    recursion added. It lands with the second. Joining all such pairs would leave nothing of a stack
    but its two ends.
  - The function that recurses is a helper, or is in no module, and so is skipped before folding.
    Folding first would take any helper that's on the stack twice for a recursion.
  - The crash is a stack overflow, below another recursion that would have ended. So
    `main walk list item walk spin spin ...` lands apart from `main walk spin spin ...`. Joining them
    would part overflows that are together today: those in one function that a runaway cycle calls
    from several places.
- An overflow that happens in a function outside its cycle is grouped under that function, unless it's
  also running further out: `main fmt spin ... spin fmt` goes under `spin`. Dropping the calls outside
  the cycle would part crashes that differ only in depth.
- The program counter isn't used, since it may have come from an overwritten stack. So all dumps with
  no usable frames share one group.
- Files with the same bytes are one dump, so a folder can be added again without counting anything
  twice. The machine stamps each crash with its own id, so two real crashes always differ.
- A module's name has only letters, digits, `_`, `.` and `-`, as the format says. A dump that has any
  other, such as `libstdc++`, is skipped.
- A call that its build's map doesn't list is known by its module's name and its offset, whatever the
  build. So a group doesn't follow such a function through a rebuild that moves it.
- A call is named only if it's to the very offset that a map lists, and not to one inside a function.
- In a map, a line may have spaces or tabs before and after its fields, but a comment's `#` has to be
  the line's first character. Hexadecimal digits may be in either case. A module's name and size are
  ones that a dump could give. A map with no build, even an empty file, is refused by its file's
  name alone.
- A last line with no newline is named as cut short, even if it's bad too, unless an earlier one is bad.
- A build may be given no functions, and then has a map all the same. One that comes twice in a file,
  or in one command, has been given twice, so it needs the same functions both times.
- A call makes its build unnamed even if it's folded away or is too far out to be in the signature.
- Any call in a mapped build fixes its map, even one that's folded away, too far out, not listed in the
  map or skipped by its name. The whole map is fixed, and not just the functions that were called.
- There's no way to vouch that a map is unused. In a catalog from before `--replace`, only an `add` that
  reads all of its dumps shows that.
- A replacement's helpers are checked against all of its maps together, so a helper may move from one
  build to another. If it would lose several, the first is named. That comes before the refusal of a map
  that's fixed.
- Once a build is unnamed, more of its dumps can be added without `--unnamed`.
- A catalog from before there were maps takes them if it held no dumps. If it held any, it never does.
- If another run changes the catalog's helpers or maps while an `add` reads, the `add` reads its dumps
  again, and names again any files that it skips.
- A frame is a function, so two faults at different places in one function aren't told apart. Nor are
  two kinds of fault with the same signature.
- Folding erases everything between a function's outermost and innermost calls. A stack overflow
  keeps its cycle instead, with each function once.
- A dump whose stack was overwritten is readable, and is sorted by the calls before the record whose
  link is broken. That record's own function isn't trusted. Nothing is guessed about what was lost,
  since reading one crash twice is better than missing one.
- In one `add`, commoner signatures are placed first, so the groups don't depend on the names or the
  order of the files. They can depend on how the dumps were divided among runs. Equally common ones go
  in order of their frames: by module, then offsets before names, and names in byte order.
- A signature that's equally close to two groups joins the older. Groups of equal size rank oldest
  first.
- A group's typical dump is the first that was added with its commonest signature, so it can change.
  But one that isn't replaced beats any that is, though signatures are counted over them all.
- The first path at which an `add` finds a dump goes by the order of the command line, and within a
  folder by the order of the paths.
- In a quoted path, each byte of what can't be printed is `\x` and two lower-case hexadecimal digits, a
  backslash is `\\`, a quote is `\'`, and the rest is as it is. Messages on standard error don't use
  these quotes.
- If two runs overlap while a file is moved or replaced, the one that saves last decides the path and
  the mark, even if it read the file first.
- An `add` that names helpers replaces those of a catalog with no dumps even if it finds none itself.
  Only deleting such a catalog takes it back to having no helpers.
- A helper is matched by any call in a dump that can be read, even one that's folded away, too far out or
  matched by another helper too. One that's named twice gets one warning. A built-in one gets none, even
  if it's named, as in `--helper libabort`, but a function in its module may.
- That warning comes just before the save, so that a kill can't lose it. So an `add` whose save then
  fails has given it too, and gives it again when it's rerun.
- Every file below a folder is tried, whatever its name. Links to folders, links that leave the
  folder and pipes are reported as skipped. The catalog isn't, and nor is the hidden file of a save
  that didn't finish.
- A file of more than 4 GiB is skipped, since the machine has no more memory than that to dump.
- A dump or a folder that the disk fails to look up or read is skipped like a damaged one, and a later
  `add` can pick it up. So is a file that's removed while its folder is being read.
- A catalog that's damaged, or a file that isn't one, is never overwritten.
