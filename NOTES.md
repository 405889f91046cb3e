# Notes

## Rules that must always hold
1. Every dump that can be read is in exactly one group, and is counted once.
2. Dumps that differ only in where their modules were loaded are in the same group, so long as their
   calls move with their modules.
3. Dumps that differ only in how deep a recursion went are in the same group, so long as their stacks
   weren't overwritten. No recursion at all counts as a depth, except in these three cases, whose
   stacks have the outermost call first.
   - The recursion passes through a function that's also running further out. So
     `main run job walk run walk` lands with `main run walk`, and not with `main run job walk`. Joining
     all such pairs would leave nothing of a stack but its two ends.
   - The function that recurses is a helper, or is in no module, and so is skipped before folding.
     Folding first would take any helper that's on the stack twice for a recursion.
   - The crash is a stack overflow, below another recursion that would have ended. So
     `main walk list item walk spin spin ...` lands apart from `main walk spin spin ...`. Joining them
     would part the overflows in one function that a runaway cycle calls from several places.
4. Dumps with the same kind of fault, whose calls all have the same modules and names, are in the
   same group, whatever their builds.
5. A dump with a new signature joins the closest group that is similar enough, and starts one only if
   there is none. The index saves time, and never changes the answer.
6. Adding dumps may change a known dump's path and its mark, and nothing else about it. It never
   renames a group, and never moves or loses one of its members, even if the run is killed or another
   runs beside it.
7. A damaged file never crashes the sorter or keeps the other dumps from being sorted, and I am told
   about it. A catalog that's damaged, or a file that isn't one, is never overwritten.
8. After an `add`, each dump that it read is listed, unmarked, under a path where it read it.
9. Every listed path names exactly its own file, on one line, with nothing in it that could drive a
   terminal. The one exception is a path that itself ends in ` [replaced]`, which stays unquoted.
10. All the dumps in a catalog were sorted with the same helpers, and all those of one build with the
    same names, even when runs overlap or are killed.
    - Any sorted call in a mapped build fixes its whole map, even one that's folded away, too far out,
      not listed or skipped by its name. Only the map of a module that's skipped whole can still change.
    - Any sorted call that isn't skipped, in a build with no map, makes that build *unnamed*, even if
      it's folded away or too far out. An unnamed build never gets a map.
11. Each of a catalog's named helpers is in one of its maps, and no module has both a map and a helper
    that's given by offset.
12. A `symbols` saves all of its maps or none, even if it's killed. One that's refused, like an `add`
    that's refused, saves nothing at all and prints nothing on standard output.
13. Giving or replacing maps changes no group or flag, and no map of a build that it doesn't name.
14. A map whose last line doesn't end in a newline is refused, whatever that line holds.
15. The `add` that gives a catalog its first dumps warns of each of its helpers that matches no call in
    them, even one that an earlier `add` named. No refused or later `add` does.

## Other rules
### Files
- Every file below a folder is tried, whatever its name. Links to folders and pipes are reported as
  skipped. The catalog isn't, and nor is the hidden file of a save that didn't finish.
- A file of more than 4 GiB is skipped, since the machine has no more memory than that to dump. Each
  core holds one dump in memory whole.
- A dump is skipped if a module's name has anything but letters, digits, `_`, `.` and `-`.
- A dump or a folder that the disk fails to look up or read is skipped like a damaged one, and a later
  `add` can pick it up. So is a file that's removed while its folder is being read.
- Files with the same bytes are one dump, so a folder can be added again without counting anything
  twice. The machine stamps each crash with its own id, so two real crashes always differ.
- An `add` reads its dumps again, and names again any files that it skips, if another run changes the
  catalog's helpers or maps meanwhile. So does a later `add` to a catalog with helpers, if that catalog
  is deleted meanwhile.
- An `add` that exits with 2 may still have saved its dumps, as when its output is closed.
- `show` works with no catalog, but fails as `report` does if `--catalog` names a file that's missing.

### Groups
- A frame is a function, so two faults at different places in one function aren't told apart. Nor are
  two kinds of fault with the same signature.
- Folding erases everything between a function's outermost and innermost calls. A stack overflow
  keeps its cycle instead, with each function once.
- A dump whose stack was overwritten is sorted by the calls before the record whose link is broken.
  That record's own function isn't trusted, and nothing is guessed about what was lost. A write that
  leaves a zero or a valid address as the link can't be noticed.
- A signature that has been seen before goes to the same group as it did then.
- In one `add`, commoner signatures are placed first, so the groups can depend on how the dumps were
  divided among runs. Equally common ones go in order of their frames: by module, then offsets before
  names, and names in byte order.
- Groups of equal size rank oldest first.
- A group's typical dump is the first that was added with its commonest signature, so it can change.
  But one that isn't replaced beats any that is, though signatures are counted over them all.

### Paths
- A known dump keeps its path if an `add` finds it there, and otherwise takes the first at which it's
  found. That goes by the order of the command line, and within a folder by the order of the paths.
  The dump keeps its place in `members`.
- A file that's overwritten by one that can't be read marks nothing.
- If two runs overlap while a file is moved or replaced, the one that saves last decides the path and
  the mark, even if it read the file first.
- In `members` and after `typical:`, a path is quoted if it begins with `$'`, or has a control
  character, a line separator, a direction mark or a byte that isn't UTF-8. Each byte of those is `\x`
  and two lower-case hexadecimal digits, a backslash is `\\`, and a quote is `\'`. Any ` [replaced]`
  follows the closing quote.

### Helpers
- While a catalog holds no dumps, an `add` that names helpers replaces the ones that it has, even if it
  finds no dumps. After that, an `add` that names others is refused. One that names none keeps them.
- A helper is matched by any call in a dump that can be read, even one that's folded away, too far out or
  matched by another helper too. One that's named twice gets one warning. A built-in one gets none, even
  if it's named, as in `--helper libabort`, but a function in its module may.
- The warning goes to standard error, and doesn't change the exit code. It comes just before the save,
  so that a kill can't lose it. So an `add` whose save then fails warns again when it's rerun.

### Maps
- A map's file may hold several builds, each with its functions in any order. A line may have spaces or
  tabs around its fields, but a comment's `#` has to be its first character. Hexadecimal digits may be
  in either case. A module's name and size are ones that a dump could give.
- A bad map is refused by its first bad line, and a last line with no newline is named as cut short even
  if it's bad too. A map with no build, even an empty file, is refused by its file's name alone.
- A call is named only if it's to the very offset that its build's map lists. Any other is known by its
  module and offset, so a group doesn't follow that function through a rebuild that moves it.
- A build may be given no functions, and then has a map all the same. One that comes twice in a
  command needs the same functions both times.
- `symbols` with no files only lists the builds. Without `--replace`, it refuses other functions for a
  build that has a map.
- `--replace` needs a catalog and at least one file. Each build takes just the functions given, and one
  with no map yet gets one as usual. Helpers are checked against all of the maps together, so one may
  move to another build. The first that would be lost is named, ahead of any map that's fixed.
- The refusal for a forgotten map names each such build and one of its dumps. Once a build is unnamed,
  more of its dumps can be added without `--unnamed`.
- A catalog that holds dumps from before there were maps never takes one.
- In a catalog with dumps from before `--replace`, a map that it had then can be corrected only after
  one `add` has read all of its dumps again. A new dump in that `add` may make the map final, and if
  one of the old dumps is gone, the correction takes a new catalog.
