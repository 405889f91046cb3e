# Notes

## Open questions about the spec
- **Are two files with the same bytes one dump or two?** Here they are one, so that a folder can be
  added again without counting anything twice. The machine stamps each crash with its own id, so two
  real crashes always differ.
- **How long is a group new?** Here, until the next `add` that brings a dump not seen before.
- **Should a group follow its code into the next release?** Here it doesn't. A frame is a module's
  name and an offset, so a rebuild that moves a function starts new groups. Keep a catalog for each
  release.

## Rules that must always hold
1. Every dump that can be read is in exactly one group, and is counted once.
2. Dumps that differ only in where their modules were loaded are in the same group.
3. Dumps that differ only in how deep a recursion went are in the same group.
4. Adding dumps never renames a group, and never moves or loses one of its members, even if the run
   is killed or another runs beside it.
5. A dump joins the closest group that is similar enough, and starts a new one only if there is
   none. The index saves time, and never changes the answer.
6. A damaged file never crashes the sorter or keeps the other dumps from being sorted, and I am told
   about it.
