# Reviews

## 2027-01-07, at 868f352
Two small bugs, both in dumps whose stack was overwritten. No lost data, panic or hang was found.
Stacks below are written with the outermost call first.

### Bugs, worst first
**1. With an overwritten stack, a crash with no recursion lands apart from the same crash with one.**
- Input: four bad reads in one `add`, with `main`, `f`, `g` and `h` at `app+0x0`, `0x100`, `0x200` and
  `0x300`. The stacks are `main f h`, `main f g f h`, and that with two and three turns of `g f`. In each,
  the link in the outermost `f`'s record is 0x41414141, as when `h` overruns a buffer that `f` passed
  down. The checksums are right.
- Right answer: one group. They differ only in recursion depth, which SPEC.md says can't part them.
  Rule 3 counts no recursion as a depth except in three cases, and this is none of those.
- Seen: `4 dumps in 2 groups`. The dump with no recursion is alone, as `app+0x300`, and the rest are
  `app+0x300 < app+0x100 < app+0x200`. Likewise `main f` is "no usable frames" while `main f f` is
  `app+0x100`. The owner may prefer to make this a fourth exception.

**2. In a catalog from the first release, an old overrun crash comes back as a new group.**
- Input: two bad reads with the stack `main f g h`, and 0x41414141 as the link in `h`'s record, which is
  otherwise intact. They differ only in their ids and load addresses. Add one with the program as of
  d2ff711, and then the other with today's.
- Right answer: `2 dumps in 1 group, 0 new`, by SPEC.md and rule 2. Old catalogs are meant to keep
  working. The message of f2d5e0d foresees this case, but neither README.md nor NOTES.md gives it.
- Seen: `2 dumps in 2 groups, 1 new`, with no warning. `show` gives both dumps the signature "no usable
  frames", and puts one in G1 and the other in G2.

### Known gaps, for the owner to decide
Each is named in README.md, NOTES.md or a claim, and was seen to happen.
- **`symbols --replace` is refused once one dump has been sorted with the stale map.** The ticket makes
  no such exception, and the only way out is still a new catalog.
- **The advice for an older catalog can lock in the stale map.** The refusal says to "add all of the
  dumps again in one `add`". If the new release's dumps have reached that folder, doing so sorts them
  with the stale map, flags an old bug as new, and the correction is then refused for good. Only
  README.md says to leave out new dumps. And if one old dump was overwritten, the advice never works.
- **A call through a wild pointer is grouped by load address.** Four dumps of `main f 0x41414141`, with
  an `app` of size 0x2000000 at 0x10000000, 0x20000000, 0x41000000 and 0x41400000, make three groups. Each
  time the address happens to fall in a module, it's another frame. The proof of rule 2 leaves that out.
- **A new bug can join an old group, and so never be flagged.** That happened to:
  - two overruns in different functions that each broke the innermost record
  - two runaway recursions that ran out in the same three calls
  - `main run a b c run copy` and `main run x y z run copy`, where all between the `run`s is folded away
  - crashes at one offset in two builds with no maps, which may be in different functions. README.md's
    Limits don't give this one.
- **A map that's cut short is taken**, even in the middle of a name, as `parse_he`. Only its count of
  functions shows it, and the first dump that's sorted with it makes it final.
- **Every dump of a program that loads `libstdc++` is skipped**, for the `+` in that name. Each is named.

The other limits on recursion and overflows, which the owner has settled, weren't found to be any worse
than README.md says.

### Tried, and found right
- 400 random histories of 25 commands, against a model in Python: maps, corrections, helpers, forgotten
  builds, and moved, copied and replaced dumps. Exit codes, groups, flags, typical dumps and members all
  agreed, and no refusal printed on standard output or changed the catalog.
- 36 runs at once on a catalog inside the folder of dumps, half of them through a link, and 200
  replacements that were sent a signal at a random time. Nothing was lost or half saved.
- A dump and a catalog cut at every length, dumps of about 1 MiB and of 4 GiB, and one a byte too large.
- Links, pipes, a full disk for the output, folders 900 deep, names that aren't UTF-8 or have control
  characters, odd spellings of paths, wrong arguments, and README.md's examples of `add` and `symbols`.
- Catalogs saved by the program as of d2ff711, 02086cb and 1477518.
- Size: 100,000 stacks with no rare frame take 9 to 12 s, and a map of 900,000 functions under 1 s. The
  slowest were 300 stacks of 700,000 calls with 200 helpers (22 s, and 2 s with none), and 50,000 unmapped
  modules beside 100,000 mapped builds (16 s).
