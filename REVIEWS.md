# Reviews

## 2027-01-07, at 868f352
Two small bugs, both in dumps whose stack was overwritten. No lost data, panic or hang was found.
Stacks below are written with the outermost call first.

### Bugs, worst first
**1. With an overwritten stack, a crash with no recursion lands apart from the same crash with one.**
- Input: four bad reads in one `add`, with `main`, `f`, `g` and `h` at `app+0x0`, `0x100`, `0x200` and
  `0x300`. The stacks are `main f h`, `main f g f h`, and that with two and three turns of `g f`. In each,
  the link in the outermost `f`'s record is 0x41414141, as when `h` overruns a buffer that `f` passed
  down. The checksums are right.
- Right answer: one group. They differ only in recursion depth, which SPEC.md says can't part them.
  Rule 3 counts no recursion as a depth except in three cases, and this is none of those.
- Seen: `4 dumps in 2 groups`. The dump with no recursion is alone, as `app+0x300`, and the rest are
  `app+0x300 < app+0x100 < app+0x200`. Likewise `main f` is "no usable frames" while `main f f` is
  `app+0x100`. The owner may prefer to make this a fourth exception.

**2. In a catalog from the first release, an old overrun crash comes back as a new group.**
- Input: two bad reads with the stack `main f g h`, and 0x41414141 as the link in `h`'s record, which is
  otherwise intact. They differ only in their ids and load addresses. Add one with the program as of
  d2ff711, and then the other with today's.
- Right answer: `2 dumps in 1 group, 0 new`, by SPEC.md and rule 2. Old catalogs are meant to keep
  working. The message of f2d5e0d foresees this case, but neither README.md nor NOTES.md gives it.
- Seen: `2 dumps in 2 groups, 1 new`, with no warning. `show` gives both dumps the signature "no usable
  frames", and puts one in G1 and the other in G2.

### Known gaps, for the owner to decide
Each is named in README.md, NOTES.md or a claim, and was seen to happen.
- **`symbols --replace` is refused once one dump has been sorted with the stale map.** The ticket makes
  no such exception, and the only way out is still a new catalog.
- **The advice for an older catalog can lock in the stale map.** The refusal says to "add all of the
  dumps again in one `add`". If the new release's dumps have reached that folder, doing so sorts them
  with the stale map, flags an old bug as new, and the correction is then refused for good. Only
  README.md says to leave out new dumps. And if one old dump was overwritten, the advice never works.
- **A call through a wild pointer is grouped by load address.** Four dumps of `main f 0x41414141`, with
  an `app` of size 0x2000000 at 0x10000000, 0x20000000, 0x41000000 and 0x41400000, make three groups. Each
  time the address happens to fall in a module, it's another frame. The proof of rule 2 leaves that out.
- **A new bug can join an old group, and so never be flagged.** That happened to:
  - two overruns in different functions that each broke the innermost record
  - two runaway recursions that ran out in the same three calls
  - `main run a b c run copy` and `main run x y z run copy`, where all between the `run`s is folded away
  - crashes at one offset in two builds with no maps, which may be in different functions. README.md's
    Limits don't give this one.
- **A map that's cut short is taken**, even in the middle of a name, as `parse_he`. Only its count of
  functions shows it, and the first dump that's sorted with it makes it final.
- **Every dump of a program that loads `libstdc++` is skipped**, for the `+` in that name. Each is named.

The other limits on recursion and overflows, which the owner has settled, weren't found to be any worse
than README.md says.

### Tried, and found right
- 400 random histories of 25 commands, against a model in Python: maps, corrections, helpers, forgotten
  builds, and moved, copied and replaced dumps. Exit codes, groups, flags, typical dumps and members all
  agreed, and no refusal printed on standard output or changed the catalog.
- 36 runs at once on a catalog inside the folder of dumps, half of them through a link, and 200
  replacements that were sent a signal at a random time. Nothing was lost or half saved.
- A dump and a catalog cut at every length, dumps of about 1 MiB and of 4 GiB, and one a byte too large.
- Links, pipes, a full disk for the output, folders 900 deep, names that aren't UTF-8 or have control
  characters, odd spellings of paths, wrong arguments, and README.md's examples of `add` and `symbols`.
- Catalogs saved by the program as of d2ff711, 02086cb and 1477518.
- Size: 100,000 stacks with no rare frame take 9 to 12 s, and a map of 900,000 functions under 1 s. The
  slowest were 300 stacks of 700,000 calls with 200 helpers (22 s, and 2 s with none), and 50,000 unmapped
  modules beside 100,000 mapped builds (16 s).

## 2027-01-07, at c94f127
A second look, at what the review above left out. Two more small bugs, both in how dumps are grouped. No
lost data, panic or hang was found. The code hasn't changed, so the bugs and gaps above still stand.

### Bugs, worst first
**1. An overrun by one zero byte is grouped by how deep the recursion went.**
- Input: 20 bad reads with the stacks `main walk h`, `main walk walk h` and so on, up to 20 `walk`s. The
  stack ends at 0xf0000000, and each call has 32 bytes of locals below its record, filled with 0xcc. In
  each dump, `h` has filled its own locals with `A`s, and the string's closing zero has landed on the low
  byte of its link. So the link is 0xefffff00 in place of 0xefffff44 at depth 4, and in place of
  0xefffff18 at depth 5. The checksums are right.
- Right answer: one group. It's one overrun, and the dumps differ only in recursion depth, which SPEC.md
  says can't part them. Each has a recursion, so neither rule 3's exceptions nor the first bug above
  applies. README.md allows for an unnoticed overwrite only where it changes a call's function.
- Seen: `20 dumps in 2 groups`. Depths 5, 11 and 17 are `app:h`, and the rest are "no usable frames".
  `show` calls the stack broken at both depths 4 and 5. Adding 5 after 4 flags the old crash as NEW.
  The owner may prefer to make this a limit.

**2. An overflow outside its cycle can be grouped under a function where it didn't happen.**
- Input: stack overflows with a runaway `spin`, 50 deep, that all ran out in `fmt`:
  `main spin ... spin fmt`, `main spin ... spin fmt item fmt` and `main fmt spin ... spin fmt`.
- Right answer: each is grouped under `fmt`. README.md's Limits and NOTES.md both say that such an
  overflow goes under the function where it happened. The three needn't share a group.
- Seen: only the first is. The second is `app:item < app:fmt < app:spin < app:main`, in one group with an
  overflow that did happen in `item`. The third is `app:spin < app:fmt < app:main`. It may be the
  sentence that should change.

### Gaps, for the owner to decide
Each was seen to happen, and breaks no rule.
- **Different bugs that fault in one shared function can be one group.** `main run parse memcpy`,
  `main run draw memcpy` and `main run save memcpy` are, so a later one wouldn't be flagged. Naming `memcpy`
  as a helper is the way out, but only before the catalog's first dump.
- **A mistyped helper is taken without a word, and is then fixed for good.** `--helper mylgo` matches no
  module of any dump. `--helper mylog` is refused from then on, so it takes a new catalog.
- **A map that's given for the wrong build can't be taken back**, even in a catalog with no dumps. After
  `module libc 0x1`, `--replace` can empty that map, but it stays. `--helper libc+0x40` is then always
  refused, and each new build of `libc` needs a map or `--unnamed`.
- **`--unnamed` doesn't say which builds it made unnamed.** Given for the one build that a refusal named,
  it also covers any other whose dumps have come since, and that can't be undone.
- **One runaway recursion can have more groups than README.md's Limits give.** The cycle `a b c` makes
  three, by the function at which it was entered. Overflows in `value array value ...` that also pass once
  through `value object` make two, by which of the two came first.
- **`show` doesn't print a module's size**, though README.md sends you there for a map's `module` line.
  It prints `0x10000000-0x10010000  app`, and you have to subtract.
- **A link that leaves the folder is skipped as "access is denied"**, with advice to edit package.stet,
  which someone who only runs the command can't follow.

### Tried, and found right
- 20,000 dumps with extreme values in their fields and right checksums. Each was sorted or named, and
  `show` agreed with `add` on which could be read, for the 3,000 that it was given.
- 280 `add`s of 60,000 dumps, sent INT, TERM, HUP or KILL at a random time, with the catalog in their
  folder. It always held none of the batch or all of it. No run reported a save's leftover file.
- 400 `add`s of a 2 MB dump that was being rewritten in place. It was skipped, or read as one whole version.
- Limits of 8 to 16 open files, and a limit on file size that stopped the save. Each failure was reported,
  and the catalog stayed sound. 100,000 damaged files were all named, even through a stalled pipe.
- A catalog behind a link or a dangling link, or with a name of 255 bytes. One that's empty, a folder or
  /dev/null is refused. Three earlier releases refuse today's catalog as "damaged", and leave it as it is.
- Maps through a pipe, with a byte order mark, bare CRs, NULs, and sizes of 0 and 0xffffffff. Functions
  named `module`, `#x` and `f<a,b>::operator+`, the last as a helper too.
- Size: 60 releases of 200,000 functions each make a catalog of 114 MB. Giving 59 of the maps at once takes
  7 s and 1.6 GB. After that, `add` takes under 2 s and 1 GB, and `report` 0.6 s.
