#!/bin/sh
# Runs the built program, $PROGRAM, on real files. It starts in an empty folder.
set -eu

expect_text() {
  grep -qF -- "$2" "$1" || { echo "expected '$2' in $1, but got: $(cat "$1")"; exit 1; }
}

"$PROGRAM" sample --out first --count 300 --bugs 10
test "$(ls first | wc -l)" -eq 300
"$PROGRAM" add first > out
expect_text out '300 dumps in 10 groups, 10 new'
for n in $(seq 10); do "$PROGRAM" members "G$n" > "before-$n"; done

# Four runs add to one catalog at the same time.
for seed in 2 3 4 5; do "$PROGRAM" sample --out "later-$seed" --count 300 --bugs 12 --seed $seed; done
runs=
for seed in 2 3 4 5; do
  "$PROGRAM" add "later-$seed" > /dev/null &
  runs="$runs $!"
done
for run in $runs; do wait "$run"; done
"$PROGRAM" report > out
expect_text out '1,500 dumps in 12 groups'

# Each group still has its first members, and each file is in exactly one group.
for n in $(seq 10); do "$PROGRAM" members "G$n" | grep '^first/' | diff "before-$n" -; done
for n in $(seq 12); do "$PROGRAM" members "G$n"; done | sort > listed
ls first/* later-*/* | sort | diff listed -

# A pipe, a dangling link, a huge stray file and dumps that have grown huge are reported, and don't
# hold up the run.
mkdir odd
mkfifo odd/pipe
ln -s missing odd/link
cp first/1-000000.dmp odd/grown
cp first/1-000000.dmp odd/overgrown
truncate -s 50G odd/huge odd/overgrown
truncate -s 200M odd/grown
code=0
timeout 30 "$PROGRAM" add odd > out 2> err || code=$?
rm odd/huge odd/grown odd/overgrown
test "$code" -eq 1
expect_text out '1,500 dumps in 12 groups'
expect_text err 'skipped odd/pipe: '
expect_text err 'skipped odd/link: no such file or folder'
expect_text err 'skipped odd/huge: not a crash dump'
expect_text err 'skipped odd/grown: the dump is damaged'
expect_text err 'skipped odd/overgrown: the file is too large to be a dump'
