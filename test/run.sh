#!/bin/sh
# Tries the built program, $PROGRAM, on real files and pipes. It runs in an empty folder.
set -eu

printf 'Cell\t1\tBrown,Yale\nCell\t3\tYale\n' > held
"$PROGRAM" build held --minimum 1 --out first.lcr
"$PROGRAM" dump first.lcr | diff held -

# A register that's rebuilt from its own dump is the same file.
"$PROGRAM" dump first.lcr | "$PROGRAM" build - --minimum 1 --out second.lcr
cmp first.lcr second.lcr

# Holdings can be redirected from a file, unless the register would replace it.
"$PROGRAM" build - --minimum 1 --out second.lcr < held
cmp first.lcr second.lcr
cp held only-copy
code=0
"$PROGRAM" build - --minimum 1 --out only-copy < only-copy 2> message || code=$?
test "$code" = 2
grep -q 'standard input: the register would overwrite this input' message
cmp held only-copy

# Nor can they be redirected from the file of promises.
printf 'Cell\t1\t2\n' > promised
code=0
"$PROGRAM" build held - --minimum 1 --promises promised --out second.lcr < promised 2> message || code=$?
test "$code" = 2
grep -q "standard input: the promises can't be holdings too" message
