#!/bin/sh
# Tries the built program, $PROGRAM, on real files and pipes. It runs in an empty folder.
set -eu

# Runs a build that has to be refused with this message.
refused() {
  expected=$1
  shift
  code=0
  "$PROGRAM" build "$@" 2> message || code=$?
  test "$code" = 2
  grep -q "$expected" message
}

printf 'Cell\t1\tBrown,Yale\nCell\t3\tYale\n' > held
"$PROGRAM" build held --minimum 1 --out first.lcr
"$PROGRAM" dump first.lcr | diff held -

# A register that's rebuilt from its own dump is the same file.
"$PROGRAM" dump first.lcr | "$PROGRAM" build - --minimum 1 --out second.lcr
cmp first.lcr second.lcr

# Holdings can be redirected from a file, unless the register would replace it.
"$PROGRAM" build - --minimum 1 --out second.lcr < held
cmp first.lcr second.lcr
cp held only-copy
refused 'standard input: the register would overwrite this input' - --minimum 1 --out only-copy < only-copy
cmp held only-copy

# Nor can they be redirected from the file of promises, or of exceptions.
printf 'Cell\t1\t2\n' > promised
refused "standard input: the promises can't be holdings too" held - --minimum 1 --promises promised --out second.lcr < promised
refused "standard input: the exceptions can't be holdings too" held - --minimum 1 --exceptions promised --out second.lcr < promised

# Holdings aren't replaced when they come through a pipe, or when a descriptor leads to them.
cat only-copy | refused "only-copy: this isn't a register" - --minimum 1 --out only-copy
refused "/dev/fd/3: this isn't a register" held --minimum 1 --out /dev/fd/3 3>> only-copy
refused "/dev/stdout: this isn't a register" held --minimum 1 --out /dev/stdout 1<> only-copy
cmp held only-copy

# A device or a pipe isn't read, and the shell's > leaves a file empty.
"$PROGRAM" build held --minimum 1 --out /dev/null
"$PROGRAM" build held --minimum 1 --out /dev/stdout | cmp first.lcr -
"$PROGRAM" build held --minimum 1 --out /dev/stdout > third.lcr
cmp first.lcr third.lcr

# A register that a descriptor leads to would be written in place, and lose its records.
printf 'Cell\t1\tYale\n' | "$PROGRAM" withdraw third.lcr -
refused "/dev/fd/3: this register isn't given by its own name" held --minimum 1 --out /dev/fd/3 3>> third.lcr
refused "/dev/stdout: this register isn't given" held --minimum 1 --out /dev/stdout 1<> third.lcr
test "$("$PROGRAM" withdrawals third.lcr)" = "$(printf 'Cell\t1\tYale')"

# A named pipe is refused without waiting for a writer.
mkfifo pipe
refused "pipe: it's a pipe" held --minimum 1 --out pipe

# The promises are read last, and by the time that they end, there are holdings at the output.
timeout 60 sh -c '{ cp held late; cat promised; } > pipe' &
refused "late: this isn't a register" held --minimum 1 --promises pipe --out late
wait
cmp held late

# Twenty libraries ask at once for a volume that has five spare copies, and a build runs meanwhile.
seq -f 'Cell	1	L%g' 20 > shelves
"$PROGRAM" build shelves --minimum 15 --out shared.lcr
for n in $(seq 20); do
  printf 'Cell\t1\tL%s\n' "$n" | "$PROGRAM" withdraw shared.lcr - > "answer$n" &
done
"$PROGRAM" build shelves --minimum 15 --out shared.lcr
wait
cat answer* | grep 'approved$' | cut -f 1-3 | LC_ALL=C sort > approved
test "$(wc -l < approved)" -eq 5
"$PROGRAM" withdrawals shared.lcr | diff approved -

# If only the printing fails, the changes stay and the message says so.
code=0
"$PROGRAM" cancel shared.lcr approved > /dev/full 2> message || code=$?
test "$code" = 2
grep -q 'the register was saved, but the answers were lost' message
test -z "$("$PROGRAM" withdrawals shared.lcr)"

# README.md's way to turn a build's warnings into requests leaves out those that aren't requests.
printf 'Cell\t1\tYale\n' | "$PROGRAM" withdraw first.lcr -
printf 'Cell\t2\t2\n' >> promised
"$PROGRAM" build held --minimum 0 --promises promised --out first.lcr 2> warnings
grep -q 'promised:2: covers no listed volume' warnings
grep -q 'minimums lowered: 1, first "Cell" 3' warnings
cut -s -f 2- warnings | "$PROGRAM" cancel first.lcr - > cancelled
printf 'Cell\t1\tYale\tcancelled\n' | diff - cancelled

# A build that's written directly warns too.
"$PROGRAM" build held --minimum 0 --promises promised --out /dev/null 2> warnings
echo 'lastcopies: promised:2: covers no listed volume' | diff - warnings

# If it stops partway, it says so, unless there's no file that could have changed.
seq -f 'Journal %g	1	Yale' 500 > long
(
  trap '' XFSZ
  ulimit -f 2
  refused 'too large, and the register may have changed$' long --minimum 1 --out /dev/stdout > part.lcr
)
refused '/dev/full: the disk is full$' long --minimum 1 --out /dev/full
