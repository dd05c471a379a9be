# Reviews

## 2027-01-07, of commit 4a655b8

### Bug: some apostrophes and quotation marks make a second title or library
NOTES.md says that a build is refused if two titles, or two libraries' names, differ only in apostrophes and quotation marks. With some marks it succeeds in silence, and `withdraw` then approves a copy that's needed.

**A title loses its promise,** and `--members` doesn't help, since it lists no titles.

    $ printf 'Zeitschrift «Merkur»\t1\tBrown,Duke,Yale\nZeitschrift ‹Merkur›\t2\tBrown,Duke,Yale\n' > held
    $ printf 'Zeitschrift «Merkur»\t*\t3\n' > promised
    $ lastcopies build held --minimum 1 --promises promised -o first.lcr
    $ printf 'Zeitschrift ‹Merkur›\t2\tYale\n' | lastcopies withdraw first.lcr -
    Zeitschrift ‹Merkur›	2	Yale	approved

The build should exit with 2 and report line 2, as it does if that line has `“Merkur”`. It exits with 0, and volume 2 is left with two of the three copies that were promised.

**One library counts as two copies,** if there's no list of members.

    $ printf 'Cell\t1\tDuke,Bibliothek «Sihl»\nCell\t1\tBibliothek ‹Sihl›\n' > held
    $ lastcopies build held --minimum 2 -o second.lcr
    $ printf 'Cell\t1\tDuke\n' | lastcopies withdraw second.lcr -
    Cell	1	Duke	approved

This build should be refused too. It exits with 0, `who` says `3 copies, minimum 2`, and the approval leaves one real copy.

The same happens with `"` and the Hebrew gershayim (U+05F4) in `רמב"ם`, and with `Gor'kii` and `Gorʹkii` (U+02B9), which is how catalogues romanize Russian. A build also accepts these beside `'`: U+02BA, U+02BD to U+02BF, U+02EE, U+055A, U+05F3, U+07F4, U+07F5, U+2035, U+275B to U+2760, U+276E, U+276F, U+2E42, U+300C, U+300D, U+301D to U+301F, U+A78C and U+1F676 to U+1F678.

I found no other bug.

### For the owner to decide
I saw each of these, and none gives a message. README.md or NOTES.md names or allows the first six.

1. **A build to a new or emptied file forgets the withdrawals.** Brown, Duke and Yale hold a volume whose minimum is 2, and Yale withdraws. After `build … -o /dev/stdout > register`, Duke is approved too. Should a build with no old register need an option that says so?
2. **A respelled library gets its withdrawn copy back.** With the same record, the holdings change to `Yale Univ`, and the list of members has both names. The build succeeds, and Duke is approved. So it is if one build lacks Yale's export, which makes the record done, and the next one has `YALE`. Should a name that looks like a record's name be reported?
3. **A build that forgets `--promises` drops them all.** A request that was refused for a minimum of 3 is then approved. Should a build say how many minimums it has lowered?
4. **A file that's cut short is accepted.** An exception of 12 that's cut to 1 lets copies go. Should a last line with no ending get a warning?
5. **If members are numbered, a second file of exceptions is read as holdings.** With members `1`, `2` and `3`, and `Cell⇥1⇥3` in e2, `--exceptions e1 e2` gives library 3 a copy of Cell 1, and a needed copy is then approved. A file of requests among the holdings, as from `*.tsv`, adds copies likewise, whatever the names are.
6. **An exception below a promise does nothing.** That keeps the copies, and is the open question in NOTES.md.
7. **Two hard links to a register become two registers** at the first save, and each then gives away the same spare copy. Symbolic links work.
8. **Some near spellings are taken as two names,** and NOTES.md could be read as refusing them: `A - B` and `A-B`, `l' École` and `l'École`, `A--B` and `A—B`, `Bucureşti` and `București`, and the two ways to type the tie in a romanized `ts` (U+0361, or U+FE20 and U+FE21). The harm is that of the bug above.

### What I tried, and found right
- 2,052 random histories of 12 builds, checks, withdrawals and cancellations each, against a model of my own. They had overlapping promises and exceptions, members, volumes and minimums up to 4,294,967,295, five depth limits, CR LF and byte-order marks. `who`, `gaps`, `dump`, `withdrawals` and the build's warnings were compared at each step.
- Bad lines of exceptions, and exceptions that were empty, piped, repeated, or linked to another input or the output.
- 100 rounds of 12 withdrawals and 3 builds at once, by the register's name and through symbolic links, with 145 runs killed. No printed approval was lost, and no volume went below its minimum.
- A register cut at each length, and with each byte changed. `dump`, `withdraw` and `build` refused all 829, and left them alone.
- A register reached through /dev/fd and /proc, closed standard streams, the same holdings twice, and `withdrawals` piped into `cancel`.
- Every upper and lower case pair as two spellings, and 1.1 million different characters in titles, through a build's warnings and back into `cancel`.
- test/scale.py with 5 million volumes and 1.5 million records, and builds at depths 0 and 4,294,967,295. No command took 5 s.

I didn't try a full disk, a power cut, or a register that several users share.

## 2027-01-07, a second review, of commit 7f3ab1c
The code is the same as in the review above, so its bug and its questions are still open.

### Bug 1: a build takes minutes if the lines list their owners in varying orders
Nothing asks for the owners to be in order, and a database's export often doesn't sort them.

    $ cat > gen.py <<'END'
    import random, sys
    random.seed(1)
    owners = "Brown Chicago Columbia Cornell Dartmouth Duke Harvard MIT Penn Princeton Stanford Yale".split()
    for i in range(int(sys.argv[1])):
        if sys.argv[2] == "mixed": random.shuffle(owners)
        print(f"Journal {i // 50}\t{i % 50 + 1}\t{','.join(owners)}")
    END
    $ python3 gen.py 400000 sorted > sorted
    $ python3 gen.py 400000 mixed > mixed
    $ time lastcopies build sorted --minimum 3 -o sorted.lcr
    $ time lastcopies build mixed --minimum 3 -o mixed.lcr

| Volumes | Sorted | Mixed |
|-|-|-|
| 50,000 | 0.01 s | 4.6 s |
| 100,000 | 0.01 s | 19 s |
| 200,000 | 0.02 s | 75 s |
| 400,000 | 0.04 s | 310 s |

Both should take seconds at most: they save the same bytes, and README.md gives 7 s for 5 million volumes. Twice the volumes take four times as long, so at that rate 2 million would take two hours.

An ordinary export does it too. I gave each of those 12 libraries a random 90% of 500,000 volumes, put the copies into SQLite in random order, and exported `select title, volume, group_concat(library) … group by title, volume`. That took 292 s to build, and 0.2 s once each line's owners were sorted.

### Bug 2: a build can report failure after replacing the register, and not say so
Rule 6 in NOTES.md says that a build that fails leaves the old register as it was. That's false if the disk fails at the last step of the save, which strace brings about here. `ENOSPC` does the same as `EIO`.

    $ printf 'Cell\t1\tBrown,Duke,Yale\n' > held
    $ lastcopies build held --minimum 3 -o shared.lcr
    $ strace -o /dev/null -e inject=fsync:error=EIO:when=2 lastcopies build held --minimum 2 -o shared.lcr
    lastcopies: shared.lcr: the system reported an error
    $ printf 'Cell\t1\tYale\n' | lastcopies withdraw shared.lcr -
    Cell	1	Yale	approved

The minimum should still be 3, or else the build should say that the register may have changed, as `withdraw` and `cancel` do. README.md and NOTES.md allow this case only for those two. The build exits with 2 and the same message as when it has changed nothing, yet its lower minimum is in force.

Such a build also loses its warnings. Run it again under strace with `--minimum 3`: the volume is then below its minimum, and Yale's pending withdrawal isn't named.

### For the owner to decide
I saw each of these, and none gives a message. They're numbered on from the list above.

9. **A renumbered volume gets its withdrawn copy back.** Brown, Duke and Yale hold Cell 1, whose minimum is 2, and Yale withdraws. The next holdings call that volume 1974. The build succeeds, and Duke is approved too. A pending record guards its title and its library. Should it guard its volume?
10. **A promise that covers no listed volume does nothing.** With `Cell⇥1974-1980⇥3`, and holdings that number the volumes from 1, Cell goes down to the general minimum. NOTES.md allows it. Should it get a warning?
11. **A build from the register's own dump makes every record done.** After `dump shared.lcr | build - --minimum 3 -o shared.lcr`, which is a natural way to raise the minimum, `withdrawals --pending` is empty. A withdrawal that could still have been stopped isn't named, though its volume is now below its minimum.
12. **A letter from another alphabet makes a second title.** `Сell` with a Cyrillic `С` is without the promise for `Cell`, and a promised copy is approved.
13. **A request that's cut short can name another library.** If the last line's `Penn State` is cut to `Penn`, Penn's copy is recorded as withdrawn. README.md's warning only has examples from a build.
14. **Without `--members`, stray text counts as copies,** as README.md warns. `University of California, Berkeley`, `none`, and `Duke;Yale` beside lines for Duke and for Yale each let a needed copy go. Should the list be required?
15. **Two runs of `check` each print `approved` for the same spare copy,** as README.md warns. A saved answer doesn't show whether `check` or `withdraw` printed it. Should their words differ?

### What I tried, and found right
- 855 runs of `build`, `withdraw` and `cancel`, with each file system call in turn failing with `EIO`, `ENOSPC` or `EINVAL`, and `withdraw` under a limit on file size. The register was always the old one or the new one, and no verdict was printed unless it was saved.
- Other shapes of large input: 2 million titles, one title with 2 million volumes and 400,000 promises, 5 million lines of one copy each in random order, 5,000 libraries, and a long chain of sets at depth 1,000. With up to 2 million records, only one command took over 4 s. That was `withdrawals --pending`, at 75 s with 4,750 owners to a volume. I don't count it, since with a likelier 190 it takes 3.5 s.
- 5,000 files of holdings in one build, with only 64 open files allowed.
- Registers with very long, non-UTF-8 or shell-like names, behind a dangling or looping link, and in /dev/shm. A save keeps the file's mode.
- Titles and libraries that look like options, other ways to write options and numbers, standard input given twice, and a register given as holdings or requests.
- Holdings in UTF-16, or with bare CR endings, a header, trailing NULs or two lines run together. Each is refused.

I didn't try a power cut, or a register that several users share.
