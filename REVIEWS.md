# Reviews

## 2027-01-07, of commit 4a655b8

### Bug: some apostrophes and quotation marks make a second title or library
NOTES.md says that a build is refused if two titles, or two libraries' names, differ only in apostrophes and quotation marks. With some marks it succeeds in silence, and `withdraw` then approves a copy that's needed.

**A title loses its promise,** and `--members` doesn't help, since it lists no titles.

    $ printf 'Zeitschrift «Merkur»\t1\tBrown,Duke,Yale\nZeitschrift ‹Merkur›\t2\tBrown,Duke,Yale\n' > held
    $ printf 'Zeitschrift «Merkur»\t*\t3\n' > promised
    $ lastcopies build held --minimum 1 --promises promised -o first.lcr
    $ printf 'Zeitschrift ‹Merkur›\t2\tYale\n' | lastcopies withdraw first.lcr -
    Zeitschrift ‹Merkur›	2	Yale	approved

The build should exit with 2 and report line 2, as it does if that line has `“Merkur”`. It exits with 0, and volume 2 is left with two of the three copies that were promised.

**One library counts as two copies,** if there's no list of members.

    $ printf 'Cell\t1\tDuke,Bibliothek «Sihl»\nCell\t1\tBibliothek ‹Sihl›\n' > held
    $ lastcopies build held --minimum 2 -o second.lcr
    $ printf 'Cell\t1\tDuke\n' | lastcopies withdraw second.lcr -
    Cell	1	Duke	approved

This build should be refused too. It exits with 0, `who` says `3 copies, minimum 2`, and the approval leaves one real copy.

The same happens with `"` and the Hebrew gershayim (U+05F4) in `רמב"ם`, and with `Gor'kii` and `Gorʹkii` (U+02B9), which is how catalogues romanize Russian. A build also accepts these beside `'`: U+02BA, U+02BD to U+02BF, U+02EE, U+055A, U+05F3, U+07F4, U+07F5, U+2035, U+275B to U+2760, U+276E, U+276F, U+2E42, U+300C, U+300D, U+301D to U+301F, U+A78C and U+1F676 to U+1F678.

I found no other bug.

### For the owner to decide
I saw each of these, and none gives a message. README.md or NOTES.md names or allows the first six.

1. **A build to a new or emptied file forgets the withdrawals.** Brown, Duke and Yale hold a volume whose minimum is 2, and Yale withdraws. After `build … -o /dev/stdout > register`, Duke is approved too. Should a build with no old register need an option that says so?
2. **A respelled library gets its withdrawn copy back.** With the same record, the holdings change to `Yale Univ`, and the list of members has both names. The build succeeds, and Duke is approved. So it is if one build lacks Yale's export, which makes the record done, and the next one has `YALE`. Should a name that looks like a record's name be reported?
3. **A build that forgets `--promises` drops them all.** A request that was refused for a minimum of 3 is then approved. Should a build say how many minimums it has lowered?
4. **A file that's cut short is accepted.** An exception of 12 that's cut to 1 lets copies go. Should a last line with no ending get a warning?
5. **If members are numbered, a second file of exceptions is read as holdings.** With members `1`, `2` and `3`, and `Cell⇥1⇥3` in e2, `--exceptions e1 e2` gives library 3 a copy of Cell 1, and a needed copy is then approved. A file of requests among the holdings, as from `*.tsv`, adds copies likewise, whatever the names are.
6. **An exception below a promise does nothing.** That keeps the copies, and is the open question in NOTES.md.
7. **Two hard links to a register become two registers** at the first save, and each then gives away the same spare copy. Symbolic links work.
8. **Some near spellings are taken as two names,** and NOTES.md could be read as refusing them: `A - B` and `A-B`, `l' École` and `l'École`, `A--B` and `A—B`, `Bucureşti` and `București`, and the two ways to type the tie in a romanized `ts` (U+0361, or U+FE20 and U+FE21). The harm is that of the bug above.

### What I tried, and found right
- 2,052 random histories of 12 builds, checks, withdrawals and cancellations each, against a model of my own. They had overlapping promises and exceptions, members, volumes and minimums up to 4,294,967,295, five depth limits, CR LF and byte-order marks. `who`, `gaps`, `dump`, `withdrawals` and the build's warnings were compared at each step.
- Bad lines of exceptions, and exceptions that were empty, piped, repeated, or linked to another input or the output.
- 100 rounds of 12 withdrawals and 3 builds at once, by the register's name and through symbolic links, with 145 runs killed. No printed approval was lost, and no volume went below its minimum.
- A register cut at each length, and with each byte changed. `dump`, `withdraw` and `build` refused all 829, and left them alone.
- A register reached through /dev/fd and /proc, closed standard streams, the same holdings twice, and `withdrawals` piped into `cancel`.
- Every upper and lower case pair as two spellings, and 1.1 million different characters in titles, through a build's warnings and back into `cancel`.
- test/scale.py with 5 million volumes and 1.5 million records, and builds at depths 0 and 4,294,967,295. No command took 5 s.

I didn't try a full disk, a power cut, or a register that several users share.
