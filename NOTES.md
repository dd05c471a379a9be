# Notes

## Open questions about the spec
- **Does an approval change the register?** It doesn't: the spec only says that the command reports. So "taken together" means the requests in one file. Two files that are checked separately can each be given the same spare copy. Keep every approved request at the top of the file until the register has been rebuilt without those copies.
- **Should a build take a list of the member libraries?** It has none, so any name in the owners field counts as a copy. "Yale" and "Yale Univ" are two, and so is an unquoted "UC, Berkeley". A placeholder such as "none" is one, and so is each minimum in a file of promises that's only given as holdings. A list would refuse them all.
- **Should input that may have been cut short be refused?** It isn't. The last line needs no line ending, so a promise of 12 that's cut to 1 is accepted. Empty holdings make an empty register, so if the command that's piped into a build fails, that replaces the old one.
- **Should a build replace a file that isn't a register?** It does, unless it can tell that the file is an input. `cat held | lastcopies build - -o held` loses the holdings, and `-o *.tsv` loses the first file.
- **Can a library count for two copies of a volume?** No. The spec stores sets of owners, so each owner is one copy, however often it's listed. That can only refuse too much.
- **Where does a volume's minimum come from?** From one minimum for the whole consortium, which has to be given, and from promises that raise it for some volumes. Where several apply, the highest wins.
- **Are "Cell" and "CELL" one title?** They may be, so a build that has both is refused, since a promise for one wouldn't cover the other. Two journals whose titles differ only like that need a qualifier, as two with the same title do. The alternative is to merge them.
- **Whose runs have gaps?** Either the consortium's or one library's. A run is one title's volumes, which are numbered with whole numbers.

## Rules that must always hold
1. The approved withdrawals, taken together, never leave a volume below its minimum. A volume that's already below it loses nothing.
2. Earlier requests get priority: a request is only refused for lack of copies if those approved before it have used up the spare ones.
3. Every owner list reads back exactly.
4. Rebuilding an owner list never follows more links than the chosen depth limit.
5. No volume is given a lower minimum than was promised for it.
6. A damaged register is refused, and a build that fails leaves the old register as it was.

## Other rules
- Names are UTF-8 with no control characters, and are matched exactly once the ASCII spaces around them are dropped. A library's name has no comma.
- A build is refused if two titles, or two libraries' names, differ only in case, the kind or number of spaces, invisible characters, apostrophes and quotation marks, the kind of dash, or how a letter or an accent was typed. One library would count as two copies, and half of a title would be without its promises.
- A name that has only spaces, invisible characters or quotation marks is empty, and is refused.
- Quotes don't protect a comma. A library's name that starts with `"` and doesn't close it is refused, since it's a piece of a spreadsheet's cell.
- A build is refused if a promise names a title that isn't in the holdings, since a misspelling would leave the real title unprotected. A promise may cover volumes that aren't listed.
- A build is refused if one file is given as two of the holdings, the promises and the output. That includes a file that standard input is redirected from.
- An option that's given twice is refused. Several files of promises have to be joined into one.
- Volume numbers, minimums and the depth limit are whole numbers from 0 to 4,294,967,295. At depth 0, every set is stored whole.
- Blank lines and CR LF endings are accepted, and so is a byte-order mark at the start of any line, since files may have been joined. One inside a name is refused. There are no headers or comments.
- A holdings line with no owners records a volume that exists but that nobody holds.
- The consortium's run goes from a title's first listed volume to its last. A library's run goes from the first that it holds to the last.
- A request for an unknown volume or library is refused, and so is a repeat of an approved one. The other requests are still decided.
- If any line of a requests file can't be read, nothing is decided.
- Titles and libraries are listed in the order of their bytes. The order of the input lines makes no difference to the register.
