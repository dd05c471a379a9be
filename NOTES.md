# Notes

## Open questions about the spec
- **Should a build warn of volumes that it no longer lists?** It only compares the minimums of volumes that both registers list. So if one build lacks a volume, and the next has it again without its promise, neither says that its minimum was lowered.

## Rules that must always hold
1. The approved withdrawals, taken together, never leave a volume below its minimum, however many runs of `withdraw` there are, even at once. A volume that's already below it loses nothing.
2. Earlier requests get priority: a request is only refused for lack of copies if those approved before it have used up the spare ones.
3. Every owner list reads back exactly, less the copies that are recorded as withdrawn.
4. Rebuilding an owner list never follows more links than the chosen depth limit.
5. No volume is given a lower minimum than was promised for it, even by an exception.
6. A damaged register is refused, even as a build's output, and a build that exits with 2 has left the register as it was, or says that it may have changed.
7. With a list of members, nobody but a member is ever counted as a copy.
8. A build never replaces a file that has something other than a register in it.
9. A build that's refused leaves every file as it was.
10. Until it's cancelled, a recorded withdrawal is never lost, and its copy is never counted.
11. `withdraw` never prints an approval that isn't saved.
12. Commands that change one register at the same time act as if they'd run one after another. A crash leaves all of a command's changes or none.
13. A volume that no exception covers has the minimum that it would have with no exceptions at all.
14. A build that's accepted saves the same bytes as it did in earlier versions. Without `--exceptions`, that includes those from before there was such an option.
15. No build lowers a volume's minimum in the register that it replaces without saying so, unless it's killed first.

## Other rules
- A library is one copy of a volume, however often it's listed.
- There's one general minimum for the whole consortium, which has to be given. For a volume that exceptions cover, the highest of them takes its place, whether that's higher or lower, down to 0. The highest promise that covers a volume then raises its minimum, and never lowers it.
- Promises and exceptions apply only to the build that's given them.
- `check` changes nothing, so for it "taken together" means the records and the requests in one file. Two files that are only checked can each be given the same spare copy.
- `withdraw` decides, prints and exits as `check` does, and records each approved line, even if others are refused. `cancel` removes the record that each line names, in order, and refuses a line that has none.
- `withdraw` and `cancel` read all their lines before they wait for their turn, and print only after saving. If a line can't be read or the save fails, they print no verdict, change nothing and exit with 2. If only the printing fails, the changes stay. So do those of a save whose disk fails at the last step, with the new file in place, since undoing it could lose another run's records. The message says so in both cases.
- A record names a title, a volume and a library. It's pending if the latest build's holdings list that copy, and is otherwise done.
- A request for a recorded copy, pending or done, is refused with `it's already withdrawn`, ahead of every other reason.
- Which titles, volumes and libraries are known, and all that `stats` counts, come from the latest build alone. Records neither add to them nor take from them.
- `withdrawals` exits with 1 only for a library that's unknown and has no record, whether pending or done.
- A build keeps all the records of the register that it replaces. One to a new or empty file has none.
- A build is refused if a record that's pending in the old register has a title that the new holdings lack, or a library that's in neither those holdings nor the list of members. Each such name gets one line, titles first. They're only looked for once the inputs have no other mistake. A done record guards no name, since a title or a library that's gone for good mustn't block every later build.
- After it has saved, a build names each pending record of every volume that's below its minimum, on standard error, whether or not an earlier build did. Each line is a message, a tab and the request.
- A build's warnings go to standard error after the save, and a refused build prints none. The promises and then the exceptions that cover no listed volume come first, then the lowered minimums, and then the pending records. Only those last have a tab: one in a file's name is escaped.
- If a save fails, the command looks at the register again. If that has changed, even by another run or by part of a write to `-o /dev/stdout`, or if the disk no longer answers, the error ends with `and the register may have changed`. A build then prints its warnings before that error. After any other failure it prints none.
- A minimum counts as lowered whatever the reason, and even if nobody holds the volume. A volume that only one of the two registers lists doesn't count, so neither does one that was renumbered or whose title was respelled.
- Names are UTF-8 with no control characters, and are matched exactly once the ASCII spaces around them are dropped. A library's name has no comma.
- A build is refused if two titles, or two libraries' names, differ only in case, the kind or number of spaces, invisible characters, apostrophes and quotation marks, the kind of dash, or how a letter or an accent was typed. One library would count as two copies, and half of a title would be without its promises. They aren't merged, so two journals whose titles differ only like that need a qualifier.
- Apostrophes and quotation marks are the characters with Unicode's Quotation_Mark property, U+0060, 00B4, 02B9–02BF, 02EE, 055A, 05F3, 05F4, 07F4, 07F5, 2032, 2035, 275B–2760, 276E, 276F, A78B, A78C and 1F676–1F678, and Unicode's other forms of those. A register that already has two spellings of a name still answers for each.
- A name that has only spaces, invisible characters or quotation marks is empty, and is refused.
- Quotes don't protect a comma. A library's name that starts with `"` and doesn't close it is refused, since it's a piece of a spreadsheet's cell.
- An owner whose name has only the digits 0 to 9 is refused unless it's on the list of members, since it may be a promise's minimum. With no list, it stops the reading. A register that already has one still answers.
- A list of members has one library's name on each line, and may repeat one. It's refused if it has two spellings of one name, or a name that holdings couldn't have, apart from one of digits.
- With a list, every owner has to match a name on it exactly. The list only checks: a member that holds nothing isn't in the register, whose bytes are the same as without the list.
- One build reports every owner that isn't on the list, and every further spelling of a library or a title, in the list or the holdings. Each such name gets one line on standard error, with the file and line where it first appears. A member's spelling is the one on the list, even if the holdings have another first.
- A build reads the members, then the holdings in the order given, then the promises and then the exceptions, and reports in that order. Any other bad line stops the reading, and is reported after the names found so far.
- A build is refused if a promise or an exception names a title that isn't in the holdings, since a misspelling would leave the real title with the wrong minimum. Either may cover volumes that aren't listed.
- A build is refused if one file is given as two of the holdings, the promises, the exceptions and the output. That includes a file that standard input is redirected from.
- A build replaces a file only if it's empty or is a sound register. It refuses any other file, and one that it can't read. A device or a pipe isn't read.
- A file that `-o /dev/stdout` or `-o /dev/fd/N` leads to has to be empty. It's written in place, so a register there could neither wait its turn nor survive a crash.
- A build is refused if any one of its inputs is empty or has only blank lines. Requests may be empty, and an empty register that an earlier version built still answers.
- An option that's given twice is refused. Several files of promises, or of exceptions, have to be joined into one.
- Volume numbers, minimums and the depth limit are whole numbers from 0 to 4,294,967,295. At depth 0, every set is stored whole.
- Blank lines and CR LF endings are accepted, and so is a byte-order mark at the start of any line, since files may have been joined. One inside a name is refused. There are no headers or comments, and the last line needs no line ending.
- A holdings line with no owners records a volume that exists but that nobody holds.
- A run is one title's volumes, and is either the consortium's or one library's. The consortium's run goes from a title's first listed volume to its last. A library's run goes from the first that it holds to the last.
- A request for an unknown volume or library is refused, and so is a repeat of one that was approved on an earlier line. The other requests are still decided.
- If any line of a requests file can't be read, nothing is decided.
- Titles and libraries are listed in the order of their bytes. The order of the input lines makes no difference to the register.
