# Notes

## Rules that must always hold
1. The approved withdrawals, taken together, never leave a volume below its minimum, however many runs of `withdraw` there are, even at once. A volume that's already below it loses nothing.
2. Earlier requests get priority: a request is only refused for lack of copies if those approved before it have used up the spare ones.
3. Every owner list reads back exactly, less the copies that are recorded as withdrawn.
4. Rebuilding an owner list never follows more links than the chosen depth limit.
5. No volume is given a lower minimum than was promised for it, even by an exception. No exception changes the minimum of a volume that it doesn't cover.
6. With a list of members, nobody but a member is ever counted as a copy.
7. A damaged register is refused, and a build replaces nothing but a sound register or an empty file. A build that's refused leaves every file as it was, and one whose save fails has left the register as it was, or says that it may have changed.
8. Until it's cancelled, a recorded withdrawal is never lost, and its copy is never counted.
9. `withdraw` never prints an approval that isn't saved.
10. Commands that change one register at the same time act as if they'd run one after another. A crash leaves all of a command's changes or none.
11. No build lowers a volume's minimum in the register that it replaces without saying so, unless it's killed first.

## Other rules

### Input
- Blank lines and CR LF endings are accepted, and so is a byte-order mark at the start of any line, since files may have been joined. There are no headers or comments. A build's input that has only blank lines is empty. Requests may be empty.
- Volume numbers, minimums and the depth limit are whole numbers from 0 to 4,294,967,295. `--minimum` has to be given. At depth 0, every set is stored whole.
- A library is one copy of a volume, however often it's listed. The order of the input lines makes no difference to the register.
- An option that's given twice is refused, so several files of promises, or of exceptions, have to be joined into one.
- A build is refused if one file is given as two of the holdings, the promises, the exceptions and the output. That includes a file that standard input is redirected from.
- A build reads the members, then the holdings in the order given, then the promises and then the exceptions, and reports in that order. Each wrong name gets one line on standard error. Any other bad line stops the reading, and is reported after the names found so far.

### Names
- Names are UTF-8 with no control character or byte-order mark, and are matched exactly once the ASCII spaces around them are dropped. They're listed in the order of their bytes. A name that has only spaces, invisible characters or quotation marks is empty, and is refused.
- A library's name has no comma, even between quotes. One that starts with `"` and doesn't close it is refused, since it's a piece of a spreadsheet's cell.
- Two spellings of one name are never merged, so two journals whose titles differ only in how they were typed need a qualifier. In comparing spellings, apostrophes and quotation marks are the characters with Unicode's Quotation_Mark property, U+0060, 00B4, 02B9–02BF, 02EE, 055A, 05F3, 05F4, 07F4, 07F5, 2032, 2035, 275B–2760, 276E, 276F, A78B, A78C and 1F676–1F678, and Unicode's other forms of those.
- An owner is only digits if it has nothing but 0 to 9. With no list of members, such an owner stops the reading, since it may be a promise's minimum.
- A list of members may repeat a name. It's refused if it has two spellings of one, or a name that holdings couldn't have, apart from one of digits. An owner has to match the list exactly, and a member's spelling is the one on the list, even if the holdings have another first. A member that holds nothing isn't in the register.
- Only a build refuses these things. A register that's empty, or that has two spellings of a name or a library of digits, still answers.

### Requests and records
- `withdraw` and `cancel` read all their lines before they wait for their turn. If any line can't be read, they and `check` decide nothing.
- A request for an unknown volume or library is refused, and the others are still decided. One for a recorded copy is refused even if the record is done.
- Which titles, volumes and libraries are known, and all that `stats` counts, come from the latest build alone. `withdrawals` exits with 1 only for a library that's unknown and has no record, whether pending or done.
- The consortium's run of a title goes from its first listed volume to its last. A library's run goes from the first that it holds to the last.
- A build only looks for the names that pending records would lose once its inputs have no other mistake. Each gets one line, titles first. A done record guards no name, since a title or a library that's gone for good mustn't block every later build.

### Saving and warnings
- A build refuses an output file that it can't read, and doesn't read a device or a pipe. A file that `-o /dev/stdout` or `-o /dev/fd/N` leads to has to be empty. It's written in place, so a register there could neither wait its turn nor survive a crash.
- If a save fails, the command prints no verdict, and looks at the register again. If that has changed, even by another run, or if the disk no longer answers, the error ends with `and the register may have changed`. The save isn't undone, since that could lose another run's records. After any other failure or refusal, a build prints no warning.
- A build warns first of the promises and then the exceptions that cover no listed volume, then of the lowered minimums, and then of the pending records, whether or not an earlier build named them. Each of those last is a message, a tab and the request. A tab in a file's name is escaped.
- A minimum counts as lowered whatever the reason, and even if nobody holds the volume. A volume that was renumbered, or whose title was respelled, doesn't count.
