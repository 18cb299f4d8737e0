# Notes

## Open questions
- **Should a half be read before a scale in all the ways that a quarter is?** Only "half a million"
  is, so "a half-million" and "half of a million" are published for 502,000. Reading them would also
  hold "two and a half million" for that figure.
- **Should signs such as ⅓ and ⅛ be read?** Only ¼, ½ and ¾ are, so "4⅛" and "4 ⅛" both count as 4.

## Rules that must always hold
1. No page goes public before the latest release time of all the figures in it.
2. What goes public is exactly what was checked, whole, and never half of a draft.
3. Nothing is published while the register can't be read, or on the word of an out-of-date one.
4. Rounding a figure, or writing it with other separators, doesn't get it past the gate, even when
   the rounding carries into the next unit.
5. A held page has a note that shows the match, and goes out by itself when its time comes.
6. A public page that contains an unreleased figure raises a warning.
7. The register and the notes, which show the figures, never end up in the public folder.
8. With one of the figure's words beside it, a rounding that's held in one spelling is held in the
   others: "1,000,000", "one million", "1 million" and "1m". The limit is that one digit in another
   unit is no match, so "$1 billion" passes for a figure that's listed in millions as 1,234.5.
9. A short number, with fewer than four of a figure's digits, needs one of the figure's words. A
   figure that's listed with no words never needs any.
10. A file that can't be searched waits until every figure in the register is out.
11. A warning never takes a page down. The gate removes nothing from the public folder.
12. A page that has the exact figure is held, also when the register lists it rounded to two digits
    or more, with zeros or with a scale word. The need for a word in README.md's table still applies.

## Other rules
- A number matches if it's the figure rounded to the nearest or cut off, or if it's more precise and
  the figure is such a rounding of it. Signs are ignored. Digits after the eighteenth are too.
- A value that has decimals is exact to its last place, even if that's a zero. So `1.20 million` and
  `86,000.0` aren't tried as rounded any further.
- The coarsest rounding that counts is to the first digit. If that rounds up to ten, the round number
  counts too, as one shared digit. So "1 million" matches 950,000 to 999,999, and not 949,999. Only a
  number below 1 is rounded one place further, as 0.6 is to 1 and 0.04 to 0.0.
- A number that can be read in several ways matches if any reading does. So "5,120" also counts as 5.
- Before a scale word, a quarter and three quarters are 0.25 and 0.75, with or without "of a" and
  hyphens. "One quarter" and a bare "quarter" count too. After a whole number, in words or digits,
  and "and", they add .25 and .75, as a half adds .5. Elsewhere a quarter isn't a number.
- "4 ½" is read as 4½, and also as two numbers. So are ¼ and ¾, after any space but the edge of a
  cell or a block.
- One digit inside a tag, as in `colspan=5`, isn't a match, unless rule 8 makes it one, as it does
  `href="1m-visitors.html"` for 982,938. One in a description such as `alt` is, and so is one in any
  attribute whose name ends in `value`, in capitals or not, such as SDMX's `OBS_VALUE`.
- A word in a tag, a comment or a script is near a number beside it in the page, and the other way
  round. A word that has a number in it, such as M2, isn't near if it's in a class or a link.
- A page that's quoted in another file is searched as a page, down to two layers of quoting.
- A text file waits as a picture does if it has control characters, a base64 data URL, or a part
  that's labeled as base64 or quoted-printable, as in a saved mail.
- A run of base64 characters counts both as the file has it and with its escapes undone, since JSON
  may write `/` as `\/`. A tag or a line break ends it.
- A note shows one match for each figure, the one that shares most digits with it.
- A draft is checked once it has been unchanged for a second and nobody has it open for writing. If
  it's another user's and the gate isn't root, a writer who began before the gate started isn't seen,
  and one whose file is renamed isn't seen until it writes again.
- Names that begin with `.` or `~$`, look like `#name#`, or end in `~`, `.tmp`, `.part`, `.filepart`
  or `.crdownload` aren't drafts, and nor is anything in a folder with such a name.
- Links, pipes and devices are never followed or published. They get a note.
- While a draft is held, the earlier public page stays up. Removing a draft leaves its page.
- A clear draft replaces its public page even if that was edited or removed by hand. To take a page
  down for good, remove its draft too.
- A draft that's the same as its public page isn't held. If it has a figure, it gets a warning.
- Removing a figure from the register releases it at once.
- The register is read just before each save. A figure that's listed during the save itself comes too
  late to hold the page, and raises a warning.
- A warning lasts until the page is mended or removed, or the figure is released. It stays while the
  page or its folder can't be read.
- A note's name leaves out `.txt` if there's no room for it. Two pages that then get the same name
  share one note.
- A note that can't be saved is logged, and tried again in each round. That happens if a page `a` and
  a page in a folder `a.txt` both need one.
- A register that's a pipe or a device counts as unreadable.
- While the register is unreadable, notes and warnings stay as they were.
- A page that can't be read or written is tried again within 20 seconds. A change that the kernel
  doesn't report, as on a network disk, is noticed within 10 if it alters the file's size or time.
- Notes are made so that only the gate's user and group can read them. The log has the names of
  pages and figures, and adds no values or excerpts to them.
- The gate removes any file in held/ or warnings/ that isn't a current note.
- Only one gate may publish to a public folder.
- A local release time that a change of Fiji's clocks makes ambiguous means the later moment.
