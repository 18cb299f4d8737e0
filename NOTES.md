# Notes

## Rules that must always hold
README.md lists the known exceptions under "Limits".

1. No page goes public before the latest release time of all the figures in it that aren't signed
   off for it. A draft that can't be searched counts as having every figure in the register.
2. What goes public is exactly what was checked, whole. No part of a draft goes out while its writer
   has it open.
3. Nothing is published, not even a stand-in, while the register can't be read. Nor is anything
   published on an out-of-date register, or on a sign-off that was withdrawn before the check ended.
4. Rounding a figure or writing it another way doesn't get it past the gate, even when the rounding
   carries into the next unit. With one of the figure's words beside it, a rounding that's held in one
   spelling is held in the others: "1,000,000", "one million", "1 million" and "1m". The exact figure
   is also held when the register lists it rounded to two digits or more, with zeros or a scale word.
   README.md's table still applies, so one digit in another unit is no match.
5. A short number, with fewer than four of a figure's digits, needs one of the figure's words. A
   figure that's listed with no words never needs any.
6. A held page has a note that shows the match, and goes out by itself when its time comes.
7. A public page that contains an unreleased figure raises a warning, unless that's signed off for it.
8. The gate removes nothing from the public folder, even if a page has a warning, or its draft is held
   or removed.
9. The register, the notes and the sign-offs, which show the figures, never end up in the public
   folder.
10. A sign-off frees only the page, the bytes and the figures that its note showed, less those kept.
11. Signing writes only to the sign-offs folder, and the gate never writes there.
12. A stand-in never replaces anything that's in the public folder, or changes when its page goes out.

## Other rules

### Numbers
- A number matches if it's the figure rounded to the nearest or cut off, or if it's more precise and
  the figure is such a rounding of it. Signs are ignored. Digits after the eighteenth are too.
- The coarsest rounding that counts is to the first digit, or to the ten that it rounds up to. So
  "1 million" matches 950,000 to 999,999, and not 949,999. Only a number below 1 is rounded one place
  further, as 0.6 is to 1 and 0.04 to 0.0.
- A number that can be read in several ways matches if any reading does. So "5,120" also counts as 5,
  and "78 thousand 412" and "4 ½" each count both as one number and as two.
- After a scale word, up to three digits may carry the number on. Such parts may be mixed with ones in
  words. Decimals in them aren't read.
- ¼, ½ and ¾ join the number before them across any space but the edge of a cell or a block.
- Before a scale word, a half, a quarter and three quarters are 0.5, 0.25 and 0.75, with or without
  "of a" and hyphens. "One half", "one quarter" and a bare "half" or "quarter" count too, so "two and
  a half million" also counts as half a million. After a whole number, in words or digits, and "and",
  they add .5, .25 and .75. Elsewhere they aren't numbers, but for the 0.5 of "half a".
- With no separator beside it, only `**` joins digits. So `78*412` is two numbers.

### Pages
- One digit inside a tag, as in `colspan=5`, isn't a match, unless rule 4 makes it one, as it does
  `href="1m-visitors.html"` for 982,938. One in a description such as `alt` is, and so is one in any
  attribute whose name ends in `value`, in capitals or not, such as SDMX's `OBS_VALUE`.
- A word in a tag, a comment or a script is near a number beside it in the page, and the other way
  round. A word that has a number in it, such as M2, isn't near if it's in a class or a link.
- A style element is a style sheet if it has no tags in it, and is blank, ends with a block such as
  `{ width: 6% }`, or has no block and begins with `@`. A number in a sheet counts as one in a tag
  does. Any other is searched as text, and so is what follows an empty `<style/>` or `<script/>`.
- A page that's quoted in another file is searched down to two layers of quoting.
- A UTF-16 file is also searched with whatever looks like 8-bit text in it read as that. Chinese and
  some other scripts look so too, and now and then give a false match for one digit.
- A text file waits as a picture does if it has control characters, a base64 data URL, or a part
  that's labeled as base64 or quoted-printable, as in a saved mail.
- A run of base64 characters counts both as the file has it and with its escapes undone, since JSON
  may write `/` as `\/`. A tag or a line break ends it.

### The register
- A currency sign isn't punctuation in the register's words, so `US$` keeps it. Another sign, such as
  `%`, is a word if it stands by itself between `;`, `,` or LF. A cell of nothing but punctuation
  lists no words.
- A line break ends the row unless its cell is in quotation marks, even if it's a lone carriage return.
- A local release time that a change of Fiji's clocks makes ambiguous means the later moment.
- Removing a figure from the register releases it at once. A figure that's listed during a page's save
  comes too late to hold the page, and raises a warning.
- A register that's a pipe or a device counts as unreadable. While it's unreadable, held pages' notes
  and warnings are neither updated nor removed.

### Drafts
- Names that begin with `.` or `~$`, look like `#name#`, or end in `~`, `.tmp`, `.part`, `.filepart`
  or `.crdownload` aren't drafts, and nor is anything in a folder with such a name.
- Links, pipes and devices are never followed or published. They get a note.
- A draft is checked once it has been unchanged for a second and nobody is known to have it open for
  writing. If the gate can't tell, one with a figure gets its note and its stand-in at once, and a
  clear one has a note that its writer may not have finished.
- The 30 seconds of that wait count from the draft's modification time when the gate first checks it,
  so an old draft doesn't wait. After that, they start again when its size or time changes.
- A clear draft replaces its public page even if that was edited or removed by hand. To take a page
  down for good, remove its draft too.
- A draft that's the same as its public page isn't held. If it has a figure, it gets a warning.
- A page that can't be read or written is tried again within 20 seconds. A change that the kernel
  doesn't report, as on a network disk, is noticed within 10 if it alters the file's size or time.
- Only one gate may publish to a public folder.

### Notes, warnings and the log
- A place is shown once, by the reading that shares most digits with the figure, though a page is
  searched both with its tags and without. If the text around it differs too much between those, it
  may be shown twice. Two that have the same text around them, and that no one of those searches
  finds both of, are shown as one.
- A note lists only figures that are under embargo. So it's rewritten when one of them is released,
  and gets a new code. Moving a release time or a row doesn't change the code.
- A warning lasts until the page is mended or removed, or the figure is released. It stays while the
  page or its folder can't be read.
- A note's name leaves out `.txt` if there's no room for it. Two pages that then get the same name
  share one note.
- A note that can't be saved is logged, and tried again in each round. That happens if a page `a` and
  a page in a folder `a.txt` both need one.
- The gate removes any file in held/ or warnings/ that isn't a current note.
- Notes and sign-off records are made so that only their maker's user and group can read them. The log
  adds no values or excerpts to the names of pages and figures.

### Sign-offs
- A code still works after a colleague has signed part of its note, if the page and the register are
  as they were. The second signer is refused only if all that they'd sign is signed already.
- For a sign-off, a value has to stay as it's typed, so `78412` isn't `78,412`. Words may change their
  order, their capitals and the punctuation that's ignored. An older record, which has the words with
  their punctuation, counts while they're typed that way. Rows with the same name, value and words are
  one figure.
- Neither the gate nor `sign` makes the sign-offs folder. If it's missing, the record can't be saved.
  If the way to it can't be followed, as through a file or a locked folder, neither starts, since
  they can't tell that it's apart from the other places.
- Each name at the top of that folder is taken for a record, unless it's one that a draft couldn't
  have. So a copy of a record counts, and an editor's backup doesn't. An edited record is damaged.

### Stand-ins
- A stand-in goes up within three seconds. Stand-ins give way to pages that are due, though, so a burst
  of them can take longer. A folder or a link that has the page's name keeps its stand-in down.
- A stand-in that has to wait for a figure, or can't be saved, is logged and gets no note. Those lines
  say `--standin`, so that only one that went up is logged as "stand-in".
- The gate exits with 2 if the stand-in's file is the register, a pipe or a device.
