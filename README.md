# Figures Under Embargo
Statistics staff prepare web pages days before the figures in them may be made public. This program,
which runs on Linux, is a gate that keeps those pages back until then.

You list each confidential figure and its release time in a register, and save drafts in a staging
folder. The gate searches each draft for the figures, even rounded or written another way, and copies
clear pages to the public folder. A page that contains a figure is held, with a note that shows the
match, and goes out by itself at the release time. If a page that's already public contains one, the
gate writes a warning.

It can't catch everything. [Limits](#limits) lists the known ways in which a figure can still get out,
or a release or a warning can be late. [How far it's checked](#how-far-its-checked) says what is proved
and what is only tested.

## Try it
Build it with `stet release -o out/embargo`, and put the folder out/ on your PATH. The examples on this
page follow on from one another, so run them in order, in one `sh` or `bash` and in an empty folder.

The first makes a register and two drafts, and runs the gate for three seconds. In real use you leave
it running. It makes the notes folder itself.

```sh
mkdir staging public
cat > register.csv <<'END'
figure,value,words,release
March CPI,4.73%,inflation; consumer price,2031-04-15 10:00
Visitor arrivals,"1,234,567",visitor; tourism,2031-04-22 10:00
end of register
END
echo '<p>Bula!</p>' > staging/index.html
echo '<p>Fiji welcomed <b>1,2</b> million visitors.</p>' > staging/tourism.html

embargo --register register.csv --staging staging --public public --notes notes &
sleep 3
ls public
cat notes/held/tourism.html.txt
kill $!
```

Only index.html is public, and the note says:

```
tourism.html is held until 2031-04-22 10:00:00 Fiji time.

Figure:   Visitor arrivals (1,234,567)
Release:  2031-04-22 10:00:00 Fiji time
Found as: 1,2 million
In:       Fiji welcomed 1,2 million visitors.
```

A note or a warning shows each place where a figure was found, most shared digits first. It shows up
to 20 for a figure, and says if there are more.

The gate logs to standard error, and can be killed and started again at any moment. It exits with 2
if it can't start, and with 1 if the staging, public or notes folder is moved, or a watch fails. It
trusts the machine's clock, and needs the memory to read its largest file whole.

## Drafts that are still being written
A draft waits while its writer has it open. Linux says whether it is open if the gate is root or owns
the draft, on a local disk. Otherwise the gate goes by the writes and closes that it sees:

- A draft that's written and then closed is checked a second later, even if it's then renamed within
  staging. So to put a page there in one step, write it as `PAGE.part` and rename it.
- A writer that was seen to write, and not to close, is waited for however long it pauses.
- Where the gate can't tell, **the draft waits until it has been unchanged for 30 seconds,** even past
  a release time. That goes for one in a folder that has just been made, one that was moved in or
  begun before the gate started, and one that was touched, renamed or given a new mode while open.

## Signing off a false match
A person can record that a page gives away none of the figures in its note. That needs a fifth
option, `--signoffs FOLDER`. Carrying on from above:

```sh
mkdir -m 2770 signoffs
places='--register register.csv --staging staging --public public --notes notes --signoffs signoffs'
echo '<p>Inflation in 2019 was 4.7 per cent.</p>' > staging/old.html
embargo $places &
sleep 3
cat notes/held/old.html.txt
```

Each note that lists figures now ends with a code:

```
old.html is held until 2031-04-15 10:00:00 Fiji time.

Figure:   March CPI (4.73%)
Release:  2031-04-15 10:00:00 Fiji time
Found as: 4.7
In:       Inflation in 2019 was 4.7 per cent.

Code: 663b5545eb8b08f6c314
```

That's an old rate, so sign it off:

```sh
embargo sign old.html 663b5545eb8b08f6c314 --by Records $places
```

```
Records signed off old.html.
Signed:       March CPI
Still counts: nothing
Record:       signoffs/2027-01-07-old.html-9b53ecaf40e0ea49.txt
```

Your record will have another name, since that's made from the date and a random number. It's plain
text, with the page, its SHA-256, the figures, who signed and when. Unless the gate is busy, old.html
is public within three seconds. It has no warning, and the log says who signed.

```sh
sleep 3
cat public/old.html
```

Deleting the record withdraws the sign-off. A draft then waits again, and a page that's already public
stays up and gets its warning:

```sh
rm signoffs/*-old.html-*.txt
sleep 3
cat notes/warnings/old.html.txt
kill $!
```

- `--keep FIGURE` leaves out all figures of that name, and can be repeated. So a chart that's signed
  with `--keep 'March CPI'` waits for that figure alone. Sign-offs for one page add up.
- A warning is signed in the same way. The gate needn't be running, and several people can sign at once.
- A sign-off covers that page's name with those exact bytes, in staging or in public. It covers a
  figure while its name, value and words stay the same, even if its release time moves. It doesn't
  cover one that's listed later.
- `sign` records nothing and exits with 1 if the code fits neither the draft nor the public page, as
  they and the register are now. Read the note again, since the page or its figures have changed. It
  does the same if the register can't be read, the record can't be saved, the name is blank, a kept
  figure isn't in the note, or nothing is left to sign. It exits with 2 for a mistake in its options.
- A record that's damaged, cut short or unreadable counts for nothing. If the folder is missing or
  unreadable, no sign-off counts. signoffs.txt in the notes says so, and other pages go out as usual.
- The folder is as confidential as the notes, and anyone who may write there may sign. Give it a group
  that the signers and the gate's user share. The `2` in its mode above passes that on to each record,
  but a signer's umask has to let the group read.

## A stand-in while a new page waits
With `--standin FILE`, the link to a held page says that it's coming, and doesn't give "not found".
Carrying on from above:

```sh
echo "<p>This page isn't out yet.</p>" > soon.html
embargo $places --standin soon.html &
sleep 3
cat public/tourism.html
kill $!
```

```
<p>This page isn't out yet.</p>
```

- A draft gets one if it's held until a release time, its name ends in `.html` or `.htm`, in capitals
  or not, and nothing public has that name. The log has a line with its name and "stand-in". The draft
  stays held, with the same note and code.
- From then on it's an ordinary public page. The draft replaces it once that's clear, and it stays up
  if the draft is removed. If it's deleted while the draft is held, it's put back.
- FILE is read once, at the start, and the gate exits with 2 if it can't be. Changing it doesn't change
  the stand-ins that are up. To renew one, restart the gate and delete it. `sign` ignores the option.
- A stand-in is checked as a draft is, under the page's name. So keep figures out of both, and link to
  a logo and don't embed it. If either is a match, the stand-in waits too, and the log says until when.
  A quarter or a month can be one, as the 4 of inflation-q4.html is for 4.73%.

## The register
It's a CSV file, which a spreadsheet can save. Other columns are ignored.

| Column | What it holds |
|-|-|
| figure | A name. It's logged, so leave the value out of it |
| value | Such as `4.73%`, `-0.4`, `1,234,567` or `$1.2 billion`. List each figure with its unit |
| words | Words or phrases likely to be around it, with `;`, `,`, `/`, `\|`, a tab or any line break between them. `price` also finds "Prices", and `non food` finds "non-food" |
| release | `2031-04-15 10:00` in Fiji time, or a time with an offset, as in `2031-04-14T22:00Z` |

Quotation marks, bullets and other punctuation at either end of a word or phrase are ignored, so a
list can be pasted from a document. Take out any numbering, such as `1.` or `a)`. A cell that's empty
or only `n/a`, in capitals or not, lists no words, and its figure then needs none to match.

The last row has to be `end of register`, which shows that the file wasn't cut short. If that's
missing, or any row has a mistake, nothing is published until the register is mended.

## What counts as a match
1,234,567 is also found as `1.234.567`, `1 234 567`, `12,34,567`, `1,235,000`, `1.2m`, `1.23E+06`,
`one point two million`, `1 million 234 thousand 567`, and the `1,235` of a table in thousands. It's
found in other scripts' digits, across tags, in comments, attributes, scripts and the file's name, and
in a page that's quoted in a feed or a JSON file. A rounding may carry into the next unit, so 982,938
is found as `1 million`, and `$1 billion` as `$987.6 million`. Each of those shares one digit. Halves
and quarters are read if they're in words or are one sign, as in `4 ½`, `four and a quarter`,
`a half-million` and `a quarter of a million`.

Digits may also be parted by an Arabic comma, by LaTeX's `\,`, `\;`, `\:`, `\ `, `~`, `{,}` or `{.}`,
or by RTF's `\~`. Markdown's marks for bold, italics and code are passed over beside a separator, as
in `78,**412**`.

A value that has no decimals and ends in zeros may have been rounded. So it's also tried as rounded
at its last digit that isn't zero, keeping at least two digits. 86,000 also matches all that
`86 thousand` does, such as 85,712, and 5,000 all that `5.0 thousand` does.

A percentage is also tried as a fraction, so 4.73% is found as 0.0473. The other way round, a value
below 1 that has no `%` and no scale is also tried at a hundred times its size. Each is another unit.

The fewer digits a number shares with a figure, the more it needs one of the figure's words:

| Shared digits | In the register's unit | In another unit: thousands, millions, billions, a fraction or a percentage |
|-|-|-|
| 5 or more | needs no word | needs no word |
| 4 | needs no word | a word on the page |
| 2 or 3 | a word on the page | a word on the page |
| 1 | a word within 100 bytes, or on the page if it's the exact value | isn't a match, except as below |

With a word within 100 bytes, `1 million` and `1m` count wherever `1,000,000` shares two or more
digits. So they're found for a figure that's listed in thousands, as 982.9.

Binary files, such as PDFs and most pictures, can't be searched, so they wait for every figure in the
register, and their notes list those. So does a text file with an unbroken run of 1,000 or more
base64 characters (ASCII letters, digits, `+` and `/`), such as a notebook with a picture.

## Limits
**Half of a draft can go out** in these cases:
- Where the gate can't tell whether a writer has finished, a pause of over 30 seconds lets out what's
  been written so far.
- Where Linux won't say what's open, someone else's close can be taken for the writer's. That happens
  if a second program adds to the draft, or if it backdates the draft or opens and closes it, as
  `touch -m` does, before the gate has noticed the pause. That takes a second, or more if it's busy.
- An upload that breaks off and closes its file looks finished.

**A figure can go out with no warning** in these:
- One digit in another unit is no match, so "$1 billion" passes for a figure listed as 1,234.5, and
  "5%" for one listed as 0.05. So list each figure with its unit, as `$1,234.5 million` or `5.0%`.
- One digit in most attributes, as in `<obs name="unemployment" rate="6"/>`, is no match. Nor is one
  in a style sheet, or in an XML style element whose text looks like one.
- The end of a decimal isn't joined to what follows it, so "2026.982,938" passes for 982,938.
- Parts in two cells or on two lines, as in `<td>4</td><td>.73</td>` or `1,234,<br>567`, aren't joined.
- Other markup between digits, such as LaTeX's `78\thinspace412` or RTF's `78,{\b 412}`, parts them
  into two numbers. Markdown's marks also part a phrase, so `Consumer **prices**` isn't found.
- Fractions with a slash, as in "1 1/4 million" or "3/4 of a million", aren't read, and nor are other
  fractions in words, such as "a third of a million". Nor are signs other than ¼, ½ and ¾, such as ⅓
  and ⅛, so "4⅛" counts as 4.
- Some scales aren't read, as in "$1 bln", "10 लाख", "the million mark", "7.8412 × 10⁴" and "473 basis
  points".
- A number that's only close is no match. So "nearly 79,000" passes for 78,412, and so does
  4.699999809265137, which is 4.7 as a 32-bit float, for 4.73.
- A picture or data that's stored as text is taken for text, and doesn't wait. That goes for an SVG
  whose labels are outlines, a picture in lines of hex or base64, and a chart's data in under 1,000
  characters of base64.
- Text that has a NUL byte, or is UTF-16 with no byte-order mark, isn't searched. A draft of it waits,
  but its note shows no match, so look at it before signing. A public one is only in unsearched.txt.
- A short number in a stand-in's name needs a word, as it does anywhere. So the name cpi-4.73.html goes
  public if neither it nor the stand-in has one of the figure's words.
- The gate can't see a figure that has to be worked out, as from "twice last year's".

**A release or a warning can be late** in these:
- Nothing else is done while one file is searched. With many figures, a data file of 100 MB can make a
  release a minute or two late, and one of 10 MB ten seconds.
- Programs that keep making many small writes in staging can hold up releases until they stop.
- While a public file of several megabytes keeps changing, the pages after it may get no warning.
- Where Linux won't say what's open, setting only a draft's modification time, as `touch -c -m` does,
  leaves it "still being written". It waits until it's saved again or the gate is restarted.
- A record that's signed with a umask such as 077 can't be read by a gate that has its own account. The
  page stays held, and signoffs.txt says why.
- Public pages aren't read again on a timer. So an edit that the kernel doesn't report, and that keeps
  the page's size and time, gets no warning until the register changes.

**There are three more things to know:**
- The log names pages, and a name may have a figure in it. So the log is as confidential as the notes.
- A signer's name is whatever they type. A record's checksum catches damage, and not forgery.
- A note keeps the permissions that someone gave it, even when it's rewritten.

## The notes folder
| Path | What it says |
|-|-|
| held/PAGE.txt | Why a draft isn't public, and until when |
| warnings/PAGE.txt | That a public page contains a figure under embargo. The log says so too |
| STOPPED.txt | What's wrong with the register |
| unsearched.txt | Which public files couldn't be searched for warnings |
| signoffs.txt | Which sign-off records count for nothing, or that their folder can't be read |

## How far it's checked
In short, the decisions are proved, and the reading that they rest on is mostly only tested.

It's proved that a page in which the search finds a figure isn't published before that figure's
release, unless someone has signed it off for those exact bytes. It's also proved that what goes out
is what was searched, that ordinary numbers in digits are read at their value, and that in plain text a
rounded figure is still a match when one of its words is nearby.

It's only tested that a file is turned into the right text, that a figure's words are found there, and
that the register's rows are read rightly. So is telling that a draft's writer has finished, and that
clear pages do go out, and on time. The rest of this section says just where each proof stops.

### What is proved
All of these proofs share one gap. Turning a file into text is only tested, which covers its encoding,
tags, escapes and quoted pages, and telling that it can't be searched. So is finding a figure's words
in that text. A figure that's missed there goes out with no warning, and "Limits" has the known cases.

- **Reading numbers.** A page's name is searched, and so is its source unless that can't be. A number
  of up to eighteen digits is read at its value. It may be plain, or in groups of three with `,`, `.`,
  `'`, `_` or a space, and may have a decimal point or comma. That leaves out one that a further dot
  joins to more digits, as in 4.7.2027 or 2026.982,938. Other separators and groupings, other scripts'
  digits, markup between digits, scales such as `m`, fractions and numbers in words are only tested.
- **Matching.** Among the numbers that are read, the search finds just the matches that "What counts
  as a match" describes, with each rounding and each unit. The exception is one digit inside a tag, as
  in `rate="6"`, which mostly isn't a match (see NOTES.md). Telling tags from text is only tested, so
  in HTML or XML it isn't proved that a one-digit figure such as 6% is found.
- **No rounding gets past.** With one of its words nearby, a figure that's cut off or rounded is a
  match outside a tag, even if only one digit is left. If two or more are left, it's also a match in a
  tag and in the table's other units, unless it's written as one digit with no scale.
- **A short number needs a word.** If a figure has words and none is on the page, a number of three
  digits or fewer isn't a match for it.
- **A rounded listing still finds the exact figure.** With a word on the page, the exact figure is a
  match if the register has it cut off or rounded to two digits or more. It may be listed with a
  scale, or filled out with zeros if it has no decimals.
- **Waiting.** A page is published only once the clock has reached the release time of every figure
  that matches in it and isn't signed off. The time that it's held until is the latest of those. A
  file that can't be searched waits in that way for every figure in the register.
- **Sign-offs.** A figure counts as signed off only by a record that has the page's name, the SHA-256
  of its bytes, and that figure. The record is read again just before the page goes out on it. `sign`
  records the page that was named, the SHA-256 of what it read there, and just the figures that fit
  the code, less those kept. It's only tested that those are the figures that the note showed, and
  that a changed page or figure needs a new code and a new sign-off. So are recording who signed, and
  telling that a record is damaged.
- **What's published** is the bytes that were read from the draft and searched, under the draft's
  name. The only other things that are written are stand-ins, notes and sign-offs. Signing writes
  only its record, and the gate never saves one. A draft is published only after the check for its
  writer has answered "finished". That the answer is right, and the 30 seconds, are only tested.
- **Stand-ins.** One is saved only for a held draft, and never replaces anything. It's searched under
  the page's name, and the rules here on waiting, sign-offs and the register hold for it too. Putting
  one up changes no draft's release time or note. That it has FILE's bytes, which names get one, that
  it does go up, and that its page then goes out on time are only tested.
- **The register** is read again between a page's search and its save, and has to list just the
  figures that were searched for. Reading each row rightly, and refusing a damaged file, are only tested.
- **Warnings.** When the gate finishes a pass over the public folder, each page that it listed and
  could read has a warning if it has a match that's under embargo and isn't signed off. The warning
  has been saved, or the gate has noted that it couldn't be. A page is searched again once the gate
  has seen a change to the register or to its sign-offs. What's inside a picture or a PDF raises no
  warning, and no pass is made while the register can't be read. Listing the folder, finishing a pass,
  noticing a changed sign-off or an edit that keeps a page's size and time, a warning's words, and
  removing an old warning are only tested.

The table in "What counts as a match" is stated for the proofs in src/matching.stet.

### What is only tested
Everything else is only tested, including that clear pages do go out and on time, held pages' notes,
the places that a note shows, and waiting for a draft's writer.

Tests run the program on a simulated machine, and interfere at each of its file operations in turn.
During a publication they edit the draft, edit the register or cut the power. During a signing they
edit the draft, cut the power or sign again. While a stand-in goes up they take its name, edit the
register or cut the power. Scripts also run it on real files, with 1,000 figures, 5,000 pages, 5,000
sign-offs and 500 stand-ins, and with no privileges on another user's drafts.

### What is checked as it runs
The program can reach only the places that it's given, and can write only to the public, notes and
sign-offs folders. It refuses to start if one of the places is inside another, though the stand-in's
file may be in the staging or public folder.
