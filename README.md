# Figures Under Embargo
A publishing gate for Linux. It watches a staging folder, searches each draft for the confidential
figures in a register, and copies clear pages to the public folder. A page that contains a figure is
held, with a note that shows the match, and goes out by itself at the release time.

## Try it
Build it with `stet release -o out/embargo`. Then, in an empty folder and with `embargo` on your PATH:

```sh
mkdir staging public
cat > register.csv <<'END'
figure,value,words,release
March CPI,4.73%,inflation; consumer price,2031-04-15 10:00
Visitor arrivals,"1,234,567",visitor; tourism,2031-04-22 10:00
end of register
END
echo '<p>Bula!</p>' > staging/index.html
echo '<p>Fiji welcomed <b>1,2</b> million visitors.</p>' > staging/tourism.html

embargo --register register.csv --staging staging --public public --notes notes &
sleep 3
ls public
cat notes/held/tourism.html.txt
kill $!
```

Only index.html is public, and the note says:

```
tourism.html is held until 2031-04-22 10:00:00 Fiji time.

Figure:   Visitor arrivals (1,234,567)
Release:  2031-04-22 10:00:00 Fiji time
Found as: 1,2 million
In:       Fiji welcomed 1,2 million visitors.
```

A note or a warning shows each place where a figure was found, most shared digits first. It shows up
to 20 for a figure, and says if there are more.

The gate logs to standard error, and can be killed and started again at any moment. It exits with 2
if it can't start, and with 1 if the staging, public or notes folder is moved, or a watch fails. It
trusts the machine's clock, and needs the memory to read its largest file whole.

## Signing off a false match
A person can record that a page gives away none of the figures in its note. That needs a fifth
option, `--signoffs FOLDER`. Carrying on from above:

```sh
mkdir -m 2770 signoffs
places='--register register.csv --staging staging --public public --notes notes --signoffs signoffs'
echo '<p>Inflation in 2019 was 4.7 per cent.</p>' > staging/old.html
embargo $places &
sleep 3
cat notes/held/old.html.txt
```

Each note that lists figures now ends with a code:

```
old.html is held until 2031-04-15 10:00:00 Fiji time.

Figure:   March CPI (4.73%)
Release:  2031-04-15 10:00:00 Fiji time
Found as: 4.7
In:       Inflation in 2019 was 4.7 per cent.

Code: 663b5545eb8b08f6c314
```

That's an old rate, so sign it off:

```sh
embargo sign old.html 663b5545eb8b08f6c314 --by Records $places
```

```
Records signed off old.html.
Signed:       March CPI
Still counts: nothing
Record:       signoffs/2027-01-07-old.html-9b53ecaf40e0ea49.txt
```

Within three seconds old.html is public, with no warning, and the log says who signed. The record is
plain text, with the page, its SHA-256, the figures, who signed and when. Deleting it withdraws the
sign-off, so a draft waits again, and a public page stays up and gets its warning:

```sh
rm signoffs/*-old.html-*.txt
sleep 3
cat notes/warnings/old.html.txt
kill $!
```

- `--keep FIGURE` leaves out all figures of that name, and can be repeated. So a chart that's signed
  with `--keep 'March CPI'` waits for that figure alone. Sign-offs for one page add up.
- A warning is signed in the same way. The gate needn't be running, and several people can sign at once.
- A sign-off covers that page's name with those exact bytes, in staging or in public. It covers a
  figure while its name, value and words stay the same, even if its release time moves. It doesn't
  cover one that's listed later.
- `sign` records nothing and exits with 1 if the code fits neither the draft nor the public page, as
  they and the register are now. Read the note again, since the page or its figures have changed. It
  does the same if the register can't be read, the record can't be saved, the name is blank, a kept
  figure isn't in the note, or nothing is left to sign. It exits with 2 for a mistake in its options.
- A record that's damaged, cut short or unreadable counts for nothing. If the folder is missing or
  unreadable, no sign-off counts. signoffs.txt in the notes says so, and other pages go out as usual.
- The folder is as confidential as the notes, and anyone who may write there may sign. Give it a group
  that the signers and the gate's user share. The `2` in its mode above passes that on to each record.

## A stand-in while a new page waits
With `--standin FILE`, the link to a held page says that it's coming, and doesn't give "not found".
Carrying on from above:

```sh
echo "<p>This page isn't out yet.</p>" > soon.html
embargo $places --standin soon.html &
sleep 3
cat public/tourism.html
kill $!
```

```
<p>This page isn't out yet.</p>
```

- A draft gets one if it's held until a release time, its name ends in `.html` or `.htm`, in capitals
  or not, and nothing public has that name. The log has a line with its name and "stand-in". The draft
  stays held, with the same note and code.
- From then on it's an ordinary public page. The draft replaces it once that's clear, and it stays up
  if the draft is removed. If it's deleted while the draft is held, it's put back.
- FILE is read once, at the start, and the gate exits with 2 if it can't be. Changing it doesn't change
  the stand-ins that are up. To renew one, restart the gate and delete it. `sign` ignores the option.
- A stand-in is checked as a draft is, under the page's name. So keep figures out of both, and link to
  a logo and don't embed it. Otherwise the stand-in waits too, and the log says until when.

## The register
It's a CSV file, which a spreadsheet can save. Other columns are ignored.

| Column | What it holds |
|-|-|
| figure | A name. It's logged, so leave the value out of it |
| value | Such as `4.73%`, `-0.4`, `1,234,567` or `$1.2 billion`. List each figure with its unit |
| words | Words or phrases likely to be around it, with `;` or a line break between them. `price` also finds "Prices", and `non food` finds "non-food" |
| release | `2031-04-15 10:00` in Fiji time, or a time with an offset, as in `2031-04-14T22:00Z` |

The last row has to be `end of register`, which shows that the file wasn't cut short. If that's
missing, or any row has a mistake, nothing is published until the register is mended.

## What counts as a match
1,234,567 is also found as `1.234.567`, `1 234 567`, `12,34,567`, `1,235,000`, `1.2m`, `1.23E+06`,
`one point two million`, and the `1,235` of a table in thousands. It's found in other scripts' digits,
across tags, in comments, attributes, scripts and the file's name, and in a page that's quoted in a
feed or a JSON file. A rounding may carry into the next unit, so 982,938 is found as `1 million`, and
`$1 billion` as `$987.6 million`. Each of those shares one digit. Halves and quarters are read too,
as in `4 ½`, `four and a quarter`, `a half-million` and `a quarter of a million`.

A value that has no decimals and ends in zeros may have been rounded. So it's also tried as rounded
at its last digit that isn't zero, keeping at least two digits. 86,000 also matches all that
`86 thousand` does, such as 85,712, and 5,000 all that `5.0 thousand` does.

A percentage is also tried as a fraction, so 4.73% is found as 0.0473. The other way round, a value
below 1 that has no `%` and no scale is also tried at a hundred times its size. Each is another unit.

The fewer digits a number shares with a figure, the more it needs one of the figure's words:

| Shared digits | In the register's unit | In another unit: thousands, millions, billions, a fraction or a percentage |
|-|-|-|
| 5 or more | needs no word | needs no word |
| 4 | needs no word | a word on the page |
| 2 or 3 | a word on the page | a word on the page |
| 1 | a word within 100 bytes, or on the page if it's the exact value | isn't a match, except as below |

With a word within 100 bytes, `1 million` and `1m` count wherever `1,000,000` shares two or more
digits. So they're found for a figure that's listed in thousands, as 982.9.

Pictures, PDFs and other binary files can't be searched, so they wait for every figure in the
register, and their notes list those. So does a text file with an unbroken run of 1,000 or more
base64 characters (ASCII letters, digits, `+` and `/`), such as a notebook with a picture.

## Limits
- One digit in another unit is no match, so "$1 billion" passes for a figure listed as 1,234.5, and
  "5%" for one listed as 0.05. So list each figure with its unit, as `$1,234.5 million` or `5.0%`.
- The end of a decimal isn't joined to what follows it, so "2026.982,938" passes for 982,938.
- Parts in two cells or on two lines, as in `<td>4</td><td>.73</td>` or `1,234,<br>567`, aren't joined.
- Other fractions in words, such as "a third of a million", aren't read. Nor are signs other than ¼, ½
  and ¾, such as ⅓ and ⅛, so "4⅛" counts as 4.
- The gate can't see a figure that has to be worked out, as from "twice last year's".
- The log names pages, and a name may have a figure in it. So the log is as confidential as the notes.
- A signer's name is whatever they type. A record's checksum catches damage, and not forgery.
- A note keeps the permissions that someone gave it, even when it's rewritten.
- Public pages aren't read again on a timer. So an edit that the kernel doesn't report, and that keeps
  the page's size and time, gets no warning until the register changes.

## The notes folder
| Path | What it says |
|-|-|
| held/PAGE.txt | Why a draft isn't public, and until when |
| warnings/PAGE.txt | That a public page contains a figure under embargo. The log says so too |
| STOPPED.txt | What's wrong with the register |
| unsearched.txt | Which public files couldn't be searched for warnings |
| signoffs.txt | Which sign-off records count for nothing, or that their folder can't be read |

## How far it's checked
**Proved,** with where each proof stops:
- **Reading numbers.** A page's name and source are among the texts that are searched, unless the
  file is found to be unsearchable. In each text, a number of up to eighteen digits is read at its
  value, whether it's plain or in groups of three with `,`, `.`, `'`, `_` or a space, and with a
  decimal point or comma. That leaves out one that a further dot joins to more digits, as in 4.7.2027
  or 2026.982,938. Decoding the text, tags, quoted pages, other scripts' digits, other groupings,
  scales such as `m`, fractions, numbers in words, and telling which files are unsearchable are only
  tested.
- **Matching.** Of the numbers that are read, the search finds every figure that the table above
  calls a match, and no other. That includes each rounding and each carry, a value's zeros, and a
  fraction as a percentage. Whether a word is on the page or within 100 bytes, and whether a number
  is in a tag, are only tested.
- **The table lets no rounding past.** With a word nearby, a number that's worth as much as the
  figure, cut off or rounded to one digit or more, is a match outside a tag. With two digits or more
  it's also one in a tag and in the other units, unless it's written as one digit with no scale. A
  number of three digits or fewer is no match on a page with none of a figure's words, if it has any.
- **A rounded listing still finds the exact figure.** With a word on the page, the exact figure is a
  match if the register has it cut off or rounded to two digits or more. It may be listed with a
  scale, or filled out with zeros if it has no decimals.
- **Waiting.** A page is published only once the clock has reached the release time of every figure
  that matches in it and isn't signed off, and the time that it's held until is the latest of those.
  For a file that's found to be unsearchable, that goes for every figure in the register.
- **Sign-offs.** A figure counts as signed off only by a record that has the page's name, the SHA-256
  of its bytes, and that figure. Each record that a page goes out on is read again after the search
  and before the save. What `sign` saves has the name that it was given, the SHA-256 of the bytes that
  it read under that name, and just the figures of a list that has the given code, less those kept.
  That this list is the one that the note showed, that a changed page or list gets another code, that
  a figure is known by its name, value and words, and telling that a record is damaged are only tested.
- **The bytes** handed to the save are those that were read from the draft and searched, under the
  draft's name. The only other code that writes files is that for stand-ins, that for the notes, and
  that which saves a sign-off. Signing writes by that alone, and the gate never calls it.
- **Stand-ins.** One is saved only for a draft that's held, and only by a call that fails if the name
  is taken. It's searched under the page's name, and what's said here of waiting and of reading the
  register and sign-offs again holds for it too. Putting one up changes no draft's release time or
  note. That it has FILE's bytes, which names get one, that it does go up, and that its page then goes
  out on time are only tested.
- **The register.** After the search and before each save, the register is read again, and those
  bytes parse to just the figures that were searched for. That the parser gets each row right, and
  refuses a damaged file, is only tested.
- **Warnings.** A finished sweep has tried each public page that it listed. Each one that could be
  read has a warning just when it has a match under embargo that isn't signed off. No finding
  outlives a change of register, or of its page's sign-offs as they were last read. The warnings are
  handed to the notes, which save each one that they haven't saved already, or record that they
  couldn't. Listing the folder, noticing an edit that keeps a page's size and time, that a sweep
  finishes, and a warning's words are only tested.

The table is stated for the proofs in src/matching.stet.

**Only tested:** everything else, including that clear pages do go out and on time, held pages'
notes, the places that a note shows, and waiting for a draft's writer. Tests run the program on a
simulated machine, where they edit the draft, edit the register or cut the power at each file
operation of a publication. They edit the draft, cut the power or sign again at each one of a signing,
and take the name, edit the register or cut the power at each one of a stand-in. Scripts run it on
real files, with 1,000 figures, 5,000 pages, 5,000 sign-offs and 500 stand-ins.

**Checked as it runs:** it can reach only the places that it's given, and write only to the public,
notes and sign-offs folders. It refuses to start if one of the places is inside another, though the
stand-in's file may be in the staging or public folder.
