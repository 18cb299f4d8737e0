# Reviews
Of the first review's bugs, 1, 3 and 4 are fixed. Of the second's, 1 and 2 are, and punctuation in the
register's words is now ignored. The owner has settled the other questions as built. README.md's
limits give those and the other bugs.

## 2027-01-07, of commit 8d2b8c2
I ran the built program on real files, as root only, so locked files and other users weren't tried.
I tried about 170 ways to write or wrap a figure, 15,000 random pages, odd registers and file names,
links, pipes, and folders that came and went while it ran. I also tried kills while it saved, a writer
that paused, four signers at once, records and a register cut short, stand-ins, and files of up to
100 MB. Nothing panicked, nothing was lost, and no stand-in replaced anything.

Unless it says otherwise, each case has this register:

```
figure,value,words,release
CPI,4.73%,inflation; consumer price,2031-04-15 10:00
Jobless,6%,unemployment,2031-04-15 10:00
Visitors,"78,412",visitor,2031-04-22 10:00
end of register
```

### Bugs, worst first
1. **An XML file that has an empty `<Style/>` can go out with the exact figure in it.**
   - Input: each of these, as a draft. They're a map, a sheet in Excel's XML and a plain document.
     ```
     <?xml version="1.0"?><kml><Document><Style id="a"/><Placemark><name>Unemployment was 6%</name></Placemark></Document></kml>
     <?xml version="1.0"?><Workbook><Styles><Style ss:ID="Default"><Font/></Style><Style ss:ID="s1"/></Styles><Worksheet><Table><Row><Cell><Data>Unemployment</Data></Cell><Cell><Data>6</Data></Cell></Row></Table></Worksheet></Workbook>
     <doc><style/><p>We had 78,<b>412</b> arrivals.</p></doc>
     ```
   - Right: all are held, by rule 1 and README.md's table. The figure is ordinary text, outside any
     tag. Each is held if that element is left out or, in the map, written `<Style id="a"></Style>`.
   - Seen: all were published at once, with no note and no warning. So were an XHTML page with
     `<style type="text/css"/>` in its head, and
     `<record><abstract><style face="normal">Unemployment was 6%.</style></abstract></record>`.
2. **One large data file makes an unrelated release a minute or so late.**
   - Input: 50 more figures, half of them rates from 0.1% to 12% with the word `price`. survey.csv is
     100 MB, with `price` in its heading and rows of 20 random digits between commas. It's public, and
     has been searched. A one-line draft is held for a figure that isn't in it. That figure's release
     is then moved to five seconds from now.
   - Right: the draft goes out at the release time, as README.md and rule 5 say.
   - Seen: it went out 50 s late. It was 49 s late when survey.csv was instead staged three seconds
     before the release, and 94 s late with 1,000 figures. A 10 MB file made those 5 s and 10 s.
3. **Some separators get the exact figure past, on a page that has none of its words.**
   - Input: `<p>We had \(78\,412\) arrivals.</p>`, which MathJax shows as 78 412, and LaTeX's
     `We had 78{,}412 arrivals.` Also `{\rtf1\ansi We had 78\~412 arrivals.}`, with RTF's no-break
     space, and `<p>We had ٧٨،٤١٢ arrivals.</p>`, with an Arabic comma.
   - Right: all are held. Rule 4 covers other separators, and five digits need no word.
   - Seen: all were published, though `<p>We had 78 412 arrivals.</p>` was held.
4. **A line break that's a lone carriage return doesn't part a figure's words.**
   - Input: CPI's words are `"inflation<CR>consumer price"`, in a register whose rows end in CR LF.
     The draft is `<p>Inflation was 4.73%.</p>`.
   - Right: it's held, since README.md allows a line break between words. Or the register is refused.
   - Seen: the register was accepted, and the page was published. U+2028 and a vertical tab do the same.

### For the owner to decide
Each of these was seen, and may be deliberate. The first five put a figure out with no warning.
- **Should a picture that's stored as text wait, as other pictures do?** An SVG that's only outlines
  went out, so a chart whose labels are drawn would too. So did an RTF file with a picture in lines of
  hex, and a notebook with one in lines of base64. Only the last follows from NOTES.md.
- **Should one digit count in any XML attribute?** `<obs name="unemployment" rate="6"/>` went out, as
  NOTES.md says it will.
- **Should a stand-in publish a name that has the figure?** cpi-4.73.html got one while its draft was
  held. This is NOTES.md's open question.
- **Should these count as matches?** `{"inflation":4.699999809265137}`, which is 4.7 as a 32-bit float,
  went out, and so did "Inflation: 473 basis points". Neither is in README.md's limits.
- **Are README.md's limits still acceptable?** These went out, as it says: `<td>4</td><td>.73</td>` far
  from the word, "2026.982,938" for 982,938, "a third of a million" for 333,333, and "$1 billion" for
  1,234.5.
- **Should a quarter or a month in a name cost a page its stand-in?** inflation-q4.html and
  inflation-2031-04.html got none, since 4 is 4.73 cut off. Their links give "not found" until the
  release, and only the log says why.
- **Should an upload that broke off go out?** A draft whose writer closed it at `<p>4.73% was the` was
  published, before the word that would have held it. The gate can't tell that from a finished one.

## 2027-01-07, second review, of commit 9bfba21
The code is as it was, so the four bugs above are still open. I looked where that review didn't: other
users' files, locked files and folders, busy folders, mixed encodings, odd release times, signing odd
names, 2,000 held pictures, ten pages built to be slow, and about 120 more spellings. Nothing panicked,
and the gate recovered from a locked subfolder, register or sign-offs folder.

I stayed one user throughout. "An unprivileged gate" was started with
`setpriv --bounding-set=-all --inh-caps=-all`, and its drafts were given another owner with `chown`.
That stands for a gate with an account of its own. The register is the one above, unless a case
gives other figures.

### Bugs, worst first
1. **Half of a draft goes out, with the figure in it, if its upload into a new folder pauses.**
   - Input: an unprivileged gate is running. `tar -x -C staging` reads march/cpi.html from a pipe, and
     staging/march doesn't exist yet. The page is `<p>4.73% was the`, 20,000 spaces and
     `rate of inflation.</p>`. The pipe pauses for two seconds after 10,240 bytes, and then finishes.
   - Right: nothing is published, by rules 1 and 2. tar has the file open all along, began after the
     gate and renames nothing, so NOTES.md's exceptions don't apply. If the folder is there
     beforehand, the gate does wait.
   - Seen: the first 9,728 bytes were published, in ten tries of ten. The whole draft was then held, so
     the half with 4.73% stayed public, with no warning. A script that makes the folder and at once
     writes the file did the same. A shell's `mkdir && cat >` didn't. In an existing folder, a `touch`
     of the draft during its writer's pause also let the half out.
2. **A UTF-16 file with a line of ASCII added to it goes out with the exact figure.**
   - Input: this, in Python, as a draft. It's what appending an ASCII row to a UTF-16 export gives.
     ```
     'month,visitors\r\nFeb,61003\r\n'.encode('utf-16') + b'Mar,78412\r\n'
     ```
   - Right: it's held, by rule 1 or as a file that can't be searched. It is if it's all UTF-16, or if
     the ASCII comes first.
   - Seen: it was published, and `grep -a Mar,78412` finds the row in the public file. There was no
     warning, and unsearched.txt didn't list it.
3. **While one large public file keeps changing, the pages after it get no warning.**
   - Input: the public folder has about.html and news.html, both `<p>Exports were 55,123.</p>`, and
     data.csv, which is 20 MB of three-digit numbers and gains a row each second. The row
     `Exports,"55,123",export,2031-04-22 10:00` is then added to the register.
   - Right: both pages get a warning, by SPEC.md and rule 6.
   - Seen: about.html got one in 5 s. news.html had none after two minutes, and neither the log nor the
     notes said that it was unsearched. It got one 2 s after the rows stopped. A 6 MB file with two
     rows a second did the same, and a 3 MB one didn't.
4. **A quarter that's typed with a slash gets the exact figure past, right beside its word.**
   - Input: the figures are 1,250,000 with `visitor` and 750,000 with `passenger`. The drafts are
     `<p>We had 1 1/4 million visitors.</p>` and `<p>We had 3/4 of a million passengers.</p>`.
   - Right: both are held, by rule 8, as they are with ¼ and ¾. README.md says that halves and quarters
     are read, and its limits leave out only other fractions.
   - Seen: both were published, and so was `1<sup>1</sup>&frasl;<sub>4</sub> million visitors`. In the
     same way, "Exports hit $1 bln" went out for `$987.6 million` with `export`, though "$1bn" was held.
5. **A held draft never goes out once its modification time alone has been set.**
   - Input: an unprivileged gate holds cpi.html, `<p>Inflation was 4.73%.</p>`. A few seconds before
     CPI's release, someone runs `touch -c -m staging/cpi.html`.
   - Right: it goes out at the release, by rule 5. Nobody has it open.
   - Seen: two minutes after the release it wasn't public, and its note said "it's still being
     written". It went out when the gate was restarted. A clear draft got stuck in the same way.
6. **Two programs that make many small writes in staging hold up a release until they stop.**
   - Input: a one-line draft is held. Three seconds before its release, this is started for a.csv.part
     and for b.csv.part, which aren't even drafts. Two plain `dd`s of 3 GB each will do as well.
     ```
     timeout 120 sh -c 'while :; do echo 1,2,3; done > staging/a.csv.part'
     ```
   - Right: the draft goes out at the release time, by rule 5.
   - Seen: it went out 119 s late, with nothing in the log to say why. With `dd` it was 14 s late. It
     was on time with one writer, with the same two writing outside staging, and with four that paused
     between writes of 4 KB.

### For the owner to decide
Each of these was seen, and may be deliberate. The first four put a figure out with no warning.
- **Should the register refuse words that can hardly match?** Each of these cells was accepted, and a
  page with the exact three-digit figure then went out: `“inflation”; “consumer price”`, a list with
  `•` before each word, `growth; output.` for "Output rose", `rent / housing`, and `n/a`.
- **Should a chart's short base64 data make it wait?** A Plotly chart named "Visitors" went out with
  78,412 in `"y":{"dtype":"i4","bdata":"S+4AAGD+AABMMgEA"}`. README.md's limit is 1,000 characters.
- **Should Markdown's marks be passed over, as tags are?** `Consumer **prices** rose 4.73%.` went out,
  and so did a quotation whose `> ` fell between those two words.
- **Should these count as matches?** "Nearly 79,000 visitors" and "7.8412 × 10<sup>4</sup> visitors" went
  out. So did "Tourists passed the million mark" and "10 लाख tourist", for 982,938 with `tourist`.
- **Should text that has a NUL byte be searched as far as it can be?** A draft of
  `<p>78,412 visitors</p>` and a NUL waits, but its note shows no match, so a signer may free it. As a
  public page it's only listed in unsearched.txt, and so is UTF-16 with no byte-order mark.
- **Should a record always be readable by its group?** With a umask of 077, `sign` reports success and
  saves it as 0600. An unprivileged gate can't read that, so the page stays held. signoffs.txt says why.
