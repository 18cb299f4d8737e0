# Reviews

## 2027-01-07, of commit 8d2b8c2
I ran the built program on real files, as root only, so locked files and other users weren't tried.
I tried about 170 ways to write or wrap a figure, 15,000 random pages, odd registers and file names,
links, pipes, and folders that came and went while it ran. I also tried kills while it saved, a writer
that paused, four signers at once, records and a register cut short, stand-ins, and files of up to
100 MB. Nothing panicked, nothing was lost, and no stand-in replaced anything.

Unless it says otherwise, each case has this register:

```
figure,value,words,release
CPI,4.73%,inflation; consumer price,2031-04-15 10:00
Jobless,6%,unemployment,2031-04-15 10:00
Visitors,"78,412",visitor,2031-04-22 10:00
end of register
```

### Bugs, worst first
1. **An XML file that has an empty `<Style/>` can go out with the exact figure in it.**
   - Input: each of these, as a draft. They're a map, a sheet in Excel's XML and a plain document.
     ```
     <?xml version="1.0"?><kml><Document><Style id="a"/><Placemark><name>Unemployment was 6%</name></Placemark></Document></kml>
     <?xml version="1.0"?><Workbook><Styles><Style ss:ID="Default"><Font/></Style><Style ss:ID="s1"/></Styles><Worksheet><Table><Row><Cell><Data>Unemployment</Data></Cell><Cell><Data>6</Data></Cell></Row></Table></Worksheet></Workbook>
     <doc><style/><p>We had 78,<b>412</b> arrivals.</p></doc>
     ```
   - Right: all are held, by rule 1 and README.md's table. The figure is ordinary text, outside any
     tag. Each is held if that element is left out or, in the map, written `<Style id="a"></Style>`.
   - Seen: all were published at once, with no note and no warning. So were an XHTML page with
     `<style type="text/css"/>` in its head, and
     `<record><abstract><style face="normal">Unemployment was 6%.</style></abstract></record>`.
2. **One large data file makes an unrelated release a minute or so late.**
   - Input: 50 more figures, half of them rates from 0.1% to 12% with the word `price`. survey.csv is
     100 MB, with `price` in its heading and rows of 20 random digits between commas. It's public, and
     has been searched. A one-line draft is held for a figure that isn't in it. That figure's release
     is then moved to five seconds from now.
   - Right: the draft goes out at the release time, as README.md and rule 5 say.
   - Seen: it went out 50 s late. It was 49 s late when survey.csv was instead staged three seconds
     before the release, and 94 s late with 1,000 figures. A 10 MB file made those 5 s and 10 s.
3. **Some separators get the exact figure past, on a page that has none of its words.**
   - Input: `<p>We had \(78\,412\) arrivals.</p>`, which MathJax shows as 78 412, and LaTeX's
     `We had 78{,}412 arrivals.` Also `{\rtf1\ansi We had 78\~412 arrivals.}`, with RTF's no-break
     space, and `<p>We had ٧٨،٤١٢ arrivals.</p>`, with an Arabic comma.
   - Right: all are held. Rule 4 covers other separators, and five digits need no word.
   - Seen: all were published, though `<p>We had 78 412 arrivals.</p>` was held.
4. **A line break that's a lone carriage return doesn't part a figure's words.**
   - Input: CPI's words are `"inflation<CR>consumer price"`, in a register whose rows end in CR LF.
     The draft is `<p>Inflation was 4.73%.</p>`.
   - Right: it's held, since README.md allows a line break between words. Or the register is refused.
   - Seen: the register was accepted, and the page was published. U+2028 and a vertical tab do the same.

### For the owner to decide
Each of these was seen, and may be deliberate. The first five put a figure out with no warning.
- **Should a picture that's stored as text wait, as other pictures do?** An SVG that's only outlines
  went out, so a chart whose labels are drawn would too. So did an RTF file with a picture in lines of
  hex, and a notebook with one in lines of base64. Only the last follows from NOTES.md.
- **Should one digit count in any XML attribute?** `<obs name="unemployment" rate="6"/>` went out, as
  NOTES.md says it will.
- **Should a stand-in publish a name that has the figure?** cpi-4.73.html got one while its draft was
  held. This is NOTES.md's open question.
- **Should these count as matches?** `{"inflation":4.699999809265137}`, which is 4.7 as a 32-bit float,
  went out, and so did "Inflation: 473 basis points". Neither is in README.md's limits.
- **Are README.md's limits still acceptable?** These went out, as it says: `<td>4</td><td>.73</td>` far
  from the word, "2026.982,938" for 982,938, "a third of a million" for 333,333, and "$1 billion" for
  1,234.5.
- **Should a quarter or a month in a name cost a page its stand-in?** inflation-q4.html and
  inflation-2031-04.html got none, since 4 is 4.73 cut off. Their links give "not found" until the
  release, and only the log says why.
- **Should an upload that broke off go out?** A draft whose writer closed it at `<p>4.73% was the` was
  published, before the word that would have held it. The gate can't tell that from a finished one.
