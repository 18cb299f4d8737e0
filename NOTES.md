# Notes

## Open questions
- **Must a figure's words be on the page?** The spec only calls them "likely". A number with four or
  more of a figure's digits holds a page by itself. A shorter one, such as 4.7, needs one of the
  words, or almost every page would be held. A figure listed with no words never needs any.
- **What about pictures, PDFs and spreadsheets?** The gate can't read them, and a chart can give a
  figure away. So they wait until every figure in the register is out. In an office that always has
  a release coming, somebody has to check those files and copy them by hand.
- **Should a public page be taken down when it turns out to contain a figure?** The spec only asks
  for a warning, so the gate never removes anything from the public folder.

## Rules that must always hold
1. No page goes public before the latest release time of all the figures in it.
2. What goes public is exactly what was checked, whole, and never half of a draft.
3. Nothing is published while the register can't be read, or on the word of an out-of-date one.
4. Rounding a figure, or writing it with other separators, doesn't get it past the gate.
5. A held page has a note that shows the match, and goes out by itself when its time comes.
6. A public page that contains an unreleased figure raises a warning.
7. The register and the notes, which show the figures, never end up in the public folder.
