# Notes

## Open questions
None.

## Rules that must always hold
1. Nothing outside my shapes ever changes, and an unspared pixel inside them gets exactly what a box would give it, once.
2. A pixel that's closer to a protected color than to the old one never changes.
3. A swap decides both ways from my original pixels. Nothing is recolored twice, even where shapes overlap.
4. The SIMD pages and reports are exactly the plain integer version's.
5. The coat takes the color that I asked for, and keeps its grain, its shadows and its ink lines.
6. I'm told about the patches of the old color that my shapes missed.
7. My scans are never overwritten, and a new page is never left half written.
8. Ink and paper never change, unless the paint is exempt. README.md gives the limits.
9. My first dab becomes exactly the new color.
10. A spared pixel is never changed, and never counted in a patch, whatever else covers it.
11. A marked copy differs from its new page only in the frames of the listed patches.
12. A paint that isn't exempt never changes or reports a pure gray.
13. Adding a `protect` line never moves a pixel further, or the other way, even in a swap.
14. A coat that's made darker keeps its folds, at the dabs and between them.

## Other rules
- "Closer" and "distance" go by the straight line between red, green and blue values, to the nearest dab of each color. A pixel that's just as close to a protected color as to the old one is left alone. So protecting black ink also protects the coat's deepest shadows, unless they have a dab of their own.
- A dab on a page is the median of the 5 by 5 pixels around its spot.
- The change fades out just before a protected color's side, so that it leaves no hard edge. The nearer a dab is to that color, the narrower the fade between the two.
- The change fades out over the last 12 levels before ink or paper, even for a dabbed shade. If the first dab is nearer than that to one of them, that fade starts at the dab.
- In a swap, a pixel that both paints take in goes with the nearer dab, if that's within 16 levels or the pixel is at least half strong in both. Otherwise it goes with the stronger paint. A shade between two dabs adds nothing to those strengths, so it goes the other way if only the other paint's own dabs take it in, unless it's within 16 of a dab.
- Grain is measured by lightness, and the fades toward ink and paper come before keeping it.
- Scaling the shadows of a coat that's made darker softens the grain that's darker than its first dab. It has no effect on washes, or on a swap's choice of side.
- A gray, black or white paint has no hue, so it only takes in shades near its dabs, or between the first and a darker one, and `tolerance` counts levels of tint. A black coat can't be told from black ink.
- A dab that's lighter than the first isn't joined to it by the shades between them, and nor are two later dabs. The limit on a darker dab's hue has a tenth to spare, and a level for rounding.
- A pale vivid paint's nearly gray shade is held back if it's almost as light as paper, dabbed or not. Dabbing one that lies between two dabs can, rarely, change it by more than 6 levels.
- A nearly gray dab of a colored paint takes in no gray, and no white or cream paper.
- A muted paint takes in its shadows and washes down to two thirds of a dab's tint and lightness, and fades out at a third. Its hues fade out a tenth short of twice the tolerance, plus 2 levels for noise. Its grain, within 2 on each level of the first dab, gets at least three quarters of the change at any tolerance, unless it's in a fade toward ink, paper or a protected color.
- A pixel that no shape covers is similar if a box would give it at least a third of the change. It's also similar if a box would change it at all, and it's within a distance of 16 of an `old` dab, or in a swap a `new` one. Patches are found on a grid of 8 pixels, and a page's largest is listed first.
- A shape covers a pixel whose center is inside it or exactly on its edge. Every line between two corners is an edge, even one that's traced there and back and has nothing inside it.
- A shape may reach past its page's right or bottom edge. If the smallest box around it is wholly off the page, that page fails at the earliest such line, spared or not. A `*` shape never fails a page. A sound shape that happens to cover no pixel isn't a mistake.
- A page's spared count is how many more pixels would have changed with no `spare` lines, so sparing a place that no other shape covers adds nothing to it.
- In an outline, the page's name runs to the last word that ends in `.png`, in any case. With no such word, it's the first word.
- If the recipe names a page that isn't there, or has a dab that can't be picked, nothing is written.
- If a page fails, the others are still written, and any earlier copy of it stays in OUT. Otherwise pages in OUT are replaced.
- A scan that changes while its page is being made is read again, so the page and its report come from one version.
- Hidden files and subfolders of SCANS are ignored. A JPEG or TIFF file is skipped with a warning, and a page that's a symbolic link fails.
- A page with no changes is copied byte for byte. Any other is written as RGB or RGBA, and keeps its resolution and its color profile, unless that's a gray one. Colors are compared as they're stored, with no profile applied.
- A changed page is usually about as large as its scan, so one from an uncompressed scan stays mostly uncompressed.
- Transparency is kept, and a wholly transparent pixel is never changed or reported.
- A 16-bit scan stays 16-bit. Its pixels are measured and shifted by their high 8 bits, and keep their low 8.
- If `tolerance` or `speck` is given twice, the last one counts.
- A FOLDER for `--marks` can't be used if no file can be made in it, if it's SCANS or OUT, or if it would take a new page's place in OUT. Any other may be inside one of those two, or have them inside it, though not by way of a symbolic link that leads out of the outer one.
- The marked copies are made last, from the pages as they are in OUT, so one that fills the disk can't cost a page. So if another run replaces a page meanwhile, its page gets this run's frames.
- If a marked copy can't be made, any earlier one stays. It can't be made if its name in FOLDER is a symbolic link.
- A marked copy with no frames is its new page byte for byte. Any other is written as a changed page is, and its frames are opaque even over transparent pixels.
