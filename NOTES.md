# Notes

## Open questions
None.

## Rules that must always hold
1. A pixel that's outside my shapes, or spared, never changes, and a spared one is never counted in a patch. Any other gets exactly what a box would give it.
2. Nothing is recolored twice, even where shapes overlap, and a swap decides both ways from my original pixels.
3. A pixel that's closer to a protected color than to the old one never changes. Adding a `protect` line never moves a pixel further, or the other way, even in a swap.
4. Ink, paper and pure grays are never changed or reported, unless the paint is exempt. README.md gives the limits.
5. My first dab becomes exactly the new color, and the coat keeps its grain, its shadows and its ink lines. One that's made darker keeps its folds, at the dabs and between them.
6. I'm told about the patches of the old color that my shapes missed, and a marked copy differs from its new page only in the frames of the listed patches.
7. The SIMD pages and reports are exactly the plain integer version's.
8. My scans are never overwritten, and a new page is never left half written.

## Other rules
These are the ones that neither SPEC.md nor README.md gives.

### Colors
- "Closer" and "distance" go by the straight line between red, green and blue values, to the nearest dab of each color. So protecting black ink also protects the coat's deepest shadows, unless they have a dab of their own.
- A dab on a page is the median of the 5 by 5 pixels around its spot.
- The change fades out just before a protected color's side. The nearer a dab is to that color, the narrower the fade between the two.
- The fade toward ink or paper takes the last 12 levels, even for a dabbed shade. If the first dab is nearer than that to one of them, that fade starts at the dab.
- Grain is measured by lightness. In a coat that's made darker, only the grain that's darker than the first dab softens. Scaling its shadows has no effect on washes, or on a swap's choice of side.
- A gray, black or white paint has no hue, so it only takes in shades near its dabs, or between the first and a darker one, and `tolerance` counts levels of tint.
- A dab that's lighter than the first isn't joined to it by the shades between them, and nor are two later dabs. The limit on a darker dab's hue has a tenth to spare, and a level for rounding.
- A nearly gray dab of a colored paint takes in no gray, and no white or cream paper. So a pale vivid paint's nearly gray shade is held back if it's almost as light as paper, dabbed or not.
- A muted paint takes in its shadows and washes down to two thirds of a dab's tint and lightness, and fades out at a third. Its hues fade out a tenth short of twice the tolerance, plus 2 levels for noise. Its grain, within 2 on each level of the first dab, gets at least three quarters of the change at any tolerance, unless it's in a fade toward ink, paper or a protected color.

### Recipes and reports
- In an outline, every line between two corners is an edge, even one that's traced there and back and has nothing inside it.
- In an outline, the page's name runs to the last word that ends in `.png`, in any case. With no such word, it's the first word.
- A page with shapes that are off it fails at the earliest such line, spared or not. A sound shape that happens to cover no pixel isn't a mistake.
- If the recipe names a page that isn't there, or has a dab that can't be picked, nothing is written.
- If `tolerance` or `speck` is given twice, the last one counts.
- Patches are found on a grid of 8 pixels, and a page's largest is listed first.

### Files
- Hidden files and subfolders of SCANS are ignored. A JPEG or TIFF file is skipped with a warning, and a page that's a symbolic link fails.
- If a page fails, the others are still written, and any earlier copy of it stays in OUT. Otherwise pages in OUT are replaced.
- A scan that changes while its page is being made is read again, so the page and its report come from one version.
- A changed page, or a marked copy with frames, is written as RGB or RGBA, and keeps its resolution and its color profile, unless that's a gray one. Colors are compared as they're stored, with no profile applied.
- A changed page is usually about as large as its scan, so one from an uncompressed scan stays mostly uncompressed.
- A 16-bit scan stays 16-bit. Its pixels are measured and shifted by their high 8 bits, and keep their low 8.
- A wholly transparent pixel is never reported.
- A FOLDER for `--marks` can't be used if no file can be made in it, or if it would take a new page's place in OUT. It may be inside SCANS or OUT, or have them inside it.
- The marked copies are made last, so one that fills the disk can't cost a page.
- If a marked copy can't be made, any earlier one stays. It can't be made if its name in FOLDER is a symbolic link.
