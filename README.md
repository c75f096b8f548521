# Recolor the Red Coat

`recolor` changes one painted color throughout a picture book, and keeps the brush texture, the shadows and the ink lines. It measures how much of the old paint each pixel holds, and exchanges just that much for the new paint. It also points out similar patches that your shapes missed.

## Try it
This builds the program, paints a two-page sample book, and makes its heroine's coat yellow:

    stet build -o tmp/recolor
    python3 demo/paint_book.py tmp/scans
    tmp/recolor demo/yellow-coat.txt tmp/scans tmp/pages

The new pages are in tmp/pages, and it prints:

    old: #be3731 #601b1c #c84b46
    new: #e8b820
    protected: #d25865
    page-1.png: 15,255 pixels changed
      box page-1.png 360 304 40 40  // missed? 869 similar pixels
    page-2.png: 15,250 pixels changed
      box page-2.png 80 80 72 56  // missed? 2,090 similar pixels

The first patch is an apple, and the second is her hood. To recolor the hood too, paste its line into the recipe and run the command again. To dismiss the apple, paste its line with `spare` in front.

To see the patches, ask for marked copies:

    tmp/recolor --marks tmp/marks demo/yellow-coat.txt tmp/scans tmp/pages

The pages and the report are the same, and tmp/marks has a copy of each page, with a magenta frame around the apple on page 1 and the hood on page 2.

Where a box takes in too much, trace the coat, and spare what isn't coat. demo/traced-coat.txt needs no protected color, and has these lines for page 1:

    outline page-1.png 172,145 228,145 290,214 267,235 246,218 268,305 132,305 154,218 133,235 110,214
    spare oval page-1.png 186 132 28 16   // her lips
    spare box page-1.png 360 304 40 40    // the apple

`tmp/recolor demo/traced-coat.txt tmp/scans tmp/pages` then lists no patches:

    old: #be3731 #601b1c #c84b46
    new: #e8b820
    page-1.png: 15,301 pixels changed, 5 spared
    page-2.png: 17,451 pixels changed, 9 spared

The second number is how many more pixels would have changed with no `spare` lines.

A page's lines can't be pasted back if its name starts with a space, or has a control character (such as a tab), a line or paragraph separator, a direction mark, or bytes that aren't UTF-8. Rename such a scan first.

## The command

    recolor [--plain] [--marks FOLDER] RECIPE SCANS OUT

Each PNG file in the folder SCANS gets a page of the same name in the folder OUT. `--plain` uses the plain integer version in place of SIMD. The exit code is 0 if every page and marked copy was written, 1 if some weren't, and 2 if the run couldn't start. If the report can't be printed, it's 101, or 141 for a closed pipe.

With `--marks`, each page that's written also gets a marked copy of the same name in FOLDER, which is made if need be. It can't be SCANS or OUT. The copy has a frame of opaque `#ff00ff`, 4 pixels wide, just outside the box of each patch that the report lists. Other files in FOLDER stay, and so does the earlier copy of a page that fails. If only a copy can't be made, the run goes on, and prints `recolor: couldn't mark NAME: ` and the reason on standard error.

RECIPE is a text file, in which `//` starts a comment. Positions are in pixels from a page's top left corner. A DAB is a CSS color, such as `#e8b820` or `gold`, or else `PAGE X Y`, which picks the color there.

| Line | Meaning |
|-|-|
| `old DAB` | A dab of the old color. The first should be its ordinary shade, which becomes exactly the new color. Add more for its other shades. |
| `new DAB` | The new color. |
| `box PAGE X Y WIDTH HEIGHT` | A rough box to recolor in. With no shapes, a run only lists the patches. |
| `oval PAGE X Y WIDTH HEIGHT` | Recolors in the ellipse that fills that box. |
| `outline PAGE X,Y X,Y X,Y ...` | Recolors in the shape that joins these corners in order, and the last to the first. It needs three that aren't on one straight line. |
| `spare SHAPE` | A box, oval or outline whose pixels are never changed or reported, whatever else covers them. A dab may still be picked there. |
| `protect DAB` | A color to leave alone. |
| `swap` | Also turns the new color into the old one. `new` may then have several dabs. |
| `tolerance N` | How many degrees a hue may be from a dab's and still change in full, from 1 to 44. The change fades out at twice that. The default is 11. |
| `speck N` | Patches of at most N pixels are counted but not listed. The default is 30. |

A shape covers a pixel if the pixel's center is inside it or exactly on its edge, so a box's four corners cover just what the box does. An outline may run either way, or cross itself. A point is inside unless the clockwise and counterclockwise turns around it cancel, so tracing past your start leaves no hole. The numbers in an oval or an outline go up to 40,000.

A shape may reach past the right or bottom edge, but if the smallest box around it is wholly off the page, that page fails. A shape's PAGE may be `*`, which means each page and never fails one. A dab can't use it.

Each `old` dab, and in a swap each `new` one, is checked. If its exact color is also protected, or dabbed for both sides of a swap, the recipe is refused at the earliest such line, and nothing is written. Otherwise, if a box would leave its color as it is, the run goes on, and prints `recolor: recipe line N: this dab changes nothing` on standard error.

Only color tells the coat from the rest of its shape. If something else changes, as brown hair may with a yellow coat, spare it or protect it. If protecting it leaves some of the coat in its old color, that shade is closer to the protected one, so give it an `old` dab. Likewise, if a swap of two like hues takes a shade for the wrong paint, dab it for the right one.

If a dab is darker than the first, and its hue is within the tolerance of the first's, or both are gray, each shade on the straight line between the two comes out as if you had dabbed it too, within 6 on each level. Protection and a swap's choice of side still go by your own dabs. A very pale coat can miss this, as Limits says.

A coat that's made darker keeps its folds. If the new color's levels average less than the first dab's, a dabbed shade that's the first dab dimmed evenly, down to half, becomes the new color dimmed alike, within 6 on each level, and so does each shade between the two. Its grain may soften in proportion. Ink and paper, the fades toward them, protection and a swap's choice of side come first.

## Ink, paper and other hues
Ink and paper are never changed or reported, and the change fades out on the way to them. A color's levels are its red, green and blue, from 0 to 255.
- **Ink** is any color with no level above 56, whose levels are within 10 of each other.
- **Paper** is any color whose red and green are at least 224, and whose blue is at least 208.

A paint is **exempt** if its first dab is paper, or has levels within 16 of each other. So a white, gray or black coat can be recolored, but may take ink or paper along unless you protect them. In a swap, this goes for each direction.

Any other paint has a hue, however muted. It never changes or reports a pure gray, at any tolerance. Nor does it change or report a color whose hue is more than twice the tolerance from every dab's, though it may allow up to 3 on each level for scanner noise. A hue is an angle around the line of grays, and may be about a degree from a color picker's.

## Limits
- **Two runs into one OUT** each leave whole pages, but a marked copy is made from the page that's in OUT by then. So it may have the other run's page with this run's frames, and the exit code is still 0.
- **A patch whose box fills its page** is listed, but shows no frame, since a frame lies outside its box.
- **A symbolic link that leads out of FOLDER or OUT** refuses the run with exit code 2, if RECIPE, SCANS, OUT or FOLDER is reached through it. So `--marks .` is refused if `scans` is a link to somewhere else, and so is `--marks desk` with a recipe that's such a link in `desk`. Name the real place instead.
- **A dark coat that's made light** can get speckled where its shadow nears ink, since the grain that counts as ink stays dark.
- **A muted coat on a scan with strong color noise** can keep flecks of its old color. A wider `tolerance` helps.
- **A very pale coat** can miss "within 6" for the shades between two dabs, if the darker dab is nearly gray and almost as light as paper. This is rare, but such a shade has come out up to 48 levels from where a dab of its own would put it.

## Speed
On four cores with AVX-512, a book of 32 pages of 3,400 by 2,800 pixels and two spreads of 13,000 by 5,600 takes about 1 second and 19 MB, as a change or as a swap. With only AVX2 it takes 1.5 seconds, and `--plain` takes 11. Tracing each coat with 200 corners takes about the same time and memory as boxing it. With `--marks`, the book takes about 2 seconds and 22 MB. To paint that book, which is 560 MB, and time it:

    mkdir -p tmp/load && cd tmp/load
    gcc -O3 -fopenmp ../../bench/paint_load.c -o paint -lz -lm && ./paint
    time ../recolor swap.txt scans pages

An 8-bit RGB or RGBA scan is read sixteen rows at a time. Only the rows near a change are compressed again, and the rest is copied as the scanner compressed it. Any other scan, such as a 16-bit or an interlaced one, is read whole, which is several times slower and takes about 10 to 30 bytes of memory a pixel.

## What's proved
These hold with SIMD and with `--plain`, whether a scan is read whole or in bands of sixteen rows. They start from the recipe once it has been read, and its dabs once they've been picked. They say what's in a page or a marked copy that gets finished, and not that it will be.
- A page is made from its own scan, its own shapes and those for `*`. No pixel changes if it's spared or outside them. Each other one is recolored once, from the original and just as in a box, even where shapes overlap.
- An oval or an outline takes in just the pixels whose centers are inside it or on its edge.
- A pixel that's at least as close to a protected color as to every dab of the old one never changes. In a swap, that goes for the dabs of the side that the pixel goes with.
- Protecting more colors never moves a pixel further, or the other way, even in a swap. Each of its levels ends between where it started and where it would have gone.
- Ink, paper and pure grays are never changed or reported, except by an exempt paint.
- A swap gives a pixel one of the two changes or neither. It chooses as it would with no `protect` lines, which then weaken or stop that change just as they would outside a swap. A pixel that only one change would touch gets that one. If both would, it goes with the nearer dab when it's within a distance of 16 of one or at least half strong in both paints, and otherwise with the stronger paint. A tie leaves it alone. Those strengths leave out the shades between the dabs, and a pixel that has none without them goes with the nearer dab.
- SIMD gives exactly the plain version's pixels, and finds exactly the same ones similar.
- An unspared pixel in a shape, of the first old dab's color, becomes exactly the new color, and in a swap the first new dab's becomes exactly the old. That leaves out a color that's also protected, or dabbed for both sides of a swap.
- Other shades move by their share of the change, rounded to a level from 0 to 255. How large that share should be is only tested. Transparency is kept, and a wholly transparent pixel is left alone.
- A pixel is similar just when a box would give it at least a third of the change (85 parts in 256), or would change it and it's within a distance of 16 of an `old` dab, or in a swap a `new` one.
- A page's counts of changed and spared pixels are exact. Every similar pixel that no shape covers lies in some patch's box, and the patches' counts add up to the number of those pixels. That includes the specks, which aren't listed or framed. A spared pixel adds to no count, though a patch's box may overlap it.
- A page is saved as a copy of its scan just when no pixel changed.
- A marked copy has opaque `#ff00ff` in the frame of each patch that's larger than a speck. Its other pixels are those of the page that's in OUT when the copy is made.
- A marked copy is only given up if a file can't be read or written, or once reading its page whole has been tried.
- No marked copy is made of a page that's recorded as failed, or before FOLDER is found to be neither SCANS nor OUT.
- Every file is written by Stet's own save, which replaces it whole or not at all.

## Where the proofs stop
**A scan that's read in bands** is covered from its unpacked bytes to the bytes that the new page should unpack to. That takes in PNG's filters both ways, and which rows have to be stored again. It's also proved that a stretch is only copied if the 32 KB before it are unedited, and that the checksum that's worked out for the new page is that of the right bytes. The compression itself isn't proved, in either direction:
- Unpacking is checked at run time, against the scan's own Adler-32 checksum, before its page is kept. It's proved that this check is made, on the very bytes that the pixels come from.
- Packing, and finding and copying a stretch's compressed bits, are only tested. A slip there would almost surely leave a page that fails its checksum when it's opened.

**A scan that's read whole** is covered from the decoded picture to the one that's encoded. Of a 16-bit scan, that means each level's high 8 bits.

**A marked copy** with frames is made by reading its page in one of those two ways, and is covered just as far.

**Each page's result,** which is its counts and patches or else its failure, is covered as it's worked out and as it's used to draw frames. Recording it under the right page's name, and passing it on to the report and the marked copy, are only tested.

Indexes and sums that the compiler couldn't prove safe are checked at run time.

## What's only tested
- That the measure of the paint is a good one, so that the coat keeps its grain and shadows, and that ink, paper and protected colors leave no hard edge.
- That a paint keeps to its dabs' hues, and that a muted coat's grain changes with it.
- That the shades between two dabs change with them, and that a coat that's made darker keeps its folds, with no coarser grain.
- Which pixels make one patch, and so its own count and whether it's a speck. Also that its box is no larger than it need be, and printing the report.
- Finding the smallest box around a shape, and which line is named if some are off the page.
- Reading recipes, refusing wrong shapes, picking dabs, refusing a dab that another line contradicts, warning of one that does nothing, and that every page is tried and every sound one is finished.
- That every page that's written gets its marked copy, that the report lists the very patches that are framed, that a copy with no frames has all its page's bytes, and refusing a FOLDER that can't be used.
- Reading and writing a PNG file's chunks, the whole-file decoder and encoder, and that a copy of a scan that was read in bands has all its bytes.
- The compression, which is compared with the gzip library's and with zlib's. test/any_scan.py also checks every pixel of the built program's pages, on scans with awkward sizes, filters and blocks, and shares no code with it.
- That the real vector instructions do what the code says. The two versions are compared in the built program on all 16,777,216 colors for six recipes.
- Scans aren't overwritten, even through a link, and a crash, a second run or a scan that's being rewritten never leaves half a page.

## The code
src/paint.stet turns dabs into a measure of the paint, src/folds.stet adds the shades between them, and src/ink_and_paper.stet keeps it off ink, paper and pure grays. src/plain.stet says what happens to a pixel, and src/fast.stet does the same with SIMD.

src/shape.stet, src/oval.stet and src/outline.stet say which pixels a shape covers, and src/stencil.stet puts a page's shapes together, a row at a time. test/any_shape.py checks them against a model that adds up angles.

src/page.stet recolors a page that's read whole, and src/streamed.stet does the same in bands. src/book.stet tries the bands first, and reads whole any scan that they refuse. src/zlib unpacks a stream with vectors, and splices edits into it.

src/frames.stet says which pixels a frame has, and draws them. Once the pages are written, src/marks.stet reads each one back to make its marked copy.

To review the claims, start with `recolor` and `mark` in src/streamed.stet and src/page.stet, `Book.write_page` in src/book.stet, and src/marks.stet. src/png/meaning.stet says what a file's unpacked bytes stand for, and the lemmas are in the folders named proofs.
