# Recolor the Red Coat

`recolor` changes one painted color throughout a picture book, and keeps the brush texture, the shadows and the ink lines. You give it your scanned pages, a few dabs of the old color, the new color and rough boxes around the coat. It writes new pages, and points out similar patches that your boxes missed. It never changes your scans.

## Try it
You need `stet` and Python 3. From this folder, these commands build the program, paint a two-page sample book, and make its heroine's coat yellow:

    stet build -o tmp/recolor
    python3 demo/paint_book.py tmp/scans
    tmp/recolor demo/yellow-coat.txt tmp/scans tmp/pages

The file demo/yellow-coat.txt is the recipe, which says what to change:

    old page-1.png 180 240   // the coat's ordinary red
    old page-1.png 250 290   // its shadow
    old #c84b46              // and its palest streaks
    new #e8b820
    protect page-1.png 200 140   // her lips

    box page-1.png 105 130 190 180
    box page-2.png 205 130 190 180

The new pages go in tmp/pages, and the program prints this report:

    old: #be3731 #601b1c #c84b46
    new: #e8b820
    protected: #d25865
    page-1.png: 15,255 pixels changed
      box page-1.png 360 304 40 40  // missed? 869 similar pixels
    page-2.png: 15,250 pixels changed
      box page-2.png 80 80 72 56  // missed? 2,090 similar pixels

The first patch is an apple, and the second is her hood. To recolor the hood too, paste its line into the recipe and run the command again. To dismiss the apple, paste its line with `spare` in front.

To see the patches, ask for marked copies. This puts a copy of each page in tmp/marks, with a magenta frame around each patch:

    tmp/recolor --marks tmp/marks demo/yellow-coat.txt tmp/scans tmp/pages

## Recolor your own book

    recolor [--plain] [--marks FOLDER] RECIPE SCANS OUT

Each PNG file in the folder SCANS gets a page of the same name in the folder OUT. `--marks` also puts a marked copy of each page in FOLDER. `--plain` makes the same pages more slowly, without the processor's vector instructions (SIMD).

RECIPE is a text file of the lines below, in which `//` starts a comment. Positions are in pixels from a page's top left corner. A DAB is a CSS color, such as `#e8b820` or `gold`, or else `PAGE X Y`, which picks the color there. In a shape, PAGE may be `*` for every page.

| Line | Meaning |
|-|-|
| `old DAB` | This is a dab of the old color. The first should be its ordinary shade, which becomes exactly the new color. Add more for its other shades. |
| `new DAB` | This is the new color. |
| `box PAGE X Y WIDTH HEIGHT` | The program recolors in this rough box. With no shapes, it only lists the patches. |
| `oval PAGE X Y WIDTH HEIGHT` | It recolors in the ellipse that fills that box. |
| `outline PAGE X,Y X,Y X,Y ...` | It recolors in the shape that joins these corners in order, and the last to the first. |
| `spare SHAPE` | It never changes or reports a pixel in this box, oval or outline, whatever else covers it. |
| `protect DAB` | It leaves this color alone. |
| `swap` | It also turns the new color into the old one. `new` may then have several dabs. |
| `tolerance N` | A hue within N degrees of a dab's changes in full, and the change fades out at twice that. N is from 1 to 44, and the default is 11. |
| `speck N` | Patches of at most N pixels are counted but not listed. The default is 30. |

### If a page comes out wrong
- If some of the coat keeps its old color, give that shade an `old` dab. It may be closer to a protected color than to your dabs.
- If a muted coat, such as a lavender or sage one, keeps flecks of its old color, the scan may have strong color noise. A wider `tolerance` helps.
- If a swap of two like hues takes a shade for the wrong paint, dab it for the right one.
- If something else changes, as brown hair may with a yellow coat, spare it or protect it. Only color tells the coat from the rest of its shape.

You can also trace the coat. The recipe demo/traced-coat.txt does that, and spares the lips and the apple:

    tmp/recolor demo/traced-coat.txt tmp/scans tmp/pages

Its report lists no patches. The spared count is how many more pixels would have changed with no `spare` lines.

    old: #be3731 #601b1c #c84b46
    new: #e8b820
    page-1.png: 15,301 pixels changed, 5 spared
    page-2.png: 17,451 pixels changed, 9 spared

## What's proved
The compiler proves these for every recipe and scan, with SIMD and with `--plain`. They start from the recipe once it has been read, and its dabs once they've been picked. They say what's in a page that gets finished, and not that it will be. The fine print defines their terms, and says where the proofs stop.
- A page is made from its own scan, its own shapes and those for `*`. No pixel changes if it's spared or outside them. Each other one is recolored once, from the original and just as in a box, even where shapes overlap.
- An oval or an outline takes in just the pixels whose centers are inside it or on its edge.
- In a shape, an unspared pixel of the first old dab's color becomes exactly the new color, and in a swap the first new dab's becomes exactly the old. That leaves out a color that's also protected, or dabbed for both sides.
- Other shades move by their share of the change, rounded to a level from 0 to 255. Transparency is kept, and a wholly transparent pixel is left alone.
- A pixel that's at least as close to a protected color as to every dab of the old one never changes. In a swap, that goes for the dabs of the side that the pixel goes with. Protecting more colors never moves a pixel further, or the other way.
- Ink, paper and pure grays are never changed or reported, except by an exempt paint.
- A swap gives a pixel one of the two changes or neither, by the rule in the fine print.
- SIMD gives exactly the plain version's pixels, and finds exactly the same ones similar, by the rule in the fine print.
- A page's counts of changed and spared pixels are exact. Every similar pixel that no shape covers lies in some patch's box, and the patches' counts, with the specks', add up to the number of those pixels.
- A marked copy has opaque `#ff00ff` in the frame of each patch that's larger than a speck. Its other pixels are those of the page that's in OUT when the copy is made.
- No marked copy is made of a page that's recorded as failed, or before FOLDER is found to be neither SCANS nor OUT. One is only given up if a file can't be read or written, or once reading its page whole has been tried.
- A page is saved as a copy of its scan just when no pixel changed. Every file is written by Stet's own save, which replaces it whole or not at all.

## What's only tested
- Tests check that each shade gets the right share of the change. That takes in the coat's grain, shadows and folds, the shades between dabs, the limit on hues, and the soft edges toward ink, paper and protected colors.
- They check that scans aren't overwritten, even through a link, and that a crash, a second run or a scan that's being rewritten never leaves half a page.
- They check reading recipes, picking dabs, and each refusal and warning, such as for a shape that's off its page or a FOLDER that can't be used.
- They check that every page is tried, that every sound one is finished and gets its marked copy, and that a file that's only copied has all its bytes.
- They check which pixels make one patch, and so its count, whether it's a speck and that its box is no larger than it need be. They check printing the report, and that it lists the very patches that are framed.
- They check reading and writing PNG files, and compare the compression with zlib's and the gzip library's. test/any_scan.py checks every pixel of awkward scans' pages, and shares no code with the program.
- They check that the real vector instructions do what the code says, by comparing the two versions on all 16,777,216 colors for six recipes.

## The fine print
NOTES.md has the smaller rules that aren't here.

### Exit codes and warnings
The exit code is 0 if every page and marked copy was written, 1 if some weren't, and 2 if the run couldn't start. If the report can't be printed, it's 101, or 141 for a closed pipe.

Each `old` dab, and in a swap each `new` one, is checked. If its exact color is also protected, or dabbed for both sides of a swap, the recipe is refused at the earliest such line, and nothing is written. Otherwise, if a box would leave its color as it is, the run goes on, and prints `recolor: recipe line N: this dab changes nothing` on standard error.

### Shapes
A shape covers a pixel whose center is inside it or exactly on its edge. An outline needs three corners that aren't on one straight line, and may run either way or cross itself. A point is inside unless the clockwise and counterclockwise turns around it cancel, so tracing past your start leaves no hole. The numbers in an oval or an outline go up to 40,000.

A shape may reach past the right or bottom edge, but if the smallest box around it is wholly off the page, that page fails. A `*` shape never fails a page. A dab can't use `*`, but may be picked in a spared place.

### Ink, paper and hues
The change fades out on the way to ink and paper. A color's levels are its red, green and blue, from 0 to 255.
- **Ink** is any color with no level above 56, whose levels are within 10 of each other.
- **Paper** is any color whose red and green are at least 224, and whose blue is at least 208.
- A paint is **exempt** if its first dab is paper, or has levels within 16 of each other. So a white, gray or black coat can be recolored, but may take ink or paper along unless you protect them. In a swap, this goes for each direction.

Any other paint has a hue, however muted. It doesn't change or report a color whose hue is more than twice the tolerance from every dab's, though it may allow up to 3 on each level for scanner noise. A hue is an angle around the line of grays, and may be about a degree from a color picker's.

### Shades and folds
If a dab is darker than the first, and its hue is within the tolerance of the first's, or both are gray, each shade on the straight line between the two comes out as if you had dabbed it too, within 6 on each level. Protection and a swap's choice of side still go by your own dabs.

A very pale coat can miss that "within 6", if its darker dab is nearly gray and almost as light as paper. This is rare, but such a shade has been off by 48 levels.

A coat that's made darker keeps its folds. If the new color's levels average less than the first dab's, a dabbed shade that's the first dab dimmed evenly, down to half, becomes the new color dimmed alike, within 6 on each level, and so does each shade between the two. Its grain may soften in proportion. Ink and paper, the fades toward them, protection and a swap's choice of side come first.

A dark coat that's made light can get speckled where its shadow nears ink, since the grain that counts as ink stays dark.

### A swap's choice of side
A swap chooses as it would with no `protect` lines, which then weaken or stop that change just as they would outside a swap. A pixel that only one change would touch gets that one. If both would, it goes with the nearer dab when it's within a distance of 16 of one or at least half strong in both paints, and otherwise with the stronger paint. A tie leaves it alone. Those strengths leave out the shades between the dabs, and a pixel that has none without them goes with the nearer dab.

### Patches and marked copies
A pixel is **similar** just when a box would give it at least a third of the change (85 parts in 256), or would change it and it's within a distance of 16 of an `old` dab, or in a swap a `new` one. A spared pixel adds to no patch's count, though a patch's box may overlap it.

A frame is 4 pixels wide, and lies just outside its patch's box, so a patch whose box fills its page shows none. A copy with no frames is its page byte for byte.

FOLDER is made if need be, and can't be SCANS or OUT. Other files in it stay, and so does the earlier copy of a page that fails. If only a copy can't be made, the run goes on, and prints `recolor: couldn't mark NAME: ` and the reason on standard error.

### Rare names, links and two runs at once
A page's lines can't be pasted back if its name starts with a space, or has a control character (such as a tab), a line or paragraph separator, a direction mark, or bytes that aren't UTF-8. Rename such a scan first.

A symbolic link that leads out of FOLDER or OUT refuses the run with exit code 2, if RECIPE, SCANS, OUT or FOLDER is reached through it. So `--marks .` is refused if `scans` is a link to somewhere else. Name the real place instead.

Two runs into one OUT each leave whole pages. But a marked copy may then have the other run's page with this run's frames, and the exit code is still 0.

### Speed
On four cores with AVX-512, a book of 32 pages of 3,400 by 2,800 pixels and two spreads of 13,000 by 5,600 takes about 1 second and 19 MB, with boxes or outlines. It takes 1.5 seconds with only AVX2, 2 with `--marks` and 11 with `--plain`. These commands paint that book, which is 560 MB, and time it:

    mkdir -p tmp/load && cd tmp/load
    gcc -O3 -fopenmp ../../bench/paint_load.c -o paint -lz -lm && ./paint
    time ../recolor swap.txt scans pages

An 8-bit RGB or RGBA scan is read in bands of sixteen rows, and only the rows near a change are compressed again. Any other, such as a 16-bit or an interlaced one, is read whole, which is several times slower and takes about 10 to 30 bytes of memory a pixel.

### Where the proofs stop
A scan that's read in bands is covered from its unpacked bytes to the bytes that the new page should unpack to, and their checksum. The compression itself isn't proved:
- Unpacking is checked on every run, against the scan's own checksum, before its page is kept. It's proved that this check is made on the very bytes that the pixels come from.
- Packing and copying compressed bits are only tested, though it's proved that a stretch is only copied if the 32 KB before it are unedited. A slip there would almost surely leave a page that fails its checksum.

A scan that's read whole is covered from the decoded picture to the one that's encoded. Of a 16-bit scan, that means each level's high 8 bits. A marked copy with frames is read in one of those two ways, and is covered just as far.

Recording a page's result under the right name, and passing it on to the report and the marked copy, are only tested. Indexes and sums that the compiler couldn't prove safe are checked at run time.

## Working on the program
AGENTS.md has a map of the code, and says how to run the proofs and the tests.
