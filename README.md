# Recolor the Red Coat

`recolor` changes one painted color throughout a picture book, and keeps the brush texture, the shadows and the ink lines. It measures how much of the old paint each pixel holds, and exchanges just that much for the new paint. It also points out similar patches that your boxes missed.

## Try it
This builds the program, paints a two-page sample book, and makes its heroine's coat yellow:

    stet build -o tmp/recolor
    python3 demo/paint_book.py tmp/scans
    tmp/recolor demo/yellow-coat.txt tmp/scans tmp/pages

The new pages are in tmp/pages, and it prints:

    old: #be3731 #601b1c #c84b46
    new: #e8b820
    protected: #d25865
    page-1.png: 15,255 pixels changed
      box page-1.png 360 304 40 40  // missed? 869 similar pixels
    page-2.png: 15,250 pixels changed
      box page-2.png 80 80 72 56  // missed? 2,090 similar pixels

The first patch is an apple, and the second is her hood. To recolor the hood too, paste its line into the recipe and run the command again.

## The command

    recolor [--plain] RECIPE SCANS OUT

Each PNG file in the folder SCANS gets a page of the same name in the folder OUT. `--plain` uses the plain integer version in place of SIMD. The exit code is 0 if every page was written, 1 if some weren't, and 2 if the run couldn't start.

RECIPE is a text file, in which `//` starts a comment. Positions are in pixels from a page's top left corner. A DAB is a CSS color, such as `#e8b820` or `gold`, or else `PAGE X Y`, which picks the color there.

| Line | Meaning |
|-|-|
| `old DAB` | A dab of the old color. The first should be its ordinary shade, which becomes exactly the new color. Add more for its other shades. |
| `new DAB` | The new color. |
| `box PAGE X Y WIDTH HEIGHT` | A rough box to recolor in. With no boxes, a run only lists the patches. |
| `protect DAB` | A color to leave alone. |
| `swap` | Also turns the new color into the old one. `new` may then have several dabs. |
| `tolerance N` | How many degrees a hue may be from a dab's and still change in full, from 1 to 44. The change fades out at twice that. The default is 11. |
| `speck N` | Patches of at most N pixels are counted but not listed. The default is 30. |

Only color tells the coat from the rest of its box. If something else changes, as brown hair may with a yellow coat, protect it. If some of the coat then keeps its old color, that shade is closer to the protected one, so give it an `old` dab.

## Speed
On four cores with AVX-512, a book of 32 pages of 3,400 by 2,800 pixels and two spreads of 13,000 by 5,600 takes about 1 second and 19 MB, as a change or as a swap. With only AVX2 it takes 1.5 seconds, and `--plain` takes 11. To paint that book, which is 560 MB, and time it:

    mkdir -p tmp/load && cd tmp/load
    gcc -O3 -fopenmp ../../bench/paint_load.c -o paint -lz -lm && ./paint
    time ../recolor swap.txt scans pages

An 8-bit RGB or RGBA scan is read sixteen rows at a time. Only the rows near a change are compressed again, and the rest is copied as the scanner compressed it. Any other scan, such as a 16-bit or an interlaced one, is read whole, which is several times slower and takes about 10 to 30 bytes of memory a pixel.

## What's proved
The first three are about each row of a page's pixels, after it has been read and before it's written, and the colors and boxes once they've been taken from the recipe.
- Neither version changes a pixel outside the boxes.
- The plain version never changes a pixel that's at least as close to a protected color as to every dab of the old one. In a swap, that holds for each direction.
- The plain version recolors each boxed pixel once, from the original, even where boxes overlap. A swap gives it one of the two changes or neither, and a pixel that only one change would touch gets that one.
- Files are only written by the library's all-or-nothing save.

## What's only tested
- The SIMD version gives exactly the plain version's pixels and report, so protection and swaps under SIMD rest on this. The two are compared on generated palettes, and in the built program on all 16,777,216 colors for four recipes.
- The coat takes the new color, and keeps its grain, shadows and ink.
- Every similar pixel outside the boxes is counted in a patch.
- Reading recipes, picking dabs, and reading and writing PNG without loss.
- A scan that's read in bands gets the same pixels and report as one that's read whole, so each row is recolored once and put back in its place. The compression is compared with the gzip library's and with zlib's.
- Scans aren't overwritten, even through a link, and a crash or a second run never leaves half a page.

Indexes and sums that the compiler couldn't prove safe are checked at run time.

## The code
src/paint.stet turns dabs into a measure of the paint. src/plain.stet says what happens to a pixel, and src/fast.stet does the same with SIMD.

src/page.stet recolors a page that's read whole, and src/streamed.stet does the same in bands. src/book.stet tries the bands first, and reads whole any scan that they refuse. src/zlib unpacks a stream with vectors, and splices edits into it.
