# Recolor the Red Coat

`recolor` changes one painted color throughout a picture book, and keeps the brush texture, the shadows and the ink lines. It measures how much of the old paint each pixel holds, and exchanges just that much for the new paint. It also points out similar patches that your boxes missed.

## Try it
This builds the program, paints a two-page sample book, and makes its heroine's coat yellow:

    stet build -o tmp/recolor
    python3 demo/paint_book.py tmp/scans
    tmp/recolor demo/yellow-coat.txt tmp/scans tmp/pages

The new pages are in tmp/pages, and it prints:

    old: #be3731 #601b1c #c84b46
    new: #e8b820
    protected: #d25865
    page-1.png: 15,255 pixels changed
      box page-1.png 360 304 40 40  // missed? 869 similar pixels
    page-2.png: 15,250 pixels changed
      box page-2.png 80 80 72 56  // missed? 2,090 similar pixels

The first patch is an apple, and the second is her hood. To recolor the hood too, paste its line into the recipe and run the command again.

## The command

    recolor [--plain] RECIPE SCANS OUT

Each PNG file in the folder SCANS gets a page of the same name in the folder OUT. `--plain` uses the plain integer version in place of SIMD. The exit code is 0 if every page was written, 1 if some weren't, and 2 if the run couldn't start.

RECIPE is a text file, in which `//` starts a comment. Positions are in pixels from a page's top left corner. A DAB is a CSS color, such as `#e8b820` or `gold`, or else `PAGE X Y`, which picks the color there.

| Line | Meaning |
|-|-|
| `old DAB` | A dab of the old color. The first should be its ordinary shade, which becomes exactly the new color. Add more for its other shades. |
| `new DAB` | The new color. |
| `box PAGE X Y WIDTH HEIGHT` | A rough box to recolor in. With no boxes, a run only lists the patches. |
| `protect DAB` | A color to leave alone. |
| `swap` | Also turns the new color into the old one. `new` may then have several dabs. |
| `tolerance N` | How many degrees a hue may be from a dab's and still change in full, from 1 to 44. The change fades out at twice that. The default is 11. |
| `speck N` | Patches of at most N pixels are counted but not listed. The default is 30. |

Only color tells the coat from the rest of its box. If something else changes, as brown hair may with a yellow coat, protect it. If some of the coat then keeps its old color, that shade is closer to the protected one, so give it an `old` dab.

On four cores, 32 pages of 2,880 by 3,200 pixels take 1 to 2 seconds and 500 MB, and most of that time goes to PNG. `--plain` takes about 3 seconds more. One page of 14,400 by 14,400 takes 3 seconds and 1.5 GB.

## What's proved
The first three are about a page's pixels once they've been read, and the colors and boxes once they've been taken from the recipe.
- Neither version changes a pixel outside the boxes.
- The plain version never changes a pixel that's at least as close to a protected color as to every dab of the old one. In a swap, that holds for each direction.
- The plain version recolors each boxed pixel once, from the original, even where boxes overlap. A swap gives it one of the two changes or neither, and a pixel that only one change would touch gets that one.
- Files are only written by the library's all-or-nothing save.

## What's only tested
- The SIMD version gives exactly the plain version's pixels and report, so protection and swaps under SIMD rest on this. The two are compared on generated palettes, and in the built program on all 16,777,216 colors for four recipes.
- The coat takes the new color, and keeps its grain, shadows and ink.
- Every similar pixel outside the boxes is counted in a patch.
- Reading recipes, picking dabs, and reading and writing PNG without loss.
- Scans aren't overwritten, even through a link, and a crash or a second run never leaves half a page.

Indexes and sums that the compiler couldn't prove safe are checked at run time.

## The code
src/paint.stet turns dabs into a measure of the paint. src/plain.stet says what happens to a pixel, and src/fast.stet does the same with SIMD.
