# Reviews

## 2027-01-08, at 7b3aa41
One bug, on a rare kind of scan. I saw no lost data, wrong pixel or panic.

### Bug: a sound page gets no marked copy
**Input.** Case 1 of "Show me the missed patches", with a scan whose compressed stream ends in an empty block that has just one Huffman code. zlib and Go's image/png both read it. From the project's top, this makes it:

    import os, sys, zlib
    sys.path.insert(0, "demo")
    from paint_book import png_file
    red, white = b"\xc0\x30\x2a", b"\xff" * 3
    rows = b"".join(b"\0" + white * 8 + (red if 8 <= y < 16 else white) * 8 + white * 8
                    for y in range(24))
    packer = zlib.compressobj()
    stream = packer.compress(rows) + packer.flush(zlib.Z_SYNC_FLUSH)
    stream += bytes.fromhex("05e001040000000010" + "00" * 32 + "04")
    stream += zlib.adler32(rows).to_bytes(4, "big")
    assert zlib.decompress(stream) == rows
    os.makedirs("tmp/rare", exist_ok=True)
    open("tmp/rare/p.png", "wb").write(png_file(24, 24, stream))
    open("tmp/r.txt", "w").write("old #c0302a\nnew gold\n")

Then run `tmp/recolor --marks tmp/rare-marks tmp/r.txt tmp/rare tmp/rare-pages`.

**The right answer** is a marked copy with 192 frame pixels, and exit code 0. Each page that's written gets a copy, and nothing is wrong with this page or with FOLDER.

**The program** writes the page and lists `box p.png 8 8 8 8`, but makes no copy. It prints `recolor: couldn't mark p.png: Unreadable`, and exits with 1. So does `--plain`. The same scan is marked if a pixel changes (`box p.png 8 8 4 8`), or if no patch is listed (`speck 64`).

I made this stream by hand. None that I had zlib or Go write failed this way.

### For the owner to decide
I saw each of these. README.md, NOTES.md or the ticket allows all but the linked recipe, which none of them mentions.
1. **In a swap, a `protect` line can send a pixel the other way, and change it more.** Swapping `#c0302a` with `#800000`, `#941230` becomes the darker `#73001a`. Add `protect #68482a`, and it becomes the much lighter `#c53750`. Of 19,008 colors in each of ten such recipes, at most 10 changed more. Should protection have no say in a swap's choice of side?
2. **Two runs into one OUT can leave a misleading copy, with exit code 0.** I paused a `--marks` run after it wrote p.png, and had another run recolor the square. The first then framed a gold square as missed. Should it say "couldn't mark" if its page has been replaced?
3. **A listed patch whose box is the whole page gets no frame,** as on a page that's all `#c0302a`. Someone who only flips through the copies sees nothing there. Should such a page get a frame inside its edge?
4. **A symbolic link that leads out of FOLDER or OUT can refuse the run.** `--marks .` exits with 2 if `scans` or `out` is a link to somewhere else. So does `--marks desk desk/r.txt scans out` if the recipe is such a link, though it runs without the option. Nothing is lost, but the message says to edit package.stet. Should these run?

### What else I tried, and found right
- 700 random scans of every PNG color type and depth, some interlaced or transparent, with boxes, spared places and `--marks`. A separate decoder and model checked the pages, the patches and every pixel of the copies.
- 3,000 scans with flipped bits or cut short, and headers that promise huge pages. Each damaged one failed alone.
- 6,000 recipes that darken a light coat, for the rule on folds, and 1,500 random ones with swaps, protected colors and extreme tolerances, comparing SIMD with `--plain`.
- Some 30 awkward FOLDERs, links and pipes in each folder, a limit on file size, odd page names pasted back, and odd recipes.
- The program's own pages and copies as scans, twelve times over.
- The timed book with and without `--marks`, 3,000 pages, and a 13,000 by 5,600 page with 284,550 patches. That took 0.8 s to mark, and 7 s with all its lines pasted back.

## 2027-01-08, at 9e8b27b
One new bug, with coats of a muted color. I saw no lost data or panic. The code hasn't changed since the review above, so its bug and questions stand.

### Bug: recoloring a muted coat also recolors grays and other hues
**Input.** A lavender coat, with pale blue sky and a gray in its box. From the project's top, this makes the page and the recipe:

    import os, sys
    sys.path.insert(0, "demo")
    from paint_book import save
    os.makedirs("tmp/muted", exist_ok=True)
    stripes = ["c8c0e0", "9690a8", "c0d0e0", "c8c8c8"]  # coat, its shadow, sky, gray
    save("tmp/muted/p.png", [b"".join(bytes.fromhex(s) * 8 for s in stripes)] * 8)
    open("tmp/r.txt", "w").write("old #c8c0e0\nnew #1c2860\nbox p.png 0 0 32 8\n")

Then run `tmp/recolor tmp/r.txt tmp/muted tmp/muted-pages`.

**The right answer** leaves the sky and the gray alone. README.md says that the change fades out at twice the tolerance, which is 22 degrees of hue here, and the sky is 45 degrees from the dab. NOTES.md says that even "a nearly gray dab of a colored paint takes in no gray". Its only exception is a gray, black or white paint, and lavender isn't one: its levels are 32 apart, where README.md's gray coat has them within 16.

**The program** turns the sky `#68829f` and the gray `#79838e`, with no warning and exit code 0. It leaves the coat's own shadow, which has just the dab's hue, as `#9690a8`. So does `--plain`. With the box on only the coat and its shadow, it lists the sky and the gray as a missed patch.

With `old #c8c0e4`, which is hardly different, the sky and the gray stay and the shadow changes.

It happens with other ordinary coats too:

| Recipe | Pixel | Becomes |
|-|-|-|
| sage, `old #8a9a7e` and `new #c0302a` | gray `#8c8c8c` | `#a0656d` |
| the same | tan `#9a8c7e`, 64 degrees away | `#ae655f` |
| dark green, `old #2f4f3f` and `new #e8b820` | gray `#404040` | `#685739` |
| the same | blue `#2f404f`, 58 degrees away | `#645e46` |
| the lavender, with `tolerance 20` | gray `#c8c8c8` | `#21344c` |

When I painted the sample's coat lavender and made it navy, its box showed as a speckled rectangle in the sky.

### For the owner to decide
I saw each of these, in gaps that README.md or NOTES.md names.
1. **A coat that's just short of "light" loses its folds when it's made darker.** With `old #787878`, `old #484848` and `new #203020`, the dabbed shadow becomes flat `#000000`. So does `#434d3e` on a `#708068` coat. Should the rule on folds reach below an average of 128?
2. **A light gray coat can keep a stripe of its old color between two dabs.** With `old #d0d0c8`, `old #707068` and `new #2f4f3f`, both dabs turn dark green, but `#a0a098`, halfway between them, stays light gray. Should the shades between two dabs count as the paint?
3. **A dark coat that's made light gets speckled where its shadow nears ink.** With `old #2f4f3f`, `old #1c2926` and `new #e8b820`, `#1e2825` stays as it is, and `#1a2b26`, within 4 on each level, becomes `#896a13`. On the sample's page, the grain there turns into black and yellow dots. Is that an acceptable price for leaving ink alone?

### What else I tried, and found right
- Nine changes of color on the sample's first page, which I looked at. That's where the bug and the third question showed.
- 1,350 scans from my own DEFLATE encoder, with codes of up to 15 bits, matches as far back as 32,768, and empty and mixed blocks. libpng read each page and marked copy with no warning, and every pixel was right.
- 12,000 damaged streams inside chunks with correct checksums. Just those that zlib couldn't unpack failed, each alone. A scan with spare bytes after its pixels also fails, as damaged, though libpng only warns of it.
- 16-bit and interlaced spreads of 13,000 by 5,600. Each took at most 18 s with `--marks`, and up to 32 bytes of memory a pixel.
- A run under valgrind, which has no AVX-512. Its pages, copies and report were the same, byte for byte.
- Color profiles, resolution, EXIF before and after the pixels, a transparent color that's the new color or the frame's, and a name of 255 bytes.
- An outline of 200,000 corners, 5,000 spared ovals, 100 dabs with 100 protected colors, and a scan packed in blocks of 40 bytes. None took 2 s.
- 30 runs that were sent a signal to stop at random moments. Every page and copy stayed whole, and the next run cleared the hidden files that they left.
- Empty and repeated arguments, a recipe from a pipe or in another encoding, and huge numbers in a recipe.
