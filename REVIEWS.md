# Reviews

## 2027-01-08, at 7b3aa41
One bug, on a rare kind of scan. I saw no lost data, wrong pixel or panic.

### Bug: a sound page gets no marked copy
**Input.** Case 1 of "Show me the missed patches", with a scan whose compressed stream ends in an empty block that has just one Huffman code. zlib and Go's image/png both read it. From the project's top, this makes it:

    import os, sys, zlib
    sys.path.insert(0, "demo")
    from paint_book import png_file
    red, white = b"\xc0\x30\x2a", b"\xff" * 3
    rows = b"".join(b"\0" + white * 8 + (red if 8 <= y < 16 else white) * 8 + white * 8
                    for y in range(24))
    packer = zlib.compressobj()
    stream = packer.compress(rows) + packer.flush(zlib.Z_SYNC_FLUSH)
    stream += bytes.fromhex("05e001040000000010" + "00" * 32 + "04")
    stream += zlib.adler32(rows).to_bytes(4, "big")
    assert zlib.decompress(stream) == rows
    os.makedirs("tmp/rare", exist_ok=True)
    open("tmp/rare/p.png", "wb").write(png_file(24, 24, stream))
    open("tmp/r.txt", "w").write("old #c0302a\nnew gold\n")

Then run `tmp/recolor --marks tmp/rare-marks tmp/r.txt tmp/rare tmp/rare-pages`.

**The right answer** is a marked copy with 192 frame pixels, and exit code 0. Each page that's written gets a copy, and nothing is wrong with this page or with FOLDER.

**The program** writes the page and lists `box p.png 8 8 8 8`, but makes no copy. It prints `recolor: couldn't mark p.png: Unreadable`, and exits with 1. So does `--plain`. The same scan is marked if a pixel changes (`box p.png 8 8 4 8`), or if no patch is listed (`speck 64`).

I made this stream by hand. None that I had zlib or Go write failed this way.

### For the owner to decide
I saw each of these. README.md, NOTES.md or the ticket allows all but the linked recipe, which none of them mentions.
1. **In a swap, a `protect` line can send a pixel the other way, and change it more.** Swapping `#c0302a` with `#800000`, `#941230` becomes the darker `#73001a`. Add `protect #68482a`, and it becomes the much lighter `#c53750`. Of 19,008 colors in each of ten such recipes, at most 10 changed more. Should protection have no say in a swap's choice of side?
2. **Two runs into one OUT can leave a misleading copy, with exit code 0.** I paused a `--marks` run after it wrote p.png, and had another run recolor the square. The first then framed a gold square as missed. Should it say "couldn't mark" if its page has been replaced?
3. **A listed patch whose box is the whole page gets no frame,** as on a page that's all `#c0302a`. Someone who only flips through the copies sees nothing there. Should such a page get a frame inside its edge?
4. **A symbolic link that leads out of FOLDER or OUT can refuse the run.** `--marks .` exits with 2 if `scans` or `out` is a link to somewhere else. So does `--marks desk desk/r.txt scans out` if the recipe is such a link, though it runs without the option. Nothing is lost, but the message says to edit package.stet. Should these run?

### What else I tried, and found right
- 700 random scans of every PNG color type and depth, some interlaced or transparent, with boxes, spared places and `--marks`. A separate decoder and model checked the pages, the patches and every pixel of the copies.
- 3,000 scans with flipped bits or cut short, and headers that promise huge pages. Each damaged one failed alone.
- 6,000 recipes that darken a light coat, for the rule on folds, and 1,500 random ones with swaps, protected colors and extreme tolerances, comparing SIMD with `--plain`.
- Some 30 awkward FOLDERs, links and pipes in each folder, a limit on file size, odd page names pasted back, and odd recipes.
- The program's own pages and copies as scans, twelve times over.
- The timed book with and without `--marks`, 3,000 pages, and a 13,000 by 5,600 page with 284,550 patches. That took 0.8 s to mark, and 7 s with all its lines pasted back.
