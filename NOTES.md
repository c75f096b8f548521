# Notes

## Open questions
- **What format are the scans in?** The spec doesn't say. The program reads and writes PNG. Saving a JPEG again would change pixels outside the boxes.
- **How is "closer" measured?** By the straight-line distance between red, green and blue values, to the nearest dab of each color. A pixel that's just as close to both is left alone. So protecting black ink also protects the coat's deepest shadows, unless they have a dab of their own.
- **What is a dab?** Either a written color or a spot on a page. Both are accepted.

## Rules that must always hold
1. Nothing outside my boxes ever changes.
2. A pixel that's closer to a protected color than to the old one never changes.
3. A swap decides both ways from my original pixels. Nothing is recolored twice, even where boxes overlap.
4. The SIMD pages are exactly the plain integer version's pages.
5. The coat takes the color that I asked for, and keeps its grain, its shadows and its ink lines.
6. I'm told about the patches of the old color that my boxes missed.
7. My scans are never overwritten, and a new page is never left half written.
