old page-1.png 180 240   // the coat's ordinary red
old page-1.png 250 290   // its shadow
old #c84b46              // and its palest streaks
new #e8b820

outline page-1.png 172,145 228,145 290,214 267,235 246,218 268,305 132,305 154,218 133,235 110,214
outline page-2.png 272,145 328,145 390,214 367,235 346,218 368,305 232,305 254,218 233,235 210,214
outline page-2.png 86,86 127,75 156,123 80,141   // her hood

spare oval page-1.png 186 132 28 16   // her lips
spare oval page-2.png 286 132 28 16
spare box page-1.png 360 304 40 40    // the apple
