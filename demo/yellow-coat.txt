old page-1.png 180 240   // the coat's ordinary red
old page-1.png 250 290   // its shadow
old #c84b46              // and its palest streaks
new #e8b820
protect page-1.png 200 140   // her lips

box page-1.png 105 130 190 180
box page-2.png 205 130 190 180
