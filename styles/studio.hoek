# A complete style, to use as it is or to copy and change.
# A point is x,y in percent of its box, from the top left. Strokes are listed in writing order.

brush 2 mm
square 36 mm

group upright { ㅏ ㅐ ㅑ ㅒ ㅓ ㅔ ㅕ ㅖ ㅣ }
group flat { ㅗ ㅛ ㅜ ㅠ ㅡ }
group wrapping { ㅘ ㅙ ㅚ ㅝ ㅞ ㅟ ㅢ }

# Layouts

layout beside when vowel upright and final none {
  across { 52: draw initial in 0,18 to 100,76   8: gap   40: draw vowel }
}

layout beside-over-final when vowel upright and final any {
  down {
    54: across { 52: draw initial in 0,6 to 100,90   8: gap   40: draw vowel }
    12: gap
    34: draw final in 14,0 to 94,100
  }
}

layout above when vowel flat and final none {
  down { 46: draw initial in 16,10 to 84,100   10: gap   44: draw vowel }
}

layout above-over-final when vowel flat and final any {
  down {
    32: draw initial in 16,0 to 84,100
    7: gap
    23: draw vowel
    10: gap
    28: draw final in 16,0 to 84,100
  }
}

layout wrapped when vowel wrapping and final none {
  draw initial in 2,6 to 54,44
  draw vowel
}

layout wrapped-over-final when vowel wrapping and final any {
  down {
    62: { draw initial in 2,0 to 54,48   draw vowel }
    10: gap
    28: draw final in 14,0 to 94,100
  }
}

# Parts

part bar { stroke 0,65 via 50,65 to 100,35 }
part stem { stroke 20,0 via 50,2 to 50,12 to 50,100 }
part ring {
  stroke 50,0 via 22,0 0,22 to 0,50 via 0,78 22,100 to 50,100
    via 78,100 100,78 to 100,50 via 100,22 78,0 to 50,0
}

# The foot of ㄴ, ㄷ, ㄹ and ㅌ lifts toward a vowel that stands beside it.
part foot { stroke 0,0 to 0,85 via 0,100 to 15,100 to 100,98 }
part foot lifting when as initial and vowel upright {
  stroke 0,0 to 0,85 via 0,100 to 15,100 via 60,100 to 100,86
}

# Consonants

letter ㄱ { stroke 0,4 to 94,0 via 96,55 to 88,100 }
letter ㄱ sweeping when as initial and vowel upright { stroke 6,4 to 94,0 via 80,70 to 0,100 }
letter ㄴ { draw foot in 4,0 to 100,100 }
letter ㄷ { stroke 4,2 to 90,0   draw foot in 4,2 to 100,100 }
letter ㄹ {
  stroke 4,2 to 90,0 to 88,48
  stroke 4,50 to 88,48
  draw foot in 4,50 to 100,100
}
letter ㅁ { stroke 6,2 to 10,100   stroke 6,2 to 94,0 to 90,98   stroke 10,100 to 90,98 }
letter ㅂ {
  stroke 8,4 to 10,100
  stroke 92,0 to 90,98
  stroke 9,48 to 91,46
  stroke 10,100 to 90,98
}
letter ㅅ { stroke 54,0 via 44,64 to 0,100   stroke 44,40 via 66,78 to 100,100 }
letter ㅈ {
  stroke 10,2 to 82,0 via 54,66 to 0,100
  stroke 53,49 via 74,80 to 100,100
}
letter ㅊ { stroke 34,0 to 62,3   draw ㅈ in 0,32 to 100,100 }
letter ㅋ { draw ㄱ   stroke 0,54 to 93,50 }
letter ㅋ sweeping when as initial and vowel upright { draw ㄱ   stroke 0,48 to 76,44 }
letter ㅌ { stroke 4,2 to 90,0   stroke 4,50 to 86,48   draw foot in 4,2 to 100,100 }
letter ㅍ {
  stroke 4,2 to 96,0
  stroke 27,2 to 32,99
  stroke 73,1 to 68,98
  stroke 0,100 to 100,97
}
letter ㅎ { stroke 36,0 to 64,2   stroke 0,30 to 100,27   draw ring in 20,52 to 80,100 }
letter ㅎ tall when as initial and vowel upright {
  stroke 36,0 to 64,2   stroke 0,26 to 100,23   draw ring in 14,46 to 86,100
}

# A ring is drawn in from the long sides of its box, so that it stays nearly round.
letter ㅇ { draw ring in 18,0 to 82,100 }
letter ㅇ beside when as initial and vowel upright { draw ring in 4,6 to 92,94 }

letter ㄲ { across { 41: draw ㄱ   18: gap   41: draw ㄱ } }
letter ㄸ { across { 41: draw ㄷ   18: gap   41: draw ㄷ } }
letter ㅃ { across { 42: draw ㅂ   16: gap   42: draw ㅂ } }
letter ㅆ { across { 46: draw ㅅ   8: gap   46: draw ㅅ } }
letter ㅉ { across { 45: draw ㅈ   10: gap   45: draw ㅈ } }
letter ㄳ { across { 42: draw ㄱ   12: gap   46: draw ㅅ } }
letter ㄵ { across { 40: draw ㄴ   14: gap   46: draw ㅈ } }
letter ㄶ { across { 40: draw ㄴ   12: gap   48: draw ㅎ } }
letter ㄺ { across { 43: draw ㄹ   14: gap   43: draw ㄱ } }
letter ㄻ { across { 43: draw ㄹ   14: gap   43: draw ㅁ } }
letter ㄼ { across { 43: draw ㄹ   14: gap   43: draw ㅂ } }
letter ㄽ { across { 40: draw ㄹ   14: gap   46: draw ㅅ } }
letter ㄾ { across { 43: draw ㄹ   14: gap   43: draw ㅌ } }
letter ㄿ { across { 38: draw ㄹ   14: gap   48: draw ㅍ } }
letter ㅀ { across { 40: draw ㄹ   12: gap   48: draw ㅎ } }
letter ㅄ { across { 42: draw ㅂ   12: gap   46: draw ㅅ } }

# Upright vowels

letter ㅣ { draw stem in 40,0 to 80,100 }
letter ㅏ { draw stem in 25,0 to 65,100   stroke 45,48 to 100,47 }
letter ㅑ { draw stem in 25,0 to 65,100   stroke 45,36 to 100,35   stroke 45,64 to 100,63 }
letter ㅓ { stroke 5,46 to 72,45   draw stem in 52,0 to 92,100 }
letter ㅕ { stroke 5,34 to 72,33   stroke 5,62 to 72,61   draw stem in 52,0 to 92,100 }
letter ㅐ { draw stem in 10,6 to 50,92   stroke 30,48 to 85,47   draw stem in 70,0 to 100,100 }
letter ㅒ {
  draw stem in 10,6 to 50,92
  stroke 30,36 to 85,35
  stroke 30,64 to 85,63
  draw stem in 70,0 to 100,100
}
letter ㅔ { stroke 0,46 to 48,45   draw two-stems }
letter ㅖ { stroke 0,34 to 48,33   stroke 0,62 to 48,61   draw two-stems }
part two-stems { draw stem in 33,6 to 63,92   draw stem in 76,0 to 100,100 }

# After ㅜ, the short stroke drops below its bar.
letter ㅓ low when vowel ㅝ { stroke 0,84 to 72,83   draw stem in 52,0 to 92,100 }
letter ㅔ low when vowel ㅞ { stroke 0,84 to 48,83   draw two-stems }

# Flat vowels

letter ㅡ { draw bar in 0,40 to 100,50 }
letter ㅗ { stroke 50,0 to 50,70   draw bar in 0,64 to 100,74 }
letter ㅛ { stroke 33,4 to 34,70   stroke 67,0 to 66,69   draw bar in 0,64 to 100,74 }
letter ㅜ { draw bar in 0,16 to 100,26   stroke 50,22 to 50,100 }
letter ㅠ { draw bar in 0,16 to 100,26   stroke 33,22 via 34,66 to 28,96   stroke 67,21 to 67,100 }

# Wrapping vowels fill the block, and leave its top left for the initial.

letter ㅘ { draw ㅗ in 0,60 to 60,100   draw ㅏ in 60,0 to 100,100 }
letter ㅙ { draw ㅗ in 0,60 to 58,100   draw ㅐ in 60,0 to 100,100 }
letter ㅚ { draw ㅗ in 0,60 to 68,100   draw ㅣ in 60,0 to 100,100 }
letter ㅝ { draw ㅜ in 0,57 to 66,100   draw ㅓ in 60,0 to 100,100 }
letter ㅞ { draw ㅜ in 0,57 to 62,100   draw ㅔ in 58,0 to 100,100 }
letter ㅟ { draw ㅜ in 0,57 to 68,100   draw ㅣ in 60,0 to 100,100 }
letter ㅢ { draw ㅡ in 0,54 to 68,100   draw ㅣ in 60,0 to 100,100 }

# Marks, for copybooks. Each one's box is the whole block.
# A dot ends where it begins, so that it gets no arrowhead, which would cover it.

mark period { stroke 20,88 to 20,88 }
mark comma { stroke 18,80 via 27,88 to 13,100 }
mark exclamation { stroke 50,4 to 50,68   stroke 50,88 to 50,88 }
mark question {
  stroke 26,24 via 28,0 74,0 to 74,26 via 74,46 50,44 to 50,68
  stroke 50,88 to 50,88
}
