# Notes

## Open questions about the spec
- **What makes a variant "most specific"?** Taken to mean that it applies in only some of the cases in which each other matching variant does. Conditions aren't counted or ranked, and the order in the file never matters. So `vowel ㅗ` beats `vowel ㅗ ㅜ`, but `vowel ㅗ` against `final any` is a tie.
- **Does a tie stop the sheet?** Taken as yes, when a syllable on the sheet meets it. A guess could teach a student the wrong shape.
- **Is the brush width a length, or a share of the block?** Taken as a length in millimeters, like a real brush's, so it also stays the same when the whole block is resized.

## Rules that must always hold
1. Every stroke that I defined for a syllable appears exactly once, in my order and my direction.
2. The most specific variant that matches is the one that's drawn.
3. If no variant is the most specific, I'm told which ones tie, and nothing is drawn on a guess.
4. Resizing a letter moves its strokes, and never changes the width of my brush.
5. A letter stays inside the box that I gave it, however deeply it's nested.
6. The rule that's named for a stroke is the rule that drew it.
