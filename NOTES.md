# Notes

## Open questions about the spec
- **What makes a variant "most specific"?** Taken to mean that it applies in only some of the cases in which each other matching variant does. Conditions aren't counted or ranked, and the order in the file never matters. So `vowel ㅗ` beats `vowel ㅗ ㅜ`, but `vowel ㅗ` against `final any` is a tie.
- **Does a tie stop the sheet?** Taken as yes, when a syllable on the sheet meets it. A guess could teach a student the wrong shape.
- **Is the brush width a length, or a share of the block?** Taken as a length in millimeters, like a real brush's, so it also stays the same when the whole block is resized.
- **Should specificity ignore cases in which a shape is never drawn?** Taken as no. For ㅏ, `as vowel` against `final any` is reported as a tie, though ㅏ is only ever drawn as a vowel. Otherwise the winner would depend on which other shapes draw this one.
- **Should a block have a limit on its strokes?** It has none. A real syllable has about 20, but 1,000 take seconds to number and 4,000 over a minute. Twelve parts that each draw the last one twice are enough for that, and `check` doesn't warn.
- **Should numbers and arrowheads have a least size?** They have none. A number is 7% of its square, so it's about 1 mm high in a 20 mm one, and an arrowhead is as long as the brush is wide. With a brush that's thick for its square (4 mm in 36), about half of the studio style's syllables lose an arrowhead to the numbers, and a few have two that overlap.

## Rules that must always hold
1. Every stroke that I defined for a syllable appears exactly once, in my order and my direction, and none of its letters is left out.
2. The most specific variant that matches is the one that's drawn.
3. If no variant is the most specific, I'm told which ones tie, and nothing is drawn on a guess.
4. Resizing a letter moves its strokes, and never changes the width of my brush.
5. A letter's paths stay inside the box that I gave it, however deeply it's nested. Its ink reaches half a brush further.
6. The rule that's named for a stroke is the rule that drew it.

## Other rules
- A style may leave letters out. Only the syllables that need them are refused, though `check` reports them and exits with 1. An unused rule is just a note.
- If any syllable can't be drawn, no output is written, and an existing file is kept. `--out` never overwrites the style, or a file of syllables that's given by `<`.
- A part or a letter that's drawn by another has to be defined, and no shape may be drawn inside itself, even by variants that never meet.
- A condition always looks at the syllable's own letters. Inside ㄲ, the initial is ㄲ and not ㄱ.
- A condition that no syllable can meet is a mistake, and so are two layouts with the same name, or two variants of one letter or part. A layout may have a part's name, since it's always shown as a layout.
- Letters are written in the order that their layout lists them.
- A part's variant may draw nothing, but a letter has to have a stroke, even inside another letter. A syllable in which one has none is refused.
- Points, including a curve's `via` points, lie from 0 to 100, with up to four decimal places. A box after `in` can't be empty or mirrored, though one that comes to less than a millionth of the block is rounded to nothing. Millimeters have up to two places.
- A square is at most 180 mm, to fit A4, and the brush is narrower than the square.
- Boxes, and parts within parts, each nest up to 1,000 deep. Deeper ones are refused so that they can't overflow the stack.
- A compound letter is spelled as one letter (ㄺ or ㅘ, not ㄹㄱ or ㅗㅏ). Anything but modern Korean and white space is refused, including punctuation.
- On a sheet, a rule's name that's wider than the page goes on to the next line.
- A number sits on the first half of its stroke, as near the start as it can. If other numbers are in the way, or it would hide a whole stroke such as a dot, it goes beside it with a pointer to the stroke's start. It overlaps a number or hides a stroke only if there's no room nearby.
- A stroke has no arrowhead if it's a dot or numbers cover it. Where it goes back over its own ink, the arrowhead follows the pass on the longer side of the turn.
