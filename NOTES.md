# Notes

## Open questions about the spec
- **Is a stroke a ring if it ends only near its start, or runs on past it?** Taken to be no, since the ticket says "ends where it began". Its number can still move along it with a thick brush.
- **What should a ring's pointer do if ending on its start would hide a dot there?** Rule 14 asks for both. It's taken to stop just short of the dot, still aimed at the start.

## Rules that must always hold
In a borrowed block, the strokes, rules and boxes are those of the style that it's borrowed from. The brush is still mine.

1. Every stroke that I defined for a syllable appears exactly once, in my order and my direction, and none of its letters is left out.
2. The most specific variant that matches is the one that's drawn.
3. If no variant is the most specific, I'm told which ones tie, and nothing is drawn on a guess.
4. Resizing a letter moves its strokes, and never changes the width of my brush.
5. A letter's paths stay inside the box that I gave it, however deeply it's nested. Its ink reaches half a brush further.
6. The rule that's named for a stroke is the rule that drew it.
7. Read in order, a copybook's models are exactly my text. No syllable or mark is lost, repeated or moved at the end of a line or a page.
8. Every model and gray square has my strokes, in my order and direction, at my brush's width.
9. A copybook's plan shows exactly what its pages hold.
10. Every block comes whole from one style, and its heading says so if it's borrowed.
11. Borrowing never changes a syllable or a mark that my style can draw.
12. `--out` never overwrites a style that I named, or a file that I gave as standard input.
13. My style gives the same strokes and line numbers, whichever kind of line break it's written with.
14. A model shows where each ring starts, and no pointer hides a dot.

## Other rules
- A variant is the most specific if it applies in only some of the cases in which each other matching variant does. Conditions aren't counted or ranked, and the order in the file never matters. So `vowel ㅗ` beats `vowel ㅗ ㅜ`, but `vowel ㅗ` against `final any` is a tie.
- That includes cases in which the shape is never drawn. For ㅏ, `as vowel` against `final any` is a tie, though ㅏ is only ever a vowel.
- A syllable with a tie in my style is never borrowed, even if it also lacks a letter or a layout. The run stops and names the tied rules.
- A tie stops the output when one of its syllables meets it. One in the `--borrow` style matters only to a syllable that has to be borrowed.
- A syllable or a mark is borrowed if my style has no layout or rule for it, or one of its letters draws nothing. Borrowing never uses the other style's brush or square, though a mistake in those is still refused.
- With `--borrow`, each reason that something can't be drawn begins with its style's file name. Mine come first.
- The brush's width is a length in millimeters, so it also stays the same when the whole block is resized.
- A block has no limit on its strokes, and `check` doesn't warn of many, though 1,000 take seconds to number and 4,000 over a minute.
- Numbers and arrowheads have no least size. A number is 7% of its square, and an arrowhead is as long as the brush is wide. With a brush that's thick for its square, arrowheads may overlap or be lost to the numbers.
- A style may leave letters out. Only the syllables that need them are refused or borrowed, though `check` reports them and exits with 1. An unused rule is just a note.
- If any syllable or mark can't be drawn, no output is written, and an existing file is kept.
- An `--out` that leads to the ordinary file on standard input is refused before anything is read, so it exits with 2 whatever else is wrong with the styles or the text.
- A part or a letter that's drawn by another has to be defined, and no shape may be drawn inside itself, even by variants that never meet.
- A condition always looks at the syllable's own letters. Inside ㄲ, the initial is ㄲ and not ㄱ.
- A condition that no syllable can meet is a mistake, and so are two layouts with the same name, or two variants of one letter or part. A layout may have a part's name, since it's always shown as a layout.
- Letters are written in the order that their layout lists them.
- A part's variant may draw nothing, but a letter has to have a stroke, even inside another letter. A syllable in which one has none is refused.
- Points, including a curve's `via` points, lie from 0 to 100, with up to four decimal places. A box after `in` can't be empty or mirrored, though one that comes to less than a millionth of the block is rounded to nothing. Millimeters have up to two places.
- A square is at most 180 mm, to fit A4, and the brush is narrower than the square.
- Boxes, and parts within parts, each nest up to 1,000 deep. Deeper ones are refused so that they can't overflow the stack.
- A compound letter is spelled as one letter (ㄺ or ㅘ, not ㄹㄱ or ㅗㅏ). Anything but modern Korean and white space is refused, apart from a copybook's four marks. Their look-alikes, such as … and ！, are refused too.
- On a sheet or in a key, a rule's name that's wider than the page goes on to the next line.
- A number sits on the first half of its stroke, as near the start as it can. If other numbers are in the way, or it would hide a whole stroke such as a dot, it goes beside it with a pointer to the stroke's start. It overlaps a number or hides a stroke only if there's no room nearby.
- A ring is a stroke that ends exactly where it began, and isn't a dot. Its number covers its start, even at a junction, or else has a pointer that ends there. No other number goes on or just beside that start, so rings that share one all have pointers. If a number has no room nearby and would land on it, it goes to the square's left margin.
- Where pointers would cover most of a dot, or of a stroke that's short enough to lie under one, they stop a quarter of a number's radius from its start, and go on past it if they lead elsewhere. Among dots that nearly touch, that can leave little of a pointer. A number goes round to a side from which its pointer needs no such break, if it can.
- A stroke has no arrowhead if it's a dot or numbers cover it. Where it goes back over its own ink, the arrowhead follows the pass on the longer side of the turn.
- A part or a layout may have a mark's name. `draw period` always means the part, and a part never stands in for a missing mark.
- Any of Unicode's line breaks begins a line, in a copybook or a style: LF, CR, a vertical tab, a form feed, U+0085, U+2028 and U+2029. CR followed by LF is one break. A form feed doesn't begin a page. Separate arguments are words on one line.
- A copybook's rows begin at the left margin, and its first set of columns touches the right one. Sets touch each other, and the room after a page's last set isn't ruled.
- The key begins on a new page. A mark's entry reads `! (mark) · 1–2: exclamation`.
- A copybook with several faults is refused for the first of these: an `--out` that's standard input's file, the style, the `--borrow` style, the sizes, a set that doesn't fit the page, the spelling, all that can't be drawn, and a syllable whose marks don't fit a line.
