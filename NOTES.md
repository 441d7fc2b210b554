# Notes

## Rules that must always hold
1. Every stroke that I defined for a syllable or a mark appears exactly once, in my order and my direction, in each model, gray square and explanation. None of a syllable's letters is left out.
2. The most specific variant that matches is the one that's drawn. If none is the most specific, I'm told which ones tie, and nothing is drawn on a guess or borrowed in their place.
3. Every stroke has my brush's width, in a model or a gray square. Resizing a letter or a whole block only moves its strokes.
4. A letter's paths stay inside the box that I gave it, however deeply it's nested. Its ink reaches half a brush further.
5. The rule that's named for a stroke is the rule that drew it.
6. Read in order, a copybook's models are exactly my text. No syllable or mark is lost, repeated or moved at the end of a line or a page.
7. A copybook's plan shows exactly what its pages hold.
8. Borrowing never changes a syllable or a mark that my style can draw. Every block comes whole from one style. A borrowed one says so in its heading, and keeps these rules with the other style's strokes, rules and boxes, but with my brush.
9. `--out` never overwrites a style that I named, or a file that I gave as standard input.
10. My style gives the same strokes and line numbers, whichever kind of line break it's written with.
11. A model shows where each ring starts, and no pointer hides a dot.

## Other rules
### Styles
- A style may leave letters out. Only the syllables that need them are refused or borrowed, though `check` then exits with 1. An unused rule is just a note.
- A part or a letter that's drawn by another has to be defined, and no shape may be drawn inside itself, even by variants that never meet.
- A part's variant may draw nothing, but a letter has to have a stroke, even inside another letter. A syllable in which one has none is refused.
- Letters are written in the order that their layout lists them.
- A condition always looks at the syllable's own letters. Inside ㄲ, the initial is ㄲ and not ㄱ.
- A condition that no syllable can meet is a mistake.
- Two layouts can't share a name, and nor can two variants of one letter or part. A layout may have a part's name, and either may have a mark's. `draw period` always means the part, and a part never stands in for a missing mark.
- Points, including a curve's `via` points, lie from 0 to 100, with up to four decimal places. A box after `in` can't be empty or mirrored, though one that comes to less than a millionth of the block is rounded to nothing. Millimeters have up to two places.
- The line breaks, in a style or a copybook's text, are LF, CR, a vertical tab, a form feed, U+0085, U+2028 and U+2029. CR followed by LF is one break. A form feed doesn't begin a page.

### Ties and borrowing
- Conditions aren't counted or ranked, and the order in the file never matters. So `vowel ㅗ` beats `vowel ㅗ ㅜ`, but ties with `final any`. Even cases in which a shape is never drawn are compared, so for ㅏ, `as vowel` ties with `final any`.
- A tie matters only to the syllables that meet it. One in my style stops the run even if the syllable also lacks a letter or a layout, which would otherwise have it borrowed. One in the `--borrow` style matters only if the syllable has to be borrowed.

### Models
- A number sits on the first half of its stroke, as near the start as it can. If other numbers are in the way, or it would hide a whole stroke such as a dot, it goes beside it with a pointer to the stroke's start. It overlaps a number or hides a stroke only if there's no room nearby.
- A ring is a stroke that ends exactly where it began, and isn't a dot. Its number covers its start, even at a junction, or else has a pointer that ends there. No other number goes on or just beside that start, so rings that share one all have pointers. If a number has no room nearby and would land on it, it goes to the square's left margin.
- Where pointers would cover most of a dot, or of a stroke that's short enough to lie under one, they stop a quarter of a number's radius from its start, and go on past it if they lead elsewhere. A ring's pointer stops short of a dot at its start in the same way, still aimed at the start. Among dots that nearly touch, little of a pointer may be left. A number goes round to a side from which its pointer needs no such break, if it can.
- A stroke has no arrowhead if it's a dot or numbers cover it. Where it goes back over its own ink, the arrowhead follows the pass on the longer side of the turn.
- Numbers and arrowheads have no least size. A number is 7% of its square, and an arrowhead is as long as the brush is wide. With a brush that's thick for its square, arrowheads may overlap or be lost to the numbers.
- A block has no limit on its strokes, and `check` doesn't warn of many, though 1,000 take seconds to number and 4,000 over a minute.

### Pages
- A square is at most 180 mm, to fit A4, and the brush is narrower than the square.
- On a sheet or in a key, a rule's name that's wider than the page goes on to the next line.
- A copybook's rows begin at the left margin, and its first set of columns touches the right one. Sets touch each other, and the room after a page's last set isn't ruled.
- Separate arguments are words on one line of a copybook.
- The key begins on a new page. A mark's entry reads `! (mark) · 1–2: exclamation`.

### Refusals
- A compound letter is spelled as one letter (ㄺ or ㅘ, not ㄹㄱ or ㅗㅏ). Anything but modern Korean and white space is refused, apart from a copybook's four marks. Their look-alikes, such as … and ！, are refused too.
- If any syllable or mark can't be drawn, no output is written, and an existing file is kept.
- With `--borrow`, each reason that something can't be drawn begins with its style's file name. Mine come first.
- A run with several faults is refused for the first of these: an `--out` that leads to the ordinary file on standard input (before anything is read), the style, the `--borrow` style, the sizes, a copybook's set that doesn't fit the page, the spelling, all that can't be drawn, a syllable whose marks don't fit a copybook's line, and an `--out` that leads to a style.
