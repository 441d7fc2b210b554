# Reviews

## 2027-01-07, at fcf96fb
One small bug. I found no wrong stroke, variant, borrowed block or line of a copybook.

### Bug
**`--out` overwrites the file of syllables that's given by `<`, if a line of it has been read already.** A script that takes a lesson's title first meets this:

    printf 'Lesson 1\n가나\n' > lesson
    { read -r title; hoek sheet styles/studio.hoek -o lesson; } < lesson

- Right answer: exit with 2 and keep the file, as it does when nothing was read first. NOTES.md says that `--out` never overwrites "a file of syllables that's given by `<`".
- What it did: exited with 0, said nothing, and replaced `lesson` with the HTML. `-o lesson <> lesson` replaces it too.

### For the owner to decide
- **A piped lesson can be overwritten.** `cat lesson | hoek sheet styles/studio.hoek -o lesson` replaces it without a word. NOTES.md only protects a file that's given by `<`.
- **Smaller squares lose arrowheads without warning.** In the studio style, `--square 20` leaves a stroke without one in 2,225 syllables, such as stroke 3 of 국. `--brush 4` does so in 5,414, such as 가. NOTES.md allows this. None is lost at the style's own sizes.
- **In a style, a lone CR or U+2028 doesn't end a comment,** though each begins a line in a copybook. A variant after `# note` and U+2028 is ignored, and the general rule is drawn. A style with CR line ends that opens with a comment is read as empty, so with `--borrow` everything is borrowed, with exit 0.
- **A second `--borrow` silently replaces the first.** `--borrow studio.hoek --borrow partial.hoek` refuses a syllable that the studio style can draw.
- **A tie stops a syllable that has no layout in your style from being borrowed,** though settling it would give the same borrowed block as ignoring it. This is the open question in NOTES.md.

### What I tried
- 3,000 generated pairs of styles with the same names, gaps, ties, blank parts and nested boxes, through `sheet`, `draw` and `copybook` with `--borrow`. Exit codes, points, brush widths, rules, headings, plans and the places of a copybook's models and gray squares all matched a separate model.
- All 11,172 studio syllables at five sizes, for numbers that overlap or hide a stroke and for arrowheads that point astray. Also 11,400 generated strokes, most with a backward entry or return, and a few dots and very short strokes.
- The studio style cut short at every byte, and with one word changed in 3,000 ways. Nothing crashed, and no refusal wrote any output.
- Styles from pipes, a style that borrows from itself, links, a full output, a plan piped back in, odd spellings and spaces, and the edges of the sizes.
- A copybook of every syllable, all borrowed (1 s) or with a stem of 1,000 points (6 s), and `check` with 400 variants of one part.

I had no browser, so I saw only a few models, drawn from their SVG by a script, and no printed page.
