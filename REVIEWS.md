# Reviews

## 2027-01-07, at fcf96fb
One small bug. I found no wrong stroke, variant, borrowed block or line of a copybook.

### Bug
**`--out` overwrites the file of syllables that's given by `<`, if a line of it has been read already.** A script that takes a lesson's title first meets this:

    printf 'Lesson 1\n가나\n' > lesson
    { read -r title; hoek sheet styles/studio.hoek -o lesson; } < lesson

- Right answer: exit with 2 and keep the file, as it does when nothing was read first. NOTES.md says that `--out` never overwrites "a file of syllables that's given by `<`".
- What it did: exited with 0, said nothing, and replaced `lesson` with the HTML. `-o lesson <> lesson` replaces it too.

### For the owner to decide
- **A piped lesson can be overwritten.** `cat lesson | hoek sheet styles/studio.hoek -o lesson` replaces it without a word. NOTES.md only protects a file that's given by `<`.
- **Smaller squares lose arrowheads without warning.** In the studio style, `--square 20` leaves a stroke without one in 2,225 syllables, such as stroke 3 of 국. `--brush 4` does so in 5,414, such as 가. NOTES.md allows this. None is lost at the style's own sizes.
- **In a style, a lone CR or U+2028 doesn't end a comment,** though each begins a line in a copybook. A variant after `# note` and U+2028 is ignored, and the general rule is drawn. A style with CR line ends that opens with a comment is read as empty, so with `--borrow` everything is borrowed, with exit 0.
- **A second `--borrow` silently replaces the first.** `--borrow studio.hoek --borrow partial.hoek` refuses a syllable that the studio style can draw.
- **A tie stops a syllable that has no layout in your style from being borrowed,** though settling it would give the same borrowed block as ignoring it. This is the open question in NOTES.md.

### What I tried
- 3,000 generated pairs of styles with the same names, gaps, ties, blank parts and nested boxes, through `sheet`, `draw` and `copybook` with `--borrow`. Exit codes, points, brush widths, rules, headings, plans and the places of a copybook's models and gray squares all matched a separate model.
- All 11,172 studio syllables at five sizes, for numbers that overlap or hide a stroke and for arrowheads that point astray. Also 11,400 generated strokes, most with a backward entry or return, and a few dots and very short strokes.
- The studio style cut short at every byte, and with one word changed in 3,000 ways. Nothing crashed, and no refusal wrote any output.
- Styles from pipes, a style that borrows from itself, links, a full output, a plan piped back in, odd spellings and spaces, and the edges of the sizes.
- A copybook of every syllable, all borrowed (1 s) or with a stem of 1,000 points (6 s), and `check` with 400 variants of one part.

I had no browser, so I saw only a few models, drawn from their SVG by a script, and no printed page.

## 2027-01-07, second review, at 6708bd3
One small new bug. The code is the same as above, and that review's bug is still there.

### Bug
**With a very fine brush, a dot is hidden by its own number's pointer.**

    hoek copybook styles/studio.hoek '가.!?' --brush 0.2

- Right answer: each model shows its dot in ink. NOTES.md's rule 8 gives every model her strokes, and says that a number goes beside a dot so as not to hide it, and "hides a stroke only if there's no room nearby". The period's square is otherwise empty.
- What it did: exited with 0. A red pointer 0.22 mm wide is painted over all of the 0.2 mm dot, so the period's model shows no ink, and `!` and `?` show no dot. It takes a brush of about 0.6% of the square or less, as with `--square 85 --brush 0.5`.

### For the owner to decide
- **A rule for just one syllable can tie with a general one.** Add `letter ㄱ ga when initial ㄱ and vowel ㅏ and final none { stroke 0,0 to 90,90 }` to the studio style, and 가 is refused for a tie with `ㄱ sweeping`. The new rule also covers ㄱ as the vowel of 가, which never happens. NOTES.md allows this. Adding `as initial` settles it, but the message doesn't say so.
- **A ring's number can be away from its start, with nothing to show where that is.** With the README's `--square 60 --brush 4`, it's over 12% of the way round in 494 syllables, such as stroke 7 of 좋. With `--square 20`, it's up to a quarter. NOTES.md says "as near the start as it can". At the style's own sizes, every ring's number is at its start.
- **`check` is slow when many rules tie.** Add copies of `part stem vN when final any { stroke 0,0 to 0,100 }` to the studio style: 20 take 3 s, 100 take a minute and 200 nearly five. The likelier mistakes that I tried took 11 s at most, so I don't count it as a bug.
- **Half of a tie's advice fails for equal conditions,** such as `final any` and `final not none`. Adding a rule with both, as the message and the README suggest, makes three rules tie.
- **`hoek sheet STYLE 다 -o lesson < lesson` replaces the lesson too,** with exit 0. The syllables come from the argument there, but it's worth settling along with the bug above about `<`.

### What I tried
- `check` and `explain` on 600 generated styles, each over all 11,172 syllables, against a separate model. They had nested groups, `not`, `as`, keywords as names, CRLF, and code inside comments. Every tie, gap, blank letter, unused rule, count, stroke order and line number matched.
- A sheet at every square from 10 to 180 mm, in steps of 0.01. Nothing left the margins or overlapped the row before it, and no exercise that fits a page was split.
- About 14,000 characters, each between two syllables, through `explain` and `copybook`. Only white space, modern Korean and the copybook's marks were accepted.
- All studio syllables at the style's own sizes, for letters whose ink runs together, numbers on another stroke and strokes that are mostly covered. Some letters just touch, as in 혹, and nothing is worse.
- The release build, with odd options, numbers and file names. Also `--out` to a named pipe and past a limit on file size, and input that's closed, slow, nonblocking or from a terminal.
- A layout or a variant for every syllable (under 4 s), 100,000 parts in a chain or a cycle (refused at once), and a copybook of 200,000 syllables (11 s and 1.7 GB).

I had no browser either, so I saw 20 models that a script drew from their SVG, and no printed page.
