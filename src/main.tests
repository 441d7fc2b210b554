// These tests run the real main on a simulated machine.
import server/scenarios { CommandResult, read_file, run_command, write_file }
import ./samples

// A name and its contents.
type File = (Str, [u8])

fn with_files(files: [File], scene: fn()) {
  scenarios.run(main, autostart: false, files: files, scene)
}

// Styles

const small_style = """
  layout beside when final none \{ across \{ 1: draw initial  1: draw vowel } }
  part stem \{ stroke 50,0 to 50,100 }
  letter ㄱ \{ stroke 0,0 to 100,0 to 100,100 }
  letter ㄱ slanted when vowel ㅏ ㅓ \{ stroke 0,0 to 100,0 to 0,100 }
  letter ㄱ narrow when vowel ㅓ ㅣ \{ stroke 50,0 to 100,0 to 100,100 }
  letter ㅏ \{ draw stem  stroke 50,50 to 100,50 }
  letter ㅓ \{ stroke 0,50 to 50,50  draw stem }
  letter ㅣ \{ draw stem }
  """

const small: [File] = [("small", small_style)]

const tie_message = """
  can't draw 거: these rules for ㄱ tie
      ㄱ slanted (line 4)
      ㄱ narrow (line 5)
    Narrow their conditions, or add a rule for just the cases that they share.

  """

const marked_style = """
  layout open when final none \{ across \{ 1: draw initial   1: draw vowel } }
  layout closed when final any \{ down \{ 2: across \{ 1: draw initial   1: draw vowel }   1: draw final } }
  letter ㄱ \{ stroke 0,10 to 80,10 to 80,90 }
  letter ㄴ \{ stroke 10,10 to 10,90 to 90,90 }
  letter ㄷ \{ stroke 10,10 to 90,10   draw ㄴ }
  letter ㄹ \{ down \{ 1: draw ㄱ   1: draw ㄷ } }
  letter ㅣ \{ stroke 50,0 to 50,100 }
  letter ㅏ \{ draw ㅣ   stroke 50,50 to 100,50 }
  mark period \{ stroke 20,90 to 20,90 }
  mark comma \{ stroke 20,85 to 15,100 }
  mark exclamation \{ down \{ 7: stroke 50,0 to 50,100   2: gap   1: stroke 50,50 to 50,50 } }

  """

const marked: [File] = [("marked", marked_style)]

const my_style = """
  square 45 mm
  layout open when final none \{ across \{ 1: draw initial   1: draw vowel } }
  part stem \{ stroke 50,0 to 50,100 }
  part later \{ }
  letter ㄱ \{ stroke 0,10 to 80,10 to 80,90 }
  letter ㄷ wide when vowel ㅏ \{ stroke 10,10 to 90,10   stroke 10,10 to 10,90 to 90,90 }
  letter ㅅ \{ draw later }
  letter ㅣ \{ draw stem }
  letter ㅏ \{ draw stem   stroke 50,50 to 100,50 }
  letter ㅓ \{ stroke 0,50 to 50,50   draw stem }

  """

const other_style = """
  brush 5 mm
  square 60 mm
  layout side when final none \{ across \{ 3: draw initial   2: draw vowel } }
  layout stack when final any \{ down \{ 2: across \{ 1: draw initial   1: draw vowel }   1: draw final } }
  part stem \{ stroke 30,0 to 50,10   stroke 50,10 to 50,100 }
  letter ㄱ \{ stroke 0,0 to 100,0 to 100,100 }
  letter ㄱ flat when as final \{ stroke 0,20 to 100,20 to 100,80 }
  letter ㄴ \{ stroke 0,0 to 0,100 to 100,100 }
  letter ㄷ \{ stroke 0,0 to 100,0   draw ㄴ }
  letter ㅅ \{ stroke 50,0 to 0,100   stroke 40,40 to 100,100 }
  letter ㅣ \{ draw stem }
  letter ㅏ \{ draw stem   stroke 50,40 to 100,40 }
  mark exclamation \{ stroke 50,0 to 50,70   stroke 50,90 to 50,90 }

  """

const mine_and_other: [File] = [("mine.hoek", my_style), ("other.hoek", other_style)]

const open_layout = `layout open when final none { across { 1: draw initial   1: draw vowel } }`
const closed_layout = `layout closed when final any { down { 2: across { 1: draw initial   1: draw vowel }   1: draw final } }`
const giyeok = `letter ㄱ { stroke 0,10 to 80,10 to 80,90 }`
const nieun = `letter ㄴ { stroke 10,10 to 10,90 to 90,90 }`
const stem = `letter ㅣ { stroke 50,0 to 50,100 }`
const sweeping = `letter ㄱ sweeping when as initial { stroke 0,0 to 90,0 to 0,100 }`
const giyeok_style = "{open_layout}\n{giyeok}\n{stem}\n"
const nieun_style = "{open_layout}\n{nieun}\n{stem}\n"
const both_style = "{open_layout}\n{giyeok}\n{nieun}\n{stem}\n"

const mine_and_two_lenders: [File] = [
  ("mine.hoek", giyeok_style),
  ("a.hoek", nieun_style),
  ("b.hoek", both_style),
]

const sweeping_style = """
  {open_layout}
  {stem}
  letter ㅏ \{ draw ㅣ   stroke 50,50 to 100,50 }
  {giyeok}
  letter ㄱ sweeping when as initial and vowel ㅏ ㅣ \{ stroke 0,0 to 90,0 to 0,100 }

  """

// Returns each block's ink, with its width and its strokes' rules, in the order that it's drawn.
fn inks(command: Str) -> List<Text> {
  drawn = run_command(command)
  expect drawn.exit_code == 0
  drawn.stdout.split_text("<g class=\"").list()[1..].map(group => Text(group.cut_text("</g>").0))
}

// explain, draw and sheet

test "explain names the rules behind each stroke" with scenarios {
  stdout = """
    가 (ㄱㅏ), layout beside (line 1)
       1  initial  ㄱ slanted (line 4)
       2  vowel    ㅏ (line 6) > stem (line 2)
       3  vowel    ㅏ (line 6)

    기 (ㄱㅣ), layout beside (line 1)
       1  initial  ㄱ narrow (line 5)
       2  vowel    ㅣ (line 8) > stem (line 2)

    """
  with_files(small, () => {
    expect run_command("explain small ㄱㅏ 기") == CommandResult { stdout }
    expect run_command("explain small", input: "\u{feff}가\r\nㄱㅣ\r\n") == CommandResult { stdout }
  })
}

test "draw prints or saves a picture, at the sizes that are asked for" with scenarios {
  with_files(small, () => {
    printed = run_command("draw small 가 --square 90").stdout
    expect printed.contains(`<rect width="90"`) and printed.contains(`stroke-width="2.4"`)
    expect run_command("draw small 가 --square 90 -o out.svg") == CommandResult {}
    expect read_file("out.svg") == printed
    expect run_command("draw small 가 --brush 1.25").stdout.contains(`stroke-width="1.25"`)
    expect run_command("draw small 가 --brush 36")
      == CommandResult { exit_code: 2, stderr: "a 36 mm brush doesn't fit in a 36 mm square\n" }
  })
}

test "a picture of a ring and a fine dot is written exactly" with scenarios {
  rules = """
    {open_layout}
    letter ㅇ \{ stroke 50,0 to 0,100 to 100,100 to 50,0 }
    letter ㅣ \{ stroke 50,50 to 50,50 }
    """
  stdout = """
    <svg xmlns="http://www.w3.org/2000/svg" width="145.91mm" height="108.2mm" viewBox="0 0 145.91 108.2" font-family="sans-serif" stroke-linecap="round" stroke-linejoin="round">
    <rect width="100%" height="100%" fill="white"/>
    <g transform="translate(4 4)">
    <g fill="none" stroke="#d99" stroke-width="0.2"><rect width="100.2" height="100.2"/>
    <path d="M50.1 0V100.2M0 50.1H100.2" stroke-width="0.1" stroke-dasharray="0.8 1"/></g>
    <g class="model" fill="none" stroke="#222" stroke-width="0.2">
    <path d="M29.6,9.1 L9.1,91.1 L50.1,91.1 L29.6,9.1"><title>1: ㅇ (line 2)</title></path>
    <path d="M70.6,50.1 L70.6,50.1"><title>2: ㅣ (line 3)</title></path>
    </g>
    <g class="arrows" fill="white"><path d="M30.74,13.65 L30.85,13.83 L30.77,13.79 L30.72,13.86Z"/></g>
    <g class="numbers" fill="white" font-weight="bold" text-anchor="middle">
    <path d="M62.66,50.1 L69.38,50.1" stroke="#d22" stroke-width="0.6"/>
    <circle cx="29.6" cy="9.1" r="3.61" fill="#d22"/>
    <text x="29.6" y="11.18" font-size="5.77">1</text>
    <circle cx="62.66" cy="50.1" r="3.61" fill="#d22"/>
    <text x="62.66" y="52.18" font-size="5.77">2</text>
    </g>
    </g>
    <text x="108.2" y="8" font-size="2.8" fill="#555">이 (ㅇㅣ), layout open</text>
    <text x="108.2" y="12" font-size="2.8" fill="#555">1: ㅇ</text>
    <text x="108.2" y="16" font-size="2.8" fill="#555">2: ㅣ</text>
    </svg>

    """
  with_files(small, () => {
    write_file("fine", rules)
    expect run_command("draw fine 이 --square 100.2 --brush 0.2") == CommandResult { stdout }
  })
}

test "sheet saves pages to print, unless there's a tie" with scenarios {
  with_files(small, () => {
    expect run_command("sheet small 가 ㄱㅣ -o lesson.html") == CommandResult {}
    expect read_file("lesson.html") is some(html) and html.count(`class="model"`) == 2
    expect run_command("sheet small 가거") == CommandResult { exit_code: 1, stderr: tie_message }
  })
}

// copybook

test "a plan keeps the text's words, marks and line breaks" with scenarios {
  input = "기린 나가다\n\n  난   ㄱㅣㄹ 가 \nㄷㅏㄹ린다!\n가.\n"
  with_files(marked, () => {
    expect run_command("copybook marked --plan", input: input)
      == CommandResult { stdout: "page 1\n기린\n나가다\npage 2\n난_길_가\n달린다!\npage 3\n가.\n" }
  })
}

test "a plan in columns has longer lines" with scenarios {
  with_files(marked, () => {
    expect run_command(
      "copybook marked 기린, 나가다 난 길 가다가 기다린다. 달린다! --down --blank 0 --plan"
    )
      == CommandResult {
        stdout: "page 1\n기린,_나가다\n난_길_가다가\npage 2\n기다린다.\n달린다!\n",
      }
  })
}

test "a plan breaks long words" with scenarios {
  input = "난 기다린다! 가 가나다라가나다라길 간다\n"
  with_files(marked, () => {
    expect run_command("copybook marked --square 45 --trace 0 --blank 0 --plan", input: input)
      == CommandResult {
        stdout: "page 1\n난\n기다린\n다!_가\n가나다라\n가나다라\npage 2\n길_간다\n",
      }
  })
}

test "copybook prints or saves its pages or its plan, as the options say" with scenarios {
  with_files(marked, () => {
    command = "copybook marked 가 나! --square 20 --brush 1.25 --trace 2 --blank 9"
    html = run_command(command).stdout
    expect html.count(`class="model"`) == 3 and html.count(`class="tracing"`) == 6
    expect html.count(`stroke-width="1.25"`) == 9 and html.count(`<rect width="20"`) == 12 * 9
    expect run_command("{command} -o out") == CommandResult {}
    expect read_file("out") == html
    expect run_command("{command} -o out --plan") == CommandResult {}
    expect read_file("out") == "page 1\n가_나!\n"
  })
}

test "the plan and the pages refuse the same things, and leave the files alone" with scenarios {
  tied_rules = `letter ㄱ first when as initial { stroke 0,0 to 90,0 to 0,100 }`
    + `letter ㄱ open when final none { stroke 0,0 to 90,0 to 90,100 }`
  tie = """
    can't draw 가: these rules for ㄱ tie
        ㄱ first (line 12)
        ㄱ open (line 12)
      Narrow their conditions, or add a rule for just the cases that they share.
    """
  no_room = "lines doesn't fit on a page, so lower --square, --trace or --blank"
  (arguments, exit_code, message): (Text, u8, Text) = each(
    ("marked 간다?", 1, "can't draw ?: the style has no `mark question`"),
    (
      "marked 마?",
      1,
      "can't draw 마: no rule for ㅁ applies\ncan't draw ?: the style has no `mark question`",
    ),
    ("marked 간다 !", 1, "in !, ! has to come right after a syllable or another mark"),
    ("tied 난 가다.", 1, tie),
    (
      "marked 간다... --square 60",
      2,
      "in 간다..., a syllable with its marks is longer than a line of 3 squares",
    ),
    ("marked 가 --square 61 --down", 2, "a set of 3 {no_room}"),
    ("marked 가 --trace 6", 2, "a set of 8 {no_room}"),
    ("marked 가 --brush 36", 2, "a 36 mm brush doesn't fit in a 36 mm square"),
    ("marked", 2, "there are no syllables to draw"),
  )
  with_files(marked, () => {
    write_file("tied", marked_style + tied_rules)
    write_file("out", "last week's")
    for options in ["", " --plan", " -o out", " --plan -o out"] {
      expect run_command("copybook {arguments}{options}")
        == CommandResult { exit_code, stderr: "{message}\n" }
    }

    expect read_file("out") == "last week's"
  })
}

test "a set that doesn't fit is refused before a misspelling" with scenarios {
  stderr = "a set of 8 lines doesn't fit on a page, so lower --square, --trace or --blank\n"
  with_files(small, () => {
    expect run_command("copybook small ㄱㅏㄸ --trace 6") == CommandResult { exit_code: 2, stderr }
  })
}

test "the other commands refuse punctuation, and check says nothing of marks" with scenarios {
  stderr = "in 가., . isn't a modern Korean letter or syllable\n"
  with_files(marked, () => {
    for command in ["sheet", "draw", "explain"] {
      expect run_command("{command} marked 가.") == CommandResult { exit_code: 1, stderr }
    }

    write_file("unmarked", marked_style.cut_text("mark ").0)
    expect run_command("check marked") == run_command("check unmarked")
  })
}

// check

test "check reports on the whole style" with scenarios {
  with_files(small, () => {
    checked = run_command("check small")
    expect checked.exit_code == 1 and checked.stderr == ""
    expect checked.stdout.contains(
      "can't draw 거 걱 걲 걳 건 걵 and 40 more: these rules for ㄱ tie\n"
    )
    expect checked.stdout.ends_with("\n2 of 11,172 syllables can be drawn.\n")
  })
}

test "an unused rule is only a note" with scenarios {
  with_files(small, () => {
    write_file("spare", "part spare \{}\n" + samples.studio_text)
    expect run_command("check spare") == CommandResult {
      stdout: "note: spare (line 1) is never used\n11,172 of 11,172 syllables can be drawn.\n",
    }
  })
}

test "check lists a missing letter before an unused rule, and fails only for the letter"
    with scenarios {
  letters = Set.of(hangul.initials + hangul.vowels + hangul.finals)
  complete = "{open_layout}\n{closed_layout}\npart spare \{ }\n"
    + letters.map(letter => "letter {letter} \{ stroke 0,0 to 9,9 }\n").join("")
  gap = "can't draw 긔 긕 긖 긗 긘 긙 and 526 more: no rule for ㅢ applies\n"
  note = "note: spare (line 3) is never used\n"
  with_files(small, () => {
    write_file("complete", complete)
    expect run_command("check complete")
      == CommandResult { stdout: "{note}11,172 of 11,172 syllables can be drawn.\n" }

    write_file("lacking", complete.replace("letter ㅢ", "# letter ㅢ"))
    expect run_command("check lacking") == CommandResult {
      exit_code: 1,
      stdout: "{gap}{note}10,640 of 11,172 syllables can be drawn.\n",
    }
  })
}

test "check tells a layout from a part of the same name" with scenarios {
  rules = `part x {}  layout x when vowel ㅏ and final none { draw initial  draw vowel }`
    + `  layout y when vowel ㅏ ㅓ and final none { draw initial  draw vowel }`
    + `  layout z when vowel ㅓ and final none { draw initial  draw vowel }`
  notes = "note: layout y (line 1) is never used\nnote: x (line 1) is never used\n"
  with_files(small, () => {
    write_file("twins", rules + "\n" + samples.studio_text)
    expect run_command("check twins")
      == CommandResult { stdout: notes + "11,172 of 11,172 syllables can be drawn.\n" }
  })
}

// Ties, and other syllables that can't be drawn

test "every syllable that can't be drawn is reported, and none is printed" with scenarios {
  stderr = tie_message
    + "can't draw 나 니: no rule for ㄴ applies\n"
    + "can't draw 각 간 갇 갈 감 갑 and 2 more: no layout applies\n"
  with_files(small, () => {
    expect run_command("explain small 가거나나니 각간갇갈감갑갓강")
      == CommandResult { exit_code: 1, stderr }
  })
}

test "a letter whose parts all draw nothing is reported, and not left off the sheet"
    with scenarios {
  message = "can't draw 안: ㄴ (line 71) draws nothing\n"
  with_files(small, () => {
    write_file(
      "bare",
      samples.studio_text
        + `part foot bare when as final and initial ㅇ and vowel ㅏ and final ㄴ {}`,
    )
    expect run_command("sheet bare 아 안") == CommandResult { exit_code: 1, stderr: message }
    expect run_command("check bare") == CommandResult {
      exit_code: 1,
      stdout: message + "11,171 of 11,172 syllables can be drawn.\n",
    }
  })
}

test "every rule in a tie is named, by check too, but not one that they beat" with scenarios {
  extra = `letter ㄱ third when vowel ㅓ ㅜ { draw stem }  letter ㄱ fourth when vowel ㅓ ㅡ { draw stem }`
  tied = """
    these rules for ㄱ tie
        ㄱ slanted (line 4)
        ㄱ narrow (line 5)
        ㄱ third (line 9)
        ㄱ fourth (line 9)
      Narrow
    """
  with_files(small, () => {
    write_file("tied", small_style + "\n" + extra)
    expect run_command("explain tied 거").stderr.starts_with("can't draw 거: {tied}")
    expect run_command("check tied").stdout.contains(tied)
  })
}

test "a tie between layouts names them" with scenarios {
  stderr = """
    can't draw 가: these layouts tie
        beside (line 1)
        again (line 9)
      Narrow their conditions, or add a rule for just the cases that they share.

    """
  with_files(small, () => {
    write_file(
      "tied",
      small_style + "\n" + `layout again when final none { draw initial  draw vowel }`,
    )
    expect run_command("sheet tied 가") == CommandResult { exit_code: 1, stderr }
  })
}

test "a rule for one syllable needs `as initial` to beat a general one that has it" with scenarios {
  rule = `letter ㄱ ga when initial ㄱ and vowel ㅏ and final none { stroke 0,0 to 90,90 }`
  stdout = """
    가 (ㄱㅏ), layout open (line 1)
       1  initial  ㄱ ga (line 6)
       2  vowel    ㅏ (line 3) > ㅣ (line 2)
       3  vowel    ㅏ (line 3)

    기 (ㄱㅣ), layout open (line 1)
       1  initial  ㄱ sweeping (line 5)
       2  vowel    ㅣ (line 2)

    """
  with_files(small, () => {
    write_file("tied", sweeping_style + rule)
    tied = run_command("explain tied 가")
    expect tied.exit_code == 1 and tied.stdout == ""
    expect tied.stderr.contains("tie\n    ㄱ sweeping (line 5)\n    ㄱ ga (line 6)\n")

    write_file("settled", sweeping_style + rule.replace("when", "when as initial and"))
    expect run_command("explain settled", input: "ㄱㅏㄱㅣ\n") == CommandResult { stdout }
  })
}

test "a rule with both of two equal conditions joins their tie" with scenarios {
  rules = """
    {closed_layout}
    {giyeok}
    letter ㅣ short when final any \{ stroke 50,0 to 50,80 }
    letter ㅣ stubby when final not none \{ stroke 50,0 to 50,70 }
    letter ㅣ both when final any and final not none \{ stroke 50,0 to 50,60 }
    """
  with_files(small, () => {
    write_file("tied", rules)
    tied = run_command("sheet tied 긱")
    expect tied.exit_code == 1 and tied.stdout == ""
    expect tied.stderr.contains("ㅣ short (line 3)\n    ㅣ stubby (line 4)\n    ㅣ both (line 5)\n")
  })
}

// --borrow

test "a borrowed syllable has the other style's rules, and its neighbors have mine" with scenarios {
  stdout = """
    가 (ㄱㅏ), layout open (line 2)
       1  initial  ㄱ (line 5)
       2  vowel    ㅏ (line 9) > stem (line 3)
       3  vowel    ㅏ (line 9)

    나 (ㄴㅏ), layout side (line 3), borrowed
       1  initial  ㄴ (line 8)
       2  vowel    ㅏ (line 12) > stem (line 5)
       3  vowel    ㅏ (line 12) > stem (line 5)
       4  vowel    ㅏ (line 12)

    거 (ㄱㅓ), layout open (line 2)
       1  initial  ㄱ (line 5)
       2  vowel    ㅓ (line 10)
       3  vowel    ㅓ (line 10) > stem (line 3)

    """
  with_files(mine_and_other, () => {
    expect run_command("explain mine.hoek 가 ㄴㅏ 거 --borrow other.hoek")
      == CommandResult { stdout }
  })
}

test "a syllable with no variant, no layout or a blank letter is borrowed whole" with scenarios {
  stdout = """
    다 (ㄷㅏ), layout open (line 2)
       1  initial  ㄷ wide (line 6)
       2  initial  ㄷ wide (line 6)
       3  vowel    ㅏ (line 9) > stem (line 3)
       4  vowel    ㅏ (line 9)

    디 (ㄷㅣ), layout side (line 3), borrowed
       1  initial  ㄷ (line 9)
       2  initial  ㄷ (line 9) > ㄴ (line 8)
       3  vowel    ㅣ (line 11) > stem (line 5)
       4  vowel    ㅣ (line 11) > stem (line 5)

    각 (ㄱㅏㄱ), layout stack (line 4), borrowed
       1  initial  ㄱ (line 6)
       2  vowel    ㅏ (line 12) > stem (line 5)
       3  vowel    ㅏ (line 12) > stem (line 5)
       4  vowel    ㅏ (line 12)
       5  final    ㄱ flat (line 7)

    시 (ㅅㅣ), layout side (line 3), borrowed
       1  initial  ㅅ (line 10)
       2  initial  ㅅ (line 10)
       3  vowel    ㅣ (line 11) > stem (line 5)
       4  vowel    ㅣ (line 11) > stem (line 5)

    """
  with_files(mine_and_other, () => {
    expect run_command("explain mine.hoek 다디각시 --borrow other.hoek") == CommandResult { stdout }
  })
}

test "--borrow changes nothing if my style can draw it all" with scenarios {
  command = each("sheet", "copybook", "draw", "explain")
  with_files(mine_and_other, () => {
    alone = run_command("{command} mine.hoek 가다거")
    expect alone.exit_code == 0
    for file in ["other.hoek", "mine.hoek"] {
      expect run_command("{command} mine.hoek 가다거 --borrow {file}") == alone
    }
  })
}

test "each style's blocks are inked as it would ink them, with my brush and square" with scenarios {
  command = each("sheet", "draw", "copybook --trace 0 --blank 0")
  (options, sizes): (Text, Text) = each(
    ("", " --brush 2.4 --square 45"),
    (" --brush 1.25", " --brush 1.25 --square 45"),
    (" --square 30", " --brush 2.4 --square 30"),
  )
  with_files(mine_and_other, () => {
    expect inks("{command} mine.hoek 가나거각 --borrow other.hoek{options}")
      == inks("{command} mine.hoek 가{options}")
        + inks("{command} other.hoek 나{sizes}")
        + inks("{command} mine.hoek 거{options}")
        + inks("{command} other.hoek 각{sizes}")
  })
}

test "captions, pictures and the key say which blocks are borrowed" with scenarios {
  with_files(mine_and_other, () => {
    picture = run_command("draw mine.hoek 가나 --borrow other.hoek").stdout
    expect picture.contains(">가 (ㄱㅏ), layout open<")
    expect picture.contains(">나 (ㄴㅏ), layout side, borrowed<")

    sheet = run_command("sheet mine.hoek 가나 --borrow other.hoek").stdout
    book = run_command("copybook mine.hoek 가나!나 --borrow other.hoek").stdout
    for pages in [sheet, book] {
      expect pages.contains(">가 (ㄱㅏ), layout open · 1: ㄱ · ")
      expect pages.contains(">나 (ㄴㅏ), layout side, borrowed · 1: ㄴ · ")
    }

    expect book.contains(">! (mark), borrowed · 1–2: exclamation<")
    expect [picture, sheet, book].map(text => text.count("borrowed")) == [1, 1, 2]
  })
}

test "a plan is ruled by my square, and doesn't show what's borrowed" with scenarios {
  command = "copybook mine.hoek --borrow other.hoek --blank 0 --plan"
  with_files(mine_and_other, () => {
    expect run_command(command, input: "가나다! 거 각\n시다\n")
      == CommandResult { stdout: "page 1\n가나다!\n거_각\npage 2\n시다\n" }
  })
}

test "if neither style can draw it, each one's reason is given with its file" with scenarios {
  stderr = """
    mine.hoek: can't draw 너: no rule for ㄴ applies
    mine.hoek: can't draw 걱 먹: no layout applies
    other.hoek: can't draw 너 걱: no rule for ㅓ applies
    other.hoek: can't draw 먹: no rule for ㅁ applies

    """
  command = each("sheet", "copybook", "copybook --plan", "draw", "explain")
  with_files(mine_and_other, () => {
    expect run_command("{command} mine.hoek 가 너 나 걱 먹 너 --borrow other.hoek")
      == CommandResult { exit_code: 1, stderr }
  })
}

test "a tie in my style stops the run, though the other style could draw it" with scenarios {
  stderr = "small: {tie_message}A syllable with a tie in small isn't borrowed.\n"
  with_files(small, () => {
    write_file("studio", samples.studio_text)
    write_file("out", "last week's")
    for command in ["sheet -o out", "copybook -o out", "copybook --plan", "draw", "explain"] {
      expect run_command("{command} small 가나거 --borrow studio")
        == CommandResult { exit_code: 1, stderr }
      expect run_command("{command} small 가나걱 --borrow studio")
        == CommandResult { exit_code: 1, stderr: stderr.replace("거", "걱") }
    }

    expect read_file("out") == "last week's"
    expect run_command("explain small 가나각 --borrow studio").exit_code == 0
  })
}

test "the other style is read right after mine, even if nothing is borrowed" with scenarios {
  command = each("sheet", "copybook", "draw", "explain")
  with_files(mine_and_other, () => {
    write_file("broken.hoek", "letter ㄴ \{ stroke 0,0 to 0,101 }\n")
    broken = run_command("{command} mine.hoek 가 --borrow broken.hoek")
    expect broken.exit_code == 1 and broken.stderr.starts_with("broken.hoek:1:")
    expect broken == run_command("{command} broken.hoek 가")
    expect run_command("{command} mine.hoek 가 --borrow absent.hoek")
      == CommandResult { exit_code: 2, stderr: "absent.hoek: no such file or folder\n" }

    expect run_command("{command} broken.hoek 가 --borrow absent.hoek") == broken
    expect run_command("{command} mine.hoek x --borrow broken.hoek") == broken
    if command != "explain" {
      expect run_command("{command} mine.hoek 가 --brush 45 --borrow broken.hoek") == broken
    }
  })
}

test "check doesn't borrow" with scenarios {
  with_files(mine_and_other, () => {
    refused = run_command("check mine.hoek --borrow other.hoek")
    expect refused.exit_code == 2 and refused.stdout == ""
  })
}

// --out. test/out.sh has the cases that need links or a real file on standard input.

test "a failed run leaves the files as they were" with scenarios {
  with_files(small, () => {
    write_file("out.svg", "last week's")
    expect run_command("draw small 가거 -o out.svg")
      == CommandResult { exit_code: 1, stderr: tie_message }
    expect read_file("out.svg") == "last week's"
    expect run_command("draw small 가 -o ./small")
      == CommandResult { exit_code: 2, stderr: "--out would overwrite the style\n" }
    expect read_file("small") == small_style
    expect run_command("draw small 가 -o absent/out.svg").exit_code == 3
  })
}

test "copybook doesn't overwrite its style, and says if it can't write" with scenarios {
  command = each("copybook marked 가", "copybook marked 가 --plan")
  with_files(marked, () => {
    expect run_command("{command} -o ./marked")
      == CommandResult { exit_code: 2, stderr: "--out would overwrite the style\n" }
    expect run_command("{command} -o absent/out").exit_code == 3
  })
}

test "--out doesn't overwrite the other style, even if nothing is borrowed" with scenarios {
  command = "{each("sheet", "copybook", "draw")} mine.hoek {each("나", "가")} --borrow other.hoek"
  with_files(mine_and_other, () => {
    expect run_command("{command} -o other.hoek")
      == CommandResult { exit_code: 2, stderr: "--out would overwrite the style to borrow from\n" }
    expect run_command("{command} -o mine.hoek")
      == CommandResult { exit_code: 2, stderr: "--out would overwrite the style\n" }
    expect read_file("other.hoek") == other_style and read_file("mine.hoek") == my_style
  })
}

test "what can't be drawn is reported before an --out that leads to the style" with scenarios {
  with_files(small, () => {
    expect run_command("sheet small 나 -o small")
      == CommandResult { exit_code: 1, stderr: "can't draw 나: no rule for ㄴ applies\n" }
    expect read_file("small") == small_style
  })
}

// Bad input and options

test "bad input has a message and an exit code" with scenarios {
  with_files(small, () => {
    write_file("broken", "\npart a \{ strok }")
    expect run_command("explain broken 가") == CommandResult {
      exit_code: 1,
      stderr: "broken:2:10: expected `stroke`, `draw`, `across`, `down` or `}`\n",
    }

    expect run_command("explain small ㄱㅏㄸ")
      == CommandResult { exit_code: 1, stderr: "in ㄱㅏㄸ, ㄸ can't end a syllable\n" }
    expect run_command("explain small", input: " ")
      == CommandResult { exit_code: 2, stderr: "there are no syllables to draw\n" }
    expect run_command("explain absent 가")
      == CommandResult { exit_code: 2, stderr: "absent: no such file or folder\n" }
    expect run_command("explain small", input: [0xb0, 0xa1])
      == CommandResult { exit_code: 2, stderr: "standard input isn't UTF-8\n" }
    expect run_command("draw small 가 --brush wide").exit_code == 2
  })
}

test "--trace and --blank are whole numbers from 0 to 9" with scenarios {
  option = "{each("--trace", "--blank")} {each("10", "-1", "1.5", "two")}"
  with_files(marked, () => {
    expect run_command("copybook marked 가 --square 10 {option}").exit_code == 2
  })
}

fn given_twice(option: Str) -> CommandResult {
  CommandResult { exit_code: 2, stderr: "hoek: {option} was given twice (see --help)\n" }
}

test "a second --borrow is refused, and the first one's style is kept" with scenarios {
  stdout = """
    니 (ㄴㅣ), layout open (line 1)
       1  initial  ㄴ (line 2)
       2  vowel    ㅣ (line 3)

    """
  with_files(mine_and_two_lenders, () => {
    expect run_command("sheet mine.hoek 니 --borrow a.hoek --borrow b.hoek -o a.hoek")
      == given_twice("--borrow")
    expect run_command("explain a.hoek 니") == CommandResult { stdout }
  })
}

test "no option takes a value twice, even the same one or by its other name" with scenarios {
  (command, option, arguments) = each(
    ("explain", "--borrow", "--borrow a.hoek --borrow=a.hoek"),
    ("copybook --plan", "--square", "--square 30 --square 30"),
    ("copybook", "--trace", "--trace 1 --trace 1"),
    ("copybook", "--blank", "--blank 0 --down --blank 2"),
    ("copybook", "--out", "-o first --out second"),
    ("sheet", "--out", "--out first -ofirst"),
    ("draw", "--out", "-o first -o second"),
    ("draw -o first", "--brush", "--brush 1 --brush 2"),
  )
  with_files(mine_and_two_lenders, () => {
    expect run_command("{command} mine.hoek 기 {arguments}") == given_twice(option)
    expect read_file("first") is none and read_file("second") is none
  })
}

test "an option that takes no value may be repeated" with scenarios {
  with_files(mine_and_two_lenders, () => {
    expect run_command("copybook mine.hoek 기 --plan --down --plan --down")
      == CommandResult { stdout: "page 1\n기\n" }
  })
}

// Line breaks in styles

test "a variant after a comment and U+2028 is drawn" with scenarios {
  stdout = """
    기 (ㄱㅣ), layout open (line 1)
       1  initial  ㄱ sweeping (line 5)
       2  vowel    ㅣ (line 3)

    """
  with_files(mine_and_two_lenders, () => {
    write_file("mine.hoek", "{giyeok_style}# note\u{2028}{sweeping}\n")
    expect run_command("explain mine.hoek 기") == CommandResult { stdout }
  })
}

test "both styles are read past an opening comment, whatever ends their lines" with scenarios {
  stdout = """
    기 (ㄱㅣ), layout open (line 2)
       1  initial  ㄱ (line 3)
       2  vowel    ㅣ (line 4)

    니 (ㄴㅣ), layout side (line 3), borrowed
       1  initial  ㄴ (line 5)
       2  vowel    ㅣ (line 6)

    """
  side_layout = open_layout.replace("open", "side")
  other = "# to borrow from\n\n{side_layout}\n{giyeok}\n{nieun} # new\n{stem}"
  with_files(mine_and_two_lenders, () => {
    write_file("mine.hoek", "# my style\n{giyeok_style}".replace("\n", "\r"))
    write_file("other.hoek", other.replace("\n", "\u{2029}"))
    expect run_command("explain mine.hoek 기니 --borrow other.hoek") == CommandResult { stdout }
  })
}

test "a style may mix its line breaks" with scenarios {
  stdout = """
    기 (ㄱㅣ), layout open (line 2)
       1  initial  ㄱ (line 5)
       2  vowel    ㅣ (line 8)

    """
  split = giyeok.replace("letter ", "letter\u{2028}")
  with_files(mine_and_two_lenders, () => {
    write_file("mine.hoek", "# a\r\n{open_layout}\n\r# b\u{85}{split} # c\u{b}# d\u{c}{stem}\r\n")
    expect run_command("explain mine.hoek 기") == CommandResult { stdout }
  })
}

test "a mistake or a tie after a comment and CR is reported" with scenarios {
  rival = `letter ㄱ open when final none { stroke 0,0 to 90,0 to 90,100 }`
  with_files(mine_and_two_lenders, () => {
    write_file("mine.hoek", "{giyeok_style}# note\r  leter ㄴ \{ stroke 0,0 to 0,100 }\n")
    mistaken = run_command("explain mine.hoek 기")
    expect mistaken.exit_code == 1 and mistaken.stdout == ""
    expect mistaken.stderr.starts_with("mine.hoek:5:3: ")

    write_file("mine.hoek", "{giyeok_style}{sweeping}\n# note\r{rival}\n")
    tied = run_command("explain mine.hoek 기 --borrow b.hoek")
    expect tied.exit_code == 1 and tied.stdout == ""
    expect tied.stderr.contains("tie\n    ㄱ sweeping (line 4)\n    ㄱ open (line 6)\n")
  })
}
