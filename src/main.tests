// These tests run the real main on a simulated machine.
import server/scenarios { CommandResult, read_file, run_command, write_file }

const small_style = """
  layout beside when final none \{ across \{ 1: draw initial  1: draw vowel } }
  part stem \{ stroke 50,0 to 50,100 }
  letter ㄱ \{ stroke 0,0 to 100,0 to 100,100 }
  letter ㄱ slanted when vowel ㅏ ㅓ \{ stroke 0,0 to 100,0 to 0,100 }
  letter ㄱ narrow when vowel ㅓ ㅣ \{ stroke 50,0 to 100,0 to 100,100 }
  letter ㅏ \{ draw stem  stroke 50,50 to 100,50 }
  letter ㅓ \{ stroke 0,50 to 50,50  draw stem }
  letter ㅣ \{ draw stem }
  """

const tie_message = """
  can't draw 거: these rules for ㄱ tie
      ㄱ slanted (line 4)
      ㄱ narrow (line 5)
    Narrow their conditions, or add a rule for just the cases that they share.

  """

fn with_tool(scene: fn()) {
  scenarios.run(main, autostart: false, files: [("small", small_style)], scene)
}

test "explain names the rules behind each stroke" with scenarios {
  stdout = """
    가 (ㄱㅏ), layout beside (line 1)
       1  initial  ㄱ slanted (line 4)
       2  vowel    ㅏ (line 6) > stem (line 2)
       3  vowel    ㅏ (line 6)

    기 (ㄱㅣ), layout beside (line 1)
       1  initial  ㄱ narrow (line 5)
       2  vowel    ㅣ (line 8) > stem (line 2)

    """
  with_tool(() => {
    expect run_command("explain small ㄱㅏ 기") == CommandResult { stdout }
    expect run_command("explain small", input: "\u{feff}가\r\nㄱㅣ\r\n") == CommandResult { stdout }
  })
}

test "every syllable that can't be drawn is reported, and none is printed" with scenarios {
  stderr = tie_message
    + "can't draw 나 니: no rule for ㄴ applies\n"
    + "can't draw 각 간 갇 갈 감 갑 and 2 more: no layout applies\n"
  with_tool(() => {
    expect run_command("explain small 가거나나니 각간갇갈감갑갓강")
      == CommandResult { exit_code: 1, stderr }
  })
}

test "every rule in a tie is named, by check too, but not one that they beat" with scenarios {
  extra = `letter ㄱ third when vowel ㅓ ㅜ { draw stem }  letter ㄱ fourth when vowel ㅓ ㅡ { draw stem }`
  tied = """
    these rules for ㄱ tie
        ㄱ slanted (line 4)
        ㄱ narrow (line 5)
        ㄱ third (line 9)
        ㄱ fourth (line 9)
      Narrow
    """
  with_tool(() => {
    write_file("tied", small_style + "\n" + extra)
    expect run_command("explain tied 거").stderr.starts_with("can't draw 거: {tied}")
    expect run_command("check tied").stdout.contains(tied)
  })
}

test "a tie between layouts names them" with scenarios {
  stderr = """
    can't draw 가: these layouts tie
        beside (line 1)
        again (line 9)
      Narrow their conditions, or add a rule for just the cases that they share.

    """
  with_tool(() => {
    write_file(
      "tied",
      small_style + "\n" + `layout again when final none { draw initial  draw vowel }`,
    )
    expect run_command("sheet tied 가") == CommandResult { exit_code: 1, stderr }
  })
}

test "bad input has a message and an exit code" with scenarios {
  with_tool(() => {
    write_file("broken", "\npart a \{ strok }")
    expect run_command("explain broken 가") == CommandResult {
      exit_code: 1,
      stderr: "broken:2:10: expected `stroke`, `draw`, `across`, `down` or `}`\n",
    }

    expect run_command("explain small ㄱㅏㄸ")
      == CommandResult { exit_code: 1, stderr: "in ㄱㅏㄸ, ㄸ can't end a syllable\n" }
    expect run_command("explain small", input: " ")
      == CommandResult { exit_code: 2, stderr: "there are no syllables to draw\n" }
    expect run_command("explain absent 가")
      == CommandResult { exit_code: 2, stderr: "absent: no such file or folder\n" }
    expect run_command("explain small", input: [0xb0, 0xa1])
      == CommandResult { exit_code: 2, stderr: "standard input isn't UTF-8\n" }
    expect run_command("draw small 가 --brush wide").exit_code == 2
  })
}

test "check reports on the whole style" with scenarios {
  with_tool(() => {
    checked = run_command("check small")
    expect checked.exit_code == 1 and checked.stderr == ""
    expect checked.stdout.contains(
      "can't draw 거 걱 걲 걳 건 걵 and 40 more: these rules for ㄱ tie\n"
    )
    expect checked.stdout.ends_with("\n2 of 11,172 syllables can be drawn.\n")
  })
}

const studio_text: Str = embed "../styles/studio.hoek"

test "an unused rule is only a note" with scenarios {
  with_tool(() => {
    write_file("spare", "part spare \{}\n" + studio_text)
    expect run_command("check spare") == CommandResult {
      stdout: "note: spare (line 1) is never used\n11,172 of 11,172 syllables can be drawn.\n",
    }
  })
}

test "check tells a layout from a part of the same name" with scenarios {
  rules = `part x {}  layout x when vowel ㅏ and final none { draw initial  draw vowel }`
    + `  layout y when vowel ㅏ ㅓ and final none { draw initial  draw vowel }`
    + `  layout z when vowel ㅓ and final none { draw initial  draw vowel }`
  notes = "note: layout y (line 1) is never used\nnote: x (line 1) is never used\n"
  with_tool(() => {
    write_file("twins", rules + "\n" + studio_text)
    expect run_command("check twins")
      == CommandResult { stdout: notes + "11,172 of 11,172 syllables can be drawn.\n" }
  })
}

test "a letter whose parts all draw nothing is reported, and not left off the sheet"
    with scenarios {
  message = "can't draw 안: ㄴ (line 71) draws nothing\n"
  with_tool(() => {
    write_file(
      "bare",
      studio_text + `part foot bare when as final and initial ㅇ and vowel ㅏ and final ㄴ {}`,
    )
    expect run_command("sheet bare 아 안") == CommandResult { exit_code: 1, stderr: message }
    expect run_command("check bare") == CommandResult {
      exit_code: 1,
      stdout: message + "11,171 of 11,172 syllables can be drawn.\n",
    }
  })
}

test "draw prints or saves a picture, at the sizes that are asked for" with scenarios {
  with_tool(() => {
    printed = run_command("draw small 가 --square 90").stdout
    expect printed.contains(`<rect width="90"`) and printed.contains(`stroke-width="2.4"`)
    expect run_command("draw small 가 --square 90 -o out.svg") == CommandResult {}
    expect read_file("out.svg") == printed
    expect run_command("draw small 가 --brush 1.25").stdout.contains(`stroke-width="1.25"`)
    expect run_command("draw small 가 --brush 36")
      == CommandResult { exit_code: 2, stderr: "a 36 mm brush doesn't fit in a 36 mm square\n" }
  })
}

test "a failed run leaves the files as they were" with scenarios {
  with_tool(() => {
    write_file("out.svg", "last week's")
    expect run_command("draw small 가거 -o out.svg")
      == CommandResult { exit_code: 1, stderr: tie_message }
    expect read_file("out.svg") == "last week's"
    expect run_command("draw small 가 -o ./small")
      == CommandResult { exit_code: 2, stderr: "--out would overwrite the style\n" }
    expect read_file("small") == small_style
    expect run_command("draw small 가 -o absent/out.svg").exit_code == 3
  })
}

test "sheet saves pages to print, unless there's a tie" with scenarios {
  with_tool(() => {
    expect run_command("sheet small 가 ㄱㅣ -o lesson.html") == CommandResult {}
    expect read_file("lesson.html") is some(html) and html.count(`class="model"`) == 2
    expect run_command("sheet small 가거") == CommandResult { exit_code: 1, stderr: tie_message }
  })
}
