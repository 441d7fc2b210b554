import ./paper { Sizes }

const usual = Ruling { sizes: paper.usual_sizes, traced: 1, blank: 1, is_down: false }

test "a plan lists each page's lines, and a page has as many whole sets as fit" {
  text = passage.read("ㄱㅏ 나!\n다\n라\n마")
  expect Copybook(text, usual).plan() == "page 1\n가_나!\n다\npage 2\n라\n마\n"
  expect Copybook(text, Ruling { ..usual, blank: 0 }).plan()
    == "page 1\n가_나!\n다\n라\npage 2\n마\n"
  expect Copybook(text[..2], Ruling { ..usual, is_down: true }).plan()
    == "page 1\n가_나!\npage 2\n다\n"
}
