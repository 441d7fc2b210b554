// Decides which style draws a sign: the teacher's own, or a second one that fills its gaps.
import ./compiler { Block, Problem }
import ./passage { Sign }
import ./report { Problems }
import ./style { Style }
import ./survey

// Why a sign has no block. The lender has no problem if it could draw the sign, or there isn't one.
pub data Refusal { own: Problem, lender: Problem? }

pub fn block_for(own: Style, lender: Style?, sign: Sign) -> Block {
  // Borrowing never changes what her style can draw.
  claim if compiler.compile_sign(own, sign) returns block { succeeds and result == block }

  // A block is all from one style, and says which.
  claim if succeeds and not result.is_borrowed {
    compiler.compile_sign(own, sign) returns block and result == block
  }

  claim if succeeds and result.is_borrowed {
    lender is some(other)
      and compiler.compile_sign(other, sign) returns block
      and result == Block { ..block, is_borrowed: true }
      and not compiler.compile_sign(own, sign) returns _
  }

  // A tie is never passed over, and is the reason that she's given.
  claim if compiler.compile_sign(own, sign) fails Problem(problem) and problem is :tie(_, _) {
    fails Refusal(refusal) and refusal.own == problem
  }

  // Only a tie keeps her from borrowing what the lender can draw.
  claim if fails Refusal(refusal) and lender is some(other) {
    if compiler.compile_sign(other, sign) fails Problem(problem) {
      refusal.lender == problem
    } else {
      refusal.lender is none and refusal.own is :tie(_, _)
    }
  }

  compiler.compile_sign(own, sign) catch first_problem {
    other = lender else fail Refusal { own: first_problem, lender: none }
    problem = tie_behind(first_problem, own, sign) else first_problem
    block = compiler.compile_sign(other, sign) catch other_problem {
      fail Refusal { own: problem, lender: other_problem }
    }

    // A tie isn't a gap. She has rules for this syllable, and has to be told that they clash.
    if problem is :tie(_, _) { fail Refusal { own: problem, lender: none } }
    Block { ..block, is_borrowed: true }
  }
}

// The compiler stops at a syllable's first problem, so a gap there may hide a tie further on.
fn tie_behind(problem: Problem, style: Style, sign: Sign) -> Problem? {
  if problem is not :tie(_, _) and sign is :syllable(syllable) {
    survey.first_tie(style, syllable)
  } else {
    none
  }
}

// Gives each style's reasons. The files are only named if there are two to tell apart.
pub fn describe(refusals: Map<Sign, Refusal>, own_file: Str, lender_file: Str?) -> Text {
  var own: Problems = Map(), lender: Problems = Map()
  for sign, refusal in refusals {
    own.get_or_insert(refusal.own, []).push(sign)
    if refusal.lender is some(problem) { lender.get_or_insert(problem, []).push(sign) }
  }

  if lender_file is none { return report.describe_problems(own) }
  var text = report.describe_problems(own, own_file)
  if not lender.is_empty() {
    text.add("\n{report.describe_problems(lender, lender_file)}")
  }

  if own.any((problem, _) => problem is :tie(_, _)) {
    text.add("\nA syllable with a tie in {own_file} isn't borrowed.")
  }

  text
}
