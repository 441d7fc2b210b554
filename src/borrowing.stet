// Decides which style draws a sign: the teacher's own, or a second one that fills its gaps.
import ./compiler { Block, Problem }
import ./passage { Sign }
import ./style { Style }

// Why a sign has no block. The lender has no problem if it could draw the sign, or there isn't one.
pub data Refusal { own: Problem, lender: Problem? }

pub fn block_for(own: Style, lender: Style?, sign: Sign) -> Block {
  compiler.compile_sign(own, sign) catch problem {
    other = lender else fail Refusal { own: problem, lender: none }
    block = compiler.compile_sign(other, sign) catch second {
      fail Refusal { own: problem, lender: second }
    }

    // A tie isn't a gap. She has rules for this syllable, and has to be told that they clash.
    if problem is :tie(_, _) { fail Refusal { own: problem, lender: none } }
    Block { ..block, is_borrowed: true }
  }
}
