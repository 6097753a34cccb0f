// All that an author is told about unfinished responses. A tally is given what each one loses, and
// never whose it is, what it picked or what it wrote.

import json { Json }
import ./response { Loss, Reason }

pub type Tally { pub readonly affected: Int = 0, pub readonly counts: Map<Loss, Int> = Map() }

pub spec fn Tally.count_of(self, loss: Loss) -> Int { @counts.get(loss) else 0 }

pub fn Tally.new() -> Tally {
  claim result.affected == 0 and result.counts.is_empty()

  Tally {}
}

// Counts what one response loses.
pub fn Tally.add(edit self, lost: [Loss]) {
  claim @affected == old @affected + if lost.is_empty() { 0 } else { 1 }
  claim every loss: Loss {
    @count_of(loss) == (old self).count_of(loss) + lost.count(each => each == loss)
  }

  if not lost.is_empty() { @affected += 1 }
  for loss in lost { @counts.get_or_insert(loss, 0) += 1 }
}

pub data LostCount { question: Text, reason: Reason, answers: Int }

pub data Impact is Json { unfinished: Int, affected: Int, lost: List<LostCount> }

pub fn Tally.impact(self, unfinished: Int) -> Impact {
  claim result.unfinished == unfinished and result.affected == @affected
  claim result.lost.size == @counts.size
  claim every loss, count in @counts {
    any line in result.lost {
      line.question == loss.question and line.reason == loss.reason and line.answers == count
    }
  }

  lost = @in_order().map(loss => {
    LostCount { question: loss.question, reason: loss.reason, answers: @counts[loss] }
  })

  Impact { unfinished, affected: @affected, lost }
}

spec fn comes_before(a: Loss, b: Loss) -> Bool {
  a.question < b.question or (a.question == b.question and a.reason.name < b.reason.name)
}

fn Tally.in_order(self) -> List<Loss> {
  claim result.size == @counts.size
  claim every loss: Loss { result.has(loss) == @counts.has(loss) }
  claim result.strictly_sorted((a, b) => comes_before(a, b))

  @counts.keys().sorted_by(loss => (loss.question[..], loss.reason.name))
}

// Responses are read in the order of their accounts, so the order of a report mustn't follow that.
pub proof fn only_counts_show(a: Tally, b: Tally, unfinished: Int) {
  require a.affected == b.affected, a.counts == b.counts

  claim a.impact(unfinished) == b.impact(unfinished)

  same_members_sorted(a.in_order(), b.in_order(), (x, y) => comes_before(x, y))
}
