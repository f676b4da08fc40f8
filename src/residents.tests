import ./samples { after, corridor, courtship, waits }
import ./warren { Setup }

test "the knitting gives away the next litter" {
  expect answer(after(corridor([5]), []), 0).contains("2 very small cardigans")
  expect not answers(after(corridor([5]), waits(8))).any(line => line.contains("cardigan"))
}

test "the excuses fit the chamber" {
  expect answers(after(corridor([0]), [])) == from_nobody
  expect answers(after(corridor([1]), [])) == when_true
  expect answers(after(corridor([2]), waits(8))) == when_over
  expect answer(after(courtship(1, 1), []), 0).contains("flowers")
  expect answers(after(Setup { ..corridor([0]), aunts: [0] }, [:wake])) == from_waking_aunt
  expect answer(after(Setup { ..corridor([0]), aunts: [0] }, []), 7).contains("in her sleep")
}
