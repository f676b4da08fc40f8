import ./samples { after, corridor, waits }

fn Warren.figures(self) -> List<Int?> { @chambers.map(chamber => chamber.written) }

fn Warren.counts(self) -> List<Int> { @chambers.map(chamber => chamber.rabbits.count()) }

test "only the first visit writes a figure" {
  expect after(corridor([1, 2, 5]), []).figures() == [1, none, none]

  warren = after(corridor([1, 2, 5]), [:walk(1), :walk(0), :wait, :wait, :walk(1), :walk(2)])
  expect warren.figures() == [1, 2, 7]
  expect warren.counts() == [1, 3, 7]
}

test "a figure is written before the bell that ends the same turn" {
  warren = after(corridor([1, 2]), [:wait, :wait, :wait, :walk(1)])
  expect warren.figures() == [1, 2] and warren.counts() == [1, 3]
}

test "each pair has a kit at each bell, and a kit grows up at the next" {
  counts = [3, 4, 8, 12, 16, 20].map(turns => after(corridor([2], 40), waits(turns)).counts()[0])
  expect counts == [2, 3, 4, 5, 7, 9]
}

test "no bell rings at dusk, and nothing happens after it" {
  var warren = after(corridor([2], 8), waits(8))
  expect warren.counts() == [3]
  expect warren.act(:wait) fails :after_dusk
}

test "walking needs a tunnel, and a refusal takes no time" {
  var warren = after(corridor([1, 1, 1]), [])
  to = each(0, 2, 99)
  expect warren.act(:walk(to)) fails :no_tunnel(_)
  expect warren == after(corridor([1, 1, 1]), [])
}

test "the audit wants every figure written and true" {
  expect after(corridor([1, 0]), [:walk(1)]).passes_audit()
  expect not after(corridor([1, 0]), []).passes_audit()

  var growing = after(corridor([1, 2]), [:walk(1)])
  growing.wait_for_dusk()
  expect growing.turn == 12 and not growing.passes_audit()
}
