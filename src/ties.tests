import cores
import ./matching { Cost }

// Each order may have its own courier or the next one's, around a ring, and the first costs more
// with its own. So the first gets its way only if all 2,000 move.
test "a chain of moves may be as long as a round" {
  size = 2_000
  var rows = List.filled(size, List<Cost?>.filled(size, none))
  for order in 0..size {
    for courier in [order, (order + 1) % size] {
      rows[order][courier] = Cost(if courier == 0 { 1 } else { 0 })
    }
  }

  costs = Costs { courier_count: size, rows }
  pairs = cores.compute(() => {
    var solution = hungarian.solve(costs)
    for edit pair in solution.pairs { pair.courier = pair.order }
    favor_earlier(costs, edit solution)
    solution.pairs
  })

  expect pairs == List.filled_by(size, order => Pair { order, courier: (order + 1) % size })
}
