import ../rules/levels { levels }

test "nothing is built on a route" {
  town = levels[each(0..levels.size)].town
  plots = lay_out_plots(town)
  expect plots.size > 100
  for parade in town.parades { expect not plots.any(plot => parade.route.has(plot.cell)) }
}
