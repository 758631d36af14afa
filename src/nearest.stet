// Finds the route from the player's layout to the nearest one that wins.
import ./chart { Chart, Net }
import ./effort { Effort }
import ./route { Route }
import ./search { Search }

// Returns none if nothing wins. The layout itself mustn't win.
//
// This looks at every win, and spends the same on each whatever the layout. So if it has enough
// effort for one of a mountain's layouts, it has enough for them all.
pub fn of_all_wins(chart: Chart, layout: [Net], edit effort: Effort) -> Route? {
  var search = Search.new(chart, chart.shares), best: Route? = none
  search.each_win([], chart.net_limit, edit effort, (win, edit left) => {
    left.spend(win.size * chart.net_limit)
    consider(layout, win, edit best)
    true
  })

  best
}

fn consider(layout: [Net], win: [Net], edit best: Route?) {
  if best is some(known) and route.changes_between(layout, win) > known.changes { return }
  found = route.between(layout, win)
  if not (best is some(known) and known.rank() <= found.rank()) { best = found }
}
