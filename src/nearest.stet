// Finds the route from the player's layout to the nearest one that wins.
//
// A player who has been told how near a win is must never be left without hints on the way there.
// Each of the two searches here ensures that in its own way.
import ./chart { Chart, Net }
import ./effort { Effort, TooBig }
import ./route { Route }
import ./search { Search }

// Returns none if nothing wins. The layout itself mustn't win.
pub fn find(chart: Chart, layout: [Net], allowed: Effort) -> Route? {
  of_all_wins(chart, layout, allowed) catch TooBig(_) { of_nearby_wins(chart, layout, allowed) }
}

// Looks at every win, and spends the same on each whatever the layout. So if this has enough effort
// for one of a mountain's layouts, it has enough for them all.
fn of_all_wins(chart: Chart, layout: [Net], allowed: Effort) -> Route? {
  var search = Search.new(chart, chart.shares), effort = allowed, best: Route? = none
  search.each_win([], chart.net_limit, edit effort, (win, edit left) => {
    left.spend(win.size * chart.net_limit)
    consider(layout, win, edit best)
    true
  })

  best
}

// For a mountain with too many wins to look at. What this spends depends on the layout, so it also
// pays for every hint that could follow. Each of those then has fewer to pay for, and can't run
// out.
fn of_nearby_wins(chart: Chart, layout: [Net], allowed: Effort) -> Route? {
  var search = Search.new(chart, chart.shares), effort = allowed
  nearest = try widen(chart, edit search, layout, edit effort)

  var pending = route.outcomes(nearest.first, layout), seen = Set<List<Net>>()
  while pending.pop() is some(later) {
    if seen.has(later) or search.has_win(later, 0, edit effort) { continue }
    onward = widen(chart, edit search, later, edit effort) else panic("a win was found before")
    pending.append(route.outcomes(onward.first, later))
    seen.add(later)
  }

  nearest
}

// Looks one change away, then two, and so on.
fn widen(chart: Chart, edit search: Search, layout: [Net], edit effort: Effort) -> Route? {
  var best: Route? = none
  for changes in 1..=chart.net_limit {
    each_part(layout, 0, changes, kept => {
      room = min(changes, chart.net_limit - kept.size)
      search.each_win(kept, room, edit effort, (win, edit left) => {
        left.spend(win.size * layout.size)
        consider(layout, win, edit best)
        true
      })
    })

    if best is not none { break }
  }

  best
}

// Passes `visit` each part of the layout that has its first `settled` nets, and lacks at most
// `most`.
fn each_part(layout: [Net], settled: Size, most: Size, visit: fn([Net]) fails TooBig) {
  visit(layout)
  if most == 0 { return }
  for at in settled..layout.size {
    each_part(layout[..at] + layout[at + 1..], at, most - 1, visit)
  }
}

fn consider(layout: [Net], win: [Net], edit best: Route?) {
  if best is some(known) and route.changes_between(layout, win) > known.changes { return }
  found = route.between(layout, win)
  if not (best is some(known) and known.rank() <= found.rank()) { best = found }
}
