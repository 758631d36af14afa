// The rules of the mist, as the claims state them: for one square, by looking upwind from it. They
// know nothing of lanes, and repeat the numbers on purpose, so that a slip in the code can't change
// them too.
part of wind

// Whether the mist comes onto the map at this square.
pub spec fn Wind.enters_at(self, terrain: Terrain, square: Square) -> Bool {
  terrain.has(square) and not terrain.has(square.step(@from))
}

pub spec fn Wind.percent_at(self, terrain: Terrain, nets: Nets, square: Square) -> Int {
  facing = nets.get(square) else return 0
  if not (terrain.has(square) and @low <= terrain.height(square) <= @high) { return 0 }
  if facing.column_step * @from.column_step + facing.row_step * @from.row_step == 0 { return 0 }
  if facing.column_step * @from.row_step == facing.row_step * @from.column_step { 60 } else { 40 }
}

pub spec fn Wind.reaching(self, terrain: Terrain, nets: Nets, square: Square) -> Int {
  decreases max(@depth(terrain, square), 0)
  claim 0 <= result <= @drops

  if not terrain.has(square) or @enters_at(terrain, square) { return @drops }
  upwind = square.step(@from)
  arrived = @reaching(terrain, nets, upwind)
  arrived - arrived * @percent_at(terrain, nets, upwind) / 100
}

pub spec fn Wind.caught_at(self, terrain: Terrain, nets: Nets, square: Square) -> Int {
  @reaching(terrain, nets, square) * @percent_at(terrain, nets, square) / 100
}

pub spec fn Wind.is_right(self, terrain: Terrain, nets: Nets, crossing: Crossing) -> Bool {
  terrain.has(crossing.square)
    and crossing.arrived == @reaching(terrain, nets, crossing.square)
    and crossing.caught == @caught_at(terrain, nets, crossing.square)
}

pub spec fn taken_down(nets: Nets, square: Square) -> Nets {
  claim every other: Square {
    result.get(other) == if other == square { none } else { nets.get(other) }
  }

  var others = copy nets
  _ = others.swap_remove(square)
  others
}

// How much more is caught at `victim` once any net at `robber` is taken down.
pub spec fn Wind.gain(self, terrain: Terrain, nets: Nets, robber: Square, victim: Square) -> Int {
  @caught_at(terrain, taken_down(nets, robber), victim) - @caught_at(terrain, nets, victim)
}

spec fn Wind.affects(self, terrain: Terrain, nets: Nets, robber: Square, victim: Square) -> Bool {
  robber != victim and @gain(terrain, nets, robber, victim) != 0
}

// Whether some number of steps toward where the wind comes from lead from `other` to `square`.
pub spec fn Wind.is_upwind(self, square: Square, other: Square) -> Bool {
  steps = max((square.column - other.column).abs(), (square.row - other.row).abs())
  steps > 0
    and square.column == other.column + steps * @from.column_step
    and square.row == other.row + steps * @from.row_step
}

// Whether a net stands here that would catch at least one drop alone.
pub spec fn Wind.can_catch(self, terrain: Terrain, nets: Nets, square: Square) -> Bool {
  @drops * @percent_at(terrain, nets, square) >= 100
}

// How much more would be caught at `victim` if no net stood in front of it.
pub spec fn Wind.loss(self, terrain: Terrain, nets: Nets, victim: Square) -> Int {
  @drops * @percent_at(terrain, nets, victim) / 100 - @caught_at(terrain, nets, victim)
}

spec fn Wind.is_robbed_jointly(self, terrain: Terrain, nets: Nets, victim: Square) -> Bool {
  @loss(terrain, nets, victim) > 0
    and every robber: Square { not @affects(terrain, nets, robber, victim) }
}

spec fn Wind.is_fair(self, terrain: Terrain, nets: Nets, robbery: Robbery) -> Bool {
  nets.has(robbery.robber)
    and nets.has(robbery.victim)
    and @is_upwind(robbery.robber, robbery.victim)
    and robbery.drops > 0
    and robbery.drops == @gain(terrain, nets, robbery.robber, robbery.victim)
}

spec fn Wind.is_whole(self, terrain: Terrain, nets: Nets, loss: Loss) -> Bool {
  nets.has(loss.victim) and loss.drops > 0 and loss.drops == @loss(terrain, nets, loss.victim)
}

spec fn times_blamed(robberies: [Robbery], robber: Square, victim: Square) -> Int {
  robberies.count(robbery => robbery.robber == robber and robbery.victim == victim)
}

spec fn times_listed(losses: [Loss], victim: Square) -> Int {
  losses.count(loss => loss.victim == victim)
}
