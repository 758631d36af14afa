// What follows from the claims of `Wind.blow`. Most of these name a harm that must never happen, so
// they'd notice a mistake that was made in both the code and wind_rules.stet.
part of wind

pub proof fn no_drop_goes_missing(wind: Wind, terrain: Terrain, nets: Nets) {
  claim if wind.blow(terrain, nets) returns gust { gust.caught() + gust.drifted == gust.came_in }
}

pub proof fn only_a_net_in_the_mist_catches(wind: Wind, terrain: Terrain, nets: Nets) {
  claim every crossing in wind.blow(terrain, nets).crossings {
    crossing.caught == 0
      or (nets.has(crossing.square) and wind.low <= terrain.height(crossing.square) <= wind.high)
  }
}

// A net has a joint loss, once and for all that it has lost, just when no one net is to blame.
pub proof fn joint_losses_are_exact(wind: Wind, terrain: Terrain, nets: Nets, victim: Square) {
  claim if wind.blow(terrain, nets).joint_losses() returns joint {
    times_listed(joint, victim) == Int(wind.is_robbed_jointly(terrain, nets, victim))
      and every loss in joint { wind.is_whole(terrain, nets, loss) }
  }
}

// The table tells of the losses, and `wind N` of the robberies and the joint losses. Both have the
// same victims, so no net loses drops without anyone being blamed.
pub proof fn both_views_agree(wind: Wind, terrain: Terrain, nets: Nets, victim: Square) {
  claim if wind.blow(terrain, nets) returns gust {
    times_listed(gust.losses, victim) == Int(
      gust.robberies.any(robbery => robbery.victim == victim)
        or gust.joint_losses().any(loss => loss.victim == victim)
    )
  }
}
