// Why a site's band has just the positions that come too near to it.
part of sites

spec fn is_margin(steps: Int, clearance: Fraction, direction: Direction) -> Bool {
  is_clear(steps, clearance, direction) and not is_clear(steps - 1, clearance, direction)
}

proof fn clear_from_the_margin_on(
  steps: Int,
  margin: Int,
  clearance: Fraction,
  direction: Direction,
) {
  require is_margin(margin, clearance, direction)
  claim is_clear(steps, clearance, direction) == (steps >= margin)
}

spec fn Band.is_for(self, site: Site, clearance: Fraction, direction: Direction) -> Bool {
  @keeper == site.keeper and @before.value() < @after.value() and every position: Integer {
    site.is_behind(position, clearance, direction) == (position.value() >= @after.value())
      and site.is_ahead(position, clearance, direction) == (position.value() <= @before.value())
  }
}

proof fn a_band_fits_its_site(
  band: Band,
  site: Site,
  clearance: Fraction,
  direction: Direction,
  margin: Int,
) {
  require is_margin(margin, clearance, direction) and band.keeper == site.keeper
  require every point in site.points {
    band.before.value() + margin <= position_of(point, direction) <= band.after.value() - margin
  }

  require any point in site.points {
    position_of(point, direction) == band.before.value() + margin
  }

  require any point in site.points { position_of(point, direction) == band.after.value() - margin }
  claim band.is_for(site, clearance, direction)

  prove every position: Integer {
    every point in site.points {
      is_clear(position.value() - position_of(point, direction), clearance, direction)
          == (position.value() - position_of(point, direction) >= margin)
        and is_clear(position_of(point, direction) - position.value(), clearance, direction)
          == (position_of(point, direction) - position.value() >= margin)
    }
  } by {
    clear_from_the_margin_on(
      position.value() - position_of(point, direction),
      margin,
      clearance,
      direction,
    )
  }
}

spec fn Band.bars_spec(self, position: Integer, behind: [Share]) -> Bool {
  is_kept = any share in behind { @keeper == share.grower }
  if position.value() <= @before.value() { return is_kept }
  position.value() < @after.value() or (@keeper is not none and not is_kept)
}

proof fn the_bands_bar_as_the_sites_do(obstacles: Obstacles, behind: [Share]) {
  claim every position: Integer {
    obstacles.is_barred_spec(position, behind)
      == any band in obstacles.bands { band.bars_spec(position, behind) }
  }
}
