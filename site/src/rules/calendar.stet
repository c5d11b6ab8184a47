// The world's time, which is counted in ticks from the first dusk. Each night stands for half a
// season, so that years go by while someone watches.

pub const ticks_per_second = 60

// From one dusk to the next. It's dark for the first `dark_ticks` of those.
pub const ticks_per_night = 840
pub const dark_ticks = 700
pub const nights_per_year = 8

pub type Season = Int where 0 <= it < nights_per_year

pub fn night_at(tick: Size) -> Size { tick / ticks_per_night }

pub fn since_dusk(tick: Size) -> Size { tick % ticks_per_night }

pub fn season_of(night: Size) -> Season { night % nights_per_year }

// The first year is year 1.
pub fn year_of(night: Size) -> Int { night / nights_per_year + 1 }

pub table season_name(season: Season) -> Str {
  0    => "early spring"
  1    => "late spring"
  2    => "early summer"
  3    => "late summer"
  4    => "early autumn"
  5    => "late autumn"
  6    => "early winter"
  else => "late winter"
}

pub fn date_of(night: Size) -> Text { "{season_name(season_of(night))} of year {year_of(night)}" }

expect night_at(839) == 0 and night_at(840) == 1 and since_dusk(845) == 5
expect date_of(7) == "late winter of year 1"
expect date_of(8) == "early spring of year 2"
