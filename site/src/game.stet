// The state of the game, and the moves that change it.
import ./rules/year { Year, first_year }

pub var year = Year(first_year)

pub live stranding = @year.stranding()
pub live cuts = @year.cuts
pub live division = @stranding.divide(@cuts)
