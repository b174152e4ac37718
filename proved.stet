// The package's laws, stated with the calls that a user makes. Nothing here is part of a build.
// A law about a Triangle<T> is proved for any type that keeps Amount's claims.
import time
import ./amount { is_whole }
import ./triangles { Amount, Behind, Cell, Forecast, Grain, OwnFactor, Period, Quarter, Triangle }

// These three have the promises in SPEC.md.
part laws/cells, laws/coarsening, laws/converting

// These cover the other calls.
part laws/combining, laws/forecasts, laws/panics, laws/trimming

// These tie the rest to each type of amount and to the calendar.
part laws/amounts, laws/periods
