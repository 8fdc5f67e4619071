// What a client is told when the floor's rules refuse a move.
import error
import ./floor { Refusal }

pub fn to_error(refusal: Refusal) -> error.Error {
  match refusal {
    :absent => error.conflict("the worker has been reported absent", code: "absent")
    :has_station => error.conflict("the worker has a station on that shift", code: "has_station")
    :not_qualified => error.conflict(
      "the worker has no qualification for that station that lasts the shift",
      code: "not_qualified",
    )
    :heavy_day_limit =>
      error.conflict("the worker would have too many heavy days in a row", code: "heavy_day_limit")
    :moved => error.conflict("someone in the chain has moved since it was proposed", code: "moved")
    :not_checked_in => error.conflict(
      "the shift has started, and someone in the chain hasn't checked in",
      code: "not_checked_in",
    )
    :station_retired => error.conflict("the station has been retired", code: "station_retired")
    :station_filled => error.conflict("someone is at that station", code: "station_filled")
  }
}
