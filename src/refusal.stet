// Why a request was refused. The case's name is the code that the client sees.
pub table Refusal      | message: Str {
  negative_uncertainty | "an uncertainty can't be negative"
  unknown_handle       | "this connection holds no such handle"
  unknown_unit         | "the unit isn't known, or isn't written like kg*m/s^2"
  incompatible_units   | "the units aren't compatible"
  not_a_temperature    | "this isn't a temperature, so give corrections, and ask for differences, in K"
  out_of_range         | "a number or a unit's exponent is too large or too small to represent"
  undefined            | "the result, or its sensitivity to a source, isn't a finite number"
  undefined_trial      | "some of the sources' possible values give no finite result"
  name_taken           | "something is already published under that name"
  unknown_name         | "nothing is published under that name"
  id_in_use            | "a simulation with this id is still running"
  too_many_simulations | "this connection has too many simulations running"
  unknown_request      | "no simulation with that id is running"
  canceled             | "the simulation was canceled"
  simulation_stopped   | "the server couldn't finish the simulation"
  too_complex          | "the quantity would take too many steps to calculate"
  over_quota           | "there's no room until something is released or withdrawn"
  server_full          | "the server is short of memory"
}
