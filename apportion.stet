// Divides a whole number of units among weighted claimants by a divisor method.

pub module

part priority

import ./wide

// A claim to one more unit is as strong as the claimant's weight, divided by a divisor that grows
// with the n units that they already hold.
// - dhondt (Jefferson) divides by n + 1, which favors the heavy.
// - sainte_lague (Webster) divides by n + 1/2, which favors neither heavy nor light.
// - huntington_hill divides by the square root of n(n + 1).
// - dean divides by n(n + 1) / (n + 1/2).
// - adams divides by n, which favors the light.
//
// A first unit's divisor is 0 in the last three. That claim beats any with a larger divisor, and
// the heavier of two such claims wins. A weight of 0 has the weakest claim of all, in every method.
pub type Method = dhondt | sainte_lague | huntington_hill | dean | adams
