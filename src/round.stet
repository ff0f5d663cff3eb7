// The rounds that a formula goes through, in order, until one releases it.
//
// To raise an amount that's just too small is to weigh a scale's smallest step. That's the last
// resort, and comes first in premixes, so that an amount that a premix can supply is premixed.
pub table Round              | is_for_fitting: Bool | raises_in_premixes: Bool | raises_in_batch: Bool {
  plain                      | false                | false                    | false
  fitted                     | true                 | false                    | false
  premixes_raised            | false                | true                     | false
  premixes_raised_and_fitted | true                 | true                     | false
  raised                     | false                | true                     | true
  raised_and_fitted          | true                 | true                     | true
}
