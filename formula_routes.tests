// Helpers for other tests, which hand the model's formulas to the search as its known routes.

import ./lineage { Lineage }
import ./model { Formula }
import ./routes { Routes }
import ./scope { Scope }

// Each formula is the lineage of one run.
pub fn routes_from(formulas: [Formula], scope: Scope = Scope.unrestricted()) -> Routes {
  var routes = Routes(scope)
  for formula in formulas { learn_formula(formula, edit routes) }
  routes
}

pub fn learn_formula(formula: Formula, edit routes: Routes) {
  var run = Lineage()
  outcome = model.record(formula, edit run)
  routes.learn(run, outcome)
}
