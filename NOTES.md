# Notes

## Open questions about the spec
- **Should a list of both discrete and continuous candidates be refused, or get two rankings?** It's
  refused, since two rankings side by side invite the comparison that the spec forbids.
- **Who states the margin?** The caller may. It's 2 points of the criterion otherwise, and the report
  repeats it.
- **Can a family of positive values produce an exact 0?** The exponential can, since its density
  there is finite and above 0. The lognormal, gamma, Weibull and log-logistic can't.
- **What if the data has no most likely parameters,** as when every value is the same? The family is
  excluded with that reason, and isn't ranked at wherever a search happened to stop.

## Rules that must always hold
1. A family that can't produce one of my observations is never ranked, and I'm told which
   observation it was. No other family is excluded for that reason.
2. Every ranked family is scored on all of my observations, and on nothing else.
3. Discrete and continuous families are never ranked together.
4. The ranking runs from the best score to the worst, and a family is called indistinguishable from
   the best exactly when it's within my margin.
5. Each family that I asked for comes back once, either ranked or excluded with a reason.
6. The parameters that I get are the most likely ones, and each lies inside its interval.
7. The stretch that's called a family's worst is the one where its count is furthest from mine.
