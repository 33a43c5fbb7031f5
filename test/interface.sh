#!/bin/sh
# Checks that importers are offered just these functions. A type's alias in rounds.stet exports all
# of its pub methods, so one that only the package should call has to say `internal`.
set -eu

mkdir -p tmp
stet doc rounds.stet --quiet | sed -n 's/^pub fn \([A-Za-z0-9_.]*\).*/\1/p' > tmp/offered.txt
diff - tmp/offered.txt <<'END'
Plan.new
Plan.outlooks
Plan.largest_temptation
Plan.draw
staff_to_deter
TeamPlan.new
TeamPlan.outlooks
TeamPlan.largest_temptation
TeamPlan.workloads
TeamPlan.draw
extra_staff_to_deter
Fraction.new
Fraction.lowest_terms
Fraction.compare
Fraction.sign
Fraction.to_float
END
