# Notes

## Open questions
- **May one suite license cover several separately sold programs on a computer that shows no sign of the suite?** SPEC.md folds first and matches afterward, so the answer here is no: what is installed never depends on what was bought. The purchaser says which components are sold separately. The others always count as their suite.
- **What does a license count?** SPEC.md doesn't say, and the files name no users or processors. One unit covers one installation, which is one release of one product on one computer. Two releases side by side need two.

## Rules that must always hold
1. One installation described by two files counts once.
2. A patch never needs its own license.
3. A suite and its components on one computer need one license.
4. No license is used beyond its quantity.
5. No license is used outside its terms.
6. A shortage is reported only when reassigning eligible licenses could not remove it.
7. No evidence disappears: every file that describes software, or that can't be read, is cited in the report.
